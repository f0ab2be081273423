// A run of marks with a list for each field, so that vector code can work on many at once.

import ./figure { Color, Coordinate, Length, Mark, Shape }

// A look is a mark's color as 0xRRGGBB, with its shape's number in the byte above.
pub data Columns {
  xs: List<i32> = [],
  ys: List<i32> = [],
  sizes: List<i32> = [],
  looks: List<u32> = [],
}

pub fn Columns.count(self) -> Size { @xs.size }

// Any marks that this adds are all zeros, and have to be filled in.
pub fn Columns.resize(edit self, count: Size) {
  resize_list(edit @xs, count, 0)
  resize_list(edit @ys, count, 0)
  resize_list(edit @sizes, count, 0)
  resize_list(edit @looks, count, 0)
}

inline fn resize_list<T: Plain>(edit list: List<T>, size: Size, zero: T) {
  if size < list.size { list.truncate(size) } else { list.grow_to(size, zero) }
}

// The positions are in rising order.
pub fn Columns.keep_only(edit self, positions: [Size]) {
  for to, from in positions {
    (@xs[to], @ys[to]) = (@xs[from], @ys[from])
    (@sizes[to], @looks[to]) = (@sizes[from], @looks[from])
  }

  @resize(positions.size)
}

pub fn Columns.push(edit self, mark: Mark) {
  @xs.push(mark.x)
  @ys.push(mark.y)
  @sizes.push(mark.size)
  @looks.push((u32(Int(mark.shape)) << 24) | mark.color.rgb())
}

pub inline fn Columns.mark(self, at: Int) -> Mark {
  look = @looks[at]
  Mark {
    x: Coordinate(@xs[at]),
    y: Coordinate(@ys[at]),
    size: Length(@sizes[at]),
    color: Color.from_rgb(look),
    shape: Shape.all[look >> 24],
  }
}

pub fn Columns.marks(self) -> List<Mark> { List.filled_by(@count(), at => @mark(at)) }

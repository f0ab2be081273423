// Marks in the forms that vector code can work on.

import ./figure { Color, Coordinate, Length, Mark, Shape }

// A mark as plain numbers. From its lowest bits up, its look has its color as 0xRRGGBB, two bits
// for its shape's number, and a bit for each picture that it's known to make no difference to.
pub data Packed { x: Coordinate, y: Coordinate, size: Length, look: u32 }

pub const shape_shift = 24
pub const not_drawn = 1 << 26
pub const not_snapped = 1 << 27

pub inline fn shape_number(look: u32) -> Int { (look >> shape_shift) & 3 }
pub inline fn rgb(look: u32) -> u32 { look & 0xff_ff_ff }

pub fn Packed.of(mark: Mark) -> Packed {
  claim result.mark() == mark

  look = (u32(Int(mark.shape)) << shape_shift) | mark.color.rgb()
  Packed { x: mark.x, y: mark.y, size: mark.size, look }
}

pub inline fn Packed.shape(self) -> Shape { Shape.all[shape_number(@look)] }

pub inline fn Packed.mark(self) -> Mark {
  Mark { x: @x, y: @y, size: @size, color: Color.from_rgb(@look), shape: @shape() }
}

// A run of marks with a list for each field.
pub data Columns {
  xs: List<i32> = [],
  ys: List<i32> = [],
  sizes: List<i32> = [],
  looks: List<u32> = [],
}

pub fn Columns.count(self) -> Size { @xs.size }

pub spec fn Columns.is_even(self) -> Bool {
  @ys.size == @xs.size and @sizes.size == @xs.size and @looks.size == @xs.size
}

pub spec fn Columns.has(self, at: Int, mark: Packed) -> Bool {
  @is_even()
    and 0 <= at < @xs.size
    and @xs[at] == mark.x
    and @ys[at] == mark.y
    and @sizes[at] == mark.size
    and @looks[at] == mark.look
}

// Whether these are another's marks, with zeros after them.
pub spec fn Columns.is_padded(self, other: Columns) -> Bool {
  @is_even()
    and other.xs.is_prefix_of(@xs)
    and other.ys.is_prefix_of(@ys)
    and other.sizes.is_prefix_of(@sizes)
    and other.looks.is_prefix_of(@looks)
    and every at in other.xs.size..@xs.size { @sizes[at] == 0 }
}

// Any marks that this adds are all zeros, and have to be filled in.
pub fn Columns.resize(edit self, count: Size) {
  claim @is_even() and @xs.size == count
  claim if (old self).is_even() and count >= (old @xs).size { @is_padded(old self) }

  resize_list(edit @xs, count, 0)
  resize_list(edit @ys, count, 0)
  resize_list(edit @sizes, count, 0)
  resize_list(edit @looks, count, 0)
}

inline fn resize_list<T: Plain>(edit list: List<T>, size: Size, zero: T) {
  if size < list.size { list.truncate(size) } else { list.grow_to(size, zero) }
}

// The positions are in rising order.
pub fn Columns.keep_only(edit self, positions: [Size]) {
  for to, from in positions {
    (@xs[to], @ys[to]) = (@xs[from], @ys[from])
    (@sizes[to], @looks[to]) = (@sizes[from], @looks[from])
  }

  @resize(positions.size)
}

pub fn Columns.push(edit self, mark: Mark) {
  Packed { x, y, size, look } = Packed.of(mark)
  @xs.push(x)
  @ys.push(y)
  @sizes.push(size)
  @looks.push(look)
}

pub inline fn Columns.get(self, at: Int) -> Packed {
  Packed {
    x: Coordinate(@xs[at]),
    y: Coordinate(@ys[at]),
    size: Length(@sizes[at]),
    look: @looks[at],
  }
}

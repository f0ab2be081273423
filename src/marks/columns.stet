// Marks in the forms that vector code can work on.

import ./figure { Color, Coordinate, Length, Mark, Shape }

// A mark as plain numbers. From its lowest bits up, its look has its color as 0xRRGGBB, two bits
// for its shape's number, and a bit for each picture that it's known to make no difference to.
pub data Packed { x: Coordinate, y: Coordinate, size: Length, look: u32 }

pub const shape_shift = 24
pub const not_drawn = 1 << 26
pub const not_snapped = 1 << 27

pub inline fn shape_number(look: u32) -> Int { (look >> shape_shift) & 3 }
pub inline fn rgb(look: u32) -> u32 { look & 0xff_ff_ff }

pub fn Packed.of(mark: Mark) -> Packed {
  claim result.mark() == mark

  look = (u32(Int(mark.shape)) << shape_shift) | mark.color.rgb()
  Packed { x: mark.x, y: mark.y, size: mark.size, look }
}

pub inline fn Packed.shape(self) -> Shape { Shape.all[shape_number(@look)] }

pub inline fn Packed.mark(self) -> Mark {
  Mark { x: @x, y: @y, size: @size, color: Color.from_rgb(@look), shape: @shape() }
}

// A run of marks with a list for each field.
pub data Columns {
  xs: List<i32> = [],
  ys: List<i32> = [],
  sizes: List<i32> = [],
  looks: List<u32> = [],
}

pub fn Columns.count(self) -> Size { @xs.size }

pub spec fn Columns.is_even(self) -> Bool {
  @ys.size == @xs.size and @sizes.size == @xs.size and @looks.size == @xs.size
}

pub spec fn Columns.has(self, at: Int, mark: Packed) -> Bool {
  @is_even()
    and 0 <= at < @xs.size
    and @xs[at] == mark.x
    and @ys[at] == mark.y
    and @sizes[at] == mark.size
    and @looks[at] == mark.look
}

pub spec fn Columns.is_valid(self) -> Bool {
  @is_even() and every at in 0..@xs.size {
    @xs[at].abs() <= figure.max_coordinate
      and @ys[at].abs() <= figure.max_coordinate
      and 1 <= @sizes[at] <= figure.max_length
  }
}

pub spec fn Columns.list(self) -> [Packed] {
  require @is_valid()
  claim result.size == @xs.size and every at, mark in result { @has(at, mark) }

  range_list(0, @xs.size)
    .map(at => Packed { x: @xs[at], y: @ys[at], size: @sizes[at], look: @looks[at] })
}

// Whether these are the marks that another has at some positions, which are in rising order.
pub spec fn Columns.is_picked(self, other: Columns, positions: [Size]) -> Bool {
  @is_even()
    and @xs.size == positions.size
    and are_rising(positions)
    and @starts_with_picks(other, positions)
}

spec fn Columns.starts_with_picks(self, other: Columns, positions: [Size]) -> Bool {
  every to, from in positions { @is_same_at(to, other, from) }
}

spec fn Columns.is_same_at(self, at: Int, other: Columns, from: Int) -> Bool {
  @is_even()
    and other.is_even()
    and 0 <= at < @xs.size
    and 0 <= from < other.xs.size
    and @xs[at] == other.xs[from]
    and @ys[at] == other.ys[from]
    and @sizes[at] == other.sizes[from]
    and @looks[at] == other.looks[from]
}

pub spec fn are_rising(positions: [Size]) -> Bool {
  every j in 0..positions.size, i in 0..j { positions[i] < positions[j] }
}

// Whether these are another's marks, with zeros after them.
pub spec fn Columns.is_padded(self, other: Columns) -> Bool {
  @is_even()
    and other.xs.is_prefix_of(@xs)
    and other.ys.is_prefix_of(@ys)
    and other.sizes.is_prefix_of(@sizes)
    and other.looks.is_prefix_of(@looks)
    and every at in other.xs.size..@xs.size { @sizes[at] == 0 }
}

// Any marks that this adds are all zeros, and have to be filled in.
pub fn Columns.resize(edit self, count: Size) {
  claim @is_even() and @xs.size == count
  claim if (old self).is_even() and count >= (old @xs).size { @is_padded(old self) }

  resize_list(edit @xs, count, 0)
  resize_list(edit @ys, count, 0)
  resize_list(edit @sizes, count, 0)
  resize_list(edit @looks, count, 0)
}

inline fn resize_list<T: Plain>(edit list: List<T>, size: Size, zero: T) {
  if size < list.size { list.truncate(size) } else { list.grow_to(size, zero) }
}

// The positions are in rising order.
pub fn Columns.keep_only(edit self, positions: [Size]) {
  spec is_usable = (old self).is_even() and are_rising(positions)
  claim if is_usable { @is_picked(old self, positions) }

  for to, from in positions {
    invariant if is_usable {
      @is_even()
        and @xs.size == (old @xs).size
        and to <= @xs.size
        and (to == 0 or positions[to - 1] >= to - 1)
        and @starts_with_picks(old self, positions[..to])
        and every at in to..@xs.size { @is_same_at(at, old self, at) }
    }

    (@xs[to], @ys[to]) = (@xs[from], @ys[from])
    (@sizes[to], @looks[to]) = (@sizes[from], @looks[from])
  }

  @resize(positions.size)
}

pub fn Columns.push(edit self, mark: Mark) {
  Packed { x, y, size, look } = Packed.of(mark)
  @xs.push(x)
  @ys.push(y)
  @sizes.push(size)
  @looks.push(look)
}

pub inline fn Columns.get(self, at: Int) -> Packed {
  Packed {
    x: Coordinate(@xs[at]),
    y: Coordinate(@ys[at]),
    size: Length(@sizes[at]),
    look: @looks[at],
  }
}

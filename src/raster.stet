// Says which pixels a shape covers. A pixel is covered if its center is in the shape, so there are
// no shades, as on a printer. Columns count from the left, and rows from the bottom.

import ./figure { Shape }

pub const subpixel_bits = 8
pub const subpixels = 1 << subpixel_bits

pub type Position = Int where -(1 << 33) <= it <= 1 << 33
pub type Radius = Int where 0 <= it <= 1 << 29

// A shape on the page, measured in subpixels. The radius is half the side of its box.
pub data Outline { x: Position, y: Position, radius: Radius, shape: Shape }

// The columns or rows from start up to but not including end. It's empty if end <= start.
pub data Span { start: Int, end: Int }

pub fn Span.is_empty(self) -> Bool { @end <= @start }
pub fn Span.has(self, n: Int) -> Bool { @start <= n < @end }

pub fn Span.common(self, other: Span) -> Span {
  Span { start: max(@start, other.start), end: min(@end, other.end) }
}

// Returns the first pixel whose center is past this position.
fn pixel_after(position: Int) -> Int { (position + subpixels / 2) >> subpixel_bits }

// A center on the low side of the box is outside, so a box that's n pixels wide has n columns.
pub fn Outline.columns(self) -> Span {
  claim every column: Int, row: Int {
    if @covers(column, row) { result.start <= column < result.end }
  }

  Span { start: pixel_after(@x - @radius), end: pixel_after(@x + @radius) }
}

pub fn Outline.rows(self) -> Span {
  claim every column: Int, row: Int {
    if @covers(column, row) { result.start <= row < result.end }
  }

  Span { start: pixel_after(@y - @radius), end: pixel_after(@y + @radius) }
}

spec fn Outline.covers(self, column: Int, row: Int) -> Bool {
  (x, y, r) = (256 * column + 128 - @x, 256 * row + 128 - @y, @radius)
  -r < x <= r and -r < y <= r and is_inside(@shape, r, x, y)
}

spec fn is_inside(shape: Shape, radius: Int, x: Int, y: Int) -> Bool {
  match shape {
    :circle => x * x + y * y <= radius * radius
    :square => -radius <= x <= radius
    :diamond => x.abs() + y.abs() <= radius
    :triangle => 2 * x.abs() + y <= radius
  }
}

// Returns the columns that the shape covers in one of its rows.
pub inline fn Outline.columns_in(self, row: Int) -> Span {
  require @rows().has(row)
  claim every column: Int {
    (result.start <= column < result.end) == @covers(column, row)
  }

  reach = half_width(@shape, @radius, row * subpixels + subpixels / 2 - @y)
  Span { start: pixel_after(@x - reach - 1), end: pixel_after(@x + reach) }.common(@columns())
}

inline fn half_width(shape: Shape, radius: Radius, y: Int) -> Int {
  require -radius <= y <= radius
  claim every x: Int { (-result <= x <= result) == is_inside(shape, radius, x, y) }

  match shape {
    :circle => (radius * radius - y * y).isqrt()
    :square => radius
    :diamond => radius - y.abs()
    :triangle => (radius - y) / 2
  }
}

// Says which pixels a shape covers. A pixel is covered if its center is in the shape, so there are
// no shades, as on a printer. Columns count from the left, and rows from the bottom.

part proofs/raster

import ./figure { Shape }

pub const subpixel_bits = 8
pub const subpixels = 1 << subpixel_bits

pub type Position = Int where -(1 << 33) <= it <= 1 << 33
pub type Radius = Int where 0 <= it <= 1 << 29

// A shape on the page, measured in subpixels. The radius is half the side of its box.
pub data Outline { x: Position, y: Position, radius: Radius, shape: Shape }

// The columns or rows from start up to but not including end. It's empty if end <= start.
pub data Span { start: Int, end: Int }

pub fn Span.is_empty(self) -> Bool { @end <= @start }
pub fn Span.size(self) -> Int { max(@end - @start, 0) }
pub fn Span.has(self, n: Int) -> Bool { @start <= n < @end }

pub fn Span.common(self, other: Span) -> Span {
  Span { start: max(@start, other.start), end: min(@end, other.end) }
}

pub fn Span.hull(self, other: Span) -> Span {
  Span { start: min(@start, other.start), end: max(@end, other.end) }
}

pub data Area { columns: Span, rows: Span }

pub fn Area.common(self, other: Area) -> Area {
  Area { columns: @columns.common(other.columns), rows: @rows.common(other.rows) }
}

pub fn Area.hull(self, other: Area) -> Area {
  Area { columns: @columns.hull(other.columns), rows: @rows.hull(other.rows) }
}

pub spec fn Area.has(self, column: Int, row: Int) -> Bool {
  @columns.start <= column < @columns.end and @rows.start <= row < @rows.end
}

pub spec fn Area.holds(self, other: Area) -> Bool {
  @columns.start <= other.columns.start
    and other.columns.end <= @columns.end
    and @rows.start <= other.rows.start
    and other.rows.end <= @rows.end
}

pub fn Area.is_empty(self) -> Bool { @columns.is_empty() or @rows.is_empty() }

pub fn Area.meets(self, other: Area) -> Bool {
  not (@columns.common(other.columns).is_empty() or @rows.common(other.rows).is_empty())
}

// Returns the first pixel whose center is past this position.
fn pixel_after(position: Int) -> Int { (position + subpixels / 2) >> subpixel_bits }

// A center on the low side of the box is outside, so a box that's n pixels wide has n columns.
pub fn Outline.columns(self) -> Span {
  claim every column: Int, row: Int {
    if @covers(column, row) { result.start <= column < result.end }
  }

  Span { start: pixel_after(@x - @radius), end: pixel_after(@x + @radius) }
}

pub fn Outline.rows(self) -> Span {
  claim every column: Int, row: Int {
    if @covers(column, row) { result.start <= row < result.end }
  }

  Span { start: pixel_after(@y - @radius), end: pixel_after(@y + @radius) }
}

// An outline whose numbers have no limits, for claims.
pub spec data Placement { x: Int, y: Int, radius: Int, shape: Shape }

pub spec fn Outline.placement(self) -> Placement {
  Placement { x: @x, y: @y, radius: @radius, shape: @shape }
}

spec fn Outline.covers(self, column: Int, row: Int) -> Bool { @placement().covers(column, row) }

pub spec fn Placement.covers(self, column: Int, row: Int) -> Bool {
  holds(@shape, @radius, 256 * column + 128 - @x, 256 * row + 128 - @y)
}

// Every mark that reaches a page is within these limits, which keep vector code from wrapping.
pub spec fn Placement.is_near(self) -> Bool {
  0 <= @radius <= 1 << 28 and -(1 << 28) <= @x <= 3 << 28 and -(1 << 28) <= @y <= 3 << 28
}

// Whether a shape that's centered on 0 holds a point.
pub spec fn holds(shape: Shape, r: Int, x: Int, y: Int) -> Bool {
  -r < x <= r and -r < y <= r and is_inside(shape, r, x, y)
}

pub spec fn is_inside(shape: Shape, radius: Int, x: Int, y: Int) -> Bool {
  match shape {
    :circle => x * x + y * y <= radius * radius
    :square => -radius <= x <= radius
    :diamond => x.abs() + y.abs() <= radius
    :triangle => 2 * x.abs() + y <= radius
  }
}

// Returns the columns that the shape covers in one of its rows.
pub inline fn Outline.columns_in(self, row: Int) -> Span {
  require @rows().has(row)
  claim every column: Int {
    (result.start <= column < result.end) == @covers(column, row)
  }

  reach = half_width(@shape, @radius, row * subpixels + subpixels / 2 - @y)
  Span { start: pixel_after(@x - reach - 1), end: pixel_after(@x + reach) }.common(@columns())
}

pub inline fn half_width(shape: Shape, radius: Radius, y: Int) -> Int {
  require -radius <= y <= radius
  claim every x: Int { (-result <= x <= result) == is_inside(shape, radius, x, y) }

  match shape {
    :circle => (radius * radius - y * y).isqrt()
    :square => radius
    :diamond => radius - y.abs()
    :triangle => (radius - y) / 2
  }
}

// The rows that a shape covers in each of 16 columns, as spans.
pub data ColumnSpans { starts: [i32; 16], ends: [i32; 16] }

pub spec fn ColumnSpans.has(self, k: Int, row: Int) -> Bool {
  0 <= k < 16 and @starts[k] <= row < @ends[k]
}

// Whether a shape is small and near enough for the numbers in `column_spans` never to wrap.
pub spec fn fits_lanes(r: Int, x: Int, y: Int) -> Bool {
  0 <= r <= 1 << 28 and -(1 << 30) <= x <= 1 << 30 and -(1 << 30) <= y <= 1 << 30
}

// Up to the first of these, an F32 holds a radius's square exactly, and its square root never
// rounds up to a whole number. Up to the second, that root is within half a subpixel.
const max_exact_radius = 1 << 12
const max_float_radius = 1 << 20

// Returns the rows that a shape covers in the columns from 0 to 15. Its radius is r, and its center
// is at x and y.
pub inline fn column_spans(shape: Shape, r: i32, x: i32, y: i32) -> ColumnSpans {
  claim every k in 0..16 {
    result.starts[k] >= -(1 << 23) and result.ends[k] >= -(1 << 23)
  }

  claim if fits_lanes(r, x, y) {
    every k in 0..16, row: Int {
      result.has(k, row) == Placement { x, y, radius: r, shape }.covers(k, row)
    }
  }

  var offsets = [i32(0); 16], above = [r; 16], below = [r -% 1; 16]
  for k in 0..16 { offsets[k] = i32(subpixels * k + subpixels / 2) -% x }
  match shape {
    :circle => {
      if r <= max_exact_radius {
        for k in 0..16 { above[k] = tiny_root(r -% offsets[k], r +% offsets[k]) }
      } else if r <= max_float_radius {
        for k in 0..16 { above[k] = small_root(r -% offsets[k], r +% offsets[k]) }
      } else {
        for k in 0..16 { above[k] = large_root(r -% offsets[k], r +% offsets[k]) }
      }

      for k in 0..16 { below[k] = min(below[k], above[k]) }
    }
    :square => {}
    :diamond => for k in 0..16 {
      above[k] = r -% max(offsets[k], 0 -% offsets[k])
      below[k] = min(below[k], above[k])
    }
    :triangle => for k in 0..16 { above[k] = r -% 2 *% max(offsets[k], 0 -% offsets[k]) }
  }

  var spans = ColumnSpans { starts: [0; 16], ends: [0; 16] }
  for k in 0..16 {
    spans.starts[k] = (y +% (subpixels / 2 - 1) -% below[k]) >> subpixel_bits
    end = (y +% subpixels / 2 +% above[k]) >> subpixel_bits
    spans.ends[k] = if (0 -% r < offsets[k]) & (offsets[k] <= r) { end } else { spans.starts[k] }
  }

  prove every k in 0..16, row: Int {
    if fits_lanes(r, x, y) {
      spans.has(k, row) == Placement { x, y, radius: r, shape }.covers(k, row)
    }
  } by {
    if -r < offsets[k] <= r { column_is_covered(shape, r, offsets[k], below[k], above[k]) }
  }

  spans
}

spec fn is_root(root: Int, n: Int) -> Bool {
  root >= 0 and root * root <= n < (root + 1) * (root + 1)
}

// Whether these are how far a column is from the two sides of a circle, of at most this radius.
spec fn are_sides(a: Int, b: Int, radius: Int) -> Bool { a >= 0 and b >= 0 and a + b <= 2 * radius }

// These return the square root of a * b, rounded down.
inline fn tiny_root(a: i32, b: i32) -> i32 {
  claim if are_sides(a, b, max_exact_radius) { is_root(result, a * b) } by {
    float_root_is_exact(a *% b)
  }

  float_root(a *% b)
}

inline fn float_root(n: i32) -> i32 { i32(F32(n).sqrt().to_int_clamped(0, 1 << 22)) }

inline fn small_root(a: i32, b: i32) -> i32 {
  claim if are_sides(a, b, max_float_radius) { is_root(result, a * b) }

  nearest = ((F32(a) * F32(b)).sqrt() + 0.5).to_int_clamped(0, 1 << 22)
  prove if are_sides(a, b, max_float_radius) { is_near_root(nearest, a * b) } by {
    small_root_is_near(a, b, nearest)
  }

  round_root_down(a, b, i32(nearest))
}

inline fn large_root(a: i32, b: i32) -> i32 {
  claim if are_sides(a, b, 1 << 28) { is_root(result, a * b) }

  nearest = ((F64(a) * F64(b)).sqrt() + 0.5).to_int_clamped(0, 1 << 30)
  prove if are_sides(a, b, 1 << 28) { is_near_root(nearest, a * b) } by {
    large_root_is_near(a, b, nearest)
  }

  round_root_down(a, b, i32(nearest))
}

spec fn is_near_root(root: Int, n: Int) -> Bool {
  root >= 0 and (root == 0 or (root - 1) * (root - 1) <= n) and n < (root + 1) * (root + 1)
}

// The nearest whole number to a float's root is either the answer or one more. Its square is near
// the product, so their difference is right even if both wrap.
inline fn round_root_down(a: i32, b: i32, nearest: i32) -> i32 {
  claim if are_sides(a, b, 1 << 28) and is_near_root(nearest, a * b) { is_root(result, a * b) }

  nearest -% i32(a *% b -% nearest *% nearest < 0)
}

// A few marks side by side, so that vectors can place them all on the grid at once.

part proofs/group

import ./columns { Packed }
import ./figure { Coordinate, Length, Shape }
import ./grid { Grid, rounded, units_per_inch }
import ./raster { Area, Placement, Span, subpixels }

pub const group_size = 64

pub type Lanes = [i32; group_size]
pub type Lane = Int where 0 <= it < group_size
pub type Count = Int where 0 <= it <= group_size

// The lanes past the count hold earlier marks or specks, and what's worked out for them is ignored.
pub data Group {
  count: Count = 0,
  xs: [Coordinate; group_size] = [0; group_size],
  ys: [Coordinate; group_size] = [0; group_size],
  sizes: [Length; group_size] = [1; group_size],
  looks: [u32; group_size] = [0; group_size],
}

pub inline fn Group.set(edit self, k: Lane, mark: Packed) {
  (@xs[k], @ys[k], @sizes[k], @looks[k]) = (mark.x, mark.y, mark.size, mark.look)
}

pub inline fn Group.get(self, k: Lane) -> Packed {
  Packed { x: @xs[k], y: @ys[k], size: @sizes[k], look: @looks[k] }
}

// Returns a bit for each lane that has a mark.
pub inline fn Group.present(self) -> u64 { first_lanes(@count) }

pub inline fn first_lanes(count: Count) -> u64 {
  claim every k in 0..group_size { has_bit(result, k) == (k < count) }

  if count == 0 { 0 } else { u64.max_value() >> (group_size - count) }
}

// Visits the lanes that have a bit, in rising order.
pub inline fn each_lane(bits: u64, visit: fn(Lane)) {
  var pending = bits
  while pending != 0 { visit(take_lane(edit pending)) }
}

// Clears the lowest bit, and returns its lane.
pub inline fn take_lane(edit bits: u64) -> Lane {
  require bits != 0
  claim has_bit(old bits, result) and every k in 0..result { not has_bit(old bits, k) }
  claim every k in 0..group_size { has_bit(bits, k) == (has_bit(old bits, k) and k != result) }

  k = bits.trailing_zeros()
  bits &= bits - 1
  k
}

// Clears the highest bit, and returns its lane.
pub inline fn take_last_lane(edit bits: u64) -> Lane {
  require bits != 0
  claim has_bit(old bits, result) and every k in result + 1..group_size { not has_bit(old bits, k) }
  claim every k in 0..group_size { has_bit(bits, k) == (has_bit(old bits, k) and k != result) }

  k = bits.bit_width() - 1
  bits ^= u64(1) << k
  k
}

// The pixels or cells from left and bottom, up to but not including right and top.
pub data Boxes {
  lefts: Lanes = [0; group_size],
  rights: Lanes = [0; group_size],
  bottoms: Lanes = [0; group_size],
  tops: Lanes = [0; group_size],
}

pub inline fn Boxes.area(self, k: Lane) -> Area {
  Area {
    columns: Span { start: @lefts[k], end: @rights[k] },
    rows: Span { start: @bottoms[k], end: @tops[k] },
  }
}

// Returns an area that holds the boxes that have a bit, of which there has to be one.
pub inline fn Boxes.hull(self, chosen: u64) -> Area {
  claim every k in 0..group_size {
    if has_bit(chosen, k) { result.holds(@area(k)) }
  }

  claim if every k in 0..group_size {
    if has_bit(chosen, k) { @lefts[k] >= 0 and @bottoms[k] >= 0 }
  } {
    result.columns.start >= 0 and result.rows.start >= 0
  }

  var left = i32.max_value(), bottom = i32.max_value(), right = i32(0), top = i32(0)
  for k in 0..group_size {
    invariant every j in 0..k {
      if has_bit(chosen, j) {
        left <= @lefts[j] and bottom <= @bottoms[j] and @rights[j] <= right and @tops[j] <= top
      }
    }

    is_chosen = (chosen >> k) & 1 == 1
    left = min(left, if is_chosen { @lefts[k] } else { i32.max_value() })
    bottom = min(bottom, if is_chosen { @bottoms[k] } else { i32.max_value() })
    right = max(right, if is_chosen { @rights[k] } else { 0 })
    top = max(top, if is_chosen { @tops[k] } else { 0 })
  }

  Area { columns: Span { start: left, end: right }, rows: Span { start: bottom, end: top } }
}

pub data Outlines {
  xs: Lanes = [0; group_size],
  ys: Lanes = [0; group_size],
  radii: Lanes = [0; group_size],
}

pub spec fn Outlines.at(self, k: Lane, shape: Shape) -> Placement {
  Placement { x: @xs[k], y: @ys[k], radius: @radii[k], shape }
}

pub spec fn Group.placed(self, outlines: Outlines, k: Lane) -> Placement {
  outlines.at(k, @get(k).shape())
}

pub spec fn Group.is_near(self, k: Lane, grid: Grid) -> Bool {
  grid.is_near(@xs[k]) and grid.is_near(@ys[k])
}

pub inline fn Group.as_drawn(self, grid: Grid) -> Outlines {
  claim every k in 0..group_size {
    if @is_near(k, grid) { @placed(result, k) == grid.drawn(@get(k)) }
  }

  (whole, half) = (Scale.new(grid.dpi * subpixels), Scale.new(grid.dpi * subpixels / 2))
  var xs = [i32(0); group_size], ys = [i32(0); group_size], radii = [i32(0); group_size]
  for k in 0..group_size { xs[k] = whole.nearest(@xs[k]) }
  for k in 0..group_size { ys[k] = whole.nearest(@ys[k]) }
  for k in 0..group_size { radii[k] = half.nearest(@sizes[k]) }
  Outlines { xs, ys, radii }
}

pub inline fn Group.as_snapped(self, grid: Grid) -> Outlines {
  claim every k in 0..group_size {
    if @is_near(k, grid) { @placed(result, k) == grid.snapped(@get(k)) }
  }

  scale = Scale.new(grid.dpi)
  var xs = [i32(0); group_size], ys = [i32(0); group_size], radii = [i32(0); group_size]
  for k in 0..group_size {
    size = max(scale.nearest(max(@sizes[k], grid.min_size)), 1)
    radius = size *% (subpixels / 2)
    xs[k] = scale.nearest(@xs[k], -size) *% subpixels +% radius
    ys[k] = scale.nearest(@ys[k], -size) *% subpixels +% radius
    radii[k] = radius
  }

  Outlines { xs, ys, radii }
}

// Turns units into something of which an inch has a whole number.
pub data Scale { per_inch: PerInch }

type PerInch = Int where 1 <= it <= 9600 * subpixels

pub inline fn Scale.new(per_inch: Int) -> Scale { Scale { per_inch: PerInch(per_inch) } }

// The exact value is a whole number of 720,000ths. Half of one is more than a float's error, so
// with that added, it rounds the right way.
const half_up = 0.5 + 0.5 / F64(units_per_inch)

// This is more than the largest radius in subpixels, and turning a positive float into an integer
// rounds it down.
const bias = 1 << 28

// Scales a length, adds some halves, and rounds a half upward.
pub inline fn Scale.nearest(self, length: i32, halves: i32 = 0) -> i32 {
  claim if @is_exact(length, halves) { result == rounded(length * @per_inch + 360_000 * halves) }

  whole = @biased(length, halves).to_int_clamped(0, 4 * bias)
  prove if @is_exact(length, halves) {
    whole - bias == rounded(length * @per_inch + 360_000 * halves)
  } by {
    float_orders_exactly(self, length, halves, whole)
    float_orders_exactly(self, length, halves, whole + 1)
  }

  i32(whole) - bias
}

inline fn Scale.biased(self, length: i32, halves: i32) -> F64 {
  F64(length).mul_add(F64(@per_inch) / F64(units_per_inch), F64(bias) + half_up + 0.5 * F64(halves))
}

// Any length can be scaled to pixels, and to subpixels if it's near the page.
pub spec fn Scale.is_exact(self, length: Int, halves: Int) -> Bool {
  (@per_inch <= 9600 and halves.abs() <= 1 << 21)
    or (halves == 0 and -bias * 720_000 <= length * @per_inch <= (3 * bias - 1) * 720_000)
}

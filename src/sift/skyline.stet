// Skylines, which remember one covered span in each row of pixels, for marks of one size and shape.
// When a mark's span doesn't join its row's, it takes its place.
//
// A skyline may forget a covered pixel, but is never wrong about one. What's above or below the
// page counts as covered.

part proofs/skyline

import masks
import ../marks/figure { Shape }
import ../marks/grid { Pixels }
import ../marks/raster { Outline, Placement, Radius, holds, subpixels }
import ../util/fixed

// Marks can be up to this many pixels across.
pub const max_size = 1024

// This is beyond any page. A row that a mark misses has a width that puts it farther still, and the
// sum of the two never wraps.
const far = 600_000_000
const missed = -2 * far

// For marks as they were drawn. Its lengths are in subpixels, and a mark's row holds its center.
pub type DrawnSkyline {
  pub readonly shape: Shape,
  pub readonly radius: Radius,
  pub readonly page_height: Pixels,

  // How far a mark surely reaches to each side in each of its rows, and how far it may.
  least: List<[i32; 16]>,
  most: List<[i32; 16]>,

  // In each row, the pixels whose centers are between these two are covered. A mark that's in row n
  // of the page starts at row n here.
  lefts: List<i32>,
  rights: List<i32>,
}

// Whether it says that a pixel is covered.
pub spec fn DrawnSkyline.has(self, column: Int, row: Int) -> Bool {
  at = row + rows_below(@radius)
  0 <= row < @page_height
    and (@lefts.get(at) else far) < 256 * column + 128 < (@rights.get(at) else -far)
}

pub spec fn DrawnSkyline.is_sound(self) -> Bool {
  @radius <= 1 << 20 and @has_widths() and are_bounded(@lefts) and are_bounded(@rights)
}

pub spec fn DrawnSkyline.mark_at(self, x: Int, y: Int) -> Placement {
  Placement { x, y, radius: @radius, shape: @shape }
}

inline fn rows_below(radius: Radius) -> Int { (radius + subpixels / 2) / subpixels }

pub fn DrawnSkyline.new(shape: Shape, radius: Radius, page_height: Pixels) -> DrawnSkyline {
  claim result.shape == shape and result.radius == radius and result.page_height == page_height
  claim if radius <= 1 << 20 { result.is_sound() }
  claim every column: Int, row: Int { not result.has(column, row) }

  below = rows_below(radius)
  widths = List.filled_by((2 * below + 1).round_up(16), row => {
    highest = subpixels * (row - below) + subpixels / 2
    widths_between(shape, radius, highest - (subpixels - 1), highest)
  })

  var lefts = List.filled(page_height + widths.size, i32(-far))
  lefts[below..below + page_height].fill(far)
  DrawnSkyline {
    shape,
    radius,
    page_height,
    least: List.filled_by(
      widths.size / 16,
      group => fixed.filled_by(k => i32(widths[16 * group + k].0)),
    ),
    most: List.filled_by(
      widths.size / 16,
      group => fixed.filled_by(k => i32(widths[16 * group + k].1)),
    ),
    rights: lefts.map(left => -left),
    lefts,
  }
}

// Returns the least and the most that a shape reaches to each side, at any height from low to high.
fn widths_between(shape: Shape, radius: Radius, low: Int, high: Int) -> (Int, Int) {
  claim is_width(result.0, radius) and is_width(result.1, radius)
  claim every y in low..high + 1, x: Int { is_between(shape, radius, x, y, result.0, result.1) }

  (bottom, top) = (max(low, 1 - radius), min(high, radius))
  if bottom > top { return (missed, missed) }

  // A shape is narrowest at one of the two ends, and widest at the bottom or nearest to its middle.
  heights = [bottom, top, 0.clamp(bottom, top)]
  widths: [Int; 3] = fixed.filled_by(k => raster.half_width(shape, radius, heights[k]))
  least = if bottom == low and top == high {
    min(min(widths[0], widths[1]), radius - 1)
  } else {
    missed
  }

  prove every y in bottom..top + 1, x: Int {
    (raster.is_inside(shape, radius, x, y)
        or not (raster.is_inside(shape, radius, x, bottom)
          and raster.is_inside(shape, radius, x, top)))
      and (not raster.is_inside(shape, radius, x, y)
        or raster.is_inside(shape, radius, x, bottom)
        or raster.is_inside(shape, radius, x, heights[2]))
  }

  (least, max(max(widths[0], widths[1]), widths[2]))
}

// The `count` positions from `start` on.
pub data Range { start: i32 = 0, count: u32 = 0 }

pub inline fn Range.has(self, x: i32) -> Bool { u32.wrap(x -% @start) < @count }

// Returns where a mark in this row would be hidden.
pub inline fn DrawnSkyline.hidden_range(self, row: Int) -> Range {
  claim if @is_sound() {
    every y in 256 * row..256 * row + 256, line in 0..@page_height, x: i32, column: Int {
      if result.has(x) and @mark_at(x, y).covers(column, line) { @has(column, line) }
    }
  }

  lefts = @lefts[row..row + 16 * @most.size]
  rights = @rights[row..row + 16 * @most.size]
  var from = [i32(-far); 16], to = [i32(far); 16]
  for group, most in @most {
    invariant if @is_sound() {
      every g in 0..group, k in 0..16 { @allows(row, g, k, from[k], to[k]) }
    }

    for k in 0..16 {
      from[k] = max(from[k], lefts[16 * group + k] +% most[k])
      to[k] = min(to[k], rights[16 * group + k] -% most[k])
    }
  }

  var after = i32(-far), before = i32(far)
  for k in 0..16 { (after, before) = (max(after, from[k]), min(before, to[k])) }

  proof if @is_sound() { @range_is_hidden(row, after, before) }
  Range { start: after + 1, count: u32(max(Int(before) - after - 1, 0)) }
}

pub inline fn DrawnSkyline.paint(edit self, x: i32, row: Int) {
  spec is_usable = (old self).is_sound() and 0 <= x <= 1 << 29
  claim @shape == old @shape and @radius == old @radius and @page_height == old @page_height
  claim if is_usable { @is_sound() }

  // It's never wrong, wherever in its row the mark's center is.
  claim if is_usable {
    every y in 256 * row..256 * row + 256, column: Int, line: Int {
      if @has(column, line) {
        (old self).has(column, line) or @mark_at(x, y).covers(column, line)
      }
    }
  }

  widen(
    edit @lefts[row..row + 16 * @least.size],
    edit @rights[row..row + 16 * @least.size],
    @least,
    x,
  )
  proof if is_usable { widened_is_covered(old self, self, x, row) }
}

inline fn widen(edit lefts: [i32], edit rights: [i32], widths: [[i32; 16]], x: i32) {
  require lefts.size == 16 * widths.size, rights.size == lefts.size
  claim every i in 0..lefts.size {
    (lefts[i], rights[i]) == widened((old lefts)[i], (old rights)[i], x, widths[i / 16][i % 16])
  }

  for group, least in widths {
    invariant every i in 16 * group..lefts.size {
      lefts[i] == (old lefts)[i] and rights[i] == (old rights)[i]
    }

    var new_lefts = [i32(0); 16], new_rights = [i32(0); 16]
    for k in 0..16 {
      (new_lefts[k], new_rights[k]) =
        widened(lefts[16 * group + k], rights[16 * group + k], x, least[k])
    }

    for k in 0..16 { lefts[16 * group + k] = new_lefts[k] }
    for k in 0..16 { rights[16 * group + k] = new_rights[k] }
  }
}

inline fn widened(old_left: i32, old_right: i32, x: i32, width: i32) -> (i32, i32) {
  left = center_up_to(x -% width -% 1)
  right = center_up_to(x +% width +% subpixels)
  joins = (left < old_right) & (old_left < right)
  joined_left = if joins { min(old_left, left) } else { left }
  joined_right = if joins { max(old_right, right) } else { right }
  (if width < 0 { old_left } else { joined_left }, if width < 0 { old_right } else { joined_right })
}

// Returns the last pixel's center that isn't past a position.
inline fn center_up_to(position: i32) -> i32 {
  ((position -% subpixels / 2) & -subpixels) +% subpixels / 2
}

// A snapped mark's left column has to be within this of 0.
pub const max_column = 16_000

// For marks as they're snapped. Its lengths are in pixels, and a mark's row is its lowest, plus its
// size.
pub type SnappedSkyline {
  pub readonly shape: Shape,
  pub readonly size: i16,
  pub readonly page_height: Pixels,

  // How far in from the sides of its box a mark starts in each row, or -1 if it misses the row. Its
  // own rows come after 32 others, so that it can be lined up with any group.
  insets: List<i16>,
  groups: List<Spans>,
}
  claim @size > 0 and @insets.size == 32 * ((@size + 62) / 32 + 1)
  claim every at, inset in @insets { is_inset(@shape, @size, at - 32, inset) }

pub spec fn SnappedSkyline.has(self, column: Int, row: Int) -> Bool {
  0 <= row < @page_height and spans_have(@groups, column, row + @size)
}

pub spec fn SnappedSkyline.mark_at(self, left: Int, row: Int) -> Placement {
  Placement {
    x: 256 * left + 128 * @size,
    y: 256 * row - 128 * @size,
    radius: 128 * @size,
    shape: @shape,
  }
}

data Spans { starts: [i16; 32], ends: [i16; 32] }

pub fn SnappedSkyline.new(shape: Shape, size: Pixels, page_height: Pixels) -> SnappedSkyline {
  claim result.shape == shape and result.size == size and result.page_height == page_height
  claim every column: Int, row: Int { not result.has(column, row) }

  radius = Int(size) * (subpixels / 2)
  outline = Outline { x: radius, y: radius, radius, shape }
  var insets = List.filled(32 + (Int(size) + 31).round_up(32), i16(-1))
  for row in 0..Int(size) {
    invariant every at, inset in insets {
      if at - 32 < row { is_inset(shape, size, at - 32, inset) } else { inset == -1 }
    }

    span = outline.columns_in(row)
    if not span.is_empty() { insets[32 + row] = i16(span.start) }
  }

  groups = List.filled_by((page_height + size + insets.size) / 32, group => {
    starts: [i16; 32] =
      fixed.filled_by(k => if 0 <= 32 * group + k - size < page_height { 32_767 } else { -32_767 })
    Spans { starts, ends: fixed.filled_by(k => -starts[k]) }
  })

  SnappedSkyline { shape, size: i16(size), page_height, insets, groups }
}

// Paints a mark, and returns whether it may cover a new pixel.
pub inline fn SnappedSkyline.paint(edit self, left: i16, row: Size) -> Bool {
  spec is_usable = old @size <= max_size and -30_000 <= left <= 30_000
  claim @shape == old @shape and @size == old @size and @page_height == old @page_height

  // It's never wrong.
  claim if is_usable {
    every column: Int, line: Int {
      if @has(column, line) {
        (old self).has(column, line) or @mark_at(left, row).covers(column, line)
      }
    }
  }

  claim if is_usable and not result {
    every line in 0..@page_height, column: Int {
      if @mark_at(left, row).covers(column, line) { (old self).has(column, line) }
    }
  }

  count = @insets.size / 32 - 1
  insets = @insets[32 - row % 32..][..32 * count]
  has_changed = join_all(edit @groups[row / 32..row / 32 + count], insets, left, left +% @size)
  proof if is_usable { joined_is_covered(old self, @groups, left, row, has_changed) }
  has_changed
}

inline fn join_all(edit groups: [Spans], insets: [i16], left: i16, right: i16) -> Bool {
  require insets.size == 32 * groups.size
  claim every g, spans in groups {
    spans.is_joined((old groups)[g], insets, 32 * g, left, right)
  }

  claim result or groups == old groups

  var changes = [i16(0); 32]
  for group, edit spans in groups {
    invariant changes.any(change => change != 0) or groups == old groups

    spans.join(insets[32 * group..][..32], left, right, edit changes)
  }

  masks.bitmask_x32(k => changes[k] != 0) != 0
}

inline fn Spans.join(edit self, insets: [i16], left: i16, right: i16, edit changes: [i16; 32]) {
  require insets.size == 32
  claim @is_joined(old self, insets, 0, left, right)
  claim changes.any(change => change != 0) or (self == old self and changes == old changes)

  var starts = [i16(0); 32], ends = [i16(0); 32]
  for k in 0..32 {
    invariant every j in 0..k {
      changes[j] != 0 or ((old changes)[j] == 0 and starts[j] == @starts[j] and ends[j] == @ends[j])
    }

    (starts[k], ends[k]) = joined(@starts[k], @ends[k], insets[k], left, right)
    changes[k] |= (starts[k] ^ @starts[k]) | (ends[k] ^ @ends[k])
  }

  for k in 0..32 { @starts[k] = starts[k] }
  for k in 0..32 { @ends[k] = ends[k] }
}

inline fn joined(old_start: i16, old_end: i16, inset: i16, left: i16, right: i16) -> (i16, i16) {
  (start, end) = (left +% inset, right -% inset)
  joins = (start <= old_end) & (old_start <= end)
  joined_start = if joins { min(old_start, start) } else { start }
  joined_end = if joins { max(old_end, end) } else { end }
  (if inset < 0 { old_start } else { joined_start }, if inset < 0 { old_end } else { joined_end })
}

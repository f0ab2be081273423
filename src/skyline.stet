// Skylines, which remember one covered span in each row of pixels, for marks of one size and shape.
// When a mark's span doesn't join its row's, it takes its place.
//
// A skyline may forget a covered pixel, but is never wrong about one. What's above or below the
// page counts as covered.

import masks
import ./figure { Shape }
import ./fixed
import ./grid { Pixels }
import ./raster { Outline, Radius, subpixels }

// Marks can be up to this many pixels across.
pub const max_size = 1024

// This is beyond any page. A row that a mark misses has a width that puts it farther still, and the
// sum of the two never wraps.
const far = 600_000_000
const missed = -2 * far

// For marks as they were drawn. Its lengths are in subpixels, and a mark's row holds its center.
pub type Drawn {
  // How far a mark surely reaches to each side in each of its rows, and how far it may.
  least: List<[i32; 16]>,
  most: List<[i32; 16]>,

  // In each row, the pixels whose centers are between these two are covered. A mark that's in row n
  // of the page starts at row n here.
  lefts: List<i32>,
  rights: List<i32>,
}

pub fn Drawn.new(shape: Shape, radius: Radius, page_height: Pixels) -> Drawn {
  rows_below = (radius + subpixels / 2) / subpixels
  widths = List.filled_by((2 * rows_below + 1).round_up(16), row => {
    highest = subpixels * (row - rows_below) + subpixels / 2
    widths_between(shape, radius, highest - (subpixels - 1), highest)
  })

  var lefts = List.filled(page_height + widths.size, i32(-far))
  lefts[rows_below..rows_below + page_height].fill(far)
  Drawn {
    least: widths.chunks(16).map(group => fixed.filled_by(k => i32(group[k].0))),
    most: widths.chunks(16).map(group => fixed.filled_by(k => i32(group[k].1))),
    rights: lefts.map(left => -left),
    lefts,
  }
}

// Returns the least and the most that a shape reaches to each side, at any height from low to high.
fn widths_between(shape: Shape, radius: Radius, low: Int, high: Int) -> (Int, Int) {
  (bottom, top) = (max(low, 1 - radius), min(high, radius))
  if bottom > top { return (missed, missed) }
  heights = [bottom, top, 0.clamp(bottom, top)]
  widths: [Int; 3] = fixed.filled_by(k => raster.half_width(shape, radius, heights[k]))
  least = if bottom == low and top == high {
    min(min(widths[0], widths[1]), radius - 1)
  } else {
    missed
  }

  (least, max(max(widths[0], widths[1]), widths[2]))
}

// The `count` positions from `start` on.
pub data Range { start: i32 = 0, count: u32 = 0 }

pub inline fn Range.has(self, x: i32) -> Bool { u32.wrap(x -% @start) < @count }

// Returns where a mark in this row would be hidden.
pub inline fn Drawn.hidden_range(self, row: Int) -> Range {
  lefts = @lefts[row..row + 16 * @most.size]
  rights = @rights[row..row + 16 * @most.size]
  var from = [i32(-far); 16], to = [i32(far); 16]
  for group, most in @most {
    for k in 0..16 {
      from[k] = max(from[k], lefts[16 * group + k] +% most[k])
      to[k] = min(to[k], rights[16 * group + k] -% most[k])
    }
  }

  var after = i32(-far), before = i32(far)
  for k in 0..16 { (after, before) = (max(after, from[k]), min(before, to[k])) }
  Range { start: after + 1, count: u32(max(Int(before) - after - 1, 0)) }
}

pub inline fn Drawn.paint(edit self, x: i32, row: Int) {
  edit lefts = @lefts[row..row + 16 * @least.size]
  edit rights = @rights[row..row + 16 * @least.size]
  for group, least in @least {
    var new_lefts = [i32(0); 16], new_rights = [i32(0); 16]
    for k in 0..16 {
      (old_left, old_right) = (lefts[16 * group + k], rights[16 * group + k])
      left = center_up_to(x -% least[k] -% 1)
      right = center_up_to(x +% least[k] +% subpixels)
      joins = (left < old_right) & (old_left < right)
      joined_left = if joins { min(old_left, left) } else { left }
      joined_right = if joins { max(old_right, right) } else { right }
      new_lefts[k] = if least[k] < 0 { old_left } else { joined_left }
      new_rights[k] = if least[k] < 0 { old_right } else { joined_right }
    }

    for k in 0..16 { lefts[16 * group + k] = new_lefts[k] }
    for k in 0..16 { rights[16 * group + k] = new_rights[k] }
  }
}

// Returns the last pixel's center that isn't past a position.
inline fn center_up_to(position: i32) -> i32 {
  ((position -% subpixels / 2) & -subpixels) +% subpixels / 2
}

// A snapped mark's left column has to be within this of 0.
pub const max_column = 16_000

// For marks as they're snapped. Its lengths are in pixels, and a mark's row is its lowest, plus its
// size.
pub type Snapped {
  size: i16,

  // How far in from the sides of its box a mark starts in each row, or -1 if it misses the row. Its
  // own rows come after 32 others, so that it can be lined up with any group.
  insets: List<i16>,
  groups: List<Spans>,
}

data Spans { starts: [i16; 32], ends: [i16; 32] }

pub fn Snapped.new(shape: Shape, size: Pixels, page_height: Pixels) -> Snapped {
  radius = Int(size) * (subpixels / 2)
  outline = Outline { x: radius, y: radius, radius, shape }
  var insets = List.filled(32 + (Int(size) + 31).round_up(32), i16(-1))
  for row in 0..Int(size) {
    span = outline.columns_in(row)
    if not span.is_empty() { insets[32 + row] = i16(span.start) }
  }

  groups = List.filled_by((page_height + size + insets.size) / 32, group => {
    starts: [i16; 32] =
      fixed.filled_by(k => if 0 <= 32 * group + k - size < page_height { 32_767 } else { -32_767 })
    Spans { starts, ends: fixed.filled_by(k => -starts[k]) }
  })

  Snapped { size: i16(size), insets, groups }
}

// Paints a mark, and returns whether it may cover a new pixel.
pub inline fn Snapped.paint(edit self, left: i16, row: Size) -> Bool {
  count = @insets.size / 32 - 1
  insets = @insets[32 - row % 32..][..32 * count]
  right = left +% @size
  var changes = [i16(0); 32]
  for group, edit spans in @groups[row / 32..row / 32 + count] {
    var starts = [i16(0); 32], ends = [i16(0); 32]
    for k in 0..32 {
      (old_start, old_end, inset) = (spans.starts[k], spans.ends[k], insets[32 * group + k])
      (start, end) = (left +% inset, right -% inset)
      joins = (start <= old_end) & (old_start <= end)
      joined_start = if joins { min(old_start, start) } else { start }
      joined_end = if joins { max(old_end, end) } else { end }
      starts[k] = if inset < 0 { old_start } else { joined_start }
      ends[k] = if inset < 0 { old_end } else { joined_end }
      changes[k] |= (starts[k] ^ old_start) | (ends[k] ^ old_end)
    }

    for k in 0..32 { spans.starts[k] = starts[k] }
    for k in 0..32 { spans.ends[k] = ends[k] }
  }

  masks.bitmask_x32(k => changes[k] != 0) != 0
}

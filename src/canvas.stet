// Paints one tile of the page from front to back, with a packed mask of the pixels that are
// covered.
//
// The tile is cut into blocks of 16 columns by 32 rows, whose mask is one vector with a lane for
// each column. Every pixel of a block that isn't covered yet holds the block's primer, which is the
// last ink that showed there. So a mark with that ink only has to set its bits.

import masks
import ./png { Run }
import ./raster { Outline, Span, subpixels }

pub const width_bits = 9
pub const height_bits = 8
const max_width = 1 << width_bits
const max_height = 1 << height_bits

const block_width = 16
const block_height = 32
const max_across = max_width / block_width
const max_up = max_height / block_height

// The spare pixels are before each row, and keep the rows from sharing a set of the cache.
const margin = 16
const row_size = margin + max_width

// No mark has this ink.
const no_primer = u32.max_value()

type Width = Int where 0 <= it <= max_width
type Height = Int where 0 <= it <= max_height
type Lanes<T> = [T; block_width]

pub type Canvas {
  left: Int = 0,
  bottom: Int,
  width: Width = 0,
  height: Height,

  // For each column of blocks, a bit for each block that has a pixel left to cover.
  open: [u8; max_across] = [0; max_across],
  covered: [Lanes<u32>; max_across * max_up] = [[0; block_width]; max_across * max_up],
  primers: [u32; max_across * max_up] = [no_primer; max_across * max_up],
  ink: List<u32>,
}

// Returns a canvas for the tiles that have these rows.
pub fn Canvas.new(rows: Span) -> Canvas {
  height = Height(rows.end - rows.start)
  Canvas {
    bottom: rows.start,
    height,
    ink: List.filled(row_size * height.round_up(block_height), 0),
  }
}

// Starts a tile with nothing painted on it. What's beyond its edges counts as covered.
pub simd fn Canvas.start(edit self, columns: Span) {
  (@left, @width) = (columns.start, Width(columns.end - columns.start))
  @open.fill(0)
  for across in 0..@width.ceil_div(block_width) {
    for up in 0..@height.ceil_div(block_height) {
      beyond = bits_from(i32(@height - block_height * up))
      for k in 0..block_width {
        @covered[max_up * across + up][k] = if block_width * across + k < @width {
          beyond
        } else {
          u32.max_value()
        }
      }

      @open[across] |= u8(1 << up)
    }
  }
}

// Paints a shape behind all that's been painted, and returns whether any of it shows in this tile.
pub inline fn Canvas.paint_behind(edit self, outline: Outline, ink: u32) -> Bool {
  columns = outline.columns().moved(-@left).common(Span { start: 0, end: @width })
  rows = outline.rows().moved(-@bottom).common(Span { start: 0, end: @height })
  if columns.is_empty() | rows.is_empty() { return false }

  // In a dense plot, most of the blocks under a mark are full.
  ups = u8.wrap(bits_between(rows.start / block_height, (rows.end - 1) / block_height))
  var acrosses = bits_between(columns.start / block_width, (columns.end - 1) / block_width)
    & masks.bitmask_x32(across => @open[across] & ups != 0)

  (x, y) = (outline.x - subpixels * @left, outline.y - subpixels * @bottom)
  var shows = false
  while acrosses != 0 {
    across = acrosses.trailing_zeros()
    acrosses &= acrosses - 1
    spans =
      raster.column_spans(outline.shape, outline.radius, x - subpixels * block_width * across, y)

    var pending = @open[across] & ups
    while pending != 0 {
      up = pending.trailing_zeros()
      pending &= pending - 1
      if @cover(across, up, spans, ink) { shows = true }
    }
  }

  shows
}

inline fn Canvas.cover(
  edit self,
  across: Int,
  up: Int,
  spans: raster.ColumnSpans,
  ink: u32,
) -> Bool {
  require 0 <= across < max_across, 0 <= up < max_up

  block = max_up * across + up
  first_row = i32(block_height * up)
  var before = [u32(0); block_width], after = [u32(0); block_width]
  for k in 0..block_width { before[k] = @covered[block][k] }
  for k in 0..block_width {
    after[k] = before[k] | bits_of(spans.starts[k] -% first_row, spans.ends[k] -% first_row)
  }

  shows = masks.bitmask_x16(k => after[k] != before[k]) != 0
  if shows & (@primers[block] != ink) { @prime(across, up, ink) }
  for k in 0..block_width { @covered[block][k] = after[k] }
  if masks.bitmask_x16(k => after[k] != u32.max_value()) == 0 { @open[across] &= ~u8(1 << up) }
  shows
}

inline fn Canvas.prime(edit self, across: Int, up: Int, ink: u32) {
  require 0 <= across < max_across, 0 <= up < max_up

  block = max_up * across + up
  @primers[block] = ink
  var covered = [u32(0); block_width]
  for k in 0..block_width { covered[k] = @covered[block][k] }
  edit pixels = @ink.chunk(up, block_height * row_size)
  for row in 0..block_height {
    at = row_size * row + margin + block_width * across
    for k in 0..block_width {
      pixels[at + k] = if covered[k] & (u32(1) << row) == 0 { ink } else { pixels[at + k] }
    }
  }
}

// Gives this ink to every pixel that isn't covered. Only then can the pixels be read.
pub simd fn Canvas.finish(edit self, background: u32) {
  for across in 0..@width.ceil_div(block_width) {
    for up in 0..@height.ceil_div(block_height) {
      block = max_up * across + up
      if @primers[block] != background and (@open[across] >> up) & 1 == 1 {
        @prime(across, up, background)
      }

      // The next tile will uncover pixels that don't hold the primer.
      if masks.bitmask_x16(k => @covered[block][k] != 0) != 0 { @primers[block] = no_primer }
    }
  }
}

// Returns none for a pixel that's outside the tile.
pub fn Canvas.ink_at(self, column: Int, row: Int) -> u32? {
  if not (0 <= column - @left < @width and 0 <= row - @bottom < @height) { return none }
  @ink[row_size * (row - @bottom) + margin + column - @left]
}

// Adds the tile's pixels to the ends of its band's rows, which are from the top down. Returns how
// many of them differ from those of another painting of the tile.
pub simd fn Canvas.add_runs(self, edit rows: [List<Run>], other: Canvas) -> Int {
  require rows.size == @height

  var differences = 0
  for number, edit runs in rows {
    pixels = @ink.chunk(@height - 1 - number, row_size)
    other_pixels = other.ink.chunk(@height - 1 - number, row_size)
    if runs.last() is some(last) and last.color == pixels[margin] { runs.pop() }
    for step in 0..@width.ceil_div(64) {
      at = margin + 64 * step
      inside = u64.max_value() >> max(64 * step + 64 - @width, 0)
      differences += (masks.bitmask_x64(k => pixels[at + k] != other_pixels[at + k])
        & inside).count_ones()
      var edges =
        masks.bitmask_x64(k => pixels[at + k] != pixels[at + k - 1]) & inside & ~u64(step == 0)
      while edges != 0 {
        k = edges.trailing_zeros()
        edges &= edges - 1
        runs.push(Run { end: u32(@left + 64 * step + k), color: pixels[at + k - 1] })
      }
    }

    runs.push(Run { end: u32(@left + @width), color: pixels[margin + @width - 1] })
  }

  differences
}

// Returns a word with a bit for each of 32 rows, set if it's from start up to but not including
// end.
pub inline fn bits_of(start: i32, end: i32) -> u32 {
  claim every bit in 0..32 { ((result >> bit) & 1 == 1) == (start <= bit < end) }

  bits_from(start) & ~bits_from(end)
}

inline fn bits_from(start: i32) -> u32 {
  claim every bit in 0..32 { ((result >> bit) & 1 == 1) == (start <= bit) }

  skipped = u32(max(start, 0))
  if skipped < 32 { u32.max_value() <<% Int(skipped) } else { 0 }
}

inline fn bits_between(first: Int, last: Int) -> u32 {
  require 0 <= first <= last < 32

  u32((2 << last) - (1 << first))
}

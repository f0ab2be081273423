// Paints one tile of the page from front to back, with a packed mask of the pixels that are
// covered.
//
// The tile is cut into blocks, each with a mask of its own. Every pixel of a block that isn't
// covered yet holds the block's primer, which is the last ink that showed there. So a mark with
// that ink only has to set its bits.

part proofs/canvas

import masks
import ../marks/columns { rgb }
import ../marks/figure { Shape }
import ../marks/group { Group, Lane, Outlines, group_size }
import ../marks/raster { Area, Outline, Placement, Span, subpixel_bits, subpixels }
import ../util/bits { bits_from, bits_of }
import ../write/png { Run }
import ./block { Mask }

pub const width_bits = 9
pub const height_bits = 8
const max_width = 1 << width_bits
const max_height = 1 << height_bits

const max_across = max_width / block.width
const max_up = max_height / block.height

// The spare pixels are before each row, and keep the rows from sharing a set of the cache.
const margin = 16
const row_size = margin + max_width

// No mark has this ink.
const no_primer = u32.max_value()

// This is for pixels that will never be read. If all shapes have one ink, a block is primed once.
const any_ink = 0

type Width = Int where 0 <= it <= max_width
type Height = Int where 0 <= it <= max_height

pub type Canvas {
  left: Int = 0,
  bottom: Int,
  width: Width = 0,
  height: Height,

  // For each column of blocks, a bit for each block that has a pixel left to cover.
  open: [u8; max_across] = [0; max_across],
  covered: [Mask; max_across * max_up] = [[0; block.width]; max_across * max_up],
  primers: [u32; max_across * max_up] = [no_primer; max_across * max_up],
  ink: List<u32>,
}

// Whether a pixel of the tile has been painted.
pub spec fn Canvas.is_covered(self, column: Int, row: Int) -> Bool {
  @has(column, row) and is_set(@covered, column - @left, row - @bottom)
}

pub spec fn Canvas.has(self, column: Int, row: Int) -> Bool {
  0 <= column - @left < @width and 0 <= row - @bottom < @height
}

pub spec fn Canvas.has_rows(self, rows: Span) -> Bool {
  @bottom == rows.start and @bottom + @height == rows.end
}

pub spec fn Canvas.has_columns(self, columns: Span) -> Bool {
  @left == columns.start and @left + @width == columns.end
}

pub spec fn Canvas.has_tile_of(self, other: Canvas) -> Bool {
  @left == other.left
    and @width == other.width
    and @bottom == other.bottom
    and @height == other.height
}

// Whether the tile has been started, so that a block which isn't open is full.
pub spec fn Canvas.is_started(self) -> Bool {
  0 <= @left <= 1 << 21 and 0 <= @bottom <= 1 << 21 and every x in 0..@width, y in 0..@height {
    has_bit(@open[x / 16], y / 32) or is_set(@covered, x, y)
  }
}

// Returns a canvas for the tiles that have these rows.
pub fn Canvas.new(rows: Span) -> Canvas {
  claim result.has_rows(rows)

  height = Height(rows.end - rows.start)
  Canvas {
    bottom: rows.start,
    height,
    ink: List.filled(row_size * height.round_up(block.height), 0),
  }
}

// Starts a tile with nothing painted on it. What's beyond its edges counts as covered.
pub simd fn Canvas.start(edit self, columns: Span) {
  claim @has_columns(columns) and @bottom == old @bottom and @height == old @height
  claim if 0 <= @left <= 1 << 21 and 0 <= @bottom <= 1 << 21 { @is_started() }
  claim every column: Int, row: Int { not @is_covered(column, row) }

  (@left, @width) = (columns.start, Width(columns.end - columns.start))
  @open.fill(0)
  for across in 0..@width.ceil_div(block.width) {
    for up in 0..@height.ceil_div(block.height) {
      invariant @is_blank_before(across, up)

      beyond = bits_from(i32(@height - block.height * up))
      var blank = [u32(0); block.width]
      for k in 0..block.width {
        blank[k] = if block.width * across + k < @width { beyond } else { u32.max_value() }
      }

      copy_lanes(blank, edit @covered[max_up * across + up])
      @open[across] |= u8(1 << up)
    }
  }
}

// Whether a pixel is covered here, or by one of a group's first marks.
pub spec fn Canvas.is_taken(
  self,
  marks: Group,
  outlines: Outlines,
  count: Int,
  column: Int,
  row: Int,
) -> Bool {
  @is_covered(column, row)
    or any k in 0..min(count, group_size) { marks.placed(outlines, k).covers(column, row) }
}

pub spec fn Canvas.has_only(
  self,
  before: Canvas,
  marks: Group,
  outlines: Outlines,
  count: Int,
) -> Bool {
  every column: Int, row: Int {
    if @is_covered(column, row) { before.is_taken(marks, outlines, count, column, row) }
  }
}

pub spec fn Canvas.hides(self, marks: Group, outlines: Outlines, k: Lane) -> Bool {
  every column: Int, row: Int {
    if @has(column, row) and marks.placed(outlines, k).covers(column, row) {
      @is_taken(marks, outlines, k, column, row)
    }
  }
}

// Paints a group's marks behind all that's been painted, the first in front, with their colors as
// ink. Returns a bit for each, set if any of it shows in this tile.
pub simd fn Canvas.paint_behind(edit self, marks: Group, outlines: Outlines) -> u64 {
  spec is_usable = (old self).is_started()
    and every k in 0..marks.count { marks.placed(outlines, k).is_near() }
  claim @has_tile_of(old self)
  claim if is_usable {
    @is_started() and @has_only(old self, marks, outlines, marks.count)
  }

  // A mark whose bit isn't set lies wholly under what was there, and the marks before it.
  claim if is_usable {
    every k in 0..marks.count { has_bit(result, k) or (old self).hides(marks, outlines, k) }
  }

  (left, bottom) = (i32(subpixels * @left), i32(subpixels * @bottom))
  (width, height) = (i32(@width), i32(@height))
  var xs = [i32(0); group_size], ys = [i32(0); group_size]
  var all_acrosses = [u32(0); group_size], all_ups = [u32(0); group_size]
  for k in 0..group_size {
    (xs[k], ys[k]) = (outlines.xs[k] -% left, outlines.ys[k] -% bottom)
    all_acrosses[k] = blocks_under(xs[k], outlines.radii[k], width, block.width)
    all_ups[k] = blocks_under(ys[k], outlines.radii[k], height, block.height)
  }

  var showing = u64(0), unused = List<Area>()
  for k in 0..marks.count {
    invariant if is_usable { @is_started() and @has_only(old self, marks, outlines, k) }
    invariant if is_usable {
      every j in 0..k { has_bit(showing, j) or (old self).hides(marks, outlines, j) }
    }

    (shape, radius) = (marks.get(k).shape(), outlines.radii[k])
    shows = @paint(
      shape,
      radius,
      xs[k],
      ys[k],
      all_acrosses[k],
      u8.wrap(all_ups[k]),
      rgb(marks.looks[k]),
      lists_gains: false,
      edit unused,
    )

    showing |= u64(shows) << k
  }

  showing
}

// Paints a shape whose center is at x and y from the tile's corner, in the blocks that have a bit
// for both their column and their row. Returns whether it shows.
//
// With `lists_gains`, each block where it covers new pixels adds the box around those to `found`.
// This is inlined, so a caller that wants no boxes pays nothing for them.
inline fn Canvas.paint(
  edit self,
  shape: Shape,
  radius: i32,
  x: i32,
  y: i32,
  acrosses: u32,
  ups: u8,
  ink: u32,
  lists_gains: Bool,
  edit found: List<Area>,
) -> Bool {
  spec at = Placement { x, y, radius, shape }
  spec is_usable = (old self).is_started() and (old self).is_within(at, acrosses, ups)
  claim @has_tile_of(old self)
  claim if is_usable { @is_painted(old self, at, result) and @is_full_under(at) }
  claim if is_usable and lists_gains { @has_gained(old self, found) }

  // In a dense plot, most of the blocks under a mark are full.
  var columns = acrosses & masks.bitmask_x32(across => @open[across] & ups != 0), shows = false
  while columns != 0 {
    invariant if is_usable {
      @is_painted(old self, at, shows) and @is_full_outside(at, columns, 0, 0)
    }

    across = columns.trailing_zeros()
    columns &= columns - 1
    spans = raster.column_spans(shape, radius, x -% i32(subpixels * block.width * across), y)
    prove if is_usable { are_spans_of(spans, at, across) }
    var pending = @open[across] & ups
    while pending != 0 {
      invariant if is_usable {
        @is_painted(old self, at, shows) and @is_full_outside(at, columns, across, pending)
      }

      invariant if is_usable and lists_gains { @has_gained(old self, found) }

      up = pending.trailing_zeros()
      pending &= pending - 1
      var before = [u32(0); block.width]
      copy_lanes(@covered[max_up * across + up], edit before)
      gains = @cover(across, up, spans, ink)
      if lists_gains and gains { found.push(@gained(across, up, before)) }
      shows |= gains
    }
  }

  shows
}

// Paints a shape behind the rest, for a caller that only wants to know where it shows. For each
// block where it does, `found` gets the box around those pixels, a column of blocks at a time.
pub inline fn Canvas.add_behind(edit self, outline: Outline, edit found: List<Area>) {
  spec shape = outline.placement()

  proved require @is_started() and shape.is_near()
  claim @has_tile_of(old self) and @is_started()
  claim every column: Int, row: Int {
    if @is_covered(column, row) {
      (old self).is_covered(column, row) or shape.covers(column, row)
    }
  }

  claim every column: Int, row: Int {
    if @has(column, row) and shape.covers(column, row) {
      (old self).is_covered(column, row) or any box in found { box.has(column, row) }
    }
  }

  (x, y) = (i32(outline.x - subpixels * @left), i32(outline.y - subpixels * @bottom))
  radius = i32(outline.radius)
  acrosses = blocks_under(x, radius, i32(@width), block.width)
  ups = u8.wrap(blocks_under(y, radius, i32(@height), block.height))
  _ = @paint(outline.shape, radius, x, y, acrosses, ups, any_ink, lists_gains: true, edit found)
}

// Returns the box around the pixels that a block has gained, of which there has to be one.
inline fn Canvas.gained(self, across: Int, up: Int, before: Mask) -> Area {
  require 0 <= across < max_across, 0 <= up < max_up
  claim every x in 16 * across..16 * across + 16, y in 32 * up..32 * up + 32 {
    if is_set(@covered, x, y) {
      has_bit32(before[x % 16], y % 32) or result.has(@left + x, @bottom + y)
    }
  }

  after = @covered[max_up * across + up]
  columns = masks.bitmask_x16(k => after[k] != before[k])
  var rows = u32(0)
  for k in 0..block.width {
    invariant every j in 0..k, bit in 0..32 {
      has_bit32(rows, bit) or has_bit32(after[j], bit) == has_bit32(before[j], bit)
    }

    rows |= after[k] ^ before[k]
  }

  (left, bottom) = (@left + block.width * across, @bottom + block.height * up)
  Area {
    columns: Span { start: left + columns.trailing_zeros(), end: left + columns.bit_width() },
    rows: Span { start: bottom + rows.trailing_zeros(), end: bottom + rows.bit_width() },
  }
}

// Returns a bit for each column or row of blocks that a shape's box reaches.
inline fn blocks_under(center: i32, radius: i32, size: i32, block_size: i32) -> u32 {
  claim if is_modest(center, radius) and 0 < block_size and size <= 32 * block_size {
    every pixel in 0..size {
      if -radius < 256 * pixel + 128 - center <= radius { has_bit(result, pixel / block_size) }
    }
  }

  start = max((center -% radius +% subpixels / 2) >> subpixel_bits, 0)
  end = min((center +% radius +% subpixels / 2) >> subpixel_bits, size)
  if start < end { bits_of(start / block_size, (end -% 1) / block_size +% 1) } else { 0 }
}

inline fn Canvas.cover(
  edit self,
  across: Int,
  up: Int,
  spans: raster.ColumnSpans,
  ink: u32,
) -> Bool {
  require 0 <= across < max_across, 0 <= up < max_up
  proved require every k in 0..16 {
    spans.starts[k] >= -(1 << 23) and spans.ends[k] >= -(1 << 23)
  }

  claim @has_tile_of(old self) and if (old self).is_started() { @is_started() }
  claim has_spans(old @covered, @covered, across, up, spans)
  claim if not result { @covered == old @covered }

  number = max_up * across + up
  first_row = i32(block.height * up)
  var before = [u32(0); block.width], after = [u32(0); block.width]
  copy_lanes(@covered[number], edit before)
  for k in 0..block.width {
    after[k] = before[k] | bits_of(spans.starts[k] -% first_row, spans.ends[k] -% first_row)
  }

  shows = masks.bitmask_x16(k => after[k] != before[k]) != 0
  if shows & (@primers[number] != ink) { @prime(across, up, ink) }
  copy_lanes(after, edit @covered[number])
  proof block_is_covered(old @covered, @covered, across, up, spans)
  if masks.bitmask_x16(k => after[k] != u32.max_value()) == 0 { @open[across] &= ~u8(1 << up) }
  shows
}

inline fn copy_lanes(from: Mask, edit to: Mask) {
  claim to == from

  for k in 0..block.width { to[k] = from[k] }
}

inline fn Canvas.prime(edit self, across: Int, up: Int, ink: u32) {
  require 0 <= across < max_across, 0 <= up < max_up
  claim @has_tile_of(old self) and @covered == old @covered and @open == old @open

  number = max_up * across + up
  @primers[number] = ink
  var covered = [u32(0); block.width]
  for k in 0..block.width { covered[k] = @covered[number][k] }
  edit pixels = @ink.chunk(up, block.height * row_size)
  for row in 0..block.height {
    at = row_size * row + margin + block.width * across
    for k in 0..block.width {
      pixels[at + k] = if covered[k] & (u32(1) << row) == 0 { ink } else { pixels[at + k] }
    }
  }
}

// Gives this ink to every pixel that isn't covered. Only then can the pixels be read.
pub simd fn Canvas.finish(edit self, background: u32) {
  claim @has_tile_of(old self)

  for across in 0..@width.ceil_div(block.width) {
    for up in 0..@height.ceil_div(block.height) {
      number = max_up * across + up
      if @primers[number] != background and (@open[across] >> up) & 1 == 1 {
        @prime(across, up, background)
      }

      // The next tile will uncover pixels that don't hold the primer.
      if masks.bitmask_x16(k => @covered[number][k] != 0) != 0 { @primers[number] = no_primer }
    }
  }
}

// Returns none for a pixel that's outside the tile.
pub fn Canvas.ink_at(self, column: Int, row: Int) -> u32? {
  if not (0 <= column - @left < @width and 0 <= row - @bottom < @height) { return none }
  @ink[row_size * (row - @bottom) + margin + column - @left]
}

// Adds the tile's pixels to the ends of its band's rows, which are from the top down. Returns how
// many of them differ from those of another painting of the tile.
pub simd fn Canvas.add_runs(self, edit rows: [List<Run>], other: Canvas) -> Int {
  require rows.size == @height

  var differences = 0
  for number, edit runs in rows {
    pixels = @ink.chunk(@height - 1 - number, row_size)
    other_pixels = other.ink.chunk(@height - 1 - number, row_size)
    if runs.last() is some(last) and last.color == pixels[margin] { runs.pop() }
    for step in 0..@width.ceil_div(64) {
      at = margin + 64 * step
      inside = u64.max_value() >> max(64 * step + 64 - @width, 0)
      differences += (masks.bitmask_x64(k => pixels[at + k] != other_pixels[at + k])
        & inside).count_ones()
      var edges =
        masks.bitmask_x64(k => pixels[at + k] != pixels[at + k - 1]) & inside & ~u64(step == 0)
      while edges != 0 {
        k = edges.trailing_zeros()
        edges &= edges - 1
        runs.push(Run { end: u32(@left + 64 * step + k), color: pixels[at + k - 1] })
      }
    }

    runs.push(Run { end: u32(@left + @width), color: pixels[margin + @width - 1] })
  }

  differences
}

// A snapped mark with its footprint, which is a box of pixels that holds it both as drawn and as
// snapped. Marks keep their order if their footprints share one of the page's cells.

import ./curve
import ./figure { Color, Coordinate, Mark, Shape }
import ./grid { Grid, Pixel, Pixels, Snapped, units_per_inch }
import ./group { Boxes, group_size }
import ./raster { Area, Span }

// A footprint is at most a pixel larger than the snapped box on each side. There can be millions,
// so those four margins are a bit each, below the size.
pub type Footed { left: Pixel, bottom: Pixel, size_and_margins: u32, color: Color, shape: Shape }

type Margin = Int where 0 <= it <= 1

pub inline fn Footed.of(mark: Mark, grid: Grid) -> Footed {
  Snapped { left, bottom, size, color, shape } = grid.snap(mark)
  columns = extent(mark.x, mark.size, left, size, grid.dpi)
  rows = extent(mark.y, mark.size, bottom, size, grid.dpi)
  margins = Margin(left - columns.start)
    + 2 * Margin(columns.end - left - size)
    + 4 * Margin(bottom - rows.start)
    + 8 * Margin(rows.end - bottom - size)
  Footed { left, bottom, size_and_margins: u32(16 * Int(size) + margins), color, shape }
}

inline fn extent(
  center: Coordinate,
  size: Int,
  snapped_start: Int,
  snapped_size: Int,
  dpi: Int,
) -> Span {
  claim result.start <= snapped_start and snapped_start + snapped_size <= result.end
  claim result.start * 1_440_000 <= (2 * center - size) * dpi
  claim (2 * center + size) * dpi <= result.end * 1_440_000

  start = ((2 * Int(center) - size) * dpi).floor_div(2 * units_per_inch)
  end = ((2 * Int(center) + size) * dpi).ceil_div(2 * units_per_inch)
  Span { start: min(start, snapped_start), end: max(end, snapped_start + snapped_size) }
}

pub inline fn Footed.snapped(self) -> Snapped {
  Snapped {
    left: @left,
    bottom: @bottom,
    size: Pixels(@size_and_margins / 16),
    color: @color,
    shape: @shape,
  }
}

pub inline fn Footed.footprint(self) -> Area {
  Area {
    columns: side_of(@left, @size_and_margins, 0),
    rows: side_of(@bottom, @size_and_margins, 2),
  }
}

inline fn side_of(start: i32, size_and_margins: u32, first_bit: Int) -> Span {
  (size, margins) = (Int(size_and_margins >> 4), Int(size_and_margins >> first_bit))
  Span { start: start - (margins & 1), end: start + size + ((margins >> 1) & 1) }
}

// Marks would be painted in the order of their ranks if none overlapped.
pub inline fn Footed.rank(self) -> u64 { rank_of(@left, @bottom) }

inline fn rank_of(left: i32, bottom: i32) -> u64 {
  curve.z_order(u32.wrap(left +% (1 << 24)), u32.wrap(bottom +% (1 << 24)))
}

pub simd fn ranks(marks: [Footed]) -> [u64; group_size] {
  require marks.size <= group_size

  var lefts = [i32(0); group_size], bottoms = [i32(0); group_size], all = [u64(0); group_size]
  for k, mark in marks { (lefts[k], bottoms[k]) = (mark.left, mark.bottom) }
  for k in 0..group_size { all[k] = rank_of(lefts[k], bottoms[k]) }
  all
}

// The page, cut into squares. The cells at its edges also stand for all that's beyond them.
pub type Cells {
  grid: Grid,
  reciprocal: Reciprocal,
  pub readonly across: Size,
  pub readonly up: Size,
}

// A pixel's cell is found by multiplying with this, which is much quicker than dividing.
const reciprocal_bits = 42
type Reciprocal = Int where 1 <= it <= 1 << reciprocal_bits

pub fn Cells.new(grid: Grid, side: Int) -> Cells {
  require side >= 1

  Cells {
    grid,
    reciprocal: Reciprocal((1 << reciprocal_bits).ceil_div(side)),
    across: Int(grid.width).ceil_div(side),
    up: Int(grid.height).ceil_div(side),
  }
}

// Returns the cells that each mark's footprint touches.
pub simd fn Cells.under(self, marks: [Footed]) -> Boxes {
  require marks.size <= group_size

  var xs = [i32(0); group_size], ys = [i32(0); group_size], sizes = [u32(0); group_size]
  for k, mark in marks {
    (xs[k], ys[k], sizes[k]) = (mark.left, mark.bottom, mark.size_and_margins)
  }

  (reciprocal, width, height) = (@reciprocal, @grid.width, @grid.height)
  var lefts = [i32(0); group_size], rights = [i32(0); group_size]
  var bottoms = [i32(0); group_size], tops = [i32(0); group_size]
  for k in 0..group_size {
    columns = cells(side_of(xs[k], sizes[k], 0), reciprocal, width)
    rows = cells(side_of(ys[k], sizes[k], 2), reciprocal, height)
    (lefts[k], rights[k]) = (i32.wrap(columns.start), i32.wrap(columns.end))
    (bottoms[k], tops[k]) = (i32.wrap(rows.start), i32.wrap(rows.end))
  }

  Boxes { lefts, rights, bottoms, tops }
}

inline fn cells(pixels: Span, reciprocal: Reciprocal, page: Pixels) -> Span {
  Span {
    start: (pixels.start.clamp(0, page - 1) * reciprocal) >> reciprocal_bits,
    end: (((pixels.end - 1).clamp(0, page - 1) * reciprocal) >> reciprocal_bits) + 1,
  }
}

// So marks that share a pixel share a cell, even off the page.
pub proof fn shared_pixel_has_shared_cell(a: Span, b: Span, reciprocal: Reciprocal, page: Pixels) {
  require not a.common(b).is_empty()
  claim not cells(a, reciprocal, page).common(cells(b, reciprocal, page)).is_empty()
}

// A snapped mark with its footprint, which is a box of pixels that holds it both as drawn and as
// snapped. Marks keep their order if their footprints share one of the page's cells.

import ./curve
import ./figure { Color, Coordinate, Mark, Shape }
import ./grid { Grid, Pixel, Pixels, Snapped, units_per_inch }
import ./raster { Area, Span }

// A footprint is at most a pixel larger than the snapped box on each side. There can be millions,
// so those four margins are a bit each, below the size.
pub type Footed { left: Pixel, bottom: Pixel, size_and_margins: u32, color: Color, shape: Shape }

type Margin = Int where 0 <= it <= 1

pub inline fn Footed.of(mark: Mark, grid: Grid) -> Footed {
  Snapped { left, bottom, size, color, shape } = grid.snap(mark)
  columns = extent(mark.x, mark.size, left, size, grid.dpi)
  rows = extent(mark.y, mark.size, bottom, size, grid.dpi)
  margins = Margin(left - columns.start)
    + 2 * Margin(columns.end - left - size)
    + 4 * Margin(bottom - rows.start)
    + 8 * Margin(rows.end - bottom - size)
  Footed { left, bottom, size_and_margins: u32(16 * Int(size) + margins), color, shape }
}

inline fn extent(
  center: Coordinate,
  size: Int,
  snapped_start: Int,
  snapped_size: Int,
  dpi: Int,
) -> Span {
  claim result.start <= snapped_start and snapped_start + snapped_size <= result.end
  claim result.start * 1_440_000 <= (2 * center - size) * dpi
  claim (2 * center + size) * dpi <= result.end * 1_440_000

  start = ((2 * Int(center) - size) * dpi).floor_div(2 * units_per_inch)
  end = ((2 * Int(center) + size) * dpi).ceil_div(2 * units_per_inch)
  Span { start: min(start, snapped_start), end: max(end, snapped_start + snapped_size) }
}

pub inline fn Footed.snapped(self) -> Snapped {
  Snapped {
    left: @left,
    bottom: @bottom,
    size: Pixels(@size_and_margins / 16),
    color: @color,
    shape: @shape,
  }
}

pub inline fn Footed.footprint(self) -> Area {
  bits = Int(@size_and_margins)
  Area {
    columns: Span { start: @left - (bits & 1), end: @left + (bits >> 4) + ((bits >> 1) & 1) },
    rows: Span {
      start: @bottom - ((bits >> 2) & 1),
      end: @bottom + (bits >> 4) + ((bits >> 3) & 1),
    },
  }
}

// Marks would be painted in this order if none overlapped.
pub inline fn Footed.rank(self) -> u64 {
  curve.z_order(u32(@left + (1 << 24)), u32(@bottom + (1 << 24)))
}

// The page, cut into squares. The cells at its edges also stand for all that's beyond them.
pub type Cells {
  grid: Grid,
  reciprocal: Reciprocal,
  pub readonly across: Size,
  pub readonly up: Size,
}

// A pixel's cell is found by multiplying with this, which is much quicker than dividing.
const reciprocal_bits = 42
type Reciprocal = Int where 1 <= it <= 1 << reciprocal_bits

pub fn Cells.new(grid: Grid, side: Int) -> Cells {
  require side >= 1

  Cells {
    grid,
    reciprocal: Reciprocal((1 << reciprocal_bits).ceil_div(side)),
    across: Int(grid.width).ceil_div(side),
    up: Int(grid.height).ceil_div(side),
  }
}

pub inline fn Cells.under(self, mark: Footed) -> Area {
  pixels = mark.footprint()
  Area {
    columns: cells(pixels.columns, @reciprocal, @grid.width),
    rows: cells(pixels.rows, @reciprocal, @grid.height),
  }
}

inline fn cells(pixels: Span, reciprocal: Reciprocal, page: Pixels) -> Span {
  Span {
    start: (pixels.start.clamp(0, page - 1) * reciprocal) >> reciprocal_bits,
    end: (((pixels.end - 1).clamp(0, page - 1) * reciprocal) >> reciprocal_bits) + 1,
  }
}

// So marks that share a pixel share a cell, even off the page.
pub proof fn shared_pixel_has_shared_cell(a: Span, b: Span, reciprocal: Reciprocal, page: Pixels) {
  require not a.common(b).is_empty()
  claim not cells(a, reciprocal, page).common(cells(b, reciprocal, page)).is_empty()
}

// Compares a snapped mark with a whole area of pixels at once.

import ./grid { Grid, Snapped }
import ./raster { Area, Span }

// Whether a mark covers any pixel of an area. If so, it covers the one that's nearest to the middle
// of its widest row.
pub inline fn touches(mark: Snapped, area: Area) -> Bool {
  (column, middle_row) = mark.middle()
  row = if mark.shape is :triangle { Int(mark.bottom) } else { middle_row }
  area.meets(box_of(mark)) and covers(mark, nearest(area.columns, column), nearest(area.rows, row))
}

// Whether a mark covers every pixel of an area that isn't empty.
pub inline fn fills(mark: Snapped, area: Area) -> Bool {
  Area { columns, rows } = area
  covers(mark, columns.start, rows.start)
    and covers(mark, columns.end - 1, rows.end - 1)
    and covers(mark, columns.start, rows.end - 1)
    and covers(mark, columns.end - 1, rows.start)
}

pub inline fn box_of(mark: Snapped) -> Area {
  Area {
    columns: Span { start: mark.left, end: Int(mark.left) + mark.size },
    rows: Span { start: mark.bottom, end: Int(mark.bottom) + mark.size },
  }
}

pub inline fn on_page(mark: Snapped, grid: Grid) -> Area { box_of(mark).common(grid.area()) }

inline fn nearest(span: Span, pixel: Int) -> Int { max(span.start, min(pixel, span.end - 1)) }

inline fn covers(mark: Snapped, column: Int, row: Int) -> Bool {
  box = box_of(mark)
  if not (box.columns.has(column) and box.rows.has(row)) { return false }

  // These are in half pixels, from the mark's center.
  radius = Int(mark.size)
  (x, y) = (2 * (column - mark.left) + 1 - radius, 2 * (row - mark.bottom) + 1 - radius)
  match mark.shape {
    :circle => x * x + y * y <= radius * radius
    :square => true
    :diamond => x.abs() + y.abs() <= radius
    :triangle => 2 * x.abs() + y <= radius
  }
}

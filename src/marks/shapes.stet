// Compares a snapped mark with a whole area of pixels at once.

part proofs/shapes

import ./grid { Grid, Snapped }
import ./raster { Area, Span }

pub spec fn paints(mark: Snapped, column: Int, row: Int) -> Bool {
  opaque

  claim if result { box_of(mark).has(column, row) }

  mark.outline().placement().covers(column, row)
}

// The marks are from front to back, and a mark's id is its position among them.
pub spec fn paints_at(marks: [Snapped], id: Int, column: Int, row: Int) -> Bool {
  0 <= id < marks.size and paints(marks[id], column, row)
}

pub spec fn is_front(marks: [Snapped], id: Int, column: Int, row: Int) -> Bool {
  paints_at(marks, id, column, row)
    and every other in 0..id { not paints_at(marks, other, column, row) }
}

// Whether a mark covers any pixel of an area. If so, it covers the one that's nearest to the middle
// of its widest row.
pub inline fn touches(mark: Snapped, area: Area) -> Bool {
  claim every x: Int, y: Int {
    if area.has(x, y) and paints(mark, x, y) { result }
  }

  (column, middle_row) = mark.middle()
  row = if mark.shape is :triangle { Int(mark.bottom) } else { middle_row }
  (near_column, near_row) = (nearest(area.columns, column), nearest(area.rows, row))
  prove every x: Int, y: Int {
    if area.has(x, y) and paints(mark, x, y) { paints(mark, near_column, near_row) }
  } by {
    paints_nearer(mark, x, y, near_column, near_row)
  }

  area.meets(box_of(mark)) and covers(mark, near_column, near_row)
}

// Whether a mark covers every pixel of an area that isn't empty.
pub inline fn fills(mark: Snapped, area: Area) -> Bool {
  claim every x: Int, y: Int {
    if result and area.has(x, y) { paints(mark, x, y) }
  } by {
    paints_between_corners(mark, area, x, y)
  }

  Area { columns, rows } = area
  covers(mark, columns.start, rows.start)
    and covers(mark, columns.end - 1, rows.end - 1)
    and covers(mark, columns.start, rows.end - 1)
    and covers(mark, columns.end - 1, rows.start)
}

pub inline fn box_of(mark: Snapped) -> Area {
  Area {
    columns: Span { start: mark.left, end: Int(mark.left) + mark.size },
    rows: Span { start: mark.bottom, end: Int(mark.bottom) + mark.size },
  }
}

pub inline fn on_page(mark: Snapped, grid: Grid) -> Area { box_of(mark).common(grid.area()) }

inline fn nearest(span: Span, pixel: Int) -> Int { max(span.start, min(pixel, span.end - 1)) }

inline fn covers(mark: Snapped, column: Int, row: Int) -> Bool {
  claim result == paints(mark, column, row) by { in_half_pixels(mark, column, row) }

  box = box_of(mark)
  if not (box.columns.has(column) and box.rows.has(row)) { return false }

  // These are in half pixels, from the mark's center.
  radius = Int(mark.size)
  (x, y) = (2 * (column - mark.left) + 1 - radius, 2 * (row - mark.bottom) + 1 - radius)
  match mark.shape {
    :circle => x * x + y * y <= radius * radius
    :square => true
    :diamond => x.abs() + y.abs() <= radius
    :triangle => 2 * x.abs() + y <= radius
  }
}

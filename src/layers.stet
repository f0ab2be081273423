// Says whether a mark lies on anything bad, given the shapes that are stacked under it.
//
// An area is halved until the same answer holds for all of it. So the work grows with the length of
// the edges in it, and not with its pixels.

import ./grid { Snapped }
import ./raster { Area, Span }

pub data Layer { mark: Snapped, is_good: Bool }

// Whether the mark covers a pixel of the area whose top layer is bad, or that has none. The layers
// are from the top down.
pub fn has_bad_pixel(mark: Snapped, area: Area, layers: [Layer]) -> Bool {
  if not touches(mark, area) { return false }

  var here = List<Layer>(), has_bad = false
  for layer in layers {
    if not touches(layer.mark, area) { continue }
    is_full = fills(layer.mark, area)
    if is_full and layer.is_good and not has_bad { return false }
    here.push(layer)
    has_bad |= not layer.is_good
    if is_full { break }
  }

  if not here.any(layer => layer.is_good) { return true }
  (first, second) = halves(area)
  has_bad_pixel(mark, first, here) or has_bad_pixel(mark, second, here)
}

fn halves(area: Area) -> (Area, Area) {
  Area { columns, rows } = area
  if columns.size() >= rows.size() {
    (left, right) = halves_of(columns)
    (Area { columns: left, rows }, Area { columns: right, rows })
  } else {
    (lower, upper) = halves_of(rows)
    (Area { columns, rows: lower }, Area { columns, rows: upper })
  }
}

fn halves_of(span: Span) -> (Span, Span) {
  middle = span.start + span.size() / 2
  (Span { ..span, end: middle }, Span { ..span, start: middle })
}

// Whether a mark covers any pixel of an area. If so, it covers the one that's nearest to the middle
// of its widest row.
pub inline fn touches(mark: Snapped, area: Area) -> Bool {
  (column, middle_row) = mark.middle()
  row = if mark.shape is :triangle { Int(mark.bottom) } else { middle_row }
  area.meets(box_of(mark)) and covers(mark, nearest(area.columns, column), nearest(area.rows, row))
}

// Whether a mark covers every pixel of an area that isn't empty.
pub inline fn fills(mark: Snapped, area: Area) -> Bool {
  Area { columns, rows } = area
  covers(mark, columns.start, rows.start)
    and covers(mark, columns.end - 1, rows.end - 1)
    and covers(mark, columns.start, rows.end - 1)
    and covers(mark, columns.end - 1, rows.start)
}

pub inline fn box_of(mark: Snapped) -> Area {
  Area {
    columns: Span { start: mark.left, end: Int(mark.left) + mark.size },
    rows: Span { start: mark.bottom, end: Int(mark.bottom) + mark.size },
  }
}

inline fn nearest(span: Span, pixel: Int) -> Int { max(span.start, min(pixel, span.end - 1)) }

inline fn covers(mark: Snapped, column: Int, row: Int) -> Bool {
  box = box_of(mark)
  if not (box.columns.has(column) and box.rows.has(row)) { return false }

  // These are in half pixels, from the mark's center.
  radius = Int(mark.size)
  (x, y) = (2 * (column - mark.left) + 1 - radius, 2 * (row - mark.bottom) + 1 - radius)
  match mark.shape {
    :circle => x * x + y * y <= radius * radius
    :square => true
    :diamond => x.abs() + y.abs() <= radius
    :triangle => 2 * x.abs() + y <= radius
  }
}

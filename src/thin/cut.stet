// Cuts an area in two.

import ../marks/raster { Area, Span }
import ../paint/block

// The first column or row that's past the cut.
pub type Cut = column(Int) | row(Int)

// Repeated halving leads to areas that have a block's shape.
pub inline fn Cut.halving(area: Area) -> Cut {
  Area { columns, rows } = area
  if columns.size() * block.height >= rows.size() * block.width {
    :column(columns.start + columns.size() / 2)
  } else {
    :row(rows.start + rows.size() / 2)
  }
}

pub spec fn Cut.is_past(self, column: Int, row: Int) -> Bool {
  match self {
    :column(at) => column >= at
    :row(at) => row >= at
  }
}

// Returns the parts of an area that are before and past the cut. One may be empty.
pub inline fn Cut.split(self, area: Area) -> (Area, Area) {
  claim every column: Int, row: Int {
    result.0.has(column, row) == (area.has(column, row) and not @is_past(column, row))
      and result.1.has(column, row) == (area.has(column, row) and @is_past(column, row))
  }

  Area { columns, rows } = area
  match self {
    :column(at) =>
      (Area { columns: before(columns, at), rows }, Area { columns: past(columns, at), rows })
    :row(at) => (Area { columns, rows: before(rows, at) }, Area { columns, rows: past(rows, at) })
  }
}

inline fn before(span: Span, at: Int) -> Span { Span { ..span, end: min(span.end, at) } }
inline fn past(span: Span, at: Int) -> Span { Span { ..span, start: max(span.start, at) } }

// Cuts the page into square cells.

import ../marks/raster { Area, Span }

type CellBits = Int where 0 <= it <= 24

pub data Mesh { cell_bits: CellBits }

// Returns the root mean square of some boxes' longer sides. If cells are about that large, a box is
// on average in just a few.
pub inline fn typical_side(count: Size, box_at: fn(Size) -> Area) -> Int {
  var squares = i128(0)
  for at in 0..count {
    Area { columns, rows } = box_at(at)
    side = max(columns.size(), rows.size())
    squares += side * side
  }

  Int(squares / (count + 1)).isqrt()
}

// Returns a side for cells that are about as large as some boxes. Rounding up to a power of two can
// nearly double it, so two thirds gives cells from two to four thirds of the typical box.
pub inline fn side_for(count: Size, box_at: fn(Size) -> Area) -> Int {
  typical_side(count, box_at) * 2 / 3
}

// The cells' side is rounded up to a power of two.
pub fn Mesh.new(side: Int) -> Mesh { Mesh { cell_bits: CellBits(u64(side - 1).bit_width()) } }

// The column or row of cells that a pixel is in.
pub spec fn Mesh.cell_of(self, pixel: Int) -> Int {
  opaque
  pixel >> @cell_bits
}

// Returns the cells that an area meets.
pub inline fn Mesh.cells(self, area: Area) -> Area {
  claim every column: Int, row: Int {
    if area.has(column, row) { result.has(@cell_of(column), @cell_of(row)) }
  }

  Area { columns: @cells_along(area.columns), rows: @cells_along(area.rows) }
}

inline fn Mesh.cells_along(self, span: Span) -> Span {
  if span.is_empty() { return Span { start: 0, end: 0 } }
  Span { start: span.start >> @cell_bits, end: ((span.end - 1) >> @cell_bits) + 1 }
}

pub inline fn Mesh.pixels(self, across: Int, up: Int) -> Area {
  claim every column: Int, row: Int {
    result.has(column, row) == (@cell_of(column) == across and @cell_of(row) == up)
  }

  Area {
    columns: Span { start: across << @cell_bits, end: (across + 1) << @cell_bits },
    rows: Span { start: up << @cell_bits, end: (up + 1) << @cell_bits },
  }
}

// Whether a pixel's cell comes before another, a row at a time.
pub spec fn Mesh.is_before(self, column: Int, row: Int, across: Int, up: Int) -> Bool {
  @cell_of(row) < up or (@cell_of(row) == up and @cell_of(column) < across)
}

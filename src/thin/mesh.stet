// Cuts the page into square cells, and gives each a slot in a table. Cells share slots, so the
// table's size depends on how much is put in it, and not on the page.

import ../marks/grid { Grid }
import ../marks/raster { Area, Span }

// This spreads the rows evenly, if they have to share slots.
const scattering_step = 0x9e37_79b9

type CellBits = Int where 0 <= it <= 24

pub data Mesh { cell_bits: CellBits, row_step: u32, slot_count: Size }

// Returns the root mean square of some boxes' longer sides. If cells are about that large, a box is
// on average in just a few.
pub inline fn typical_side(count: Size, box_at: fn(Size) -> Area) -> Int {
  var squares = i128(0)
  for at in 0..count {
    Area { columns, rows } = box_at(at)
    side = max(columns.size(), rows.size())
    squares += side * side
  }

  Int(squares / (count + 1)).isqrt()
}

// The cells' side and the number of slots are both rounded up to a power of two.
pub fn Mesh.new(grid: Grid, side: Int, max_slot_count: Size) -> Mesh {
  cell_bits = CellBits(u64(side - 1).bit_width())
  (across, up) =
    (Int(grid.width).ceil_div(1 << cell_bits), Int(grid.height).ceil_div(1 << cell_bits))
  slot_count = 1 << u64(min(across * up, max_slot_count)).bit_width()
  row_step = if across * up <= slot_count { u32(across) } else { scattering_step }
  Mesh { cell_bits, row_step, slot_count }
}

// The column or row of cells that a pixel is in.
pub spec fn Mesh.cell_of(self, pixel: Int) -> Int {
  opaque
  pixel >> @cell_bits
}

pub spec fn Mesh.slot_of(self, column: Int, row: Int) -> Int {
  @slot_for(@cell_of(column), @cell_of(row))
}

pub spec fn Mesh.slot_for(self, across: Int, up: Int) -> Int {
  opaque
  (across + up * @row_step) & (@slot_count - 1)
}

// Returns the cells that an area meets.
pub inline fn Mesh.cells(self, area: Area) -> Area {
  claim every column: Int, row: Int {
    if area.has(column, row) { result.has(@cell_of(column), @cell_of(row)) }
  }

  Area { columns: @cells_along(area.columns), rows: @cells_along(area.rows) }
}

inline fn Mesh.cells_along(self, span: Span) -> Span {
  if span.is_empty() { return Span { start: 0, end: 0 } }
  Span { start: span.start >> @cell_bits, end: ((span.end - 1) >> @cell_bits) + 1 }
}

pub inline fn Mesh.pixels(self, across: Int, up: Int) -> Area {
  claim every column: Int, row: Int {
    result.has(column, row) == (@cell_of(column) == across and @cell_of(row) == up)
  }

  Area {
    columns: Span { start: across << @cell_bits, end: (across + 1) << @cell_bits },
    rows: Span { start: up << @cell_bits, end: (up + 1) << @cell_bits },
  }
}

// Whether a pixel's cell comes before another, a row at a time.
pub spec fn Mesh.is_before(self, column: Int, row: Int, across: Int, up: Int) -> Bool {
  @cell_of(row) < up or (@cell_of(row) == up and @cell_of(column) < across)
}

// Cells that are side by side get slots that are too.
pub inline fn Mesh.slot(self, across: Int, up: Int) -> Int {
  claim result == @slot_for(across, up)

  (across + up * @row_step) & (@slot_count - 1)
}

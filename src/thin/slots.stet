// Gives each cell of a mesh a slot in a table. Cells share slots, so the table's size depends on
// how much is put in it, and not on the page.

import ../marks/grid { Grid }
import ./mesh { Mesh }

// This spreads the rows evenly, if they have to share slots.
const scattering_step = 0x9e37_79b9

pub data Slots { mesh: Mesh, row_step: u32, count: Size }

// The number of slots is rounded up to a power of two.
pub fn Slots.new(mesh: Mesh, grid: Grid, max_count: Size) -> Slots {
  side = 1 << mesh.cell_bits
  (across, up) = (Int(grid.width).ceil_div(side), Int(grid.height).ceil_div(side))
  count = 1 << u64(min(across * up, max_count)).bit_width()
  row_step = if across * up <= count { u32(across) } else { scattering_step }
  Slots { mesh, row_step, count }
}

// Cells that are side by side get slots that are too.
pub inline fn Slots.slot(self, across: Int, up: Int) -> Int {
  claim result == @slot_for(across, up)

  (across + up * @row_step) & (@count - 1)
}

pub spec fn Slots.slot_for(self, across: Int, up: Int) -> Int {
  opaque
  (across + up * @row_step) & (@count - 1)
}

pub spec fn Slots.slot_of(self, column: Int, row: Int) -> Int {
  @slot_for(@mesh.cell_of(column), @mesh.cell_of(row))
}

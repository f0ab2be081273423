// Brings marks that are near on the page together in memory, and keeps the order of any two that
// share a pixel. Millions of shuffled marks would otherwise each be a long wait for the memory.
//
// The page's patches take turns. A mark has its own patch's turn, or the latest turn of any mark
// that's in front of it in one of its cells.

import parallel
import ./curve
import ./grid { Grid, Snapped }
import ./mesh { Mesh }
import ./raster { Area }
import ./shapes { on_page }

// A patch is this many cells across, as a power of two.
const patch_bits = 5

data Scheduled { turn: u32, id: u32 }

// The marks are from front to back. Returns their positions in a new order, which is front first
// for those whose boxes meet on the page.
pub fn near_first(marks: [Snapped], grid: Grid) -> List<u32> {
  side = mesh.typical_side(marks.size, id => on_page(marks[id], grid))
  cells = Mesh.new(grid, max(side / 2, 4), 2 * marks.size)
  var latest = List.filled(cells.slot_count, u32(0)), all = List<Scheduled>()
  all.reserve_exact(marks.size)
  for id, mark in marks {
    if marks.get(id + 16) is some(later) {
      box = cells.cells(on_page(later, grid))
      for up in box.rows.start..box.rows.end { latest.prefetch(cells.slot(box.columns.start, up)) }
    }

    Area { columns, rows } = cells.cells(on_page(mark, grid))
    var turn = u32(curve.z_order(u32(columns.start >> patch_bits), u32(rows.start >> patch_bits)))
    for up in rows.start..rows.end {
      for across in columns.start..columns.end { turn = max(turn, latest[cells.slot(across, up)]) }
    }

    for up in rows.start..rows.end {
      for across in columns.start..columns.end { latest[cells.slot(across, up)] = turn }
    }

    all.push(Scheduled { turn, id: u32(id) })
  }

  parallel.sort_by_int(edit all, one => (Int(one.turn) << 32) + one.id)
  all.map(one => one.id)
}

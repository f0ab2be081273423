// Brings marks that are near on the page together in memory, and keeps the order of any two that
// share a pixel. Millions of shuffled marks would otherwise each be a long wait for the memory.
//
// The marks go in waves, one for each district of the page. A mark is in its own district's wave,
// or the latest wave of any mark that's in front of it in one of its cells.

part proofs/schedule

import parallel
import ../marks/grid { Grid, Snapped }
import ../marks/raster { Area }
import ../marks/shapes { on_page, paints_at }
import ../util/curve
import ./mesh { Mesh }
import ./slots { Slots }

// A district is this many cells across, as a power of two.
const district_bits = 5

// With smaller cells, a district of specks would have too few to be worth bringing together.
const min_cell_side = 4

type Wave = u32 where it < 1 << 31

data Scheduled { wave: Wave, id: u32 }

fn Scheduled.key(self) -> Int { (Int(@wave) << 32) + @id }

pub spec fn share_a_pixel(marks: [Snapped], a: Int, b: Int, grid: Grid) -> Bool {
  any column: Int, row: Int {
    grid.has(column, row) and paints_at(marks, a, column, row) and paints_at(marks, b, column, row)
  }
}

// Whether a list has each mark's id once, and is front first for those that share a pixel.
pub spec fn is_order_for(order: [u32], marks: [Snapped], grid: Grid) -> Bool {
  (every id in order { id < marks.size })
    and (every id in 0..marks.size {
      any listed in order { listed == id }
    })
    and every q in 0..order.size, p in 0..q {
      order[p] < order[q]
        or (order[p] > order[q] and not share_a_pixel(marks, order[q], order[p], grid))
    }
}

// The marks are from front to back. Returns their ids in the new order.
//
// Large marks need large cells, in which many small ones would all wait for each other. So if a
// long list has both, its front half goes first, and each half gets cells of its own.
pub fn near_first(marks: [Snapped], grid: Grid, short_size: Size = 1 << 16) -> List<u32> {
  claim is_order_for(result, marks, grid)

  side = mesh.typical_side(marks.size, id => on_page(marks[id], grid))
  if marks.size > short_size and has_many_tiny(marks, side) {
    middle = marks.size / 2
    front = near_first(marks[..middle], grid, short_size)
    back = near_first(marks[middle..], grid, short_size)
    spec first = front
    order = front + back.map(id => u32(middle + id))
    proof halves_are_in_order(order, first, back, marks, grid)
    return order
  }

  // Marks that share a cell or a slot wait for each other, even if they share no pixel. So the
  // cells are smaller than a typical mark, and there are more slots than marks.
  cells = Mesh.new(max(side / 2, min_cell_side))
  var all = give_waves(marks, grid, Slots.new(cells, grid, 2 * marks.size))
  parallel.sort_by_int(edit all, one => one.key())
  all.map(one => one.id)
}

// A mark that's under an eighth of the typical side is tiny, since sixteen or more would fit in one
// cell. Halving takes more passes over the list, so it's only done if over a quarter are tiny.
// These shares are rough, and only affect the speed.
inline fn has_many_tiny(marks: [Snapped], typical_side: Int) -> Bool {
  marks.count(mark => mark.size < typical_side / 8) > marks.size / 4
}

fn give_waves(marks: [Snapped], grid: Grid, slots: Slots) -> List<Scheduled> {
  claim result.size == marks.size and are_in_waves(result, marks, grid)

  var latest = List.filled(slots.count, u32(0)), all = List<Scheduled>()
  all.reserve_exact(marks.size)
  for id, mark in marks {
    invariant all.size == id and are_in_waves(all, marks, grid)

    if marks.get(id + 16) is some(later) {
      box = slots.mesh.cells(on_page(later, grid))
      for up in box.rows.start..box.rows.end { latest.prefetch(slots.slot(box.columns.start, up)) }
    }

    spec (before, earlier) = (latest, all)
    wave = wave_for(on_page(mark, grid), slots, latest)
    raise(edit latest, slots, on_page(mark, grid), wave)
    all.push(Scheduled { wave: Wave(wave), id: u32(id) })
    proof one_is_in_wave(earlier, all, marks, grid, before, slots)
  }

  all
}

inline fn wave_for(box: Area, slots: Slots, latest: [u32]) -> u32 {
  claim every column: Int, row: Int {
    if box.has(column, row) { wave_at(latest, slots, column, row) <= result }
  }

  Area { columns, rows } = slots.mesh.cells(box)
  var wave =
    u32(curve.z_order(u32(columns.start >> district_bits), u32(rows.start >> district_bits)))
  for up in rows.start..rows.end {
    for across in columns.start..columns.end {
      invariant are_read(latest, slots, box, wave, across, up)

      wave = max(wave, latest[slots.slot(across, up)])
    }
  }

  wave
}

inline fn raise(edit latest: [u32], slots: Slots, box: Area, wave: u32) {
  claim only_rise(old latest, latest) and is_at_least(latest, slots, box, wave)

  Area { columns, rows } = slots.mesh.cells(box)
  for up in rows.start..rows.end {
    invariant only_rise(old latest, latest)
      and are_raised(latest, slots, box, wave, columns.start, up)

    for across in columns.start..columns.end {
      invariant only_rise(old latest, latest) and are_raised(latest, slots, box, wave, across, up)

      edit slot = latest[slots.slot(across, up)]
      slot = max(slot, wave)
    }
  }
}

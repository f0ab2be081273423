// Why marks that share a pixel keep their order.
part of schedule

spec fn wave_at(latest: [u32], slots: Slots, column: Int, row: Int) -> Int {
  latest.get(slots.slot_of(column, row)) else 0
}

spec fn is_at_least(latest: [u32], slots: Slots, box: Area, wave: Int) -> Bool {
  every column: Int, row: Int {
    if box.has(column, row) { wave_at(latest, slots, column, row) >= wave }
  }
}

spec fn are_read(latest: [u32], slots: Slots, box: Area, wave: Int, across: Int, up: Int) -> Bool {
  every column: Int, row: Int {
    if box.has(column, row) and slots.mesh.is_before(column, row, across, up) {
      wave_at(latest, slots, column, row) <= wave
    }
  }
}

spec fn are_raised(
  latest: [u32],
  slots: Slots,
  box: Area,
  wave: Int,
  across: Int,
  up: Int,
) -> Bool {
  every column: Int, row: Int {
    if box.has(column, row) and slots.mesh.is_before(column, row, across, up) {
      wave_at(latest, slots, column, row) >= wave
    }
  }
}

spec fn only_rise(before: [u32], after: [u32]) -> Bool {
  after.size == before.size and every slot, wave in after { wave >= before[slot] }
}

spec fn are_in_waves(all: [Scheduled], marks: [Snapped], grid: Grid) -> Bool {
  (every id, one in all { one.id == id }) and every back in 0..all.size, front in 0..back {
    if share_a_pixel(marks, front, back, grid) { all[front].wave <= all[back].wave }
  }
}

proof fn one_is_in_wave(
  before: [Scheduled],
  after: [Scheduled],
  marks: [Snapped],
  grid: Grid,
  latest: [u32],
  slots: Slots,
) {
  spec id = before.size

  require id < marks.size, after.size == id + 1, before.is_prefix_of(after), after[id].id == id
  require are_in_waves(before, marks, grid)
  require every done, one in before {
    is_at_least(latest, slots, on_page(marks[done], grid), one.wave)
  }

  require every column: Int, row: Int {
    if on_page(marks[id], grid).has(column, row) {
      wave_at(latest, slots, column, row) <= after[id].wave
    }
  }

  claim are_in_waves(after, marks, grid)
}

proof fn halves_are_in_order(
  order: [u32],
  front: [u32],
  back: [u32],
  marks: [Snapped],
  grid: Grid,
) {
  spec middle = marks.size / 2

  require is_order_for(front, marks[..middle], grid), is_order_for(back, marks[middle..], grid)
  require order.size == front.size + back.size, front.is_prefix_of(order)
  require every at, id in back { order[front.size + at] == middle + id }

  claim is_order_for(order, marks, grid)

  prove every id in 0..marks.size {
    any listed in order { listed == id }
  } by {
    if id >= middle {
      prove any listed in back { listed == id - middle }
    }
  }
}

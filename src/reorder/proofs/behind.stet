// Why listing the latest mark in each cell is enough.
part of behind

spec fn SlotBox.has(self, slot: Int) -> Bool {
  opaque
  @across > 0
    and slot >= @corner
    and (slot - @corner) / @across < @height
    and (slot - @corner) % @across < @width
}

spec fn SlotBox.end_of(self, rows: Int) -> Int { @corner + rows * @across }

proof fn SlotBox.row_is(self, row: Int) {
  require 0 <= row < @height, 0 <= @width <= @across
  claim @end_of(row + 1) == @end_of(row) + @across
  claim every slot in @end_of(row)..@end_of(row + 1) {
    @has(slot) == (slot < @end_of(row) + @width)
  }
}

// Whether the box's slots before `end` have been given a number, and nothing else has changed.
spec fn SlotBox.is_taken(self, end: Int, id: u32, before: [u32], after: [u32]) -> Bool {
  after.size == before.size
    and (every slot: Int {
      if @has(slot) and slot < end { 0 <= slot < after.size }
    })
    and every slot in 0..after.size {
      after[slot] == if @has(slot) and slot < end { id } else { before[slot] }
    }
}

// Whether the numbers that were in those slots have been added to a list, and only such numbers.
spec fn SlotBox.is_listed(self, end: Int, latest: [u32], before: [u32], after: [u32]) -> Bool {
  before.is_prefix_of(after)
    and (every slot in 0..latest.size {
      if @has(slot) and slot < end and latest[slot] != 0 { after[before.size..].has(latest[slot]) }
    })
    and every at in before.size..after.size { after[at] != 0 and latest.has(after[at]) }
}

spec fn SlotBox.is_copied(self, rows: Int, latest: [u32], found: [u32; 64]) -> Bool {
  0 <= rows <= 8
    and (every b in 0..lanes * rows { found[b] == 0 or latest.has(found[b]) })
    and every slot in 0..latest.size {
      if @has(slot) and slot < @end_of(rows) {
        any b in 0..lanes * rows { found[b] == latest[slot] }
      }
    }
}

// Whether each of the first numbers is 0, or has a bit, or repeats a neighbor.
spec fn are_fresh(fresh: u64, found: [u32; 64], count: Int) -> Bool {
  every b in 0..64 {
    if has_bit(fresh, b) {
      b < count and found[b] != 0
    } else {
      b >= count
        or found[b] == 0
        or (b >= 1 and found[b] == found[b - 1])
        or (b >= lanes and found[b] == found[b - lanes])
    }
  }
}

proof fn row_is_added(fresh: u64, bits: u32, row: Int) {
  require 0 <= row < 8, bits < 256
  claim every b in 0..64 {
    has_bit(fresh | (u64(bits) <<% (lanes * row)), b)
      == (has_bit(fresh, b)
        or (lanes * row <= b < lanes * row + lanes and has_bit(bits, b - lanes * row)))
  }
}

proof fn fresh_are_enough(fresh: u64, found: [u32; 64], count: Int, listed: [u32]) {
  require count <= 64, are_fresh(fresh, found, count)
  require every b in 0..64 {
    if has_bit(fresh, b) { listed.has(found[b]) }
  }

  claim every b in 0..count { found[b] == 0 or listed.has(found[b]) }
}

spec fn slot_of(area: Area, column: Int, row: Int) -> Int {
  opaque
  (row - area.rows.start) * (area.columns.end - area.columns.start) + column - area.columns.start
}

spec fn is_modest(area: Area) -> Bool {
  0 <= area.columns.start <= area.columns.end <= 1 << 31
    and 0 <= area.rows.start <= area.rows.end <= 1 << 31
}

proof fn slot_is_in_box(cells: Area, area: Area, column: Int, row: Int) {
  require is_modest(area), is_modest(cells), area.holds(cells), area.has(column, row)
  claim SlotBox.of(cells, area).has(slot_of(area, column, row)) == cells.has(column, row)

  box = SlotBox.of(cells, area)
  slot = slot_of(area, column, row)
  rows = row - cells.rows.start - if column < cells.columns.start { 1 } else { 0 }
  prove box.end_of(rows) <= slot < box.end_of(rows) + box.across
}

// Whether a slot has the last of the first `count` marks that touch its cell.
spec fn is_latest(
  latest: [u32],
  marks: [Footed],
  cells: Cells,
  area: Area,
  count: Int,
  column: Int,
  row: Int,
) -> Bool {
  id = latest.get(slot_of(area, column, row)) else 0
  id <= count <= marks.size
    and (id == 0 or cells.of(marks[id - 1]).has(column, row))
    and every i in id..count { not cells.of(marks[i]).has(column, row) }
}

spec fn are_latest(latest: [u32], marks: [Footed], cells: Cells, area: Area, count: Int) -> Bool {
  (every id in latest { id <= count }) and every column: Int, row: Int {
    if area.has(column, row) { is_latest(latest, marks, cells, area, count, column, row) }
  }
}

proof fn stay_latest(
  before: [u32],
  after: [u32],
  marks: [Footed],
  cells: Cells,
  area: Area,
  index: Int,
) {
  require 0 <= index < marks.size,
    index < 0xffff_ffff,
    is_modest(area),
    area.holds(cells.of(marks[index]))

  spec box = SlotBox.of(cells.of(marks[index]), area)

  require are_latest(before, marks, cells, area, index)
  require box.is_taken(box.end_of(box.height), u32(index + 1), before, after)

  claim are_latest(after, marks, cells, area, index + 1)

  prove every column: Int, row: Int {
    if area.has(column, row) { is_latest(after, marks, cells, area, index + 1, column, row) }
  } by {
    slot_is_in_box(cells.of(marks[index]), area, column, row)
  }
}

proof fn list_is_right(
  before: Behind,
  listed: [u32],
  after: Behind,
  latest: [u32],
  marks: [Footed],
  cells: Cells,
  area: Area,
  index: Int,
) {
  require 0 <= index < marks.size,
    index < 0xffff_ffff,
    is_modest(area),
    area.holds(cells.of(marks[index]))

  spec box = SlotBox.of(cells.of(marks[index]), area)

  require before.is_right_for(marks, cells, index), are_latest(latest, marks, cells, area, index)
  require box.is_listed(box.end_of(box.height), latest, before.ids, listed)
  require after.ids == listed + [0, u32(index + 1)], after.ends == before.ends + [listed.size]
  require after.starts == before.starts + [before.ids.size]

  claim after.is_right_for(marks, cells, index + 1)

  prove every id in 1..index + 1 { after.has_list(id) } by { prove before.has_list(id) }

  prove every earlier in 1..index + 1 {
    if share_cell(marks, cells, earlier, index + 1) {
      after.leads_to(marks, cells, index + 1, earlier)
    }
  } by {
    (a, b) = (cells.of(marks[earlier - 1]), cells.of(marks[index]))
    (column, row) = (max(a.columns.start, b.columns.start), max(a.rows.start, b.rows.start))
    prove is_latest(latest, marks, cells, area, index, column, row)
    slot_is_in_box(b, area, column, row)
    between = latest[slot_of(area, column, row)]
    prove earlier <= between and share_cell(marks, cells, earlier, between)
  }
}

// Why no mark gets an earlier turn than one that has to be behind it.
part of turns

spec fn slot_of(column: Int, row: Int, strip_size: Int) -> Int {
  column / 8 * strip_size + 8 * row + column % 8
}

spec fn Patch.has(self, column: Int, row: Int, strip_size: Int) -> Bool {
  has_bit(@inside, slot_of(column, row, strip_size) - @start)
}

spec fn are_at_most(urgencies: [u8], patches: [Patch], most: u8) -> Bool {
  every patch in patches, k in 0..64 {
    if has_bit(patch.inside, k) { (urgencies.get(patch.start + k) else 0) <= most }
  }
}

proof fn patch_bits(columns: u64, missing: Int) {
  require columns < 256, 0 <= missing < 8
  claim every k in 0..64 {
    has_bit(columns *% (every_row >> (8 * missing)), k)
      == (has_bit(columns, k % 8) and k / 8 < 8 - missing)
  }
}

spec fn is_plain(box: Area, strip_size: Int) -> Bool {
  0 <= box.columns.start <= box.columns.end <= 1 << 21
    and 0 <= box.rows.start <= box.rows.end <= 1 << 21
    and strip_size <= 1 << 40
}

spec fn pair_has(box: Area, start: Int, left: u64, right: u64, strip_size: Int) -> Bool {
  every column: Int, row: Int {
    if box.has(column, row) {
      has_bit(left, slot_of(column, row, strip_size) - start)
        or has_bit(right, slot_of(column, row, strip_size) - start - strip_size)
    }
  }
}

spec fn Pairs.are_for(self, boxes: Boxes, strip_size: Int) -> Bool {
  every k in 0..group_size {
    if is_plain(boxes.area(k), strip_size) and @lefts[k] != 0 {
      pair_has(boxes.area(k), @starts[k], @lefts[k], @rights[k], strip_size)
    }
  }
}

spec fn have_all(patches: [Patch], box: Area, strip_size: Int) -> Bool {
  every column: Int, row: Int {
    if box.has(column, row) { patches.any(patch => patch.has(column, row, strip_size)) }
  }
}

proof fn small_box_is_in_pair(box: Area, columns: u64, rows: u64, strip_size: Size) {
  spec (left, bottom) = (box.columns.start, box.rows.start)
  spec (width, height) = (box.columns.end - left, box.rows.end - bottom)

  require is_plain(box, strip_size), width <= 8, height <= 8
  require columns == ((u64(1) <<% (width & 63)) -% 1) <<% (left & 7)
  require rows == every_row >> ((64 - 8 * height) & 63)

  claim pair_has(
    box,
    left / 8 * strip_size + 8 * bottom,
    (columns & 0xff) *% rows,
    (columns >> 8) *% rows,
    strip_size,
  )

  column_bits(left % 8, width)
  if height > 0 {
    patch_bits(columns & 0xff, 8 - height)
    patch_bits(columns >> 8, 8 - height)
    prove every column: Int, row: Int {
      if box.has(column, row) {
        slot = slot_of(column, row, strip_size) - left / 8 * strip_size - 8 * bottom
        has_bit((columns & 0xff) *% rows, slot)
          or has_bit((columns >> 8) *% rows, slot - strip_size)
      }
    } by {
      k = 8 * (row - bottom) + column % 8
      if column / 8 == left / 8 {
        prove has_bit((columns & 0xff) *% rows, k)
      } else {
        prove column / 8 == left / 8 + 1
        prove has_bit((columns >> 8) *% rows, k)
      }
    }
  }
}

proof fn column_bits(first: Int, width: Int) {
  require 0 <= first < 8, 0 <= width <= 8

  spec columns = ((u64(1) <<% width) -% 1) <<% first
  claim columns >> 8 < 256
  claim every k in 0..8 { has_bit(columns & 0xff, k) == (first <= k < first + width) }
  claim every k in 0..8 { has_bit(columns >> 8, k) == (k + 8 < first + width) }
}

spec fn fit(turns: [List<u8>], batches: [List<Footed>]) -> Bool {
  turns.size == batches.size and every b, batch in batches { turns[b].size == batch.size }
}

spec fn comes_first(b: Int, i: Int, c: Int, j: Int) -> Bool { b < c or (b == c and i < j) }

// Whether no mark before this place has a later turn than one in front that shares a cell with it.
spec fn are_in_turn(
  batches: [List<Footed>],
  turns: [List<u8>],
  cells: Cells,
  number: Int,
  index: Int,
) -> Bool {
  fit(turns, batches) and every b, batch in batches {
    every i, front in batch {
      every c, others in batches {
        every j, back in others {
          if comes_first(b, i, c, j)
              and comes_first(c, j, number, index)
              and cells.of(front).meets(cells.of(back)) {
            turns[c][j] <= turns[b][i]
          }
        }
      }
    }
  }
}

spec fn is_at_least(urgencies: [u8], box: Area, strip_size: Int, least: Int) -> Bool {
  every column: Int, row: Int {
    if box.has(column, row) {
      (urgencies.get(slot_of(column, row, strip_size)) else 0) >= least
    }
  }
}

spec fn is_at_most(urgencies: [u8], box: Area, strip_size: Int, most: Int) -> Bool {
  every column: Int, row: Int {
    if box.has(column, row) {
      (urgencies.get(slot_of(column, row, strip_size)) else 0) <= most
    }
  }
}

spec fn are_brought(
  batches: [List<Footed>],
  turns: [List<u8>],
  cells: Cells,
  urgencies: [u8],
  number: Int,
  index: Int,
) -> Bool {
  are_in_turn(batches, turns, cells, number, index) and every b, batch in batches {
    every i, mark in batch {
      if comes_first(b, i, number, index) {
        is_at_least(urgencies, cells.of(mark), 8 * cells.up, turn_count - 1 - turns[b][i])
      }
    }
  }
}

proof fn one_is_brought(
  batches: [List<Footed>],
  earlier: [List<u8>],
  turns: [List<u8>],
  cells: Cells,
  before: [u8],
  after: [u8],
  number: Int,
  index: Int,
) {
  require 0 <= number < batches.size, 0 <= index < batches[number].size, fit(turns, batches)

  spec (box, urgency) = (cells.of(batches[number][index]), turn_count - 1 - turns[number][index])

  require are_brought(batches, earlier, cells, before, number, index)
  require every b, batch in turns {
    every i, turn in batch {
      if comes_first(b, i, number, index) { turn == earlier[b][i] }
    }
  }

  require after.size == before.size, every slot in 0..after.size { after[slot] >= before[slot] }
  require is_at_most(before, box, 8 * cells.up, urgency),
    is_at_least(after, box, 8 * cells.up, urgency)

  claim are_brought(batches, turns, cells, after, number, index + 1)

  prove every b, batch in batches {
    every i, mark in batch {
      if comes_first(b, i, number, index) and cells.of(mark).meets(box) {
        turns[number][index] <= turns[b][i]
      }
    }
  } by {
    shared_cell(before, cells.of(mark), box, 8 * cells.up, turn_count - 1 - turns[b][i], urgency)
  }
}

proof fn shared_cell(urgencies: [u8], a: Area, b: Area, strip_size: Int, least: Int, most: Int) {
  require a.meets(b),
    is_at_least(urgencies, a, strip_size, least),
    is_at_most(urgencies, b, strip_size, most)
  claim least <= most

  (column, row) = (max(a.columns.start, b.columns.start), max(a.rows.start, b.rows.start))
  prove a.has(column, row) and b.has(column, row)
}

spec fn part_for(turns: [u8], part_of: [u8; turn_count], index: Int) -> Int {
  turn = turns.get(index) else return -1
  if turn < turn_count { part_of[turn] } else { -1 }
}

spec fn is_dealt(
  by_part: [List<Footed>],
  marks: [Footed],
  turns: [u8],
  part_of: [u8; turn_count],
) -> Bool {
  (every i, mark in marks {
    p = part_for(turns, part_of, i)
    0 <= p < by_part.size and by_part[p].has(mark)
  })
    and (every p, part in by_part {
      every mark in part {
        any i in 0..marks.size { marks[i] == mark and part_for(turns, part_of, i) == p }
      }
    })
    and if is_front_first(marks) {
      every part in by_part { is_front_first(part) }
    }
}

spec fn are_collected(parts: [Part], dealt: [List<List<Footed>>]) -> Bool {
  every p, part in parts {
    part.batches.size == dealt.size
      and every b, batch in part.batches { p < dealt[b].size and batch == dealt[b][p] }
  }
}

proof fn parts_are_right(
  parts: [Part],
  dealt: [List<List<Footed>>],
  batches: [List<Footed>],
  turns: [List<u8>],
  part_of: [u8; turn_count],
  cells: Cells,
) {
  require are_collected(parts, dealt), dealt.size == batches.size
  require are_in_turn(batches, turns, cells, batches.size, 0)
  require every b, batch in batches {
    dealt[b].size == parts.size and is_dealt(dealt[b], batch, turns[b], part_of)
  }

  require every u in 0..turn_count, t in 0..u { part_of[t] <= part_of[u] }
  claim has_same_marks(parts, batches)
  claim if are_in_place(batches) { keep_order(parts) }

  prove every b, batch in batches {
    every i, mark in batch {
      any part in parts { is_among(mark, part.batches) }
    }
  } by {
    prove parts[part_for(turns[b], part_of, i)].batches[b].has(mark)
  }

  if are_in_place(batches) {
    prove every b, batch in batches {
      every i, mark in batch {
        every c, others in batches {
          every j, other in others {
            if 0 <= part_for(turns[b], part_of, i) < part_for(turns[c], part_of, j) {
              mark.may_precede(other)
            }
          }
        }
      }
    } by {
      if mark.meets(other) { cells.shared_pixel_has_shared_cell(mark, other) }
    }
  }
}

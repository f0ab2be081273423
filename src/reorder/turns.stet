// Splits the work of reordering into parts that don't depend on one another.
//
// The ranks are cut into ranges, which are the turns. A mark is painted in its rank's turn, or in
// the earliest turn of any mark that has to be in front of it. So nothing has to be behind a mark
// but the marks of its own turn and earlier ones, and each turn can be arranged by itself.

part proofs/turns

import masks
import parallel
import ../marks/group { Boxes, Lane, group_size }
import ../marks/raster { Area }
import ../util/bits { bits_of }
import ../util/fixed
import ./footprint { Cells, Footed, are_in_place, is_among, is_front_first }

// The marks of one or more turns, from front to back, and the first rank of the turn after them.
pub data Part { batches: List<List<Footed>>, end_rank: u64 = u64.max_value() }

const turn_count = 32

pub spec fn has_same_marks(parts: [Part], batches: [List<Footed>]) -> Bool {
  (every part in parts, batch in part.batches, mark in batch { is_among(mark, batches) })
    and every batch in batches, mark in batch {
      any part in parts { is_among(mark, part.batches) }
    }
}

// Whether each part's marks are in order, and may all be painted before those of a later part.
pub spec fn keep_order(parts: [Part]) -> Bool {
  (every part in parts { are_in_place(part.batches) }) and every q in 0..parts.size, p in 0..q {
    every batch in parts[p].batches, mark in batch, others in parts[q].batches, other in others {
      mark.may_precede(other)
    }
  }
}

// The batches, and the marks in each, are from front to back. Returns the parts in painting order.
// Each but the last has at least `part_size` marks.
pub fn split(take batches: List<List<Footed>>, cells: Cells, part_size: Size) -> List<Part> {
  claim has_same_marks(result, batches)
  claim if are_in_place(batches) { keep_order(result) }

  spec given = batches
  count = batches.sum(batch => batch.size)
  if count < 2 * part_size { return [Part { batches }] }

  starts = first_ranks(batches, count)
  var turns = parallel.map(batches, batch => turns_by_rank(batch, starts))
  sizes = bring_forward(batches, cells, edit turns)

  var part_of = [u8(0); turn_count], parts = List<Part>(), size = 0
  for turn in 0..turn_count {
    invariant every u in 0..turn { part_of[u] <= parts.size }
    invariant every u in 0..turn, t in 0..u { part_of[t] <= part_of[u] }

    part_of[turn] = u8(parts.size)
    size += sizes[turn]
    if size >= part_size or turn == turn_count - 1 {
      parts.push(Part { batches: [], end_rank: starts.get(turn + 1) else u64.max_value() })
      size = 0
    }
  }

  // Each batch is freed as it's dealt out.
  var dealt = List.filled(batches.size, List<List<Footed>>())
  parallel.each_index(batches.size, number => {
    invariant batches.size == given.size and dealt.size == given.size
    invariant every later in number..given.size { batches[later] == given[later] }
    invariant every done in 0..number {
      dealt[done].size == parts.size and is_dealt(dealt[done], given[done], turns[done], part_of)
    }

    dealt[number] = deal(replace(edit batches[number], []), turns[number], part_of, parts.size)
  })

  spec hands = dealt
  collect(dealt, edit parts)
  proof parts_are_right(parts, hands, given, turns, part_of, cells)
  parts
}

fn collect(take dealt: List<List<List<Footed>>>, edit parts: [Part]) {
  proved require every by_part in dealt { by_part.size == parts.size }
  proved require every part in parts { part.batches.is_empty() }
  claim are_collected(parts, dealt)

  for by_part in take dealt {
    for number, marks in take by_part { parts[number].batches.push(marks) }
  }
}

// The parts decide how the PDF is compressed, so they mustn't depend on where the batches end.
fn first_ranks(batches: [List<Footed>], count: Size) -> [u64; turn_count] {
  var sample = List<u64>(), index = 0
  for batch in batches {
    while index < batch.size {
      sample.push(batch[index].rank())
      index += count.ceil_div(32 * turn_count)
    }

    index -= batch.size
  }

  sample.sort()
  fixed.filled_by(turn => sample[turn * sample.size / turn_count])
}

simd fn turns_by_rank(marks: [Footed], starts: [u64; turn_count]) -> List<u8> {
  claim result.size == marks.size

  var turns = List<u8>()
  turns.reserve_exact(marks.size)
  for some_marks in marks.chunks(group_size) {
    ranks = footprint.ranks(some_marks)
    var counts = [u64(0); group_size], found = [u8(0); group_size]
    for start in starts[1..] {
      for k in 0..group_size { counts[k] +%= u64(start <= ranks[k]) }
    }

    for k in 0..group_size { found[k] = u8.wrap(counts[k]) }
    turns.extend(found[..some_marks.size])
  }

  turns
}

fn deal(
  marks: [Footed],
  turns: [u8],
  part_of: [u8; turn_count],
  part_count: Size,
) -> List<List<Footed>> {
  claim result.size == part_count and is_dealt(result, marks, turns, part_of)

  var sizes = [0; turn_count], by_part = List.filled(part_count, List<Footed>())
  for turn in turns { sizes[part_of[turn]] += 1 }
  for number, edit part in by_part { part.reserve_exact(sizes[number]) }
  for index, mark in marks {
    invariant by_part.size == part_count and is_dealt(by_part, marks[..index], turns, part_of)

    by_part[part_of[turns[index]]].push(mark)
  }

  by_part
}

// Gives each mark the earliest turn of any that has to be in front of it, and returns how many
// marks each turn then has.
simd fn bring_forward(
  batches: [List<Footed>],
  cells: Cells,
  edit turns: [List<u8>],
) -> [Int; turn_count] {
  claim turns.size == (old turns).size
  claim if fit(old turns, batches) { are_in_turn(batches, turns, cells, batches.size, 0) }

  // For each cell, how many turns before the end the last mark there is painted.
  var urgencies = List.filled(8 * (cells.across / 8 + 2) * cells.up + 64, u8(0))
  var sizes = [0; turn_count], guess = u8(0)
  strip_size = 8 * cells.up
  for number, batch in batches {
    invariant if fit(turns, batches) { are_brought(batches, turns, cells, urgencies, number, 0) }

    for start in 0..batch.size by group_size {
      invariant if fit(turns, batches) {
        are_brought(batches, turns, cells, urgencies, number, min(start, batch.size))
      }

      boxes = cells.under(batch[start..].first_items(group_size))
      pairs = Pairs.of(boxes, strip_size)
      for k in 0..group_size { urgencies.prefetch(pairs.starts[k]) }
      for k, edit turn in turns[number][start..].first_items(group_size) {
        invariant if fit(turns, batches) {
          are_brought(batches, turns, cells, urgencies, number, start + k)
        }

        spec (earlier, before) = (turns, urgencies)
        own = turn_count - 1 - turn
        urgency = raise_box(edit urgencies, boxes, pairs, k, strip_size, own, guess)
        guess = if urgency > own { urgency } else { 0 }
        turn = turn_count - 1 - urgency
        proof if fit(turns, batches) {
          one_is_brought(batches, earlier, turns, cells, before, urgencies, number, start + k)
        }

        sizes[turn] +%= 1
      }
    }
  }

  sizes
}

inline fn raise_box(
  edit urgencies: [u8],
  boxes: Boxes,
  pairs: Pairs,
  k: Lane,
  strip_size: Size,
  least: u8,
  guess: u8,
) -> u8 {
  proved require is_plain(boxes.area(k), strip_size) and pairs.are_for(boxes, strip_size)
  claim urgencies.size == (old urgencies).size
  claim every slot, urgency in urgencies { urgency >= (old urgencies)[slot] }
  claim is_at_most(old urgencies, boxes.area(k), strip_size, result)
  claim is_at_least(urgencies, boxes.area(k), strip_size, result)

  if pairs.lefts[k] != 0 {
    left = Patch { start: pairs.starts[k], inside: pairs.lefts[k] }
    right = Patch { start: left.start + strip_size, inside: pairs.rights[k] }
    patches = [left, right]

    raise(edit urgencies, patches, least, max(least, guess))
  } else {
    raise(edit urgencies, patches_under(boxes.area(k), strip_size), least, least)
  }
}

// Raises some cells to the highest of them, or to `least`, and returns that. The guess is no less
// than `least`, and if it's right, it lets the processor go on without waiting for the answer.
inline fn raise(edit urgencies: [u8], patches: [Patch], least: u8, guess: u8) -> u8 {
  claim urgencies.size == (old urgencies).size
  claim every slot, urgency in urgencies { urgency >= (old urgencies)[slot] }
  claim every patch in patches, slot: Int {
    if has_bit(patch.inside, slot - patch.start) {
      (old urgencies)[slot] <= result and urgencies[slot] == result
    }
  }

  var same = u64(0), differing = u64(0)
  for done, patch in patches {
    invariant every earlier in patches[..done] { 0 <= earlier.start <= urgencies.size - 64 }
    invariant every earlier in patches[..done], k in 0..64 {
      if differing == 0 and has_bit(earlier.inside, k) { urgencies[earlier.start + k] == guess }
    }

    cells = urgencies[patch.start..patch.start + 64]
    equal = masks.bitmask_x64(k => cells[k] == guess)
    (same, differing) = (same | (patch.inside & equal), differing | (patch.inside & ~equal))
  }

  if differing == 0 { return guess }
  var highest = if same != 0 { guess } else { least }
  for done, patch in patches {
    invariant are_at_most(urgencies, patches[..done], highest)

    cells = urgencies[patch.start..patch.start + 64]
    loop {
      invariant are_at_most(urgencies, patches[..done], highest)

      higher = patch.inside & masks.bitmask_x64(k => cells[k] > highest)
      if higher == 0 { break }
      highest = cells[higher.trailing_zeros()]
    }
  }

  for done, patch in patches {
    invariant every slot, urgency in urgencies {
      urgency == (old urgencies)[slot] or (urgency == highest and (old urgencies)[slot] <= highest)
    }

    invariant every earlier in patches[..done], k in 0..64 {
      if has_bit(earlier.inside, k) { urgencies[earlier.start + k] == highest }
    }

    edit cells = urgencies[patch.start..patch.start + 64]
    inside = patch.inside
    for k in 0..64 {
      cells[k] = if (inside >> k) & 1 == 1 { highest } else { cells[k] }
    }
  }

  highest
}

// The cells are stored in upright strips that are 8 wide, so that any 8 rows of a strip are a patch
// of 64 bytes. `inside` has a bit for each of those that's in a box.
data Patch { start: Int, inside: u64 }

const every_row = u64(0x0101_0101_0101_0101)

fn patches_under(box: Area, strip_size: Size) -> List<Patch> {
  proved require box.columns.start >= 0
  claim have_all(result, box, strip_size)

  var patches = List<Patch>()
  for strip in box.columns.start / 8..(box.columns.end - 1) / 8 + 1 {
    invariant every column: Int, row: Int {
      if box.has(column, row) and column / 8 < strip {
        patches.any(patch => patch.has(column, row, strip_size))
      }
    }

    columns = bits_of(i32(box.columns.start - 8 * strip), i32(box.columns.end - 8 * strip))
    for row in box.rows.start..box.rows.end by 8 {
      invariant every column: Int, done: Int {
        if box.has(column, done) and (column / 8 < strip or (column / 8 == strip and done < row)) {
          patches.any(patch => patch.has(column, done, strip_size))
        }
      }

      rows = every_row >> (8 * max(row + 8 - box.rows.end, 0))
      patches.push(Patch {
        start: strip * strip_size + 8 * row,
        inside: u64(columns & 0xff) * rows,
      })

      proof patch_bits(columns & 0xff, max(row + 8 - box.rows.end, 0))
    }
  }

  patches
}

// Most boxes are at most 8 cells each way, so they're in a patch and the one to its right. A larger
// box has no bits here.
data Pairs { starts: [Int; group_size], lefts: [u64; group_size], rights: [u64; group_size] }

inline fn Pairs.of(boxes: Boxes, strip_size: Size) -> Pairs {
  claim result.are_for(boxes, strip_size)

  var starts = [0; group_size], lefts = [u64(0); group_size], rights = [u64(0); group_size]
  for k in 0..group_size {
    invariant every j in 0..k {
      if is_plain(boxes.area(j), strip_size) and lefts[j] != 0 {
        pair_has(boxes.area(j), starts[j], lefts[j], rights[j], strip_size)
      }
    }

    (left, bottom) = (Int(boxes.lefts[k]), Int(boxes.bottoms[k]))
    (width, height) = (boxes.rights[k] - left, boxes.tops[k] - bottom)
    is_small = (width <= 8) & (height <= 8)
    columns = if is_small { ((u64(1) <<% (width & 63)) -% 1) <<% (left & 7) } else { 0 }
    rows = every_row >> ((64 - 8 * height) & 63)
    starts[k] = (left >> 3) *% strip_size +% 8 * bottom
    (lefts[k], rights[k]) = ((columns & 0xff) *% rows, (columns >> 8) *% rows)
    proof if is_plain(boxes.area(k), strip_size) and is_small {
      small_box_is_in_pair(boxes.area(k), columns, rows, strip_size)
    }
  }

  Pairs { starts, lefts, rights }
}

// Splits the work of reordering into parts that don't depend on one another.
//
// The ranks are cut into ranges, which are the turns. A mark is painted in its rank's turn, or in
// the earliest turn of any mark that has to be in front of it. So nothing has to be behind a mark
// but the marks of its own turn and earlier ones, and each turn can be arranged by itself.

import masks
import parallel
import ./canvas
import ./fixed
import ./footprint { Cells, Footed }
import ./group { Boxes, group_size }
import ./raster { Area }

// The marks of one or more turns, from front to back, and the first rank of the turn after them.
pub data Part { batches: List<List<Footed>>, end_rank: u64 = u64.max_value() }

const turn_count = 32

// The batches, and the marks in each, are from front to back. Returns the parts in painting order.
// Each but the last has at least `part_size` marks.
pub fn split(take batches: List<List<Footed>>, cells: Cells, part_size: Size) -> List<Part> {
  count = batches.sum(batch => batch.size)
  if count < 2 * part_size { return [Part { batches }] }

  starts = first_ranks(batches, count)
  var turns = parallel.map(batches, batch => turns_by_rank(batch, starts))
  sizes = bring_forward(batches, cells, edit turns)

  var part_of = [u8(0); turn_count], parts = List<Part>(), size = 0
  for turn in 0..turn_count {
    part_of[turn] = u8(parts.size)
    size += sizes[turn]
    if size >= part_size or turn == turn_count - 1 {
      parts.push(Part { batches: [], end_rank: starts.get(turn + 1) else u64.max_value() })
      size = 0
    }
  }

  // Each batch is freed as it's dealt out.
  var dealt = List.filled(batches.size, List<List<Footed>>())
  parallel.each_index(batches.size, number => {
    dealt[number] = deal(replace(edit batches[number], []), turns[number], part_of, parts.size)
  })

  for by_part in take dealt {
    for number, marks in take by_part { parts[number].batches.push(marks) }
  }

  parts
}

// The parts decide how the PDF is compressed, so they mustn't depend on where the batches end.
fn first_ranks(batches: [List<Footed>], count: Size) -> [u64; turn_count] {
  var sample = List<u64>(), index = 0
  for batch in batches {
    while index < batch.size {
      sample.push(batch[index].rank())
      index += count.ceil_div(32 * turn_count)
    }

    index -= batch.size
  }

  sample.sort()
  fixed.filled_by(turn => sample[turn * sample.size / turn_count])
}

simd fn turns_by_rank(marks: [Footed], starts: [u64; turn_count]) -> List<u8> {
  var turns = List<u8>()
  turns.reserve_exact(marks.size)
  for some_marks in marks.chunks(group_size) {
    ranks = footprint.ranks(some_marks)
    var counts = [u64(0); group_size], found = [u8(0); group_size]
    for start in starts[1..] {
      for k in 0..group_size { counts[k] +%= u64(start <= ranks[k]) }
    }

    for k in 0..group_size { found[k] = u8.wrap(counts[k]) }
    turns.extend(found[..some_marks.size])
  }

  turns
}

fn deal(
  marks: [Footed],
  turns: [u8],
  part_of: [u8; turn_count],
  part_count: Size,
) -> List<List<Footed>> {
  var sizes = [0; turn_count], by_part = List.filled(part_count, List<Footed>())
  for turn in turns { sizes[part_of[turn]] += 1 }
  for number, edit part in by_part { part.reserve_exact(sizes[number]) }
  for index, mark in marks { by_part[part_of[turns[index]]].push(mark) }
  by_part
}

// Gives each mark the earliest turn of any that has to be in front of it, and returns how many
// marks each turn then has.
simd fn bring_forward(
  batches: [List<Footed>],
  cells: Cells,
  edit turns: [List<u8>],
) -> [Int; turn_count] {
  // For each cell, how many turns before the end the last mark there is painted.
  var urgencies = List.filled(8 * (cells.across / 8 + 2) * cells.up + 64, u8(0))
  var sizes = [0; turn_count], guess = u8(0)
  strip_size = 8 * cells.up
  for number, batch in batches {
    for start in 0..batch.size by group_size {
      boxes = cells.under(batch[start..].first_items(group_size))
      pairs = Pairs.of(boxes, strip_size)
      for k in 0..group_size { urgencies.prefetch(pairs.starts[k]) }
      for k, edit turn in turns[number][start..].first_items(group_size) {
        own = turn_count - 1 - turn
        urgency = if pairs.lefts[k] != 0 {
          left = Patch { start: pairs.starts[k], inside: pairs.lefts[k] }
          right = Patch { start: left.start + strip_size, inside: pairs.rights[k] }
          raise(edit urgencies, [left, right], own, max(own, guess))
        } else {
          raise(edit urgencies, patches_under(boxes.area(k), strip_size), own, own)
        }

        guess = if urgency > own { urgency } else { 0 }
        turn = turn_count - 1 - urgency
        sizes[turn] +%= 1
      }
    }
  }

  sizes
}

// Raises some cells to the highest of them, or to `least`, and returns that. The guess is no less
// than `least`, and if it's right, it lets the processor go on without waiting for the answer.
inline fn raise(edit urgencies: [u8], patches: [Patch], least: u8, guess: u8) -> u8 {
  var same = u64(0), differing = u64(0)
  for patch in patches {
    cells = urgencies[patch.start..patch.start + 64]
    equal = masks.bitmask_x64(k => cells[k] == guess)
    (same, differing) = (same | (patch.inside & equal), differing | (patch.inside & ~equal))
  }

  if differing == 0 { return guess }
  var highest = if same != 0 { guess } else { least }
  for patch in patches {
    cells = urgencies[patch.start..patch.start + 64]
    loop {
      higher = patch.inside & masks.bitmask_x64(k => cells[k] > highest)
      if higher == 0 { break }
      highest = cells[higher.trailing_zeros()]
    }
  }

  for patch in patches {
    edit cells = urgencies[patch.start..patch.start + 64]
    inside = patch.inside
    for k in 0..64 {
      cells[k] = if (inside >> k) & 1 == 1 { highest } else { cells[k] }
    }
  }

  highest
}

// The cells are stored in upright strips that are 8 wide, so that any 8 rows of a strip are a patch
// of 64 bytes. `inside` has a bit for each of those that's in a box.
data Patch { start: Int, inside: u64 }

const every_row = u64(0x0101_0101_0101_0101)

fn patches_under(box: Area, strip_size: Size) -> List<Patch> {
  var patches = List<Patch>()
  for strip in box.columns.start / 8..=(box.columns.end - 1) / 8 {
    columns = canvas.bits_of(i32(box.columns.start - 8 * strip), i32(box.columns.end - 8 * strip))
    for row in box.rows.start..box.rows.end by 8 {
      rows = every_row >> (8 * max(row + 8 - box.rows.end, 0))
      patches.push(Patch {
        start: strip * strip_size + 8 * row,
        inside: u64(columns & 0xff) * rows,
      })
    }
  }

  patches
}

// Most boxes are at most 8 cells each way, so they're in a patch and the one to its right. A larger
// box has no bits here.
data Pairs { starts: [Int; group_size], lefts: [u64; group_size], rights: [u64; group_size] }

inline fn Pairs.of(boxes: Boxes, strip_size: Size) -> Pairs {
  var starts = [0; group_size], lefts = [u64(0); group_size], rights = [u64(0); group_size]
  for k in 0..group_size {
    (left, bottom) = (Int(boxes.lefts[k]), Int(boxes.bottoms[k]))
    (width, height) = (boxes.rights[k] - left, boxes.tops[k] - bottom)
    is_small = (width <= 8) & (height <= 8)
    columns = if is_small { ((u64(1) <<% (width & 63)) -% 1) <<% (left & 7) } else { 0 }
    rows = every_row >> ((64 - 8 * height) & 63)
    starts[k] = (left >> 3) *% strip_size +% 8 * bottom
    (lefts[k], rights[k]) = ((columns & 0xff) *% rows, (columns >> 8) *% rows)
  }

  Pairs { starts, lefts, rights }
}

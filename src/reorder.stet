// Puts marks in an order that's cheap to write, in which each is usually near the one before and
// looks like it. Marks that overlap, either as drawn or as snapped, stay in their order.
//
// It takes each mark in order of rank, but first paints all that has to be behind it. Those are its
// neighbors, so the steps stay short.

import arrays
import masks
import parallel
import ./canvas
import ./footprint { Cells, Footed }
import ./grid { Grid, Snapped }
import ./raster { Area }

// The batches, and the marks in each, are from front to back. Returns the marks in their new
// painting order, in parts that have at least `part_size` each, apart from the last.
pub fn arrange(
  batches: [List<Footed>],
  grid: Grid,
  part_size: Size = 1 << 14,
) -> List<List<Snapped>> {
  count = batches.sum(batch => batch.size)
  if count == 0 { return [] }
  cells = Cells.new(grid, cell_side(batches, count, grid))
  parts = if count < 2 * part_size {
    whole(batches)
  } else {
    split(batches, cells, count, part_size)
  }

  parallel.map(parts, part => arrange_part(part.marks(batches), part.end_rank, cells))
}

// Any side is safe. Smaller cells leave more marks free to move, and take more time and memory, so
// this aims for a few dozen cells for each mark.
fn cell_side(batches: [List<Footed>], count: Size, grid: Grid) -> Int {
  areas = parallel.map(batches, batch => batch.sum(mark => {
    box = mark.footprint()
    min(box.columns.end - box.columns.start, grid.width)
      * min(box.rows.end - box.rows.start, grid.height)
  }))

  area = F64(Int(grid.width) * grid.height + areas.sum(each_area => i128(each_area)))
  (area / F64(16 * count + 1)).sqrt().ceil().to_int() else panic("an area is finite")
}

// The marks that are painted once those of the parts before are, up to the turn of `end_rank`. None
// of them has to be behind a mark of an earlier part, so each part can be arranged by itself.
data Part { indexes: List<List<u16>>, end_rank: u64 }

fn whole(batches: [List<Footed>]) -> List<Part> {
  [
    Part {
      indexes: batches.map(batch => List.filled_by(batch.size, index => u16(index))),
      end_rank: u64.max_value(),
    },
  ]
}

// Returns them in painting order.
fn Part.marks(self, batches: [List<Footed>]) -> List<Footed> {
  var marks = List<Footed>()
  marks.reserve_exact(@indexes.sum(indexes => indexes.size))
  for number, indexes in reverse @indexes {
    batch = batches[number]
    for index in reverse indexes { marks.push(batch[index]) }
  }

  marks
}

// The ranks are cut into this many ranges, which are the turns.
const turn_count = 64

fn split(batches: [List<Footed>], cells: Cells, count: Size, part_size: Size) -> List<Part> {
  // The parts decide how the PDF is compressed, so they mustn't depend on where the batches end.
  var sample = List<u64>(), index = 0
  for batch in batches {
    while index < batch.size {
      sample.push(batch[index].rank())
      index += count.ceil_div(16 * turn_count)
    }

    index -= batch.size
  }

  sample.sort()
  starts: [u64; turn_count] = arrays.filled_by(turn => sample[turn * sample.size / turn_count])
  var turns = parallel.map(batches, batch => turns_by_rank(batch, starts))
  sizes = bring_forward(batches, cells, edit turns)

  // Each part has one or more turns.
  var part_of = [u8(0); 256], parts = List<Part>(), size = 0
  for turn in 0..turn_count {
    part_of[turn] = u8(parts.size)
    size += sizes[turn]
    if size >= part_size or turn == turn_count - 1 {
      parts.push(Part { indexes: [], end_rank: starts.get(turn + 1) else u64.max_value() })
      size = 0
    }
  }

  sorted = parallel.map(turns, batch => {
    var by_part = List.filled(parts.size, List<u16>())
    for at, turn in batch { by_part[part_of[turn]].push(u16(at)) }
    by_part
  })

  for by_part in take sorted {
    for number, indexes in take by_part { parts[number].indexes.push(indexes) }
  }

  parts
}

simd fn turns_by_rank(marks: [Footed], starts: [u64; turn_count]) -> List<u8> {
  marks.map(mark => {
    rank = mark.rank()
    u8((masks.bitmask_x64(turn => starts[turn] <= rank) | 1).count_ones() - 1)
  })
}

// Gives each mark the earliest turn of any that has to be in front of it, and returns how many
// marks each turn then has.
simd fn bring_forward(batches: [List<Footed>], cells: Cells, edit turns: [List<u8>]) -> [Int; 256] {
  // For each cell, how many turns before the end the last mark there is painted.
  var urgencies = List.filled(8 * (cells.across / 8 + 2) * cells.up + 64, u8(0))
  var sizes = [0; 256], last = u8(0)
  for number, batch in batches {
    for index, edit turn in turns[number] {
      box = cells.under(batch[index])
      var most = [turn_count - 1 - turn; 64]
      each_patch(box, cells.up, (at, inside) => {
        patch = urgencies[at..at + 64]
        for k in 0..64 {
          most[k] = max(most[k], if (inside >> k) & 1 == 1 { patch[k] } else { 0 })
        }
      })

      // Guessing lets the processor go on to the next mark without waiting for the answer.
      var urgency = max(last, turn_count - 1 - turn)
      if (masks.bitmask_x64(k => most[k] > urgency) != 0)
          | (masks.bitmask_x64(k => most[k] == urgency) == 0) {
        urgency = 0
        for k in 0..64 { urgency = max(urgency, most[k]) }
        last = if urgency > turn_count - 1 - turn { urgency } else { 0 }
      }

      each_patch(box, cells.up, (at, inside) => {
        edit patch = urgencies[at..at + 64]
        for k in 0..64 {
          patch[k] = if (inside >> k) & 1 == 1 { urgency } else { patch[k] }
        }
      })

      turn = turn_count - 1 - urgency
      sizes[turn] +%= 1
    }
  }

  sizes
}

// The cells are stored in upright strips that are 8 wide, so that any 8 rows of a strip are a patch
// of 64 bytes. Visits where each patch under a box starts, with a bit for each of its cells in the
// box.
inline fn each_patch(box: Area, up: Size, visit: fn(Int, u64)) {
  (first, width) = (box.columns.start >> 3, box.columns.end - box.columns.start)
  (corner, height) = (8 * (first * up + box.rows.start), box.rows.end - box.rows.start)
  if width <= 8 and height <= 8 {
    // Visiting a patch for nothing is quicker than a branch that can't be predicted.
    columns = ((u64(1) << width) - 1) <<% (box.columns.start & 7)
    rows = u64(0x0101_0101_0101_0101) >> (64 - 8 * height)
    visit(corner, (columns & 0xff) *% rows)
    visit(corner + 8 * up, (columns >> 8) *% rows)
    return
  }

  for strip in first..=(box.columns.end - 1) >> 3 {
    columns = canvas.bits_of(i32(box.columns.start - 8 * strip), i32(box.columns.end - 8 * strip))
    for row in 0..height by 8 {
      rows = u64(0x0101_0101_0101_0101) >> (8 * max(row + 8 - height, 0))
      visit(corner + 8 * ((strip - first) * up + row), u64(columns & 0xff) *% rows)
    }
  }
}

// The marks are in painting order. Each whose rank isn't below `end_rank` is behind one that is.
simd fn arrange_part(marks: [Footed], end_rank: u64, cells: Cells) -> List<Snapped> {
  if marks.is_empty() { return [] }

  var wanted = List<(Int, u32)>()
  for id, mark in marks {
    rank = mark.rank()
    if rank < end_rank { wanted.push((Int(rank), u32(id + 1))) }
  }

  wanted.sort_by_int(pair => pair.0)
  var behind = Behind.new(marks, cells), arranged = List<Snapped>(), waiting = List<Size>()
  arranged.reserve_exact(marks.size)
  for (_, first) in wanted {
    var at = replace(edit behind.starts[first], 0)
    while at != 0 {
      id = behind.ids[at]
      if id == 0 {
        arranged.push(marks[behind.ids[at + 1] - 1].snapped())
        at = waiting.pop() else 0
      } else if behind.starts[id] == 0 {
        at += 1
      } else {
        waiting.push(at + 1)
        at = replace(edit behind.starts[id], 0)
      }
    }
  }

  arranged
}

// For each mark, some earlier ones that have to stay behind it. Keeping to these keeps every pair
// whose footprints meet in order.
//
// Marks are numbered from 1. Each one's list ends with a 0 and its own number, and its start
// becomes 0 once it's been reached.
type Behind { ids: List<u32>, starts: List<Size> }

const lanes = 8

// Chains together the marks that touch each cell. So a mark only has to list the latest mark in
// each of its cells.
simd fn Behind.new(marks: [Footed], cells: Cells) -> Behind {
  var area = cells.under(marks[0])
  for mark in marks { area = area.hull(cells.under(mark)) }
  across = area.columns.end - area.columns.start
  var latest = List.filled(across * (area.rows.end - area.rows.start) + lanes + 1, u32(0))
  var behind = Behind { ids: [0], starts: [0] }
  behind.starts.reserve_exact(marks.size)
  behind.ids.reserve_exact(6 * marks.size)
  var found = [u32(0); 64]
  for index, mark in marks {
    id = u32(index + 1)
    behind.starts.push(behind.ids.size)
    box = cells.under(mark)
    (width, height) = (box.columns.end - box.columns.start, box.rows.end - box.rows.start)
    corner = (box.rows.start - area.rows.start) * across + box.columns.start - area.columns.start

    // A repeat would be harmless, and looking at the cells before and below avoids most of them.
    if width <= lanes and height <= 8 {
      var below = [u32(0); lanes], fresh = u64(0)
      for row in 0..height {
        edit slots = latest[corner + row * across..][..lanes]
        var here = [u32(0); lanes], before = [u32(0); lanes]
        for k in 0..lanes {
          here[k] = if u32(k) < u32(width) { slots[k] } else { 0 }
        }

        for k in 0..lanes {
          before[k] = if k == 0 { 0 } else { here[k - 1] }
        }

        for k in 0..lanes {
          slots[k] = if u32(k) < u32(width) { id } else { slots[k] }
        }

        var bits = u32(0)
        for k in 0..lanes {
          bits |= if (here[k] != 0) & (here[k] != before[k]) & (here[k] != below[k]) {
            u32(1) << k
          } else {
            0
          }
        }

        fresh |= u64(bits) <<% (lanes * row)
        for k in 0..lanes { found[lanes * row + k] = here[k] }
        below = here
      }

      while fresh != 0 {
        behind.ids.push(found[fresh.trailing_zeros()])
        fresh &= fresh - 1
      }
    } else {
      start = behind.ids.size
      for row in 0..height {
        var before = u32(0)
        for edit slot in latest[corner + row * across..][..width] {
          here = replace(edit slot, id)
          if here != before and here != 0 and not behind.ids[start..].last_items(8).has(here) {
            behind.ids.push(here)
          }

          before = here
        }
      }
    }

    behind.ids.extend([0, id])
  }

  behind
}

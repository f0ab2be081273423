// Puts marks in an order that's cheap to write, in which each is usually near the one before and
// looks like it. Marks that overlap, either as drawn or as snapped, stay in their order.
//
// It takes each mark in order of rank, but first paints all that has to be behind it. Those are its
// neighbors, so the steps stay short.

import masks
import parallel
import ./behind { Behind }
import ./footprint { Cells, Footed }
import ./grid { Grid, Snapped }
import ./group { each_lane, first_lanes, group_size }
import ./turns

// The batches, and the marks in each, are from front to back. Returns the marks in their new
// painting order, in parts that have at least `part_size` each, apart from the last.
pub fn arrange(
  take batches: List<List<Footed>>,
  grid: Grid,
  part_size: Size = 1 << 14,
) -> List<List<Snapped>> {
  cells = Cells.new(grid, cell_side(batches, grid))
  var parts = turns.split(batches, cells, part_size)
  var arranged = List.filled(parts.size, List<Snapped>())
  parallel.each_index(parts.size, number => {
    marks = in_painting_order(parts[number].batches.take())
    arranged[number] = arrange_part(marks, parts[number].end_rank, cells)
  })

  arranged
}

fn in_painting_order(take batches: List<List<Footed>>) -> List<Footed> {
  var marks = List<Footed>()
  marks.reserve_exact(batches.sum(batch => batch.size))
  while batches.pop() is some(batch) {
    for mark in reverse batch { marks.push(mark) }
  }

  marks
}

// Any side is safe. Smaller cells leave more marks free to move, and take more time and memory, so
// this aims for a few dozen cells for each mark.
fn cell_side(batches: [List<Footed>], grid: Grid) -> Int {
  count = batches.sum(batch => batch.size)
  areas = parallel.map(batches, batch => batch.sum(mark => {
    box = mark.footprint()
    min(box.columns.end - box.columns.start, grid.width)
      * min(box.rows.end - box.rows.start, grid.height)
  }))

  area = F64(Int(grid.width) * grid.height + areas.sum(each_area => i128(each_area)))
  (area / F64(16 * count + 1)).sqrt().ceil().to_int() else panic("an area is finite")
}

// The marks are in painting order. Each whose rank isn't below `end_rank` is behind one that is.
simd fn arrange_part(marks: [Footed], end_rank: u64, cells: Cells) -> List<Snapped> {
  if marks.is_empty() { return [] }

  wanted = by_rank(marks, end_rank)
  var behind = Behind.of(marks, cells), arranged = List<Snapped>(), waiting = List<Size>()
  arranged.reserve_exact(marks.size)
  for first in wanted {
    var at = replace(edit behind.starts[first], 0)
    while at != 0 {
      id = behind.ids[at]
      if id == 0 {
        arranged.push(marks[behind.ids[at + 1] - 1].snapped())
        at = waiting.pop() else 0
      } else if behind.starts[id] == 0 {
        at += 1
      } else {
        waiting.push(at + 1)
        at = replace(edit behind.starts[id], 0)
      }
    }
  }

  arranged
}

// Returns the numbers of the marks whose ranks are below one, in order of rank.
simd fn by_rank(marks: [Footed], end_rank: u64) -> List<u32> {
  var ranked = List<(Int, u32)>()
  for start in 0..marks.size by group_size {
    some_marks = marks[start..].first_items(group_size)
    ranks = footprint.ranks(some_marks)
    wanted = masks.bitmask_x64(k => ranks[k] < end_rank) & first_lanes(some_marks.size)
    each_lane(wanted, k => ranked.push((Int(ranks[k]), u32(start + k + 1))))
  }

  ranked.sort_by_int(pair => pair.0)
  ranked.map(pair => pair.1)
}

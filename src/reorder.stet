// Puts marks in an order that's cheap to write, in which each is usually near the one before and
// looks like it. Marks that overlap, either as drawn or as snapped, stay in their order.
//
// It takes each mark in order of rank, but first paints all that has to be behind it. Those are its
// neighbors, so the steps stay short.

import masks
import parallel
import ./footprint { Cells, Footed }
import ./grid { Grid, Snapped }
import ./group { Boxes, each_lane, first_lanes, group_size }
import ./turns

// The batches, and the marks in each, are from front to back. Returns the marks in their new
// painting order, in parts that have at least `part_size` each, apart from the last.
pub fn arrange(
  take batches: List<List<Footed>>,
  grid: Grid,
  part_size: Size = 1 << 14,
) -> List<List<Snapped>> {
  cells = Cells.new(grid, cell_side(batches, grid))
  var parts = turns.split(batches, cells, part_size)
  var arranged = List.filled(parts.size, List<Snapped>())
  parallel.each_index(parts.size, number => {
    marks = in_painting_order(parts[number].batches.take())
    arranged[number] = arrange_part(marks, parts[number].end_rank, cells)
  })

  arranged
}

fn in_painting_order(take batches: List<List<Footed>>) -> List<Footed> {
  var marks = List<Footed>()
  marks.reserve_exact(batches.sum(batch => batch.size))
  while batches.pop() is some(batch) {
    for mark in reverse batch { marks.push(mark) }
  }

  marks
}

// Any side is safe. Smaller cells leave more marks free to move, and take more time and memory, so
// this aims for a few dozen cells for each mark.
fn cell_side(batches: [List<Footed>], grid: Grid) -> Int {
  count = batches.sum(batch => batch.size)
  areas = parallel.map(batches, batch => batch.sum(mark => {
    box = mark.footprint()
    min(box.columns.end - box.columns.start, grid.width)
      * min(box.rows.end - box.rows.start, grid.height)
  }))

  area = F64(Int(grid.width) * grid.height + areas.sum(each_area => i128(each_area)))
  (area / F64(16 * count + 1)).sqrt().ceil().to_int() else panic("an area is finite")
}

// The marks are in painting order. Each whose rank isn't below `end_rank` is behind one that is.
simd fn arrange_part(marks: [Footed], end_rank: u64, cells: Cells) -> List<Snapped> {
  if marks.is_empty() { return [] }

  wanted = by_rank(marks, end_rank)
  var behind = Behind.new(marks, cells), arranged = List<Snapped>(), waiting = List<Size>()
  arranged.reserve_exact(marks.size)
  for first in wanted {
    var at = replace(edit behind.starts[first], 0)
    while at != 0 {
      id = behind.ids[at]
      if id == 0 {
        arranged.push(marks[behind.ids[at + 1] - 1].snapped())
        at = waiting.pop() else 0
      } else if behind.starts[id] == 0 {
        at += 1
      } else {
        waiting.push(at + 1)
        at = replace(edit behind.starts[id], 0)
      }
    }
  }

  arranged
}

// Returns the numbers of the marks whose ranks are below one, in order of rank.
simd fn by_rank(marks: [Footed], end_rank: u64) -> List<u32> {
  var ranked = List<(Int, u32)>()
  for start in 0..marks.size by group_size {
    some_marks = marks[start..].first_items(group_size)
    ranks = footprint.ranks(some_marks)
    wanted = masks.bitmask_x64(k => ranks[k] < end_rank) & first_lanes(some_marks.size)
    each_lane(wanted, k => ranked.push((Int(ranks[k]), u32(start + k + 1))))
  }

  ranked.sort_by_int(pair => pair.0)
  ranked.map(pair => pair.1)
}

// For each mark, some earlier ones that have to stay behind it. Keeping to these keeps every pair
// whose footprints meet in order.
//
// Marks are numbered from 1. Each one's list ends with a 0 and its own number, and its start
// becomes 0 once it's been reached.
type Behind { ids: List<u32>, starts: List<Size> }

const lanes = 8

// Chains together the marks that touch each cell. So a mark only has to list the latest mark in
// each of its cells.
simd fn Behind.new(marks: [Footed], cells: Cells) -> Behind {
  var area = cells.under(marks[..1]).area(0)
  for some_marks in marks.chunks(group_size) {
    area = area.hull(cells.under(some_marks).hull(first_lanes(some_marks.size)))
  }

  across = area.columns.end - area.columns.start
  var latest = List.filled(across * (area.rows.end - area.rows.start) + lanes + 1, u32(0))
  var behind = Behind { ids: [0], starts: [0] }
  behind.starts.reserve_exact(marks.size)
  behind.ids.reserve_exact(6 * marks.size)
  var found = [u32(0); 64], boxes = Boxes {}
  for index in 0..marks.size {
    if index % group_size == 0 { boxes = cells.under(marks[index..].first_items(group_size)) }
    id = u32(index + 1)
    behind.starts.push(behind.ids.size)
    box = boxes.area(index % group_size)
    (width, height) = (box.columns.end - box.columns.start, box.rows.end - box.rows.start)
    corner = (box.rows.start - area.rows.start) * across + box.columns.start - area.columns.start

    // A repeat would be harmless, and looking at the cells before and below avoids most of them.
    if width <= lanes and height <= 8 {
      var below = [u32(0); lanes], fresh = u64(0)
      for row in 0..height {
        edit slots = latest[corner + row * across..][..lanes]
        var here = [u32(0); lanes], before = [u32(0); lanes]
        for k in 0..lanes {
          here[k] = if u32(k) < u32(width) { slots[k] } else { 0 }
        }

        for k in 0..lanes {
          before[k] = if k == 0 { 0 } else { here[k - 1] }
        }

        for k in 0..lanes {
          slots[k] = if u32(k) < u32(width) { id } else { slots[k] }
        }

        var bits = u32(0)
        for k in 0..lanes {
          bits |= if (here[k] != 0) & (here[k] != before[k]) & (here[k] != below[k]) {
            u32(1) << k
          } else {
            0
          }
        }

        fresh |= u64(bits) <<% (lanes * row)
        for k in 0..lanes { found[lanes * row + k] = here[k] }
        below = here
      }

      while fresh != 0 {
        behind.ids.push(found[fresh.trailing_zeros()])
        fresh &= fresh - 1
      }
    } else {
      start = behind.ids.size
      for row in 0..height {
        var before = u32(0)
        for edit slot in latest[corner + row * across..][..width] {
          here = replace(edit slot, id)
          if here != before and here != 0 and not behind.ids[start..].last_items(8).has(here) {
            behind.ids.push(here)
          }

          before = here
        }
      }
    }

    behind.ids.extend([0, id])
  }

  behind
}

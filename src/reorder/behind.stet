// Finds which marks have to be painted before each one.

part proofs/behind

import masks
import ../marks/group { Boxes, first_lanes, group_size }
import ../marks/raster { Area }
import ./footprint { Cells, Footed }

// For each mark, some earlier ones that have to stay behind it. Keeping to these keeps every pair
// whose footprints meet in order.
//
// Marks are numbered from 1. Each one's list ends with a 0 and its own number, and its start
// becomes 0 once it's been reached.
pub data Behind { ids: List<u32>, starts: List<Size>, ends: ProofOnly<List<Int>> }

pub spec fn Behind.has_list(self, id: Int) -> Bool {
  0 < id < @starts.size
    and id < @ends.size
    and 0 < @starts[id] <= @ends[id]
    and @ends[id] + 1 < @ids.size
    and @ids[@ends[id]] == 0
    and @ids[@ends[id] + 1] == id
    and every at in @starts[id]..@ends[id] { 0 < @ids[at] < id }
}

pub spec fn share_cell(marks: [Footed], cells: Cells, a: Int, b: Int) -> Bool {
  0 < a <= marks.size
    and 0 < b <= marks.size
    and cells.of(marks[a - 1]).meets(cells.of(marks[b - 1]))
}

// Whether a mark lists an earlier one, or one between them that shares a cell with that.
pub spec fn Behind.leads_to(self, marks: [Footed], cells: Cells, id: Int, earlier: Int) -> Bool {
  @has_list(id) and any at in @starts[id]..@ends[id] {
    earlier <= @ids[at] and share_cell(marks, cells, earlier, @ids[at])
  }
}

pub spec fn Behind.is_right_for(self, marks: [Footed], cells: Cells, count: Int) -> Bool {
  @starts.size == count + 1
    and @ends.size == count + 1
    and @ids.size > 0
    and @starts[0] == 0
    and (every id in 1..count + 1 { @has_list(id) })
    and every id in 1..count + 1, earlier in 1..id {
      if share_cell(marks, cells, earlier, id) { @leads_to(marks, cells, id, earlier) }
    }
}

const lanes = 8

// Chains together the marks that touch each cell. So a mark only has to list the latest mark in
// each of its cells.
pub simd fn Behind.of(marks: [Footed], cells: Cells) -> Behind {
  claim result.is_right_for(marks, cells, marks.size)

  area = hull(marks, cells)
  across = area.columns.end - area.columns.start
  var latest = List.filled(across * (area.rows.end - area.rows.start) + lanes + 1, u32(0))
  var behind = Behind { ids: [0], starts: [0], ends: proof_only([0]) }
  behind.starts.reserve_exact(marks.size)
  behind.ids.reserve_exact(6 * marks.size)
  var found = [u32(0); 64], boxes = Boxes {}
  for index in 0..marks.size {
    invariant every i in index..min(marks.size, index.round_up(group_size)) {
      boxes.area(i % group_size) == cells.of(marks[i])
    }

    if index % group_size == 0 { boxes = cells.under(marks[index..].first_items(group_size)) }
    id = u32(index + 1)
    spec before = behind
    spec earlier = latest
    behind.starts.push(behind.ids.size)
    box = SlotBox.of(boxes.area(index % group_size), area)

    // A repeat would be harmless, and looking at the cells before and below avoids most of them.
    if box.width <= lanes and box.height <= 8 {
      take_small(box, id, edit latest, edit behind.ids, edit found)
    } else {
      take_large(box, id, edit latest, edit behind.ids)
    }

    spec listed = behind.ids
    behind.ends = proof_only(behind.ends + [behind.ids.size])
    behind.ids.extend([0, id])
    proof stay_latest(earlier, latest, marks, cells, area, index)
    proof list_is_right(before, listed, behind, earlier, marks, cells, area, index)
  }

  behind
}

inline fn hull(marks: [Footed], cells: Cells) -> Area {
  claim every mark in marks { result.holds(cells.of(mark)) }
  claim is_modest(result)

  var area = cells.under(marks[..1]).area(0)
  for start in 0..marks.size by group_size {
    invariant every i in 0..min(start, marks.size) { area.holds(cells.of(marks[i])) }
    invariant is_modest(area)

    some_marks = marks[start..].first_items(group_size)
    area = area.hull(cells.under(some_marks).hull(first_lanes(some_marks.size)))
  }

  area
}

// A box of cells, as slots in a list that has a row of `across` after another.
data SlotBox { corner: Int, across: Int, width: Int, height: Int }

inline fn SlotBox.of(cells: Area, area: Area) -> SlotBox {
  across = area.columns.end - area.columns.start
  SlotBox {
    corner: (cells.rows.start - area.rows.start) * across
      + cells.columns.start
      - area.columns.start,
    across,
    width: cells.columns.end - cells.columns.start,
    height: cells.rows.end - cells.rows.start,
  }
}

// These put a mark's number in the box's slots, and list the numbers that were there.
inline fn take_large(box: SlotBox, id: u32, edit latest: [u32], edit ids: List<u32>) {
  proved require 0 <= box.width <= box.across and box.height >= 0
  claim box.is_taken(box.end_of(box.height), id, old latest, latest)
  claim box.is_listed(box.end_of(box.height), old latest, old ids, ids)

  SlotBox { corner, across, width, height } = box
  start = ids.size
  for row in 0..height {
    var before = u32(0)
    edit slots = latest[corner + row * across..][..width]
    for k in 0..width {
      invariant before == 0 or ids[start..].has(before)

      here = replace(edit slots[k], id)
      if here != before and here != 0 and not ids[start..].last_items(8).has(here) {
        ids.push(here)
      }

      before = here
    }
  }
}

inline fn take_small(
  box: SlotBox,
  id: u32,
  edit latest: [u32],
  edit ids: List<u32>,
  edit found: [u32; 64],
) {
  require box.width <= lanes, box.height <= 8
  proved require 0 <= box.width <= box.across and box.height >= 0
  claim box.is_taken(box.end_of(box.height), id, old latest, latest)
  claim box.is_listed(box.end_of(box.height), old latest, old ids, ids)

  var below = [u32(0); lanes], fresh = u64(0)
  for row in 0..box.height {
    invariant box.is_taken(box.end_of(row), id, old latest, latest)
    invariant box.is_copied(row, old latest, found)
    invariant every k in 0..lanes {
      below[k] == if row == 0 { 0 } else { found[lanes * row + k - lanes] }
    }

    proof box.row_is(row)
    here = take_row(edit latest[box.corner + row * box.across..][..lanes], box.width, id)
    bits = new_in_row(here, below)
    spec (old_fresh, old_found) = (fresh, found)
    fresh |= u64(bits) <<% (lanes * row)
    for k in 0..lanes { found[lanes * row + k] = here[k] }
    proof row_is_added(old_fresh, bits, row)
    prove every b in 0..lanes * row { found[b] == old_found[b] }
    below = here
  }

  list_fresh(fresh, found, edit ids)
  proof fresh_are_enough(fresh, found, lanes * box.height, ids[(old ids).size..])
}

inline fn take_row(edit slots: [u32], width: Int, id: u32) -> [u32; lanes] {
  require slots.size == lanes
  claim every k in 0..lanes {
    result[k] == if k < width { (old slots)[k] } else { 0 }
  }

  claim every k in 0..lanes {
    slots[k] == if k < width { id } else { (old slots)[k] }
  }

  var here = [u32(0); lanes]
  for k in 0..lanes {
    here[k] = if u32(k) < u32(width) { slots[k] } else { 0 }
  }

  for k in 0..lanes {
    slots[k] = if u32(k) < u32(width) { id } else { slots[k] }
  }

  here
}

// Returns a bit for each number that's neither 0, nor the same as the one before or below it.
inline fn new_in_row(here: [u32; lanes], below: [u32; lanes]) -> u32 {
  claim result < 256
  claim every k in 0..lanes {
    has_bit(result, k)
      == (here[k] != 0 and here[k] != below[k] and (k == 0 or here[k] != here[k - 1]))
  }

  var before = [u32(0); lanes], bits = u32(0)
  for k in 0..lanes {
    before[k] = if k == 0 { 0 } else { here[k - 1] }
  }

  for k in 0..lanes {
    bits |= if (here[k] != 0) & (here[k] != before[k]) & (here[k] != below[k]) {
      u32(1) << k
    } else {
      0
    }
  }

  bits
}

inline fn list_fresh(fresh: u64, found: [u32; 64], edit ids: List<u32>) {
  claim (old ids).is_prefix_of(ids)
  claim every b in 0..64 {
    if has_bit(fresh, b) { ids[(old ids).size..].has(found[b]) }
  }

  claim every at in (old ids).size..ids.size {
    any b in 0..64 { has_bit(fresh, b) and ids[at] == found[b] }
  }

  var pending = fresh
  while pending != 0 {
    invariant every b in 0..64 {
      if has_bit(pending, b) { has_bit(fresh, b) }
    }

    invariant every b in 0..64 {
      if has_bit(fresh, b) and not has_bit(pending, b) { ids[(old ids).size..].has(found[b]) }
    }

    ids.push(found[masks.first_set_bit(pending)])
    pending = masks.clear_first_set_bit(pending)
  }
}

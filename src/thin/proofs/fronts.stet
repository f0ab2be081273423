// Why the views near a pixel find any mark that covers it.
part of fronts

// Whether the buckets have those of the first views that are of a size, in order.
spec fn has_views(near: Buckets, found: [View], size: Int, count: Int) -> Bool {
  (every listed in near.lists, j in 0..listed.size {
    listed[j] < count and every i in 0..j { listed[i] <= listed[j] }
  })
    and every at in 0..min(count, found.size), column: Int, row: Int {
      if size_of(found[at]) == size and found[at].area().has(column, row) {
        is_listed(near.at_pixel(column, row), at)
      }
    }
}

spec fn is_listed(positions: [u32], at: Int) -> Bool {
  any listed in positions { listed == at }
}

proof fn view_is_added(before: Buckets, after: Buckets, found: [View], size: Int, at: Size) {
  require at < found.size, has_views(before, found, size, at)
  require if size_of(found[at]) == size {
    at <= u32.max_value() and after.has_gained(before, u32(at)) and every column: Int, row: Int {
      if found[at].area().has(column, row) { after.at_pixel(column, row).has(u32(at)) }
    }
  } else {
    after == before
  }

  claim has_views(after, found, size, at + 1)
}

proof fn covered_has_front(marks: [Snapped], id: Int) {
  claim every column: Int, row: Int {
    if is_covered(marks, id, column, row) {
      any other in 0..id { is_front(marks, other, column, row) }
    }
  }

  if id > 0 { covered_has_front(marks, id - 1) }
}

// Whether the pixels that are left are some of those that were given, and the rest are covered.
spec fn lacks_only_covered(left: Block, given: Block, marks: [Snapped], id: Int) -> Bool {
  every column: Int, row: Int {
    if left.has(column, row) {
      given.has(column, row)
    } else {
      not given.has(column, row) or is_covered(marks, id, column, row)
    }
  }
}

// Whether a view has a pixel, and its mark covers that and is in front of another.
spec fn hides(view: View, marks: [Snapped], id: Int, column: Int, row: Int) -> Bool {
  view.id < id and view.area().has(column, row) and paints_at(marks, view.id, column, row)
}

// These say that no pixel that's left is hidden by some of the views.
spec fn is_clear_of_size(left: Block, found: [View], marks: [Snapped], id: Int, size: Int) -> Bool {
  every view in found, column: Int, row: Int {
    if left.has(column, row) and size_of(view) == size { not hides(view, marks, id, column, row) }
  }
}

spec fn is_clear_before(
  left: Block,
  found: [View],
  marks: [Snapped],
  id: Int,
  size: Int,
  cells: Mesh,
  across: Int,
  up: Int,
) -> Bool {
  every view in found, column: Int, row: Int {
    if left.has(column, row)
        and size_of(view) == size
        and cells.is_before(column, row, across, up) {
      not hides(view, marks, id, column, row)
    }
  }
}

spec fn is_clear_of_all(
  left: Block,
  found: [View],
  marks: [Snapped],
  id: Int,
  others: [u32],
) -> Bool {
  every other in others, column: Int, row: Int {
    if other < found.size and left.has(column, row) {
      not hides(found[other], marks, id, column, row)
    }
  }
}

proof fn cell_is_clear(
  left: Block,
  found: [View],
  marks: [Snapped],
  id: Int,
  size: Int,
  near: Buckets,
  others: [u32],
  across: Int,
  up: Int,
) {
  spec slot = near.slots.slot_for(across, up)

  require 0 <= slot < near.lists.size, others == near.lists[slot]
  require has_views(near, found, size, found.size), is_clear_of_all(left, found, marks, id, others)
  require is_clear_before(left, found, marks, id, size, near.slots.mesh, across, up)

  claim is_clear_before(left, found, marks, id, size, near.slots.mesh, across + 1, up)
}

proof fn clear_is_uncovered(left: Block, found: [View], marks: [Snapped], id: Int, grid: Grid) {
  require views.are_right(found, marks, grid.area())
  require every size in 0..size_count { is_clear_of_size(left, found, marks, id, size) }
  claim every column: Int, row: Int {
    if left.has(column, row) and grid.has(column, row) { not is_covered(marks, id, column, row) }
  }

  covered_has_front(marks, id)
}

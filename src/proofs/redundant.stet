// Why the lists of nearby marks give the same verdicts as all the marks would.
part of redundant

// The color that the last of some marks to paint a pixel gives it, leaving out those before a
// position.
spec fn ink(marks: [Snapped], ids: [u32], from: Int, column: Int, row: Int) -> Color? {
  decreases ids.size - from

  if not (0 <= from < ids.size) { return none }
  if ink(marks, ids, from + 1, column, row) is some(color) { return color }
  if paints_at(marks, ids[from], column, row) { marks[ids[from]].color } else { none }
}

proof fn ink_stays(marks: [Snapped], ids: [u32], from: Int) {
  require from >= 0
  claim every column: Int, row: Int {
    if ink(marks, ids, from, column, row) is some(color) {
      ink(marks, ids, 0, column, row) == color
    }
  }

  if from > 0 { ink_stays(marks, ids, from - 1) }
}

spec fn is_off_color(
  marks: [Snapped],
  mark: Snapped,
  area: Area,
  ids: [u32],
  from: Int,
  column: Int,
  row: Int,
) -> Bool {
  area.has(column, row)
    and paints(mark, column, row)
    and ink(marks, ids, from, column, row) != mark.color
}

spec fn is_wrong_at(marks: [Snapped], id: Int, kept: [u32], column: Int, row: Int) -> Bool {
  is_front(marks, id, column, row) and ink(marks, kept, 0, column, row) != marks[id].color
}

spec fn is_wrong_in(marks: [Snapped], id: Int, kept: [u32], area: Area) -> Bool {
  any column: Int, row: Int {
    area.has(column, row) and is_wrong_at(marks, id, kept, column, row)
  }
}

spec fn Scene.is_wrong_on_page(self, id: Int, column: Int, row: Int) -> Bool {
  @grid.has(column, row) and is_wrong_at(@marks, id, @kept.at_pixel(column, row), column, row)
}

spec fn Scene.is_wrong_somewhere(self, id: Int) -> Bool {
  any column: Int, row: Int { @is_wrong_on_page(id, column, row) }
}

spec fn Scene.is_right_before(self, id: Int, across: Int, up: Int) -> Bool {
  every column: Int, row: Int {
    if @kept.mesh.is_before(column, row, across, up) { not @is_wrong_on_page(id, column, row) }
  }
}

spec fn are_in_front(covers: [Snapped], marks: [Snapped], id: Int) -> Bool {
  every cover in covers {
    any other in 0..min(id, marks.size) { marks[other] == cover }
  }
}

// Whether the buckets have just the first views, in order.
spec fn has_views(showing: Buckets, found: [View], count: Int) -> Bool {
  (every ids in showing.lists, j in 0..ids.size {
    ids[j] < count and every i in 0..j { ids[i] <= ids[j] }
  })
    and every id in 0..min(count, found.size), column: Int, row: Int {
      if found[id].area().has(column, row) { is_listed(showing.at_pixel(column, row), id) }
    }
}

spec fn is_listed(ids: [u32], id: Int) -> Bool {
  any listed in ids { listed == id }
}

proof fn view_is_added(before: Buckets, after: Buckets, found: [View], id: u32) {
  require id < found.size, has_views(before, found, id), after.has_gained(before, id)
  require every column: Int, row: Int {
    if found[id].area().has(column, row) { after.at_pixel(column, row).has(id) }
  }

  claim has_views(after, found, id + 1)
}

spec fn Scene.is_sound(self) -> Bool {
  views.are_right(@views, @marks, @grid.area()) and has_views(@showing, @views, @views.size)
}

spec fn is_covered(marks: [Snapped], id: Int, column: Int, row: Int) -> Bool {
  any other in 0..id { paints_at(marks, other, column, row) }
}

proof fn covered_has_front(marks: [Snapped], id: Int) {
  claim every column: Int, row: Int {
    if is_covered(marks, id, column, row) {
      any other in 0..id { is_front(marks, other, column, row) }
    }
  }

  if id > 0 { covered_has_front(marks, id - 1) }
}

// Whether none of the listed marks that are before one is in front at a pixel that's left.
spec fn Scene.has_taken_all(self, id: Int, left: Block, others: [u32]) -> Bool {
  every other in others, column: Int, row: Int {
    if other < id and left.has(column, row) { not is_front(@marks, other, column, row) }
  }
}

// Whether just covered pixels have been taken, and in the first cells, all of those.
spec fn Scene.has_taken(self, id: Int, pixels: Block, left: Block, across: Int, up: Int) -> Bool {
  left.has_any()
    and (every column: Int, row: Int {
      if left.has(column, row) {
        pixels.has(column, row)
      } else {
        not pixels.has(column, row) or is_covered(@marks, id, column, row)
      }
    })
    and every other in 0..id, column: Int, row: Int {
      if left.has(column, row) and @showing.mesh.is_before(column, row, across, up) {
        not is_front(@marks, other, column, row)
      }
    }
}

proof fn Scene.cell_is_taken(
  self,
  id: Int,
  pixels: Block,
  left: Block,
  others: [u32],
  across: Int,
  up: Int,
) {
  spec slot = @showing.mesh.slot_for(across, up)

  require 0 <= slot < @showing.lists.size, others == @showing.lists[slot]
  require @is_sound(), @has_taken(id, pixels, left, across, up), @has_taken_all(id, left, others)
  require every column: Int, row: Int {
    if pixels.has(column, row) { @grid.has(column, row) }
  }

  claim @has_taken(id, pixels, left, across + 1, up)

  prove every other in 0..id, column: Int, row: Int {
    if left.has(column, row)
        and @showing.mesh.cell_of(column) == across
        and @showing.mesh.cell_of(row) == up
        and is_front(@marks, other, column, row) {
      false
    }
  } by {
    prove is_listed(@showing.at_pixel(column, row), other)
  }
}

// Whether the buckets have just the kept marks from one on, back first.
spec fn has_kept(
  kept: Buckets,
  marks: [Snapped],
  verdicts: [Verdict],
  from: Int,
  grid: Grid,
) -> Bool {
  (every ids in kept.lists { are_kept(ids, verdicts, from) })
    and every id in from..marks.size, column: Int, row: Int {
      if grid.has(column, row) and is_kept_at(marks, verdicts, id, column, row) {
        is_listed(kept.at_pixel(column, row), id)
      }
    }
}

spec fn are_kept(ids: [u32], verdicts: [Verdict], from: Int) -> Bool {
  every j in 0..ids.size {
    from <= ids[j] < verdicts.size
      and verdicts[ids[j]] is not :redundant
      and every i in 0..j { ids[i] >= ids[j] }
  }
}

// Returns the position of the mark that gives a pixel its ink, or -1 if there's none.
spec fn top_of(marks: [Snapped], ids: [u32], from: Int, column: Int, row: Int) -> Int {
  decreases ids.size - from
  claim if from >= 0 {
    if result < 0 {
      ink(marks, ids, from, column, row) is none
    } else {
      from <= result < ids.size
        and paints_at(marks, ids[result], column, row)
        and ink(marks, ids, from, column, row) == marks[ids[result]].color
    }
  }

  claim if from >= 0 {
    every later in max(result + 1, from)..ids.size { not paints_at(marks, ids[later], column, row) }
  }

  if not (0 <= from < ids.size) { return -1 }
  top = top_of(marks, ids, from + 1, column, row)
  if top < 0 and paints_at(marks, ids[from], column, row) { from } else { top }
}

proof fn ink_is_of_kept(
  marks: [Snapped],
  verdicts: [Verdict],
  ids: [u32],
  id: Int,
  column: Int,
  row: Int,
) {
  require 0 <= id < marks.size, are_kept(ids, verdicts, id + 1)
  require every other in id + 1..marks.size {
    if is_kept_at(marks, verdicts, other, column, row) { is_listed(ids, other) }
  }

  claim is_on_own_color(marks, verdicts, id, column, row)
    == (ink(marks, ids, 0, column, row) == marks[id].color)

  top = top_of(marks, ids, 0, column, row)
  prove every other in id + 1..marks.size {
    if is_kept_at(marks, verdicts, other, column, row) { top >= 0 and ids[top] <= other }
  }

  prove if top >= 0 { is_kept_at(marks, verdicts, ids[top], column, row) }
}

proof fn wrong_is_needed(scene: Scene, verdicts: [Verdict], id: Int) {
  require 0 <= id < scene.marks.size
  require has_kept(scene.kept, scene.marks, verdicts, id + 1, scene.grid)
  claim scene.is_wrong_somewhere(id) == is_needed(scene.marks, verdicts, id, scene.grid)

  prove every column: Int, row: Int {
    if scene.grid.has(column, row) and is_front(scene.marks, id, column, row) {
      scene.is_wrong_on_page(id, column, row)
        == not is_on_own_color(scene.marks, verdicts, id, column, row)
    }
  } by {
    ink_is_of_kept(scene.marks, verdicts, scene.kept.at_pixel(column, row), id, column, row)
  }
}

// Whether a mark is needed only depends on the verdicts behind it.
proof fn needs_stay(marks: [Snapped], before: [Verdict], after: [Verdict], id: Int, grid: Grid) {
  require before.size == after.size, id >= 0
  require every other in id + 1..after.size { after[other] == before[other] }
  claim is_needed(marks, after, id, grid) == is_needed(marks, before, id, grid)
}

proof fn one_is_judged(scene: Scene, kept: Buckets, before: [Verdict], after: [Verdict], id: Size) {
  spec (marks, grid) = (scene.marks, scene.grid)

  require id < marks.size, before.size == marks.size, after.size == marks.size
  require every other in id + 1..after.size { after[other] == before[other] }
  require has_kept(scene.kept, marks, before, id + 1, grid)
  require if after[id] is :redundant {
    kept == scene.kept
  } else {
    id <= u32.max_value() and kept.has_gained(scene.kept, u32(id)) and every column: Int, row: Int {
      if on_page(marks[id], grid).has(column, row) { kept.at_pixel(column, row).has(u32(id)) }
    }
  }

  claim has_kept(kept, marks, after, id, grid)
  claim scene.is_wrong_somewhere(id) == is_needed(marks, after, id, grid)
  claim every done in id..marks.size {
    is_needed(marks, after, done, grid) == is_needed(marks, before, done, grid)
  } by {
    needs_stay(marks, before, after, done, grid)
  }

  wrong_is_needed(scene, before, id)
  needs_stay(marks, before, after, id, grid)
}

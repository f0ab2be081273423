// Why the lists of nearby marks give the same verdicts as all the marks would.
part of redundant

// The color that the last of some marks to paint a pixel gives it, leaving out those before a
// position.
spec fn ink(marks: [Snapped], ids: [u32], from: Int, column: Int, row: Int) -> Color? {
  decreases ids.size - from

  if not (0 <= from < ids.size) { return none }
  if ink(marks, ids, from + 1, column, row) is some(color) { return color }
  if paints_at(marks, ids[from], column, row) { marks[ids[from]].color } else { none }
}

proof fn ink_stays(marks: [Snapped], ids: [u32], from: Int) {
  require from >= 0
  claim every column: Int, row: Int {
    if ink(marks, ids, from, column, row) is some(color) {
      ink(marks, ids, 0, column, row) == color
    }
  }

  if from > 0 { ink_stays(marks, ids, from - 1) }
}

spec fn is_off_color(
  marks: [Snapped],
  mark: Snapped,
  area: Area,
  ids: [u32],
  from: Int,
  column: Int,
  row: Int,
) -> Bool {
  area.has(column, row)
    and paints(mark, column, row)
    and ink(marks, ids, from, column, row) != mark.color
}

spec fn is_wrong_at(marks: [Snapped], id: Int, kept: [u32], column: Int, row: Int) -> Bool {
  is_front(marks, id, column, row) and ink(marks, kept, 0, column, row) != marks[id].color
}

spec fn is_wrong_in(marks: [Snapped], id: Int, kept: [u32], area: Area) -> Bool {
  any column: Int, row: Int {
    area.has(column, row) and is_wrong_at(marks, id, kept, column, row)
  }
}

spec fn Scene.is_wrong_on_page(self, id: Int, column: Int, row: Int) -> Bool {
  @grid.has(column, row) and is_wrong_at(@marks, id, @kept.at_pixel(column, row), column, row)
}

spec fn Scene.is_wrong_somewhere(self, id: Int) -> Bool {
  any column: Int, row: Int { @is_wrong_on_page(id, column, row) }
}

spec fn is_listed(ids: [u32], id: Int) -> Bool {
  any listed in ids { listed == id }
}

spec fn Scene.is_sound(self) -> Bool { @fronts.are_for(@marks, @grid) }

// Whether the buckets have just the kept marks from one on, back first.
spec fn has_kept(
  kept: Buckets,
  marks: [Snapped],
  verdicts: [Verdict],
  from: Int,
  grid: Grid,
) -> Bool {
  (every ids in kept.lists { are_kept(ids, verdicts, from) })
    and every id in from..marks.size, column: Int, row: Int {
      if grid.has(column, row) and is_kept_at(marks, verdicts, id, column, row) {
        is_listed(kept.at_pixel(column, row), id)
      }
    }
}

spec fn are_kept(ids: [u32], verdicts: [Verdict], from: Int) -> Bool {
  every j in 0..ids.size {
    from <= ids[j] < verdicts.size
      and verdicts[ids[j]] is not :redundant
      and every i in 0..j { ids[i] >= ids[j] }
  }
}

// Returns the position of the mark that gives a pixel its ink, or -1 if there's none.
spec fn top_of(marks: [Snapped], ids: [u32], from: Int, column: Int, row: Int) -> Int {
  decreases ids.size - from
  claim if from >= 0 {
    if result < 0 {
      ink(marks, ids, from, column, row) is none
    } else {
      from <= result < ids.size
        and paints_at(marks, ids[result], column, row)
        and ink(marks, ids, from, column, row) == marks[ids[result]].color
    }
  }

  claim if from >= 0 {
    every later in max(result + 1, from)..ids.size { not paints_at(marks, ids[later], column, row) }
  }

  if not (0 <= from < ids.size) { return -1 }
  top = top_of(marks, ids, from + 1, column, row)
  if top < 0 and paints_at(marks, ids[from], column, row) { from } else { top }
}

proof fn ink_is_of_kept(
  marks: [Snapped],
  verdicts: [Verdict],
  ids: [u32],
  id: Int,
  column: Int,
  row: Int,
) {
  require 0 <= id < marks.size, are_kept(ids, verdicts, id + 1)
  require every other in id + 1..marks.size {
    if is_kept_at(marks, verdicts, other, column, row) { is_listed(ids, other) }
  }

  claim is_on_own_color(marks, verdicts, id, column, row)
    == (ink(marks, ids, 0, column, row) == marks[id].color)

  top = top_of(marks, ids, 0, column, row)
  prove every other in id + 1..marks.size {
    if is_kept_at(marks, verdicts, other, column, row) { top >= 0 and ids[top] <= other }
  }

  prove if top >= 0 { is_kept_at(marks, verdicts, ids[top], column, row) }
}

proof fn wrong_is_needed(scene: Scene, verdicts: [Verdict], id: Int) {
  require 0 <= id < scene.marks.size
  require has_kept(scene.kept, scene.marks, verdicts, id + 1, scene.grid)
  claim scene.is_wrong_somewhere(id) == is_needed(scene.marks, verdicts, id, scene.grid)

  prove every column: Int, row: Int {
    if scene.grid.has(column, row) and is_front(scene.marks, id, column, row) {
      scene.is_wrong_on_page(id, column, row)
        == not is_on_own_color(scene.marks, verdicts, id, column, row)
    }
  } by {
    ink_is_of_kept(scene.marks, verdicts, scene.kept.at_pixel(column, row), id, column, row)
  }
}

// Whether a mark is needed only depends on the verdicts behind it.
proof fn needs_stay(marks: [Snapped], before: [Verdict], after: [Verdict], id: Int, grid: Grid) {
  require before.size == after.size, id >= 0
  require every other in id + 1..after.size { after[other] == before[other] }
  claim is_needed(marks, after, id, grid) == is_needed(marks, before, id, grid)
}

proof fn one_is_judged(scene: Scene, kept: Buckets, before: [Verdict], after: [Verdict], id: Size) {
  spec (marks, grid) = (scene.marks, scene.grid)

  require id < marks.size, before.size == marks.size, after.size == marks.size
  require every other in id + 1..after.size { after[other] == before[other] }
  require has_kept(scene.kept, marks, before, id + 1, grid)
  require if after[id] is :redundant {
    kept == scene.kept
  } else {
    id <= u32.max_value() and kept.has_gained(scene.kept, u32(id)) and every column: Int, row: Int {
      if on_page(marks[id], grid).has(column, row) { kept.at_pixel(column, row).has(u32(id)) }
    }
  }

  claim has_kept(kept, marks, after, id, grid)
  claim scene.is_wrong_somewhere(id) == is_needed(marks, after, id, grid)
  claim every done in id..marks.size {
    is_needed(marks, after, done, grid) == is_needed(marks, before, done, grid)
  } by {
    needs_stay(marks, before, after, done, grid)
  }

  wrong_is_needed(scene, before, id)
  needs_stay(marks, before, after, id, grid)
}

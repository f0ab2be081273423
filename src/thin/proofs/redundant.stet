// Why the piles give the same verdicts as all the marks would.
part of redundant

spec fn Scene.is_sound(self) -> Bool { @fronts.are_for(@marks, @grid) }

spec fn Scene.can_search(self, id: Int, area: Area) -> Bool {
  @is_sound() and 0 <= id < @marks.size and @grid.area().holds(area)
}

// Whether the first views are those of the marks before an id.
spec fn Scene.has_unjudged(self, count: Int, id: Int) -> Bool {
  0 <= count <= @fronts.views.size and every view in @fronts.views[count..] { view.id >= id }
}

spec fn Kept.color_at(self, marks: [Snapped], column: Int, row: Int) -> Color? {
  (across, up) = (@mesh.cell_of(column), @mesh.cell_of(row))
  if 0 <= up < @rows.size and 0 <= across < @rows[up].size {
    @rows[up][across].color_at(marks, column, row)
  } else {
    none
  }
}

spec fn Kept.looks_like(self, other: Kept, marks: [Snapped]) -> Bool {
  @mesh == other.mesh and every column: Int, row: Int {
    @color_at(marks, column, row) == other.color_at(marks, column, row)
  }
}

// Whether a mark has been laid on the first cells, and the rest are as they were.
spec fn Kept.has_added(
  self,
  before: Kept,
  marks: [Snapped],
  id: Int,
  grid: Grid,
  across: Int,
  up: Int,
) -> Bool {
  @mesh == before.mesh and every column: Int, row: Int {
    if grid.has(column, row) {
      under = before.color_at(marks, column, row)
      @color_at(marks, column, row)
        == if @mesh.is_before(column, row, across, up) {
          color_over(marks, id, column, row, under)
        } else {
          under
        }
    }
  }
}

spec fn is_off_color(
  marks: [Snapped],
  mark: Snapped,
  area: Area,
  ids: [u32],
  from: Int,
  column: Int,
  row: Int,
) -> Bool {
  area.has(column, row)
    and paints(mark, column, row)
    and ink(marks, ids, from, column, row) != mark.color
}

// Whether a mark is in front at a pixel, over another color or none.
spec fn is_wrong_at(marks: [Snapped], id: Int, column: Int, row: Int, under: Color?) -> Bool {
  is_front(marks, id, column, row) and under != marks[id].color
}

spec fn is_wrong_on_list(marks: [Snapped], id: Int, area: Area, kept: [u32]) -> Bool {
  any column: Int, row: Int {
    area.has(column, row) and is_wrong_at(marks, id, column, row, ink(marks, kept, 0, column, row))
  }
}

spec fn Scene.is_wrong_on(self, id: Int, area: Area, under: Pile) -> Bool {
  any column: Int, row: Int {
    area.has(column, row)
      and is_wrong_at(@marks, id, column, row, under.color_at(@marks, column, row))
  }
}

spec fn Scene.is_wrong_in(self, id: Int, area: Area, kept: Kept) -> Bool {
  any column: Int, row: Int {
    area.has(column, row)
      and is_wrong_at(@marks, id, column, row, kept.color_at(@marks, column, row))
  }
}

spec fn Scene.is_right_before(self, id: Int, area: Area, kept: Kept, across: Int, up: Int) -> Bool {
  every column: Int, row: Int {
    if area.has(column, row) and kept.mesh.is_before(column, row, across, up) {
      not is_wrong_at(@marks, id, column, row, kept.color_at(@marks, column, row))
    }
  }
}

// Returns the frontmost of the kept marks at a pixel from one on, or -1 if there's none.
spec fn top_of(marks: [Snapped], verdicts: [Verdict], from: Int, column: Int, row: Int) -> Int {
  decreases marks.size - from
  claim result < 0 or (result >= from and is_kept_at(marks, verdicts, result, column, row))
  claim if from >= 0 {
    every other in from..marks.size {
      if is_kept_at(marks, verdicts, other, column, row) { 0 <= result <= other }
    }
  }

  if not (0 <= from < marks.size) { return -1 }
  if is_kept_at(marks, verdicts, from, column, row) { return from }
  top_of(marks, verdicts, from + 1, column, row)
}

// Whether the piles have the colors of the kept marks from one on.
spec fn has_kept(kept: Kept, marks: [Snapped], verdicts: [Verdict], from: Int, grid: Grid) -> Bool {
  every column: Int, row: Int {
    if grid.has(column, row) {
      top = top_of(marks, verdicts, from, column, row)
      kept.color_at(marks, column, row) == if top < 0 { none } else { marks[top].color }
    }
  }
}

// Whether a mark is needed only depends on the verdicts behind it.
proof fn needs_stay(marks: [Snapped], before: [Verdict], after: [Verdict], id: Int, grid: Grid) {
  require before.size == after.size, id >= 0
  require every other in id + 1..after.size { after[other] == before[other] }
  claim is_needed(marks, after, id, grid) == is_needed(marks, before, id, grid)
}

proof fn one_is_judged(
  scene: Scene,
  under: Kept,
  kept: Kept,
  before: [Verdict],
  after: [Verdict],
  id: Size,
) {
  spec (marks, grid) = (scene.marks, scene.grid)

  require id < marks.size, before.size == marks.size, after.size == marks.size
  require every other in id + 1..after.size { after[other] == before[other] }
  require has_kept(under, marks, before, id + 1, grid)
  require every column: Int, row: Int {
    if grid.has(column, row) {
      color = under.color_at(marks, column, row)
      kept.color_at(marks, column, row)
        == if after[id] is :redundant { color } else { color_over(marks, id, column, row, color) }
    }
  }

  claim has_kept(kept, marks, after, id, grid) by {
    prove every column: Int, row: Int {
      max(top_of(marks, after, id + 1, column, row), -1)
        == max(top_of(marks, before, id + 1, column, row), -1)
    }
  }

  claim scene.is_wrong_in(id, grid.area(), under) == is_needed(marks, after, id, grid)
  claim every done in id..marks.size {
    is_needed(marks, after, done, grid) == is_needed(marks, before, done, grid)
  } by {
    needs_stay(marks, before, after, done, grid)
  }
}

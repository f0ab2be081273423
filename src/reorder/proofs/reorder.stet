// Why `arrange_part` paints each mark once, and after all that has to be behind it.
part of reorder

// `path` has the marks that are reached but not painted, each behind the one before. `order` has
// those that are painted, and `positions` says where each is in that, or is -1.
spec data Walk { path: List<Int>, order: List<Int>, positions: List<Int> }

// How far the list of each mark on the path has been read.
spec fn frames(waiting: [Size], at: Size) -> [Int] {
  waiting.map(each_one => Int(each_one)) + if at == 0 { [] } else { [Int(at)] }
}

spec fn advanced(frames: [Int]) -> [Int] {
  if frames.is_empty() {
    []
  } else {
    frames.with_item_at(frames.size - 1, frames[frames.size - 1] + 1)
  }
}

spec fn Walk.has_frame(self, id: Int, at: Int, starts: [Size], lists: Behind) -> Bool {
  0 < id < starts.size == @positions.size
    and lists.has_list(id)
    and starts[id] == 0
    and @positions[id] == -1
    and lists.starts[id] <= at <= lists.ends[id]
    and every read in lists.starts[id]..at { starts[lists.ids[read]] == 0 }
}

spec fn Walk.is_at(self, frames: [Int], starts: [Size], lists: Behind) -> Bool {
  @path.size == frames.size
    and starts.size == lists.starts.size
    and starts.size == @positions.size
    and (every j in 0..@path.size, i in 0..j { @path[i] > @path[j] })
    and (every i, id in @path { @has_frame(id, frames[i], starts, lists) })
    and (every id in 0..starts.size {
      starts[id] == 0 or (starts[id] == lists.starts[id] and @positions[id] == -1)
    })
    and every id in 1..starts.size { starts[id] != 0 or @positions[id] != -1 or @path.has(id) }
}

spec fn Walk.is_safe(self, marks: [Footed], cells: Cells) -> Bool {
  @positions.size == marks.size + 1
    and (every i, id in @order { 0 < id <= marks.size and @positions[id] == i })
    and (every id, i in @positions { i == -1 or (0 <= i < @order.size and @order[i] == id) })
    and every id in 1..marks.size + 1, earlier in 1..id {
      if @positions[id] != -1 and share_cell(marks, cells, earlier, id) {
        0 <= @positions[earlier] < @positions[id]
      }
    }
}

spec fn Walk.entering(self, id: Int) -> Walk { Walk { ..self, path: @path + [id] } }

spec fn Walk.painting(self) -> Walk {
  id = @path.last() else return self
  if not (0 <= id < @positions.size) { return self }
  Walk {
    path: @path[..@path.size - 1],
    order: @order + [id],
    positions: @positions.with_item_at(id, @order.size),
  }
}

spec fn Walk.painted(self, marks: [Footed]) -> [Footed] {
  require every id in @order { 0 < id <= marks.size }

  @order.map(id => marks[id - 1])
}

proof fn Walk.enters(
  self,
  id: Int,
  frames: [Int],
  next: [Int],
  starts: [Size],
  lists: Behind,
  marks: [Footed],
  cells: Cells,
) {
  require lists.is_right_for(marks, cells, marks.size), @is_at(frames, starts, lists)
  require 0 <= id < starts.size, starts[id] != 0, next == advanced(frames)
  require frames.is_empty() or (lists.ids.get(frames[frames.size - 1]) else 0) == id
  claim starts[id] == lists.starts[id]
  claim @entering(id).is_at(next + [lists.starts[id]], starts.with_item_at(id, 0), lists)
}

proof fn Walk.passes(
  self,
  frames: [Int],
  starts: [Size],
  lists: Behind,
  marks: [Footed],
  cells: Cells,
) {
  require @is_at(frames, starts, lists), frames.size > 0

  spec id = lists.ids.get(frames[frames.size - 1]) else 0

  require 0 < id < starts.size, starts[id] == 0

  claim @is_at(advanced(frames), starts, lists)
}

proof fn Walk.paints(
  self,
  frames: [Int],
  starts: [Size],
  lists: Behind,
  marks: [Footed],
  cells: Cells,
) {
  require lists.is_right_for(marks, cells, marks.size), @is_at(frames, starts, lists)
  require @is_safe(marks, cells), frames.size > 0, lists.ids.get(frames[frames.size - 1]) == 0
  claim @painting().order == @order + [Int(lists.ids[frames[frames.size - 1] + 1])]
  claim @painting().is_at(frames[..frames.size - 1], starts, lists)
  claim @painting().is_safe(marks, cells)

  id = @path[@path.size - 1]
  prove every at in lists.starts[id]..lists.ends[id] { @positions[lists.ids[at]] != -1 }
}

proof fn Walk.ends(self, starts: [Size], lists: Behind, marks: [Footed], cells: Cells) {
  require @is_at([], starts, lists), @is_safe(marks, cells), every start in starts { start == 0 }
  claim every mark in marks { @painted(marks).has(mark) }
  claim if is_back_first(marks) { keeps_order(@painted(marks)) }

  painted = @painted(marks)
  prove every i, mark in marks { painted[@positions[i + 1]] == mark }
  prove every j in 0..painted.size, i in 0..j {
    if is_back_first(marks) and painted[i].meets(painted[j]) { @order[i] < @order[j] }
  } by {
    cells.shared_pixel_has_shared_cell(painted[i], painted[j])
  }
}

// Whether a list has just the marks from one place on, back first.
spec fn has_back_of(marks: [Footed], batches: [List<Footed>], number: Int, index: Int) -> Bool {
  (every b, batch in batches {
    every i, mark in batch {
      if b > number or (b == number and i >= index) { marks.has(mark) }
    }
  })
    and (every mark in marks { is_among(mark, batches) })
    and if are_in_place(batches) {
      is_back_first(marks)
        and (every mark in marks { mark.place.batch >= number })
        and every b, batch in batches {
          every i, front in batch {
            if b == number and i < index {
              every mark in marks { mark.place.depth() > front.place.depth() }
            }
          }
        }
    }
}

spec fn ArrangedPart.is_made_from(self, batches: [List<Footed>]) -> Bool {
  are_snapped(@marks, @sources)
    and (every batch in batches, mark in batch { @sources.has(mark) })
    and (every mark in @sources { is_among(mark, batches) })
    and if are_in_place(batches) { keeps_order(@sources) }
}

proof fn parts_make_whole(
  whole: Arranged,
  made: [ArrangedPart],
  split: [turns.Part],
  batches: [List<Footed>],
) {
  require made.size == split.size, whole.parts.size == split.size, whole.sources.size == split.size
  require every p, part in made {
    part.is_made_from(split[p].batches)
      and whole.parts[p] == part.marks
      and whole.sources[p] == part.sources
  }

  require turns.has_same_marks(split, batches)
  claim whole.has_just(batches)
  claim if turns.keep_order(split) { whole.keeps_order() }
}

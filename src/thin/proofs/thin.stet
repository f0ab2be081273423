// Why each pixel keeps its color, and no mark that's dropped is lone.
part of thin

spec fn is_flagged(flags: [List<Bool>], place: Place) -> Bool {
  place.batch < flags.size and flags[place.batch].get(place.index) == true
}

spec fn has_kept_before(places: [Place], fates: [List<Fate>], depth: Int) -> Bool {
  are_front_first(places) and every place: Place {
    places.has(place) == (place.depth() < depth and is_kept(fates, place))
  }
}

// Whether no place is listed twice, and those that share a pixel are front first.
spec fn are_scheduled(places: [Place], batches: [Batch], grid: Grid) -> Bool {
  every q in 0..places.size, p in 0..q {
    places[p] != places[q] and every column: Int, row: Int {
      if grid.has(column, row)
          and rules.covers(batches, places[p], grid, column, row)
          and rules.covers(batches, places[q], grid, column, row) {
        places[p].depth() < places[q].depth()
      }
    }
  }
}

spec fn are_snapped_at(marks: [Snapped], places: [Place], batches: [Batch], grid: Grid) -> Bool {
  marks.size == places.size
    and (every id, place in places {
      place.is_in(batches) and marks[id].color == stored_at(batches, place).mark().color
    })
    and every id in 0..places.size, column: Int, row: Int {
      shapes.paints_at(marks, id, column, row)
        == rules.covers(batches, places[id], grid, column, row)
    }
}

// Whether the only change is that the redundant marks among the first few are dropped.
spec fn are_applied(
  before: [List<Fate>],
  after: [List<Fate>],
  places: [Place],
  verdicts: [Verdict],
  count: Int,
) -> Bool {
  verdicts.size == places.size
    and (every place: Place {
      if is_kept(after, place) { is_kept(before, place) }
    })
    and every id, place in places {
      is_kept(after, place) == (id >= count or verdicts[id] is not :redundant)
    }
}

// Whether a kept mark is the frontmost of those that cover a pixel.
spec fn is_top(
  fates: [List<Fate>],
  batches: [Batch],
  top: Place,
  grid: Grid,
  column: Int,
  row: Int,
) -> Bool {
  is_kept(fates, top) and rules.covers(batches, top, grid, column, row) and every other: Place {
    if is_kept(fates, other) and rules.covers(batches, other, grid, column, row) {
      other.depth() >= top.depth()
    }
  }
}

pub spec fn keeps_color(fates: [List<Fate>], batches: [Batch], place: Place, grid: Grid) -> Bool {
  every column: Int, row: Int {
    if rules.shows(batches, place, grid, column, row) {
      any top: Place {
        is_top(fates, batches, top, grid, column, row) and rules.have_one_color(batches, top, place)
      }
    }
  }
}

pub spec fn are_thinned(
  before: [List<Fate>],
  after: [List<Fate>],
  lone: [Place],
  batches: [Batch],
  grid: Grid,
) -> Bool {
  every place: Place {
    if is_kept(before, place) and not is_kept(after, place) {
      not lone.has(place) and keeps_color(after, batches, place, grid)
    }
  }
}

proof fn verdicts_are_right(
  before: [List<Fate>],
  after: [List<Fate>],
  lone: [Place],
  places: [Place],
  marks: [Snapped],
  verdicts: [Verdict],
  batches: [Batch],
  grid: Grid,
) {
  require are_scheduled(places, batches, grid), are_snapped_at(marks, places, batches, grid)
  require every place: Place { places.has(place) == is_kept(before, place) }
  require are_applied(before, after, places, verdicts, places.size)
  require every id, place in places {
    if verdicts[id] is :redundant {
      not lone.has(place) and not redundant.is_needed(marks, verdicts, id, grid)
    }
  }

  claim are_thinned(before, after, lone, batches, grid)

  prove every id, place in places {
    if verdicts[id] is :redundant { keeps_color(after, batches, place, grid) }
  } by {
    prove every column: Int, row: Int {
      if rules.shows(batches, place, grid, column, row) {
        any top: Place {
          is_top(after, batches, top, grid, column, row)
            and rules.have_one_color(batches, top, place)
        }
      }
    } by {
      prove shapes.is_front(marks, id, column, row)
      prove redundant.is_on_own_color(marks, verdicts, id, column, row)
      prove every under in id + 1..marks.size {
        if redundant.is_kept_at(marks, verdicts, under, column, row)
            and every between in id + 1..under {
              not redundant.is_kept_at(marks, verdicts, between, column, row)
            } {
          is_top(after, batches, places[under], grid, column, row)
        }
      } by {
        prove every other in 0..places.size {
          if is_kept(after, places[other])
              and rules.covers(batches, places[other], grid, column, row) {
            places[other].depth() >= places[under].depth()
          }
        }
      }
    }
  }
}

// Whether each kept mark that could hide alone is either among the lone, or overlaps another.
pub spec fn has_answers(lone: [Place], fates: [List<Fate>], batches: [Batch], grid: Grid) -> Bool {
  fit(fates, batches) and every place: Place {
    if place.is_in(batches)
        and is_kept(fates, place)
        and grid.can_hide_alone(stored_at(batches, place)) {
      lone.has(place) or rules.overlaps_another(batches, place)
    }
  }
}

// A speck has been searched for. Any other mark shares the pixel at its center with a second.
pub proof fn redundant_overlap(
  first: [List<Fate>],
  before: [List<Fate>],
  after: [List<Fate>],
  lone: [Place],
  batches: [Batch],
  grid: Grid,
) {
  require first.size == batches.size, cull.are_revised(first, before, lone)
  require has_answers(lone, first, batches, grid), are_thinned(before, after, lone, batches, grid)

  claim every place: Place {
    if is_kept(before, place) and not is_kept(after, place) {
      rules.overlaps_another(batches, place)
    }
  } by {
    mark = stored_at(batches, place)
    if not grid.can_hide_alone(mark) {
      rules.center_is_only_shared_by_overlap(batches, place, grid)
    }
  }
}

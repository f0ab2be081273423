// Why the marks that are left give each pixel the color that it had.
part of thin

spec fn is_flagged(flags: [List<Bool>], place: Place) -> Bool {
  place.batch < flags.size and flags[place.batch].get(place.index) == true
}

spec fn has_kept_before(places: [Place], judged: [Judged], depth: Int) -> Bool {
  are_front_first(places) and every place: Place {
    places.has(place) == (place.depth() < depth and is_kept(judged, place))
  }
}

// Whether no place is listed twice, and those that share a pixel are front first.
spec fn are_scheduled(places: [Place], batches: [Batch], grid: Grid) -> Bool {
  every q in 0..places.size, p in 0..q {
    places[p] != places[q] and every column: Int, row: Int {
      if grid.has(column, row)
          and rules.covers(batches, places[p], grid, column, row)
          and rules.covers(batches, places[q], grid, column, row) {
        places[p].depth() < places[q].depth()
      }
    }
  }
}

spec fn are_snapped_at(marks: [Snapped], places: [Place], batches: [Batch], grid: Grid) -> Bool {
  marks.size == places.size
    and (every id, place in places {
      place.is_in(batches) and marks[id].color == stored_at(batches, place).mark().color
    })
    and every id in 0..places.size, column: Int, row: Int {
      shapes.paints_at(marks, id, column, row)
        == rules.covers(batches, places[id], grid, column, row)
    }
}

// Whether the only change is that the redundant marks among the first few are dropped.
spec fn are_applied(
  before: [Judged],
  after: [Judged],
  places: [Place],
  verdicts: [Verdict],
  count: Int,
) -> Bool {
  verdicts.size == places.size
    and (every place: Place {
      if is_kept(after, place) { is_kept(before, place) }
    })
    and every id, place in places {
      is_kept(after, place) == (id >= count or verdicts[id] is not :redundant)
    }
}

// Whether a kept mark is the frontmost of those that cover a pixel.
spec fn is_top(
  judged: [Judged],
  batches: [Batch],
  top: Place,
  grid: Grid,
  column: Int,
  row: Int,
) -> Bool {
  is_kept(judged, top) and rules.covers(batches, top, grid, column, row) and every other: Place {
    if is_kept(judged, other) and rules.covers(batches, other, grid, column, row) {
      other.depth() >= top.depth()
    }
  }
}

pub spec fn keeps_color(judged: [Judged], batches: [Batch], place: Place, grid: Grid) -> Bool {
  every column: Int, row: Int {
    if rules.shows(batches, place, grid, column, row) {
      any top: Place {
        is_top(judged, batches, top, grid, column, row)
          and rules.have_one_color(batches, top, place)
      }
    }
  }
}

pub spec fn are_thinned(
  before: [Judged],
  after: [Judged],
  lone: [Place],
  batches: [Batch],
  grid: Grid,
) -> Bool {
  every place: Place {
    if is_kept(before, place) and not is_kept(after, place) {
      not lone.has(place) and keeps_color(after, batches, place, grid)
    }
  }
}

proof fn verdicts_are_right(
  before: [Judged],
  after: [Judged],
  lone: [Place],
  places: [Place],
  marks: [Snapped],
  verdicts: [Verdict],
  batches: [Batch],
  grid: Grid,
) {
  require are_scheduled(places, batches, grid), are_snapped_at(marks, places, batches, grid)
  require every place: Place { places.has(place) == is_kept(before, place) }
  require are_applied(before, after, places, verdicts, places.size)
  require every id, place in places {
    if verdicts[id] is :redundant {
      not lone.has(place) and not redundant.is_needed(marks, verdicts, id, grid)
    }
  }

  claim are_thinned(before, after, lone, batches, grid)

  prove every id, place in places {
    if verdicts[id] is :redundant { keeps_color(after, batches, place, grid) }
  } by {
    prove every column: Int, row: Int {
      if rules.shows(batches, place, grid, column, row) {
        any top: Place {
          is_top(after, batches, top, grid, column, row)
            and rules.have_one_color(batches, top, place)
        }
      }
    } by {
      prove shapes.is_front(marks, id, column, row)
      prove redundant.is_on_own_color(marks, verdicts, id, column, row)
      prove every under in id + 1..marks.size {
        if redundant.is_kept_at(marks, verdicts, under, column, row)
            and every between in id + 1..under {
              not redundant.is_kept_at(marks, verdicts, between, column, row)
            } {
          is_top(after, batches, places[under], grid, column, row)
        }
      } by {
        prove every other in 0..places.size {
          if is_kept(after, places[other])
              and rules.covers(batches, places[other], grid, column, row) {
            places[other].depth() >= places[under].depth()
          }
        }
      }
    }
  }
}

// Why each mark that isn't kept is hidden, and overlaps another.
part of cull

// Whether each mark that's dropped was either buried, or can't be hidden alone.
spec fn are_excused(
  fates: [Fate],
  batches: [Batch],
  number: Int,
  findings: [Findings],
  grid: Grid,
) -> Bool {
  0 <= number < batches.size and fates.size == batches[number].size and every place: Place {
    if place.batch == number and place.index < fates.size and fates[place.index] is :dropped {
      not grid.can_hide_alone(mark_at(batches, place)) or findings.any(found => found.buries(place))
    }
  }
}

spec fn keep_showing(fates: [Fate], number: Int, findings: [Findings]) -> Bool {
  every found in findings, place: Place {
    if place.batch == number and found.shows(place) { fates.get(place.index) == Fate.kept }
  }
}

spec fn Judged.is_for(
  self,
  batches: [Batch],
  number: Int,
  findings: [Findings],
  grid: Grid,
) -> Bool {
  are_excused(@fates, batches, number, findings, grid)
    and keep_showing(@fates, number, findings)
    and isolated.are_rising(@doubtful)
    and every index, fate in @fates {
      if fate is :undecided {
        any listed in @doubtful { listed == index }
      }
    }
}

// Whether the only change is that some lone marks are now kept.
spec fn are_revised(before: [Judged], after: [Judged], lone: [Place]) -> Bool {
  after.size == before.size
    and (every b, judged in after {
      judged.fates.size == before[b].fates.size
        and every i, fate in judged.fates { fate is :kept or fate == before[b].fates[i] }
    })
    and (every place: Place {
      if is_kept(after, place) { is_kept(before, place) or lone.has(place) }
    })
    and every place in lone { is_kept(after, place) }
}

pub spec fn is_kept(judged: [Judged], place: Place) -> Bool {
  place.batch < judged.size and judged[place.batch].fates.get(place.index) == Fate.kept
}

spec fn is_kept_from(kept: [Footed], marks: Batch, number: Int, fates: [Fate], grid: Grid) -> Bool {
  marks.size <= 1 << 16
    and is_front_first(kept)
    and (every mark in kept {
      mark.place.batch == number
        and mark.place.index < marks.size
        and fates.get(mark.place.index) == Fate.kept
        and mark.stands_for(marks[mark.place.index].mark(), grid)
    })
    and every index, fate in fates {
      if fate is :kept {
        any mark in kept { mark.place.index == index }
      }
    }
}

proof fn fates_are_right(
  before: [Judged],
  after: [Judged],
  lone: [Place],
  batches: [Batch],
  findings: [Findings],
  grid: Grid,
) {
  require preview.are_right(findings, batches, grid)
  require before.size == batches.size, are_revised(before, after, lone)
  require every number, judged in before { judged.is_for(batches, number, findings, grid) }
  require every place: Place {
    if place.batch < before.size and before[place.batch].doubtful.has(place.index) {
      lone.has(place) or rules.overlaps_another(batches, place)
    }
  }

  claim every place: Place {
    if place.is_in(batches) and not is_kept(after, place) { may_be_dropped(batches, place, grid) }
  } by {
    if rules.is_hidden(batches, place, grid) and not grid.can_hide_alone(mark_at(batches, place)) {
      rules.hidden_mark_overlaps(batches, place, grid)
    }
  }
}

spec fn Judged.doubts_all(self, marks: Batch, grid: Grid) -> Bool {
  @fates.size == marks.size and every index, fate in @fates {
    if fate is :kept and grid.can_hide_alone(marks[index]) {
      any listed in @doubtful { listed == index }
    }
  }
}

pub spec fn fit(judged: [Judged], batches: [Batch]) -> Bool {
  judged.size == batches.size and every b, batch in batches { judged[b].fates.size == batch.size }
}

// A speck has been searched for. Any other mark shares the pixel at its center with a second.
proof fn redundant_overlap(
  first: [Judged],
  before: [Judged],
  after: [Judged],
  lone: [Place],
  batches: [Batch],
  grid: Grid,
) {
  require first.size == batches.size, are_revised(first, before, lone)
  require every number, judged in first { judged.doubts_all(batches[number], grid) }
  require thin.are_thinned(before, after, lone, batches, grid)
  require every place: Place {
    if place.batch < first.size and first[place.batch].doubtful.has(place.index) {
      lone.has(place) or rules.overlaps_another(batches, place)
    }
  }

  claim every place: Place {
    if is_kept(before, place) and not is_kept(after, place) {
      rules.overlaps_another(batches, place)
    }
  } by {
    mark = stored_at(batches, place)
    if not grid.can_hide_alone(mark) {
      rules.center_is_only_shared_by_overlap(batches, place, grid)
    }
  }
}

proof fn nothing_is_lost(
  kept: [List<Footed>],
  before: [Judged],
  after: [Judged],
  batches: [Batch],
  grid: Grid,
  drops_redundant: Bool,
) {
  require fit(after, batches), kept.size == batches.size
  require every b, marks in kept { is_kept_from(marks, batches[b], b, after[b].fates, grid) }
  require every place: Place {
    if place.is_in(batches) and not is_kept(before, place) { may_be_dropped(batches, place, grid) }
  }

  require every place: Place {
    if is_kept(before, place) and not is_kept(after, place) {
      drops_redundant
        and rules.overlaps_another(batches, place)
        and thin.keeps_color(after, batches, place, grid)
    }
  }

  claim lose_nothing(kept, batches, grid, drops_redundant)

  prove every place: Place { has_place(kept, place) == is_kept(after, place) }
  prove every place: Place {
    if thin.keeps_color(after, batches, place, grid) { is_repainted(kept, batches, place, grid) }
  }
}

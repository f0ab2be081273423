// Why each mark that isn't kept is hidden, and overlaps another.
part of cull

// Whether each mark that's dropped was either buried, or can't be hidden alone.
spec fn are_excused(
  fates: [Fate],
  batches: [Batch],
  number: Int,
  findings: [Findings],
  grid: Grid,
) -> Bool {
  0 <= number < batches.size and fates.size == batches[number].size and every place: Place {
    if place.batch == number and place.index < fates.size and fates[place.index] is :dropped {
      not grid.can_hide_alone(mark_at(batches, place)) or findings.any(found => found.buries(place))
    }
  }
}

spec fn keep_showing(fates: [Fate], number: Int, findings: [Findings]) -> Bool {
  every found in findings, place: Place {
    if place.batch == number and found.shows(place) { fates.get(place.index) == Fate.kept }
  }
}

pub spec fn are_judged(
  fates: [Fate],
  batches: [Batch],
  number: Int,
  findings: [Findings],
  grid: Grid,
) -> Bool {
  are_excused(fates, batches, number, findings, grid) and keep_showing(fates, number, findings)
}

// Whether each undecided mark is either among the lone, or overlaps another.
pub spec fn has_answers(lone: [Place], fates: [List<Fate>], batches: [Batch]) -> Bool {
  every place: Place {
    if place.batch < fates.size and fates[place.batch].get(place.index) == Fate.undecided {
      lone.has(place) or rules.overlaps_another(batches, place)
    }
  }
}

// Whether the only change is that some lone marks are now kept.
pub spec fn are_revised(before: [List<Fate>], after: [List<Fate>], lone: [Place]) -> Bool {
  after.size == before.size
    and (every b, fates in after {
      fates.size == before[b].size
        and every i, fate in fates { fate is :kept or fate == before[b][i] }
    })
    and (every place: Place {
      if is_kept(after, place) { is_kept(before, place) or lone.has(place) }
    })
    and every place in lone { is_kept(after, place) }
}

pub proof fn fates_are_right(
  before: [List<Fate>],
  after: [List<Fate>],
  lone: [Place],
  batches: [Batch],
  findings: [Findings],
  grid: Grid,
) {
  require preview.are_right(findings, batches, grid)
  require before.size == batches.size, are_revised(before, after, lone)
  require every number, fates in before { are_judged(fates, batches, number, findings, grid) }
  require has_answers(lone, before, batches)

  claim every place: Place {
    if place.is_in(batches) and not is_kept(after, place) { may_be_dropped(batches, place, grid) }
  } by {
    if rules.is_hidden(batches, place, grid) and not grid.can_hide_alone(mark_at(batches, place)) {
      rules.hidden_mark_overlaps(batches, place, grid)
    }
  }
}

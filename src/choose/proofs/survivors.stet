// Puts the claims of culling and thinning together.
part of survivors

// Whether a list has, in rising order, each of a batch's marks that either stage doubts.
spec fn has_doubtful(
  doubtful: [u16],
  marks: Batch,
  fates: [Fate],
  grid: Grid,
  drops_redundant: Bool,
) -> Bool {
  fates.size == marks.size
    and lone.are_rising(doubtful)
    and (every listed in doubtful { listed < marks.size })
    and every index in 0..marks.size {
      if fates[index] is :undecided
          or (drops_redundant and fates[index] is :kept and grid.can_hide_alone(marks[index])) {
        any listed in doubtful { listed == index }
      }
    }
}

spec fn is_kept_from(kept: [Footed], marks: Batch, number: Int, fates: [Fate], grid: Grid) -> Bool {
  marks.size <= 1 << 16
    and is_front_first(kept)
    and (every mark in kept {
      mark.place.batch == number
        and mark.place.index < marks.size
        and fates.get(mark.place.index) == Fate.kept
        and mark.stands_for(marks[mark.place.index].mark(), grid)
    })
    and every index, fate in fates {
      if fate is :kept {
        any mark in kept { mark.place.index == index }
      }
    }
}

proof fn nothing_is_lost(
  kept: [List<Footed>],
  before: [List<Fate>],
  after: [List<Fate>],
  batches: [Batch],
  grid: Grid,
  drops_redundant: Bool,
) {
  require fit(after, batches), kept.size == batches.size
  require every b, marks in kept { is_kept_from(marks, batches[b], b, after[b], grid) }
  require every place: Place {
    if place.is_in(batches) and not is_kept(before, place) { may_be_dropped(batches, place, grid) }
  }

  require every place: Place {
    if is_kept(before, place) and not is_kept(after, place) {
      drops_redundant
        and rules.overlaps_another(batches, place)
        and thin.keeps_color(after, batches, place, grid)
    }
  }

  claim lose_nothing(kept, batches, grid, drops_redundant)

  prove every place: Place { has_place(kept, place) == is_kept(after, place) }
  prove every place: Place {
    if thin.keeps_color(after, batches, place, grid) { is_repainted(kept, batches, place, grid) }
  }
}

// Decides which marks survive. cull.stet drops the hidden ones, and then, with --drop-redundant,
// thin/thin.stet drops the redundant ones. Neither drops a mark that's lone, which means that it
// overlaps no other.

part proofs/survivors

import parallel
import ../marks/batch { Batch, Place, stored_at }
import ../marks/figure { Mark }
import ../marks/grid { Grid }
import ../marks/raster { Area }
import ../marks/rules
import ../paint/preview { Findings }
import ../reorder/footprint { Footed, are_in_place, is_front_first }
import ../thin/thin { Thinning }
import ./cull { Fate, fit, is_kept, may_be_dropped }
import ./lone

pub data Survivors {
  // These are still from front to back.
  batches: List<List<Footed>>,

  // Those of them that are hidden, and were kept only because they're lone.
  hidden: List<Mark>,

  thinning: Thinning?,
}

// Whether any mark that was kept only because it's lone may reach an area.
pub fn Survivors.rely_on_lone_mark_in(self, area: Area, grid: Grid) -> Bool {
  any_reaches(@hidden, area, grid)
    or (@thinning is some(thinning) and any_reaches(thinning.spared, area, grid))
}

fn any_reaches(marks: [Mark], area: Area, grid: Grid) -> Bool {
  marks.any(mark => area.meets(grid.reach_of(mark)))
}

pub spec fn has_place(kept: [List<Footed>], place: Place) -> Bool {
  place.batch < kept.size and any mark in kept[place.batch] { mark.place == place }
}

pub spec fn is_from(mark: Footed, batches: [Batch], grid: Grid) -> Bool {
  mark.place.is_in(batches) and mark.stands_for(stored_at(batches, mark.place).mark(), grid)
}

// Whether a kept mark is the frontmost of those that cover a pixel.
pub spec fn is_top_at(
  kept: [List<Footed>],
  batches: [Batch],
  top: Place,
  grid: Grid,
  column: Int,
  row: Int,
) -> Bool {
  has_place(kept, top) and rules.covers(batches, top, grid, column, row) and every other: Place {
    if has_place(kept, other) and rules.covers(batches, other, grid, column, row) {
      other.depth() >= top.depth()
    }
  }
}

// Whether the kept marks give a mark's color to each pixel where it's in front.
pub spec fn is_repainted(kept: [List<Footed>], batches: [Batch], place: Place, grid: Grid) -> Bool {
  every column: Int, row: Int {
    if rules.shows(batches, place, grid, column, row) {
      any top: Place {
        is_top_at(kept, batches, top, grid, column, row)
          and rules.have_one_color(batches, top, place)
      }
    }
  }
}

// Whether each mark is kept, or was one that the rules allow to be dropped.
pub spec fn lose_nothing(
  kept: [List<Footed>],
  batches: [Batch],
  grid: Grid,
  drops_redundant: Bool,
) -> Bool {
  every place: Place {
    if place.is_in(batches) {
      has_place(kept, place)
        or may_be_dropped(batches, place, grid)
        or (drops_redundant
          and rules.overlaps_another(batches, place)
          and is_repainted(kept, batches, place, grid))
    }
  }
}

pub fn choose(
  take batches: List<Batch>,
  findings: [Findings],
  grid: Grid,
  drops_redundant: Bool,
) -> Survivors {
  proved require grid.is_page() and preview.are_right(findings, batches, grid)
  claim are_in_place(result.batches)
  claim every kept in result.batches, mark in kept { is_from(mark, batches, grid) }
  claim lose_nothing(result.batches, batches, grid, drops_redundant)

  // So a Place can name each mark.
  claim batches.size <= 1 << 32 and every batch in batches { batch.size <= 1 << 16 }

  spec given = batches
  var fates =
    parallel.filled_by(batches.size, number => cull.judge(batches, number, findings, grid))
  spec judged = fates
  lone = find_lone(batches, fates, grid, drops_redundant)
  hidden = cull.keep_lone(batches, lone, edit fates)
  proof cull.fates_are_right(judged, fates, lone, batches, findings, grid)

  spec culled = fates
  thinning = if drops_redundant {
    thin.drop_redundant(batches, lone, grid, edit fates)
  } else {
    none
  }

  proof if drops_redundant {
    thin.redundant_overlap(judged, culled, fates, lone, batches, grid)
  }

  // Each batch is freed as it's replaced.
  var kept = List.filled(batches.size, List<Footed>())
  parallel.each_index(batches.size, number => {
    kept[number] = keep(replace(edit batches[number], []), u32(number), fates[number], grid)
  })

  proof nothing_is_lost(kept, culled, fates, given, grid, drops_redundant)
  Survivors { batches: kept, hidden, thinning }
}

// Returns the lone marks among those that either stage has to know about. The stages share one
// search, since it has to sort all the marks that are near them.
fn find_lone(
  batches: [Batch],
  fates: [List<Fate>],
  grid: Grid,
  drops_redundant: Bool,
) -> List<Place> {
  proved require grid.is_page() and fit(fates, batches)
  claim cull.has_answers(result, fates, batches)
  claim if drops_redundant { thin.has_answers(result, fates, batches, grid) }

  doubtful = parallel.filled_by(
    batches.size,
    number => doubtful_in(batches[number], fates[number], grid, drops_redundant),
  )
  lone.find_among(batches, doubtful.map(indexes => indexes[..]))
}

simd fn doubtful_in(marks: Batch, fates: [Fate], grid: Grid, drops_redundant: Bool) -> List<u16> {
  proved require grid.is_page() and fates.size == marks.size
  claim has_doubtful(result, marks, fates, grid, drops_redundant)

  limits = grid.limits()
  var doubtful = List<u16>()
  for index, fate in fates {
    if cull.doubts(fate) or (drops_redundant and thin.doubts(fate, marks[index], limits)) {
      doubtful.push(u16(index))
    }
  }

  doubtful
}

simd fn keep(marks: Batch, number: u32, fates: [Fate], grid: Grid) -> List<Footed> {
  proved require fates.size == marks.size
  claim is_kept_from(result, marks, number, fates, grid)

  var indexes = List.filled(fates.size, u16(0)), count = 0
  for index, fate in fates {
    invariant indexes.size == fates.size and 0 <= count <= index and index <= 1 << 16
    invariant lone.are_rising(indexes[..count]) and every at in 0..count { indexes[at] < index }
    invariant every at in 0..count { fates[indexes[at]] is :kept }
    invariant every done in 0..index {
      if fates[done] is :kept {
        any at in 0..count { indexes[at] == done }
      }
    }

    indexes[count] = u16(index)
    count += Int(fate is :kept)
  }

  indexes[..count].map(index => Footed.of(marks[index].mark(), grid, Place {
    batch: number,
    index,
  }))
}

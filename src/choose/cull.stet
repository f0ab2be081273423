// Drops the hidden marks. A mark is dropped just when it shows in no pixel of the snapped figure,
// and it overlaps another mark as they were drawn.
//
// The second test isn't implied by the first. Two specks that don't touch can snap to one pixel,
// an enlarged mark can bury one that it didn't touch, and a mark that's off the page shows nowhere.

part proofs/cull

import ../marks/batch { Batch, Place, mark_at }
import ../marks/figure { Mark }
import ../marks/grid { Grid }
import ../marks/rules
import ../paint/preview { Findings, is_skipped }

// An undecided mark is hidden, and isn't kept unless it turns out to be lone.
pub type Fate = undecided | kept | dropped

// Whether there's a list of fates for each batch, with one for each mark.
pub spec fn fit(fates: [List<Fate>], batches: [Batch]) -> Bool {
  fates.size == batches.size and every b, batch in batches { fates[b].size == batch.size }
}

pub spec fn is_kept(fates: [List<Fate>], place: Place) -> Bool {
  place.batch < fates.size and fates[place.batch].get(place.index) == Fate.kept
}

// Whether a mark is one that the rules allow to be dropped. Skipped marks are known to be hidden.
pub spec fn may_be_dropped(batches: [Batch], place: Place, grid: Grid) -> Bool {
  if rules.is_hidden(batches, place, grid) {
    rules.overlaps_another(batches, place)
  } else {
    is_skipped(batches, place)
  }
}

// Returns the fates of a batch's marks, as far as painting them has decided.
pub simd fn judge(batches: [Batch], number: Int, findings: [Findings], grid: Grid) -> List<Fate> {
  proved require grid.is_page()
  claim are_judged(result, batches, number, findings, grid)

  limits = grid.limits()
  var fates =
    batches[number].map(mark => if limits.can_hide_alone(mark) { Fate.undecided } else { :dropped })

  // A mark that's buried in one tile may show in the next.
  for found in findings { set_fates(edit fates, found.buried[number], :dropped) }

  for done, found in findings {
    invariant are_excused(fates, batches, number, findings, grid)
    invariant keep_showing(fates, number, findings[..done])

    set_fates(edit fates, found.showing[number], :kept)
  }

  fates
}

inline fn set_fates(edit fates: [Fate], indexes: [u16], fate: Fate) {
  claim fates.size == (old fates).size
  claim every index in indexes { index < fates.size and fates[index] == fate }
  claim every index in 0..fates.size {
    fates[index] == (old fates)[index] or any listed in indexes { listed == index }
  }

  for index in indexes { fates[index] = fate }
}

// Whether culling has to know if a mark is lone.
pub inline fn doubts(fate: Fate) -> Bool { fate is :undecided }

// Keeps the marks that were found to be lone, and returns those of them that are hidden.
pub fn keep_lone(batches: [Batch], lone: [Place], edit fates: [List<Fate>]) -> List<Mark> {
  claim are_revised(old fates, fates, lone)

  hidden = lone
    .filter(place => fates[place.batch][place.index] is :undecided)
    .map(place => mark_at(batches, place).mark())
  for place in lone { fates[place.batch][place.index] = :kept }
  hidden
}

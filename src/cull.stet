// Decides which marks survive. A mark is dropped just when it shows in no pixel of the snapped
// figure, and it overlaps another mark as they were drawn.
//
// The second test isn't implied by the first. Two specks that don't touch can snap to one pixel,
// an enlarged mark can bury one that it didn't touch, and a mark that's off the page shows nowhere.
//
// If it's asked to, it then drops the redundant marks from those that are left.

part proofs/cull

import parallel
import ./batch { Batch, Place, mark_at, stored_at }
import ./figure { Mark }
import ./footprint { Footed, are_in_place, is_front_first }
import ./grid { Grid }
import ./isolated
import ./preview { Findings, is_skipped }
import ./rules
import ./thin { Thinning }

pub data Survivors {
  // These are still from front to back.
  batches: List<List<Footed>>,

  // Those of them that are hidden, and were kept only because they overlap no other mark.
  lone_marks: List<Mark>,

  thinning: Thinning?,
}

pub spec fn has_place(kept: [List<Footed>], place: Place) -> Bool {
  place.batch < kept.size and any mark in kept[place.batch] { mark.place == place }
}

pub spec fn is_from(mark: Footed, batches: [Batch], grid: Grid) -> Bool {
  mark.place.is_in(batches) and mark.stands_for(stored_at(batches, mark.place).mark(), grid)
}

// Whether a mark is one that the rules allow to be dropped. Skipped marks are known to be hidden.
pub spec fn may_be_dropped(batches: [Batch], place: Place, grid: Grid) -> Bool {
  if rules.is_hidden(batches, place, grid) {
    rules.overlaps_another(batches, place)
  } else {
    is_skipped(batches, place)
  }
}

// Whether a kept mark is the frontmost of those that cover a pixel.
pub spec fn is_top_at(
  kept: [List<Footed>],
  batches: [Batch],
  top: Place,
  grid: Grid,
  column: Int,
  row: Int,
) -> Bool {
  has_place(kept, top) and rules.covers(batches, top, grid, column, row) and every other: Place {
    if has_place(kept, other) and rules.covers(batches, other, grid, column, row) {
      other.depth() >= top.depth()
    }
  }
}

// Whether the kept marks give a mark's color to each pixel where it's in front.
pub spec fn is_repainted(kept: [List<Footed>], batches: [Batch], place: Place, grid: Grid) -> Bool {
  every column: Int, row: Int {
    if rules.shows(batches, place, grid, column, row) {
      any top: Place {
        is_top_at(kept, batches, top, grid, column, row)
          and rules.have_one_color(batches, top, place)
      }
    }
  }
}

// Whether each mark is kept, or was one that the rules allow to be dropped.
pub spec fn lose_nothing(
  kept: [List<Footed>],
  batches: [Batch],
  grid: Grid,
  drops_redundant: Bool,
) -> Bool {
  every place: Place {
    if place.is_in(batches) {
      has_place(kept, place)
        or may_be_dropped(batches, place, grid)
        or (drops_redundant
          and rules.overlaps_another(batches, place)
          and is_repainted(kept, batches, place, grid))
    }
  }
}

pub type Fate = undecided | kept | dropped

// The doubtful marks are those whose fate may depend on whether they overlap another.
pub data Judged { fates: List<Fate>, doubtful: List<u16> }

pub fn survivors(
  take batches: List<Batch>,
  findings: [Findings],
  grid: Grid,
  drops_redundant: Bool = false,
) -> Survivors {
  proved require grid.is_page() and preview.are_right(findings, batches, grid)
  claim are_in_place(result.batches)
  claim every kept in result.batches, mark in kept { is_from(mark, batches, grid) }
  claim lose_nothing(result.batches, batches, grid, drops_redundant)

  // So a Place can name each mark.
  claim batches.size <= 1 << 32 and every batch in batches { batch.size <= 1 << 16 }

  spec given = batches
  var judged = parallel.filled_by(
    batches.size,
    number => judge(batches, number, findings, grid, drops_redundant),
  )
  lone = isolated.find_among(batches, judged.map(each_one => each_one.doubtful[..]))
  lone_marks = lone
    .filter(place => judged[place.batch].fates[place.index] is :undecided)
    .map(place => mark_at(batches, place).mark())
  spec first = judged
  for place in lone { judged[place.batch].fates[place.index] = :kept }

  proof fates_are_right(first, judged, lone, batches, findings, grid)
  spec unthinned = judged
  thinning = if drops_redundant {
    thin.drop_redundant(batches, lone, grid, edit judged)
  } else {
    none
  }

  proof if drops_redundant {
    redundant_overlap(first, unthinned, judged, lone, batches, grid)
  }

  // Each batch is freed as it's replaced.
  var kept = List.filled(batches.size, List<Footed>())
  parallel.each_index(batches.size, number => {
    kept[number] = keep(replace(edit batches[number], []), u32(number), judged[number].fates, grid)
  })

  proof nothing_is_lost(kept, unthinned, judged, given, grid, drops_redundant)
  Survivors { batches: kept, lone_marks, thinning }
}

simd fn judge(
  batches: [Batch],
  number: Int,
  findings: [Findings],
  grid: Grid,
  drops_redundant: Bool,
) -> Judged {
  proved require grid.is_page()
  claim result.is_for(batches, number, findings, grid)
  claim if drops_redundant { result.doubts_all(batches[number], grid) }

  limits = grid.limits()
  var fates =
    batches[number].map(mark => if limits.can_hide_alone(mark) { Fate.undecided } else { :dropped })

  // A mark that's buried in one tile may show in the next.
  for found in findings { set_fates(edit fates, found.buried[number], :dropped) }

  for done, found in findings {
    invariant are_excused(fates, batches, number, findings, grid)
    invariant keep_showing(fates, number, findings[..done])

    set_fates(edit fates, found.showing[number], :kept)
  }

  var doubtful = List<u16>()
  for index, fate in fates {
    invariant isolated.are_rising(doubtful) and every listed in doubtful { listed < index }
    invariant every done in 0..index {
      if fates[done] is :undecided
          or (drops_redundant
            and fates[done] is :kept
            and grid.can_hide_alone(batches[number][done])) {
        any listed in doubtful { listed == done }
      }
    }

    if fate is :undecided
        or (drops_redundant and fate is :kept and limits.can_hide_alone(batches[number][index])) {
      doubtful.push(u16(index))
    }
  }

  Judged { fates, doubtful }
}

inline fn set_fates(edit fates: [Fate], indexes: [u16], fate: Fate) {
  claim fates.size == (old fates).size
  claim every index in indexes { index < fates.size and fates[index] == fate }
  claim every index in 0..fates.size {
    fates[index] == (old fates)[index] or any listed in indexes { listed == index }
  }

  for index in indexes { fates[index] = fate }
}

simd fn keep(marks: Batch, number: u32, fates: [Fate], grid: Grid) -> List<Footed> {
  proved require fates.size == marks.size
  claim is_kept_from(result, marks, number, fates, grid)

  var indexes = List.filled(fates.size, u16(0)), count = 0
  for index, fate in fates {
    invariant indexes.size == fates.size and 0 <= count <= index and index <= 1 << 16
    invariant isolated.are_rising(indexes[..count]) and every at in 0..count { indexes[at] < index }
    invariant every at in 0..count { fates[indexes[at]] is :kept }
    invariant every done in 0..index {
      if fates[done] is :kept {
        any at in 0..count { indexes[at] == done }
      }
    }

    indexes[count] = u16(index)
    count += Int(fate is :kept)
  }

  indexes[..count].map(index => Footed.of(marks[index].mark(), grid, Place {
    batch: number,
    index,
  }))
}

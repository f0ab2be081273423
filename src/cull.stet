// Decides which marks survive. A mark is dropped just when it shows in no pixel of the snapped
// figure, and it overlaps another mark as they were drawn.
//
// The second test isn't implied by the first. Two specks that don't touch can snap to one pixel,
// and a mark that's off the page shows nowhere.

part proofs/cull

import parallel
import ./batch { Batch, Place, mark_at, stored_at }
import ./figure { Mark }
import ./footprint { Footed, are_in_place, is_front_first }
import ./grid { Grid }
import ./isolated
import ./preview { Findings, is_skipped }
import ./rules

pub data Survivors {
  // These are still from front to back.
  batches: List<List<Footed>>,

  // Those of them that are hidden, and were kept only because they overlap no other mark.
  lone_marks: List<Mark>,
}

pub spec fn has_place(kept: [List<Footed>], place: Place) -> Bool {
  place.batch < kept.size and any mark in kept[place.batch] { mark.place == place }
}

pub spec fn is_from(mark: Footed, batches: [Batch], grid: Grid) -> Bool {
  mark.place.is_in(batches) and mark.stands_for(stored_at(batches, mark.place).mark(), grid)
}

// Whether a mark is one that the rules allow to be dropped. Skipped marks are known to be hidden.
pub spec fn may_be_dropped(batches: [Batch], place: Place, grid: Grid) -> Bool {
  if rules.is_hidden(batches, place, grid) {
    rules.overlaps_another(batches, place)
  } else {
    is_skipped(batches, place)
  }
}

type Fate = undecided | kept | dropped

data Judged { fates: List<Fate>, undecided: List<u16> }

pub fn survivors(take batches: List<Batch>, findings: [Findings], grid: Grid) -> Survivors {
  proved require grid.is_page() and preview.are_right(findings, batches, grid)
  claim are_in_place(result.batches)
  claim every kept in result.batches, mark in kept { is_from(mark, batches, grid) }
  claim every place: Place {
    if place.is_in(batches) {
      has_place(result.batches, place) or may_be_dropped(batches, place, grid)
    }
  }

  // So a Place can name each mark.
  claim batches.size <= 1 << 32 and every batch in batches { batch.size <= 1 << 16 }

  spec given = batches
  var judged = parallel.filled_by(batches.size, number => judge(batches, number, findings, grid))
  lone = isolated.find_among(batches, judged.map(each_one => each_one.undecided[..]))
  lone_marks = lone.map(place => mark_at(batches, place).mark())
  spec first = judged
  for place in lone { judged[place.batch].fates[place.index] = :kept }

  proof fates_are_right(first, judged, lone, batches, findings, grid)

  // Each batch is freed as it's replaced.
  var kept = List.filled(batches.size, List<Footed>())
  parallel.each_index(batches.size, number => {
    invariant every done in 0..number {
      is_kept_from(kept[done], given[done], done, judged[done].fates, grid)
    }

    kept[number] = keep(replace(edit batches[number], []), u32(number), judged[number].fates, grid)
  })

  Survivors { batches: kept, lone_marks }
}

simd fn judge(batches: [Batch], number: Int, findings: [Findings], grid: Grid) -> Judged {
  proved require grid.is_page()
  claim result.is_for(batches, number, findings, grid)

  limits = grid.limits()
  var fates =
    batches[number].map(mark => if limits.can_hide_alone(mark) { Fate.undecided } else { :dropped })

  // A mark that's buried in one tile may show in the next.
  for found in findings { set_fates(edit fates, found.buried[number], :dropped) }

  for done, found in findings {
    invariant are_excused(fates, batches, number, findings, grid)
    invariant keep_showing(fates, number, findings[..done])

    set_fates(edit fates, found.showing[number], :kept)
  }

  var undecided = List<u16>()
  for index, fate in fates {
    invariant isolated.are_rising(undecided) and every listed in undecided { listed < index }
    invariant every done in 0..index {
      if fates[done] is :undecided {
        any listed in undecided { listed == done }
      }
    }

    if fate is :undecided { undecided.push(u16(index)) }
  }

  Judged { fates, undecided }
}

inline fn set_fates(edit fates: [Fate], indexes: [u16], fate: Fate) {
  claim fates.size == (old fates).size
  claim every index in indexes { index < fates.size and fates[index] == fate }
  claim every index in 0..fates.size {
    fates[index] == (old fates)[index] or any listed in indexes { listed == index }
  }

  for index in indexes { fates[index] = fate }
}

simd fn keep(marks: Batch, number: u32, fates: [Fate], grid: Grid) -> List<Footed> {
  proved require fates.size == marks.size
  claim is_kept_from(result, marks, number, fates, grid)

  var indexes = List.filled(fates.size, u16(0)), count = 0
  for index, fate in fates {
    invariant indexes.size == fates.size and 0 <= count <= index and index <= 1 << 16
    invariant isolated.are_rising(indexes[..count]) and every at in 0..count { indexes[at] < index }
    invariant every done in 0..index {
      if fates[done] is :kept {
        any at in 0..count { indexes[at] == done }
      }
    }

    indexes[count] = u16(index)
    count += Int(fate is :kept)
  }

  indexes[..count].map(index => Footed.of(marks[index].mark(), grid, Place {
    batch: number,
    index,
  }))
}

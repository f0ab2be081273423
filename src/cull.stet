// Decides which marks survive. A mark is dropped just when it shows in no pixel of the snapped
// figure, and it overlaps another mark as they were drawn.
//
// The second test isn't implied by the first. Two specks that don't touch can snap to one pixel,
// and a mark that's off the page shows nowhere.

import parallel
import ./batch { Batch, mark_at }
import ./figure { Mark }
import ./footprint { Footed }
import ./grid { Grid }
import ./isolated
import ./preview { Findings }

pub data Survivors {
  // These are still from front to back.
  batches: List<List<Footed>>,

  // Those of them that are hidden, and were kept only because they overlap no other mark.
  lone_marks: List<Mark>,
}

type Fate = undecided | kept | dropped

data Judged { fates: List<Fate>, undecided: List<u16> }

pub fn survivors(take batches: List<Batch>, findings: [Findings], grid: Grid) -> Survivors {
  var judged = parallel.filled_by(batches.size, number => judge(batches, number, findings, grid))
  lone = isolated.find_among(batches, judged.map(each_one => each_one.undecided[..]))
  lone_marks = lone.map(place => mark_at(batches, place).mark())
  for place in lone { judged[place.batch].fates[place.index] = :kept }

  // Each batch is freed as it's replaced.
  var kept = List.filled(batches.size, List<Footed>())
  parallel.each_index(batches.size, number => {
    kept[number] = keep(replace(edit batches[number], []), judged[number].fates, grid)
  })

  Survivors { batches: kept, lone_marks }
}

simd fn judge(batches: [Batch], number: Int, findings: [Findings], grid: Grid) -> Judged {
  limits = grid.limits()
  var fates =
    batches[number].map(mark => if limits.can_hide_alone(mark) { Fate.undecided } else { :dropped })

  // A mark that's buried in one tile may show in the next.
  for found in findings {
    for index in found.buried[number] { fates[index] = :dropped }
  }

  for found in findings {
    for index in found.showing[number] { fates[index] = :kept }
  }

  var undecided = List<u16>()
  for index, fate in fates {
    if fate is :undecided { undecided.push(u16(index)) }
  }

  Judged { fates, undecided }
}

simd fn keep(marks: Batch, fates: [Fate], grid: Grid) -> List<Footed> {
  var indexes = List.filled(fates.size, u16(0)), count = 0
  for index, fate in fates {
    indexes[count] = u16(index)
    count += Int(fate is :kept)
  }

  indexes[..count].map(index => Footed.of(marks[index].mark(), grid))
}

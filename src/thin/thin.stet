// Thins the marks that culling kept, by dropping those that only show over their own color. This is
// what --drop-redundant adds.
//
// schedule.stet puts the marks in an order that's quick to go through, and redundant.stet gives a
// verdict on each.

part proofs/thin

import parallel
import ../choose/cull { Fate, fit, is_kept }
import ../marks/batch { Batch, Place, are_front_first, mark_at, stored_at }
import ../marks/columns { Packed }
import ../marks/figure { Mark }
import ../marks/grid { Grid, Limits, Snapped, placements_are_outlines }
import ../marks/rules
import ../marks/shapes
import ./redundant { Verdict }
import ./schedule

// How many redundant marks were dropped, and the marks that would be redundant if they weren't
// lone.
pub data Thinning { dropped_count: Size, spared: List<Mark> }

// Whether thinning has to know if a mark is lone. Any kept mark may turn out to be redundant, but
// one that can't hide alone is then sure to overlap another.
pub inline fn doubts(fate: Fate, mark: Packed, limits: Limits) -> Bool {
  fate is :kept and limits.can_hide_alone(mark)
}

// `lone` has the lone marks among those that it doubts.
pub fn drop_redundant(
  batches: [Batch],
  lone: [Place],
  grid: Grid,
  edit fates: [List<Fate>],
) -> Thinning {
  proved require fit(fates, batches)
  claim fit(fates, batches) and are_thinned(old fates, fates, lone, batches, grid)

  var is_lone = batches.map(batch => List.filled(batch.size, false))
  for done, place in lone {
    invariant every earlier in lone[..done] { is_flagged(is_lone, earlier) }

    is_lone[place.batch][place.index] = true
  }

  places = scheduled(kept_places(fates), batches, grid)
  marks = snapped_at(places, batches, grid)
  verdicts = redundant.judge(marks, places.map(place => is_lone[place.batch][place.index]), grid)

  var thinning = Thinning { dropped_count: 0, spared: [] }
  for id, place in places {
    invariant fit(fates, batches) and are_applied(old fates, fates, places, verdicts, id)

    match verdicts[id] {
      :needed => {}
      :spared => thinning.spared.push(mark_at(batches, place).mark())
      :redundant => {
        fates[place.batch][place.index] = :dropped
        thinning.dropped_count += 1
      }
    }
  }

  proof verdicts_are_right(old fates, fates, lone, places, marks, verdicts, batches, grid)
  thinning
}

fn scheduled(take places: List<Place>, batches: [Batch], grid: Grid) -> List<Place> {
  proved require are_front_first(places) and every place in places { place.is_in(batches) }
  claim every place: Place { result.has(place) == places.has(place) }
  claim are_scheduled(result, batches, grid)

  order = schedule.near_first(snapped_at(places, batches, grid), grid)
  parallel.map(order, id => places[id])
}

fn snapped_at(places: [Place], batches: [Batch], grid: Grid) -> List<Snapped> {
  proved require every place in places { place.is_in(batches) }
  claim are_snapped_at(result, places, batches, grid)

  marks = parallel.map(places, place => grid.snap(mark_at(batches, place).mark()))
  marks
}

// Returns them front first.
fn kept_places(fates: [List<Fate>]) -> List<Place> {
  claim are_front_first(result)
  claim every place: Place { result.has(place) == is_kept(fates, place) }

  var places = List<Place>()
  for number, batch in fates {
    for index, fate in batch {
      invariant has_kept_before(places, fates, 65_536 * number + min(index, 65_536))

      if fate is :kept { places.push(Place { batch: u32(number), index: u16(index) }) }
    }
  }

  places
}

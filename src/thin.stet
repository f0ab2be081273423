// Thins the marks that culling kept, by dropping those that only show over their own color. This is
// what --drop-redundant adds.
//
// schedule.stet puts the marks in an order that's quick to go through, and redundant.stet gives a
// verdict on each.

part proofs/thin

import parallel
import ./batch { Batch, Place, are_front_first, mark_at, stored_at }
import ./cull { Judged, fit, is_kept }
import ./figure { Mark }
import ./grid { Grid, Snapped, placements_are_outlines }
import ./redundant { Verdict }
import ./rules
import ./schedule
import ./shapes

// How many redundant marks were dropped, and the marks that would be redundant if they weren't
// lone.
pub data Thinning { dropped_count: Size, spared: List<Mark> }

// A redundant mark that can't hide alone is sure to overlap another, so it needn't be among the
// lone.
pub fn drop_redundant(
  batches: [Batch],
  lone: [Place],
  grid: Grid,
  edit judged: [Judged],
) -> Thinning {
  proved require fit(judged, batches)
  claim fit(judged, batches) and are_thinned(old judged, judged, lone, batches, grid)

  var is_lone = batches.map(batch => List.filled(batch.size, false))
  for done, place in lone {
    invariant every earlier in lone[..done] { is_flagged(is_lone, earlier) }

    is_lone[place.batch][place.index] = true
  }

  places = scheduled(kept_places(judged), batches, grid)
  marks = snapped_at(places, batches, grid)
  verdicts = redundant.judge(marks, places.map(place => is_lone[place.batch][place.index]), grid)

  var thinning = Thinning { dropped_count: 0, spared: [] }
  for id, place in places {
    invariant fit(judged, batches) and are_applied(old judged, judged, places, verdicts, id)

    match verdicts[id] {
      :needed => {}
      :spared => thinning.spared.push(mark_at(batches, place).mark())
      :redundant => {
        judged[place.batch].fates[place.index] = :dropped
        thinning.dropped_count += 1
      }
    }
  }

  proof verdicts_are_right(old judged, judged, lone, places, marks, verdicts, batches, grid)
  thinning
}

fn scheduled(take places: List<Place>, batches: [Batch], grid: Grid) -> List<Place> {
  proved require are_front_first(places) and every place in places { place.is_in(batches) }
  claim every place: Place { result.has(place) == places.has(place) }
  claim are_scheduled(result, batches, grid)

  order = schedule.near_first(snapped_at(places, batches, grid), grid)
  parallel.map(order, id => places[id])
}

fn snapped_at(places: [Place], batches: [Batch], grid: Grid) -> List<Snapped> {
  proved require every place in places { place.is_in(batches) }
  claim are_snapped_at(result, places, batches, grid)

  marks = parallel.map(places, place => grid.snap(mark_at(batches, place).mark()))
  marks
}

// Returns them front first.
fn kept_places(judged: [Judged]) -> List<Place> {
  claim are_front_first(result)
  claim every place: Place { result.has(place) == is_kept(judged, place) }

  var places = List<Place>()
  for number, batch in judged {
    for index, fate in batch.fates {
      invariant has_kept_before(places, judged, 65_536 * number + min(index, 65_536))

      if fate is :kept { places.push(Place { batch: u32(number), index: u16(index) }) }
    }
  }

  places
}

// What's left of some marks, once they've been sifted.

import ../marks/batch { Batch, max_batch }
import ../marks/columns { Packed }
import ../marks/raster { Area }

// `dropped_from` holds every mark that was dropped, apart from twins.
pub data Sifted { batches: List<Batch> = [], mark_count: Size = 0, dropped_from: Area? = none }

pub spec fn Sifted.has(self, mark: Packed) -> Bool {
  any batch in @batches { batch.has(mark) }
}

pub spec fn Sifted.has_noted(self, area: Area) -> Bool {
  @dropped_from is some(noted) and noted.holds(area)
}

// Whether it has lost none of another's marks, and none of the area that marks were dropped from.
pub spec fn Sifted.has_all_of(self, other: Sifted) -> Bool {
  (every batch in other.batches, mark in batch { @has(mark) })
    and if other.dropped_from is some(area) { @has_noted(area) }
}

pub fn Sifted.add_behind(edit self, take other: Sifted) {
  claim @batches == old @batches + other.batches
    and @mark_count == old @mark_count + other.mark_count
  claim @has_all_of(old self) and @has_all_of(other)

  @batches.append(take other.batches)
  @mark_count += other.mark_count
  if other.dropped_from is some(area) { @note_dropped(area) }
}

pub inline fn Sifted.note_dropped(edit self, area: Area) {
  claim @has_noted(area) and @has_all_of(old self) and @batches == old @batches

  @dropped_from = area.hull(@dropped_from else area)
}

pub inline fn Sifted.keep(edit self, mark: Packed) {
  claim @has(mark) and @has_all_of(old self)

  if edit @batches.last() is some(last) and last.size < max_batch {
    last.push(mark)
  } else {
    @start_batch(mark)
  }
}

fn Sifted.start_batch(edit self, mark: Packed) {
  var batch: Batch = [mark]
  batch.reserve_exact(max_batch - 1)
  @batches.push(batch)
}

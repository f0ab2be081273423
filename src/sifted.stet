// What's left of some marks, once they've been sifted.

import ./batch { Batch, max_batch }
import ./columns { Packed }
import ./raster { Area }

// `dropped_from` holds every mark that was dropped, apart from twins.
pub data Sifted { batches: List<Batch> = [], mark_count: Size = 0, dropped_from: Area? = none }

pub fn Sifted.add_behind(edit self, take other: Sifted) {
  @batches.append(take other.batches)
  @mark_count += other.mark_count
  if other.dropped_from is some(area) { @note_dropped(area) }
}

pub inline fn Sifted.note_dropped(edit self, area: Area) {
  @dropped_from = area.hull(@dropped_from else area)
}

pub inline fn Sifted.keep(edit self, mark: Packed) {
  if edit @batches.last() is some(last) and last.size < max_batch {
    last.push(mark)
  } else {
    @start_batch(mark)
  }
}

fn Sifted.start_batch(edit self, mark: Packed) {
  var batch: Batch = [mark]
  batch.reserve_exact(max_batch - 1)
  @batches.push(batch)
}

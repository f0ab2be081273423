// What's left of some marks, once they've been sifted.

import ./batch { Batch, Role }
import ./figure { Mark }
import ./raster { Area }

// `dropped_from` holds every mark that was dropped, apart from twins.
pub data Sifted { batches: List<Batch> = [], mark_count: Size = 0, dropped_from: Area? = none }

pub fn Sifted.add_behind(edit self, take other: Sifted) {
  @batches.append(take other.batches)
  @mark_count += other.mark_count
  if other.dropped_from is some(area) { @note_dropped(area) }
}

pub inline fn Sifted.note_dropped(edit self, area: Area) {
  @dropped_from = area.hull(@dropped_from else area)
}

pub inline fn Sifted.keep(edit self, mark: Mark, role: Role = :both) {
  if @batches.last()?.is_full() else true { @batches.push(Batch.new()) }
  @batches[@batches.size - 1].push(mark, role)
}

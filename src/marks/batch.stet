// Marks are held in batches, each of which can have a core of its own. Both the batches and the
// marks in each are in order from front to back.

import ./columns { Packed }

pub const max_batch = 1 << 15

pub type Batch = List<Packed>

// Where a mark is among the batches.
pub data Place { batch: u32, index: u16 }

// Marks with smaller depths are in front.
pub spec fn Place.depth(self) -> Int { 65_536 * @batch + @index }

pub spec fn Place.is_in(self, batches: [Batch]) -> Bool {
  @batch < batches.size and @index < batches[@batch].size
}

// This is `mark_at` for claims, whose lists have no limits.
pub spec fn stored_at(batches: [Batch], place: Place) -> Packed {
  require place.is_in(batches)

  batches[place.batch][place.index]
}

pub spec fn are_front_first(places: [Place]) -> Bool {
  every j in 0..places.size, i in 0..j { places[i].depth() < places[j].depth() }
}

pub inline fn mark_at(batches: [Batch], place: Place) -> Packed {
  batches[place.batch][place.index]
}

// Marks are held in batches, each of which can have a core of its own. Both the batches and the
// marks in each are in order from front to back.

import ./columns { Packed }

pub const max_batch = 1 << 15

pub type Batch = List<Packed>

// Where a mark is among the batches.
pub data Place { batch: u32, index: u16 }

pub inline fn mark_at(batches: [Batch], place: Place) -> Packed {
  batches[place.batch][place.index]
}

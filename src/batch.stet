// Marks are held in batches, each of which can have a core of its own. Both the batches and the
// marks in each are in order from front to back.

import parallel
import ./figure { Mark }

pub const max_batch = 1 << 15

pub data Batch { marks: List<Mark> } where marks.size <= max_batch

// Where a mark is among the batches.
pub data Place { batch: u32, index: u16 }

// The marks are in painting order, so the last is in front.
pub fn batches_of(marks: [Mark], size: Size = max_batch) -> List<Batch> {
  parallel.map(marks.chunks(size).list().reversed(), chunk => Batch { marks: chunk.reversed() })
}

// Marks are held in batches, each of which can have a core of its own. Both the batches and the
// marks in each are in order from front to back.

import ./figure { Mark }

pub const max_batch = 1 << 15

pub data Batch { marks: List<Mark> } where marks.size <= max_batch

// Where a mark is among the batches.
pub data Place { batch: u32, index: u16 }

pub fn Batch.new() -> Batch { Batch { marks: [] } }
pub fn Batch.is_full(self) -> Bool { @marks.size == max_batch }
pub inline fn Batch.push(edit self, mark: Mark) { @marks.push(mark) }

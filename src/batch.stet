// Marks are held in batches, each of which can have a core of its own. Both the batches and the
// marks in each are in order from front to back.

import ./figure { Mark }

pub const max_batch = 1 << 15

// The pictures that a mark may make a difference to.
pub type Role = both | as_drawn | as_snapped

pub data Batch { marks: List<Mark>, roles: List<Role> }

// Where a mark is among the batches.
pub data Place { batch: u32, index: u16 }

pub fn Batch.new() -> Batch { Batch { marks: [], roles: [] } }
pub fn Batch.is_full(self) -> Bool { @marks.size == max_batch }

pub inline fn Batch.push(edit self, mark: Mark, role: Role) {
  @marks.push(mark)
  @roles.push(role)
}

// Drops the marks that lie exactly under two others, as most do when the data are whole numbers.
//
// One mark in front would hide a twin. But that one may be hidden too, and then it has to be seen
// to overlap something, so the second is kept as well.

import ./columns { Columns }

const slot_bits = 14
const slot_count = 1 << slot_bits

// No mark's size is 0, so a slot that's all zeros is empty.
data Spot { center: u64 = 0, size_and_shape: u32 = 0, has_two: Bool = false }

pub type Twins { slots: List<Spot> = List.filled(slot_count, Spot {}), used: Size = 0 }

pub fn Twins.new() -> Twins { Twins {} }

// The marks are in painting order, and are behind all those of the calls before.
pub simd fn Twins.drop_from(edit self, edit marks: Columns) {
  count = marks.count()
  edit slots = @slots[..slot_count]
  (xs, ys, sizes, looks) =
    (marks.xs[..count], marks.ys[..count], marks.sizes[..count], marks.looks[..count])
  var kept = List<Size>()
  for at in reverse 0..count {
    center = u64(u32.wrap(xs[at])) | (u64(u32.wrap(ys[at])) << 32)
    size_and_shape = u32.wrap(sizes[at]) | ((looks[at] >> 24) <<% 30)
    var slot = Int(((center +% size_and_shape) *% 0x9e37_79b9_7f4a_7c15) >> (64 - slot_bits))
    while slots[slot].center != center or slots[slot].size_and_shape != size_and_shape {
      if slots[slot].size_and_shape == 0 { break }
      slot = (slot + 1) % slot_count
    }

    if slots[slot].has_two { continue }
    kept.push(at)
    if slots[slot].size_and_shape != 0 {
      slots[slot].has_two = true
    } else if @used < slot_count / 2 {
      slots[slot] = Spot { center, size_and_shape }
      @used += 1
    } else {
      slots.fill(Spot {})  // Forgetting is always safe.
      @used = 0
    }
  }

  if kept.size < count { marks.keep_only(kept.reversed()) }
}

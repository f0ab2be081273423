// Drops the marks that lie exactly under two others, as most do when the data are whole numbers.
//
// One mark in front would hide a twin. But that one may be hidden too, and then it has to be seen
// to overlap something, so the second is kept as well.

import ../marks/columns { Columns, Packed, are_rising, shape_shift }

const slot_bits = 14
const slot_count = 1 << slot_bits

// No mark's size is 0, so a slot that's all zeros is empty.
data Spot { center: u64 = 0, size_and_shape: u32 = 0, has_two: Bool = false }

pub type Twins { slots: List<Spot> = List.filled(slot_count, Spot {}), used: Size = 0 }
  claim every spot in @slots { not spot.has_two or spot.size_and_shape != 0 }

pub spec fn are_twins(a: Packed, b: Packed) -> Bool {
  a.x == b.x and a.y == b.y and a.size == b.size and a.shape() == b.shape()
}

// Whether it remembers a twin of this mark.
pub spec fn Twins.knows(self, mark: Packed) -> Bool {
  any spot in @slots { spot.is_for(mark) }
}

spec fn Spot.is_for(self, mark: Packed) -> Bool {
  @center == center_key(mark.x, mark.y) and @size_and_shape == size_key(mark.size, mark.look)
}

// Whether it knew a twin of a mark, or there's one after a position.
pub spec fn Twins.is_taken(self, marks: Columns, at: Int, mark: Packed) -> Bool {
  @knows(mark) or any front: Int, other: Packed {
    front > at and marks.has(front, other) and are_twins(mark, other)
  }
}

pub fn Twins.new() -> Twins {
  claim every mark: Packed { not result.knows(mark) }

  Twins {}
}

inline fn center_key(x: i32, y: i32) -> u64 { u64(u32.wrap(x)) | (u64(u32.wrap(y)) << 32) }

// A size fits in 30 bits, which leaves two for the shape.
inline fn size_key(size: i32, look: u32) -> u32 { u32.wrap(size) | ((look >> shape_shift) <<% 30) }

proof fn keys_differ(a: Packed) {
  claim every b: Packed {
    size_key(b.size, b.look) != 0
      and if center_key(a.x, a.y) == center_key(b.x, b.y)
          and size_key(a.size, a.look) == size_key(b.size, b.look) {
            are_twins(a, b)
          }
  }
}

// The marks are in painting order, and are behind all those of the calls before. Returns the
// positions of those to keep.
pub simd fn Twins.sift(edit self, marks: Columns) -> List<Size> {
  claim are_rising(result) and every at in result { at < marks.count() }
  claim if marks.is_valid() {
    every mark: Packed {
      if @knows(mark) { (old self).is_taken(marks, -1, mark) }
    }
  }

  claim if marks.is_valid() {
    every at: Size, mark: Packed {
      if marks.has(at, mark) { result.has(at) or (old self).is_taken(marks, at, mark) }
    }
  }

  count = marks.count()
  edit slots = @slots[..slot_count]
  (xs, ys, sizes, looks) =
    (marks.xs[..count], marks.ys[..count], marks.sizes[..count], marks.looks[..count])
  var kept = List<Size>()
  for at in reverse 0..count {
    invariant (every j in 0..kept.size, i in 0..j { kept[i] > kept[j] })
      and every done in kept { at <= done < count }
    invariant if marks.is_valid() {
      every mark: Packed {
        if @knows(mark) { (old self).is_taken(marks, at - 1, mark) }
      }
    }

    invariant if marks.is_valid() {
      every done: Size, mark: Packed {
        if done >= at and marks.has(done, mark) {
          kept.has(done) or (old self).is_taken(marks, done, mark)
        }
      }
    }

    proof if marks.is_valid() { keys_differ(marks.list()[at]) }
    (center, size_and_shape) = (center_key(xs[at], ys[at]), size_key(sizes[at], looks[at]))
    var slot = Int(((center +% size_and_shape) *% 0x9e37_79b9_7f4a_7c15) >> (64 - slot_bits))
    while slots[slot].center != center or slots[slot].size_and_shape != size_and_shape {
      if slots[slot].size_and_shape == 0 { break }
      slot = (slot + 1) % slot_count
    }

    if slots[slot].has_two { continue }
    kept.push(at)
    if slots[slot].size_and_shape != 0 {
      slots[slot].has_two = true
    } else if @used < slot_count / 2 {
      slots[slot] = Spot { center, size_and_shape }
      @used += 1
    } else {
      slots.fill(Spot {})  // Forgetting is always safe.
      @used = 0
    }
  }

  kept.reverse()
  kept
}

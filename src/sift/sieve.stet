// Drops most of the buried marks as they're read, from front to back, so that they're never stored.
//
// A mark is dropped here only if it changes no pixel, either as drawn or as snapped, and is sure to
// overlap another. The marks that are left are judged exactly later, so the sieve can keep any mark
// that it likes. That lets each part of a figure have a sieve of its own, which knows nothing of
// the parts in front.

part proofs/sieve

import ../marks/columns { Columns, Packed, not_drawn }
import ../marks/figure { Mark }
import ../marks/grid { Grid, only_overlap_hides }
import ../marks/overlap { Point }
import ../util/fixed
import ./maps { Maps }
import ./sifted { Sifted }
import ./sweep { Sweep }
import ./twins { Twins }

// A thorough sieve drops nothing but twins, so it leaves all that any mark could overlap.
pub type Care = quick | thorough

pub type Sieve {
  grid: Grid,
  care: Care,
  sifted: Sifted = Sifted {},
  twins: Twins = Twins.new(),
  pieces_until_twins: Size = 0,
  maps: Maps? = none,
  sweep: Sweep? = none,

  // Every mark that's been added. Only claims can read this, and it takes no room.
  front: ProofOnly<List<Packed>> = proof_only([]),
}

pub fn Sieve.new(grid: Grid, care: Care) -> Sieve {
  claim result.front.is_empty() and if grid.is_page() { result.is_sound() }

  Sieve { grid, care }
}

// Returns what's left of the marks that were added since the last call.
pub fn Sieve.take_sifted(edit self) -> Sifted {
  claim result == old @sifted and @front == old @front and if (old self).is_sound() { @is_sound() }

  replace(edit @sifted, Sifted {})
}

// Whether a mark was added earlier, or is after a position among those being added.
spec fn Sieve.is_ahead(self, marks: Columns, at: Int, other: Packed) -> Bool {
  @front.has(other) or any later: Int { later > at and marks.has(later, other) }
}

spec fn Sieve.is_taken(self, marks: Columns, at: Int, column: Int, row: Int) -> Bool {
  any other: Packed {
    @is_ahead(marks, at, other) and @grid.snapped(other).covers(column, row)
  }
}

// Whether a mark overlaps one in front of it, and shows in no pixel of the snapped figure.
spec fn Sieve.buries(self, marks: Columns, at: Int, mark: Packed) -> Bool {
  (any other: Packed {
    @is_ahead(marks, at, other) and overlap.share_a_point(mark.mark(), other.mark())
  })
    and every column: Int, row: Int {
      if @grid.has(column, row) and @grid.snapped(mark).covers(column, row) {
        @is_taken(marks, at, column, row)
      }
    }
}

// Whether a mark is kept, and isn't flagged to be left out of the snapped figure.
spec fn is_kept(sifted: Sifted, mark: Packed) -> Bool {
  sifted.has(mark) or sweep.is_kept(sifted, mark, not_drawn)
}

// The marks are in painting order, and are behind all those that were added before.
pub fn Sieve.add(edit self, edit marks: Columns) {
  spec is_usable = (old self).is_sound() and (old marks).is_valid()
  claim @sifted.has_all_of(old @sifted)
  claim if is_usable { @is_sound() and @front == old @front + (old marks).list() }
  claim if is_usable {
    every at: Int, mark: Packed {
      if (old marks).has(at, mark) {
        is_kept(@sifted, mark) or (old self).buries(old marks, at, mark)
      }
    }
  }

  @sifted.mark_count += marks.count()
  picked = @drop_twins(edit marks)
  spec (between, left) = (self, marks)
  @sift_rest(edit marks)
  @front = proof_only(if is_usable { @front + (old marks).list() } else { [] })
  proof if is_usable {
    all_are_sifted(old self, between, self, old marks, left, picked)
  }
}

// A few marks, evenly spaced from a piece's first to its last, choose how it's sifted. A poor
// choice only costs time. Their number is odd, so that one has the median size.
const sample_size = 15

fn Sieve.sift_rest(edit self, edit marks: Columns) {
  spec is_usable = (old self).has_sound_parts() and (old marks).is_even()
  claim @grid == old @grid
    and @front == old @front
    and @twins == old @twins
    and @sifted.has_all_of(old @sifted)
  claim if is_usable { (old self).has_sifted(self, old marks) }

  if marks.count() == 0 { return }
  if @care is :thorough {
    for at in reverse 0..marks.count() {
      invariant every done: Int, mark: Packed {
        if done >= at and marks.has(done, mark) { @sifted.has(mark) }
      }

      @sifted.keep(marks.get(at))
    }

    return
  }

  last = marks.count() - 1
  var sample: [Mark; sample_size] =
    fixed.filled_by(k => marks.get(k * last / (sample_size - 1)).mark())
  sample.sort_by(mark => mark.size)
  typical = sample[sample_size / 2]
  if sweep.suits(sample, typical, @grid) {
    if not (@sweep?.takes(typical) else false) { @sweep = Sweep.new(@grid, typical) }
    if edit @sweep is some(current) { current.sift(edit marks, edit @sifted) }
  } else {
    if not (@maps?.suit(typical.size) else false) { @maps = Maps.new(@grid, typical.size) }
    if edit @maps is some(found) { found.sift(edit marks, edit @sifted) }
  }
}

// Sifts pieces that are all in memory, and in painting order.
pub fn sift(pieces: [Columns], grid: Grid, care: Care) -> Sifted {
  var sieve = Sieve.new(grid, care)
  for piece in reverse pieces {
    var marks = copy piece
    sieve.add(edit marks)
  }

  sieve.take_sifted()
}

// Looking for twins takes a lookup for each mark, and most plots have none. So unless a piece loses
// an eighth of its marks, this many go by before the next look, which makes the cost too small to
// matter.
const pieces_between_looks = 200

fn Sieve.drop_twins(edit self, edit marks: Columns) -> ProofOnly<List<Size>> {
  claim self == Sieve { ..old self, twins: @twins, pieces_until_twins: @pieces_until_twins }
  claim if (old marks).is_valid() { has_no_twins(old @twins, @twins, old marks, marks, result) }

  count = marks.count()
  if @pieces_until_twins > 0 {
    @pieces_until_twins -= 1
    return proof_only(range_list(0, count).map(at => Size(at)))
  }

  kept = @twins.sift(marks)
  proof if kept.size >= count { rising_are_all(kept, count) }
  if kept.size < count { marks.keep_only(kept) }
  if marks.count() > count - count / 8 { @pieces_until_twins = pieces_between_looks }
  proof_only(kept)
}

// Drops most of the buried marks as they're read, from front to back, so that they're never stored.
//
// A mark is dropped here only if it changes no pixel, either as drawn or as snapped, and is sure to
// overlap another. The marks that are left are judged exactly later, so the sieve can keep any mark
// that it likes. That lets each part of a figure have a sieve of its own, which knows nothing of
// the parts in front.

import ./columns { Columns }
import ./figure { Mark }
import ./fixed
import ./grid { Grid }
import ./maps { Maps }
import ./sifted { Sifted }
import ./sweep { Sweep }
import ./twins { Twins }

// A thorough sieve drops nothing but twins, so it leaves all that any mark could overlap.
pub type Care = quick | thorough

pub type Sieve {
  grid: Grid,
  care: Care,
  sifted: Sifted = Sifted {},
  twins: Twins = Twins.new(),
  pieces_until_twins: Size = 0,
  maps: Maps? = none,
  sweep: Sweep? = none,
}

pub fn Sieve.new(grid: Grid, care: Care) -> Sieve { Sieve { grid, care } }

// Returns what's left of the marks that were added since the last call.
pub fn Sieve.take_sifted(edit self) -> Sifted { replace(edit @sifted, Sifted {}) }

// The marks are in painting order, and are behind all those that were added before.
pub fn Sieve.add(edit self, edit marks: Columns) {
  @sifted.mark_count += marks.count()
  @drop_twins(edit marks)
  if marks.count() == 0 { return }
  if @care is :thorough {
    for at in reverse 0..marks.count() { @sifted.keep(marks.get(at)) }
    return
  }

  var sample: [Mark; 15] = fixed.filled_by(k => marks.get(k * (marks.count() - 1) / 14).mark())
  sample.sort_by(mark => mark.size)
  typical = sample[7]
  if sweep.suits(sample, typical, @grid) {
    if not (@sweep?.takes(typical) else false) { @sweep = Sweep.new(@grid, typical) }
    if edit @sweep is some(current) { current.sift(edit marks, edit @sifted) }
  } else {
    if not (@maps?.suit(typical.size) else false) { @maps = Maps.new(@grid, typical.size) }
    if edit @maps is some(found) { found.sift(edit marks, edit @sifted) }
  }
}

// Sifts pieces that are all in memory, and in painting order.
pub fn sift(pieces: [Columns], grid: Grid, care: Care) -> Sifted {
  var sieve = Sieve.new(grid, care)
  for piece in reverse pieces {
    var marks = copy piece
    sieve.add(edit marks)
  }

  sieve.take_sifted()
}

// Most plots have no twins, so this only looks now and then until it finds many.
fn Sieve.drop_twins(edit self, edit marks: Columns) {
  if @pieces_until_twins > 0 {
    @pieces_until_twins -= 1
    return
  }

  count = marks.count()
  @twins.drop_from(edit marks)
  if marks.count() > count - count / 8 { @pieces_until_twins = 200 }
}

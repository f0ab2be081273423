// Drops most of the buried marks as they're read, from front to back, so that they're never stored.
//
// A mark is dropped here only if it changes no pixel, either as drawn or as snapped, and is sure to
// overlap another. The marks that are left are judged exactly later, so the sieve can keep any mark
// that it likes. That lets each part of a figure have a sieve of its own, which knows nothing of
// the parts in front.

import arrays
import masks
import ./columns { Columns }
import ./cover { Cover }
import ./figure { Coordinate, Length, Mark, Shape }
import ./grid { Grid, units_per_inch }
import ./raster { Area, Span }
import ./sifted { Sifted }
import ./sweep { Sweep }
import ./twins { Twins }

// A thorough sieve drops nothing but twins, so it leaves all that any mark could overlap.
pub type Care = quick | thorough

pub type Sieve {
  grid: Grid,
  care: Care,
  sifted: Sifted = Sifted {},
  twins: Twins = Twins.new(),
  pieces_until_twins: Size = 0,
  maps: Maps? = none,
  sweep: Sweep? = none,
}

pub fn Sieve.new(grid: Grid, care: Care) -> Sieve { Sieve { grid, care } }

// Returns what's left of the marks that were added since the last call.
pub fn Sieve.take_sifted(edit self) -> Sifted { replace(edit @sifted, Sifted {}) }

// The marks are in painting order, and are behind all those that were added before.
pub fn Sieve.add(edit self, edit marks: Columns) {
  @sifted.mark_count += marks.count()
  @drop_twins(edit marks)
  if marks.count() == 0 { return }
  if @care is :thorough {
    for at in reverse 0..marks.count() { @sifted.keep(marks.mark(at)) }
    return
  }

  var sample: [Mark; 15] = arrays.filled_by(k => marks.mark(k * (marks.count() - 1) / 14))
  sample.sort_by(mark => mark.size)
  typical = sample[7]
  if sweep.suits(sample, typical, @grid) {
    if not (@sweep?.takes(typical) else false) { @sweep = Sweep.new(@grid, typical) }
    if edit @sweep is some(current) { current.sift(edit marks, edit @sifted) }
  } else {
    if not (@maps?.suit(typical.size) else false) { @maps = Maps.new(@grid, typical.size) }
    if edit @maps is some(maps) { maps.sift(marks, edit @sifted) }
  }
}

// Sifts pieces that are all in memory, and in painting order.
pub fn sift(pieces: [Columns], grid: Grid, care: Care) -> Sifted {
  var sieve = Sieve.new(grid, care)
  for piece in reverse pieces {
    var marks = copy piece
    sieve.add(edit marks)
  }

  sieve.take_sifted()
}

// Most plots have no twins, so this only looks now and then until it finds many.
fn Sieve.drop_twins(edit self, edit marks: Columns) {
  if @pieces_until_twins > 0 {
    @pieces_until_twins -= 1
    return
  }

  count = marks.count()
  @twins.drop_from(edit marks)
  if marks.count() > count - count / 8 { @pieces_until_twins = 200 }
}

const group_size = 64

// Marks near the page's edges are kept, since a lone mark just off the page may overlap them.
const border = 8

const max_squares = 1 << 20

// A square is 16 steps across, and a step is a power of two units.
type StepBits = Int where 0 <= it <= 24

// `hidden_steps` cuts the page into squares, and gives a size for each, in steps. No mark that's
// centered there shows unless it's larger. Its last item is 0, and stands for all that's off the
// page.
type Maps {
  grid: Grid,
  size: Length,
  cover: Cover,
  step_bits: StepBits,
  across: u32,
  up: u32,
  hidden_steps: List<u8>,
}

fn Maps.new(grid: Grid, size: Length) -> Maps {
  width = Int(grid.width) * units_per_inch / grid.dpi
  height = Int(grid.height) * units_per_inch / grid.dpi
  for_page = u64(width * height / max_squares).bit_width().ceil_div(2)
  square_bits = max(max(u64(size / 2).bit_width(), for_page), 4)
  (across, up) = (width >> square_bits, height >> square_bits)
  Maps {
    grid,
    size,
    cover: Cover.new(grid, size),
    step_bits: StepBits(square_bits - 4),
    across: u32(across),
    up: u32(up),
    hidden_steps: List.filled(across * up + 1, 0),
  }
}

fn Maps.suit(self, size: Length) -> Bool { @size / 8 <= size <= 8 * Int(@size) }

simd fn Maps.sift(edit self, marks: Columns, edit sifted: Sifted) {
  (square_bits, across, up) = (@step_bits + 4, @across, @up)
  off_page = u32(@hidden_steps.size - 1)
  speck_sizes: [i32; 4] = arrays.filled_by(k => i32(@grid.speck_size(Shape.all[k])))
  var end = marks.count()
  while end >= group_size {
    start = end - group_size
    (xs, ys) = (marks.xs[start..end], marks.ys[start..end])
    (sizes, looks) = (marks.sizes[start..end], marks.looks[start..end])
    var squares = [u32(0); group_size], hidden = [i32(0); group_size]
    for k in 0..group_size {
      (column, row) = (u32.wrap(xs[k] >> square_bits), u32.wrap(ys[k] >> square_bits))
      is_speck = sizes[k] < speck_sizes[Int((looks[k] >> 24) & 3)]
      squares[k] = if (column < across) & (row < up) & (not is_speck) {
        row *% across +% column
      } else {
        off_page
      }
    }

    for k in 0..group_size { hidden[k] = @hidden_steps[squares[k]] }
    var unsure = masks.bitmask_x64(k => sizes[k] > hidden[k] <<% @step_bits)
    while unsure != 0 {
      k = unsure.bit_width() - 1
      unsure ^= u64(1) << k
      @examine(marks.mark(start + k), edit sifted)
    }

    end = start
  }

  for at in reverse 0..end { @examine(marks.mark(at), edit sifted) }
}

inline fn Maps.examine(edit self, mark: Mark, edit sifted: Sifted) {
  if @grid.is_speck(mark) { return sifted.keep(mark) }
  if @hides_square_of(mark) is some(area) { return sifted.note_dropped(area) }
  may_show = @cover.add(mark)
  area = @grid.reach_of(mark)
  if may_show or not @is_clear_of_edges(area) {
    sifted.keep(mark)
  } else {
    sifted.note_dropped(area)
  }
}

// If every mark of this size in the same square would be hidden, remembers that, and returns the
// area that those could reach.
inline fn Maps.hides_square_of(edit self, mark: Mark) -> Area? {
  square_bits = @step_bits + 4
  (column, row) = (Int(mark.x) >> square_bits, Int(mark.y) >> square_bits)
  steps = ((Int(mark.size) - 1) >> @step_bits) + 1
  if not (0 <= column < @across and 0 <= row < @up and steps <= 255) { return none }

  side = (steps + 16) << @step_bits
  area = Area {
    columns: @grid.reach((2 * column + 1) << (square_bits - 1), side),
    rows: @grid.reach((2 * row + 1) << (square_bits - 1), side),
  }

  if not (@is_clear_of_edges(area) and @cover.is_full(area)) { return none }
  edit known = @hidden_steps[row * @across + column]
  known = max(known, u8(steps))
  area
}

inline fn Maps.is_clear_of_edges(self, area: Area) -> Bool {
  (border <= area.columns.start)
    & (area.columns.end <= @grid.width - border)
    & (border <= area.rows.start)
    & (area.rows.end <= @grid.height - border)
}

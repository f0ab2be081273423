// Sifts marks that are scattered about, with two maps of what the marks in front have covered.
//
// One is a mask of the page. The other cuts the page into squares, and gives a size for each, so
// that no mark that's centered there shows unless it's larger. Most marks only need that one
// lookup.

import masks
import ./columns { Columns, Packed }
import ./cover { Cover }
import ./figure { Coordinate, Length }
import ./grid { Grid, Limits, units_per_inch }
import ./group { Boxes, Group, Lane, Scale, each_lane, group_size }
import ./sifted { Sifted }

// Marks near the page's edges are kept, since a lone mark just off the page may overlap them.
const border = 8

const max_squares = 1 << 20

// A square is 16 steps across, and a step is a power of two units.
type StepBits = Int where 0 <= it <= 24

pub type Maps {
  grid: Grid,
  size: Length,
  cover: Cover,
  squares: Squares,

  // The size for each square, in steps. The last is always 0.
  hidden_steps: List<u8>,
}

data Squares { step_bits: StepBits, across: u32, up: u32, limits: Limits }

// Returns maps that suit marks of this size.
pub fn Maps.new(grid: Grid, size: Length) -> Maps {
  width = Int(grid.width) * units_per_inch / grid.dpi
  height = Int(grid.height) * units_per_inch / grid.dpi
  for_page = u64(width * height / max_squares).bit_width().ceil_div(2)
  square_bits = max(max(u64(size / 2).bit_width(), for_page), 4)
  (across, up) = (width >> square_bits, height >> square_bits)
  Maps {
    grid,
    size,
    cover: Cover.new(grid, size),
    squares: Squares {
      step_bits: StepBits(square_bits - 4),
      across: u32(across),
      up: u32(up),
      limits: grid.limits(),
    },
    hidden_steps: List.filled(across * up + 1, 0),
  }
}

pub fn Maps.suit(self, size: Length) -> Bool { @size / 8 <= size <= 8 * Int(@size) }

// This is the square of a mark that has to be kept, because it's a speck or isn't in any.
inline fn Squares.nowhere(self) -> u32 { @across *% @up }

inline fn Squares.of(self, x: i32, y: i32, size: i32, look: u32) -> u32 {
  (column, row) = (u32.wrap(x >> (@step_bits + 4)), u32.wrap(y >> (@step_bits + 4)))
  has_square = (column < @across) & (row < @up) & (not @limits.is_speck(size, look))
  if has_square { row *% @across +% column } else { @nowhere() }
}

// The marks are in painting order, and are behind all those of the calls before.
pub simd fn Maps.sift(edit self, edit marks: Columns, edit sifted: Sifted) {
  // A mark whose size is 0 is never larger than its square's.
  marks.resize(marks.count().round_up(group_size))
  squares = @squares
  var unsure = Group {}
  for number in reverse 0..marks.count() / group_size {
    (xs, ys) = (marks.xs.chunk(number, group_size), marks.ys.chunk(number, group_size))
    (sizes, looks) = (marks.sizes.chunk(number, group_size), marks.looks.chunk(number, group_size))
    var places = [u32(0); group_size], hidden = [i32(0); group_size]
    for k in 0..group_size { places[k] = squares.of(xs[k], ys[k], sizes[k], looks[k]) }
    for k in 0..group_size { hidden[k] = @hidden_steps[places[k]] }
    var larger = masks.bitmask_x64(k => sizes[k] > hidden[k] <<% squares.step_bits)
    while larger != 0 {
      k = larger.bit_width() - 1
      larger ^= u64(1) << k
      unsure.set(Lane(unsure.count), Packed {
        x: Coordinate(xs[k]),
        y: Coordinate(ys[k]),
        size: Length(sizes[k]),
        look: looks[k],
      })

      unsure.count += 1
      if unsure.count == group_size {
        @examine(unsure, edit sifted)
        unsure.count = 0
      }
    }
  }

  @examine(unsure, edit sifted)
}

// The marks are from front to back.
simd fn Maps.examine(edit self, marks: Group, edit sifted: Sifted) {
  squares = @squares
  (bits, scale) = (squares.step_bits, Scale.new(@grid.dpi))

  // A mark's box here has the pixels that any mark of its size in its square could reach.
  var places = [u32(0); group_size], steps = [i32(0); group_size], boxes = Boxes {}
  for k in 0..group_size {
    places[k] = squares.of(marks.xs[k], marks.ys[k], marks.sizes[k], marks.looks[k])
    steps[k] = ((marks.sizes[k] -% 1) >> bits) +% 1
    (half, side) = (((steps[k] <<% bits) +% 1) >> 1, i32(16 << bits))
    (x, y) = (marks.xs[k] & -side, marks.ys[k] & -side)
    boxes.lefts[k] = scale.nearest(x -% half) -% 1
    boxes.rights[k] = scale.nearest(x +% side +% half) +% 1
    boxes.bottoms[k] = scale.nearest(y -% half) -% 1
    boxes.tops[k] = scale.nearest(y +% side +% half) +% 1
  }

  (right, top) = (i32(@grid.width) - border, i32(@grid.height) - border)
  in_squares = marks.present() & masks.bitmask_x64(k => places[k] != squares.nowhere())
  droppable = in_squares & masks.bitmask_x64(
    k => (boxes.lefts[k] >= border)
      & (boxes.rights[k] <= right)
      & (boxes.bottoms[k] >= border)
      & (boxes.tops[k] <= top)
  )

  for k in 0..marks.count { @cover.prefetch(boxes.lefts[k], boxes.bottoms[k]) }

  // Only marks of earlier groups can have filled these boxes.
  var hidden = u64(0)
  each_lane(droppable, k => {
    is_full = @cover.is_full(boxes, k)
    edit known = @hidden_steps[places[k]]
    known = max(known, if is_full { u8(min(steps[k], 255)) } else { 0 })
    hidden |= u64(is_full) << k
  })

  stencils = @cover.stencils(marks)
  each_lane(in_squares & ~hidden, k => {
    hidden |= u64(not @cover.add(stencils, k, marks.get(k))) << k
  })

  dropped = hidden & droppable
  if dropped != 0 { sifted.note_dropped(boxes.hull(dropped)) }
  each_lane(marks.present() & ~dropped, k => sifted.keep(marks.get(k)))
}

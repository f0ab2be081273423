// Sifts marks that are scattered about, with two maps of what the marks in front have covered.
//
// One is a mask of the page. The other cuts the page into squares, and gives a size for each, so
// that no mark that's centered there shows unless it's larger. Most marks only need that one
// lookup.

part proofs/maps

import masks
import ../marks/columns { Columns, Packed }
import ../marks/figure { Coordinate, Length }
import ../marks/grid { Dpi, Grid, Limits, Pixels, rounded, units_per_inch }
import ../marks/group { Boxes, Group, Lane, Scale, group_size, take_lane, take_last_lane }
import ../marks/raster { Area }
import ./cover { Cover }
import ./sifted { Sifted }

// Marks near the page's edges are kept, since a lone mark just off the page may overlap them.
const border = 8

const max_squares = 1 << 20

// A square is 16 steps across, and a step is a power of two units.
type StepBits = Int where 0 <= it <= 24

pub type Maps {
  pub readonly grid: Grid,
  size: Length,
  cover: Cover,
  squares: Squares,

  // The size for each square, in steps. The last is always 0.
  hidden_steps: List<u8>,
}

data Squares { step_bits: StepBits, across: u32, up: u32, limits: Limits }

// Whether they take a pixel to be covered, both as drawn and as snapped.
pub spec fn Maps.knows(self, column: Int, row: Int) -> Bool { @cover.has(column, row) }

// Whether they knew that a pixel is covered, or one of the marks after a position covers it.
pub spec fn Maps.is_taken(self, marks: Columns, at: Int, column: Int, row: Int) -> Bool {
  @knows(column, row) or any front: Int, mark: Packed {
    front > at and marks.has(front, mark) and @grid.covers_both_ways(mark, column, row)
  }
}

// Whether a mark is hidden both ways, and so large that it must overlap what hides it.
pub spec fn Maps.buries(self, marks: Columns, at: Int, mark: Packed) -> Bool {
  not @grid.can_hide_alone(mark) and every column: Int, row: Int {
    if @grid.has(column, row) and @grid.covers_either_way(mark, column, row) {
      @is_taken(marks, at, column, row)
    }
  }
}

// Returns maps that suit marks of this size.
pub fn Maps.new(grid: Grid, size: Length) -> Maps {
  claim result.grid == grid and if grid.is_page() { result.is_sound() }
  claim every column: Int, row: Int { not result.knows(column, row) }

  width = Int(grid.width) * units_per_inch / grid.dpi
  height = Int(grid.height) * units_per_inch / grid.dpi
  for_page = u64(width * height / max_squares).bit_width().ceil_div(2)
  square_bits = max(max(u64(size / 2).bit_width(), for_page), 4)
  (across, up) = (width >> square_bits, height >> square_bits)
  proof if grid.is_page() { squares_fit(grid, width, height, square_bits) }
  Maps {
    grid,
    size,
    cover: Cover.new(grid, size),
    squares: Squares {
      step_bits: StepBits(square_bits - 4),
      across: u32(across),
      up: u32(up),
      limits: grid.limits(),
    },
    hidden_steps: List.filled(across * up + 1, 0),
  }
}

pub fn Maps.suit(self, size: Length) -> Bool { @size / 8 <= size <= 8 * Int(@size) }

// This is the square of a mark that has to be kept, because it's a speck or isn't in any.
inline fn Squares.nowhere(self) -> u32 { @across *% @up }

inline fn Squares.of(self, x: i32, y: i32, size: i32, look: u32) -> u32 {
  (column, row) = (u32.wrap(x >> (@step_bits + 4)), u32.wrap(y >> (@step_bits + 4)))
  has_square = (column < @across) & (row < @up) & (not @limits.is_speck(size, look))
  if has_square { row *% @across +% column } else { @nowhere() }
}

// The marks are in painting order, and are behind all those of the calls before.
pub simd fn Maps.sift(edit self, edit marks: Columns, edit sifted: Sifted) {
  spec is_usable = (old self).is_sound() and (old marks).is_even()
  claim @grid == old @grid and sifted.has_all_of(old sifted) and if is_usable { @is_sound() }
  claim if is_usable {
    every column: Int, row: Int {
      if @knows(column, row) { (old self).is_taken(old marks, -1, column, row) }
    }
  }

  // A mark is only dropped if it's buried.
  claim if is_usable {
    every at: Int, mark: Packed {
      if (old marks).has(at, mark) { sifted.has(mark) or (old self).buries(old marks, at, mark) }
    }
  }

  // A mark whose size is 0 is never larger than its square's.
  marks.resize(marks.count().round_up(group_size))
  var unsure = Group {}
  spec var progress = Progress { examined: marks.count(), positions: [] }
  for number in reverse 0..marks.count() / group_size {
    invariant @grid == old @grid
      and sifted.has_all_of(old sifted)
      and progress.has(unsure, marks, group_size * number)

    (xs, ys) = (marks.xs.chunk(number, group_size), marks.ys.chunk(number, group_size))
    (sizes, looks) = (marks.sizes.chunk(number, group_size), marks.looks.chunk(number, group_size))
    var larger = @find_larger(xs, ys, sizes, looks)
    proof if is_usable {
      progress.skips_the_rest(old self, self, marks, sifted, number, larger)
    }

    while larger != 0 {
      invariant every k in 0..group_size {
        if has_bit(larger, k) { progress.has(unsure, marks, group_size * number + k + 1) }
      }

      invariant if is_usable {
        progress.is_right(old self, self, marks, sifted, group_size * number, larger)
      }

      k = take_last_lane(edit larger)
      unsure.set(Lane(unsure.count), Packed {
        x: Coordinate(xs[k]),
        y: Coordinate(ys[k]),
        size: Length(sizes[k]),
        look: looks[k],
      })

      unsure.count += 1
      spec progress = Progress {
        ..progress,
        positions: progress.positions + [group_size * number + k],
      }

      prove progress.has(unsure, marks, group_size * number + k)
      if unsure.count == group_size {
        spec (before, earlier) = (self, sifted)
        @examine(unsure, edit sifted)
        proof if is_usable {
          progress.examines(
            old self,
            before,
            self,
            marks,
            unsure,
            earlier,
            sifted,
            group_size * number,
            larger,
            group_size * number + k,
          )
        }

        spec progress = Progress { examined: group_size * number + k, positions: [] }
        unsure.count = 0
      }
    }
  }

  spec (before, earlier) = (self, sifted)
  @examine(unsure, edit sifted)
  proof if is_usable {
    progress.examines(old self, before, self, marks, unsure, earlier, sifted, 0, 0, 0)
    padding_is_ignored(old self, old marks, marks)
  }
}

// Returns a bit for each of a group's marks that's larger than its square's size.
inline fn Maps.find_larger(self, xs: [i32], ys: [i32], sizes: [i32], looks: [u32]) -> u64 {
  require xs.size == group_size,
    ys.size == group_size,
    sizes.size == group_size,
    looks.size == group_size
  claim every k in 0..group_size, mark: Packed {
    if mark.x == xs[k] and mark.y == ys[k] and mark.size == sizes[k] and mark.look == looks[k] {
      has_bit(result, k) or @is_small(mark)
    }
  }

  squares = @squares
  var places = [u32(0); group_size], hidden = [i32(0); group_size]
  for k in 0..group_size { places[k] = squares.of(xs[k], ys[k], sizes[k], looks[k]) }
  for k in 0..group_size { hidden[k] = @hidden_steps[places[k]] }
  masks.bitmask_x64(k => sizes[k] > hidden[k] <<% squares.step_bits)
}

// The marks are from front to back.
simd fn Maps.examine(edit self, marks: Group, edit sifted: Sifted) {
  claim @grid == old @grid and sifted.has_all_of(old sifted)
  claim if (old self).is_sound() { (old self).has_examined(self, marks, sifted) }

  squares = @squares
  (bits, scale) = (squares.step_bits, Scale.new(@grid.dpi))

  // A mark's box here has the pixels that any mark of its size in its square could reach.
  var places = [u32(0); group_size], steps = [i32(0); group_size], boxes = Boxes {}
  for k in 0..group_size {
    invariant if @is_sound() {
      every j in 0..k { @is_box_for(boxes.area(j), marks.get(j), steps[j]) }
    }

    places[k] = squares.of(marks.xs[k], marks.ys[k], marks.sizes[k], marks.looks[k])
    steps[k] = ((marks.sizes[k] -% 1) >> bits) +% 1
    (half, side) = (((steps[k] <<% bits) +% 1) >> 1, i32(16 << bits))
    (x, y) = (marks.xs[k] & -side, marks.ys[k] & -side)
    boxes.lefts[k] = scale.nearest(x -% half) -% 1
    boxes.rights[k] = scale.nearest(x +% side +% half) +% 1
    boxes.bottoms[k] = scale.nearest(y -% half) -% 1
    boxes.tops[k] = scale.nearest(y +% side +% half) +% 1
    proof if @is_sound() {
      @box_has_square(boxes.area(k), marks.get(k), steps[k], half, side, x, y)
    }
  }

  (right, top) = (i32(@grid.width) - border, i32(@grid.height) - border)
  in_squares = marks.present() & masks.bitmask_x64(k => places[k] != squares.nowhere())
  droppable = in_squares & masks.bitmask_x64(
    k => (boxes.lefts[k] >= border)
      & (boxes.rights[k] <= right)
      & (boxes.bottoms[k] >= border)
      & (boxes.tops[k] <= top)
  )

  prove every k in 0..group_size {
    if has_bit(in_squares, k) { k < marks.count and squares.has(marks.get(k)) }
  }

  for k in 0..marks.count { @cover.prefetch(boxes.lefts[k], boxes.bottoms[k]) }

  // Only marks of earlier groups can have filled these boxes.
  var full = u64(0), pending = droppable
  while pending != 0 {
    invariant every k in 0..group_size {
      if has_bit(pending, k) { has_bit(droppable, k) }
    }

    invariant if (old self).is_sound() {
      @is_sound() and every k in 0..group_size {
        if has_bit(full, k) { @cover.hides(marks.get(k)) }
      }
    }

    spec before = self
    k = take_lane(edit pending)
    is_full = @cover.is_full(boxes, k)
    edit known = @hidden_steps[places[k]]
    known = max(known, if is_full { u8(min(steps[k], 255)) } else { 0 })
    proof if (old self).is_sound() and is_full {
      before.learns(self, boxes.area(k), marks.get(k), steps[k])
    }

    full |= u64(is_full) << k
  }

  spec learned = self
  proof if (old self).is_sound() { @squares_are_on_page() }
  dropped = droppable & (full | add_all(edit @cover, marks, in_squares & ~full))
  if dropped != 0 { sifted.note_dropped(boxes.hull(dropped)) }
  keep_all(marks, marks.present() & ~dropped, edit sifted)
  proof if (old self).is_sound() { learned.stays_sound(self) }
  prove every k in 0..marks.count {
    if (old self).is_sound() {
      sifted.has(marks.get(k)) or (has_bit(in_squares, k) and hides_lane(learned.cover, marks, k))
    }
  }
}

// Adds the marks that have a bit to the mask, and returns a bit for each of those that's hidden.
inline fn add_all(edit cover: Cover, marks: Group, chosen: u64) -> u64 {
  spec is_usable = every k in 0..group_size {
    if has_bit(chosen, k) { k < marks.count and marks.is_near(k, old cover.grid) }
  }

  claim cover.is_like(old cover) and only_grows(old cover, cover)
  claim if is_usable { is_added(old cover, cover, marks, marks.count) }
  claim if is_usable {
    every k in 0..group_size {
      if has_bit(result, k) { hides_lane(old cover, marks, k) }
    }
  }

  stencils = cover.stencils(marks)
  var hidden = u64(0), pending = chosen
  spec var done = 0
  while pending != 0 {
    invariant every k in 0..group_size {
      if has_bit(pending, k) { k >= done and has_bit(chosen, k) }
    }

    invariant if is_usable {
      done <= marks.count and is_added(old cover, cover, marks, done)
    }

    invariant if is_usable {
      every k in 0..group_size {
        if has_bit(hidden, k) { hides_lane(old cover, marks, k) }
      }
    }

    k = take_lane(edit pending)
    is_hidden = not cover.add(stencils, k, marks.get(k))
    hidden |= u64(is_hidden) << k
    spec done = k + 1
  }

  hidden
}

inline fn keep_all(marks: Group, chosen: u64, edit sifted: Sifted) {
  claim sifted.has_all_of(old sifted)
  claim every k in 0..group_size {
    if has_bit(chosen, k) { sifted.has(marks.get(k)) }
  }

  var pending = chosen
  while pending != 0 {
    invariant every k in 0..group_size {
      if has_bit(chosen, k) { has_bit(pending, k) or sifted.has(marks.get(k)) }
    }

    sifted.keep(marks.get(take_lane(edit pending)))
  }
}

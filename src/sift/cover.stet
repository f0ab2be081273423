// A packed mask of the whole page, which says where the marks in front are sure to hide any other.
//
// It has a bit for each square cell of pixels, which is set once every pixel of the cell is
// covered, both as the marks were drawn and as they're snapped. It may miss such a cell, but is
// never wrong.

part proofs/cover

import masks
import ../marks/columns { Packed, shape_number }
import ../marks/figure { Length, Shape }
import ../marks/grid { Grid, units_per_inch }
import ../marks/group { Boxes, Group, Lane, Outlines, group_size }
import ../marks/overlap
import ../marks/raster { Area, ColumnSpans, Placement, holds, subpixel_bits, subpixels }
import ../util/bits { bits_of }
import ../util/fixed

// Smaller cells hide more marks, and take more time and memory.
const cells_per_mark = 16
const max_cells = 1 << 26

type CellBits = Int where 0 <= it <= 17

// A word holds 32 rows of one column, and the next word holds the same rows of the next column.
pub type Cover {
  pub readonly grid: Grid,
  cell_bits: CellBits,
  across: u32,
  up: u32,
  words: List<u32>,
}
  claim @across == ((@grid.width - 1) >> @cell_bits) + 1
    and @up == ((@grid.height - 1) >> @cell_bits) + 1

// Whether the mask says that a pixel of the page is covered.
pub spec fn Cover.has(self, column: Int, row: Int) -> Bool {
  @grid.has(column, row) and is_set(@words, @across, column >> @cell_bits, row >> @cell_bits)
}

// Whether it has each pixel of the page that a mark covers, either as drawn or as snapped.
pub spec fn Cover.hides(self, mark: Packed) -> Bool {
  every column: Int, row: Int {
    if @grid.has(column, row) and @grid.covers_either_way(mark, column, row) { @has(column, row) }
  }
}

// Returns an empty mask, whose cells suit marks of this size.
pub fn Cover.new(grid: Grid, size: Length) -> Cover {
  claim result.grid == grid and every column: Int, row: Int { not result.has(column, row) }

  for_marks = u64(Int(size) * grid.dpi / units_per_inch / cells_per_mark).bit_width()
  for_page = u64(Int(grid.width) * grid.height / max_cells).bit_width().ceil_div(2)
  cell_bits = CellBits(max(for_marks, for_page))
  (across, up) =
    (((Int(grid.width) - 1) >> cell_bits) + 1, ((Int(grid.height) - 1) >> cell_bits) + 1)
  words = List.filled(across * up.ceil_div(32) + 16, u32(0))
  Cover { grid, cell_bits, across: u32(across), up: u32(up), words }
}

// Returns whether every pixel of a box that's on the page is known to be covered.
pub inline fn Cover.is_full(self, pixels: Boxes, k: Lane) -> Bool {
  claim if result and @grid.area().holds(pixels.area(k)) {
    every column: Int, row: Int {
      if pixels.area(k).has(column, row) { @has(column, row) }
    }
  }

  (left, last) = (pixels.lefts[k] >> @cell_bits, (pixels.rights[k] -% 1) >> @cell_bits)
  (bottom, highest) = (pixels.bottoms[k] >> @cell_bits, (pixels.tops[k] -% 1) >> @cell_bits)
  @are_set(left, last, bottom, highest)
}

inline fn Cover.are_set(self, left: Int, last: Int, bottom: i32, highest: i32) -> Bool {
  spec is_usable = 0 <= left and last < @across and 0 <= bottom and highest < 1 << 21
  claim if result and is_usable {
    every x in left..last + 1, y in bottom..highest + 1 { is_set(@words, @across, x, y) }
  }

  for strip in bottom >> 5..(highest >> 5) + 1 {
    invariant if is_usable {
      every x in left..last + 1, y in bottom..highest + 1 {
        if y / 32 < strip { is_set(@words, @across, x, y) }
      }
    }

    rows = bits_of(bottom -% 32 *% strip, highest +% 1 -% 32 *% strip)
    for column in left..last + 1 by 16 {
      invariant if is_usable {
        every x in left..min(column, last + 1), y in bottom..highest + 1 {
          if y / 32 == strip { is_set(@words, @across, x, y) }
        }
      }

      at = Int(strip) * @across + column
      words = @words[at..at + 16]
      gaps = masks.bitmask_x16(lane => rows & ~words[lane] != 0)
      if u64(gaps).trailing_zeros() <= min(last - column, 15) { return false }
    }
  }

  true
}

// Asks the memory for the words under a pixel.
pub inline fn Cover.prefetch(self, column: i32, row: i32) {
  @words.prefetch(Int(row >> @cell_bits >> 5) * @across + (column >> @cell_bits))
}

// Two outlines for each mark, which are measured in cells, and the cells that they may reach. A
// mark covers all of a cell that's in both, and none of a cell that's in neither.
pub data Stencils { first: Outlines, second: Outlines, cells: Boxes = Boxes {} }

pub spec fn Cover.suits(self, stencils: Stencils, k: Lane, mark: Packed) -> Bool {
  (first, second) = (stencils.first.at(k, mark.shape()), stencils.second.at(k, mark.shape()))
  are_outlines_of(first, second, mark, @grid, @cell_bits)
    and is_box_of(stencils.cells.area(k), first, second, @across, @up)
}

pub spec fn Cover.is_like(self, other: Cover) -> Bool {
  @grid == other.grid and @cell_bits == other.cell_bits
}

// Only those of marks whose centers are near the page mean anything.
pub simd fn Cover.stencils(self, marks: Group) -> Stencils {
  claim every k in 0..group_size {
    if marks.is_near(k, @grid) { @suits(result, k, marks.get(k)) }
  }

  var stencils = Stencils { first: marks.as_drawn(@grid), second: marks.as_snapped(@grid) }
  (bits, across, up) = (@cell_bits, i32(@across), i32(@up))
  edit a = stencils.first
  edit b = stencils.second
  if bits > 0 {
    // Each way, the slack is how far a center may be from the one between the two, and a pixel from
    // the middle of its cell. The rest is for rounding.
    in_cell = i32(((1 << bits) - 1) * (subpixels / 2) + (1 << bits) + 1)
    for k in 0..group_size {
      invariant every j in 0..k {
        if marks.is_near(j, @grid) {
          are_outlines_of(marks.placed(a, j), marks.placed(b, j), marks.get(j), @grid, bits)
        }
      }

      (x, y) = (a.xs[k] -% b.xs[k], a.ys[k] -% b.ys[k])
      slack = (max(max(x, 0 -% x), max(y, 0 -% y)) >> 1) +% in_cell
      margin = ((slack *% growths[shape_number(marks.looks[k])]) >> 4) +% 2
      (least, most) = (min(a.radii[k], b.radii[k]), max(a.radii[k], b.radii[k]))
      a.xs[k] = (a.xs[k] +% b.xs[k]) >> (bits + 1)
      a.ys[k] = (a.ys[k] +% b.ys[k]) >> (bits + 1)
      (b.xs[k], b.ys[k]) = (a.xs[k], a.ys[k])
      a.radii[k] = max(least -% margin, 0) >> bits
      b.radii[k] = ((most +% margin) >> bits) +% 1
      proof if marks.is_near(k, @grid) {
        ways_are_close(@grid, marks.get(k))
        prove slack == slack_of(@grid.drawn(marks.get(k)), @grid.snapped(marks.get(k)), bits)
        prove margin == margin_of(marks.get(k).shape(), slack)

        cell_outlines(
          marks.placed(a, k),
          marks.placed(b, k),
          marks.get(k),
          @grid,
          bits,
          slack,
          margin,
        )
      }
    }
  }

  prove every k in 0..group_size {
    if marks.is_near(k, @grid) {
      are_outlines_of(marks.placed(a, k), marks.placed(b, k), marks.get(k), @grid, bits)
    }
  }

  edit cells = stencils.cells
  for k in 0..group_size {
    cells.lefts[k] = max(cell_after(min(a.xs[k] -% a.radii[k], b.xs[k] -% b.radii[k])), 0)
    cells.rights[k] = min(cell_after(max(a.xs[k] +% a.radii[k], b.xs[k] +% b.radii[k])), across)
    cells.bottoms[k] = max(cell_after(min(a.ys[k] -% a.radii[k], b.ys[k] -% b.radii[k])), 0)
    cells.tops[k] = min(cell_after(max(a.ys[k] +% a.radii[k], b.ys[k] +% b.radii[k])), up)
  }

  stencils
}

inline fn cell_after(position: i32) -> i32 { (position +% subpixels / 2) >> subpixel_bits }

// How many 16ths a shape's radius has to grow by, to hold the shape when that's moved by 1 each
// way.
table growth(shape: Shape) -> i32 {
  :circle   => 23
  :square   => 16
  :diamond  => 32
  :triangle => 48
}

const growths: [i32; 4] = fixed.filled_by(k => growth(Shape.all[k]))

// Adds a mark behind the others. Returns false only if it shows nowhere on the page, either as
// drawn or as snapped.
pub inline fn Cover.add(edit self, stencils: Stencils, k: Lane, mark: Packed) -> Bool {
  spec is_usable = (old self).suits(stencils, k, mark)
  claim @is_like(old self)
  claim if not result { @words == old @words }
  claim if is_usable and not result { (old self).hides(mark) }
  claim every column: Int, row: Int {
    if (old self).has(column, row) { @has(column, row) }
  }

  // It's never wrong.
  claim if is_usable {
    every column: Int, row: Int {
      if @has(column, row) {
        (old self).has(column, row) or @grid.covers_both_ways(mark, column, row)
      }
    }
  }

  has_gaps = stamp(edit @words, @across, stencils, k, mark.shape())
  has_gaps
}

// Sets the cells that are in both outlines. Returns whether any that's in either may have been
// clear.
inline fn stamp(edit words: [u32], across: u32, stencils: Stencils, k: Lane, shape: Shape) -> Bool {
  spec one = stencils.first.at(k, shape)
  spec other = stencils.second.at(k, shape)
  spec box = stencils.cells.area(k)
  spec is_usable = one.is_near() and other.is_near() and is_in_mask(box, across)
  claim only_gains(old words, words) and (result or words == old words)
  claim if is_usable { is_stamped(old words, words, across, one, other) }
  claim if is_usable and not result {
    was_full(old words, across, one, other, box, box.columns.end, 0)
  }

  Stencils { first, second, cells } = stencils
  var gaps = [u32(0); 16]
  for column in Int(cells.lefts[k])..cells.rights[k] by 16 {
    invariant if is_usable and not has_any(gaps) {
      was_full(old words, across, one, other, box, column, 0)
    }

    left = i32.wrap(subpixels * column)
    a = raster.column_spans(shape, first.radii[k], first.xs[k] -% left, first.ys[k])
    b = raster.column_spans(shape, second.radii[k], second.xs[k] -% left, second.ys[k])
    prove if is_usable {
      are_spans_of(a, one, column) and are_spans_of(b, other, column)
    }

    on_page = i32.wrap(across - column)
    for strip in cells.bottoms[k] >> 5..((cells.tops[k] -% 1) >> 5) + 1 {
      invariant only_gains(old words, words) and (has_any(gaps) or words == old words)
      invariant if is_usable { is_stamped(old words, words, across, one, other) }
      invariant if is_usable and not has_any(gaps) {
        was_full(old words, across, one, other, box, column, strip)
      }

      at = Int(strip) * across + column
      spec before = words
      stamp_strip(edit words[at..at + 16], a, b, 32 *% strip, on_page, edit gaps)

      proof if is_usable {
        strip_is_stamped(before, words, across, a, b, one, other, column, strip)
      }
    }
  }

  masks.bitmask_x16(lane => gaps[lane] != 0) != 0
}

inline fn stamp_strip(
  edit words: [u32],
  a: ColumnSpans,
  b: ColumnSpans,
  row: i32,
  on_page: i32,
  edit gaps: [u32; 16],
) {
  require words.size == 16
  claim if not has_any(gaps) { not has_any(old gaps) and words == old words }
  claim every lane in 0..16 {
    (in_a, in_b) = (rows_of(a, lane, row), rows_of(b, lane, row))
    gaps[lane] == (old gaps)[lane] | ((in_a | in_b) & ~(old words)[lane])
      and words[lane] == (old words)[lane] | if lane < on_page { in_a & in_b } else { 0 }
  }

  var after = [u32(0); 16]
  for lane in 0..16 {
    (in_a, in_b) = (rows_of(a, lane, row), rows_of(b, lane, row))
    gaps[lane] |= (in_a | in_b) & ~words[lane]
    after[lane] = if i32(lane) < on_page { words[lane] | (in_a & in_b) } else { words[lane] }
  }

  for lane in 0..16 { words[lane] = after[lane] }
  prove every lane in 0..16 {
    if gaps[lane] == 0 { (old gaps)[lane] == 0 and words[lane] == (old words)[lane] }
  }
}

inline fn rows_of(spans: ColumnSpans, lane: masks.Lane16, row: i32) -> u32 {
  bits_of(spans.starts[lane] -% row, spans.ends[lane] -% row)
}

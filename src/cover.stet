// A packed mask of the whole page, which says where the marks in front are sure to hide any other.
//
// It has a bit for each square cell of pixels, which is set once every pixel of the cell is
// covered, both as the marks were drawn and as they're snapped. It may miss such a cell, but is
// never wrong.

import masks
import ./canvas { bits_of }
import ./columns { shape_number }
import ./figure { Length, Shape }
import ./fixed
import ./grid { Grid, units_per_inch }
import ./group { Boxes, Group, Lane, Outlines, group_size }
import ./raster { subpixel_bits, subpixels }

// Smaller cells hide more marks, and take more time and memory.
const cells_per_mark = 16
const max_cells = 1 << 26

type CellBits = Int where 0 <= it <= 17

// A word holds 32 rows of one column, and the next word holds the same rows of the next column.
pub type Cover { grid: Grid, cell_bits: CellBits, across: u32, up: u32, words: List<u32> }

// Returns an empty mask, whose cells suit marks of this size.
pub fn Cover.new(grid: Grid, size: Length) -> Cover {
  for_marks = u64(Int(size) * grid.dpi / units_per_inch / cells_per_mark).bit_width()
  for_page = u64(Int(grid.width) * grid.height / max_cells).bit_width().ceil_div(2)
  cell_bits = CellBits(max(for_marks, for_page))
  across = Int(grid.width).ceil_div(1 << cell_bits)
  up = Int(grid.height).ceil_div(1 << cell_bits)
  words = List.filled(across * up.ceil_div(32) + 16, u32(0))
  Cover { grid, cell_bits, across: u32(across), up: u32(up), words }
}

// Returns whether every pixel of a box that's on the page is known to be covered.
pub inline fn Cover.is_full(self, pixels: Boxes, k: Lane) -> Bool {
  (left, last) = (Int(pixels.lefts[k] >> @cell_bits), Int((pixels.rights[k] -% 1) >> @cell_bits))
  (bottom, highest) = (pixels.bottoms[k] >> @cell_bits, (pixels.tops[k] -% 1) >> @cell_bits)
  for strip in bottom >> 5..=highest >> 5 {
    rows = bits_of(bottom -% 32 *% strip, highest +% 1 -% 32 *% strip)
    for column in left..last + 1 by 16 {
      at = Int(strip) * @across + column
      words = @words[at..at + 16]
      gaps = masks.bitmask_x16(lane => rows & ~words[lane] != 0)
      if u64(gaps).trailing_zeros() <= min(last - column, 15) { return false }
    }
  }

  true
}

// Asks the memory for the words under a pixel.
pub inline fn Cover.prefetch(self, column: i32, row: i32) {
  @words.prefetch(Int(row >> @cell_bits >> 5) * @across + (column >> @cell_bits))
}

// Two outlines for each mark, which are measured in cells, and the cells that they may reach. A
// mark covers all of a cell that's in both, and none of a cell that's in neither.
pub data Stencils { first: Outlines, second: Outlines, cells: Boxes = Boxes {} }

// Only those of marks whose centers are on the page mean anything.
pub simd fn Cover.stencils(self, marks: Group) -> Stencils {
  var stencils = Stencils { first: marks.as_drawn(@grid), second: marks.as_snapped(@grid) }
  (bits, across, up) = (@cell_bits, i32(@across), i32(@up))
  edit a = stencils.first
  edit b = stencils.second
  if bits > 0 {
    // Each way, the slack is how far a center may be from the one between the two, and a pixel from
    // the middle of its cell. The rest is for rounding.
    in_cell = i32(((1 << bits) - 1) * (subpixels / 2) + (1 << bits) + 1)
    for k in 0..group_size {
      (x, y) = (a.xs[k] -% b.xs[k], a.ys[k] -% b.ys[k])
      slack = (max(max(x, 0 -% x), max(y, 0 -% y)) >> 1) +% in_cell
      margin = ((slack *% growths[shape_number(marks.looks[k])]) >> 4) +% 2
      (least, most) = (min(a.radii[k], b.radii[k]), max(a.radii[k], b.radii[k]))
      a.xs[k] = (a.xs[k] +% b.xs[k]) >> (bits + 1)
      a.ys[k] = (a.ys[k] +% b.ys[k]) >> (bits + 1)
      (b.xs[k], b.ys[k]) = (a.xs[k], a.ys[k])
      a.radii[k] = max(least -% margin, 0) >> bits
      b.radii[k] = ((most +% margin) >> bits) +% 1
    }
  }

  edit cells = stencils.cells
  for k in 0..group_size {
    cells.lefts[k] = max(cell_after(min(a.xs[k] -% a.radii[k], b.xs[k] -% b.radii[k])), 0)
    cells.rights[k] = min(cell_after(max(a.xs[k] +% a.radii[k], b.xs[k] +% b.radii[k])), across)
    cells.bottoms[k] = max(cell_after(min(a.ys[k] -% a.radii[k], b.ys[k] -% b.radii[k])), 0)
    cells.tops[k] = min(cell_after(max(a.ys[k] +% a.radii[k], b.ys[k] +% b.radii[k])), up)
  }

  stencils
}

inline fn cell_after(position: i32) -> i32 { (position +% subpixels / 2) >> subpixel_bits }

// How many 16ths a shape's radius has to grow by, to hold the shape when that's moved by 1 each
// way.
table growth(shape: Shape) -> i32 {
  :circle   => 23
  :square   => 16
  :diamond  => 32
  :triangle => 48
}

const growths: [i32; 4] = fixed.filled_by(k => growth(Shape.all[k]))

// Adds a mark behind the others. Returns false only if it shows nowhere on the page, either as
// drawn or as snapped.
pub inline fn Cover.add(edit self, stencils: Stencils, k: Lane, shape: Shape) -> Bool {
  Stencils { first, second, cells } = stencils
  var gaps = [u32(0); 16]
  for column in Int(cells.lefts[k])..cells.rights[k] by 16 {
    left = i32.wrap(subpixels * column)
    a = raster.column_spans(shape, first.radii[k], first.xs[k] -% left, first.ys[k])
    b = raster.column_spans(shape, second.radii[k], second.xs[k] -% left, second.ys[k])
    on_page = i32.wrap(@across - column)
    for strip in cells.bottoms[k] >> 5..=(cells.tops[k] -% 1) >> 5 {
      at = Int(strip) * @across + column
      edit words = @words[at..at + 16]
      row = 32 *% strip
      var after = [u32(0); 16]
      for lane in 0..16 {
        in_a = bits_of(a.starts[lane] -% row, a.ends[lane] -% row)
        in_b = bits_of(b.starts[lane] -% row, b.ends[lane] -% row)
        gaps[lane] |= (in_a | in_b) & ~words[lane]
        after[lane] = if i32(lane) < on_page { words[lane] | (in_a & in_b) } else { words[lane] }
      }

      for lane in 0..16 { words[lane] = after[lane] }
    }
  }

  masks.bitmask_x16(lane => gaps[lane] != 0) != 0
}

// A packed mask of the whole page, which says where the marks in front are sure to hide any other.
//
// It has a bit for each square cell of pixels, which is set once every pixel of the cell is
// covered, both as the marks were drawn and as they're snapped. It may miss such a cell, but is
// never wrong.

import masks
import ./canvas { bits_of }
import ./figure { Length, Mark, Shape }
import ./grid { Grid, units_per_inch }
import ./raster { Area, Outline, Radius, Span, subpixels }

// Smaller cells hide more marks, and take more time and memory.
const cells_per_mark = 16
const max_cells = 1 << 26

type CellBits = Int where 0 <= it <= 21

// A word holds 32 rows of one column, and the next word holds the same rows of the next column.
pub type Cover { grid: Grid, cell_bits: CellBits, across: Size, up: Size, words: List<u32> }

// Returns an empty mask, whose cells suit marks of this size.
pub fn Cover.new(grid: Grid, size: Length) -> Cover {
  for_marks = u64(Int(size) * grid.dpi / units_per_inch / cells_per_mark).bit_width()
  for_page = u64(Int(grid.width) * grid.height / max_cells).bit_width().ceil_div(2)
  cell_bits = CellBits(max(for_marks, for_page))
  (across, up) =
    (Int(grid.width).ceil_div(1 << cell_bits), Int(grid.height).ceil_div(1 << cell_bits))
  Cover { grid, cell_bits, across, up, words: List.filled(across * up.ceil_div(32) + 16, 0) }
}

// Returns whether every pixel of an area on the page is known to be covered.
pub inline fn Cover.is_full(self, area: Area) -> Bool {
  (left, right) = (area.columns.start >> @cell_bits, ((area.columns.end - 1) >> @cell_bits) + 1)
  (bottom, top) = (area.rows.start >> @cell_bits, ((area.rows.end - 1) >> @cell_bits) + 1)
  for strip in bottom >> 5..=(top - 1) >> 5 {
    rows = bits_of(i32(bottom - 32 * strip), i32(top - 32 * strip))
    for column in left..right by 16 {
      words = @words[strip * @across + column..][..16]
      gaps = masks.bitmask_x16(k => rows & ~words[k] != 0)
      if Int(gaps).trailing_zeros() < min(right - column, 16) { return false }
    }
  }

  true
}

// Adds a mark behind the others. Returns false only if it shows nowhere on the page, either as
// drawn or as snapped.
pub inline fn Cover.add(edit self, mark: Mark) -> Bool {
  (first, second) = @outlines_of(mark)
  columns = first.columns().hull(second.columns()).common(Span { start: 0, end: @across })
  rows = first.rows().hull(second.rows()).common(Span { start: 0, end: @up })
  if columns.is_empty() | rows.is_empty() { return false }

  var gaps = [u32(0); 16]
  for column in columns.start..columns.end by 16 {
    a = raster.column_spans(mark.shape, first.radius, first.x - subpixels * column, first.y)
    b = raster.column_spans(mark.shape, second.radius, second.x - subpixels * column, second.y)
    on_page = i32(@across - column)
    for strip in rows.start >> 5..=(rows.end - 1) >> 5 {
      edit words = @words[strip * @across + column..][..16]
      row = i32(32 * strip)
      var after = [u32(0); 16]
      for k in 0..16 {
        in_a = bits_of(a.starts[k] -% row, a.ends[k] -% row)
        in_b = bits_of(b.starts[k] -% row, b.ends[k] -% row)
        gaps[k] |= (in_a | in_b) & ~words[k]
        after[k] = if i32(k) < on_page { words[k] | (in_a & in_b) } else { words[k] }
      }

      for k in 0..16 { words[k] = after[k] }
    }
  }

  masks.bitmask_x16(k => gaps[k] != 0) != 0
}

// Returns two outlines that are measured in cells. The mark covers all of a cell that's in both,
// and none of a cell that's in neither.
inline fn Cover.outlines_of(self, mark: Mark) -> (Outline, Outline) {
  (drawn, snapped) = (@grid.outline(mark), @grid.snap(mark).outline())
  if @cell_bits == 0 { return (drawn, snapped) }

  // Each way, this is how far a center may be from the one between them, and a pixel from the
  // middle of its cell. The rest is for rounding.
  cell = 1 << @cell_bits
  apart = max((drawn.x - snapped.x).abs(), (drawn.y - snapped.y).abs())
  slack = apart / 2 + (cell - 1) * (subpixels / 2) + cell + 1
  margin = slack * growth(mark.shape) / 64 + 2
  inner = Outline {
    x: (drawn.x + snapped.x) >> (@cell_bits + 1),
    y: (drawn.y + snapped.y) >> (@cell_bits + 1),
    radius: Radius(max(min(drawn.radius, snapped.radius) - margin, 0) >> @cell_bits),
    shape: mark.shape,
  }

  (
    inner,
    Outline {
      ..inner,
      radius: Radius(((max(drawn.radius, snapped.radius) + margin) >> @cell_bits) + 1),
    },
  )
}

// How many 64ths a shape's radius has to grow by, to hold the shape when that's moved by 1 each
// way.
table growth(shape: Shape) -> Int {
  :circle   => 91
  :square   => 64
  :diamond  => 128
  :triangle => 192
}

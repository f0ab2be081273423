// Why one pixel, or four, can stand for a whole area.
part of shapes

// How far a pixel's center is from a mark's, in half pixels.
spec fn offset(pixel: Int, start: Int, size: Int) -> Int { 2 * (pixel - start) + 1 - size }

proof fn in_half_pixels(mark: Snapped, column: Int, row: Int) {
  spec (x, y) = (offset(column, mark.left, mark.size), offset(row, mark.bottom, mark.size))
  claim paints(mark, column, row)
    == (box_of(mark).has(column, row) and raster.is_inside(mark.shape, mark.size, x, y))
}

// Whether a pixel is at least as far inside a mark as another is, both ways.
spec fn is_nearer(mark: Snapped, column: Int, row: Int, near_column: Int, near_row: Int) -> Bool {
  offset(near_column, mark.left, mark.size).abs() <= offset(column, mark.left, mark.size).abs()
    and if mark.shape is :triangle {
      mark.bottom <= near_row <= row
    } else {
      offset(near_row, mark.bottom, mark.size).abs() <= offset(row, mark.bottom, mark.size).abs()
    }
}

proof fn paints_nearer(mark: Snapped, column: Int, row: Int, near_column: Int, near_row: Int) {
  claim if paints(mark, column, row) and is_nearer(mark, column, row, near_column, near_row) {
    paints(mark, near_column, near_row)
  }

  in_half_pixels(mark, column, row)
  in_half_pixels(mark, near_column, near_row)
  squares_rise(offset(near_row, mark.bottom, mark.size), offset(row, mark.bottom, mark.size))
}

proof fn squares_rise(a: Int, b: Int) {
  claim if a.abs() <= b.abs() { a * a <= b * b }
}

proof fn paints_between_corners(mark: Snapped, area: Area, column: Int, row: Int) {
  spec (left, right) = (area.columns.start, area.columns.end - 1)
  spec (bottom, top) = (area.rows.start, area.rows.end - 1)
  claim if area.has(column, row)
      and paints(mark, left, bottom)
      and paints(mark, right, bottom)
      and paints(mark, left, top)
      and paints(mark, right, top) {
    paints(mark, column, row)
  }

  paints_nearer(mark, right, bottom, column, row)
  paints_nearer(mark, left, top, column, row)
}

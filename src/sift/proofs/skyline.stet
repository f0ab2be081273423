// Why a skyline is never wrong.
part of skyline

spec fn are_bounded(edges: [i32]) -> Bool {
  every edge in edges { -far <= edge <= far }
}

spec fn is_width(width: Int, radius: Int) -> Bool { width == missed or -1 <= width <= radius }

spec fn is_between(shape: Shape, radius: Int, x: Int, y: Int, least: Int, most: Int) -> Bool {
  if holds(shape, radius, x, y) { x.abs() <= most } else { x.abs() > least }
}

// Whether these are the widths of a mark in the row that's this far above its own.
spec fn are_widths(shape: Shape, radius: Int, row: Int, least: Int, most: Int) -> Bool {
  is_width(least, radius)
    and is_width(most, radius)
    and every y in 256 * row - 127..256 * row + 129, x: Int {
      is_between(shape, radius, x, y, least, most)
    }
}

spec fn DrawnSkyline.has_widths(self) -> Bool {
  @least.size == @most.size
    and 16 * @most.size > 2 * rows_below(@radius)
    and every g in 0..@most.size, k in 0..16 {
      are_widths(@shape, @radius, 16 * g + k - rows_below(@radius), @least[g][k], @most[g][k])
    }
}

// Whether one of a mark's rows is covered, when its center is between these two.
spec fn DrawnSkyline.allows(self, row: Int, g: Int, k: Int, after: Int, before: Int) -> Bool {
  at = row + 16 * g + k
  0 <= g < @most.size
    and 0 <= k < 16
    and 0 <= at < @lefts.size
    and at < @rights.size
    and after >= @lefts[at] + @most[g][k]
    and before <= @rights[at] - @most[g][k]
}

proof fn DrawnSkyline.range_is_hidden(self, row: Int, after: Int, before: Int) {
  require @is_sound(), every g in 0..@most.size, k in 0..16 { @allows(row, g, k, after, before) }
  claim every x in after + 1..before, y in 256 * row
      ..256 * row + 256, line in 0..@page_height, column: Int {
        if @mark_at(x, y).covers(column, line) { @has(column, line) }
      } by {
    i = line - row + rows_below(@radius)
    @row_is_between(i, 256 * column + 128 - x, 256 * line + 128 - y)
  }
}

proof fn DrawnSkyline.row_is_between(self, i: Int, x: Int, y: Int) {
  require @has_widths(),
    0 <= i < 16 * @most.size,
    -127 <= y - 256 * (i - rows_below(@radius)) <= 128
  claim is_between(@shape, @radius, x, y, @least[i / 16][i % 16], @most[i / 16][i % 16])
}

proof fn widened_is_right(old_left: i32, old_right: i32, x: i32, width: i32) {
  spec (left, right) =
    (widened(old_left, old_right, x, width).0, widened(old_left, old_right, x, width).1)

  require 0 <= x <= 1 << 29, width <= 1 << 20, old_left.abs() <= far, old_right.abs() <= far

  claim -far <= left <= far and -far <= right <= far
  claim every column: Int {
    center = 256 * column + 128
    if left < center < right { old_left < center < old_right or (center - x).abs() <= width }
  }
}

proof fn widened_is_covered(before: DrawnSkyline, after: DrawnSkyline, x: i32, row: Int) {
  require before.is_sound(), 0 <= x <= 1 << 29
  require after == DrawnSkyline { ..before, lefts: after.lefts, rights: after.rights }
  require after.lefts.size == before.lefts.size, after.rights.size == before.rights.size

  spec end = row + 16 * before.least.size

  require 0 <= row, end <= before.lefts.size, end <= before.rights.size
  require every at, left in after.lefts { row <= at < end or left == before.lefts[at] }
  require every at, right in after.rights { row <= at < end or right == before.rights[at] }
  require every at in row..end {
    (after.lefts[at], after.rights[at]) == widened(
      before.lefts[at],
      before.rights[at],
      x,
      before.least[(at - row) / 16][(at - row) % 16],
    )
  }

  claim after.is_sound()
  claim every y in 256 * row..256 * row + 256, column: Int, line: Int {
    if after.has(column, line) {
      before.has(column, line) or after.mark_at(x, y).covers(column, line)
    }
  } by {
    i = line - row + rows_below(before.radius)
    if 0 <= i < end - row {
      widened_is_right(
        before.lefts[row + i],
        before.rights[row + i],
        x,
        before.least[i / 16][i % 16],
      )
    }
  }
}

// Whether a snapped mark covers this pixel, from the corner of its box.
spec fn has_pixel(shape: Shape, size: Int, column: Int, row: Int) -> Bool {
  holds(shape, 128 * size, 256 * column + 128 - 128 * size, 256 * row + 128 - 128 * size)
}

spec fn is_inset(shape: Shape, size: Int, row: Int, inset: Int) -> Bool {
  inset <= size and every column: Int {
    has_pixel(shape, size, column, row) == (0 <= inset <= column < size - inset)
  }
}

spec fn spans_have(groups: [Spans], column: Int, at: Int) -> Bool {
  0 <= at < 32 * groups.size
    and groups[at / 32].starts[at % 32] <= column < groups[at / 32].ends[at % 32]
}

spec fn Spans.is_joined(
  self,
  before: Spans,
  insets: [i16],
  first: Int,
  left: i16,
  right: i16,
) -> Bool {
  0 <= first <= insets.size - 32 and every k in 0..32 {
    (@starts[k], @ends[k])
      == joined(before.starts[k], before.ends[k], insets[first + k], left, right)
  }
}

proof fn joined_is_covered(
  before: SnappedSkyline,
  after: [Spans],
  left: i16,
  row: Size,
  has_changed: Bool,
) {
  spec (first, count) = (row / 32, before.insets.size / 32 - 1)

  require before.size <= max_size, -30_000 <= left <= 30_000
  require after.size == before.groups.size,
    first + count <= after.size,
    has_changed or after == before.groups
  require every g, spans in after {
    if first <= g < first + count {
      spans.is_joined(before.groups[g], before.insets, 32 + 32 * g - row, left, left +% before.size)
    } else {
      spans == before.groups[g]
    }
  }

  claim every line in 0..before.page_height, column: Int {
    (at, covers) = (line + before.size, before.mark_at(left, row).covers(column, line))
    (if spans_have(after, column, at) { before.has(column, line) or covers })
      and if covers { spans_have(after, column, at) }
  }
}

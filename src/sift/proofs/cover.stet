// Why the mask is never wrong. Here x and y are a cell's column and row.
part of cover

spec fn is_set(words: [u32], across: Int, x: Int, y: Int) -> Bool {
  0 <= x < across and y >= 0 and has_bit32(words.get(y / 32 * across + x) else 0, y % 32)
}

// Whether a mark covers all of a cell that's in both outlines, and none of one that's in neither.
spec fn are_outlines_of(
  first: Placement,
  second: Placement,
  mark: Packed,
  grid: Grid,
  bits: CellBits,
) -> Bool {
  first.is_near() and second.is_near() and every column: Int, row: Int {
    (x, y) = (column >> bits, row >> bits)
    (if first.covers(x, y) and second.covers(x, y) { grid.covers_both_ways(mark, column, row) })
      and if grid.covers_either_way(mark, column, row) { first.covers(x, y) or second.covers(x, y) }
  }
}

spec fn is_in_mask(box: Area, across: Int) -> Bool {
  0 <= box.columns.start
    and box.columns.end <= across <= 1 << 21
    and 0 <= box.rows.start
    and -(1 << 30) < box.rows.end <= 1 << 21
}

spec fn is_box_of(box: Area, first: Placement, second: Placement, across: Int, up: Int) -> Bool {
  is_in_mask(box, across) and every x in 0..across, y in 0..up {
    if first.covers(x, y) or second.covers(x, y) { box.has(x, y) }
  }
}

proof fn ways_are_close(grid: Grid, mark: Packed) {
  require grid.is_near(mark.x), grid.is_near(mark.y)

  spec (drawn, snapped) = (grid.drawn(mark), grid.snapped(mark))
  claim drawn.is_near() and snapped.is_near()
  claim (drawn.x - snapped.x).abs() <= 128 and (drawn.y - snapped.y).abs() <= 128
}

spec fn slack_of(a: Placement, b: Placement, bits: CellBits) -> Int {
  max((a.x - b.x).abs(), (a.y - b.y).abs()) / 2 + 129 * (1 << bits) - 127
}

spec fn margin_of(shape: Shape, slack: Int) -> Int { slack * growth(shape) / 16 + 2 }

spec fn in_cells(a: Placement, b: Placement, bits: CellBits, radius: Int) -> Placement {
  Placement { x: (a.x + b.x) >> (bits + 1), y: (a.y + b.y) >> (bits + 1), radius, shape: a.shape }
}

proof fn cell_outlines(
  inner: Placement,
  outer: Placement,
  mark: Packed,
  grid: Grid,
  bits: CellBits,
  slack: Int,
  margin: Int,
) {
  spec (a, b) = (grid.drawn(mark), grid.snapped(mark))

  require grid.is_near(mark.x), grid.is_near(mark.y), bits > 0
  require slack == slack_of(a, b, bits), margin == margin_of(mark.shape(), slack)
  require inner == in_cells(a, b, bits, max(min(a.radius, b.radius) - margin, 0) >> bits)
  require outer == in_cells(a, b, bits, ((max(a.radius, b.radius) + margin) >> bits) + 1)

  claim are_outlines_of(inner, outer, mark, grid, bits)

  prove inner.is_near() and outer.is_near() by { cells_are_near(a, b, bits, margin) }
  side = 1 << bits
  prove every column: Int, row: Int {
    (x, y) = (column >> bits, row >> bits)
    (if inner.covers(x, y) { a.covers(column, row) and b.covers(column, row) })
      and if a.covers(column, row) or b.covers(column, row) { outer.covers(x, y) }
  } by {
    within_slack(a.x, b.x, column, bits, slack)
    within_slack(a.y, b.y, row, bits, slack)
    (u, v) = (256 * (column >> bits) + 128 - inner.x, 256 * (row >> bits) + 128 - inner.y)
    is_between(
      a.shape,
      inner.radius,
      outer.radius,
      u,
      v,
      side,
      a.radius,
      256 * column + 128 - a.x,
      256 * row + 128 - a.y,
      slack,
    )
    is_between(
      a.shape,
      inner.radius,
      outer.radius,
      u,
      v,
      side,
      b.radius,
      256 * column + 128 - b.x,
      256 * row + 128 - b.y,
      slack,
    )
  }
}

proof fn cells_are_near(a: Placement, b: Placement, bits: CellBits, margin: Int) {
  require a.is_near(), b.is_near(), bits > 0, 0 <= margin < 1 << 27
  claim in_cells(a, b, bits, max(min(a.radius, b.radius) - margin, 0) >> bits).is_near()

  claim in_cells(a, b, bits, ((max(a.radius, b.radius) + margin) >> bits) + 1).is_near()
}

// A pixel's offset from either center is close to its cell's offset from the center between them.
proof fn within_slack(a: Int, b: Int, pixel: Int, bits: CellBits, slack: Int) {
  require slack >= (a - b).abs() / 2 + 129 * (1 << bits) - 127

  spec offset = (256 * (pixel >> bits) + 128 - ((a + b) >> (bits + 1))) * (1 << bits)
  claim (256 * pixel + 128 - a - offset).abs() <= slack
    and (256 * pixel + 128 - b - offset).abs() <= slack
}

// The offsets u and v are in cells that are `side` across, as the inner and outer radii are.
proof fn is_between(
  shape: Shape,
  inner: Int,
  outer: Int,
  u: Int,
  v: Int,
  side: Int,
  radius: Int,
  x: Int,
  y: Int,
  slack: Int,
) {
  spec margin = margin_of(shape, slack)

  require side > 0, (x - u * side).abs() <= slack, (y - v * side).abs() <= slack
  require inner == 0 or inner * side + margin <= radius, radius + margin <= outer * side

  claim if holds(shape, inner, u, v) { holds(shape, radius, x, y) }
  claim if holds(shape, radius, x, y) { holds(shape, outer, u, v) }

  if holds(shape, inner, u, v) {
    scales(shape, inner, u, v, side)
    grows(shape, inner * side, u * side, v * side, radius, x, y, slack)
  }

  if holds(shape, radius, x, y) {
    grows(shape, radius, x, y, outer * side, u * side, v * side, slack)
  }
}

proof fn scales(shape: Shape, r: Int, x: Int, y: Int, n: Int) {
  require n > 0
  claim holds(shape, r, x, y) == holds(shape, r * n, x * n, y * n)
}

proof fn grows(shape: Shape, r: Int, x: Int, y: Int, larger: Int, u: Int, v: Int, slack: Int) {
  require holds(shape, r, x, y), (u - x).abs() <= slack, (v - y).abs() <= slack
  require larger >= r + margin_of(shape, slack)
  claim holds(shape, larger, u, v)

  if shape is :circle {
    prove (u - x) * (u - x) + (v - y) * (v - y) < (larger - r - 1) * (larger - r - 1) by {
      diagonal_is_short(u - x, v - y, slack, larger - r - 1)
    }

    overlap.sum_is_short(x, y, r + 1, u - x, v - y, larger - r - 1)
  }
}

proof fn diagonal_is_short(x: Int, y: Int, side: Int, length: Int) {
  require x.abs() <= side, y.abs() <= side, 16 * length > 23 * side
  claim x * x + y * y < length * length
}

spec fn only_gains(before: [u32], after: [u32]) -> Bool {
  after.size == before.size and every i, word in before { word & ~after[i] == 0 }
}

spec fn has_any(gaps: [u32; 16]) -> Bool {
  any lane in 0..16 { gaps[lane] != 0 }
}

spec fn is_stamped(
  before: [u32],
  after: [u32],
  across: Int,
  one: Placement,
  other: Placement,
) -> Bool {
  every x: Int, y: Int {
    if is_set(after, across, x, y) {
      is_set(before, across, x, y) or (one.covers(x, y) and other.covers(x, y))
    }
  }
}

// Whether each cell of the box in either outline is set, up to a strip of the 16 from `column` on.
spec fn was_full(
  words: [u32],
  across: Int,
  one: Placement,
  other: Placement,
  box: Area,
  column: Int,
  strip: Int,
) -> Bool {
  every x: Int, y: Int {
    if box.has(x, y)
        and (x < column or (x < column + 16 and y / 32 < strip))
        and (one.covers(x, y) or other.covers(x, y)) {
      is_set(words, across, x, y)
    }
  }
}

spec fn are_spans_of(spans: ColumnSpans, at: Placement, column: Int) -> Bool {
  (every k in 0..16 {
    spans.starts[k] >= -(1 << 23) and spans.ends[k] >= -(1 << 23)
  }) and every x in column..column + 16, y: Int { spans.has(x - column, y) == at.covers(x, y) }
}

proof fn strip_is_stamped(
  before: [u32],
  after: [u32],
  across: Int,
  a: ColumnSpans,
  b: ColumnSpans,
  one: Placement,
  other: Placement,
  column: Int,
  strip: Int,
) {
  spec at = strip * across + column

  require 0 <= column < across,
    0 <= strip <= 1 << 16,
    are_spans_of(a, one, column),
    are_spans_of(b, other, column)
  require after.size == before.size,
    every i, word in after {
      word
        == before[i]
          | if at <= i < at + min(16, across - column) {
            rows_of(a, i - at, i32(32 * strip)) & rows_of(b, i - at, i32(32 * strip))
          } else {
            0
          }
    }

  claim every x: Int, y: Int {
    if is_set(after, across, x, y) and not is_set(before, across, x, y) {
      one.covers(x, y) and other.covers(x, y)
    }
  }
}

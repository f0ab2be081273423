import random
import ../marks/raster { Span }
import ../testing/model
import ../testing/samples { group_of, mark, outline_in }

const page = Grid { dpi: 72, width: 70, height: 40 }

fn Cover.has_all(self, columns: Span, rows: Span) -> Bool {
  var boxes = Boxes {}
  (boxes.lefts[0], boxes.rights[0]) = (i32(columns.start), i32(columns.end))
  (boxes.bottoms[0], boxes.tops[0]) = (i32(rows.start), i32(rows.end))
  @is_full(boxes, 0)
}

fn Cover.has_pixel(self, column: Int, row: Int) -> Bool {
  @has_all(Span { start: column, end: column + 1 }, Span { start: row, end: row + 1 })
}

test "a mark fills only cells that it covers both ways, and reaches all that it touches" (
  seed: u32,
  shape: Shape,
) {
  var rng = random.new(seed)
  one = mark(shape, rng.below(700_000), rng.below(400_000), 1 + rng.below(500_000))
  (drawn, snapped) = (page.outline(one), page.snap(one).outline())
  var cover = Cover.new(page, Length(80_000 << rng.below(4)))
  stencils = cover.stencils(group_of([one]))
  (first, second) = (outline_in(stencils.first, 0, shape), outline_in(stencils.second, 0, shape))
  may_show = cover.add(stencils, 0, Packed.of(one))
  for row in 0..Int(page.height) {
    for column in 0..Int(page.width) {
      (as_drawn, as_snapped) =
        (model.covers(drawn, column, row), model.covers(snapped, column, row))
      if cover.has_pixel(column, row) { expect as_drawn and as_snapped }
      if as_drawn or as_snapped {
        (x, y) = (column >> cover.cell_bits, row >> cover.cell_bits)
        expect may_show and (model.covers(first, x, y) or model.covers(second, x, y))
      }
    }
  }
}

test "an area is full just if each of its pixels is" (seed: u32) {
  var rng = random.new(seed), cover = Cover.new(page, 10_000)
  marks = group_of([mark(:circle, 350_000, 200_000, 600_000)])
  _ = cover.add(cover.stencils(marks), 0, marks.get(0))
  for _ in 0..10 {
    (left, bottom) = (rng.below(40), rng.below(10))
    columns = Span { start: left, end: left + 1 + rng.below(30) }
    rows = Span { start: bottom, end: bottom + 1 + rng.below(30) }
    var is_full = true
    for row in rows.start..rows.end {
      for column in columns.start..columns.end {
        is_full = is_full and cover.has_pixel(column, row)
      }
    }

    expect cover.has_all(columns, rows) == is_full
  }
}

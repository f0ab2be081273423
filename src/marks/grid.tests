import ../testing/model

const black = Color { red: 0, green: 0, blue: 0 }
const inch = Page { width: 720_000, height: 720_000 }

fn snapped_box(dpi: Dpi, x: Coordinate, y: Coordinate, size: figure.Length) -> (Int, Int, Int) {
  snapped = Grid.new(inch, dpi).snap(Mark { x, y, size, color: black, shape: :circle })
  (snapped.left, snapped.bottom, snapped.size)
}

test "a page is rounded up to whole pixels" {
  expect Grid.new(Page { width: 720_000, height: 720_001 }, 300)
    == Grid { dpi: 300, width: 300, height: 301 }
}

test "snapping, worked by hand" {
  expect snapped_box(72, 52_000, 58_000, 20_000) == (4, 5, 2)
  expect snapped_box(72, 52_000, -58_000, 25_000) == (4, -7, 3)
  expect snapped_box(600, 720_000, 0, 30_000) == (588, -12, 25)
}

test "a speck becomes the pixel that it's in" {
  expect snapped_box(72, 59_999, -1, 1) == (5, -1, 1)
}

test "every snapped mark covers its middle pixel" (page: Page, dpi: Dpi, mark: Mark) {
  snapped = Grid.new(page, dpi).snap(mark)
  (column, row) = snapped.middle()
  expect model.covers(snapped.outline(), column, row)
}

test "the largest marks fit at the finest resolution" {
  x = each(-1_000_000_000, 1_000_000_000)
  mark = Mark { x: Coordinate(x), y: 0, size: 144_000_000, color: black, shape: :circle }
  grid = Grid.new(inch, 9600)
  for outline in [grid.outline(mark), grid.snap(mark).outline()] {
    span = outline.columns_in(0)
    expect span.end - span.start == 1_920_000
  }
}

test "a mark under the minimum is snapped as if it had that size, and any other as usual" (
  dpi: Dpi,
  mark: Mark,
  min_size: Length,
) {
  (grid, plain) = (Grid.new(inch, dpi, min_size), Grid.new(inch, dpi))
  expect grid.snap(mark) == plain.snap(model.raised([mark], min_size)[0])
  expect grid.outline(mark) == plain.outline(mark)
}

test "a minimum that snaps to one pixel makes no more marks specks" (dpi: Dpi) {
  expect Grid.new(inch, dpi, Length(units_per_inch / dpi))
      .limits().speck_sizes
      .map(size => Int(size))
    == Shape.all.map(shape => (72_000 * speck_tenths(shape)).ceil_div(dpi))
}

test "a mark's reach has all its pixels, as drawn and as snapped" (
  dpi: Dpi,
  mark: Mark,
  min_size: Length,
) {
  grid = Grid.new(inch, dpi, each(1, min_size))
  for outline in [grid.outline(mark), grid.snap(mark).outline()] {
    expect outline.columns().common(grid.reach(mark.x, mark.size)) == outline.columns()
  }
}

import ../marks/figure { Length, Page }
import ../marks/grid { Dpi }

test "a footprint comes back as it was worked out" (
  page: Page,
  dpi: Dpi,
  mark: Mark,
  min_size: Length,
  place: Place,
) {
  grid = Grid.new(page, dpi, each(1, min_size))
  (footed, snapped) = (Footed.of(mark, grid, place), grid.snap(mark))
  expect footed.snapped() == snapped
  expect footed.footprint() == Area {
    columns: extent(mark.x, mark.size, snapped.left, snapped.size, dpi),
    rows: extent(mark.y, mark.size, snapped.bottom, snapped.size, dpi),
  }
}

test "multiplying by the reciprocal is the same as dividing" (side: Pixels, pixel: Pixels) {
  page = Pixels(1 << 21)
  reciprocal = Cells.new(Grid { dpi: 72, width: page, height: page }, side).reciprocal
  last_cell = (Int(page) - 1) / side * side
  for start in [Int(pixel) - 1, last_cell, max(last_cell - 1, 0)] {
    expect cells(Span { start, end: start + 1 }, reciprocal, page).start == start / side
  }
}

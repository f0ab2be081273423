import ./band { BandBits }
import ./model
import ./samples

test "each view is the smallest box around the pixels where its mark is in front" (
  seed: u32,
  count: u8,
) {
  grid = Grid { dpi: 72, width: 70, height: 45 }
  layout = Layout { grid, band_bits: BandBits(seed % 7), tile_bits: TileBits(3 + seed % 5) }
  marks = samples.few_colors(seed, grid, count / 4)
  var expected = List.filled(marks.size, nowhere)
  for at, top in model.paint(grid, marks.map(mark => mark.outline())) {
    (x, y) = (at % grid.width, at / grid.width)
    pixel = Area { columns: Span { start: x, end: x + 1 }, rows: Span { start: y, end: y + 1 } }
    if top is some(id) { expected[id].take_in(pixel) }
  }

  expect find(marks.reversed(), layout).reversed() == expected
}

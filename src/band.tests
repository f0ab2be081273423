import random
import ./figure { Shape }
import ./model

type BandHeight = i32 where 1 <= it <= 12

test "a span's bits stop at the word's edges" {
  expect bits_of(Span { start: 65, end: 68 }, 64) == 0b1110
  expect bits_of(Span { start: -5, end: 200 }, 64) == u64.max_value()
  expect bits_of(Span { start: 63, end: 65 }, 0) == u64(1) << 63
  expect bits_of(Span { start: 0, end: 64 }, 64) == 0
  expect bits_of(Span { start: 5, end: 3 }, 0) == 0
}

test "painting bands from the front matches painting the page from the back" (
  seed: u32,
  band_height: BandHeight,
) {
  var rng = random.new(seed)
  layout = Layout { grid: Grid { dpi: 72, width: Pixels(each(128, 131)), height: 10 }, band_height }
  outlines = List.filled_by(40, _ => Outline {
    x: rng.between(-2000, 36_000),
    y: rng.between(-1000, 3500),
    radius: rng.below(if rng.below(20) == 0 { 20_000 } else { 1500 }),
    shape: Shape.all[rng.below(4)],
  })

  var pixels = List<Int?>(), shown = Set<Int>()
  for number, ids in layout.sort_into_bands(outlines.size, id => outlines[id]) {
    var band = layout.band(number, 99)
    for id in ids {
      if band.paint_behind(outlines[id], id) { shown.add(id) }
    }

    for row in band.rows.start..band.rows.end {
      for ink in band.row(row) {
        pixels.push(if ink == 99 { none } else { Int(ink) })
      }
    }
  }

  expected = model.paint(layout.grid, outlines)
  expect pixels == expected
  expect shown == Set.of(expected.filter_map(id => id))
}

import random
import ../testing/model
import ./figure { Color, Shape }
import ./grid { Pixel, Pixels }

fn any_mark(edit rng: random.Rng) -> Snapped {
  size = rng.between(1, 24)
  Snapped {
    left: Pixel(rng.between(0, 8) - size / 2),
    bottom: Pixel(rng.between(0, 8) - size / 2),
    size: Pixels(size),
    color: Color.from_rgb(0),
    shape: Shape.all[rng.below(4)],
  }
}

fn any_span(edit rng: random.Rng) -> Span {
  start = rng.between(-6, 10)
  Span { start, end: start + rng.between(1, 8) }
}

fn pixels_of(area: Area) -> List<(Int, Int)> {
  var pixels = List<(Int, Int)>()
  for column in area.columns.start..area.columns.end {
    for row in area.rows.start..area.rows.end { pixels.push((column, row)) }
  }

  pixels
}

test "a mark touches an area if it covers any pixel, and fills it if it covers all" (seed: u32) {
  var rng = random.new(seed)
  for _ in 0..50 {
    mark = any_mark(edit rng)
    area = Area { columns: any_span(edit rng), rows: any_span(edit rng) }
    covered = pixels_of(area).map(((column, row)) => model.covers(mark.outline(), column, row))
    expect touches(mark, area) == covered.has(true)
    expect fills(mark, area) == not covered.has(false)
  }
}

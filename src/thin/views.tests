import ../marks/figure { Color }
import ../marks/grid { Pixel, Pixels }
import ../paint/band { BandBits, TileBits }
import ../testing/model
import ../testing/samples

fn pixel_at(at: Int, grid: Grid) -> Area {
  (x, y) = (at % grid.width, at / grid.width)
  Area { columns: Span { start: x, end: x + 1 }, rows: Span { start: y, end: y + 1 } }
}

test "a mark's views have each pixel where it's in front, and are the smallest boxes that do" (
  seed: u32,
  count: u8,
) {
  grid = Grid { dpi: 72, width: 70, height: 45 }
  layout = Layout { grid, band_bits: BandBits(seed % 7), tile_bits: TileBits(3 + seed % 5) }
  marks = samples.few_colors(seed, grid, count / 4)
  var shown = List.filled(marks.size, List<Area>())
  for at, top in model.paint(grid, marks.map(mark => mark.outline())) {
    if top is some(id) { shown[marks.size - 1 - id].push(pixel_at(at, grid)) }
  }

  found = find(marks.reversed(), layout)
  expect found.map(view => view.id).is_sorted()
  for id, pixels in shown {
    boxes = found.filter(view => view.id == id).map(view => view.area())
    expect pixels.all(pixel => boxes.any(box => box.meets(pixel)))
    for box in boxes {
      inside = pixels.filter(pixel => box.meets(pixel))
      var hull = inside[0]
      for pixel in inside { hull = hull.hull(pixel) }
      expect box == hull
    }
  }
}

fn centered_circle(size: Pixels) -> Snapped {
  edge = Pixel(1000 - size / 2)
  Snapped { left: edge, bottom: edge, size, color: Color.from_rgb(0), shape: :circle }
}

test "the views of a thin ring leave out what's inside it, and a disc has few" {
  grid = Grid { dpi: 72, width: 2000, height: 2000 }
  found = find([centered_circle(1996), centered_circle(2000)], Layout { grid, band_bits: 8 })
  (disc, ring) = (found.filter(view => view.id == 0), found.filter(view => view.id == 1))
  expect disc.size < 100
  expect 8 * ring.sum(view => block.count_for(view.area()))
    < disc.sum(view => block.count_for(view.area()))
}

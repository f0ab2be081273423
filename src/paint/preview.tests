import ../marks/figure { Mark }
import ../testing/model
import ../testing/readers { Picture, read_png }
import ../testing/samples { Kind, mark }
import ./band { BandBits, TileBits }

fn changed_pixels(drawn: Mark) -> Int {
  grid = Grid { dpi: 72, width: 10, height: 10 }
  draw(samples.batches_of([drawn], 1), Layout.new(grid)).changed_pixels
}

test "a mark that's on the grid already changes nothing" {
  expect changed_pixels(mark(each(figure.Shape.all), 45_000, 55_000, 50_000)) == 0
}

test "changes, counted by hand" {
  // This square has three pixels' centers each way, and snaps to two.
  expect changed_pixels(mark(:square, 45_000, 45_000, 24_000)) == 5

  // This speck has no pixel's center, and snaps to one.
  expect changed_pixels(mark(:circle, 41_000, 41_000, 100)) == 1
}

test "the picture and the count match the model" (seed: u32, kind: Kind, count: u8) {
  drawn = samples.cloud(seed, kind, count / 4)
  grid = Grid.new(drawn.page, [30, 72][seed % 2])
  snapped = drawn.marks.map(each_mark => grid.snap(each_mark))
  preview = draw(samples.batches_of(drawn.marks, 20), Layout {
    grid,
    band_bits: BandBits(2 + seed % 5),
    tile_bits: TileBits(3 + seed % 7),
  })

  (before, after) = (model.print_drawn(grid, drawn.marks), model.print_snapped(grid, snapped))
  expect read_png(preview.png) == Picture { width: grid.width, height: grid.height, pixels: after }
  expect preview.changed_pixels == List.filled_by(after.size, i => Int(before[i] != after[i])).sum()
}

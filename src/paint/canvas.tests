import random
import ../marks/columns { shape_shift }
import ../marks/figure { Shape }
import ../marks/grid { Grid, Pixels }
import ../marks/group { each_lane }
import ../marks/raster { Outline }
import ../testing/model

test "painting tiles from the front matches painting the page from the back" (seed: u32) {
  var rng = random.new(seed)
  (width, height) = [(128, 10), (131, 10), (40, 35), (520, 3), (5, 256)][rng.below(5)]
  outlines = List.filled_by(40, _ => Outline {
    x: rng.between(-2000, 256 * width + 2000),
    y: rng.between(-1000, 256 * height + 1000),
    radius: rng.below(if rng.below(20) == 0 { 20_000 } else { 1500 }),
    shape: Shape.all[rng.below(4)],
  })

  // Marks share a few inks, one of which is the background's.
  var marks = Group { count: 40 }, lanes = Outlines {}
  for id, outline in outlines {
    k = 39 - id
    marks.looks[k] = u32((Int(outline.shape) << shape_shift) + id % 7)
    (lanes.xs[k], lanes.ys[k], lanes.radii[k]) =
      (i32(outline.x), i32(outline.y), i32(outline.radius))
  }

  rows = Span { start: 0, end: height }
  var canvas = Canvas.new(rows), blank = Canvas.new(rows), runs = List.filled(height, List<Run>())
  var shown = Set<Int>(), painted_count = 0
  tile_width = [16, 50, 64, max_width][rng.below(4)]
  for left in 0..width by tile_width {
    columns = Span { start: left, end: min(left + tile_width, width) }
    canvas.start(columns)
    each_lane(canvas.paint_behind(marks, lanes), k => { shown.add(39 - k) })

    canvas.finish(0)
    blank.start(columns)
    blank.finish(0)
    painted_count += canvas.add_runs(edit runs, blank)
  }

  var pixels = List<Int>()
  for number, row in runs.reversed() {
    for run in row { pixels.grow_to(number * width + run.end, run.color) }
  }

  expected = model.paint(Grid { dpi: 72, width: Pixels(width), height: Pixels(height) }, outlines)
  expect pixels == expected.map(id => (id else 0) % 7)
  expect painted_count == pixels.count(ink => ink != 0)
  expect shown == Set.of(expected.filter_map(id => id))
}

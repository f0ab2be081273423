import random
import ../marks/grid { Grid, Pixels }
import ../testing/model
import ../testing/samples

// Returns the color at a pixel, and has each list on the way shortened.
fn Pile.search(edit self, marks: [Snapped], bounds: Area, column: Int, row: Int) -> Color? {
  @looks = 1_000_000
  @settle(marks, bounds)
  if edit @halves is some(parts) {
    (first, second) = parts.cut.split(bounds)
    return if first.columns.has(column) and first.rows.has(row) {
      parts.first.search(marks, first, column, row)
    } else {
      parts.second.search(marks, second, column, row)
    }
  }

  top = try @ids.last_where(id => model.covers(marks[id].outline(), column, row))
  marks[top].color
}

test "a pixel has the color of its top mark, however a pile has been shortened" (
  seed: u32,
  count: u8,
) {
  grid = Grid { dpi: 72, width: 70, height: 45 }
  marks = samples.few_colors(seed, grid, count)
  var rng = random.new(seed), heap = Pile {}
  for id, mark in marks {
    heap.add(marks, u32(id), grid.area())
    (column, row) = if id % 2 == 0 { (rng.below(70), rng.below(45)) } else { mark.middle() }
    if grid.area().columns.has(column) and grid.area().rows.has(row) {
      top = marks[..id + 1].last_where(one => model.covers(one.outline(), column, row))
      expect heap.search(marks, grid.area(), column, row) == top?.color
    }
  }
}

test "a block on the edge that many marks share only lists those that show in it" {
  bounds = Grid { dpi: 72, width: 16, height: 32 }.area()
  marks = List.filled_by(100, id => Snapped {
    left: 0,
    bottom: 9,
    size: Pixels(105 - id),
    color: Color.from_rgb(u32(id)),
    shape: :square,
  })

  var heap = Pile {}
  for id in 0..marks.size { heap.add(marks, u32(id), bounds) }
  expect heap.search(marks, bounds, 3, 8) is none
  expect heap.ids == List.filled_by(18, at => u32(82 + at))
}

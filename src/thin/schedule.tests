import ../marks/grid { Pixel }
import ../testing/samples

// The marks are in crowds that lie across the edges of the districts.
test "each mark is scheduled once, and those that share a pixel keep their order" (seed: u32) {
  grid = Grid { dpi: 72, width: 600, height: if seed % 2 == 0 { 600 } else { 60_000 } }
  var marks = List<Snapped>()
  for crowd in 0..6 {
    for mark in samples.few_colors(seed +% u32(crowd), Grid { dpi: 72, width: 9, height: 9 }, 20) {
      (right, up) = (256 * (2 - crowd % 3), 256 * (crowd % 2))
      marks.push(Snapped {
        ..mark,
        left: Pixel(mark.left + right),
        bottom: Pixel(mark.bottom + up),
      })
    }
  }

  order = near_first(marks, grid, short_size: each(4, 1000))
  expect order.sorted() == List.filled_by(marks.size, id => u32(id))
  for position, id in order {
    for earlier in order[..position] {
      expect earlier < id or not on_page(marks[earlier], grid).meets(on_page(marks[id], grid))
    }
  }
}

// With just a few marks, far cells would share a slot, and the marks would keep their order.
test "marks at the two ends of a page are each brought together" {
  grid = Grid { dpi: 72, width: 1000, height: 4 }
  marks =
    List.filled_by(200, id => grid.snap(samples.mark(:square, 9_000_000 * (id % 2), 0, 40_000)))
  expect near_first(marks, grid) == List.filled_by(200, at => u32(2 * (at % 100) + at / 100))
}

test "a large mark at the back doesn't stop small ones from being brought together" {
  grid = Grid { dpi: 72, width: 1000, height: 4 }
  var marks =
    List.filled_by(399, id => grid.snap(samples.mark(:square, 9_000_000 * (id % 2), 0, 40_000)))
  marks.push(grid.snap(samples.mark(:square, 5_000_000, 0, 10_000_000)))
  order = near_first(marks, grid, short_size: 200)
  expect order[..200] == List.filled_by(200, at => u32(2 * (at % 100) + at / 100))
}

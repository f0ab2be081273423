import random
import ../marks/figure { Shape }
import ../marks/grid { Pixel, Pixels }
import ../testing/model
import ../testing/samples

const page = Grid { dpi: 72, width: 70, height: 45 }

fn square(left: Pixel, size: Pixels, rgb: u32) -> Snapped {
  Snapped { left, bottom: 0, size, color: Color.from_rgb(rgb), shape: :square }
}

// These take marks in painting order.
fn verdicts_of(marks: [Snapped], is_lone: [Bool], grid: Grid = page) -> List<Verdict> {
  judge(marks.reversed(), is_lone.reversed(), grid).reversed()
}

fn kept_of(marks: [Snapped], is_lone: [Bool], grid: Grid = page) -> List<Int> {
  verdicts = verdicts_of(marks, is_lone, grid)
  List.filled_by(marks.size, id => id).filter(id => verdicts[id] is not :redundant)
}

test "a mark on its own color is redundant, or spared if it's lone" {
  marks = [square(0, 9, 7), square(1, 2, 7), square(4, 2, 7), square(7, 2, 8)]
  expect verdicts_of(marks, [false, false, true, true]) == [:needed, :redundant, :spared, :needed]
}

test "a dropped mark isn't counted among those behind the next" {
  marks = [square(0, 4, 7), square(2, 4, 7), square(4, 4, 7), square(6, 4, 7)]
  expect kept_of(marks, [false; 4]) == [0, 2, 3]
}

test "just the redundant marks are dropped" (seed: u32, count: u8) {
  marks = samples.few_colors(seed, page, count / 2)
  is_lone = List.filled_by(marks.size, id => (seed + id) % 13 == 0)
  expect kept_of(marks, is_lone) == model.not_redundant(page, marks, is_lone)
}

test "just the redundant marks are dropped, on a page of many blocks" (seed: u32) {
  grid = Grid { dpi: 72, width: 150, height: 130 }
  marks = samples.few_colors(seed, grid, 12).map(mark => Snapped {
    ..mark,
    left: Pixel(mark.left - mark.size),
    bottom: Pixel(mark.bottom - mark.size),
    size: Pixels(3 * mark.size),
  })

  expect kept_of(marks, [false; 12], grid) == model.not_redundant(grid, marks, [false; 12])
}

test "one wrong pixel under a very large mark is found" {
  grid = Grid { dpi: 2400, width: 4000, height: 4000 }
  (back, front) = (square(0, 4000, 7), Snapped { ..square(0, 4000, 7), shape: :circle })
  speck = Snapped { ..square(3333, 1, 8), bottom: 2222 }
  expect kept_of([back, speck, front], [false, true, false], grid) == [0, 1, 2]
  expect kept_of([back, front], [false, false], grid) == [0]
}

fn moved(mark: Snapped, right: Int, up: Int) -> Snapped {
  Snapped { ..mark, left: Pixel(mark.left + right), bottom: Pixel(mark.bottom + up) }
}

// The large marks make the cells large, so their piles are halved several times over.
test "just the redundant marks are dropped, among fine dots and large marks" (seed: u32) {
  grid = Grid { dpi: 72, width: 150, height: 40 }
  var rng = random.new(seed), marks: List<Snapped> = [square(0, 150, 7)]
  for _ in 0..500 {
    size = if rng.below(70) == 0 { rng.between(30, 200) } else { rng.between(1, 3) }
    mark = Snapped {
      ..square(0, Pixels(size), u32(7 + rng.below(2))),
      shape: Shape.all[rng.below(4)],
    }

    marks.push(
      moved(mark, rng.below(150) - size / 2 - size / 4 * rng.below(3), rng.below(40) - size / 2)
    )
  }

  is_lone = List.filled(marks.size, false)
  expect kept_of(marks, is_lone, grid) == model.not_redundant(grid, marks, is_lone)
}

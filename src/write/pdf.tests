import random
import ../marks/figure { Shape }
import ../marks/grid { Pixel, Pixels }
import ../testing/inflate { inflate }
import ../testing/model
import ../testing/readers { read_pdf, read_stamp }

const page = Grid { dpi: 600, width: 100, height: 51 }
const teal = Color { red: 0, green: 128, blue: 255 }

fn dot(left: Int, bottom: Int) -> Snapped {
  Snapped { left: Pixel(left), bottom: Pixel(bottom), size: 3, color: teal, shape: :circle }
}

test "a run of marks, worked by hand" {
  marks = [dot(10, 20), dot(14, 19)]
  stretch = Stretch { marks, first: 0, before: none, is_last: true }
  text = inflate(zlib.join([steps.compress(stretch)]))
  expect text.utf8() == "q\n0 .502 1 rg\n1 0 0 1 10 20 cm/C3 Do\n1 0 0 1 4 -1 cm/C3 Do\nQ\n"
}

test "the page's size is in points" {
  expect file(page, []).contains("/MediaBox[0 0 12 6.12]")
  expect points(Grid { ..page, dpi: 72 }, 100) == "100"
}

test "any marks read back the same" (marks: List<Snapped>) {
  small = marks.map(mark => Snapped { ..mark, size: 1 + mark.size % 40 })
  expect read_pdf(file(page, [small])) == small
}

test "marks read back across runs and pieces" {
  marks = List.filled_by(marks_per_piece + 2, i => dot(i % 7, i % 3))
  expect read_pdf(file(page, [marks[..marks_per_piece].list(), marks[marks_per_piece..].list()]))
    == marks
}

test "marks that often repeat read back the same, however they're split into parts" (seed: u32) {
  var rng = random.new(seed)
  (spread, variety) = ([1, 3, 20, 1100][rng.below(4)], [1, 2, 3][rng.below(3)])
  marks = List.filled_by(rng.below(600), _ => Snapped {
    ..dot(rng.below(spread), rng.below(spread)),
    size: Pixels(9 + rng.below(variety)),
    color: Color { ..teal, red: u8(100 * rng.below(variety)) },
  })

  parts = marks.chunks([1000, 256, 100][rng.below(3)]).map(part => part.list())
  expect read_pdf(file(page, parts + [[]])) == marks
}

test "a long part is cut into stretches" {
  parts = [List.filled(2 * marks_per_piece + 1, dot(0, 0))]
  expect stretches(parts).map(stretch => (stretch.first, stretch.is_last))
    == [(0, false), (marks_per_piece + 1, true)]
}

// Counts the upright sides that are to the right of the pixel's center.
fn encloses(corners: [(Int, Int)], column: Int, row: Int) -> Bool {
  var is_inside = false
  for i, (x, y) in corners {
    (next_x, next_y) = corners[(i + 1) % corners.size]
    expect x == next_x or y == next_y
    if x > column and min(y, next_y) <= row < max(y, next_y) { is_inside = not is_inside }
  }

  is_inside
}

test "a stamp's outline encloses just its pixels" {
  shape = each(Shape.all)
  marks = List.filled_by(13, i => Snapped { ..dot(0, 0), size: Pixels(i + 1), shape })
  written = file(page, [marks])
  for mark in marks {
    corners = read_stamp(written, stamp_of(mark).name()[1..])
    for row in -1..=mark.size {
      for column in -1..=mark.size {
        expect encloses(corners, column, row) == model.covers(mark.outline(), column, row)
      }
    }
  }
}

test "steps compress about as well as they do with a full search" {
  var rng = random.new(1)
  (spread, colors) = each((8, 1), (30, 3))
  marks = List.filled_by(3000, _ => Snapped {
    ..dot(rng.below(spread), rng.below(spread)),
    color: Color { ..teal, red: u8(100 * rng.below(colors)) },
  })

  stream = zlib.join([steps.compress(Stretch { marks, first: 0, before: none, is_last: true })])
  expect stream.size < zlib.join([zlib.compress(inflate(stream))]).size * 105 / 100
}

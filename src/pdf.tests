import ./grid { Pixel }
import ./model
import ./readers { read_pdf, read_stamp }

const page = Grid { dpi: 600, width: 100, height: 51 }
const teal = Color { red: 0, green: 128, blue: 255 }

fn dot(left: Int, bottom: Int) -> Snapped {
  Snapped { left: Pixel(left), bottom: Pixel(bottom), size: 3, color: teal, shape: :circle }
}

test "a run of marks, worked by hand" {
  var text = List<u8>()
  add_run(edit text, [dot(10, 20), dot(14, 19)])
  expect text.utf8() == "q\n0 .502 1 rg\n1 0 0 1 10 20 cm/C3 Do\n1 0 0 1 4 -1 cm/C3 Do\nQ\n"
}

test "the page's size is in points" {
  expect file(page, []).contains("/MediaBox[0 0 12 6.12]")
  expect points(Grid { ..page, dpi: 72 }, 100) == "100"
}

test "any marks read back the same" (marks: List<Snapped>) {
  small = marks.map(mark => Snapped { ..mark, size: 1 + mark.size % 40 })
  expect read_pdf(file(page, small)) == small
}

test "marks read back across runs and pieces" {
  marks = List.filled_by(marks_per_piece + 2, i => dot(i % 7, i % 3))
  expect read_pdf(file(page, marks)) == marks
}

// Counts the upright sides that are to the right of the pixel's center.
fn encloses(corners: [(Int, Int)], column: Int, row: Int) -> Bool {
  var is_inside = false
  for i, (x, y) in corners {
    (next_x, next_y) = corners[(i + 1) % corners.size]
    expect x == next_x or y == next_y
    if x > column and min(y, next_y) <= row < max(y, next_y) { is_inside = not is_inside }
  }

  is_inside
}

test "a stamp's outline encloses just its pixels" {
  shape = each(Shape.all)
  marks = List.filled_by(13, i => Snapped { ..dot(0, 0), size: Pixels(i + 1), shape })
  written = file(page, marks)
  for mark in marks {
    corners = read_stamp(written, "{Char(initial(shape))}{mark.size}")
    for row in -1..=mark.size {
      for column in -1..=mark.size {
        expect encloses(corners, column, row) == model.covers(mark.outline(), column, row)
      }
    }
  }
}

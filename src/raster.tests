import ./model

type Near = Int where -1500 <= it <= 1500
type Small = Int where 0 <= it <= 1500

fn picture(shape: Shape, size: Int) -> Text {
  radius = size * subpixels / 2
  outline = Outline { x: radius, y: radius, radius, shape }
  List
    .filled_by(size, line => {
      span = outline.columns_in(size - 1 - line)
      List.filled_by(size, column => if span.has(column) { "#" } else { "." }).join("")
    })
    .join(" ")
}

test "each shape, worked by hand" {
  expect picture(:circle, 5) == ".###. ##### ##### ##### .###."
  expect picture(:square, 2) == "## ##"
  expect picture(:diamond, 5) == "..#.. .###. ##### .###. ..#.."
  expect picture(:triangle, 5) == "..#.. ..#.. .###. .###. #####"
  expect picture(each(Shape.all), 1) == "#"
}

fn check_against_model(outline: Outline) {
  for row in -13..13 {
    for column in -13..13 {
      is_covered = outline.rows().has(row) and outline.columns_in(row).has(column)
      expect is_covered == model.covers(outline, column, row)
    }
  }
}

test "a row's span has just the pixels whose centers are in the shape" (
  x: Near,
  y: Near,
  radius: Small,
  shape: Shape,
) {
  check_against_model(Outline { x, y, radius, shape })

  // On half pixels, many centers lie exactly on the edge.
  check_against_model(Outline {
    x: x / 128 * 128,
    y: y / 128 * 128,
    radius: radius / 128 * 128,
    shape,
  })
}

import random
import ../testing/model

type Near = Int where -1500 <= it <= 1500
type Small = Int where 0 <= it <= 1500

fn picture(shape: Shape, size: Int) -> Text {
  radius = size * subpixels / 2
  outline = Outline { x: radius, y: radius, radius, shape }
  List
    .filled_by(size, line => {
      span = outline.columns_in(size - 1 - line)
      List.filled_by(size, column => if span.has(column) { "#" } else { "." }).join("")
    })
    .join(" ")
}

test "each shape, worked by hand" {
  expect picture(:circle, 5) == ".###. ##### ##### ##### .###."
  expect picture(:square, 2) == "## ##"
  expect picture(:diamond, 5) == "..#.. .###. ##### .###. ..#.."
  expect picture(:triangle, 5) == "..#.. ..#.. .###. .###. #####"
  expect picture(each(Shape.all), 1) == "#"
}

fn check_against_model(outline: Outline) {
  for row in -13..13 {
    for column in -13..13 {
      is_covered = outline.rows().has(row) and outline.columns_in(row).has(column)
      expect is_covered == model.covers(outline, column, row)
    }
  }
}

test "a row's span has just the pixels whose centers are in the shape" (
  x: Near,
  y: Near,
  radius: Small,
  shape: Shape,
) {
  check_against_model(Outline { x, y, radius, shape })

  // On half pixels, many centers lie exactly on the edge.
  check_against_model(Outline {
    x: x / 128 * 128,
    y: y / 128 * 128,
    radius: radius / 128 * 128,
    shape,
  })
}

fn check_column_spans(outline: Outline) {
  spans = column_spans(outline.shape, i32(outline.radius), i32(outline.x), i32(outline.y))
  for column in 0..16 {
    (start, end) = (Int(spans.starts[column]), Int(spans.ends[column]))
    for row in [start - 1, start, end - 1, end, outline.y / 256, outline.rows().start] {
      expect (start <= row < end) == model.covers(outline, column, row)
    }
  }
}

test "a column's span has just the pixels whose centers are in the shape" (
  seed: u32,
  shape: Shape,
) {
  var rng = random.new(seed)
  for bits in 0..29 {
    radius = rng.below(2 << bits)
    (x, y) = (rng.between(-radius, radius + 4096), rng.between(-radius, radius))
    check_column_spans(Outline { x, y, radius, shape })
    check_column_spans(Outline {
      x: x / 128 * 128,
      y: y / 128 * 128,
      radius: radius / 128 * 128,
      shape,
    })
  }
}

type FloatRadius = Int where 0 <= it <= max_float_radius

test "a float's root is corrected to the exact one" (radius: FloatRadius, step: u8) {
  for r in [radius, max_float_radius - Int(step), radius / 5 * 5] {
    for x in [0, 1, r / 5 * 3, r / 5 * 3 + 1, r * step / 255, r - 1, r] {
      if 0 <= x <= r {
        expect small_root(i32(r - x), i32(r + x)) == (r * r - x * x).isqrt()
      }
    }
  }
}

test "an F32's root is exact on both sides of every square that a tiny circle has" {
  for n in 1..=i32(max_exact_radius) {
    expect tiny_root(n, n) == n and tiny_root(n - 1, n + 1) == n - 1
  }
}

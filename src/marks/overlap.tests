import ../testing/model
import ../testing/samples { mark }

test "marks that only touch don't overlap" {
  expect not overlaps(mark(:circle, 0, 0, 50), mark(:circle, 30, 40, 50))
  expect overlaps(mark(:circle, 0, 0, 50), mark(:circle, 30, 40, 51))
  expect not overlaps(mark(:circle, 0, 0, 100), mark(:square, 40, 50, 20))
  expect overlaps(mark(:circle, 0, 0, 101), mark(:square, 40, 50, 20))
  expect not overlaps(mark(:diamond, 0, 0, 20), mark(:diamond, 10, 10, 20))
}

test "a speck beside a triangle's tip is clear of it, though it's in its box" {
  expect not overlaps(mark(:triangle, 0, 0, 100), mark(each(Shape.all), 40, 40, 2))
  expect overlaps(mark(:triangle, 0, 0, 100), mark(each(Shape.all), 40, -40, 2))
}

test "every pair of shapes matches the model, at every nearby offset" {
  first = mark(each(Shape.all), 0, 0, 20)
  (shape, size) = (each(Shape.all), each(1, 10, 20))
  for x in -21..=21 {
    for y in -21..=21 {
      second = mark(shape, x, y, size)
      expect overlaps(first, second) == model.overlaps(first, second)
    }
  }
}

test "marks of any size match the model" (first: Mark, second: Mark, x: i8, y: i8) {
  expect overlaps(first, second) == model.overlaps(first, second)

  // Marks that are anywhere at all seldom come close.
  step = (Int(first.size) + second.size) / 250
  centered = Mark { ..first, x: 0, y: 0 }
  near = mark(second.shape, x * step, y * step, second.size)
  expect overlaps(centered, near) == model.overlaps(centered, near)
}

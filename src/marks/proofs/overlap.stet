// Why two marks pass the tests in `overlaps` just when they share a point.
part of overlap

spec fn passes_tests(a: Mark, b: Mark) -> Bool {
  boxes_meet(a, b) and match (a.shape, b.shape) {
    (:circle, :circle) => circles_pass(a, b)
    (:circle, _) => circle_passes_all(a.size, b, offset_of(a, b))
    (_, :circle) => circle_passes_all(b.size, a, offset_of(b, a))
    else => slants.all(((u, v)) => polygons_pass(a, b, u, v))
  }
}

spec fn circles_pass(a: Mark, b: Mark) -> Bool {
  (x, y) = (2 * (b.x - a.x), 2 * (b.y - a.y))
  x * x + y * y < (a.size + b.size) * (a.size + b.size)
}

spec fn polygons_pass(a: Mark, b: Mark, u: Int, v: Int) -> Bool {
  gap_along(b, offset_of(a, b), u, v) < a.size * exact_reach(a.shape, u, v)
}

spec fn circle_passes_all(radius: Int, polygon: Mark, offset: Vector) -> Bool {
  slants.all(((u, v)) => circle_passes(radius, polygon, offset, u, v)) and corners.all(((i, j)) => {
    circle_passes(radius, polygon, offset, offset.x + i * polygon.size, offset.y + j * polygon.size)
  })
}

spec fn circle_passes(radius: Int, polygon: Mark, offset: Vector, u: Int, v: Int) -> Bool {
  is_short(gap_along(polygon, offset, u, v), radius, u, v)
}

spec fn is_short(gap: Int, radius: Int, u: Int, v: Int) -> Bool {
  gap <= 0 or gap * gap < radius * radius * (u * u + v * v)
}

spec fn gap_along(polygon: Mark, offset: Vector, u: Int, v: Int) -> Int {
  u * offset.x + v * offset.y - polygon.size * exact_reach(polygon.shape, -u, -v)
}

spec fn exact_reach(shape: Shape, x: Int, y: Int) -> Int {
  match shape {
    :square | :circle => x.abs() + y.abs()
    :diamond => max(x.abs(), y.abs())
    :triangle => max(y, x.abs() - y)
  }
}

proof fn tests_are_exact(a: Mark, b: Mark) {
  claim passes_tests(a, b) == share_a_point(a, b)

  prove every point: Point {
    if contains(a, point) and contains(b, point) { passes_tests(a, b) }
  } by {
    shared_point_passes(a, b, point)
  }

  if passes_tests(a, b) {
    match (a.shape, b.shape) {
      (:circle, :circle) => circles_share(a, b)
      (:circle, _) => circle_and_polygon_share(a, b)
      (_, :circle) => circle_and_polygon_share(b, a)
      else => polygons_share(a, b)
    }
  }
}

// First, no direction parts two marks that share a point.
proof fn shared_point_passes(a: Mark, b: Mark, point: Point) {
  require contains(a, point), contains(b, point)
  claim passes_tests(a, b)

  boxes_meet_at(a, b, point)
  match (a.shape, b.shape) {
    (:circle, :circle) => circles_meet_at(a, b, point)
    (:circle, _) => circle_meets_polygon_at(a, b, point)
    else => polygons_meet_at(a, b, point)
  }
}

spec fn offset_of(a: Mark, b: Mark) -> Vector { Vector { x: 2 * (b.x - a.x), y: 2 * (b.y - a.y) } }

proof fn boxes_meet_at(a: Mark, b: Mark, point: Point) {
  require contains(a, point), contains(b, point)
  claim boxes_meet(a, b)

  unscale(2 * (b.x - a.x), a.size + b.size, point.scale)
  unscale(2 * (a.x - b.x), a.size + b.size, point.scale)
  unscale(2 * (a.y - b.y), a.size + b.size, point.scale)
}

proof fn unscale(less: Int, more: Int, scale: Int) {
  require scale > 0, less * scale < more * scale
  claim less < more
}

proof fn circles_meet_at(a: Mark, b: Mark, point: Point) {
  require contains(a, point), contains(b, point), a.shape is :circle, b.shape is :circle

  claim circles_pass(a, b)

  (x, y, s) = (2 * (b.x - a.x), 2 * (b.y - a.y), point.scale)
  (ax, ay) = (point.x - 2 * a.x * s, point.y - 2 * a.y * s)
  sum_is_short(ax, ay, a.size * s, 2 * b.x * s - point.x, 2 * b.y * s - point.y, b.size * s)
}

pub proof fn sum_is_short(x: Int, y: Int, r: Int, u: Int, v: Int, t: Int) {
  require r > 0, t > 0, x * x + y * y < r * r, u * u + v * v < t * t
  claim (x + u) * (x + u) + (y + v) * (y + v) < (r + t) * (r + t)

  dot_is_short(x, y, u, v)
  products_keep_order(x * x + y * y, r * r, u * u + v * v, t * t)
  if x * u + y * v > r * t {
    products_keep_order(r * t, x * u + y * v, r * t, x * u + y * v)
  }
}

proof fn dot_is_short(x: Int, y: Int, u: Int, v: Int) {
  claim (x * u + y * v) * (x * u + y * v) <= (x * x + y * y) * (u * u + v * v)
}

proof fn products_keep_order(a: Int, b: Int, c: Int, d: Int) {
  require 0 <= a < b, 0 <= c <= d, d > 0
  claim a * c < b * d
}

proof fn within_reach(shape: Shape, radius: Int, x: Int, y: Int, u: Int, v: Int) {
  require is_interior(shape, radius, x, y), u != 0 or v != 0
  claim u * x + v * y < radius * exact_reach(shape, u, v) by { cases shape }
}

proof fn polygon_starts_before(a: Mark, b: Mark, point: Point, u: Int, v: Int) {
  require contains(b, point), u != 0 or v != 0

  spec s = point.scale
  claim gap_along(b, offset_of(a, b), u, v) * s
    < u * (point.x - 2 * a.x * s) + v * (point.y - 2 * a.y * s)

  within_reach(b.shape, b.size * s, point.x - 2 * b.x * s, point.y - 2 * b.y * s, -u, -v)
}

proof fn polygons_meet_along(a: Mark, b: Mark, point: Point, u: Int, v: Int) {
  require contains(a, point), contains(b, point), u != 0 or v != 0
  claim polygons_pass(a, b, u, v)

  s = point.scale
  polygon_starts_before(a, b, point, u, v)
  within_reach(a.shape, a.size * s, point.x - 2 * a.x * s, point.y - 2 * a.y * s, u, v)
}

proof fn polygons_meet_at(a: Mark, b: Mark, point: Point) {
  require contains(a, point), contains(b, point)
  claim every slant in slants { polygons_pass(a, b, slant.0, slant.1) } by {
    polygons_meet_along(a, b, point, slant.0, slant.1)
  }
}

proof fn circle_meets_polygon_along(a: Mark, b: Mark, point: Point, u: Int, v: Int) {
  require contains(a, point), contains(b, point), a.shape is :circle
  claim circle_passes(a.size, b, offset_of(a, b), u, v)

  (s, gap) = (point.scale, gap_along(b, offset_of(a, b), u, v))
  if gap > 0 {
    polygon_starts_before(a, b, point, u, v)
    gap_is_short(point.x - 2 * a.x * s, point.y - 2 * a.y * s, a.size * s, u, v, gap * s)
  }
}

proof fn gap_is_short(x: Int, y: Int, r: Int, u: Int, v: Int, gap: Int) {
  require x * x + y * y < r * r, 0 < gap < u * x + v * y
  claim gap * gap < r * r * (u * u + v * v)

  dot_is_short(x, y, u, v)
  products_keep_order(gap, u * x + v * y, gap, u * x + v * y)
}

proof fn circle_meets_polygon_at(a: Mark, b: Mark, point: Point) {
  require contains(a, point), contains(b, point), a.shape is :circle
  claim circle_passes_all(a.size, b, offset_of(a, b))

  prove every u: Int, v: Int { circle_passes(a.size, b, offset_of(a, b), u, v) } by {
    circle_meets_polygon_along(a, b, point, u, v)
  }
}

// Second, two marks that pass have a point in common. For circles, it's between their centers.
proof fn circles_share(a: Mark, b: Mark) {
  require a.shape is :circle, b.shape is :circle, boxes_meet(a, b), circles_pass(a, b)
  claim share_a_point(a, b)

  (x, y, scale) = (2 * (b.x - a.x), 2 * (b.y - a.y), a.size + b.size)
  circle_scales(scale, x, y, a.size)
  circle_scales(scale, -x, -y, b.size)
  shared_at(a, b, Point { x: 2 * a.x * scale + x * a.size, y: 2 * a.y * scale + y * a.size, scale })
}

proof fn circle_scales(radius: Int, x: Int, y: Int, factor: Int) {
  require x * x + y * y < radius * radius, radius > 0, factor > 0
  claim is_interior(:circle, radius * factor, x * factor, y * factor)

  is_in_circle(radius * factor, x * factor, y * factor)
}

proof fn is_in_circle(radius: Int, x: Int, y: Int) {
  require x * x + y * y < radius * radius, radius > 0
  claim is_interior(:circle, radius, x, y)
}

// For polygons, it's in the column of both that's nearest to the middle of one of them.
proof fn polygons_share(a: Mark, b: Mark) {
  require a.shape is not :circle, b.shape is not :circle, passes_tests(a, b)
  claim share_a_point(a, b)

  (first, second) = (lowest_near(a, b, a.x), lowest_near(a, b, b.x))
  prove polygons_pass(a, b, 1, 1) and polygons_pass(a, b, 1, -1)
  prove polygons_pass(a, b, -1, 1) and polygons_pass(a, b, -1, -1)
  prove polygons_pass(a, b, 2, 1) and polygons_pass(a, b, 2, -1)
  prove polygons_pass(a, b, -2, 1) and polygons_pass(a, b, -2, -1)
  prove (contains(a, first) and contains(b, first))
      or (contains(a, second) and contains(b, second)) by {
    cases 4 * Int(a.shape) + Int(b.shape)
  }

  shared_at(a, b, if contains(a, first) and contains(b, first) { first } else { second })
}

spec fn lowest_near(a: Mark, b: Mark, middle: Int) -> Point {
  left = 8 * max(2 * a.x - a.size, 2 * b.x - b.size) + 1
  right = 8 * min(2 * a.x + a.size, 2 * b.x + b.size) - 1
  x = 2 * max(left, min(16 * middle, right))
  Point { x, y: max(underside(a, x), underside(b, x)) + 1, scale: 16 }
}

spec fn underside(polygon: Mark, x: Int) -> Int {
  16 * (2 * polygon.y - polygon.size)
    + if polygon.shape is :diamond { (x - 32 * polygon.x).abs() } else { 0 }
}

// For a circle and a polygon, it's just inside the polygon's nearest point to the circle's center.
proof fn circle_and_polygon_share(a: Mark, b: Mark) {
  require a.shape is :circle, b.shape is not :circle, boxes_meet(a, b)
  require circle_passes_all(a.size, b, offset_of(a, b))
  claim share_a_point(a, b) and share_a_point(b, a)

  (r, x, y) = (b.size, 2 * (a.x - b.x), 2 * (a.y - b.y))
  mirrored_passes(a, b)
  (u, v) = nearest(b.shape, r, x.abs(), y)
  nearest_is_in_circle(b.shape, r, a.size, x.abs(), y)
  if x >= 0 { edge_is_shared(a, b, u, v) } else { edge_is_shared(a, b, -u, v) }
}

// From here on, the polygon is at the origin, and the circle's center is at x and y, to its right.
spec fn reaches(shape: Shape, r: Int, radius: Int, x: Int, y: Int, u: Int, v: Int) -> Bool {
  is_short(u * x + v * y - r * exact_reach(shape, u, v), radius, u, v)
}

spec fn reaches_all(shape: Shape, r: Int, radius: Int, x: Int, y: Int) -> Bool {
  0 <= x < r + radius
    and y.abs() < r + radius
    and r > 0
    and radius > 0
    and reaches(shape, r, radius, x, y, 1, 1)
    and reaches(shape, r, radius, x, y, 1, -1)
    and reaches(shape, r, radius, x, y, 2, 1)
    and reaches(shape, r, radius, x, y, x - r, y - r)
    and reaches(shape, r, radius, x, y, x - r, y + r)
    and reaches(shape, r, radius, x, y, x - r, y)
    and reaches(shape, r, radius, x, y, x, y - r)
    and reaches(shape, r, radius, x, y, x, y + r)
}

proof fn mirrored_passes(a: Mark, b: Mark) {
  require boxes_meet(a, b), circle_passes_all(a.size, b, offset_of(a, b))

  spec (r, x, y) = (b.size, 2 * (a.x - b.x), 2 * (a.y - b.y))
  claim reaches_all(b.shape, r, a.size, x.abs(), y)

  side = if x >= 0 { 1 } else { -1 }
  mirrored(a, b, -side, -1)
  mirrored(a, b, -side, 1)
  mirrored(a, b, -2 * side, -1)
  mirrored(a, b, side * r - x, r - y)
  mirrored(a, b, side * r - x, -r - y)
  mirrored(a, b, side * r - x, -y)
  mirrored(a, b, -x, r - y)
  mirrored(a, b, -x, -r - y)
}

// The steps here only shorten the search.
proof fn mirrored(a: Mark, b: Mark, u: Int, v: Int) {
  require circle_passes(a.size, b, offset_of(a, b), u, v)

  spec (x, y) = (2 * (a.x - b.x), 2 * (a.y - b.y))
  claim if x >= 0 { reaches(b.shape, b.size, a.size, x, y, -u, -v) }
  claim if x < 0 { reaches(b.shape, b.size, a.size, -x, y, u, -v) }

  prove exact_reach(b.shape, u, -v) == exact_reach(b.shape, -u, -v)
  prove gap_along(b, offset_of(a, b), u, v)
    == -u * x - v * y - b.size * exact_reach(b.shape, -u, -v)
}

// Returns the polygon's nearest point, in tenths.
spec fn nearest(shape: Shape, r: Int, x: Int, y: Int) -> (Int, Int) {
  if shape is :diamond {
    if x + y.abs() <= r { return (10 * x, 10 * y) }
    along = max(0, min(5 * (x - y.abs() + r), 10 * r))
    (along, if y >= 0 { 10 * r - along } else { along - 10 * r })
  } else if shape is :triangle and y > -r and 2 * x + y > r or shape is :triangle and x > r {
    along = max(0, min(2 * (x - 2 * y + 2 * r), 10 * r))
    (along, 10 * r - 2 * along)
  } else {
    (10 * min(x, r), 10 * max(-r, min(y, r)))
  }
}

spec fn is_on_or_in(shape: Shape, r: Int, x: Int, y: Int) -> Bool {
  x.abs() <= r
    and y.abs() <= r
    and (shape is not :diamond or x.abs() + y.abs() <= r)
    and (shape is not :triangle or 2 * x.abs() + y <= r)
}

spec fn is_within(radius: Int, x: Int, y: Int) -> Bool { x * x + y * y < radius * radius }

proof fn nearest_is_in_circle(shape: Shape, r: Int, radius: Int, x: Int, y: Int) {
  require shape is not :circle, reaches_all(shape, r, radius, x, y)

  spec (u, v) = (nearest(shape, r, x, y).0, nearest(shape, r, x, y).1)
  claim is_on_or_in(shape, 10 * r, u, v)
  claim is_within(10 * radius, 10 * x - u, 10 * y - v)

  if shape is :diamond {
    if x + y.abs() > r {
      if x - y.abs() >= r {
        corner_is_within(shape, r, radius, x, y, r, 0)
      } else if y - x >= r {
        corner_is_within(shape, r, radius, x, y, 0, r)
      } else if -y - x >= r {
        corner_is_within(shape, r, radius, x, y, 0, -r)
      } else if y >= 0 {
        prove is_within(10 * radius, 5 * (x + y - r), 5 * (x + y - r))
      } else {
        prove is_within(10 * radius, 5 * (x - y - r), 5 * (r + y - x))
      }
    }
  } else if shape is :triangle and y > -r and 2 * x + y > r or shape is :triangle and x > r {
    if x - 2 * y + 2 * r <= 0 {
      corner_is_within(shape, r, radius, x, y, 0, r)
    } else if x - 2 * y >= 3 * r {
      corner_is_within(shape, r, radius, x, y, r, -r)
    } else {
      prove is_within(10 * radius, 4 * (2 * x + y - r), 2 * (2 * x + y - r))
    }
  } else if x > r and y > r {
    corner_is_within(shape, r, radius, x, y, r, r)
  } else if x > r and y < -r {
    corner_is_within(shape, r, radius, x, y, r, -r)
  } else {
    side_is_within(10 * radius, 10 * x - u, 10 * y - v)
  }
}

proof fn side_is_within(radius: Int, x: Int, y: Int) {
  require x == 0 or y == 0, x.abs() < radius, y.abs() < radius
  claim is_within(radius, x, y)
}

proof fn corner_is_within(shape: Shape, r: Int, radius: Int, x: Int, y: Int, u: Int, v: Int) {
  require reaches(shape, r, radius, x, y, x - u, y - v), radius > 0
  require r * exact_reach(shape, x - u, y - v) == u * (x - u) + v * (y - v)
  claim is_within(10 * radius, 10 * (x - u), 10 * (y - v))

  square = (x - u) * (x - u) + (y - v) * (y - v)
  if square > 0 { unscale(square, radius * radius, square) }
}

// The point is in tenths, from the polygon's center. A tiny step toward that stays in the circle.
proof fn edge_is_shared(a: Mark, b: Mark, u: Int, v: Int) {
  spec (x, y) = (u - 20 * (a.x - b.x), v - 20 * (a.y - b.y))

  require a.shape is :circle, b.shape is not :circle
  require is_on_or_in(b.shape, 10 * b.size, u, v), is_within(10 * a.size, x, y)

  claim share_a_point(a, b) and share_a_point(b, a)

  n = 2 * (x * u + y * v).abs() + u * u + v * v + 1
  step_stays_in_circle(10 * a.size, x, y, u, v, n)
  step_enters_polygon(b.shape, 10 * b.size, u, v, n)
  point = Point { x: 20 * b.x * n + (n - 1) * u, y: 20 * b.y * n + (n - 1) * v, scale: 10 * n }
  prove contains(a, point)
}

proof fn step_stays_in_circle(radius: Int, x: Int, y: Int, u: Int, v: Int, n: Int) {
  require radius > 0, is_within(radius, x, y), n > 2 * (x * u + y * v).abs() + u * u + v * v
  claim is_interior(:circle, radius * n, n * x - u, n * y - v)

  is_in_circle(radius * n, n * x - u, n * y - v)
}

proof fn step_enters_polygon(shape: Shape, r: Int, x: Int, y: Int, n: Int) {
  require shape is not :circle, is_on_or_in(shape, r, x, y), r > 0, n > 0
  claim is_interior(shape, r * n, (n - 1) * x, (n - 1) * y)
}

// Decides exactly whether two marks overlap as they were drawn. Marks that only touch don't.
//
// Two convex shapes are apart just when there's a direction in which one ends before the other
// starts. It's enough to try those that are square to a side, and from a circle's center to a
// corner. Lengths here are doubled, so that a mark's size is its radius.

part proofs/overlap

import ./figure { Mark, Shape }

data Vector { x: Int, y: Int }

fn Vector.dot(self, other: Vector) -> Int { @x * other.x + @y * other.y }

// The directions that are square to a diamond's or a triangle's slanting sides, both ways.
const slants = [(1, 1), (1, -1), (-1, 1), (-1, -1), (2, 1), (2, -1), (-2, 1), (-2, -1)]

// Every polygon's corners are among these, for a radius of 1.
const corners = [(1, 1), (1, -1), (-1, 1), (-1, -1), (1, 0), (-1, 0), (0, 1), (0, -1)]

// Any point with rational coordinates. It's at x / scale and y / scale, in doubled units.
pub spec data Point { x: Int, y: Int, scale: Int }

// Whether a point is inside a mark, and not just on its edge.
pub spec fn contains(mark: Mark, point: Point) -> Bool {
  (x, y) = (point.x - 2 * mark.x * point.scale, point.y - 2 * mark.y * point.scale)
  point.scale > 0 and is_interior(mark.shape, mark.size * point.scale, x, y)
}

pub spec fn is_interior(shape: Shape, radius: Int, x: Int, y: Int) -> Bool {
  x.abs() < radius and y.abs() < radius and match shape {
    :circle => x * x + y * y < radius * radius
    :square => true
    :diamond => x.abs() + y.abs() < radius
    :triangle => 2 * x.abs() + y < radius
  }
}

// This is what every claim means by overlapping.
pub spec fn share_a_point(a: Mark, b: Mark) -> Bool {
  opaque
  any point: Point { contains(a, point) and contains(b, point) }
}

pub spec fn boxes_meet(a: Mark, b: Mark) -> Bool {
  2 * (b.x - a.x).abs() < a.size + b.size and 2 * (b.y - a.y).abs() < a.size + b.size
}

pub proof fn shared_at(a: Mark, b: Mark, point: Point) {
  require contains(a, point), contains(b, point)
  claim share_a_point(a, b) and share_a_point(b, a)
}

pub proof fn sharing_is_close(a: Mark, b: Mark) {
  require share_a_point(a, b)
  claim boxes_meet(a, b)

  tests_are_exact(a, b)
}

pub fn overlaps(a: Mark, b: Mark) -> Bool {
  claim result == share_a_point(a, b) by {
    prove result == passes_tests(a, b)
    tests_are_exact(a, b)
  }

  offset = Vector { x: 2 * (Int(b.x) - a.x), y: 2 * (Int(b.y) - a.y) }
  radii = Int(a.size) + b.size
  if offset.x.abs() >= radii or offset.y.abs() >= radii { return false }

  match (a.shape, b.shape) {
    (:circle, :circle) => offset.dot(offset) < radii * radii
    (:circle, _) => circle_overlaps_polygon(a.size, b, offset)
    (_, :circle) => circle_overlaps_polygon(b.size, a, Vector { x: -offset.x, y: -offset.y })
    else => slants.all(((x, y)) => {
      axis = Vector { x, y }
      near_side(b, offset, axis) < a.size * reach(a.shape, axis)
    })
  }
}

// The circle is at the origin, and the polygon's center is at offset.
fn circle_overlaps_polygon(radius: Int, polygon: Mark, offset: Vector) -> Bool {
  claim result == circle_passes_all(radius, polygon, offset)

  slants.all(((x, y)) => circle_reaches(radius, polygon, offset, Vector { x, y }))
    and corners.all(((x, y)) => {
      corner = Vector { x: offset.x + x * polygon.size, y: offset.y + y * polygon.size }
      circle_reaches(radius, polygon, offset, corner)
    })
}

fn circle_reaches(radius: Int, polygon: Mark, offset: Vector, axis: Vector) -> Bool {
  claim result == circle_passes(radius, polygon, offset, axis.x, axis.y)

  gap = near_side(polygon, offset, axis)
  gap <= 0 or i128(gap) * gap < i128(radius * radius) * axis.dot(axis)
}

// Returns where a polygon whose center is at offset starts along the axis, times the axis's length.
fn near_side(polygon: Mark, offset: Vector, axis: Vector) -> Int {
  axis.dot(offset) - polygon.size * reach(polygon.shape, Vector { x: -axis.x, y: -axis.y })
}

// Returns how far a polygon of radius 1 reaches along the axis, times the axis's length.
fn reach(shape: Shape, axis: Vector) -> Int {
  match shape {
    :square => axis.x.abs() + axis.y.abs()
    :diamond => max(axis.x.abs(), axis.y.abs())
    :triangle => max(axis.y, axis.x.abs() - axis.y)
    :circle => panic("a circle isn't a polygon")
  }
}

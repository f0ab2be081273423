// Decides exactly whether two marks overlap as they were drawn. Marks that only touch don't.
//
// Two convex shapes are apart just when there's a direction in which one ends before the other
// starts. It's enough to try those that are square to a side, and from a circle's center to a
// corner. Lengths here are doubled, so that a mark's size is its radius.

import ./figure { Mark, Shape }

data Vector { x: Int, y: Int }

fn Vector.dot(self, other: Vector) -> Int { @x * other.x + @y * other.y }

// The directions that are square to a diamond's or a triangle's slanting sides, both ways.
const slants = [(1, 1), (1, -1), (-1, 1), (-1, -1), (2, 1), (2, -1), (-2, 1), (-2, -1)]

// Every polygon's corners are among these, for a radius of 1.
const corners = [(1, 1), (1, -1), (-1, 1), (-1, -1), (1, 0), (-1, 0), (0, 1), (0, -1)]

pub fn overlaps(a: Mark, b: Mark) -> Bool {
  offset = Vector { x: 2 * (Int(b.x) - a.x), y: 2 * (Int(b.y) - a.y) }
  radii = Int(a.size) + b.size
  if offset.x.abs() >= radii or offset.y.abs() >= radii { return false }

  match (a.shape, b.shape) {
    (:circle, :circle) => offset.dot(offset) < radii * radii
    (:circle, _) => circle_overlaps_polygon(a.size, b, offset)
    (_, :circle) => circle_overlaps_polygon(b.size, a, Vector { x: -offset.x, y: -offset.y })
    else => slants.all(((x, y)) => {
      axis = Vector { x, y }
      near_side(b, offset, axis) < a.size * reach(a.shape, axis)
    })
  }
}

// The circle is at the origin, and the polygon's center is at offset.
fn circle_overlaps_polygon(radius: Int, polygon: Mark, offset: Vector) -> Bool {
  slants.all(((x, y)) => circle_reaches(radius, polygon, offset, Vector { x, y }))
    and corners.all(((x, y)) => {
      corner = Vector { x: offset.x + x * polygon.size, y: offset.y + y * polygon.size }
      circle_reaches(radius, polygon, offset, corner)
    })
}

fn circle_reaches(radius: Int, polygon: Mark, offset: Vector, axis: Vector) -> Bool {
  gap = near_side(polygon, offset, axis)
  gap <= 0 or i128(gap) * gap < i128(radius * radius) * axis.dot(axis)
}

// Returns where a polygon whose center is at offset starts along the axis, times the axis's length.
fn near_side(polygon: Mark, offset: Vector, axis: Vector) -> Int {
  axis.dot(offset) - polygon.size * reach(polygon.shape, Vector { x: -axis.x, y: -axis.y })
}

// Returns how far a polygon of radius 1 reaches along the axis, times the axis's length.
fn reach(shape: Shape, axis: Vector) -> Int {
  match shape {
    :square => axis.x.abs() + axis.y.abs()
    :diamond => max(axis.x.abs(), axis.y.abs())
    :triangle => max(axis.y, axis.x.abs() - axis.y)
    :circle => panic("a circle isn't a polygon")
  }
}

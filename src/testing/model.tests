// Slow and obvious versions of the program's rules, for the tests to compare it with.
import ../marks/figure { Color, Length, Mark }
import ../marks/grid { Grid, Snapped }
import ../marks/raster { Area, Outline }

pub fn covers(outline: Outline, column: Int, row: Int) -> Bool {
  (x, y, r) = (256 * column + 128 - outline.x, 256 * row + 128 - outline.y, outline.radius)
  -r < x <= r and -r < y <= r and match outline.shape {
    :circle => x * x + y * y <= r * r
    :square => true
    :diamond => x.abs() + y.abs() <= r
    :triangle => 2 * x.abs() + y <= r
  }
}

// Paints from back to front, and returns the position of the shape that shows in each pixel.
pub fn paint(grid: Grid, outlines: [Outline]) -> List<Int?> {
  var pixels: List<Int?> = List.filled(Int(grid.width) * grid.height, none)
  for id, outline in outlines {
    reach = outline.radius / 256 + 2
    (x, y) = (outline.x / 256, outline.y / 256)
    for row in max(y - reach, 0)..min(y + reach, grid.height) {
      for column in max(x - reach, 0)..min(x + reach, grid.width) {
        if covers(outline, column, row) { pixels[row * grid.width + column] = id }
      }
    }
  }

  pixels
}

data Point { x: i128, y: i128 }

// Doubles each length. The corners go counterclockwise, and a circle has none.
fn corners(mark: Mark) -> List<Point> {
  unit: List<(Int, Int)> = match mark.shape {
    :circle => []
    :square => [(-1, -1), (1, -1), (1, 1), (-1, 1)]
    :diamond => [(0, -1), (1, 0), (0, 1), (-1, 0)]
    :triangle => [(-1, -1), (1, -1), (0, 1)]
  }

  unit.map(((x, y)) => Point {
    x: center(mark).x + x * mark.size,
    y: center(mark).y + y * mark.size,
  })
}

fn center(mark: Mark) -> Point { Point { x: 2 * Int(mark.x), y: 2 * Int(mark.y) } }

fn sides(mark: Mark) -> List<(Point, Point)> {
  points = corners(mark)
  List.filled_by(points.size, i => (points[i], points[(i + 1) % points.size]))
}

// This is positive if p is to the left of the line from a to b.
fn cross(a: Point, b: Point, p: Point) -> i128 {
  (b.x - a.x) * (p.y - a.y) - (b.y - a.y) * (p.x - a.x)
}

fn dot(a: Point, b: Point, p: Point) -> i128 {
  (b.x - a.x) * (p.x - a.x) + (b.y - a.y) * (p.y - a.y)
}

fn is_near_side(p: Point, distance: i128, a: Point, b: Point) -> Bool {
  if dot(a, b, p) <= 0 { return dot(a, p, p) < distance * distance }
  if dot(b, a, p) <= 0 { return dot(b, p, p) < distance * distance }
  cross(a, b, p) * cross(a, b, p) < distance * distance * dot(a, b, b)
}

fn is_beyond_a_side(polygon: Mark, other: Mark) -> Bool {
  sides(polygon).any(((a, b)) => corners(other).all(p => cross(a, b, p) <= 0))
}

pub fn overlaps(first: Mark, second: Mark) -> Bool {
  p = center(first)
  match (first.shape, second.shape) {
    (:circle, :circle) => {
      radii = Int(first.size) + second.size
      dot(p, center(second), center(second)) < radii * radii
    }
    (:circle, _) => sides(second).all(((a, b)) => cross(a, b, p) > 0)
      or sides(second).any(((a, b)) => is_near_side(p, first.size, a, b))
    (_, :circle) => overlaps(second, first)
    else => not is_beyond_a_side(first, second) and not is_beyond_a_side(second, first)
  }
}

pub fn is_lone(marks: [Mark], id: Int) -> Bool {
  for other_id, other in marks {
    if other_id != id and are_close(marks[id], other) and overlaps(marks[id], other) {
      return false
    }
  }

  true
}

// This only saves time.
pub fn are_close(a: Mark, b: Mark) -> Bool {
  max((Int(a.x) - b.x).abs(), (Int(a.y) - b.y).abs()) <= Int(a.size) + b.size
}

// Returns whether an area of pixels holds all of a mark's box.
pub fn is_within(mark: Mark, area: Area, grid: Grid) -> Bool {
  [(Int(mark.x), area.columns), (Int(mark.y), area.rows)].all(((center, span)) => {
    span.start * 1_440_000 <= (2 * center - mark.size) * grid.dpi
      and (2 * center + mark.size) * grid.dpi <= span.end * 1_440_000
  })
}

// Returns the marks as they'd be if their author had raised the smaller sizes to a minimum.
pub fn raised(marks: [Mark], min_size: Length) -> List<Mark> {
  marks.map(mark => if mark.size < min_size { Mark { ..mark, size: min_size } } else { mark })
}

pub const white = Color { red: 255, green: 255, blue: 255 }

pub fn print_drawn(grid: Grid, marks: [Mark]) -> List<Color> {
  paint(grid, marks.map(mark => grid.outline(mark)))
    .map(top => top.map(id => marks[id].color) else white)
}

pub fn print_snapped(grid: Grid, marks: [Snapped]) -> List<Color> {
  paint(grid, marks.map(mark => mark.outline()))
    .map(top => top.map(id => marks[id].color) else white)
}

// Returns the color that some marks give each pixel, or none where they leave it bare.
pub fn inks(grid: Grid, marks: [Snapped]) -> List<Color?> {
  paint(grid, marks.map(mark => mark.outline())).map(top => top.map(id => marks[id].color))
}

// Returns the positions of the marks that aren't redundant. They're in painting order.
pub fn not_redundant(grid: Grid, marks: [Snapped], are_lone: [Bool]) -> List<Int> {
  fronts = paint(grid, marks.map(mark => mark.outline()))
  var kept = List<Int>(), so_far: List<Color?> = List.filled(fronts.size, none)
  for id, mark in marks {
    pixels = pixels_of(grid, mark)
    if are_lone[id] or pixels.any(at => fronts[at] == id and so_far[at] != mark.color) {
      kept.push(id)
      for at in pixels { so_far[at] = mark.color }
    }
  }

  kept
}

// The positions of the marks that show, of those that are kept without --drop-redundant, and of
// those that are kept with it.
pub data Survivors { showing: Set<Int>, culled: List<Int>, thinned: List<Int> }

// The marks are in painting order, and the grid has no minimum of its own.
pub fn survivors(grid: Grid, marks: [Mark], min_size: Length = 1) -> Survivors {
  snapped = raised(marks, min_size).map(mark => grid.snap(mark))
  showing = Set.of(paint(grid, snapped.map(mark => mark.outline())).filter_map(id => id))
  are_lone = List.filled_by(marks.size, id => is_lone(marks, id))
  culled = List.filled_by(marks.size, id => id).filter(id => showing.has(id) or are_lone[id])
  positions = not_redundant(grid, culled.map(id => snapped[id]), culled.map(id => are_lone[id]))
  Survivors { showing, culled, thinned: positions.map(position => culled[position]) }
}

fn pixels_of(grid: Grid, mark: Snapped) -> List<Int> {
  var pixels = List<Int>()
  for row in max(Int(mark.bottom), 0)..min(Int(mark.bottom) + mark.size, grid.height) {
    for column in max(Int(mark.left), 0)..min(Int(mark.left) + mark.size, grid.width) {
      if covers(mark.outline(), column, row) { pixels.push(row * grid.width + column) }
    }
  }

  pixels
}

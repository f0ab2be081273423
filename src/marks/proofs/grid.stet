// Why a mark that isn't a speck overlaps any mark that hides its center.
//
// Take the pixel that holds its center, which is within half a pixel of it each way. Snapping moves
// the other mark by half a pixel, and widens it by a quarter. So the other has a point within 1.25
// pixels of the center, and all of those are in the first mark.
//
// If the other was enlarged to n pixels, its center is within (n + 1) / 2 pixels of the first's,
// and so is in the first mark too.
//
// Lengths here are in doubled units times the dpi, of which a pixel has 1,440,000.
part of grid

proof fn covers_its_center(grid: Grid, mark: Packed) {
  require not grid.is_speck(mark)

  spec (column, row) = (grid.pixel_at(mark.x), grid.pixel_at(mark.y))
  claim grid.snapped(mark).covers(column, row)

  at = grid.snapped(mark)
  holds_middle(
    at.shape,
    grid.snapped_size(mark.size),
    256 * column + 128 - at.x,
    256 * row + 128 - at.y,
  )
}

proof fn holds_middle(shape: Shape, size: Int, x: Int, y: Int) {
  require 10 * size + 5 > speck_tenths(shape), x.abs() <= 128, y.abs() <= 128
  claim raster.holds(shape, 128 * size, x, y)
}

// Moves a length toward 0, by just over a quarter of a pixel.
spec fn shrunk(n: Int) -> Int {
  if n > 0 { n - 360_001 } else if n < 0 { n + 360_001 } else { 0 }
}

// Returns a point of a mark as it was drawn, near a pixel that it covers when it's snapped.
spec fn point_near(grid: Grid, mark: Packed, column: Int, row: Int) -> Point {
  at = grid.snapped(mark)
  Point {
    x: 2 * mark.x * grid.dpi + shrunk(5625 * (256 * column + 128 - at.x)),
    y: 2 * mark.y * grid.dpi + shrunk(5625 * (256 * row + 128 - at.y)),
    scale: grid.dpi,
  }
}

proof fn contains_point_near(grid: Grid, mark: Packed, column: Int, row: Int) {
  require grid.snapped(mark).covers(column, row), mark.size >= grid.min_size

  spec point = point_near(grid, mark, column, row)
  claim overlap.contains(mark.mark(), point)
  claim (point.x - 720_000 * (2 * column + 1)).abs() <= 1_080_001
  claim (point.y - 720_000 * (2 * row + 1)).abs() <= 1_080_001

  size = grid.snapped_size(mark.size)
  x = 2 * column + 1 - 2 * rounded(mark.x * grid.dpi - 360_000 * size) - size
  y = 2 * row + 1 - 2 * rounded(mark.y * grid.dpi - 360_000 * size) - size
  shrunk_is_interior(mark.shape(), size, mark.size * grid.dpi, x, y)
}

// The size is in pixels, and x and y are in halves.
proof fn shrunk_is_interior(shape: Shape, size: Int, radius: Int, x: Int, y: Int) {
  require raster.holds(shape, 128 * size, 128 * x, 128 * y), radius > 0
  require radius >= 720_000 * size - 360_000 or (x == 0 and y == 0)
  claim overlap.is_interior(shape, radius, shrunk(720_000 * x), shrunk(720_000 * y))

  if shape is :circle and x != 0 and y != 0 {
    shrunk_is_in_circle(
      720_000 * x.abs() - 360_001,
      720_000 * y.abs() - 360_001,
      720_000 * size - 360_001,
    )
  }
}

proof fn shrunk_is_in_circle(x: Int, y: Int, r: Int) {
  spec e = 360_001

  require x >= 0, y >= 0, r >= 0, (x + e) * (x + e) + (y + e) * (y + e) <= (r + e) * (r + e)

  claim x * x + y * y <= r * r by { cases x + y >= r }
}

proof fn contains_all_near_center(grid: Grid, mark: Packed, point: Point) {
  require not grid.is_speck(mark), point.scale == grid.dpi
  require (point.x - 2 * mark.x * grid.dpi).abs() <= 1_800_001
  require (point.y - 2 * mark.y * grid.dpi).abs() <= 1_800_001
  claim overlap.contains(mark.mark(), point)

  (x, y) = (point.x - 2 * mark.x * grid.dpi, point.y - 2 * mark.y * grid.dpi)
  middle_is_interior(mark.shape(), mark.size * grid.dpi, x, y)
}

proof fn middle_is_interior(shape: Shape, radius: Int, x: Int, y: Int) {
  require radius >= 72_000 * speck_tenths(shape), x.abs() <= 1_800_001, y.abs() <= 1_800_001
  claim overlap.is_interior(shape, radius, x, y)
}

proof fn contains_enlarged_center(grid: Grid, mark: Packed, other: Packed) {
  require not grid.is_speck(mark), other.size < grid.min_size
  require grid.snapped(other).covers(grid.pixel_at(mark.x), grid.pixel_at(mark.y))
  claim overlap.share_a_point(mark.mark(), other.mark())

  side = grid.snapped_size(other.size) + 1
  point = Point { x: 2 * other.x * grid.dpi, y: 2 * other.y * grid.dpi, scale: grid.dpi }
  (x, y) = (point.x - 2 * mark.x * grid.dpi, point.y - 2 * mark.y * grid.dpi)
  square_is_interior(mark.shape(), mark.size * grid.dpi, side, x, y)
  overlap.shared_at(mark.mark(), other.mark(), point)
}

proof fn square_is_interior(shape: Shape, radius: Int, side: Int, x: Int, y: Int) {
  require radius >= 72_000 * tenths_around_square(shape) * side
  require x.abs() < 720_000 * side, y.abs() < 720_000 * side
  claim overlap.is_interior(shape, radius, x, y)

  if shape is :circle { square_is_in_circle(x, y, 720_000 * side, radius) }
}

proof fn square_is_in_circle(x: Int, y: Int, half: Int, radius: Int) {
  require x.abs() < half, y.abs() < half, 2 * radius >= 3 * half
  claim x * x + y * y < radius * radius
}

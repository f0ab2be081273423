// The printer's grid of pixels, and how a mark is snapped to it.

part proofs/grid

import ../util/fixed
import ./columns { Packed, shape_number }
import ./figure { Color, Coordinate, Length, Mark, Page, Shape }
import ./overlap { Point }
import ./raster { Area, Outline, Placement, Span, subpixels }

pub const units_per_inch = 72 * figure.units_per_point

pub const max_dpi = 9600
pub type Dpi = Int where 1 <= it <= max_dpi

// These hold any length or position in a figure, at any resolution.
pub type Pixels = i32 where 1 <= it <= 1 << 21
pub type Pixel = i32 where -(1 << 24) <= it <= 1 << 24

// A mark that's under `min_size` is snapped as if it had that size. No mark is under the default.
pub data Grid { dpi: Dpi, width: Pixels, height: Pixels, min_size: Length = 1 }

// A mark whose box is a whole number of pixels.
pub data Snapped { left: Pixel, bottom: Pixel, size: Pixels, color: Color, shape: Shape }

// Whether a figure could have this grid. A page is at most 200 inches each way.
pub spec fn Grid.is_page(self) -> Bool { @width <= 200 * @dpi and @height <= 200 * @dpi }

// Whether there are few enough pixels to draw. The preview's memory grows with their number.
pub spec fn Grid.is_within_limit(self) -> Bool { @width * @height <= 230_400_000_000 }

// The page is rounded up, so that none of it is cut off.
pub fn Grid.new(page: Page, dpi: Dpi, min_size: Length = 1) -> Grid {
  claim result.is_page() and result.dpi == dpi and result.min_size == min_size
  claim 0 <= 720_000 * result.width - page.width * dpi < 720_000
  claim 0 <= 720_000 * result.height - page.height * dpi < 720_000

  Grid {
    dpi,
    width: Pixels((Int(page.width) * dpi).ceil_div(units_per_inch)),
    height: Pixels((Int(page.height) * dpi).ceil_div(units_per_inch)),
    min_size,
  }
}

pub fn Grid.pixel_count(self) -> Int { Int(@width) * @height }

// Rounds some 720,000ths to the nearest whole number, and a half upward. A length in units, times
// the dpi, is in 720,000ths of a pixel.
pub spec fn rounded(n: Int) -> Int { (n + 360_000).floor_div(720_000) }

pub spec fn Grid.snapped_size(self, size: Int) -> Int {
  max(rounded(max(size, @min_size) * @dpi), 1)
}

// Where a mark prints once it's snapped. Every claim about the snapped figure is in these terms.
pub spec fn Grid.snapped(self, mark: Packed) -> Placement {
  size = @snapped_size(mark.size)
  Placement {
    x: 256 * rounded(mark.x * @dpi - 360_000 * size) + 128 * size,
    y: 256 * rounded(mark.y * @dpi - 360_000 * size) + 128 * size,
    radius: 128 * size,
    shape: mark.shape(),
  }
}

// Where it would print if it weren't snapped.
pub spec fn Grid.drawn(self, mark: Packed) -> Placement {
  Placement {
    x: rounded(256 * mark.x * @dpi),
    y: rounded(256 * mark.y * @dpi),
    radius: rounded(128 * mark.size * @dpi),
    shape: mark.shape(),
  }
}

// Those are just what the PDF is made from, and what the count of changed pixels is about.
pub proof fn placements_are_outlines(grid: Grid, mark: Packed) {
  claim grid.snap(mark.mark()).outline().placement() == grid.snapped(mark)
  claim grid.outline(mark.mark()).placement() == grid.drawn(mark)
}

// Under a minimum, a mark is snapped just as it would be without one, had its size been raised.
pub proof fn enlarging_is_raising(grid: Grid, mark: Packed) {
  spec plain = Grid { ..grid, min_size: 1 }
  spec raised = if mark.size < grid.min_size {
    Packed { ..mark, size: grid.min_size }
  } else {
    mark
  }

  claim grid.snap(mark.mark()) == plain.snap(raised.mark())
  claim grid.snapped(mark) == plain.snapped(raised) and grid.drawn(mark) == plain.drawn(mark)
  claim grid.snap(mark.mark()).size >= plain.snapped_size(grid.min_size)
}

// Whether a center is close enough to the largest page for any mark there to reach it.
pub spec fn Grid.is_near(self, center: Int) -> Bool {
  -1_000_000 * 720_000 <= center * @dpi <= 3_100_000 * 720_000
}

pub inline fn Grid.snap(self, mark: Mark) -> Snapped {
  claim result.color == mark.color and result.shape == mark.shape

  // The size is the nearest to its own or the minimum, whichever is larger, and at least one pixel.
  spec wanted = max(mark.size, @min_size)
  claim is_within_half_pixel(2 * result.size, 2 * wanted * @dpi)
    or (result.size == 1 and wanted * @dpi < units_per_inch)

  // The center moves by at most half a pixel each way.
  claim is_within_half_pixel(2 * result.left + result.size, 2 * mark.x * @dpi)
  claim is_within_half_pixel(2 * result.bottom + result.size, 2 * mark.y * @dpi)

  size = @pixels_across(mark.size)
  Snapped {
    left: @low_edge(mark.x, size),
    bottom: @low_edge(mark.y, size),
    size,
    color: mark.color,
    shape: mark.shape,
  }
}

// Both lengths are doubled, since a center may be in the middle of a pixel.
spec fn is_within_half_pixel(pixels: Int, units_times_dpi: Int) -> Bool {
  -720_000 <= pixels * 720_000 - units_times_dpi <= 720_000
}

inline fn Grid.pixels_across(self, size: Length) -> Pixels {
  Pixels(max(nearest(Int(max(size, @min_size)) * @dpi, units_per_inch), 1))
}

inline fn Grid.low_edge(self, center: Coordinate, size: Pixels) -> Pixel {
  Pixel(nearest(Int(center) * @dpi - Int(size) * (units_per_inch / 2), units_per_inch))
}

// Divides, and rounds a half upward.
inline fn nearest(n: Int, divisor: Int) -> Int { (n + divisor / 2).floor_div(divisor) }

// Returns the mark as it would print if it weren't snapped.
pub inline fn Grid.outline(self, mark: Mark) -> Outline {
  // Each length is right to the nearest 256th of a pixel.
  claim (720_000 * result.x - 256 * mark.x * @dpi).abs() <= 360_000
  claim (720_000 * result.y - 256 * mark.y * @dpi).abs() <= 360_000
  claim (720_000 * result.radius - 128 * mark.size * @dpi).abs() <= 360_000

  scale = @dpi * subpixels
  Outline {
    x: nearest(Int(mark.x) * scale, units_per_inch),
    y: nearest(Int(mark.y) * scale, units_per_inch),
    radius: nearest(Int(mark.size) * scale, 2 * units_per_inch),
    shape: mark.shape,
  }
}

pub inline fn Snapped.outline(self) -> Outline {
  radius = Int(@size) * (subpixels / 2)
  Outline {
    x: Int(@left) * subpixels + radius,
    y: Int(@bottom) * subpixels + radius,
    radius,
    shape: @shape,
  }
}

// Returns the column and row of a pixel that the mark covers, whatever its shape.
pub fn Snapped.middle(self) -> (Int, Int) {
  (Int(@left) + (@size - 1) / 2, Int(@bottom) + (@size - 1) / 2)
}

// Returns columns or rows that include all those of a mark, both as drawn and as snapped.
pub inline fn Grid.reach(self, center: Int, size: Int) -> Span {
  enlarged = max(size, @min_size)
  Span {
    start: ((2 * center - enlarged) * @dpi).floor_div(2 * units_per_inch) - 1,
    end: ((2 * center + enlarged) * @dpi).floor_div(2 * units_per_inch) + 2,
  }
}

// Whether a mark's reach has a pixel of the page.
pub spec fn Grid.is_reached(self, mark: Packed) -> Bool {
  @reaches(mark.x, mark.size, @width) and @reaches(mark.y, mark.size, @height)
}

pub spec fn Grid.reaches(self, center: Coordinate, size: Length, pixels: Int) -> Bool {
  @reach(center, size).end > 0 and @reach(center, size).start < pixels
}

pub spec fn Grid.covers_both_ways(self, mark: Packed, column: Int, row: Int) -> Bool {
  @snapped(mark).covers(column, row) and @drawn(mark).covers(column, row)
}

pub spec fn Grid.covers_either_way(self, mark: Packed, column: Int, row: Int) -> Bool {
  @snapped(mark).covers(column, row) or @drawn(mark).covers(column, row)
}

pub proof fn reach_has_every_pixel(grid: Grid, mark: Packed) {
  claim every column: Int, row: Int {
    if grid.covers_either_way(mark, column, row) {
      grid.reach(mark.x, mark.size).has(column) and grid.reach(mark.y, mark.size).has(row)
    }
  }
}

pub inline fn Grid.reach_of(self, mark: Mark) -> Area {
  Area { columns: @reach(mark.x, mark.size), rows: @reach(mark.y, mark.size) }
}

// The page's size in units, and the smallest size at which each shape isn't a speck.
pub data Limits { width: u32, height: u32, speck_sizes: [i32; 4] }

pub fn Grid.limits(self) -> Limits {
  claim result.are_for(self)
  claim every x: Int { (0 <= x < result.width) == (0 <= @pixel_at(x) < @width) }
  claim every y: Int { (0 <= y < result.height) == (0 <= @pixel_at(y) < @height) }
  claim if @is_page() {
    result.width <= figure.max_length and result.height <= figure.max_length
  }

  Limits {
    width: u32((Int(@width) * units_per_inch).ceil_div(@dpi)),
    height: u32((Int(@height) * units_per_inch).ceil_div(@dpi)),
    speck_sizes: fixed.filled_by(
      k => i32((@speck_limit(Shape.all[k]) * (units_per_inch / 10)).ceil_div(@dpi))
    ),
  }
}

// Returns false if the mark can't be hidden in the snapped figure without overlapping another.
pub inline fn Limits.can_hide_alone(self, mark: Packed) -> Bool {
  @is_speck(mark.size, mark.look) | (u32.wrap(mark.x) >= @width) | (u32.wrap(mark.y) >= @height)
}

pub spec fn Grid.has(self, column: Int, row: Int) -> Bool {
  0 <= column < @width and 0 <= row < @height
}

pub fn Grid.area(self) -> Area {
  Area { columns: Span { start: 0, end: @width }, rows: Span { start: 0, end: @height } }
}

pub spec fn Grid.is_speck(self, mark: Packed) -> Bool {
  mark.size * @dpi < 72_000 * @speck_limit(mark.shape())
}

pub proof fn only_specks_are_enlarged(grid: Grid, mark: Packed) {
  claim grid.is_speck(mark) or mark.size >= grid.min_size
}

// Whether a mark is a speck, or its center is off the page.
pub spec fn Grid.can_hide_alone(self, mark: Packed) -> Bool {
  @is_speck(mark) or not @has(@pixel_at(mark.x), @pixel_at(mark.y))
}

// Whether these are the limits of a figure's grid.
pub spec fn Limits.are_for(self, grid: Grid) -> Bool {
  opaque
  not grid.is_page() or every mark: Packed {
    @can_hide_alone(mark) == grid.can_hide_alone(mark)
      and @is_speck(mark.size, mark.look) == grid.is_speck(mark)
  }
}

// The column or row that holds a coordinate.
pub spec fn Grid.pixel_at(self, center: Int) -> Int { (center * @dpi).floor_div(720_000) }

// Such a mark covers the pixel that holds its center, and overlaps any other that does.
pub proof fn only_overlap_hides(grid: Grid, mark: Packed, other: Packed) {
  require not grid.can_hide_alone(mark)

  spec (column, row) = (grid.pixel_at(mark.x), grid.pixel_at(mark.y))
  claim grid.has(column, row) and grid.snapped(mark).covers(column, row)
  claim if grid.snapped(other).covers(column, row) {
    overlap.share_a_point(mark.mark(), other.mark())
  }

  covers_its_center(grid, mark)
  if grid.snapped(other).covers(column, row) {
    if other.size < grid.min_size {
      contains_enlarged_center(grid, mark, other)
    } else {
      point = point_near(grid, other, column, row)
      contains_point_near(grid, other, column, row)
      contains_all_near_center(grid, mark, point)
    }
  }
}

pub inline fn Limits.is_speck(self, size: i32, look: u32) -> Bool {
  size < @speck_sizes[shape_number(look)]
}

// The size from which a shape isn't a speck, in tenths of a pixel. An enlarged mark may be no more
// than a point as it was drawn, so the shape has to hold the center of any that hides its own.
fn Grid.speck_limit(self, shape: Shape) -> Int {
  max(speck_tenths(shape), tenths_around_square(shape) * (@pixels_across(@min_size) + 1))
}

// The size from which a shape holds a square at its center, in tenths of the square's side.
table tenths_around_square(shape: Shape) -> Int {
  :square   => 10
  :circle   => 15
  :diamond  => 20
  :triangle => 30
}

// The size from which a shape holds all that's within 1.25 pixels of its center each way, in tenths
// of a pixel.
pub table speck_tenths(shape: Shape) -> Int {
  :circle or :square => 36
  :diamond           => 51
  :triangle          => 80
}

// A snapped mark with its footprint, which is a box of pixels that holds it both as drawn and as
// snapped. Marks keep their order if their footprints share one of the page's cells.

import ../marks/batch { Place }
import ../marks/figure { Color, Coordinate, Mark, Shape }
import ../marks/grid { Grid, Pixel, Pixels, Snapped, units_per_inch }
import ../marks/group { Boxes, group_size }
import ../marks/overlap
import ../marks/raster { Area, Span }
import ../util/curve

// A footprint is at most a pixel larger than the snapped box on each side. There can be millions,
// so those four margins are a bit each, below the size.
pub type Footed {
  left: Pixel,
  bottom: Pixel,
  size_and_margins: u32,
  color: Color,
  shape: Shape,

  // Which mark it is. Only claims can read this, and it takes no room.
  pub readonly place: ProofOnly<Place>,
}

type Margin = Int where 0 <= it <= 1

// Whether what's read back is the mark snapped, and a box that holds it both ways.
pub spec fn Footed.stands_for(self, mark: Mark, grid: Grid) -> Bool {
  (snapped, box) = (grid.snap(mark), @footprint())
  @size_and_margins / 16 == snapped.size
    and @snapped() == snapped
    and holds(box.columns, mark.x, mark.size, snapped.left, snapped.size, grid.dpi)
    and holds(box.rows, mark.y, mark.size, snapped.bottom, snapped.size, grid.dpi)
}

spec fn holds(side: Span, center: Int, size: Int, start: Int, pixels: Int, dpi: Int) -> Bool {
  side.start <= start
    and start + pixels <= side.end
    and side.start * 1_440_000 <= (2 * center - size) * dpi
    and (2 * center + size) * dpi <= side.end * 1_440_000
}

// Whether two marks overlap, either as they were drawn or as they're snapped.
pub spec fn clash(a: Mark, b: Mark, grid: Grid) -> Bool {
  overlap.share_a_point(a, b) or any column: Int, row: Int {
    grid.snap(a).outline().placement().covers(column, row)
      and grid.snap(b).outline().placement().covers(column, row)
  }
}

pub proof fn clash_at(a: Mark, b: Mark, grid: Grid, column: Int, row: Int) {
  require grid.snap(a).outline().placement().covers(column, row)
  require grid.snap(b).outline().placement().covers(column, row)
  claim clash(a, b, grid)
}

pub spec fn Footed.meets(self, other: Footed) -> Bool { @footprint().meets(other.footprint()) }

// Whether one mark may be painted before another.
pub spec fn Footed.may_precede(self, other: Footed) -> Bool {
  not @meets(other) or @place.depth() > other.place.depth()
}

pub spec fn is_front_first(marks: [Footed]) -> Bool {
  every j in 0..marks.size, i in 0..j { marks[i].place.depth() < marks[j].place.depth() }
}

// Whether the batches, and the marks in each, are from front to back.
pub spec fn are_in_place(batches: [List<Footed>]) -> Bool {
  every number, batch in batches {
    is_front_first(batch) and every mark in batch { mark.place.batch == number }
  }
}

pub spec fn is_among(mark: Footed, batches: [List<Footed>]) -> Bool {
  any batch in batches { batch.has(mark) }
}

pub proof fn clashing_footprints_meet(a: Mark, b: Mark, grid: Grid, first: Footed, second: Footed) {
  require first.stands_for(a, grid), second.stands_for(b, grid), clash(a, b, grid)
  claim first.meets(second)

  if overlap.share_a_point(a, b) { overlap.sharing_is_close(a, b) }
}

pub inline fn Footed.of(mark: Mark, grid: Grid, place: Place) -> Footed {
  claim result.stands_for(mark, grid) and result.place == place

  Snapped { left, bottom, size, color, shape } = grid.snap(mark)
  columns = extent(mark.x, mark.size, left, size, grid.dpi)
  rows = extent(mark.y, mark.size, bottom, size, grid.dpi)
  margins = Margin(left - columns.start)
    + 2 * Margin(columns.end - left - size)
    + 4 * Margin(bottom - rows.start)
    + 8 * Margin(rows.end - bottom - size)
  Footed {
    left,
    bottom,
    size_and_margins: u32(16 * Int(size) + margins),
    color,
    shape,
    place: proof_only(place),
  }
}

inline fn extent(
  center: Coordinate,
  size: Int,
  snapped_start: Int,
  snapped_size: Int,
  dpi: Int,
) -> Span {
  claim holds(result, center, size, snapped_start, snapped_size, dpi)

  start = ((2 * Int(center) - size) * dpi).floor_div(2 * units_per_inch)
  end = ((2 * Int(center) + size) * dpi).ceil_div(2 * units_per_inch)
  Span { start: min(start, snapped_start), end: max(end, snapped_start + snapped_size) }
}

pub inline fn Footed.snapped(self) -> Snapped {
  Snapped {
    left: @left,
    bottom: @bottom,
    size: Pixels(@size_and_margins / 16),
    color: @color,
    shape: @shape,
  }
}

pub inline fn Footed.footprint(self) -> Area {
  Area {
    columns: side_of(@left, @size_and_margins, 0),
    rows: side_of(@bottom, @size_and_margins, 2),
  }
}

inline fn side_of(start: i32, size_and_margins: u32, first_bit: Int) -> Span {
  (size, margins) = (Int(size_and_margins >> 4), Int(size_and_margins >> first_bit))
  Span { start: start - (margins & 1), end: start + size + ((margins >> 1) & 1) }
}

// Marks would be painted in the order of their ranks if none overlapped.
pub inline fn Footed.rank(self) -> u64 { rank_of(@left, @bottom) }

inline fn rank_of(left: i32, bottom: i32) -> u64 {
  curve.z_order(u32.wrap(left +% (1 << 24)), u32.wrap(bottom +% (1 << 24)))
}

pub simd fn ranks(marks: [Footed]) -> [u64; group_size] {
  require marks.size <= group_size

  var lefts = [i32(0); group_size], bottoms = [i32(0); group_size], all = [u64(0); group_size]
  for k, mark in marks { (lefts[k], bottoms[k]) = (mark.left, mark.bottom) }
  for k in 0..group_size { all[k] = rank_of(lefts[k], bottoms[k]) }
  all
}

// The page, cut into squares. The cells at its edges also stand for all that's beyond them.
pub type Cells {
  grid: Grid,
  reciprocal: Reciprocal,
  pub readonly across: CellCount,
  pub readonly up: CellCount,
}

pub type CellCount = Int where 1 <= it <= 1 << 21

// A pixel's cell is found by multiplying with this, which is much quicker than dividing.
const reciprocal_bits = 42
type Reciprocal = Int where 1 <= it <= 1 << reciprocal_bits

pub fn Cells.new(grid: Grid, side: Int) -> Cells {
  require side >= 1

  Cells {
    grid,
    reciprocal: Reciprocal((1 << reciprocal_bits).ceil_div(side)),
    across: CellCount(Int(grid.width).ceil_div(side)),
    up: CellCount(Int(grid.height).ceil_div(side)),
  }
}

// The cells that a mark's footprint touches.
pub spec fn Cells.of(self, mark: Footed) -> Area {
  opaque

  claim 0 <= result.columns.start <= result.columns.end <= 1 << 21
  claim 0 <= result.rows.start <= result.rows.end <= 1 << 21

  Area {
    columns: cells(mark.footprint().columns, @reciprocal, @grid.width),
    rows: cells(mark.footprint().rows, @reciprocal, @grid.height),
  }
}

// Returns the cells that each mark's footprint touches.
pub simd fn Cells.under(self, marks: [Footed]) -> Boxes {
  require marks.size <= group_size
  claim every k, mark in marks { result.area(k) == @of(mark) }

  var xs = [i32(0); group_size], ys = [i32(0); group_size], sizes = [u32(0); group_size]
  for k, mark in marks {
    (xs[k], ys[k], sizes[k]) = (mark.left, mark.bottom, mark.size_and_margins)
  }

  (reciprocal, width, height) = (@reciprocal, @grid.width, @grid.height)
  var lefts = [i32(0); group_size], rights = [i32(0); group_size]
  var bottoms = [i32(0); group_size], tops = [i32(0); group_size]
  for k in 0..group_size {
    columns = cells(side_of(xs[k], sizes[k], 0), reciprocal, width)
    rows = cells(side_of(ys[k], sizes[k], 2), reciprocal, height)
    (lefts[k], rights[k]) = (i32.wrap(columns.start), i32.wrap(columns.end))
    (bottoms[k], tops[k]) = (i32.wrap(rows.start), i32.wrap(rows.end))
  }

  Boxes { lefts, rights, bottoms, tops }
}

inline fn cells(pixels: Span, reciprocal: Reciprocal, page: Pixels) -> Span {
  claim never panics

  Span {
    start: (pixels.start.clamp(0, page - 1) * reciprocal) >> reciprocal_bits,
    end: (((pixels.end.clamp(1, page) - 1) * reciprocal) >> reciprocal_bits) + 1,
  }
}

// Marks whose footprints share a pixel share a cell, even off the page.
pub proof fn Cells.shared_pixel_has_shared_cell(self, a: Footed, b: Footed) {
  require a.meets(b)
  claim @of(a).meets(@of(b))

  sides_share_cell(a.footprint().columns, b.footprint().columns, @reciprocal, @grid.width)
  sides_share_cell(a.footprint().rows, b.footprint().rows, @reciprocal, @grid.height)
}

proof fn sides_share_cell(a: Span, b: Span, reciprocal: Reciprocal, page: Pixels) {
  require not a.common(b).is_empty()
  claim not cells(a, reciprocal, page).common(cells(b, reciprocal, page)).is_empty()
}

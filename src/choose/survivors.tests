import random
import ../marks/columns { Packed }
import ../marks/figure { Shape }
import ../marks/grid { speck_tenths }
import ../paint/band { BandBits, Layout, TileBits }
import ../testing/model
import ../testing/samples { Kind, mark }

const small_page = Layout { grid: Grid { dpi: 72, width: 10, height: 10 }, band_bits: 2 }

data Kept { ids: List<u32>, hidden_count: Size }

fn kept_of(marks: [Mark], layout: Layout) -> Kept {
  batches = samples.batches_of(samples.numbered(marks), 50)
  kept =
    choose(batches, preview.draw(batches, layout).findings, layout.grid, drops_redundant: false)
  ids = kept.batches.flat_map(
    each_one => each_one.map(one => u32(samples.id_of(one.snapped().color)))
  )
  Kept { ids: ids.reversed(), hidden_count: kept.hidden.size }
}

test "a mark is dropped if two others hide it between them" {
  marks = [
    mark(:circle, 50_000, 50_000, 20_000),
    mark(:square, 30_000, 50_000, 40_000),
    mark(:square, 70_000, 50_000, 40_000),
  ]

  expect kept_of(marks, small_page) == Kept { ids: [1, 2], hidden_count: 0 }
  expect kept_of(marks[..2], small_page).ids == [0, 1]
}

test "specks that snap to one pixel are all kept, unless they overlap" {
  apart = [mark(:circle, 51_000, 55_000, 1000), mark(:circle, 58_000, 55_000, 1000)]
  expect kept_of(apart, small_page) == Kept { ids: [0, 1], hidden_count: 1 }
  expect kept_of([apart[0], apart[0], apart[1]], small_page).ids == [2]
}

test "a mark that's off the page is kept, unless it overlaps another" {
  outside = mark(:circle, -500_000, 0, 10_000)
  expect kept_of([outside], small_page) == Kept { ids: [0], hidden_count: 1 }
  expect kept_of([outside, outside], small_page).ids == []
}

test "just the hidden marks that overlap another are dropped, and no pixel changes" (
  seed: u32,
  kind: Kind,
  count: u8,
) {
  drawn = samples.cloud(seed, kind, count / 2)
  grid = Grid.new(drawn.page, [30, 72, 100][seed % 3])
  kept = kept_of(drawn.marks, Layout {
    grid,
    band_bits: BandBits(seed % 5),
    tile_bits: TileBits(3 + seed % 7),
  })

  outlines = drawn.marks.map(each_mark => grid.snap(each_mark).outline())
  before = model.paint(grid, outlines)
  after = model.paint(grid, kept.ids.map(id => outlines[id]))
  expect after.map(pixel => pixel.map(position => Int(kept.ids[position]))) == before

  showing = Set.of(before.filter_map(id => id))
  for id in 0..drawn.marks.size {
    expect kept.ids.has(u32(id)) == (showing.has(id) or model.is_lone(drawn.marks, id))
  }

  expect kept.hidden_count == kept.ids.size - showing.size
}

// These marks are where snapping moves them the most.
test "a mark that's said to overlap whatever hides its center does" (
  seed: u32,
  first: Shape,
  second: Shape,
) {
  var rng = random.new(seed)
  grid = small_page.grid
  for _ in 0..300 {
    size = 1000 * speck_tenths(first) + rng.below(3)
    hidden = mark(first, 50_000 + 9999 * rng.below(2), 50_000 + 9999 * rng.below(2), size)
    other = mark(
      second,
      rng.between(2, 20) * 5000 - rng.below(2),
      rng.between(2, 20) * 5000 - rng.below(2),
      rng.between(1, 12) * 5000,
    )
    expect not grid.limits().can_hide_alone(Packed.of(hidden))
      and model.covers(grid.snap(hidden).outline(), 5, 5)
    if model.covers(grid.snap(other).outline(), 5, 5) { expect model.overlaps(hidden, other) }
  }
}

test "a mark that an enlarged one buries is kept, unless it overlaps another as they were drawn" {
  layout = Layout { ..small_page, grid: Grid { ..small_page.grid, min_size: 80_000 } }
  (buried, speck) = (mark(:circle, 50_000, 50_000, 40_000), mark(:square, 25_000, 25_000, 1000))
  large = Layout { ..layout, grid: Grid { ..layout.grid, min_size: 200_000 } }
  expect kept_of([buried, speck], layout) == Kept { ids: [0, 1], hidden_count: 0 }
  expect kept_of([buried, speck], large) == Kept { ids: [0, 1], hidden_count: 1 }
  expect kept_of([buried, mark(:square, 40_000, 40_000, 1000)], large).ids == [1]
}

// The enlarged mark is as far away as it can be, or just too far to hide the center.
test "a mark that's said to overlap an enlarged one that hides its center does" {
  (first, side) = (each(Shape.all), each(1..16))
  grid = Grid { ..small_page.grid, min_size: figure.Length(10_000 * side + each(-5000, 0, 4999)) }
  size = grid.limits().speck_sizes[Int(first)]
  offsets = [-1, 0, 1].flat_map(way => [-1, 0].map(less => 55_000 + 5000 * side * way + less))
  for center in [50_000, 59_999] {
    hidden = mark(first, center, center, size)
    for x in offsets {
      for y in offsets {
        other = mark(:square, x, y, 1)
        if model.covers(grid.snap(other).outline(), 5, 5) { expect model.overlaps(hidden, other) }
      }
    }
  }
}

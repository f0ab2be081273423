import ./grid { Grid, Pixels }
import ./model
import ./samples { Kind, mark }

const small_page = Layout { grid: Grid { dpi: 72, width: 10, height: 10 }, band_height: 4 }

test "a mark is dropped if two others hide it between them" {
  marks = [
    mark(:circle, 50_000, 50_000, 20_000),
    mark(:square, 30_000, 50_000, 40_000),
    mark(:square, 70_000, 50_000, 40_000),
  ]

  expect survivors(marks, small_page) == Survivors { ids: [1, 2], hidden_count: 0 }
  expect survivors(marks[..2], small_page).ids == [0, 1]
}

test "specks that snap to one pixel are all kept, unless they overlap" {
  apart = [mark(:circle, 51_000, 55_000, 1000), mark(:circle, 58_000, 55_000, 1000)]
  expect survivors(apart, small_page) == Survivors { ids: [0, 1], hidden_count: 1 }
  expect survivors([apart[0], apart[0], apart[1]], small_page).ids == [2]
}

test "a mark that's off the page is kept, unless it overlaps another" {
  outside = mark(:circle, -500_000, 0, 10_000)
  expect survivors([outside], small_page) == Survivors { ids: [0], hidden_count: 1 }
  expect survivors([outside, outside], small_page).ids == []
}

test "just the hidden marks that overlap another are dropped, and no pixel changes" (
  seed: u32,
  kind: Kind,
  count: u8,
) {
  drawn = samples.cloud(seed, kind, count / 2)
  grid = Grid.new(drawn.page, [30, 72, 100][seed % 3])
  kept = survivors(drawn.marks, Layout { grid, band_height: Pixels(1 + seed % 11) })

  outlines = drawn.marks.map(each_mark => grid.snap(each_mark).outline())
  before = model.paint(grid, outlines)
  after = model.paint(grid, kept.ids.map(id => outlines[id]))
  expect after.map(pixel => pixel.map(position => Int(kept.ids[position]))) == before

  showing = Set.of(before.filter_map(id => id))
  for id in 0..drawn.marks.size {
    expect kept.ids.has(u32(id)) == (showing.has(id) or model.is_isolated(drawn.marks, id))
  }

  expect kept.hidden_count == kept.ids.size - showing.size
}

// Paints the snapped figure on white paper, and compares it with the author's. That gives the
// preview and the count of changed pixels, and says which marks show.
//
// Dropping and reordering marks changes no pixel, so this doesn't have to wait for them.

import masks
import parallel
import ./band { ByBand, Layout }
import ./batch { Batch, Place, mark_at }
import ./canvas { Canvas }
import ./columns { Packed, not_drawn, not_snapped, rgb }
import ./grid { Grid }
import ./group { Group, each_lane, group_size }
import ./overlap
import ./png { Run }
import ./raster { Span }
import ./zlib

pub data Preview { png: List<u8>, changed_pixels: Int, findings: List<Findings> }

// What was found in one band, as positions in each batch. The buried marks don't show in one of its
// tiles, and were seen to overlap another.
pub data Findings { showing: List<List<u16>>, buried: List<List<u16>> }

pub fn draw(batches: [Batch], layout: Layout) -> Preview {
  sorted = parallel.map(batches, batch => layout.sort_into_bands(batch))
  bands = parallel.filled_by(layout.band_count(), band => draw_band(batches, sorted, layout, band))
  var pieces = List<zlib.Piece>(), changed_pixels = 0, findings = List<Findings>()
  for band in take bands {
    pieces.push(band.piece)
    changed_pixels += band.changed_pixels
    findings.push(band.found)
  }

  pieces.reverse()
  Preview { png: png.file(layout.grid, pieces), changed_pixels, findings }
}

data DrawnBand { piece: zlib.Piece, changed_pixels: Int, found: Findings }

const paper = u32(0xff_ff_ff)

fn draw_band(batches: [Batch], sorted: [ByBand], layout: Layout, band: Int) -> DrawnBand {
  (grid, rows) = (layout.grid, layout.rows(band))
  no_marks = List.filled(batches.size, List<u16>())
  var found = Findings { showing: no_marks, buried: no_marks }, changed_pixels = 0
  var runs = List.filled(rows.end - rows.start, List<Run>())
  var snapped = Canvas.new(rows), drawn = Canvas.new(rows)
  for tile, places in layout.sort_into_tiles(batches, sorted, band) {
    columns = layout.columns(tile)
    if places.is_empty() {
      for edit row in runs { add_paper(edit row, columns.end) }
      continue
    }

    snapped.start(columns)
    drawn.start(columns)
    paint_drawn(batches, places, grid, edit drawn)
    seen = paint_snapped(batches, places, grid, edit snapped)
    snapped.finish(paper)
    drawn.finish(paper)
    changed_pixels += snapped.add_runs(edit runs, drawn)
    for place in seen.showing { found.showing[place.batch].push(place.index) }
    if not seen.doubtful.is_empty() {
      for place in find_buried(batches, seen, grid, columns, edit snapped) {
        found.buried[place.batch].push(place.index)
      }
    }
  }

  DrawnBand { piece: png.compress(runs, grid.width), changed_pixels, found }
}

fn add_paper(edit row: List<Run>, end: Int) {
  if row.last() is some(last) and last.color == paper { row.pop() }
  row.push(Run { end: u32(end), color: paper })
}

// The doubtful marks don't show in the tile, and are too small for that to mean that they overlap.
data Seen { showing: List<Place> = [], doubtful: List<Place> = [] }

// Visits the marks whose looks lack a bit, a group at a time, with their places.
inline fn each_group(
  batches: [Batch],
  places: [Place],
  skipped: u32,
  visit: fn(Group, [Place; group_size]),
) {
  var marks = Group {}, their_places = [Place { batch: 0, index: 0 }; group_size], at = 0
  while at < places.size {
    var count = 0
    while count < group_size and at < places.size {
      if places.get(at + 16) is some(later) { batches[later.batch].prefetch(later.index) }
      mark = mark_at(batches, places[at])
      marks.set(count, mark)
      their_places[count] = places[at]
      count += Int(mark.look & skipped == 0)
      at += 1
    }

    marks.count = count
    visit(marks, their_places)
  }
}

simd fn paint_drawn(batches: [Batch], front_first: [Place], grid: Grid, edit canvas: Canvas) {
  each_group(batches, front_first, not_drawn, (marks, _) => {
    _ = canvas.paint_behind(marks, marks.as_drawn(grid))
  })
}

simd fn paint_snapped(
  batches: [Batch],
  front_first: [Place],
  grid: Grid,
  edit canvas: Canvas,
) -> Seen {
  limits = grid.limits()
  var seen = Seen {}
  each_group(batches, front_first, not_snapped, (marks, places) => {
    showing = canvas.paint_behind(marks, marks.as_snapped(grid))
    specks = masks.bitmask_x64(k => limits.is_speck(marks.sizes[k], marks.looks[k]))
    each_lane(showing, k => seen.showing.push(places[k]))
    each_lane(specks & ~showing & marks.present(), k => seen.doubtful.push(places[k]))
  })

  seen
}

// A hidden mark nearly always overlaps the one that hides its middle, which saves a search. So this
// paints the tile again, with each mark's position as its color. A tile has far fewer pixels than
// there are colors.
simd fn find_buried(
  batches: [Batch],
  seen: Seen,
  grid: Grid,
  columns: Span,
  edit canvas: Canvas,
) -> List<Place> {
  painted = seen.showing.map(place => mark_at(batches, place))
  canvas.start(columns)
  for start in 0..painted.size by group_size {
    var marks = Group { count: min(painted.size - start, group_size) }
    for k in 0..marks.count {
      mark = painted[start + k]
      marks.set(k, Packed { ..mark, look: mark.look - rgb(mark.look) + u32(start + k) })
    }

    _ = canvas.paint_behind(marks, marks.as_snapped(grid))
  }

  canvas.finish(paper)
  seen.doubtful.filter(place => {
    mark = mark_at(batches, place).mark()
    (column, row) = grid.snap(mark).middle()
    canvas.ink_at(column, row) is some(position)
      and overlap.overlaps(mark, painted[position].mark())
  })
}

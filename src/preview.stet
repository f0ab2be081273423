// Paints the snapped figure on white paper, and compares it with the author's. That gives the
// preview and the count of changed pixels, and says which marks show.
//
// Dropping and reordering marks changes no pixel, so this doesn't have to wait for them.

import parallel
import ./band { ByBand, Layout }
import ./batch { Batch, Place }
import ./canvas { Canvas }
import ./figure { Mark }
import ./grid { Grid }
import ./overlap
import ./png { Run }
import ./raster { Span }
import ./zlib

pub data Preview { png: List<u8>, changed_pixels: Int, findings: List<Findings> }

// What was found in one band, as positions in each batch. The buried marks don't show in one of its
// tiles, and were seen to overlap another.
pub data Findings { showing: List<List<u16>>, buried: List<List<u16>> }

pub fn draw(batches: [Batch], layout: Layout) -> Preview {
  sorted = parallel.map(batches, batch => layout.sort_into_bands(batch.marks))
  bands = parallel.filled_by(layout.band_count(), band => draw_band(batches, sorted, layout, band))
  var pieces = List<zlib.Piece>(), changed_pixels = 0, findings = List<Findings>()
  for band in take bands {
    pieces.push(band.piece)
    changed_pixels += band.changed_pixels
    findings.push(band.found)
  }

  pieces.reverse()
  Preview { png: png.file(layout.grid, pieces), changed_pixels, findings }
}

data DrawnBand { piece: zlib.Piece, changed_pixels: Int, found: Findings }

const paper = u32(0xff_ff_ff)

fn draw_band(batches: [Batch], sorted: [ByBand], layout: Layout, band: Int) -> DrawnBand {
  (grid, rows) = (layout.grid, layout.rows(band))
  no_marks = List.filled(batches.size, List<u16>())
  var found = Findings { showing: no_marks, buried: no_marks }, changed_pixels = 0
  var runs = List.filled(rows.end - rows.start, List<Run>())
  var snapped = Canvas.new(rows), drawn = Canvas.new(rows)
  for tile, places in layout.sort_into_tiles(batches, sorted, band) {
    columns = layout.columns(tile)
    if places.is_empty() {
      for edit row in runs { add_paper(edit row, columns.end) }
      continue
    }

    snapped.start(columns)
    drawn.start(columns)
    seen = paint_tile(batches, places, grid, edit snapped, edit drawn)
    snapped.finish(paper)
    drawn.finish(paper)
    changed_pixels += snapped.add_runs(edit runs, drawn)
    for place in seen.showing { found.showing[place.batch].push(place.index) }
    if not seen.doubtful.is_empty() {
      for place in find_buried(batches, seen, grid, columns, edit snapped) {
        found.buried[place.batch].push(place.index)
      }
    }
  }

  DrawnBand { piece: png.compress(runs, grid.width), changed_pixels, found }
}

fn add_paper(edit row: List<Run>, end: Int) {
  if row.last() is some(last) and last.color == paper { row.pop() }
  row.push(Run { end: u32(end), color: paper })
}

// The doubtful marks don't show in the tile, and are too small for that to mean that they overlap.
data Seen { showing: List<Place> = [], doubtful: List<Place> = [] }

simd fn paint_tile(
  batches: [Batch],
  front_first: [Place],
  grid: Grid,
  edit snapped: Canvas,
  edit drawn: Canvas,
) -> Seen {
  var seen = Seen {}
  for i, place in front_first {
    if front_first.get(i + 8) is some(later) { batches[later.batch].marks.prefetch(later.index) }
    (mark, role) = (mark_at(batches, place), batches[place.batch].roles[place.index])
    if role is not :as_snapped { _ = drawn.paint_behind(grid.outline(mark), mark.color.rgb()) }
    if role is :as_drawn { continue }
    if snapped.paint_behind(grid.snap(mark).outline(), mark.color.rgb()) {
      seen.showing.push(place)
    } else if grid.is_speck(mark) {
      seen.doubtful.push(place)
    }
  }

  seen
}

inline fn mark_at(batches: [Batch], place: Place) -> Mark {
  batches[place.batch].marks[place.index]
}

// A hidden mark nearly always overlaps the one that hides its middle, which saves a search. So this
// paints the tile again, with each mark's position as its ink.
simd fn find_buried(
  batches: [Batch],
  seen: Seen,
  grid: Grid,
  columns: Span,
  edit canvas: Canvas,
) -> List<Place> {
  painted = seen.showing.map(place => mark_at(batches, place))
  canvas.start(columns)
  for position, mark in painted {
    _ = canvas.paint_behind(grid.snap(mark).outline(), u32(position))
  }

  canvas.finish(paper)

  seen.doubtful.filter(place => {
    mark = mark_at(batches, place)
    (column, row) = grid.snap(mark).middle()
    canvas.ink_at(column, row) is some(position) and overlap.overlaps(mark, painted[position])
  })
}

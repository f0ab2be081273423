// Paints the snapped figure on white paper, and compares it with the author's. That gives the
// preview and the count of changed pixels, and says which marks show.
//
// Dropping and reordering marks changes no pixel, so this doesn't have to wait for them.

part proofs/preview

import masks
import parallel
import ../marks/batch { Batch, Place, are_front_first, mark_at, stored_at }
import ../marks/columns { Packed, not_drawn, not_snapped, rgb }
import ../marks/grid { Grid }
import ../marks/group { Group, Outlines, group_size, take_lane }
import ../marks/overlap
import ../marks/raster { Span }
import ../marks/rules
import ../write/png { Run }
import ../write/zlib
import ./band { ByBand, Layout, Number }
import ./canvas { Canvas }

pub data Preview { png: List<u8>, changed_pixels: Int, findings: List<Findings> }

// What was found in one band, as positions in each batch. The buried marks don't show in one of its
// tiles, and were seen to overlap another.
pub data Findings { showing: List<List<u16>>, buried: List<List<u16>> }

pub spec fn Findings.shows(self, place: Place) -> Bool { lists(@showing, place) }
pub spec fn Findings.buries(self, place: Place) -> Bool { lists(@buried, place) }

spec fn lists(by_batch: [List<u16>], place: Place) -> Bool {
  place.batch < by_batch.size and by_batch[place.batch].has(place.index)
}

// Whether a sieve has said that a mark needn't be painted, since it's hidden when it's snapped.
pub spec fn is_skipped(batches: [Batch], place: Place) -> Bool {
  has_flag(batches, place, not_snapped)
}

spec fn has_flag(batches: [Batch], place: Place, bit: u32) -> Bool {
  place.is_in(batches) and stored_at(batches, place).look & bit != 0
}

// Each mark that's painted is hidden unless it was found to show, and none is wrongly buried.
pub spec fn are_right(findings: [Findings], batches: [Batch], grid: Grid) -> Bool {
  (every found in findings { found.buries_rightly(batches) }) and every place: Place {
    is_skipped(batches, place)
      or findings.any(found => found.shows(place))
      or rules.is_hidden(batches, place, grid)
  }
}

pub spec fn Findings.buries_rightly(self, batches: [Batch]) -> Bool {
  every place: Place {
    if @buries(place) { @shows(place) or rules.overlaps_another(batches, place) }
  }
}

pub fn draw(batches: [Batch], layout: Layout) -> Preview {
  proved require layout.grid.is_within_limit()
  claim are_right(result.findings, batches, layout.grid)

  sorted = parallel.map(batches, batch => layout.sort_into_bands(batch))
  bands = parallel.filled_by(layout.band_count(), band => draw_band(batches, sorted, layout, band))
  var pieces = List<zlib.Piece>(), changed_pixels = 0, findings = List<Findings>()
  spec drawn = bands
  for done, band in take bands {
    invariant findings.size == done
      and every number, found in findings { found == drawn[number].found }

    pieces.push(band.piece)
    changed_pixels += band.changed_pixels
    findings.push(band.found)
  }

  proof bands_make_page(findings, batches, layout)
  pieces.reverse()
  Preview { png: png.file(layout.grid, pieces), changed_pixels, findings }
}

data DrawnBand { piece: zlib.Piece, changed_pixels: Int, found: Findings }

const paper = u32(0xff_ff_ff)

fn draw_band(batches: [Batch], sorted: [ByBand], layout: Layout, band: Int) -> DrawnBand {
  proved require 0 <= band < layout.band_count() and sorted.size == batches.size
  proved require every number, batch in batches {
    band < sorted[number].size and layout.lists(band, sorted[number][band], batch, batch.size)
  }

  claim result.found.buries_rightly(batches)
  claim result.found.has_all_showing(batches, layout, band, layout.tile_count())

  (grid, rows) = (layout.grid, layout.rows(Number(band)))
  no_marks = List.filled(batches.size, List<u16>())
  var found = Findings { showing: no_marks, buried: no_marks }, changed_pixels = 0
  var runs = List.filled(rows.end - rows.start, List<Run>())
  var snapped = Canvas.new(rows), drawn = Canvas.new(rows)
  for tile, places in layout.sort_into_tiles(batches, sorted, band) {
    invariant snapped.has_rows(rows) and found.buries_rightly(batches)

    spec before = found
    columns = layout.columns(Number(tile))
    proof tile_is_reached(batches, places, layout, band, tile)
    if places.is_empty() {
      for edit row in runs { add_paper(edit row, columns.end) }
      proof tile_is_done(before, found, batches, places, layout, band, tile)
      continue
    }

    snapped.start(columns)
    drawn.start(columns)
    paint_drawn(batches, places, grid, edit drawn)
    seen = paint_snapped(batches, places, grid, edit snapped)
    snapped.finish(paper)
    drawn.finish(paper)
    changed_pixels += snapped.add_runs(edit runs, drawn)
    add_places(seen.showing, edit found.showing)
    proof tile_is_done(before, found, batches, places, layout, band, tile)
    if not seen.doubtful.is_empty() {
      add_places(find_buried(batches, seen, grid, columns, edit snapped), edit found.buried)
    }
  }

  DrawnBand { piece: png.compress(runs, grid.width), changed_pixels, found }
}

inline fn add_places(places: [Place], edit by_batch: [List<u16>]) {
  claim every place: Place {
    lists(by_batch, place) == (lists(old by_batch, place) or places.has(place))
  }

  for next in places { by_batch[next.batch].push(next.index) }
}

fn add_paper(edit row: List<Run>, end: Int) {
  if row.last() is some(last) and last.color == paper { row.pop() }
  row.push(Run { end: u32(end), color: paper })
}

// The doubtful marks don't show in the tile, and are too small for that to mean that they overlap.
data Seen { showing: List<Place> = [], doubtful: List<Place> = [] }

// A group of a tile's marks with their places, and where the next group starts in the tile's list.
data Reader {
  marks: Group = Group {},
  places: [Place; group_size] = [Place { batch: 0, index: 0 }; group_size],
  next: Size = 0,
}

// Reads the next marks whose looks lack a bit.
inline fn Reader.advance(edit self, batches: [Batch], front_first: [Place], skipped: u32) {
  proved require @next <= front_first.size
  claim @has_read(batches, front_first, skipped, @marks.count, old @next, @next)

  var count = 0, at = @next
  while count < group_size and at < front_first.size {
    if front_first.get(at + 16) is some(later) { batches[later.batch].prefetch(later.index) }
    mark = mark_at(batches, front_first[at])
    @marks.set(count, mark)
    @places[count] = front_first[at]
    count += Int(mark.look & skipped == 0)
    at += 1
  }

  (@marks.count, @next) = (count, at)
}

simd fn paint_drawn(batches: [Batch], front_first: [Place], grid: Grid, edit canvas: Canvas) {
  var reader = Reader {}
  while reader.next < front_first.size {
    reader.advance(batches, front_first, not_drawn)
    _ = canvas.paint_behind(reader.marks, reader.marks.as_drawn(grid))
  }
}

simd fn paint_snapped(
  batches: [Batch],
  front_first: [Place],
  grid: Grid,
  edit canvas: Canvas,
) -> Seen {
  proved require are_front_first(front_first) and are_reached(batches, front_first, grid)
  proved require canvas.is_started()
    and every column: Int, row: Int { not canvas.is_covered(column, row) }
  claim canvas.has_tile_of(old canvas)
  claim are_judged(batches, front_first, grid, old canvas, result.showing)
  claim every place in result.showing + result.doubtful { front_first.has(place) }

  limits = grid.limits()
  var seen = Seen {}, reader = Reader {}
  while reader.next < front_first.size {
    spec (from, before, shown) = (reader.next, canvas, seen.showing)
    reader.advance(batches, front_first, not_snapped)
    Reader { marks, places, .. } = reader
    outlines = marks.as_snapped(grid)
    proof group_is_placed(reader, outlines, batches, front_first, from, grid)
    showing = canvas.paint_behind(marks, outlines)
    specks = masks.bitmask_x64(k => limits.is_speck(marks.sizes[k], marks.looks[k]))
    push_lanes(showing & marks.present(), places, edit seen.showing)
    push_lanes(specks & ~showing & marks.present(), places, edit seen.doubtful)
    proof group_is_painted(reader, outlines, batches, front_first, from, grid, before, canvas)
    proof group_is_judged(
      reader, outlines, batches, front_first, from, grid, before, shown, seen.showing,
    )
  }

  seen
}

inline fn push_lanes(bits: u64, places: [Place; group_size], edit list: List<Place>) {
  claim every place in old list { list.has(place) }
  claim every k in 0..group_size {
    if has_bit(bits, k) { list.has(places[k]) }
  }

  claim every place in list {
    (old list).has(place) or any k in 0..group_size { has_bit(bits, k) and places[k] == place }
  }

  var pending = bits
  while pending != 0 {
    invariant every k in 0..group_size {
      if has_bit(pending, k) {
        has_bit(bits, k)
      } else {
        not has_bit(bits, k) or list.has(places[k])
      }
    }

    list.push(places[take_lane(edit pending)])
  }
}

// A hidden mark nearly always overlaps the one that hides its middle, which saves a search. So this
// paints the tile again, with each mark's position as its color. A tile has far fewer pixels than
// there are colors.
simd fn find_buried(
  batches: [Batch],
  seen: Seen,
  grid: Grid,
  columns: Span,
  edit canvas: Canvas,
) -> List<Place> {
  proved require every place in seen.showing + seen.doubtful { place.is_in(batches) }
  claim canvas.has_tile_of(old canvas) or not (old canvas).has_columns(columns)
  claim every place in result {
    any other in seen.showing { rules.overlap_at(batches, place, other) }
  }

  painted = seen.showing.map(place => mark_at(batches, place))
  canvas.start(columns)
  for start in 0..painted.size by group_size {
    var marks = Group { count: min(painted.size - start, group_size) }
    for k in 0..marks.count {
      mark = painted[start + k]
      marks.set(k, Packed { ..mark, look: mark.look - rgb(mark.look) + u32(start + k) })
    }

    _ = canvas.paint_behind(marks, marks.as_snapped(grid))
  }

  canvas.finish(paper)
  seen.doubtful.filter(place => {
    mark = mark_at(batches, place).mark()
    (column, row) = grid.snap(mark).middle()
    canvas.ink_at(column, row) is some(position)
      and overlap.overlaps(mark, painted[position].mark())
  })
}

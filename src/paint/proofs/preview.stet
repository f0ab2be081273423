// Why a mark that isn't found to show in any tile is hidden.
part of preview

spec fn Reader.has_read(
  self,
  batches: [Batch],
  front_first: [Place],
  skipped: u32,
  count: Int,
  from: Int,
  to: Int,
) -> Bool {
  0 <= count <= group_size
    and 0 <= from <= to <= front_first.size
    and (every k in 0..count {
      @places[k].is_in(batches)
        and @marks.get(k) == mark_at(batches, @places[k])
        and any at in from..to { front_first[at] == @places[k] }
    })
    and (every at in from..to {
      has_flag(batches, front_first[at], skipped)
        or any k in 0..count { @places[k] == front_first[at] }
    })
    and if are_front_first(front_first) {
      every k in 0..count, j in 0..k { @places[j].depth() < @places[k].depth() }
    }
}

spec fn are_reached(batches: [Batch], places: [Place], grid: Grid) -> Bool {
  every place in places {
    place.is_in(batches) and grid.is_reached(mark_at(batches, place))
  }
}

spec fn is_painted_by(canvas: Canvas, batches: [Batch], places: [Place], grid: Grid) -> Bool {
  every column: Int, row: Int {
    if canvas.is_covered(column, row) {
      any place in places { rules.covers(batches, place, grid, column, row) }
    }
  }
}

spec fn is_hidden_on(tile: Canvas, batches: [Batch], place: Place, grid: Grid) -> Bool {
  every column: Int, row: Int {
    if tile.has(column, row) and rules.covers(batches, place, grid, column, row) {
      rules.is_under_another(batches, place, grid, column, row)
    }
  }
}

spec fn are_judged(
  batches: [Batch],
  places: [Place],
  grid: Grid,
  tile: Canvas,
  showing: [Place],
) -> Bool {
  every place in places {
    is_skipped(batches, place) or showing.has(place) or is_hidden_on(tile, batches, place, grid)
  }
}

spec fn Reader.is_placed(self, outlines: Outlines, batches: [Batch], grid: Grid) -> Bool {
  every k in 0..@marks.count {
    @places[k].is_in(batches)
      and @marks.placed(outlines, k) == grid.snapped(mark_at(batches, @places[k]))
  }
}

proof fn group_is_placed(
  reader: Reader,
  outlines: Outlines,
  batches: [Batch],
  front_first: [Place],
  from: Int,
  grid: Grid,
) {
  spec marks = reader.marks

  require reader.has_read(batches, front_first, not_snapped, marks.count, from, reader.next)
  require are_reached(batches, front_first, grid)
  require every k in 0..group_size {
    if marks.is_near(k, grid) { marks.placed(outlines, k) == grid.snapped(marks.get(k)) }
  }

  claim reader.is_placed(outlines, batches, grid)
  claim every k in 0..marks.count { marks.placed(outlines, k).is_near() }
}

proof fn group_is_painted(
  reader: Reader,
  outlines: Outlines,
  batches: [Batch],
  front_first: [Place],
  from: Int,
  grid: Grid,
  before: Canvas,
  after: Canvas,
) {
  require reader.has_read(batches, front_first, not_snapped, reader.marks.count, from, reader.next)
  require reader.is_placed(outlines, batches, grid),
    is_painted_by(before, batches, front_first[..from], grid)
  require after.has_only(before, reader.marks, outlines, reader.marks.count)
  claim is_painted_by(after, batches, front_first[..reader.next], grid)
}

proof fn group_is_judged(
  reader: Reader,
  outlines: Outlines,
  batches: [Batch],
  front_first: [Place],
  from: Int,
  grid: Grid,
  canvas: Canvas,
  before: [Place],
  after: [Place],
) {
  spec marks = reader.marks

  require reader.has_read(batches, front_first, not_snapped, marks.count, from, reader.next)
  require reader.is_placed(outlines, batches, grid), are_front_first(front_first)
  require is_painted_by(canvas, batches, front_first[..from], grid)
  require are_judged(batches, front_first[..from], grid, canvas, before),
    every place in before { after.has(place) }
  require every k in 0..marks.count {
    after.has(reader.places[k]) or canvas.hides(marks, outlines, k)
  }

  claim are_judged(batches, front_first[..reader.next], grid, canvas, after)

  prove every k in 0..marks.count {
    if canvas.hides(marks, outlines, k) { is_hidden_on(canvas, batches, reader.places[k], grid) }
  } by {
    prove every place in front_first[..from] { place.depth() < reader.places[k].depth() }
  }
}

spec fn is_hidden_in(
  batches: [Batch],
  place: Place,
  layout: Layout,
  band: Int,
  tiles: Int,
) -> Bool {
  every column: Int, row: Int {
    if layout.grid.has(column, row)
        and row >> layout.band_bits == band
        and column >> layout.tile_bits < tiles
        and rules.covers(batches, place, layout.grid, column, row) {
      rules.is_under_another(batches, place, layout.grid, column, row)
    }
  }
}

// Whether these have each mark that shows in a band's first tiles.
spec fn Findings.has_all_showing(
  self,
  batches: [Batch],
  layout: Layout,
  band: Int,
  tiles: Int,
) -> Bool {
  every place: Place {
    is_skipped(batches, place) or @shows(place) or is_hidden_in(batches, place, layout, band, tiles)
  }
}

proof fn tile_is_reached(batches: [Batch], places: [Place], layout: Layout, band: Int, tile: Int) {
  require layout.has_places(band, tile, places, batches, 65_536 * batches.size)
  claim are_reached(batches, places, layout.grid)
}

proof fn tile_is_done(
  before: Findings,
  after: Findings,
  batches: [Batch],
  places: [Place],
  layout: Layout,
  band: Int,
  tile: Int,
) {
  require 0 <= band < layout.band_count(), 0 <= tile < layout.tile_count()
  require before.has_all_showing(batches, layout, band, tile)
  require every place: Place {
    if before.shows(place) { after.shows(place) }
  }

  require layout.has_places(band, tile, places, batches, 65_536 * batches.size)
  require every place in places, column: Int, row: Int {
    if layout.columns(tile).has(column)
        and layout.rows(band).has(row)
        and rules.covers(batches, place, layout.grid, column, row) {
      is_skipped(batches, place)
        or after.shows(place)
        or rules.is_under_another(batches, place, layout.grid, column, row)
    }
  }

  claim after.has_all_showing(batches, layout, band, tile + 1)

  prove every place: Place, column: Int, row: Int {
    if layout.grid.has(column, row)
        and row >> layout.band_bits == band
        and column >> layout.tile_bits == tile
        and rules.covers(batches, place, layout.grid, column, row) {
      places.has(place) and layout.columns(tile).has(column) and layout.rows(band).has(row)
    }
  } by {
    layout.sorts_by_pixel(mark_at(batches, place), column, row)
  }
}

proof fn bands_make_page(findings: [Findings], batches: [Batch], layout: Layout) {
  require findings.size == layout.band_count()
  require every band, found in findings {
    found.buries_rightly(batches)
      and found.has_all_showing(batches, layout, band, layout.tile_count())
  }

  claim are_right(findings, batches, layout.grid)

  prove every place: Place, column: Int, row: Int {
    if layout.grid.has(column, row) and rules.covers(batches, place, layout.grid, column, row) {
      is_skipped(batches, place)
        or findings.any(found => found.shows(place))
        or rules.is_under_another(batches, place, layout.grid, column, row)
    }
  } by {
    band = row >> layout.band_bits
    prove is_skipped(batches, place)
      or findings[band].shows(place)
      or is_hidden_in(batches, place, layout, band, layout.tile_count())
  }
}

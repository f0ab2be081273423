// Why a mark's views have every pixel where it's in front.
part of views

spec fn are_rising(ids: [u32]) -> Bool {
  every j in 0..ids.size, i in 0..j { ids[i] < ids[j] }
}

spec fn is_in_slice(mark: Snapped, grid: Grid, axis: Axis, slices: Slices, number: Int) -> Bool {
  opaque
  box_of(mark).meets(grid.area()) and slices.is_reached(number, along(box_of(mark), axis))
}

// Whether a list has just those of the first marks that are in a slice, in rising order.
spec fn lists(
  ids: [u32],
  marks: [Snapped],
  count: Int,
  grid: Grid,
  axis: Axis,
  slices: Slices,
  number: Int,
) -> Bool {
  count <= marks.size
    and are_rising(ids)
    and (every id in ids { id < count and box_of(marks[id]).meets(grid.area()) })
    and every id in 0..count {
      if is_in_slice(marks[id], grid, axis, slices, number) {
        any listed in ids { listed == id }
      }
    }
}

proof fn pixel_is_in_slices(mark: Snapped, layout: Layout, column: Int, row: Int) {
  require layout.grid.has(column, row), box_of(mark).has(column, row)

  spec (tile, band) = (column >> layout.tile_bits, row >> layout.band_bits)
  claim is_in_slice(mark, layout.grid, :columns, layout.tiles(), tile)
  claim is_in_slice(mark, layout.grid, :rows, layout.bands(), band)
  claim 0 <= tile < layout.tile_count() and 0 <= band < layout.band_count()
  claim layout.columns(tile).has(column) and layout.rows(band).has(row)
}

// The pixels of a band's first tiles.
spec fn band_area(layout: Layout, band: Number, tiles: Int) -> Area {
  columns = Span {
    start: 0,
    end: min(tiles.clamp(0, 1 << 21) << layout.tile_bits, layout.grid.width),
  }

  Area { columns, rows: layout.rows(band) }
}

spec fn are_seen(views: [View], marks: [Snapped], ids: [u32], tile: Canvas) -> Bool {
  every id in ids, column: Int, row: Int {
    if tile.has(column, row) and is_front(marks, id, column, row) {
      is_in_view(views, id, column, row)
    }
  }
}

proof fn tile_is_done(
  before: [View],
  after: [View],
  marks: [Snapped],
  ids: [u32],
  layout: Layout,
  band: Number,
  tile: Number,
) {
  require band < layout.band_count(), before.is_prefix_of(after)
  require are_right(before, marks, band_area(layout, band, tile))
  require lists(ids, marks, marks.size, layout.grid, :columns, layout.tiles(), tile)
  require every id in ids, column: Int, row: Int {
    if layout.columns(tile).has(column)
        and layout.rows(band).has(row)
        and is_front(marks, id, column, row) {
      is_in_view(after, id, column, row)
    }
  }

  claim are_right(after, marks, band_area(layout, band, tile + 1))
}

proof fn ids_are_restored(
  views: [View],
  found: [View],
  marks: [Snapped],
  ids: [u32],
  layout: Layout,
  band: Number,
) {
  spec area = band_area(layout, band, layout.tile_count())

  require band < layout.band_count(), views.size == found.size
  require lists(ids, marks, marks.size, layout.grid, :rows, layout.bands(), band)
  require are_right(found, ids.map(id => marks[id]), area)
  require every at, view in found {
    view.id < ids.size and views[at] == View { ..view, id: ids[view.id] }
  }

  claim are_right(views, marks, area)

  prove every id in 0..marks.size, column: Int, row: Int {
    if area.has(column, row) and is_front(marks, id, column, row) {
      is_in_view(views, id, column, row)
    }
  } by {
    pixel_is_in_slices(marks[id], layout, column, row)
    prove every at, listed in ids {
      if listed == id { is_in_view(views, id, column, row) }
    } by {
      prove is_front(ids.map(other => marks[other]), at, column, row)
    }
  }
}

proof fn bands_make_page(views: [View], marks: [Snapped], found: [List<View>], layout: Layout) {
  require found.size == layout.band_count()
  require every band, in_band in found {
    are_right(in_band, marks, band_area(layout, band, layout.tile_count()))
      and every view in in_band { views.has(view) }
  }

  claim are_right(views, marks, layout.grid.area())

  prove every id in 0..marks.size, column: Int, row: Int {
    if layout.grid.has(column, row) and is_front(marks, id, column, row) {
      is_in_view(views, id, column, row)
    }
  } by {
    prove is_in_view(found[row >> layout.band_bits], id, column, row)
  }
}

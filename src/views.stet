// Finds a box around the pixels where each mark is in front. In a sorted plot, that's a sliver.

part proofs/views

import parallel
import ./band { Layout, Number, TileBits }
import ./canvas { Canvas }
import ./grid { Grid, Snapped }
import ./raster { Area, Span }
import ./shapes { box_of, is_front, on_page, paints_at }

// An area of the page, in half the memory. There can be millions.
pub data View { left: i32, right: i32, bottom: i32, top: i32 }

const nowhere = View { left: i32.max_value(), right: 0, bottom: i32.max_value(), top: 0 }

pub inline fn View.area(self) -> Area {
  Area { columns: Span { start: @left, end: @right }, rows: Span { start: @bottom, end: @top } }
}

inline fn View.take_in(edit self, area: Area) {
  claim @area().holds(area) and @area().holds((old self).area())

  Area { columns, rows } = @area().hull(area)
  (@left, @right) = (i32(columns.start), i32(columns.end))
  (@bottom, @top) = (i32(rows.start), i32(rows.end))
}

// Whether each mark's view has every pixel of an area where it's in front.
pub spec fn are_right(views: [View], marks: [Snapped], area: Area) -> Bool {
  views.size == marks.size and every id in 0..marks.size, column: Int, row: Int {
    if area.has(column, row) and is_front(marks, id, column, row) {
      views[id].area().has(column, row)
    }
  }
}

// The marks are from front to back. One that shows nowhere gets an empty view.
pub fn find(marks: [Snapped], layout: Layout) -> List<View> {
  claim are_right(result, marks, layout.grid.area())

  bands = sort_into_parts(marks, layout.grid, :rows, layout.band_count(), layout.band_bits)
  found = parallel.filled_by(
    bands.size,
    band => find_in_band(bands[band].map(id => marks[id]), layout, Number(band)),
  )

  var views = List.filled(marks.size, nowhere)
  for band, ids in bands {
    invariant every done in 0..band {
      are_merged(views, bands[done], found[done], bands[done].size)
    }

    for at, id in ids {
      invariant views.size == marks.size and are_merged(views, ids, found[band], at)

      if ids.get(at + 16) is some(later) { views.prefetch(later) }
      views[id].take_in(found[band][at].area())
    }
  }

  proof bands_make_page(views, marks, bands, found, layout)
  views
}

simd fn find_in_band(marks: [Snapped], layout: Layout, band: Number) -> List<View> {
  proved require band < layout.band_count()
  claim are_right(result, marks, band_area(layout, band, layout.tile_count()))

  tiles = sort_into_parts(marks, layout.grid, :columns, layout.tile_count(), layout.tile_bits)
  var views = List.filled(marks.size, nowhere), canvas = Canvas.new(layout.rows(band))
  for tile, ids in tiles {
    spec before = views
    if not ids.is_empty() {
      canvas.start(layout.columns(Number(tile)))
      add_tile(marks, ids, edit canvas, edit views)
    }

    proof tile_is_done(before, views, marks, ids, layout, band, tile)
  }

  views
}

// The canvas is blank, and the ids are those of the marks that may reach it.
inline fn add_tile(marks: [Snapped], ids: [u32], edit canvas: Canvas, edit views: [View]) {
  proved require views.size == marks.size and are_rising(ids)
  proved require every id in ids {
    id < marks.size and marks[id].outline().placement().is_near()
  }

  proved require canvas.is_started()
    and every column: Int, row: Int { not canvas.is_covered(column, row) }
  claim canvas.has_tile_of(old canvas) and only_grow(old views, views)
  claim are_seen(views, marks, ids, old canvas)

  for done, id in ids {
    invariant only_grow(old views, views) and are_seen(views, marks, ids[..done], old canvas)
    invariant every column: Int, row: Int {
      if canvas.is_covered(column, row) {
        any earlier in 0..done { paints_at(marks, ids[earlier], column, row) }
      }
    }

    if canvas.add_behind(marks[id].outline()) is some(area) { views[id].take_in(area) }
  }
}

type Axis = columns | rows

inline fn along(area: Area, axis: Axis) -> Span {
  match axis {
    :columns => area.columns
    :rows => area.rows
  }
}

// Returns the ids of the marks whose boxes meet each band or tile, in rising order.
inline fn sort_into_parts(
  marks: [Snapped],
  grid: Grid,
  axis: Axis,
  count: Int,
  bits: TileBits,
) -> List<List<u32>> {
  claim result.size == count
  claim every part, ids in result { lists(ids, marks, marks.size, grid, axis, bits, part) }

  var parts = List.filled(count, List<u32>())
  for id, mark in marks {
    if not box_of(mark).meets(grid.area()) { continue }
    span = along(on_page(mark, grid), axis)
    for part in span.start >> bits..((span.end - 1) >> bits) + 1 { parts[part].push(u32(id)) }
  }

  parts
}

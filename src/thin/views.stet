// Finds boxes around the pixels where each mark is in front. In a sorted plot, those are slivers,
// and one mark's may be far apart, or curve around a large area where it's hidden.

part proofs/views

import parallel
import ../marks/grid { Grid, Snapped }
import ../marks/raster { Area, Span }
import ../marks/shapes { box_of, is_front, paints_at }
import ../paint/band { Layout, Number, Slices }
import ../paint/block
import ../paint/canvas { Canvas }

// A box in one tile, where a mark shows in at least about half of the blocks. There can be
// millions, so it's kept small.
pub data View { id: u32, left: i32, bottom: i32, width: u16, height: u16 }

inline fn View.of(id: u32, area: Area) -> View {
  claim result.id == id and result.area().holds(area)

  Area { columns, rows } = area
  (left, bottom) = (i32(columns.start), i32(rows.start))
  View { id, left, bottom, width: u16(columns.size()), height: u16(rows.size()) }
}

pub inline fn View.area(self) -> Area {
  Area {
    columns: Span { start: @left, end: Int(@left) + @width },
    rows: Span { start: @bottom, end: Int(@bottom) + @height },
  }
}

// Whether one of a mark's views has a pixel.
pub spec fn is_in_view(views: [View], id: Int, column: Int, row: Int) -> Bool {
  any view in views { view.id == id and view.area().has(column, row) }
}

// Whether each mark's views have every pixel of an area where it's in front.
pub spec fn are_right(views: [View], marks: [Snapped], area: Area) -> Bool {
  every id in 0..marks.size, column: Int, row: Int {
    if area.has(column, row) and is_front(marks, id, column, row) {
      is_in_view(views, id, column, row)
    }
  }
}

pub spec fn are_front_first(views: [View]) -> Bool {
  every j in 0..views.size, i in 0..j { views[i].id <= views[j].id }
}

// The marks are from front to back. One that shows nowhere gets no view.
pub fn find(marks: [Snapped], layout: Layout) -> List<View> {
  claim are_right(result, marks, layout.grid.area()) and are_front_first(result)

  var views = find_by_band(marks, layout)
  parallel.sort_by_int(edit views, view => view.id)
  views
}

fn find_by_band(marks: [Snapped], layout: Layout) -> List<View> {
  claim are_right(result, marks, layout.grid.area())

  bands = sort_into(marks, layout.grid, :rows, layout.bands())
  found =
    parallel.filled_by(bands.size, band => find_among(marks, bands[band], layout, Number(band)))
  views = found.flatten()
  proof bands_make_page(views, marks, found, layout)
  views
}

// The ids are those of the marks that may reach a band. They're copied, to be together in memory.
fn find_among(marks: [Snapped], ids: [u32], layout: Layout, band: Number) -> List<View> {
  proved require band < layout.band_count()
  proved require lists(ids, marks, marks.size, layout.grid, :rows, layout.bands(), band)
  claim are_right(result, marks, band_area(layout, band, layout.tile_count()))

  found = find_in_band(ids.map(id => marks[id]), layout, band)
  views = found.map(view => View { ..view, id: ids[view.id] })
  proof ids_are_restored(views, found, marks, ids, layout, band)
  views
}

simd fn find_in_band(marks: [Snapped], layout: Layout, band: Number) -> List<View> {
  proved require band < layout.band_count()
  claim are_right(result, marks, band_area(layout, band, layout.tile_count()))

  tiles = sort_into(marks, layout.grid, :columns, layout.tiles())
  var views = List<View>(), canvas = Canvas.new(layout.rows(band))
  for tile, ids in tiles {
    spec before = views
    if not ids.is_empty() {
      canvas.start(layout.columns(Number(tile)))
      add_tile(marks, ids, edit canvas, edit views)
    }

    proof tile_is_done(before, views, marks, ids, layout, band, tile)
  }

  views
}

// The canvas is blank, and the ids are those of the marks that may reach it.
inline fn add_tile(marks: [Snapped], ids: [u32], edit canvas: Canvas, edit views: List<View>) {
  proved require are_rising(ids)
  proved require every id in ids {
    id < marks.size and marks[id].outline().placement().is_near()
  }

  proved require canvas.is_started()
    and every column: Int, row: Int { not canvas.is_covered(column, row) }
  claim canvas.has_tile_of(old canvas) and (old views).is_prefix_of(views)
  claim are_seen(views, marks, ids, old canvas)

  var boxes = List<Area>()
  for done, id in ids {
    invariant (old views).is_prefix_of(views) and are_seen(views, marks, ids[..done], old canvas)
    invariant every column: Int, row: Int {
      if canvas.is_covered(column, row) {
        any earlier in 0..done { paints_at(marks, ids[earlier], column, row) }
      }
    }

    boxes.clear()
    canvas.add_behind(marks[id].outline(), edit boxes)
    add_joined(id, boxes, edit views)
  }
}

// Joins a mark's boxes, which are each in one block, for as long as the join doesn't take in much
// else.
inline fn add_joined(id: u32, boxes: [Area], edit views: List<View>) {
  claim (old views).is_prefix_of(views)
  claim every box in boxes, column: Int, row: Int {
    if box.has(column, row) { is_in_view(views, id, column, row) }
  }

  var joined = boxes.first() else return
  var count = 1
  for at in 1..boxes.size {
    wider = joined.hull(boxes[at])
    if block.count_for(wider) <= 2 * (count + 1) {
      (joined, count) = (wider, count + 1)
    } else {
      views.push(View.of(id, joined))
      (joined, count) = (boxes[at], 1)
    }
  }

  views.push(View.of(id, joined))
}

type Axis = columns | rows

inline fn along(area: Area, axis: Axis) -> Span {
  match axis {
    :columns => area.columns
    :rows => area.rows
  }
}

// Returns the ids of the marks whose boxes meet each band or tile, in rising order.
inline fn sort_into(marks: [Snapped], grid: Grid, axis: Axis, slices: Slices) -> List<List<u32>> {
  claim result.size == slices.count()
  claim every number, ids in result { lists(ids, marks, marks.size, grid, axis, slices, number) }

  var sorted = List.filled(slices.count(), List<u32>())
  for id, mark in marks {
    if box_of(mark).meets(grid.area()) {
      slices.add(edit sorted, u32(id), along(box_of(mark), axis))
    }
  }

  sorted
}

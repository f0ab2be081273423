// Finds a box around the pixels where each mark is in front. In a sorted plot, that's a sliver.

import parallel
import ./band { Layout, Number, TileBits }
import ./canvas { Canvas }
import ./grid { Snapped }
import ./raster { Area, Span }
import ./shapes { box_of }

// An area of the page, in half the memory. There can be millions.
pub data View { left: i32, right: i32, bottom: i32, top: i32 }

const nowhere = View { left: i32.max_value(), right: 0, bottom: i32.max_value(), top: 0 }

pub inline fn View.area(self) -> Area {
  Area { columns: Span { start: @left, end: @right }, rows: Span { start: @bottom, end: @top } }
}

inline fn View.take_in(edit self, area: Area) {
  Area { columns, rows } = @area().hull(area)
  (@left, @right) = (i32(columns.start), i32(columns.end))
  (@bottom, @top) = (i32(rows.start), i32(rows.end))
}

// The marks are from front to back. One that shows nowhere gets an empty view.
pub fn find(marks: [Snapped], layout: Layout) -> List<View> {
  page = layout.grid.area()
  bands = sort_into_parts(marks.size, layout.band_count(), layout.band_bits, id => {
    box = box_of(marks[id])
    if box.meets(page) { box.rows.common(page.rows) } else { Span { start: 0, end: 0 } }
  })

  found =
    parallel.filled_by(bands.size, band => find_in_band(marks, bands[band], layout, Number(band)))
  var views = List.filled(marks.size, nowhere)
  for band, ids in bands {
    for at, id in ids {
      if ids.get(at + 16) is some(later) { views.prefetch(later) }
      views[id].take_in(found[band][at].area())
    }
  }

  views
}

// Returns a view for each of the ids.
simd fn find_in_band(all: [Snapped], ids: [u32], layout: Layout, band: Number) -> List<View> {
  marks = ids.map(id => all[id])
  tiles = sort_into_parts(marks.size, layout.tile_count(), layout.tile_bits, at => {
    box_of(marks[at]).columns.common(layout.grid.area().columns)
  })

  var views = List.filled(marks.size, nowhere), canvas = Canvas.new(layout.rows(band))
  for tile, positions in tiles {
    if positions.is_empty() { continue }
    canvas.start(layout.columns(Number(tile)))
    for at in positions {
      if canvas.add_behind(marks[at].outline()) is some(area) { views[at].take_in(area) }
    }
  }

  views
}

// Returns the items whose spans meet each band or tile, in rising order.
inline fn sort_into_parts(
  count: Size,
  part_count: Int,
  bits: TileBits,
  span_of: fn(Size) -> Span,
) -> List<List<u32>> {
  var parts = List.filled(part_count, List<u32>())
  for item in 0..count {
    span = span_of(item)
    if span.is_empty() { continue }
    for part in span.start >> bits..((span.end - 1) >> bits) + 1 { parts[part].push(u32(item)) }
  }

  parts
}

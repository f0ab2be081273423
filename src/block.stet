// Some of the pixels in a small area, as one vector with a lane for each column.

import masks
import ./canvas { bits_of }
import ./grid { Snapped }
import ./raster { Area, subpixels }

pub const width = 16
pub const height = 32

pub type Block { left: Int, bottom: Int, lanes: [u32; width] }

pub inline fn can_hold(area: Area) -> Bool {
  area.columns.size() <= width and area.rows.size() <= height
}

// Returns the pixels of an area that a mark covers.
pub inline fn Block.under(mark: Snapped, area: Area) -> Block {
  require can_hold(area)

  (count, rows) = (i32(area.columns.size()), bits_of(0, i32(area.rows.size())))
  var all = Block { left: area.columns.start, bottom: area.rows.start, lanes: [0; width] }
  for k in 0..width {
    all.lanes[k] = if i32(k) < count { rows } else { 0 }
  }

  all.take_under(mark)
}

// Removes the pixels that a mark covers, and returns them.
pub inline fn Block.take_under(edit self, mark: Snapped) -> Block {
  outline = mark.outline()
  (x, y) = (i32(outline.x - subpixels * @left), i32(outline.y - subpixels * @bottom))
  spans = raster.column_spans(mark.shape, i32(outline.radius), x, y)
  var taken = self
  for k in 0..width { taken.lanes[k] &= bits_of(spans.starts[k], spans.ends[k]) }
  @remove(taken)
  taken
}

// The other block has to be from the same area.
pub inline fn Block.remove(edit self, other: Block) {
  for k in 0..width { @lanes[k] &= ~other.lanes[k] }
}

pub inline fn Block.is_empty(self) -> Bool { masks.bitmask_x16(k => @lanes[k] != 0) == 0 }

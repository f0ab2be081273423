// Some of the pixels in an area that's small enough for one vector to have a bit for each.

import masks
import ../marks/grid { Pixel, Snapped }
import ../marks/raster { Area, subpixels }
import ../marks/shapes { paints }
import ../util/bits { bits_of }

// One vector has 16 lanes of 32 bits.
pub const width = 16
pub const height = 32

// It has a lane for each column, and a bit for each row.
pub type Mask = [u32; width]

pub type Block { left: Pixel, bottom: Pixel, lanes: Mask }

// How far a mark's center may be from a block, in subpixels. One that meets it is much nearer.
type Offset = i32 where -(1 << 30) <= it <= 1 << 30

pub spec fn Block.has(self, column: Int, row: Int) -> Bool {
  0 <= column - @left < width
    and 0 <= row - @bottom < height
    and has_bit32(@lanes[column - @left], row - @bottom)
}

pub spec fn Block.has_any(self) -> Bool {
  any column: Int, row: Int { @has(column, row) }
}

pub spec fn Block.is_level_with(self, other: Block) -> Bool {
  @left == other.left and @bottom == other.bottom
}

pub inline fn can_hold(area: Area) -> Bool {
  area.columns.size() <= width and area.rows.size() <= height
}

// Returns how many blocks it takes to hold an area.
pub inline fn count_for(area: Area) -> Int {
  area.columns.size().ceil_div(width) * area.rows.size().ceil_div(height)
}

// Returns all the pixels of an area.
pub inline fn Block.of(area: Area) -> Block {
  require can_hold(area)
  claim every column: Int, row: Int { result.has(column, row) == area.has(column, row) }

  (count, rows) = (i32(area.columns.size()), bits_of(0, i32(area.rows.size())))
  var all = Block {
    left: Pixel(area.columns.start),
    bottom: Pixel(area.rows.start),
    lanes: [0; width],
  }

  for k in 0..width {
    all.lanes[k] = if i32(k) < count { rows } else { 0 }
  }

  all
}

// Returns the pixels of an area that a mark covers.
pub inline fn Block.under(mark: Snapped, area: Area) -> Block {
  require can_hold(area)
  claim every column: Int, row: Int {
    result.has(column, row) == (area.has(column, row) and paints(mark, column, row))
  }

  var all = Block.of(area)
  all.take_under(mark)
}

// Removes the pixels that a mark covers, and returns them.
pub inline fn Block.take_under(edit self, mark: Snapped) -> Block {
  claim @is_level_with(old self) and result.is_level_with(old self)
  claim every column: Int, row: Int {
    result.has(column, row) == ((old self).has(column, row) and paints(mark, column, row))
      and @has(column, row) == ((old self).has(column, row) and not paints(mark, column, row))
  }

  outline = mark.outline()
  (x, y) = (Offset(outline.x - subpixels * @left), Offset(outline.y - subpixels * @bottom))
  spans = raster.column_spans(mark.shape, i32(outline.radius), x, y)
  var taken = self
  for k in 0..width { taken.lanes[k] &= bits_of(spans.starts[k], spans.ends[k]) }
  @remove(taken)
  taken
}

pub inline fn Block.remove(edit self, other: Block) {
  proved require @is_level_with(other)
  claim @is_level_with(other) and every column: Int, row: Int {
    @has(column, row) == ((old self).has(column, row) and not other.has(column, row))
  }

  for k in 0..width { @lanes[k] &= ~other.lanes[k] }
}

pub inline fn Block.is_empty(self) -> Bool {
  claim result == not @has_any()

  masks.bitmask_x16(k => @lanes[k] != 0) == 0
}

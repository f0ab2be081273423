// Why a mark that sets no new bit is hidden. Here x and y are a pixel's place in the tile.
part of canvas

spec fn is_set(covered: Masks, x: Int, y: Int) -> Bool {
  0 <= x < max_width
    and 0 <= y < max_height
    and has_bit32(covered[8 * (x / 16) + y / 32][x % 16], y % 32)
}

spec fn Canvas.is_blank_before(self, across: Int, up: Int) -> Bool {
  every x in 0..@width, y in 0..@height {
    if x / 16 < across or (x / 16 == across and y / 32 < up) {
      has_bit(@open[x / 16], y / 32) and not is_set(@covered, x, y)
    }
  }
}

spec fn is_modest(center: Int, radius: Int) -> Bool {
  0 <= radius <= 1 << 28 and center.abs() <= 3 << 28
}

// Whether these columns and rows of blocks have all of a shape that's in the tile.
spec fn Canvas.is_within(self, at: Placement, acrosses: u32, ups: u8) -> Bool {
  is_modest(at.x, at.radius)
    and is_modest(at.y, at.radius)
    and every x in 0..@width, y in 0..@height {
      if at.covers(x, y) { has_bit(acrosses, x / 16) and has_bit(ups, y / 32) }
    }
}

spec fn Canvas.is_painted(self, before: Canvas, at: Placement, shows: Bool) -> Bool {
  @is_started()
    and (shows or @covered == before.covered)
    and every x in 0..@width, y in 0..@height {
      if is_set(@covered, x, y) { is_set(before.covered, x, y) or at.covers(x, y) }
    }
}

spec fn Canvas.is_full_under(self, at: Placement) -> Bool {
  every x in 0..@width, y in 0..@height {
    if at.covers(x, y) { is_set(@covered, x, y) }
  }
}

// The same, apart from some whole columns of blocks, and some blocks of one more.
spec fn Canvas.is_full_outside(self, at: Placement, columns: u32, across: Int, ups: u8) -> Bool {
  every x in 0..@width, y in 0..@height {
    if at.covers(x, y) {
      is_set(@covered, x, y)
        or has_bit(columns, x / 16)
        or (x / 16 == across and has_bit(ups, y / 32))
    }
  }
}

// Whether some boxes have every pixel that's been covered since some earlier time.
spec fn Canvas.has_gained(self, before: Canvas, found: [Area]) -> Bool {
  every x in 0..@width, y in 0..@height {
    if is_set(@covered, x, y) {
      is_set(before.covered, x, y) or any box in found { box.has(@left + x, @bottom + y) }
    }
  }
}

spec fn are_spans_of(spans: raster.ColumnSpans, at: Placement, across: Int) -> Bool {
  every x in 16 * across..16 * across + 16, y in 0..max_height {
    spans.has(x % 16, y) == at.covers(x, y)
  }
}

type Masks = [Mask; max_across * max_up]

spec fn has_spans(
  before: Masks,
  after: Masks,
  across: Int,
  up: Int,
  spans: raster.ColumnSpans,
) -> Bool {
  every x in 0..max_width, y in 0..max_height {
    is_set(after, x, y)
      == (is_set(before, x, y) or (x / 16 == across and y / 32 == up and spans.has(x % 16, y)))
  }
}

proof fn block_is_covered(
  before: Masks,
  after: Masks,
  across: Int,
  up: Int,
  spans: raster.ColumnSpans,
) {
  require 0 <= across < max_across, 0 <= up < max_up
  require every block in 0..after.size { block == 8 * across + up or after[block] == before[block] }
  require every k in 0..16, bit in 0..32 {
    has_bit32(after[8 * across + up][k], bit)
      == (has_bit32(before[8 * across + up][k], bit) or spans.has(k, 32 * up + bit))
  }

  claim has_spans(before, after, across, up, spans)
}

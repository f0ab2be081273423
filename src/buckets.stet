// Finds the boxes that may hold a pixel. The page is cut into square cells, which share buckets, so
// the memory depends on the boxes and not on the page.

import ./raster { Area, Span }

type CellBits = Int where 0 <= it <= 21

pub type Buckets { cell_bits: CellBits, lists: List<List<u32>> }

// Returns empty buckets that suit some boxes. On average, each of those is in just a few cells.
pub fn Buckets.new(count: Size, box_at: fn(Size) -> Area) -> Buckets {
  var squares = i128(0)
  for at in 0..count {
    Area { columns, rows } = box_at(at)
    side = max(columns.size(), rows.size())
    squares += side * side
  }

  typical_side = Int(squares / (count + 1)).isqrt()
  Buckets {
    cell_bits: CellBits(u64(max(typical_side * 2 / 3, 8)).bit_width()),
    lists: List.filled(1 << u64(count / 16).bit_width(), List<u32>()),
  }
}

pub fn Buckets.add(edit self, id: u32, box: Area) {
  for row in cells(box.rows, @cell_bits).start..cells(box.rows, @cell_bits).end {
    for column in cells(box.columns, @cell_bits).start..cells(box.columns, @cell_bits).end {
      @lists[bucket(column, row, @lists.size)].push(id)
    }
  }
}

// Cuts an area into its cells, and returns whether any part passes a test. With each part come the
// ids whose boxes meet it, among others, in the order that they were added.
pub inline fn Buckets.any_part(self, area: Area, passes: fn(Area, [u32]) -> Bool) -> Bool {
  for row in cells(area.rows, @cell_bits).start..cells(area.rows, @cell_bits).end {
    for column in cells(area.columns, @cell_bits).start..cells(area.columns, @cell_bits).end {
      cell = Area { columns: pixels(column, @cell_bits), rows: pixels(row, @cell_bits) }
      if passes(area.common(cell), @lists[bucket(column, row, @lists.size)]) { return true }
    }
  }

  false
}

inline fn cells(span: Span, bits: CellBits) -> Span {
  if span.is_empty() { return Span { start: 0, end: 0 } }
  Span { start: span.start >> bits, end: ((span.end - 1) >> bits) + 1 }
}

inline fn pixels(cell: Int, bits: CellBits) -> Span {
  Span { start: cell << bits, end: (cell + 1) << bits }
}

// The count is a power of two. Cells that are side by side get buckets that are too.
inline fn bucket(column: Int, row: Int, count: Size) -> Int {
  (column + row * 0x9e37_79b9) & (count - 1)
}

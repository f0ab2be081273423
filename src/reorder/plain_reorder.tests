// The plain version of reorder.stet, which works on one core and a cell at a time.
import ../marks/figure { Coordinate, Mark }
import ../marks/grid { Grid, Snapped, units_per_inch }
import ../marks/raster { Span }
import ../util/curve

// Snaps the marks, and returns them in their new painting order.
pub fn arrange(marks: [Mark], grid: Grid) -> List<Snapped> {
  snapped = marks.map(mark => grid.snap(mark))
  behind = Behind.new(marks.map(mark => footprint(mark, grid)), grid)

  // Takes each mark in the order that we'd like, but first paints all that has to be behind it.
  // Those are its neighbors, so the steps stay short.
  var arranged = List<Snapped>(), is_reached = List.filled(marks.size, false)
  var waiting = List<Waiting>()
  for wanted in preferred_order(snapped) {
    if is_reached[wanted] { continue }
    is_reached[wanted] = true
    waiting.push(Waiting { id: wanted })
    while edit waiting.last() is some(top) {
      if behind.of(top.id).get(top.done) is some(id) {
        top.done += 1
        if not is_reached[id] {
          is_reached[id] = true
          waiting.push(Waiting { id })
        }
      } else {
        arranged.push(snapped[top.id])
        _ = waiting.pop()
      }
    }
  }

  arranged
}

// A mark, and how many of those behind it have been dealt with.
data Waiting { id: u32, done: Size = 0 }

fn preferred_order(marks: [Snapped]) -> List<u32> {
  var keyed = List.filled_by(marks.size, id => {
    mark = marks[id]
    (Int(curve.z_order(u32(mark.left + (1 << 24)), u32(mark.bottom + (1 << 24)))), u32(id))
  })

  keyed.sort_by(pair => pair.0)
  keyed.map(pair => pair.1)
}

// A box of pixels that holds a mark both as drawn and as snapped.
data Footprint { columns: Span, rows: Span }

fn footprint(mark: Mark, grid: Grid) -> Footprint {
  snapped = grid.snap(mark)
  Footprint {
    columns: extent(mark.x, mark.size, snapped.left, snapped.size, grid.dpi),
    rows: extent(mark.y, mark.size, snapped.bottom, snapped.size, grid.dpi),
  }
}

fn extent(center: Coordinate, size: Int, snapped_start: Int, snapped_size: Int, dpi: Int) -> Span {
  start = ((2 * Int(center) - size) * dpi).floor_div(2 * units_per_inch)
  end = ((2 * Int(center) + size) * dpi).ceil_div(2 * units_per_inch)
  Span { start: min(start, snapped_start), end: max(end, snapped_start + snapped_size) }
}

// For each mark, some earlier ones that have to stay behind it. Keeping to these keeps every pair
// whose footprints meet in order.
type Behind { ids: List<u32>, starts: List<Size> }

fn Behind.of(self, id: u32) -> [u32] { @ids[@starts[id]..@starts[Int(id) + 1]] }

// Cuts the page into square cells, and chains together the marks that touch each one. So a mark
// only has to list the latest mark in each of its cells.
fn Behind.new(footprints: [Footprint], grid: Grid) -> Behind {
  no_mark = u32(figure.max_marks)
  side = cell_side(footprints, grid)
  (across, up) = (Int(grid.width).ceil_div(side), Int(grid.height).ceil_div(side))
  var latest = List.filled(across * up, no_mark), behind = Behind { ids: [], starts: [0] }
  for id, box in footprints {
    start = behind.ids.size
    (columns, rows) = (cells(box.columns, side, across), cells(box.rows, side, up))
    for row in rows.start..rows.end {
      for edit cell in latest[row * across + columns.start..row * across + columns.end] {
        // A repeat would be harmless, and looking at the last few avoids most of them.
        if cell != no_mark and not behind.ids[start..].last_items(8).has(cell) {
          behind.ids.push(cell)
        }

        cell = u32(id)
      }
    }

    behind.starts.push(behind.ids.size)
  }

  behind
}

// The cells at the page's edges also stand for all that's beyond them.
fn cells(pixels: Span, side: Int, count: Int) -> Span {
  Span {
    start: pixels.start.floor_div(side).clamp(0, count - 1),
    end: (pixels.end - 1).floor_div(side).clamp(0, count - 1) + 1,
  }
}

// Any side is safe. Smaller cells leave more marks free to move, and take more time and memory, so
// this aims for a few dozen cells for each mark.
fn cell_side(footprints: [Footprint], grid: Grid) -> Int {
  var area = F64(grid.width) * F64(grid.height)
  for box in footprints {
    width = min(box.columns.end - box.columns.start, grid.width)
    height = min(box.rows.end - box.rows.start, grid.height)
    area += F64(width * height)
  }

  (area / F64(16 * footprints.size + 1)).sqrt().ceil().to_int() else panic("an area is finite")
}

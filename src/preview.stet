// Draws the slimmed figure on white paper, and compares it with the author's.

import parallel
import ./band { Band, Layout, each_mark }
import ./figure { Color, Mark }
import ./grid { Snapped }
import ./png

pub data Preview { png: List<u8>, changed_pixels: Int }

// Both lists are in painting order.
pub fn draw(drawn: [Mark], slimmed: [Snapped], layout: Layout) -> Preview {
  drawn_bands = layout.sort_into_bands(drawn.size, id => layout.grid.outline(drawn[id]))
  slimmed_bands = layout.sort_into_bands(slimmed.size, id => slimmed[id].outline())
  bands = parallel.filled_by(layout.band_count(), number => {
    before = paint_drawn(drawn, drawn_bands[number], layout, number)
    after = paint_slimmed(slimmed, slimmed_bands[number], layout, number)
    var rows = List<List<png.Run>>(), changed = 0
    for row in reverse after.rows.start..after.rows.end {
      changed += count_differences(before.row(row), after.row(row))
      rows.push(runs_of(after.row(row)))
    }

    (png.compress(rows, layout.grid.width), changed)
  })

  Preview {
    png: png.file(layout.grid, bands.map(band => band.0).reversed()),
    changed_pixels: bands.sum(band => band.1),
  }
}

const paper = u32(0xff_ff_ff)

fn ink(color: Color) -> u32 {
  (u32(color.red) << 16) | (u32(color.green) << 8) | u32(color.blue)
}

simd fn paint_drawn(marks: [Mark], front_first: [u32], layout: Layout, number: Int) -> Band {
  var band = layout.band(number, paper)
  each_mark(marks, front_first, (_, mark) => {
    _ = band.paint_behind(layout.grid.outline(mark), ink(mark.color))
  })

  band
}

simd fn paint_slimmed(marks: [Snapped], front_first: [u32], layout: Layout, number: Int) -> Band {
  var band = layout.band(number, paper)
  each_mark(marks, front_first, (_, mark) => {
    _ = band.paint_behind(mark.outline(), ink(mark.color))
  })

  band
}

simd fn count_differences(before: [u32], after: [u32]) -> Int {
  require before.size == after.size

  var count = 0
  for i, pixel in before { count += Int(pixel != after[i]) }
  count
}

fn runs_of(pixels: [u32]) -> List<png.Run> {
  var runs = List<png.Run>()
  for column, color in pixels {
    if pixels.get(column + 1) != color { runs.push(png.Run { end: u32(column + 1), color }) }
  }

  runs
}

// Paints a page from front to back, in horizontal bands. Each band can have a core of its own, and
// the whole page is never in memory.

import parallel
import ./grid { Grid, Pixels }
import ./raster { Outline, Span }

// How a page is cut into bands, which are numbered from the bottom.
pub data Layout { grid: Grid, band_height: Pixels }

// A taller band cuts fewer marks in two, and a smaller one stays in the cache.
pub fn Layout.new(grid: Grid) -> Layout {
  Layout { grid, band_height: Pixels(((1 << 21) / Int(grid.width)).clamp(1, 128)) }
}

pub fn Layout.band_count(self) -> Int { Int(@grid.height).ceil_div(@band_height) }

// Returns the positions of the marks that reach each band, front first. A mark that's wholly off
// the page is in none.
pub fn Layout.sort_into_bands(
  self,
  mark_count: Size,
  outline_of: pure fn(Int) -> Outline,
) -> List<List<u32>> {
  part_count = 16
  parts = parallel.filled_by(part_count, part => {
    var bands = List.filled(@band_count(), List<u32>())
    for id in reverse mark_count * part / part_count..mark_count * (part + 1) / part_count {
      outline = outline_of(id)
      rows = outline.rows().common(Span { start: 0, end: @grid.height })
      columns = outline.columns().common(Span { start: 0, end: @grid.width })
      if rows.is_empty() or columns.is_empty() { continue }
      for band in rows.start / @band_height..=(rows.end - 1) / @band_height {
        bands[band].push(u32(id))
      }
    }

    bands
  })

  parallel.filled_by(@band_count(), band => {
    var ids = List<u32>()
    ids.reserve(parts.sum(part => part[band].size))
    for part in reverse parts { ids.extend(part[band]) }
    ids
  })
}

// Visits a band's marks. They're scattered through a long list, so it fetches them ahead of time.
pub inline fn each_mark<T>(marks: [T], ids: [u32], visit: fn(u32, T)) {
  for i, id in ids {
    if ids.get(i + 16) is some(later) { marks.prefetch(later) }
    visit(id, marks[id])
  }
}

pub type Band {
  pub readonly rows: Span,
  pub readonly width: Pixels,

  // A bit for each pixel, set once it's painted. A word holds 64 columns of one row, and the next
  // word holds the same columns of the next row, so the words under a mark are side by side.
  covered: List<u64>,

  // What each pixel was painted with, a row at a time.
  ink: List<u32>,
}

// Returns a band whose pixels all have the background's ink, until they're painted.
pub fn Layout.band(self, number: Int, background: u32) -> Band {
  start = number * @band_height
  height = min(Int(@band_height), @grid.height - start)
  Band {
    rows: Span { start, end: start + height },
    width: @grid.width,
    covered: List.filled(Int(@grid.width).ceil_div(64) * height, u64(0)),
    ink: List.filled(@grid.width * height, background),
  }
}

pub fn Band.row(self, row: Int) -> [u32] {
  start = (row - @rows.start) * @width
  @ink[start..start + @width]
}

// Paints a shape behind all that's been painted, and returns whether any of it shows in this band.
pub inline fn Band.paint_behind(edit self, outline: Outline, ink: u32) -> Bool {
  rows = outline.rows().common(@rows)
  columns = outline.columns().common(Span { start: 0, end: @width })
  if rows.is_empty() or columns.is_empty() { return false }

  var shows = false
  for strip in columns.start >> 6..=(columns.end - 1) >> 6 {
    left = 64 * strip
    box = bits_of(columns, left)
    first_word = strip * (@rows.end - @rows.start) + rows.start - @rows.start
    edit words = @covered[first_word..first_word + rows.end - rows.start]

    // In a dense plot, most marks are under pixels that are all painted.
    var all_covered = box
    for word in words { all_covered &= word }
    if all_covered == box { continue }

    for i, edit word in words {
      if word & box == box { continue }
      row = rows.start + i
      fresh = bits_of(outline.columns_in(row), left) & box & ~word
      if fresh == 0 { continue }
      shows = true
      word |= fresh
      fill_bits(edit @ink[(row - @rows.start) * @width + left..], fresh, ink)
    }
  }

  shows
}

// Returns a word with a bit for each of the 64 columns from left on, set if it's in the span.
inline fn bits_of(span: Span, left: Int) -> u64 {
  claim every bit in 0..64 {
    ((result >> bit) & 1 == 1) == (span.start <= left + bit < span.end)
  }

  (start, end) = (max(span.start - left, 0), min(span.end - left, 64))
  if start < end { (u64.max_value() >> (64 - (end - start))) <<% start } else { 0 }
}

inline fn fill_bits(edit pixels: [u32], bits: u64, ink: u32) {
  var rest = bits
  while rest != 0 {
    pixels[rest.trailing_zeros()] = ink
    rest &= rest - 1
  }
}

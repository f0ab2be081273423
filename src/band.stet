// Cuts the page into horizontal bands, and those into tiles. Each band can have a core of its own,
// a tile stays in the cache, and the whole page is never in memory.

import ./batch { Batch, Place }
import ./canvas
import ./grid { Grid }
import ./raster { Span }

pub type BandBits = Int where 0 <= it <= canvas.height_bits
pub type TileBits = Int where 0 <= it <= canvas.width_bits

// A band's height and a tile's width are powers of two. Bands are numbered from the bottom.
pub data Layout { grid: Grid, band_bits: BandBits, tile_bits: TileBits = canvas.width_bits }

// A taller band cuts fewer marks in two, but the cores need enough of them to share.
pub fn Layout.new(grid: Grid) -> Layout {
  Layout {
    grid,
    band_bits: BandBits(u64(grid.height / 64).bit_width().clamp(5, canvas.height_bits)),
  }
}

pub fn Layout.band_count(self) -> Int { Int(@grid.height).ceil_div(1 << @band_bits) }

pub fn Layout.rows(self, band: Int) -> Span { part(band, @band_bits, @grid.height) }
pub fn Layout.columns(self, tile: Int) -> Span { part(tile, @tile_bits, @grid.width) }

fn part(number: Int, bits: Int, size: Int) -> Span {
  Span { start: number << bits, end: min((number + 1) << bits, size) }
}

// For each band, the positions in a batch of the marks that may reach it, either as drawn or as
// snapped. They're in the batch's order.
pub type ByBand = List<List<u16>>

pub simd fn Layout.sort_into_bands(self, marks: Batch) -> ByBand {
  var bands = List.filled(@band_count(), List<u16>())
  for index, mark in marks {
    rows = @grid.reach(mark.y, mark.size).common(Span { start: 0, end: @grid.height })
    if rows.is_empty() { continue }
    for band in rows.start >> @band_bits..=(rows.end - 1) >> @band_bits {
      bands[band].push(u16(index))
    }
  }

  bands
}

// Returns the marks that may reach each tile of a band, front first.
pub simd fn Layout.sort_into_tiles(
  self,
  batches: [Batch],
  sorted: [ByBand],
  band: Int,
) -> List<List<Place>> {
  var tiles = List.filled(Int(@grid.width).ceil_div(1 << @tile_bits), List<Place>())
  for number, batch in batches {
    indexes = sorted[number][band]
    for i, index in indexes {
      if indexes.get(i + 16) is some(later) { batch.prefetch(later) }
      mark = batch[index]
      columns = @grid.reach(mark.x, mark.size).common(Span { start: 0, end: @grid.width })
      if columns.is_empty() { continue }
      for tile in columns.start >> @tile_bits..=(columns.end - 1) >> @tile_bits {
        tiles[tile].push(Place { batch: u32(number), index })
      }
    }
  }

  tiles
}

// Cuts the page into horizontal bands, and those into tiles. Each band can have a core of its own,
// a tile stays in the cache, and the whole page is never in memory.

import ../marks/batch { Batch, Place, are_front_first, mark_at }
import ../marks/columns { Packed }
import ../marks/grid { Grid, Pixels }
import ../marks/raster { Span }
import ./canvas

pub type BandBits = Int where 0 <= it <= canvas.height_bits
pub type TileBits = Int where 0 <= it <= canvas.width_bits

// A band's height and a tile's width are powers of two. Bands are numbered from the bottom.
pub data Layout { grid: Grid, band_bits: BandBits, tile_bits: TileBits = canvas.width_bits }

// A taller band cuts fewer marks in two, but the cores need enough of them to share.
pub fn Layout.new(grid: Grid) -> Layout {
  Layout {
    grid,
    band_bits: BandBits(u64(grid.height / 64).bit_width().clamp(5, canvas.height_bits)),
  }
}

pub fn Layout.band_count(self) -> Int { Int(@grid.height).ceil_div(1 << @band_bits) }
pub fn Layout.tile_count(self) -> Int { Int(@grid.width).ceil_div(1 << @tile_bits) }

// A band's or a tile's number. The smallest have one row or column.
pub type Number = Int where 0 <= it < 1 << 21

pub fn Layout.rows(self, band: Number) -> Span { part(band, @band_bits, @grid.height) }
pub fn Layout.columns(self, tile: Number) -> Span { part(tile, @tile_bits, @grid.width) }

fn part(number: Number, bits: TileBits, size: Pixels) -> Span {
  Span { start: number << bits, end: min((number + 1) << bits, size) }
}

// For each band, the positions in a batch of the marks that may reach it, either as drawn or as
// snapped. They're in the batch's order.
pub type ByBand = List<List<u16>>

pub spec fn Layout.is_in_band(self, mark: Packed, band: Int) -> Bool {
  opaque
  is_in_part(@grid.reach(mark.y, mark.size), band, @band_bits, @grid.height)
}

pub spec fn Layout.is_in_tile(self, mark: Packed, tile: Int) -> Bool {
  opaque
  is_in_part(@grid.reach(mark.x, mark.size), tile, @tile_bits, @grid.width)
}

spec fn is_in_part(pixels: Span, number: Int, bits: TileBits, size: Int) -> Bool {
  (start, end) = (max(pixels.start, 0), min(pixels.end, size))
  start < end and start >> bits <= number <= (end - 1) >> bits
}

// Whether a list has just those of a batch's first marks that are in a band, in rising order.
pub spec fn Layout.lists(self, band: Int, indexes: [u16], marks: Batch, count: Int) -> Bool {
  count <= marks.size
    and (every j in 0..indexes.size, i in 0..j { indexes[i] < indexes[j] })
    and (every index in indexes { index < count and @is_in_band(marks[index], band) })
    and every index in 0..count {
      if @is_in_band(marks[index], band) {
        any listed in indexes { listed == index }
      }
    }
}

// A mark is in the band and the tile of each pixel that it covers, and is then near the page.
pub proof fn Layout.sorts_by_pixel(self, mark: Packed, column: Int, row: Int) {
  require @grid.has(column, row), @grid.snapped(mark).covers(column, row)

  spec (tile, band) = (column >> @tile_bits, row >> @band_bits)
  claim @is_in_tile(mark, tile) and @is_in_band(mark, band)
  claim 0 <= tile < @tile_count() and 0 <= band < @band_count()
  claim @columns(tile).has(column) and @rows(band).has(row)

  grid.reach_has_every_pixel(@grid, mark)
  part_has_pixel(@grid.reach(mark.y, mark.size), row, @band_bits, @grid.height)
}

proof fn part_has_pixel(pixels: Span, pixel: Int, bits: TileBits, size: Pixels) {
  require pixels.has(pixel), 0 <= pixel < size
  claim is_in_part(pixels, pixel >> bits, bits, size) and part(pixel >> bits, bits, size).has(pixel)

  claim 0 <= pixel >> bits < Int(size).ceil_div(1 << bits)
}

pub proof fn Layout.starts_on_page(self, band: Int, tile: Int) {
  require 0 <= band < @band_count(), 0 <= tile < @tile_count()
  claim 0 <= @rows(band).start < @grid.height
  claim 0 <= @columns(tile).start < @grid.width
}

pub proof fn Layout.sorted_is_reached(self, mark: Packed, band: Int, tile: Int) {
  require @is_in_band(mark, band), @is_in_tile(mark, tile)
  claim @grid.is_reached(mark)
}

pub simd fn Layout.sort_into_bands(self, marks: Batch) -> ByBand {
  claim result.size == @band_count()
  claim every band, indexes in result { @lists(band, indexes, marks, marks.size) }

  var bands = List.filled(@band_count(), List<u16>())
  for index, mark in marks {
    invariant every band, indexes in bands { @lists(band, indexes, marks, index) }

    rows = @grid.reach(mark.y, mark.size).common(Span { start: 0, end: @grid.height })
    if rows.is_empty() { continue }
    for band in rows.start >> @band_bits..((rows.end - 1) >> @band_bits) + 1 {
      invariant every other, indexes in bands {
        @lists(other, indexes, marks, index + Int(other < band))
      }

      bands[band].push(u16(index))
    }
  }

  bands
}

// Whether a list has just the marks of a tile that are in front of some depth, front first.
pub spec fn Layout.has_places(
  self,
  band: Int,
  tile: Int,
  places: [Place],
  batches: [Batch],
  depth: Int,
) -> Bool {
  are_front_first(places) and every place: Place {
    places.has(place) == (place.depth() < depth and @is_in(place, batches, band, tile))
  }
}

pub spec fn Layout.is_in(self, place: Place, batches: [Batch], band: Int, tile: Int) -> Bool {
  place.is_in(batches)
    and @is_in_band(mark_at(batches, place), band)
    and @is_in_tile(mark_at(batches, place), tile)
}

// The depth of a batch's next mark in a band, or of the next batch.
spec fn next_depth(number: Int, indexes: [u16], i: Int) -> Int {
  65_536 * number + if 0 <= i < indexes.size { Int(indexes[i]) } else { 65_536 }
}

// Returns the marks that may reach each tile of a band, front first.
pub simd fn Layout.sort_into_tiles(
  self,
  batches: [Batch],
  sorted: [ByBand],
  band: Int,
) -> List<List<Place>> {
  proved require sorted.size == batches.size
  proved require every number, batch in batches {
    0 <= band < sorted[number].size and @lists(band, sorted[number][band], batch, batch.size)
  }

  claim result.size == @tile_count()
  claim every tile, places in result {
    @has_places(band, tile, places, batches, 65_536 * batches.size)
  }

  var tiles = List.filled(@tile_count(), List<Place>())
  for number, batch in batches {
    invariant tiles.size == @tile_count()
    invariant every tile, places in tiles {
      @has_places(band, tile, places, batches, 65_536 * number)
    }

    indexes = sorted[number][band]
    for i, index in indexes {
      invariant tiles.size == @tile_count()
      invariant every tile, places in tiles {
        @has_places(band, tile, places, batches, next_depth(number, indexes, i))
      }

      if indexes.get(i + 16) is some(later) { batch.prefetch(later) }
      mark = batch[index]
      columns = @grid.reach(mark.x, mark.size).common(Span { start: 0, end: @grid.width })
      if columns.is_empty() { continue }
      for tile in columns.start >> @tile_bits..((columns.end - 1) >> @tile_bits) + 1 {
        invariant tiles.size == @tile_count()
        invariant every other, places in tiles {
          @has_places(band, other, places, batches, 65_536 * number + index + Int(other < tile))
        }

        tiles[tile].push(Place { batch: u32(number), index })
      }
    }
  }

  tiles
}

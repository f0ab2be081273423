// Cuts the page into horizontal bands, and those into tiles. Each band can have a core of its own,
// a tile stays in the cache, and the whole page is never in memory.

import ../marks/batch { Batch, Place, are_front_first, mark_at }
import ../marks/columns { Packed }
import ../marks/grid { Grid, Pixels }
import ../marks/raster { Span }
import ./canvas

pub type BandBits = Int where 0 <= it <= canvas.height_bits
pub type TileBits = Int where 0 <= it <= canvas.width_bits

// A band's height and a tile's width are powers of two. Bands are numbered from the bottom.
pub data Layout { grid: Grid, band_bits: BandBits, tile_bits: TileBits = canvas.width_bits }

// A taller band cuts fewer marks in two, but the cores need enough of them to share.
pub fn Layout.new(grid: Grid) -> Layout {
  Layout {
    grid,
    band_bits: BandBits(u64(grid.height / 64).bit_width().clamp(5, canvas.height_bits)),
  }
}

// The page's rows cut into bands, or its columns into tiles. Either kind is a slice.
pub data Slices { page_size: Pixels, bits: TileBits }

pub fn Layout.bands(self) -> Slices { Slices { page_size: @grid.height, bits: @band_bits } }
pub fn Layout.tiles(self) -> Slices { Slices { page_size: @grid.width, bits: @tile_bits } }

pub fn Layout.band_count(self) -> Int { @bands().count() }
pub fn Layout.tile_count(self) -> Int { @tiles().count() }

// A band's or a tile's number. The smallest have one row or column.
pub type Number = Int where 0 <= it < 1 << 21

pub fn Layout.rows(self, band: Number) -> Span { @bands().pixels(band) }
pub fn Layout.columns(self, tile: Number) -> Span { @tiles().pixels(tile) }

pub fn Slices.count(self) -> Int { Int(@page_size).ceil_div(1 << @bits) }

fn Slices.pixels(self, number: Number) -> Span {
  Span { start: number << @bits, end: min((number + 1) << @bits, @page_size) }
}

// Whether some rows or columns reach a slice.
pub spec fn Slices.is_reached(self, number: Int, pixels: Span) -> Bool {
  (start, end) = (max(pixels.start, 0), min(pixels.end, @page_size))
  start < end and start >> @bits <= number <= (end - 1) >> @bits
}

// There's a list for each slice. This adds an item to those of the slices that its pixels reach.
pub inline fn Slices.add<T: Plain + Equal>(self, edit lists: [List<T>], item: T, pixels: Span) {
  claim lists.size == (old lists).size and every number, list in lists {
    list
      == if @is_reached(number, pixels) {
        (old lists)[number] + [item]
      } else {
        (old lists)[number]
      }
  }

  on_page = pixels.common(Span { start: 0, end: @page_size })
  if on_page.is_empty() { return }
  for number in on_page.start >> @bits..((on_page.end - 1) >> @bits) + 1 {
    lists[number].push(item)
  }
}

// For each band, the positions in a batch of the marks that may reach it, either as drawn or as
// snapped. They're in the batch's order.
pub type ByBand = List<List<u16>>

pub spec fn Layout.is_in_band(self, mark: Packed, band: Int) -> Bool {
  opaque
  @bands().is_reached(band, @grid.reach(mark.y, mark.size))
}

pub spec fn Layout.is_in_tile(self, mark: Packed, tile: Int) -> Bool {
  opaque
  @tiles().is_reached(tile, @grid.reach(mark.x, mark.size))
}

// Whether a list has just those of a batch's first marks that are in a band, in rising order.
pub spec fn Layout.lists(self, band: Int, indexes: [u16], marks: Batch, count: Int) -> Bool {
  count <= marks.size
    and (every j in 0..indexes.size, i in 0..j { indexes[i] < indexes[j] })
    and (every index in indexes { index < count and @is_in_band(marks[index], band) })
    and every index in 0..count {
      if @is_in_band(marks[index], band) {
        any listed in indexes { listed == index }
      }
    }
}

// A mark is in the band and the tile of each pixel that it covers, and is then near the page.
pub proof fn Layout.sorts_by_pixel(self, mark: Packed, column: Int, row: Int) {
  require @grid.has(column, row), @grid.snapped(mark).covers(column, row)

  spec (tile, band) = (column >> @tile_bits, row >> @band_bits)
  claim @is_in_tile(mark, tile) and @is_in_band(mark, band)
  claim 0 <= tile < @tile_count() and 0 <= band < @band_count()
  claim @columns(tile).has(column) and @rows(band).has(row)

  grid.reach_has_every_pixel(@grid, mark)
  @bands().one_has_pixel(@grid.reach(mark.y, mark.size), row)
}

proof fn Slices.one_has_pixel(self, pixels: Span, pixel: Int) {
  require pixels.has(pixel), 0 <= pixel < @page_size
  claim @is_reached(pixel >> @bits, pixels) and @pixels(pixel >> @bits).has(pixel)

  claim 0 <= pixel >> @bits < @count()
}

pub simd fn Layout.sort_into_bands(self, marks: Batch) -> ByBand {
  claim result.size == @band_count()
  claim every band, indexes in result { @lists(band, indexes, marks, marks.size) }

  var bands = List.filled(@band_count(), List<u16>())
  for index, mark in marks {
    invariant every band, indexes in bands { @lists(band, indexes, marks, index) }

    @bands().add(edit bands, u16(index), @grid.reach(mark.y, mark.size))
  }

  bands
}

// Whether a list has just the marks of a tile that are in front of some depth, front first.
pub spec fn Layout.has_places(
  self,
  band: Int,
  tile: Int,
  places: [Place],
  batches: [Batch],
  depth: Int,
) -> Bool {
  are_front_first(places) and every place: Place {
    places.has(place) == (place.depth() < depth and @is_in(place, batches, band, tile))
  }
}

pub spec fn Layout.is_in(self, place: Place, batches: [Batch], band: Int, tile: Int) -> Bool {
  place.is_in(batches)
    and @is_in_band(mark_at(batches, place), band)
    and @is_in_tile(mark_at(batches, place), tile)
}

// The depth of a batch's next mark in a band, or of the next batch.
spec fn next_depth(number: Int, indexes: [u16], i: Int) -> Int {
  65_536 * number + if 0 <= i < indexes.size { Int(indexes[i]) } else { 65_536 }
}

// Returns the marks that may reach each tile of a band, front first.
pub simd fn Layout.sort_into_tiles(
  self,
  batches: [Batch],
  sorted: [ByBand],
  band: Int,
) -> List<List<Place>> {
  proved require sorted.size == batches.size
  proved require every number, batch in batches {
    0 <= band < sorted[number].size and @lists(band, sorted[number][band], batch, batch.size)
  }

  claim result.size == @tile_count()
  claim every tile, places in result {
    @has_places(band, tile, places, batches, 65_536 * batches.size)
  }

  var tiles = List.filled(@tile_count(), List<Place>())
  for number, batch in batches {
    invariant tiles.size == @tile_count()
    invariant every tile, places in tiles {
      @has_places(band, tile, places, batches, 65_536 * number)
    }

    indexes = sorted[number][band]
    for i, index in indexes {
      invariant every tile, places in tiles {
        @has_places(band, tile, places, batches, next_depth(number, indexes, i))
      }

      if indexes.get(i + 16) is some(later) { batch.prefetch(later) }
      mark = batch[index]
      @tiles().add(edit tiles, Place { batch: u32(number), index }, @grid.reach(mark.x, mark.size))
    }
  }

  tiles
}

// Writes PNG pictures with 8 bits each of red, green and blue.

import crc
import ./grid { Grid }
import ./zlib

// Adds a row of pixels, each written as 0xRRGGBB, to the bytes that will be compressed.
pub fn add_row(edit rows: List<u8>, pixels: [u32]) {
  rows.push(0)  // No filter helps flat colors as much as matching the row above does.
  start = rows.size
  rows.grow_by(3 * pixels.size + 1, 0)
  for i, pixel in pixels { rows.store_be32(start + 3 * i, pixel <<% 8) }
  rows.truncate(rows.size - 1)
}

// The pieces hold the rows, from the top down.
pub fn file(grid: Grid, pieces: [zlib.Piece]) -> List<u8> {
  var out: List<u8> = [0x89, 'P', 'N', 'G', '\r', '\n', 0x1a, '\n']
  size = concat([u32(grid.width).be_bytes(), u32(grid.height).be_bytes()])
  add_chunk(edit out, "IHDR", size + [8, 2, 0, 0, 0])

  pixels_per_meter = u32((grid.dpi * 10_000 + 127) / 254).be_bytes()
  add_chunk(edit out, "pHYs", concat([pixels_per_meter, pixels_per_meter, [1]]))

  stream = zlib.join(pieces)
  for part in stream.chunks(1 << 20) { add_chunk(edit out, "IDAT", part) }
  add_chunk(edit out, "IEND", [])
  out
}

fn add_chunk(edit out: List<u8>, kind: Str, contents: [u8]) {
  out.put_be32(u32(contents.size))
  out.extend(kind)
  out.extend(contents)
  out.put_be32(crc.crc32(crc.crc32(0, kind), contents))
}

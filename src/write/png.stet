// Writes PNG pictures with 8 bits each of red, green and blue.

import crc
import ../marks/grid { Grid, Pixels }
import ./zlib { Adler, Tokens }

// Pixels of one color, written as 0xRRGGBB, from where the run before ends up to the column `end`.
pub data Run { end: u32, color: u32 }

// Compresses rows of runs, given from the top down, without ever spelling out their pixels. No
// filter helps flat colors as much as matching earlier pixels does, so the rows have none.
pub simd fn compress(rows: [List<Run>], width: Pixels) -> zlib.Piece {
  row_size = 1 + 3 * Int(width)
  var tokens = Tokens.new(), checksum = Adler {}, edges = Edges {}
  for number, row in rows {
    tokens.add_byte(0)
    above = if number > 0 and row_size <= zlib.window { rows[number - 1][..] } else { row[..0] }
    add_row(row, above, row_size, edit edges, edit tokens)
    checksum = checksum.then(checksum_of(row, width))
  }

  tokens.piece(checksum)
}

// The pixels up to the column `end` are the same as those `distance` bytes before them.
data Repeat { end: Int, distance: Int }

const max_match_pixels = zlib.max_match / 3

inline fn add_row(row: [Run], above: [Run], row_size: Int, edit edges: Edges, edit tokens: Tokens) {
  var column = 0, upper = 0
  for number, run in row {
    guesses = edges.swap_in(row, number)
    if column >= run.end { continue }

    var best = Repeat { end: column, distance: 0 }
    if run.end - column < max_match_pixels {
      for earlier in guesses {
        if earlier >= number or row[earlier].color != run.color { continue }
        shift = Int(run.end) - row[earlier].end
        if 3 * shift > zlib.window or column - shift < start_of(row, earlier) { continue }
        end = agreement(row[number..], row[earlier..], shift)
        if end > best.end { best = Repeat { end, distance: 3 * shift } }
      }
    }

    // The row above is far away, which takes more bits to say.
    if not above.is_empty() {
      while above[upper].end <= column { upper += 1 }
      end = agreement(row[number..], above[upper..], 0)
      if end > best.end + 1 { best = Repeat { end, distance: row_size } }
    }

    // Once a run has begun, the cheapest way to finish it is to repeat the last pixel.
    is_new_run = column == start_of(row, number)
    end = min(best.end, column + max_match_pixels)
    if end > (if is_new_run { column } else { run.end }) {
      tokens.add_match(3 * (end - column), best.distance)
      column = end
    } else if is_new_run {
      for byte in run.color.be_bytes()[1..] { tokens.add_byte(byte) }
      column += 1
    }

    if column < run.end {
      tokens.add_repeat(3 * (run.end - column), 3)
      column = run.end
    }
  }
}

inline fn start_of(row: [Run], number: Int) -> Int {
  if number == 0 { 0 } else { row[number - 1].end }
}

// Returns the column where a row stops matching another that's moved right by `shift`, from their
// first runs on. The other has to reach as far as the row does.
inline fn agreement(row: [Run], other: [Run], shift: Int) -> Int {
  var end = 0
  for number, run in row.first_items(max_match_pixels) {
    if run.color != other[number].color { break }
    other_end = other[number].end + shift
    end = min(Int(run.end), other_end)
    if run.end != other_end { break }
  }

  end
}

const hash_bits = 12

// Remembers the number of the latest run to end in each change of color.
type Edges { runs: [u32; 1 << hash_bits] = [0; 1 << hash_bits] }

// Returns two guesses at an earlier run with the same colors, of which the second is as long too.
inline fn Edges.swap_in(edit self, row: [Run], number: Int) -> [Int; 2] {
  next = row.get(number + 1) else return [number, number]
  colors = (row[number].color *% 0x9e37_79b1 +% next.color) *% 0x85eb_ca6b
  with_length = (colors +% u32(row[number].end - start_of(row, number))) *% 0x9e37_79b1
  first = replace(edit @runs[Int(colors >> (32 - hash_bits))], u32(number))
  second = replace(edit @runs[Int(with_length >> (32 - hash_bits))], u32(number))
  [first, second]
}

inline fn checksum_of(row: [Run], width: Pixels) -> Adler {
  var sum = 0, weighted = 0, start = 0
  for run in row {
    [_, red, green, blue] = run.color.be_bytes()
    (count, levels) = (run.end - start, Int(red) + green + blue)

    // A blue level counts once, and three more times for each pixel after it.
    pixels_after = count * (2 * Int(width) - start - run.end - 1) / 2
    sum += count * levels
    weighted += 3 * pixels_after * levels + count * (levels + 2 * Int(red) + green)
    start = run.end
  }

  Adler { sum, weighted, size: 1 + 3 * Int(width) }
}

// The pieces hold the rows, from the top down.
pub fn file(grid: Grid, pieces: [zlib.Piece]) -> List<u8> {
  var out: List<u8> = [0x89, 'P', 'N', 'G', '\r', '\n', 0x1a, '\n']
  size = concat([u32(grid.width).be_bytes(), u32(grid.height).be_bytes()])
  add_chunk(edit out, "IHDR", size + [8, 2, 0, 0, 0])

  pixels_per_meter = u32((grid.dpi * 10_000 + 127) / 254).be_bytes()
  add_chunk(edit out, "pHYs", concat([pixels_per_meter, pixels_per_meter, [1]]))

  stream = zlib.join(pieces)
  for part in stream.chunks(1 << 20) { add_chunk(edit out, "IDAT", part) }
  add_chunk(edit out, "IEND", [])
  out
}

fn add_chunk(edit out: List<u8>, kind: Str, contents: [u8]) {
  out.put_be32(u32(contents.size))
  out.extend(kind)
  out.extend(contents)
  out.put_be32(crc.crc32(crc.crc32(0, kind), contents))
}

// Plain readers of the files that the program writes.
import crc
import ./figure { Color }
import ./inflate { inflate }

// The pixels are a row at a time, from the bottom up.
pub data Picture { width: Int, height: Int, pixels: List<Color> }

pub fn read_png(file: [u8]) -> Picture {
  expect file[..8] == [137, 80, 78, 71, 13, 10, 26, 10]
  var chunks = Map<Text, List<u8>>(), at = 8
  while at < file.size {
    end = at + 8 + file.load_be32(at)
    expect file.load_be32(end) == crc.crc32(0, file[at + 4..end])
    chunks.get_or_insert(file[at + 4..at + 8].utf8_lossy(), []).extend(file[at + 8..end])
    at = end + 4
  }

  expect chunks.keys() == ["IHDR", "pHYs", "IDAT", "IEND"]
  expect file[24..29] == [8, 2, 0, 0, 0]
  var picture = Picture { width: file.load_be32(16), height: file.load_be32(20), pixels: [] }
  rows = inflate(chunks.get("IDAT") else panic("it's there"))
  row_size = 1 + 3 * picture.width
  expect rows.size == row_size * picture.height
  for row in reverse 0..picture.height {
    expect rows[row * row_size] == 0
    for rgb in rows[row * row_size + 1..(row + 1) * row_size].chunks(3) {
      picture.pixels.push(Color { red: rgb[0], green: rgb[1], blue: rgb[2] })
    }
  }

  picture
}

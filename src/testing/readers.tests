// Plain readers of the files that the program writes.
import crc
import ../marks/figure { Color, Shape }
import ../marks/grid { Pixel, Pixels, Snapped }
import ./inflate { inflate }

// The pixels are a row at a time, from the bottom up.
pub data Picture { width: Int, height: Int, pixels: List<Color> }

pub fn read_png(file: [u8]) -> Picture {
  expect file[..8] == [137, 80, 78, 71, 13, 10, 26, 10]
  var chunks = Map<Text, List<u8>>(), at = 8
  while at < file.size {
    end = at + 8 + file.load_be32(at)
    expect file.load_be32(end) == crc.crc32(0, file[at + 4..end])
    chunks.get_or_insert(file[at + 4..at + 8].utf8_lossy(), []).extend(file[at + 8..end])
    at = end + 4
  }

  expect chunks.keys() == ["IHDR", "pHYs", "IDAT", "IEND"]
  expect file[24..29] == [8, 2, 0, 0, 0]
  var picture = Picture { width: file.load_be32(16), height: file.load_be32(20), pixels: [] }
  rows = inflate(chunks.get("IDAT") else panic("it's there"))
  row_size = 1 + 3 * picture.width
  expect rows.size == row_size * picture.height
  for row in reverse 0..picture.height {
    expect rows[row * row_size] == 0
    for rgb in rows[row * row_size + 1..(row + 1) * row_size].chunks(3) {
      picture.pixels.push(Color { red: rgb[0], green: rgb[1], blue: rgb[2] })
    }
  }

  picture
}

fn number(word: [u8]) -> Int { word.to_int() else panic("not a whole number") }

fn after(bytes: [u8], marker: Str) -> [u8] {
  bytes.cut_bytes(marker).1 else panic("there's no {marker}")
}

// Finds an object through the table at the end of the file, as a viewer does.
fn pdf_object(file: [u8], id: Int) -> [u8] {
  table_offset = number(after(file.last_items(30), "startxref\n").cut('\n').0)
  entries = after(after(file[table_offset..], "xref\n"), "\n")
  file[number(entries[20 * id..20 * id + 10])..].strip_prefix("{id} 0 obj\n")
    else panic("the table is wrong")
}

fn pdf_stream(object: [u8]) -> List<u8> {
  (size, body) = (number(after(object, "/Length ").cut('>').0), after(object, "stream\n"))
  expect body[size..].starts_with("\nendstream\nendobj\n")
  inflate(body[..size])
}

fn level(word: Str) -> u8 { u8((255.0 * (word.to_float() else -1.0)).to_int() else -1) }

// Returns the marks that the page draws, in order.
pub fn read_pdf(file: [u8]) -> List<Snapped> {
  var marks = List<Snapped>(), x = 0, y = 0, color: Color? = none
  text = pdf_stream(pdf_object(file, 4)).utf8_lossy()
  for line in text.lines()[1..] {
    match line.words().list() {
      ["q"] => {}
      ["Q"] => (x, y, color) = (0, 0, none)
      [r, g, b, "rg"] => color = Color { red: level(r), green: level(g), blue: level(b) }
      ["1", "0", "0", "1", right, up, stamp, "Do"] => {
        (x, y) = (x + number(right), y + number(up))
        name = after(stamp, "cm/")
        marks.push(Snapped {
          left: Pixel(x),
          bottom: Pixel(y),
          size: Pixels(number(name[1..])),
          color: color else panic("no color was set"),
          shape: Shape.all["CSDT".find(name[0]) else panic("there's no such shape")],
        })
      }
      else => panic("can't read {line}")
    }
  }

  marks
}

// Returns the corners of the outline that the page knows by this name.
pub fn read_stamp(file: [u8], name: Str) -> List<(Int, Int)> {
  id = number(after(pdf_object(file, 3), "/{name} ").cut(' ').0)
  path = pdf_stream(pdf_object(file, id)).utf8_lossy()
  path.lines().filter_map(line => {
    [x, y, "m" | "l"] = line.words().list() else return none
    (number(x), number(y))
  })
}

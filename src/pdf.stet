// Writes the compact figure, as a PDF page whose unit is one of the printer's pixels.
//
// Each shape and size is defined once, as a stamp, and each mark is a step from the mark before. A
// stamp's outline follows the edges of its pixels. A smooth one would leave gaps between the marks
// in front, where a mark that was dropped would have shown.

import parallel
import ./figure { Color, Shape }
import ./grid { Grid, Pixels, Snapped }
import ./zlib

// Viewers add up the steps in floats, so each run of marks starts again from the page's corner.
const run_size = 256
const marks_per_piece = 64 * run_size

data Stamp { shape: Shape, size: Pixels }

fn stamp_of(mark: Snapped) -> Stamp { Stamp { shape: mark.shape, size: mark.size } }

table initial(shape: Shape) -> u8 {
  :circle   => 'C'
  :square   => 'S'
  :diamond  => 'D'
  :triangle => 'T'
}

// The marks are in painting order.
pub fn file(grid: Grid, marks: [Snapped]) -> List<u8> {
  var used = Set<Stamp>()
  for mark in marks { used.add(stamp_of(mark)) }
  stamps = used.keys()

  var names = List<u8>()
  for i, stamp in stamps {
    add_name(edit names, stamp)
    names.extend(" {5 + i} 0 R")
  }

  var document = Document.new()
  document.add("<</Type/Catalog/Pages 2 0 R>>")
  document.add("<</Type/Pages/Kids[3 0 R]/Count 1>>")
  document.add(concat([
    "<</Type/Page/Parent 2 0 R/MediaBox[0 0 {points(grid, grid.width)} {points(grid, grid.height)}]",
    "/Contents 4 0 R/Resources<</XObject<<",
    names,
    ">>>>>>",
  ]))

  document.add_stream("", contents(grid, marks))
  for i, path in parallel.map(stamps, stamp => zlib.join([zlib.compress(outline_path(stamp))])) {
    size = stamps[i].size
    document.add_stream("/Type/XObject/Subtype/Form/BBox[0 0 {size} {size}]/Resources<<>>", path)
  }

  document.finish()
}

fn points(grid: Grid, pixels: Int) -> Text {
  (72.0 * F64(pixels) / F64(grid.dpi)).to_fixed(12).trim_end_chars("0").trim_suffix(".")
}

fn contents(grid: Grid, marks: [Snapped]) -> List<u8> {
  scale = zlib.compress("{points(grid, 1)} 0 0 {points(grid, 1)} 0 0 cm\n")
  pieces = parallel.map(marks.chunks(marks_per_piece).list(), piece => {
    var text = List<u8>()
    for run in piece.chunks(run_size) { add_run(edit text, run) }
    zlib.compress(text)
  })

  zlib.join([scale] + pieces)
}

fn add_run(edit text: List<u8>, marks: [Snapped]) {
  var left = 0, bottom = 0, color: Color? = none
  text.extend("q\n")
  for mark in marks {
    if color != mark.color { add_color(edit text, mark.color) }
    text.extend("1 0 0 1 ")
    text.extend_number(mark.left - left, 10)
    text.push(' ')
    text.extend_number(mark.bottom - bottom, 10)
    text.extend(" cm")
    add_name(edit text, stamp_of(mark))
    text.extend(" Do\n")
    (left, bottom, color) = (mark.left, mark.bottom, mark.color)
  }

  text.extend("Q\n")
}

fn add_name(edit text: List<u8>, stamp: Stamp) {
  text.extend(['/', initial(stamp.shape)])
  text.extend_number(stamp.size, 10)
}

fn add_color(edit text: List<u8>, color: Color) {
  for level in [color.red, color.green, color.blue] {
    n = thousandths(level)
    if n == 0 or n == 1000 {
      text.extend_number(n / 1000, 10)
    } else {
      text.extend(['.', '0' + u8(n / 100), '0' + u8(n / 10 % 10), '0' + u8(n % 10)])
    }

    text.push(' ')
  }

  text.extend("rg\n")
}

fn thousandths(level: u8) -> Int {
  // A viewer gets the same level back, whether it rounds or truncates.
  claim 1000 * level <= 255 * result < 1000 * level + 500

  (1000 * Int(level)).ceil_div(255)
}

// Goes up the stamp's right side, and down its left. Every shape is symmetrical.
fn outline_path(stamp: Stamp) -> List<u8> {
  black = Color { red: 0, green: 0, blue: 0 }
  outline =
    Snapped { left: 0, bottom: 0, size: stamp.size, color: black, shape: stamp.shape }.outline()
  var right_side = List<(Int, Int)>()
  for row in 0..Int(stamp.size) {
    span = outline.columns_in(row)
    if span.is_empty() { continue }  // A triangle's tip may be too thin to print.
    if edit right_side.last() is some(corner) and corner.0 == span.end {
      corner.1 = row + 1
    } else {
      right_side.extend([(span.end, row), (span.end, row + 1)])
    }
  }

  var path = List<u8>()
  for i, (x, y) in right_side { path.extend("{x} {y} {if i == 0 { "m" } else { "l" }}\n") }
  for (x, y) in reverse right_side { path.extend("{stamp.size - x} {y} l\n") }
  path.extend("f\n")
  path
}

// Objects are numbered from 1, in the order that they're added.
type Document { bytes: List<u8>, offsets: List<Size> = [] }

// The second line tells programs that the file isn't plain text.
fn Document.new() -> Document { Document { bytes: concat(["%PDF-1.4\n%\u{e2}\u{e3}\n"]) } }

fn Document.add(edit self, object: [u8]) {
  @offsets.push(@bytes.size)
  @bytes.extend("{@offsets.size} 0 obj\n")
  @bytes.extend(object)
  @bytes.extend("\nendobj\n")
}

fn Document.add_stream(edit self, entries: Str, compressed: [u8]) {
  dictionary = "<<{entries}/Filter/FlateDecode/Length {compressed.size}>>"
  @add(concat([dictionary, "\nstream\n", compressed, "\nendstream"]))
}

fn Document.finish(take self) -> List<u8> {
  var bytes = take @bytes
  (table_offset, count) = (bytes.size, @offsets.size + 1)
  bytes.extend("xref\n0 {count}\n0000000000 65535 f \n")
  for offset in @offsets { bytes.extend("{offset.zero_pad(10)} 00000 n \n") }
  bytes.extend("trailer\n<</Size {count}/Root 1 0 R>>\nstartxref\n{table_offset}\n%%EOF\n")
  bytes
}

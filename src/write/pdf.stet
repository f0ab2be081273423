// Writes the compact figure, as a PDF page whose unit is one of the printer's pixels.
//
// Each shape and size is defined once, as a stamp, and each mark is a step from the mark before. A
// stamp's outline follows the edges of its pixels. A smooth one would leave gaps between the marks
// in front, where a mark that was dropped would have shown.

import parallel
import ../marks/figure { Color }
import ../marks/grid { Grid, Snapped }
import ./steps { Stamp, Stretch, stamp_of }
import ./zlib

const marks_per_piece = 1 << 14

// The parts, and the marks in each, are in painting order.
pub fn file(grid: Grid, parts: [List<Snapped>]) -> List<u8> {
  scale = zlib.compress("{points(grid, 1)} 0 0 {points(grid, 1)} 0 0 cm\n")
  var pieces: List<zlib.Piece> = [scale], used = Set<Stamp>()
  for (piece, its_stamps) in take parallel.map(
    stretches(parts),
    stretch => (steps.compress(stretch), stamps_in(stretch.marks)),
  ) {
    pieces.push(piece)
    used.add_all(its_stamps)
  }

  stamps = used.keys()
  var names = ""
  for i, stamp in stamps { names.add("{stamp.name()} {5 + i} 0 R") }

  var document = Document.new()
  document.add("<</Type/Catalog/Pages 2 0 R>>")
  document.add("<</Type/Pages/Kids[3 0 R]/Count 1>>")
  document.add(concat([
    "<</Type/Page/Parent 2 0 R/MediaBox[0 0 {points(grid, grid.width)} {points(grid, grid.height)}]",
    "/Contents 4 0 R/Resources<</XObject<<",
    names,
    ">>>>>>",
  ]))

  document.add_stream("", zlib.join(pieces))
  for i, path in parallel.map(stamps, stamp => zlib.join([zlib.compress(outline_path(stamp))])) {
    size = stamps[i].size
    document.add_stream("/Type/XObject/Subtype/Form/BBox[0 0 {size} {size}]/Resources<<>>", path)
  }

  document.finish()
}

fn points(grid: Grid, pixels: Int) -> Text {
  (72.0 * F64(pixels) / F64(grid.dpi)).to_fixed(12).trim_end_chars("0").trim_suffix(".")
}

// Cuts each part into stretches of about the same size.
fn stretches(parts: [List<Snapped>]) -> List<Stretch> {
  total = parts.sum(part => part.size)
  var all = List<Stretch>(), first = 0, before: Snapped? = none
  for part in parts {
    if part.is_empty() { continue }
    for marks in part.chunks(part.size.ceil_div(max(part.size / marks_per_piece, 1))) {
      all.push(Stretch { marks, first, before, is_last: first + marks.size == total })
      (first, before) = (first + marks.size, marks[marks.size - 1])
    }
  }

  all
}

fn stamps_in(marks: [Snapped]) -> Set<Stamp> {
  var used = Set<Stamp>(), last: Stamp? = none
  for mark in marks {
    if last != stamp_of(mark) { used.add(stamp_of(mark)) }
    last = stamp_of(mark)
  }

  used
}

// Goes up the stamp's right side, and down its left. Every shape is symmetrical.
fn outline_path(stamp: Stamp) -> List<u8> {
  black = Color { red: 0, green: 0, blue: 0 }
  outline =
    Snapped { left: 0, bottom: 0, size: stamp.size, color: black, shape: stamp.shape }.outline()
  var right_side = List<(Int, Int)>()
  for row in 0..Int(stamp.size) {
    span = outline.columns_in(row)
    if span.is_empty() { continue }  // A triangle's tip may be too thin to print.
    if edit right_side.last() is some(corner) and corner.0 == span.end {
      corner.1 = row + 1
    } else {
      right_side.extend([(span.end, row), (span.end, row + 1)])
    }
  }

  var path = List<u8>()
  for i, (x, y) in right_side {
    add_corner(edit path, x, y, if i == 0 { 'm' } else { 'l' })
  }

  for (x, y) in reverse right_side { add_corner(edit path, stamp.size - x, y, 'l') }
  path.extend("f\n")
  path
}

fn add_corner(edit path: List<u8>, x: Int, y: Int, operator: u8) {
  path.extend_number(x, 10)
  path.push(' ')
  path.extend_number(y, 10)
  path.extend([' ', operator, '\n'])
}

// Objects are numbered from 1, in the order that they're added.
type Document { bytes: List<u8>, offsets: List<Size> = [] }

// The second line tells programs that the file isn't plain text.
fn Document.new() -> Document { Document { bytes: concat(["%PDF-1.4\n%\u{e2}\u{e3}\n"]) } }

fn Document.add(edit self, object: [u8]) {
  @offsets.push(@bytes.size)
  @bytes.extend("{@offsets.size} 0 obj\n")
  @bytes.extend(object)
  @bytes.extend("\nendobj\n")
}

fn Document.add_stream(edit self, entries: Str, compressed: [u8]) {
  dictionary = "<<{entries}/Filter/FlateDecode/Length {compressed.size}>>"
  @add(concat([dictionary, "\nstream\n", compressed, "\nendstream"]))
}

fn Document.finish(take self) -> List<u8> {
  var bytes = take @bytes
  (table_offset, count) = (bytes.size, @offsets.size + 1)
  bytes.extend("xref\n0 {count}\n0000000000 65535 f \n")
  for offset in @offsets { bytes.extend("{offset.zero_pad(10)} 00000 n \n") }
  bytes.extend("trailer\n<</Size {count}/Root 1 0 R>>\nstartxref\n{table_offset}\n%%EOF\n")
  bytes
}

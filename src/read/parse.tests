import random
import ../marks/figure
import ../testing/samples { Figure }

fn parse(text: [u8], piece_size: Size = 1 << 18) -> Figure {
  var parser = Parser.new()
  parser.add(text, piece_size)
  figure_of(parser)
}

fn marks_in(piece: Columns) -> List<Mark> {
  List.filled_by(piece.count(), at => piece.get(at).mark())
}

fn figure_of(take parser: Parser) -> Figure {
  (page, pieces) = parser.finish()
  Figure { page, marks: pieces.flat_map(piece => marks_in(piece)) }
}

fn read_x(number: Str) -> Int { parse("page 1 1\n{number} 0 1 #000000").marks[0].x }

fn points(units: Int) -> Text {
  "{if units < 0 { "-" } else { "" }}{units.abs() / 10_000}.{(units.abs() % 10_000).zero_pad(4)}"
}

test "a figure with every part of the format" {
  text = "\u{feff}# plot\n\npage 72 36.5\r\n 1\t-2.25  3 #Ff8000 \r\n# b\n0 1e1 .5 #000001 triangle"
  orange = Color { red: 255, green: 128, blue: 0 }
  dark = Color { red: 0, green: 0, blue: 1 }
  expect parse(text) == Figure {
    page: Page { width: 720_000, height: 365_000 },
    marks: [
      Mark { x: 10_000, y: -22_500, size: 30_000, color: orange, shape: :circle },
      Mark { x: 0, y: 100_000, size: 5_000, color: dark, shape: :triangle },
    ],
  }
}

test "numbers are rounded to the nearest unit" {
  expect read_x("1.23454999999999999999999") == 12_345
  expect read_x("1.23455") == 12_346 and read_x("-1.23455") == -12_346
  expect read_x("0.99995") == 10_000
  expect read_x("+2.5e-3") == 25 and read_x("1e-300") == 0
  expect read_x("0000000012.5") == 125_000
  expect read_x("-100000") == -1_000_000_000
}

// Writes digits, of which `places` come after the point, in any of the ways that mean that number.
fn any_spelling(digits: Str, places: Int, edit rng: random.Rng) -> Text {
  (leading, trailing) = ([0, 1, 30][rng.below(3)], [0, 1, 30][rng.below(3)])
  padded = "{"0".repeat(leading)}{digits}{"0".repeat(trailing)}"
  true_point = leading + digits.size - places
  point = if rng.below(2) == 0 { max(true_point, 0) } else { rng.below(padded.size + 1) }
  var text = copy padded[..point]
  if point < padded.size or rng.below(2) == 0 { text.add(".{padded[point..]}") }

  exponent = true_point - point
  if exponent != 0 or rng.below(2) == 0 {
    sign = if exponent < 0 { "-" } else { ["", "+"][rng.below(2)] }
    text.add("{["e", "E"][rng.below(2)]}{sign}{exponent.abs().zero_pad(rng.below(25))}")
  }

  text
}

test "a number is read to the nearest unit, however it's spelled" (x: Coordinate, seed: u32) {
  var rng = random.new(seed)
  for (rest, carry) in [("", 0), ("1", 0), ("49999999999999999999", 0), ("5", 1), ("9", 1)] {
    sign = if x < 0 { "-" } else { ["", "+"][rng.below(2)] }
    number = "{sign}{any_spelling("{x.abs()}{rest}", 4 + rest.size, edit rng)}"
    nearest = if x < 0 { Int(x) - carry } else { Int(x) + carry }
    if nearest.abs() <= 1_000_000_000 {
      expect read_x(number) == nearest
    } else {
      expect read_x(number) fails Mistake { problem: :bad_position, .. }
    }
  }
}

test "a short word is a coordinate just if std reads it as a float that's in range" {
  var words: List<Text> = [""]
  for _ in 0..5 {
    words = words.flat_map(word => ["0", "7", ".", "e", "+", "-"].map(next => "{word}{next}"))
    for word in words {
      var fields = Fields { text: word }
      is_coordinate = word.to_float() is some(n) and n.abs() <= 100_000.0
      expect (fields.coordinate() is not none) == is_coordinate
    }
  }
}

test "an exponent may be of any size" {
  huge = "9".repeat(30)
  expect read_x("0e{huge}") == 0 and read_x("1e-{huge}") == 0
  expect read_x("0.{"0".repeat(999)}1e1000") == 10_000
  expect read_x("1{"0".repeat(1000)}e-1000") == 10_000
  expect read_x(each("1e{huge}", ".00001e{huge}")) fails Mistake { problem: :bad_position, .. }
}

test "what isn't a coordinate is refused" {
  number =
    each("-", ".", "1.2.3", "1,5", "1x", "--1", "nan", "inf", "1e400", "100000.0001", "9999999")
  expect read_x(number) fails Mistake { line_number: 2, problem: :bad_position }
}

test "each mistake is named, with its line" {
  expect parse("") fails Mistake { line_number: 1, problem: :no_page }
  expect parse("#\n1 1 1 #000000") fails Mistake { line_number: 2, problem: :no_page }
  expect parse(each("page 0 1", "page 1", "page 1 14401")) fails Mistake { problem: :bad_page, .. }
  expect parse("page 1 1 1") fails Mistake { line_number: 1, problem: :extra_field }
}

test "each mistake in a mark is named, however the text is split" {
  (line, problem) = each(
    ("1", Problem.bad_position),
    ("page 1 1", Problem.bad_position),
    ("1 1 0 #000000", Problem.bad_size),
    ("1 1 -1 #000000", Problem.bad_size),
    ("1 1 1", Problem.bad_color),
    ("1 1 1 #00000080", Problem.bad_color),
    ("1 1 1 #00000g", Problem.bad_color),
    ("1 1 1 #000000 star", Problem.bad_shape),
    ("1 1 1 #000000 circle 1", Problem.extra_field),
  )

  _ = parse("page 1 1\n1 1 1 #000000\n\n{line}\nalso wrong\n", each(0, 20, 1000)) catch mistake {
    expect mistake == Mistake { line_number: 4, problem }
    return
  }

  panic("the mistake wasn't noticed")
}

test "a figure reads back the same, however it's split" (
  drawn: Figure,
  piece_size: u8,
  first_block_lines: u8,
) {
  var lines: List<Text> = ["page {points(drawn.page.width)} {points(drawn.page.height)}\n"]
  for mark in drawn.marks {
    color = [mark.color.red, mark.color.green, mark.color.blue].map(n => Int(n).hex(2)).join("")
    lines.push("{points(mark.x)} {points(mark.y)} {points(mark.size)} #{color} {mark.shape.name}\n")
  }

  cut = Int(first_block_lines) % (lines.size + 1)
  var parser = Parser.new()
  parser.add(lines[..cut].join(""), piece_size)
  parser.add(lines[cut..].join(""), piece_size)
  expect figure_of(parser) == drawn
}

// Reads every line a byte at a time.
fn plain_read(text: [u8]) -> (Progress, List<Mark>) {
  var progress = Progress {}, fields = Fields { text }, marks = List<Mark>()
  while fields.at < text.size and progress.problem is none {
    if fields.line(edit progress) is some(mark) { marks.push(mark) }
  }

  (progress, marks)
}

fn check_against_plain(text: [u8]) {
  var known = Formats.new(), marks = Columns {}
  (progress, expected) = plain_read(text)
  expect read_marks(text, edit known, edit marks) == progress
  if progress.problem is none { expect marks_in(marks) == expected }
}

// In a pattern, each 9 stands for any digit, and each F for any hexadecimal one.
fn any_pattern(edit rng: random.Rng) -> Text {
  numbers = ["9", "999", "9.", "99.99", "999.999", "9999.9999", "9.99999", "9.9999999999", "99999"]
  odd_numbers = [".99", "+9", "9e-9", "0000009"]
  var line = ["", "", " ", "\t"][rng.below(4)].repeat(1)
  for field in 0..3 {
    if field < 2 and rng.below(4) == 0 { line.add("-") }
    is_odd = field < 2 and not line.ends_with("-") and rng.below(20) == 0
    line.add(if field == 2 { "1" } else { "" })
    line.add(if is_odd { odd_numbers[rng.below(4)] } else { numbers[rng.below(9 - field / 2 * 4)] })
    line.add([" ", " ", " ", "\t", "   "][rng.below(5)])
  }

  shape = ["", " circle", " square", " diamond", "\ttriangle"][rng.below(5)]
  "{line}#FFFFFF{shape}{["", "", "\r", " "][rng.below(4)]}\n"
}

test "lines of known formats are read as they would be a byte at a time" (seed: u32) {
  var rng = random.new(seed), text = List<u8>()
  patterns = List.filled_by(1 + rng.below(8), _ => any_pattern(edit rng)) + ["\n", "# 9 9 9\n"]
  for _ in 0..rng.below(400) {
    choices = if rng.below(20) == 0 { patterns.size } else { patterns.size - 2 }
    for byte in patterns[rng.below(choices)].bytes {
      text.push(match byte {
        '9' => "0123456789"[rng.below(10)]
        'F' => "0123456789abcdefABCDEF"[rng.below(22)]
        else => byte
      })
    }
  }

  check_against_plain(text)
  if not text.is_empty() {
    text[rng.below(text.size)] = u8(rng.below(256))
    check_against_plain(text)
  }
}

test "a known format doesn't let a wrong byte through" {
  line = "-1.5 20.00005 0.00005 #a0F9c3 square\n"
  at = each(0..line.size)
  for byte in "\u{0}\t\n #-./0459:@AFG`afgq".bytes + [0xb0, 0xff] {
    var changed = copy line.bytes
    changed[at] = byte
    check_against_plain(concat([line, line, changed, line.repeat(4)]))
  }
}

test "the shortest lines, blank lines and long lines fill whole windows" {
  line = each("1 1 1 #000000\n", "\n", "{" ".repeat(9000)}1 1 1 #000000\n", "\u{0}".repeat(99))
  check_against_plain(line.repeat(20_000 / line.size))
}

test "a size by itself reads back from its text, but not with anything around it" (size: MarkSize) {
  expect MarkSize.read("{size}") == size
  for extra in [" ", "\t", "\r", "\n", " 1", "x"] {
    expect MarkSize.read("{size}{extra}") is none and MarkSize.read("{extra}{size}") is none
  }
}

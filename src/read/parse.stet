// Reads a figure from text, in which lengths are in points:
//
//   # a comment
//   page WIDTH HEIGHT
//   X Y SIZE #RRGGBB [SHAPE]

import parallel
import ../marks/columns { Columns }
import ../marks/figure { Color, Coordinate, Length, Mark, Page, Shape, units_per_point }
import ./formats { Formats }

pub table Problem | message: LogLine {
  no_page         | "expected `page WIDTH HEIGHT` first"
  bad_page        | "the page's width and height must be from 0.0001 to 14400 points"
  bad_position    | "x and y must be numbers from -100000 to 100000"
  bad_size        | "the size must be a number from 0.0001 to 14400"
  bad_color       | "the color must be opaque, and written as #rrggbb"
  bad_shape       | "the shape must be circle, square, diamond or triangle"
  extra_field     | "there are too many fields"
  too_many_marks  | "there are more than 4,294,967,295 marks"
}

pub data Mistake { line_number: Int, problem: Problem }

// Takes the text a block at a time, so that it never has to be in memory all at once.
pub type Parser {
  pub readonly page: Page? = none,
  pub readonly lines_read: Int = 0,
  pieces: List<Columns> = [],
  mark_count: Size = 0,
}

pub fn Parser.new() -> Parser { Parser {} }

// A block has to end at the end of a line. Its marks are read on all cores, `piece_size` bytes or
// so at a time.
pub fn Parser.add(edit self, block: [u8], piece_size: Size = 1 << 20) {
  var rest = if @lines_read == 0 { block.strip_prefix("\u{feff}") else block } else { block }
  while @page is none and not rest.is_empty() {
    var fields = Fields { text: rest }
    @lines_read += 1
    if fields.has_content() {
      @page = fields.page() catch problem { fail Mistake { line_number: @lines_read, problem } }
    }

    fields.skip_line()
    rest = rest[fields.at..]
  }

  if rest.is_empty() { return }
  pieces = parallel.map(split_between_lines(rest, piece_size), text => {
    var known = Formats.new(), marks = Columns {}
    progress = read_marks(text, edit known, edit marks)
    (progress, marks)
  })

  for (progress, marks) in take pieces {
    @mark_count += marks.count()
    Progress { lines_read: @lines_read }.then(progress).check(@mark_count)
    @lines_read += progress.lines_read
    @pieces.push(marks)
  }
}

// Fails if the text so far has no page.
pub fn Parser.expect_page(self) -> Page {
  @page else fail Mistake { line_number: @lines_read + 1, problem: :no_page }
}

// Returns the page, and the marks in painting order.
pub fn Parser.finish(take self) -> (Page, List<Columns>) {
  page = @expect_page()
  (page, take @pieces)
}

fn split_between_lines(text: [u8], piece_size: Size) -> List<[u8]> {
  var pieces = List<[u8]>(), rest = text
  while rest.size > piece_size {
    end = min(piece_size + rest[piece_size..].find_or_end('\n') + 1, rest.size)
    pieces.push(rest[..end])
    rest = rest[end..]
  }

  pieces.push(rest)
  pieces
}

// If there's a problem, it's on the last line that was read.
pub data Progress { lines_read: Int = 0, problem: Problem? = none }

// Joins the progress through some lines to that through the lines after them.
pub fn Progress.then(self, next: Progress) -> Progress {
  if @problem is not none { return self }
  Progress { lines_read: @lines_read + next.lines_read, problem: next.problem }
}

// Fails if there's a mistake in the figure's lines so far, which have this many marks.
pub fn Progress.check(self, mark_count: Size) {
  if @problem is some(problem) { fail Mistake { line_number: @lines_read, problem } }
  if mark_count > figure.max_marks {
    fail Mistake { line_number: @lines_read, problem: :too_many_marks }
  }
}

// Adds the marks on some whole lines. Only a line of a new format is read a byte at a time.
pub fn read_marks(text: [u8], edit known: Formats, edit marks: Columns) -> Progress {
  var progress = Progress {}, fields = Fields { text }
  while fields.at < text.size and progress.problem is none {
    rest = text[fields.at..]
    window = rest[..(rest.size - formats.max_line).clamp(0, formats.window_size)]
    (start, line_count) = (fields.at, known.find_lines(window))
    var line = 0
    while line < line_count {
      count = known.read(rest, line, line_count, edit marks) else return find_mistake(text)
      (line, progress.lines_read) = (line + count, progress.lines_read + count)
      fields.at = start + known.start_of(line)
      if line == line_count { break }

      if fields.line(edit progress) is some(mark) {
        marks.push(mark)
        known.learn(window, line, mark.shape)
      }

      if progress.problem is not none { break }
      line += 1
    }

    // This line is very long, or too near the end for a vector.
    if line_count == 0 and fields.line(edit progress) is some(mark) { marks.push(mark) }
  }

  progress
}

fn find_mistake(text: [u8]) -> Progress {
  var progress = Progress {}, fields = Fields { text }
  while fields.at < text.size and progress.problem is none { _ = fields.line(edit progress) }
  if progress.problem is none { panic("a valid line was refused") }
  progress
}

// A mark's size by itself, as an option gives it.
pub data MarkSize { units: Length }

pub MarkSize is Shown, FromText {
  misfit = "must be a number from 0.0001 to 14400"

  fn text(self) -> Text {
    "{@units / units_per_point}.{(@units % units_per_point).zero_pad(figure.unit_places)}"
  }

  fn read(text: Str) -> MarkSize? {
    if text.bytes.any(byte => ends_field(byte)) { return none }
    var fields = Fields { text }
    MarkSize { units: try fields.length() }
  }
}

// A position in the text. Each method that reads a field also skips the blanks after it.
type Fields { text: [u8], at: Size = 0 }

fn is_blank(byte: u8) -> Bool { byte is ' ' | '\t' | '\r' }
fn ends_field(byte: u8) -> Bool { is_blank(byte) or byte == '\n' }

// The last line needn't have a line feed, so the end of the text reads as one.
fn Fields.peek(self) -> u8 { @text.get(@at) else '\n' }

fn Fields.skip_blanks(edit self) {
  while is_blank(@peek()) { @at += 1 }
}

fn Fields.skip_line(edit self) {
  while @peek() != '\n' { @at += 1 }
  if @at < @text.size { @at += 1 }
}

// Moves to the line's first field, and returns false if the line is empty or a comment.
fn Fields.has_content(edit self) -> Bool {
  @skip_blanks()
  @peek() is not '\n' | '#'
}

// Reads a line, and returns its mark if it has one.
fn Fields.line(edit self, edit progress: Progress) -> Mark? {
  progress.lines_read += 1
  var found: Mark? = none
  if @has_content() {
    found = @mark() catch problem {
      progress.problem = problem
      return none
    }
  }

  @skip_line()
  found
}

fn Fields.word(edit self) -> [u8] {
  start = @at
  while not ends_field(@peek()) { @at += 1 }
  word = @text[start..@at]
  @skip_blanks()
  word
}

fn Fields.page(edit self) -> Page {
  if @word() != "page".bytes { fail Problem.no_page }
  width = @length() else fail Problem.bad_page
  height = @length() else fail Problem.bad_page
  if @peek() != '\n' { fail Problem.extra_field }
  Page { width, height }
}

fn Fields.mark(edit self) -> Mark {
  x = @coordinate() else fail Problem.bad_position
  y = @coordinate() else fail Problem.bad_position
  size = @length() else fail Problem.bad_size
  color = @color() else fail Problem.bad_color
  shape = @shape() else fail Problem.bad_shape
  if @peek() != '\n' { fail Problem.extra_field }
  Mark { x, y, size, color, shape }
}

fn Fields.coordinate(edit self) -> Coordinate? { Coordinate.of(try @units()) }
fn Fields.length(edit self) -> Length? { Length.of(try @units()) }

// Reads a number of points, such as -2.5 or 1e-3, to the nearest unit. A tie rounds away from 0.
// Returns none if it isn't a number, or is far too large for a figure.
fn Fields.units(edit self) -> Int? {
  sign = @sign()
  (text, start) = (@text, @at)
  whole = text[start..@skip_digits()]
  @at += Int(@peek() == '.')
  after_point = @at
  fraction = text[after_point..@skip_digits()]
  digit_count = whole.size + fraction.size

  // With an exponent beyond this limit, any number is either too large or rounds to 0.
  exponent = try @exponent(digit_count + 10)
  if digit_count == 0 or not ends_field(@peek()) { return none }
  @skip_blanks()

  kept_digits = whole.size + exponent + figure.unit_places
  var units = 0
  for place in 0..kept_digits {
    units = 10 * units + digit_at(whole, fraction, place)
    if units > figure.max_coordinate { return none }
  }

  sign * (units + Int(digit_at(whole, fraction, kept_digits) >= 5))
}

// Places count from the first digit that's written, and there are zeros before and after.
fn digit_at(whole: [u8], fraction: [u8], place: Int) -> Int {
  (whole.get(place) else fraction.get(place - whole.size) else '0') - '0'
}

fn Fields.sign(edit self) -> Int {
  byte = @peek()
  @at += Int(byte is '+' | '-')
  if byte == '-' { -1 } else { 1 }
}

// Returns where they end.
fn Fields.skip_digits(edit self) -> Size {
  while @peek().is_digit() { @at += 1 }
  @at
}

// Returns 0 if there's no exponent, and none if it has no digits.
fn Fields.exponent(edit self, limit: Int) -> Int? {
  if @peek() is not 'e' | 'E' { return 0 }
  @at += 1
  sign = @sign()
  start = @at
  if @skip_digits() == start { return none }

  var size = 0
  for digit in @text[start..@at] { size = min(10 * size + (digit - '0'), limit) }
  sign * size
}

fn Fields.color(edit self) -> Color? {
  digits = try @word().strip_prefix("#")
  if digits.size != 6 { return none }
  Color.from_rgb(u32(try digits.parse_digits(16)))
}

fn Fields.shape(edit self) -> Shape? {
  if @peek() == '\n' { :circle } else { Shape.from_name(try @word().utf8()) }
}

// Reads a figure's marks into sieves, which need them from front to back.
//
// A long file is read backward, in parts on all the cores, and only what the sieves keep is stored.
// Anything else has to be read from its start, so all its marks are held until it ends.

import cores
import io
import parallel
import ../marks/columns { Columns }
import ../marks/figure { Length }
import ../marks/grid { Dpi, Grid }
import ../sift/sieve { Care, Sieve }
import ../sift/sifted { Sifted }
import ./formats { Formats }
import ./limit { TooManyPixels }
import ./parse { Mistake, Parser, Progress }

// A piece of text and its marks stay in a core's cache, and a part is worth a core of its own.
pub data Sizes { piece: Size = 1 << 18, part: Size = 1 << 21, block: Size = 1 << 23 }

pub type Input { pub readonly grid: Grid, body: Body, sizes: Sizes }
  claim @grid.is_page() and @grid.is_within_limit()

type Body = in_file(Lines) | held(List<Columns>)

// The bytes of a file from start up to end, which come after some lines.
data Lines { file: io.File, opened: io.Stat, start: Size, end: Size, lines_before: Int }

// Opens a file, or standard input if there's none, and reads at least as far as its page.
pub fn open(path: Path?, dpi: Dpi, sizes: Sizes = Sizes {}, min_size: Length = 1) -> Input {
  file = open_plain_file(path) else return read_all(io.reader_or_stdin(path), dpi, min_size, sizes)
  opened = file.stat()
  end = Size(opened.size)
  if end < sizes.part {
    return unless_changed(file, opened, () => read_all(file.reader(), dpi, min_size, sizes))
  }

  var reader = file.reader(), parser = Parser.new()
  grid = unless_changed(file, opened, () => read_page(edit reader, edit parser, dpi, min_size))
  lines = Lines { file, opened, start: reader.position(), end, lines_before: parser.lines_read }
  Input { grid, body: :in_file(lines), sizes }
}

// Reads from a file, and fails if it's no longer as it was when it was opened. What was read may
// then be a mix of two versions, so even a mistake in it means nothing.
fn unless_changed<T: Owned>(
  file: io.File,
  opened: io.Stat,
  read: fn() -> T fails io.Error | Mistake | TooManyPixels,
) -> T {
  found = read() catch e {
    check_unchanged(file, opened)
    fail e
  }

  check_unchanged(file, opened)
  found
}

fn check_unchanged(file: io.File, opened: io.Stat) {
  if file.stat() != opened { fail file.error(:changed) }
}

// Waits for nothing after the page's line, so a page with too many pixels is refused at once.
fn read_page(edit reader: io.Reader, edit parser: Parser, dpi: Dpi, min_size: Length) -> Grid {
  while parser.page is none and reader.read_until('\n') is some(line) { parser.add(line + ['\n']) }
  limit.checked_grid(parser.expect_page(), dpi, min_size)
}

fn open_plain_file(path: Path?) -> io.File? {
  name = path else return io.open_stdin()
  if (try io.stat(name)).kind is :file { io.open(name) } else { none }
}

fn read_all(take source: io.Reader, dpi: Dpi, min_size: Length, sizes: Sizes) -> Input {
  var reader = source, parser = Parser.new(), wanted = sizes.block
  grid = read_page(edit reader, edit parser, dpi, min_size)
  while reader.fill(wanted) >= wanted {
    if reader.buffered().find_last('\n') is some(last) {
      parser.add(reader.buffered()[..last + 1])
      reader.skip(last + 1)
      wanted = sizes.block
    } else {
      wanted = 2 * reader.buffered().size  // One line fills the whole buffer.
    }
  }

  parser.add(reader.buffered())
  Input { grid, body: :held(parser.finish().1), sizes }
}

pub fn Input.sift(self, care: Care) -> Sifted {
  match @body {
    :in_file(lines) =>
      unless_changed(lines.file, lines.opened, () => lines.sift(@grid, care, @sizes))
    :held(pieces) => {
      parts = pieces.chunks(max(pieces.size.ceil_div(cores.count()), 1)).list()
      join(parallel.map(parts, part => sieve.sift(part, @grid, care)))
    }
  }
}

// The parts are in painting order.
fn join(take parts: List<Sifted>) -> Sifted {
  var whole = Sifted {}, rest = parts
  while rest.pop() is some(part) { whole.add_behind(part) }
  whole
}

// Deals out a file's parts from front to back. So each part that a core gets is behind all that its
// sieve has seen.
locked port Parts = Dealer { next }

type Dealer { left: Size }

fn Dealer.next(edit self) -> Size? {
  if @left == 0 { return none }
  @left -= 1
  @left
}

fn Lines.sift(self, grid: Grid, care: Care, sizes: Sizes) -> Sifted {
  cuts = @cut_into_parts(sizes.part)
  var results = List<(Size, Progress, Sifted)>()
  with Parts = Dealer { left: cuts.size - 1 } {
    workers = List.filled(min(cores.count(), cuts.size - 1), 0)
    for found in take cores.map(
      workers,
      _ => @sift_parts(cuts, Sieve.new(grid, care), sizes.piece),
    ) {
      results.append(found)
    }
  }

  results.sort_by(result => result.0)
  var total = Progress { lines_read: @lines_before }, parts = List<Sifted>(), mark_count = 0
  for (_, progress, part) in take results {
    total = total.then(progress)
    mark_count += part.mark_count
    total.check(mark_count)
    parts.push(part)
  }

  join(parts)
}

// Returns where the parts start and end. Large parts hide more of their own marks, but those that
// are dealt last are small, so that the cores finish together.
fn Lines.cut_into_parts(self, min_size: Size) -> List<Size> {
  var cuts: List<Size> = [@end], at = @end
  while at > @start {
    at = max(at - max((at - @start) / (cores.count() + 2), min_size), @start)
    cuts.push(@next_line(at))
  }

  cuts.reversed()
}

// Returns the number of each part that this core was dealt, with what came of it.
fn Lines.sift_parts(
  self,
  cuts: [Size],
  take sieve: Sieve,
  piece_size: Size,
) -> List<(Size, Progress, Sifted)> {
  var known = Formats.new(), marks = Columns {}, buffer = List.filled(piece_size, u8(0))
  var results = List<(Size, Progress, Sifted)>()
  while Parts.next() is some(part) {
    var total = Progress {}
    @each_piece_backward(cuts[part], cuts[part + 1], edit buffer, text => {
      marks.resize(0)
      total = parse.read_marks(text, edit known, edit marks).then(total)
      if total.problem is none { sieve.add(edit marks) }
    })

    results.push((part, total, sieve.take_sifted()))
  }

  results
}

// Returns where the first line starts that doesn't start before an offset.
fn Lines.next_line(self, offset: Size) -> Size {
  var at = offset - 1, buffer = [u8(0); 4096]
  while at < @end - 1 {
    edit text = buffer[..min(buffer.size, @end - at)]
    @read(at, edit text)
    if text.find('\n') is some(feed) { return at + feed + 1 }
    at += text.size
  }

  @end
}

// Visits the lines from start up to end in pieces, the last piece first.
fn Lines.each_piece_backward(self, start: Size, end: Size, edit buffer: List<u8>, visit: fn([u8])) {
  var at = end
  while at > start {
    size = min(buffer.size, at - start)
    @read(at - size, edit buffer[..size])
    cut = if at - size == start { 0 } else { buffer[..size].find_or_end('\n') + 1 }
    if cut < size {
      visit(buffer[cut..size])
      at -= size - cut
    } else {
      buffer.grow_by(buffer.size, 0)  // One line fills the whole buffer.
    }
  }
}

// Fails if the file has become shorter.
fn Lines.read(self, at: Int, edit into: [u8]) {
  if @file.read_at(at, edit into) < into.size { fail @file.error(:changed) }
}

import system { FakeDisk, OpenFile }
import ../marks/figure { Mark }
import ../testing/samples
import ./parse { Mistake }

with Fs, Disk, FileInfo, FileControl = FakeDisk.new()

// Returns the marks in painting order. With a small part, the file is read backward.
fn read_back(text: [u8], part: Size, piece: Size) -> List<Mark> {
  io.save("plot", text)
  source = open("plot", 72, Sizes { piece, part, block: piece })
  sifted = source.sift(:thorough)
  samples.marks_in(sifted.batches)
}

fn numbered_lines(start: Int, end: Int) -> Text {
  List.filled_by(end - start, i => "{start + i} 2 3 #000000\n").join("")
}

test "lines may cross blocks, and be longer than a block" {
  text = "page 1 1\n{numbered_lines(0, 1000)}#{" ".repeat(70_000)}x\n{numbered_lines(1000, 2000)}"
  marks = read_back("{text}2000 2 3 #000000", each(1000, 1 << 20), 100)
  expect marks.map(mark => Int(mark.x)) == List.filled_by(2001, i => 10_000 * i)
}

test "a file is read the same from either end" (count: u8, part: u8, piece: u8) {
  text = "\u{feff}# plot\n\npage 1 1\r\n{numbered_lines(0, count % 50)}"
  expect read_back(text, 1 + Int(part), 1 + Int(piece)) == read_back(text, 1 << 20, 1 << 20)
}

test "the first mistake is the one that's named" {
  (before, part) = (each(0, 1, 30, 99), each(1, 500, 1 << 20))
  text = "#\npage 1 1\n{numbered_lines(0, before)}1 1 0 #000000\n{numbered_lines(0, 50)}1 1 1\n"
  _ = read_back(text, part, 300) catch Mistake(mistake) {
    expect mistake == Mistake { line_number: before + 3, problem: :bad_size }
    return
  }

  panic("the mistake wasn't noticed")
}

test "a file may end before its marks, or before its page" {
  expect read_back(each("page 1 1", "page 1 1\n"), 1, 1) == []
  expect read_back(each("#\n#", "#\n#\n"), 1, 1) fails Mistake { line_number: 3, problem: :no_page }
}

test "a file that has become shorter is refused" {
  io.save("plot", "page 1 1\n{numbered_lines(0, 100)}")
  source = open("plot", 72, Sizes { part: 100 })
  io.open_to_write("plot").resize(500)
  expect source.sift(:quick) fails io.Error { reason: :changed, .. }
}

test "a file that's written over is refused" {
  io.save("plot", "page 1 1\n{numbered_lines(0, 100)}")
  source = open("plot", 72, Sizes { part: 100 })
  io.open_to_write("plot").write_at(0, "page 9 9\n{numbered_lines(0, 100).replace("#0", "#f")}")
  expect source.sift(:quick) fails io.Error { reason: :changed, .. }
}

type Change = recolor | spoil | lengthen | shorten

fn Change.apply(self, plot: io.File) {
  match self {
    :recolor => plot.write_at(plot.size() - 2, "f")
    :spoil => plot.write_at(plot.size() - 2, "?")
    :lengthen => plot.add(numbered_lines(0, 1))
    :shorten => plot.resize(plot.size() - numbered_lines(0, 1).size)
  }
}

locked port Reads = Counter { next }

type Counter { count: Int = 0 }

fn Counter.next(edit self) -> Int {
  @count += 1
  @count
}

// Changes the plot just after one of the program's reads.
type Meddler { plot: io.File, change: Change, after_read: Int }

fn Meddler.count_read(self) {
  if Reads.next() == @after_read {
    @change.apply(@plot) catch _ { panic("the plot couldn't be changed") }
  }
}

Meddler is Disk {
  forward open, open_like, open_to_change, open_above, close, keep_open, size, stat_file, real_path
  forward save_target, draft, draft_in_turn, draft_like, create_to_replace, publish, copy_range
  forward write_at, resize, reserve, truncate_and_reopen, unlink, free_space
  forward sync, sync_yielding, sync_parent, lock, is_locked

  fn read_at(self, f: OpenFile, at: Int, edit into: [u8]) -> Disk.read_at {
    answer = Disk.read_at(f, at, edit into)
    @count_read()
    answer
  }

  fn read_at_yielding(self, f: OpenFile, at: Int, edit into: [u8]) -> Disk.read_at_yielding {
    answer = Disk.read_at_yielding(f, at, edit into)
    @count_read()
    answer
  }
}

test "a file that changes in any way, between any two reads, is refused" with Reads = Counter {} {
  text = "page 1 1\n{numbered_lines(0, 6)}"
  io.save("plot", text)
  (change, part, after_read) = (each(Change.all), each(40, 1 << 20), each(1..20))
  var is_refused = false
  with Disk = Meddler { plot: io.open_to_write("plot"), change, after_read } {
    {
      source = open("plot", 72, Sizes { piece: 50, part, block: 50 })
      for care in Care.all { _ = source.sift(care) }
    } catch io.Error { reason: :changed, .. } {
      is_refused = true
    }
  }

  expect is_refused == (io.read_text("plot") != text)
  if after_read == 1 { expect is_refused }
}

test "a page with too many pixels comes before a mistake in a mark, in a long file or a short one" {
  io.save("plot", "page 14400 7200\n5 5 4 red\n")
  expect open("plot", 9600, Sizes { part: each(1, 1 << 20) }) fails TooManyPixels {
    pixels: 1_843_200_000_000,
    dpi: 9600,
    highest_dpi: 3394,
  }
}

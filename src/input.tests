import system { FakeDisk }
import ./figure { Mark }
import ./parse { Mistake }
import ./samples

with Fs, Disk, FileInfo, FileControl = FakeDisk.new()

// Returns the marks in painting order. With a small part, the file is read backward.
fn read_back(text: [u8], part: Size, piece: Size) -> List<Mark> {
  io.save("plot", text)
  source = open("plot", Sizes { piece, part, block: piece })
  sifted = source.sift(Grid.new(source.page, 72), :thorough)
  samples.marks_in(sifted.batches)
}

fn numbered_lines(start: Int, end: Int) -> Text {
  List.filled_by(end - start, i => "{start + i} 2 3 #000000\n").join("")
}

test "lines may cross blocks, and be longer than a block" {
  text = "page 1 1\n{numbered_lines(0, 1000)}#{" ".repeat(70_000)}x\n{numbered_lines(1000, 2000)}"
  marks = read_back("{text}2000 2 3 #000000", each(1000, 1 << 20), 100)
  expect marks.map(mark => Int(mark.x)) == List.filled_by(2001, i => 10_000 * i)
}

test "a file is read the same from either end" (count: u8, part: u8, piece: u8) {
  text = "\u{feff}# plot\n\npage 1 1\r\n{numbered_lines(0, count % 50)}"
  expect read_back(text, 1 + Int(part), 1 + Int(piece)) == read_back(text, 1 << 20, 1 << 20)
}

test "the first mistake is the one that's named" {
  (before, part) = (each(0, 1, 30, 99), each(1, 500, 1 << 20))
  text = "#\npage 1 1\n{numbered_lines(0, before)}1 1 0 #000000\n{numbered_lines(0, 50)}1 1 1\n"
  _ = read_back(text, part, 300) catch Mistake(mistake) {
    expect mistake == Mistake { line_number: before + 3, problem: :bad_size }
    return
  }

  panic("the mistake wasn't noticed")
}

test "a file may end before its marks, or before its page" {
  expect read_back(each("page 1 1", "page 1 1\n"), 1, 1) == []
  expect read_back(each("#\n#", "#\n#\n"), 1, 1) fails Mistake { line_number: 3, problem: :no_page }
}

test "a file that has become shorter is refused" {
  io.save("plot", "page 1 1\n{numbered_lines(0, 100)}")
  source = open("plot", Sizes { part: 100 })
  io.open_to_write("plot").resize(500)
  expect source.sift(Grid.new(source.page, 72), :quick) fails io.Error { reason: :busy, .. }
}

test "a file that's written over is refused" {
  io.save("plot", "page 1 1\n{numbered_lines(0, 100)}")
  source = open("plot", Sizes { part: 100 })
  io.open_to_write("plot").write_at(0, "page 9 9\n{numbered_lines(0, 100).replace("#0", "#f")}")
  expect source.sift(Grid.new(source.page, 72), :quick) fails io.Error { reason: :changed, .. }
}

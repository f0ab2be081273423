// These tests run the real main on a simulated machine.
import server/scenarios {
  CommandResult, read_file, read_file_bytes, run_command, start_command, write_file,
}
import ./marks/figure { Page }
import ./marks/grid { Snapped }
import ./testing/readers { read_pdf, read_png }

// At 72 dpi a point is a pixel. The red square is buried. The green one covers the center of one
// pixel, and snaps to four.
const plot = """
  # three marks
  page 8 4
  1.5 1.5 1 #ff0000 square
  2 2 4 #0000ff square
  6.4 2.4 1.5 #00ff00
  """

const report = """
  marks read: 3
  marks dropped: 1
  marks kept: 2
  kept though hidden: 0
  pixels changed: 3 of 32

  """

const to_files = "--dpi 72 --out f.pdf --preview f.png"

fn with_tool(scene: fn()) {
  scenarios.run(main, autostart: false, files: [("plot", plot)], scene)
}

fn report_of(total: Int, kept: Int, hidden: Int, changed: Str, redundant: Int? = none) -> Text {
  var lines = "marks read: {total}\nmarks dropped: {total - kept}\nmarks kept: {kept}\n"
  lines.add("kept though hidden: {hidden}\n")
  if redundant is some(count) { lines.add("dropped though visible: {count}\n") }
  lines + "pixels changed: {changed}\n"
}

fn written_marks() -> List<Snapped> { read_pdf(read_file_bytes("f.pdf") else []) }

fn refusal(exit_code: u8, message: Str) -> CommandResult {
  CommandResult { exit_code, stderr: "slim: {message}\n" }
}

test "a figure is slimmed, from a file or from standard input" with scenarios {
  with_tool(() => {
    expect run_command("{each("plot", "-")} {to_files}", input: plot)
      == CommandResult { stdout: report }
    marks = written_marks()
    expect marks.map(mark => (mark.left, mark.bottom, mark.size)) == [(0, 0, 4), (5, 1, 2)]
    expect read_png(read_file_bytes("f.png") else []).pixels.count(color => color.blue == 0) == 4
  })
}

test "a page with no marks is blank" with scenarios {
  with_tool(() => {
    expect run_command("- {to_files}", input: "page 2 2").stdout.ends_with("changed: 0 of 4\n")
    expect written_marks() == []
  })
}

test "a mistake exits with 1, and nothing is written" with scenarios {
  with_tool(() => {
    expect run_command("- {to_files}", input: "page 1 1\n1 1 1 red\n")
      == refusal(1, "line 2: the color must be opaque, and written as #rrggbb")
    expect read_file_bytes("f.pdf") is none and read_file_bytes("f.png") is none
  })
}

test "a wrong option or a missing input exits with 2, and a failed write with 3" with scenarios {
  with_tool(() => {
    expect run_command("x {to_files}") == refusal(2, "\"x\": no such file or folder")
    expect run_command("plot --dpi {each(0, 9601)} --out a --preview b").exit_code == 2
    expect run_command("plot --dpi 72 --out a --preview none/b").exit_code == 3
  })
}

test "an output can't overwrite the input or the other output" with scenarios {
  with_tool(() => {
    for outputs in ["--out ./plot --preview b", "--out a --preview plot"] {
      expect run_command("plot --dpi 72 {outputs}")
        == refusal(2, "an output would overwrite the input")
    }

    for outputs in ["--out a --preview ./a", "--out plot --preview plot"] {
      expect run_command("- --dpi 72 {outputs}", input: plot)
        == refusal(2, "--out and --preview are the same file")
    }

    expect read_file("plot") == plot and read_file_bytes("a") is none
  })
}

test "specks that only touch are both kept, though a number has an exponent" with scenarios {
  with_tool(() => {
    specks = "page 8 4\n0 1 0.0002 #000000\n{each("0.00015", "1.5e-4")} 1 0.0002 #000000\n"
    expect run_command("- {to_files}", input: specks).stdout.contains("marks kept: 2\n")
  })
}

test "a figure may have a byte-order mark, CR LF, tabs and oddly spelled numbers" with scenarios {
  lines = [
    "\u{feff}# saved on another system",
    "",
    "page 2e1 +10",
    "\t5\t5\t2.\t#FF0000\tsquare",
    "  # the next mark buries that one",
    "+5.00004 .5e1 400E-2 #0000ff square ",
    "15 5 4 #00ff00 square",
  ]

  with_tool(() => {
    write_file("odd", lines.join("\r\n"))
    expect run_command("odd {to_files}") == CommandResult { stdout: report_of(3, 2, 0, "0 of 200") }
  })
}

test "marks that are off the page are only dropped if they overlap" with scenarios {
  text = """
    page 10 10
    # all are off the page; each of these pairs only touches
    -20 0 5 #000000
    -17 4 5 #000000
    -40 0 2 #000000 diamond
    -39 1 2 #000000 diamond
    # this speck is in the triangle's box, but clear of it
    -60 0 10 #000000 triangle
    -56 4 1 #000000 square
    # this pair overlaps, so both go
    -80 0 5 #000000
    -77 4 5.0001 #000000

    """
  with_tool(() => {
    write_file("outside", text)
    expect run_command("outside {to_files}")
      == CommandResult { stdout: report_of(8, 6, 6, "0 of 100") }
  })
}

test "only the front copy of a repeated mark is kept, and none that's off the page" with scenarios {
  repeated = "5 5 4 #ff0000\n15 5 4 #00ff00 square\n".repeat(3)
  text = "page 20 10\n{repeated}5 5 4 #0000ff\n{"30 5 4 #000000\n".repeat(3)}"
  with_tool(() => {
    expect run_command("- {to_files}", input: text)
      == CommandResult { stdout: report_of(10, 2, 0, "0 of 200") }
  })
}

test "a tie snaps right, up and larger, and a speck becomes one pixel" with scenarios {
  text = """
    page 20.5 10
    # a tie in size rounds up
    5.5 5.5 2.5 #000000 square
    # a tie in position moves right and up
    10.5 5.5 2 #000000 square
    # a speck that misses every center becomes one pixel
    15 5 0.1 #000000
    # a white one changes nothing
    18 5 0.1 #ffffff

    """
  with_tool(() => {
    write_file("ties", text)
    expect run_command("ties {to_files}")
      == CommandResult { stdout: report_of(4, 4, 0, "1 of 210") }
    marks = written_marks()
    expect marks.map(mark => (mark.left, mark.bottom, mark.size)).sorted()
      == [(4, 4, 3), (10, 5, 2), (15, 5, 1), (18, 5, 1)]
  })
}

test "the thinnest page is one pixel high, with both options and no marks" with scenarios {
  options = "--dpi 600 --out f.pdf --preview f.png --min-size 0.25 --drop-redundant"
  with_tool(() => {
    expect run_command("- {options}", input: "# no marks\npage 1 0.0001\n")
      == CommandResult { stdout: report_of(0, 0, 0, "0 of 9", redundant: 0) }
  })
}

test "the first mistake is reported, and blank lines and comments count as lines" with scenarios {
  with_tool(() => {
    write_file("bad", "# title\npage 10 10\n\n5 5 4 #ff0000\n5 5 4 #ff0000 star\n5 5 0 #ff0000\n")
    expect run_command("bad {to_files}")
      == refusal(1, "line 5: the shape must be circle, square, diamond or triangle")
    expect read_file_bytes("f.pdf") is none and read_file_bytes("f.png") is none
  })
}

const one_square = "page 10 10\n5 5 4 #ff0000 square\n"

test "if the figure would overwrite the input, the preview isn't written either" with scenarios {
  with_tool(() => {
    write_file("plot.txt", one_square)
    expect run_command("plot.txt --dpi 72 --out ./plot.txt --preview f.png")
      == refusal(2, "an output would overwrite the input")
    expect read_file("plot.txt") == one_square and read_file_bytes("f.png") is none
  })
}

test "if the preview can't be written, the figure isn't either" with scenarios {
  with_tool(() => {
    write_file("plot.txt", one_square)
    expect run_command("plot.txt --dpi 72 --out f.pdf --preview missing/f.png")
      == refusal(3, "\"missing/f.png\": no such file or folder")
    expect read_file_bytes("f.pdf") is none
  })
}

test "the largest page is refused at the finest resolution" with scenarios {
  with_tool(() => {
    write_file("huge", "page 14400 14400\n5 5 4 #ff0000\n")
    expect run_command("huge --dpi 9600 --out plot --preview f.png") == refusal(
      2,
      "the page has 3686400000000 pixels at 9600 dpi, and the limit is 230400000000; use --dpi 2400 or less",
    )
    expect read_file("plot") == plot and read_file_bytes("f.png") is none
  })
}

fn pixels_at(page: Page, dpi: Int) -> Int {
  (Int(page.width) * dpi + 719_999) / 720_000 * ((Int(page.height) * dpi + 719_999) / 720_000)
}

// What comes of a page whose first mark has a mistake. Even one that's allowed is then never drawn.
fn refusal_of_page(page: Page, dpi: Dpi) -> CommandResult {
  var allowed: Int = dpi
  while pixels_at(page, allowed) > 230_400_000_000 { allowed -= 1 }
  if allowed == dpi { return refusal(1, "line 3: there are too many fields") }

  size = "the page has {pixels_at(page, dpi)} pixels at {dpi} dpi"
  refusal(2, "{size}, and the limit is 230400000000; use --dpi {allowed} or less")
}

test "a page is refused for its size just if it's over the limit, and before its marks" (
  page: Page,
  any_dpi: Dpi,
) with scenarios {
  var highest: Dpi = 9600
  while pixels_at(page, highest) > 230_400_000_000 { highest -= 1 }
  text = "# title\npage {page.width}e-4 {page.height}e-4\n1 1 1 #000000 circle ?\n"
  with_tool(() => {
    write_file("large", text)
    for dpi in [any_dpi, highest, min(highest + 1, 9600)] {
      for file in ["large", "-"] {
        expect run_command("{file} --dpi {dpi} --out plot --preview f.png", input: text)
          == refusal_of_page(page, Dpi(dpi))
      }
    }

    expect read_file("plot") == plot and read_file_bytes("f.png") is none
  })
}

test "a page with too many pixels is refused while its pipe is still open" with scenarios {
  with_tool(() => {
    tool = start_command("- --dpi 2401 --out f.pdf --preview f.png")
    for text in ["# title\npage 14400 144", "00\n"] {
      expect tool.wait_for_exit(1s) is none
      tool.type_text(text)
    }

    expect tool.wait_for_exit(1s) == 2
  })
}

test "a page's pixels are counted with each side rounded up" with scenarios {
  (text, dpi, pixels, highest) = each(
    ("page 14400 14400\n5 5 4 #ff0000\n", 2401, 230_592_040_000, 2400),
    ("page 7200.0001 7200\n", 4800, 230_400_480_000, 4799),
  )
  with_tool(() => {
    size = "the page has {pixels} pixels at {dpi} dpi"
    expect run_command("- --dpi {dpi} --out f.pdf --preview f.png", input: text)
      == refusal(2, "{size}, and the limit is 230400000000; use --dpi {highest} or less")
  })
}

test "a mistake in a huge page's own line still exits with 1" with scenarios {
  with_tool(() => {
    text = "# too wide\npage 14401 14400\n5 5 4 #ff0000\n"
    expect run_command("- --dpi 9600 --out f.pdf --preview f.png", input: text)
      == refusal(1, "line 2: the page's width and height must be from 0.0001 to 14400 points")
  })
}

test "a long, narrow page works at the finest resolution" with scenarios {
  with_tool(() => {
    write_file(
      "strip",
      """
        page 14400 9
        14000 4.5 0.75 #0000ff square
        14000 4.5 1.5 #ff0000 square
        30 4.5 0.75 #00ff00 square
        """,
    )
    expect run_command("strip --dpi 9600 --out f.pdf --preview f.png")
      == CommandResult { stdout: report_of(3, 2, 0, "0 of 2304000000") }
  })
}

test "the report stays on standard output if the preview is thrown away" with scenarios {
  with_tool(() => {
    expect run_command("plot --dpi 72 --out f.pdf --preview /dev/null")
      == CommandResult { stdout: report }
  })
}

// Returns the report of a run with some options, which has to write the same from a file and from
// standard input. With --drop-redundant, it also has to write the same preview as without it.
fn report_with(options: Str, text: Str, dpi: Dpi = 72) -> Text {
  write_file("figure", text)
  result = run_command("{options} figure --dpi {dpi} --out f.pdf --preview f.png")
  expect result == CommandResult { stdout: result.stdout }
  expect run_command("- --dpi {dpi} --out g.pdf --preview g.png {options}", input: text) == result
  expect read_file_bytes("f.pdf") == read_file_bytes("g.pdf")
  expect read_file_bytes("f.png") == read_file_bytes("g.png")
  if options.contains("--drop-redundant") {
    others = options.replace("--drop-redundant", "")
    expect run_command("figure --dpi {dpi} --out h.pdf --preview h.png {others}").exit_code == 0
    expect read_file_bytes("f.png") == read_file_bytes("h.png")
  }

  result.stdout
}

fn written_lefts() -> List<Int> { written_marks().map(mark => Int(mark.left)).sorted() }
fn written_sizes() -> List<Int> { written_marks().map(mark => Int(mark.size)).sorted() }

test "a row of one color is thinned, but only with --drop-redundant" with scenarios {
  var text = "page 20 10\n"
  for x in 2..=11 { text.add("{x} 5 4 #1f77b4 square\n") }
  with_tool(() => {
    expect report_with("--drop-redundant", text) == report_of(10, 4, 0, "0 of 200", redundant: 6)
    expect written_lefts() == [0, 4, 8, 9]
    expect run_command("figure {to_files}").stdout == report_of(10, 10, 0, "0 of 200")
  })
}

test "with --drop-redundant, the report counts the redundant marks even if there are none"
    with scenarios {
  with_tool(() => {
    expect report_with("--drop-redundant", plot) == report_of(3, 2, 0, "3 of 32", redundant: 0)
    expect report_with("--drop-redundant", "page 2 2") == report_of(0, 0, 0, "0 of 4", redundant: 0)
  })
}

test "only exactly the same color counts, and bare paper has none" with scenarios {
  text = """
    page 40 20
    10 10 16 #ff0000 square
    6 6 6 #0000ff square
    # red on blue stays, red on red goes, and nearly red stays
    6 6 2 #ff0000 square
    14 14 4 #FF0000 diamond
    14 6 2 #fe0000 square
    # white on bare paper stays, and white on white goes
    30 10 8 #ffffff square
    30 10 4 #ffffff
    """
  with_tool(() => {
    expect report_with("--drop-redundant", text) == report_of(7, 5, 0, "0 of 800", redundant: 2)
    expect written_lefts() == [2, 3, 5, 13, 26]
  })
}

test "hidden marks go first, and aren't brought back" with scenarios {
  text = """
    page 40 20
    # the blue mark is hidden and goes first, so the red one over it is redundant
    10 10 12 #ff0000 square
    10 10 2 #0000ff square
    10 10 4 #ff0000 square
    # the first green mark is hidden and isn't brought back, so both halves stay
    30 10 4 #00ff00 square
    28 10 4 #00ff00 square
    32 10 4 #00ff00 square
    """
  with_tool(() => {
    expect report_with("--drop-redundant", text) == report_of(6, 3, 0, "0 of 800", redundant: 1)
    expect written_lefts() == [4, 26, 30]
  })
}

test "a lone speck stays, and is never uncovered" with scenarios {
  text = """
    page 12 12
    5.4 6 4 #ff0000 square
    # red on red once snapped, but it overlaps nothing, so it stays
    3.2 7.5 0.2 #ff0000
    # a lone blue speck is kept though hidden, so the red mark that hides it stays
    3.1 6.5 0.1 #0000ff
    3.6 6.5 0.6 #ff0000
    # the same red mark with no speck behind it goes
    3.6 5.5 0.6 #ff0000
    # these overlap only each other: one is hidden, and the other is redundant
    3.15 4.5 0.2 #ff0000
    3.2 4.5 0.2 #ff0000
    """
  with_tool(() => {
    expect report_with("--drop-redundant", text) == report_of(7, 4, 1, "0 of 144", redundant: 2)
  })
}

test "pixels off the page don't make a mark needed" with scenarios {
  text = """
    page 9.5 10
    7 5 6 #000000 square
    # all that it adds is off the page
    10 5 4 #000000 square
    # it adds one row on the page
    6 2 2 #000000 square
    # lone and off the page
    50 50 2 #000000
    """
  with_tool(() => {
    expect report_with("--drop-redundant", text) == report_of(4, 3, 1, "0 of 100", redundant: 1)
    expect written_lefts() == [4, 5, 49]
  })
}

test "a sorted plot in two colors is thinned" with scenarios {
  var text = "page 36 24\n"
  for i in 0..40 {
    color = if i < 20 { "1f77b4" } else { "7f7f7f" }
    text.add("{4.0 + F64(i) / 8.0} {["6", "6.5", "7", "6.25", "6.75"][i % 5]} 2.5 #{color}\n")
  }

  text.add("6 18 2.5 #1f77b4 triangle\n")
  with_tool(() => {
    expect report_with("--drop-redundant", text, 600)
      == report_of(41, 21, 0, "49 of 60000", redundant: 20)
  })
}

test "bubbles that are drawn largest first are thinned" with scenarios {
  text = """
    page 20 40
    10 10 16 #1f77b4
    10 30 15 #1f77b4
    10 20 14 #1f77b4
    10 11 13 #1f77b4
    10 29 12 #1f77b4
    10 16 11 #1f77b4
    10 35 8 #1f77b4
    10 34 4 #1f77b4
    """
  with_tool(() => {
    expect report_with("--drop-redundant", text, 600)
      == report_of(8, 4, 0, "161 of 55778", redundant: 4)
  })
}

test "only the largest ring of each shade is kept" with scenarios {
  text = """
    page 30 30
    15 15 28 #000040
    15 15 26 #000040
    15 15 24 #000040
    15 15 22 #000080
    15 15 20 #000080
    15 15 18 #000080
    15 15 16 #0000c0
    15 15 14 #0000c0
    15 15 12 #0000c0
    15 15 10 #000040
    15 15 8 #000040
    15 15 6 #000040
    """
  with_tool(() => {
    expect report_with("--drop-redundant", text, 600)
      == report_of(12, 4, 0, "918 of 62500", redundant: 8)
  })
}

test "a fine dot is dropped just where the large marks behind it have its color" with scenarios {
  text = """
    page 12 12
    6 7 10 #0000ff square
    6 10 10 #000080 square
    6 13 10 #000040 square
    6 3 0.1 #0000ff
    6 6 0.1 #000080
    6 10 0.1 #000040
    7 6 0.1 #0000ff
    7 10 0.1 #ffffff
    7.02 10 0.1 #ffffff
    8 5 0.12 #000080
    6 1 0.1 #ffffff
    """
  with_tool(() => {
    expect report_with("--drop-redundant", text, 2400)
      == report_of(11, 8, 0, "339 of 160000", redundant: 3)
  })
}

test "a fine dot is compared with the last kept mark under it, whatever their sizes"
    with scenarios {
  text = """
    page 12 12
    6 6 10 #cccccc square
    3 3 0.6 #000000 square
    9 9 0.6 #000000 square
    6 3 6 #cccccc square
    2.85 3 0.12 #000000
    3.15 3 0.12 #000000
    9 9 0.12 #000000
    9.18 9.18 0.12 #cccccc
    6 9 0.12 #cccccc
    6 8 2 #cccccc
    """
  with_tool(() => {
    expect report_with("--drop-redundant", text, 2400)
      == report_of(10, 6, 0, "467 of 160000", redundant: 4)
  })
}

test "only the marks under the minimum are enlarged, which counts as a change" with scenarios {
  text = "page 30 10\n5 5 2 #000000 square\n15 5 4 #000000 square\n25 5 6 #000000 square\n"
  with_tool(() => {
    expect report_with("--min-size 4", text) == report_of(3, 3, 0, "12 of 300")
    expect written_sizes() == [4, 4, 6] and written_lefts() == [3, 13, 22]
  })
}

test "a mark that an enlarged one buries is dropped" with scenarios {
  text = "page 10 10\n5 5 3 #ff0000 square\n5 5 2 #0000ff square\n"
  with_tool(() => {
    expect report_with("--min-size 4", text) == report_of(2, 1, 0, "12 of 100")
  })
}

test "a mark that was hidden or off the page may show once it's enlarged" with scenarios {
  text = "page 20 10\n7 5 2 #ff0000 square\n5 5 6 #000000 square\n21 5 2 #00ff00 square\n"
  with_tool(() => {
    expect report_with("--min-size 4", text) == report_of(3, 3, 0, "8 of 200")
  })
}

test "redundant marks are judged by the enlarged marks' pixels" with scenarios {
  text = "page 20 10\n5 5 6 #000000 square\n5 5 2 #000000 square\n7 5 2 #000000 square\n"
  with_tool(() => {
    expect report_with("--min-size 4 --drop-redundant", text)
      == report_of(3, 2, 0, "4 of 200", redundant: 1)
  })
}

test "each shape is enlarged, and the minimum may have an exponent" with scenarios {
  text = "page 12 6\n3 3 0.06 #1f77b4\n6 3 0.06 #ff7f0e diamond\n9 3 0.06 #2ca02c triangle\n"
  with_tool(() => {
    expect report_with("--min-size 2.4e-1", text, 2400) == report_of(3, 3, 0, "114 of 80000")
    expect written_sizes() == [8, 8, 8]
  })
}

test "the minimum is snapped as any size is" with scenarios {
  text = "page 10 10\n5 5 4 #ff0000 square\n5 5 2 #0000ff square\n"
  with_tool(() => {
    expect report_with("--min-size 2.4", text) == report_of(2, 2, 0, "0 of 100")
  })
}

test "a mark that overlaps no other as written stays, though it's buried or redundant"
    with scenarios {
  text = "page 10 10\n4.6 5 0.1 #000000 square\n5 5 0.1 #000000 square\n"
  with_tool(() => {
    expect report_with("--min-size 4", text) == report_of(2, 2, 1, "16 of 100")
    expect report_with("--min-size 4", "{text}5 5.2 6 #000000 square\n")
      == report_of(3, 1, 0, "0 of 100")
    expect report_with(
      "--min-size 40 --drop-redundant",
      "page 10 10\n3 5 4 #000000\n5.1 5 0.1 #000000\n",
    ) == report_of(2, 2, 1, "88 of 100", redundant: 0)

    // The speck is in front, and all of it that's on the page lies on the square.
    beside = "page 10 10\n5 5 10 #000000 square\n10.5 5 0.1 #000000\n"
    expect report_with("--min-size 4 --drop-redundant", beside)
      == report_of(2, 2, 0, "0 of 100", redundant: 0)
  })
}

test "a lone mark that enlarged ones bury counts as kept though hidden" with scenarios {
  with_tool(() => {
    expect report_with("--min-size 6", "page 10 10\n5 5 0.1 #ff0000\n5.2 5 0.1 #0000ff\n")
      == report_of(2, 2, 1, "32 of 100")

    var text = "page 10 10\n"
    for x in ["5", "5.2", "5.4", "5.45"] { text.add("{x} 5 0.1 #000000\n") }
    expect report_with("--min-size 6 --drop-redundant", text)
      == report_of(4, 2, 2, "32 of 100", redundant: 1)
  })
}

test "the minimum is rounded and limited as a mark's size is" with scenarios {
  (size, pixels) =
    each(("0.00005", 1), ("2.49994", 2), ("2.49995", 3), ("+.4E1", 4), ("14400.00004", 14_400))
  with_tool(() => {
    _ = report_with("--min-size {size}", "page 10 10\n5 5 0.0001 #000000 square\n")
    expect written_sizes() == [pixels]
  })
}

test "any other minimum is a wrong option, and nothing is written" with scenarios {
  with_tool(() => {
    for size in [
      "0", "14400.0001", "0.00004", "14400.00005", "-1", "", "1pt", "1,5", "nan", "1e99",
    ] {
      expect run_command("plot {to_files} --min-size{if size == "" { "=" } else { " " }}{size}")
        == refusal(2, "--min-size must be a number from 0.0001 to 14400 (see --help)")
    }

    missing = run_command("plot {to_files} --min-size")
    expect missing.exit_code == 2 and missing.stderr.contains("--min-size")
    expect read_file_bytes("f.pdf") is none and read_file_bytes("f.png") is none
  })
}

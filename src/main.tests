// These tests run the real main on a simulated machine.
import system { FakeDisk }
import server/scenarios { CommandResult, run_command }

// At 72 dpi a point is a pixel. The red square is buried, and the green one snaps to the right.
const plot = """
  page 8 4
  1.5 1.5 1 #ff0000 square
  2 2 4 #0000ff square
  6.2 2 1.5 #00ff00 square
  """

const report = "marks read: 3\nmarks dropped: 1\nmarks kept: 2\nkept though hidden: 0\n"

fn with_tool(scene: fn()) {
  scenarios.run(main, autostart: false, files: [("plot", plot)], scene)
}

test "a figure is read from a file or from standard input" with scenarios {
  with_tool(() => {
    expect run_command("plot --dpi 72") == CommandResult { stdout: report }
    expect run_command("- --dpi 72", input: plot) == CommandResult { stdout: report }
  })
}

test "a mistake exits with 1, and a missing file with 2" with scenarios {
  with_tool(() => {
    expect run_command("- --dpi 72", input: "page 1 1\n1 1 1 red\n") == CommandResult {
      exit_code: 1,
      stderr: "slim: line 2: the color must be opaque, and written as #rrggbb\n",
    }

    expect run_command("x --dpi 72")
      == CommandResult { exit_code: 2, stderr: "slim: \"x\": no such file or folder\n" }
  })
}

test "lines may cross blocks, and be longer than a block"
    with Fs, Disk, FileInfo, FileControl = FakeDisk.new() {
  marks = "1 2 3 #000000\n".repeat(1000)
  io.save("long", "page 1 1\n{marks}#{" ".repeat(70_000)}x\n{marks}1 2 3 #000000")
  expect read_figure("long", block_size: 100).marks.size == 2001
}

// These try the rules in NOTES.md on the files that are written.
import random
import ./figure { Mark }
import ./model
import ./readers { read_pdf, read_png }
import ./samples { Kind, id_of }

test "the files keep every rule" (seed: u32, kind: Kind, count: u8) {
  drawn = samples.cloud(seed, kind, count / 4)
  grid = Grid.new(drawn.page, [30, 72][seed % 2])
  slimmed = slim(drawn, grid.dpi)
  written = read_pdf(slimmed.pdf)
  ids = written.map(mark => id_of(mark.color))

  for id in 0..drawn.marks.size {
    if not ids.has(id) { expect not model.is_isolated(drawn.marks, id) }
  }

  for position, front in ids {
    for back in ids[..position] {
      if back >= front {
        expect not model.overlaps(drawn.marks[back], drawn.marks[front])
      }
    }
  }

  printed = model.print_snapped(grid, written)
  expect printed == model.print_snapped(grid, drawn.marks.map(mark => grid.snap(mark)))
  expect printed == read_png(slimmed.png).pixels

  original = model.print_drawn(grid, drawn.marks)
  changed = List.filled_by(printed.size, i => Int(printed[i] != original[i])).sum()
  expect slimmed.report.contains("marks kept: {written.size}\n")
  expect slimmed.report.ends_with("pixels changed: {changed} of {printed.size}\n")
}

test "a lone mark survives, wherever it is and whatever its size" (mark: Mark) {
  drawn = Figure { page: figure.Page { width: 1_000_000, height: 1_000_000 }, marks: [mark] }
  expect read_pdf(slim(drawn, 1).pdf) == [Grid.new(drawn.page, 1).snap(mark)]
}

test "reordering makes a scattered figure at least a quarter smaller" {
  var rng = random.new(1)
  grid = Grid { dpi: 72, width: 1000, height: 1000 }
  marks = List.filled_by(
    5000,
    _ => samples.mark(:circle, rng.below(10_000_000), rng.below(10_000_000), 30_000),
  )
  as_given = pdf.file(grid, marks.map(mark => grid.snap(mark)))
  expect pdf.file(grid, reorder.arrange(marks, grid)).size < as_given.size * 3 / 4
}

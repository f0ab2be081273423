// These try the rules in NOTES.md on the files that are written.
import random
import ./figure { Mark, Shape }
import ./grid { Dpi }
import ./model
import ./readers { read_pdf, read_png }
import ./samples { Figure, Kind, id_of }

fn slim_figure(drawn: Figure, dpi: Dpi) -> Slimmed {
  grid = Grid.new(drawn.page, dpi)
  slim(grid, care => sieve.sift(samples.pieces_of(drawn.marks, 200), grid, care))
}

test "the files keep every rule" (seed: u32, kind: Kind, count: u8) {
  drawn = samples.cloud(seed, kind, count / 4)
  grid = Grid.new(drawn.page, [30, 72][seed % 2])
  slimmed = slim_figure(drawn, grid.dpi)
  written = read_pdf(slimmed.pdf)
  ids = written.map(mark => id_of(mark.color))

  for id in 0..drawn.marks.size {
    if not ids.has(id) { expect not model.is_isolated(drawn.marks, id) }
  }

  for position, front in ids {
    for back in ids[..position] {
      if back >= front {
        expect not model.overlaps(drawn.marks[back], drawn.marks[front])
      }
    }
  }

  printed = model.print_snapped(grid, written)
  expect printed == model.print_snapped(grid, drawn.marks.map(mark => grid.snap(mark)))
  expect printed == read_png(slimmed.png).pixels

  original = model.print_drawn(grid, drawn.marks)
  changed = List.filled_by(printed.size, i => Int(printed[i] != original[i])).sum()
  expect slimmed.report.contains("marks kept: {written.size}\n")
  expect slimmed.report.ends_with("pixels changed: {changed} of {printed.size}\n")
}

test "a lone mark survives, wherever it is and whatever its size" (mark: Mark) {
  drawn = Figure { page: figure.Page { width: 1_000_000, height: 1_000_000 }, marks: [mark] }
  expect read_pdf(slim_figure(drawn, 1).pdf) == [Grid.new(drawn.page, 1).snap(mark)]
}

test "reordering makes a scattered figure at least a quarter smaller" {
  var rng = random.new(1)
  grid = Grid { dpi: 72, width: 1000, height: 1000 }
  marks = List.filled_by(
    5000,
    _ => samples.mark(:circle, rng.below(10_000_000), rng.below(10_000_000), 30_000),
  )
  as_given = pdf.file(grid, [marks.map(mark => grid.snap(mark))])
  expect pdf.file(grid, reorder.arrange(samples.footed(marks, grid), grid)).size
    < as_given.size * 3 / 4
}

// Gives every mark to the exact stages.
fn slim_unsifted(marks: [Mark], grid: Grid) -> Slimmed {
  slim(grid, _ => Sifted { batches: samples.batches_of(marks, 1000), mark_count: marks.size })
}

// Returns a crowd that's deep enough to bury most of its marks, on a page of 100 pixels each way.
fn crowd(seed: u32) -> List<Mark> {
  var rng = random.new(seed)
  (x, y) = (rng.between(100_000, 900_000), rng.between(100_000, 900_000))
  size = [30_000, 45_000, 90_000, 200_000, 400_000][rng.below(5)]
  (spread, step) = (size * rng.between(1, 4) / 2, [1, 1, 2500, size / 3][rng.below(4)])
  (shape, is_varied) = (Shape.all[rng.below(4)], rng.below(2) == 0)
  samples.numbered(
    List.filled_by(
      400,
      _ => samples.mark(
        if is_varied { Shape.all[rng.below(4)] } else { shape },
        x + rng.between(-spread, spread) / step * step,
        y + rng.between(-spread, spread) / step * step,
        if is_varied { 1 + rng.below(2 * size) } else { size },
      ),
    )
  )
}

const square_page = figure.Page { width: 1_000_000, height: 1_000_000 }

test "sifting changes nothing that's written" (seed: u32) {
  marks = crowd(seed)
  expect slim_figure(Figure { page: square_page, marks }, 72)
    == slim_unsifted(marks, Grid.new(square_page, 72))
}

// Returns marks that creep across the page, either way, and are piled low on it. A few are odd.
fn sweep_of(seed: u32) -> List<Mark> {
  var rng = random.new(seed)
  (x, y) = (rng.between(-20_000, 1_000_000), [-5000, 300_000, 950_000][rng.below(3)])
  (shape, size) = (Shape.all[rng.below(4)], rng.between(36_000, [90_000, 400_000][rng.below(2)]))
  (speed, height) = ([0, 20, 200, -100][rng.below(4)], rng.between(1, 300_000))
  (step, same_color_count) = ([1, 1, 2500][rng.below(3)], [1, 250, 600][rng.below(3)])
  List.filled_by(600, i => {
    up = rng.below(1 + rng.below(height))
    own_size = if rng.below(100) == 0 { 1 + rng.below(size) } else { size / step * step }
    one = samples.mark(shape, (x + speed * i) / step * step, (y + up) / step * step, own_size)
    Mark { ..one, color: figure.Color.from_rgb(u32(i / same_color_count)) }
  })
}

test "sifting a sweep changes nothing that's written" (seed: u32) {
  marks = sweep_of(seed)
  expect slim_figure(Figure { page: square_page, marks }, 72)
    == slim_unsifted(marks, Grid.new(square_page, 72))
}

// The square in front snaps over the speck without touching it, and the one behind touches it.
test "a hidden speck is dropped, though all that it overlaps was sifted out" {
  speck = samples.mark(:circle, 597_000, 500_000, 1000)
  behind = samples.mark(:square, 573_500, 500_000, 47_000)
  marks = [behind, speck, samples.mark(:square, 546_000, 500_000, 100_000)]
  grid = Grid.new(square_page, 72)
  expect finish(sieve.sift(samples.pieces_of(marks, 9), grid, :quick), grid) is none
  expect slim_figure(Figure { page: square_page, marks }, 72).report.contains("marks kept: 1\n")
}

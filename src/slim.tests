// These try the rules in NOTES.md on the files that are written.
import io
import random
import system { FakeDisk }
import ./marks/figure { Color, Length, Mark, Page, Shape }
import ./marks/grid { Dpi, Snapped, units_per_inch }
import ./read/input { Sizes }
import ./testing/model
import ./testing/readers { read_pdf, read_png }
import ./testing/samples { Figure, Kind, id_of }

with Fs, Disk, FileInfo, FileControl = FakeDisk.new()

const square_page = Page { width: 1_000_000, height: 1_000_000 }
const square_grid = Grid.new(square_page, 72)

// These three differ in how the marks reach the exact stages.
fn slim_sifted(marks: [Mark], grid: Grid, drops_redundant: Bool = false) -> Slimmed {
  slim(grid, care => sieve.sift(samples.pieces_of(marks, 200), grid, care), drops_redundant)
}

fn slim_unsifted(marks: [Mark], grid: Grid, drops_redundant: Bool = false) -> Slimmed {
  batches = samples.batches_of(marks, 1000)
  slim(grid, _ => Sifted { batches, mark_count: marks.size }, drops_redundant)
}

fn slim_input(source: input.Input, drops_redundant: Bool = false) -> Slimmed {
  slim(source.grid, care => source.sift(care), drops_redundant)
}

// Reads a figure from a file, in parts of a few dozen lines or more that are dealt to the cores.
fn open_in_parts(drawn: Figure, dpi: Dpi, part: Size, min_size: Length = 1) -> input.Input {
  io.save("plot", samples.text_of(drawn))
  input.open("plot", dpi, Sizes { piece: part, part }, min_size)
}

// Returns the PDF of just these marks, snapped and reordered as any others would be.
fn pdf_of_just(marks: [Mark], grid: Grid) -> List<u8> {
  pdf.file(grid, reorder.arrange(samples.footed(marks, grid), grid).parts)
}

test "the files keep every rule" (seed: u32, kind: Kind, count: u8) {
  drawn = samples.cloud(seed, kind, count / 4)
  grid = Grid.new(drawn.page, [30, 72][seed % 2])
  slimmed = slim_sifted(drawn.marks, grid)
  written = read_pdf(slimmed.pdf)
  ids = written.map(mark => id_of(mark.color))

  for id in 0..drawn.marks.size {
    if not ids.has(id) { expect not model.is_lone(drawn.marks, id) }
  }

  for position, front in ids {
    for back in ids[..position] {
      if back >= front {
        expect not model.overlaps(drawn.marks[back], drawn.marks[front])
      }
    }
  }

  printed = model.print_snapped(grid, written)
  expect printed == model.print_snapped(grid, drawn.marks.map(mark => grid.snap(mark)))
  expect printed == read_png(slimmed.png).pixels

  original = model.print_drawn(grid, drawn.marks)
  changed = List.filled_by(printed.size, i => Int(printed[i] != original[i])).sum()
  expect slimmed.report.contains("marks kept: {written.size}\n")
  expect slimmed.report.ends_with("pixels changed: {changed} of {printed.size}\n")
}

test "a lone mark survives, wherever it is and whatever its size" (mark: Mark) {
  grid = Grid.new(square_page, 1)
  expect read_pdf(slim_sifted([mark], grid).pdf) == [grid.snap(mark)]
}

test "reordering makes a scattered figure at least a quarter smaller" {
  var rng = random.new(1)
  grid = Grid { dpi: 72, width: 1000, height: 1000 }
  marks = List.filled_by(
    5000,
    _ => samples.mark(:circle, rng.below(10_000_000), rng.below(10_000_000), 30_000),
  )
  as_given = pdf.file(grid, [marks.map(mark => grid.snap(mark))])
  expect pdf_of_just(marks, grid).size < as_given.size * 3 / 4
}

// Returns a crowd that's deep enough to bury most of its marks, on a page of 100 pixels each way.
fn crowd(seed: u32) -> List<Mark> {
  var rng = random.new(seed)
  (x, y) = (rng.between(100_000, 900_000), rng.between(100_000, 900_000))
  size = [30_000, 45_000, 90_000, 200_000, 400_000][rng.below(5)]
  (spread, step) = (size * rng.between(1, 4) / 2, [1, 1, 2500, size / 3][rng.below(4)])
  (shape, is_varied) = (Shape.all[rng.below(4)], rng.below(2) == 0)
  samples.numbered(
    List.filled_by(
      400,
      _ => samples.mark(
        if is_varied { Shape.all[rng.below(4)] } else { shape },
        x + rng.between(-spread, spread) / step * step,
        y + rng.between(-spread, spread) / step * step,
        if is_varied { 1 + rng.below(2 * size) } else { size },
      ),
    )
  )
}

test "sifting changes nothing that's written" (seed: u32) {
  marks = crowd(seed)
  expect slim_sifted(marks, square_grid) == slim_unsifted(marks, square_grid)
}

// Returns marks that creep across the page, either way, and are piled low on it. A few are odd.
fn sweep_of(seed: u32) -> List<Mark> {
  var rng = random.new(seed)
  (x, y) = (rng.between(-20_000, 1_000_000), [-5000, 300_000, 950_000][rng.below(3)])
  (shape, size) = (Shape.all[rng.below(4)], rng.between(36_000, [90_000, 400_000][rng.below(2)]))
  (speed, height) = ([0, 20, 200, -100][rng.below(4)], rng.between(1, 300_000))
  (step, same_color_count) = ([1, 1, 2500][rng.below(3)], [1, 250, 600][rng.below(3)])
  List.filled_by(600, i => {
    up = rng.below(1 + rng.below(height))
    own_size = if rng.below(100) == 0 { 1 + rng.below(size) } else { size / step * step }
    one = samples.mark(shape, (x + speed * i) / step * step, (y + up) / step * step, own_size)
    Mark { ..one, color: Color.from_rgb(u32(i / same_color_count)) }
  })
}

test "sifting a sweep changes nothing that's written" (seed: u32) {
  marks = sweep_of(seed)
  expect slim_sifted(marks, square_grid) == slim_unsifted(marks, square_grid)
}

fn quick_draft(marks: [Mark], drops_redundant: Bool = false) -> Draft {
  sifted = sieve.sift(samples.pieces_of(marks, 200), square_grid, :quick)
  Draft.of(sifted, square_grid, drops_redundant)
}

// The square in front snaps over the speck without touching it, and the one behind touches it.
test "a hidden speck is dropped, though all that it overlaps was sifted out" {
  speck = samples.mark(:circle, 597_000, 500_000, 1000)
  behind = samples.mark(:square, 573_500, 500_000, 47_000)
  marks = [behind, speck, samples.mark(:square, 546_000, 500_000, 100_000)]
  expect not quick_draft(marks).is_final
  expect slim_sifted(marks, square_grid).report.contains("marks kept: 1\n")
}

// All the squares snap over the speck, but only the one at the back touches it.
test "a hidden speck is dropped, though all that it overlaps was swept out" {
  speck = samples.mark(:circle, 548_000, 500_000, 1000)
  marks = [speck, samples.mark(:square, 499_000, 500_000, 100_000)] + List.filled_by(
    120,
    i => samples.mark(:square, 496_000 + i, 480_000 + i % 5 * 10_000, 100_000),
  )
  drawn = Figure { page: square_page, marks: samples.numbered(marks) }
  expect not quick_draft(drawn.marks).is_final
  for slimmed in [
    slim_sifted(drawn.marks, square_grid),
    slim_input(open_in_parts(drawn, 72, 1000)),
  ] {
    expect slimmed.report.contains("kept though hidden: 0\n")
    expect slimmed == slim_unsifted(drawn.marks, square_grid)
  }
}

// Returns piles of marks of 4 to 100 pixels, far along a page that has many tiles and bands. Some
// piles are sweeps, and each has specks behind it that are just inside or outside its marks' edges.
fn piles(seed: u32, dpi: Dpi) -> Figure {
  var rng = random.new(seed), marks = List<Mark>()
  pixel = units_per_inch / dpi
  page = Page { width: Length(3000 * pixel + 1), height: Length(200 * pixel + 1) }
  (x, y) = (pixel * [0, 512, 2560, 3000][rng.below(4)], pixel * [0, 96, 128, 200][rng.below(4)])
  for _ in 0..2 {
    (shape, size) =
      (Shape.all[rng.below(4)], pixel * [4, 9, 25, 100][rng.below(4)] + rng.below(pixel))
    (is_sweep, same_color_count) = (rng.below(2) == 0, [1, 200][rng.below(2)])
    (spread, speed) = ([pixel, size / 2, size][rng.below(3)], rng.between(-pixel, pixel) / 30)
    pile = List.filled_by(200, i => {
      (right, up) = (rng.between(-spread, spread), rng.between(-spread, spread))
      one = if is_sweep {
        samples.mark(shape, x + speed * i, y + up, size)
      } else {
        samples.mark(Shape.all[rng.below(4)], x + right, y + up, 1 + rng.below(2 * size))
      }

      Mark { ..one, color: Color.from_rgb(u32(marks.size + i / same_color_count)) }
    })

    for _ in 0..10 {
      near = pile[rng.below(pile.size)]
      edge = (near.size / 2 + rng.between(-pixel, pixel) / 2) * [-1, 1][rng.below(2)]
      marks.push(samples.mark(:circle, near.x + edge, near.y, 1 + rng.below(pixel / 4)))
    }

    marks.extend(pile)
  }

  Figure { page, marks }
}

type PrintDpi = Int where 600 <= it <= 2400

test "sifting a file in parts, at a printer's resolution, changes nothing that's written" (
  seed: u32,
  dpi: PrintDpi,
) {
  set_time_limit(120s)
  drawn = piles(seed, dpi)
  expect slim_input(open_in_parts(drawn, dpi, [1500, 5000][seed % 2]))
    == slim_unsifted(drawn.marks, Grid.new(drawn.page, dpi))
}

fn is_twin(a: Mark, b: Mark) -> Bool { Mark { ..a, color: b.color } == b }

test "each mark that's sifted out of a file overlaps another, and is a twin or was noted" (
  seed: u32,
  dpi: PrintDpi,
) {
  set_time_limit(120s)
  drawn = piles(seed, dpi)
  (marks, grid) = (drawn.marks, Grid.new(drawn.page, dpi))
  sifted = open_in_parts(drawn, dpi, [1500, 5000][seed % 2]).sift(:quick)
  expect sifted.mark_count == marks.size

  var kept = samples.marks_in(sifted.batches)
  for id, mark in reverse marks {
    if kept.last() == mark {
      _ = kept.pop()
    } else if not marks[id + 1..].any(other => is_twin(mark, other)) {
      expect not model.is_lone(marks, id)
      expect sifted.dropped_from is some(area) and model.is_within(mark, area, grid)
    }
  }

  // So those that were kept are in their order.
  expect kept.is_empty()
}

// Most of the marks become white, and the rest black.
fn in_two_colors(marks: [Mark], seed: u32) -> List<Mark> {
  var rng = random.new(seed), recolored = List<Mark>()
  for mark in marks {
    is_black = rng.below([2, 8, 100][seed % 3]) == 0
    recolored.push(Mark { ..mark, color: if is_black { Color.from_rgb(0) } else { model.white } })
  }

  recolored
}

fn two_color_cloud(seed: u32, kind: Kind, count: Size) -> Figure {
  drawn = samples.cloud(seed, kind, count)
  Figure { ..drawn, marks: in_two_colors(drawn.marks, seed) }
}

test "with --drop-redundant, just the hidden and the redundant marks are dropped" (
  seed: u32,
  kind: Kind,
  count: u8,
) {
  drawn = two_color_cloud(seed, kind, count / 3)
  grid = Grid.new(drawn.page, [30, 72][seed % 2])
  expected = model.survivors(grid, drawn.marks)
  kept = expected.thinned.map(id => drawn.marks[id])

  (thinned, whole) =
    (slim_sifted(drawn.marks, grid, drops_redundant: true), slim_sifted(drawn.marks, grid))
  expect thinned.pdf == pdf_of_just(kept, grid)
  expect thinned.png == whole.png
  expect thinned.report.lines() == [
    "marks read: {drawn.marks.size}",
    "marks dropped: {drawn.marks.size - kept.size}",
    "marks kept: {kept.size}",
    whole.report.lines()[3],
    "dropped though visible: {expected.culled.size - kept.size}",
    whole.report.lines()[4],
  ]
}

test "with --drop-redundant, the PDF paints the same, and each of its marks is lone or needed" (
  seed: u32,
  kind: Kind,
  count: u8,
) {
  drawn = two_color_cloud(seed, kind, count / 6)
  grid = Grid.new(drawn.page, [30, 72][seed % 2])
  written = read_pdf(slim_sifted(drawn.marks, grid, drops_redundant: true).pdf)
  inks = model.inks(grid, written)
  expect inks == model.inks(grid, read_pdf(slim_sifted(drawn.marks, grid).pdf))

  var lone = List<Snapped>()
  for id, mark in drawn.marks {
    if model.is_lone(drawn.marks, id) { lone.push(grid.snap(mark)) }
  }

  for mark in lone {
    expect written.count(one => one == mark) >= lone.count(one => one == mark)
  }

  for at, mark in written {
    expect lone.has(mark) or model.inks(grid, written[..at] + written[at + 1..]) != inks
  }
}

test "with --drop-redundant, sifting a file in parts changes nothing that's written" (
  seed: u32,
  dpi: PrintDpi,
) {
  set_time_limit(120s)
  piled = piles(seed, dpi)
  drawn = Figure { ..piled, marks: in_two_colors(piled.marks, seed) }
  source = open_in_parts(drawn, dpi, [1500, 5000][seed % 2])
  expect slim_input(source, drops_redundant: true)
    == slim_unsifted(drawn.marks, source.grid, drops_redundant: true)
}

// The speck snaps onto the large square without touching it, and only touches the hidden one.
test "a redundant speck is dropped, though all that it overlaps was sifted out" {
  speck = samples.mark(:circle, 597_000, 500_000, 1000)
  behind = samples.mark(:square, 573_500, 500_000, 47_000)
  marks = [behind, samples.mark(:square, 546_000, 500_000, 100_000), speck]
  expect not quick_draft(marks, drops_redundant: true).is_final
  expect slim_sifted(marks, square_grid, drops_redundant: true).report.contains("marks kept: 1\n")
  expect slim_sifted(marks[1..], square_grid, drops_redundant: true).report
    .contains("marks kept: 2\n")
}

// Returns a minimum that's just at, just over or well away from some mark's size.
fn minimum_for(marks: [Mark], seed: u32) -> Length {
  var rng = random.new(seed)
  size = rng.choice(marks)?.size else 1
  Length([size, size + 1, 1 + rng.below(size), 1 + rng.below(3 * size)][rng.below(4)])
}

test "with --min-size, the pixels are the raised figure's, and overlap is the author's" (
  seed: u32,
  kind: Kind,
  count: u8,
) {
  drawn = samples.cloud(seed, kind, count / 4)
  (plain, min_size) = (Grid.new(drawn.page, [30, 72][seed % 2]), minimum_for(drawn.marks, seed))
  raised = model.raised(drawn.marks, min_size)
  snapped = raised.map(mark => plain.snap(mark))
  slimmed = slim_sifted(drawn.marks, Grid { ..plain, min_size })
  written = read_pdf(slimmed.pdf)
  ids = written.map(mark => id_of(mark.color))
  expect written == ids.map(id => snapped[id])

  expected = model.survivors(plain, drawn.marks, min_size)
  expect ids.sorted() == expected.culled
  for position, front in ids {
    for back in ids[..position] {
      if back >= front {
        expect not model.overlaps(drawn.marks[back], drawn.marks[front])
      }
    }
  }

  printed = model.print_snapped(plain, snapped)
  expect model.print_snapped(plain, written) == printed
  expect read_png(slimmed.png).pixels == printed and slimmed.png == slim_sifted(raised, plain).png

  original = model.print_drawn(plain, drawn.marks)
  changed = List.filled_by(printed.size, i => Int(printed[i] != original[i])).sum()
  expect slimmed.report.lines()[2..] == [
    "marks kept: {ids.size}",
    "kept though hidden: {ids.size - expected.showing.size}",
    "pixels changed: {changed} of {printed.size}",
  ]
}

test "with --min-size, the enlarged marks' pixels say which are redundant" (
  seed: u32,
  kind: Kind,
  count: u8,
) {
  drawn = two_color_cloud(seed, kind, count / 3)
  (plain, min_size) = (Grid.new(drawn.page, [30, 72][seed % 2]), minimum_for(drawn.marks, seed))
  expected = model.survivors(plain, drawn.marks, min_size)
  kept = expected.thinned.map(id => drawn.marks[id])

  grid = Grid { ..plain, min_size }
  (thinned, whole) =
    (slim_sifted(drawn.marks, grid, drops_redundant: true), slim_sifted(drawn.marks, grid))
  expect thinned.pdf == pdf_of_just(kept, grid)
  expect thinned.png == whole.png and thinned.report.lines().last() == whole.report.lines().last()
  expect thinned.report.contains("dropped though visible: {expected.culled.size - kept.size}\n")
}

test "with --min-size, sifting a file in parts changes nothing that's written" (
  seed: u32,
  dpi: PrintDpi,
  drops_redundant: Bool,
) {
  set_time_limit(120s)
  drawn = piles(seed, dpi)

  // A sieve only drops marks that are well over the minimum, so it's often made small.
  min_size = Length(1 + minimum_for(drawn.marks, seed) / [1, 3, 8][seed % 3])
  slimmed = slim_input(open_in_parts(drawn, dpi, 1500, min_size), drops_redundant)
  expect slimmed == slim_unsifted(drawn.marks, Grid.new(drawn.page, dpi, min_size), drops_redundant)
  expect slimmed.png
    == slim_unsifted(model.raised(drawn.marks, min_size), Grid.new(drawn.page, dpi)).png
}

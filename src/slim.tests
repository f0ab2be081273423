// These try the rules in NOTES.md on the files that are written.
import io
import random
import system { FakeDisk }
import ./marks/figure { Color, Mark, Page, Shape }
import ./marks/grid { Dpi, Snapped, units_per_inch }
import ./read/input { Sizes }
import ./testing/model
import ./testing/readers { read_pdf, read_png }
import ./testing/samples { Figure, Kind, id_of }

with Fs, Disk, FileInfo, FileControl = FakeDisk.new()

fn slim_figure(drawn: Figure, dpi: Dpi) -> Slimmed {
  grid = Grid.new(drawn.page, dpi)
  slim(grid, care => sieve.sift(samples.pieces_of(drawn.marks, 200), grid, care), false)
}

test "the files keep every rule" (seed: u32, kind: Kind, count: u8) {
  drawn = samples.cloud(seed, kind, count / 4)
  grid = Grid.new(drawn.page, [30, 72][seed % 2])
  slimmed = slim_figure(drawn, grid.dpi)
  written = read_pdf(slimmed.pdf)
  ids = written.map(mark => id_of(mark.color))

  for id in 0..drawn.marks.size {
    if not ids.has(id) { expect not model.is_lone(drawn.marks, id) }
  }

  for position, front in ids {
    for back in ids[..position] {
      if back >= front {
        expect not model.overlaps(drawn.marks[back], drawn.marks[front])
      }
    }
  }

  printed = model.print_snapped(grid, written)
  expect printed == model.print_snapped(grid, drawn.marks.map(mark => grid.snap(mark)))
  expect printed == read_png(slimmed.png).pixels

  original = model.print_drawn(grid, drawn.marks)
  changed = List.filled_by(printed.size, i => Int(printed[i] != original[i])).sum()
  expect slimmed.report.contains("marks kept: {written.size}\n")
  expect slimmed.report.ends_with("pixels changed: {changed} of {printed.size}\n")
}

test "a lone mark survives, wherever it is and whatever its size" (mark: Mark) {
  drawn = Figure { page: figure.Page { width: 1_000_000, height: 1_000_000 }, marks: [mark] }
  expect read_pdf(slim_figure(drawn, 1).pdf) == [Grid.new(drawn.page, 1).snap(mark)]
}

test "reordering makes a scattered figure at least a quarter smaller" {
  var rng = random.new(1)
  grid = Grid { dpi: 72, width: 1000, height: 1000 }
  marks = List.filled_by(
    5000,
    _ => samples.mark(:circle, rng.below(10_000_000), rng.below(10_000_000), 30_000),
  )
  as_given = pdf.file(grid, [marks.map(mark => grid.snap(mark))])
  expect pdf.file(grid, reorder.arrange(samples.footed(marks, grid), grid).parts).size
    < as_given.size * 3 / 4
}

// Gives every mark to the exact stages.
fn slim_unsifted(marks: [Mark], grid: Grid) -> Slimmed {
  slim(
    grid,
    _ => Sifted { batches: samples.batches_of(marks, 1000), mark_count: marks.size },
    false,
  )
}

// Returns a crowd that's deep enough to bury most of its marks, on a page of 100 pixels each way.
fn crowd(seed: u32) -> List<Mark> {
  var rng = random.new(seed)
  (x, y) = (rng.between(100_000, 900_000), rng.between(100_000, 900_000))
  size = [30_000, 45_000, 90_000, 200_000, 400_000][rng.below(5)]
  (spread, step) = (size * rng.between(1, 4) / 2, [1, 1, 2500, size / 3][rng.below(4)])
  (shape, is_varied) = (Shape.all[rng.below(4)], rng.below(2) == 0)
  samples.numbered(
    List.filled_by(
      400,
      _ => samples.mark(
        if is_varied { Shape.all[rng.below(4)] } else { shape },
        x + rng.between(-spread, spread) / step * step,
        y + rng.between(-spread, spread) / step * step,
        if is_varied { 1 + rng.below(2 * size) } else { size },
      ),
    )
  )
}

const square_page = figure.Page { width: 1_000_000, height: 1_000_000 }

test "sifting changes nothing that's written" (seed: u32) {
  marks = crowd(seed)
  expect slim_figure(Figure { page: square_page, marks }, 72)
    == slim_unsifted(marks, Grid.new(square_page, 72))
}

// Returns marks that creep across the page, either way, and are piled low on it. A few are odd.
fn sweep_of(seed: u32) -> List<Mark> {
  var rng = random.new(seed)
  (x, y) = (rng.between(-20_000, 1_000_000), [-5000, 300_000, 950_000][rng.below(3)])
  (shape, size) = (Shape.all[rng.below(4)], rng.between(36_000, [90_000, 400_000][rng.below(2)]))
  (speed, height) = ([0, 20, 200, -100][rng.below(4)], rng.between(1, 300_000))
  (step, same_color_count) = ([1, 1, 2500][rng.below(3)], [1, 250, 600][rng.below(3)])
  List.filled_by(600, i => {
    up = rng.below(1 + rng.below(height))
    own_size = if rng.below(100) == 0 { 1 + rng.below(size) } else { size / step * step }
    one = samples.mark(shape, (x + speed * i) / step * step, (y + up) / step * step, own_size)
    Mark { ..one, color: figure.Color.from_rgb(u32(i / same_color_count)) }
  })
}

test "sifting a sweep changes nothing that's written" (seed: u32) {
  marks = sweep_of(seed)
  expect slim_figure(Figure { page: square_page, marks }, 72)
    == slim_unsifted(marks, Grid.new(square_page, 72))
}

// The square in front snaps over the speck without touching it, and the one behind touches it.
test "a hidden speck is dropped, though all that it overlaps was sifted out" {
  speck = samples.mark(:circle, 597_000, 500_000, 1000)
  behind = samples.mark(:square, 573_500, 500_000, 47_000)
  marks = [behind, speck, samples.mark(:square, 546_000, 500_000, 100_000)]
  grid = Grid.new(square_page, 72)
  expect not Draft.of(sieve.sift(samples.pieces_of(marks, 9), grid, :quick), grid, false).is_final
  expect slim_figure(Figure { page: square_page, marks }, 72).report.contains("marks kept: 1\n")
}

// Reads a figure from a file, in parts of a few dozen lines or more that are dealt to the cores.
fn open_in_parts(drawn: Figure, dpi: Dpi, part: Size) -> input.Input {
  io.save("plot", samples.text_of(drawn))
  input.open("plot", dpi, Sizes { piece: part, part })
}

fn slim_in_parts(drawn: Figure, dpi: Dpi, part: Size) -> Slimmed {
  source = open_in_parts(drawn, dpi, part)
  slim(source.grid, care => source.sift(care), false)
}

// All the squares snap over the speck, but only the one at the back touches it.
test "a hidden speck is dropped, though all that it overlaps was swept out" {
  speck = samples.mark(:circle, 548_000, 500_000, 1000)
  marks = [speck, samples.mark(:square, 499_000, 500_000, 100_000)] + List.filled_by(
    120,
    i => samples.mark(:square, 496_000 + i, 480_000 + i % 5 * 10_000, 100_000),
  )
  drawn = Figure { page: square_page, marks: samples.numbered(marks) }
  grid = Grid.new(square_page, 72)
  expect not Draft.of(
    sieve.sift(samples.pieces_of(drawn.marks, 200), grid, :quick),
    grid,
    false,
  ).is_final
  for slimmed in [slim_figure(drawn, 72), slim_in_parts(drawn, 72, 1000)] {
    expect slimmed.report.contains("kept though hidden: 0\n")
    expect slimmed == slim_unsifted(drawn.marks, grid)
  }
}

// Returns piles of marks of 4 to 100 pixels, far along a page that has many tiles and bands. Some
// piles are sweeps, and each has specks behind it that are just inside or outside its marks' edges.
fn piles(seed: u32, dpi: Dpi) -> Figure {
  var rng = random.new(seed), marks = List<Mark>()
  pixel = units_per_inch / dpi
  page = Page { width: figure.Length(3000 * pixel + 1), height: figure.Length(200 * pixel + 1) }
  (x, y) = (pixel * [0, 512, 2560, 3000][rng.below(4)], pixel * [0, 96, 128, 200][rng.below(4)])
  for _ in 0..2 {
    (shape, size) =
      (Shape.all[rng.below(4)], pixel * [4, 9, 25, 100][rng.below(4)] + rng.below(pixel))
    (is_sweep, same_color_count) = (rng.below(2) == 0, [1, 200][rng.below(2)])
    (spread, speed) = ([pixel, size / 2, size][rng.below(3)], rng.between(-pixel, pixel) / 30)
    pile = List.filled_by(200, i => {
      (right, up) = (rng.between(-spread, spread), rng.between(-spread, spread))
      one = if is_sweep {
        samples.mark(shape, x + speed * i, y + up, size)
      } else {
        samples.mark(Shape.all[rng.below(4)], x + right, y + up, 1 + rng.below(2 * size))
      }

      Mark { ..one, color: Color.from_rgb(u32(marks.size + i / same_color_count)) }
    })

    for _ in 0..10 {
      near = pile[rng.below(pile.size)]
      edge = (near.size / 2 + rng.between(-pixel, pixel) / 2) * [-1, 1][rng.below(2)]
      marks.push(samples.mark(:circle, near.x + edge, near.y, 1 + rng.below(pixel / 4)))
    }

    marks.extend(pile)
  }

  Figure { page, marks }
}

type PrintDpi = Int where 600 <= it <= 2400

test "sifting a file in parts, at a printer's resolution, changes nothing that's written" (
  seed: u32,
  dpi: PrintDpi,
) {
  set_time_limit(120s)
  drawn = piles(seed, dpi)
  expect slim_in_parts(drawn, dpi, [1500, 5000][seed % 2])
    == slim_unsifted(drawn.marks, Grid.new(drawn.page, dpi))
}

fn is_twin(a: Mark, b: Mark) -> Bool { Mark { ..a, color: b.color } == b }

test "each mark that's sifted out of a file overlaps another, and is a twin or was noted" (
  seed: u32,
  dpi: PrintDpi,
) {
  set_time_limit(120s)
  drawn = piles(seed, dpi)
  (marks, grid) = (drawn.marks, Grid.new(drawn.page, dpi))
  sifted = open_in_parts(drawn, dpi, [1500, 5000][seed % 2]).sift(:quick)
  expect sifted.mark_count == marks.size

  var kept = samples.marks_in(sifted.batches)
  for id, mark in reverse marks {
    if kept.last() == mark {
      _ = kept.pop()
    } else if not marks[id + 1..].any(other => is_twin(mark, other)) {
      expect not model.is_lone(marks, id)
      expect sifted.dropped_from is some(area) and model.is_within(mark, area, grid)
    }
  }

  // So those that were kept are in their order.
  expect kept.is_empty()
}

fn thin_figure(drawn: Figure, dpi: Dpi) -> Slimmed {
  grid = Grid.new(drawn.page, dpi)
  slim(grid, care => sieve.sift(samples.pieces_of(drawn.marks, 200), grid, care), true)
}

// Most of the marks become white, and the rest black.
fn in_two_colors(marks: [Mark], seed: u32) -> List<Mark> {
  var rng = random.new(seed), recolored = List<Mark>()
  for mark in marks {
    is_black = rng.below([2, 8, 100][seed % 3]) == 0
    recolored.push(Mark { ..mark, color: if is_black { Color.from_rgb(0) } else { model.white } })
  }

  recolored
}

fn two_color_cloud(seed: u32, kind: Kind, count: Size) -> Figure {
  drawn = samples.cloud(seed, kind, count)
  Figure { ..drawn, marks: in_two_colors(drawn.marks, seed) }
}

test "with the option, just the hidden and the redundant marks are dropped" (
  seed: u32,
  kind: Kind,
  count: u8,
) {
  drawn = two_color_cloud(seed, kind, count / 3)
  grid = Grid.new(drawn.page, [30, 72][seed % 2])
  snapped = drawn.marks.map(mark => grid.snap(mark))
  showing = Set.of(model.paint(grid, snapped.map(mark => mark.outline())).filter_map(id => id))
  is_lone = List.filled_by(snapped.size, id => model.is_lone(drawn.marks, id))
  survivors = List.filled_by(snapped.size, id => id).filter(id => showing.has(id) or is_lone[id])
  kept = model.not_redundant(
    grid,
    survivors.map(id => snapped[id]),
    survivors.map(id => is_lone[id]),
  ).map(position => drawn.marks[survivors[position]])

  // Kept marks are snapped and reordered as any others would be.
  (thinned, whole) = (thin_figure(drawn, grid.dpi), slim_figure(drawn, grid.dpi))
  expect thinned.pdf == pdf.file(grid, reorder.arrange(samples.footed(kept, grid), grid).parts)
  expect thinned.png == whole.png
  expect thinned.report.lines() == [
    "marks read: {snapped.size}",
    "marks dropped: {snapped.size - kept.size}",
    "marks kept: {kept.size}",
    whole.report.lines()[3],
    "dropped though visible: {survivors.size - kept.size}",
    whole.report.lines()[4],
  ]
}

test "with the option, the PDF paints the same, and each of its marks is lone or needed" (
  seed: u32,
  kind: Kind,
  count: u8,
) {
  drawn = two_color_cloud(seed, kind, count / 6)
  grid = Grid.new(drawn.page, [30, 72][seed % 2])
  written = read_pdf(thin_figure(drawn, grid.dpi).pdf)
  inks = model.inks(grid, written)
  expect inks == model.inks(grid, read_pdf(slim_figure(drawn, grid.dpi).pdf))

  var lone = List<Snapped>()
  for id, mark in drawn.marks {
    if model.is_lone(drawn.marks, id) { lone.push(grid.snap(mark)) }
  }

  for mark in lone {
    expect written.count(one => one == mark) >= lone.count(one => one == mark)
  }

  for at, mark in written {
    expect lone.has(mark) or model.inks(grid, written[..at] + written[at + 1..]) != inks
  }
}

fn thin_unsifted(marks: [Mark], grid: Grid) -> Slimmed {
  slim(grid, _ => Sifted { batches: samples.batches_of(marks, 1000), mark_count: marks.size }, true)
}

test "with the option, sifting a file in parts changes nothing that's written" (
  seed: u32,
  dpi: PrintDpi,
) {
  set_time_limit(120s)
  piled = piles(seed, dpi)
  drawn = Figure { ..piled, marks: in_two_colors(piled.marks, seed) }
  source = open_in_parts(drawn, dpi, [1500, 5000][seed % 2])
  expect slim(source.grid, care => source.sift(care), true)
    == thin_unsifted(drawn.marks, source.grid)
}

// The speck snaps onto the large square without touching it, and only touches the hidden one.
test "a redundant speck is dropped, though all that it overlaps was sifted out" {
  speck = samples.mark(:circle, 597_000, 500_000, 1000)
  behind = samples.mark(:square, 573_500, 500_000, 47_000)
  marks = [behind, samples.mark(:square, 546_000, 500_000, 100_000), speck]
  grid = Grid.new(square_page, 72)
  expect not Draft.of(sieve.sift(samples.pieces_of(marks, 9), grid, :quick), grid, true).is_final
  expect thin_figure(Figure { page: square_page, marks }, 72).report.contains("marks kept: 1\n")
  expect thin_figure(Figure { page: square_page, marks: marks[1..] }, 72).report
    .contains("marks kept: 2\n")
}

// Returns a minimum that's just at, just over or well away from some mark's size.
fn minimum_for(marks: [Mark], seed: u32) -> figure.Length {
  var rng = random.new(seed)
  size = rng.choice(marks)?.size else 1
  figure.Length([size, size + 1, 1 + rng.below(size), 1 + rng.below(3 * size)][rng.below(4)])
}

fn slim_on(grid: Grid, marks: [Mark], drops_redundant: Bool = false) -> Slimmed {
  slim(grid, care => sieve.sift(samples.pieces_of(marks, 200), grid, care), drops_redundant)
}

test "with a minimum, the pixels are the raised figure's, and overlap is the author's" (
  seed: u32,
  kind: Kind,
  count: u8,
) {
  drawn = samples.cloud(seed, kind, count / 4)
  (plain, min_size) = (Grid.new(drawn.page, [30, 72][seed % 2]), minimum_for(drawn.marks, seed))
  raised = model.raised(drawn.marks, min_size)
  snapped = raised.map(mark => plain.snap(mark))
  slimmed = slim_on(Grid { ..plain, min_size }, drawn.marks)
  written = read_pdf(slimmed.pdf)
  ids = written.map(mark => id_of(mark.color))
  expect written == ids.map(id => snapped[id])

  showing = Set.of(model.paint(plain, snapped.map(mark => mark.outline())).filter_map(id => id))
  expect ids.sorted() == List
    .filled_by(snapped.size, id => id)
    .filter(id => showing.has(id) or model.is_lone(drawn.marks, id))
  for position, front in ids {
    for back in ids[..position] {
      if back >= front {
        expect not model.overlaps(drawn.marks[back], drawn.marks[front])
      }
    }
  }

  printed = model.print_snapped(plain, snapped)
  expect model.print_snapped(plain, written) == printed
  expect read_png(slimmed.png).pixels == printed and slimmed.png == slim_on(plain, raised).png

  original = model.print_drawn(plain, drawn.marks)
  changed = List.filled_by(printed.size, i => Int(printed[i] != original[i])).sum()
  expect slimmed.report.lines()[2..] == [
    "marks kept: {ids.size}",
    "kept though hidden: {ids.size - showing.size}",
    "pixels changed: {changed} of {printed.size}",
  ]
}

test "with a minimum, the enlarged marks' pixels say which are redundant" (
  seed: u32,
  kind: Kind,
  count: u8,
) {
  drawn = two_color_cloud(seed, kind, count / 3)
  (plain, min_size) = (Grid.new(drawn.page, [30, 72][seed % 2]), minimum_for(drawn.marks, seed))
  snapped = model.raised(drawn.marks, min_size).map(mark => plain.snap(mark))
  showing = Set.of(model.paint(plain, snapped.map(mark => mark.outline())).filter_map(id => id))
  is_lone = List.filled_by(snapped.size, id => model.is_lone(drawn.marks, id))
  survivors = List.filled_by(snapped.size, id => id).filter(id => showing.has(id) or is_lone[id])
  kept = model.not_redundant(
    plain,
    survivors.map(id => snapped[id]),
    survivors.map(id => is_lone[id]),
  ).map(position => drawn.marks[survivors[position]])

  grid = Grid { ..plain, min_size }
  (thinned, whole) = (slim_on(grid, drawn.marks, true), slim_on(grid, drawn.marks))
  expect thinned.pdf == pdf.file(grid, reorder.arrange(samples.footed(kept, grid), grid).parts)
  expect thinned.png == whole.png and thinned.report.lines().last() == whole.report.lines().last()
  expect thinned.report.contains("dropped though visible: {survivors.size - kept.size}\n")
}

test "with a minimum, sifting a file in parts changes nothing that's written" (
  seed: u32,
  dpi: PrintDpi,
  drops_redundant: Bool,
) {
  set_time_limit(120s)
  drawn = piles(seed, dpi)

  // A sieve only drops marks that are well over the minimum, so it's often made small.
  min_size = figure.Length(1 + minimum_for(drawn.marks, seed) / [1, 3, 8][seed % 3])
  io.save("plot", samples.text_of(drawn))
  source = input.open("plot", dpi, Sizes { piece: 1500, part: 1500 }, min_size)
  slimmed = slim(source.grid, care => source.sift(care), drops_redundant)
  grid = Grid.new(drawn.page, dpi, min_size)
  expect slimmed
    == if drops_redundant {
      thin_unsifted(drawn.marks, grid)
    } else {
      slim_unsifted(drawn.marks, grid)
    }

  expect slimmed.png
    == slim_unsifted(model.raised(drawn.marks, min_size), Grid.new(drawn.page, dpi)).png
}

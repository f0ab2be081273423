import ./figure { Page }
import ./grid { Dpi }
import ./samples { mark }

type OnPage = Int where 0 <= it <= figure.max_length + units_per_inch

test "rounding with floats agrees with the grid" (dpi: Dpi, near: OnPage, like: Mark) {
  grid = Grid.new(Page { width: 1, height: 1 }, dpi)
  for x in [near, near / 360_000 * 360_000, max(near / 360_000 * 360_000 - 1, 0)] {
    moved = Mark { ..like, x: Coordinate(x) }
    snapped = grid.snap(moved)
    expect Rounding.new(dpi * subpixels, 0).of(moved.x) == grid.outline(moved).x
    expect Rounding.new(dpi, Int(snapped.size) * 360_000).of(moved.x) == snapped.left + snapped.size
  }
}

fn kept_from(marks: [Mark], grid: Grid) -> List<Role> {
  var sweep = Sweep.new(grid, marks[0]), sifted = Sifted {}
  var pieces = samples.pieces_of(marks, marks.size)
  sweep.sift(edit pieces[0], edit sifted)
  sifted.batches.flat_map(batch => batch.roles)
}

test "of marks that creep along, only one in each column is needed as snapped" {
  marks = List.filled_by(1000, i => mark(:square, 200_000 + 30 * i, 200_000, 100_000))
  kept = kept_from(marks, Grid { dpi: 72, width: 50, height: 50 })
  expect kept.count(role => role is not :as_drawn) == 4
}

test "marks that are unlike the rest, off the page or far away are all kept" {
  dot = mark(:circle, 50_000, 50_000, 40_000)
  other = each(
    Mark { ..dot, size: 39_999 },
    Mark { ..dot, shape: :diamond },
    Mark { ..dot, x: -1 },
    Mark { ..dot, y: 100_000 },
    Mark { ..dot, x: 161_000_000 },
  )

  kept = kept_from([dot] + List.filled(5, other), Grid { dpi: 72, width: 20_000, height: 10 })
  expect kept == List.filled(6, Role.both)
}

import ../testing/samples { mark }

// Returns the looks of the marks that are kept.
fn kept_from(marks: [Mark], grid: Grid) -> List<u32> {
  var sweep = Sweep.new(grid, marks[0]), sifted = Sifted {}
  var pieces = samples.pieces_of(marks, marks.size)
  sweep.sift(edit pieces[0], edit sifted)
  sifted.batches.flatten().map(one => one.look)
}

test "of marks that creep along, only one in each column is needed as snapped" {
  marks = List.filled_by(1000, i => mark(:square, 200_000 + 30 * i, 200_000, 100_000))
  kept = kept_from(marks, Grid { dpi: 72, width: 50, height: 50 })
  expect kept.count(look => look & not_snapped == 0) == 4
}

test "marks that are unlike the rest, off the page or far away are all kept" {
  dot = mark(:circle, 50_000, 50_000, 40_000)
  other = each(
    Mark { ..dot, size: 39_999 },
    Mark { ..dot, shape: :diamond },
    Mark { ..dot, x: -1 },
    Mark { ..dot, y: 100_000 },
    Mark { ..dot, x: 161_000_000 },
  )

  kept = kept_from([dot] + List.filled(5, other), Grid { dpi: 72, width: 20_000, height: 10 })
  expect kept.size == 6 and kept.all(look => look & (not_drawn | not_snapped) == 0)
}

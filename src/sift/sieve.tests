import ../marks/batch
import ../testing/samples { mark }

const page = Grid { dpi: 72, width: 100, height: 100 }

fn kept_count(marks: [Mark], care: Care = :quick) -> Size {
  sift(samples.pieces_of(marks, 100), page, care).batches.sum(batch => batch.size)
}

// Returns marks that are spread around the middle of the page, under a square that's this wide.
fn under_square(size: Int, square_size: Int) -> List<Mark> {
  List.filled_by(499, i => mark(:circle, 350_000 + 3000 * (i % 100), 500_000 + i, size))
    + [mark(:square, 500_000, 500_000, square_size)]
}

test "buried marks are dropped, unless they're specks or the sieve is thorough" {
  expect kept_count(under_square(36_000, 500_000)) == 1
  expect kept_count(under_square(35_999, 500_000)) == 500
  expect kept_count(under_square(36_000, 500_000), :thorough) == 500
}

test "buried marks near the page's edge are kept" {
  expect kept_count(under_square(900_000, 2_000_000)) == 500
}

test "two of each set of twins are kept" {
  marks = List.filled_by(1000, i => mark(figure.Shape.all[i % 2], -1000 * (i % 5), 0, 1 + i % 3))
  expect kept_count(marks, each(Care.quick, Care.thorough)) == 2 * 30
}

test "marks that aren't twins are all kept, though there are too many to remember" {
  marks = List.filled_by(9000, i => mark(:circle, i, 0, 1))
  var twins = Twins.new(), pieces = samples.pieces_of(marks, 3000)
  for edit piece in pieces {
    piece.keep_only(twins.sift(piece))
    expect piece.count() == 3000
  }
}

test "marks are kept in order across batches" {
  marks = List.filled_by(batch.max_batch + 1, i => mark(:circle, i, 0, 1))
  batches = sift(samples.pieces_of(marks, 5000), page, :quick).batches
  expect samples.marks_in(batches) == marks
}

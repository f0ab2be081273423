// The words in which the rules about dropping marks are claimed. None of this is built.

import ../reorder/footprint
import ./batch { Batch, Place, stored_at }
import ./grid { Grid, only_overlap_hides }
import ./overlap

// Whether a mark covers a pixel of the snapped figure, be it in front there or not.
pub spec fn covers(batches: [Batch], place: Place, grid: Grid, column: Int, row: Int) -> Bool {
  place.is_in(batches) and grid.snapped(stored_at(batches, place)).covers(column, row)
}

pub spec fn is_under_another(
  batches: [Batch],
  place: Place,
  grid: Grid,
  column: Int,
  row: Int,
) -> Bool {
  any front: Place {
    front.depth() < place.depth() and covers(batches, front, grid, column, row)
  }
}

// Whether a mark is the front one at a pixel of the page.
pub spec fn shows(batches: [Batch], place: Place, grid: Grid, column: Int, row: Int) -> Bool {
  grid.has(column, row)
    and covers(batches, place, grid, column, row)
    and not is_under_another(batches, place, grid, column, row)
}

pub spec fn have_one_color(batches: [Batch], a: Place, b: Place) -> Bool {
  a.is_in(batches)
    and b.is_in(batches)
    and stored_at(batches, a).mark().color == stored_at(batches, b).mark().color
}

// Whether a mark shows in no pixel of the snapped figure.
pub spec fn is_hidden(batches: [Batch], place: Place, grid: Grid) -> Bool {
  every column: Int, row: Int {
    if grid.has(column, row) and covers(batches, place, grid, column, row) {
      is_under_another(batches, place, grid, column, row)
    }
  }
}

pub spec fn overlap_at(batches: [Batch], a: Place, b: Place) -> Bool {
  a.is_in(batches)
    and b.is_in(batches)
    and overlap.share_a_point(stored_at(batches, a).mark(), stored_at(batches, b).mark())
}

pub spec fn clash_at(batches: [Batch], a: Place, b: Place, grid: Grid) -> Bool {
  a.is_in(batches)
    and b.is_in(batches)
    and footprint.clash(stored_at(batches, a).mark(), stored_at(batches, b).mark(), grid)
}

pub spec fn overlaps_another(batches: [Batch], place: Place) -> Bool {
  any other: Place { other != place and overlap_at(batches, place, other) }
}

pub proof fn hidden_mark_overlaps(batches: [Batch], place: Place, grid: Grid) {
  require place.is_in(batches), is_hidden(batches, place, grid)
  require not grid.can_hide_alone(stored_at(batches, place))
  claim overlaps_another(batches, place)

  center_is_only_shared_by_overlap(batches, place, grid)
}

pub proof fn center_is_only_shared_by_overlap(batches: [Batch], place: Place, grid: Grid) {
  require place.is_in(batches)

  spec mark = stored_at(batches, place)

  require not grid.can_hide_alone(mark)

  spec (column, row) = (grid.pixel_at(mark.x), grid.pixel_at(mark.y))
  claim grid.has(column, row) and covers(batches, place, grid, column, row)
  claim every other: Place {
    if covers(batches, other, grid, column, row) { overlap_at(batches, place, other) }
  } by {
    only_overlap_hides(grid, mark, stored_at(batches, other))
  }
}

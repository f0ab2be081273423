// Decides which marks survive. A mark is dropped just when it shows in no pixel of the snapped
// figure, and it overlaps another mark as they were drawn.
//
// The second test isn't implied by the first. Two specks that don't touch can snap to one pixel,
// and a mark that's off the page shows nowhere.

import parallel
import ./band { Layout, each_mark }
import ./figure { Mark }
import ./isolated
import ./overlap

pub data Survivors {
  // Their positions among the figure's marks, from back to front.
  ids: List<u32>,

  // How many of them are hidden, and were kept only because they overlap no other mark.
  hidden_count: Size,
}

type Fate = undecided | kept | dropped

const no_mark = u32(figure.max_marks)

pub fn survivors(marks: [Mark], layout: Layout) -> Survivors {
  bands = layout.sort_into_bands(marks.size, id => layout.grid.snap(marks[id]).outline())
  findings = parallel.filled_by(bands.size, number => examine(marks, layout, number, bands[number]))

  // A mark that's buried in one band may show in the next.
  var fates = List.filled(marks.size, Fate.undecided)
  for found in findings {
    for id in found.buried { fates[id] = :dropped }
  }

  for found in findings {
    for id in found.showing { fates[id] = :kept }
  }

  lone_marks = isolated.find_among(marks, ids_with(fates, :undecided))
  for id in lone_marks { fates[id] = :kept }
  Survivors { ids: ids_with(fates, :kept), hidden_count: lone_marks.size }
}

fn ids_with(fates: [Fate], wanted: Fate) -> List<u32> {
  var ids = List<u32>()
  for id, fate in fates {
    if fate == wanted { ids.push(u32(id)) }
  }

  ids
}

// The buried marks don't show in this band, and are known to overlap another.
data Findings { showing: List<u32> = [], buried: List<u32> = [] }

simd fn examine(marks: [Mark], layout: Layout, number: Int, front_first: [u32]) -> Findings {
  // A pixel's ink is the position in `painted` of the mark that shows there.
  var band = layout.band(number, no_mark), painted = List<Mark>(), found = Findings {}
  each_mark(marks, front_first, (id, mark) => {
    snapped = layout.grid.snap(mark)
    if band.paint_behind(snapped.outline(), u32(painted.size)) {
      painted.push(mark)
      found.showing.push(id)
      return
    }

    // A hidden mark nearly always overlaps the one that hides its middle, which saves a search.
    (column, row) = snapped.middle()
    if band.rows.has(row) and 0 <= column < band.width {
      if overlap.overlaps(mark, painted[band.row(row)[column]]) { found.buried.push(id) }
    }
  })

  found
}

// Finds the marks that only show over their own color.
//
// Whether a mark is needed depends on which of those behind it were kept, so they're taken one at a
// time. Nothing is stored for each pixel. A mark is compared with the shapes that are near it.

part proofs/redundant

import ../marks/figure { Color }
import ../marks/grid { Grid, Snapped }
import ../marks/raster { Area }
import ../marks/shapes { box_of, fills, is_front, on_page, paints, paints_at, touches }
import ../paint/block { Block }
import ./cut { Cut }
import ./fronts { Fronts }
import ./mesh { Mesh }
import ./pile { Pile, color_over, ink, ink_stays }

// A spared mark isn't needed, and is only kept because it's lone.
pub type Verdict = needed | spared | redundant

pub spec fn is_kept_at(
  marks: [Snapped],
  verdicts: [Verdict],
  id: Int,
  column: Int,
  row: Int,
) -> Bool {
  paints_at(marks, id, column, row) and id < verdicts.size and verdicts[id] is not :redundant
}

// Whether the frontmost of the kept marks behind one has its color at a pixel.
pub spec fn is_on_own_color(
  marks: [Snapped],
  verdicts: [Verdict],
  id: Int,
  column: Int,
  row: Int,
) -> Bool {
  0 <= id and any under in id + 1..marks.size {
    is_kept_at(marks, verdicts, under, column, row)
      and marks[under].color == marks[id].color
      and every between in id + 1..under { not is_kept_at(marks, verdicts, between, column, row) }
  }
}

pub spec fn is_needed(marks: [Snapped], verdicts: [Verdict], id: Int, grid: Grid) -> Bool {
  any column: Int, row: Int {
    grid.has(column, row)
      and is_front(marks, id, column, row)
      and not is_on_own_color(marks, verdicts, id, column, row)
  }
}

// The marks are from front to back, and a mark's id is its position among them.
pub fn judge(marks: [Snapped], is_lone: [Bool], grid: Grid) -> List<Verdict> {
  require is_lone.size == marks.size
  claim result.size == marks.size
  claim every id, verdict in result {
    verdict == verdict_for(is_needed(marks, result, id, grid), is_lone[id])
  }

  scene = Scene { marks, grid, fronts: Fronts.new(marks, grid) }
  var kept = Kept.new(marks, grid), verdicts = List.filled(marks.size, Verdict.redundant)
  var unjudged: Size = scene.fronts.views.size
  for id in reverse 0..marks.size {
    // The piles show the marks that have been kept so far, and no verdict changes an earlier one.
    invariant verdicts.size == marks.size and has_kept(kept, marks, verdicts, id, grid)
    invariant scene.has_unjudged(unjudged, id)
    invariant every done in id..marks.size {
      verdicts[done] == verdict_for(is_needed(marks, verdicts, done, grid), is_lone[done])
    }

    spec (before, earlier) = (kept, verdicts)
    verdicts[id] = verdict_for(scene.needs(id, edit unjudged, edit kept), is_lone[id])
    if verdicts[id] is not :redundant { kept.add(marks, u32(id), grid) }
    proof one_is_judged(scene, before, kept, earlier, verdicts, id)
  }

  verdicts
}

pub table verdict_for(is_needed: Bool, is_lone: Bool) -> Verdict {
  true  | _     => :needed
  false | true  => :spared
  false | false => :redundant
}

// The marks that have been kept so far, in a pile for each cell of the page, a row at a time.
data Kept { mesh: Mesh, rows: List<List<Pile>> }

// Every cell has a pile, even if it stays empty. So however large the page is, there are at least
// about this many marks for each.
const marks_per_cell = 4

// A mark is on average in just a few cells, and none is narrower than a block.
fn Kept.new(marks: [Snapped], grid: Grid) -> Kept {
  claim every column: Int, row: Int { result.color_at(marks, column, row) is none }

  for_marks = mesh.side_for(marks.size, id => on_page(marks[id], grid))
  for_page = (grid.pixel_count() / (marks.size / marks_per_cell + 1)).isqrt()
  cells = Mesh.new(max(max(for_marks, for_page), block.width))
  Area { columns, rows } = cells.cells(grid.area())
  Kept { mesh: cells, rows: List.filled(rows.end, List.filled(columns.end, Pile {})) }
}

inline fn Kept.add(edit self, marks: [Snapped], id: u32, grid: Grid) {
  claim every column: Int, row: Int {
    if grid.has(column, row) {
      @color_at(marks, column, row)
        == color_over(marks, id, column, row, (old self).color_at(marks, column, row))
    }
  }

  Area { columns, rows } = @mesh.cells(on_page(marks[id], grid))
  for up in rows.start..rows.end {
    invariant @has_added(old self, marks, id, grid, columns.start, up)

    for across in columns.start..columns.end {
      invariant @has_added(old self, marks, id, grid, across, up)

      @rows[up][across].add(marks, id, @mesh.pixels(across, up))
    }
  }
}

data Scene { marks: [Snapped], grid: Grid, fronts: Fronts }

// Whether a mark is in front at a pixel that the marks kept so far don't give its color. Its views
// are the last of those that are unjudged.
inline fn Scene.needs(self, id: Size, edit unjudged: Size, edit kept: Kept) -> Bool {
  proved require @is_sound() and id < @marks.size and @has_unjudged(unjudged, id + 1)
  claim kept.looks_like(old kept, @marks) and @has_unjudged(unjudged, id)
  claim result == @is_wrong_in(id, @grid.area(), old kept)

  end = unjudged
  while unjudged > 0 and @fronts.views[unjudged - 1].id >= id { unjudged -= 1 }
  for at in unjudged..end {
    invariant kept.looks_like(old kept, @marks)
    invariant every done in unjudged..at {
      not @is_wrong_in(id, @fronts.views[done].area().common(@grid.area()), old kept)
    }

    if @needs_in(id, @fronts.views[at].area().common(@grid.area()), edit kept) { return true }
  }

  false
}

inline fn Scene.needs_in(self, id: Size, area: Area, edit kept: Kept) -> Bool {
  proved require @can_search(id, area)
  claim kept.looks_like(old kept, @marks) and result == @is_wrong_in(id, area, old kept)

  Area { columns, rows } = kept.mesh.cells(area)
  for up in rows.start..rows.end {
    invariant kept.looks_like(old kept, @marks)
    invariant @is_right_before(id, area, old kept, columns.start, up)

    for across in columns.start..columns.end {
      invariant @is_right_before(id, area, old kept, across, up)

      bounds = kept.mesh.pixels(across, up)
      if @needs_on_pile(id, area.common(bounds), edit kept.rows[up][across], bounds) { return true }
    }
  }

  false
}

fn Scene.needs_on_pile(self, id: Size, area: Area, edit under: Pile, bounds: Area) -> Bool {
  proved require @can_search(id, area) and bounds.holds(area)
  claim under.looks_like(old under, @marks, bounds)
  claim result == @is_wrong_on(id, area, old under)

  if area.is_empty() { return false }
  under.settle(@marks, bounds)
  if edit under.halves is some(parts) {
    (areas, halves) = (parts.cut.split(area), parts.cut.split(bounds))
    return @needs_on_pile(id, areas.0, edit parts.first, halves.0)
      or @needs_on_pile(id, areas.1, edit parts.second, halves.1)
  }

  @needs_on_list(id, area, under.ids, edit under.looks)
}

// An area is halved until it's settled or small, so the work grows with the length of the edges in
// it, and not with its pixels.
fn Scene.needs_on_list(self, id: Size, area: Area, kept: [u32], edit looks: Int) -> Bool {
  proved require @can_search(id, area)
  claim result == is_wrong_on_list(@marks, id, area, kept)

  mark = @marks[id]
  if block.can_hold(area) { return @needs_in_block(id, area, kept, edit looks) }
  if not touches(mark, area) or is_one_color(@marks, mark.color, area, kept, edit looks) {
    return false
  }

  (first, second) = Cut.halving(area).split(area)
  @needs_on_list(id, first, kept, edit looks) or @needs_on_list(id, second, kept, edit looks)
}

// Returns true only if some kept marks give all of an area a color.
fn is_one_color(marks: [Snapped], color: Color, area: Area, kept: [u32], edit looks: Int) -> Bool {
  claim every column: Int, row: Int {
    if result and area.has(column, row) { ink(marks, kept, 0, column, row) == color }
  }

  for at, id in reverse kept {
    invariant every column: Int, row: Int {
      if area.has(column, row) { (ink(marks, kept, at, column, row) else color) == color }
    }

    looks += 1
    under = marks[id]
    if under.color != color {
      if touches(under, area) { return false }
    } else if fills(under, area) {
      proof ink_stays(marks, kept, at)
      return true
    }
  }

  false
}

simd fn Scene.needs_in_block(self, id: Size, area: Area, kept: [u32], edit looks: Int) -> Bool {
  proved require @can_search(id, area)
  claim result == is_wrong_on_list(@marks, id, area, kept)

  wrong = off_color(@marks, @marks[id], area, kept, edit looks)
  not wrong.is_empty() and @fronts.show_in(@marks, proof_only(@grid), id, area, wrong)
}

// Returns a mark's pixels in an area that some kept marks leave bare, or give another color.
inline fn off_color(
  marks: [Snapped],
  mark: Snapped,
  area: Area,
  kept: [u32],
  edit looks: Int,
) -> Block {
  claim every column: Int, row: Int {
    result.has(column, row) == is_off_color(marks, mark, area, kept, 0, column, row)
  }

  var bare = Block.under(mark, area), wrong = bare
  for at, id in reverse kept {
    invariant wrong.is_level_with(bare) and every column: Int, row: Int {
      wrong.has(column, row) == is_off_color(marks, mark, area, kept, at, column, row)
        and bare.has(column, row)
          == (wrong.has(column, row) and ink(marks, kept, at, column, row) is none)
    }

    looks += 1
    if kept.get(at - 8) is some(later) { marks.prefetch(later) }
    under = marks[id]
    if not box_of(under).meets(area) { continue }
    taken = bare.take_under(under)
    if under.color == mark.color { wrong.remove(taken) }
    if bare.is_empty() {
      proof ink_stays(marks, kept, at)
      break
    }
  }

  wrong
}

// Finds the marks that only show over their own color.
//
// Whether a mark is needed depends on which of those behind it were kept, so they're taken one at a
// time. Nothing is stored for each pixel. A mark is compared with the shapes that are near it.

part proofs/redundant

import ./block { Block }
import ./buckets { Buckets }
import ./figure { Color }
import ./fronts { Fronts }
import ./grid { Grid, Snapped }
import ./raster { Area, Span }
import ./shapes { box_of, fills, is_front, on_page, paints, paints_at, touches }
import ./views { View }

// A spared mark isn't needed, and is only kept because it's lone.
pub type Verdict = needed | spared | redundant

pub spec fn is_kept_at(
  marks: [Snapped],
  verdicts: [Verdict],
  id: Int,
  column: Int,
  row: Int,
) -> Bool {
  paints_at(marks, id, column, row) and id < verdicts.size and verdicts[id] is not :redundant
}

// Whether the frontmost of the kept marks behind one has its color at a pixel.
pub spec fn is_on_own_color(
  marks: [Snapped],
  verdicts: [Verdict],
  id: Int,
  column: Int,
  row: Int,
) -> Bool {
  0 <= id and any under in id + 1..marks.size {
    is_kept_at(marks, verdicts, under, column, row)
      and marks[under].color == marks[id].color
      and every between in id + 1..under { not is_kept_at(marks, verdicts, between, column, row) }
  }
}

pub spec fn is_needed(marks: [Snapped], verdicts: [Verdict], id: Int, grid: Grid) -> Bool {
  any column: Int, row: Int {
    grid.has(column, row)
      and is_front(marks, id, column, row)
      and not is_on_own_color(marks, verdicts, id, column, row)
  }
}

// The marks are from front to back, and a mark's id is its position among them.
pub fn judge(marks: [Snapped], is_lone: [Bool], grid: Grid) -> List<Verdict> {
  require is_lone.size == marks.size
  claim result.size == marks.size
  claim every id, verdict in result {
    verdict == verdict_for(is_needed(marks, result, id, grid), is_lone[id])
  }

  var scene = Scene.new(marks, grid), verdicts = List.filled(marks.size, Verdict.redundant)
  var unjudged = scene.fronts.views.size
  for id in reverse 0..marks.size {
    spec (before, earlier) = (scene, verdicts)
    end = unjudged
    while unjudged > 0 and scene.fronts.views[unjudged - 1].id >= id { unjudged -= 1 }
    own_views = scene.fronts.views[unjudged..end]
    verdicts[id] = verdict_for(own_views.any(view => scene.needs(id, view)), is_lone[id])
    if verdicts[id] is not :redundant { scene.kept.add(u32(id), on_page(marks[id], grid)) }
    proof one_is_judged(before, scene.kept, earlier, verdicts, id)
  }

  verdicts
}

pub table verdict_for(is_needed: Bool, is_lone: Bool) -> Verdict {
  true  | _     => :needed
  false | true  => :spared
  false | false => :redundant
}

data Scene {
  marks: [Snapped],
  grid: Grid,
  fronts: Fronts,

  // The marks that have been kept so far, by their boxes, back first.
  kept: Buckets,
}

fn Scene.new(marks: [Snapped], grid: Grid) -> Scene {
  claim result.marks == marks and result.grid == grid and result.is_sound()
  claim every ids in result.kept.lists { ids.is_empty() }

  kept = Buckets.new(grid, marks.size, id => on_page(marks[id], grid))
  Scene { marks, grid, fronts: Fronts.new(marks, grid), kept }
}

// Whether a mark is in front at a pixel of a view that the marks kept so far don't give its color.
inline fn Scene.needs(self, id: Size, view: View) -> Bool {
  proved require @is_sound() and id < @marks.size

  box = view.area().common(@grid.area())  // Pixels off the page don't count.
  Area { columns, rows } = @kept.mesh.cells(box)
  for up in rows.start..rows.end {
    for across in columns.start..columns.end {
      (area, kept) = (box.common(@kept.mesh.pixels(across, up)), @kept.in_cell(across, up))
      if @needs_in(id, area, kept) { return true }
    }
  }

  false
}

// An area is halved until it's settled or small, so the work grows with the length of the edges in
// it, and not with its pixels.
fn Scene.needs_in(self, id: Size, area: Area, kept: [u32]) -> Bool {
  proved require @is_sound() and id < @marks.size and @grid.area().holds(area)
  claim result == is_wrong_in(@marks, id, kept, area)

  if block.can_hold(area) { return @needs_in_block(id, area, kept) }
  if not touches(@marks[id], area) or @is_one_color(@marks[id].color, area, kept) { return false }

  (first, second) = halves(area)
  @needs_in(id, first, kept) or @needs_in(id, second, kept)
}

// Returns true only if the marks kept so far give all of an area a color.
fn Scene.is_one_color(self, color: Color, area: Area, kept: [u32]) -> Bool {
  claim every column: Int, row: Int {
    if result and area.has(column, row) { ink(@marks, kept, 0, column, row) == color }
  }

  for at, id in reverse kept {
    invariant every column: Int, row: Int {
      if area.has(column, row) { (ink(@marks, kept, at, column, row) else color) == color }
    }

    under = @marks[id]
    if under.color != color {
      if touches(under, area) { return false }
    } else if fills(under, area) {
      proof ink_stays(@marks, kept, at)
      return true
    }
  }

  false
}

simd fn Scene.needs_in_block(self, id: Size, area: Area, kept: [u32]) -> Bool {
  proved require @is_sound() and id < @marks.size and @grid.area().holds(area)
  claim result == is_wrong_in(@marks, id, kept, area)

  wrong = off_color(@marks, @marks[id], area, kept)
  not wrong.is_empty() and @fronts.show_in(@marks, proof_only(@grid), id, area, wrong)
}

// Returns a mark's pixels in an area that some kept marks leave bare, or give another color.
inline fn off_color(marks: [Snapped], mark: Snapped, area: Area, kept: [u32]) -> Block {
  claim every column: Int, row: Int {
    result.has(column, row) == is_off_color(marks, mark, area, kept, 0, column, row)
  }

  var bare = Block.under(mark, area), wrong = bare
  for at, id in reverse kept {
    invariant wrong.is_level_with(bare) and every column: Int, row: Int {
      wrong.has(column, row) == is_off_color(marks, mark, area, kept, at, column, row)
        and bare.has(column, row)
          == (wrong.has(column, row) and ink(marks, kept, at, column, row) is none)
    }

    under = marks[id]
    if not box_of(under).meets(area) { continue }
    taken = bare.take_under(under)
    if under.color == mark.color { wrong.remove(taken) }
    if bare.is_empty() {
      proof ink_stays(marks, kept, at)
      break
    }
  }

  wrong
}

fn halves(area: Area) -> (Area, Area) {
  claim every column: Int, row: Int {
    area.has(column, row) == (result.0.has(column, row) or result.1.has(column, row))
  }

  Area { columns, rows } = area
  if columns.size() * block.height >= rows.size() * block.width {
    (left, right) = halves_of(columns)
    (Area { columns: left, rows }, Area { columns: right, rows })
  } else {
    (lower, upper) = halves_of(rows)
    (Area { columns, rows: lower }, Area { columns, rows: upper })
  }
}

fn halves_of(span: Span) -> (Span, Span) {
  middle = span.start + span.size() / 2
  (Span { ..span, end: middle }, Span { ..span, start: middle })
}

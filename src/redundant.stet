// Finds the marks that only show over their own color.
//
// Whether a mark is needed depends on which of those behind it were kept, so they're taken one at a
// time. Nothing is stored for each pixel. A mark is compared with the shapes that are near it.

part proofs/redundant

import ./band { Layout }
import ./block { Block }
import ./buckets { Buckets }
import ./figure { Color }
import ./grid { Grid, Snapped }
import ./raster { Area, Span }
import ./shapes { box_of, fills, is_front, on_page, paints, paints_at, touches }
import ./views { View }

// A spared mark isn't needed, and is only kept because it's lone.
pub type Verdict = needed | spared | redundant

pub spec fn is_kept_at(
  marks: [Snapped],
  verdicts: [Verdict],
  id: Int,
  column: Int,
  row: Int,
) -> Bool {
  paints_at(marks, id, column, row) and id < verdicts.size and verdicts[id] is not :redundant
}

// Whether the frontmost of the kept marks behind one has its color at a pixel.
pub spec fn is_on_own_color(
  marks: [Snapped],
  verdicts: [Verdict],
  id: Int,
  column: Int,
  row: Int,
) -> Bool {
  0 <= id and any under in id + 1..marks.size {
    is_kept_at(marks, verdicts, under, column, row)
      and marks[under].color == marks[id].color
      and every between in id + 1..under { not is_kept_at(marks, verdicts, between, column, row) }
  }
}

pub spec fn is_needed(marks: [Snapped], verdicts: [Verdict], id: Int, grid: Grid) -> Bool {
  any column: Int, row: Int {
    grid.has(column, row)
      and is_front(marks, id, column, row)
      and not is_on_own_color(marks, verdicts, id, column, row)
  }
}

// The marks are from front to back, and a mark's id is its position among them.
pub fn judge(marks: [Snapped], is_lone: [Bool], grid: Grid) -> List<Verdict> {
  require is_lone.size == marks.size
  claim result.size == marks.size
  claim every id, verdict in result {
    verdict == verdict_for(is_needed(marks, result, id, grid), is_lone[id])
  }

  var scene = Scene.new(marks, grid), verdicts = List.filled(marks.size, Verdict.redundant)
  for id in reverse 0..marks.size {
    spec (before, earlier) = (scene, verdicts)
    verdicts[id] = verdict_for(scene.needs(id), is_lone[id])
    if verdicts[id] is not :redundant { scene.kept.add(u32(id), on_page(marks[id], grid)) }
    proof one_is_judged(before, scene.kept, earlier, verdicts, id)
  }

  verdicts
}

pub table verdict_for(is_needed: Bool, is_lone: Bool) -> Verdict {
  true  | _     => :needed
  false | true  => :spared
  false | false => :redundant
}

data Scene {
  marks: [Snapped],
  grid: Grid,

  // For each mark, a box that holds every pixel where it's in front.
  views: List<View>,

  // All the marks by their views, front first, and those kept so far by their boxes, back first.
  showing: Buckets,
  kept: Buckets,
}

fn Scene.new(marks: [Snapped], grid: Grid) -> Scene {
  claim result.marks == marks and result.grid == grid and result.is_sound()
  claim every ids in result.kept.lists { ids.is_empty() }

  found = views.find(marks, Layout.new(grid))
  var showing = Buckets.new(grid, found.size, id => found[id].area())
  for id, view in found {
    spec before = showing
    showing.add(u32(id), view.area())
    proof view_is_added(before, showing, found, u32(id))
  }

  kept = Buckets.new(grid, marks.size, id => on_page(marks[id], grid))
  Scene { marks, grid, views: found, showing, kept }
}

// Whether a mark is in front at a pixel that the marks kept so far don't give its color.
inline fn Scene.needs(self, id: Size) -> Bool {
  proved require @is_sound() and id < @marks.size
  claim result == @is_wrong_somewhere(id)

  view = @views[id].area().common(@grid.area())  // Pixels off the page don't count.
  Area { columns, rows } = @kept.mesh.cells(view)
  for up in rows.start..rows.end {
    invariant @is_right_before(id, columns.start, up)

    for across in columns.start..columns.end {
      invariant @is_right_before(id, across, up)

      (area, kept) = (view.common(@kept.mesh.pixels(across, up)), @kept.in_cell(across, up))
      covers = if block.can_hold(area) { List<Snapped>() } else { @showing_before(id, area) }

      if @needs_in(id, area, kept, covers) { return true }
    }
  }

  false
}

// An area is halved until it's settled or small, so the work grows with the length of the edges in
// it, and not with its pixels. The covers are some of the marks in front.
fn Scene.needs_in(self, id: Size, area: Area, kept: [u32], covers: [Snapped]) -> Bool {
  proved require @is_sound() and id < @marks.size and @grid.area().holds(area)
  proved require are_in_front(covers, @marks, id)
  claim result == is_wrong_in(@marks, id, kept, area)

  if block.can_hold(area) { return @needs_in_block(id, area, kept) }
  if not touches(@marks[id], area) or @is_one_color(@marks[id].color, area, kept) { return false }
  if covers.any(cover => fills(cover, area)) { return false }

  nearby = covers.filter(cover => touches(cover, area))
  (first, second) = halves(area)
  @needs_in(id, first, kept, nearby) or @needs_in(id, second, kept, nearby)
}

// Returns true only if the marks kept so far give all of an area a color.
fn Scene.is_one_color(self, color: Color, area: Area, kept: [u32]) -> Bool {
  claim every column: Int, row: Int {
    if result and area.has(column, row) { ink(@marks, kept, 0, column, row) == color }
  }

  for at, id in reverse kept {
    invariant every column: Int, row: Int {
      if area.has(column, row) { (ink(@marks, kept, at, column, row) else color) == color }
    }

    under = @marks[id]
    if under.color != color {
      if touches(under, area) { return false }
    } else if fills(under, area) {
      proof ink_stays(@marks, kept, at)
      return true
    }
  }

  false
}

// Returns the marks in front of one whose views meet an area.
fn Scene.showing_before(self, id: Size, area: Area) -> List<Snapped> {
  claim are_in_front(result, @marks, id)

  var covers = List<Snapped>()
  Area { columns, rows } = @showing.mesh.cells(area)
  for up in rows.start..rows.end {
    for across in columns.start..columns.end {
      for other in @showing.in_cell(across, up) {
        if other < id and @views[other].area().meets(area) { covers.push(@marks[other]) }
      }
    }
  }

  covers
}

simd fn Scene.needs_in_block(self, id: Size, area: Area, kept: [u32]) -> Bool {
  proved require @is_sound() and id < @marks.size and @grid.area().holds(area)
  claim result == is_wrong_in(@marks, id, kept, area)

  wrong = off_color(@marks, @marks[id], area, kept)
  not wrong.is_empty() and @shows_in(id, area, wrong)
}

// Returns a mark's pixels in an area that some kept marks leave bare, or give another color.
inline fn off_color(marks: [Snapped], mark: Snapped, area: Area, kept: [u32]) -> Block {
  claim every column: Int, row: Int {
    result.has(column, row) == is_off_color(marks, mark, area, kept, 0, column, row)
  }

  var bare = Block.under(mark, area), wrong = bare
  for at, id in reverse kept {
    invariant wrong.is_level_with(bare) and every column: Int, row: Int {
      wrong.has(column, row) == is_off_color(marks, mark, area, kept, at, column, row)
        and bare.has(column, row)
          == (wrong.has(column, row) and ink(marks, kept, at, column, row) is none)
    }

    under = marks[id]
    if not box_of(under).meets(area) { continue }
    taken = bare.take_under(under)
    if under.color == mark.color { wrong.remove(taken) }
    if bare.is_empty() {
      proof ink_stays(marks, kept, at)
      break
    }
  }

  wrong
}

// Whether any of some pixels in an area has no mark in front of this one.
inline fn Scene.shows_in(self, id: Size, area: Area, pixels: Block) -> Bool {
  proved require @is_sound() and @grid.area().holds(area) and pixels.has_any()
  proved require every column: Int, row: Int {
    if pixels.has(column, row) { area.has(column, row) }
  }

  claim result == any column: Int, row: Int {
    pixels.has(column, row) and not is_covered(@marks, id, column, row)
  }

  var left = copy pixels
  Area { columns, rows } = @showing.mesh.cells(area)
  for up in rows.start..rows.end {
    invariant @has_taken(id, pixels, left, columns.start, up)

    for across in columns.start..columns.end {
      others = @showing.in_cell(across, up)
      for done, other in others {
        invariant @has_taken(id, pixels, left, across, up)
        invariant @has_taken_all(id, left, others[..done])

        if other >= id { break }
        if not @views[other].area().meets(area) { continue }
        _ = left.take_under(@marks[other])
        if left.is_empty() { return false }
      }

      proof @cell_is_taken(id, pixels, left, others, across, up)
    }
  }

  proof covered_has_front(@marks, id)
  true
}

fn halves(area: Area) -> (Area, Area) {
  claim every column: Int, row: Int {
    area.has(column, row) == (result.0.has(column, row) or result.1.has(column, row))
  }

  Area { columns, rows } = area
  if columns.size() * block.height >= rows.size() * block.width {
    (left, right) = halves_of(columns)
    (Area { columns: left, rows }, Area { columns: right, rows })
  } else {
    (lower, upper) = halves_of(rows)
    (Area { columns, rows: lower }, Area { columns, rows: upper })
  }
}

fn halves_of(span: Span) -> (Span, Span) {
  middle = span.start + span.size() / 2
  (Span { ..span, end: middle }, Span { ..span, start: middle })
}

// Finds the marks that only show over their own color.
//
// Whether a mark is needed depends on which of those behind it were kept, so they're taken one at a
// time. Nothing is stored for each pixel. A mark is compared with the shapes that are near it.

import ./band { Layout }
import ./block { Block }
import ./buckets { Buckets }
import ./grid { Grid, Snapped }
import ./raster { Area, Span }
import ./shapes { box_of, fills, on_page, touches }
import ./views { View }

// A spared mark isn't needed, and is only kept because it's lone.
pub type Verdict = needed | spared | redundant

// The marks are from front to back, and a mark's id is its position among them.
pub fn judge(marks: [Snapped], is_lone: [Bool], grid: Grid) -> List<Verdict> {
  require is_lone.size == marks.size

  var scene = Scene.new(marks, grid), verdicts = List.filled(marks.size, Verdict.redundant)
  for id in reverse 0..marks.size {
    verdicts[id] = if scene.needs(id) {
      :needed
    } else if is_lone[id] {
      :spared
    } else {
      :redundant
    }

    if verdicts[id] is not :redundant { scene.kept.add(u32(id), on_page(marks[id], grid)) }
  }

  verdicts
}

data Scene {
  marks: [Snapped],

  // For each mark, a box that holds every pixel where it's in front.
  views: List<View>,

  // All the marks by their views, front first, and those kept so far by their boxes, back first.
  showing: Buckets,
  kept: Buckets,
}

fn Scene.new(marks: [Snapped], grid: Grid) -> Scene {
  found = views.find(marks, Layout.new(grid))
  var showing = Buckets.new(grid, found.size, id => found[id].area())
  for id, view in found { showing.add(u32(id), view.area()) }
  Scene {
    marks,
    views: found,
    showing,
    kept: Buckets.new(grid, marks.size, id => on_page(marks[id], grid)),
  }
}

// Whether a mark is in front at a pixel that the marks kept so far don't give its color.
inline fn Scene.needs(self, id: Size) -> Bool {
  @kept.any_part(@views[id].area(), (area, kept) => if block.can_hold(area) {
    @needs_in_block(id, area, kept)
  } else {
    @needs_in(id, area, kept, @showing_before(id, area))
  })
}

// An area is halved until it's settled or small, so the work grows with the length of the edges in
// it, and not with its pixels. The covers are some of the marks in front.
fn Scene.needs_in(self, id: Size, area: Area, kept: [u32], covers: [Snapped]) -> Bool {
  if block.can_hold(area) { return @needs_in_block(id, area, kept) }
  if not touches(@marks[id], area) or @is_one_color(id, area, kept) { return false }
  if covers.any(cover => fills(cover, area)) { return false }

  nearby = covers.filter(cover => touches(cover, area))
  (first, second) = halves(area)
  @needs_in(id, first, kept, nearby) or @needs_in(id, second, kept, nearby)
}

// Returns true only if the marks kept so far give all of an area a mark's color.
fn Scene.is_one_color(self, id: Size, area: Area, kept: [u32]) -> Bool {
  for other in reverse kept {
    under = @marks[other]
    if under.color != @marks[id].color {
      if touches(under, area) { return false }
    } else if fills(under, area) {
      return true
    }
  }

  false
}

fn Scene.showing_before(self, id: Size, area: Area) -> List<Snapped> {
  var covers = List<Snapped>()
  _ = @showing.any_part(area, (part, others) => {
    for other in others {
      if other < id and @views[other].area().meets(part) { covers.push(@marks[other]) }
    }

    false
  })

  covers
}

simd fn Scene.needs_in_block(self, id: Size, area: Area, kept: [u32]) -> Bool {
  mark = @marks[id]
  own = Block.under(mark, area)
  var wrong = copy own, bare = copy own
  for other in reverse kept {
    under = @marks[other]
    if not box_of(under).meets(area) { continue }
    taken = bare.take_under(under)
    if under.color == mark.color { wrong.remove(taken) }
    if bare.is_empty() { break }
  }

  if wrong.is_empty() { return false }
  not @showing.any_part(area, (_, others) => {
    for other in others {
      if other >= id { break }
      if not @views[other].area().meets(area) { continue }
      _ = wrong.take_under(@marks[other])
      if wrong.is_empty() { return true }
    }

    false
  })
}

fn halves(area: Area) -> (Area, Area) {
  Area { columns, rows } = area
  if columns.size() * block.height >= rows.size() * block.width {
    (left, right) = halves_of(columns)
    (Area { columns: left, rows }, Area { columns: right, rows })
  } else {
    (lower, upper) = halves_of(rows)
    (Area { columns, rows: lower }, Area { columns, rows: upper })
  }
}

fn halves_of(span: Span) -> (Span, Span) {
  middle = span.start + span.size() / 2
  (Span { ..span, end: middle }, Span { ..span, start: middle })
}

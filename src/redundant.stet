// Finds the marks that only show over their own color.
//
// Whether a mark is needed depends on which of those behind it were kept, so they're taken one at a
// time. Nothing is stored for each pixel. A mark is compared with the shapes that are near it.

import ./band { Layout }
import ./buckets { Buckets }
import ./grid { Grid, Snapped }
import ./layers { Layer }
import ./raster { Area }
import ./views { View }

// A spared mark isn't needed, and is only kept because it's lone.
pub type Verdict = needed | spared | redundant

// The marks are from front to back, and a mark's id is its position among them.
pub fn judge(marks: [Snapped], is_lone: [Bool], grid: Grid) -> List<Verdict> {
  require is_lone.size == marks.size

  var scene = Scene.new(marks, grid), verdicts = List.filled(marks.size, Verdict.redundant)
  for id in reverse 0..marks.size {
    verdicts[id] = if scene.needs(id) {
      :needed
    } else if is_lone[id] {
      :spared
    } else {
      :redundant
    }

    if verdicts[id] is not :redundant { scene.kept.add(u32(id), on_page(marks[id], grid)) }
  }

  verdicts
}

data Scene {
  marks: [Snapped],

  // For each mark, a box that holds every pixel where it's in front.
  views: List<View>,

  // All the marks by their views, front first, and those kept so far by their boxes, back first.
  showing: Buckets,
  kept: Buckets,
}

fn Scene.new(marks: [Snapped], grid: Grid) -> Scene {
  found = views.find(marks, Layout.new(grid))
  var showing = Buckets.new(found.size, id => found[id].area())
  for id, view in found { showing.add(u32(id), view.area()) }
  Scene {
    marks,
    views: found,
    showing,
    kept: Buckets.new(marks.size, id => on_page(marks[id], grid)),
  }
}

inline fn on_page(mark: Snapped, grid: Grid) -> Area { layers.box_of(mark).common(grid.area()) }

// Whether a mark is in front at a pixel that the marks kept so far don't give its color.
fn Scene.needs(self, id: Size) -> Bool {
  @kept.any_part(@views[id].area(), (area, kept) => @needs_in(id, area, kept))
}

// A pixel is good if a mark in front hides it, or else if its top kept mark has the right color.
fn Scene.needs_in(self, id: Size, area: Area, kept: [u32]) -> Bool {
  mark = @marks[id]
  var behind = List<Layer>(), has_bad = false
  for other in reverse kept {
    under = @marks[other]
    if not layers.touches(under, area) { continue }
    is_good = under.color == mark.color
    is_full = layers.fills(under, area)
    if is_full and is_good and not has_bad { return false }
    has_bad |= not is_good
    behind.push(Layer { mark: under, is_good })
    if is_full { break }
  }

  var stack = List<Layer>()
  _ = @showing.any_part(area, (part, others) => {
    for other in others {
      if other >= id { break }
      if @views[other].area().meets(part) {
        stack.push(Layer { mark: @marks[other], is_good: true })
      }
    }

    false
  })

  stack.append(behind)
  layers.has_bad_pixel(mark, area, stack)
}

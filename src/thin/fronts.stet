// Says whether a mark is in front at any of some pixels, by the views that are near them.

part proofs/fronts

import parallel
import ../marks/grid { Grid, Snapped }
import ../marks/raster { Area }
import ../marks/shapes { is_front, paints_at }
import ../paint/band { Layout }
import ../paint/block { Block }
import ./buckets { Buckets }
import ./mesh { Mesh }
import ./views { View }

// The buckets hold positions among the views. Each size of view has its own, since cells that suit
// large views would each have thousands of small ones.
pub type Fronts { pub readonly views: List<View>, by_size: List<Buckets> }

const size_count = 3

// A small view is no longer than a block. No view is longer than a tile's 512 pixels, so each of
// the other two sizes goes up to four times the one before.
const max_small_side = block.height
const max_medium_side = 4 * max_small_side

inline fn size_of(view: View) -> Int {
  claim 0 <= result < size_count

  side = max(view.width, view.height)
  Int(side > max_small_side) + Int(side > max_medium_side)
}

// The marks are from front to back.
pub fn Fronts.new(marks: [Snapped], grid: Grid) -> Fronts {
  claim result.are_for(marks, grid)

  found = views.find(marks, Layout.new(grid))
  by_size = parallel.filled_by(size_count, size => buckets_for(found, size, grid))
  Fronts { views: found, by_size }
}

pub spec fn Fronts.are_for(self, marks: [Snapped], grid: Grid) -> Bool {
  views.are_right(@views, marks, grid.area())
    and views.are_front_first(@views)
    and @by_size.size == size_count
    and every size, near in @by_size { has_views(near, @views, size, @views.size) }
}

fn buckets_for(found: [View], size: Int, grid: Grid) -> Buckets {
  claim has_views(result, found, size, found.size)

  sized = found.filter(view => size_of(view) == size)
  var near = Buckets.new(grid, sized.size, at => sized[at].area())
  for at, view in found {
    invariant has_views(near, found, size, at)

    spec before = near
    if size_of(view) == size { near.add(u32(at), view.area()) }
    proof view_is_added(before, near, found, size, at)
  }

  near
}

// Whether any of some pixels in an area has no mark in front of this one.
pub inline fn Fronts.show_in(
  self,
  marks: [Snapped],
  grid: ProofOnly<Grid>,
  id: Size,
  area: Area,
  pixels: Block,
) -> Bool {
  proved require @are_for(marks, grid) and grid.area().holds(area) and pixels.has_any()
  proved require every column: Int, row: Int {
    if pixels.has(column, row) { area.has(column, row) }
  }

  claim result == any column: Int, row: Int {
    pixels.has(column, row) and not is_covered(marks, id, column, row)
  }

  var left = copy pixels
  for size in 0..size_count {
    invariant left.has_any() and lacks_only_covered(left, pixels, marks, id)

    @take_covered(marks, id, area, size, edit left)
    if left.is_empty() { return false }
  }

  proof clear_is_uncovered(left, @views, marks, id, grid)
  true
}

// Removes the pixels where an earlier mark is in front, and has a view of some size.
inline fn Fronts.take_covered(
  self,
  marks: [Snapped],
  id: Size,
  area: Area,
  size: Int,
  edit left: Block,
) {
  proved require 0 <= size < @by_size.size and views.are_front_first(@views)
  proved require has_views(@by_size[size], @views, size, @views.size)
  proved require every column: Int, row: Int {
    if left.has(column, row) { area.has(column, row) }
  }

  claim lacks_only_covered(left, old left, marks, id)
  claim is_clear_of_size(left, @views, marks, id, size)

  near = @by_size[size]
  cells = near.slots.mesh
  Area { columns, rows } = cells.cells(area)
  for up in rows.start..rows.end {
    invariant is_clear_before(left, @views, marks, id, size, cells, columns.start, up)

    for across in columns.start..columns.end {
      invariant lacks_only_covered(left, old left, marks, id)
      invariant is_clear_before(left, @views, marks, id, size, cells, across, up)

      others = near.in_cell(across, up)
      for done, other in others {
        if others.get(done + 8) is some(later) { @views.prefetch(later) }
        view = @views[other]
        if view.id >= id { break }
        if not view.area().meets(area) { continue }
        _ = left.take_under(marks[view.id])
        if left.is_empty() { return }
      }

      proof cell_is_clear(left, @views, marks, id, size, near, others, across, up)
    }
  }
}

pub spec fn is_covered(marks: [Snapped], id: Int, column: Int, row: Int) -> Bool {
  any other in 0..id { paints_at(marks, other, column, row) }
}

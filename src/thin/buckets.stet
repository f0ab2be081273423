// Finds the boxes that may hold a pixel, with a list for each slot of a mesh.

import ../marks/grid { Grid }
import ../marks/raster { Area }
import ../paint/block
import ./mesh { Mesh }
import ./slots { Slots }

// Even an empty list takes more memory than a few ids do.
const boxes_per_slot = 4

pub type Buckets { pub readonly slots: Slots, pub readonly lists: List<List<u32>> }

// The list in which a pixel's boxes are.
pub spec fn Buckets.at_pixel(self, column: Int, row: Int) -> [u32] {
  slot = @slots.slot_of(column, row)
  if 0 <= slot < @lists.size { @lists[slot][..] } else { [] }
}

// Whether the only change is that an id has been added to the ends of some lists.
pub spec fn Buckets.has_gained(self, before: Buckets, id: u32) -> Bool {
  @slots == before.slots and @lists.size == before.lists.size and every slot, ids in @lists {
    before.lists[slot].is_prefix_of(ids)
      and every at in before.lists[slot].size..ids.size { ids[at] == id }
  }
}

// Returns empty buckets that suit some boxes.
pub inline fn Buckets.new(grid: Grid, count: Size, box_at: fn(Size) -> Area) -> Buckets {
  claim every ids in result.lists { ids.is_empty() }

  // A search looks at a block's pixels all at once, so narrower cells would save nothing.
  cells = Mesh.new(max(mesh.side_for(count, box_at), block.width))
  suited = Slots.new(cells, grid, count / boxes_per_slot)
  Buckets { slots: suited, lists: List.filled(suited.count, List<u32>()) }
}

pub inline fn Buckets.add(edit self, id: u32, box: Area) {
  claim @has_gained(old self, id)
  claim every column: Int, row: Int {
    if box.has(column, row) { @at_pixel(column, row).has(id) }
  }

  Area { columns, rows } = @slots.mesh.cells(box)
  for up in rows.start..rows.end {
    for across in columns.start..columns.end {
      invariant @has_gained(old self, id) and @has_added(id, box, across, up)

      @lists[@slots.slot(across, up)].push(id)
    }
  }
}

spec fn Buckets.has_added(self, id: u32, box: Area, across: Int, up: Int) -> Bool {
  every column: Int, row: Int {
    if box.has(column, row) and @slots.mesh.is_before(column, row, across, up) {
      @at_pixel(column, row).has(id)
    }
  }
}

// Returns the ids whose boxes meet a cell, among others, in the order that they were added.
pub inline fn Buckets.in_cell(self, across: Int, up: Int) -> [u32] {
  @lists[@slots.slot(across, up)]
}

// Finds the boxes that may hold a pixel, with a list for each slot of a mesh.

import ../marks/grid { Grid }
import ../marks/raster { Area }
import ./mesh { Mesh }

pub type Buckets { pub readonly mesh: Mesh, pub readonly lists: List<List<u32>> }

// The list in which a pixel's boxes are.
pub spec fn Buckets.at_pixel(self, column: Int, row: Int) -> [u32] {
  slot = @mesh.slot_of(column, row)
  if 0 <= slot < @lists.size { @lists[slot][..] } else { [] }
}

// Whether the only change is that an id has been added to the ends of some lists.
pub spec fn Buckets.has_gained(self, before: Buckets, id: u32) -> Bool {
  @mesh == before.mesh and @lists.size == before.lists.size and every slot, ids in @lists {
    before.lists[slot].is_prefix_of(ids)
      and every at in before.lists[slot].size..ids.size { ids[at] == id }
  }
}

// Returns empty buckets that suit some boxes.
pub inline fn Buckets.new(grid: Grid, count: Size, box_at: fn(Size) -> Area) -> Buckets {
  claim every ids in result.lists { ids.is_empty() }

  suited = Mesh.new(grid, max(mesh.typical_side(count, box_at) * 2 / 3, 16), count / 4)
  Buckets { mesh: suited, lists: List.filled(suited.slot_count, List<u32>()) }
}

pub inline fn Buckets.add(edit self, id: u32, box: Area) {
  claim @has_gained(old self, id)
  claim every column: Int, row: Int {
    if box.has(column, row) { @at_pixel(column, row).has(id) }
  }

  Area { columns, rows } = @mesh.cells(box)
  for up in rows.start..rows.end {
    for across in columns.start..columns.end {
      invariant @has_gained(old self, id) and @has_added(id, box, across, up)

      @lists[@mesh.slot(across, up)].push(id)
    }
  }
}

spec fn Buckets.has_added(self, id: u32, box: Area, across: Int, up: Int) -> Bool {
  every column: Int, row: Int {
    if box.has(column, row) and @mesh.is_before(column, row, across, up) {
      @at_pixel(column, row).has(id)
    }
  }
}

// Returns the ids whose boxes meet a cell, among others, in the order that they were added.
pub inline fn Buckets.in_cell(self, across: Int, up: Int) -> [u32] {
  @lists[@mesh.slot(across, up)]
}

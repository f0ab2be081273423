// Finds the boxes that may hold a pixel, with a list for each slot of a mesh.

import ./grid { Grid }
import ./mesh { Mesh }
import ./raster { Area }

pub type Buckets { mesh: Mesh, lists: List<List<u32>> }

// Returns empty buckets that suit some boxes.
pub inline fn Buckets.new(grid: Grid, count: Size, box_at: fn(Size) -> Area) -> Buckets {
  suited = Mesh.new(grid, max(mesh.typical_side(count, box_at) * 2 / 3, 16), count / 4)
  Buckets { mesh: suited, lists: List.filled(suited.slot_count, List<u32>()) }
}

pub inline fn Buckets.add(edit self, id: u32, box: Area) {
  Area { columns, rows } = @mesh.cells(box)
  for up in rows.start..rows.end {
    for across in columns.start..columns.end { @lists[@mesh.slot(across, up)].push(id) }
  }
}

// Cuts an area into its cells, and returns whether any part passes a test. With each part come the
// ids whose boxes meet it, among others, in the order that they were added.
pub inline fn Buckets.any_part(self, area: Area, passes: fn(Area, [u32]) -> Bool) -> Bool {
  Area { columns, rows } = @mesh.cells(area)
  for up in rows.start..rows.end {
    for across in columns.start..columns.end {
      part = area.common(@mesh.pixels(across, up))
      if passes(part, @lists[@mesh.slot(across, up)]) { return true }
    }
  }

  false
}

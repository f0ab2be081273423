import random
import ../marks/raster { Span }

fn any_box(edit rng: random.Rng, longest: Int) -> Area {
  (left, bottom) = (rng.below(200), rng.below(200))
  Area {
    columns: Span { start: left, end: left + rng.below(longest) },
    rows: Span { start: bottom, end: bottom + rng.below(longest) },
  }
}

fn pixel_count(area: Area) -> Int { area.columns.size() * area.rows.size() }

test "an area's cells make it up, and each comes with the boxes that meet it, in order" (
  seed: u32,
  count: u8,
) {
  grid = Grid { dpi: 72, width: 300, height: if seed % 2 == 0 { 300 } else { 300_000 } }
  var rng = random.new(seed), boxes = List<Area>()
  for _ in 0..count { boxes.push(any_box(edit rng, [4, 30, 100][seed % 3])) }
  var buckets = Buckets.new(grid, boxes.size, at => boxes[at]), parts = List<Area>()
  for id, box in boxes { buckets.add(u32(id), box) }

  area = any_box(edit rng, 60)
  Area { columns, rows } = buckets.slots.mesh.cells(area)
  for up in rows.start..rows.end {
    for across in columns.start..columns.end {
      (part, ids) =
        (area.common(buckets.slots.mesh.pixels(across, up)), buckets.in_cell(across, up))
      expect ids.is_sorted() and not parts.any(other => other.meets(part))
      for id, box in boxes {
        if box.meets(part) { expect ids.has(u32(id)) }
      }

      parts.push(part)
    }
  }

  expect parts.sum(part => pixel_count(part)) == pixel_count(area)
}

test "a box as large as the largest page is only in a few cells" {
  side = Span { start: 0, end: 480_000 }
  page = Area { columns: side, rows: side }
  var buckets = Buckets.new(Grid { dpi: 2400, width: 480_000, height: 480_000 }, 1, _ => page)
  buckets.add(0, page)
  expect buckets.lists.sum(list => list.size) <= 4
}

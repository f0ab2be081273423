import ../marks/figure { Mark }
import ../testing/model
import ../testing/samples { Kind, id_of, mark }
import ./plain_reorder

const small_page = Grid { dpi: 72, width: 20, height: 1 }

fn arrange_marks(marks: [Mark], grid: Grid, part_size: Size = 1 << 14) -> List<Snapped> {
  arrange(samples.footed(marks, grid), grid, part_size).parts.flatten()
}

fn columns_in_order(points: [Int], size: Int) -> List<Int> {
  marks = points.map(x => mark(:square, x * 10_000, 5000, size * 10_000))
  arrange_marks(marks, small_page).map(snapped => Int(snapped.left) + size / 2)
}

test "marks that are apart are put in order of position" {
  expect columns_in_order([18, 2, 14, 6, 10], 2) == [2, 6, 10, 14, 18]
  expect columns_in_order([], 2) == []
}

test "marks that overlap stay in order, and the rest move around them" {
  expect columns_in_order([18, 11, 10, 9, 2], 2) == [2, 11, 10, 9, 18]
}

test "marks that overlap as drawn stay in order, though they snap apart" {
  marks = [mark(:square, 25_000, 5000, 14_000), mark(:square, 15_000, 5000, 14_000)]
  expect arrange_marks(marks, small_page).map(snapped => snapped.left) == [2, 1]
}

test "a long chain doesn't use up the stack" {
  marks = List.filled_by(100_000, i => mark(:circle, 200_000 - 2 * i, 0, 10_000))
  expect arrange_marks(marks, small_page) == marks.map(each_mark => small_page.snap(each_mark))
}

fn boxes_meet(a: Snapped, b: Snapped) -> Bool {
  a.left < b.left + b.size
    and b.left < a.left + a.size
    and a.bottom < b.bottom + b.size
    and b.bottom < a.bottom + a.size
}

test "every mark is there once, and every pair that overlaps is in its order" (
  seed: u32,
  kind: Kind,
  count: u8,
) {
  drawn = samples.cloud(seed, kind, count / 2)
  grid = Grid.new(drawn.page, [30, 72, 600][seed % 3])
  arranged = arrange_marks(drawn.marks, grid)
  expect arranged.sorted_by(snapped => id_of(snapped.color))
    == drawn.marks.map(each_mark => grid.snap(each_mark))

  for position, front in arranged {
    for back in arranged[..position] {
      (back_id, front_id) = (id_of(back.color), id_of(front.color))
      if back_id < front_id { continue }
      (a, b) = (drawn.marks[back_id], drawn.marks[front_id])
      expect not boxes_meet(back, front)
      expect not (model.are_close(a, b) and model.overlaps(a, b))
    }
  }
}

test "the order is the plain version's, however the work is split" (
  seed: u32,
  kind: Kind,
  count: u8,
) {
  drawn = samples.cloud(seed, kind, count)
  grid = Grid.new(drawn.page, [30, 72, 600][seed % 3])
  expected = plain_reorder.arrange(drawn.marks, grid)
  for part_size in [1, 20, 1000] {
    expect arrange_marks(drawn.marks, grid, part_size) == expected
  }
}

test "the parts are the same wherever the batches end" {
  drawn = samples.cloud(1, :specks, 2500)
  grid = Grid.new(drawn.page, 600)
  batches = samples.footed(drawn.marks, grid)
  expect arrange(batches, grid, 100).parts == arrange([batches.flatten()], grid, 100).parts
}

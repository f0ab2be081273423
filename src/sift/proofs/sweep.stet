// Why a mark that a sweep doesn't need for the snapped figure is hidden there.
part of sweep

// The right or top edge of a mark's box, once it's snapped.
spec fn Sweep.edge(self, center: Int) -> Int {
  rounded(center * @grid.dpi + 360_000 * @snapped.size)
}

spec fn Sweep.covers(self, right: Int, top: Int, column: Int, row: Int) -> Bool {
  @snapped.mark_at(right - @snapped.size, top).covers(column, row)
}

pub spec fn Sweep.is_sound(self) -> Bool {
  can_follow(@grid, @like)
    and @latest.get(0) == i32(-1)
    and @snapped.shape == @like.shape
    and @snapped.size == @grid.snapped_size(@like.size)
    and @snapped.page_height == @grid.height
    and (every x: i32 {
      if @xs.has(x) {
        0 <= @grid.pixel_at(x) < @grid.width and (@edge(x) - @edge(@like.x)).abs() <= 30_000
      }
    })
    and every y: i32 {
      if @ys.has(y) { 0 <= @grid.pixel_at(y) < @grid.height }
    }
}

spec fn Sweep.is_like(self, other: Sweep) -> Bool {
  @grid == other.grid
    and @like == other.like
    and @xs == other.xs
    and @ys == other.ys
    and is_same_kind(@snapped, other.snapped)
}

spec fn is_same_kind(a: SnappedSkyline, b: SnappedSkyline) -> Bool {
  a.shape == b.shape and a.size == b.size and a.page_height == b.page_height
}

spec fn Sweep.is_for(self, marks: Columns, at: Int) -> Bool {
  marks.is_even()
    and 0 <= at < marks.xs.size
    and @xs.has(marks.xs[at])
    and @ys.has(marks.ys[at])
    and marks.sizes[at] == @like.size
    and marks.looks[at] >> 24 == Int(@like.shape)
}

proof fn is_within_reach(center: Int, reach: Int, dpi: Dpi, size: Int) {
  require reach == (skyline.max_column - 1) * units_per_inch / dpi
  claim every x in center - reach..center + reach {
    (rounded(x * dpi + 360_000 * size) - rounded(center * dpi + 360_000 * size)).abs()
      <= skyline.max_column
  }
}

proof fn edges_are_on_page(sweep: Sweep, x: i32, y: i32) {
  require sweep.is_sound(), sweep.xs.has(x), sweep.ys.has(y)
  claim 0 < sweep.edge(x) < 1 << 22 and 0 < sweep.edge(y) < 1 << 22
  claim (sweep.edge(x) - sweep.edge(sweep.like.x)).abs() <= 30_000
}

spec fn are_drawn(before: [u8], after: [u8]) -> Bool {
  after.size == before.size
    and every k, need in after { need == before[k] or (need == for_drawn and before[k] == 0) }
}

spec fn keep_taken(before: [u8], after: [u8]) -> Bool {
  after.size == before.size
    and every k, need in after { (need < not_taken) == (before[k] < not_taken) }
}

spec fn Sweep.has_in_range(self, xs: [i32], ys: [i32], needs: [u8]) -> Bool {
  xs.size == needs.size and ys.size == needs.size and every k, need in needs {
    need == not_taken or (need < not_taken and @xs.has(xs[k]) and @ys.has(ys[k]))
  }
}

spec fn Sweep.is_before(
  self,
  xs: [i32],
  ys: [i32],
  needs: [u8],
  at: Int,
  column: Int,
  row: Int,
) -> Bool {
  @knows(column, row) or any k in max(at + 1, 0)..min(needs.size, min(xs.size, ys.size)) {
    needs[k] < not_taken and @covers(@edge(xs[k]), @edge(ys[k]), column, row)
  }
}

// Whether the marks from a position on have been swept rightly, and left the sweep as `after` is.
spec fn Sweep.has_swept(self, after: Sweep, xs: [i32], ys: [i32], needs: [u8], from: Int) -> Bool {
  xs.size == needs.size
    and ys.size == needs.size
    and from >= 0
    and (every column: Int, row: Int {
      if after.knows(column, row) { @is_before(xs, ys, needs, from - 1, column, row) }
    })
    and every k in from..needs.size, row in 0..@grid.height, column: Int {
      if needs[k] < for_snapped and @covers(@edge(xs[k]), @edge(ys[k]), column, row) {
        @is_before(xs, ys, needs, k, column, row)
      }
    }
}

spec fn Sweep.has_corner(self, x: i32, y: i32, need: u8, right: i32, top: u32) -> Bool {
  if need >= not_taken {
    right == -1 and top == 0
  } else {
    right == @edge(x)
      and top == @edge(y)
      and right > 0
      and top > 0
      and (right - @edge(@like.x)).abs() <= 30_000
  }
}

spec fn are_fresh(
  rights: [i32; chunk_size],
  rows: [u32; chunk_size],
  before: [i32],
  after: [i32],
  fresh: [u8],
  from: Int,
) -> Bool {
  after.size == before.size
    and from >= 0
    and (every j in 0..fresh.size, i in 0..j { fresh[i] > fresh[j] })
    and (every k in fresh { k >= from and differs(rights, rows, before, k) })
    and (every row, right in after {
      right == before[row] or any k in from..chunk_size { rows[k] == row and rights[k] == right }
    })
    and every k in from..chunk_size {
      fresh.any(listed => listed == k)
        or before.get(rows[k]) == rights[k]
        or any j in k + 1..chunk_size { rows[j] == rows[k] and rights[j] == rights[k] }
    }
}

// Whether a mark isn't where the last in its row was before the chunk, or some other mark isn't.
spec fn differs(rights: [i32; chunk_size], rows: [u32; chunk_size], before: [i32], k: u8) -> Bool {
  before.get(rows[k]) != rights[k]
    or any j in 0..chunk_size { rows[j] == rows[k] and rights[j] != rights[k] }
}

spec fn Sweep.is_under(
  self,
  rights: [i32; chunk_size],
  rows: [u32; chunk_size],
  painted: [u8],
  column: Int,
  row: Int,
) -> Bool {
  @knows(column, row) or any k in painted { @covers(rights[k], rows[k], column, row) }
}

spec fn Sweep.has_painted(
  self,
  skyline: SnappedSkyline,
  rights: [i32; chunk_size],
  rows: [u32; chunk_size],
  needs: [u8],
  painted: [u8],
) -> Bool {
  needs.size == chunk_size
    and (every column: Int, row: Int {
      if skyline.has(column - @edge(@like.x) + @snapped.size, row) {
        @is_under(rights, rows, painted, column, row)
      }
    })
    and every i in 0..painted.size, row in 0..@grid.height, column: Int {
      k = painted[i]
      if needs[k] < for_snapped and @covers(rights[k], rows[k], column, row) {
        @is_under(rights, rows, painted[..i], column, row)
      }
    }
}

proof fn one_is_painted(
  sweep: Sweep,
  before: SnappedSkyline,
  after: SnappedSkyline,
  rights: [i32; chunk_size],
  rows: [u32; chunk_size],
  earlier: [u8],
  needs: [u8],
  fresh: [u8],
  done: Int,
) {
  require 0 <= done < fresh.size, sweep.has_painted(before, rights, rows, earlier, fresh[..done])

  spec k = fresh[done]
  spec mark = sweep.snapped.mark_at(rights[k] - sweep.edge(sweep.like.x), rows[k])

  require needs.size == chunk_size, every j, need in needs { need >= earlier[j] }
  require every column: Int, row: Int {
    if after.has(column, row) { before.has(column, row) or mark.covers(column, row) }
  }

  require needs[k] >= for_snapped or every row in 0..sweep.grid.height, column: Int {
    if mark.covers(column, row) { before.has(column, row) }
  }

  claim sweep.has_painted(after, rights, rows, needs, fresh[..done + 1])

  prove every column: Int, row: Int {
    mark.covers(column - sweep.edge(sweep.like.x) + sweep.snapped.size, row)
      == sweep.covers(rights[k], rows[k], column, row)
  }
}

proof fn fresh_are_enough(
  before: Sweep,
  after: Sweep,
  xs: [i32],
  ys: [i32],
  rights: [i32; chunk_size],
  rows: [u32; chunk_size],
  needs: [u8],
  fresh: [u8],
) {
  require xs.size == chunk_size, ys.size == chunk_size, needs.size == chunk_size
  require after.is_like(before), before.is_sound()
  require every k in 0..chunk_size {
    before.has_corner(xs[k], ys[k], needs[k], rights[k], rows[k])
  }

  require are_fresh(rights, rows, before.latest, after.latest, fresh, 0)
  require before.has_painted(after.snapped, rights, rows, needs, fresh)
  claim after.is_sound() and before.has_swept(after, xs, ys, needs, 0)

  prove every k in fresh { needs[k] < not_taken }
  prove every k in 0..chunk_size, row in 0..before.grid.height, column: Int {
    if needs[k] < for_snapped and before.covers(rights[k], rows[k], column, row) {
      before.is_before(xs, ys, needs, k, column, row)
    }
  } by {
    if fresh.find_where(listed => listed == k) is some(i) {
      prove before.is_under(rights, rows, fresh[..i], column, row)
    }
  }
}

proof fn chunk_is_swept(
  first: Sweep,
  before: Sweep,
  after: Sweep,
  xs: [i32],
  ys: [i32],
  earlier: [u8],
  needs: [u8],
  number: Int,
) {
  spec (start, end) = (chunk_size * number, chunk_size * number + chunk_size)

  require before.is_like(first),
    first.has_swept(before, xs, ys, earlier, end),
    0 <= start,
    end <= needs.size
  require keep_taken(earlier, needs), every k in end..needs.size { needs[k] == earlier[k] }
  require before.has_swept(after, xs[start..end], ys[start..end], needs[start..end], 0)

  claim first.has_swept(after, xs, ys, needs, start)

  prove every k in start - 1..end, column: Int, row: Int {
    if before.is_before(xs[start..end], ys[start..end], needs[start..end], k - start, column, row) {
      first.is_before(xs, ys, needs, k, column, row)
    }
  }

  prove every k in start..end, row in 0..first.grid.height, column: Int {
    if needs[k] < for_snapped and first.covers(first.edge(xs[k]), first.edge(ys[k]), column, row) {
      first.is_before(xs, ys, needs, k, column, row)
    }
  }
}

proof fn taken_is_placed(sweep: Sweep, marks: Columns, at: Int) {
  require sweep.is_sound(), sweep.is_for(marks, at)
  claim marks.xs[at].abs() <= figure.max_coordinate and marks.ys[at].abs() <= figure.max_coordinate
  claim every mark: Packed {
    if marks.has(at, mark) {
      not sweep.grid.can_hide_alone(mark)
        and sweep.grid.snapped(mark)
          == sweep.snapped.mark_at(sweep.edge(mark.x) - sweep.snapped.size, sweep.edge(mark.y))
    }
  }
}

proof fn swept_are_buried(
  before: Sweep,
  after: Sweep,
  given: Columns,
  marks: Columns,
  needs: [u8],
) {
  require before.is_sound(), given.is_even(), marks.is_padded(given), needs.size == marks.xs.size
  require every at, need in needs { (need < not_taken) == before.is_for(marks, at) }
  require before.has_swept(after, marks.xs, marks.ys, needs, 0)
  claim every column: Int, row: Int {
    if after.knows(column, row) { before.is_taken(given, -1, column, row) }
  }

  claim every at in 0..needs.size, mark: Packed {
    if given.has(at, mark) and needs[at] < for_snapped { before.buries(given, at, mark) }
  } by {
    taken_is_placed(before, marks, at)
    prove marks.has(at, mark)
  }

  prove every k in 0..needs.size, at in -1..k, column: Int, row: Int {
    if needs[k] < not_taken
        and before.covers(before.edge(marks.xs[k]), before.edge(marks.ys[k]), column, row) {
      before.is_taken(given, at, column, row)
    }
  } by {
    taken_is_placed(before, marks, k)
    prove marks.has(k, marks.get(k)) and given.has(k, marks.get(k))
  }
}

spec fn are_kept(marks: Columns, needs: [u8], from: Int, to: Int, sifted: Sifted) -> Bool {
  every at in max(from, 0)..min(to, needs.size), mark: Packed {
    if marks.has(at, mark) and needs[at] != 0 {
      needs[at] < skips.size and is_kept(sifted, mark, skips[needs[at]])
    }
  }
}

// Sifts marks that sweep across the page, as they do when they're sorted by x.
//
// Each such mark is at the edge of those in front, where a mask with any margin would keep them
// all. But what's covered near that edge is mostly one span in each row, which is what a skyline
// holds.

part proofs/sweep

import masks
import ../marks/columns { Columns, Packed, not_drawn, not_snapped, shape_shift }
import ../marks/figure { Coordinate, Mark }
import ../marks/grid { Dpi, Grid, rounded, units_per_inch }
import ../marks/group { Scale, take_last_lane }
import ../marks/raster { subpixel_bits, subpixels }
import ./sifted { Sifted }
import ./skyline { DrawnSkyline, Range, SnappedSkyline }

// Returns whether nearly all of a sample are like a typical mark, and in a narrow strip around it.
pub fn suits(sample: [Mark], typical: Mark, grid: Grid) -> Bool {
  claim if result and grid.is_page() { can_follow(grid, typical) }

  others = sample.count(
    mark => not is_like(mark, typical) or (Int(mark.x) - typical.x).abs() > 2 * typical.size
  )
  others <= 1
    and not grid.limits().can_hide_alone(Packed.of(typical))
    and grid.snap(typical).size <= skyline.max_size
}

pub spec fn can_follow(grid: Grid, like: Mark) -> Bool {
  grid.is_page()
    and not grid.can_hide_alone(Packed.of(like))
    and grid.snapped_size(like.size) <= skyline.max_size
}

fn is_like(mark: Mark, other: Mark) -> Bool {
  mark.size == other.size and mark.shape == other.shape
}

// It takes the marks that are like one, and are centered on the page within some distance of it.
pub type Sweep {
  pub readonly grid: Grid,
  like: Mark,
  xs: Range,
  ys: Range,
  drawn: DrawnSkyline,
  snapped: SnappedSkyline,

  // For each row, where a drawn mark is known to be hidden, and where the last snapped one was.
  hidden: List<Range>,
  latest: List<i32>,
}

// Whether it takes a pixel of the snapped figure to be covered.
pub spec fn Sweep.knows(self, column: Int, row: Int) -> Bool {
  @snapped.has(column - @edge(@like.x) + @snapped.size, row)
    or any top, right in @latest { right >= 0 and @covers(right, top, column, row) }
}

// Whether it knew that a pixel is covered, or one of the marks after a position covers it.
pub spec fn Sweep.is_taken(self, marks: Columns, at: Int, column: Int, row: Int) -> Bool {
  @knows(column, row) or any front: Int, mark: Packed {
    front > at and marks.has(front, mark) and @grid.snapped(mark).covers(column, row)
  }
}

// Whether a mark is hidden when it's snapped, and so large that it must overlap what hides it.
pub spec fn Sweep.buries(self, marks: Columns, at: Int, mark: Packed) -> Bool {
  not @grid.can_hide_alone(mark) and every column: Int, row: Int {
    if @grid.has(column, row) and @grid.snapped(mark).covers(column, row) {
      @is_taken(marks, at, column, row)
    }
  }
}

pub spec fn is_kept(sifted: Sifted, mark: Packed, flag: u32) -> Bool {
  sifted.has(Packed { ..mark, look: mark.look | flag })
}

pub fn Sweep.new(grid: Grid, like: Mark) -> Sweep {
  claim result.grid == grid and if can_follow(grid, like) { result.is_sound() }
  claim every column: Int, row: Int { not result.knows(column, row) }

  size = grid.snap(like).size
  reach = (skyline.max_column - 1) * units_per_inch / grid.dpi
  left = max(like.x - reach, 0)
  limits = grid.limits()
  right = min(like.x + reach, limits.width)
  proof is_within_reach(like.x, reach, grid.dpi, size)
  Sweep {
    grid,
    like,
    xs: Range { start: i32(left), count: u32(right - left) },
    ys: Range { count: limits.height },
    drawn: DrawnSkyline.new(like.shape, grid.outline(like).radius, grid.height),
    snapped: SnappedSkyline.new(like.shape, size, grid.height),
    hidden: List.filled(grid.height + 1, Range {}),
    latest: List.filled(grid.height + size + 1, -1),
  }
}

pub fn Sweep.takes(self, mark: Mark) -> Bool { is_like(mark, @like) and @xs.has(mark.x) }

// Marks are taken this many at a time, so that a u8 can say where one is among them.
const chunk_size = 256

// A mark's needs have a bit for each picture that it may make a difference to.
const for_drawn = 1
const for_snapped = 2
const not_taken = 4

// What's added to the look of a mark that's kept, for each of its needs.
const skips: [u32; 5] = [0, not_snapped, not_drawn, 0, 0]

// The marks are in painting order, and are behind all those of the calls before.
pub simd fn Sweep.sift(edit self, edit marks: Columns, edit sifted: Sifted) {
  spec is_usable = (old self).is_sound() and (old marks).is_even()
  claim @grid == old @grid and sifted.has_all_of(old sifted) and if is_usable { @is_sound() }
  claim if is_usable {
    every column: Int, row: Int {
      if @knows(column, row) { (old self).is_taken(old marks, -1, column, row) }
    }
  }

  // A mark is only dropped, or left out of the snapped figure, if it's buried.
  claim if is_usable {
    every at: Int, mark: Packed {
      if (old marks).has(at, mark) {
        sifted.has(mark)
          or is_kept(sifted, mark, not_drawn)
          or (old self).buries(old marks, at, mark)
      }
    }
  }

  // And if it's dropped, where it was is noted.
  claim every at: Int, mark: Packed {
    if (old marks).has(at, mark) {
      sifted.has(mark)
        or is_kept(sifted, mark, not_drawn)
        or is_kept(sifted, mark, not_snapped)
        or sifted.has_noted(@grid.reach_of(mark.mark()))
    }
  }

  (count, look) = (marks.count(), marks.looks[0])
  var differences = u32(0)
  for other in marks.looks { differences |= other ^ look }

  // Those that it doesn't take are all needed, and so are the zeros that fill the last chunk.
  chunk_count = count.ceil_div(chunk_size)
  marks.resize(chunk_size * chunk_count)
  var needs = List.filled(marks.count(), u8(0))
  (xs, ys) = (marks.xs[..needs.size], marks.ys[..needs.size])
  (sizes, looks) = (marks.sizes[..needs.size], marks.looks[..needs.size])
  (x_range, y_range, size, shape) = (@xs, @ys, i32(@like.size), u32(Int(@like.shape)))
  for at, edit need in needs {
    is_taken = x_range.has(xs[at])
      & y_range.has(ys[at])
      & (sizes[at] == size)
      & (looks[at] >> shape_shift == shape)
    need = if is_taken { 0 } else { not_taken }
  }

  spec taken = needs
  prove every at, need in taken {
    need == if @is_for(marks, at) { 0 } else { not_taken }
  }

  // Marks of one color draw the same picture in any order, and fewer are needed if those that have
  // swept the farthest come first.
  is_front_first = differences != 0
  for step in 0..chunk_count {
    invariant self == Sweep { ..old self, drawn: @drawn, hidden: @hidden }
    invariant are_drawn(taken, needs)

    number = if is_front_first { chunk_count - 1 - step } else { step }
    @add_drawn(
      xs.chunk(number, chunk_size),
      ys.chunk(number, chunk_size),
      edit needs.chunk(number, chunk_size),
      is_front_first,
    )
  }

  for number in reverse 0..chunk_count {
    invariant @is_like(old self) and keep_taken(taken, needs)
    invariant every at in 0..chunk_size * number {
      needs[at] < for_snapped or needs[at] == not_taken
    }

    invariant if is_usable {
      @is_sound() and (old self).has_swept(self, xs, ys, needs, chunk_size * number)
    }

    spec (before, earlier) = (self, needs)
    spec (start, end) = (chunk_size * number, chunk_size * number + chunk_size)
    prove if is_usable {
      @has_in_range(xs[start..end], ys[start..end], needs[start..end])
    }

    @add_snapped(
      xs.chunk(number, chunk_size),
      ys.chunk(number, chunk_size),
      edit needs.chunk(number, chunk_size),
    )

    proof if is_usable {
      chunk_is_swept(old self, before, self, xs, ys, earlier, needs, number)
    }
  }

  @keep_needed(marks, count, needs, edit sifted)
  proof if is_usable { swept_are_buried(old self, self, old marks, marks, needs) }
}

simd fn Sweep.add_drawn(edit self, xs: [i32], ys: [i32], edit needs: [u8], is_front_first: Bool) {
  require xs.size == chunk_size, ys.size == chunk_size, needs.size == chunk_size
  claim self == Sweep { ..old self, drawn: @drawn, hidden: @hidden }
  claim every k, need in needs {
    need == (old needs)[k] or (need == for_drawn and (old needs)[k] == 0)
  }

  scale = Scale.new(@grid.dpi * subpixels)
  var positions = [i32(0); chunk_size], rows = [u32(0); chunk_size]
  for k in 0..chunk_size {
    positions[k] = scale.nearest(xs[k])
    rows[k] = if needs[k] == 0 { u32.wrap(scale.nearest(ys[k]) >> subpixel_bits) } else { 0 }
  }

  edit hidden = @hidden[..]
  var unsure = [u8(0); chunk_size], count = u16(0)
  for k in 0..chunk_size {
    unsure[u8.wrap(count)] = u8(k)
    count +%= u16(not hidden[rows[k]].has(positions[k]))
  }

  if is_front_first { unsure[..count].reverse() }
  for k in unsure[..count] {
    (x, row) = (positions[k], rows[k])
    if needs[k] != 0 or hidden[row].has(x) { continue }
    hidden[row] = @drawn.hidden_range(row)
    if hidden[row].has(x) { continue }
    @drawn.paint(x, row)
    needs[k] = for_drawn
  }
}

simd fn Sweep.add_snapped(edit self, xs: [i32], ys: [i32], edit needs: [u8]) {
  require xs.size == chunk_size, ys.size == chunk_size, needs.size == chunk_size
  spec is_usable = (old self).is_sound() and (old self).has_in_range(xs, ys, old needs)
  claim @is_like(old self) and keep_taken(old needs, needs)
  claim if is_usable { @is_sound() and (old self).has_swept(self, xs, ys, needs, 0) }

  // This gives the right and top edges of a mark's box, which are past row 0 if it's taken.
  like = @grid.snap(@like)
  scale = Scale.new(@grid.dpi)
  var rights = [i32(0); chunk_size], rows = [u32(0); chunk_size]
  for k in 0..chunk_size {
    invariant if is_usable {
      every j in 0..k { @has_corner(xs[j], ys[j], needs[j], rights[j], rows[j]) }
    }

    proof if is_usable and needs[k] != not_taken { edges_are_on_page(self, xs[k], ys[k]) }
    rights[k] = if needs[k] == not_taken { -1 } else { scale.nearest(xs[k], like.size) }
    rows[k] = if needs[k] == not_taken { 0 } else { u32.wrap(scale.nearest(ys[k], like.size)) }
  }

  prove if is_usable {
    like.size == @snapped.size and like.left + like.size == @edge(@like.x)
  }

  var fresh = [u8(0); chunk_size]
  count = list_fresh(rights, rows, edit @latest, edit fresh)
  origin = like.left + like.size
  for done, k in fresh[..count] {
    invariant @is_like(old self) and keep_taken(old needs, needs)
    invariant if is_usable {
      (old self).has_painted(@snapped, rights, rows, needs, fresh[..done])
    }

    spec (before, earlier) = (@snapped, needs)
    shows = @snapped.paint(i16(Int(rights[k]) - origin), rows[k])
    needs[k] |= for_snapped * u8(shows)
    proof if is_usable {
      one_is_painted(old self, before, @snapped, rights, rows, earlier, needs, fresh[..count], done)
    }
  }

  proof if is_usable {
    fresh_are_enough(old self, self, xs, ys, rights, rows, needs, fresh[..count])
  }
}

// Lists the marks, front first, that aren't just where the last in their row was, and counts them.
inline fn list_fresh(
  rights: [i32; chunk_size],
  rows: [u32; chunk_size],
  edit latest: [i32],
  edit fresh: [u8; chunk_size],
) -> u16 {
  claim result <= chunk_size and are_fresh(rights, rows, old latest, latest, fresh[..result], 0)

  var count = u16(0)
  for k in reverse 0..chunk_size {
    fresh[u8.wrap(count)] = u8(k)
    count +%= u16(replace(edit latest[rows[k]], rights[k]) != rights[k])
  }

  count
}

simd fn Sweep.keep_needed(self, marks: Columns, count: Size, needs: [u8], edit sifted: Sifted) {
  proved require needs.size % 64 == 0 and count <= needs.size
  claim sifted.has_all_of(old sifted) and are_kept(marks, needs, 0, count, sifted)
  claim every at in 0..count, mark: Packed {
    if marks.has(at, mark) and needs[at] == 0 and mark.size == @like.size {
      sifted.has_noted(@grid.reach_of(mark.mark()))
    }
  }

  for start in reverse 0..needs.size / 64 {
    invariant sifted.has_all_of(old sifted) and are_kept(marks, needs, 64 * start, count, sifted)

    lanes = needs.chunk(start, 64)
    var kept = masks.bitmask_x64(k => lanes[k] != 0)
    while kept != 0 {
      invariant sifted.has_all_of(old sifted)
        and are_kept(marks, needs, 64 * start + 64, count, sifted)
      invariant every k in 0..64 {
        has_bit(kept, k)
          or are_kept(marks, needs, 64 * start + k, min(64 * start + k + 1, count), sifted)
      }

      k = take_last_lane(edit kept)
      if 64 * start + k < count {
        mark = marks.get(64 * start + k)
        sifted.keep(Packed { ..mark, look: mark.look | skips[lanes[k]] })
      }
    }
  }

  (xs, ys) = (marks.xs[..needs.size], marks.ys[..needs.size])
  var left = i32.max_value(), bottom = i32.max_value(), right = i32(0), top = i32(0)
  for at, need in needs {
    invariant every done in 0..at {
      if needs[done] == 0 { left <= xs[done] <= right and bottom <= ys[done] <= top }
    }

    left = min(left, if need == 0 { xs[at] } else { i32.max_value() })
    bottom = min(bottom, if need == 0 { ys[at] } else { i32.max_value() })
    right = max(right, if need == 0 { xs[at] } else { 0 })
    top = max(top, if need == 0 { ys[at] } else { 0 })
  }

  if left > right { return }
  lowest = @grid.reach_of(Mark { ..@like, x: Coordinate(left), y: Coordinate(bottom) })
  highest = @grid.reach_of(Mark { ..@like, x: Coordinate(right), y: Coordinate(top) })
  sifted.note_dropped(lowest.hull(highest))
}

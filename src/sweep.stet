// Sifts marks that sweep across the page, as they do when they're sorted by x.
//
// Each such mark is at the edge of those in front, where a mask with any margin would keep them
// all. But what's covered near that edge is mostly one span in each row, which is what a skyline
// holds.

import masks
import ./columns { Columns, Packed, not_drawn, not_snapped }
import ./figure { Coordinate, Mark }
import ./grid { Grid, units_per_inch }
import ./group { Scale }
import ./raster { subpixel_bits, subpixels }
import ./sifted { Sifted }
import ./skyline { Range }

// Returns whether nearly all of a sample are like a typical mark, and in a narrow strip around it.
pub fn suits(sample: [Mark], typical: Mark, grid: Grid) -> Bool {
  others = sample.count(
    mark => not is_like(mark, typical) or (Int(mark.x) - typical.x).abs() > 2 * typical.size
  )
  others <= 1
    and not grid.limits().can_hide_alone(Packed.of(typical))
    and grid.snap(typical).size <= skyline.max_size
}

fn is_like(mark: Mark, other: Mark) -> Bool {
  mark.size == other.size and mark.shape == other.shape
}

// It takes the marks that are like one, and are centered on the page within some distance of it.
pub type Sweep {
  grid: Grid,
  like: Mark,
  xs: Range,
  ys: Range,
  drawn: skyline.Drawn,
  snapped: skyline.Snapped,

  // For each row, where a drawn mark is known to be hidden, and where the last snapped one was.
  hidden: List<Range>,
  latest: List<i32>,
}

pub fn Sweep.new(grid: Grid, like: Mark) -> Sweep {
  size = grid.snap(like).size
  reach = (skyline.max_column - 1) * units_per_inch / grid.dpi
  left = max(like.x - reach, 0)
  right = min(like.x + reach, grid.limits().width)
  Sweep {
    grid,
    like,
    xs: Range { start: i32(left), count: u32(right - left) },
    ys: Range { count: grid.limits().height },
    drawn: skyline.Drawn.new(like.shape, grid.outline(like).radius, grid.height),
    snapped: skyline.Snapped.new(like.shape, size, grid.height),
    hidden: List.filled(grid.height + 1, Range {}),
    latest: List.filled(grid.height + size + 1, -1),
  }
}

pub fn Sweep.takes(self, mark: Mark) -> Bool { is_like(mark, @like) and @xs.has(mark.x) }

const group_size = 256

// A mark's needs have a bit for each picture that it may make a difference to.
const for_drawn = 1
const for_snapped = 2
const not_taken = 4

// What's added to the look of a mark that's kept, for each of its needs.
const skips: [u32; 5] = [0, not_snapped, not_drawn, 0, 0]

// The marks are in painting order, and are behind all those of the calls before.
pub simd fn Sweep.sift(edit self, edit marks: Columns, edit sifted: Sifted) {
  (count, look) = (marks.count(), marks.looks[0])
  var differences = u32(0)
  for other in marks.looks { differences |= other ^ look }

  // Those that it doesn't take are all needed, and so are the zeros that fill the last group.
  group_count = count.ceil_div(group_size)
  marks.resize(group_size * group_count)
  var needs = List.filled(marks.count(), u8(0))
  (xs, ys) = (marks.xs[..needs.size], marks.ys[..needs.size])
  (sizes, looks) = (marks.sizes[..needs.size], marks.looks[..needs.size])
  (x_range, y_range, size, shape) = (@xs, @ys, i32(@like.size), u32(Int(@like.shape)))
  for at, edit need in needs {
    is_taken =
      x_range.has(xs[at]) & y_range.has(ys[at]) & (sizes[at] == size) & (looks[at] >> 24 == shape)
    need = if is_taken { 0 } else { not_taken }
  }

  // Marks of one color draw the same picture in any order, and fewer are needed if those that have
  // swept the farthest come first.
  is_front_first = differences != 0
  for step in 0..group_count {
    number = if is_front_first { group_count - 1 - step } else { step }
    @add_drawn(
      xs.chunk(number, group_size),
      ys.chunk(number, group_size),
      edit needs.chunk(number, group_size),
      is_front_first,
    )
  }

  for number in reverse 0..group_count {
    @add_snapped(
      xs.chunk(number, group_size),
      ys.chunk(number, group_size),
      edit needs.chunk(number, group_size),
    )
  }

  @keep_needed(marks, count, needs, edit sifted)
}

simd fn Sweep.add_drawn(edit self, xs: [i32], ys: [i32], edit needs: [u8], is_front_first: Bool) {
  require xs.size == group_size, ys.size == group_size, needs.size == group_size

  scale = Scale.new(@grid.dpi * subpixels)
  var positions = [i32(0); group_size], rows = [u32(0); group_size]
  for k in 0..group_size {
    positions[k] = scale.nearest(xs[k])
    rows[k] = if needs[k] == 0 { u32.wrap(scale.nearest(ys[k]) >> subpixel_bits) } else { 0 }
  }

  edit hidden = @hidden[..]
  var unsure = [u8(0); group_size], count = u16(0)
  for k in 0..group_size {
    unsure[u8.wrap(count)] = u8(k)
    count +%= u16(not hidden[rows[k]].has(positions[k]))
  }

  if is_front_first { unsure[..count].reverse() }
  for k in unsure[..count] {
    (x, row) = (positions[k], rows[k])
    if needs[k] != 0 or hidden[row].has(x) { continue }
    hidden[row] = @drawn.hidden_range(row)
    if hidden[row].has(x) { continue }
    @drawn.paint(x, row)
    needs[k] = for_drawn
  }
}

simd fn Sweep.add_snapped(edit self, xs: [i32], ys: [i32], edit needs: [u8]) {
  require xs.size == group_size, ys.size == group_size, needs.size == group_size

  // This gives the right and top edges of a mark's box, which are past row 0 if it's taken.
  like = @grid.snap(@like)
  scale = Scale.new(@grid.dpi)
  var rights = [i32(0); group_size], rows = [u32(0); group_size]
  for k in 0..group_size {
    rights[k] = if needs[k] == not_taken { -1 } else { scale.nearest(xs[k], like.size) }
    rows[k] = if needs[k] == not_taken { 0 } else { u32.wrap(scale.nearest(ys[k], like.size)) }
  }

  edit latest = @latest[..]
  var fresh = [u8(0); group_size], count = u16(0)
  for k in reverse 0..group_size {
    fresh[u8.wrap(count)] = u8(k)
    count +%= u16(replace(edit latest[rows[k]], rights[k]) != rights[k])
  }

  origin = like.left + like.size
  for k in fresh[..count] {
    needs[k] |= for_snapped * u8(@snapped.paint(i16(Int(rights[k]) - origin), rows[k]))
  }
}

simd fn Sweep.keep_needed(self, marks: Columns, count: Size, needs: [u8], edit sifted: Sifted) {
  for start in reverse 0..needs.size / 64 {
    lanes = needs.chunk(start, 64)
    var kept = masks.bitmask_x64(k => lanes[k] != 0)
    while kept != 0 {
      k = kept.bit_width() - 1
      kept ^= u64(1) << k
      if 64 * start + k < count {
        mark = marks.get(64 * start + k)
        sifted.keep(Packed { ..mark, look: mark.look | skips[lanes[k]] })
      }
    }
  }

  (xs, ys) = (marks.xs[..needs.size], marks.ys[..needs.size])
  var left = i32.max_value(), bottom = i32.max_value(), right = i32(0), top = i32(0)
  for at, need in needs {
    left = min(left, if need == 0 { xs[at] } else { i32.max_value() })
    bottom = min(bottom, if need == 0 { ys[at] } else { i32.max_value() })
    right = max(right, if need == 0 { xs[at] } else { 0 })
    top = max(top, if need == 0 { ys[at] } else { 0 })
  }

  if left > right { return }
  for (x, y) in [(left, bottom), (right, top)] {
    sifted.note_dropped(@grid.reach_of(Mark { ..@like, x: Coordinate(x), y: Coordinate(y) }))
  }
}

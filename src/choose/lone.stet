// Finds the lone marks, which overlap no other as they were drawn, with a tree of bounding boxes.

import parallel
import ../marks/batch { Batch, Place, mark_at }
import ../marks/columns { Packed, shape_number }
import ../marks/figure { Coordinate, Length, Mark, Shape }
import ../marks/overlap
import ../marks/rules
import ../util/curve

pub spec fn are_rising(indexes: [u16]) -> Bool {
  every j in 0..indexes.size, i in 0..j { indexes[i] < indexes[j] }
}

pub spec fn is_among(place: Place, candidates: [[u16]]) -> Bool {
  place.batch < candidates.size and candidates[place.batch].has(place.index)
}

// Returns those of the candidates that overlap no other mark, in no particular order. They're given
// as positions in each batch, in rising order.
pub fn find_among(batches: [Batch], candidates: [[u16]]) -> List<Place> {
  proved require candidates.size == batches.size
    and every indexes in candidates { are_rising(indexes) }
  claim every place: Place {
    if is_among(place, candidates) and not rules.overlaps_another(batches, place) {
      result.has(place)
    }
  }

  var boxes = List<Bounds>()
  for number, indexes in candidates {
    invariant every b in 0..number, index in candidates[b] {
      index < batches[b].size and not boxes.is_empty()
    }

    for done, index in indexes {
      invariant every b in 0..number, other in candidates[b] {
        other < batches[b].size and not boxes.is_empty()
      }

      invariant every other in indexes[..done] {
        other < batches[number].size and not boxes.is_empty()
      }

      boxes.push(box_of(batches[number][index]))
    }
  }

  if boxes.is_empty() { return [] }

  // There are usually few candidates, and then most marks needn't be sorted into the tree at all.
  map = CoarseMap.around(boxes)
  by_batch = parallel.filled_by(
    batches.size,
    number => entries_near(batches, u32(number), candidates[number], map),
  )
  nearby = by_batch.flatten()
  prove every number, indexes in candidates {
    every index in indexes {
      nearby.has(candidate_at(batches, Place { batch: u32(number), index }))
    }
  } by {
    prove by_batch[number].has(candidate_at(batches, Place { batch: u32(number), index }))
  }

  prove every entry in nearby { entry.is_from(batches) }
  lone_entries(nearby)
}

fn lone_entries(take entries: List<Entry>) -> List<Place> {
  claim every entry in entries {
    if entry.is_candidate {
      result.has(entry.place()) or any other in entries { entry.shares_point(other) }
    }
  }

  tree = Tree.new(entries)
  answers = parallel.filled_by(tree.entries.size, at => {
    tree.entries[at].is_candidate and not tree.has_overlap(at)
  })

  var found = List<Place>()
  for at, is_lone in answers {
    invariant every done in 0..at {
      if answers[done] { found.has(tree.entries[done].place()) }
    }

    if is_lone { found.push(tree.entries[at].place()) }
  }

  found
}

// Returns a batch's candidates, and its other marks that may overlap any candidate.
fn entries_near(batches: [Batch], number: u32, candidates: [u16], map: CoarseMap) -> List<Entry> {
  proved require number < batches.size and are_rising(candidates)
  proved require every index in candidates { index < batches[number].size }
  claim every entry in result { entry.is_from(batches) }
  claim every index in candidates {
    result.has(candidate_at(batches, Place { batch: number, index }))
  }

  var entries = List<Entry>(), next = 0
  for index, mark in batches[number] {
    invariant 0 <= next <= candidates.size and every later in candidates[next..] { later >= index }

    is_candidate = candidates.get(next) == u16(index)
    if is_candidate { next += 1 }
    if is_candidate or map.may_meet(box_of(mark)) {
      entries.push(Entry { mark, batch: number, index: u16(index), is_candidate })
    }
  }

  entries
}

data Entry { mark: Packed, batch: u32, index: u16, is_candidate: Bool }

fn Entry.place(self) -> Place { Place { batch: @batch, index: @index } }

spec fn candidate_at(batches: [Batch], place: Place) -> Entry {
  require place.is_in(batches)

  Entry {
    mark: batches[place.batch][place.index],
    batch: place.batch,
    index: place.index,
    is_candidate: true,
  }
}

spec fn Entry.shares_point(self, other: Entry) -> Bool {
  other.place() != @place() and overlap.share_a_point(@mark.mark(), other.mark.mark())
}

spec fn Entry.is_from(self, batches: [Batch]) -> Bool {
  @place().is_in(batches) and @mark == mark_at(batches, @place())
}

data Bounds { left: i32, bottom: i32, right: i32, top: i32 }

fn box_of(mark: Packed) -> Bounds {
  half = (mark.size + 1) / 2
  Bounds { left: mark.x - half, bottom: mark.y - half, right: mark.x + half, top: mark.y + half }
}

fn Bounds.meets(self, other: Bounds) -> Bool {
  (@left < other.right) & (other.left < @right) & (@bottom < other.top) & (other.bottom < @top)
}

fn Bounds.union(self, other: Bounds) -> Bounds {
  Bounds {
    left: min(@left, other.left),
    bottom: min(@bottom, other.bottom),
    right: max(@right, other.right),
    top: max(@top, other.top),
  }
}

const max_cells = 256

// A coarse map of where some boxes are. `before[row][column]` counts the cells that they touch
// below that row and left of that column, so four lookups count those in any rectangle.
type CoarseMap { bounds: Bounds, cell_bits: Int, before: List<[i32; max_cells + 1]> }

fn CoarseMap.around(boxes: [Bounds]) -> CoarseMap {
  var bounds = boxes[0]
  for box in boxes { bounds = bounds.union(box) }
  side = max(Int(bounds.right) - bounds.left, Int(bounds.top) - bounds.bottom)
  var map = CoarseMap {
    bounds,
    cell_bits: u64(side / max_cells).bit_width(),
    before: List.filled(max_cells + 1, [i32(0); max_cells + 1]),
  }

  for box in boxes {
    cells = map.cells(box)
    for row in cells.bottom..cells.top {
      map.before[row + 1][cells.left + 1..cells.right + 1].fill(1)
    }
  }

  for row in 1..=max_cells {
    var in_row = i32(0)
    for column in 1..=max_cells {
      in_row += map.before[row][column]
      map.before[row][column] = map.before[row - 1][column] + in_row
    }
  }

  map
}

// Returns the cells that a box touches, which don't include the right and top ones.
inline fn CoarseMap.cells(self, box: Bounds) -> Bounds {
  require box.meets(@bounds)

  Bounds {
    left: i32(max(Int(box.left) - @bounds.left, 0) >> @cell_bits),
    bottom: i32(max(Int(box.bottom) - @bounds.bottom, 0) >> @cell_bits),
    right: i32((Int(min(box.right, @bounds.right)) - @bounds.left) >> @cell_bits) + 1,
    top: i32((Int(min(box.top, @bounds.top)) - @bounds.bottom) >> @cell_bits) + 1,
  }
}

inline fn CoarseMap.may_meet(self, box: Bounds) -> Bool {
  if not box.meets(@bounds) { return false }
  cells = @cells(box)
  (below, above) = (cells.bottom, cells.top)
  @before[above][cells.right] - @before[above][cells.left]
    > @before[below][cells.right] - @before[below][cells.left]
}

// Sums up some marks. Each is in the box, has its center in `centers` or on their edge, and fits in
// a mark there of this size and shape.
data Envelope { box: Bounds, centers: Bounds, size: Length, shape: Shape }

fn Envelope.of(mark: Packed) -> Envelope {
  centers = Bounds { left: mark.x, bottom: mark.y, right: mark.x, top: mark.y }
  Envelope { box: box_of(mark), centers, size: mark.size, shape: mark.shape() }
}

fn Envelope.union(self, other: Envelope) -> Envelope {
  Envelope {
    box: @box.union(other.box),
    centers: @centers.union(other.centers),
    size: max(@size, other.size),
    shape: if @shape == other.shape { @shape } else { :square },
  }
}

// Returns false only if a mark overlaps none of them. The box alone would let through every mark
// that's in the empty corners around a pile.
inline fn Envelope.may_overlap(self, mark: Packed) -> Bool {
  @box.meets(box_of(mark)) and (not @is_pile() or @nearest_overlaps(mark.mark()))
}

fn Envelope.is_pile(self) -> Bool {
  max(Int(@centers.right) - @centers.left, Int(@centers.top) - @centers.bottom) < @size
}

// If any mark that fits here overlaps this one, then so does the largest whose widest row has its
// middle nearest to that of this one's. Two may be equally near.
fn Envelope.nearest_overlaps(self, mark: Mark) -> Bool {
  x = Coordinate(mark.x.clamp(@centers.left, @centers.right))
  doubled_y = 2 * Int(mark.y) + widest_row(mark.shape, mark.size) - widest_row(@shape, @size)
  for best_y in doubled_y.floor_div(2)..=doubled_y.ceil_div(2) {
    y = Coordinate(best_y.clamp(@centers.bottom, @centers.top))
    if overlap.overlaps(mark, Mark { ..mark, x, y, size: @size, shape: @shape }) { return true }
  }

  false
}

// Returns twice the height above a shape's center at which it's widest.
fn widest_row(shape: Shape, size: Length) -> Int {
  if shape is :triangle { -size } else { 0 }
}

const fan_out = 8

// Each envelope in the first level holds a run of entries, and each in a later level holds a run of
// those in the level before. The last level has just one.
type Tree { entries: List<Entry>, levels: List<List<Envelope>> }

fn Tree.new(take entries: List<Entry>) -> Tree {
  require not entries.is_empty()
  claim is_permutation(result.entries, entries)

  parallel.sort_by_int(edit entries, entry => sort_key(entry.mark))
  var levels: List<List<Envelope>> = [group(entries, entry => Envelope.of(entry.mark))]
  while levels[levels.size - 1].size > 1 {
    levels.push(group(levels[levels.size - 1], envelope => envelope))
  }

  Tree { entries, levels }
}

// Marks of very different sizes are kept apart, or a few large ones would widen every envelope. So
// are the shapes of those on about one spot, or a pile's envelopes would all be squares.
fn sort_key(mark: Packed) -> Int {
  x = u32(Int(mark.x) + figure.max_coordinate) >> 3
  y = u32(Int(mark.y) + figure.max_coordinate) >> 3
  (position, size_class) = (Int(curve.z_order(x, y)), u64(mark.size).bit_width() / 3)
  spot_bits = 2 * max(3 * size_class - 1, 0)
  (spot, within_spot) = (position >> spot_bits, position & ((1 << spot_bits) - 1))
  (size_class << 58) | ((4 * spot + shape_number(mark.look)) << spot_bits) | within_spot
}

fn group<T>(items: [T], envelope_of: fn(T) -> Envelope) -> List<Envelope> {
  items.chunks(fan_out).map(run => {
    var envelope = envelope_of(run[0])
    for item in run[1..] { envelope = envelope.union(envelope_of(item)) }
    envelope
  })
}

fn Tree.has_overlap(self, at: Size) -> Bool {
  claim if result {
    any other in @entries { @entries[at].shares_point(other) }
  }

  entry = @entries[at]

  // In a crowd, one of the entries beside it will do.
  @entries[max(at - 2, 0)..].first_items(5).any(other => entry.overlaps(other))
    or @any_near(entry.mark, other => entry.overlaps(other))
}

fn Entry.overlaps(self, other: Entry) -> Bool {
  other.place() != @place() and overlap.overlaps(@mark.mark(), other.mark.mark())
}

// Returns whether any entry passes a test, which is tried on at least those that overlap a mark.
inline fn Tree.any_near(self, mark: Packed, passes: fn(Entry) -> Bool) -> Bool {
  (box, root_level) = (box_of(mark), @levels.size - 1)
  var level = root_level, node = 0
  loop {
    if @levels[level][node].may_overlap(mark) {
      node *= fan_out
      if level > 0 {
        level -= 1
        continue
      }

      for entry in @entries[node..].first_items(fan_out) {
        if box_of(entry.mark).meets(box) and passes(entry) { return true }
      }

      node /= fan_out
    }

    // Moves on to the next sibling, or that of the nearest ancestor that has one.
    while node % fan_out == fan_out - 1 or node == @levels[level].size - 1 {
      if level == root_level { return false }
      level += 1
      node /= fan_out
    }

    node += 1
  }
}

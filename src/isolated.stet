// Finds the marks that overlap no other, with a tree of bounding boxes.

import parallel
import ./curve
import ./figure { Mark }
import ./overlap

// Returns those of the candidates that overlap no other mark, in no particular order. They're
// positions in marks.
pub fn find_among(marks: [Mark], candidates: [u32]) -> List<u32> {
  if candidates.is_empty() { return [] }
  asked = Tree.new(candidates.map(id => Entry { mark: marks[id], id }))

  // There are usually few candidates, and then most marks needn't be sorted into a tree at all.
  var nearby = List<Entry>()
  for id, is_near in parallel.map(marks, mark => asked.any_near(box_of(mark), _ => true)) {
    if is_near { nearby.push(Entry { mark: marks[id], id: u32(id) }) }
  }

  others = Tree.new(nearby)
  parallel
    .filter(asked.entries, entry => not others.any_near(box_of(entry.mark), other => {
      other.id != entry.id and overlap.overlaps(entry.mark, other.mark)
    }))
    .map(entry => entry.id)
}

data Entry { mark: Mark, id: u32 }
data Bounds { left: i32, bottom: i32, right: i32, top: i32 }

fn box_of(mark: Mark) -> Bounds {
  half = (mark.size + 1) / 2
  Bounds { left: mark.x - half, bottom: mark.y - half, right: mark.x + half, top: mark.y + half }
}

fn Bounds.meets(self, other: Bounds) -> Bool {
  (@left < other.right) & (other.left < @right) & (@bottom < other.top) & (other.bottom < @top)
}

fn Bounds.union(self, other: Bounds) -> Bounds {
  Bounds {
    left: min(@left, other.left),
    bottom: min(@bottom, other.bottom),
    right: max(@right, other.right),
    top: max(@top, other.top),
  }
}

const fan_out = 8

// Each box in the first level holds a run of entries, and each in a later level holds a run of the
// boxes in the level before. The last level has one box.
type Tree { entries: List<Entry>, levels: List<List<Bounds>> }

fn Tree.new(take entries: List<Entry>) -> Tree {
  require not entries.is_empty()

  parallel.sort_by_int(edit entries, entry => sort_key(entry.mark))
  var levels: List<List<Bounds>> = [group(entries, entry => box_of(entry.mark))]
  while levels[levels.size - 1].size > 1 { levels.push(group(levels[levels.size - 1], box => box)) }

  Tree { entries, levels }
}

// Marks of very different sizes are kept apart, or a few large ones would widen every box.
fn sort_key(mark: Mark) -> Int {
  x = u32(Int(mark.x) + figure.max_coordinate) >> 3
  y = u32(Int(mark.y) + figure.max_coordinate) >> 3
  ((u64(mark.size).bit_width() / 3) << 56) | Int(curve.z_order(x, y))
}

fn group<T>(items: [T], bounds_of: fn(T) -> Bounds) -> List<Bounds> {
  items.chunks(fan_out).map(run => {
    var bounds = bounds_of(run[0])
    for item in run[1..] { bounds = bounds.union(bounds_of(item)) }
    bounds
  })
}

// Returns whether any entry whose box meets this one passes the test.
inline fn Tree.any_near(self, box: Bounds, passes: fn(Entry) -> Bool) -> Bool {
  root_level = @levels.size - 1
  var level = root_level, node = 0
  loop {
    if @levels[level][node].meets(box) {
      node *= fan_out
      if level > 0 {
        level -= 1
        continue
      }

      for entry in @entries[node..].first_items(fan_out) {
        if box_of(entry.mark).meets(box) and passes(entry) { return true }
      }

      node /= fan_out
    }

    // Moves on to the next sibling, or that of the nearest ancestor that has one.
    while node % fan_out == fan_out - 1 or node == @levels[level].size - 1 {
      if level == root_level { return false }
      level += 1
      node /= fan_out
    }

    node += 1
  }
}

// Says what color some marks give the pixels of an area, as more are laid on top.
//
// A pile starts as one list. If that has been searched for long enough, the area is halved, and
// each half only lists the marks that touch it. An area of one block loses its buried marks
// instead. So a list's length depends on what's near the pixels that are asked about, and not on
// how large other marks are.

part proofs/pile

import ../marks/figure { Color }
import ../marks/grid { Snapped }
import ../marks/raster { Area }
import ../marks/shapes { fills, paints_at, touches }
import ../paint/block { Block }
import ./cut { Cut }

// The marks are listed back first, and lie on those of the halves. A pile's own area, its bounds,
// isn't stored. `looks` counts the marks that searches of the list have looked at.
pub data Pile { ids: List<u32> = [], halves: Box<Halves>? = none, looks: Int = 0 }

pub data Halves { cut: Cut, first: Pile = Pile {}, second: Pile = Pile {} }

// Shorter lists than these aren't worth halving, or taking the buried marks out of.
const min_halved_size = 16
const min_weeded_size = 96

// Shortening a list costs about as much as this many searches of all of it.
const searches_per_change = 4

// The color of the top mark at a pixel of the bounds.
pub spec fn Pile.color_at(self, marks: [Snapped], column: Int, row: Int) -> Color? {
  if ink(marks, @ids, 0, column, row) is some(color) { return color }
  parts = @halves else return none
  if parts.cut.is_past(column, row) {
    parts.second.color_at(marks, column, row)
  } else {
    parts.first.color_at(marks, column, row)
  }
}

pub spec fn Pile.looks_like(self, other: Pile, marks: [Snapped], bounds: Area) -> Bool {
  every column: Int, row: Int {
    if bounds.has(column, row) {
      @color_at(marks, column, row) == other.color_at(marks, column, row)
    }
  }
}

// Lays a mark on top.
pub inline fn Pile.add(edit self, marks: [Snapped], id: u32, bounds: Area) {
  claim every column: Int, row: Int {
    if bounds.has(column, row) {
      @color_at(marks, column, row)
        == color_over(marks, id, column, row, (old self).color_at(marks, column, row))
    }
  }

  mark = marks[id]
  if not touches(mark, bounds) { return }
  if mark.size >= bounds.rows.size() and fills(mark, bounds) {
    @ids.clear()
    (@halves, @looks) = (none, 0)
  }

  proof ink_of_one_more(marks, @ids, id, 0)
  @ids.push(id)
}

// Gets a pile ready to be searched. Then it has either a list or halves, and not both.
pub inline fn Pile.settle(edit self, marks: [Snapped], bounds: Area) {
  claim @looks_like(old self, marks, bounds)
  claim @halves is none or @ids.is_empty()

  if @ids.size >= min_halved_size and @looks > searches_per_change * @ids.size and @halves is none {
    if not block.can_hold(bounds) {
      @halves = Box.of(Halves { cut: Cut.halving(bounds) })
    } else if @ids.size >= min_weeded_size {
      (@ids, @looks) = (without_buried(marks, @ids, bounds), 0)
    }
  }

  if not @ids.is_empty() and edit @halves is some(parts) {
    parts.add_all(marks, replace(edit @ids, []), bounds)
  }
}

fn Halves.add_all(edit self, marks: [Snapped], ids: [u32], bounds: Area) {
  claim @has_added(old self, marks, ids, bounds)

  (first, second) = @cut.split(bounds)
  for at, id in ids {
    invariant @has_added(old self, marks, ids[..at], bounds)

    if ids.get(at + 8) is some(later) { marks.prefetch(later) }
    @first.add(marks, id, first)
    @second.add(marks, id, second)
    proof ink_of_one_more(marks, ids[..at], id, 0)
  }
}

// Many marks may end along one line, so that none fills a block there, and only a few show in it.
simd fn without_buried(marks: [Snapped], ids: [u32], bounds: Area) -> List<u32> {
  claim every column: Int, row: Int {
    if bounds.has(column, row) {
      ink(marks, result, 0, column, row) == ink(marks, ids, 0, column, row)
    }
  }

  var bare = Block.of(bounds), showing = List<u32>()
  for at, id in reverse ids {
    invariant every column: Int, row: Int {
      if bounds.has(column, row) {
        ink(marks, showing, 0, column, row) == ink(marks, ids, at, column, row)
          and bare.has(column, row) == (ink(marks, ids, at, column, row) is none)
      }
    }

    if ids.get(at - 8) is some(later) { marks.prefetch(later) }
    proof ink_of_one_under(marks, showing, id, 0)
    if not bare.take_under(marks[id]).is_empty() { showing.insert(0, id) }
  }

  showing
}

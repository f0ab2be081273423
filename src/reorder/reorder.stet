// Puts marks in an order that's cheap to write, in which each is usually near the one before and
// looks like it. Marks that overlap, either as drawn or as snapped, stay in their order.
//
// It takes each mark in order of rank, but first paints all that has to be behind it. Those are its
// neighbors, so the steps stay short.

part proofs/reorder

import masks
import parallel
import ../marks/batch { Place }
import ../marks/grid { Grid, Snapped }
import ../marks/group { each_lane, first_lanes, group_size }
import ./behind { Behind, share_cell }
import ./footprint { Cells, Footed, are_in_place, is_among }
import ./turns

// Marks in painting order, in parts, and for claims, the marks that they came from.
pub data Arranged { parts: List<List<Snapped>>, sources: ProofOnly<List<List<Footed>>> }

// Where a mark is among the parts.
pub spec data Slot { part: Int, index: Int }

pub spec fn Slot.is_before(self, other: Slot) -> Bool {
  @part < other.part or (@part == other.part and @index < other.index)
}

pub spec fn Arranged.has(self, slot: Slot) -> Bool {
  0 <= slot.part < @parts.size and 0 <= slot.index < @parts[slot.part].size
}

pub spec fn Arranged.at(self, slot: Slot) -> Snapped {
  require @has(slot)

  @parts[slot.part][slot.index]
}

pub spec fn Arranged.place_of(self, slot: Slot) -> Place {
  sources = @sources.get(slot.part) else []
  if sources.get(slot.index) is some(mark) { mark.place } else { Place { batch: 0, index: 0 } }
}

pub spec fn Arranged.has_just(self, batches: [List<Footed>]) -> Bool {
  @parts.size == @sources.size
    and (every p, part in @parts { are_snapped(part, @sources[p]) })
    and (every part in @sources, mark in part { is_among(mark, batches) })
    and every batch in batches, mark in batch { is_among(mark, @sources) }
}

pub spec fn Arranged.keeps_order(self) -> Bool {
  (every part in @sources { keeps_order(part) }) and every q in 0..@sources.size, p in 0..q {
    every mark in @sources[p], other in @sources[q] { mark.may_precede(other) }
  }
}

// The batches, and the marks in each, are from front to back. Returns the marks in their new
// painting order, in parts that have at least `part_size` each, apart from the last.
pub fn arrange(
  take batches: List<List<Footed>>,
  grid: Grid,
  part_size: Size = 1 << 14,
) -> Arranged {
  claim result.has_just(batches)
  claim if are_in_place(batches) { result.keeps_order() }

  cells = Cells.new(grid, cell_side(batches, grid))
  var parts = turns.split(batches, cells, part_size)
  spec split = parts
  var arranged = List.filled(parts.size, ArrangedPart {})
  parallel.each_index(parts.size, number => {
    invariant every later in number..split.size { parts[later].batches == split[later].batches }
    invariant every done in 0..number { arranged[done].is_made_from(split[done].batches) }

    marks = in_painting_order(parts[number].batches.take())
    arranged[number] = arrange_part(marks, parts[number].end_rank, cells)
  })

  spec made = arranged
  var snapped = List<List<Snapped>>()
  for done, part in take arranged {
    invariant snapped.size == done and every p, marks in snapped { marks == made[p].marks }

    snapped.push(part.marks)
  }

  whole = Arranged { parts: snapped, sources: proof_only(made.map(part => part.sources)) }
  proof parts_make_whole(whole, made, split, old batches)
  whole
}

data ArrangedPart { marks: List<Snapped> = [], sources: ProofOnly<List<Footed>> = proof_only([]) }

fn in_painting_order(take batches: List<List<Footed>>) -> List<Footed> {
  claim every batch in batches, mark in batch { result.has(mark) }
  claim every mark in result { is_among(mark, batches) }
  claim if are_in_place(batches) { is_back_first(result) }

  spec given = batches
  var marks = List<Footed>()
  marks.reserve_exact(batches.sum(batch => batch.size))
  while batches.pop() is some(batch) {
    invariant batches.is_prefix_of(given) and has_back_of(marks, given, batches.size, 0)

    for at, mark in reverse batch {
      invariant has_back_of(marks, given, batches.size, at)

      marks.push(mark)
    }
  }

  marks
}

// Any side is safe. Smaller cells leave more marks free to move, and take more time and memory, so
// this aims for a few dozen cells for each mark.
fn cell_side(batches: [List<Footed>], grid: Grid) -> Int {
  count = batches.sum(batch => batch.size)
  areas = parallel.map(batches, batch => batch.sum(mark => {
    box = mark.footprint()
    min(box.columns.end - box.columns.start, grid.width)
      * min(box.rows.end - box.rows.start, grid.height)
  }))

  area = F64(Int(grid.width) * grid.height + areas.sum(each_area => i128(each_area)))
  (area / F64(16 * count + 1)).sqrt().ceil().to_int() else panic("an area is finite")
}

// The marks are in painting order. Each whose rank isn't below `end_rank` is behind one that is.
simd fn arrange_part(marks: [Footed], end_rank: u64, cells: Cells) -> ArrangedPart {
  claim are_snapped(result.marks, result.sources)
  claim every mark in marks { result.sources.has(mark) }
  claim every mark in result.sources { marks.has(mark) }
  claim if is_back_first(marks) { keeps_order(result.sources) }

  if marks.is_empty() { return ArrangedPart {} }

  wanted = by_rank(marks, end_rank)
  var behind = Behind.of(marks, cells), arranged = List<Snapped>(), waiting = List<Size>()
  spec lists = behind
  spec var walk = Walk { path: [], order: [], positions: List.filled(marks.size + 1, -1) }
  arranged.reserve_exact(marks.size)
  for first in wanted {
    invariant behind.ids == lists.ids and waiting.is_empty()
    invariant walk.is_at([], behind.starts, lists) and walk.is_safe(marks, cells)
    invariant arranged.size == walk.order.size
      and every i, id in walk.order { arranged[i] == marks[id - 1].snapped() }

    spec starts = behind.starts
    var at = replace(edit behind.starts[first], 0)
    proof if at != 0 { walk.enters(first, [], [], starts, lists, marks, cells) }
    prove at != 0 or behind.starts == starts
    spec walk = if at != 0 { walk.entering(first) } else { walk }
    while at != 0 {
      invariant behind.ids == lists.ids and (at != 0 or waiting.is_empty())
      invariant walk.is_at(frames(waiting, at), behind.starts, lists) and walk.is_safe(marks, cells)
      invariant arranged.size == walk.order.size
        and every i, id in walk.order { arranged[i] == marks[id - 1].snapped() }

      spec before = frames(waiting, at)
      spec reached = behind.starts
      id = behind.ids[at]
      if id == 0 {
        proof walk.paints(before, reached, lists, marks, cells)
        spec walk = walk.painting()
        arranged.push(marks[behind.ids[at + 1] - 1].snapped())
        at = waiting.pop() else 0
        prove frames(waiting, at) == before[..before.size - 1]
      } else if behind.starts[id] == 0 {
        at += 1
        proof walk.passes(before, reached, lists, marks, cells)
        prove frames(waiting, at) == advanced(before)
      } else {
        proof walk.enters(id, before, advanced(before), reached, lists, marks, cells)
        spec walk = walk.entering(id)
        waiting.push(at + 1)
        at = replace(edit behind.starts[id], 0)
        prove frames(waiting, at) == advanced(before) + [lists.starts[id]]
      }
    }
  }

  // That the turns leave every mark within reach isn't proved, so it's checked.
  if behind.starts.any(start => start != 0) { panic("a mark was left out") }
  proof walk.ends(behind.starts, lists, marks, cells)
  ArrangedPart { marks: arranged, sources: proof_only(walk.painted(marks)) }
}

spec fn are_snapped(marks: [Snapped], sources: [Footed]) -> Bool {
  marks.size == sources.size and every i, source in sources { marks[i] == source.snapped() }
}

spec fn is_back_first(marks: [Footed]) -> Bool {
  every j in 0..marks.size, i in 0..j { marks[i].place.depth() > marks[j].place.depth() }
}

spec fn keeps_order(marks: [Footed]) -> Bool {
  every j in 0..marks.size, i in 0..j { marks[i].may_precede(marks[j]) }
}

// Returns the numbers of the marks whose ranks are below one, in order of rank.
simd fn by_rank(marks: [Footed], end_rank: u64) -> List<u32> {
  var ranked = List<(Int, u32)>()
  for start in 0..marks.size by group_size {
    some_marks = marks[start..].first_items(group_size)
    ranks = footprint.ranks(some_marks)
    wanted = masks.bitmask_x64(k => ranks[k] < end_rank) & first_lanes(some_marks.size)
    each_lane(wanted, k => ranked.push((Int(ranks[k]), u32(start + k + 1))))
  }

  ranked.sort_by_int(pair => pair.0)
  ranked.map(pair => pair.1)
}

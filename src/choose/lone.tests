import random
import ../marks/figure { Shape }
import ../testing/model
import ../testing/samples { Kind, mark }

// Returns positions in marks, as the candidates are.
fn lone_ids(marks: [figure.Mark], candidates: [u32]) -> List<u32> {
  batches = marks.chunks(50).map(chunk => samples.batch_of(chunk))
  var indexes = List.filled(batches.size, List<u16>())
  for id in candidates { indexes[id / 50].push(u16(id % 50)) }
  find_among(batches, indexes.map(list => list[..])).map(place => 50 * place.batch + place.index)
}

fn check_against_model(marks: [figure.Mark], step: Int) {
  candidates = List.filled_by(marks.size.ceil_div(step), i => u32(i * step))
  expect lone_ids(marks, candidates).sorted() == candidates.filter(id => model.is_lone(marks, id))
}

test "a mark doesn't count as overlapping itself, but its twin does" {
  dot = mark(:circle, 5, 5, 1)
  expect lone_ids([dot], [0]) == [0]
  expect lone_ids([dot, dot], [0]) == []
}

test "the search matches comparing every pair" (seed: u32, kind: Kind, count: u8) {
  check_against_model(samples.cloud(seed, kind, count / 2).marks, 1 + Int(seed % 3))
}

test "it matches for marks of any size, anywhere" (marks: List<figure.Mark>) {
  check_against_model(marks, 1)
}

test "it matches when a level of the tree is just full, or just over" {
  check_against_model(samples.cloud(1, :specks, each(8, 9, 64, 65, 512, 513)).marks, 1)
}

// The pile has one or two shapes, and its marks' centers and sizes may each vary a little.
test "a mark that misses a pile is compared with little of it" (seed: u32, shapes: [Shape; 3]) {
  var rng = random.new(seed)
  (spread, growth) = ([1, 100, 1000][rng.below(3)], [1, 10_000][rng.below(2)])
  pile = List.filled_by(400, _ => {
    mark(shapes[rng.below(2)], rng.below(spread), rng.below(spread), 100_000 + rng.below(growth))
  })

  entries = pile.map(one => Entry { mark: Packed.of(one), batch: 0, index: 0, is_candidate: false })
  tree = Tree.new(entries)
  for _ in 0..20 {
    (x, y) = (rng.between(-60_000, 60_000), rng.between(-60_000, 60_000))
    lone = mark(shapes[2], x, y, 1 + rng.below(10_000))

    // One that all but touches the pile has to be compared with the marks at its edge.
    if pile.any(one => model.overlaps(one, mark(:square, x, y, lone.size + 2 * spread))) {
      continue
    }

    var compared = 0
    _ = tree.any_near(Packed.of(lone), _ => {
      compared += 1
      false
    })

    expect compared <= 8
  }
}

// Marks of a few units often just touch, or overlap by half a unit.
test "an envelope's nearest mark overlaps another just if any that fits in it does" {
  (shape, other_shape) = (each(Shape.all), each(Shape.all))
  (size, other_size) = (each(1, 2, 5, 8), each(1, 2, 7))
  fitting = List.filled_by(6, i => mark(shape, i % 2, i / 2, size))
  envelope = Envelope.of(Packed.of(fitting[0])).union(Envelope.of(Packed.of(fitting[5])))
  for x in -8..10 {
    for y in -8..11 {
      other = mark(other_shape, x, y, other_size)
      overlaps = fitting.any(one => model.overlaps(one, other))
      expect envelope.nearest_overlaps(other) == overlaps
      if overlaps { expect envelope.may_overlap(Packed.of(other)) }
    }
  }
}

test "an envelope of marks of any two shapes may overlap whatever they do" {
  pair = [mark(each(Shape.all), 0, 0, 12), mark(each(Shape.all), 1, 2, each(5, 12, 15))]
  envelope = Envelope.of(Packed.of(pair[0])).union(Envelope.of(Packed.of(pair[1])))
  for x in -10..11 {
    for y in -10..11 {
      speck = mark(:circle, x, y, 1)
      if pair.any(one => model.overlaps(one, speck)) {
        expect envelope.may_overlap(Packed.of(speck))
      }
    }
  }
}

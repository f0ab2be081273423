import ./model
import ./samples { Kind, mark }

// Returns positions in marks, as the candidates are.
fn lone_ids(marks: [figure.Mark], candidates: [u32]) -> List<u32> {
  batches = marks.chunks(50).map(chunk => samples.batch_of(chunk))
  var indexes = List.filled(batches.size, List<u16>())
  for id in candidates { indexes[id / 50].push(u16(id % 50)) }
  find_among(batches, indexes.map(list => list[..])).map(place => 50 * place.batch + place.index)
}

fn check_against_model(marks: [figure.Mark], step: Int) {
  candidates = List.filled_by(marks.size.ceil_div(step), i => u32(i * step))
  expect lone_ids(marks, candidates).sorted()
    == candidates.filter(id => model.is_isolated(marks, id))
}

test "a mark doesn't count as overlapping itself, but its twin does" {
  dot = mark(:circle, 5, 5, 1)
  expect lone_ids([dot], [0]) == [0]
  expect lone_ids([dot, dot], [0]) == []
}

test "the search matches comparing every pair" (seed: u32, kind: Kind, count: u8) {
  check_against_model(samples.cloud(seed, kind, count / 2).marks, 1 + Int(seed % 3))
}

test "it matches for marks of any size, anywhere" (marks: List<figure.Mark>) {
  check_against_model(marks, 1)
}

test "it matches when a level of the tree is just full, or just over" {
  check_against_model(samples.cloud(1, :specks, each(8, 9, 64, 65, 512, 513)).marks, 1)
}

import ./model
import ./samples { Kind, mark }

fn check_against_model(marks: [Mark], step: Int) {
  candidates = List.filled_by(marks.size.ceil_div(step), i => u32(i * step))
  expect find_among(marks, candidates).sorted()
    == candidates.filter(id => model.is_isolated(marks, id))
}

test "a mark doesn't count as overlapping itself, but its twin does" {
  dot = mark(:circle, 5, 5, 1)
  expect find_among([dot], [0]) == [0]
  expect find_among([dot, dot], [0]) == []
}

test "the search matches comparing every pair" (seed: u32, kind: Kind, count: u8) {
  check_against_model(samples.cloud(seed, kind, count / 2).marks, 1 + Int(seed % 3))
}

test "it matches for marks of any size, anywhere" (marks: List<Mark>) {
  check_against_model(marks, 1)
}

test "it matches when a level of the tree is just full, or just over" {
  check_against_model(samples.cloud(1, :specks, each(8, 9, 64, 65, 512, 513)).marks, 1)
}

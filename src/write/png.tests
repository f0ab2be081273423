import random
import ../testing/inflate { inflate }

fn check_round_trip(rows: [List<Run>], width: Pixels) -> Size {
  var expected = List<u8>()
  for row in rows {
    expected.push(0)
    for number, run in row {
      expected.extend(run.color.be_bytes()[1..].repeat(run.end - start_of(row, number)))
    }
  }

  stream = zlib.join([compress(rows, width)])
  expect inflate(stream) == expected
  stream.size
}

fn any_row(edit rng: random.Rng, width: Int, max_length: Int) -> List<Run> {
  var row = List<Run>(), end = 0
  while end < width {
    end = min(end + 1 + rng.below(max_length), width)
    row.push(Run { end: u32(end), color: [u32(0), 0xff_ff_ff, 0x12_34_56][rng.below(3)] })
  }

  row
}

test "runs read back as their pixels" (seed: u32, size: u8) {
  var rng = random.new(seed), rows = List<List<Run>>()
  width = Pixels(1 + 2 * Int(size))
  for number in 0..4 {
    fresh = any_row(edit rng, width, [2, 5, 200][rng.below(3)])
    rows.push(if number > 0 and rng.below(3) == 0 { rows[number - 1] } else { fresh })
  }

  _ = check_round_trip(rows, width)
}

test "a row that repeats the one above is small, if that's in the window" {
  var rng = random.new(1)
  width = Pixels(each(10_922, 10_923))
  row = any_row(edit rng, width, 9)
  (once, twice) = (check_round_trip([row], width), check_round_trip([row, row], width))
  expect (twice < once * 5 / 4) == (1 + 3 * width <= zlib.window)
}

test "an edge that's too far back isn't used" {
  gap = u32(each(10_920, 10_921))
  ends = [1, 2, 2 + gap, 3 + gap, 4 + gap]
  row = List.filled_by(5, i => Run { end: ends[i], color: u32(i % 3) })
  _ = check_round_trip([row], Pixels(4 + gap))
}

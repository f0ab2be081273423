import random
import ../testing/inflate { inflate }

fn check_round_trip(input: [u8]) -> Size {
  stream = join([compress(input)])
  expect inflate(stream) == input
  stream.size
}

test "an empty stream is the usual eight bytes" {
  expect join([]) == [0x78, 0x9c, 0x03, 0, 0, 0, 0, 1]
}

test "pieces read back as one stream" (parts: [List<u8>; 3], repeats: [Bool; 3]) {
  inputs = List.filled_by(3, i => if repeats[i] { parts[i] + parts[i] } else { parts[i] })
  expect inflate(join(inputs.map(input => compress(input)))) == inputs.join([])
}

test "a match of every length" {
  var rng = random.new(1), input = List<u8>()
  for length in 1..=260 {
    run = rng.bytes(length)
    input += run + run
  }

  expect check_round_trip(input) < input.size * 55 / 100
}

test "a match at the edge of the window" {
  var rng = random.new(2)
  gap = each(window - 1, window, window + 1)
  input = rng.bytes(gap)
  size = check_round_trip(input + input[..2000])
  expect (size < gap + 1000) == (gap <= window)
}

test "a long run of the largest byte is small, and has the right checksum" {
  expect check_round_trip(List.filled(70_000, u8(255))) < 200
}

test "a repeat of any length is split into matches" {
  length = each(3, 258, 259, 260, 261, 516, 517, 519, 777, 70_000)
  var tokens = Tokens.new()
  tokens.add_byte(7)
  tokens.add_repeat(length, 1)
  input = List.filled(length + 1, u8(7))
  expect inflate(join([tokens.piece(Adler.of(input))])) == input
}

fn lengths_for(counts: [Int], max_length: Int) -> List<Int> {
  codes(counts, max_length).map(code => Int(code.length))
}

fn check_codes(counts: [Int], max_length: Int) {
  all_codes = codes(counts, max_length)
  for symbol, count in counts {
    if count > 0 { expect 1 <= all_codes[symbol].length <= max_length }
  }

  used = all_codes.filter(code => code.length > 0)
  expect used.sum(code => 1 << (15 - code.length)) == 1 << 15
  for prefix in used {
    mask = (1 << prefix.length) - 1
    expect used.count(code => code.length >= prefix.length and Int(code.bits) & mask == prefix.bits)
      == 1
  }
}

test "the example in RFC 1951" {
  expect canonical([3, 3, 3, 3, 3, 2, 4, 4]).map(code => Int(code.bits))
    == [0b010, 0b110, 0b001, 0b101, 0b011, 0b00, 0b0111, 0b1111]
}

test "commoner symbols get shorter codes" {
  expect lengths_for([8, 1, 0, 2, 4, 1], 15) == [1, 4, 0, 3, 2, 4]
}

test "there are two codes even if fewer symbols occur" {
  expect lengths_for([0, 0, 0], 7) == [1, 1, 0]
  expect lengths_for([5, 0, 0], 7) == [1, 1, 0]
  expect lengths_for([0, 0, 5], 7) == [1, 0, 1]
}

test "very uneven counts still fit the longest code" {
  check_codes(List.filled_by(30, i => 1 << i), each(5, 7, 15))
}

test "no code starts another, and none is left over" (counts: [u16; 19]) {
  check_codes(counts.map(count => Int(count)), 7)
}

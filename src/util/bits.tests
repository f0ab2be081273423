test "a span's bits stop at the word's edges" {
  expect bits_of(1, 4) == 0b1110
  expect bits_of(-69, 136) == u32.max_value()
  expect bits_of(31, 33) == u32(1) << 31
  expect bits_of(-32, 0) == 0
  expect bits_of(5, 3) == 0
}

// A plain reader of zlib streams, written from RFC 1950 and 1951, for the tests to read files back.
import cursor/low_bits { Reader }

const length_bases = [
  3, 4, 5, 6, 7, 8, 9, 10, 11, 13, 15, 17, 19, 23, 27, 31, 35, 43, 51, 59, 67, 83, 99, 115, 131,
  163, 195, 227, 258,
]

const distance_bases = [
  1, 2, 3, 4, 5, 7, 9, 13, 17, 25, 33, 49, 65, 97, 129, 193, 257, 385, 513, 769, 1025, 1537, 2049,
  3073, 4097, 6145, 8193, 12_289, 16_385, 24_577,
]

// Maps each code, with a 1 bit before it, to its symbol.
fn decoding(lengths: [Int]) -> Map<Int, Int> {
  var symbols = Map<Int, Int>(), code = 0
  for length in 1..=15 {
    code *= 2
    for symbol, its_length in lengths {
      if its_length != length { continue }
      symbols[(1 << length) + code] = symbol
      code += 1
    }
  }

  symbols
}

fn read_symbol(edit bits: Reader, symbols: Map<Int, Int>) -> Int {
  var code = 1
  loop {
    code = 2 * code + bits.unsigned(1)
    if symbols.get(code) is some(symbol) { return symbol }
  }
}

fn read_coded_block(edit bits: Reader, edit output: List<u8>) {
  literal_count = 257 + bits.unsigned(5)
  distance_count = 1 + bits.unsigned(5)
  order = [16, 17, 18, 0, 8, 7, 9, 6, 10, 5, 11, 4, 12, 3, 13, 2, 14, 1, 15]
  var header = [0; 19], lengths = List<Int>()
  for i in 0..4 + bits.unsigned(4) { header[order[i]] = bits.unsigned(3) }
  header_symbols = decoding(header)
  while lengths.size < literal_count + distance_count {
    symbol = read_symbol(edit bits, header_symbols)
    match symbol {
      16 => lengths.grow_by(3 + bits.unsigned(2), lengths[lengths.size - 1])
      17 => lengths.grow_by(3 + bits.unsigned(3), 0)
      18 => lengths.grow_by(11 + bits.unsigned(7), 0)
      else => lengths.push(symbol)
    }
  }

  (literals, distances) = (decoding(lengths[..literal_count]), decoding(lengths[literal_count..]))
  loop {
    symbol = read_symbol(edit bits, literals)
    if symbol == 256 { return }
    if symbol < 256 {
      output.push(u8(symbol))
      continue
    }

    length_bits = if symbol < 265 or symbol == 285 { 0 } else { (symbol - 261) / 4 }
    length = length_bases[symbol - 257] + bits.unsigned(length_bits)
    range = read_symbol(edit bits, distances)
    distance = distance_bases[range] + bits.unsigned(max(range / 2 - 1, 0))
    for _ in 0..length { output.push(output[output.size - distance]) }
  }
}

pub fn inflate(stream: [u8]) -> List<u8> {
  expect stream[0] == 0x78 and stream.load_be16(0) % 31 == 0
  var bits = low_bits.reader(stream[2..stream.size - 4]), output = List<u8>(), is_last = false
  while not is_last {
    is_last = bits.unsigned(1) == 1
    match bits.unsigned(2) {
      0 => {
        _ = bits.align()
        expect bits.unsigned(32) == 0xffff_0000  // We only store empty blocks.
      }
      1 => expect bits.unsigned(7) == 0  // The same goes for those with fixed codes.
      2 => read_coded_block(edit bits, edit output)
      else => panic("there's no such kind of block")
    }
  }

  var a = 1, b = 0
  for byte in output {
    a = (a + byte) % 65_521
    b = (b + a) % 65_521
  }

  expect bits.remaining() < 8 and stream.load_be32(stream.size - 4) == 65_536 * b + a
  output
}

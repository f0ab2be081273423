// Writes the zlib format (RFC 1950 and 1951), which both PNG and PDF use. A stream is made of
// pieces that don't refer to one another, so that each can be compressed on a core of its own.

import cursor/low_bits { Writer }
import ./huffman { Code }

pub type Piece { bytes: List<u8>, checksum: Adler }

pub fn compress(input: [u8]) -> Piece {
  require input.size < 1 << 31

  var writer = Writer.new()
  write_block(find_matches(input), edit writer)

  // An empty stored block ends the piece on a whole byte.
  writer.put(0, 3)
  writer.align()
  writer.put(0xffff_0000, 32)
  Piece { bytes: writer.finish(), checksum: Adler.of(input) }
}

// Returns a stream that holds the pieces' inputs, one after another.
pub fn join(pieces: [Piece]) -> List<u8> {
  var stream: List<u8> = [0x78, 0x9c], checksum = Adler {}
  for piece in pieces {
    stream.extend(piece.bytes)
    checksum = checksum.then(piece.checksum)
  }

  stream.extend([0x03, 0x00])  // This is the last block, and is empty.
  stream.put_be16(u16((checksum.weighted + checksum.size) % modulus))
  stream.put_be16(u16((checksum.sum + 1) % modulus))
  stream
}

const modulus = 65_521

// The parts of an Adler-32 checksum. `weighted` counts the last byte once, the one before it twice,
// and so on.
data Adler { sum: Int = 0, weighted: Int = 0, size: Int = 0 }

simd fn Adler.of(bytes: [u8]) -> Adler {
  var checksum = Adler {}
  for run in bytes.chunks(4096) {
    // Neither can wrap, since 255 * (1 + 2 + … + 4096) is below 2^32.
    var sum = u32(0), weighted = u32(0)
    for i, byte in run {
      sum +%= u32(byte)
      weighted +%= u32(byte) *% u32.wrap(run.size - i)
    }

    checksum = checksum.then(Adler { sum, weighted, size: run.size })
  }

  checksum
}

fn Adler.then(self, next: Adler) -> Adler {
  Adler {
    sum: (@sum + next.sum) % modulus,
    weighted: (@weighted + @sum * next.size + next.weighted) % modulus,
    size: (@size + next.size) % modulus,
  }
}

const window = 1 << 15
const min_match = 4  // The format allows 3, which seldom pays.
const max_match = 258
const max_tries = 24

// A copy of `length` bytes from `distance` back. If the distance is 0, the length is a literal
// byte.
data Token { length: u16, distance: u16 }

// Takes the longest match that it finds at each position. Positions whose next four bytes have the
// same hash are chained together, from the latest back.
fn find_matches(input: [u8]) -> List<Token> {
  var latest = List.filled(1 << 16, i32(-window - 1)), earlier = List.filled(window, i32(0))
  var tokens = List<Token>(), at = 0
  while at + min_match <= input.size {
    ahead = input[at..].first_items(max_match)
    var length = min_match - 1, distance = 0, candidate = Int(latest[hash(input, at)])
    for _ in 0..max_tries {
      if at - candidate > window or length == ahead.size { break }
      if input[candidate + length] == ahead[length] {
        matched = common_length(ahead, input[candidate..])
        if matched > length { (length, distance) = (matched, at - candidate) }
      }

      candidate = earlier[candidate % window]
    }

    step = if distance == 0 { 1 } else { length }
    tokens.push(Token {
      length: if distance == 0 { u16(input[at]) } else { u16(length) },
      distance: u16(distance),
    })

    // A long match is usually a run of blank pixels, of which only the end is worth finding again.
    for position in at + (if step > 64 { step - 4 } else { 0 })..min(at + step, input.size - 3) {
      edit chain = latest[hash(input, position)]
      earlier[position % window] = chain
      chain = i32(position)
    }

    at += step
  }

  for byte in input[at..] { tokens.push(Token { length: byte, distance: 0 }) }
  tokens
}

inline fn hash(input: [u8], at: Int) -> Int { (input.load_le32(at) *% 0x9e37_79b1) >> 16 }

inline fn common_length(a: [u8], b: [u8]) -> Int {
  require a.size <= b.size

  var at = 0
  while at + 8 <= a.size {
    difference = a.load_le64(at) ^ b.load_le64(at)
    if difference != 0 { return at + difference.trailing_zeros() / 8 }
    at += 8
  }

  while at < a.size and a[at] == b[at] { at += 1 }
  at
}

// A number as the format writes it: a symbol for its range, and then its place in that range.
data Ranged { symbol: Int, extra: Int = 0, extra_bits: Int = 0 }

// Each range has the numbers that start with the same `kept_bits` bits.
inline fn ranged(n: Int, kept_bits: Int, first_symbol: Int) -> Ranged {
  extra_bits = max(u64(n).bit_width() - kept_bits, 0)
  symbol = first_symbol + (extra_bits << (kept_bits - 1)) + (n >> extra_bits)
  Ranged { symbol, extra: n & ((1 << extra_bits) - 1), extra_bits }
}

const end_of_block = 256

inline fn Token.first_part(self) -> Ranged {
  if @distance == 0 { return Ranged { symbol: @length } }
  if @length == max_match { Ranged { symbol: 285 } } else { ranged(@length - 3, 3, 257) }
}

inline fn Token.distance_part(self) -> Ranged { ranged(@distance - 1, 2, 0) }

inline fn put(edit writer: Writer, codes: [Code], number: Ranged) {
  code = codes[number.symbol]
  writer.put(Int(code.bits) | (number.extra << code.length), code.length + number.extra_bits)
}

fn write_block(tokens: [Token], edit writer: Writer) {
  var first_counts = [0; 286], distance_counts = [0; 30]
  first_counts[end_of_block] = 1
  for token in tokens {
    first_counts[token.first_part().symbol] += 1
    if token.distance != 0 { distance_counts[token.distance_part().symbol] += 1 }
  }

  first_codes = huffman.codes(first_counts, 15)
  distance_codes = huffman.codes(distance_counts, 15)
  writer.put(0b100, 3)  // The block isn't the last, and has its own codes.
  writer.put(first_codes.size - 257, 5)
  writer.put(distance_codes.size - 1, 5)
  write_code_lengths((first_codes + distance_codes).map(code => code.length), edit writer)
  for token in tokens {
    put(edit writer, first_codes, token.first_part())
    if token.distance != 0 { put(edit writer, distance_codes, token.distance_part()) }
  }

  put(edit writer, first_codes, Ranged { symbol: end_of_block })
}

const length_symbol_order = [16, 17, 18, 0, 8, 7, 9, 6, 10, 5, 11, 4, 12, 3, 13, 2, 14, 1, 15]

// The lengths have a Huffman code of their own, in which 18 stands for a long run of zeros.
fn write_code_lengths(lengths: [u8], edit writer: Writer) {
  var items = List<Ranged>(), counts = [0; 19], at = 0
  while at < lengths.size {
    ahead = lengths[at..].first_items(138)
    zeros = ahead.find_where(length => length != 0) else ahead.size
    if zeros >= 11 {
      items.push(Ranged { symbol: 18, extra: zeros - 11, extra_bits: 7 })
      at += zeros
    } else {
      items.push(Ranged { symbol: lengths[at] })
      at += 1
    }
  }

  for item in items { counts[item.symbol] += 1 }
  codes = huffman.codes(counts, 7)
  writer.put(codes.size - 4, 4)
  for symbol in length_symbol_order { writer.put(codes[symbol].length, 3) }
  for item in items { put(edit writer, codes, item) }
}

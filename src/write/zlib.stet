// Writes the zlib format (RFC 1950 and 1951), which both PNG and PDF use. A stream is made of
// pieces that don't refer to one another, so that each can be compressed on a core of its own.

import cursor/low_bits { Writer }
import ./huffman { Code }

pub type Piece { bytes: List<u8>, checksum: Adler }

// Compresses any bytes. A caller that knows where its repeats are can make the Tokens itself.
pub fn compress(input: [u8]) -> Piece {
  require input.size < 1 << 31

  find_matches(input).piece(Adler.of(input))
}

// Returns a stream that holds the pieces' inputs, one after another.
pub fn join(pieces: [Piece]) -> List<u8> {
  var stream: List<u8> = [0x78, 0x9c], checksum = Adler {}
  for piece in pieces {
    stream.extend(piece.bytes)
    checksum = checksum.then(piece.checksum)
  }

  stream.extend([0x03, 0x00])  // This is the last block, and is empty.
  stream.put_be16(u16((checksum.weighted + checksum.size) % modulus))
  stream.put_be16(u16((checksum.sum + 1) % modulus))
  stream
}

const modulus = 65_521

// The parts of an Adler-32 checksum. `weighted` counts the last byte once, the one before it twice,
// and so on.
pub data Adler { sum: Int = 0, weighted: Int = 0, size: Int = 0 }

pub simd fn Adler.of(bytes: [u8]) -> Adler {
  var checksum = Adler {}
  for run in bytes.chunks(4096) {
    // Neither can wrap, since 255 * (1 + 2 + … + 4096) is below 2^32.
    var sum = u32(0), weighted = u32(0)
    for i, byte in run {
      sum +%= u32(byte)
      weighted +%= u32(byte) *% u32.wrap(run.size - i)
    }

    checksum = checksum.then(Adler { sum, weighted, size: run.size })
  }

  checksum
}

pub fn Adler.then(self, next: Adler) -> Adler {
  Adler {
    sum: (@sum + next.sum) % modulus,
    weighted: (@weighted + @sum * next.size + next.weighted) % modulus,
    size: (@size + next.size) % modulus,
  }
}

pub const window = 1 << 15
const min_match = 4  // The format allows 3, which seldom pays.
pub const max_match = 258
const max_tries = 24

// Takes the longest match that it finds at each position. Positions whose next four bytes have the
// same hash are chained together, from the latest back.
fn find_matches(input: [u8]) -> Tokens {
  hash_bits = u64(input.size).bit_width().clamp(8, 16)
  var latest = List.filled(1 << hash_bits, i32(-window - 1))
  var earlier = List.filled(min(input.size, window), i32(0))
  var tokens = Tokens.new(), at = 0
  while at + min_match <= input.size {
    ahead = input[at..].first_items(max_match)
    var length = min_match - 1, distance = 0, candidate = Int(latest[hash(input, at, hash_bits)])
    for _ in 0..max_tries {
      if at - candidate > window or length == ahead.size { break }
      if input[candidate + length] == ahead[length] {
        matched = common_length(ahead, input[candidate..])
        if matched > length { (length, distance) = (matched, at - candidate) }
      }

      candidate = earlier[candidate % window]
    }

    step = if distance == 0 { 1 } else { length }
    if distance == 0 { tokens.add_byte(input[at]) } else { tokens.add_match(length, distance) }

    // The text of a long match can be found where it was before, so only its end is filed again.
    for position in at + (if step > 64 { step - 4 } else { 0 })..min(at + step, input.size - 3) {
      edit chain = latest[hash(input, position, hash_bits)]
      earlier[position % window] = chain
      chain = i32(position)
    }

    at += step
  }

  for byte in input[at..] { tokens.add_byte(byte) }
  tokens
}

inline fn hash(input: [u8], at: Int, bits: Int) -> Int {
  (input.load_le32(at) *% 0x9e37_79b1) >> (32 - bits)
}

inline fn common_length(a: [u8], b: [u8]) -> Int {
  require a.size <= b.size

  var at = 0
  while at + 8 <= a.size {
    difference = a.load_le64(at) ^ b.load_le64(at)
    if difference != 0 { return at + difference.trailing_zeros() / 8 }
    at += 8
  }

  while at < a.size and a[at] == b[at] { at += 1 }
  at
}

// A number as the format writes it: a symbol for its range, and then its place in that range.
data Ranged { symbol: Int, extra: Int = 0, extra_bits: Int = 0 }

// Each range has the numbers that start with the same `kept_bits` bits.
inline fn ranged(n: Int, kept_bits: Int, first_symbol: Int) -> Ranged {
  extra_bits = max(u64(n).bit_width() - kept_bits, 0)
  symbol = first_symbol + (extra_bits << (kept_bits - 1)) + (n >> extra_bits)
  Ranged { symbol, extra: n & ((1 << extra_bits) - 1), extra_bits }
}

const end_of_block = 256

// A token's head is a byte, or 256 more than what a match's length has over 3.
const head_count = 512
const no_distance = 30

// With this in place of a distance's symbol, a token's highest bits say how many more times to
// write the token before it.
const again = 31

fn first_part(head: Int) -> Ranged {
  if head < 256 { return Ranged { symbol: head } }
  if head == head_count - 1 { Ranged { symbol: 285 } } else { ranged(head - 256, 3, 257) }
}

// From its lowest bits up, a token has a head in 9 bits, a distance's symbol in 5, and the
// distance's place in that symbol's range.
pub type Tokens { list: List<u32> = [] }

pub fn Tokens.new() -> Tokens { Tokens {} }
pub fn Tokens.count(self) -> Size { @list.size }

pub inline fn Tokens.add_byte(edit self, byte: u8) { @list.push(u32(byte) | (no_distance << 9)) }

pub inline fn Tokens.add_match(edit self, length: Int, distance: Int) {
  @list.push(match_token(length, distance))
}

// Adds a repeat that may be too long for a match.
pub inline fn Tokens.add_repeat(edit self, length: Int, distance: Int) {
  require 3 <= length <= max_match << 18

  var rest = length
  if rest > max_match {
    whole = (rest - 3) / max_match
    if whole > 0 { @add_match(max_match, distance) }
    if whole > 1 { @list.push(u32(((whole - 1) << 14) | (again << 9))) }
    rest -= whole * max_match
    if rest > max_match {
      @add_match(3, distance)
      rest -= 3
    }
  }

  @add_match(rest, distance)
}

inline fn match_token(length: Int, distance: Int) -> u32 {
  require 3 <= length <= max_match, 1 <= distance <= window

  part = ranged(distance - 1, 2, 0)
  u32((length + 253) | (part.symbol << 9) | (part.extra << 14))
}

// The checksum is that of the bytes that the tokens stand for.
pub simd fn Tokens.piece(self, checksum: Adler) -> Piece {
  var head_counts = [0; head_count], distance_counts = [0; 32], first_counts = [0; 286]
  var last = u32(0)
  for token in @list {
    is_again = (token >> 9) % 32 == again
    times = if is_again { Int(token >> 14) } else { 1 }
    last = if is_again { last } else { token }
    head_counts[Int(last % head_count)] +%= times
    distance_counts[Int((last >> 9) % 32)] +%= times
  }

  first_counts[end_of_block] = 1
  for head, count in head_counts {
    if count > 0 { first_counts[first_part(head).symbol] += count }
  }

  first_codes = huffman.codes(first_counts, 15)
  distance_codes = huffman.codes(distance_counts[..no_distance], 15)

  var writer = Writer.new()
  writer.put(0b100, 3)  // The block isn't the last, and has its own codes.
  writer.put(first_codes.size - 257, 5)
  writer.put(distance_codes.size - 1, 5)
  write_code_lengths((first_codes + distance_codes).map(code => code.length), edit writer)

  var heads = [Field {}; head_count], distances = [Field {}; 32], bit_count = 0
  for head, edit field in heads {
    if head_counts[head] == 0 { continue }
    field = field_for(first_codes, first_part(head))
    bit_count += head_counts[head] * field.width
  }

  for symbol in 0..no_distance {
    distances[symbol] =
      field_for(distance_codes, Ranged { symbol, extra_bits: max(symbol / 2 - 1, 0) })
    bit_count += distance_counts[symbol] * distances[symbol].width
  }

  var bytes = copy writer.out, at = bytes.size, word = writer.buffer, count = writer.pending
  bytes.grow_by(bit_count / 8 + 32, 0)
  low_bits.flush_bytes(edit bytes, edit at, edit word, edit count)
  var bits = u64(0), width = 1
  for token in @list {
    if (token >> 9) % 32 == again {
      var times = Int(token >> 14)
      while times > 0 {
        if times % 2 == 1 or 2 * width > 56 {
          append(bits, width, edit bytes, edit at, edit word, edit count)
          times -= 1
        } else {
          (bits, width, times) = (bits | (bits << width), 2 * width, times / 2)
        }
      }

      continue
    }

    (head, distance) = (heads[Int(token % head_count)], distances[Int((token >> 9) % 32)])
    distance_bits = u64(distance.bits) | (u64(token >> 14) <<% distance.code_width)
    (bits, width) = (u64(head.bits) | (distance_bits <<% head.width), head.width + distance.width)
    append(bits, width, edit bytes, edit at, edit word, edit count)
  }

  // An empty stored block ends the piece on a whole byte.
  bytes.truncate(at)
  var end = Writer.append_to(bytes)
  end.put(Int(word), count)
  put(edit end, first_codes, Ranged { symbol: end_of_block })
  end.put(0, 3)
  end.align()
  end.put(0xffff_0000, 32)
  Piece { bytes: end.finish(), checksum }
}

// `word` has `count` bits that are waiting to be written at `at`.
inline fn append(
  bits: u64,
  width: Int,
  edit bytes: [u8],
  edit at: Int,
  edit word: u64,
  edit count: Int,
) {
  word |= bits <<% count
  count += width
  low_bits.flush_bytes(edit bytes, edit at, edit word, edit count)
}

// A symbol's code, followed by its extra bits.
type Width = u8 where it <= 28
data Field { bits: u32 = 0, width: Width = 0, code_width: Width = 0 }

fn field_for(codes: [Code], number: Ranged) -> Field {
  code = codes[number.symbol]
  Field {
    bits: u32(Int(code.bits) | (number.extra << code.length)),
    width: Width(code.length + number.extra_bits),
    code_width: Width(code.length),
  }
}

fn put(edit writer: Writer, codes: [Code], number: Ranged) {
  field = field_for(codes, number)
  writer.put(field.bits, field.width)
}

const length_symbol_order = [16, 17, 18, 0, 8, 7, 9, 6, 10, 5, 11, 4, 12, 3, 13, 2, 14, 1, 15]

// The lengths have a Huffman code of their own, in which 18 stands for a long run of zeros.
fn write_code_lengths(lengths: [u8], edit writer: Writer) {
  var items = List<Ranged>(), counts = [0; 19], at = 0
  while at < lengths.size {
    ahead = lengths[at..].first_items(138)
    zeros = ahead.find_where(length => length != 0) else ahead.size
    if zeros >= 11 {
      items.push(Ranged { symbol: 18, extra: zeros - 11, extra_bits: 7 })
      at += zeros
    } else {
      items.push(Ranged { symbol: lengths[at] })
      at += 1
    }
  }

  for item in items { counts[item.symbol] += 1 }
  codes = huffman.codes(counts, 7)
  writer.put(codes.size - 4, 4)
  for symbol in length_symbol_order { writer.put(codes[symbol].length, 3) }
  for item in items { put(edit writer, codes, item) }
}

// Reads marks with vector instructions, from lines whose format has been seen before.
//
// A line's format says which of its bytes are digits, and what the others are. A plot has only a
// few formats. So one comparison checks a whole line, and one shuffle lines up its digits. This
// module never decides that a new format is valid: it learns those that the parser has accepted.

import masks
import ../marks/columns { Columns, shape_shift }
import ../marks/figure { Shape }
import ../util/fixed

// The longest line that can have a format, with its line feed.
pub const max_line = 64

// Byte k of a line has to be one of the `counts[k]` values from `lowest[k]` up, so a format that's
// all zeros matches nothing. `picks` says where each byte of a record comes from.
data Format {
  lowest: [u8; max_line] = [0; max_line],
  counts: [u8; max_line] = [0; max_line],
  picks: [u8; max_line] = [0; max_line],
}

// A record has eight digits for each of x, y, the size and the color. A number has four before its
// point and four after, and a color has two groups of three, each after a zero.
const record_size = 32

// After the record come four more picks, of which three are the digits that round the numbers. Then
// come four bytes that are added to those, which hold the numbers' signs and the shape.
const rounding_at = 32
const fixed_at = 36
const negative = 0x80

// The shape is in the last of those bytes, just where a look has it.
const shape_byte = 0xff << shape_shift

// The text is read a window at a time, so that the work in between stays in the fastest cache.
pub const window_size = 8192
const max_records = 608  // A mark's line has at least 14 bytes, and this is a multiple of 16.

// Each set has two formats, the newer one first.
const set_bits = 11
type SetNumber = u16 where it < 1 << set_bits

pub type Formats {
  sets: List<[Format; 2]>,
  starts: [u16; window_size + 17] = [0; window_size + 17],
  // It has room for any u16, which saves a guard.
  landmarks: [u8; (1 << 16) / 8 + 8] = [0; (1 << 16) / 8 + 8],
  line_sets: [SetNumber; window_size] = [0; window_size],
  records: [u8; record_size * max_records] = [0; record_size * max_records],
  extras: [u8; 4 * max_records] = [0; 4 * max_records],
}

pub fn Formats.new() -> Formats { Formats { sets: List.filled(1 << set_bits, [Format {}; 2]) } }

// Finds the lines that end in a window, and returns how many there are.
pub fn Formats.find_lines(edit self, window: [u8]) -> Size {
  count = @find_starts(window)
  @find_sets(count)
  count
}

simd fn Formats.find_starts(edit self, window: [u8]) -> Size {
  require window.size <= window_size

  var count = 0
  for at in 0..window.size - 63 by 64 {
    @landmarks.store_le64(at / 8, masks.bitmask_x64(k => is_landmark(window[at + k])))
    var feeds = masks.bitmask_x64(k => window[at + k] == '\n')
    found = feeds.count_ones()

    // Writing a few too many is quicker than a branch for each.
    var next = count + 1
    loop {
      for edit start in @starts[next..next + 4] {
        start = u16.wrap(at + 1 + feeds.trailing_zeros())
        feeds &= feeds -% 1
      }

      if feeds == 0 { break }
      next += 4
    }

    count += found
  }

  count
}

// This is done ahead, or each line's shuffle would wait a long time for its set.
simd fn Formats.find_sets(edit self, line_count: Size) {
  for group in 0..line_count.ceil_div(16) {
    starts = @starts[16 * group..16 * group + 17]
    var words = [u64(0); 16]
    for k in 0..16 { words[k] = @landmarks.load_le64(starts[k] / 8) }
    var sets = [u16(0); 16]
    for k in 0..16 {
      in_line = u64.max_value() >> Int((starts[k] -% starts[k + 1]) & 63)
      bits = (words[k] >> Int(starts[k] % 8)) & in_line
      hash = u32.wrap(bits) *% 0x9e37_79b1 +% u32(bits >> 32) *% 0x85eb_ca6b
      sets[k] = u16(hash >> (32 - set_bits))
    }

    for k in 0..16 { @line_sets[16 * group + k] = SetNumber(sets[k]) }
  }
}

// Lines with the same format have the same landmarks. The letters from q on tell a square from a
// circle.
inline fn is_landmark(byte: u8) -> Bool { byte -% '0' >= 'q' - '0' }

// Returns where a line of the window starts.
pub fn Formats.start_of(self, line: Size) -> Size { @starts[line] }

// Adds the marks on the window's lines, from `first` up to `last` or one whose format isn't known,
// and returns how many it added. Returns none if one of them has a bad color or a size of 0. The
// text starts with the window, and goes on for `max_line` bytes past it.
pub fn Formats.read(edit self, text: [u8], first: Size, last: Size, edit marks: Columns) -> Size? {
  count = @pick_digits(text, first, last)
  if count == 0 or @add_marks(count, edit marks) { count } else { none }
}

simd fn Formats.pick_digits(edit self, text: [u8], first: Size, last: Size) -> Size {
  sets = @sets[..1 << set_bits]
  starts = @starts[first..last].first_items(max_records)
  line_sets = @line_sets[first..first + starts.size]
  for i, start in starts {
    ahead = text[start..Int(start) + max_line]
    var line = [u8(0); max_line]
    for k in 0..max_line { line[k] = ahead[k] }
    set = sets[line_sets[i]]
    if not set[0].pick(line, i, edit @records, edit @extras) {
      if not set[1].pick(line, i, edit @records, edit @extras) { return i }
    }
  }

  starts.size
}

// Writes a line's record and extras, or returns false if it doesn't have this format.
inline fn Format.pick(
  self,
  line: [u8; max_line],
  index: Int,
  edit records: [u8; record_size * max_records],
  edit extras: [u8; 4 * max_records],
) -> Bool {
  var digits = [u8(0); max_line], picked = [u8(0); max_line]
  for k in 0..max_line { digits[k] = line[k] -% @lowest[k] }
  if masks.bitmask_x64(k => digits[k] >= @counts[k]) != 0 { return false }
  for k in 0..max_line { picked[k] = digits[Int(@picks[k] & 63)] }
  for k in 0..record_size { records[record_size * index + k] = picked[k] }
  extras.store_le32(4 * index, picked.load_le32(rounding_at) | @picks.load_le32(fixed_at))
  true
}

// The value of each byte from '0' on, as a hexadecimal digit.
const not_a_digit = 0x40
const digit_values: [u8; 64] = fixed.filled_by(k => u8(u8('0' + k).to_digit(16) else not_a_digit))

// In a pair of records, what each digit is worth among two, and each two among four.
const digit_weights: [i8; 64] = fixed.filled_by(k => i8(radix_at(k).pow(1 - k % 2)))
const pair_weights: [i16; 32] = fixed.filled_by(k => i16(radix_at(2 * k).pow(2 - 2 * (k % 2))))

fn radix_at(position: Int) -> Int {
  if position % record_size < 24 { 10 } else { 16 }
}

simd fn Formats.add_marks(edit self, count: Size, edit marks: Columns) -> Bool {
  require 1 <= count <= max_records

  // The last group is filled up with copies of the first record.
  padded = count.round_up(16)
  for spare in count..padded {
    @records.copy_items(0, record_size * spare, record_size)
    @extras.copy_items(0, 4 * spare, 4)
  }

  start = marks.count()
  marks.resize(start + padded)
  edit xs = marks.xs[start..start + padded]
  edit ys = marks.ys[start..start + padded]
  edit sizes = marks.sizes[start..start + padded]
  edit looks = marks.looks[start..start + padded]
  var seen = [u8(0); 64], smallest = [i32(1); 16]
  for group in 0..padded / 16 {
    records = @records.chunk(group, 16 * record_size)
    var fours = [i32(0); 128]
    for pair in 0..8 {
      var values = [u8(0); 64]
      for k in 0..64 { values[k] = digit_values[Int(records[64 * pair + k] & 63)] }
      for k in 0..64 { seen[k] |= values[k] }
      var twos = [i16(0); 32]
      for k in 0..32 {
        twos[k] = i16(values[2 * k]) * digit_weights[2 * k]
          + i16(values[2 * k + 1]) * digit_weights[2 * k + 1]
      }

      for k in 0..16 {
        fours[16 * pair + k] =
          i32(twos[2 * k]) * pair_weights[2 * k] + i32(twos[2 * k + 1]) * pair_weights[2 * k + 1]
      }
    }

    var halves = [i16(0); 128]
    for k in 0..128 { halves[k] = i16.wrap(fours[k]) }
    for k in 0..16 {
      at = 16 * group + k
      extra = @extras.load_le32(4 * at)
      size = number(halves[8 * k + 4], halves[8 * k + 5], extra >> 16)
      xs[at] = number(halves[8 * k], halves[8 * k + 1], extra)
      ys[at] = number(halves[8 * k + 2], halves[8 * k + 3], extra >> 8)
      sizes[at] = size
      looks[at] = u32.wrap(i32(halves[8 * k + 6]) * 4096 + halves[8 * k + 7]) | (extra & shape_byte)
      smallest[k] = min(smallest[k], size)
    }
  }

  marks.resize(start + count)
  masks.bitmask_x64(k => seen[k] >= not_a_digit) == 0
    and masks.bitmask_x16(k => smallest[k] < 1) == 0
}

inline fn number(whole: i16, fraction: i16, extra: u32) -> i32 {
  units = i32(whole) * 10_000 + fraction + i32(extra & 15 >= 5)
  if extra & negative == 0 { units } else { -units }
}

// Remembers the format of one of the window's lines, which holds a mark, if its numbers are plain
// decimals with up to four digits before the point.
pub fn Formats.learn(edit self, window: [u8], line: Size, shape: Shape) {
  text = window[@start_of(line)..@start_of(line + 1)]
  length = text.size - 1
  if length >= max_line { return }

  // The line feed is a byte that has to match exactly, so it's picked as a zero.
  var format = Format { counts: [255; max_line], picks: [u8(length); max_line] }, at = 0
  format.lowest[..length + 1].copy_from(text)
  format.counts[..length + 1].fill(1)
  format.picks.store_le32(fixed_at, u32(Int(shape)) << shape_shift)
  for field in 0..3 {
    at = text.skip(at, blanks)
    at = format.learn_number(text, at, field) else return
  }

  color_at = text.skip(at, blanks) + 1
  format.expect_digits(color_at, color_at + 6, 'f')
  for k in 0..6 { format.picks[25 + k + k / 3] = u8(color_at + k) }

  edit set = @sets[@line_sets[line]]
  set[1] = set[0]
  set[0] = format
}

const blanks = ascii_set(" \t\r")
const decimal_digits = ascii_set("0123456789")

// Returns where the number ends.
fn Format.learn_number(edit self, text: [u8], start: Size, field: Int) -> Size? {
  first = start + Int(text[start] == '-')
  point = text.skip(first, decimal_digits)
  end = if text[point] == '.' { text.skip(point + 1, decimal_digits) } else { point }
  if not (1 <= point - first <= 4 and blanks.has(text[end])) { return none }

  if first > start { @picks[fixed_at + field] = negative }
  @expect_digits(first, point, '9')
  @expect_digits(point + 1, end, '9')
  for at in first..point { @picks[8 * field + 4 + at - point] = u8(at) }
  for at in point + 1..min(end, point + 5) { @picks[8 * field + 3 + at - point] = u8(at) }
  if point + 5 < end { @picks[rounding_at + field] = u8(point + 5) }
  end
}

fn Format.expect_digits(edit self, start: Int, end: Int, highest: u8) {
  for at in start..end { (@lowest[at], @counts[at]) = ('0', highest - '0' + 1) }
}

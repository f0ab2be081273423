// Finds the repeats in a PDF's steps, much more quickly than a search at every byte would.
//
// Nearly every good match starts in one step's numbers, runs through the text that leads up to the
// next step, and takes in as much as it can of that one's numbers. So each step is filed under
// every ending of its numbers, with a summary of what comes next. Hashes and summaries only suggest
// where to look, and what's repeated is found by comparing the text.

import masks
import ./zlib { Tokens }

// Where a step's two numbers start and end, and a hash of the text between them and the last
// step's.
pub data Step { start: u32, end: u32, lead: u32 }

// The text needs this many bytes past its size.
pub const spare_bytes = 64

const min_steps = 250
const bucket_bits = 10
const ways = 16

// From its highest bits down, a summary has 5 bits of the hash that it's filed under, 3 for the
// next step's lead, and 4 for each of that step's first six bytes.
data Bucket { summaries: [u32; ways] = [0; ways], positions: [u32; ways] = [0; ways] }

type Index {
  buckets: List<Bucket> = List.filled(1 << bucket_bits, Bucket {}),
  oldest: [u8; 1 << bucket_bits] = [0; 1 << bucket_bits],
  leads: [u32; 8] = [0; 8],
  oldest_lead: u8 = 0,
}

// Returns none if there are few steps, or their colors, stamps or numbers seldom repeat, since the
// repeats that are left are ones that only a full search finds.
pub simd fn find(text: [u8], size: Size, steps: [Step]) -> Tokens? {
  if steps.size < min_steps { return none }

  var tokens = Tokens.new(), index = Index {}, at: Size = 0
  for number in 1..steps.size {
    (step, next) = (steps[number - 1], steps[number])
    ending = text.load_le64(step.end - 8)
    summary = (index.number_of(next.lead) << 24) | digits_summary(text.load_be64(next.start))
    while at < next.start {
      left = Int(step.end) - at
      (hash, position) = if left > 1 {
        (hash_of(ending, min(left, 8)), step.end)
      } else {
        (next.lead, next.start)
      }

      distance = index.find(hash, summary, position)
      length = if distance <= at { min(common_length(text, at, distance), size - at) } else { 0 }
      if length >= 4 {
        tokens.add_match(length, distance)
        at += length
      } else {
        tokens.add_byte(text[at])
        at += 1
      }
    }

    index.add(next.lead, summary, next.start)

    for count in 2..=8 {
      if count <= step.end - step.start { index.add(hash_of(ending, count), summary, step.end) }
    }

    if tokens.count() > 5 * number + 1000 { return none }
  }

  for byte in text[at..size] { tokens.add_byte(byte) }
  tokens
}

// Hashes the last `count` of eight bytes.
inline fn hash_of(bytes: u64, count: Int) -> u32 {
  u32(((bytes >> (64 - 8 * count)) *% 0x9e37_79b9_7f4a_7c15) >> 32)
}

// Gives four bits to each of the highest six bytes, which differ for digits, a space and a minus.
inline fn digits_summary(bytes: u64) -> u32 {
  var bits = (bytes +% ((bytes >> 4) & 0x0f0f_0f0f_0f0f_0f0f)) & 0x0f0f_0f0f_0f0f_0f0f
  bits = (bits | (bits >> 4)) & 0x00ff_00ff_00ff_00ff
  bits = (bits | (bits >> 8)) & 0x0000_ffff_0000_ffff
  u32.wrap(bits | (bits >> 16)) >> 8
}

// Numbers the last eight leads, so that a few colors never share a summary.
inline fn Index.number_of(edit self, lead: u32) -> u32 {
  var found = u32(0)
  for k in 0..8 {
    found |= if @leads[k] == lead { u32(1) << k } else { 0 }
  }

  if found != 0 { return u32(found.trailing_zeros()) }
  @oldest_lead = (@oldest_lead + 1) % 8
  @leads[@oldest_lead] = lead
  @oldest_lead
}

inline fn tagged(summary: u32, hash: u32) -> u32 { ((hash >> 16) <<% 27) | summary }

inline fn Index.add(edit self, hash: u32, summary: u32, position: u32) {
  number = hash >> (32 - bucket_bits)
  way = @oldest[number] % ways
  @oldest[number] = way + 1
  edit bucket = @buckets[number]
  bucket.summaries[way] = tagged(summary, hash)
  bucket.positions[way] = position
}

// Returns how far back the nearest of those is that have the most in common with this one.
inline fn Index.find(self, hash: u32, summary: u32, position: u32) -> Int {
  bucket = @buckets[hash >> (32 - bucket_bits)]
  wanted = tagged(summary, hash)
  var best = u32(0)
  for way in 0..ways {
    distance = position -% bucket.positions[way]
    shared = u32((bucket.summaries[way] ^ wanted).leading_zeros())
    is_usable = (distance -% 1 < zlib.window) & (shared >= 5)
    best = max(best, if is_usable { ((shared / 4 + 1) <<% 16) -% distance } else { 0 })
  }

  Int((0 -% best) & 0xffff)
}

// Returns 0 if the distance is.
inline fn common_length(text: [u8], at: Size, distance: Int) -> Int {
  (here, there) = (text[at..at + spare_bytes], text[at - distance..at - distance + spare_bytes])
  if distance == 0 { 0 } else { masks.bitmask_x64(k => here[k] != there[k]).trailing_zeros() }
}

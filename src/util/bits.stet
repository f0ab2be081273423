// Runs of set bits, which stand for the rows or columns that something covers.

// Returns a word with a bit for each of 32 positions, set if it's from start up to but not
// including end.
pub inline fn bits_of(start: i32, end: i32) -> u32 {
  claim every bit in 0..32 { ((result >> bit) & 1 == 1) == (start <= bit < end) }

  bits_from(start) & ~bits_from(end)
}

pub inline fn bits_from(start: i32) -> u32 {
  claim every bit in 0..32 { ((result >> bit) & 1 == 1) == (start <= bit) }

  skipped = u32(max(start, 0))
  if skipped < 32 { u32.max_value() <<% Int(skipped) } else { 0 }
}

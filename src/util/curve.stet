// Orders points along a Z-shaped curve, so that points that are close in the order are close on the
// page.

pub fn z_order(x: u32, y: u32) -> u64 { spread(x) | (spread(y) <<% 1) }

// Moves bit n to bit 2n.
fn spread(n: u32) -> u64 {
  claim every bit in 0..32 { (result >> (2 * bit)) & 3 == u64((n >> bit) & 1) } by bits

  var bits = u64(n)
  bits = (bits | (bits <<% 16)) & 0x0000_ffff_0000_ffff
  bits = (bits | (bits <<% 8)) & 0x00ff_00ff_00ff_00ff
  bits = (bits | (bits <<% 4)) & 0x0f0f_0f0f_0f0f_0f0f
  bits = (bits | (bits <<% 2)) & 0x3333_3333_3333_3333
  (bits | (bits <<% 1)) & 0x5555_5555_5555_5555
}

expect z_order(0b101, 0b011) == 0b01_10_11

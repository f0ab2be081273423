// Why a float's rounding errors never change what `Scale.nearest` gives.
part of group

// The float is on the same side of each whole number as the exact value is.
proof fn float_orders_exactly(scale: Scale, length: i32, halves: i32, n: Int) {
  require scale.is_exact(length, halves), 0 <= n <= 4 * bias

  spec exact = length * scale.per_inch + 360_000 * halves + 360_000
  claim if F64(n) <= scale.biased(length, halves) { 720_000 * (n - bias) <= exact }
  claim if F64(n) > scale.biased(length, halves) { 720_000 * (n - bias) > exact }

  if scale.per_inch <= 9600 {
    orders_pixels(scale, length, halves, n)
  } else {
    orders_subpixels(scale, length, n)
  }
}

proof fn orders_pixels(scale: Scale, length: i32, halves: i32, n: Int) {
  require scale.per_inch <= 9600, -(1 << 21) <= halves <= 1 << 21, 0 <= n <= 4 * bias

  spec exact = length * scale.per_inch + 360_000 * halves + 360_000
  claim if F64(n) <= scale.biased(length, halves) { 720_000 * (n - bias) <= exact }
  claim if F64(n) > scale.biased(length, halves) { 720_000 * (n - bias) > exact }
}

proof fn orders_subpixels(scale: Scale, length: i32, n: Int) {
  require -bias * 720_000 <= length * scale.per_inch <= 3 * bias * 720_000, 0 <= n <= 4 * bias

  spec exact = length * scale.per_inch + 360_000
  claim if F64(n) <= scale.biased(length, 0) { 720_000 * (n - bias) <= exact }

  claim if F64(n) > scale.biased(length, 0) { 720_000 * (n - bias) > exact }
}

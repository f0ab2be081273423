// Why the square roots that `column_spans` takes with floats are exact.
part of raster

// Next to a square, the prover's bound on a float's error is too loose. So those numbers are all
// tried, when the program is built.
const tried: Tried = try_beside_squares()

type Root = Int where 0 <= it <= max_exact_radius

type Tried { last: Root }
  claim every n in 0..=@last, step in -8..=8 { is_exact_at(n * n + step) }

fn try_beside_squares() -> Tried {
  for n in 0..max_exact_radius + 1 {
    for step in -8..9 {
      if not is_exact_at(n * n + step) { panic("a float's root is wrong") }
    }
  }

  Tried { last: max_exact_radius }
}

fn is_exact_at(n: Int) -> Bool { not (0 <= n <= 1 << 24) or float_root(i32(n)) == n.isqrt() }

proof fn float_root_is_exact(n: i32) {
  require 0 <= n <= 1 << 24
  claim is_root(float_root(n), n)

  root = Int(float_root(n))
  float_root_orders(n, root)
  float_root_orders(n, root + 1)
  prove root <= max_exact_radius
  if n < root * root {
    exact_beside(tried, root, n - root * root)
  } else if n >= (root + 1) * (root + 1) {
    exact_beside(tried, root + 1, n - (root + 1) * (root + 1))
  }
}

proof fn exact_beside(found: Tried, n: Int, step: Int) {
  require 0 <= n <= found.last, -8 <= step <= 8
  claim is_exact_at(n * n + step)
}

proof fn float_root_orders(n: i32, root: Int) {
  require 0 <= n <= 1 << 24, 0 <= root <= 1 << 23
  claim if F32(root) <= F32(n).sqrt() { root * root <= n + 8 }
  claim if F32(n).sqrt() < F32(root) { n <= root * root + 8 }
}

proof fn small_root_is_near(a: i32, b: i32, nearest: Int) {
  require are_sides(a, b, max_float_radius)
  require nearest == ((F32(a) * F32(b)).sqrt() + 0.5).to_int_clamped(0, 1 << 22)
  claim is_near_root(nearest, a * b)

  small_product(a, b)
  small_float_root_is_near(F32(a) * F32(b), a * b, nearest)
}

proof fn small_float_root_is_near(float: F32, exact: Int, nearest: Int) {
  require 0 <= exact <= 1 << 40, is_close(F64(float), exact, 2.0e-7)
  require nearest == (float.sqrt() + 0.5).to_int_clamped(0, 1 << 22)
  claim is_near_root(nearest, exact)

  if nearest > 0 { small_root_orders(float, exact, nearest - 1) }
  small_root_orders(float, exact, nearest + 1)
}

spec fn is_close(float: F64, exact: Int, error: F64) -> Bool {
  float >= 0.0 and F64(exact) * (1.0 - error) - 0.001 <= float <= F64(exact) * (1.0 + error) + 0.001
}

proof fn small_product(a: i32, b: i32) {
  require 0 <= a <= 1 << 21, 0 <= b <= 1 << 21
  claim is_close(F64(F32(a) * F32(b)), a * b, 2.0e-7)
}

proof fn small_root_orders(float: F32, exact: Int, n: Int) {
  require 0 <= exact <= 1 << 40, is_close(F64(float), exact, 2.0e-7), 0 <= n <= 1 << 23
  claim if F64(float.sqrt() + 0.5) >= F64(n + 1) { n * n <= exact }
  claim if F64(float.sqrt() + 0.5) < F64(n) { exact < n * n }
}

proof fn large_root_is_near(a: i32, b: i32, nearest: Int) {
  require are_sides(a, b, 1 << 28)
  require nearest == ((F64(a) * F64(b)).sqrt() + 0.5).to_int_clamped(0, 1 << 30)
  claim is_near_root(nearest, a * b)

  if nearest > 0 { large_root_orders(F64(a) * F64(b), a * b, nearest - 1) }
  large_root_orders(F64(a) * F64(b), a * b, nearest + 1)
}

proof fn large_root_orders(float: F64, exact: Int, n: Int) {
  require 0 <= exact <= 1 << 58, is_close(float, exact, 1.0e-12), 0 <= n <= 1 << 31
  claim if float.sqrt() + 0.5 >= F64(n + 1) { n * n <= exact }
  claim if float.sqrt() + 0.5 < F64(n) { exact < n * n }
}

// Whether a column at this offset from a shape's center is covered from `below` under the center to
// `above` over it, and nowhere else.
spec fn is_column(shape: Shape, r: Int, offset: Int, below: Int, above: Int) -> Bool {
  match shape {
    :circle => is_root(above, (r - offset) * (r + offset)) and below == min(r - 1, above)
    :square => above == r and below == r - 1
    :diamond => above == r - offset.abs() and below == min(r - 1, above)
    :triangle => above == r - 2 * offset.abs() and below == r - 1
  }
}

proof fn column_is_covered(shape: Shape, r: Int, offset: Int, below: Int, above: Int) {
  require -r < offset <= r, is_column(shape, r, offset, below, above)
  claim -r <= above <= r and 0 <= below <= r
  claim every y: Int { holds(shape, r, offset, y) == (-below <= y <= above) }
}

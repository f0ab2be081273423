// Slow and obvious versions of the program's rules, for the tests to compare it with.
import ./raster { Outline }

pub fn covers(outline: Outline, column: Int, row: Int) -> Bool {
  (x, y, r) = (256 * column + 128 - outline.x, 256 * row + 128 - outline.y, outline.radius)
  -r < x <= r and -r < y <= r and match outline.shape {
    :circle => x * x + y * y <= r * r
    :square => true
    :diamond => x.abs() + y.abs() <= r
    :triangle => 2 * x.abs() + y <= r
  }
}

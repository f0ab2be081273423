// Slow and obvious versions of the program's rules, for the tests to compare it with.
import ./grid { Grid }
import ./raster { Outline }

pub fn covers(outline: Outline, column: Int, row: Int) -> Bool {
  (x, y, r) = (256 * column + 128 - outline.x, 256 * row + 128 - outline.y, outline.radius)
  -r < x <= r and -r < y <= r and match outline.shape {
    :circle => x * x + y * y <= r * r
    :square => true
    :diamond => x.abs() + y.abs() <= r
    :triangle => 2 * x.abs() + y <= r
  }
}

// Paints from back to front, and returns the position of the shape that shows in each pixel.
pub fn paint(grid: Grid, outlines: [Outline]) -> List<Int?> {
  var pixels: List<Int?> = List.filled(Int(grid.width) * grid.height, none)
  for id, outline in outlines {
    reach = outline.radius / 256 + 2
    (x, y) = (outline.x / 256, outline.y / 256)
    for row in max(y - reach, 0)..min(y + reach, grid.height) {
      for column in max(x - reach, 0)..min(x + reach, grid.width) {
        if covers(outline, column, row) { pixels[row * grid.width + column] = id }
      }
    }
  }

  pixels
}

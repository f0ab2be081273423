// Refuses a page that has too many pixels to draw.

import ../marks/figure { Length, Page }
import ../marks/grid { Dpi, Grid, max_dpi }

// This is the largest page at 2400 dpi.
const max_pixels = 230_400_000_000

pub data TooManyPixels { pixels: Int, dpi: Dpi, highest_dpi: Dpi }

TooManyPixels is Shown {
  fn text(self) -> LogLine {
    "the page has {@pixels} pixels at {@dpi} dpi, and the limit is {max_pixels}; use --dpi {@highest_dpi} or less"
  }
}

// Each side is rounded up to whole pixels.
spec fn pixels_at(page: Page, dpi: Int) -> Int {
  (page.width * dpi).ceil_div(720_000) * (page.height * dpi).ceil_div(720_000)
}

pub fn checked_grid(page: Page, dpi: Dpi, min_size: Length = 1) -> Grid {
  claim fails == (pixels_at(page, dpi) > 230_400_000_000)
  claim if succeeds {
    result == Grid.new(page, dpi, min_size) and result.is_within_limit()
  }

  grid = Grid.new(page, dpi, min_size)
  if grid.pixel_count() > max_pixels {
    fail TooManyPixels { pixels: grid.pixel_count(), dpi, highest_dpi: highest_dpi(page) }
  }

  grid
}

fn highest_dpi(page: Page) -> Dpi {
  // Whoever takes the advice isn't refused again, and couldn't have had a finer figure.
  claim every dpi: Dpi { (pixels_at(page, dpi) <= 230_400_000_000) == (dpi <= result) }

  var dpi: Dpi = max_dpi
  while Grid.new(page, dpi).pixel_count() > max_pixels { dpi -= 1 }
  dpi
}

test "the limit is on the total, and a page may have exactly that many pixels" {
  (width, height, dpi) = each((14_400, 14_400, 2400), (7200, 7200, 4800), (14_400, 900, 9600))
  page = Page { width: figure.Length(10_000 * width), height: figure.Length(10_000 * height) }
  expect checked_grid(page, Dpi(dpi)).pixel_count() == 230_400_000_000
}

import ../testing/samples { group_of, outline_in }
import ./figure { Coordinate, Length, Mark, Page }
import ./grid { Dpi }

type NearPage = Int where -figure.max_length / 2 <= it <= 3 * figure.max_length / 2 + units_per_inch

test "a group is placed just as the grid would place its marks" (
  any_dpi: Dpi,
  x: NearPage,
  like: Mark,
  min_size: Length,
) {
  // Most of these are ties, or just short of one.
  marks = [1, 300, 600, 360_000].flat_map(step => [0, 1].map(less => Mark {
    ..like,
    x: Coordinate(x / step * step - less),
    y: Coordinate(x / step * step + less),
    size: Length(max(like.size / step * step - less, 1)),
  }))

  for dpi in [any_dpi, 600, 9599] {
    grid = Grid.new(Page { width: 1, height: 1 }, dpi, each(1, min_size))
    (drawn, snapped) = (group_of(marks).as_drawn(grid), group_of(marks).as_snapped(grid))
    for k, mark in marks {
      expect outline_in(drawn, k, mark.shape) == grid.outline(mark)
      expect outline_in(snapped, k, mark.shape) == grid.snap(mark).outline()
    }
  }
}

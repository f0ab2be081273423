// Puts the claims of the twins, the maps and the sweep together.
part of sieve

spec fn Sieve.has_sound_parts(self) -> Bool {
  @grid.is_page()
    and (if @maps is some(maps) { maps.is_sound() and maps.grid == @grid })
    and if @sweep is some(current) { current.is_sound() and current.grid == @grid }
}

spec fn Sieve.knows(self, column: Int, row: Int) -> Bool {
  (@maps is some(maps) and maps.knows(column, row))
    or (@sweep is some(current) and current.knows(column, row))
}

// Whether all that it remembers is true of the marks that it's been given.
spec fn Sieve.is_sound(self) -> Bool {
  @has_sound_parts()
    and (every mark: Packed {
      if @twins.knows(mark) {
        any other in @front { twins.are_twins(mark, other) }
      }
    })
    and every column: Int, row: Int {
      if @knows(column, row) {
        any other in @front { @grid.snapped(other).covers(column, row) }
      }
    }
}

spec fn Sieve.is_known(self, marks: Columns, at: Int, column: Int, row: Int) -> Bool {
  @knows(column, row) or any later: Int, other: Packed {
    later > at and marks.has(later, other) and @grid.snapped(other).covers(column, row)
  }
}

spec fn Sieve.hides(self, marks: Columns, at: Int, mark: Packed) -> Bool {
  not @grid.can_hide_alone(mark) and every column: Int, row: Int {
    if @grid.has(column, row) and @grid.snapped(mark).covers(column, row) {
      @is_known(marks, at, column, row)
    }
  }
}

spec fn Sieve.has_sifted(self, after: Sieve, marks: Columns) -> Bool {
  after.has_sound_parts()
    and (every column: Int, row: Int {
      if after.knows(column, row) { @is_known(marks, -1, column, row) }
    })
    and every at: Int, mark: Packed {
      if marks.has(at, mark) { is_kept(after.sifted, mark) or @hides(marks, at, mark) }
    }
}

spec fn has_no_twins(
  before: Twins,
  after: Twins,
  given: Columns,
  left: Columns,
  picked: [Size],
) -> Bool {
  left.is_picked(given, picked)
    and (every mark: Packed {
      if after.knows(mark) { before.is_taken(given, -1, mark) }
    })
    and every at: Size, mark: Packed {
      if given.has(at, mark) { picked.has(at) or before.is_taken(given, at, mark) }
    }
}

proof fn rising_are_all(positions: [Size], count: Int) {
  require columns.are_rising(positions),
    positions.size >= count >= 0,
    every at in positions { at < count }
  claim positions.size == count and every i, at in positions { at == i }

  if positions.size > 0 { rising_are_all(positions[..positions.size - 1], count - 1) }
}

proof fn twin_buries(sieve: Sieve, marks: Columns, at: Int, mark: Packed, other: Packed) {
  require twins.are_twins(mark, other), sieve.is_ahead(marks, at, other)
  claim sieve.buries(marks, at, mark)

  overlap.shared_at(mark.mark(), other.mark(), Point { x: 2 * mark.x, y: 2 * mark.y, scale: 1 })
  prove sieve.grid.snapped(mark) == sieve.grid.snapped(other)
}

proof fn cover_buries(sieve: Sieve, marks: Columns, at: Int, mark: Packed) {
  spec grid = sieve.grid

  require not grid.can_hide_alone(mark),
    every column: Int, row: Int {
      if grid.has(column, row) and grid.snapped(mark).covers(column, row) {
        sieve.is_taken(marks, at, column, row)
      }
    }

  claim sieve.buries(marks, at, mark)

  (column, row) = (grid.pixel_at(mark.x), grid.pixel_at(mark.y))
  prove sieve.is_taken(marks, at, column, row)
  prove every other: Packed {
    if grid.snapped(other).covers(column, row) { overlap.share_a_point(mark.mark(), other.mark()) }
  } by {
    only_overlap_hides(grid, mark, other)
  }
}

proof fn all_are_sifted(
  before: Sieve,
  between: Sieve,
  after: Sieve,
  given: Columns,
  left: Columns,
  picked: [Size],
) {
  require before.is_sound(),
    given.is_valid(),
    has_no_twins(before.twins, after.twins, given, left, picked)
  require between.grid == before.grid, between.maps == before.maps, between.sweep == before.sweep
  require between.has_sifted(after, left),
    after.grid == before.grid,
    after.front == before.front + given.list()
  claim after.is_sound()
  claim every at: Int, mark: Packed {
    if given.has(at, mark) {
      is_kept(after.sifted, mark) or before.buries(given, at, mark)
    }
  } by {
    if picked.find(Size(at)) is some(to) {
      if not is_kept(after.sifted, mark) { cover_buries(before, given, at, mark) }
    } else {
      prove every other: Packed {
        if twins.are_twins(mark, other) and before.is_ahead(given, at, other) {
          before.buries(given, at, mark)
        }
      } by {
        twin_buries(before, given, at, mark, other)
      }
    }
  }

  prove every to: Int, mark: Packed {
    if left.has(to, mark) { given.has(picked[to], mark) }
  }

  prove every at: Int, mark: Packed {
    if given.has(at, mark) { after.front.has(mark) }
  }

  prove every to, at in picked {
    every column: Int, row: Int {
      if between.is_known(left, to, column, row) { before.is_taken(given, at, column, row) }
    }
  }
}

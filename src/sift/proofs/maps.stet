// Why a mark that the maps drop is buried.
part of maps

spec fn Squares.place_of(self, mark: Packed) -> u32 { @of(mark.x, mark.y, mark.size, mark.look) }

spec fn Squares.has(self, mark: Packed) -> Bool { @place_of(mark) != @nowhere() }

spec fn Squares.fit(self, grid: Grid) -> Bool {
  grid.is_page()
    and @limits.are_for(grid)
    and @step_bits <= 23
    and @across * @up <= 1 << 30
    and (@across << (@step_bits + 4)) * grid.dpi <= 720_000 * grid.width
    and (@up << (@step_bits + 4)) * grid.dpi <= 720_000 * grid.height
}

spec fn Maps.is_small(self, mark: Packed) -> Bool {
  mark.size <= i32(@hidden_steps.get(@squares.place_of(mark)) else 0) <<% @squares.step_bits
}

pub spec fn Maps.is_sound(self) -> Bool {
  @cover.grid == @grid
    and @squares.fit(@grid)
    and @hidden_steps.get(@squares.nowhere()) == u8(0)
    and every mark: Packed {
      if @is_small(mark) { @cover.hides(mark) }
    }
}

proof fn squares_fit(grid: Grid, width: Int, height: Int, bits: Int) {
  require grid.is_page(),
    width == grid.width * units_per_inch / grid.dpi,
    height == grid.height * units_per_inch / grid.dpi
  require 0 <= bits <= 28, u64(width * height / max_squares).bit_width() <= 2 * bits
  claim 0 <= width <= figure.max_length and 0 <= height <= figure.max_length
  claim (width >> bits) * (height >> bits) <= 1 << 30
  claim ((width >> bits) << bits) * grid.dpi <= 720_000 * grid.width
  claim ((height >> bits) << bits) * grid.dpi <= 720_000 * grid.height
}

// A mark that has a square is in that square, which is on the page.
proof fn Squares.locate(self, grid: Grid, mark: Packed) {
  require @fit(grid), @has(mark)

  spec (column, row) = (mark.x >> (@step_bits + 4), mark.y >> (@step_bits + 4))
  claim 0 <= column < @across and 0 <= row < @up and @place_of(mark) == row * @across + column
  claim not grid.can_hide_alone(mark) and grid.is_near(mark.x) and grid.is_near(mark.y)

  is_on_page(mark.x, @step_bits, @across, grid, grid.width)
  is_on_page(mark.y, @step_bits, @up, grid, grid.height)
}

proof fn is_on_page(center: Coordinate, bits: StepBits, squares: u32, grid: Grid, pixels: Pixels) {
  require u32.wrap(center >> (bits + 4)) < squares, pixels <= 200 * grid.dpi
  require (squares << (bits + 4)) * grid.dpi <= 720_000 * pixels
  claim 0 <= center >> (bits + 4) < squares and 0 <= grid.pixel_at(center) < pixels
}

proof fn Maps.squares_are_on_page(self) {
  require @squares.fit(@grid)
  claim every mark: Packed {
    if @squares.has(mark) {
      not @grid.can_hide_alone(mark) and @grid.is_near(mark.x) and @grid.is_near(mark.y)
    }
  } by {
    @squares.locate(@grid, mark)
  }
}

// Whether a box has all that's covered by any mark in this one's square, up to a size in steps.
spec fn Maps.is_box_for(self, box: Area, mark: Packed, steps: Int) -> Bool {
  @squares.is_box_for(@grid, box, mark, steps)
}

spec fn Squares.is_box_for(self, grid: Grid, box: Area, mark: Packed, steps: Int) -> Bool {
  opaque
  steps > 0 and mark.size <= steps << @step_bits and every other: Packed, column: Int, row: Int {
    if @has(mark)
        and @place_of(other) == @place_of(mark)
        and other.size <= steps << @step_bits
        and grid.covers_either_way(other, column, row) {
      box.has(column, row)
    }
  }
}

proof fn Maps.box_has_square(
  self,
  box: Area,
  mark: Packed,
  steps: i32,
  half: i32,
  side: i32,
  x: i32,
  y: i32,
) {
  spec (bits, scale) = (@squares.step_bits, Scale.new(@grid.dpi))

  require @squares.fit(@grid),
    steps == ((mark.size -% 1) >> bits) +% 1,
    half == ((steps <<% bits) +% 1) >> 1
  require side == 16 << bits, x == mark.x & -side, y == mark.y & -side
  require box.columns.start == scale.nearest(x -% half) -% 1,
    box.columns.end == scale.nearest(x +% side +% half) +% 1
  require box.rows.start == scale.nearest(y -% half) -% 1,
    box.rows.end == scale.nearest(y +% side +% half) +% 1

  claim @is_box_for(box, mark, steps)

  prove steps > 0 and mark.size <= steps << bits <= 2 * half and half <= 1 << 27
  prove every other: Packed, column: Int, row: Int {
    if @squares.has(mark)
        and @squares.place_of(other) == @squares.place_of(mark)
        and other.size <= steps << bits
        and @grid.covers_either_way(other, column, row) {
      box.has(column, row)
    }
  } by {
    @squares.locate(@grid, mark)
    @squares.locate(@grid, other)
    same_square(
      mark.x >> (bits + 4),
      mark.y >> (bits + 4),
      other.x >> (bits + 4),
      other.y >> (bits + 4),
      @squares.across,
    )
    is_in_square(mark.x, other.x, bits, side)
    is_in_square(mark.y, other.y, bits, side)
    grid.only_specks_are_enlarged(@grid, other)
    stays_in_box(@grid, other, column, row, x, y, side, half)
    edges_are_rounded(@grid.dpi, x, side, half)
    edges_are_rounded(@grid.dpi, y, side, half)
  }
}

proof fn edges_are_rounded(dpi: Dpi, start: i32, side: i32, half: i32) {
  require 0 <= start <= figure.max_coordinate, 0 <= side <= 1 << 28, 0 <= half <= 1 << 27
  claim Scale.new(dpi).nearest(start -% half) -% 1 == rounded((start - half) * dpi) - 1
  claim Scale.new(dpi).nearest(start +% side +% half) +% 1
    == rounded((start + side + half) * dpi) + 1
}

proof fn same_square(column: Int, row: Int, other_column: Int, other_row: Int, across: Int) {
  require 0 <= column < across,
    0 <= other_column < across,
    row * across + column == other_row * across + other_column
  claim row == other_row and column == other_column
}

proof fn is_in_square(center: Coordinate, other: Coordinate, bits: StepBits, side: i32) {
  require side == 16 << bits, 0 <= center >> (bits + 4) == other >> (bits + 4)
  claim 0 <= center & -side <= other < (center & -side) + side
}

proof fn stays_in_box(
  grid: Grid,
  mark: Packed,
  column: Int,
  row: Int,
  x: Int,
  y: Int,
  side: Int,
  half: Int,
) {
  require x <= mark.x < x + side,
    y <= mark.y < y + side,
    grid.min_size <= mark.size <= 2 * half,
    grid.covers_either_way(mark, column, row)
  claim rounded((x - half) * grid.dpi) - 1 <= column <= rounded((x + side + half) * grid.dpi)
  claim rounded((y - half) * grid.dpi) - 1 <= row <= rounded((y + side + half) * grid.dpi)
}

proof fn Maps.learns(self, after: Maps, box: Area, mark: Packed, steps: i32) {
  spec place = @squares.place_of(mark)

  require @is_sound(), @squares.has(mark), @is_box_for(box, mark, steps), place < @hidden_steps.size
  require every column: Int, row: Int {
    if box.has(column, row) { @cover.has(column, row) }
  }

  require after == Maps { ..self, hidden_steps: after.hidden_steps },
    after.hidden_steps.size == @hidden_steps.size
  require every at, known in after.hidden_steps {
    known == @hidden_steps[at] or (at == place and known <= steps)
  }

  claim after.is_sound() and @cover.hides(mark)

  prove every other: Packed {
    if after.is_small(other) { @cover.hides(other) }
  } by {
    if not @is_small(other) {
      prove @squares.place_of(other) == place
      prove other.size <= steps << @squares.step_bits
    }
  }
}

spec fn only_grows(before: Cover, after: Cover) -> Bool {
  every column: Int, row: Int {
    if before.has(column, row) { after.has(column, row) }
  }
}

proof fn Maps.stays_sound(self, after: Maps) {
  require @is_sound(),
    after == Maps { ..self, cover: after.cover },
    after.cover.grid == @grid,
    only_grows(@cover, after.cover)
  claim after.is_sound()
}

spec fn is_under_lanes(cover: Cover, marks: Group, count: Int, column: Int, row: Int) -> Bool {
  cover.has(column, row)
    or any k in 0..min(count, group_size) { cover.grid.covers_both_ways(marks.get(k), column, row) }
}

spec fn is_added(before: Cover, after: Cover, marks: Group, count: Int) -> Bool {
  every column: Int, row: Int {
    if after.has(column, row) { is_under_lanes(before, marks, count, column, row) }
  }
}

spec fn hides_lane(cover: Cover, marks: Group, k: Lane) -> Bool {
  every column: Int, row: Int {
    if cover.grid.has(column, row) and cover.grid.covers_either_way(marks.get(k), column, row) {
      is_under_lanes(cover, marks, k, column, row)
    }
  }
}

spec fn Maps.has_examined(self, after: Maps, marks: Group, sifted: Sifted) -> Bool {
  after.is_sound()
    and is_added(@cover, after.cover, marks, marks.count)
    and every k in 0..marks.count {
      sifted.has(marks.get(k))
        or (not @grid.can_hide_alone(marks.get(k)) and hides_lane(@cover, marks, k))
    }
}

// The mask has only been given marks from `examined` on, and these positions wait in a group.
spec data Progress { examined: Int, positions: List<Int> }

spec fn Progress.has(self, unsure: Group, marks: Columns, from: Int) -> Bool {
  from <= @examined
    and @positions.size == unsure.count
    and (every k, at in @positions { from <= at < @examined and marks.has(at, unsure.get(k)) })
    and every k in 0..@positions.size, j in 0..k { @positions[j] > @positions[k] }
}

// Whether each mark from a position on is kept, buried, waiting, or has a bit among the first 64.
spec fn Progress.is_right(
  self,
  first: Maps,
  maps: Maps,
  marks: Columns,
  sifted: Sifted,
  from: Int,
  pending: u64,
) -> Bool {
  maps.is_sound()
    and maps.grid == first.grid
    and (every column: Int, row: Int {
      if maps.knows(column, row) { first.is_taken(marks, @examined - 1, column, row) }
    })
    and every at: Int, mark: Packed {
      if at >= from and marks.has(at, mark) {
        has_bit(pending, at - from)
          or @positions.has(at)
          or sifted.has(mark)
          or first.buries(marks, at, mark)
      }
    }
}

proof fn Progress.skips_the_rest(
  self,
  first: Maps,
  maps: Maps,
  marks: Columns,
  sifted: Sifted,
  number: Int,
  larger: u64,
) {
  spec start = group_size * number

  require @is_right(first, maps, marks, sifted, start + group_size, 0),
    start + group_size <= @examined
  require every at in start..start + group_size, mark: Packed {
    if marks.has(at, mark) { has_bit(larger, at - start) or maps.is_small(mark) }
  }

  claim @is_right(first, maps, marks, sifted, start, larger)

  maps.squares_are_on_page()
}

proof fn Progress.examines(
  self,
  first: Maps,
  before: Maps,
  after: Maps,
  marks: Columns,
  unsure: Group,
  earlier: Sifted,
  sifted: Sifted,
  from: Int,
  pending: u64,
  last: Int,
) {
  require @has(unsure, marks, last), @is_right(first, before, marks, earlier, from, pending)
  require after.grid == before.grid,
    before.has_examined(after, unsure, sifted),
    sifted.has_all_of(earlier)
  claim Progress { examined: last, positions: [] }.is_right(
    first, after, marks, sifted, from, pending,
  )

  prove every k in 0..unsure.count + 1, column: Int, row: Int {
    if is_under_lanes(before.cover, unsure, k, column, row) {
      first.is_taken(marks, @positions.get(k) else (last - 1), column, row)
    }
  }

  prove every k, at in @positions {
    sifted.has(unsure.get(k)) or first.buries(marks, at, unsure.get(k))
  }
}

proof fn padding_is_ignored(maps: Maps, given: Columns, marks: Columns) {
  require given.is_even(), marks.is_padded(given)
  claim every at: Int, mark: Packed { marks.has(at, mark) == given.has(at, mark) }
  claim every at: Int, column: Int, row: Int {
    maps.is_taken(marks, at, column, row) == maps.is_taken(given, at, column, row)
  }
}

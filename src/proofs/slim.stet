// Puts the claims of choosing the survivors and reordering them together.
part of slim

// What's known once both have run.
spec fn is_arranged(arranged: Arranged, kept: [List<Footed>], marks: [Batch], grid: Grid) -> Bool {
  arranged.has_just(kept)
    and arranged.keeps_order()
    and (every batch in kept, mark in batch { survivors.is_from(mark, marks, grid) })
    and footprint.are_in_place(kept)
}

proof fn rules_are_kept(
  arranged: Arranged,
  kept: [List<Footed>],
  marks: [Batch],
  grid: Grid,
  drops_redundant: Bool,
) {
  require is_arranged(arranged, kept, marks, grid),
    survivors.lose_nothing(kept, marks, grid, drops_redundant)
  claim is_snapped_from(arranged, marks, grid) and keeps_overlaps_in_order(arranged, marks, grid)
  claim if skips_are_hidden(marks, grid) {
    keeps_lone_marks(arranged, marks)
      and changes_no_color(arranged, marks, grid)
      and paints_no_bare_pixel(arranged, marks, grid)
      and (drops_redundant or changes_no_pixel(arranged, marks, grid))
  }

  order_is_kept(arranged, marks, grid)
  prove every place: Place {
    if survivors.has_place(kept, place) {
      any slot: Slot { arranged.has(slot) and arranged.place_of(slot) == place }
    }
  } by {
    kept_is_written(arranged, kept, place)
  }

  prove every slot: Slot {
    if arranged.has(slot) { survivors.has_place(kept, arranged.place_of(slot)) }
  } by {
    prove footprint.is_among(arranged.sources[slot.part][slot.index], kept)
  }

  prove every slot: Slot, column: Int, row: Int {
    if paints(arranged, slot, column, row) {
      rules.covers(marks, arranged.place_of(slot), grid, column, row)
    }
  } by {
    placements_are_outlines(grid, stored_at(marks, arranged.place_of(slot)))
  }

  prove every top: Place, column: Int, row: Int {
    if survivors.is_top_at(kept, marks, top, grid, column, row) {
      any slot: Slot {
        is_last_at(arranged, slot, column, row) and arranged.place_of(slot) == top
      }
    }
  } by {
    prove every slot: Slot {
      if arranged.has(slot) and arranged.place_of(slot) == top {
        is_last_at(arranged, slot, column, row)
      }
    } by {
      top_is_last(arranged, marks, grid, slot, column, row)
    }
  }

  prove every slot: Slot {
    if arranged.has(slot) {
      arranged.at(slot).color == stored_at(marks, arranged.place_of(slot)).mark().color
    }
  }

  if skips_are_hidden(marks, grid) {
    prove every place: Place, column: Int, row: Int {
      if rules.shows(marks, place, grid, column, row) {
        survivors.is_top_at(kept, marks, place, grid, column, row)
          or (drops_redundant and survivors.is_repainted(kept, marks, place, grid))
      }
    }

    prove every place: Place, column: Int, row: Int {
      if rules.shows(marks, place, grid, column, row) {
        any slot: Slot {
          is_last_at(arranged, slot, column, row)
            and arranged.at(slot).color == stored_at(marks, place).mark().color
        }
      }
    } by {
      prove any top: Place {
        survivors.is_top_at(kept, marks, top, grid, column, row)
          and rules.have_one_color(marks, top, place)
      }
    }
  }
}

proof fn minimum_is_kept(arranged: Arranged, marks: [Batch], grid: Grid) {
  require is_snapped_from(arranged, marks, grid)
  claim keeps_minimum(arranged, marks, grid)
}

spec fn has_sources(arranged: Arranged, marks: [Batch], grid: Grid) -> Bool {
  every slot: Slot {
    if arranged.has(slot) {
      slot.part < arranged.sources.size
        and slot.index < arranged.sources[slot.part].size
        and survivors.is_from(arranged.sources[slot.part][slot.index], marks, grid)
    }
  }
}

proof fn kept_is_written(arranged: Arranged, kept: [List<Footed>], place: Place) {
  require arranged.has_just(kept), survivors.has_place(kept, place)
  claim any slot: Slot { arranged.has(slot) and arranged.place_of(slot) == place }

  mark = kept[place.batch].first_where(one => one.place == place) else return
  part = arranged.sources.find_where(marks => marks.has(mark)) else return
  index = arranged.sources[part].find(mark) else return
  prove arranged.has(Slot { part, index }) and arranged.place_of(Slot { part, index }) == place
}

proof fn order_is_kept(arranged: Arranged, marks: [Batch], grid: Grid) {
  require arranged.keeps_order(), has_sources(arranged, marks, grid)
  claim keeps_overlaps_in_order(arranged, marks, grid)

  prove every first: Slot, second: Slot {
    if arranged.has(first)
        and arranged.has(second)
        and first.is_before(second)
        and rules.clash_at(marks, arranged.place_of(first), arranged.place_of(second), grid) {
      arranged.place_of(first).depth() > arranged.place_of(second).depth()
    }
  } by {
    (back, front) =
      (arranged.sources[first.part][first.index], arranged.sources[second.part][second.index])
    footprint.clashing_footprints_meet(
      stored_at(marks, back.place).mark(),
      stored_at(marks, front.place).mark(),
      grid,
      back,
      front,
    )
  }
}

proof fn top_is_last(
  arranged: Arranged,
  marks: [Batch],
  grid: Grid,
  slot: Slot,
  column: Int,
  row: Int,
) {
  spec place = arranged.place_of(slot)

  require is_snapped_from(arranged, marks, grid), keeps_overlaps_in_order(arranged, marks, grid)
  require arranged.has(slot), rules.covers(marks, place, grid, column, row)
  require every other: Slot {
    if arranged.has(other) and rules.covers(marks, arranged.place_of(other), grid, column, row) {
      arranged.place_of(other).depth() >= place.depth()
    }
  }

  claim is_last_at(arranged, slot, column, row)

  placements_are_outlines(grid, stored_at(marks, place))
  prove every later: Slot {
    if slot.is_before(later) and paints(arranged, later, column, row) { false }
  } by {
    other = arranged.place_of(later)
    placements_are_outlines(grid, stored_at(marks, other))
  }
}

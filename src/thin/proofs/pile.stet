// Why a list can be searched from its end.
part of pile

// The color that the last of some marks to paint a pixel gives it, leaving out those before a
// position.
pub spec fn ink(marks: [Snapped], ids: [u32], from: Int, column: Int, row: Int) -> Color? {
  decreases ids.size - from

  if not (0 <= from < ids.size) { return none }
  if ink(marks, ids, from + 1, column, row) is some(color) { return color }
  if paints_at(marks, ids[from], column, row) { marks[ids[from]].color } else { none }
}

// A pixel's color once a mark has been laid over another.
pub spec fn color_over(marks: [Snapped], id: Int, column: Int, row: Int, under: Color?) -> Color? {
  if paints_at(marks, id, column, row) { marks[id].color } else { under }
}

// Whether some marks have been laid on both halves.
spec fn Halves.has_added(self, before: Halves, marks: [Snapped], ids: [u32], bounds: Area) -> Bool {
  @cut == before.cut and every column: Int, row: Int {
    if bounds.has(column, row) {
      top = ink(marks, ids, 0, column, row)
      if @cut.is_past(column, row) {
        @second.color_at(marks, column, row)
          == (top else before.second.color_at(marks, column, row))
      } else {
        @first.color_at(marks, column, row) == (top else before.first.color_at(marks, column, row))
      }
    }
  }
}

proof fn ink_of_one_more(marks: [Snapped], ids: [u32], id: u32, from: Int) {
  require 0 <= from <= ids.size
  decreases ids.size - from
  claim every column: Int, row: Int {
    ink(marks, ids + [id], from, column, row)
      == color_over(marks, id, column, row, ink(marks, ids, from, column, row))
  }

  if from < ids.size { ink_of_one_more(marks, ids, id, from + 1) }
}

proof fn ink_of_one_under(marks: [Snapped], ids: [u32], id: u32, from: Int) {
  require 0 <= from <= ids.size
  decreases ids.size - from
  claim every column: Int, row: Int {
    ink(marks, [id] + ids, from + 1, column, row) == ink(marks, ids, from, column, row)
  }

  if from < ids.size { ink_of_one_under(marks, ids, id, from + 1) }
}

pub proof fn ink_stays(marks: [Snapped], ids: [u32], from: Int) {
  require from >= 0
  claim every column: Int, row: Int {
    if ink(marks, ids, from, column, row) is some(color) {
      ink(marks, ids, 0, column, row) == color
    }
  }

  if from > 0 { ink_stays(marks, ids, from - 1) }
}

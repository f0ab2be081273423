// The whole job, from a figure to the bytes that are written. Start reading here.
//
// Each stage has a folder, and the module that's named here is the way into it.
//
//   read/input        parses the figure's text, and feeds its marks to the sieves
//   sift/sieve        quickly drops most of the buried marks, as they're read
//   paint/preview     paints the rest, which gives the preview and says which of them show
//   choose/survivors  drops the hidden marks exactly, and keeps the lone ones
//   thin/thin         drops the redundant marks too, with --drop-redundant
//   reorder/reorder   puts the survivors in an order that compresses well
//   write/pdf         makes the PDF's bytes, and png and report beside it make the other outputs
//
// All of them use marks/, which has the marks themselves, their geometry and how they're snapped.
// util/ has helpers that know nothing of marks, and testing/ has the models, samples and readers
// that the tests share. A module's longer proofs are in the proofs/ folder beside it.

part proofs/slim

import ./choose/survivors
import ./marks/batch { Batch, Place, stored_at }
import ./marks/grid { Grid, placements_are_outlines }
import ./marks/rules
import ./paint/band { Layout }
import ./paint/preview { is_skipped }
import ./reorder/footprint { Footed }
import ./reorder/reorder { Arranged, Slot }
import ./sift/sieve { Care }
import ./sift/sifted { Sifted }
import ./write/pdf
import ./write/report { Report }

pub data Slimmed { pdf: List<u8>, png: List<u8>, report: Text }

// `sift` gives the figure's marks. It's called a second time if the first draft isn't final.
pub fn slim<E>(grid: Grid, sift: fn(Care) -> Sifted fails E, drops_redundant: Bool) -> Slimmed {
  proved require grid.is_page() and grid.is_within_limit()

  // This block frees the first draft before the second is made.
  {
    quick = Draft.of(sift(:quick), grid, drops_redundant)
    if quick.is_final { return quick.finish() }
  }

  // A thorough sieve leaves all that any mark could overlap, so this one is always final.
  Draft.of(sift(:thorough), grid, drops_redundant).finish()
}

// What comes of some sifted marks, before the survivors are reordered and written.
type Draft {
  grid: Grid,
  kept: List<List<Footed>>,
  png: List<u8>,
  report: Report,

  // It isn't final if a mark was kept for being lone, where the sieve dropped others that it may
  // have overlapped.
  is_final: Bool,

  // What it was made from. Only claims can read these, and they take no room.
  marks: ProofOnly<List<Batch>>,
  drops_redundant: ProofOnly<Bool>,
}

spec fn Draft.is_sound(self) -> Bool {
  footprint.are_in_place(@kept)
    and (every batch in @kept, mark in batch { survivors.is_from(mark, @marks, @grid) })
    and survivors.lose_nothing(@kept, @marks, @grid, @drops_redundant)
}

fn Draft.of(take sifted: Sifted, grid: Grid, drops_redundant: Bool) -> Draft {
  proved require grid.is_page() and grid.is_within_limit()
  claim result.is_sound() and result.marks == sifted.batches
  claim result.grid == grid and result.drops_redundant == drops_redundant

  Sifted { batches, mark_count, dropped_from } = take sifted
  spec marks = batches
  picture = preview.draw(batches, Layout.new(grid))
  kept = survivors.choose(batches, picture.findings, grid, drops_redundant)
  report = Report {
    read_count: mark_count,
    kept_count: kept.batches.sum(batch => batch.size),
    hidden_count: kept.hidden.size,
    redundant_count: kept.thinning?.dropped_count,
    changed_pixels: picture.changed_pixels,
    pixel_count: grid.pixel_count(),
  }

  is_final = not (dropped_from is some(area) and kept.rely_on_lone_mark_in(area, grid))
  Draft {
    grid,
    kept: take kept.batches,
    png: take picture.png,
    report,
    is_final,
    marks: proof_only(marks),
    drops_redundant: proof_only(drops_redundant),
  }
}

fn Draft.finish(take self) -> Slimmed {
  require @is_final
  proved require @is_sound()

  Draft { grid, kept, png, report, marks, drops_redundant, .. } = take self
  spec chosen = kept
  arranged = reorder.arrange(kept, grid)
  proof rules_are_kept(arranged, chosen, marks, grid, drops_redundant)
  proof minimum_is_kept(arranged, marks, grid)
  Slimmed { pdf: pdf_of(arranged, marks, grid, drops_redundant), png, report: report.text() }
}

// The spec's three rules are proved here, of what goes into the PDF and the marks that were sifted.
fn pdf_of(
  arranged: Arranged,
  marks: ProofOnly<List<Batch>>,
  grid: Grid,
  drops_redundant: ProofOnly<Bool>,
) -> List<u8> {
  proved require is_snapped_from(arranged, marks, grid)
  proved require keeps_minimum(arranged, marks, grid)
  proved require keeps_overlaps_in_order(arranged, marks, grid)
  proved require if skips_are_hidden(marks, grid) {
    keeps_lone_marks(arranged, marks)
      and changes_no_color(arranged, marks, grid)
      and paints_no_bare_pixel(arranged, marks, grid)
      and (drops_redundant or changes_no_pixel(arranged, marks, grid))
  }

  pdf.file(grid, arranged.parts)
}

// Each mark that's written is one of the figure's, snapped.
spec fn is_snapped_from(arranged: Arranged, marks: [Batch], grid: Grid) -> Bool {
  every slot: Slot {
    if arranged.has(slot) {
      arranged.place_of(slot).is_in(marks)
        and arranged.at(slot) == grid.snap(stored_at(marks, arranged.place_of(slot)).mark())
    }
  }
}

// No mark that's written is smaller than one of the minimum size snaps to, and those that were
// large enough are snapped as they would be without a minimum.
spec fn keeps_minimum(arranged: Arranged, marks: [Batch], grid: Grid) -> Bool {
  plain = Grid { ..grid, min_size: 1 }
  every slot: Slot {
    if arranged.has(slot) and arranged.place_of(slot).is_in(marks) {
      mark = stored_at(marks, arranged.place_of(slot)).mark()
      arranged.at(slot).size >= plain.snapped_size(grid.min_size)
        and if mark.size >= grid.min_size { arranged.at(slot) == plain.snap(mark) }
    }
  }
}

// Of two that overlap, either as drawn or as snapped, the one that was behind is written first.
spec fn keeps_overlaps_in_order(arranged: Arranged, marks: [Batch], grid: Grid) -> Bool {
  every first: Slot, second: Slot {
    if arranged.has(first) and arranged.has(second) and first.is_before(second) {
      (back, front) = (arranged.place_of(first), arranged.place_of(second))
      back.depth() > front.depth() or not rules.clash_at(marks, back, front, grid)
    }
  }
}

// A mark that overlaps no other is written.
spec fn keeps_lone_marks(arranged: Arranged, marks: [Batch]) -> Bool {
  every place: Place {
    if place.is_in(marks) and not rules.overlaps_another(marks, place) {
      any slot: Slot { arranged.has(slot) and arranged.place_of(slot) == place }
    }
  }
}

// The front mark at each pixel is written, and nothing that's written after it covers that pixel.
spec fn changes_no_pixel(arranged: Arranged, marks: [Batch], grid: Grid) -> Bool {
  every place: Place, column: Int, row: Int {
    if grid.has(column, row)
        and rules.covers(marks, place, grid, column, row)
        and not rules.is_under_another(marks, place, grid, column, row) {
      any slot: Slot {
        is_last_at(arranged, slot, column, row) and arranged.place_of(slot) == place
      }
    }
  }
}

// What's written last at each pixel has the color of the figure's front mark there.
spec fn changes_no_color(arranged: Arranged, marks: [Batch], grid: Grid) -> Bool {
  every place: Place, column: Int, row: Int {
    if rules.shows(marks, place, grid, column, row) {
      any slot: Slot {
        is_last_at(arranged, slot, column, row)
          and arranged.at(slot).color == stored_at(marks, place).mark().color
      }
    }
  }
}

// Nothing that's written covers a pixel that the figure leaves bare.
spec fn paints_no_bare_pixel(arranged: Arranged, marks: [Batch], grid: Grid) -> Bool {
  every slot: Slot, column: Int, row: Int {
    if paints(arranged, slot, column, row) {
      rules.covers(marks, arranged.place_of(slot), grid, column, row)
    }
  }
}

spec fn is_last_at(arranged: Arranged, slot: Slot, column: Int, row: Int) -> Bool {
  paints(arranged, slot, column, row) and every later: Slot {
    not (slot.is_before(later) and paints(arranged, later, column, row))
  }
}

spec fn paints(arranged: Arranged, slot: Slot, column: Int, row: Int) -> Bool {
  arranged.has(slot) and arranged.at(slot).outline().placement().covers(column, row)
}

// The preview takes a sweep's word for it that a mark is hidden.
spec fn skips_are_hidden(marks: [Batch], grid: Grid) -> Bool {
  every place: Place {
    if is_skipped(marks, place) { rules.is_hidden(marks, place, grid) }
  }
}

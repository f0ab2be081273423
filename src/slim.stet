// The whole job, from a figure to the bytes that are written.

import ./band { Layout }
import ./cull
import ./grid { Grid }
import ./pdf
import ./preview
import ./reorder
import ./sieve { Care }
import ./sifted { Sifted }

pub data Slimmed { pdf: List<u8>, png: List<u8>, report: Text }

// `sift` gives the figure's marks. It's only called again if the quick sieve dropped marks near a
// hidden one that overlaps none of the rest.
pub fn slim<E>(grid: Grid, sift: fn(Care) -> Sifted fails E) -> Slimmed {
  proved require grid.is_page()

  finish(sift(:quick), grid) else finish(sift(:thorough), grid) else panic("nothing was dropped")
}

fn finish(take sifted: Sifted, grid: Grid) -> Slimmed? {
  proved require grid.is_page()

  Sifted { batches, mark_count, dropped_from } = take sifted
  picture = preview.draw(batches, Layout.new(grid))
  kept = cull.survivors(batches, picture.findings, grid)
  if dropped_from is some(area) and kept.lone_marks.any(mark => area.meets(grid.reach_of(mark))) {
    return none
  }

  arranged = reorder.arrange(take kept.batches, grid).parts
  kept_count = arranged.sum(part => part.size)
  report = """
    marks read: {mark_count}
    marks dropped: {mark_count - kept_count}
    marks kept: {kept_count}
    kept though hidden: {kept.lone_marks.size}
    pixels changed: {picture.changed_pixels} of {Int(grid.width) * grid.height}

    """

  Slimmed { pdf: pdf.file(grid, arranged), png: picture.png, report }
}

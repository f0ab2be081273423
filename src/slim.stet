// The whole job, from a figure to the bytes that are written.

import ./band { Layout }
import ./batch
import ./cull
import ./figure { Figure }
import ./grid { Dpi, Grid }
import ./pdf
import ./preview
import ./reorder

pub data Slimmed { pdf: List<u8>, png: List<u8>, report: Text }

pub fn slim(drawn: Figure, dpi: Dpi) -> Slimmed {
  grid = Grid.new(drawn.page, dpi)
  batches = batch.batches_of(drawn.marks)
  picture = preview.draw(batches, Layout.new(grid))
  kept = cull.survivors(batches, picture.findings, grid)
  arranged = reorder.arrange(kept.batches.flat_map(each_one => each_one.marks).reversed(), grid)
  report = """
    marks read: {drawn.marks.size}
    marks dropped: {drawn.marks.size - arranged.size}
    marks kept: {arranged.size}
    kept though hidden: {kept.hidden_count}
    pixels changed: {picture.changed_pixels} of {Int(grid.width) * grid.height}

    """

  Slimmed { pdf: pdf.file(grid, arranged), png: picture.png, report }
}

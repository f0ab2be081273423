// Random figures for the tests. Marks that were generated freely would hardly ever meet.
import random
import ../marks/batch { Batch, Place }
import ../marks/columns { Columns, Packed }
import ../marks/figure { Color, Coordinate, Length, Mark, Page, Shape }
import ../marks/grid { Grid, Pixel, Pixels, Snapped }
import ../marks/group { Group, Outlines }
import ../marks/raster { Outline }
import ../reorder/footprint { Footed }

// The marks are in painting order, so the last is in front.
pub data Figure { page: Page, marks: List<Mark> }

// The sizes are in units, of which a pixel has 10,000 at 72 dpi.
pub table Kind | max_size: Int | spread: Int {
  specks       | 6000          | 60_000
  dots         | 30_000        | 150_000
  blobs        | 120_000       | 300_000
}

pub fn mark(shape: Shape, x: Int, y: Int, size: Int) -> Mark {
  color = Color { red: 0, green: 0, blue: 0 }
  Mark { x: Coordinate(x), y: Coordinate(y), size: Length(size), color, shape }
}

// The page is 70 by 20 points. The cloud may lie across any of its edges, and has a few marks that
// are repeated, large or far away. Each mark's color is its position in the list.
pub fn cloud(seed: u32, kind: Kind, count: Size) -> Figure {
  var rng = random.new(seed), marks = List<Mark>()
  (x, y) = (rng.below(700_000), rng.below(200_000))
  for id in 0..count {
    spread = if rng.below(10) == 0 { 2_000_000 } else { kind.spread }
    size = 1 + rng.below(if rng.below(100) == 0 { 200_000 } else { kind.max_size })
    (right, up) = (rng.below(spread) - spread / 2, rng.below(spread) - spread / 2)
    fresh = mark(Shape.all[rng.below(4)], x + right, y + up, size)
    chosen = if id > 0 and rng.below(20) == 0 { marks[rng.below(id)] } else { fresh }
    marks.push(chosen)
  }

  Figure { page: Page { width: 700_000, height: 200_000 }, marks: numbered(marks) }
}

pub fn numbered(marks: [Mark]) -> List<Mark> {
  List.filled_by(marks.size, id => Mark {
    ..marks[id],
    color: Color.from_rgb(0x07_00_00 + u32(id)),
  })
}

// Returns the figure as an input file.
pub fn text_of(drawn: Figure) -> Text {
  var text = "page {points(drawn.page.width)} {points(drawn.page.height)}\n"
  for Mark { x, y, size, color, shape } in drawn.marks {
    text.add("{points(x)} {points(y)} {points(size)} #{color.rgb().hex(6)} {shape.name}\n")
  }

  text
}

fn points(units: Int) -> Text { (F64(units) / 10_000.0).to_fixed(4) }

pub fn id_of(color: Color) -> Int { 256 * Int(color.green) + color.blue }

// The marks are in painting order, so the last is in front.
pub fn batches_of(marks: [Mark], size: Size) -> List<Batch> {
  marks.reversed().chunks(size).map(chunk => batch_of(chunk))
}

pub fn pieces_of(marks: [Mark], size: Size) -> List<Columns> {
  marks.chunks(size).map(chunk => {
    var piece = Columns {}
    for each_mark in chunk { piece.push(each_mark) }
    piece
  })
}

pub fn batch_of(marks: [Mark]) -> Batch { marks.map(one => Packed.of(one)) }

pub fn footed(marks: [Mark], grid: Grid) -> List<List<Footed>> {
  batches = batches_of(marks, 100)
  List.filled_by(batches.size, number => List.filled_by(batches[number].size, index => {
    place = Place { batch: u32(number), index: u16(index) }
    Footed.of(batches[number][index].mark(), grid, place)
  }))
}

// Returns the marks in painting order.
pub fn marks_in(batches: [Batch]) -> List<Mark> {
  batches.flatten().map(one => one.mark()).reversed()
}

pub fn group_of(marks: [Mark]) -> Group {
  var lanes = Group { count: marks.size }
  for k, one in marks { lanes.set(k, Packed.of(one)) }
  lanes
}

pub fn outline_in(outlines: Outlines, k: Int, shape: Shape) -> Outline {
  Outline { x: outlines.xs[k], y: outlines.ys[k], radius: outlines.radii[k], shape }
}

// Returns marks in one to three colors, of which one is white, that crowd a page or creep across
// it. Some are over its edges, and some are much smaller or larger than the rest.
pub fn few_colors(seed: u32, grid: Grid, count: Size) -> List<Snapped> {
  var rng = random.new(seed), marks = List<Snapped>()
  (usual_size, usual_shape) = ([1, 3, 8, 20, 50][rng.below(5)], Shape.all[rng.below(4)])
  (x, y) = (rng.below(grid.width), rng.below(grid.height))
  (spread, speed) = (usual_size * rng.between(1, 3), [0, 0, 1, -1][rng.below(4)])
  (color_count, odd_one_in) = (rng.between(1, 3), [1, 10, 100][rng.below(3)])
  for id in 0..count {
    is_odd = rng.below(odd_one_in) == 0
    size = if is_odd { 1 + rng.below(3 * usual_size) } else { usual_size }
    right = if speed == 0 { rng.between(-spread, spread) } else { speed * id * usual_size / 30 }
    marks.push(Snapped {
      left: Pixel(x + right - size / 2),
      bottom: Pixel(y + rng.between(-spread, spread) / 2 - size / 2),
      size: Pixels(size),
      color: Color.from_rgb(u32(0xff_ff_ff - rng.below(1 + rng.below(color_count)))),
      shape: if is_odd { Shape.all[rng.below(4)] } else { usual_shape },
    })
  }

  marks
}

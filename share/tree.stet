// Lays out a comparison: the true family trees, with time running to the right, and the student's
// claims on top of them. The tree's route and the page both draw it from this.
import ./stage { last_minute }
import ./wire { Comparison, debris_name, NamedSpot, Outcome, TrueCell }

pub data Line { x1: Int, y1: Int, x2: Int, y2: Int }

pub type Shape =
  | grid(Line)
  | life(Line)
  | wrong_link(Line)
  | sighting(x: Int, y: Int)
  | text(x: Int, y: Int, words: Text)

pub data DrawnCell { outcome: Outcome, shapes: List<Shape> }

pub data Drawing {
  width: Int,
  height: Int,
  hours: List<Shape>,
  cells: List<DrawnCell>,
  wrong_links: List<Shape>,
  debris_title: Shape,
}

// These are in pixels.
const margin = 40
const row_height = 14
const minutes_per_pixel = 5

fn x_of(minute: Int) -> Int { margin + minute / minutes_per_pixel }

// The height of each cell's line, by its name.
type Layout { heights: Map<Text, Int>, bottom: Int }

// Each cell that's left at the end has a row, and a mother lies midway between her daughters.
fn Layout.new(cells: [TrueCell]) -> Layout {
  var layout = Layout { heights: Map(), bottom: margin }
  for leaf in cells.filter(cell => cell.divided_at is none).sorted_by(cell => cell.name[..]) {
    layout.heights[leaf.name] = layout.bottom
    layout.bottom += row_height
  }

  for mother in reverse cells.filter(cell => cell.divided_at is not none) {
    daughters = cells.filter(cell => cell.mother == mother.name)
    layout.heights[mother.name] = daughters.sum(daughter => layout.y_of(daughter.name)) / 2
  }

  layout
}

fn Layout.y_of(self, name: Str) -> Int { @heights.get(name) else panic("every cell has a line") }

// Debris has a row of its own, below the trees.
fn Layout.place(self, spot: NamedSpot) -> (Int, Int) {
  (x_of(spot.minute), if spot.was == debris_name { @bottom } else { @y_of(spot.was) })
}

fn draw_hours(layout: Layout) -> List<Shape> {
  var marks = List<Shape>()
  for minute in 0..=last_minute by 12 * 60 {
    x = x_of(minute)
    marks.push(:grid(Line { x1: x, y1: 24, x2: x, y2: layout.bottom }))
    marks.push(:text(x - 10, 16, "{minute / 60} h"))
  }

  marks
}

fn draw_cell(cell: TrueCell, compared: Comparison, layout: Layout) -> DrawnCell {
  (left, right) = (x_of(cell.born_at), x_of(cell.divided_at else last_minute))
  y = layout.y_of(cell.name)

  var shapes: List<Shape> = [:life(Line { x1: left, y1: y, x2: right, y2: y })]
  match cell.mother {
    some(mother) => shapes.push(:life(Line { x1: left, y1: layout.y_of(mother), x2: left, y2: y }))
    none => shapes.push(:text(left - 18, y, cell.name))
  }

  if cell.divided_at is none { shapes.push(:text(right + 8, y, cell.name)) }
  for label in cell.spots {
    shapes.push(:sighting(x_of(compared.shots[label.picture - 1].minute), y))
  }

  DrawnCell { outcome: cell.outcome, shapes }
}

fn draw_wrong_link(parent: NamedSpot, child: NamedSpot, layout: Layout) -> Shape {
  ((x1, y1), (x2, y2)) = (layout.place(parent), layout.place(child))
  :wrong_link(Line { x1, y1, x2, y2 })
}

pub fn draw(compared: Comparison) -> Drawing {
  layout = Layout(compared.cells)
  Drawing {
    width: x_of(last_minute) + 2 * margin,
    height: layout.bottom + row_height,
    hours: draw_hours(layout),
    cells: compared.cells.map(cell => draw_cell(cell, compared, layout)),
    wrong_links: compared.links
      .filter(link => link.verdict is :wrong)
      .map(link => draw_wrong_link(link.parent, link.child, layout)),
    debris_title: :text(x_of(last_minute) + 8, layout.bottom, debris_name),
  }
}

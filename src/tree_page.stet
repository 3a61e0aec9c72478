// Draws a comparison: the true family trees, with time running to the right, and the student's
// claims on top of them.
import markup
import ./comparison { Comparison, NamedSpot, TrueCell }
import ../share/stage { last_minute }

const style: Html = embed "tree_style.html"

// These are in pixels.
const margin = 40
const row_height = 14
const minutes_per_pixel = 5

fn x_of(minute: Int) -> Int { margin + minute / minutes_per_pixel }

// The height of each cell's line, by its name.
type Layout { heights: Map<Text, Int>, bottom: Int }

// Each cell that's left at the end has a row, and a mother lies midway between her daughters.
fn Layout.new(cells: [TrueCell]) -> Layout {
  var layout = Layout { heights: Map(), bottom: margin }
  for leaf in cells.filter(cell => cell.divided_at is none).sorted_by(cell => cell.name[..]) {
    layout.heights[leaf.name] = layout.bottom
    layout.bottom += row_height
  }

  for mother in reverse cells.filter(cell => cell.divided_at is not none) {
    daughters = cells.filter(cell => cell.mother == mother.name)
    layout.heights[mother.name] = daughters.sum(daughter => layout.y_of(daughter.name)) / 2
  }

  layout
}

fn Layout.y_of(self, name: Str) -> Int { @heights.get(name) else panic("every cell has a line") }

// Debris has a row of its own, below the trees.
fn Layout.place(self, spot: NamedSpot) -> (Int, Int) {
  (x_of(spot.minute), if spot.was == comparison.debris_name { @bottom } else { @y_of(spot.was) })
}

fn draw_hours(layout: Layout) -> List<Html> {
  var marks = List<Html>()
  for minute in 0..=last_minute by 12 * 60 {
    x = x_of(minute)
    marks.push("<line class='grid' x1='{x}' y1='24' x2='{x}' y2='{layout.bottom}'/>")
    marks.push("<text x='{x - 10}' y='16'>{minute / 60} h</text>")
  }

  marks
}

fn draw_cell(cell: TrueCell, compared: Comparison, layout: Layout) -> Html {
  (left, right) = (x_of(cell.born_at), x_of(cell.divided_at else last_minute))
  y = layout.y_of(cell.name)

  var parts: List<Html> = ["<line x1='{left}' y1='{y}' x2='{right}' y2='{y}'/>"]
  match cell.mother {
    some(mother) =>
      parts.push("<line x1='{left}' y1='{layout.y_of(mother)}' x2='{left}' y2='{y}'/>")
    none => parts.push("<text x='{left - 18}' y='{y}'>{cell.name}</text>")
  }

  if cell.divided_at is none {
    parts.push("<text x='{right + 8}' y='{y}'>{cell.name}</text>")
  }

  for label in cell.spots {
    parts.push("<circle cx='{x_of(compared.shots[label.picture - 1].minute)}' cy='{y}' r='2'/>")
  }

  "<g class='{cell.outcome.name}'>{parts}</g>"
}

fn draw_wrong_link(parent: NamedSpot, child: NamedSpot, layout: Layout) -> Html {
  ((x1, y1), (x2, y2)) = (layout.place(parent), layout.place(child))
  "<line class='wrong' x1='{x1}' y1='{y1}' x2='{x2}' y2='{y2}'/>"
}

pub fn render(compared: Comparison) -> Html {
  (layout, score) = (Layout(compared.cells), compared.score)
  cells = compared.cells.map(cell => draw_cell(cell, compared, layout))
  wrong_links = compared.links
    .filter(link => link.verdict is :wrong)
    .map(link => draw_wrong_link(link.parent, link.child, layout))
  unseen = compared.cells.count(cell => cell.outcome is :unseen)

  """
    <!doctype html><meta charset='utf-8'><title>Cells Under Scarce Light</title>{style}
    <h1>Score: {score.percent}%</h1>
    <p>With {compared.shots.size.with_noun("picture", "pictures")} taken, the dish had
    {compared.divisions.with_noun("division", "divisions")}. In the dark it would have had
    {compared.divisions_in_the_dark}. Each line is a true cell, and each dot is a sighting of it.</p>
    <ul>
    <li class='found'>{score.correct} found</li>
    <li class='missed'>{score.missed - unseen} seen but missed</li>
    <li class='unseen'>{unseen} with mother or daughter never seen</li>
    <li class='wrong'>{score.wrong} claimed wrongly</li>
    </ul>
    <svg width='{x_of(last_minute) + 2 * margin}' height='{layout.bottom + row_height}'>
    {draw_hours(layout)}{cells}{wrong_links}
    <text x='{x_of(last_minute) + 8}' y='{layout.bottom}'>{comparison.debris_name}</text>
    </svg>
    """
}

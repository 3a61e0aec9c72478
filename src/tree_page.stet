// A comparison's drawing, as a document of its own.
import markup
import ../share/tree { DrawnCell, Line, Shape }
import ../share/wire { Comparison }

const style: Html = embed "tree_style.html"

fn svg_of(shape: Shape) -> Html {
  match shape {
    :grid(Line { x1, y1, x2, y2 }) => "<line class='grid' x1='{x1}' y1='{y1}' x2='{x2}' y2='{y2}'/>"
    :life(Line { x1, y1, x2, y2 }) => "<line x1='{x1}' y1='{y1}' x2='{x2}' y2='{y2}'/>"
    :wrong_link(Line { x1, y1, x2, y2 }) =>
      "<line class='wrong' x1='{x1}' y1='{y1}' x2='{x2}' y2='{y2}'/>"
    :sighting(x, y) => "<circle cx='{x}' cy='{y}' r='2'/>"
    :text(x, y, words) => "<text x='{x}' y='{y}'>{words}</text>"
  }
}

fn group_of(cell: DrawnCell) -> Html {
  "<g class='{cell.outcome.name}'>{cell.shapes.map(svg_of)}</g>"
}

pub fn render(compared: Comparison) -> Html {
  (drawing, score) = (tree.draw(compared), compared.score)
  cells = drawing.cells.map(group_of)
  unseen = compared.cells.count(cell => cell.outcome is :unseen)

  """
    <!doctype html><meta charset='utf-8'><title>Cells Under Scarce Light</title>{style}
    <h1>Score: {score.percent}%</h1>
    <p>With {compared.shots.size.with_noun("picture", "pictures")} taken, the dish had
    {compared.divisions.with_noun("division", "divisions")}. In the dark it would have had
    {compared.divisions_in_the_dark}. Each line is a true cell, and each dot is a sighting of it.</p>
    <ul>
    <li class='found'>{score.correct} found</li>
    <li class='missed'>{score.missed - unseen} seen but missed</li>
    <li class='unseen'>{unseen} with mother or daughter never seen</li>
    <li class='wrong'>{score.wrong} claimed wrongly</li>
    </ul>
    <svg width='{drawing.width}' height='{drawing.height}'>
    {drawing.hours.map(svg_of)}{cells}{drawing.wrong_links.map(svg_of)}
    {svg_of(drawing.debris_title)}
    </svg>
    """
}

// A comparison's drawing, as a document of its own.
import markup
import ../share/tree { DrawnCell, Line, Shape }
import ../share/tree_words { LegendEntry }
import ../share/wire { Comparison }

// Html can't take in a stylesheet or a color from elsewhere, so site/style.css has its own copy of
// the drawing's rules. tree_page.tests keeps the two alike.
const style: Html = embed "tree_style.html"

fn svg_of(shape: Shape) -> Html {
  match shape {
    :grid(Line { x1, y1, x2, y2 }) => "<line class='grid' x1='{x1}' y1='{y1}' x2='{x2}' y2='{y2}'/>"
    :life(Line { x1, y1, x2, y2 }) => "<line x1='{x1}' y1='{y1}' x2='{x2}' y2='{y2}'/>"
    :wrong_link(Line { x1, y1, x2, y2 }) =>
      "<line class='wrong' x1='{x1}' y1='{y1}' x2='{x2}' y2='{y2}'/>"
    :sighting(x, y) => "<circle cx='{x}' cy='{y}' r='2'/>"
    :text(x, y, words) => "<text x='{x}' y='{y}'>{words}</text>"
  }
}

fn group_of(cell: DrawnCell) -> Html {
  "<g class='{cell.outcome.name}'>{cell.shapes.map(svg_of)}</g>"
}

fn item_of(entry: LegendEntry) -> Html { "<li class='{entry.kind.name}'>{entry.words}</li>\n" }

pub fn render(compared: Comparison) -> Html {
  drawing = tree.draw(compared)
  cells = drawing.cells.map(group_of)
  summary = tree_words.summary(compared, (count, noun) => count.with_noun(noun)).join("\n")

  """
    <!doctype html><meta charset='utf-8'><title>Cells Under Scarce Light</title>{style}
    <h1>Score: {compared.score.percent}%</h1>
    <p>{summary}</p>
    <ul>
    {tree_words.legend(compared).map(item_of)}</ul>
    <svg width='{drawing.width}' height='{drawing.height}'>
    {drawing.hours.map(svg_of)}{cells}{drawing.wrong_links.map(svg_of)}
    {svg_of(drawing.debris_title)}
    </svg>
    """
}

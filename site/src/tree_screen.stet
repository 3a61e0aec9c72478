// A submitted dish's true tree, with its student's claims, as src/tree_page.stet draws it.
import ./layout { Layout }
import ./server/api
import ./words
import /share/tree { Line, Shape }
import /share/tree_words

view TreeScreen(id: Text) at "/class/trees/{id}" in Layout {
  live found = await Server.api.tree(id)
  live drawing = tree.draw(@found.compared)

  compared = @found.compared

  <title>"{@found.student}'s tree"</title>
  <main class="tree">
    <h1 class="name">{@found.student}</h1>
    <h2>"{words.dish_name(id)}. Score: {compared.score.percent}%"</h2>
    <p>{tree_words.summary(compared, words.counted).join(" ")}</p>
    <ul>
      for entry in tree_words.legend(compared) {
        <li class={entry.kind.name}>{entry.words}</li>
      }
    </ul>
    <svg width={@drawing.width} height={@drawing.height} role="img" aria-label="The true tree">
      <Shapes shapes={@drawing.hours}/>
      for at, cell in @drawing.cells key at {
        <g class={cell.outcome.name}><Shapes shapes={cell.shapes}/></g>
      }
      <Shapes shapes={@drawing.wrong_links}/>
      <Shapes shapes={[@drawing.debris_title]}/>
    </svg>
  </main>
}

view Shapes(shapes: [Shape]) {
  for at, shape in shapes key at {
    match shape {
      :grid(Line { x1, y1, x2, y2 }) => <line class="grid" x1={x1} y1={y1} x2={x2} y2={y2}/>
      :life(Line { x1, y1, x2, y2 }) => <line x1={x1} y1={y1} x2={x2} y2={y2}/>
      :wrong_link(Line { x1, y1, x2, y2 }) => <line class="wrong" x1={x1} y1={y1} x2={x2} y2={y2}/>
      :sighting(x, y) => <circle cx={x} cy={y} r="2"/>
      :text(x, y, caption) => <text x={x} y={y}>{caption}</text>
    }
  }
}

// A submitted dish's true tree, with its student's claims, as src/tree_page.stet draws it.
import ./layout { Layout }
import ./server/api
import ./words
import /share/tree { Line, Shape }

view TreeScreen(id: Text) at "/class/trees/{id}" in Layout {
  live found = await Server.api.tree(id)
  live drawing = tree.draw(@found.compared)

  (compared, score) = (@found.compared, @found.compared.score)
  unseen = compared.cells.count(cell => cell.outcome is :unseen)

  <title>"{@found.student}'s tree"</title>
  <main class="tree">
    <h1 class="name">{@found.student}</h1>
    <h2>"{words.dish_name(id)}. Score: {score.percent}%"</h2>
    <p>
      "With {words.counted(compared.shots.size, "picture")} taken, the dish had "
      "{words.counted(compared.divisions, "division")}. In the dark it would have had "
      "{compared.divisions_in_the_dark}. Each line is a true cell, and each dot is a sighting of it."
    </p>
    <ul>
      <li class="found">"{score.correct} found"</li>
      <li class="missed">"{score.missed - unseen} seen but missed"</li>
      <li class="unseen">"{unseen} with mother or daughter never seen"</li>
      <li class="wrong">"{score.wrong} claimed wrongly"</li>
    </ul>
    <svg width={@drawing.width} height={@drawing.height} role="img" aria-label="The true tree">
      <Shapes shapes={@drawing.hours}/>
      for at, cell in @drawing.cells key at {
        <g class={cell.outcome.name}><Shapes shapes={cell.shapes}/></g>
      }
      <Shapes shapes={@drawing.wrong_links}/>
      <Shapes shapes={[@drawing.debris_title]}/>
    </svg>
  </main>
}

view Shapes(shapes: [Shape]) {
  for at, shape in shapes key at {
    match shape {
      :grid(Line { x1, y1, x2, y2 }) => <line class="grid" x1={x1} y1={y1} x2={x2} y2={y2}/>
      :life(Line { x1, y1, x2, y2 }) => <line x1={x1} y1={y1} x2={x2} y2={y2}/>
      :wrong_link(Line { x1, y1, x2, y2 }) => <line class="wrong" x1={x1} y1={y1} x2={x2} y2={y2}/>
      :sighting(x, y) => <circle cx={x} cy={y} r="2"/>
      :text(x, y, caption) => <text x={x} y={y}>{caption}</text>
    }
  }
}

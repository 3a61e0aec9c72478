// An instructor's list of every student's dishes, 200 at a time.
import ./layout { Layout }
import ./server/api
import ./words

view ResultsScreen(from: Text = "") at "/class/results" in Layout {
  live listed = await Server.api.results(from)

  <title>"Results"</title>
  <main>
    <h1>"Results"</h1>
    if @listed.results.is_empty() {
      <p>"Nobody has started a dish yet."</p>
    } else {
      <table>
        <thead>
          <tr>
            for heading in ["Student", "Dish", "Minute", "Pictures", "Score", "Tree"] {
              <th>{heading}</th>
            }
          </tr>
        </thead>
        <tbody>
          for result in @listed.results key result.dish.id {
            dish = result.dish
            <tr>
              <td class="name">{result.student}</td>
              <td>{words.dish_name(dish.id)}</td>
              <td>{dish.minute.with_commas()}</td>
              <td>{dish.pictures.with_commas()}</td>
              <td>{words.score_of(dish)}</td>
              <td>
                if dish.score is not none { <a href="/class/trees/{dish.id}">"True tree"</a> }
              </td>
            </tr>
          }
        </tbody>
      </table>
    }
    <p class="tools">
      if from != "" { <a href="/class/results">"First page"</a> }
      if @listed.next is some(next) { <a href="/class/results?from={next}">"Next page"</a> }
    </p>
  </main>
}

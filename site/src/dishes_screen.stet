// A student's list of their dishes.
import router
import ./layout { Layout }
import ./primer { Primer }
import ./server/api
import ./words

view DishesScreen() at "/" in Layout {
  live dishes = await Server.api.dishes()

  <title>"My dishes"</title>
  <main>
    <h1>"My dishes"</h1>
    <Primer/>
    <form
      on.submit={
        dish = await Server.api.start_dish()
        router.push("/dish/{dish.id}")
      }
    >
      <button class="primary">"Start a new dish"</button>
    </form>
    if @dishes.is_empty() {
      <p>"You have no dishes yet. Press “Start a new dish” to begin your first round."</p>
    } else {
      <table>
        <thead>
          <tr><th>"Dish"</th> <th>"Minute"</th> <th>"Pictures"</th> <th>"Score"</th></tr>
        </thead>
        <tbody>
          for dish in @dishes key dish.id {
            <tr>
              <td><a href="/dish/{dish.id}">{words.dish_name(dish.id)}</a></td>
              <td>{dish.minute.with_commas()}</td>
              <td>{dish.pictures.with_commas()}</td>
              <td>{words.score_of(dish)}</td>
            </tr>
          }
        </tbody>
      </table>
    }
  </main>
}

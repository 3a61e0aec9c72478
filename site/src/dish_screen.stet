// The screen on which one dish is played.
import ./layout { Layout }
import ./primer { Primer }
import ./server/api
import ./words

view DishScreen(id: Text) at "/dish/{id}" in Layout {
  live round = await Server.api.round(id)

  <title>{words.dish_name(id)}</title>
  <main>
    <div class="heading">
      <h1>{words.dish_name(id)}</h1>
      <p class="progress">
        "At minute {@round.dish.minute.with_commas()}, with "
        {words.counted(@round.dish.pictures, "picture")}
      </p>
    </div>
    <details><summary>"How to play"</summary> <Primer/></details>
  </main>
}

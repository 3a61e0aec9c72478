// The screen on which one dish is played.
import ./layout { Layout }
import ./look { Look }
import ./primer { Primer }
import ./server/api
import ./viewer { Viewer }
import ./words

view DishScreen(id: Text) at "/dish/{id}" in Layout {
  live round = await Server.api.round(id)
  var look = Look {}

  fn hear(key: KeyEvent) {
    if key.ctrl or key.alt or key.meta { return }
    match key.key {
      "ArrowLeft" => @look.step(-1, @round.pictures.size)
      "ArrowRight" => @look.step(1, @round.pictures.size)
      else => return
    }

    key.prevent_default()
  }

  <title>{words.dish_name(id)}</title>
  <main on.keydown={hear(event)}>
    <div class="heading">
      <h1>{words.dish_name(id)}</h1>
      <p class="progress">
        "At minute {@round.dish.minute.with_commas()}, with "
        {words.counted(@round.dish.pictures, "picture")}
      </p>
    </div>
    <details><summary>"How to play"</summary> <Primer/></details>
    <Viewer pictures={@round.pictures} look={edit @look}/>
  </main>
}

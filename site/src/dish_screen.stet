// The screen on which one dish is played.
import storage
import ./draft
import ./layout { Layout }
import ./linking { LinkButtons, linker, LinkList }
import ./look { Look }
import ./primer { Primer }
import ./series { Entries }
import ./server/api
import ./shot_form { ShotForm }
import ./viewer { Viewer }
import ./words

view DishScreen(id: Text) at "/dish/{id}" in Layout {
  live round = await Server.api.round(id)
  var look = Look {}

  // These are stored, so that they outlast a dead token and the login that follows.
  live entries =
    storage.slot("entries/{id}", Entries { first_minute: "{@round.dish.minute}" }, area: :session)

  live work = linker(id)
  live roles = draft.roles(@work.links)
  live is_in_play = @round.dish.score is none
  live aim = if @is_in_play { @entries.value.aim() } else { none }

  fn hear(key: KeyEvent) {
    if key.ctrl or key.alt or key.meta { return }
    match key.key {
      "ArrowLeft" => @look.step(-1, @round.pictures.size)
      "ArrowRight" => @look.step(1, @round.pictures.size)
      "m" | "M" if @is_in_play => @work.choose_mother(@look.chosen)
      "d" | "D" if @is_in_play => @work.add_daughter(@look.chosen)
      else => return
    }

    key.prevent_default()
  }

  <title>{words.dish_name(id)}</title>
  <main on.keydown={hear(event)}>
    <div class="heading">
      <h1>{words.dish_name(id)}</h1>
      <p class="progress">
        "At minute {@round.dish.minute.with_commas()}, with "
        {words.counted(@round.dish.pictures, "picture")}
      </p>
    </div>
    <details><summary>"How to play"</summary> <Primer/></details>
    <div class="bench">
      <Viewer
        pictures={@round.pictures}
        look={edit @look}
        roles={@roles}
        aim={@aim}
        on.aim={@entries.set(@entries.value.with_area(value))}
      >
        if @is_in_play { <LinkButtons work={@work} chosen={@look.chosen}/> }
      </Viewer>
      <aside>
        if @is_in_play {
          <ShotForm
            key={id}
            round={@round}
            entries={@entries.value}
            on.enter={@entries.set(value)}
          />
          <LinkList work={@work}/>
        }
      </aside>
    </div>
  </main>
}

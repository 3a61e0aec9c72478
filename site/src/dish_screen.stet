// The screen on which one dish is played.
import storage
import ./entries { Entries }
import ./layout { Layout }
import ./linking { LinkButtons, linker, LinkList }
import ./look { Look }
import ./marks
import ./primer { Primer }
import ./server/api
import ./shot_form { ShotForm }
import ./submitting { SubmitButton, submitter, Verdicts }
import ./viewer { Viewer }
import ./words

view DishScreen(id: Text) at "/dish/{id}" in Layout {
  live round = await Server.api.round(id)
  var look = Look {}

  // These are stored, so that they outlast a dead token and the login that follows.
  live entries = storage.slot("entries/{id}", Entries(@round.dish.minute), area: :session)

  live is_in_play = @round.submission is none
  live work = linker(id, @is_in_play)
  live handing_in = submitter(id, @round.submission)
  live roles = marks.roles(match @round.submission {
    some(submission) => submission.links.map(scored => scored.link())
    none => @work.links
  })

  live aim = if @is_in_play { @entries.value.aim() } else { none }

  fn hear(key: KeyEvent) {
    if key.ctrl or key.alt or key.meta { return }
    match key.key {
      "ArrowLeft" => @look.step(-1, @round.pictures.size)
      "ArrowRight" => @look.step(1, @round.pictures.size)
      "m" | "M" if @is_in_play => @work.choose_mother(@look.chosen)
      "d" | "D" if @is_in_play => @work.add_daughter(@look.chosen)
      else => return
    }

    key.prevent_default()
  }

  <title>{words.dish_name(id)}</title>
  <main on.keydown={hear(event)}>
    <div class="heading">
      <h1>{words.dish_name(id)}</h1>
      <p class="progress">
        "At minute {@round.dish.minute.with_commas()}, with "
        {words.counted(@round.dish.pictures, "picture")}
      </p>
    </div>
    <details>
      <summary>"How to play"</summary>
      <Primer/>
      <p>
        "The left and right arrow keys step both pictures. To link, choose a mother's spot and "
        "press M, and then choose each daughter's and press D."
      </p>
    </details>
    <div class="bench">
      <Viewer
        pictures={@round.pictures}
        look={edit @look}
        roles={@roles}
        aim={@aim}
        on.aim={@entries.set(@entries.value.with_area(value))}
      >
        if @is_in_play { <LinkButtons work={@work} chosen={@look.chosen}/> }
      </Viewer>
      <aside>
        <ShotForm key={id} round={@round} entries={@entries.value} on.enter={@entries.set(value)}/>
        if @round.submission is some(submission) {
          <Verdicts handing_in={@handing_in} submission={submission}/>
        } else {
          <LinkList work={@work}>
            <SubmitButton handing_in={@handing_in} links={@work.links}/>
          </LinkList>
        }
      </aside>
    </div>
  </main>
}

// Handing in a dish's links, and what comes back.
import storage
import widgets/dialog
import ./kept_links { KeptLinks }
import ./fate { Fate, fate_of }
import ./save_notices { SaveNotices }
import ./server/api
import ./words
import /share/wire { Link, SubmissionView, Verdict }

// What she last confirmed in a dish, and what became of it.
pub helper submitter(id: Str, submission: SubmissionView?) {
  // The score may not be seen until after a reload. But another tab may confirm other links, or the
  // storage may be full, so this page's own come first.
  live stored = storage.slot<KeptLinks?>("confirmed/{id}", none, area: :unsent, shows_notice: false)
  var confirmed_here: KeptLinks? = none
  pub var fate: Fate? = none

  pub live is_other_score = submission is some(scored)
    and (@confirmed_here else @stored.value) is some(confirmed)
    and not confirmed.is_scored_by(scored)

  task tidy_up {
    run while submission is some(scored)
      and @stored.value is some(confirmed)
      and confirmed.is_scored_by(scored)

    @stored.set(none)
  }

  pub fn submit(links: List<Link>) {
    @confirmed_here = KeptLinks { links }
    @stored.set(@confirmed_here)
    @fate = await Server.api.submit(id, links) catch error { fate_of(error) }
  }
}

// `links` are those that the page lists. A handler gets them as they were last drawn, so those are
// what's sent, even if another tab has just changed them.
pub view SubmitButton(handing_in: submitter, links: [Link]) {
  var is_asking = false

  // The question stays until this ends, since it's too late to cancel.
  action send(confirmed: List<Link>) {
    skip if running

    await handing_in.submit(confirmed)
    @is_asking = false
  }

  <button class="primary" on.click={@is_asking = true}>"Submit…"</button>
  if @is_asking {
    <dialog.AlertDialog aria-label="Submit" on.close={@is_asking = send.running}>
      <h2>"Submit {words.counted(links.size, "link")}?"</h2>
      <p>"This is final. The dish is scored once, and then takes no more shots or changes."</p>
      <SaveNotices/>
      <div class="tools">
        <button autofocus disabled={send.running} on.click={@is_asking = false}>"Cancel"</button>
        <button class="primary" aria-disabled={send.running} on.click={send(copy links[..])}>
          if send.running { "Submitting…" } else { "Submit for good" }
        </button>
      </div>
    </dialog.AlertDialog>
  }
  if handing_in.fate is some(fate) { <LastTry fate={fate}/> }
}

// What became of the last try, while there's no score to show for it.
view LastTry(fate: Fate) {
  match fate {
    :done => <p role="status">"Your links were submitted."</p>
    :refused(sentence) | :not_now(sentence) => <p class="refusal" role="alert">{sentence}</p>
    :unknown => {
      <p class="refusal" role="alert">
        "No reply came, so the dish may not be submitted. It's safe to submit again."
      </p>
    }
  }
}

table verdict_words(verdict: Verdict) -> Str {
  :correct => "✓ Correct"
  :wrong   => "✗ Wrong"
  :repeat  => "↻ Repeat"
}

pub view Verdicts(handing_in: submitter, submission: SubmissionView) {
  score = submission.score

  // The score answers her last try, unless it's of other links or that try was refused.
  if handing_in.is_other_score {
    <p class="refusal" role="alert">
      "This dish was already submitted with other links, so the ones that you confirmed here "
      "weren't scored."
    </p>
  } else if handing_in.fate is some(:refused(sentence)) {
    <p class="refusal" role="alert">{sentence}</p>
  }
  <section class="card" aria-label="Score">
    <h2>"Score: {score.percent}%"</h2>
    <ul class="counts">
      <li>"Correct: {score.correct.with_commas()}"</li>
      <li>"Wrong: {score.wrong.with_commas()}"</li>
      <li>"Repeats: {score.repeats.with_commas()}"</li>
      <li>"Missed: {score.missed.with_commas()}"</li>
    </ul>
    <p>"You submitted {words.counted(submission.links.size, "link")}."</p>
    <ol class="links" tabindex="0" aria-label="Verdicts">
      for at, scored in submission.links key at {
        <li>
          <span>{words.link(scored.link())}</span>
          " "
          <strong class={scored.verdict.name}>{verdict_words(scored.verdict)}</strong>
        </li>
      }
    </ol>
    <p class="hint">"A repeat names the same two cells as an earlier link, and costs nothing."</p>
  </section>
}

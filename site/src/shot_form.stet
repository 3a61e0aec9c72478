// The form in which a student enters a series of shots, and reads what became of it.
import ./entries { Entries, Field, Measure }
import ./forecast
import ./ordering { orderer }
import ./server/api { Round }
import /share/stage { whole_dish }

pub view ShotForm(round: Round, entries: Entries, on.enter: Entries) {
  // Until they're entered, the first entries follow the dish's minute, which an order may move on.
  live orders = orderer(round, on.order: on.enter(value))
  live outlook = forecast.describe(entries, round.pictures)

  // A refusal may be how the page learns that the dish was submitted somewhere else.
  if round.submission is not none {
    if @orders.refusal is some(sentence) { <p class="refusal" role="alert">{sentence}</p> }
    return
  }

  <form
    class="card"
    aria-label="Take pictures"
    on.submit={@orders.take_shots(entries)}
    on.keydown={
      if event.repeat and event.key == "Enter" { event.prevent_default() }
      if event.in_text_field { event.stop_propagation() }
    }
  >
    <h2>"Take pictures"</h2>
    <div class="fields">
      <label>
        "Take by"
        <select value={entries.measure} on.change={on.enter(Entries { ..entries, measure: value })}>
          for measure in Measure.all {
            <option value={measure.name}>{measure.name}</option>
          }
        </select>
      </label>
      for field in [entries.measure_field(), :first_minute, :count, :gap] {
        <NumberField field={field} entries={entries} on.enter={on.enter(value)}/>
      }
    </div>
    <fieldset>
      <legend>"Area, in µm"</legend>
      for field in [Field.x, :y, :width, :height] {
        <NumberField field={field} entries={entries} on.enter={on.enter(value)}/>
      }
    </fieldset>
    <p class="hint">
      "Or drag across a picture."
      <button type="button" class="quiet" on.click={on.enter(entries.with_area(whole_dish))}>
        "Use the whole dish"
      </button>
    </p>
    <p class="forecast" aria-live="polite">{@outlook}</p>
    <button
      class="primary"
      aria-disabled={@orders.open_order is not none}
      on.click={if event.click_count > 1 { event.prevent_default() }}
    >
      "Take the shots"
    </button>
    if @orders.refusal is some(sentence) { <p class="refusal" role="alert">{sentence}</p> }
    if @orders.open_order is some(order) and not @orders.is_sending {
      <p class="refusal" role="alert">
        "No reply came, so it isn't known whether your {order.series.name()} went through. "
        "Trying again can't spend the light twice."
      </p>
      <button type="button" on.click={@orders.try_again(order)}>"Try again"</button>
    }
    <p class="news" role="status">
      if @orders.is_sending { "Taking the shots…" } else { "{@orders.news}" }
    </p>
  </form>
}

view NumberField(field: Field, entries: Entries, on.enter: Entries) {
  <label>
    {field.label}
    <input
      inputmode="numeric"
      value={entries.text(field)}
      on.input={on.enter(entries.with_text(field, value))}
    />
  </label>
}

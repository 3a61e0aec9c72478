// Taking pictures, without ever spending their light twice.
import page
import storage
import ./entries { Entries, Measure }
import ./fate { fate_of }
import ./forecast
import ./order { Attempt, Order }
import ./server/api { Round }
import ./words
import /share/stage { whole_dish }

pub view ShotForm(round: Round, entries: Entries, on.enter: Entries) {
  // An order is stored before it's sent, and stays until its fate is known. Meanwhile no other can
  // be made, in any tab, even after a reload or a new login.
  live unsettled = storage.slot<Order?>("order/{round.dish.id}", none, area: :unsent)
  live outlook = forecast.describe(entries, round.pictures)
  var news = ""
  var refusal: Text? = none

  fn forget(order: Order) {
    @unsettled.change(stored => {
      if stored == order { stored = none }
    })
  }

  // Once the dish has gained pictures, the order can't be taken any more, so sending it again only
  // asks whether it was. That usually settles a lost reply, since any try fetches the pictures.
  task find_out {
    restart on round.pictures.size

    await until not send.running
    order = @unsettled.value else return
    if round.submission is none and round.pictures.size > order.pictures_before {
      send(order, :retry)
    }
  }

  action send(order: Order, attempt: Attempt) {
    skip if running

    @news = ""
    @refusal = none
    fate = await Server.api.take_pictures(round.dish.id, order, attempt) catch error {
      fate_of(error)
    }

    match fate {
      :done => {
        forget(order)
        @news = "Took {words.counted(order.series.count, "picture")}."
      }
      // Another tab may have settled it meanwhile, but this one still has to say how it ended.
      :unknown => @unsettled.change(stored => {
        if stored is none { stored = order }
      })
      :refused(sentence) | :not_now(sentence) => {
        if attempt is :first or fate is :refused(_) { forget(order) }
        @refusal = sentence
      }
    }
  }

  // The server may answer the first half of a double press before the second half comes.
  action cool_off(pressed: Entries) {
    skip if running for pressed

    await sleep(800ms)
  }

  fn take_shots() {
    @unsettled.read_again()
    if send.running or @unsettled.value is not none or cool_off.running_for(entries) { return }
    cool_off(entries)
    series = entries.series() catch mistake {
      @news = ""
      @refusal = mistake.sentence
      return
    }

    // Until they're entered, the first entries follow the dish's minute, which may have moved on.
    on.enter(entries)
    order = Order {
      key: page.uuid(),
      series,
      pictures_before: round.pictures.size,
      made_after: round.read_at,
    }

    @unsettled.set(order)
    send(order, :first)
  }

  // A refusal may be how the page learns that the dish was submitted somewhere else.
  if round.submission is not none {
    if @refusal is some(sentence) { <p class="refusal" role="alert">{sentence}</p> }
    return
  }

  <form
    class="card"
    aria-label="Take pictures"
    on.submit={take_shots()}
    on.keydown={
      if event.repeat and event.key == "Enter" { event.prevent_default() }
      if event.in_text_field { event.stop_propagation() }
    }
  >
    <h2>"Take pictures"</h2>
    <div class="fields">
      <label>
        "Take by"
        <select value={entries.measure} on.change={on.enter(Entries { ..entries, measure: value })}>
          for measure in Measure.all {
            <option value={measure.name}>{measure.name}</option>
          }
        </select>
      </label>
      match entries.measure {
        :intensity => <Field
          label="Intensity"
          text={entries.intensity}
          on.type={on.enter(Entries { ..entries, intensity: value })}
        />
        :brightness => <Field
          label="Brightness"
          text={entries.brightness}
          on.type={on.enter(Entries { ..entries, brightness: value })}
        />
      }
      <Field
        label="First minute"
        text={entries.first_minute}
        on.type={on.enter(Entries { ..entries, first_minute: value })}
      />
      <Field
        label="Shots"
        text={entries.count}
        on.type={on.enter(Entries { ..entries, count: value })}
      />
      <Field
        label="Minutes apart"
        text={entries.gap}
        on.type={on.enter(Entries { ..entries, gap: value })}
      />
    </div>
    <fieldset>
      <legend>"Area, in µm"</legend>
      <Field label="x" text={entries.x} on.type={on.enter(Entries { ..entries, x: value })}/>
      <Field label="y" text={entries.y} on.type={on.enter(Entries { ..entries, y: value })}/>
      <Field
        label="Width"
        text={entries.width}
        on.type={on.enter(Entries { ..entries, width: value })}
      />
      <Field
        label="Height"
        text={entries.height}
        on.type={on.enter(Entries { ..entries, height: value })}
      />
    </fieldset>
    <p class="hint">
      "Or drag across a picture."
      <button type="button" class="quiet" on.click={on.enter(entries.with_area(whole_dish))}>
        "Use the whole dish"
      </button>
    </p>
    <p class="forecast" aria-live="polite">{@outlook}</p>
    <button
      class="primary"
      aria-disabled={@unsettled.value is not none}
      on.click={if event.click_count > 1 { event.prevent_default() }}
    >
      "Take the shots"
    </button>
    if @refusal is some(sentence) { <p class="refusal" role="alert">{sentence}</p> }
    if @unsettled.value is some(order) and not send.running {
      <p class="refusal" role="alert">
        "No reply came, so it isn't known whether your {order.series.name()} went through. "
        "Trying again can't spend the light twice."
      </p>
      <button type="button" on.click={send(order, :retry)}>"Try again"</button>
    }
    <p class="news" role="status">
      if send.running { "Taking the shots…" } else { "{@news}" }
    </p>
  </form>
}

view Field(label: Str, text: Text, on.type: Text) {
  <label>{label} <input inputmode="numeric" value={text} on.input={on.type(value)}/></label>
}

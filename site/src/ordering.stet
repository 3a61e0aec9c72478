// Ordering a dish's pictures, without ever spending their light twice.
import page
import storage
import ./entries { Entries }
import ./fate { fate_of }
import ./order { Attempt, Order }
import ./server/api { Round }
import ./words

// The dish's one open order, and what became of the last. `on.order` gets each new order's entries.
pub helper orderer(round: Round, on.order: Entries) {
  // An order is stored before it's sent, and stays open until its fate is known. Meanwhile no other
  // can be made, in any tab, even after a reload or a new login.
  live stored = storage.slot<Order?>("order/{round.dish.id}", none, area: :unsent)
  pub live open_order = @stored.value
  pub live is_sending = send.running
  pub var news = ""
  pub var refusal: Text? = none

  pub fn take_shots(entries: Entries) {
    @stored.read_again()
    if send.running or @open_order is not none or cool_off.running_for(entries) { return }
    cool_off(entries)
    series = entries.series() catch mistake {
      @news = ""
      @refusal = mistake.sentence
      return
    }

    on.order(entries)
    order = Order {
      key: page.uuid(),
      series,
      pictures_before: round.pictures.size,
      made_after: round.read_at,
    }

    @stored.set(order)
    send(order, :first)
  }

  pub fn try_again(order: Order) { send(order, :retry) }

  // Once the dish has gained pictures, the order can't be taken any more, so sending it again only
  // asks whether it was. That usually makes up for a lost reply, since any try fetches the
  // pictures.
  task find_out {
    restart on round.pictures.size

    await until not send.running
    order = @open_order else return
    if round.submission is none and round.pictures.size > order.pictures_before { try_again(order) }
  }

  // The server may answer the first half of a double press before the second half comes.
  action cool_off(pressed: Entries) {
    skip if running for pressed

    await sleep(800ms)
  }

  action send(order: Order, attempt: Attempt) {
    skip if running

    @news = ""
    @refusal = none
    fate = await Server.api.take_pictures(round.dish.id, order, attempt) catch error {
      fate_of(error)
    }

    match fate {
      :done => {
        forget(order)
        @news = "Took {words.counted(order.series.count, "picture")}."
      }
      // Another tab may have found out meanwhile, but this one still has to say how it ended.
      :unknown => @stored.change(kept => {
        if kept is none { kept = order }
      })
      :refused(sentence) | :not_now(sentence) => {
        if attempt is :first or fate is :refused(_) { forget(order) }
        @refusal = sentence
      }
    }
  }

  fn forget(order: Order) {
    @stored.change(kept => {
      if kept == order { kept = none }
    })
  }
}

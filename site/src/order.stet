// A request for a series, which can be sent again without spending its light twice.
import calls { CallError }
import json { Json }
import ./fate { Fate, fate_of }
import ./refusals
import ./series { Series }

// Every try of an order has the same key, so the server takes it at most once. It does that only
// while the dish has just the pictures that the forecast counted.
pub data Order is Json {
  key: Text,
  series: Series,
  pictures_before: Size,
  made_after: Moment? = none,  // by the server's clock
}

// The server keeps a key for a day. This leaves an hour to spare.
const key_lifetime = 23h

// Whether the server is sure to know the key at that time, if it has taken the order.
fn Order.is_remembered_at(self, server_time: Moment?) -> Bool {
  @made_after is some(start) and server_time is some(now) and start <= now < start + key_lifetime
}

// Whether an order is being sent for the first time.
pub type Attempt = first | retry

// What the server's refusal of an attempt says of the whole order. Only its answer to the order's
// key can say that it was taken, since another series may look just like it. `server_time` makes a
// request, so it's called only if it matters.
pub fn Order.fate_after(
  self,
  attempt: Attempt,
  error: CallError,
  server_time: fn() -> Moment? fails CallError,
) -> Fate {
  match error.code {
    // An older page sent this order without `pictures_before`. Only a save uses up a key.
    "key_reused" => :done

    // Once the server has forgotten the key, an earlier attempt's own pictures get this refusal
    // too.
    "dish_changed" if attempt is :retry and not @is_remembered_at(server_time()) =>
      :refused(refusals.too_late_to_find_out(@series))
    else => fate_of(error)
  }
}

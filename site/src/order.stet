// A request for a series, which can be sent again without spending its light twice.
import json { Json }
import ./series { Series }

// Every try of an order has the same key, so the server takes it at most once. It does that only
// while the dish has just the pictures that the forecast counted.
pub data Order is Json {
  key: Text,
  series: Series,
  pictures_before: Size,
  made_after: Moment? = none,  // by the server's clock
}

// The server keeps a key for a day. This leaves an hour to spare.
const key_lifetime = 23h

// Whether the server is sure to know the key at that time, if it has taken the order.
pub fn Order.is_remembered_at(self, server_time: Moment?) -> Bool {
  @made_after is some(start) and server_time is some(now) and start <= now < start + key_lifetime
}

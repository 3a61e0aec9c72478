// Who may see what. Handlers look inside rows only through these functions.
import error
import server/http
import server/private_rows { Private, Reader }
import server/saved_state { Tx }
import ./camera { Picture }
import ./camera { Picture }
import ./dish { Dish }
import ./state { State }

// A member at work on their own dishes. The field is private, so that handlers can't read a row
// themselves.
pub check Student { reader: Reader }

pub fn viewer_for(caller: http.SignedIn<Text>) -> Student {
  claim result.reader.owner == caller.id

  Student { reader: private_rows.read_as(caller.id) }
}

// Who a change is for, which a handler can't set.
pub fn writer_for(tx: Tx) -> Student {
  claim result.reader.owner == tx.user_id

  Student { reader: private_rows.read_as(tx.user_id) }
}

pub fn Student.id(self) -> Str { @reader.owner }

pub fn Student.key(self, dish_id: Str) -> (Text, Text) { (@id(), dish_id) }

// Returns none for someone else's row.
pub fn Student.read<T: Copy>(self, stored: Private<T>) -> T? { stored.read(@reader) }

// Someone else's dish gets 404, as if it didn't exist.
pub fn Student.dish(self, state: State, dish_id: Str) -> Dish {
  stored = error.found(state.dishes.get(@key(dish_id)))
  error.found(@read(stored))
}

// All of a dish's pictures, in order.
pub fn Student.pictures(self, state: State, dish_id: Str) -> List<Picture> {
  rows = state.pictures.all().under(@key(dish_id)).values()
  rows.map(stored => @read(stored) else panic("a picture is stored under its owner"))
}

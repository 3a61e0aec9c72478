// Who may see what. Handlers look inside rows only through these functions.
import error
import server/http
import server/private_rows { Private, Reader }
import server/saved_state { Tx }
import ./camera { Picture }
import ./comparison { compare }
import ./dish { Dish }
import ./state { State }
import ./views { dish_view }
import ../share/wire { Comparison, DishView, Shot }

// A member at work on their own dishes. The field is private, so that handlers can't read a row
// themselves.
pub check Student { reader: Reader }

pub fn viewer_for(caller: http.SignedIn<Text>) -> Student {
  claim result.reader.owner == caller.id

  Student { reader: private_rows.read_as(caller.id) }
}

// Who a change is for, which a handler can't set.
pub fn writer_for(tx: Tx) -> Student {
  claim result.reader.owner == tx.user_id

  Student { reader: private_rows.read_as(tx.user_id) }
}

pub fn Student.id(self) -> Str { @reader.owner }

pub fn Student.key(self, dish_id: Str) -> (Text, Text) { (@id(), dish_id) }

// Returns none for someone else's row.
pub fn Student.read<T: Copy>(self, stored: Private<T>) -> T? { stored.read(@reader) }

// What's saved under the student's own name, for claims.
pub spec fn Student.saved_dish(self, state: State, dish_id: Str) -> Dish? {
  (try state.dishes.row((@reader.owner, dish_id))).read(@reader)
}

pub spec fn Student.saved_picture(self, state: State, dish_id: Str, number: Int) -> Picture? {
  (try state.pictures.row((@reader.owner, dish_id, number))).read(@reader)
}

// Someone else's dish gets 404, as if it didn't exist.
pub fn Student.dish(self, state: State, dish_id: Str) -> Dish {
  claim succeeds == (@saved_dish(state, dish_id) is not none)
  claim if succeeds { @saved_dish(state, dish_id) == result }

  stored = error.found(state.dishes.get(@key(dish_id)))
  error.found(@read(stored))
}

// The number has to be within the dish's count.
pub fn Student.picture(self, state: State, dish_id: Str, number: Int) -> Picture {
  stored = state.pictures.get((@id(), dish_id, number)) else panic("a counted picture is saved")
  @read(stored) else panic("a picture is stored under its owner")
}

// All of a dish's pictures, in order, given its count.
pub fn Student.pictures(self, state: State, dish_id: Str, count: Size) -> List<Picture> {
  claim result.size == count
  claim every at, picture in result { @saved_picture(state, dish_id, at + 1) == picture }

  List.filled_by(count, at => @picture(state, dish_id, at + 1))
}

// The shots of a dish's first `count` pictures, in order.
pub fn Student.shots(self, state: State, dish_id: Str, count: Size) -> List<Shot> {
  claim result.size == count
  claim every at, shot in result { @saved_picture(state, dish_id, at + 1)?.shot == shot }

  List.filled_by(count, at => @picture(state, dish_id, at + 1).shot)
}

// An instructor may read any student's rows. This is private, so they get only what's below.
fn look_over(_instructor: http.Staff<Text>, student_id: Str) -> Student {
  Student { reader: private_rows.read_as(student_id) }
}

// As much of a dish as its own student sees.
pub fn progress(instructor: http.Staff<Text>, dish_id: Str, stored: Private<Dish>) -> DishView {
  dish = look_over(instructor, stored.owner).read(stored) else panic("it's read as its owner")
  dish_view(dish_id, dish)
}

// Even an instructor has to wait for the submission, so nobody can pass on the answer.
pub fn comparison(instructor: http.Staff<Text>, state: State, dish_id: Str) -> Comparison {
  ((student_id, _), _) = error.found(state.dishes.find(it => it.id, dish_id))
  student = look_over(instructor, student_id)
  dish = student.dish(state, dish_id)
  compare(dish, student.pictures(state, dish_id, dish.picture_count))
    else fail error.conflict("the dish hasn't been submitted", code: "not_submitted")
}

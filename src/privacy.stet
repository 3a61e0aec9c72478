// Proves that nothing a student is sent depends on which cell is behind a spot, until their
// submission for that dish is accepted. Nothing calls this code.
//
// Each function makes one request in two states, which differ only in what's behind one picture's
// spots. A difference in many pictures is a series of those.
import error
import server/private_rows { Private }
import ./access { Student }
import ./camera { Picture }
import ./replies
import ./state { State }
import ./views { WantedPage }
import ../share/label { Ordinal }
import ../share/wire { DishPage, DishView, Link, PicturePage, Shot, SubmissionView, WantedShot }

// One of the student's pictures, and another to put in its place.
pub data Swap { dish_id: Text, number: Int, lookalike: Picture }

fn Swap.key(self, student: Student) -> (Text, Text, Int) { (student.id(), @dish_id, @number) }

// Returns none unless the two pictures look the same.
fn swapped(state: State, student: Student, swap: Swap) -> State? {
  picture = try student.read(try state.pictures.get(swap.key(student)))
  if swap.lookalike.shot != picture.shot or swap.lookalike.spots != picture.spots { return none }

  var other = copy state
  other.pictures.put(swap.key(student), Private(student.id(), swap.lookalike))
  other
}

type Outcome<T> = replied(T) | refused(error.Error)

fn outcome<T>(reply: fn() -> T fails error.Error) -> Outcome<T> {
  :replied(reply() catch refusal { return :refused(refusal) })
}

// What each of a student's GET routes would send. Add a field for each new one.
data Readable {
  dishes: DishPage,
  dish: Outcome<DishView>,
  pictures: Outcome<PicturePage>,
  submission: Outcome<SubmissionView>,
}

fn read_all(state: State, student: Student, id: Str, wanted: WantedPage) -> Readable {
  Readable {
    dishes: replies.list_dishes(state, student, wanted),
    dish: outcome(() => replies.show_dish(state, student, id)),
    pictures: outcome(() => replies.list_pictures(state, student, id, wanted)),
    submission: outcome(() => replies.show_submission(state, student, id)),
  }
}

pub fn reading_hides_identity(
  state: State,
  student: Student,
  swap: Swap,
  id: Str,
  wanted: WantedPage,
) -> ProofOnly<Bool> fails nothing {
  claim result

  other = swapped(state, student, swap) else return proof_only(true)
  (ours, theirs) = (read_all(state, student, id, wanted), read_all(other, student, id, wanted))

  // Only the list of pictures reads the one that differs. These steps keep the search short.
  prove every number: Ordinal {
    if student.saved_picture(state, id, number) is some(real) {
      student.saved_picture(other, id, number) is some(alike)
        and real.shot == alike.shot
        and real.spots == alike.spots
    }
  }

  prove if ours.pictures is :replied(page) and theirs.pictures is :replied(other_page) {
    page.pictures.size == other_page.pictures.size
      and every at, shown in page.pictures { shown == other_page.pictures[at] }
  }

  prove identical(ours.pictures, theirs.pictures)
  proof_only(identical(ours, theirs))
}

// A write hasn't copied the secret to another row, where a later request could find it.
spec fn differ_only_at(state: State, other: State, key: (Text, Text, Int)) -> Bool {
  State { dishes, pictures } = other
  (every dish: (Text, Text) { identical(dishes.row(dish), state.dishes.row(dish)) })
    and every picture: (Text, Text, Int) {
      picture == key or identical(pictures.row(picture), state.pictures.row(picture))
    }
}

pub fn starting_hides_identity(
  edit state: State,
  student: Student,
  swap: Swap,
  id: Str,
  seed: u64,
) -> ProofOnly<Bool> fails nothing {
  claim result

  var other = swapped(state, student, swap) else return proof_only(true)
  ours = replies.start_dish(edit state, student, id, seed)

  // allow(lost-edit): only the proof reads it
  theirs = replies.start_dish(edit other, student, id, seed)
  proof_only(identical(ours, theirs) and differ_only_at(state, other, swap.key(student)))
}

// Choosing a brightness reads the pictures, but only for their shots.
pub fn settling_hides_identity(
  state: State,
  student: Student,
  swap: Swap,
  id: Str,
  schedule: [WantedShot],
  pictures_before: Size?,
) -> ProofOnly<Bool> fails nothing {
  claim result

  other = swapped(state, student, swap) else return proof_only(true)
  prove every number: Ordinal {
    student.saved_picture(state, id, number)?.shot == student.saved_picture(other, id, number)?.shot
  }

  ours = outcome(() => replies.settle_schedule(state, student, id, schedule, pictures_before))
  theirs = outcome(() => replies.settle_schedule(other, student, id, schedule, pictures_before))
  prove identical(ours, theirs)
  proof_only(identical(ours, theirs))
}

pub fn taking_pictures_hides_identity(
  edit state: State,
  student: Student,
  swap: Swap,
  id: Str,
  shots: [Shot],
  seeds: [u64],
) -> ProofOnly<Bool> fails nothing {
  claim result

  var other = swapped(state, student, swap) else return proof_only(true)
  ours = outcome(() => replies.take_pictures(edit state, student, id, shots, seeds))

  // allow(lost-edit): only the proof reads it
  theirs = outcome(() => replies.take_pictures(edit other, student, id, shots, seeds))
  prove identical(ours, theirs)
  proof_only(identical(ours, theirs) and differ_only_at(state, other, swap.key(student)))
}

// A submission that's refused tells nothing, and nor does one for another dish.
pub fn submitting_hides_identity(
  edit state: State,
  student: Student,
  swap: Swap,
  id: Str,
  links: [Link],
) -> ProofOnly<Bool> fails nothing {
  claim result

  var other = swapped(state, student, swap) else return proof_only(true)
  if outcome(() => student.dish(state, id)) is :replied(dish) {
    real = student.pictures(state, id, dish.picture_count)
    alike = student.pictures(other, id, dish.picture_count)
    prove every at, picture in real { picture.spots == alike[at].spots }
    prove if id != swap.dish_id { identical(real, alike) }
  }

  ours = outcome(() => replies.submit(edit state, student, id, links))

  // allow(lost-edit): only the proof reads it
  theirs = outcome(() => replies.submit(edit other, student, id, links))
  prove (ours is :replied(_)) == (theirs is :replied(_))
  if id == swap.dish_id and ours is :replied(_) and theirs is :replied(_) {
    return proof_only(true)
  }

  prove if ours is :refused(_) { identical(ours, theirs) }
  proof_only(identical(ours, theirs) and differ_only_at(state, other, swap.key(student)))
}

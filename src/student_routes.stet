// The routes by which a student plays.
import error
import json { Json }
import server/http { Created, Reply, Request, Response, SignedIn }
import server/private_rows { Private }
import server/verbs { Verbs }
import ./access
import ./camera { Shot }
import ./dish { Dish, max_pictures, Refusal }
import ./state { database }
import ./submission { Link }
import ./views {
  dish_view, DishView, picture_view, PictureView, submission_view, SubmissionView, WantedPage,
}

pub fn add_routes(edit router: http.Router<Text>) {
  router.write("POST /dishes", start_dish)
  router.read("GET /dishes", list_dishes)
  router.read("GET /dishes/:id", show_dish)
  router.write("POST /dishes/:id/pictures", take_pictures)
  router.read("GET /dishes/:id/pictures", list_pictures)
  router.write("POST /dishes/:id/submission", submit)
  router.read("GET /dishes/:id/submission", show_submission)
}

fn explain(refusal: Refusal) -> error.Error {
  match refusal {
    :in_the_past => error.conflict("a shot is earlier than the one before it", code: "in_the_past")
    :too_many_pictures => error.conflict("the dish has no pictures left", code: "too_many_pictures")
    :unknown_spot => error.bad_request(
      "a link names a spot that this dish's pictures don't have",
      code: "unknown_spot",
    )
    :already_submitted => error.conflict("the dish has been submitted", code: "already_submitted")
  }
}

// A student who could choose or guess a seed could work out the truth.
fn fresh_seed() -> u64 {
  claim last Random.bytes(8) returned drawn and drawn.le64(0) == result

  Random.bytes(8).load_le64(0)
}

fn start_dish(caller: SignedIn<Text>, request: Request) -> Response {
  database.write(request, caller, (state, tx) => {
    claim before Dish.new(seed) { last fresh_seed returned drawn and drawn == seed }

    student = access.writer_for(tx)
    (id, dish) = (tx.new_id(), Dish(fresh_seed()))
    state.dishes.insert(student.key(id), Private(student.id(), dish))
    Created(dish_view(id, dish)).respond()
  })
}

data DishPage is Json { dishes: List<DishView>, next: Text? }

fn list_dishes(caller: SignedIn<Text>, request: Request, wanted: WantedPage) -> DishPage {
  database.read(request, state => {
    student = access.viewer_for(caller)
    rows = state.dishes.all().under(student.id())
    page = rows.page(wanted.from, wanted.limit, ((_, id), stored) => {
      dish_view(id, try student.read(stored))
    })

    DishPage { dishes: page.items, next: page.next }
  })
}

fn show_dish(caller: SignedIn<Text>, request: Request, id: Str) -> DishView {
  database.read(request, state => dish_view(id, access.viewer_for(caller).dish(state, id)))
}

type Shots = List<Shot> where 1 <= it.size <= max_pictures
data Schedule is Json { shots: Shots }
data TakenPictures is Json { pictures: List<PictureView> }

// A schedule is one change, so if any of its shots is refused, none is taken.
fn take_pictures(
  caller: SignedIn<Text>,
  request: Request,
  id: Str,
  schedule: Schedule,
) -> Response {
  database.write(request, caller, (state, tx) => {
    // Each picture's noise has a seed of its own.
    claim before Dish.take_picture(_, _, seed) {
      (last fresh_seed returned drawn and drawn == seed)
        and fresh_seed.calls.size > Dish.take_picture.calls.size
    }

    student = access.writer_for(tx)
    var dish = student.dish(state, id), pictures = List<PictureView>()
    for shot in schedule.shots {
      picture = dish.take_picture(shot, fresh_seed()) catch refusal { fail explain(refusal) }
      pictures.push(picture_view(dish.picture_count, picture))
      state.pictures.insert((student.id(), id, dish.picture_count), Private(student.id(), picture))
    }

    state.dishes.put(student.key(id), Private(student.id(), dish))
    Created(TakenPictures { pictures }).respond()
  })
}

data PicturePage is Json { pictures: List<PictureView>, next: Text? }

fn list_pictures(
  caller: SignedIn<Text>,
  request: Request,
  id: Str,
  wanted: WantedPage,
) -> PicturePage {
  database.read(request, state => {
    student = access.viewer_for(caller)
    _ = student.dish(state, id)  // This fails unless they have such a dish.
    rows = state.pictures.all().under(student.key(id))
    page = rows.page(wanted.from, wanted.limit, ((_, _, number), stored) => {
      picture_view(number, try student.read(stored))
    })

    PicturePage { pictures: page.items, next: page.next }
  })
}

// The largest true tree has under 400 links.
type Links = List<Link> where it.size <= 2_000
data Answer is Json { links: Links }

fn submit(caller: SignedIn<Text>, request: Request, id: Str, answer: Answer) -> Response {
  database.write(request, caller, (state, tx) => {
    student = access.writer_for(tx)
    var dish = student.dish(state, id)
    pictures = student.pictures(state, id)
    dish.submit(pictures, answer.links) catch refusal { fail explain(refusal) }
    state.dishes.put(student.key(id), Private(student.id(), dish))
    Created(submission_view(dish.submission else panic("it was just submitted"))).respond()
  })
}

fn show_submission(caller: SignedIn<Text>, request: Request, id: Str) -> SubmissionView {
  database.read(request, state => {
    submission_view(error.found(access.viewer_for(caller).dish(state, id).submission))
  })
}

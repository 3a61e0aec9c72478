// The routes by which a student plays.
import error
import json { Json }
import server/http { Created, Reply, Request, Response, SignedIn }
import server/private_rows { Private }
import server/verbs { Verbs }
import ./access
import ./camera { Shot }
import ./dish { Dish, max_pictures, Refusal }
import ./state { database }
import ./views { dish_view, picture_view, PictureView }

pub fn add_routes(edit router: http.Router<Text>) {
  router.write("POST /dishes", start_dish)
  router.write("POST /dishes/:id/pictures", take_pictures)
}

fn explain(refusal: Refusal) -> error.Error {
  match refusal {
    :in_the_past => error.conflict("a shot is earlier than the one before it", code: "in_the_past")
    :too_many_pictures => error.conflict("the dish has no pictures left", code: "too_many_pictures")
  }
}

// A student who could choose or guess a seed could work out the truth.
fn fresh_seed() -> u64 { Random.bytes(8).load_le64(0) }

fn start_dish(caller: SignedIn<Text>, request: Request) -> Response {
  database.write(request, caller, (state, tx) => {
    student = access.writer_for(tx)
    (id, dish) = (tx.new_id(), Dish(fresh_seed()))
    state.dishes.insert(student.key(id), Private(student.id(), dish))
    Created(dish_view(id, dish)).respond()
  })
}

type Shots = List<Shot> where 1 <= it.size <= max_pictures
data Schedule is Json { shots: Shots }
data TakenPictures is Json { pictures: List<PictureView> }

// A schedule is one change, so if any of its shots is refused, none is taken.
fn take_pictures(
  caller: SignedIn<Text>,
  request: Request,
  id: Str,
  schedule: Schedule,
) -> Response {
  database.write(request, caller, (state, tx) => {
    student = access.writer_for(tx)
    var dish = student.dish(state, id), pictures = List<PictureView>()
    for shot in schedule.shots {
      picture = dish.take_picture(shot, fresh_seed()) catch refusal { fail explain(refusal) }
      pictures.push(picture_view(dish.picture_count, picture))
      state.pictures.insert((student.id(), id, dish.picture_count), Private(student.id(), picture))
    }

    state.dishes.put(student.key(id), Private(student.id(), dish))
    Created(TakenPictures { pictures }).respond()
  })
}

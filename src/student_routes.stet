// The routes by which a student plays.
import json { Json }
import server/http { Created, Reply, Request, Response, SignedIn }
import server/private_rows { Private }
import server/verbs { Verbs }
import ./access
import ./dish { Dish }
import ./state { database }

pub fn add_routes(edit router: http.Router<Text>) { router.write("POST /dishes", start_dish) }

data DishView is Json { id: Text, minute: Int }

fn dish_view(id: Str, dish: Dish) -> DishView { DishView { id, minute: dish.minute() } }

// A student who could choose or guess a seed could work out the truth.
fn fresh_seed() -> u64 { Random.bytes(8).load_le64(0) }

fn start_dish(caller: SignedIn<Text>, request: Request) -> Response {
  database.write(request, caller, (state, tx) => {
    student = access.writer_for(tx)
    (id, dish) = (tx.new_id(), Dish(fresh_seed()))
    state.dishes.insert(student.key(id), Private(student.id(), dish))
    Created(dish_view(id, dish)).respond()
  })
}

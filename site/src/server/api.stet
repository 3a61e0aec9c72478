// All that the page asks of the server. This runs in the browser, and uses only the routes that a
// script would, so the page can't show anything that they don't.
import calls { CallError }
import json { Json }
import ../refusals { explained }
import ../series { Order }
import /share/wire { DishPage, DishView, PicturePage, PictureView, Shot }

const instructor_role = 1

// No route says whose a token is, so all of this is kept from the login, as the session's secret.
data Login is Json { id: Text, name: Text, role: Int, token: Text }

fn current_login() -> Login? { json.try_decode<Login>(try Call.secret()) }

fn token() -> Text? { current_login()?.token }

// These don't send the token, which may be a dead one.
port Public at "/" {
  join(name: Str, password: Str, code: Str) -> Login at "POST /join"
  log_in(name: Str, password: Str) -> Login at "POST /login"
}

port Routes at "/" {
  header "authorization: Bearer {token()}"

  log_out() at "POST /logout"
  dishes(from: Str) -> DishPage at "GET /dishes?limit=200"
  start_dish(header idempotency_key: Str) -> DishView at "POST /dishes"
  dish(id: Str) -> DishView at "GET /dishes/{id}"
  pictures(id: Str, from: Str) -> PicturePage at "GET /dishes/{id}/pictures?limit=200"
  take_pictures(header idempotency_key: Str, id: Str, shots: List<Shot>)
    at "POST /dishes/{id}/pictures"
}

export mutation join(name: Text, password: Text, code: Text) by anyone {
  login = await Public.join(name, password, code) catch error { fail explained(error) }
  Call.sign_in(login.id, secret: json.encode(login))
}

export mutation log_in(name: Text, password: Text) by anyone {
  login = await Public.log_in(name, password) catch error { fail explained(error) }
  Call.sign_in(login.id, secret: json.encode(login))
}

export mutation log_out() { await Routes.log_out() }

pub data Account { name: Text, is_instructor: Bool }

export query account() -> Account {
  login = current_login() else fail calls.refusal(:signed_out)
  Account { name: login.name, is_instructor: login.role == instructor_role }
}

export query dishes() -> List<DishView> {
  var dishes = List<DishView>(), from = ""
  loop {
    listed = await Routes.dishes(from) catch error { fail explained(error) }
    dishes += listed.dishes
    from = listed.next else return dishes
  }
}

export mutation start_dish() -> DishView {
  safe to repeat

  await Routes.start_dish(Call.idempotency_key()) catch error { fail explained(error) }
}

fn all_pictures(id: Str) -> List<PictureView> {
  var pictures = List<PictureView>(), from = ""
  loop {
    listed = await Routes.pictures(id, from) catch error { fail explained(error) }
    pictures += listed.pictures
    from = listed.next else return pictures
  }
}

// All that a student may know about one dish.
pub data Round { dish: DishView, pictures: List<PictureView> }

export query round(id: Text) -> Round {
  dish = await Routes.dish(id) catch error { fail explained(error) }
  Round { dish, pictures: await all_pictures(id) }
}

// `refused` is about the shots, so no try of the order was taken. `not_now` is only about this try.
pub type Fate = taken | refused(Text) | not_now(Text) | unknown

// The key is the order's own, and not the call's, so that it's the same after a reload. This
// returns `unknown` and doesn't fail, since after an uncertain call the page would stop the next
// press.
export mutation take_pictures(id: Text, order: Order, is_first_try: Bool) -> Fate {
  // The server forgets a key after a day, so look before sending it again.
  if not is_first_try and order.is_among(await all_pictures(id)) { return :taken }

  await Routes.take_pictures(order.key, id, order.series.shots()) catch error {
    problem = explained(error)
    if problem.code == "already_done" { return :taken }
    return match problem.kind {
      :invalid | :not_found => :refused(problem.message)
      :signed_out | :forbidden | :unreachable | :failed => :not_now(problem.message)
      :uncertain => :unknown
    }
  }

  :taken
}

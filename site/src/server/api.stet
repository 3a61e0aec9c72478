// All that the page asks of the server. This runs in the browser, and uses only the routes that a
// script would, so the page can't show anything that they don't.
import calls { CallError, Reply }
import json { Json }
import time
import ../fate { Fate, fate_of }
import ../order { Order }
import ../refusals { explained }
import /share/wire {
  Comparison, DishPage, DishView, Link, PicturePage, PictureView, ResultPage, SubmissionView,
  WantedShot,
}

const instructor_role = 1

// No route says whose a token is, so all of this is kept from the login, as the session's secret.
data Login is Json { id: Text, name: Text, role: Int, token: Text }

fn current_login() -> Login? { json.try_decode<Login>(try Call.secret()) }

fn token() -> Text? { current_login()?.token }

// These don't send the token, which may be a dead one. After many wrong passwords, the server makes
// a login wait.
port Public at "/" {
  join(name: Str, password: Str, code: Str) -> Login at "POST /join"
  log_in(name: Str, password: Str) within 60s -> Login at "POST /login"
}

port Routes at "/" {
  header "authorization: Bearer {token()}"

  log_out() at "POST /logout"
  dishes(from: Str) -> DishPage at "GET /dishes?limit=200"
  start_dish(header idempotency_key: Str) -> DishView at "POST /dishes"
  dish(id: Str) -> Reply<DishView> at "GET /dishes/{id}"
  pictures(id: Str, from: Str) -> PicturePage at "GET /dishes/{id}/pictures?limit=200"

  take_pictures(header idempotency_key: Str, id: Str, shots: List<WantedShot>, pictures_before: Int)
    at "POST /dishes/{id}/pictures"

  submit(id: Str, links: List<Link>) at "POST /dishes/{id}/submission"
  submission(id: Str) -> SubmissionView at "GET /dishes/{id}/submission"
  results(from: Str) -> ResultPage at "GET /results?limit=200"
  comparison(id: Str) -> Comparison at "GET /results/{id}"
}

export mutation join(name: Text, password: Text, code: Text) -> Fate by anyone {
  login = await Public.join(name, password, code) catch error { return fate_of(explained(error)) }
  Call.sign_in(login.id, secret: json.encode(login))
  :done
}

export mutation log_in(name: Text, password: Text) -> Fate by anyone {
  login = await Public.log_in(name, password) catch error { return fate_of(explained(error)) }
  Call.sign_in(login.id, secret: json.encode(login))
  :done
}

export mutation log_out() {
  safe to repeat

  await Routes.log_out()
}

pub data Account { name: Text, is_instructor: Bool }

export query account() -> Account {
  login = current_login() else fail calls.refusal(:signed_out)
  Account { name: login.name, is_instructor: login.role == instructor_role }
}

export query dishes() -> List<DishView> {
  var dishes = List<DishView>(), from = ""
  loop {
    listed = await Routes.dishes(from) catch error { fail explained(error) }
    dishes += listed.dishes
    from = listed.next else return dishes
  }
}

export mutation start_dish() -> DishView {
  safe to repeat

  await Routes.start_dish(Call.idempotency_key()) catch error { fail explained(error) }
}

fn all_pictures(id: Str) -> List<PictureView> {
  var pictures = List<PictureView>(), from = ""
  loop {
    listed = await Routes.pictures(id, from) catch error { fail explained(error) }
    pictures += listed.pictures
    from = listed.next else return pictures
  }
}

// The time by the server's clock, which is the one that it forgets keys by.
fn date_of(reply: Reply<DishView>) -> Moment? {
  time.parse_http(try reply.header("date"), Clock.now())
}

// All that a student may know about one dish.
pub data Round {
  dish: DishView,
  pictures: List<PictureView>,
  submission: SubmissionView?,
  read_at: Moment?,
}

export query round(id: Text) -> Round {
  reply = await Routes.dish(id) catch error { fail explained(error) }
  dish = reply.body
  submission = if dish.score is none {
    none
  } else {
    some(await Routes.submission(id) catch error { fail explained(error) })
  }

  Round { dish, pictures: await all_pictures(id), submission, read_at: date_of(reply) }
}

// Only the server's answer to the order's key says whether it was taken, since another series may
// look just like it. The key isn't the call's, so that it's the same after a reload.
export mutation take_pictures(id: Text, order: Order, is_first_try: Bool) -> Fate {
  shots = order.series.shots()
  await Routes.take_pictures(order.key, id, shots, order.pictures_before) catch failure {
    error = explained(failure)

    // An older page sent this order without `pictures_before`. Only a save uses up a key.
    if error.code == "key_reused" { return :done }

    // Once the server has forgotten the key, an earlier try's own pictures get this refusal too.
    if error.code == "dish_changed"
        and not is_first_try
        and not order.is_remembered_at(date_of(await Routes.dish(id))) {
      return :refused(
        "The dish has changed, and it's too late to find out whether your "
          + "{order.series.name()} went through. Look at its pictures before you take more."
      )
    }

    return fate_of(error)
  }

  :done
}

// This needs no key, since a dish is submitted only once.
export mutation submit(id: Text, links: List<Link>) -> Fate {
  await Routes.submit(id, links) catch error { return fate_of(explained(error)) }
  :done
}

export query results(from: Text) -> ResultPage {
  await Routes.results(from) catch error { fail explained(error) }
}

pub data Tree { student: Text, compared: Comparison }

export query tree(id: Text) -> Tree {
  compared = await Routes.comparison(id) catch error { fail explained(error) }

  // Only the list of results has the student's name.
  var from = ""
  loop {
    listed = await Routes.results(from) catch error { fail explained(error) }
    if listed.results.first_where(result => result.dish.id == id) is some(found) {
      return Tree { student: found.student, compared }
    }

    from = listed.next else panic("every dish is listed")
  }
}

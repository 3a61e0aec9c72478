// All that the page asks of the server. This runs in the browser, and uses only the routes that a
// script would, so the page can't show anything that they don't.
import calls { CallError, Reply }
import json { Json }
import time
import ../fate { Fate, fate_of }
import ../order { Attempt, Order }
import ../refusals { explained }
import /share/wire {
  Comparison, DishPage, DishView, instructor_role, Link, PicturePage, PictureView, ResultPage,
  SubmissionView, WantedShot,
}

// No route says whose a token is, so all of this is kept from the login, as the session's secret.
data Login is Json { id: Text, name: Text, role: Int, token: Text }

fn current_login() -> Login? { json.try_decode<Login>(try Call.secret()) }

fn token() -> Text? { current_login()?.token }

// These don't send the token, which may be a dead one. After many wrong passwords, the server makes
// a login wait.
port Public at "/" {
  join(name: Str, password: Str, code: Str) -> Login at "POST /join"
  log_in(name: Str, password: Str) within 60s -> Login at "POST /login"
}

port Routes at "/" {
  header "authorization: Bearer {token()}"

  log_out() at "POST /logout"
  dishes(from: Str) -> DishPage at "GET /dishes?limit=200"
  start_dish(header idempotency_key: Str) -> DishView at "POST /dishes"
  dish(id: Str) -> Reply<DishView> at "GET /dishes/{id}"
  pictures(id: Str, from: Str) -> PicturePage at "GET /dishes/{id}/pictures?limit=200"

  take_pictures(header idempotency_key: Str, id: Str, shots: List<WantedShot>, pictures_before: Int)
    at "POST /dishes/{id}/pictures"

  submit(id: Str, links: List<Link>) at "POST /dishes/{id}/submission"
  submission(id: Str) -> SubmissionView at "GET /dishes/{id}/submission"
  results(from: Str) -> ResultPage at "GET /results?limit=200"
  comparison(id: Str) -> Comparison at "GET /results/{id}"
}

export mutation join(name: Text, password: Text, code: Text) -> Fate by anyone {
  login = await Public.join(name, password, code) catch error { return fate_of(explained(error)) }
  Call.sign_in(login.id, secret: json.encode(login))
  :done
}

export mutation log_in(name: Text, password: Text) -> Fate by anyone {
  login = await Public.log_in(name, password) catch error { return fate_of(explained(error)) }
  Call.sign_in(login.id, secret: json.encode(login))
  :done
}

export mutation log_out() {
  safe to repeat

  await Routes.log_out()
}

pub data Account { name: Text, is_instructor: Bool }

export query account() -> Account {
  login = current_login() else fail calls.refusal(:signed_out)
  Account { name: login.name, is_instructor: login.role == instructor_role }
}

export query dishes() -> List<DishView> {
  var dishes = List<DishView>(), from = ""
  loop {
    listed = await Routes.dishes(from) catch error { fail explained(error) }
    dishes += listed.dishes
    from = listed.next else return dishes
  }
}

export mutation start_dish() -> DishView {
  safe to repeat

  await Routes.start_dish(Call.idempotency_key()) catch error { fail explained(error) }
}

fn all_pictures(id: Str) -> List<PictureView> {
  var pictures = List<PictureView>(), from = ""
  loop {
    listed = await Routes.pictures(id, from) catch error { fail explained(error) }
    pictures += listed.pictures
    from = listed.next else return pictures
  }
}

// The time by the server's clock, which is the one that it forgets keys by.
fn date_of(reply: Reply<DishView>) -> Moment? {
  time.parse_http(try reply.header("date"), Clock.now())
}

// All that a student may know about one dish.
pub data Round {
  dish: DishView,
  pictures: List<PictureView>,
  submission: SubmissionView?,
  read_at: Moment?,
}

export query round(id: Text) -> Round {
  reply = await Routes.dish(id) catch error { fail explained(error) }
  dish = reply.body
  submission = if dish.score is none {
    none
  } else {
    some(await Routes.submission(id) catch error { fail explained(error) })
  }

  Round { dish, pictures: await all_pictures(id), submission, read_at: date_of(reply) }
}

// The key is the order's and not the call's, so that it's the same after a reload.
export mutation take_pictures(id: Text, order: Order, attempt: Attempt) -> Fate {
  await Routes.take_pictures(
    order.key,
    id,
    order.series.shots(),
    order.pictures_before,
  ) catch error {
    return await order.fate_after(attempt, explained(error), () => date_of(await Routes.dish(id)))
  }

  :done
}

// This needs no key, since a dish is submitted only once.
export mutation submit(id: Text, links: List<Link>) -> Fate {
  await Routes.submit(id, links) catch error { return fate_of(explained(error)) }
  :done
}

export query results(from: Text) -> ResultPage {
  await Routes.results(from) catch error { fail explained(error) }
}

pub data Tree { student: Text, compared: Comparison }

export query tree(id: Text) -> Tree {
  compared = await Routes.comparison(id) catch error { fail explained(error) }

  // Only the list of results has the student's name.
  var from = ""
  loop {
    listed = await Routes.results(from) catch error { fail explained(error) }
    if listed.results.first_where(result => result.dish.id == id) is some(found) {
      return Tree { student: found.student, compared }
    }

    from = listed.next else panic("every dish is listed")
  }
}

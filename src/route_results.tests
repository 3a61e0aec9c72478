// What an instructor may see and do by the routes.
import server/scenarios { anonymous }
import ./route_steps {
  log_in, pictured_dish, result_of, shot, sign_up, submit, take_pictures, with_server,
}

with scenarios

test "only an instructor sees the true tree, and only once it's submitted" {
  with_server(() => {
    (ann, ida) = (sign_up("ann"), log_in("ida"))
    dish = pictured_dish(ann)
    listed = ida.get("/results")
    expect listed.text_at("results.0.student") == "ann" and not listed.contains("score")
    compared = "/results/{listed.text_at("results.0.dish.id")}"
    for path in [compared, "{compared}/tree"] {
      expect ida.get(path).text_at("error") == "not_submitted"
    }

    score = submit(ann, dish, [("p1s1", "p2s1"), ("p2s1", "p1s1")]).json_at("score")
    expect ida.get("/results").json_at("results.0.dish.score") == score
    shown = ida.get(compared)
    expect shown.json_at("score") == score and shown.text_at("cells.0.name") == "A"
    expect shown.text_at("links.0.child.label") == "p2s1"

    drawn = ida.get("{compared}/tree").body
    expect drawn.count("<g ") == shown.int_at("cells.size")
    expect drawn.count("<line class='wrong'") == shown.int_at("score.wrong")

    for path in ["/results", compared, "{compared}/tree"] {
      expect ann.get(path).status() == 403 and anonymous().get(path).status() == 401
    }
  })
}

test "each result has the name of whoever played it, even an instructor" {
  with_server(() => {
    ida = log_in("ida")
    players = [("ann", sign_up("ann")), ("bo", sign_up("bo")), ("ida", ida)]
    started = players.map(((name, client)) => ("{name}", pictured_dish(client)))

    listed = ida.get("/results")
    results = List.filled_by(listed.int_at("results.size"), at => {
      (listed.text_at("results.{at}.student"), "/dishes/{listed.text_at("results.{at}.dish.id")}")
    })

    expect results.sorted() == started
    expect ida.get(result_of(started[2].1)).text_at("error") == "not_submitted"
  })
}

test "an instructor can't work on a student's dish" {
  with_server(() => {
    (dish, ida) = (pictured_dish(sign_up("ann")), log_in("ida"))
    expect take_pictures(ida, dish, [shot(2_000)]).status() == 404
    expect submit(ida, dish, []).status() == 404
  })
}

// Starting dishes and reading them again, their limits, and that no two are alike.
import json
import server/scenarios { kill, start, TestClient }
import ./route_steps {
  log_in, look, pictured_dish, result_of, shot, sign_up, start_dish, submit, take_pictures,
  with_server,
}

with scenarios

test "a dish is started once for each idempotency key, even across a crash" {
  with_server(() => {
    ann = sign_up("ann").with_header("idempotency-key", "k")
    first = ann.post("/dishes", "")
    expect first.status() == 201 and first.int_at("minute") == 0

    kill()
    start([])
    expect ann.post("/dishes", "").text_at("id") == first.text_at("id")
  })
}

test "dishes and pictures can be read again after a crash, a page at a time" {
  with_server(() => {
    ann = sign_up("ann")
    (dish, _) = (start_dish(ann), start_dish(ann))
    taken = take_pictures(ann, dish, [shot(0), shot(60), shot(120)])

    kill()
    start([])
    expect ann.get(dish).int_at("minute") == 120
    listed = ann.get("/dishes")
    expect listed.int_at("dishes.0.pictures") == 3 and listed.int_at("dishes.1.pictures") == 0

    first = ann.get("{dish}/pictures?limit=2")
    second = ann.get("{dish}/pictures?from={first.text_at("next")}")
    expect first.json_at("pictures.1") == taken.json_at("pictures.1")
    expect second.json_at("pictures") == "[{taken.json_at("pictures.2")}]"
  })
}

// Follows `next` to the end of a list, and returns each item's JSON.
fn read_pages(client: TestClient, path: Str, list: Str, limit: Int) -> List<Text> {
  var items = List<Text>(), from = ""
  loop {
    page = client.get("{path}?limit={limit}&from={from}")
    size = page.int_at("{list}.size")
    for at in 0..size { items.push(page.json_at("{list}.{at}")) }
    from = json.parse(page.body).at("next").opt_text() else return items
    expect size == limit and items.size < 10
  }
}

test "a list's pages have each item once, whatever their size" {
  with_server(() => {
    (ann, bo, ida) = (sign_up("ann"), sign_up("bo"), log_in("ida"))
    (dish, _, _, _) = (start_dish(ann), start_dish(bo), start_dish(ann), start_dish(ann))
    expect ann.get("{dish}/pictures").body == `{"pictures":[]}`
    taken = take_pictures(ann, dish, [shot(0), shot(60), shot(120)])
    pictures = List.filled_by(3, at => taken.json_at("pictures.{at}"))

    for limit in 1..=4 {
      expect read_pages(ann, "{dish}/pictures", "pictures", limit) == pictures
      dishes = read_pages(ann, "/dishes", "dishes", limit)
      results = read_pages(ida, "/results", "results", limit)
      expect (dishes.size, Set.of(dishes).size, results.size, Set.of(results).size) == (3, 3, 4, 4)
    }

    expect ann.get("{dish}/pictures?limit=3").body == taken.body
    for from in ["0", "-1", "4", "p1", "9223372036854775807"] {
      expect ann.get("{dish}/pictures?from={from}").body == taken.body
    }
  })
}

test "a dish may have 1,000 pictures and 2,000 links, and no more" {
  with_server(() => {
    ann = sign_up("ann")
    dish = pictured_dish(ann)
    expect take_pictures(ann, dish, List.filled(999, shot(1_500))).text_at("error")
      == "too_many_pictures"
    expect take_pictures(ann, dish, List.filled(998, shot(1_500))).status() == 201

    link: (Text, Text) = ("p1s1", "p2s1")
    expect submit(ann, dish, List.filled(2_001, link)).status() == 400
    expect submit(ann, dish, List.filled(2_000, link)).int_at("score.repeats") == 1_999
  })
}

test "no two dishes have the same true tree, whoever starts them and when" {
  with_server(() => {
    (ann, bo, ida) = (sign_up("ann"), sign_up("bo"), log_in("ida"))
    var trees = Set<Text>()
    for _ in 0..2 {
      for student in [ann, ann, bo] {
        dish = start_dish(student)
        expect submit(student, dish, []).status() == 201
        trees.add(ida.get(result_of(dish)).json_at("cells"))
      }

      kill()
      start([])
    }

    expect trees.size == 6
  })
}

test "no speck of debris comes back, in a schedule, a later one or another dish" {
  with_server(() => {
    ann = sign_up("ann")
    (first, second) = (start_dish(ann), start_dish(ann))
    var specks = List<(Int, Int)>()
    for dish in [first, first, second] {
      // These are too dim to show any cell.
      for spots in look(ann, dish, List.filled(5, shot(0, brightness: 1))) {
        specks += spots.map(spot => (spot.x, spot.y))
      }
    }

    expect specks.size >= 15 and Set.of(specks).size == specks.size
  })
}

// Submitting links by the routes, and how they're scored.
import json
import tasks
import server/scenarios { kill, start, TestClient }
import ./player
import ./route_steps {
  log_in, look, pictured_dish, result_of, shot, sign_up, start_dish, submit, take_pictures,
  with_server,
}

with scenarios

test "a submission is scored, kept and final" {
  with_server(() => {
    ann = sign_up("ann")
    dish = pictured_dish(ann)
    expect ann.get("{dish}/submission").status() == 404

    scored = submit(ann, dish, [("p2s1", "p1s1"), ("p2s1", "p1s1")])
    expect scored.status() == 201 and scored.int_at("score.wrong") == 1
    expect scored.text_at("links.0.verdict") == "wrong"
    expect scored.text_at("links.1.verdict") == "repeat"

    kill()
    start([])
    expect submit(ann, dish, []).text_at("error") == "already_submitted"
    expect take_pictures(ann, dish, [shot(4_320)]).text_at("error") == "already_submitted"
    expect ann.get("{dish}/submission").body == scored.body
    expect ann.get(dish).json_at("score") == scored.json_at("score")
  })
}

test "a spot that's only in another dish is refused, and the round goes on" {
  with_server(() => {
    ann = sign_up("ann")
    _ = pictured_dish(ann)
    _ = pictured_dish(sign_up("bo"))
    dish = start_dish(ann)
    _ = take_pictures(ann, dish, [shot(0)])

    for label in ["p2s1", "p1s99"] {
      expect submit(ann, dish, [("p1s1", label)]).text_at("error") == "unknown_spot"
    }

    expect submit(ann, dish, [("p1s1", "cell 7")]).text_at("field") == "links[0].child"
    expect take_pictures(ann, dish, [shot(1)]).status() == 201
  })
}

test "of two submissions that are sent together, just one is scored" {
  with_server(() => {
    ann = sign_up("ann")
    dish = pictured_dish(ann)
    replies = simulate(only: [], () => {
      tasks.map_index(2, i => submit(ann, dish, [("p1s1", "p2s{i + 1}")]))
    })

    expect replies.map(reply => reply.status()).sorted() == [201, 409]
    saved = ann.get("{dish}/submission")
    expect replies.any(reply => reply.body == saved.body)
  })
}

test "even once a dish is submitted, its student is sent no more than a score and verdicts" {
  with_server(() => {
    ann = sign_up("ann")
    dish = pictured_dish(ann)
    pictures = ann.get("{dish}/pictures").body
    scored = submit(ann, dish, [("p2s1", "p1s1")])

    missed = scored.int_at("score.missed")
    score = "\{\"correct\":0,\"wrong\":1,\"repeats\":0,\"missed\":{missed},\"percent\":0}"
    links = `[{"parent":"p2s1","child":"p1s1","verdict":"wrong"}]`
    expect scored.body == "\{\"score\":{score},\"links\":{links}}"

    id = dish.trim_prefix("/dishes/")
    shown = "\{\"id\":\"{id}\",\"minute\":4320,\"pictures\":2,\"score\":{score}}"
    expect ann.get(dish).body == shown and ann.get("/dishes").json_at("dishes") == "[{shown}]"
    expect ann.get("{dish}/pictures").body == pictures
  })
}

// Plays a dish as a student would, who goes only by where the spots are and how large. Returns
// the links that they'd claim.
fn follow_cells(student: TestClient, dish: Str) -> List<(Text, Text)> {
  shots = player.schedule(180, 80, 4_320).map(planned => shot(planned.minute, planned.brightness))
  player.track(look(student, dish, shots)).map(link => ("{link.parent}", "{link.child}"))
}

data Lived is json.Json { name: Text, mother: Text?, spots: List<Text> }

// Marks links by hand, from the true cells that the instructor is shown.
fn expected_verdicts(cells: [Lived], links: [(Text, Text)]) -> List<Text> {
  var claimed = Set<(Text, Text)>(), verdicts = List<Text>()
  for (parent, child) in links {
    mother = cells.first_where(cell => cell.spots.has(parent))?.name else parent
    daughter = cells.first_where(cell => cell.spots.has(child))
    pair = (mother, daughter?.name else child)
    verdicts.push(
      if claimed.has(pair) {
        "repeat"
      } else if daughter?.mother == mother {
        "correct"
      } else {
        "wrong"
      }
    )
    claimed.add(pair)
  }

  verdicts
}

test "a student who follows the spots earns their links, each in their own dish" {
  with_server(() => {
    (ann, bo, ida) = (sign_up("ann"), sign_up("bo"), log_in("ida"))

    // Every dish has its pictures before any is scored, so a mix-up would have others to find.
    dishes = [ann, ann, bo].map(student => (student, start_dish(student)))
    followed = dishes.map(((student, dish)) => follow_cells(student, dish))
    for at, (student, dish) in dishes {
      links = followed[at] + followed[at][..1] + [("p2s1", "p1s1")]
      scored = submit(student, dish, links)
      expect scored.int_at("score.percent") >= 45  // The unluckiest of 400 dishes scored 53.
      expect student.get("{dish}/submission").body == scored.body

      shown = ida.get(result_of(dish))
      cells = json.decode<List<Lived>>(shown.json_at("cells"))
      verdicts = expected_verdicts(cells, links)
      for place, (parent, child) in links {
        expected =
          json.object().put("parent", parent).put("child", child).put("verdict", verdicts[place])
        expect scored.json_at("links.{place}") == expected.finish()
        expect shown.text_at("links.{place}.verdict") == verdicts[place]
      }

      correct = verdicts.count(verdict => verdict == "correct")
      expect scored.int_at("score.correct") == correct
      expect scored.int_at("score.missed") == cells.count(cell => cell.mother is not none) - correct
    }
  })
}

// Taking pictures by the routes: what a schedule gets, and when it's refused.
import tasks
import server/scenarios
import ./route_steps {
  outcome_of, pictured_dish, shot, sign_up, start_dish, submit, take_pictures, with_server,
}

with scenarios

test "a schedule returns a numbered picture for each shot" {
  with_server(() => {
    ann = sign_up("ann")
    taken = take_pictures(ann, start_dish(ann), [shot(0), shot(90)])
    expect taken.status() == 201 and taken.int_at("pictures.size") == 2
    expect taken.int_at("pictures.1.number") == 2 and taken.json_at("pictures.1.shot") == shot(90)
    for at in 0..6 {
      expect taken.text_at("pictures.1.spots.{at}.label") == "p2s{at + 1}"
    }
  })
}

test "if one shot of a schedule is refused, none is taken" {
  with_server(() => {
    ann = sign_up("ann")
    dish = start_dish(ann)
    backward = take_pictures(ann, dish, [shot(60), shot(59)])
    expect backward.status() == 409 and backward.text_at("error") == "in_the_past"

    outside = shot(60, area: `{"x":1,"y":0,"width":1000,"height":1}`)
    empty = shot(60, area: `{"x":0,"y":0,"width":1,"height":0}`)
    for bad in [shot(-1), shot(4_321), shot(60, 0), shot(60, 101), outside, empty] {
      expect take_pictures(ann, dish, [shot(30), bad]).status() == 400
    }

    expect take_pictures(ann, dish, []).status() == 400
    expect take_pictures(ann, dish, [shot(0)]).int_at("pictures.0.number") == 1
  })
}

test "a schedule that says how many pictures come before it is taken only there" {
  with_server(() => {
    ann = sign_up("ann")
    dish = pictured_dish(ann)
    for (pictures_before, minute) in [(0, 1_500), (1, 1_500), (3, 1_500), (1, 0)] {
      expect outcome_of(take_pictures(ann, dish, [shot(minute)], pictures_before))
        == "409 dish_changed"
    }

    expect take_pictures(ann, dish, [shot(1_500)], pictures_before: -1).status() == 400
    expect outcome_of(take_pictures(ann, dish, [shot(0)], pictures_before: 2)) == "409 in_the_past"

    // Its own picture doesn't stop a repeat from getting the first reply.
    retrier = ann.with_header("idempotency-key", "k")
    taken = take_pictures(retrier, dish, [shot(1_500)], pictures_before: 2)
    expect taken.int_at("pictures.0.number") == 3
    expect take_pictures(retrier, dish, [shot(1_500)], pictures_before: 2).body == taken.body

    expect submit(ann, dish, []).status() == 201
    expect outcome_of(take_pictures(ann, dish, [shot(4_320)], pictures_before: 2))
      == "409 already_submitted"
    expect ann.get(dish).int_at("pictures") == 3
  })
}

test "a schedule that's too long for a changed dish is refused because the dish has changed" {
  with_server(() => {
    ann = sign_up("ann")
    dish = start_dish(ann)
    expect take_pictures(ann, dish, [shot(60), shot(60)]).status() == 201

    shots = List.filled(999, shot(60))
    expect outcome_of(take_pictures(ann, dish, shots, pictures_before: 0)) == "409 dish_changed"
    expect outcome_of(take_pictures(ann, dish, shots, pictures_before: 2))
      == "409 too_many_pictures"
    expect ann.get(dish).int_at("pictures") == 2
  })
}

test "schedules that are sent together are taken whole, one after the other" {
  with_server(() => {
    ann = sign_up("ann")
    dish = start_dish(ann)
    replies = simulate(only: [], () => {
      tasks.map_index(3, _ => take_pictures(ann, dish, [shot(60), shot(60)]))
    })

    expect replies.map(reply => reply.int_at("pictures.0.number")).sorted() == [1, 3, 5]
    expect ann.get(dish).int_at("pictures") == 6
  })
}

test "of schedules that are sent together for the same place, just one is taken" {
  with_server(() => {
    ann = sign_up("ann")
    dish = start_dish(ann)
    replies = simulate(only: [], () => {
      tasks.map_index(3, _ => take_pictures(ann, dish, [shot(60), shot(60)], pictures_before: 0))
    })

    expect replies.map(reply => reply.status()).sorted() == [201, 409, 409]
    expect ann.get(dish).int_at("pictures") == 2
  })
}

test "a picture that races a submission is either saved before it or refused" {
  with_server(() => {
    ann = sign_up("ann")
    dish = start_dish(ann)
    replies = simulate(only: [], () => {
      tasks.map_index(2, i => {
        if i == 0 { take_pictures(ann, dish, [shot(0)]) } else { submit(ann, dish, []) }
      })
    })

    expect replies[1].status() == 201
    kept = ann.get("{dish}/pictures").int_at("pictures.size")
    expect [(201, 1), (409, 0)].has((replies[0].status(), kept))
    expect ann.get(dish).int_at("pictures") == kept
  })
}

test "whatever fails, a picture that was sent is kept, and a retry spends no more light" {
  with_server(() => {
    ann = sign_up("ann")
    dish = start_dish(ann)
    retrier = ann.with_header("idempotency-key", "k")
    first = simulate(() => take_pictures(retrier, dish, [shot(60)]))

    expect take_pictures(retrier, dish, [shot(60)]).status() == 201
    saved = ann.get("{dish}/pictures")
    expect saved.int_at("pictures.size") == 1 and ann.get(dish).int_at("pictures") == 1
    if first.end is :status(201) {
      expect saved.json_at("pictures") == first.json_at("pictures")
    }
  })
}

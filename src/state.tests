// These tests break each rule in `State.rules` on purpose. The routes never do, so nothing else
// would notice if a rule were weakened or removed.
import ./camera { Shot }
import ./stage { Minute, whole_dish }

fn is_allowed(before: State, user_id: Str, make_edit: fn(edit State)) -> Bool {
  var after = copy before, tx = saved_state.fake_tx(user_id, Moment.epoch())
  make_edit(edit after)
  saved_state.run_rules(before, after, edit tx)
  tx.broken_rule is none
}

fn State.put_dish(edit self, owner: Str, number: Int, dish: Dish) {
  @dishes.put((owner, "{number}"), Private(owner, dish))
}

// A State in which this is Ann's dish number 0.
fn with_anns(dish: Dish) -> State {
  var state = State {}
  state.put_dish("ann", 0, dish)
  state
}

test "a student can change only their own dishes" {
  before = with_anns(Dish(1))
  expect is_allowed(before, "ann", state => state.put_dish("ann", 1, Dish(2)))
  expect not is_allowed(before, "bo", state => state.put_dish("ann", 1, Dish(2)))

  given_away = Private("ann", Dish(2))
  expect not is_allowed(before, "bo", state => state.dishes.insert(("bo", "1"), given_away))
}

test "a student has at most 200 dishes" {
  before = with_anns(Dish(1))
  expect is_allowed(before, "ann", state => for i in 1..200 { state.put_dish("ann", i, Dish(2)) })
  expect not is_allowed(
    before,
    "ann",
    state => for i in 1..201 { state.put_dish("ann", i, Dish(2)) },
  )
}

fn shot_at(minute: Minute) -> Shot { Shot { minute, area: whole_dish, brightness: 20 } }

test "a student adds only their own pictures, and never changes one" {
  var dish = Dish(1), before = State {}
  (first, second) = (dish.take_picture(shot_at(0), 1), dish.take_picture(shot_at(5), 2))
  before.pictures.put(("ann", "0", 1), Private("ann", first))

  (anns, bos) = (Private("ann", second), Private("bo", second))
  expect is_allowed(before, "ann", state => state.pictures.put(("ann", "0", 2), anns))
  expect not is_allowed(before, "bo", state => state.pictures.put(("ann", "0", 2), bos))
  expect not is_allowed(before, "ann", state => state.pictures.put(("ann", "0", 2), bos))
  expect not is_allowed(before, "ann", state => state.pictures.put(("ann", "0", 1), anns))
  expect not is_allowed(before, "ann", state => state.pictures.remove(("ann", "0", 1)))
}

test "a dish is never rewound, removed or changed once submitted" {
  var pictured = Dish(1), submitted = Dish(1), other = Dish(2)
  _ = pictured.take_picture(shot_at(each(0, 60)), 1)
  submitted.submit([], [])
  other.submit([], [])

  expect is_allowed(with_anns(Dish(1)), "ann", state => state.put_dish("ann", 0, pictured))
  expect is_allowed(with_anns(Dish(1)), "ann", state => state.put_dish("ann", 0, submitted))
  expect not is_allowed(with_anns(pictured), "ann", state => state.put_dish("ann", 0, Dish(1)))
  expect not is_allowed(with_anns(submitted), "ann", state => state.put_dish("ann", 0, other))
  expect not is_allowed(with_anns(submitted), "ann", state => state.dishes.remove(("ann", "0")))
}

test "a dish in play isn't swapped for another, and doesn't get its dye back" {
  var lit = Dish(1), dimmer = Dish(1), other = Dish(2)
  _ = lit.take_picture(shot_at(60), 1)
  _ = dimmer.take_picture(Shot { ..shot_at(60), brightness: 19 }, 1)
  _ = other.take_picture(shot_at(60), 1)
  expect not is_allowed(with_anns(lit), "ann", state => state.put_dish("ann", 0, dimmer))
  expect not is_allowed(with_anns(lit), "ann", state => state.put_dish("ann", 0, other))
  expect not is_allowed(with_anns(Dish(1)), "ann", state => state.put_dish("ann", 0, Dish(2)))
}

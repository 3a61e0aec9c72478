// These tests break each rule in `State.rules` on purpose. The routes never do, so nothing else
// would notice if a rule were weakened or removed.
import ../share/stage { Minute, whole_dish }
import ../share/wire { Shot }

// Names the first rule that refuses a change, so that one rule can't cover for another.
fn broken_rule(before: State, user_id: Str, make_edit: fn(edit State)) -> Text? {
  var after = copy before, tx = saved_state.fake_tx(user_id, Moment.epoch())
  make_edit(edit after)
  saved_state.run_rules(before, after, edit tx)
  tx.broken_rule.map(refusal => "{refusal.text()}")
}

fn State.put_dish(edit self, owner: Str, number: Int, dish: Dish) {
  @dishes.put((owner, "{number}"), Private(owner, dish))
}

// A State in which this is Ann's dish number 0.
fn with_anns(dish: Dish) -> State {
  var state = State {}
  state.put_dish("ann", 0, dish)
  state
}

test "a student can change only their own dishes" {
  (before, rule) = (with_anns(Dish(1)), "a student can change only their own dishes")
  expect broken_rule(before, "ann", state => state.put_dish("ann", 1, Dish(2))) is none
  expect broken_rule(before, "bo", state => state.put_dish("ann", 1, Dish(2))) == rule

  (anns, bos) = (Private("ann", Dish(2)), Private("bo", Dish(2)))
  expect broken_rule(before, "bo", state => state.dishes.insert(("bo", "1"), anns)) == rule
  expect broken_rule(before, "bo", state => state.dishes.insert(("ann", "1"), bos)) == rule
}

test "a student has at most 200 dishes" {
  (count, refusal) = each((200, none), (201, some("You have too many dishes.")))
  expect refusal == broken_rule(with_anns(Dish(1)), "ann", state => {
    for i in 1..count { state.put_dish("ann", i, Dish(2)) }
  })
}

fn shot_at(minute: Minute) -> Shot { Shot { minute, area: whole_dish, brightness: 20 } }

fn State.put_picture(edit self, number: Int, owner: Str = "ann", noise_seed: u64 = 1) {
  var dish = Dish(1)
  @pictures.put(("ann", "0", number), Private(owner, dish.take_picture(shot_at(0), noise_seed)))
}

fn pictured(minutes: [Minute]) -> Dish {
  var dish = Dish(1)
  for minute in minutes { _ = dish.take_picture(shot_at(minute), 1) }
  dish
}

fn submitted(take dish: Dish) -> Dish {
  dish.submit([], [])
  dish
}

// Ann's dish number 0 has one picture.
fn with_one_picture() -> State {
  var state = with_anns(pictured([0]))
  state.put_picture(1)
  state
}

test "a student adds only their own pictures, and never changes one" {
  (before, own) = (with_one_picture(), "a student can add only their own pictures")
  expect broken_rule(before, "bo", state => state.put_picture(2, "bo")) == own
  expect broken_rule(before, "ann", state => state.put_picture(2, "bo")) == own

  stays = "a picture is never changed or removed"
  expect broken_rule(before, "ann", state => state.put_picture(1, noise_seed: 2)) == stays
  expect broken_rule(before, "ann", state => state.pictures.remove(("ann", "0", 1))) == stays
}

test "the pictures that are saved are just those that their dish counts" {
  uncounted = some("a picture is saved only as its dish counts it")
  unsaved = some("each picture that a dish counts is saved")
  cases: List<(List<Int>, Str?)> = [
    ([2, 3], none),
    ([2, 3, 4], uncounted),
    ([0, 2, 3], uncounted),
    ([2], unsaved),
    ([3], unsaved),
    ([], unsaved),
  ]

  for (numbers, refusal) in cases {
    expect refusal == broken_rule(with_one_picture(), "ann", state => {
      state.put_dish("ann", 0, pictured([0, 5, 60]))
      for number in numbers { state.put_picture(number) }
    })
  }

  expect broken_rule(State {}, "ann", state => state.put_dish("ann", 0, pictured([0]))) == unsaved
}

test "no picture is added to a dish that's missing, unlit or submitted" {
  before = each(State {}, with_anns(Dish(1)), with_anns(submitted(Dish(1))))
  expect broken_rule(before, "ann", state => state.put_picture(1))
    == "a picture is saved only as its dish counts it"
}

const moves_forward = "a dish is never rewound, removed or changed once submitted"

// Names the rule that stops Ann from saving one dish over another.
fn replacing(earlier: Dish, later: Dish) -> Text? {
  broken_rule(with_anns(earlier), "ann", state => state.put_dish("ann", 0, later))
}

test "a dish is never rewound, removed or changed once submitted" {
  (lit, finished) = (pictured([each(0, 60)]), submitted(Dish(1)))
  expect none == broken_rule(with_anns(Dish(1)), "ann", state => {
    state.put_dish("ann", 0, lit)
    state.put_picture(1)
  })

  expect replacing(Dish(1), finished) is none
  expect replacing(lit, Dish(1)) == moves_forward
  expect replacing(finished, submitted(Dish(2))) == moves_forward
  expect replacing(finished, pictured([4_320])) == moves_forward
  expect broken_rule(with_anns(finished), "ann", state => state.dishes.remove(("ann", "0")))
    == moves_forward
}

test "a dish in play isn't swapped for another, and doesn't get its dye back" {
  var dimmer = Dish(1), other = Dish(2)
  _ = dimmer.take_picture(Shot { ..shot_at(60), brightness: 19 }, 1)
  _ = other.take_picture(shot_at(60), 1)
  expect replacing(pictured([60]), dimmer) == moves_forward
  expect replacing(pictured([60]), other) == moves_forward
  expect replacing(Dish(1), Dish(2)) == moves_forward
}

import sim
import ./player { mean_score, schedule }
import ../share/exposure { settle }
import ../share/label { Label }
import ../share/stage { Area, whole_dish }
import ../share/wire { Brightness, Intensity, Link, Shot, WantedShot }

fn shot_at(minute: Minute) -> Shot { Shot { minute, area: whole_dish, brightness: 100 } }

test "each picture at full brightness is a fifth fainter than the last" (seed: u64) {
  var dish = Dish(seed)
  for expected in [500, 400, 320, 256] {
    spots = dish.take_picture(shot_at(0), seed).spots
    expect spots.count(spot => (spot.intensity - expected).abs() <= 30) == 6
  }
}

test "a picture can share the last one's minute, but can't be earlier" {
  var dish = Dish(1)
  for _ in 0..2 { _ = dish.take_picture(shot_at(60), 1) }
  expect dish.take_picture(shot_at(59), 1) fails :in_the_past
}

test "a dish has at most 1,000 pictures" {
  var dish = Dish(1)
  for _ in 0..1_000 { _ = dish.take_picture(shot_at(0), 1) }
  expect dish.take_picture(shot_at(0), 1) fails :too_many_pictures
}

test "a schedule is refused for the first of its shots that can't be taken" {
  var dish = Dish { ..Dish(1), picture_count: 998 }
  expect dish.take_pictures([5, 4, 6, 7].map(shot_at), [1; 4]) fails :in_the_past
  expect dish.take_pictures([5, 6, 7, 4].map(shot_at), [1; 4]) fails :too_many_pictures
  expect dish.take_pictures([4, 4].map(shot_at), [1; 2]).size == 2
}

test "a schedule that has several faults gets the first refusal in their order" {
  var dish = Dish { ..Dish(1), colony: Colony(1).grown_until(60), picture_count: 1_000 }
  expect dish.check_schedule([60], pictures_before: 1_000) fails :too_many_pictures
  expect dish.check_schedule([59], pictures_before: 1_000) fails :in_the_past
  expect dish.check_schedule([59], pictures_before: 999) fails :dish_changed

  dish.picture_count = 0
  dish.submit([], [])
  expect dish.check_schedule([59], pictures_before: 999) fails :already_submitted
}

// A student can time a refusal, and have as many as they like. Here memory stands in for time.
fn cost_of_refusal(take dish: Dish, request: fn(edit Dish) fails Refusal) -> Int {
  var is_refused = false
  cost = sim.bytes_allocated(() => request(edit dish) catch _ { is_refused = true })
  expect is_refused
  cost
}

test "refusing a schedule takes the same work, whether or not its area has cells" {
  empty_corner = Area { x: 0, y: 0, width: 10, height: 10 }
  place = Colony(1).cells[0].position
  costs = [empty_corner, Area { ..empty_corner, x: place.x - 5, y: place.y - 5 }].map(area => {
    shots = [Shot { ..shot_at(1), area }, shot_at(0)]
    cost_of_refusal(Dish(1), dish => { _ = dish.take_pictures(shots, [1, 2]) })
  })

  expect costs[0] == costs[1]
}

test "refusing a submission takes the same work, however many cells there are or will be" {
  unknown = Label { picture: 1, spot: 1 }
  links = [Link { parent: unknown, child: unknown }]
  costs = [0, 2_000, last_minute].map(minute => {
    grown = Dish { ..Dish(1), colony: Colony(1).grown_until(minute) }
    cost_of_refusal(grown, dish => dish.submit([], links))
  })

  expect Set.of(costs).size == 1
}

// The label that a cell has in one of the pictures.
fn label_of(id: Size, pictures: [Picture], number: Int) -> Label {
  picture = pictures[number - 1]
  for at in 0..picture.spots.size {
    if picture.source(at) == :cell(id) { return Label { picture: number, spot: at + 1 } }
  }

  panic("the cell isn't in the picture")
}

test "a mother and daughter earn once, whichever of their spots are named" {
  var dish = Dish(1)
  pictures = [0, 1, 1_500, 1_501].map(minute => dish.take_picture(shot_at(minute), 1))
  daughter = 6  // She's the first to be born.
  mother = dish.colony.cells[daughter].mother else panic("she's a founder")

  dish.submit(pictures, [
    Link { parent: label_of(mother, pictures, 1), child: label_of(daughter, pictures, 3) },
    Link { parent: label_of(mother, pictures, 2), child: label_of(daughter, pictures, 4) },
    Link { parent: label_of(mother, pictures, 1), child: label_of(mother, pictures, 2) },
  ])
  expect dish.submission?.marking.verdicts == [:correct, :repeat, :wrong]
}

test "submitting early doesn't shorten the tree" (seed: u64) {
  var dish = Dish(seed)
  dish.submit([], [])
  expect dish.submission?.marking.score.missed
    == Colony(seed).grown_until(last_minute).cells.size - 6
}

test "a sparing schedule beats one that's too frequent, too rare, too dim or too bright" {
  expect mean_score(schedule(180, 80, last_minute)) >= 75
  for (gap, intensity) in [(30, 80), (720, 80), (180, 45), (180, 500)] {
    expect mean_score(schedule(gap, intensity, last_minute)) <= 50
  }
}

test "it doesn't pay to scorch the dish so that there's less to find" {
  until = 60 * each(24, 36, 48)
  scorched = mean_score(schedule(180, 80, until), unread: List.filled(900, shot_at(until)))
  expect scorched < mean_score(schedule(180, 80, last_minute))
}

test "a dish can't change its seed, or forget a picture that lit nothing" {
  dish = Dish { ..Dish(1), picture_count: 1 }
  expect dish.can_follow(dish)
  expect not Dish { ..dish, seed: 2 }.can_follow(dish)
  expect not Dish(1).can_follow(dish)
}

// The cell's intensity before noise, in README.md's words.
fn glow(target: Cell, brightness: Int) -> Int { 5 * brightness * target.dye / 1_000_000 }

type Gap = Int where 0 <= it <= 400

// Each step asks what an intensity would take, and then takes that or another brightness.
type Steps = List<(Gap, Intensity, Brightness?)> where it.size <= 10

test "after shots of the whole dish, each real cell gets its intensity from the least light" (
  seed: u64,
  steps: Steps,
) {
  var dish = Dish(seed), earlier = List<Shot>()
  for (gap, intensity, instead) in steps {
    minute = dish.minute() + gap
    chosen = settle(WantedShot { minute, area: whole_dish, intensity }, earlier).brightness
    for target in dish.colony.grown_until(minute).cells.filter(it => it.is_present()) {
      expect glow(target, chosen) >= intensity or chosen == 100
      expect glow(target, chosen - 1) < intensity
    }

    shot = Shot { minute, area: whole_dish, brightness: instead else chosen }
    _ = dish.take_picture(shot, seed)
    earlier.push(shot)
  }
}

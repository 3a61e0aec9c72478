import ./stage { whole_dish }

fn shot_at(minute: Minute) -> Shot { Shot { minute, area: whole_dish, brightness: 100 } }

test "each picture at full brightness is a fifth fainter than the last" (seed: u64) {
  var dish = Dish(seed)
  for expected in [500, 400, 320, 256] {
    spots = dish.take_picture(shot_at(0), seed).spots
    expect spots.count(spot => (spot.intensity - expected).abs() <= 30) == 6
  }
}

test "a picture can share the last one's minute, but can't be earlier" {
  var dish = Dish(1)
  for _ in 0..2 { _ = dish.take_picture(shot_at(60), 1) }
  expect dish.take_picture(shot_at(59), 1) fails :in_the_past
}

test "a dish has at most 1,000 pictures" {
  var dish = Dish(1)
  for _ in 0..1_000 { _ = dish.take_picture(shot_at(0), 1) }
  expect dish.take_picture(shot_at(0), 1) fails :too_many_pictures
}

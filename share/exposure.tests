import ./stage { whole_dish }

fn by_intensity(intensity: Intensity, area: Area = whole_dish) -> WantedShot {
  WantedShot { minute: 0, area, intensity }
}

fn scorched(area: Area, times: Size) -> List<Shot> {
  List.filled(times, Shot { minute: 0, area, brightness: 100 })
}

test "each area makes up for the light that fell on it" {
  left = Area { ..whole_dish, width: 500 }
  (area, brightness) = each(
    (left, 49),  // It has 32.8% of its dye.
    (Area { x: 499, y: 999, width: 1, height: 1 }, 49),
    (Area { x: 500, y: 0, width: 1, height: 1 }, 16),
    (Area { ..left, x: 500 }, 16),
    (whole_dish, 25),                          // It has 66.4% on average.
    (Area { ..left, x: 375, height: 9 }, 20),  // A quarter of it was lit, so it has 83.2%.
  )

  expect settle(by_intensity(80, area), scorched(left, 5)).brightness == brightness
}

test "a scorched corner doesn't make the rest of the dish burn" {
  corner = Area { x: 0, y: 750, width: 250, height: 250 }
  expect settle(by_intensity(80), scorched(corner, 100)).brightness == 18
}

test "needing just 100 is told apart from needing more" {
  expect needed_brightness(by_intensity(400), scorched(whole_dish, 1)) == 100
  expect needed_brightness(by_intensity(401), scorched(whole_dish, 1)) is none
  expect needed_brightness(by_intensity(50), scorched(whole_dish, 100)) is none
}

const usual = Entries { first_minute: "0", count: "25" }

test "the dye that's kept is rounded to the nearest percent" {
  (count, brightness, percent) = each(
    (25, 16, 44),  // 44.35
    (1, 30, 94),
    (1, 1, 100),     // 99.8
    (1, 3, 99),      // 99.4
    (3, 100, 51),    // 51.2
    (2, 16, 94),     // 93.70
    (1_000, 1, 14),  // 13.51
    (1_000, 100, 0),
  )

  series = Series { first_minute: 0, count, gap: 0, brightness, area: whole_dish }
  expect series.forecast([]).percent_kept == percent
}

fn by_intensity(intensity: Intensity, count: ShotCount) -> Series {
  Series { first_minute: 60, count, gap: 0, intensity, area: whole_dish }
}

test "a series falls short only if a shot needs more than 100, even its last alone" {
  (intensity, count, first, last, falls_short) = each(
    (500, 1, 100, 100, false),
    (500, 2, 100, 100, true),
    (400, 2, 80, 96, false),
    (400, 3, 80, 100, true),
  )

  expected = by_intensity(intensity, count).forecast([])
  expect (expected.first_brightness, expected.last_brightness) == (first, last)
  expect expected.falls_short == falls_short
}

test "a mistake in the entries is named" {
  cases: List<(Entries, Str)> = [
    (Entries { ..usual, first_minute: "" }, "The first minute has"),
    (Entries { ..usual, first_minute: "1,5" }, "The first minute has"),
    (Entries { ..usual, first_minute: "1" }, "run past minute 4,320"),
    (Entries { ..usual, brightness: "101" }, "The brightness has"),
    (Entries { ..usual, brightness: "1.5" }, "The brightness has"),
    (Entries { ..usual, measure: :intensity, intensity: "49" }, "The intensity has"),
    (Entries { ..usual, measure: :intensity, intensity: "501" }, "The intensity has"),
    (Entries { ..usual, measure: :intensity, intensity: "80.5" }, "The intensity has"),
    (Entries { ..usual, count: "0" }, "The number of shots has"),
    (Entries { ..usual, count: "99999999999999999999" }, "The number of shots has"),
    (Entries { ..usual, gap: "-1" }, "The time between shots has"),
    (Entries { ..usual, y: "1" }, "within the dish"),
    (Entries { ..usual, width: "0" }, "The area's width has"),
  ]

  for (entries, words) in cases {
    _ = entries.series() catch mistake {
      expect mistake.sentence.contains(words)
      continue
    }

    panic("a mistake was accepted")
  }
}

test "one shot needs no time between shots, and a number may have its comma" {
  expect Entries { first_minute: " 4,320 ", gap: "" }.series().shots()
    == [WantedShot { minute: 4_320, area: whole_dish, brightness: 16 }]
}

test "only the chosen one of brightness and intensity is read" {
  steady = Entries { ..usual, measure: :intensity, brightness: "" }.series()
  expect (steady.brightness, steady.intensity) == (none, 80)
  plain = Entries { ..usual, measure: :brightness, intensity: "" }.series()
  expect (plain.brightness, plain.intensity) == (16, none)
}

test "entries that were stored before there was a choice are still by brightness" {
  series = json.decode<Entries>(`{"first_minute":"5","brightness":"30"}`).series()
  expect (series.brightness, series.intensity) == (30, none)
}

test "an order counts as remembered only when the server's clock shows that it's under a day old" {
  start = Moment.epoch() + 100h
  order = Order { key: "k", series: usual.series(), pictures_before: 0, made_after: start }
  expect order.is_remembered_at(start) and order.is_remembered_at(start + 22h)
  expect not order.is_remembered_at(each<Moment?>(start + 23h, start + 48h, start - 1s, none))
  expect not Order { ..order, made_after: none }.is_remembered_at(start)
}

data Sent is Json { shots: List<WantedShot> }

test "an order that the page stored before it had intensities has the same shots" {
  area = `{"x":0,"y":0,"width":1000,"height":1000}`
  series = "\{\"first_minute\":5,\"count\":1,\"gap\":0,\"brightness\":30,\"area\":{area}}"
  order = json.decode<Order>("\{\"key\":\"k\",\"series\":{series},\"pictures_before\":0}")
  expect json.encode(Sent { shots: order.series.shots() })
    == "\{\"shots\":[\{\"minute\":5,\"area\":{area},\"brightness\":30}]}"
}

const usual = Entries { first_minute: "0", count: "25" }

test "the dye that's kept is rounded to the nearest percent" {
  (count, brightness, percent) = each(
    (25, 16, 44),  // 44.35
    (1, 30, 94),
    (1, 1, 100),     // 99.8
    (1, 3, 99),      // 99.4
    (3, 100, 51),    // 51.2
    (2, 16, 94),     // 93.70
    (1_000, 1, 14),  // 13.51
    (1_000, 100, 0),
  )

  expect Series { first_minute: 0, count, gap: 0, brightness, area: whole_dish }.percent_kept()
    == percent
}

test "a mistake in the entries is named" {
  cases: List<(Entries, Str)> = [
    (Entries { ..usual, first_minute: "" }, "The first minute has"),
    (Entries { ..usual, first_minute: "1,5" }, "The first minute has"),
    (Entries { ..usual, first_minute: "1" }, "run past minute 4,320"),
    (Entries { ..usual, brightness: "101" }, "The brightness has"),
    (Entries { ..usual, brightness: "1.5" }, "The brightness has"),
    (Entries { ..usual, count: "0" }, "The number of shots has"),
    (Entries { ..usual, count: "99999999999999999999" }, "The number of shots has"),
    (Entries { ..usual, gap: "-1" }, "The time between shots has"),
    (Entries { ..usual, y: "1" }, "within the dish"),
    (Entries { ..usual, width: "0" }, "The area's width has"),
  ]

  for (entries, words) in cases {
    _ = entries.series() catch mistake {
      expect mistake.sentence.contains(words)
      continue
    }

    panic("a mistake was accepted")
  }
}

test "one shot needs no time between shots, and a number may have its comma" {
  expect Entries { first_minute: " 4,320 ", gap: "" }.series().shots()
    == [Shot { minute: 4_320, area: whole_dish, brightness: 16 }]
}

fn pictures_at(minutes: [Minute]) -> List<PictureView> {
  List.filled_by(minutes.size, at => {
    shot = Shot { minute: minutes[at], area: whole_dish, brightness: 16 }
    PictureView { number: at + 1, shot, spots: [] }
  })
}

test "an order is found only whole, and only among the pictures that came after it" {
  series = Entries { first_minute: "60", count: "2", gap: "0" }.series()
  order = Order { key: "k", series, pictures_before: 2 }
  expect order.is_among(pictures_at([0, 0, 60, 60]))
  expect order.is_among(pictures_at([0, 0, 30, 60, 60, 90]))
  expect not order.is_among(pictures_at([60, 60]))
  expect not order.is_among(pictures_at([60, 60, 60]))
  expect not order.is_among(pictures_at([0, 0, 60, 61]))
  expect not order.is_among([])
}

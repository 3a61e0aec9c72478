import /share/wire { WantedShot }

const usual = Entries { first_minute: "0", count: "25" }

test "a mistake in the entries is named" {
  cases: List<(Entries, Str)> = [
    (Entries { ..usual, first_minute: "" }, "The first minute has"),
    (Entries { ..usual, first_minute: "1,5" }, "The first minute has"),
    (Entries { ..usual, first_minute: "1" }, "run past minute 4,320"),
    (Entries { ..usual, brightness: "101" }, "The brightness has"),
    (Entries { ..usual, brightness: "1.5" }, "The brightness has"),
    (Entries { ..usual, measure: :intensity, intensity: "49" }, "The intensity has"),
    (Entries { ..usual, measure: :intensity, intensity: "501" }, "The intensity has"),
    (Entries { ..usual, measure: :intensity, intensity: "80.5" }, "The intensity has"),
    (Entries { ..usual, count: "0" }, "The number of shots has"),
    (Entries { ..usual, count: "99999999999999999999" }, "The number of shots has"),
    (Entries { ..usual, gap: "-1" }, "The time between shots has"),
    (Entries { ..usual, y: "1" }, "within the dish"),
    (Entries { ..usual, width: "0" }, "The area's width has"),
  ]

  for (entries, words) in cases {
    _ = entries.series() catch mistake {
      expect mistake.sentence.contains(words)
      continue
    }

    panic("a mistake was accepted")
  }
}

test "one shot needs no time between shots, and a number may have its comma" {
  expect Entries { first_minute: " 4,320 ", gap: "" }.series().shots()
    == [WantedShot { minute: 4_320, area: whole_dish, brightness: 16 }]
}

test "only the chosen one of brightness and intensity is read" {
  steady = Entries { ..usual, measure: :intensity, brightness: "" }.series()
  expect (steady.brightness, steady.intensity) == (none, 80)
  plain = Entries { ..usual, measure: :brightness, intensity: "" }.series()
  expect (plain.brightness, plain.intensity) == (16, none)
}

test "entries that were stored before there was a choice are still by brightness" {
  series = json.decode<Entries>(`{"first_minute":"5","brightness":"30"}`).series()
  expect (series.brightness, series.intensity) == (30, none)
}

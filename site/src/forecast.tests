import ./series { ShotCount }
import /share/wire { Intensity }

test "the dye that's kept is rounded to the nearest percent" {
  (count, brightness, percent) = each(
    (25, 16, 44),  // 44.35
    (1, 30, 94),
    (1, 1, 100),     // 99.8
    (1, 3, 99),      // 99.4
    (3, 100, 51),    // 51.2
    (2, 16, 94),     // 93.70
    (1_000, 1, 14),  // 13.51
    (1_000, 100, 0),
    (22, 53, 9),  // 8.5001, where `dye.faded` leaves a fresh cell 8.4997
  )

  series = Series { first_minute: 0, count, gap: 0, brightness, area: whole_dish }
  expect Forecast(series, []).percent_kept == percent
}

test "the dye that's kept is within a percent of what a fresh cell really keeps" (
  brightnesses: List<Brightness>,
) {
  var left: dye.Dye = dye.fresh_dye
  for brightness in brightnesses { left = dye.faded(left, brightness) }
  shots = brightnesses.map(brightness => Shot { minute: 0, area: whole_dish, brightness })
  expect (percent_kept(shots) * dye.fresh_dye - 100 * left).abs() < dye.fresh_dye
}

fn by_intensity(intensity: Intensity, count: ShotCount) -> Series {
  Series { first_minute: 60, count, gap: 0, intensity, area: whole_dish }
}

test "a series falls short only if a shot needs more than 100, even its last alone" {
  (intensity, count, first, last, falls_short) = each(
    (500, 1, 100, 100, false),
    (500, 2, 100, 100, true),
    (400, 2, 80, 96, false),
    (400, 3, 80, 100, true),
  )

  expected = Forecast(by_intensity(intensity, count), [])
  expect (expected.first_brightness, expected.last_brightness) == (first, last)
  expect expected.falls_short == falls_short
}

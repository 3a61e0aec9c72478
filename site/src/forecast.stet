// What a series would do to a dish, which the student is told before she takes it.
import ./entries { Entries }
import ./series { Series }
import /share/dye { fading_divisor }
import /share/exposure { needed_brightness, settle_all }
import /share/stage { whole_dish }
import /share/wire { Brightness, PictureView, Shot }

// How much of its present dye a cell would keep if every shot lit it.
//
// This doesn't use `dye.faded`, which rounds a given amount of dye down at every shot. The forecast
// is a share of any amount, so it's rounded only once. The two can differ by one percent.
fn percent_kept(shots: [Shot]) -> Int {
  var kept = 1.0
  for shot in shots { kept *= 1.0 - F64(shot.brightness) / F64(fading_divisor) }
  (100.0 * kept).round().to_int(0, 100) else panic("light adds no dye")
}

data Forecast {
  first_brightness: Brightness,
  last_brightness: Brightness,
  falls_short: Bool,  // Some shot would need more than full brightness.
  is_estimate: Bool,  // Some shot's brightness is chosen for dye that isn't known.
  percent_kept: Int,
}

// What the series would do if it came right after those earlier shots.
fn Forecast.new(series: Series, earlier: [Shot]) -> Forecast {
  // It's an estimate just if a shot by intensity follows any shot of less than the whole dish.
  claim result.is_estimate
    == (series.intensity is not none
      and (earlier.any(shot => shot.area != whole_dish)
        or (series.count > 1 and series.area != whole_dish)))

  (wanted, last) = (series.shots(), series.count - 1)
  shots = settle_all(wanted, earlier)
  before_last = earlier + shots[..last]
  Forecast {
    first_brightness: shots[0].brightness,
    last_brightness: shots[last].brightness,

    // The dye only fades, so the last shot needs the most.
    falls_short: needed_brightness(wanted[last], before_last) is none,
    is_estimate: series.intensity is not none and before_last.any(shot => shot.area != whole_dish),
    percent_kept: percent_kept(shots),
  }
}

fn Forecast.describe_brightness(self) -> Text {
  var text = if @first_brightness == @last_brightness {
    "Brightness: {@first_brightness}. "
  } else {
    "Brightness: from {@first_brightness} to {@last_brightness}. "
  }

  if @is_estimate {
    text += "After a smaller area that's only an estimate, and cells may be too faint to see. "
  }

  if @falls_short {
    text += "That intensity would need more than 100, so cells will be fainter. "
  }

  text
}

// The forecast for these entries in sentences, or else what's wrong with them.
pub fn describe(entries: Entries, earlier: [PictureView]) -> Text {
  series = entries.series() catch mistake { return mistake.sentence }
  forecast = Forecast(series, earlier.map(picture => picture.shot))
  "Last shot: minute {series.last_minute().with_commas()}. "
    + (if series.intensity is none { "" } else { forecast.describe_brightness() })
    + "A cell that every shot lights keeps {forecast.percent_kept}% of its present dye."
}

// A series of evenly spaced shots, and what it would do to a dish.
import ./words
import /share/dye { fading_divisor }
import /share/exposure { needed_brightness, settle_all }
import /share/stage { Area, last_minute, Minute, whole_dish }
import /share/wire { Brightness, Intensity, max_pictures, Shot, WantedShot }

type ShotCount = Int where 1 <= it <= max_pictures

pub data Series {
  first_minute: Minute,
  count: ShotCount,
  gap: Minute,
  brightness: Brightness? = none,
  intensity: Intensity? = none,
  area: Area,
}
  where first_minute + (count - 1) * gap <= last_minute
    and (brightness is none) != (intensity is none)

pub fn Series.last_minute(self) -> Minute { @first_minute + (@count - 1) * @gap }

// As in "3 shots from minute 1,500".
pub fn Series.name(self) -> Text {
  "{words.counted(@count, "shot")} from minute {@first_minute.with_commas()}"
}

pub fn Series.shots(self) -> List<WantedShot> {
  claim result.size == @count
  claim every at, shot in result {
    shot.minute == @first_minute + at * @gap
      and shot.area == @area
      and shot.brightness == @brightness
      and shot.intensity == @intensity
  }

  // No shot is later than the student was told.
  claim result[@count - 1].minute == @last_minute()
  claim every shot in result { shot.minute <= @last_minute() }

  List.filled_by(@count, at => {
    minute = @first_minute + at * @gap
    WantedShot { minute, area: @area, brightness: @brightness, intensity: @intensity }
  })
}

// How much of its present dye a cell would keep if every shot lit it.
fn percent_kept(shots: [Shot]) -> Int {
  var kept = 1.0
  for shot in shots { kept *= 1.0 - F64(shot.brightness) / F64(fading_divisor) }
  (100.0 * kept).round().to_int(0, 100) else panic("light adds no dye")
}

pub data Forecast {
  first_brightness: Brightness,
  last_brightness: Brightness,
  falls_short: Bool,  // Some shot would need more than full brightness.
  is_estimate: Bool,  // Some shot's brightness is chosen for dye that isn't known.
  percent_kept: Int,
}

// What the series would do if it came right after those earlier shots.
pub fn Series.forecast(self, earlier: [Shot]) -> Forecast {
  // It's an estimate just if a shot by intensity follows any shot of less than the whole dish.
  claim result.is_estimate
    == (@intensity is not none
      and (earlier.any(shot => shot.area != whole_dish) or (@count > 1 and @area != whole_dish)))

  (wanted, last) = (@shots(), @count - 1)
  shots = settle_all(wanted, earlier)
  before_last = earlier + shots[..last]
  Forecast {
    first_brightness: shots[0].brightness,
    last_brightness: shots[last].brightness,

    // The dye only fades, so the last shot needs the most.
    falls_short: needed_brightness(wanted[last], before_last) is none,
    is_estimate: @intensity is not none and before_last.any(shot => shot.area != whole_dish),
    percent_kept: percent_kept(shots),
  }
}

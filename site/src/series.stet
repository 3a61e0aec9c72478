// A series of shots, as a student types it and as it's sent.
import json { Json }
import ./words
import /share/dye { fading_divisor }
import /share/exposure { needed_brightness, settle_all }
import /share/stage { Area, dish_side, last_minute, Minute, whole_dish }
import /share/wire { Brightness, Intensity, max_pictures, Shot, WantedShot }

type ShotCount = Int where 1 <= it <= max_pictures

pub data Series {
  first_minute: Minute,
  count: ShotCount,
  gap: Minute,
  brightness: Brightness? = none,
  intensity: Intensity? = none,
  area: Area,
}
  where first_minute + (count - 1) * gap <= last_minute
    and (brightness is none) != (intensity is none)

pub fn Series.last_minute(self) -> Minute { @first_minute + (@count - 1) * @gap }

// As in "3 shots from minute 1,500".
pub fn Series.name(self) -> Text {
  "{words.counted(@count, "shot")} from minute {@first_minute.with_commas()}"
}

pub fn Series.shots(self) -> List<WantedShot> {
  claim result.size == @count
  claim every at, shot in result {
    shot.minute == @first_minute + at * @gap
      and shot.area == @area
      and shot.brightness == @brightness
      and shot.intensity == @intensity
  }

  // No shot is later than the student was told.
  claim result[@count - 1].minute == @last_minute()
  claim every shot in result { shot.minute <= @last_minute() }

  List.filled_by(@count, at => {
    minute = @first_minute + at * @gap
    WantedShot { minute, area: @area, brightness: @brightness, intensity: @intensity }
  })
}

// How much of its present dye a cell would keep if every shot lit it.
fn percent_kept(shots: [Shot]) -> Int {
  var kept = 1.0
  for shot in shots { kept *= 1.0 - F64(shot.brightness) / F64(fading_divisor) }
  (100.0 * kept).round().to_int(0, 100) else panic("light adds no dye")
}

pub data Forecast {
  first_brightness: Brightness,
  last_brightness: Brightness,
  falls_short: Bool,  // Some shot would need more than full brightness.
  is_estimate: Bool,  // Some shot's brightness is chosen for dye that isn't known.
  percent_kept: Int,
}

// What the series would do if it came right after those earlier shots.
pub fn Series.forecast(self, earlier: [Shot]) -> Forecast {
  // It's an estimate just if a shot by intensity follows any shot of less than the whole dish.
  claim result.is_estimate
    == (@intensity is not none
      and (earlier.any(shot => shot.area != whole_dish) or (@count > 1 and @area != whole_dish)))

  (wanted, last) = (@shots(), @count - 1)
  shots = settle_all(wanted, earlier)
  before_last = earlier + shots[..last]
  Forecast {
    first_brightness: shots[0].brightness,
    last_brightness: shots[last].brightness,

    // The dye only fades, so the last shot needs the most.
    falls_short: needed_brightness(wanted[last], before_last) is none,
    is_estimate: @intensity is not none and before_last.any(shot => shot.area != whole_dish),
    percent_kept: percent_kept(shots),
  }
}

// Which of the two a series holds steady.
pub type Measure = intensity | brightness

// What's in the fields, which may not make sense yet.
pub data Entries is Json {
  first_minute: Text,
  measure: Measure = :brightness,  // for entries that were stored before there was a choice
  intensity: Text = "80",
  brightness: Text = "16",
  count: Text = "1",
  gap: Text = "180",
  x: Text = "0",
  y: Text = "0",
  width: Text = "{dish_side}",
  height: Text = "{dish_side}",
}

// What the form starts with.
pub fn Entries.new(minute: Int) -> Entries {
  Entries { first_minute: "{minute}", measure: :intensity }
}

pub fn Entries.with_area(self, area: Area) -> Entries {
  Entries { ..self, x: "{area.x}", y: "{area.y}", width: "{area.width}", height: "{area.height}" }
}

pub data Mistake { sentence: Text }

// The page writes 4,320 with a comma, so it reads that too.
fn number_in(entry: Str, name: Str, low: Int, high: Int) -> Int {
  claim if succeeds { low <= result <= high }

  typed = entry.trim()
  if typed.replace(",", "").to_int() is some(number)
      and low <= number <= high
      and (not typed.has(',') or typed == number.with_commas()) {
    return number
  }

  fail Mistake { sentence: "{name} has to be a whole number from {low} to {high.with_commas()}." }
}

fn Entries.area(self) -> Area {
  x = number_in(@x, "The area's x", 0, dish_side - 1)
  y = number_in(@y, "The area's y", 0, dish_side - 1)
  width = number_in(@width, "The area's width", 1, dish_side)
  height = number_in(@height, "The area's height", 1, dish_side)
  if x + width > dish_side or y + height > dish_side {
    fail Mistake { sentence: "The area has to lie within the dish, which is 1,000 µm square." }
  }

  Area { x, y, width, height }
}

// The area to outline on the pictures. The whole dish needs no outline, and a mistake has none.
pub fn Entries.aim(self) -> Area {
  @area() catch _ { whole_dish }
}

// What depends on the dish, such as a minute that has passed, is left to the server.
pub fn Entries.series(self) -> Series {
  first_minute = number_in(@first_minute, "The first minute", 0, last_minute)
  (brightness, intensity): (Brightness?, Intensity?) = match @measure {
    :brightness => (number_in(@brightness, "The brightness", 1, 100), none)
    :intensity => (none, number_in(@intensity, "The intensity", 50, 500))
  }

  count = number_in(@count, "The number of shots", 1, max_pictures)
  gap = if count == 1 { 0 } else { number_in(@gap, "The time between shots", 0, last_minute) }
  area = @area()
  last = first_minute + (count - 1) * gap
  if last > last_minute {
    fail Mistake {
      sentence: "These shots run past minute 4,320. The last would be at minute {last.with_commas()}.",
    }
  }

  Series { first_minute, count, gap, brightness, intensity, area }
}

// One request for a series. Every try of it has the same key, so the server takes it at most once.
// It does that only while the dish has just the pictures that the forecast counted.
pub data Order is Json {
  key: Text,
  series: Series,
  pictures_before: Size,
  made_after: Moment? = none,  // by the server's clock
}

// The server keeps a key for a day. This leaves an hour to spare.
const key_lifetime = 23h

// Whether the server is sure to know the key at that time, if it has taken the order.
pub fn Order.is_remembered_at(self, server_time: Moment?) -> Bool {
  @made_after is some(start) and server_time is some(now) and start <= now < start + key_lifetime
}

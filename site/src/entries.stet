// What a student has typed in the form for shots, and how that's read as a series.
import json { Json }
import ./series { Series }
import /share/stage { Area, dish_side, last_minute, whole_dish }
import /share/wire { Brightness, Intensity, max_pictures }

// Which of the two a series holds steady.
pub type Measure = intensity | brightness

// What's in the fields, which may not make sense yet.
pub data Entries is Json {
  first_minute: Text,
  measure: Measure = :brightness,  // for entries that were stored before there was a choice
  intensity: Text = "80",
  brightness: Text = "16",
  count: Text = "1",
  gap: Text = "180",
  x: Text = "0",
  y: Text = "0",
  width: Text = "{dish_side}",
  height: Text = "{dish_side}",
}

// What the form starts with.
pub fn Entries.new(minute: Int) -> Entries {
  Entries { first_minute: "{minute}", measure: :intensity }
}

// The entries that are typed.
pub table Field | label: Str {
  intensity     | "Intensity"
  brightness    | "Brightness"
  first_minute  | "First minute"
  count         | "Shots"
  gap           | "Minutes apart"
  x             | "x"
  y             | "y"
  width         | "Width"
  height        | "Height"
}

// The form shows only the chosen one of intensity and brightness.
pub fn Entries.measure_field(self) -> Field {
  match @measure {
    :intensity => :intensity
    :brightness => :brightness
  }
}

pub fn Entries.text(self, field: Field) -> edit Text {
  match field {
    :intensity => @intensity
    :brightness => @brightness
    :first_minute => @first_minute
    :count => @count
    :gap => @gap
    :x => @x
    :y => @y
    :width => @width
    :height => @height
  }
}

pub fn Entries.with_text(self, field: Field, typed: Str) -> Entries {
  var changed = copy self
  edit text = changed.text(field)
  text = typed
  changed
}

pub fn Entries.with_area(self, area: Area) -> Entries {
  Entries { ..self, x: "{area.x}", y: "{area.y}", width: "{area.width}", height: "{area.height}" }
}

pub data Mistake { sentence: Text }

// The page writes 4,320 with a comma, so it reads that too.
fn number_in(entry: Str, name: Str, low: Int, high: Int) -> Int {
  claim if succeeds { low <= result <= high }

  typed = entry.trim()
  if typed.replace(",", "").to_int() is some(number)
      and low <= number <= high
      and (not typed.has(',') or typed == number.with_commas()) {
    return number
  }

  fail Mistake { sentence: "{name} has to be a whole number from {low} to {high.with_commas()}." }
}

fn Entries.area(self) -> Area {
  x = number_in(@x, "The area's x", 0, dish_side - 1)
  y = number_in(@y, "The area's y", 0, dish_side - 1)
  width = number_in(@width, "The area's width", 1, dish_side)
  height = number_in(@height, "The area's height", 1, dish_side)
  if x + width > dish_side or y + height > dish_side {
    fail Mistake { sentence: "The area has to lie within the dish, which is 1,000 µm square." }
  }

  Area { x, y, width, height }
}

// The area to outline on the pictures. The whole dish needs no outline, and a mistake has none.
pub fn Entries.aim(self) -> Area {
  @area() catch _ { whole_dish }
}

// What depends on the dish, such as a minute that has passed, is left to the server.
pub fn Entries.series(self) -> Series {
  first_minute = number_in(@first_minute, "The first minute", 0, last_minute)
  (brightness, intensity): (Brightness?, Intensity?) = match @measure {
    :brightness => (number_in(@brightness, "The brightness", 1, 100), none)
    :intensity => (none, number_in(@intensity, "The intensity", 50, 500))
  }

  count = number_in(@count, "The number of shots", 1, max_pictures)
  gap = if count == 1 { 0 } else { number_in(@gap, "The time between shots", 0, last_minute) }
  area = @area()
  last = first_minute + (count - 1) * gap
  if last > last_minute {
    fail Mistake {
      sentence: "These shots run past minute 4,320. The last would be at minute {last.with_commas()}.",
    }
  }

  Series { first_minute, count, gap, brightness, intensity, area }
}

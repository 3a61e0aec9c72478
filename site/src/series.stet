// A series of evenly spaced shots.
import ./words
import /share/stage { Area, last_minute, Minute }
import /share/wire { Brightness, Intensity, max_pictures, WantedShot }

pub type ShotCount = Int where 1 <= it <= max_pictures

pub data Series {
  first_minute: Minute,
  count: ShotCount,
  gap: Minute,
  brightness: Brightness? = none,
  intensity: Intensity? = none,
  area: Area,
}
  where first_minute + (count - 1) * gap <= last_minute
    and (brightness is none) != (intensity is none)

pub fn Series.last_minute(self) -> Minute { @first_minute + (@count - 1) * @gap }

// As in "3 shots from minute 1,500".
pub fn Series.name(self) -> Text {
  "{words.counted(@count, "shot")} from minute {@first_minute.with_commas()}"
}

pub fn Series.shots(self) -> List<WantedShot> {
  claim result.size == @count
  claim every at, shot in result {
    shot.minute == @first_minute + at * @gap
      and shot.area == @area
      and shot.brightness == @brightness
      and shot.intensity == @intensity
  }

  // No shot is later than the student was told.
  claim result[@count - 1].minute == @last_minute()
  claim every shot in result { shot.minute <= @last_minute() }

  List.filled_by(@count, at => {
    minute = @first_minute + at * @gap
    WantedShot { minute, area: @area, brightness: @brightness, intensity: @intensity }
  })
}

// Chooses the brightness of a shot that asks for an intensity.
//
// It goes by the dish's earlier shots, and never by its cells. So a brightness tells a student
// nothing that they didn't know, and the page can work it out as the server will.
import ./dye { Dye, dye_per_intensity, faded, fresh_dye }
import ./stage { Area, Point }
import ./wire { Brightness, full_brightness, Intensity, Shot, WantedShot }

const grid_side = 4

// The centers of the area's sixteenths.
fn grid_over(area: Area) -> List<Point> {
  List.filled_by(grid_side * grid_side, at => {
    (column, row) = (at % grid_side, at / grid_side)
    Point {
      x: area.x + area.width * (2 * column + 1) / (2 * grid_side),
      y: area.y + area.height * (2 * row + 1) / (2 * grid_side),
    }
  })
}

// The dye of a cell that has never left this point.
fn dye_at(point: Point, earlier: [Shot]) -> Dye {
  var dye: Dye = fresh_dye
  for shot in earlier {
    if shot.area.has(point) { dye = faded(dye, shot.brightness) }
  }

  dye
}

// While every shot has been of the whole dish, this is exactly what each cell has.
fn estimate_dye(area: Area, earlier: [Shot]) -> Dye {
  points = grid_over(area)
  points.sum(point => dye_at(point, earlier)) / points.size
}

// The intensity before noise. This repeats README.md's number, as camera.stet's specs do.
spec fn glow(dye: Int, brightness: Int) -> Int { 5 * brightness * dye / fresh_dye }

// Returns none if even full brightness isn't enough.
fn lowest_brightness(intensity: Intensity, dye: Dye) -> Brightness? {
  claim match result {
    some(lowest) => glow(dye, lowest) >= intensity and glow(dye, lowest - 1) < intensity
    none => glow(dye, 100) < intensity
  }

  if dye == 0 { return none }
  Brightness.of((intensity * dye_per_intensity).ceil_div(dye))
}

// Returns none if it would need more than full brightness.
pub fn needed_brightness(wanted: WantedShot, earlier: [Shot]) -> Brightness? {
  intensity = wanted.intensity else return wanted.brightness
  lowest_brightness(intensity, estimate_dye(wanted.area, earlier))
}

// The shot that's taken for this one, after those earlier ones.
pub fn settle(wanted: WantedShot, earlier: [Shot]) -> Shot {
  claim result.minute == wanted.minute and result.area == wanted.area
  claim if wanted.brightness is some(given) { result.brightness == given }
  claim if wanted.intensity is some(intensity) {
    dye = estimate_dye(wanted.area, earlier)
    (glow(dye, result.brightness) >= intensity or result.brightness == 100)
      and every dimmer in 1..result.brightness { glow(dye, dimmer) < intensity }
  }

  brightness = needed_brightness(wanted, earlier) else full_brightness
  Shot { minute: wanted.minute, area: wanted.area, brightness }
}

// The shots that are taken for a schedule. Each makes up for those before it in the schedule too.
pub fn settle_all(schedule: [WantedShot], earlier: [Shot]) -> List<Shot> {
  claim result.size == schedule.size
  claim every at, shot in result { shot == settle(schedule[at], earlier + result[..at]) }

  var shots = copy earlier
  for wanted in schedule { shots.push(settle(wanted, shots)) }
  shots.split_off(earlier.size)
}

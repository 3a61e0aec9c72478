// What the microscope sees: a noisy spot for each cell that glows enough, and some debris.
import random
import server/store
import ./cell { Cell, CellId }
import ../share/dye { dye_per_intensity, fresh_dye }
import ../share/stage { Area, dish_side, Minute }
import ../share/wire { Shot }

// All that a student learns about one thing in a picture. `size` is its width in micrometers.
pub data Spot { x: Int, y: Int, intensity: Int, size: Int }

// What a spot really was.
pub type Source = cell(CellId) | debris

data Sighting { spot: Spot, source: Source }

pub type Picture { pub readonly shot: Shot, pub readonly spots: List<Spot>, sources: List<Source> }
  claim @sources.size == @spots.size

  // A spot's place in the list, which is its label, follows from what the student can already see.
  claim every i in 1..@spots.size { @spots[i - 1].reading_order() <= @spots[i].reading_order() }

pub Picture is store.Row

fn Spot.reading_order(self) -> (Int, Int, Int, Int) { (@y, @x, @intensity, @size) }

// This gives identity away, so package.stet limits who may call it.
pub fn Picture.source(self, at: Int) -> Source? { @sources.get(at) }

const faintest_spot = 50
const intensity_noise = 30

// A cell swells from the first size to the second, and then divides.
const newborn_size = 12
const dividing_size = 24
const size_noise = 2

const most_debris = 4

// The specs below repeat README.md's numbers, so that a slip in a constant can't pass for the rule.
spec fn is_in_the_light(target: Cell, area: Area) -> Bool {
  target.divided_at is none and area.has(target.position)
}

spec fn true_intensity(target: Cell, shot: Shot) -> Int {
  5 * shot.brightness * target.dye / fresh_dye
}

spec fn greatest_blur(area: Area, intensity: Int) -> Int {
  1 + max(area.width, area.height) / 125 + 300 / max(intensity, 1)
}

// The spot has this cell's place, glow and size, give or take the noise.
spec fn Spot.resembles(self, target: Cell, shot: Shot) -> Bool {
  (@x - target.position.x).abs() <= greatest_blur(shot.area, @intensity)
    and (@y - target.position.y).abs() <= greatest_blur(shot.area, @intensity)
    and (@intensity - true_intensity(target, shot)).abs() <= 30
    and (@size - (12 + 12 * target.growth / target.cycle)).abs() <= 2
}

spec fn Spot.is_visible_in(self, area: Area) -> Bool {
  @intensity >= 50 and 0 <= @x - area.x < area.width and 0 <= @y - area.y < area.height
}

spec fn Spot.can_come_from(self, source: Source, cells: [Cell], shot: Shot) -> Bool {
  @is_visible_in(shot.area) and match source {
    :cell(id) =>
      id < cells.size and is_in_the_light(cells[id], shot.area) and @resembles(cells[id], shot)
    :debris => @intensity <= 80
  }
}

// No cell makes two spots, and noise can't hide a bright one that's in the light.
spec fn is_fair_count(spots: Int, target: Cell, shot: Shot) -> Bool {
  is_bright = is_in_the_light(target, shot.area) and true_intensity(target, shot) >= 80
  if is_bright { spots == 1 } else { spots <= 1 }
}

// Each spot is recorded against what made it, and no cell is wrongly left out.
pub spec fn Picture.shows(self, cells: [Cell], shot: Shot) -> Bool {
  @shot == shot
    and (every at, spot in @spots {
      @source(at) is some(source) and spot.can_come_from(source, cells, shot)
    })
    and every id, target in cells {
      is_fair_count(@sources.count(source => source == :cell(id)), target, shot)
    }
}

pub fn photograph(cells: [Cell], shot: Shot, edit rng: random.Rng) -> Picture {
  claim result.shows(cells, shot)

  var sightings = sight(cells, shot, edit rng)

  // Without the shuffle, the older of two cells that look the same would always come first.
  rng.shuffle(edit sightings)
  sightings.sort_by(sighting => sighting.spot.reading_order())
  Picture {
    shot,
    spots: sightings.map(sighting => sighting.spot),
    sources: sightings.map(sighting => sighting.source),
  }
}

spec fn count_of(sightings: [Sighting], id: CellId) -> Int {
  sightings.count(sighting => sighting.source == :cell(id))
}

// Returns the cells that are seen, oldest first, and then any debris.
fn sight(cells: [Cell], shot: Shot, edit rng: random.Rng) -> List<Sighting> {
  claim every seen in result { seen.spot.can_come_from(seen.source, cells, shot) }
  claim every id, target in cells { is_fair_count(count_of(result, id), target, shot) }

  var sightings = List<Sighting>()
  for id, target in cells {
    invariant every done in 0..id { is_fair_count(count_of(sightings, done), cells[done], shot) }
    invariant every later in id..cells.size { count_of(sightings, later) == 0 }

    if not (target.is_present() and shot.area.has(target.position)) { continue }
    if detect(target, shot, edit rng) is some(spot) {
      sightings.push(Sighting { spot, source: :cell(id) })
    }
  }

  for _ in 0..most_debris {
    if debris(shot.area, edit rng) is some(spot) {
      sightings.push(Sighting { spot, source: :debris })
    }
  }

  sightings
}

// Returns none if the cell is too faint to see this time.
fn detect(target: Cell, shot: Shot, edit rng: random.Rng) -> Spot? {
  require shot.area.has(target.position)
  claim match result {
    some(spot) => spot.is_visible_in(shot.area) and spot.resembles(target, shot)
    none => true_intensity(target, shot) < 80
  }

  intensity = target.dye * shot.brightness / dye_per_intensity + noise(edit rng, intensity_noise)
  if intensity < faintest_spot { return none }

  // Noise can't put a spot outside the picture.
  Area { x, y, width, height } = shot.area
  reach = blur(shot.area, intensity)
  Spot {
    x: (target.position.x + noise(edit rng, reach)).clamp(x, x + width - 1),
    y: (target.position.y + noise(edit rng, reach)).clamp(y, y + height - 1),
    intensity,
    size: newborn_size
      + (dividing_size - newborn_size) * target.growth / target.cycle
      + noise(edit rng, size_noise),
  }
}

// How many micrometers a spot may be from its cell. Wide pictures and faint spots are less sharp.
fn blur(area: Area, intensity: Int) -> Int {
  require intensity >= faintest_spot
  claim result == greatest_blur(area, intensity)

  1 + max(area.width, area.height) / 125 + 6 * faintest_spot / intensity
}

// A speck that drifts by and is never seen again. Half of the time there's one somewhere in the
// dish, and then it may be in this area.
fn debris(area: Area, edit rng: random.Rng) -> Spot? {
  if rng.below(2 * dish_side * dish_side) >= area.width * area.height { return none }
  Spot {
    x: area.x + rng.below(area.width),
    y: area.y + rng.below(area.height),
    intensity: rng.between(faintest_spot, faintest_spot + intensity_noise),
    size: rng.between(newborn_size / 2, dividing_size),
  }
}

// An error of at most `reach` either way. Small ones are likelier.
fn noise(edit rng: random.Rng, reach: Int) -> Int { rng.between(0, reach) - rng.between(0, reach) }

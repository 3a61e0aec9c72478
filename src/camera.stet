// What the microscope sees: a noisy spot for each cell that glows enough, and some debris.
import random
import server/store
import ./cell { Brightness, Cell, CellId }
import ./stage { Area, dish_side, Minute }

// When, where and how brightly to take a picture.
pub data Shot { minute: Minute, area: Area, brightness: Brightness }

// All that a student learns about one thing in a picture. `size` is its width in micrometers.
pub data Spot { x: Int, y: Int, intensity: Int, size: Int }

// What a spot really was.
pub type Source = cell(CellId) | debris

data Sighting { spot: Spot, source: Source }

pub type Picture { pub readonly shot: Shot, pub readonly spots: List<Spot>, sources: List<Source> }
  claim @sources.size == @spots.size

  // A spot's place in the list, which is its label, follows from what the student can already see.
  claim every i in 1..@spots.size { @spots[i - 1].reading_order() <= @spots[i].reading_order() }

pub Picture is store.Row

fn Spot.reading_order(self) -> (Int, Int, Int, Int) { (@y, @x, @intensity, @size) }

// This gives identity away, so package.stet limits who may call it.
pub fn Picture.source(self, at: Int) -> Source? { @sources.get(at) }

// A cell with fresh dye has an intensity of 5 for each percent of brightness.
const dye_per_intensity = 200_000
const faintest_spot = 50
const intensity_noise = 30

// A cell swells from the first size to the second, and then divides.
const newborn_size = 12
const dividing_size = 24
const size_noise = 2

const most_debris = 4

spec fn is_in_view(source: Source, cells: [Cell], area: Area) -> Bool {
  :cell(id) = source else return true
  id < cells.size and cells[id].divided_at is none and area.has(cells[id].position)
}

pub fn photograph(cells: [Cell], shot: Shot, edit rng: random.Rng) -> Picture {
  claim result.shot == shot

  // No cell is seen without being in the light.
  claim every source in result.sources { is_in_view(source, cells, shot.area) }

  var sightings = List<Sighting>()
  for id, target in cells {
    if not (target.is_present() and shot.area.has(target.position)) { continue }
    if detect(target, shot, edit rng) is some(spot) {
      sightings.push(Sighting { spot, source: :cell(id) })
    }
  }

  for _ in 0..most_debris {
    if debris(shot.area, edit rng) is some(spot) {
      sightings.push(Sighting { spot, source: :debris })
    }
  }

  // Without the shuffle, the older of two cells that look the same would always come first.
  rng.shuffle(edit sightings)
  sightings.sort_by(sighting => sighting.spot.reading_order())
  Picture {
    shot,
    spots: sightings.map(sighting => sighting.spot),
    sources: sightings.map(sighting => sighting.source),
  }
}

// Returns none if the cell is too faint to see this time.
fn detect(target: Cell, shot: Shot, edit rng: random.Rng) -> Spot? {
  intensity = target.dye * shot.brightness / dye_per_intensity + noise(edit rng, intensity_noise)
  if intensity < faintest_spot { return none }

  // Noise can't put a spot outside the picture.
  Area { x, y, width, height } = shot.area
  reach = blur(shot.area, intensity)
  Spot {
    x: (target.position.x + noise(edit rng, reach)).clamp(x, x + width - 1),
    y: (target.position.y + noise(edit rng, reach)).clamp(y, y + height - 1),
    intensity,
    size: newborn_size
      + (dividing_size - newborn_size) * target.growth / target.cycle
      + noise(edit rng, size_noise),
  }
}

// How many micrometers a spot may be from its cell. Wide pictures and faint spots are less sharp.
fn blur(area: Area, intensity: Int) -> Int {
  require intensity >= faintest_spot

  1 + max(area.width, area.height) / 125 + 6 * faintest_spot / intensity
}

// A speck that drifts by and is never seen again. Half of the time there's one somewhere in the
// dish, and then it may be in this area.
fn debris(area: Area, edit rng: random.Rng) -> Spot? {
  if rng.below(2 * dish_side * dish_side) >= area.width * area.height { return none }
  Spot {
    x: area.x + rng.below(area.width),
    y: area.y + rng.below(area.height),
    intensity: rng.between(faintest_spot, faintest_spot + intensity_noise),
    size: rng.between(newborn_size / 2, dividing_size),
  }
}

// An error of at most `reach` either way. Small ones are likelier.
fn noise(edit rng: random.Rng, reach: Int) -> Int { rng.between(0, reach) - rng.between(0, reach) }

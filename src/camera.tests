import ./colony { Colony }
import ../share/stage { last_minute, Length, Point, whole_dish }
import ../share/wire { Brightness, Shot }

fn shot_of(area: Area, brightness: Brightness) -> Shot { Shot { minute: 0, area, brightness } }

test "a bright picture shows each cell in its area once, near where it is, and no other cell" (
  seed: u64,
  minute: Minute,
) {
  var colony = Colony(seed), rng = random.new(seed)
  colony.grow_until(minute)
  area = Area { x: 300, y: 100, width: 250, height: 600 }
  picture = photograph(colony.cells, shot_of(area, 100), edit rng)

  expect picture.spots.all(spot => 300 <= spot.x < 550 and 100 <= spot.y < 700)
  for id, target in colony.cells {
    Point { x, y } = target.position
    is_inside = target.divided_at is none and 300 <= x < 550 and 100 <= y < 700
    expect picture.sources.count(source => source == :cell(id)) == Int(is_inside)
    if picture.sources.find(:cell(id)) is some(at) {
      expect (picture.spots[at].x - x).abs() <= 5 and (picture.spots[at].y - y).abs() <= 5
    }
  }
}

// How many of 1,000 pictures of the whole dish pass a test.
fn count_pictures(cells: [Cell], brightness: Brightness, passes: fn(Picture) -> Bool) -> Int {
  var rng = random.new(7), count = 0
  for _ in 0..1_000 {
    if passes(photograph(cells, shot_of(whole_dish, brightness), edit rng)) { count += 1 }
  }

  count
}

fn times_seen(target: Cell, brightness: Brightness) -> Int {
  count_pictures([target], brightness, picture => picture.sources.has(:cell(0)))
}

test "dim light misses cells, and faded cells need more" {
  fresh = Colony(1).cells[0]
  expect times_seen(fresh, 3) == 0
  expect 450 <= times_seen(fresh, 10) <= 580
  expect times_seen(fresh, 16) == 1_000

  faded = Cell { ..fresh, dye: fresh.dye / 5 }
  expect times_seen(faded, 16) == 0
  expect times_seen(faded, 80) == 1_000
}

test "most pictures of the whole dish have some debris" {
  expect 900 <= count_pictures([], 20, picture => picture.sources.has(:debris)) <= 970
}

test "a cell looks small when it's born, and large before it divides" (seed: u64) {
  var rng = random.new(seed)
  founder = Colony(seed).cells[0]
  (growth, size) = each((0, 12), (founder.cycle, 24))
  spot = detect(Cell { ..founder, growth }, shot_of(whole_dish, 100), edit rng)
  expect spot is some(seen) and (seen.size - size).abs() <= 2
}

test "of two cells that are alike, either is as likely to be listed first" {
  twin = Colony(1).cells[0]
  older_first = count_pictures([twin, twin], 100, picture => {
    picture.sources.filter(source => source is :cell(_)) == [:cell(0), :cell(1)]
  })

  expect 450 <= older_first <= 550
}

// Nothing can blur two cells apart in a picture of just the point that they're at.
fn pinpoint(target: Cell) -> Shot {
  shot_of(Area { x: target.position.x, y: target.position.y, width: 1, height: 1 }, 100)
}

test "of two spots that tie in every measurement, either is as likely to be listed first" {
  twin = Colony(1).cells[0]
  var rng = random.new(7), ties = 0, older_first = 0
  while ties < 200 {
    picture = photograph([twin, twin], pinpoint(twin), edit rng)
    if picture.spots[0] != picture.spots[1] { continue }
    ties += 1
    if picture.sources[0] == :cell(0) { older_first += 1 }
  }

  expect 80 <= older_first <= 120
}

// The claims would let two cells swap spots that fit them both.
test "two cells that look nearly alike are each recorded behind their own spots" {
  bright = Colony(1).cells[0]
  faded = Cell { ..bright, dye: bright.dye * 49 / 50 }  // Their intensities are 500 and 490.
  var rng = random.new(7), faded_is_dimmer = 0
  for _ in 0..5_000 {
    picture = photograph([bright, faded], pinpoint(bright), edit rng)
    if picture.sources[0] == :cell(1) { faded_is_dimmer += 1 }
  }

  expect 3_440 <= faded_is_dimmer <= 3_640  // Noise leaves them in order 71% of the time.
}

// The spots that a fresh cell at (500, 500) makes in 5,000 pictures of an area around it.
fn spots_of_one_cell(width: Length, height: Length, brightness: Brightness) -> List<Spot> {
  target = Cell { ..Colony(1).cells[0], position: Point { x: 500, y: 500 }, growth: 0 }
  area = Area { x: 500 - width / 2, y: 500 - height / 2, width, height }
  var rng = random.new(7), spots = List<Spot>()
  for _ in 0..5_000 {
    if detect(target, shot_of(area, brightness), edit rng) is some(spot) { spots.push(spot) }
  }

  spots
}

// The claims only limit the noise. These tests show that it's there.
test "positions are less exact in wide pictures and for faint spots" {
  (width, height, brightness, worst) = each(
    (100, 100, 100, 1),
    (500, 500, 100, 5),
    (1_000, 100, 100, 9),
    (100, 1_000, 100, 9),
    (100, 100, 25, 4),
    (100, 100, 11, 6),
    (1_000, 1_000, 11, 14),
  )

  spots = spots_of_one_cell(width, height, brightness).filter(spot => spot.intensity > 50)
  for errors in [spots.map(spot => spot.x - 500), spots.map(spot => spot.y - 500)] {
    expect errors.min() == -worst and errors.max() == worst
  }
}

test "intensities are off by up to 30 either way, and sizes by up to 2" {
  spots = spots_of_one_cell(100, 100, 100)
  (intensities, sizes) = (spots.map(spot => spot.intensity), spots.map(spot => spot.size))
  expect intensities.min() == 470 and intensities.max() == 530
  expect sizes.min() == 10 and sizes.max() == 14
}

test "a tenth of the dish has a tenth of the debris" {
  strip = shot_of(Area { x: 300, y: 0, width: 100, height: 1_000 }, 20)
  var rng = random.new(7), specks = 0
  for _ in 0..1_000 { specks += photograph([], strip, edit rng).spots.size }
  expect 160 <= specks <= 240  // The whole dish has two in a picture, on average.
}

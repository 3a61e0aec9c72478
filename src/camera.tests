import ./colony { Colony }
import ./stage { last_minute, Point, whole_dish }

fn shot_of(area: Area, brightness: Brightness) -> Shot { Shot { minute: 0, area, brightness } }

test "a bright picture shows each cell in its area once, near where it is, and no other cell" (
  seed: u64,
  minute: Minute,
) {
  var colony = Colony(seed), rng = random.new(seed)
  colony.grow_until(minute)
  area = Area { x: 300, y: 100, width: 250, height: 600 }
  picture = photograph(colony.cells, shot_of(area, 100), edit rng)

  expect picture.spots.all(spot => 300 <= spot.x < 550 and 100 <= spot.y < 700)
  for id, target in colony.cells {
    Point { x, y } = target.position
    is_inside = target.divided_at is none and 300 <= x < 550 and 100 <= y < 700
    expect picture.sources.count(source => source == :cell(id)) == Int(is_inside)
    if picture.sources.find(:cell(id)) is some(at) {
      expect (picture.spots[at].x - x).abs() <= 5 and (picture.spots[at].y - y).abs() <= 5
    }
  }
}

// How many of 1,000 pictures of the whole dish pass a test.
fn count_pictures(cells: [Cell], brightness: Brightness, passes: fn(Picture) -> Bool) -> Int {
  var rng = random.new(7), count = 0
  for _ in 0..1_000 {
    if passes(photograph(cells, shot_of(whole_dish, brightness), edit rng)) { count += 1 }
  }

  count
}

fn times_seen(target: Cell, brightness: Brightness) -> Int {
  count_pictures([target], brightness, picture => picture.sources.has(:cell(0)))
}

test "dim light misses cells, and faded cells need more" {
  fresh = Colony(1).cells[0]
  expect times_seen(fresh, 3) == 0
  expect 450 <= times_seen(fresh, 10) <= 580
  expect times_seen(fresh, 16) == 1_000

  faded = Cell { ..fresh, dye: fresh.dye / 5 }
  expect times_seen(faded, 16) == 0
  expect times_seen(faded, 80) == 1_000
}

test "most pictures of the whole dish have some debris" {
  expect 900 <= count_pictures([], 20, picture => picture.sources.has(:debris)) <= 970
}

test "a cell looks small when it's born, and large before it divides" (seed: u64) {
  var rng = random.new(seed)
  founder = Colony(seed).cells[0]
  (growth, size) = each((0, 12), (founder.cycle, 24))
  spot = detect(Cell { ..founder, growth }, shot_of(whole_dish, 100), edit rng)
  expect spot is some(seen) and (seen.size - size).abs() <= 2
}

test "of two cells that are alike, either is as likely to be listed first" {
  twin = Colony(1).cells[0]
  older_first = count_pictures([twin, twin], 100, picture => {
    picture.sources.filter(source => source is :cell(_)) == [:cell(0), :cell(1)]
  })

  expect 450 <= older_first <= 550
}

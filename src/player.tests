// A simple student, who sees only spots, for tests of whether the game rewards good imaging.
import ./camera { Picture, Spot }
import ./dish { Dish }
import ../share/label { Label }
import ../share/stage { Minute, whole_dish }
import ../share/wire { Link, Shot }

// Pictures of the whole dish, each just bright enough to give the fading cells this intensity.
pub fn schedule(gap: Minute, intensity: Int, until: Minute) -> List<Shot> {
  var shots = List<Shot>(), dye = 1_000_000
  for step in 0..=until / gap {
    brightness = min(100, (intensity * 200_000).ceil_div(dye))
    shots.push(Shot { minute: step * gap, area: whole_dish, brightness })
    dye -= dye * brightness / 500
  }

  shots
}

// Matches the spots of two pictures, nearest first. A spot that's much smaller than its match is
// taken for a daughter. Returns the places of each mother and daughter.
fn find_births(earlier: [Spot], later: [Spot]) -> List<(Int, Int)> {
  var candidates = List<(Int, Int, Int)>()
  for from, a in earlier {
    for to, b in later {
      distance = ((a.x - b.x).pow(2) + (a.y - b.y).pow(2)).isqrt()
      if distance <= 70 { candidates.push((distance, from, to)) }
    }
  }

  // A spot has room for two daughters, or for itself.
  var room = List.filled(earlier.size, 2), matched = Set<Int>(), births = List<(Int, Int)>()
  for (_, from, to) in candidates.sorted() {
    is_birth = later[to].size <= earlier[from].size - 5
    needed = if is_birth { 1 } else { 2 }
    if matched.has(to) or room[from] < needed { continue }
    room[from] -= needed
    matched.add(to)
    if is_birth { births.push((from, to)) }
  }

  births
}

// `pictures` has each picture's spots, in order.
pub fn track(pictures: [List<Spot>]) -> List<Link> {
  var links = List<Link>()
  for number in 1..pictures.size {
    for (from, to) in find_births(pictures[number - 1], pictures[number]) {
      parent = Label { picture: number, spot: from + 1 }
      links.push(Link { parent, child: Label { picture: number + 1, spot: to + 1 } })
    }
  }

  links
}

// The mean score of a schedule over ten dishes. The `unread` shots are taken last, only for
// their light.
pub fn mean_score(shots: [Shot], unread: [Shot] = []) -> Int {
  var total = 0
  for seed in 0..10 {
    var dish = Dish(u64(seed)), pictures = List<Picture>()
    for at, shot in shots + unread {
      pictures.push(dish.take_picture(shot, u64(1_000 * seed + at)))
    }

    dish.submit(pictures, track(pictures[..shots.size].map(picture => picture.spots)))
    total += (dish.submission?.marking.score.percent else panic("it's submitted"))
  }

  total / 10
}

import ./colony { Colony }
import ../share/stage { last_minute, Minute, whole_dish }
import ../share/wire { Link, Shot }

fn play(minutes: [Minute], links: [Link]) -> Comparison {
  var dish = Dish(1)
  pictures =
    minutes.map(minute => dish.take_picture(Shot { minute, area: whole_dish, brightness: 100 }, 1))
  expect compare(dish, pictures) is none
  dish.submit(pictures, links)
  compare(dish, pictures) else panic("it's submitted")
}

fn Comparison.named(self, name: Str) -> TrueCell {
  @cells.first_where(cell => cell.name == name) else panic("no such cell")
}

test "each true link is found, missed or unseen, and each claim says what its spots were" {
  // The same seeds give the same round, so a rehearsal shows which spots to name.
  rehearsal = play([0, 1_500], [])
  [a, a1, b, a2] =
    ["A", "A1", "B", "A2"].map(name => rehearsal.named(name).spots[0]) else panic("four names")

  compared = play([0, 1_500], [Link { parent: a, child: a1 }, Link { parent: b, child: a2 }])
  outcomes = ["A", "A1", "A2", "A21"].map(name => compared.named(name).outcome)
  expect outcomes == [:founder, :found, :missed, :unseen]
  expect compared.named("A21").mother == "A2"
  expect compared.links[1] == ClaimedLink {
    parent: NamedSpot { label: b, minute: 0, was: "B" },
    child: NamedSpot { label: a2, minute: 1_500, was: "A2" },
    verdict: :wrong,
  }

  expect compared.cells.count(cell => cell.outcome is :found) == compared.score.correct
  expect compared.cells.count(cell => cell.outcome is :missed | :unseen) == compared.score.missed
}

test "it shows how many divisions the light cost" {
  (unlit, scorched) = (play([], []), play([0; 20], []))
  expect unlit.divisions == unlit.divisions_in_the_dark
  expect scorched.divisions_in_the_dark == unlit.divisions and scorched.divisions < unlit.divisions
  expect scorched.named("A").dose == 2_000 and scorched.named("A").dye_percent == 1
}

test "a link is unseen if either the mother or the daughter is in no picture" {
  (minute, unseen) = each((0, "A1"), (1_500, "A"))
  compared = play([minute], [])
  seen = if unseen == "A" { "A1" } else { "A" }
  expect compared.named(unseen).spots.is_empty() and compared.named(seen).spots.size == 1
  expect compared.named("A1").outcome is :unseen
}

test "no two cells have the same name" (seed: u64) {
  names = name_cells(Colony(seed).grown_until(last_minute).cells)
  expect Set.of(names + [debris_name]).size == names.size + 1
}

test "a spot that no cell lists is named as debris" {
  rehearsal = play([0; 3], [])
  listed = rehearsal.cells.flat_map(cell => cell.spots)
  labels = List.filled_by(7, at => Label { picture: 2, spot: at + 1 })
  compared = play([0; 3], labels.map(label => Link { parent: label, child: label }))
  expect labels.any(label => not listed.has(label))
  for link in compared.links {
    expect link.child.was
      == (compared.cells.first_where(cell => cell.spots.has(link.child.label))?.name else "debris")
  }
}

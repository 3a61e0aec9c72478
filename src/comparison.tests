import ./camera { Shot }
import ./stage { Minute, whole_dish }
import ./submission { Link }

fn play(minutes: [Minute], links: [Link]) -> Comparison {
  var dish = Dish(1)
  pictures =
    minutes.map(minute => dish.take_picture(Shot { minute, area: whole_dish, brightness: 100 }, 1))
  expect compare(dish, pictures) is none
  dish.submit(pictures, links)
  compare(dish, pictures) else panic("it's submitted")
}

fn Comparison.named(self, name: Str) -> TrueCell {
  @cells.first_where(cell => cell.name == name) else panic("no such cell")
}

test "each true link is found, missed or unseen, and each claim says what its spots were" {
  // The same seeds give the same round, so a rehearsal shows which spots to name.
  rehearsal = play([0, 1_500], [])
  [a, a1, b, a2] =
    ["A", "A1", "B", "A2"].map(name => rehearsal.named(name).spots[0]) else panic("four names")

  compared = play([0, 1_500], [Link { parent: a, child: a1 }, Link { parent: b, child: a2 }])
  outcomes = ["A", "A1", "A2", "A21"].map(name => compared.named(name).outcome)
  expect outcomes == [:founder, :found, :missed, :unseen]
  expect compared.named("A21").mother == "A2"
  expect compared.links[1] == ClaimedLink {
    parent: NamedSpot { label: b, minute: 0, was: "B" },
    child: NamedSpot { label: a2, minute: 1_500, was: "A2" },
    verdict: :wrong,
  }

  expect compared.cells.count(cell => cell.outcome is :found) == compared.score.correct
  expect compared.cells.count(cell => cell.outcome is :missed | :unseen) == compared.score.missed
}

test "it shows how many divisions the light cost" {
  (unlit, scorched) = (play([], []), play([0; 20], []))
  expect unlit.divisions == unlit.divisions_in_the_dark
  expect scorched.divisions_in_the_dark == unlit.divisions and scorched.divisions < unlit.divisions
  expect scorched.named("A").dose == 2_000 and scorched.named("A").dye_percent == 1
}

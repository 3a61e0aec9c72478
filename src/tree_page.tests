import ../share/label { Label }
import ../share/stage { whole_dish }
import ../share/wire { ClaimedLink, NamedSpot, Score, Shot, TrueCell }

test "the page draws each life, sighting and wrong link where it happened" {
  mother = TrueCell {
    name: "A",
    mother: none,
    born_at: 0,
    divided_at: 1_000,
    dye_percent: 100,
    dose: 0,
    spots: [Label { picture: 1, spot: 1 }],
    outcome: :founder,
  }

  daughter = TrueCell { ..mother, mother: "A", born_at: 1_000, divided_at: none, spots: [] }
  (seen, speck) = (Label { picture: 2, spot: 1 }, Label { picture: 2, spot: 2 })
  parent = NamedSpot { label: mother.spots[0], minute: 500, was: "A" }
  page = render(Comparison {
    score: Score { correct: 1, wrong: 1, repeats: 0, missed: 1, percent: 50 },
    divisions: 1,
    divisions_in_the_dark: 3,
    shots: [500, 2_000].map(minute => Shot { minute, area: whole_dish, brightness: 20 }),
    cells: [
      mother,
      TrueCell { ..daughter, name: "A1", spots: [seen], outcome: :found },
      TrueCell { ..daughter, name: "A2", outcome: :unseen },
    ],
    links: [
      ClaimedLink {
        parent,
        child: NamedSpot { label: seen, minute: 2_000, was: "A1" },
        verdict: :correct,
      },
      ClaimedLink {
        parent,
        child: NamedSpot { label: speck, minute: 2_000, was: "debris" },
        verdict: :wrong,
      },
    ],
  }).text()

  // A1's row is at 40, A2's at 54, A's between them and the debris's at 68.
  for part in [
    "<g class='founder'><line x1='40' y1='47' x2='240' y2='47'/>",
    "<g class='found'><line x1='240' y1='40' x2='904' y2='40'/>",
    "<g class='unseen'><line x1='240' y1='54' x2='904' y2='54'/>",
    "<line x1='240' y1='47' x2='240' y2='40'/>",
    "<circle cx='140' cy='47'",
    "<circle cx='440' cy='40'",
    "<line class='wrong' x1='140' y1='47' x2='440' y2='68'/>",
    "Score: 50%",
    ">1 found<",
    ">0 seen but missed<",
    ">1 with mother or daughter never seen<",
    ">1 claimed wrongly<",
  ] {
    expect page.count(part) == 1
  }
}

const page_style: Str = embed "../site/style.css"

// Each has its own layout, since one is a whole document.
fn is_layout(rule: Str) -> Bool {
  ["body ", "h1 ", "ul ", "\{"].any(start => rule.starts_with(start))
}

test "the document and the page give the drawing and its legend the same colors and lines" {
  in_document =
    style.text().lines().filter(line => line.contains("\{")).map(line => "{line.trim()}")
  on_page = page_style.lines()
    .filter(line => line.starts_with(".tree "))
    .map(line => line.replace(".tree ", "").replace("; }", " }"))

  rules = in_document.filter(rule => not is_layout(rule))
  expect rules.has(".found \{ color: #0072b2 }")
  expect on_page.filter(rule => not is_layout(rule)) == rules
}

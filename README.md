# Cells Under Scarce Light

An HTTP service on which students practice before booking a real microscope. They schedule pictures
of an invented dish of wandering, dividing cells, and then say which cells came from which. Every
picture fades the dye that they need. An instructor sees each answer beside the true family tree.

## Running it

    stet build
    INSTRUCTOR_NAME=ida INSTRUCTOR_PASSWORD='choose a long one' tmp/main

It listens on `HOST` and `PORT` (127.0.0.1:8080), and keeps its data in the folder `DATA` (data).
To add another instructor, start it again with a name that nobody has taken.

## A round

    api=127.0.0.1:8080
    field() { python3 -c "import json, sys; print(json.load(sys.stdin)['$1'])"; }

    ann=$(curl -s $api/join --json '{"name": "ann", "password": "a long password"}' | field token)
    dish=$(curl -s $api/dishes --oauth2-bearer "$ann" -X POST | field id)
    curl -s $api/dishes/$dish/pictures --oauth2-bearer "$ann" --json '{"shots": [
      {"minute": 0, "brightness": 16, "area": {"x": 0, "y": 0, "width": 1000, "height": 1000}},
      {"minute": 900, "brightness": 17, "area": {"x": 0, "y": 0, "width": 1000, "height": 1000}}]}'
    curl -s $api/dishes/$dish/submission --oauth2-bearer "$ann" \
      --json '{"links": [{"parent": "p1s1", "child": "p2s1"}]}'

    ida=$(curl -s $api/login --json '{"name": "ida", "password": "choose a long one"}' | field token)
    curl -s $api/results/$dish/tree --oauth2-bearer "$ida" > tmp/tree.html

**The dish** is 1,000 µm square, starts with six cells, and runs from minute 0 to 4,320 (three days)
on its own clock. In the dark a cell wanders about 15 µm in an hour, swells from 12 to 24 µm, and
divides after 16 to 24 hours.

**A shot** has a minute, an area and a brightness from 1 to 100. Send one at a time or many at once,
in order of time. Several may share a minute. Each returns spots such as
`{"label": "p2s5", "x": 412, "y": 630, "intensity": 84, "size": 13}`, which is picture 2's fifth spot
from the top.
- A fresh cell's intensity is 5 times the brightness, give or take 30. Under 50, it's missed.
- Positions are less exact in wide pictures and for faint spots. A few faint spots are just debris.
- Each cell in the area, seen or not, loses 0.2% of its dye for each unit of brightness. It also
  grows and wanders more slowly: by 20% once its pictures' brightness adds up to 500, and 40% at most.

**A link** says that one spot's cell is the mother of another's. Its verdict is `correct`, `wrong`,
or `repeat` if an earlier link named the same two cells. Submitting ends the round and runs the dish
to its last minute, and each true link that's left unclaimed is `missed`. The score is
2 × correct / (2 × correct + wrong + missed). A dim picture every three hours is a good start.

## Routes

| Route | For | What it does |
|-|-|-|
| `POST /join`, `POST /login` | anyone | Takes `name` and `password`, and returns a bearer `token` |
| `GET /healthz` | anyone | Says whether the server is up |
| `POST /logout` | anyone signed in | Ends the session |
| `POST /dishes` | a student | Starts a new dish |
| `GET /dishes`, `GET /dishes/:id` | its student | The dish's minute, its count of pictures, and any score |
| `POST /dishes/:id/pictures` | its student | Takes all of the `shots`, or none if one is refused |
| `GET /dishes/:id/pictures` | its student | The pictures so far |
| `POST /dishes/:id/submission` | its student | Scores the `links`, once |
| `GET /dishes/:id/submission` | its student | The score, and each link's verdict |
| `GET /results` | an instructor | Every student's dishes and scores |
| `GET /results/:id` | an instructor | A submitted dish's shots, its true cells, and what each claimed spot was |
| `GET /results/:id/tree` | an instructor | A page that draws the true tree with the claims on it |

Lists take `limit`, and `from`, which is the `next` of the page before. Send an `Idempotency-Key`
header with a schedule, so that a retry spends no more light. An error is `{"error", "message"}`, and
the game's own are `in_the_past`, `too_many_pictures`, `unknown_spot`, `already_submitted` and
`not_submitted`. A student may have 200 dishes, each with 1,000 pictures and 2,000 links.

## How sure it is

**Proved**
- Taking a picture fades each cell that's inside its area at that minute, adds to the dose that slows
  it, and leaves every other cell exactly as it was. The camera records no cell outside the area
  that it's given. Passing time neither fades a cell nor adds to its dose.
- Spots are listed in order of their visible measurements, and a label is only the picture's number
  and the spot's place in that list.
- Each submitted link gets one verdict. A pair of cells is judged against the dish's true tree the
  first time that it's named, and is a repeat after that. Correct and missed links add up to the true
  ones, and 100% needs none wrong and none missed.
- A dish refuses a picture in its past, and any picture or submission once it's submitted. It gives
  out its true tree only then.

**Checked by the compiler:** only the code that scores and compares can look up what a spot was, and
stored rows are read only through src/access.stet.

**Checked at every save:** students change only their own dishes, pictures are never changed or
removed, and a dish is never rewound, removed, or changed once submitted.

**Only tested:** that each spot is recorded against the cell that made it, and traced back through
that dish's own pictures; the amounts of fading, slowing and noise; wandering and division; who may
use each route; the instructor's comparison and drawing; crashes, retries and simultaneous requests;
and that sparing schedules score best.

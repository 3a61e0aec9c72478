# Cells Under Scarce Light

This is a game on which students practice before they book a real microscope. They schedule pictures
of an invented dish of wandering, dividing cells, and then say which cells came from which. Every
picture fades the dye that they need, so they have to spend light sparingly. An instructor sees each
answer beside the true family tree. It's one program, which serves a web page and HTTP routes.

## From the build to a score

You need `stet`, `curl` and `python3`. Run this from the project's folder. It builds and starts the
server, with an instructor named ida and a temporary folder for its data. Then a student named ann
joins, takes two pictures and claims one link.

    stet build
    INSTRUCTOR_NAME=ida INSTRUCTOR_PASSWORD='choose a long one' DATA=$(mktemp -d) \
      tmp/main > tmp/server.log 2>&1 &
    server=$!
    api=127.0.0.1:8080
    curl -s --retry 10 --retry-connrefused -o /dev/null $api/healthz
    field() { python3 -c "import json, sys; print(json.load(sys.stdin)['$1'])"; }

    ann=$(curl -s $api/join --json '{"name": "ann", "password": "a long password"}' | field token)
    dish=$(curl -s $api/dishes --oauth2-bearer "$ann" -X POST | field id)
    curl -s $api/dishes/$dish/pictures --oauth2-bearer "$ann" -o tmp/pictures.json --json '{"shots": [
      {"minute": 0, "intensity": 80, "area": {"x": 0, "y": 0, "width": 1000, "height": 1000}},
      {"minute": 180, "intensity": 80, "area": {"x": 0, "y": 0, "width": 1000, "height": 1000}}]}'
    curl -s $api/dishes/$dish/submission --oauth2-bearer "$ann" \
      --json '{"links": [{"parent": "p1s1", "child": "p2s1"}]}' | field score

    ida=$(curl -s $api/login --json '{"name": "ida", "password": "choose a long one"}' | field token)
    curl -s $api/results/$dish/tree --oauth2-bearer "$ida" -o tmp/tree.html

It prints a score like this one, though the number that's missed differs from dish to dish. The score
is so low because the link was a guess, and two pictures miss nearly every division.

    {'correct': 0, 'wrong': 1, 'repeats': 0, 'missed': 114, 'percent': 0}

Ann's spots are in tmp/pictures.json, and the true tree is in tmp/tree.html. The server is still
running, so you can play a better round on its page. Stop it with `kill $server`.

## Playing a round

Open http://127.0.0.1:8080/ in a browser.

1. **Join,** or log in, and press "Start a new dish". Each dish has its own address.
2. **Take pictures.** Try 25 shots at intensity 80, 180 minutes apart, which get brighter as the dye
   fades. A series can be taken by a fixed brightness instead. For a smaller area, type it or drag
   across a picture. The page first gives the last shot's minute and the dye that a cell would keep.
   For an intensity, it gives the first and last shots' brightness too, and says if any would need
   more than 100. If the dish gains pictures from elsewhere before your series arrives, none of it is
   taken. The page says so, and shows the new pictures and forecast for another press.
3. **Look.** Two pictures stand side by side, and the left and right arrow keys step both. Click a
   spot for its measurements, and click again for one that it overlaps, or pick it from the list
   below its picture. Zooming closes in on the chosen spot.
4. **Link.** Choose a mother's spot and press M, and then each daughter's and press D, or use the
   buttons. Until they're submitted, links are kept only in that browser, for that dish and account.
5. **Submit** your links, which is final. You get a score, and a verdict on each link. If other links
   got there first, the page says that the ones you confirmed weren't scored.

An instructor also has "Results", which lists every student's dishes and opens a submitted one's true
tree.

**If no reply comes to a series,** the page offers "Try again", which sends the same series, even
after a reload or a new login. It does that by itself once it sees that the dish has gained pictures.
Until it finds out whether the series was taken, that dish takes no other from that browser. The server
remembers a request for a day. So if the dish has gained pictures, and it's 23 hours or more since the
page read it for your forecast, it may be too late to find out. The page then says so, shows the dish
and lets you go on.

**The browser keeps some of your work unencrypted,** even after a logout. That's your unsubmitted
links, the list that you last confirmed and any series that got no reply. The page shows them to nobody
else, but someone with that browser's developer tools could read them.

## How the game works

**The dish** is 1,000 µm square, starts with six cells, and runs from minute 0 to 4,320 (three days)
on its own clock, which jumps forward to each picture. In the dark a cell wanders about 15 µm in an
hour, swells from 12 to 24 µm, and divides after 16 to 24 hours.

**A shot** has a minute, an area, and either a brightness from 1 to 100 or an intensity (below).
Send one at a time or many at once, in order of time. Several may share a minute. Each returns spots
such as `{"label": "p2s5", "x": 412, "y": 630, "intensity": 84, "size": 13}`, which is picture 2's
fifth spot from the top.
- A fresh cell's intensity is 5 times the brightness, give or take 30. Under 50, it's missed.
- Positions are less exact in wide pictures and for faint spots. Each way, they're off by up to
  1 + the area's longer side / 125 + 300 / intensity µm. Sizes are off by up to 2 µm.
- A few spots are just debris, with an intensity of 80 at most.
- Each cell in the area, seen or not, loses 0.2% of its dye for each unit of brightness. It also
  grows and wanders more slowly: by 20% once its pictures' brightness adds up to 500, and 40% at most.

**A shot by intensity** gives `intensity`, a whole number from 50 to 500, in place of `brightness`.
The microscope uses the lowest whole brightness that gives the area's cells at least that intensity
before noise, or 100 if none does. Its picture shows the `brightness` that was used. A shot with both,
or neither, gets 400 `bad_request`.
- The microscope works out the dye that's left from the dish's earlier shots, including those in the
  same schedule. It never looks at the cells, so its choice tells you nothing about them.
- While every earlier shot was of the whole dish, that's exact.
- Otherwise it's an estimate. The shot's area is cut into 4 × 4 equal parts, a cell is imagined to
  have sat at the center of each since the start, and the brightness is chosen for the mean of their
  dye. Real cells wander, so each may come out fainter or brighter than you asked, or be too faint
  to see, and the page's forecast says so. After 24 shots at intensity 80 of the middle 740 µm, one of
  the whole dish at intensity 80 uses brightness 20, and may show under 5% of the cells.

**A link** says that one spot's cell is the mother of another's. Its verdict is `correct`, `wrong`,
or `repeat` if an earlier link named the same two cells. Submitting ends the round and runs the dish
to its last minute, and each true link that's left unclaimed is `missed`. The score is
2 × correct / (2 × correct + wrong + missed). Intensity 80 every 180 minutes is a good start.

## Running it for a class

One server serves one facility. It reads these settings from its environment as it starts.

| Setting | What it does |
|-|-|
| `HOST`, `PORT` | The server listens there, or else on 127.0.0.1:8080. |
| `DATA` | It keeps its data in that folder, or else in `data`. |
| `INSTRUCTOR_NAME`, `INSTRUCTOR_PASSWORD` | It adds an instructor, if nobody has that name. Earlier ones keep their passwords and their access. |
| `JOIN_CODE` | Joining needs this code. Without it, anyone who can reach the server may join. |
| `SHUT_OUT`, `LET_IN` | It shuts out the account of that name, or lets it back in. |

**A code for joining** has to have 8 characters or more, and a shorter or empty one stops the start.
A missing or wrong code gets 403 `bad_code`. Guesses aren't slowed down, so that a stranger can't hold
up a class that shares their address. So choose a long, random code. It isn't saved, so give it at
every start. Changing it affects only those who haven't joined yet.

**Changing a password** by `POST /password` ends the old one and all of the account's tokens. A wrong
old password gets 403 `bad_password`, and a new one that joining would refuse gets 400 `bad_password`.
Starting again with `INSTRUCTOR_PASSWORD` doesn't undo a change.

**Shutting an account out** takes a restart, as in `SHUT_OUT=bo tmp/main`, for a student or an
instructor. Its tokens stop working for good, and its login gets 403 `shut_out` until a start lets it
in. Its name stays taken, its dishes stay as they were, and instructors still see its results. Names
match as they do at login. A name that no account has, or one account in both settings, stops the
start, with nobody shut out or let in.

**Give the server 256 MB of memory at least,** since a full 64 MB one lets nobody log in. One account
can take about 60 MB, if it fills its 200 dishes with pictures and links. If it also sends an
`Idempotency-Key` with each request, the replies that are kept for a day bring that to about 190 MB.
Those are measurements, and not limits. Saving stops for everyone when three quarters of the memory is
in use, so one such account can fill a 256 MB server. Anyone who has the code can make several, and
shutting them out frees nothing.

## Routes

| Route | For | What it does |
|-|-|-|
| `GET /`, `/dish/*`, `/class/*`, `/assets/*` | anyone | The page, which holds no data and uses the routes below |
| `POST /join` | anyone | Takes `name`, `password` and any `code`, and returns a bearer `token` |
| `POST /login` | anyone | Takes `name` and `password`, and returns a bearer `token` |
| `GET /healthz` | anyone | Says whether the server is up |
| `POST /logout` | anyone signed in | Ends the session |
| `POST /password` | anyone signed in | Takes `old_password` and `new_password`, and returns a new `token` |
| `POST /dishes` | a student | Starts a new dish |
| `GET /dishes`, `GET /dishes/:id` | its student | The dish's minute, its count of pictures, and any score |
| `POST /dishes/:id/pictures` | its student | Takes all of the `shots`, or none if one is refused |
| `GET /dishes/:id/pictures` | its student | The pictures so far |
| `POST /dishes/:id/submission` | its student | Scores the `links`, once |
| `GET /dishes/:id/submission` | its student | The score, and each link's verdict |
| `GET /results` | an instructor | Every student's dishes and scores |
| `GET /results/:id` | an instructor | A submitted dish's shots, its true cells, and what each claimed spot was |
| `GET /results/:id/tree` | an instructor | A page that draws the true tree with the claims on it |

Lists take `limit`, and `from`, which is the `next` of the page before. Send an `Idempotency-Key`
header with a schedule, so that a retry within a day spends no more light. A schedule that gives
`pictures_before` beside its `shots` is taken only if the dish has just that many pictures, and
otherwise gets 409 `dish_changed`. An error is `{"error", "message"}`, and the game's others are
`in_the_past`, `too_many_pictures`, `unknown_spot`, `already_submitted` and `not_submitted`. A student
may have 200 dishes, each with 1,000 pictures and 2,000 links.

## How sure it is

### Proved for every input, by `stet prove`

- **Light.** One picture fades each cell in its area by the amount above, adds to its dose of light,
  and touches no other. A dose slows growth by 40% at most. Time alone neither fades a cell nor adds
  to its dose, and no daughter has more dye than her mother.
- **Brightness.** A shot lights cells at the brightness that its picture reports. For an intensity,
  that's the lowest that's enough for the estimated dye, or else 100.
- **Spots.** Each is faint debris, or fits a cell in the area, give or take the noise. No cell makes
  two, and none there is missed if its intensity before noise is 80 or more.
- **Identity.** Labels follow from the spots' measurements. Until a dish is submitted, no `/dishes`
  route says any more about which cell made a spot.
- **Refusals.** A dish in play accepts just the schedules that run forward, fit its limit and give no
  wrong `pictures_before`. It refuses a schedule or a submission before any work on its cells.
- **Scores.** A dish's links are accepted once, and traced through its own pictures to its own cells.
  Each pair of cells is judged once, and the score follows the formula. The instructor's comparison
  comes only after that, with the same verdicts and score, and each cell's real lifetime and mother.
- **Finality.** Students change only their own dishes. No route removes or rewinds a dish, swaps its
  cells, restores its dye, alters or miscounts its pictures, or changes it once it's submitted.
- **Chance.** A fresh random seed is drawn for each dish and each picture.
- **Getting in.** No route but `POST /join` makes an account, and it checks the code first. Nothing is
  served before `SHUT_OUT` and `LET_IN` are applied, and no route lets an account back in.
- **The page's arithmetic.** A series' shots have its area, spacing and light, and end at its last
  minute. A brightness counts as an estimate just if a shot by intensity follows a smaller area.
  Adding or removing a link keeps the others in order.

The compiler also limits which code may look behind a spot, read a stored row, photograph a dish or
submit one. It checks that no code changes a role, and that the page reaches no other host. Finality
and a student's quota of dishes are checked at every save.

### Only tested, by `stet test --scripts`

- **Light.** A whole schedule's effects stay in the saved dish, and an unlit family lives as it would
  in the dark. Cells wander, divide and slow as described, and sparing schedules score best.
- **Brightness.** The dye is estimated as described, and exactly after shots of the whole dish.
- **Spots.** Noise and debris are as described, and ties fall at random. Where two cells fit a spot,
  it's recorded against the right one.
- **Privacy.** Each route admits the right people. Students see neither each other's dishes nor their
  cells' true places.
- **Requests.** Signing in, reading requests, paging and writing replies lose nothing and add nothing.
  A valid schedule gets through, and a refused one saves nothing. The limits hold, and crashes, retries
  and simultaneous requests do no harm.
- **Results.** The right dish is found and drawn, no two cells share a name, and the rest of the
  comparison is right. So are the scores shown elsewhere, as in the lists.
- **Chance.** Each seed is used, so dishes and pictures differ.
- **Getting in.** The settings are read and applied rightly, and the code lets people in but is never
  shown. A new password or a shutting out ends every earlier token, and changes no dish.
- **The rest of the page.** What it reads, forecasts, keeps, sends and shows is tested against the real
  server, with double clicks, lost requests, two tabs, dead tokens and a shared browser.

### Neither proved nor tested

- **Nobody has tried the page in a real browser.** The simulated one has no layout, so the page's
  appearance is unchecked, and so is pressing or dragging on a picture of a dish in play.
- Nothing more is proved about timing. Timing many refusals may tell roughly how many cells a dish
  has, and a server with no room to save may refuse after doing the work.
- The proofs trust the server library to store rows, and say nothing of a request that panics.

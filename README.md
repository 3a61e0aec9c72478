# Cells Under Scarce Light

A page and an HTTP service on which students practice before booking a real microscope. They
schedule pictures of an invented dish of wandering, dividing cells, and then say which cells came
from which. Every picture fades the dye that they need. An instructor sees each answer beside the
true family tree.

## Running it

    stet build
    INSTRUCTOR_NAME=ida INSTRUCTOR_PASSWORD='choose a long one' tmp/main

It listens on `HOST` and `PORT` (127.0.0.1:8080), and keeps its data in the folder `DATA` (data).
To add another instructor, start it again with a name that nobody has taken. Earlier instructors keep
their passwords, and their access until they're shut out.

Give the server 256 MB of memory at least, since a full 64 MB one lets nobody log in.

## A round

Open http://127.0.0.1:8080/ in a browser. The page is inside the program, and needs no other host.
1. **Join,** or log in, and press "Start a new dish". Each dish has its own address.
2. **Take pictures.** Try 25 shots at intensity 80, 180 minutes apart, which get brighter as the dye
   fades. A series can be taken by a fixed brightness instead. For a smaller area, type it or drag
   across a picture. The page first gives the last shot's minute and the dye that a cell would keep.
   For an intensity, it gives the first and last shots' brightness too, and says if any would need
   more than 100. If the dish gains pictures from elsewhere before your series arrives, none of it is
   taken. The page says so, and shows the new pictures and forecast for another press.
3. **Look.** Two pictures stand side by side, and the left and right arrow keys step both. Click a
   spot for its measurements, and click again for one that it overlaps, or pick it from the list
   below its picture. Zooming closes in on the chosen spot.
4. **Link.** Choose a mother's spot and press M, and then each daughter's and press D, or use the
   buttons. Until they're submitted, links are kept only in that browser, for that dish and account.
   They stay there unencrypted, even after a logout. The page shows them to nobody else, but someone
   with that browser's developer tools could read them.
5. **Submit,** which is final, for the score and each link's verdict. If other links got there first,
   the page says that the ones you confirmed weren't scored.

An instructor also has "Results", which lists every student's dishes and opens a submitted one's true
tree. Any dish can be played through the routes too:

    api=127.0.0.1:8080
    field() { python3 -c "import json, sys; print(json.load(sys.stdin)['$1'])"; }

    ann=$(curl -s $api/join --json '{"name": "ann", "password": "a long password"}' | field token)
    dish=$(curl -s $api/dishes --oauth2-bearer "$ann" -X POST | field id)
    curl -s $api/dishes/$dish/pictures --oauth2-bearer "$ann" --json '{"shots": [
      {"minute": 0, "intensity": 80, "area": {"x": 0, "y": 0, "width": 1000, "height": 1000}},
      {"minute": 180, "intensity": 80, "area": {"x": 0, "y": 0, "width": 1000, "height": 1000}}]}'
    curl -s $api/dishes/$dish/submission --oauth2-bearer "$ann" \
      --json '{"links": [{"parent": "p1s1", "child": "p2s1"}]}'

    ida=$(curl -s $api/login --json '{"name": "ida", "password": "choose a long one"}' | field token)
    curl -s $api/results/$dish/tree --oauth2-bearer "$ida" > tmp/tree.html

**If no reply comes to a series,** the page offers "Try again", which can't spend the light twice. It
says that the series was taken only if the server says so of that very request, which the server
remembers for a day. So if the dish has gained pictures, and it's 23 hours or more since the page read
it for your forecast, the page may no longer find out whether they're that series. It then says so,
shows the dish and lets you go on.

**The dish** is 1,000 µm square, starts with six cells, and runs from minute 0 to 4,320 (three days)
on its own clock. In the dark a cell wanders about 15 µm in an hour, swells from 12 to 24 µm, and
divides after 16 to 24 hours.

**A shot** has a minute, an area, and either a brightness from 1 to 100 or an intensity (below).
Send one at a time or many at once, in order of time. Several may share a minute. Each returns spots
such as `{"label": "p2s5", "x": 412, "y": 630, "intensity": 84, "size": 13}`, which is picture 2's
fifth spot from the top.
- A fresh cell's intensity is 5 times the brightness, give or take 30. Under 50, it's missed.
- Positions are less exact in wide pictures and for faint spots. Each way, they're off by up to
  1 + the area's longer side / 125 + 300 / intensity µm. Sizes are off by up to 2 µm.
- A few spots are just debris, with an intensity of 80 at most.
- Each cell in the area, seen or not, loses 0.2% of its dye for each unit of brightness. It also
  grows and wanders more slowly: by 20% once its pictures' brightness adds up to 500, and 40% at most.

**A shot by intensity** gives `intensity`, a whole number from 50 to 500, in place of `brightness`.
The microscope uses the lowest whole brightness that gives the area's cells at least that intensity
before noise, or 100 if none does. Its picture shows the `brightness` that was used. A shot with both,
or neither, gets 400 `bad_request`.
- The microscope works out the dye that's left from the dish's earlier shots, including those in the
  same schedule. It never looks at the cells, so its choice tells you nothing about them.
- While every earlier shot was of the whole dish, that's exact.
- Otherwise it's an estimate. The shot's area is cut into 4 × 4 equal parts, a cell is imagined to
  have sat at the center of each since the start, and the brightness is chosen for the mean of their
  dye. Real cells wander, so each may come out fainter or brighter than you asked, or be too faint
  to see, and the page's forecast says so. After 24 shots at intensity 80 of the middle 740 µm, one of
  the whole dish at intensity 80 uses brightness 20, and may show under 5% of the cells.

**A link** says that one spot's cell is the mother of another's. Its verdict is `correct`, `wrong`,
or `repeat` if an earlier link named the same two cells. Submitting ends the round and runs the dish
to its last minute, and each true link that's left unclaimed is `missed`. The score is
2 × correct / (2 × correct + wrong + missed). Intensity 80 every 180 minutes is a good start.

## Who gets in

**A code for joining.** Anyone who can reach the server may join, unless you set a code:

    JOIN_CODE=spring-class tmp/main
    curl -s $api/join --json '{"name": "bo", "password": "a long password", "code": "spring-class"}'

A missing or wrong code gets 403 `bad_code`. One of under 8 characters, even an empty one, stops the
start. Guesses aren't slowed down, so choose a long, random one. It isn't saved, so give it at every
start. Changing it affects only those who haven't joined yet.

**Changing a password** ends the old one and all of the account's tokens, and returns a new `token`:

    curl -s $api/password --oauth2-bearer "$ida" \
      --json '{"old_password": "choose a long one", "new_password": "a still longer one"}'

A wrong old password gets 403 `bad_password`, and a new one that joining would refuse gets 400
`bad_password`. Starting again with `INSTRUCTOR_PASSWORD` doesn't undo a change.

**Shutting an account out** takes a restart, for a student or an instructor:

    SHUT_OUT=bo tmp/main
    LET_IN=bo tmp/main

Its tokens stop working for good, and its login gets 403 `shut_out` until a start lets it in. Its name
stays taken, its dishes stay as they were, and instructors still see its results. Names match as they
do at login. A name that no account has, or one account in both settings, stops the start, with
nobody shut out or let in.

**One account can take about 60 MB of memory,** if it fills its 200 dishes with pictures and links.
If it also sends an `Idempotency-Key` with each request, the replies that are kept for a day bring
that to about 190 MB. Those are measurements, and not limits. Saving stops for everyone when three
quarters of the memory is in use, so one such account can fill a 256 MB server. Anyone who has the
code can make several, and shutting them out frees nothing.

## Routes

| Route | For | What it does |
|-|-|-|
| `GET /`, `/dish/*`, `/class/*`, `/assets/*` | anyone | The page, which holds no data and uses the routes below |
| `POST /join` | anyone | Takes `name`, `password` and any `code`, and returns a bearer `token` |
| `POST /login` | anyone | Takes `name` and `password`, and returns a bearer `token` |
| `GET /healthz` | anyone | Says whether the server is up |
| `POST /logout` | anyone signed in | Ends the session |
| `POST /password` | anyone signed in | Takes `old_password` and `new_password`, and returns a new `token` |
| `POST /dishes` | a student | Starts a new dish |
| `GET /dishes`, `GET /dishes/:id` | its student | The dish's minute, its count of pictures, and any score |
| `POST /dishes/:id/pictures` | its student | Takes all of the `shots`, or none if one is refused |
| `GET /dishes/:id/pictures` | its student | The pictures so far |
| `POST /dishes/:id/submission` | its student | Scores the `links`, once |
| `GET /dishes/:id/submission` | its student | The score, and each link's verdict |
| `GET /results` | an instructor | Every student's dishes and scores |
| `GET /results/:id` | an instructor | A submitted dish's shots, its true cells, and what each claimed spot was |
| `GET /results/:id/tree` | an instructor | A page that draws the true tree with the claims on it |

Lists take `limit`, and `from`, which is the `next` of the page before. Send an `Idempotency-Key`
header with a schedule, so that a retry within a day spends no more light. A schedule that gives
`pictures_before` beside its `shots` is taken only if the dish has just that many pictures, and
otherwise gets 409 `dish_changed`. An error is `{"error", "message"}`, and the game's others are
`in_the_past`, `too_many_pictures`, `unknown_spot`, `already_submitted` and `not_submitted`. A student
may have 200 dishes, each with 1,000 pictures and 2,000 links.

## How sure it is

**Proved**
- **Light.** A picture fades each cell that's inside its area at that minute by the amount above,
  adds to its dose of light, and leaves every other cell exactly as it was. A dose slows growth, by
  40% at most. Passing time neither fades a cell nor adds to its dose, and no daughter has more dye
  than her mother. That an unlit family then lives just as it would have in the dark is only tested.
- **Shots by intensity.** Such a shot lights the cells as any shot does, at the brightness that its
  picture reports. That brightness is the lowest that's enough for the estimated dye, or else 100, and
  the estimate uses only the dish's earlier shots. A shot that gives a brightness keeps it. Working
  out the estimate is only tested, including that it's exact after shots of the whole dish.
- **Spots.** Each is either faint debris, or a cell that was in the area at that minute, with that
  cell's place, intensity and size, give or take the noise. No cell makes two spots, and none is missed
  if its intensity before noise is 80 or more. Where two cells both fit a spot, that it's recorded
  against the right one is only tested.
- **Labels.** Spots are listed in order of their visible measurements, and a label is only the
  picture's number and the spot's place in that list. That ties fall at random is only tested.
- **Identity stays hidden.** Until a dish is submitted, no reply or refusal from a `/dishes` route
  tells its student which cell made a spot, beyond the spot's own measurements. No reply gives the
  cells' true places either, but that isn't proved.
- **No light on a changed dish.** A schedule that gives `pictures_before` is taken only if its dish
  has just that many pictures. That the page gives the number that it showed is only tested.
- **No free looks.** Apart from that, a dish in play takes any schedule that runs forward in time and
  is within its limit of pictures. It refuses a schedule or a submission before doing any work on its
  cells, so timing a refusal can't reveal that work. Nothing else about timing is proved: timing many
  refusals may tell roughly how many cells a dish has, and a server with no room to save may refuse
  after doing the work.
- **Scores.** Each picture that a student is sent is saved under the number in its labels. Links
  between a dish's own spots are accepted once, and traced through its saved pictures to its own
  cells. Each gets one verdict: a pair of cells is judged against the true tree the first time that
  it's named, and is a repeat after that. Correct and missed links add up to the true ones, and the
  score follows the formula above. The student's submission and the instructor's comparison show
  those verdicts and that score. The comparison also shows each cell's real lifetime and its mother's
  name. That no two cells share a name is only tested, and so is the score wherever else it's shown,
  as in the instructor's list of results.
- **Nothing is taken back,** by any route. Students change only their own dishes. A dish is never
  removed, rewound, given other cells, given back its dye, or changed once submitted. A picture is
  never changed or removed, and a dish's count of pictures is right. These are also checked at every
  save. A dish refuses a picture in its past, and gives out its true tree only once it's submitted.
- **Chance.** A fresh seed is drawn from the system's random bytes for each new dish, and for each
  picture's noise. That each then uses its seed, so that dishes and pictures differ, is only tested.
- **Getting in.** No route but `POST /join` makes an account, and it checks the code first. Once the
  server has read `JOIN_CODE`, only that code passes, as judged by its SHA-256. Nothing is served
  until `SHUT_OUT` and `LET_IN` have been dealt with, and no route lets an account back in. Reading
  those three settings, and shutting out or letting in the right account, are only tested.
- **On the page,** a series' shots have its area, spacing and brightness or intensity, and the last
  is at the minute that the forecast works out. The forecast counts a brightness as an estimate just
  if a shot by intensity follows one of less than the whole dish. Adding a link puts it last, unless
  it's already listed or there are 2,000, and removing one keeps the others in order. Reading the
  fields, the rest of the forecast, and keeping, sending or drawing any of it are only tested.

**Where those proofs stop**
- The rules on light and spots, by brightness or by intensity, are proved for one picture at a time.
  That a schedule's fading and slowing then stay in the saved dish is only tested.
- Signing in, reading a request and writing its reply are only tested. That includes handing over all
  of a submission's links to be scored, and adding nothing to a reply.
- The proofs trust the server library to store rows, and say nothing of a request that panics.

**Checked by the compiler:** only the code that scores and compares can look up what a spot was,
only src/replies.stet can photograph or submit a dish, and stored rows are read only through
src/access.stet. No code changes an account's role. The page reaches no other host, and only the
file that stores its orders can ask for pictures, and only its confirmation's file can submit.

**Checked at every save:** a student's quota of dishes.

**Only tested,** besides those above: that there's as much noise and debris as described; how cells
wander and when they divide, and how much a given dose slows them; who may use each route, and that
students can't see each other's dishes; that the route accepts a valid schedule, and saves nothing
of a refused one; paging and the limits on pictures and links; finding the dish that an instructor
asks for, the rest of their comparison, and the drawing; crashes, retries and simultaneous requests;
that the right code gets in and is never shown; that a new password or a shutting out ends every
earlier token, and leaves dishes and scores as they were; that someone who's shut out can't log in;
and that sparing schedules score best.

**The page is only tested,** apart from the above, by scenes that run it against the real server
(src/page_*.tests). They cover double clicks, lost and late requests, what's submitted, what the
page says was taken, saved or scored, two tabs, dead tokens, the next student at the same browser, and
the limits. Their simulated browser has no layout, so **the page's appearance, and pressing or dragging
on a picture of a dish in play, haven't been tried.** A drag's arithmetic is tested, and so is clicking a spot in a submitted dish.

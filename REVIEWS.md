# Reviews

## 2027-01-08, of 34bf24e

One bug, on the page. None was found in the routes.

### Bug: the page takes an earlier shot for one that got no reply, and can then spend light twice
It happens when the dish already has a series that the tab hasn't shown yet, and the tab sends the
same series. The form's entries stay after a series is taken, so two alike are easy to send. All three
cases were seen in scenes with the real server, each in a new dish and with the form as it starts
(one shot, minute 0, intensity 80).

**a. Light is spent twice.**
1. Ann has the dish open in two windows of one browser, A and B, and neither is hidden or reloaded.
2. In B she presses "Take the shots". The dish has one picture, and A still shows none.
3. She wants a second, and presses it in A. That request is held for a minute
   (`set_network(:late_request(60s))`).
4. After 30 seconds A still shows only B's picture, so she presses again. Two minutes pass.

*Right:* in step 4, A says that no reply came, offers "Try again" and takes no other series, and the
dish ends with two pictures. NOTES.md's rule 12 says that trying again after a lost reply never spends
light twice, and its rules of the page say "While it isn't known whether a series was taken, that dish
takes no other from that browser". That's just what happens if A is reloaded before step 3.

*It did:* A showed no message and no "Try again", and its button was enabled. The dish ended with
three pictures, at brightnesses 16, 17 and 18. Light can't be taken back.

**b. "Took 1 picture." for a shot that never arrived, in a single tab.**
1. Ann's reads begin to fail (`:lost_request(1000), only: "GET /dishes"`). She takes a shot, and the
   page says that it took it, and that it couldn't be brought up to date.
2. Five seconds later her writes fail too (`only: "/dishes"`), and she presses for a second shot.
   The page rightly says that no reply came.
3. After 40 seconds the network comes back.

*Right:* the warning and "Try again" stay, since the second shot wasn't taken.

*It did:* the warning went, and it said "Took 1 picture." a second time. The dish has one picture.

**c. The same, with two devices.** She takes a shot in another browser, and then presses in a tab that
was already open, whose request is lost (`:lost_request(1)`). It should offer "Try again". It said
"Took 1 picture.", and the dish has only the other browser's.

### For the owner to decide
These aren't counted as bugs, but each could hurt a student.
1. **After smaller shots, an intensity can be too dim to show the cells, and the page doesn't warn of
   it.** README says that it's an estimate, and the ticket allows one. Is this close enough, and should
   the forecast say when it's only an estimate?
   - Take 20 shots at intensity 80, 180 minutes apart, of the 700 µm square from x 150, y 150, which
     holds nearly every cell. Then take the whole dish at intensity 80. The brightness falls from 42
     to 20, though most cells have 33% of their dye and need about 48. In 30 dishes that picture
     showed 228 of 1,172 cells, or 19%.
   - Follow one cell with a 100 or 200 µm square, moved to its spot for each of 24 shots at intensity
     80. At the last, the most faded cell's intensity before noise was about 48 (the median of 40
     dishes for each size), and as low as 34. Under 50 is missed. A square that stays put kept 80.
2. **The forecast goes by the pictures that its tab has shown.** Ten minutes after another window took
   24 shots, a tab forecast brightness 16 and 97% of the dye kept. The shot used 73, which keeps 85%.
   Should a series be stopped if the dish has changed since its forecast?
3. **A browser whose storage is full forgets a series that got no reply,** once it's reloaded. With
   the first request still on its way, pressing again took a second picture. New links are lost on
   leaving the dish too. The page does say "Your changes couldn't be saved on this device." Should it
   refuse to take shots then?
4. **Gaps that are already rules, and still there.** A start that forgets `JOIN_CODE` lets a stranger
   join. The name `ｉｄａ` can join beside the instructor `ida`. One account got a 64 MB server to
   refuse writes with its 180th full dish.

### What was tried
- **The built server.** 1,600 random shots of mixed areas, and 2,000 random links in each of their 40
  dishes, matched a separate model of README's brightnesses and verdicts. Also odd numbers, fields,
  labels, names and cursors; a stranger, another student and an instructor on a student's dish;
  repeated and reused keys, also across a kill; 25 shots at once; a kill while busy; a log cut short;
  a second server on the same data; codes, new passwords and shutting out. The largest round took
  well under a second. The recommended schedule scored 81, and scorching late never beat it.
- **The page, in scenes.** Odd entries and addresses, the dish's corner and last minute, the order of
  links, leaving while a series is sent, a token that expires meanwhile, and 1,000 pictures.
- **Not tried.** There was no real browser, so nothing that needs layout: dragging, or pressing a spot
  in a dish in play. Try a double click on a link's "Remove" there, since the next row moves under
  the pointer and might go too. Timing a full server's refusals, which README names as a gap, gave no
  answer, since the server kept finding room.

### What's called proved
These four slips were planted together in a copy, and `stet prove` passed. Each alone fails a test in
src/main.tests, so README now calls those parts only tested.
- A schedule puts the cells back as they were, after taking its pictures.
- Every picture's noise has the same seed.
- A dish's summary, and the lists of dishes and results, show every score as 100.
- The submission's route scores only the first half of the links that it's sent.

## 2027-01-08, a second review, of 5769f67

One more bug, on the page. None was found in the routes. The code hasn't changed since the first
review, so its bug and its questions are still open.

### Bug: the page says "That was saved" of shots and submissions that weren't
It takes only being offline, or a server that's down. Each case was seen in a scene with the real
server, in a dish that had two pictures and one unsubmitted link.
1. Ann's browser goes offline (`set_network(:offline)`).
2. She presses "Submit…" and "Submit for good", or else "Take the shots", and waits five seconds.

*Right:* the page says only that it failed, since nothing reached the server. "Start a new dish" does
that, and its notice is just "This page couldn't be brought up to date."

*It did:* it showed two alerts that contradict each other, and both were still there after ten minutes.
- "The server can't be reached. Please try again."
- "**That was saved,** but this page couldn't be brought up to date. It will keep trying."

Nothing was saved, then or once the network was back: the dish had two pictures and no score. A student
who believes the second alert leaves without having handed in her dish.

Both buttons show the same false notice in two other cases:
- With the server killed, it's beside "No reply came, so the dish may not be submitted", or the
  shots' own "No reply came".
- With the server's disk full and her reads failing, it's beside "The server is too full or busy".

### For the owner to decide
These aren't counted as bugs.
1. **She can confirm one list of links and be shown the score of another, with no warning.** Ann
   submits one link, and the request is held for a minute. Told that it's safe to submit again, she
   replaces that link with two others, and confirms "Submit 2 links?" after the first has arrived. If
   this request or its reply is lost, the page shows the first list's score, and no alert. The same
   happens after one lost reply if the dish was submitted from elsewhere. With a reply, she's told that
   it was already submitted. Should the page always say when the scored links aren't those she confirmed?
2. **A window can drop "No reply came" without showing the picture.** With a dish open in windows A and
   B, A's shot is held for a minute, and A offers "Try again". The shot arrives, and B is hidden and
   shown, and says "Took 1 picture." A's warning goes, but five minutes later A still showed the old
   pictures and no message, and pressing there took another. Is telling her in B enough?
3. **Leaving a dish while a request is on its way hides its failure.** She sends a shot that's in the
   past, and presses "My dishes" or Back before its slow refusal comes. Nothing says that it was
   refused, even when she returns. Nor is she told of a lost submission after Back. Should she be?
4. **Timing refusals tells roughly how many cells a dish has.** README leaves this unproved, but rule 8
   says "no look at my cells, even if I time it". Twenty dishes were run to minute 4,320 by a shot that
   lit no cell, and each was sent 30,000 to 45,000 `in_the_past` and as many `unknown_spot` requests, over
   loopback. Each living cell added about 10 ns. The correlation with the true counts, of 53 to 78, was
   0.8 in one run and 0.5 in another, and it was 0.4 at most at minute 2,000. That's no help with a
   link. Should rule 8 allow it?
5. **On a full 64 MB server nobody can log in,** not even an instructor, or after a restart. A login
   and a change of password get 503, while tokens, logging out and `SHUT_OUT` still work. A full 256 MB
   server did allow both. README says only that saving stops. Should it name a least amount of memory?

### What was tried
- **Older data.** Thirty dishes each were saved by the builds of fbbd43b and f2629cd. In this one they
  gave the same replies, kept their tokens and idempotency keys, took the right brightness for an
  intensity, and went on to live just as they did in the old build.
- **The instructor's view.** In 190 random rounds, each cell's dose, dye and outcome matched a separate
  model, each sighting was within its cell's life, and the drawing had the right counts and bounds.
- **A class at once.** 120 students joined and logged in from one address. Sixty sent 1,000-shot
  schedules through two kills and a SIGTERM, and all 1,231 that were answered were kept exactly. The
  slowest took 2.2 seconds. Also a 201st dish, odd new passwords, and taken or faulty instructor settings.
- **The page, in scenes.** A slow, full or failing disk; a restart between tries; logging out offline
  or late; a student after an instructor, with Back and a hidden tab; two accounts in two windows; and
  keys in a field, in the question about submitting, and held down on "Remove".
- **Not tried.** There's still no real browser, so no dragging or double click on "Remove". As its
  issue asked, this review didn't check what README calls proved.

# Notes

## Open questions
None.

## Rules that must always hold
1. My picture fades and slows the cells that were inside its area at that moment, and no others.
2. A spot's label never tells me which cell it is, and until I submit, nor does anything else that
   I'm sent beyond the spot's own measurements.
3. Each parent and child that I claim is scored exactly once, against what happened in my own dish.
4. I can't take anything back: my pictures stay, my dish keeps its cells and the light that they
   took, time runs forward, and my submission is final.
5. Only I can work on my dish, and no other student can see it.
6. Only an instructor sees a dish's true tree, and only once it's submitted.
7. Nobody can choose or predict my dish, or the noise in my pictures.
8. A request that my dish refuses gives me no look at my cells, even if I time it. Timing many may
   tell me roughly how many cells it has, and no more.
9. While a code is set, nobody joins without it.
10. Once my password is changed or my account is shut out, no earlier token of mine works again, and
    while I'm shut out I can't get a new one.
11. No code, change of password, shutting out or letting in changes anyone's dishes, pictures or
    scores, or makes anyone an instructor.
12. On the page, a double click, or trying again after a lost reply, never spends my light twice.
13. What's submitted is exactly the links that the page listed when I confirmed.
14. The page tells me nothing about my cells that the routes wouldn't, and shows my work to no other
    student, even one who uses the same browser after me.
15. A shot by intensity lights my cells exactly as a shot at the brightness that its picture reports
    would.
16. The page never spends my light on a dish that has gained pictures since the forecast that I
    pressed on.
17. The page says that my series was taken, or that anything was saved, only if it was.
18. If I confirm one list of links and am then shown another's score, the page tells me.

## Other rules
- A student names a cell by any spot that showed it. A link to a grandmother, or to the same cell, is
  wrong.
- A pair of cells is scored the first time that it's claimed. Claiming it again, by any spots, neither
  earns nor costs anything.
- Daughters get their mother's dye, faded as it is, but not her slowness.
- Each dish has its own clock, which jumps forward to each picture.
- Labels count from the top of the picture, since that tells nothing that the positions don't.
- A score counts only the divisions that happened, and not those that light prevented.
- An area includes its left and top edges, but not its right and bottom ones. It has to lie within
  the dish. A cell is inside it if its center is.
- A picture shows the dye as it was before that picture's own light.
- The brightness for an intensity follows from the dish's earlier shots alone, and never from its
  cells, or it would tell a student about them (rule 2). So it's an estimate after any shot of a
  smaller area, even one that happened to light every cell or none.
- A `brightness` or an `intensity` that's null counts as left out.
- A schedule with the wrong `pictures_before` gets `dish_changed`, even if it's also in the past or
  too long. A submitted dish still gets `already_submitted`.
- At the minute of a division, the daughters are there and the mother is gone.
- Cells never die, leave the dish or hide each other. Light can't stop them from dividing, so
  scorching a dish to leave less to find doesn't beat a sparing schedule.
- A link that names debris is wrong. One that names a label which the dish's pictures don't have
  refuses the whole submission, and the round goes on.
- An empty submission is allowed, and scores 0. Scores are rounded down.
- A student sees their verdicts and score, but never the true tree.
- An instructor can play dishes of their own, as any student does.
- A list's `from` that names no page gets the first one.
- Neither dishes nor accounts can be deleted.
- One server is one facility, and whoever runs it names the instructors.
- Names may be in any alphabet, even if two look alike.
- A joining code has to match exactly, spaces included. It's checked before the name and the password,
  and a `code` that isn't text is a wrong one.
- A new password follows the rules for joining, so it can't be short, common or the account's name.
  It may be the same as the old one, which still ends the earlier tokens.
- Someone who's shut out is told so only if they give their right password.
- `SHUT_OUT` and `LET_IN` name accounts that were there before the start, so not an instructor whom
  the same start adds. An empty one names no account. A start that they stop adds no instructor.
- One start can shut out one account and let in another. Even the last instructor can be shut out.
- Wrong joining codes aren't slowed down, so that a stranger can't hold up a class that shares their
  address.
- An account's limits stay as they are, although one account can fill a 256 MB server.

## Other rules of the page
- Choosing a spot only shows it. It becomes a mother or a daughter by a button or a key, so looking
  never adds a link. The mother stays chosen for her second daughter.
- A spot can't be linked to itself, and a 2,001st link is refused as it's added.
- Unsubmitted links may stay unencrypted in the browser, as may a series that got no reply. Rule 14 is
  about what the page shows, and not about the developer tools.
- Unsubmitted links are the same in each tab of a browser. If another tab changes them during the
  question about submitting, the question's number and the list change too.
- Until the page finds out whether a series was taken, or that it's too late to, that dish takes no
  other from that browser. Trying again sends the same series, even after a reload or a new login. The
  page does that by itself when it sees that the dish has gained pictures, since the series can't be
  taken any more.
- A second press with the same entries, within 0.8 seconds of the first, takes nothing.
- The shots' entries stay after they're taken or refused, and through a reload or a dead token, but
  not a logout.
- The form keeps both a brightness and an intensity, and reads only the one that's chosen. Entries
  that were kept before it had the choice are still by brightness.
- A series that would need a brightness of more than 100 can still be taken.
- A score is compared with the list that was last confirmed in that tab, or else in that browser, which
  may keep it unencrypted. The same links in another order count as the same list.
- A dish's unsubmitted links are dropped once the page sees that it's submitted, from anywhere.
- An instructor's list has 200 dishes to a page.
- Both pictures step only while both can, so they stay the same distance apart. New pictures bring
  back the latest two.
- Logging out logs out every tab of the browser, even if the server can't be reached. The page then
  says that the token may still work.
- A dish is named by the last six characters of its id.

# Notes

## Open questions
None.

## Rules that must always hold
1. My picture fades and slows the cells that were inside its area at that moment, and no others. It
   does so by the brightness that it reports, even if I asked for an intensity.
2. A spot's label never tells me which cell it is, and until I submit, nor does anything else that
   I'm sent or shown beyond the spot's own measurements. The page tells me no more than the routes.
3. Each parent and child that I claim is scored exactly once, against what happened in my own dish.
4. I can't take anything back: my pictures stay, my dish keeps its cells and the light that they
   took, time runs forward, and my submission is final.
5. Only I can work on my dish, and no other student can see it. The page shows my work to none of
   them, even one who uses the same browser after me.
6. Only an instructor sees a dish's true tree, and only once it's submitted.
7. Nobody can choose or predict my dish, or the noise in my pictures.
8. A request that my dish refuses gives me no look at my cells, even if I time it. Timing many may
   tell me roughly how many cells it has, and no more.
9. While a code is set, nobody joins without it.
10. Once my password is changed or my account is shut out, no earlier token of mine works again, and
    while I'm shut out I can't get a new one.
11. No code, change of password, shutting out or letting in changes anyone's dishes, pictures or
    scores, or makes anyone an instructor.
12. On the page, my series spends its light at most once, even if I double-click or try again after a
    lost reply. It spends none if the dish has gained pictures since the forecast that I pressed on.
13. The page says that my series was taken, or that anything was saved, only if it was.
14. What's submitted is exactly the links that the page listed when I confirmed. If I'm then shown
    another list's score, the page tells me.

## Other rules

### Cells and pictures
- Cells never die, leave the dish or hide each other. Light can't stop them from dividing, so
  scorching a dish to leave less to find doesn't beat a sparing schedule.
- At the minute of a division, the daughters are there and the mother is gone. They get her dye, faded
  as it is, but not her slowness.
- An area has to lie within the dish. It includes its left and top edges, but not its right and bottom
  ones, and a cell is inside it if its center is.
- A picture shows the dye as it was before that picture's own light.
- A `brightness`, an `intensity` or a `pictures_before` that's null counts as left out.
- A schedule with several faults gets `already_submitted` before `dish_changed`, and that before
  `in_the_past` or `too_many_pictures`.

### Scores
- A student names a cell by any spot that showed it. A link to a grandmother, to the same cell or to
  debris is wrong.
- A link that names a label which the dish's pictures don't have refuses the whole submission, and the
  round goes on.
- A score counts only the divisions that happened, and not those that light prevented. It's rounded
  down. An empty submission is allowed, and scores 0.

### Accounts and lists
- An instructor can play dishes of their own, as any student does.
- Accounts can't be deleted. Their names may be in any alphabet, even if two look alike.
- A joining code has to match exactly, spaces included. It's checked before the name and the password,
  and a `code` that isn't text is a wrong one.
- A password can't be short, common or the account's name. A new one may be the same as the old one,
  which still ends the earlier tokens.
- Someone who's shut out is told so only if they give their right password.
- One start can shut out one account, even the last instructor, and let in another. Each has to have
  been there before that start, and an empty setting names none. A start that those settings stop adds
  no instructor.
- A list's `from` that names no page gets the first one.

### The page
- A second press with the same entries, within 0.8 seconds of the first, takes nothing.
- The shots' entries stay after they're taken or refused, and through a reload or a dead token, but
  not a logout.
- The form keeps both a brightness and an intensity, and reads only the one that's chosen. Stored
  entries that don't say which are by brightness.
- A series that would need a brightness of more than 100 can still be taken.
- Both pictures step only while both can, so they stay the same distance apart. New pictures bring
  back the latest two.
- Choosing a spot never adds a link. The mother stays chosen for her second daughter.
- A spot can't be linked to itself, and a 2,001st link is refused as it's added.
- Unsubmitted links are the same in each tab of a browser. If another tab changes them during the
  question about submitting, the question's number and the list change too. They're dropped once the
  page sees that the dish is submitted, from anywhere.
- A score is compared with the list that was last confirmed in that tab, or else in that browser. The
  same links in another order count as the same list.
- Logging out logs out every tab of the browser, even if the server can't be reached. The page then
  says that the token may still work.
- A dish is named by the last six characters of its id. An instructor's list has 200 to a page.

# Notes

## Open questions
- **How does a student name a cell, when labels hide identity?** By any spot that showed it. A link
  says that one spot's cell is the mother of another's. A grandmother, or the same cell, is wrong.
- **What is "exactly once" when many spots show one cell?** A pair of cells is scored the first time
  that it's claimed. Claiming it again, by any spots, neither earns nor costs anything.
- **Does light reach a lit cell's daughters?** They get their mother's dye, faded as it is, since
  nothing makes more. They don't inherit her slowness.
- **Are the days real?** No. Each dish has its own clock, which jumps forward to each picture.
- **Who is the facility's instructor?** One server is one facility. Whoever runs it names the
  instructors, and anyone who can reach it may join as a student.
- **Should joining need a code from the instructor?** It doesn't. An account can store about 25 MB in
  4 seconds, and nothing can be deleted, so seven of them fill a 256 MB server, and other students'
  writes are then refused. A name can also imitate another with a letter from a different alphabet.
- **Should a password be changeable, or an instructor removable?** Neither is. An instructor who has
  left, or whoever learns their password, can go on reading every result.
- **Should labels be shuffled?** They count from the top of the picture, so they tell no more than
  the positions do. But cells move slowly, so over a dish's first three hours about a third of them
  keep their number, where an eighth would by chance.
- **Should a score count the divisions that light prevented?** It counts only those that happened. So
  a student who has used up their dye can gain about two points by scorching the dish.

## Rules that must always hold
1. My picture fades and slows the cells that were inside its area at that moment, and no others.
2. A spot's label never tells me which cell it is, and until I submit, nor does anything else that
   I'm sent beyond the spot's own measurements.
3. Each parent and child that I claim is scored exactly once, against what happened in my own dish.
4. I can't take anything back: my pictures stay, my dish keeps its cells and the light that they
   took, time runs forward, and my submission is final.
5. Only I can work on my dish, and no other student can see it.
6. Only an instructor sees a dish's true tree, and only once it's submitted.
7. Nobody can choose or predict my dish, or the noise in my pictures.
8. A request that my dish refuses gives me no look at my cells, even if I time it.

## Other rules
- An area includes its left and top edges, but not its right and bottom ones. It has to lie within
  the dish. A cell is inside it if its center is.
- A picture shows the dye as it was before that picture's own light.
- At the minute of a division, the daughters are there and the mother is gone.
- Cells never die, leave the dish or hide each other. Light can't stop them from dividing, so
  scorching a dish to leave less to find doesn't beat a sparing schedule.
- A link that names debris is wrong. One that names a label which the dish's pictures don't have
  refuses the whole submission, and the round goes on.
- An empty submission is allowed, and scores 0. Scores are rounded down.
- A student sees their verdicts and score, but never the true tree.
- An instructor can play dishes of their own, as any student does.
- A list's `from` that names no page gets the first one.
- Neither dishes nor accounts can be deleted.

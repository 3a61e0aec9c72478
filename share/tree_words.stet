// What's written above a comparison's drawing, by the tree's route and by the page.
import ./wire { Comparison }

// One paragraph, in three lines. `counted` words a number of things, since the page writes "no
// pictures" where the route writes "0 pictures".
pub fn summary(compared: Comparison, counted: fn(Int, Str) -> Text) -> List<Text> {
  [
    "With {counted(compared.shots.size, "picture")} taken, the dish had",
    "{counted(compared.divisions, "division")}. In the dark it would have had",
    "{compared.divisions_in_the_dark}. Each line is a true cell, and each dot is a sighting of it.",
  ]
}

// Its name is the class that gives those links their color.
pub type LinkKind = found | missed | unseen | wrong

pub data LegendEntry { key kind: LinkKind, words: Text }

// A score's `missed` includes the links that couldn't have been claimed, which are shown apart.
pub fn legend(compared: Comparison) -> List<LegendEntry> {
  score = compared.score
  unseen = compared.cells.count(cell => cell.outcome is :unseen)
  [
    LegendEntry { kind: :found, words: "{score.correct} found" },
    LegendEntry { kind: :missed, words: "{score.missed - unseen} seen but missed" },
    LegendEntry { kind: :unseen, words: "{unseen} with mother or daughter never seen" },
    LegendEntry { kind: :wrong, words: "{score.wrong} claimed wrongly" },
  ]
}

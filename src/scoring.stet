// Scores claimed parents and children against the cells that really lived.
import ./cell { Cell, CellId }
import ../share/label { Label }
import ../share/wire { Score, Verdict }

// What a student pointed at. Many spots may show one cell, but each speck is seen only once.
pub type Subject = cell(CellId) | debris(Label)

pub data Pair { parent: Subject, child: Subject }

spec fn happened(cells: [Cell], pair: Pair) -> Bool {
  pair.parent is :cell(parent)
    and pair.child is :cell(child)
    and child < cells.size
    and cells[child].mother == some(parent)
}

// Each pair has one verdict, and is judged against the truth only where it first appears.
pub spec fn is_judged_once(cells: [Cell], pairs: [Pair], verdicts: [Verdict]) -> Bool {
  verdicts.size == pairs.size and every at, pair in pairs {
    is_first = every earlier in 0..at { pairs[earlier] != pair }
    match verdicts[at] {
      :correct => is_first and happened(cells, pair)
      :wrong => is_first and not happened(cells, pair)
      :repeat => not is_first
    }
  }
}

// Every true mother and daughter.
pub fn true_pairs(cells: [Cell]) -> List<Pair> {
  claim every pair: Pair { result.has(pair) == happened(cells, pair) }
  claim result.size == cells.count(child => child.mother is not none)

  var pairs = List<Pair>()
  for id, child in cells {
    if child.mother is some(mother) { pairs.push(Pair { parent: :cell(mother), child: :cell(id) }) }
  }

  pairs
}

// The percent is 2 × correct / (2 × correct + wrong + missed), rounded down.
spec fn is_rounded_f1(score: Score) -> Bool {
  whole = 2 * score.correct + score.wrong + score.missed
  if whole == 0 { return score.percent == 0 }
  score.percent * whole <= 100 * 2 * score.correct < (score.percent + 1) * whole
}

pub data Marking { verdicts: List<Verdict>, score: Score }

pub fn mark(cells: [Cell], pairs: [Pair]) -> Marking {
  claim is_judged_once(cells, pairs, result.verdicts)
  claim result.score.correct == result.verdicts.count(verdict => verdict is :correct)
  claim result.score.wrong == result.verdicts.count(verdict => verdict is :wrong)
  claim result.score.correct + result.score.wrong + result.score.repeats == pairs.size

  // No list of claims earns more than the dish had to give.
  claim result.score.correct + result.score.missed == cells.count(child => child.mother is not none)
  claim 0 <= result.score.percent <= 100
  claim if result.score.percent == 100 { result.score.wrong == 0 and result.score.missed == 0 }
  claim is_rounded_f1(result.score)

  var unclaimed = true_pairs(cells), verdicts = List<Verdict>()
  for at, pair in pairs {
    invariant is_judged_once(cells, pairs[..at], verdicts)
    invariant every other in unclaimed { happened(cells, other) }
    invariant every other: Pair {
      if happened(cells, other) { unclaimed.has(other) or pairs[..at].has(other) }
    }

    invariant verdicts.count(verdict => verdict is :correct) + unclaimed.size
      == cells.count(child => child.mother is not none)

    if pairs[..at].has(pair) {
      verdicts.push(:repeat)
    } else if unclaimed.find(pair) is some(place) {
      _ = unclaimed.remove(place)
      verdicts.push(:correct)
    } else {
      verdicts.push(:wrong)
    }
  }

  correct = verdicts.count(verdict => verdict is :correct)
  wrong = verdicts.count(verdict => verdict is :wrong)
  repeats = verdicts.count(verdict => verdict is :repeat)
  missed = unclaimed.size
  Marking {
    verdicts,
    score: Score { correct, wrong, repeats, missed, percent: percent(correct, wrong, missed) },
  }
}

// The F1 score, rounded down, so that neither guessing widely nor claiming little does well.
fn percent(correct: Size, wrong: Size, missed: Size) -> Int {
  claim 0 <= result <= 100
  claim (result == 100) == (correct > 0 and wrong == 0 and missed == 0)

  if correct == 0 { 0 } else { 200 * correct / (2 * correct + wrong + missed) }
}

import ./colony { Colony }
import ../share/wire { Score }

// Cells 0 and 1 are founders, 2 and 3 are 0's daughters, and 4 and 5 are 2's.
fn family() -> List<Cell> {
  mothers: List<CellId?> = [none, none, 0, 0, 2, 2]
  founder = Colony(1).cells[0]
  mothers.map(mother => Cell { ..founder, mother })
}

fn pair_of(parent: CellId, child: CellId) -> Pair {
  Pair { parent: :cell(parent), child: :cell(child) }
}

test "the whole tree scores 100, and no claims score 0" {
  whole = [pair_of(2, 5), pair_of(0, 2), pair_of(2, 4), pair_of(0, 3)]
  expect mark(family(), whole).score
    == Score { correct: 4, wrong: 0, repeats: 0, missed: 0, percent: 100 }
  expect mark(family(), []).score
    == Score { correct: 0, wrong: 0, repeats: 0, missed: 4, percent: 0 }
  expect mark(family()[..2], []).score.percent == 0
}

test "a grandmother, a sister, a daughter, a stranger or the cell itself isn't its parent" {
  expect mark(family(), [pair_of(each(0, 5, 1, 4), 4)]).verdicts == [:wrong]
  expect mark(family(), [pair_of(4, 2)]).verdicts == [:wrong]
}

test "each speck of debris is a wrong answer of its own" {
  specks =
    [1, 2, 1].map(spot => Pair { parent: :cell(0), child: :debris(Label { picture: 1, spot }) })
  expect mark(family(), specks).verdicts == [:wrong, :wrong, :repeat]
}

test "a pair that's claimed again neither earns nor costs" {
  marking = mark(family(), [pair_of(0, 2), pair_of(1, 3), pair_of(0, 2), pair_of(1, 3)])
  expect marking.verdicts == [:correct, :wrong, :repeat, :repeat]
  expect marking.score == Score { correct: 1, wrong: 1, repeats: 2, missed: 3, percent: 33 }
}

test "claiming every possible pair scores badly" {
  everything = List.filled_by(36, i => pair_of(i / 6, i % 6))
  expect mark(family(), everything).score.percent == 20
}

type FamilyId = Int where 0 <= it < 6

test "neither the order of claims nor saying them twice changes the result" (
  ids: List<(FamilyId, FamilyId)>,
) {
  pairs = ids.map(((parent, child)) => pair_of(parent, child))
  once = mark(family(), pairs).score
  expect mark(family(), pairs.reversed()).score == once
  expect mark(family(), pairs + pairs).score == Score { ..once, repeats: once.repeats + pairs.size }
}

// A submitted tree beside the true one, for the instructor.
import ./camera { Picture }
import ./cell { Cell }
import ./dish { Dish }
import ./scoring { Pair, Subject }
import ./submission { Submission }
import ../share/dye { fresh_dye }
import ../share/label { Label }
import ../share/wire { ClaimedLink, Comparison, debris_name, NamedSpot, Outcome, TrueCell }

// The instructor sees the links, verdicts and score that the student did.
spec fn shows_answer(compared: Comparison, submitted: Submission) -> Bool {
  compared.score == submitted.marking.score
    and compared.links.size == submitted.links.size
    and every at, shown in compared.links {
      shown.parent.label == submitted.links[at].parent
        and shown.child.label == submitted.links[at].child
        and submitted.marking.verdicts.get(at) == shown.verdict
    }
}

// Every cell is listed, with its real lifetime and its real mother's name.
spec fn shows_tree(compared: Comparison, cells: [Cell]) -> Bool {
  compared.cells.size == cells.size and every id, shown in compared.cells {
    shown.born_at == cells[id].born_at
      and shown.divided_at == cells[id].divided_at
      and match cells[id].mother {
        some(mother) => mother < compared.cells.size and shown.mother == compared.cells[mother].name
        none => shown.mother is none
      }
  }
}

// Returns none until the dish is submitted. `pictures` is all of its pictures, in order.
pub fn compare(dish: Dish, pictures: [Picture]) -> Comparison? {
  claim (result is none) == (dish.submission is none)
  claim if result is some(compared) {
    dish.submission is some(submitted)
      and dish.truth() is some(happened)
      and shows_answer(compared, submitted)
      and shows_tree(compared, happened.cells)
      and compared.shots == pictures.map(picture => picture.shot)
  }

  (submission, truth) = (try dish.submission, try dish.truth())
  names = name_cells(truth.cells)
  spots = spots_by_cell(truth.cells.size, pictures)

  cells = List.filled_by(truth.cells.size, id => {
    cell = truth.cells[id]
    TrueCell {
      name: names[id],
      mother: cell.mother.map(mother => names[mother]),
      born_at: cell.born_at,
      divided_at: cell.divided_at,
      dye_percent: 100 * cell.dye / fresh_dye,
      dose: cell.dose,
      spots: spots[id],
      outcome: outcome(id, cell, submission.pairs, spots),
    }
  })

  links = List.filled_by(submission.links.size, at => {
    (link, pair) = (submission.links[at], submission.pairs[at])
    ClaimedLink {
      parent: name_spot(link.parent, pair.parent, pictures, names),
      child: name_spot(link.child, pair.child, pictures, names),
      verdict: submission.marking.verdicts[at],
    }
  })

  Comparison {
    score: submission.marking.score,
    divisions: count_divisions(truth.cells),
    divisions_in_the_dark: count_divisions(truth.cells_in_the_dark),
    shots: pictures.map(picture => picture.shot),
    cells,
    links,
  }
}

fn count_divisions(cells: [Cell]) -> Int { cells.count(cell => not cell.is_present()) }

// The founders are A, B and so on. A's daughters are A1 and A2, and A1's are A11 and A12.
fn name_cells(cells: [Cell]) -> List<Text> {
  var names = List<Text>()
  for id, cell in cells {
    names.push(match cell.mother {
      none => "{Char(u8('A') + u8(id))}"
      some(mother) => "{names[mother]}{1 + cells[..id].count(older => older.mother == mother)}"
    })
  }

  names
}

fn spots_by_cell(cell_count: Size, pictures: [Picture]) -> List<List<Label>> {
  var spots = List.filled(cell_count, List<Label>())
  for index, picture in pictures {
    for at in 0..picture.spots.size {
      if picture.source(at) is some(:cell(id)) {
        spots[id].push(Label { picture: index + 1, spot: at + 1 })
      }
    }
  }

  spots
}

fn outcome(id: Size, cell: Cell, claimed: [Pair], spots: [List<Label>]) -> Outcome {
  mother = cell.mother else return :founder
  if claimed.has(Pair { parent: :cell(mother), child: :cell(id) }) { return :found }
  if spots[mother].is_empty() or spots[id].is_empty() { :unseen } else { :missed }
}

fn name_spot(label: Label, subject: Subject, pictures: [Picture], names: [Text]) -> NamedSpot {
  was: Text = match subject {
    :cell(id) => names[id]
    :debris(_) => debris_name
  }

  NamedSpot { label, minute: pictures[label.picture - 1].shot.minute, was }
}

// A student's final answer. It names cells by their spots, and is scored by what those really were.
import ./camera { Picture }
import ./cell { Cell }
import ./label { Label }
import ./scoring { Marking, Pair, Subject }

// Says that the cell at one spot is the mother of the cell at another.
pub data Link { parent: Label, child: Label }

// `pairs` has what each link's spots really were.
pub data Submission { links: List<Link>, pairs: List<Pair>, marking: Marking }

spec fn is_known(pictures: [Picture], label: Label) -> Bool {
  label.picture <= pictures.size and label.spot <= pictures[label.picture - 1].spots.size
}

pub spec fn are_known(pictures: [Picture], links: [Link]) -> Bool {
  every link in links {
    is_known(pictures, link.parent) and is_known(pictures, link.child)
  }
}

// Whether this is what the camera recorded behind the spot that has this label.
spec fn is_behind(subject: Subject, label: Label, pictures: [Picture]) -> Bool {
  is_known(pictures, label) and match subject {
    :cell(id) => pictures[label.picture - 1].source(label.spot - 1) == some(:cell(id))
    :debris(speck) =>
      speck == label and pictures[label.picture - 1].source(label.spot - 1) == some(:debris)
  }
}

// `pictures` is all of a dish's pictures, in order.
fn identify(pictures: [Picture], label: Label) -> Subject? {
  // A student can try labels for free, so whether one is refused mustn't depend on what it shows.
  claim (result is not none) == is_known(pictures, label)
  claim if result is some(subject) { is_behind(subject, label, pictures) }

  picture = try pictures.get(label.picture - 1)
  match try picture.source(label.spot - 1) {
    :cell(id) => :cell(id)
    :debris => :debris(label)
  }
}

// Every link has been traced through these pictures, and judged against these cells.
pub spec fn Submission.is_scored_against(self, cells: [Cell], pictures: [Picture]) -> Bool {
  @pairs.size == @links.size
    and (every at, link in @links {
      is_behind(@pairs[at].parent, link.parent, pictures)
        and is_behind(@pairs[at].child, link.child, pictures)
    })
    and @marking == scoring.mark(cells, @pairs)
    and scoring.is_judged_once(cells, @pairs, @marking.verdicts)
}

// Returns none if a link names a spot that isn't in the pictures.
pub fn score(cells: [Cell], pictures: [Picture], links: [Link]) -> Submission? {
  claim (result is not none) == are_known(pictures, links)
  claim if result is some(scored) {
    scored.links == links and scored.is_scored_against(cells, pictures)
  }

  var pairs = List<Pair>()
  for link in links {
    pairs.push(Pair {
      parent: try identify(pictures, link.parent),
      child: try identify(pictures, link.child),
    })
  }

  marking = scoring.mark(cells, pairs)
  Submission { links, pairs, marking }
}

// A student's final answer. It names cells by their spots, and is scored by what those really were.
import ./camera { Picture }
import ./cell { Cell }
import ./scoring { Marking, Pair, Subject }
import ../share/label { Label }
import ../share/wire { Link }

// `pairs` has what each link's spots really were.
pub data Submission { links: List<Link>, pairs: List<Pair>, marking: Marking }

spec fn is_known(pictures: [Picture], label: Label) -> Bool {
  label.picture <= pictures.size and label.spot <= pictures[label.picture - 1].spots.size
}

pub spec fn are_known(pictures: [Picture], links: [Link]) -> Bool {
  every link in links {
    is_known(pictures, link.parent) and is_known(pictures, link.child)
  }
}

fn has_spot(pictures: [Picture], label: Label) -> Bool {
  pictures.get(label.picture - 1) is some(picture) and label.spot <= picture.spots.size
}

// A student can try labels for free, so this goes only by what they've been shown.
pub fn has_every_spot(pictures: [Picture], links: [Link]) -> Bool {
  claim result == are_known(pictures, links)

  links.all(link => has_spot(pictures, link.parent) and has_spot(pictures, link.child))
}

// Whether this is what the camera recorded behind the spot that has this label.
spec fn is_behind(subject: Subject, label: Label, pictures: [Picture]) -> Bool {
  is_known(pictures, label) and match subject {
    :cell(id) => pictures[label.picture - 1].source(label.spot - 1) == some(:cell(id))
    :debris(speck) =>
      speck == label and pictures[label.picture - 1].source(label.spot - 1) == some(:debris)
  }
}

// `pictures` is all of a dish's pictures, in order.
fn identify(pictures: [Picture], label: Label) -> Subject {
  proved require is_known(pictures, label)
  claim is_behind(result, label, pictures)

  source = pictures[label.picture - 1].source(label.spot - 1) else panic("each spot has a source")
  match source {
    :cell(id) => :cell(id)
    :debris => :debris(label)
  }
}

// Every link has been traced through these pictures, and judged against these cells.
pub spec fn Submission.is_scored_against(self, cells: [Cell], pictures: [Picture]) -> Bool {
  @pairs.size == @links.size
    and (every at, link in @links {
      is_behind(@pairs[at].parent, link.parent, pictures)
        and is_behind(@pairs[at].child, link.child, pictures)
    })
    and @marking == scoring.mark(cells, @pairs)
    and scoring.is_judged_once(cells, @pairs, @marking.verdicts)
}

pub fn score(cells: [Cell], pictures: [Picture], links: [Link]) -> Submission {
  proved require are_known(pictures, links)
  claim result.links == links and result.is_scored_against(cells, pictures)

  pairs = links.map(link => {
    Pair { parent: identify(pictures, link.parent), child: identify(pictures, link.child) }
  })

  marking = scoring.mark(cells, pairs)
  Submission { links, pairs, marking }
}

// What a student is shown. Replies have their own types, so that nothing stored is sent by
// accident.
import server/http
import ./camera { Picture, Spot }
import ./dish { Dish }
import ./submission { Submission }
import ../share/label { Label, Ordinal }
import ../share/wire { DishView, LinkView, PictureView, SpotView, SubmissionView }

pub type PageSize = Int where 1 <= it <= 200

// `from` is the `next` of the page before.
pub data WantedPage is http.Query { from: Text = "", limit: PageSize = 50 }

pub fn dish_view(id: Str, dish: Dish) -> DishView {
  DishView {
    id,
    minute: dish.minute(),
    pictures: dish.picture_count,
    score: dish.submission?.marking.score,
  }
}

pub fn picture_view(number: Ordinal, picture: Picture) -> PictureView {
  claim result.number == number and result.shot == picture.shot

  // A label is only the picture's number and the spot's place in its list.
  claim result.spots.size == picture.spots.size
  claim every at, shown in result.spots {
    shown.label.picture == number
      and shown.label.spot == at + 1
      and picture.spots[at]
        == Spot { x: shown.x, y: shown.y, intensity: shown.intensity, size: shown.size }
  }

  var spots = List<SpotView>()
  for at, spot in picture.spots {
    Spot { x, y, intensity, size } = spot
    spots.push(SpotView { label: Label { picture: number, spot: at + 1 }, x, y, intensity, size })
  }

  PictureView { number, shot: picture.shot, spots }
}

pub fn submission_view(submission: Submission) -> SubmissionView {
  claim result.score == submission.marking.score and result.links.size == submission.links.size
  claim every at, shown in result.links {
    shown.parent == submission.links[at].parent
      and shown.child == submission.links[at].child
      and shown.verdict == submission.marking.verdicts[at]
  }

  var links = List<LinkView>()
  for at, link in submission.links {
    verdict = submission.marking.verdicts[at]
    links.push(LinkView { parent: link.parent, child: link.child, verdict })
  }

  SubmissionView { score: submission.marking.score, links }
}

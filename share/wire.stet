// What the routes take and send, which the server and the page have to agree on.
import json { Json }
import ./label { Label }
import ./stage { Area, Minute }

// The `role` in the reply to an instructor's login.
pub const instructor_role = 1

pub const max_pictures = 1_000

// The largest true tree has under 400 links.
pub const max_links = 2_000

pub const full_brightness = 100

pub type Brightness = Int where 1 <= it <= 100

// How strongly a shot should make its cells glow, before noise.
pub type Intensity = Int where 50 <= it <= 500

// When, where and how brightly to take a picture.
pub data Shot { minute: Minute, area: Area, brightness: Brightness }

// A shot as a student asks for it. exposure.stet turns it into the Shot that's taken and shown.
pub data WantedShot {
  minute: Minute,
  area: Area,
  brightness: Brightness? = none,
  intensity: Intensity? = none,
} where (brightness is none) != (intensity is none), "must have either a brightness or an intensity"

// Says that the cell at one spot is the mother of the cell at another.
pub data Link { parent: Label, child: Label }

// A repeat names the same two subjects as an earlier pair. It neither earns nor costs anything.
pub type Verdict = correct | wrong | repeat

// `missed` counts the true mothers and daughters that weren't claimed.
pub data Score { correct: Size, wrong: Size, repeats: Size, missed: Size, percent: Int }

pub data DishView is Json { id: Text, minute: Int, pictures: Int, score: Score? }
pub data DishPage is Json { dishes: List<DishView>, next: Text? }

pub data SpotView { label: Label, x: Int, y: Int, intensity: Int, size: Int }
pub data PictureView { number: Int, shot: Shot, spots: List<SpotView> }
pub data PicturePage is Json { pictures: List<PictureView>, next: Text? }

pub data LinkView { parent: Label, child: Label, verdict: Verdict }
pub data SubmissionView is Json { score: Score, links: List<LinkView> }

// The link as it was submitted.
pub fn LinkView.link(self) -> Link { Link { parent: @parent, child: @child } }

pub data ResultView { student: Text, dish: DishView }
pub data ResultPage is Json { results: List<ResultView>, next: Text? }

// What became of the link from a cell's mother to it. It's `unseen` if one of the two is in no
// picture, so the fault was in the schedule. It's `missed` if it could have been claimed.
pub type Outcome = founder | found | missed | unseen

pub data TrueCell {
  name: Text,
  mother: Text?,
  born_at: Int,
  divided_at: Int?,
  dye_percent: Int,
  dose: Int,
  spots: List<Label>,
  outcome: Outcome,
}

pub const debris_name = "debris"

// `was` is a true cell's name, or `debris_name`.
pub data NamedSpot { label: Label, minute: Int, was: Text }
pub data ClaimedLink { parent: NamedSpot, child: NamedSpot, verdict: Verdict }

pub data Comparison is Json {
  score: Score,
  divisions: Int,
  divisions_in_the_dark: Int,  // if the same dish had never been lit
  shots: List<Shot>,
  cells: List<TrueCell>,
  links: List<ClaimedLink>,
}

// One round of the game, which a student plays on a colony of their own.
import random
import server/store
import ./camera { Picture }
import ./cell { Cell }
import ./colony { Colony }
import ./submission { Submission }
import ../share/stage { last_minute, Minute }
import ../share/wire { Link, max_pictures, Shot }

pub type Dish {
  seed: u64,
  colony: Colony,
  pub readonly picture_count: Size = 0,
  pub readonly submission: Submission? = none,
}

pub Dish is store.Row

pub type Refusal = already_submitted | dish_changed | in_the_past | too_many_pictures | unknown_spot

pub fn Dish.new(seed: u64) -> Dish { Dish { seed, colony: Colony(seed) } }

pub fn Dish.minute(self) -> Minute { @colony.minute }

pub spec fn Dish.can_take(self, minutes: [Minute]) -> Bool {
  @submission is none and every at, minute in minutes {
    @picture_count + at < max_pictures
      and @colony.minute <= minute
      and every earlier in 0..at { minutes[earlier] <= minute }
  }
}

// Fails if shots at these minutes couldn't be taken, without looking at the cells. A schedule that
// says how many pictures come before it is only for a dish that has just that many.
//
// It gives the first of these refusals that applies:
// 1. `already_submitted`, since planning again, as `dish_changed` invites, would be no use.
// 2. `dish_changed`, since the pictures that the student hasn't seen may be the cause of the rest.
// 3. `in_the_past` or else `too_many_pictures`, for the first shot that's either.
pub fn Dish.check_schedule(self, minutes: [Minute], pictures_before: Size? = none) {
  claim succeeds
    == (@can_take(minutes) and (pictures_before is none or pictures_before == @picture_count))

  if @submission is not none { fail Refusal.already_submitted }
  if pictures_before is some(seen) and seen != @picture_count { fail Refusal.dish_changed }
  for at, minute in minutes {
    earliest = if at == 0 { @minute() } else { minutes[at - 1] }
    if minute < earliest { fail Refusal.in_the_past }
    if at >= max_pictures - @picture_count { fail Refusal.too_many_pictures }
  }
}

// Waits for the shot's minute and takes it. The picture shows the dye as it was before its own
// light faded it.
pub fn Dish.take_picture(edit self, shot: Shot, noise_seed: u64) -> Picture {
  claim fails
    == (old @submission is not none
      or shot.minute < old @colony.minute
      or old @picture_count >= max_pictures)
  claim if fails { identical(self, old self) }
  claim if succeeds {
    @colony.minute == shot.minute and @picture_count == old @picture_count + 1
  }

  claim @can_follow(old self)

  // The picture shows the colony as it has grown by then, and the light falls on it once.
  claim if succeeds {
    grown = (old @colony).grown_until(shot.minute)
    result.shows(grown.cells, shot) and colony.is_lit(grown, @colony, shot.area, shot.brightness)
  }

  @check_schedule([shot.minute])

  var rng = random.new(noise_seed)
  @colony = @colony.grown_until(shot.minute)
  picture = camera.photograph(@colony.cells, shot, edit rng)
  @colony.light(shot.area, shot.brightness)
  @picture_count += 1
  picture
}

// Takes the shots in order, each with noise from a seed of its own. If one is refused, none is
// taken.
pub fn Dish.take_pictures(edit self, shots: [Shot], seeds: [u64]) -> List<Picture> {
  require seeds.size == shots.size
  claim before Dish.take_picture(_, shot, seed) {
    at = Dish.take_picture.calls.size
    at < shots.size and shot == shots[at] and seed == seeds[at]
  }

  claim succeeds == (old self).can_take(shots.map(shot => shot.minute))
  claim if fails { identical(self, old self) }
  claim @can_follow(old self)
  claim if succeeds {
    result.size == shots.size and @picture_count == old @picture_count + shots.size
  }

  claim if succeeds {
    every at, picture in result { picture.shot == shots[at] }
  }

  @check_schedule(shots.map(shot => shot.minute))

  var pictures = List<Picture>()
  for at, shot in shots { pictures.push(@take_picture(shot, seeds[at])) }

  pictures
}

// The dish's submission is these links, traced through these pictures to its own cells.
pub spec fn Dish.has_scored(self, pictures: [Picture], links: [Link]) -> Bool {
  @submission is some(scored)
    and scored.links == links
    and scored.is_scored_against(@colony.cells, pictures)
}

// Ends the round. The colony first grows to its last minute, or a student could stop after one
// division and score full marks.
pub fn Dish.submit(edit self, pictures: [Picture], links: [Link]) {
  require pictures.size == @picture_count
  claim succeeds == (old @submission is none and submission.are_known(pictures, links))
  claim if fails {
    if old @submission is none { fails :unknown_spot } else { fails :already_submitted }
  }

  claim if fails { identical(self, old self) }
  claim @can_follow(old self) and @picture_count == old @picture_count
  claim if succeeds {
    @colony == (old @colony).grown_until(last_minute) and @has_scored(pictures, links)
  }

  if @submission is not none { fail Refusal.already_submitted }
  if not submission.has_every_spot(pictures, links) { fail Refusal.unknown_spot }

  @colony = @colony.grown_until(last_minute)
  @submission = submission.score(@colony.cells, pictures, links)
}

// What happened in a dish, and what would have if it had never been lit.
pub data Truth { cells: List<Cell>, cells_in_the_dark: List<Cell> }

// This is the only way to a dish's cells, and package.stet limits who may call it.
pub fn Dish.truth(self) -> Truth? {
  claim (result is none) == (@submission is none)
  claim if result is some(truth) { truth.cells == @colony.cells }

  if @submission is none { return none }
  Truth { cells: @colony.cells, cells_in_the_dark: Colony(@seed).grown_until(last_minute).cells }
}

// Whether a dish can get from `earlier` to this without anything being taken back.
pub fn Dish.can_follow(self, earlier: Dish) -> Bool {
  if earlier.submission is not none { return self == earlier }
  @seed == earlier.seed
    and @colony.can_follow(earlier.colony)
    and @picture_count >= earlier.picture_count
}

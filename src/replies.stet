// What each of a student's requests does and is sent, as a function of the stored data. Nothing
// here uses a port, so claims can say what a reply depends on.
import error
import json { Json }
import server/private_rows { Private }
import ./access { Student }
import ./camera
import ./colony
import ./dish { Dish, Refusal }
import ./scoring
import ./state { State }
import ./submission
import ./views { dish_view, picture_view, submission_view, WantedPage }
import ../share/exposure
import ../share/wire {
  DishPage, DishView, Link, PicturePage, PictureView, Shot, SubmissionView, WantedShot,
}

fn explain(refusal: Refusal) -> error.Error {
  match refusal {
    :already_submitted => error.conflict("the dish has been submitted", code: "already_submitted")
    :dish_changed => error.conflict("the dish has another number of pictures", code: "dish_changed")
    :in_the_past => error.conflict("a shot is earlier than the one before it", code: "in_the_past")
    :too_many_pictures => error.conflict("the dish has no pictures left", code: "too_many_pictures")
    :unknown_spot => error.bad_request(
      "a link names a spot that this dish's pictures don't have",
      code: "unknown_spot",
    )
  }
}

pub fn start_dish(edit state: State, student: Student, id: Str, seed: u64) -> DishView {
  claim before Dish.new(given) { given == seed }

  dish = Dish(seed)
  state.dishes.insert(student.key(id), Private(student.id(), dish))
  dish_view(id, dish)
}

pub fn list_dishes(state: State, student: Student, wanted: WantedPage) -> DishPage {
  rows = state.dishes.all().under(student.id())
  page = rows.page(wanted.from, wanted.limit, ((_, id), stored) => {
    dish_view(id, try student.read(stored))
  })

  DishPage { dishes: page.items, next: page.next }
}

pub fn show_dish(state: State, student: Student, id: Str) -> DishView {
  dish_view(id, student.dish(state, id))
}

// A picture that's sent is the one that's saved under the number in its labels.
spec fn is_saved(shown: PictureView, state: State, student: Student, id: Str) -> Bool {
  student.saved_picture(state, id, shown.number) is some(saved)
    and shown.number >= 1
    and shown == picture_view(shown.number, saved)
}

// A refusal costs no light, so a student can time as many as they like. It mustn't follow any work
// whose length depends on where the cells are, how they'll grow or what's behind a spot. Only their
// number may show, as it does in the time that it takes to read a dish.
spec fn has_not_looked() -> Bool {
  colony.Colony.grow_until never called
    and colony.Colony.light never called
    and camera.photograph never called
    and camera.Picture.source never called
    and scoring.mark never called
}

// The shots that a schedule would take in this dish, which are for `take_pictures`.
// `Dish.check_schedule` gives its refusals, and their order.
pub fn settle_schedule(
  state: State,
  student: Student,
  id: Str,
  schedule: [WantedShot],
  pictures_before: Size?,
) -> List<Shot> {
  claim has_not_looked()

  // Settling a long schedule holds up every other write, so a refused one mustn't get that far.
  claim if fails { exposure.settle_all never called }
  claim succeeds
    == (student.saved_dish(state, id) is some(saved)
      and (pictures_before is none or pictures_before == saved.picture_count)
      and saved.can_take(schedule.map(wanted => wanted.minute)))

  // An intensity makes up for the shots of all of the dish's saved pictures.
  claim if succeeds and student.saved_dish(state, id) is some(saved) {
    is_all_by_brightness = every wanted in schedule { wanted.brightness is not none }
    count = if is_all_by_brightness { 0 } else { saved.picture_count }
    result == exposure.settle_all(schedule, student.shots(state, id, count))
  }

  dish = student.dish(state, id)
  minutes = schedule.map(wanted => wanted.minute)
  dish.check_schedule(minutes, pictures_before) catch refusal { fail explain(refusal) }

  // Without an intensity, the earlier shots make no difference, so they aren't read.
  has_intensity = schedule.any(wanted => wanted.intensity is not none)
  count = if has_intensity { dish.picture_count } else { 0 }
  exposure.settle_all(schedule, student.shots(state, id, count))
}

pub data TakenPictures is Json { pictures: List<PictureView> }

// A schedule is one change, so if any of its shots is refused, none is taken.
pub fn take_pictures(
  edit state: State,
  student: Student,
  id: Str,
  shots: [Shot],
  seeds: [u64],
) -> TakenPictures {
  claim if fails { has_not_looked() }
  claim if succeeds { result.pictures.size == shots.size }
  claim if succeeds {
    every shown in result.pictures { is_saved(shown, state, student, id) }
  }

  // The dish counts just the pictures that are added, as `State.rules` asks.
  claim if succeeds {
    student.saved_dish(old state, id) is some(was)
      and student.saved_dish(state, id) is some(saved)
      and saved.picture_count == was.picture_count + shots.size
      and every key: (Text, Text, Int) {
        if key.0 == student.id()
            and key.1 == id
            and was.picture_count < key.2 <= saved.picture_count {
          state.pictures.row(key) is not none
        } else {
          identical(state.pictures.row(key), (old state).pictures.row(key))
        }
      }
  }

  // The shots that light the dish are the ones that its pictures report.
  claim before Dish.take_pictures(_, taken, _) { taken == shots }
  claim if succeeds {
    every at, shown in result.pictures { shown.shot == shots[at] }
  }

  var dish = student.dish(state, id)
  first = dish.picture_count + 1
  pictures = dish.take_pictures(shots, seeds) catch refusal { fail explain(refusal) }
  state.dishes.put(student.key(id), Private(student.id(), dish))
  for at, picture in pictures {
    invariant every number in first..first + at {
      state.pictures.row((student.id(), id, number)) is some(stored)
        and identical(stored, Private(student.id(), pictures[number - first]))
    }

    invariant every key: (Text, Text, Int) {
      is_new = key.0 == student.id() and key.1 == id and first <= key.2 < first + at
      is_new or identical(state.pictures.row(key), (old state).pictures.row(key))
    }

    state.pictures.insert((student.id(), id, first + at), Private(student.id(), picture))
  }

  TakenPictures {
    pictures: List.filled_by(pictures.size, at => picture_view(first + at, pictures[at])),
  }
}

// This goes by number, since a proof can't tell that a walk of the table ignores what the rows
// hide. As in the other lists, a `from` that isn't a page's `next` gets the first page.
pub fn list_pictures(state: State, student: Student, id: Str, wanted: WantedPage) -> PicturePage {
  claim if succeeds {
    every shown in result.pictures { is_saved(shown, state, student, id) }
  }

  count = student.dish(state, id).picture_count
  first = if wanted.from.to_int() is some(number) and 1 <= number <= count { number } else { 1 }
  size = min(wanted.limit, count + 1 - first)
  PicturePage {
    pictures: List.filled_by(
      size,
      at => picture_view(first + at, student.picture(state, id, first + at)),
    ),
    next: if first + size <= count { "{first + size}" } else { none },
  }
}

pub fn submit(edit state: State, student: Student, id: Str, links: [Link]) -> SubmissionView {
  claim if fails { has_not_looked() }

  // Any links between the dish's own spots are accepted, once.
  claim succeeds
    == (student.saved_dish(old state, id) is some(was)
      and was.submission is none
      and submission.are_known(student.pictures(old state, id, was.picture_count), links))

  // They're scored by this dish's pictures and cells, and what's sent is what's saved.
  claim if succeeds {
    student.saved_dish(state, id) is some(saved)
      and saved.has_scored(student.pictures(old state, id, saved.picture_count), links)
      and saved.submission is some(scored)
      and result == submission_view(scored)
  }

  var dish = student.dish(state, id)
  pictures = student.pictures(state, id, dish.picture_count)
  dish.submit(pictures, links) catch refusal { fail explain(refusal) }
  state.dishes.put(student.key(id), Private(student.id(), dish))
  submission_view(dish.submission else panic("it was just submitted"))
}

pub fn show_submission(state: State, student: Student, id: Str) -> SubmissionView {
  claim succeeds == (student.saved_dish(state, id)?.submission is not none)
  claim if succeeds {
    student.saved_dish(state, id)?.submission is some(scored) and result == submission_view(scored)
  }

  submission_view(error.found(student.dish(state, id).submission))
}

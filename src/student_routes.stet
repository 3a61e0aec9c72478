// The routes by which a student plays. Each only passes its inputs to replies.stet, which the
// proofs cover, so put any new logic there.
import json { Json }
import server/http { Created, Reply, Request, Response, SignedIn }
import server/verbs { Verbs }
import ./access { viewer_for, writer_for }
import ./replies
import ./state { database }
import ./views { WantedPage }
import ../share/wire {
  DishPage, DishView, Link, max_links, max_pictures, PicturePage, SubmissionView, WantedShot,
}

pub fn add_routes(edit router: http.Router<Text>) {
  router.write("POST /dishes", start_dish)
  router.read("GET /dishes", list_dishes)
  router.read("GET /dishes/:id", show_dish)
  router.write("POST /dishes/:id/pictures", take_pictures)
  router.read("GET /dishes/:id/pictures", list_pictures)
  router.write("POST /dishes/:id/submission", submit)
  router.read("GET /dishes/:id/submission", show_submission)
}

// A student who could choose or guess a seed could work out the truth.
fn fresh_seeds(count: Size) -> List<u64> {
  claim result.size == count
  claim last Random.bytes returned drawn and every at, seed in result { drawn.le64(8 * at) == seed }

  bytes = Random.bytes(8 * count)
  List.filled_by(count, at => bytes.load_le64(8 * at))
}

fn start_dish(caller: SignedIn<Text>, request: Request) -> Response {
  database.write(request, caller, (state, tx) => {
    claim before replies.start_dish(_, _, _, seed) {
      last fresh_seeds returned drawn and drawn == [seed]
    }

    id = tx.new_id()
    Created(replies.start_dish(edit state, writer_for(tx), id, fresh_seeds(1)[0])).respond()
  })
}

fn list_dishes(caller: SignedIn<Text>, request: Request, wanted: WantedPage) -> DishPage {
  database.read(request, state => replies.list_dishes(state, viewer_for(caller), wanted))
}

fn show_dish(caller: SignedIn<Text>, request: Request, id: Str) -> DishView {
  database.read(request, state => replies.show_dish(state, viewer_for(caller), id))
}

type Shots = List<WantedShot> where 1 <= it.size <= max_pictures
data Schedule is Json { shots: Shots, pictures_before: Size? = none }

fn take_pictures(
  caller: SignedIn<Text>,
  request: Request,
  id: Str,
  schedule: Schedule,
) -> Response {
  database.write(request, caller, (state, tx) => {
    claim before replies.take_pictures(_, _, _, _, seeds) {
      last fresh_seeds returned drawn and drawn == seeds
    }

    claim before replies.take_pictures(_, _, _, shots, _) {
      last replies.settle_schedule(_, _, _, wanted, pictures_before) returned settled
        and wanted == schedule.shots
        and pictures_before == schedule.pictures_before
        and settled == shots
    }

    // No light falls on a dish that has gained pictures since the schedule was planned.
    claim before replies.take_pictures(stored, owner, dish_id, _, _) {
      schedule.pictures_before is none
        or owner.saved_dish(stored, dish_id)?.picture_count == schedule.pictures_before
    }

    student = writer_for(tx)
    shots = replies.settle_schedule(state, student, id, schedule.shots, schedule.pictures_before)
    Created(replies.take_pictures(edit state, student, id, shots, fresh_seeds(shots.size)))
      .respond()
  })
}

fn list_pictures(
  caller: SignedIn<Text>,
  request: Request,
  id: Str,
  wanted: WantedPage,
) -> PicturePage {
  database.read(request, state => replies.list_pictures(state, viewer_for(caller), id, wanted))
}

type Links = List<Link> where it.size <= max_links
data Answer is Json { links: Links }

fn submit(caller: SignedIn<Text>, request: Request, id: Str, answer: Answer) -> Response {
  database.write(request, caller, (state, tx) => {
    Created(replies.submit(edit state, writer_for(tx), id, answer.links)).respond()
  })
}

fn show_submission(caller: SignedIn<Text>, request: Request, id: Str) -> SubmissionView {
  database.read(request, state => replies.show_submission(state, viewer_for(caller), id))
}

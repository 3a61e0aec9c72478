import server/saved_state
import ../share/stage { Area, whole_dish }
import ../share/wire { Intensity }

// Plays a new dish, a shot at a time. Returns what the student is sent, and the dish that's saved.
fn played(seed: u64, schedule: [WantedShot]) -> (List<PictureView>, Dish) {
  student = access.writer_for(saved_state.fake_tx("ann", Moment.epoch()))
  var state = State {}, sent = List<PictureView>()
  _ = start_dish(edit state, student, "d", seed)
  for at, wanted in schedule {
    shots = settle_schedule(state, student, "d", [wanted], none)
    sent += take_pictures(edit state, student, "d", shots, [u64(at)]).pictures
  }

  (sent, student.dish(state, "d"))
}

// These overlap, and each of the smaller ones lights only some of the cells.
fn uneven_schedule(intensity: Intensity) -> List<WantedShot> {
  left = Area { ..whole_dish, width: 500 }
  middle = Area { x: 400, y: 400, width: 200, height: 200 }
  areas = [left, middle, whole_dish, middle, left, whole_dish]
  List.filled_by(areas.size, at => WantedShot { minute: 300 * at, area: areas[at], intensity })
}

test "shots by intensity do just what shots at their reported brightnesses do" (
  seed: u64,
  intensity: Intensity,
) {
  (sent, lit) = played(seed, uneven_schedule(intensity))
  reported = sent.map(picture => {
    Shot { minute, area, brightness } = picture.shot
    WantedShot { minute, area, brightness }
  })

  expect played(seed, reported) == (sent, lit)
}

test "the brightnesses that are chosen tell nothing of the cells" (
  seed: u64,
  intensity: Intensity,
) {
  (ours, _) = played(seed, uneven_schedule(intensity))
  (theirs, _) = played(1, uneven_schedule(intensity))
  expect ours.map(picture => picture.shot) == theirs.map(picture => picture.shot)
}

// Plays the largest round that the limits allow on the built server, with real sockets and files.
// PROGRAM is the server's path, and URL its address.
import exec
import json { Json }
import settings
import unix
import web

data Login is Json { name: Text, password: Text }
data Session is Json { token: Text }
data Area { x: Int, y: Int, width: Int, height: Int }
data Shot { minute: Int, area: Area, brightness: Int? = none, intensity: Int? = none }
data Schedule is Json { shots: List<Shot>, pictures_before: Int? = none }
data Spot { label: Text }
data Picture { shot: Shot, spots: List<Spot> }
data Pictures is Json { pictures: List<Picture> }
data Link { parent: Text, child: Text }
data Answer is Json { links: List<Link> }
data Score { correct: Int, wrong: Int, repeats: Int }
data Scored is Json { score: Score }
data Dish is Json { id: Text }

const password = "a long password"
const most_pictures = 1_000
const most_links = 2_000

// Starts the server, and waits until it says that it's ready.
fn start() -> exec.Child {
  program = settings.program("PROGRAM") else panic("PROGRAM isn't set")
  options = exec.Start {
    output: :pipe,
    error: :inherit,
    env: [
      exec.Variable { name: "INSTRUCTOR_NAME", value: "ida" },
      exec.Variable { name: "INSTRUCTOR_PASSWORD", value: password },
    ],
    overrides: exec.any_environment(),
  }

  :started(server) = exec.start(program, options) else panic("the server didn't start")
  if Exec.stream(server, :output)?.next() is none { panic("the server didn't start") }
  server
}

// Most of the dye is saved for the end, when there are the most cells to see.
fn longest_schedule() -> Schedule {
  area = Area { x: 0, y: 0, width: 1_000, height: 1_000 }
  shots = List.filled_by(most_pictures, i => {
    if i < 950 {
      Shot { minute: 4 * i, area: Area { ..area, width: 1 }, brightness: 1 }
    } else {
      Shot { minute: 4_320, area, brightness: i - 935 }
    }
  })

  Schedule { shots }
}

// The most work that choosing brightnesses can take, since every shot has to count all before it.
fn longest_by_intensity() -> Schedule {
  area = Area { x: 0, y: 0, width: 1_000, height: 1_000 }
  Schedule {
    shots: List.filled_by(most_pictures, i => Shot { minute: 4 * i, area, intensity: 50 }),
    pictures_before: 0,
  }
}

fn main() {
  url = settings.url("URL") else panic("URL isn't set")
  var api = web.Client { site: web.site(url) }, server = start()
  student = api.post_json<Session>("/join", json.encode(Login { name: "ann", password }))
  instructor = api.post_json<Session>("/login", json.encode(Login { name: "ida", password }))

  api.auth = web.bearer_from_secret(copy student.token, url)
  id = api.post_json<Dish>("/dishes", `{}`).id
  taken = api.post_json<Pictures>("/dishes/{id}/pictures", json.encode(longest_schedule()))
  spots = taken.pictures.flat_map(picture => picture.spots)
  links = List.filled_by(most_links, i => {
    Link { parent: spots[i % spots.size].label, child: spots[7 * i % spots.size].label }
  })

  score = api.post_json<Scored>("/dishes/{id}/submission", json.encode(Answer { links })).score
  if score.correct + score.wrong + score.repeats != most_links { panic("a link wasn't scored") }

  other_id = api.post_json<Dish>("/dishes", `{}`).id
  steady =
    api.post_json<Pictures>("/dishes/{other_id}/pictures", json.encode(longest_by_intensity()))
  used = steady.pictures.filter_map(picture => picture.shot.brightness)
  if used.size != most_pictures or used[0] != 10 or used.last() != 100 or not used.is_sorted() {
    panic("the brightness didn't rise from 10 to 100")
  }

  // The round is really on the disk.
  _ = exec.stop(server, :kill, 0s)
  server = start()
  api.auth = web.bearer_from_secret(copy instructor.token, url)
  if api.get_json<Scored>("/results/{id}").score != score { panic("the score has changed") }
  _ = api.request("/results/{id}/tree", web.Request {})

  // The page is inside the program.
  _ = api.request("/dish/{id}", web.Request { headers: [("accept", "text/html")] })

  // On Windows, :term is a kill.
  stopped = exec.stop(server, :term, 10s)
  if stopped is not :exited(0) and Process.system() is not :windows {
    panic("the server didn't stop cleanly")
  }
}

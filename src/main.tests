// Who may see what, and that no request breaks a rule. These tests find each route by themselves.
// The tests of one route or rule are in route_*.tests.
import random
import server/access_test { Customer }
import server/private_rows { Private }
import server/request_search
import server/scenarios { anonymous }
import server/two_worlds
import server/verbs { Verbs }
import ./cell { Cell }
import ./colony { Colony }
import ./route_steps {
  log_in, pictured_dish, renew_token, shot, sign_up, start_dish, submit, take_pictures, with_server,
}
import ../share/stage
import ../share/wire { Shot }

// If a test can't make a request to some route work, send that route one here.
fn set_up_student(name: Str) -> Customer {
  student = renew_token(sign_up(name))
  spare = log_in(name)
  _ = submit(student, pictured_dish(student), [("p1s1", "p2s1")])
  _ = pictured_dish(student)
  Customer {
    people: [student],
    staff: [log_in("ida")],
    staff_only: ["/results/*"],
    leavers: [(spare, spare.new_request("POST", "/logout", ""))],
  }
}

test "each route keeps students apart" with scenarios {
  set_time_limit(5m)
  access_test.run(with_server, set_up_student)
}

test "no sequence of requests breaks a rule" (seed: request_search.Seed) with scenarios {
  set_time_limit(5m)
  request_search.run(with_server, seed, set_up_student)
}

test "no other student can tell that Ann has a dish" with scenarios {
  set_time_limit(5m)
  two_worlds.run(with_server, worlds => {
    (ann, bo) = (set_up_student("ann").people[0], set_up_student("bo").people[0])
    _ = worlds.secretly(owner: ann, outsiders: [bo, anonymous()], () => {
      take_pictures(ann, start_dish(ann), [shot(60)])
    })
  })
}

// Saves two pictures, which look the same whatever `shift` is. It moves each cell's id by so many
// places in the first, and twice as many in the second.
fn forge_pictures(
  caller: http.SignedIn<Text>,
  request: http.Request,
  id: Str,
  shift: u8,
) -> http.Response {
  database.write(request, caller, (state, tx) => {
    student = access.writer_for(tx)
    var dish = student.dish(state, id), rng = random.new(1)
    for at, minute in [0, 1_500] {
      planned = Shot { minute, area: stage.whole_dish, brightness: 100 }
      _ = dish.take_picture(planned, 1) catch _ { panic("the dish is new") }
      cells = Colony(1).grown_until(minute).cells
      unseen = List.filled((at + 1) * shift, Cell { ..cells[0], divided_at: 0 })
      forged = camera.photograph(unseen + cells, planned, edit rng)
      state.pictures.insert((student.id(), id, at + 1), Private(student.id(), forged))
    }

    state.dishes.put(student.key(id), Private(student.id(), dish))
    http.empty(204)
  })
}

// Lets an instructor tell the two worlds apart, as the test requires of someone.
fn peek(_: http.Staff<Text>, request: http.Request) -> http.Response {
  database.read(request, state => {
    rows = state.pictures.all().values()
    pictures = rows.filter_map(stored => stored.read(private_rows.read_as(stored.owner)))
    sources = pictures.flat_map(picture => [0, 1, 2, 3, 4].filter_map(at => picture.source(at)))
    http.text(200, "{sources}")
  })
}

// The real routes, and those two.
fn serve_with_forgery() {
  config = http.Config { staff_role: instructor_role }
  code = join_code.from_settings()
  with saved_state.Store = database.open(), settings.Given = settings.give(code) {
    members.add_admin_from_env("NAME", "PASSWORD", database, instructor_role)
    http.serve("127.0.0.1", 8090, config, sign_in, http.coded_errors, router => {
      add_routes(edit router)
      router.write("POST /forge/:id/:shift", forge_pictures)
      router.read("GET /peek", peek)
    }, store: database.upkeep())
  }
}

fn main_with_forgery() -> u8 {
  serve_with_forgery() catch _ { return 1 }
  0
}

fn with_forgery(scenario: fn()) {
  scenarios.run(main_with_forgery, settings: ["NAME=ida", "PASSWORD=ida password"], scenario)
}

// privacy.stet proves this of today's replies. This also covers the handlers, and any new route.
test "until she submits, Ann can't tell what's behind her spots" with scenarios {
  set_time_limit(5m)
  two_worlds.run(
    with_forgery,
    worlds => {
      ann = renew_token(sign_up("ann"))
      dish = start_dish(ann)
      forge = dish.replace("/dishes/", "/forge/")
      _ = worlds.secretly_either(
        owner: log_in("ida"),
        outsiders: [ann],
        () => ann.post("{forge}/0", ""),
        () => ann.post("{forge}/7", ""),
      )

      expect take_pictures(ann, dish, [shot(0)]).status() == 409
      expect take_pictures(ann, dish, [shot(1_500)]).status() == 201
      for unknown in ["p4s1", "p2s99"] {
        expect submit(ann, dish, [("p1s1", "p2s1"), ("p1s1", unknown)]).status() == 400
      }
    },
    except: ["POST /dishes/:id/submission", "POST /forge/:id/:shift"],
  )
}

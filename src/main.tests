// These tests run the real server on a simulated network, disk and clock.
import random
import tasks
import server/access_test { Customer }
import server/private_rows { Private }
import server/request_search
import server/scenarios { anonymous, TestClient }
import server/two_worlds
import server/verbs { Verbs }
import ./cell { Cell }
import ./colony { Colony }
import ./route_steps {
  change_password, join_with, log_in, outcome_of, pictured_dish, renew_token, result_of, serving,
  shot, sign_up, start_dish, stopped_start, submit, take_pictures, try_login, with_machine,
  with_server,
}
import ../share/stage
import ../share/wire { Comparison, Shot }

// The tests below find each route by themselves. If one can't make a request work, send that route
// one here.
fn set_up_student(name: Str) -> Customer {
  student = renew_token(sign_up(name))
  spare = log_in(name)
  _ = submit(student, pictured_dish(student), [("p1s1", "p2s1")])
  _ = pictured_dish(student)
  Customer {
    people: [student],
    staff: [log_in("ida")],
    staff_only: ["/results/*"],
    leavers: [(spare, spare.new_request("POST", "/logout", ""))],
  }
}

test "each route keeps students apart" with scenarios {
  set_time_limit(5m)
  access_test.run(with_server, set_up_student)
}

test "no sequence of requests breaks a rule" (seed: request_search.Seed) with scenarios {
  set_time_limit(5m)
  request_search.run(with_server, seed, set_up_student)
}

test "no other student can tell that Ann has a dish" with scenarios {
  set_time_limit(5m)
  two_worlds.run(with_server, worlds => {
    (ann, bo) = (set_up_student("ann").people[0], set_up_student("bo").people[0])
    _ = worlds.secretly(owner: ann, outsiders: [bo, anonymous()], () => {
      take_pictures(ann, start_dish(ann), [shot(60)])
    })
  })
}

// Saves two pictures, which look the same whatever `shift` is. It moves each cell's id by so many
// places in the first, and twice as many in the second.
fn forge_pictures(
  caller: http.SignedIn<Text>,
  request: http.Request,
  id: Str,
  shift: u8,
) -> http.Response {
  database.write(request, caller, (state, tx) => {
    student = access.writer_for(tx)
    var dish = student.dish(state, id), rng = random.new(1)
    for at, minute in [0, 1_500] {
      planned = Shot { minute, area: stage.whole_dish, brightness: 100 }
      _ = dish.take_picture(planned, 1) catch _ { panic("the dish is new") }
      cells = Colony(1).grown_until(minute).cells
      unseen = List.filled((at + 1) * shift, Cell { ..cells[0], divided_at: 0 })
      forged = camera.photograph(unseen + cells, planned, edit rng)
      state.pictures.insert((student.id(), id, at + 1), Private(student.id(), forged))
    }

    state.dishes.put(student.key(id), Private(student.id(), dish))
    http.empty(204)
  })
}

// Lets an instructor tell the two worlds apart, as the test requires of someone.
fn peek(_: http.Staff<Text>, request: http.Request) -> http.Response {
  database.read(request, state => {
    rows = state.pictures.all().values()
    pictures = rows.filter_map(stored => stored.read(private_rows.read_as(stored.owner)))
    sources = pictures.flat_map(picture => [0, 1, 2, 3, 4].filter_map(at => picture.source(at)))
    http.text(200, "{sources}")
  })
}

// The real routes, and those two.
fn serve_with_forgery() {
  config = http.Config { staff_role: access.instructor_role }
  code = join_code.from_settings()
  with saved_state.Store = database.open(), settings.Given = settings.give(code) {
    members.add_admin_from_env("NAME", "PASSWORD", database, access.instructor_role)
    http.serve("127.0.0.1", 8090, config, sign_in, http.coded_errors, router => {
      add_routes(edit router)
      router.write("POST /forge/:id/:shift", forge_pictures)
      router.read("GET /peek", peek)
    }, store: database.upkeep())
  }
}

fn main_with_forgery() -> u8 {
  serve_with_forgery() catch _ { return 1 }
  0
}

fn with_forgery(scenario: fn()) {
  scenarios.run(main_with_forgery, settings: ["NAME=ida", "PASSWORD=ida password"], scenario)
}

// privacy.stet proves this of today's replies. This also covers the handlers, and any new route.
test "until she submits, Ann can't tell what's behind her spots" with scenarios {
  set_time_limit(5m)
  two_worlds.run(
    with_forgery,
    worlds => {
      ann = renew_token(sign_up("ann"))
      dish = start_dish(ann)
      forge = dish.replace("/dishes/", "/forge/")
      _ = worlds.secretly_either(
        owner: log_in("ida"),
        outsiders: [ann],
        () => ann.post("{forge}/0", ""),
        () => ann.post("{forge}/7", ""),
      )

      expect take_pictures(ann, dish, [shot(0)]).status() == 409
      expect take_pictures(ann, dish, [shot(1_500)]).status() == 201
      for unknown in ["p4s1", "p2s99"] {
        expect submit(ann, dish, [("p1s1", "p2s1"), ("p1s1", unknown)]).status() == 400
      }
    },
    except: ["POST /dishes/:id/submission", "POST /forge/:id/:shift"],
  )
}

fn login_outcome(name: Str) -> Text { outcome_of(try_login(name, "{name} password")) }

test "a student who's shut out keeps her name and her work, but never her tokens" with scenarios {
  with_machine(() => {
    (ann, ida) = serving("", () => (sign_up("ann"), log_in("ida")))
    (dish, her_paths, her_work, results) = serving("", () => {
      dish = pictured_dish(ann)
      expect submit(ann, dish, [("p1s1", "p2s1")]).status() == 201
      paths: List<Text> = ["/dishes", "{dish}/pictures", "{dish}/submission"]
      (dish, paths, paths.map(path => ann.get(path).body), results_seen(ida, dish))
    })

    for variables in ["SHUT_OUT=ANN", "", "SHUT_OUT=ann"] {
      serving(variables, () => {
        expect ann.get(dish).status() == 401 and ann.post("/dishes", "").status() == 401
        expect change_password(ann, "ann password", "a newer password").status() == 401
        expect login_outcome("ann") == "403 shut_out"
        expect outcome_of(try_login("ann", "not hers")) == "401 bad_password"
        expect outcome_of(join_with("ann", "null")) == "409 taken"
        expect results_seen(ida, dish) == results
      })
    }

    for variables in ["LET_IN=ann", ""] {
      serving(variables, () => {
        back = log_in("ann")
        expect ann.get(dish).status() == 401 and back.get("/results").status() == 403
        expect her_paths.map(path => back.get(path).body) == her_work
        expect results_seen(ida, dish) == results
      })
    }
  })
}

// All that an instructor is shown about a submitted dish.
fn results_seen(instructor: TestClient, dish: Str) -> List<Text> {
  paths: List<Text> = ["/results", result_of(dish), "{result_of(dish)}/tree"]
  replies = paths.map(path => instructor.get(path))
  expect replies.all(reply => reply.status() == 200)
  replies.map(reply => reply.body)
}

const adding_joe = "INSTRUCTOR_NAME=joe 'INSTRUCTOR_PASSWORD=joe password'"

test "an instructor who's shut out stays out, even if a start names her" with scenarios {
  with_machine(() => {
    ida = serving("", () => log_in("ida"))
    serving("SHUT_OUT=ida {adding_joe}", () => {
      expect ida.get("/results").status() == 401 and log_in("joe").get("/results").status() == 200
    })

    for variables in ["", "INSTRUCTOR_NAME=IDA 'INSTRUCTOR_PASSWORD=a newer password'"] {
      serving(variables, () => {
        expect login_outcome("ida") == "403 shut_out" and ida.get("/results").status() == 401
        expect try_login("ida", "a newer password").status() == 401
      })
    }

    serving("LET_IN=ida", () => {
      expect ida.get("/results").status() == 401 and log_in("ida").get("/results").status() == 200
    })
  })
}

test "a student who's shut out or let in doesn't become an instructor" with scenarios {
  with_machine(() => {
    _ = serving("", () => sign_up("joe"))
    serving("SHUT_OUT=joe {adding_joe}", () => { expect login_outcome("joe") == "403 shut_out" })
    serving("LET_IN=joe {adding_joe}", () => {
      expect renew_token(log_in("joe")).get("/results").status() == 403
    })
  })
}

test "a start that's at fault shuts nobody out, lets nobody in and adds nobody" with scenarios {
  with_machine(() => {
    (ann, _) = serving("", () => (sign_up("ann"), sign_up("bo")))
    serving("SHUT_OUT=bo", () => {})
    faults = [
      ("SHUT_OUT=nobody", "SHUT_OUT"),
      ("SHUT_OUT=", "SHUT_OUT"),
      ("LET_IN=", "LET_IN"),
      ("SHUT_OUT=ann LET_IN=Ann", "SHUT_OUT"),
      ("SHUT_OUT=Bo LET_IN=bo", "LET_IN"),
      ("SHUT_OUT=ann LET_IN=nobody", "LET_IN"),
      ("SHUT_OUT=nobody LET_IN=bo", "SHUT_OUT"),
      ("SHUT_OUT=ann LET_IN=bo JOIN_CODE=seven77", "JOIN_CODE"),
      ("SHUT_OUT=joe {adding_joe}", "SHUT_OUT"),
    ]

    for (variables, setting) in faults { expect stopped_start(variables).contains(setting) }
    for variables in ["", "LET_IN=ann"] {
      serving(variables, () => {
        expect ann.get("/dishes").status() == 200 and login_outcome("bo") == "403 shut_out"
        expect login_outcome("joe") == "401 bad_password"
      })
    }

    serving("SHUT_OUT=ann LET_IN=bo", () => {
      expect (login_outcome("ann"), login_outcome("bo")) == ("403 shut_out", "200")
    })
  })
}

test "SHUT_OUT and LET_IN match a name just if a login does" with scenarios {
  (name, typed, matches) = each(
    ("ann@example.com", "ANN@example.com", true),
    ("Иван", "иван", true),
    ("Zoë", "ZOE\u{308}", true),
    ("ann", " ann\t", true),
    ("ann", "ann\u{a0}", false),
    ("ann", "аnn", false),  // Its first letter is Cyrillic.
    ("Zoë", "Zoe", false),
  )

  with_machine(() => {
    serving("", () => {
      expect join_with(name, "null").status() == 200
      expect (try_login(typed, "{name} password").status() == 200) == matches
    })

    if matches {
      serving("SHUT_OUT='{typed}'", () => { expect login_outcome(name) == "403 shut_out" })
      serving("LET_IN='{typed}'", () => { expect login_outcome(name) == "200" })
    } else {
      expect stopped_start("SHUT_OUT='{typed}'").contains("SHUT_OUT")
    }
  })
}

test "sending an old request again gets no token for someone who's shut out" with scenarios {
  with_machine(() => {
    login = `{"name":"ann","password":"ann password"}`
    send = ["/join", "/login"].map(path => {
      (anonymous().with_header("idempotency-key", "a long key for {path}"), path)
    })

    serving("", () => {
      expect send.all(((client, path)) => client.post(path, login).status() == 200)
    })

    serving("SHUT_OUT=ann", () => {
      outcomes = send.map(((client, path)) => outcome_of(client.post(path, login)))
      expect outcomes == ["409 taken", "403 shut_out"]
    })
  })
}

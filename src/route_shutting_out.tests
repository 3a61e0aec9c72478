// Shutting an account out at a start, and letting it back in.
import server/scenarios { anonymous, TestClient }
import ./route_steps {
  change_password, join_with, log_in, outcome_of, pictured_dish, renew_token, result_of, serving,
  sign_up, stopped_start, submit, try_login, with_machine,
}

with scenarios

fn login_outcome(name: Str) -> Text { outcome_of(try_login(name, "{name} password")) }

// All that an instructor is shown about a submitted dish.
fn results_seen(instructor: TestClient, dish: Str) -> List<Text> {
  paths: List<Text> = ["/results", result_of(dish), "{result_of(dish)}/tree"]
  replies = paths.map(path => instructor.get(path))
  expect replies.all(reply => reply.status() == 200)
  replies.map(reply => reply.body)
}

test "a student who's shut out keeps her name and her work, but never her tokens" {
  with_machine(() => {
    (ann, ida) = serving("", () => (sign_up("ann"), log_in("ida")))
    (dish, her_paths, her_work, results) = serving("", () => {
      dish = pictured_dish(ann)
      expect submit(ann, dish, [("p1s1", "p2s1")]).status() == 201
      paths: List<Text> = ["/dishes", "{dish}/pictures", "{dish}/submission"]
      (dish, paths, paths.map(path => ann.get(path).body), results_seen(ida, dish))
    })

    for variables in ["SHUT_OUT=ANN", "", "SHUT_OUT=ann"] {
      serving(variables, () => {
        expect ann.get(dish).status() == 401 and ann.post("/dishes", "").status() == 401
        expect change_password(ann, "ann password", "a newer password").status() == 401
        expect login_outcome("ann") == "403 shut_out"
        expect outcome_of(try_login("ann", "not hers")) == "401 bad_password"
        expect outcome_of(join_with("ann", "null")) == "409 taken"
        expect results_seen(ida, dish) == results
      })
    }

    for variables in ["LET_IN=ann", ""] {
      serving(variables, () => {
        back = log_in("ann")
        expect ann.get(dish).status() == 401 and back.get("/results").status() == 403
        expect her_paths.map(path => back.get(path).body) == her_work
        expect results_seen(ida, dish) == results
      })
    }
  })
}

const adding_joe = "INSTRUCTOR_NAME=joe 'INSTRUCTOR_PASSWORD=joe password'"

test "an instructor who's shut out stays out, even if a start names her" {
  with_machine(() => {
    ida = serving("", () => log_in("ida"))
    serving("SHUT_OUT=ida {adding_joe}", () => {
      expect ida.get("/results").status() == 401 and log_in("joe").get("/results").status() == 200
    })

    for variables in ["", "INSTRUCTOR_NAME=IDA 'INSTRUCTOR_PASSWORD=a newer password'"] {
      serving(variables, () => {
        expect login_outcome("ida") == "403 shut_out" and ida.get("/results").status() == 401
        expect try_login("ida", "a newer password").status() == 401
      })
    }

    serving("LET_IN=ida", () => {
      expect ida.get("/results").status() == 401 and log_in("ida").get("/results").status() == 200
    })
  })
}

test "a student who's shut out or let in doesn't become an instructor" {
  with_machine(() => {
    _ = serving("", () => sign_up("joe"))
    serving("SHUT_OUT=joe {adding_joe}", () => { expect login_outcome("joe") == "403 shut_out" })
    serving("LET_IN=joe {adding_joe}", () => {
      expect renew_token(log_in("joe")).get("/results").status() == 403
    })
  })
}

test "a start that's at fault shuts nobody out, lets nobody in and adds nobody" {
  with_machine(() => {
    (ann, _) = serving("", () => (sign_up("ann"), sign_up("bo")))
    serving("SHUT_OUT=bo", () => {})
    faults = [
      ("SHUT_OUT=nobody", "SHUT_OUT"),
      ("SHUT_OUT=", "SHUT_OUT"),
      ("LET_IN=", "LET_IN"),
      ("SHUT_OUT=ann LET_IN=Ann", "SHUT_OUT"),
      ("SHUT_OUT=Bo LET_IN=bo", "LET_IN"),
      ("SHUT_OUT=ann LET_IN=nobody", "LET_IN"),
      ("SHUT_OUT=nobody LET_IN=bo", "SHUT_OUT"),
      ("SHUT_OUT=ann LET_IN=bo JOIN_CODE=seven77", "JOIN_CODE"),
      ("SHUT_OUT=joe {adding_joe}", "SHUT_OUT"),
    ]

    for (variables, setting) in faults { expect stopped_start(variables).contains(setting) }
    for variables in ["", "LET_IN=ann"] {
      serving(variables, () => {
        expect ann.get("/dishes").status() == 200 and login_outcome("bo") == "403 shut_out"
        expect login_outcome("joe") == "401 bad_password"
      })
    }

    serving("SHUT_OUT=ann LET_IN=bo", () => {
      expect (login_outcome("ann"), login_outcome("bo")) == ("403 shut_out", "200")
    })
  })
}

test "SHUT_OUT and LET_IN match a name just if a login does" {
  (name, typed, matches) = each(
    ("ann@example.com", "ANN@example.com", true),
    ("Иван", "иван", true),
    ("Zoë", "ZOE\u{308}", true),
    ("ann", " ann\t", true),
    ("ann", "ann\u{a0}", false),
    ("ann", "аnn", false),  // Its first letter is Cyrillic.
    ("Zoë", "Zoe", false),
  )

  with_machine(() => {
    serving("", () => {
      expect join_with(name, "null").status() == 200
      expect (try_login(typed, "{name} password").status() == 200) == matches
    })

    if matches {
      serving("SHUT_OUT='{typed}'", () => { expect login_outcome(name) == "403 shut_out" })
      serving("LET_IN='{typed}'", () => { expect login_outcome(name) == "200" })
    } else {
      expect stopped_start("SHUT_OUT='{typed}'").contains("SHUT_OUT")
    }
  })
}

test "sending an old request again gets no token for someone who's shut out" {
  with_machine(() => {
    login = `{"name":"ann","password":"ann password"}`
    send = ["/join", "/login"].map(path => {
      (anonymous().with_header("idempotency-key", "a long key for {path}"), path)
    })

    serving("", () => {
      expect send.all(((client, path)) => client.post(path, login).status() == 200)
    })

    serving("SHUT_OUT=ann", () => {
      outcomes = send.map(((client, path)) => outcome_of(client.post(path, login)))
      expect outcomes == ["409 taken", "403 shut_out"]
    })
  })
}

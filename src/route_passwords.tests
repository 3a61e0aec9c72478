// Changing a password, and the tokens that it ends.
import json
import tasks
import server/scenarios { anonymous, as_user, kill, start }
import ./route_steps {
  change_password, join_with, log_in, outcome_of, sign_up, try_login, with_server,
}

with scenarios

test "a new password ends the old one and every earlier token, for good" {
  with_server(() => {
    (first, second, ann) = (log_in("ida"), log_in("ida"), sign_up("ann"))
    changed = change_password(first, "ida password", "a newer password")
    expect changed.status() == 200
    third = as_user("ida").with_login(changed)

    for _ in 0..2 {
      expect [first, second, third].map(ida => ida.get("/results").status()) == [401, 401, 200]
      expect try_login("ida", "ida password").status() == 401
      expect try_login("ida", "a newer password").status() == 200
      expect ann.get("/dishes").status() == 200
      kill()
      start([])
    }

    // Going back to the old password doesn't bring its tokens back.
    expect change_password(third, "a newer password", "ida password").status() == 200
    expect [first, second, third].all(ida => ida.get("/results").status() == 401)
  })
}

test "a change of password that's refused changes nothing" {
  with_server(() => {
    ann = sign_up("ann")
    expect outcome_of(change_password(ann, "not hers", "a newer password")) == "403 bad_password"
    expect outcome_of(change_password(ann, "ann password", "short")) == "400 bad_password"
    expect change_password(anonymous(), "ann password", "a newer password").status() == 401
    for body in [`{"old_password":"ann password"}`, `{"new_password":"a newer password"}`] {
      expect outcome_of(ann.post("/password", body)) == "400 bad_password"
    }

    expect ann.get("/dishes").status() == 200 and try_login("ann", "ann password").status() == 200
    expect try_login("ann", "a newer password").status() == 401
  })
}

test "a new password is refused just if joining would refuse it" {
  name = "Zoë-the-first"
  cases: List<(Text, Str)> = [
    ("", "400 bad_password"),
    ("семьсот", "400 bad_password"),
    ("iloveyou", "400 bad_password"),
    ("x".repeat(4_097), "400 bad_password"),
    (name, "400 bad_password"),
    (" ZOE\u{308}-THE-FIRST ", "400 bad_password"),
    ("Zoe-the-first", "200"),
    ("восемь88", "200"),
    ("{name}\0", "200"),
    ("x".repeat(4_096), "200"),
  ]

  (password, expected) = cases[each(0..cases.size)]
  with_server(() => {
    login = json.object().put("name", name).put("password", password).finish()
    expect outcome_of(anonymous().post("/join", login)) == expected
  })

  with_server(() => {
    zoe = as_user("zoe").with_login(join_with(name, "null"))
    expect outcome_of(change_password(zoe, "{name} password", password)) == expected
    expect (zoe.get("/dishes").status() == 401) == (expected == "200")
  })
}

test "a login that races a change of password leaves no token that works" {
  with_server(() => {
    ann = sign_up("ann")
    (login, changed) = simulate(only: [], () => {
      tasks.all(
        () => try_login("ann", "ann password"),
        () => change_password(ann, "ann password", "a newer password"),
      )
    })

    expect as_user("ann").with_login(changed).get("/dishes").status() == 200
    expect login.status() == 401
      or as_user("thief").with_login(login).get("/dishes").status() == 401
  })
}

test "of two changes of password that are sent together, just one is made" {
  with_server(() => {
    clients = [sign_up("ann"), log_in("ann")]
    replies = simulate(only: [], () => {
      tasks.map_index(2, i => change_password(clients[i], "ann password", "new password {i}"))
    })

    expect replies.count(reply => reply.status() == 200) == 1
    for i, reply in replies {
      expect (try_login("ann", "new password {i}").status() == 200) == (reply.status() == 200)
      expect clients[i].get("/dishes").status() == 401
    }
  })
}

test "whatever fails, a password and its tokens change together or not at all" {
  with_server(() => {
    ann = sign_up("ann")
    reply = simulate(() => change_password(ann, "ann password", "a newer password"))

    statuses = [
      ann.get("/dishes").status(),
      try_login("ann", "ann password").status(),
      try_login("ann", "a newer password").status(),
    ]

    expect statuses == [401, 401, 200]
      or (statuses == [200, 200, 401] and reply.end is not :status(200))
  })
}

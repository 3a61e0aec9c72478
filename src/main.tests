// These tests run the real server on a simulated network, disk and clock.
import server/access_test { Customer }
import server/request_search
import server/scenarios { TestClient, anonymous, as_user, kill, start }

fn with_server(scenario: fn()) { scenarios.run(main, scenario) }

fn sign_up(name: Str) -> TestClient {
  as_user(name).with_login(anonymous().post("/join", "name={name}&password={name}+password", :form))
}

fn log_in(name: Str) -> TestClient {
  as_user(name)
    .with_login(anonymous().post("/login", "name={name}&password={name}+password", :form))
}

test "a dish is started once for each idempotency key, even across a crash" with scenarios {
  with_server(() => {
    ann = sign_up("ann").with_header("idempotency-key", "k")
    first = ann.post("/dishes", "")
    expect first.status() == 201 and first.int_at("minute") == 0

    kill()
    start([])
    expect ann.post("/dishes", "").text_at("id") == first.text_at("id")
  })
}

// The tests below find each route by themselves. If one can't make a request work, send that route
// one here.
fn set_up_student(name: Str) -> Customer {
  (student, spare) = (sign_up(name), log_in(name))
  Customer { people: [student], leavers: [(spare, spare.new_request("POST", "/logout", ""))] }
}

test "each route keeps students apart" with scenarios {
  set_time_limit(5m)
  access_test.run(with_server, set_up_student)
}

test "no sequence of requests breaks a rule" (seed: request_search.Seed) with scenarios {
  request_search.run(with_server, seed, set_up_student)
}

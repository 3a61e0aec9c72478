// Steps that the routes' tests share. Those run the real server on a simulated network, disk and
// clock.
import json
import server/scenarios { anonymous, as_user, becomes_true, Reply, start_command, TestClient }
import ./camera { Spot }
import ./main

pub fn with_server(scenario: fn()) {
  instructor = ["INSTRUCTOR_NAME=ida", "INSTRUCTOR_PASSWORD=ida password"]
  scenarios.run(main.main, settings: instructor, scenario)
}

// For tests that give each start its own settings, which `start` would carry over.
pub fn with_machine(scenario: fn()) {
  usual = ["PORT=8090", "DATA=data", "INSTRUCTOR_NAME=ida", "INSTRUCTOR_PASSWORD=ida password"]
  scenarios.run(main.main, autostart: false, settings: usual, scenario)
}

// Starts the server with these settings too, takes some steps and kills it.
pub fn serving<T: Owned>(variables: Str, steps: fn() -> T) -> T {
  server = start_command(variables)
  expect becomes_true(10s, () => server.stderr().contains("listening on"))
  outcome = steps()
  server.signal(:kill)
  _ = server.wait_for_exit(10s)
  outcome
}

// Returns the message of a start that these settings have to stop.
pub fn stopped_start(variables: Str) -> Text {
  server = start_command(variables)
  expect server.wait_for_exit(10s) == 2 and not server.stderr().contains("listening on")
  server.stderr()
}

// A status, with the error's code if there is one, as in "409 taken".
pub fn outcome_of(reply: Reply) -> Text {
  if reply.status() < 400 {
    "{reply.status()}"
  } else {
    "{reply.status()} {reply.text_at("error")}"
  }
}

pub fn sign_up(name: Str) -> TestClient {
  as_user(name).with_login(anonymous().post("/join", "name={name}&password={name}+password", :form))
}

pub fn log_in(name: Str) -> TestClient {
  as_user(name)
    .with_login(anonymous().post("/login", "name={name}&password={name}+password", :form))
}

// `code` is JSON, so it needn't be a text.
pub fn join_with(name: Str, code: Str) -> Reply {
  anonymous()
    .post("/join", "\{\"name\":\"{name}\",\"password\":\"{name} password\",\"code\":{code}}")
}

pub fn try_login(name: Str, password: Str) -> Reply {
  anonymous().post("/login", json.object().put("name", name).put("password", password).finish())
}

pub fn change_password(client: TestClient, old_password: Str, new_password: Str) -> Reply {
  body = json.object().put("old_password", old_password).put("new_password", new_password)
  client.post("/password", body.finish())
}

// Changes a password to what it already is, so that `log_in` still works.
pub fn renew_token(client: TestClient) -> TestClient {
  password = "{client.name} password"
  as_user(client.name).with_login(change_password(client, password, password))
}

// Returns the new dish's path.
pub fn start_dish(student: TestClient) -> Text {
  "/dishes/{student.post("/dishes", "").text_at("id")}"
}

// The instructor's path for a student's dish.
pub fn result_of(dish: Str) -> Text { dish.replace("/dishes/", "/results/") }

const whole_dish = `{"x":0,"y":0,"width":1000,"height":1000}`

// A shot's JSON. `light` is its remaining fields, each after a comma.
pub fn shot_with(minute: Int, light: Str, area: Str = whole_dish) -> Text {
  "\{\"minute\":{minute},\"area\":{area}{light}}"
}

pub fn shot(minute: Int, brightness: Int = 20, area: Str = whole_dish) -> Text {
  shot_with(minute, ",\"brightness\":{brightness}", area)
}

pub fn shot_by_intensity(minute: Int, intensity: Int) -> Text {
  shot_with(minute, ",\"intensity\":{intensity}")
}

pub fn take_pictures(
  student: TestClient,
  dish: Str,
  shots: [Text],
  pictures_before: Int? = none,
) -> Reply {
  place = if pictures_before is some(count) { ",\"pictures_before\":{count}" } else { "" }
  student.post("{dish}/pictures", "\{\"shots\":[{shots.join(",")}]{place}}")
}

fn read_spot(spot: json.Node) -> Spot {
  (x, y) = (spot.at("x").int(), spot.at("y").int())
  Spot { x, y, intensity: spot.at("intensity").int(), size: spot.at("size").int() }
}

// Takes pictures, and returns each one's spots.
pub fn look(student: TestClient, dish: Str, shots: [Text]) -> List<List<Spot>> {
  taken = json.parse(take_pictures(student, dish, shots).body)
  taken.at("pictures").items().map(picture => picture.at("spots").items().map(read_spot))
}

// Returns the path of a new dish that has two pictures, each with six spots or more.
pub fn pictured_dish(student: TestClient) -> Text {
  dish = start_dish(student)
  expect take_pictures(student, dish, [shot(0), shot(1_500)]).status() == 201
  dish
}

pub fn submit(student: TestClient, dish: Str, links: [(Text, Text)]) -> Reply {
  items =
    links.map(((parent, child)) => json.object().put("parent", parent).put("child", child).finish())
  student.post("{dish}/submission", "\{\"links\":[{items.join(",")}]}")
}

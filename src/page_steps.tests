// Steps that the page's scenes share. A scene runs the real page against the real server.
import json
import test_tabs { BrowserTab, css, open_tab, role }
import server/scenarios { TestClient, anonymous, as_user }
import ./main
import ./route_steps
import ../share/stage { whole_dish }
import ../share/wire { Brightness, PicturePage, PictureView, Shot, SubmissionView }

pub const join_code = "spring-class"

pub fn play(scene: fn()) {
  settings = [
    "JOIN_CODE=spring-class",
    "INSTRUCTOR_NAME=ida",
    "INSTRUCTOR_PASSWORD=a long password",
  ]
  scenarios.run(main.main, settings: settings, scene)
}

pub const password = "a long password"

// Makes an account through the routes.
pub fn joined(name: Str) -> TestClient {
  body = json.object().put("name", name).put("password", password).put("code", join_code)
  as_user(name).with_login(anonymous().post("/join", body.finish()))
}

pub const newer_password = "a newer password"

// Changes it to `newer_password` through the routes, which kills the token of every tab. Returns a
// client that has the new token.
pub fn change_password(student: TestClient) -> TestClient {
  student.with_login(route_steps.change_password(student, password, newer_password))
}

pub fn log_in(tab: BrowserTab, name: Str, secret: Str = password) {
  tab.type("Name", name)
  tab.type("Password", secret)
  tab.click("Log in")
}

// Logs in at this address, in a browser of the person's own.
pub fn visit_as(name: Str, address: Str) -> BrowserTab {
  tab = open_tab(address, browser: name)
  log_in(tab, name)
  tab
}

pub fn refusals(tab: BrowserTab) -> List<Text> { tab.texts(role(:alert)) }

// Starts a dish through the routes, and returns its id.
pub fn new_dish(student: TestClient) -> Text { student.post("/dishes", "").text_at("id") }

// What the page calls the dish.
pub fn name_of(id: Str) -> Text { "Dish {id.last_bytes(6)}" }

data Schedule is json.Json { shots: List<Shot> }

// Takes pictures of the whole dish through the routes.
pub fn photograph(student: TestClient, id: Str, minutes: [Int], brightness: Brightness = 30) {
  shots = minutes.map(minute => Shot { minute, area: whole_dish, brightness })
  expect student.post("/dishes/{id}/pictures", json.encode(Schedule { shots })).status() == 201
}

pub fn saved_pictures(student: TestClient, id: Str) -> List<PictureView> {
  json.decode<PicturePage>(student.get("/dishes/{id}/pictures").body).pictures
}

// Submits through the routes. Each link is a mother's label and a daughter's.
pub fn submit(student: TestClient, id: Str, links: [(Text, Text)]) {
  expect route_steps.submit(student, "/dishes/{id}", links).status() == 201
}

pub fn submitted(student: TestClient, id: Str) -> SubmissionView {
  json.decode<SubmissionView>(student.get("/dishes/{id}/submission").body)
}

// The numbers of the pictures that are shown, from left to right.
pub fn shown_numbers(tab: BrowserTab) -> List<Int> {
  tab.texts(css("figure h3"))
    .filter_map(title => title.trim_prefix("Picture ").replace(",", "").to_int())
}

// Chooses a spot of the first or second picture, while those two are shown.
pub fn choose(tab: BrowserTab, label: Str) {
  list = if label.starts_with("p1") { "Spot on the left" } else { "Spot on the right" }
  tab.type(list, label)
}

pub fn link(tab: BrowserTab, mother: Str, daughter: Str) {
  choose(tab, mother)
  tab.click("Use as mother (M)")
  choose(tab, daughter)
  tab.click("Link as daughter (D)")
}

pub fn confirm(tab: BrowserTab) {
  tab.click("Submit…")
  tab.click("Submit for good")
}

pub fn listed_links(tab: BrowserTab) -> List<Text> { tab.texts(css(".links li > span")) }

// Ann, at a dish that has two pictures with six spots or more.
pub fn at_pictured_dish(scene: fn(TestClient, Text, BrowserTab)) {
  play(() => {
    ann = joined("ann")
    id = new_dish(ann)
    photograph(ann, id, [0, 1_500])
    scene(ann, id, visit_as("ann", "/dish/{id}"))
  })
}

pub const take_shots = "Take the shots"

pub const dish_changed = "The dish has changed since that forecast, so no shots were taken. "
  + "Check its new pictures and forecast before you press again."

// Ann, at a new dish of hers.
pub fn at_new_dish(scene: fn(TestClient, Text, BrowserTab)) {
  play(() => {
    ann = joined("ann")
    id = new_dish(ann)
    scene(ann, id, visit_as("ann", "/dish/{id}"))
  })
}

pub fn count(student: TestClient, id: Str) -> Int { student.get("/dishes/{id}").int_at("pictures") }

pub fn fill(tab: BrowserTab, entries: [(Str, Str)]) {
  for (field, text) in entries { tab.type(field, text) }
}

pub fn brightnesses(student: TestClient, id: Str) -> List<Int> {
  saved_pictures(student, id).map(picture => picture.shot.brightness)
}

// What can become of one write.
pub type Fault = no_fault | lost_request | lost_reply | late_request | late_reply | repeat

// The page gives up on a request long before a late one ends, which takes a minute. The scene fails
// if no request meets the fault, unless it's optional.
pub fn set_fault(tab: BrowserTab, fault: Fault, optional: Bool = false) {
  tab.set_network(
    mode: match fault {
      :no_fault => :ok
      :lost_request => :lost_request(1)
      :lost_reply => :lost_reply(1)
      :late_request => :late_request(60s)
      :late_reply => :late_reply(60s)
      :repeat => :repeat(60s)
    },
    optional: optional,
  )
}

pub fn try_again_if_offered(tab: BrowserTab) {
  if tab.is_visible(role(:button, "Try again")) { tab.click("Try again") }
}

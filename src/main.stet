// Cells Under Scarce Light: a service on which students practice following dividing cells.
//
// What must never happen, and what stops it. NOTES.md has the rules in a student's words.
// - Light touches a cell outside its area: the claims on `Dish.take_picture` and in colony.stet.
// - A shot by intensity lights cells otherwise than its picture says: it becomes a plain `Shot`
//   before it reaches the dish, and the claims on `replies.take_pictures`.
// - The brightness that's chosen tells of the cells: the claims on `replies.settle_schedule`.
// - A spot is recorded against the wrong cell: the claims on `photograph` and `Dish.take_picture`.
// - A label gives a cell away: the claims on `Picture` and `picture_view`.
// - Any other reply or refusal gives one away: privacy.stet.
// - A refusal's timing gives a look that costs no light: `replies.has_not_looked`.
// - A link is scored twice, not at all or in another dish: the claims on `replies.submit`,
//   `Dish.submit` and `scoring.mark`.
// - A picture, its light or a submission is taken back: `State.rules`.
// - One dish gives away another, or its own noise: the claims on seeds in student_routes.stet.
// - A student sees or changes another's dish: `Private` rows, access.stet and `State.rules`.
// - The truth reaches a student, or anyone too early: `Dish.truth` and the limits in package.stet.
// - Someone joins without the code: the claims on `accounts.join` and `JoinCode.check`, and below.
// - A token outlives a new password or a shutting out: server/members ends them in the same change.
// - Someone is served, or let back in, against the operator's settings: the claims below.
// - Managing an account changes a dish or a role: `State.rules` and the limits in package.stet.
// - The page spends light twice: the stored order and its key, in site/src/ordering.stet.
// - It spends light on a dish that has changed since its forecast: the order's `pictures_before`,
//   `Dish.check_schedule` and the claims in `student_routes.take_pictures`.
// - It says that a series was taken when it wasn't: only the server's answer to that order's key
//   counts, in `Order.fate_after`.
// - It says that a failed write was saved: site/src/save_notices.stet, which is on every screen.
// - It submits other links than it listed: site/src/submitting.stet, and the limits in
//   package.stet.
// - It passes off another list's score as that of the confirmed links: `submitting.submitter`.
// - It gives a cell away, or shows one student's work to the next: it has only these routes, and
//   stores nothing outside the account's own areas.

import cores
import settings
import system
import server/account
import server/auth
import server/built_page
import server/config
import server/http
import server/members
import server/private_rows
import server/saved_state
import ./access
import ./accounts
import ./camera
import ./colony
import ./dish
import ./instructor_routes
import ./join_code
import ./page_routes
import ./privacy
import ./replies
import ./shut_out
import ./state { database }
import ./student_routes
import ../share/wire { instructor_role }

// A stored row can be read only through these functions, whichever route asks.
claim never uses private_rows.read_as except [
  access.viewer_for,
  access.writer_for,
  access.progress,
  access.comparison,
]

// Light falls only as a picture is taken, and no picture is taken without it.
claim never uses colony.Colony.light except [dish.Dish.take_picture]
claim never uses camera.photograph except [dish.Dish.take_picture]

// No other request of a student's works on the cells, so none gives a free look at them.
claim never uses colony.Colony.grow_until except [
  replies.take_pictures,
  replies.submit,
  access.comparison,
]

claim never uses camera.Picture.source except [replies.submit, access.comparison]

// No other route signs anyone up, and so none gets around the code.
claim never uses account.sign_up_with_rules except [accounts.join]

// Only a start lets someone back in, and nothing is served until it has shut out whom it should.
claim never uses members.enable except [shut_out.apply_settings]
claim before http.serve { shut_out.apply_settings returned _ }

fn add_routes(edit router: http.Router<Text>) {
  accounts.add_routes(edit router)
  student_routes.add_routes(edit router)
  instructor_routes.add_routes(edit router)
  router.health("/healthz", () => true)
}

fn sign_in(request: http.SignInRequest) -> auth.SignIn<Text> {
  members.identify_caller(request, database.members())
}

// HOSTS lists the names that the server answers to, and DATA is the folder for its data.
fn main() {
  system.private_file_modes()  // so that this machine's other users can't read what it saves
  host = settings.host("HOST") else "127.0.0.1"
  port = settings.port("PORT") else 8080

  http_config = http.Config {
    max_body: 256 * 1_024,  // enough for all of a dish's shots at once
    staff_role: instructor_role,
    logged_params: ["id"],  // The log shows each write's :id, so it mustn't be a secret.
  }

  // Check the settings first, since opening the data may upgrade it, and that can't be undone.
  http_config.validate(host)
  code = join_code.from_settings()
  page = built_page.load()
  with saved_state.Store = database.open(), settings.Given = settings.give(code) {
    // This comes first, so that a start which it stops adds no instructor.
    shut_out.apply_settings()
    members.add_admin_from_env("INSTRUCTOR_NAME", "INSTRUCTOR_PASSWORD", database, instructor_role)

    // Up to four cores serve requests. They share what's provided above, and each has its own
    // copy of anything that's created inside this call.
    cores.each(config.core_count(port), _ => {
      http.serve(host, port, http_config, sign_in, http.coded_errors, router => {
        add_routes(edit router)
        page_routes.add_routes(edit router, page)
      }, store: database.upkeep())
    })
  }
}

// Signing up, logging in and out, and changing a password.
import error
import settings
import unicode
import server/account
import server/http { Anyone, NoLimit, Request, Response, SignedIn }
import server/members
import server/verbs { Verbs }
import ./join_code { JoinCode }
import ./state { database }

pub fn add_routes(edit router: http.Router<Text>) {
  router.write("POST /logout", log_out)

  // These hash a password, so they get a longer time limit.
  router.with(members.slow, group => {
    group.write("POST /join", join)
    group.write("POST /login", log_in)
    group.write("POST /password", change_password)
  })
}

// server/members limits these two itself, apart from wrong codes (see README.md). Give any other
// route that lets anyone write a rate limit.
fn join(_: Anyone<NoLimit>, request: Request) -> Response {
  // The code comes first, or a 409 would tell a stranger which names are taken.
  claim before members.sign_up_by_name(sent, _) { JoinCode.check(_, sent) returned _ }

  settings.Given<JoinCode>.get().check(request)
  members.sign_up_by_name(request, database)
}

fn log_in(_: Anyone<NoLimit>, request: Request) -> Response {
  members.log_in_by_name(request, database)
}

fn log_out(caller: SignedIn<Text>, request: Request) -> Response {
  members.log_out(request, caller, database)
}

// Ends all of the caller's sessions, and begins a new one.
fn change_password(caller: SignedIn<Text>, request: Request) -> Response {
  old_password = account.password_in(request, "old_password")
  new_password = account.password_in(request, "new_password")
  members.new_password(request, caller, old_password, new_password, database, (_, member) => {
    if is_new_password_the_name(request, member.name) {
      fail error.bad_request("the password can't be your name", code: "bad_password")
    }

    member.to_response()
  })
}

// Joining refuses a password that's the account's name, but `members.new_password` doesn't.
fn is_new_password_the_name(request: Request, name: Str) -> Bool {
  // This fails for a password with a NUL, which no name has.
  password = account.text_in(request, "new_password") catch _ { return false }
  unicode.name_key(password) == unicode.name_key(name)
}

// The code that a facility may ask of whoever joins.
import error
import settings
import sha256
import server/account
import server/http { Request }

const min_chars = 8

// Only the code's hash is kept, so it can't reach a reply or a log, and comparing it takes the same
// time whatever its length. It's none if anyone may join.
pub type JoinCode { hash: [u8; 32]? }

pub fn from_settings() -> JoinCode {
  code = settings.secret("JOIN_CODE")
  if code is some(given) and given.expose().char_count() >= min_chars {
    return JoinCode { hash: sha256.sha256(given.expose()) }
  }

  // `secret` takes an empty setting for a missing one, which would leave joining open.
  if code is none and not Env.names().has("JOIN_CODE") { return JoinCode { hash: none } }
  fail settings.invalid("JOIN_CODE", "has to have at least {min_chars} characters")
}

pub fn JoinCode.check(self, request: Request) {
  claim if @hash is none { succeeds }
  claim if @hash is some(expected) {
    succeeds == (any account.text_in(_, field) returned sent {
      field == "code" and sha256.sha256(sent) == expected
    })
  }

  hash = @hash else return

  // A code that's missing, or isn't text, is a wrong one.
  sent = account.text_in(request, "code") catch _ { fail bad_code() }
  if not sha256.constant_time_eq(sha256.sha256(sent), hash) { fail bad_code() }
}

fn bad_code() -> error.Error {
  error.forbidden("the code is missing or wrong", code: "bad_code")
}

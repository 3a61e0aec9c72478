// Shutting an account out, and letting it back in, as the server starts.
import settings
import server/members { Members }
import server/rules
import ./state { database }

// Does what SHUT_OUT and LET_IN ask, or neither if one is at fault.
pub fn apply_settings() {
  // `settings.text` would ignore an empty one, and its operator might think that someone was out.
  (name_out, name_in) = (Env.get("SHUT_OUT"), Env.get("LET_IN"))
  if name_out is none and name_in is none { return }

  accounts = database.members()
  leaving = if name_out is some(name) { some(account_id(accounts, name, "SHUT_OUT")) } else { none }
  returning = if name_in is some(name) { some(account_id(accounts, name, "LET_IN")) } else { none }
  if leaving == returning {
    fail settings.invalid("SHUT_OUT", "names the same account as LET_IN")
  }

  database.change(rules.no_caller(), (_, tx) => {
    tx.allow_when_full()  // The account may be the one that filled the server.
    if leaving is some(id) {
      members.disable(edit tx, id, members.allowed_by_app(), database)
    }

    if returning is some(id) {
      members.enable(edit tx, id, members.allowed_by_app(), database)
    }
  })
}

// Finds an account as a login does. `by_name` would miss one whose name has an @.
fn account_id(accounts: Members, name: Str, setting: Literal) -> Text {
  accounts.any_by_name(name)?.id else fail settings.invalid(setting, "no account has that name")
}

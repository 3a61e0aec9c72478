// What became of a write. Every mutation returns this, apart from starting a dish and logging out,
// which are safe to repeat.
import calls { CallError }

// A mutation returns this and doesn't fail, since after one that fails as uncertain, the page stops
// the next press even if it's meant.
pub type Fate =
  | done
  | refused(Text)  // It's about what was asked, so trying again won't help.
  | not_now(Text)  // It's only about this try.
  | unknown

pub fn fate_of(error: CallError) -> Fate {
  if error.code == "already_done" { return :done }
  match error.kind {
    :invalid | :not_found => :refused(error.message)
    :signed_out | :forbidden | :unreachable | :failed => :not_now(error.message)
    :uncertain => :unknown
  }
}

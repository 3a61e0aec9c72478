// Puts the server's refusals in plain sentences.
import calls { CallError, CallErrorKind }
import json { Json }
import ./series { Series }

data Problem is Json { error: Text, message: Text }

// The server's own messages are mostly plain enough, but aren't written as sentences.
fn sentence(problem: Problem) -> Text {
  match problem.error {
    "bad_code" => "That joining code is wrong. Ask your instructor for the right one."
    "taken" => "That name is taken. If it's yours, log in."
    "not_found" => "That dish wasn't found."
    "in_the_past" => "The dish is already past that minute, and time only runs forward."
    "dish_changed" => "The dish has changed since that forecast, so no shots were taken. "
      + "Check its new pictures and forecast before you press again."
    "too_many_pictures" => "That's too many shots, since a dish can have only 1,000 pictures."
    "already_submitted" => "This dish has already been submitted, so it can't be changed."
    "not_submitted" => "That dish hasn't been submitted, so its true tree can't be shown yet."
    "forbidden" => "Only an instructor can see that."
    else => {
      message = problem.message.trim_suffix(".")
      first = message.first_bytes(1)
      "{first.upper_ascii()}{message.trim_prefix(first)}."
    }
  }
}

// What's said in place of `dish_changed`, if it may be that series' own pictures that changed it.
pub fn too_late_to_find_out(series: Series) -> Text {
  "The dish has changed, and it's too late to find out whether your {series.name()} went through. "
    + "Look at its pictures before you take more."
}

// An error that the server didn't word, such as a lost reply, keeps its usual message.
pub fn explained(error: CallError) -> CallError {
  problem = json.try_decode<Problem>(error.reply else "") else return copy error

  // A server that's full or busy has saved nothing, though a 5xx usually leaves that open.
  if error.status == 507 or (error.status == 503 and error.retry_after is not none) {
    return calls.unreachable("The server is too full or busy to do that now. Try again later.")
  }

  CallError { ..error, message: sentence(problem), code: problem.error }
}

test "a full server's refusal says that nothing was saved, and a fault's doesn't" {
  reply = `{"error":"any","message":"it went wrong"}`
  (status, retry_after, kind) = each<(Int, Int?, CallErrorKind)>(
    (507, none, :unreachable),
    (503, some(5), :unreachable),
    (503, none, :uncertain),
    (500, none, :uncertain),
  )

  expect explained(CallError { kind: :uncertain, message: "", status, retry_after, reply }).kind
    == kind
}

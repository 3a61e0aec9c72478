// Puts the server's refusals in plain sentences.
import calls { CallError }
import json { Json }

data Problem is Json { error: Text, message: Text }

// The server's own messages are mostly plain enough, but aren't written as sentences.
fn sentence(problem: Problem) -> Text {
  match problem.error {
    "bad_code" => "That joining code is wrong. Ask your instructor for the right one."
    "taken" => "That name is taken. If it's yours, log in."
    "not_found" => "That dish wasn't found."
    else => {
      message = problem.message.trim_suffix(".")
      first = message.first_bytes(1)
      "{first.upper_ascii()}{message.trim_prefix(first)}."
    }
  }
}

// An error that the server didn't word, such as a lost reply, keeps its usual message.
pub fn explained(error: CallError) -> CallError {
  problem = json.try_decode<Problem>(error.reply else "") else return copy error
  CallError { ..error, message: sentence(problem), code: problem.error }
}

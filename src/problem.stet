// Why a request wasn't carried out, as its client is told.
import json
import ./version { Refusal }

const maybe_made = "the change may or may not have been made"

// Every case but `outcome_unknown` tells the client that nothing was changed.
pub type Problem =
  | bad_request(why: Text)
  | unknown_version(Int)
  | refused(Refusal)
  | stale_revision  // An update names another revision than the one that the daemon read.
  | unavailable(why: Text)
  | service_error(ServiceError)  // It's a rejection of a write, or any error in answer to a read.
  | outcome_unknown(Doubt)

// Why a write may have been made.
pub type Doubt =
  | unanswered
  | service_error(ServiceError)  // This isn't a known rejection.
  | then_refused(Refusal)        // An update's write went unanswered, and its next try was refused.

// Any error that the service replied with. `newer_field` is one that the client can't see.
pub data ServiceError {
  word: Text,
  field: Text? = none,
  newer_field: Text? = none,
  message: Text? = none,
}

pub fn Problem.json(self) -> Text {
  (match self {
    :bad_request(why) => error_line("bad_request").text("message", why)
    :unknown_version(number) =>
      error_line("unknown_version").text("message", "version {number} isn't served")
    :refused(refusal) =>
      error_line("refused").text("field", refusal.field).text("message", refusal.reason.message)
    :stale_revision => error_line("conflict")
    :unavailable(why) => error_line("unavailable").text("message", why)
    :service_error(given) => with_details(error_line(given.word), given)
    :outcome_unknown(doubt) => with_doubt(error_line("outcome_unknown"), doubt)
  }).finish()
}

fn error_line(word: Str) -> json.Writer { json.object().put("ok", false).text("error", word) }

fn with_doubt(take line: json.Writer, doubt: Doubt) -> json.Writer {
  match doubt {
    :unanswered => line.text("message", maybe_made)
    :service_error(given) => with_details(line.text("service_error", given.word), given)
    :then_refused(refusal) => line
      .text("field", refusal.field)
      .text("message", "{maybe_made}, and can't be tried again: {refusal.reason.message}")
  }
}

fn with_details(take line: json.Writer, given: ServiceError) -> json.Writer {
  if given.field is some(name) { line = line.text("field", name) }
  if given.newer_field is some(name) { line = line.text("newer_field", name) }
  if given.message is some(text) { line = line.text("message", text) }
  line
}

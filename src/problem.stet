// Why a request wasn't carried out, as its client is told.
import json
import ./version { Refusal }

const maybe_made = "the change may or may not have been made"

pub type Problem =
  | bad_request(why: Text)
  | unknown_version(Int)
  | refused(Refusal)
  | outcome_unknown(Doubt)  // A write may have been made.
  | unavailable(why: Text)  // Nothing was changed.
  | rejected(Rejection)

pub type Doubt =
  | unanswered
  | service_error(Rejection)  // This isn't a known rejection.
  | then_refused(Refusal)     // An update's write went unanswered, and its next try was refused.

// An error that the service replied with. `newer_field` is one that the client can't see.
pub data Rejection {
  error: Text,
  field: Text? = none,
  newer_field: Text? = none,
  message: Text? = none,
}

pub fn Problem.json(self) -> Text {
  told = @as_rejection()
  var reply = json.object().put("ok", false).text("error", told.error)
  if self is :outcome_unknown(:service_error(given)) {
    reply = reply.text("service_error", given.error)
  }

  if told.field is some(name) { reply = reply.text("field", name) }
  if told.newer_field is some(name) { reply = reply.text("newer_field", name) }
  if told.message is some(text) { reply = reply.text("message", text) }
  reply.finish()
}

fn Problem.as_rejection(self) -> Rejection {
  match self {
    :bad_request(why) => Rejection { error: "bad_request", message: why }
    :unknown_version(number) => Rejection {
      error: "unknown_version",
      message: "version {number} isn't served",
    }
    :refused(refusal) => Rejection {
      error: "refused",
      field: refusal.field,
      message: refusal.reason.message,
    }
    :outcome_unknown(:service_error(given)) => Rejection { ..given, error: "outcome_unknown" }
    :outcome_unknown(:unanswered) => Rejection { error: "outcome_unknown", message: maybe_made }
    :outcome_unknown(:then_refused(refusal)) => Rejection {
      error: "outcome_unknown",
      field: refusal.field,
      message: "{maybe_made}, and can't be tried again: {refusal.reason.message}",
    }
    :unavailable(why) => Rejection { error: "unavailable", message: why }
    :rejected(rejection) => rejection
  }
}

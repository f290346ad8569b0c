// Why a request wasn't carried out, as its client is told.
import json

pub type Problem =
  | bad_request(why: Text)
  | unknown_version(Int)
  | unavailable(why: Text)  // The service wasn't reached, and nothing was changed.
  | rejected(Rejection)

// An error that the service replied with.
pub data Rejection { error: Text, field: Text? = none, message: Text? = none }

pub fn Problem.json(self) -> Text {
  match self {
    :bad_request(why) => error_json("bad_request", none, why)
    :unknown_version(number) => error_json("unknown_version", none, "version {number} isn't served")
    :unavailable(why) => error_json("unavailable", none, why)
    :rejected(rejection) => error_json(rejection.error, rejection.field, rejection.message)
  }
}

fn error_json(error: Str, field: Str?, message: Str?) -> Text {
  var reply = json.object().put("ok", false).text("error", error)
  if field is some(name) { reply = reply.text("field", name) }
  if message is some(text) { reply = reply.text("message", text) }
  reply.finish()
}

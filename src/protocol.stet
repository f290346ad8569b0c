// The lines that cross the two sockets. The envelope is the same in every version, and only the
// record inside it differs.
import json
import ./problem { Problem, ServiceError }
import ./record { Record }

pub data Request { version: Int, key: Text, action: Action }

// An update replaces the whole record. A write that has a revision is made only if that's still the
// record's.
pub type Action = get | create(Record) | update(Record, revision: Int?) | delete(revision: Int?)

// What a client is told.
pub type Answer = done(Outcome) | failed(Problem)

// What the service says.
pub type Reply = done(Outcome) | error(ServiceError)

pub data Outcome {
  version: Int,
  revision: Int? = none,
  record: Record? = none,
  unreadable_field: Text? = none,  // This is why a write that was made has no record.
}

pub fn parse_request(line: [u8]) -> Request fails Problem {
  read_request(json.parse(line).root()) catch e { fail Problem.bad_request(e.public_message()) }
}

// A member that isn't known here is an error, since dropping it could change what was asked.
fn read_request(root: json.Node) -> Request fails json.Error {
  // Taking this as left out would make a write unconditional.
  if root.get("revision") is some(revision) and revision.value() is :null {
    fail revision.error("can't be null")
  }

  envelope: [Str] = ["version", "op", "key"]
  action: Action = match root.at("op").text() {
    "get" => {
      root.deny_unknown_names(envelope)
      :get
    }
    "create" => {
      root.deny_unknown_names(envelope + ["record"])
      :create(record.parse(root.at("record")))
    }
    "update" => {
      root.deny_unknown_names(envelope + ["record", "revision"])
      :update(record.parse(root.at("record")), root.at("revision").opt_int())
    }
    "delete" => {
      root.deny_unknown_names(envelope + ["revision"])
      :delete(root.at("revision").opt_int())
    }
    else => fail root.at("op").error("must be get, create, update or delete")
  }

  :text(key) = record.Value.of(root.at("key")) else fail root.at("key").error("must be a string")
  Request { version: root.at("version").opt_int(min: 1) else 1, key, action }
}

pub fn Request.json(self) -> Text {
  line = json.object().put("version", @version).put("key", @key)
  match @action {
    :get => line.text("op", "get").finish()
    :create(fields) => line.text("op", "create").raw("record", record.to_json(fields)).finish()
    :update(fields, revision) => {
      with_revision(line.text("op", "update"), revision)
        .raw("record", record.to_json(fields))
        .finish()
    }
    :delete(revision) => with_revision(line.text("op", "delete"), revision).finish()
  }
}

pub fn parse_reply(line: [u8]) -> Reply fails json.Error {
  doc = json.parse(line)
  if not doc.at("ok").bool() {
    return :error(ServiceError {
      word: doc.at("error").text(),
      field: doc.at("field").as_text(),
      message: doc.at("message").as_text(),
    })
  }

  :done(Outcome {
    version: doc.at("version").int(),
    revision: doc.at("revision").opt_int(),
    record: if doc.at("record").has_value() { record.parse(doc.at("record")) } else { none },
  })
}

pub fn Answer.json(self) -> Text {
  match self {
    :done(outcome) => outcome.json()
    :failed(why) => why.json()
  }
}

fn Outcome.json(self) -> Text {
  var line = with_revision(json.object().put("ok", true).put("version", @version), @revision)
  if @record is some(fields) { line = line.raw("record", record.to_json(fields)) }
  if @unreadable_field is some(field) { line = line.text("unreadable_field", field) }
  line.finish()
}

fn with_revision(take line: json.Writer, revision: Int?) -> json.Writer {
  if revision is some(number) { line.put("revision", number) } else { line }
}

import ./record { Value }

type Members = List<(Text, json.Sample)>

fn record_of(members: Members) -> Record {
  Map.of(
    members,
    ((name, sample)) => (name, Value.of(json.parse(json.encode(sample.tree())).root())),
  )
}

type Op = get | create | update(revision: Int?) | delete(revision: Int?)

test "a request is written as one line, which reads back the same" (
  key: Text,
  op: Op,
  members: Members,
) {
  action: Action = match op {
    :get => :get
    :create => :create(record_of(members))
    :update(revision) => :update(record_of(members), revision)
    :delete(revision) => :delete(revision)
  }

  request = Request { version: 3, key, action }
  expect not request.json().has('\n') and parse_request(request.json()) == request
}

test "a reply is written as one line, which reads back the same" (
  version: Int,
  revision: Int?,
  members: Members?,
) {
  outcome = Outcome { version, revision, record: members.map(given => record_of(given)) }
  expect not outcome.json().has('\n') and parse_reply(outcome.json()) == :done(outcome)
}

test "the service's error is passed on as it is" (word: Text, field: Text?, message: Text?) {
  given = ServiceError { word, field, message }
  line = Problem.service_error(given).json()
  expect not line.has('\n') and parse_reply(line) == :error(given)
}

test "an error keeps its word whatever else it has, and its field and message if they're strings" (
  word: Text,
  field: json.Sample,
  message: json.Sample,
  other: json.Sample,
) {
  line = json.object()
    .put("ok", false)
    .text("error", word)
    .raw("field", json.encode(field.tree()))
    .raw("message", json.encode(message.tree()))
    .raw(each("version", "revision", "record", "other"), json.encode(other.tree()))
    .finish()
  expect parse_reply(line)
    == :error(ServiceError { word, field: string_in(field), message: string_in(message) })
}

fn string_in(sample: json.Sample) -> Text? {
  written = json.encode(sample.tree())
  if written.starts_with(`"`) { json.decode<Text>(written) } else { none }
}

test "a request that would have to be guessed at is a bad one" {
  line = each(
    `{"op":"get","key":"k","revision":1}`,
    `{"op":"get","key":1}`,
    `{"op":"get","key":"\ud83d"}`,
    `{"op":"get","key":"k","key":"other"}`,
    `{"op":"get","key":"k","version":0}`,
    `{"op":"get","key":"k","version":"2"}`,
    `{"op":"create","key":"k"}`,
    `{"op":"create","key":"k","record":{},"revision":1}`,
    `{"op":"update","key":"k"}`,
    `{"op":"update","key":"k","record":null}`,
    `{"op":"update","key":"k","record":{},"revison":1}`,
    `{"op":"update","key":"k","record":{},"revision":"1"}`,
    `{"op":"delete","key":"k","record":{}}`,
    `{"op":"delete","key":"k","revision":1.5}`,
  )
  expect parse_request(line) fails :bad_request(_)
}

test "any record may have U+FFFD in a name" (members: Members) {
  fields = record_of(members + [("\u{fffd}", :null)])
  expect record.parse(json.parse(record.to_json(fields)).root()) == fields
}

// A write with no revision is unconditional, so one that was sent must never be dropped.
test "a write has just the revision that it was sent with, or else is a bad request" (
  sample: json.Sample,
) {
  sent = json.encode(sample.tree())
  start = each(`{"op":"update","key":"k","record":{}`, `{"op":"delete","key":"k"`)
  request = parse_request("{start},\"revision\":{sent}}") catch e {
    expect e is :bad_request(why) and why.contains("revision") and sent.to_int() is none
    return
  }

  expect request.action is :update(_, some(revision)) | :delete(some(revision))
    and json.parse(sent).root().as_int() == revision
}

test "a null revision is named, whatever else is wrong with the request" {
  op = each("get", "create", "update", "delete", "purge")
  expect parse_request("\{\"op\":\"{op}\",\"revision\":null}") fails :bad_request(why)
    and why.contains("revision")
}

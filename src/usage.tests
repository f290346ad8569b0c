import ./problem { Problem }
import ./version { Refusal }

fn visit(line: Str, answer: Answer) -> Visit {
  book = rules.parse(`{"version":2,"fields":["a","b"],"upgrades":[]}`)
  Visit.of(book, protocol.parse_request(line), answer, 1000)
}

test "a request is counted under its version, its user and the fields that crossed the socket" {
  var counted = Usage { since: Moment.epoch() }
  now = Clock.now()
  reply = protocol.Outcome { version: 2, record: Map.of_pairs([("a", :null), ("b", :null)]) }
  counted.count(visit(`{"version":2,"op":"create","key":"k","record":{"a":1}}`, :done(reply)), now)
  refusal = Problem.refused(Refusal { field: "b", reason: :no_old_value })
  counted.count(visit(`{"version":2,"op":"get","key":"k"}`, :failed(refusal)), now + 1h)

  expect counted.versions.keys() == [2]
  expect counted.versions[2] == VersionUse {
    last_used: now + 1h,
    requests: 2,
    refused: 1,
    by_user: Map.of_pairs([(1000, 2)]),
    fields: Map.of_pairs([
      ("a", FieldUse { last_used: now, sent: 1, returned: 1 }),
      ("b", FieldUse { last_used: now + 1h, returned: 1, refused: 1 }),
    ]),
  }
}

test "invented versions and fields take up no room" {
  var counted = Usage { since: Moment.epoch() }
  refusal = Problem.refused(Refusal { field: "z", reason: :unknown_field })
  counted.count(
    visit(`{"version":2,"op":"create","key":"k","record":{"z":1}}`, :failed(refusal)),
    Clock.now(),
  )
  counted.count(
    visit(`{"version":7,"op":"get","key":"k"}`, :failed(:unknown_version(7))),
    Clock.now(),
  )
  expect counted.versions.keys() == [2] and counted.versions[2].fields.is_empty()
  expect counted.versions[2].refused == 1 and counted.unrecognized == 1
}

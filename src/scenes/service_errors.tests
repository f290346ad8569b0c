// What a client is told when the service replies with an error.
import json
import server/scenarios
import ../fake_registry { FakeRegistry, Registry }
import ../main { reload, with_daemon }
import ./client { ask, connect, create, delete, get, update }
import ./replies { busy, conflict, exists, found, not_found, unavailable }
import ./samples { each_write, mari, named, rules_with_rejections }

with scenarios, Registry = FakeRegistry.new()

test "a service that works has its rejections passed on" {
  with_daemon(_ => {
    Registry.store("k", mari())
    expect ask(create("\{}")) == exists
    expect ask(delete("9")) == not_found
    expect ask(delete(revision: 0)) == conflict
  })
}

test "a rejection of the service's is passed on, and nothing is sent again" {
  with_daemon(daemon => {
    reload(daemon, rules_with_rejections(`["invalid","busy","Conflict"]`))
    (request, ops, _) = each_write()
    earlier = Registry.stored("k")
    word = each("invalid", "busy", "not_found", "Conflict", "exists", "wrong_version")
    rejection = json.object().put("ok", false).text("error", word).finish()
    if ops == "get update" { Registry.reply_next_with(found(`{}`)) }
    Registry.reply_next_with(rejection)
    expect ask(request) == rejection
    expect Registry.stored("k") == earlier and Registry.received() == ops
  })
}

test "the service's errors name the field as the client knows it" {
  with_daemon(daemon => {
    reload(daemon, rules_with_rejections(`["invalid"]`))
    Registry.reply_next_with(`{"ok":false,"error":"invalid","field":"status","message":"needed"}`)
    expect ask(create("\{}")) == `{"ok":false,"error":"invalid","field":"olek","message":"needed"}`
    Registry.reply_next_with(`{"ok":false,"error":"invalid","field":"email"}`)
    expect ask(create("\{}")) == `{"ok":false,"error":"invalid","newer_field":"email"}`
  })
}

test "an error's message or field is dropped if it isn't a string" {
  with_daemon(_ => {
    Registry.reply_next_with(`{"ok":false,"error":"exists","message":{"et":"olemas"}}`)
    expect ask(create("\{}")) == exists
    Registry.reply_next_with(
      `{"ok":false,"error":"not_found","field":["key"],"message":"no such key"}`
    )
    expect ask(get()) == `{"ok":false,"error":"not_found","message":"no such key"}`
  })
}

test "a create that the service saves and then calls a timeout isn't reported as failed" {
  with_daemon(_ => {
    Registry.spoil_next_write(`{"ok":false,"error":"timeout","message":"db slow"}`)
    expect ask(create(`{"nimi":"Jaan Kask"}`))
      == `{"ok":false,"error":"outcome_unknown","service_error":"timeout","message":"db slow"}`
    expect Registry.received() == "create"
    expect ask(get()).ends_with(`"record":{"nimi":"Jaan Kask"}}`)
  })
}

test "any other error leaves a write's outcome unknown, even one that the daemon uses too" {
  with_daemon(daemon => {
    reload(daemon, rules_with_rejections(`["invalid"]`))
    (request, ops, written) = each_write()
    word = each("unavailable", "refused", "bad_request", "outcome_unknown", "Conflict", "inval", "")
    Registry.spoil_next_write("\{\"ok\":false,\"error\":\"{word}\",\"field\":\"email\"}")
    expect ask(request)
      == `{"ok":false,"error":"outcome_unknown","service_error":"`
        + word
        + `","newer_field":"email"}`
    expect Registry.stored("k") == written and Registry.received() == ops
  })
}

test "an error is a plain failure once the rules list it, even on an open connection" {
  with_daemon(daemon => {
    Registry.store("k", mari())
    var client = connect()
    invalid = `{"ok":false,"error":"invalid","field":"last_name"}`
    request = update(`{"nimi":"Mari Kask","olek":"A"}`)
    Registry.spoil_next_write(invalid)
    expect client.ask(request)
      == `{"ok":false,"error":"outcome_unknown","service_error":"invalid","field":"nimi"}`

    reload(daemon, rules_with_rejections(`["invalid"]`))
    Registry.spoil_next_write(invalid)
    expect client.ask(request) == `{"ok":false,"error":"invalid","field":"nimi"}`
  })
}

test "a timeout is passed on after a read, but not after a delete" {
  with_daemon(_ => {
    Registry.store("k", mari())
    timeout = `{"ok":false,"error":"timeout"}`
    for _ in 0..3 { Registry.reply_next_with(timeout) }
    expect ask(get()) == timeout and ask(update(`{"olek":"L"}`)) == timeout
    expect Registry.received() == "get get"
    expect ask(delete()) == `{"ok":false,"error":"outcome_unknown","service_error":"timeout"}`
  })
}

test "an update isn't written if its read fails" {
  with_daemon(_ => {
    Registry.store("k", `{"email":"mari@example.ee"}`)
    (from_service, reply) = each(
      (busy, busy),
      ("", unavailable),
      (`{"ok":true,"version":3,"revision":1}`, unavailable),
      (`{"ok":true,"version":3,"record":{}}`, unavailable),
      (`{"ok":true,"version":2,"revision":1,"record":{}}`, unavailable),
    )
    Registry.reply_next_with(from_service)
    expect ask(update(`{"olek":"A"}`)) == reply
    expect Registry.received() == "get"
  })
}

test "a long write gets the word of a service that reads only the start of it" {
  with_daemon(each("", "--retry-for 3"), daemon => {
    reload(daemon, rules_with_rejections(`["too_large"]`))
    Registry.store("k", json.object().text("email", "m".repeat(500_000)).finish())
    long_create = create(named("a " + "b".repeat(300_000)), key: "2")
    too_large = `{"ok":false,"error":"too_large"}`
    Registry.reply_to_long_lines_with(too_large)
    expect ask(long_create) == too_large
    expect ask(update(named("Mari Kask"))) == too_large
    Registry.reply_to_long_lines_with(busy)
    expect ask(long_create) == `{"ok":false,"error":"outcome_unknown","service_error":"busy"}`
  })
}

// Changing the rules while clients are connected.
import server/scenarios { wait }
import ../fake_registry { FakeRegistry, Registry }
import ../main { edit_rules, read_report, reload, with_daemon, with_service, with_service_stopped }
import ./client { ask, connect, create, delete, get, update }
import ./replies { has_record, not_found }
import ./samples { named, newest_only_rules, padded, rules_with_rejections, swapped_rules }

with scenarios, Registry = FakeRegistry.new()

test "new rules apply to a connection that's already open" {
  with_daemon(daemon => {
    Registry.store("k", `{"status":"active"}`)
    var client = connect()
    expect client.ask(get()).ends_with(`{"olek":"A"}}`)
    if each(true, false) { reload(daemon, swapped_rules()) } else { edit_rules(swapped_rules()) }
    expect client.ask(get()).ends_with(`{"olek":"L"}}`)
  })
}

test "a bad rules file is logged, and the good rules stay" {
  with_daemon(daemon => {
    Registry.store("k", `{"status":"active"}`)
    var client = connect()
    reload(daemon, each("\{", swapped_rules().replace(`"L"`, `"A"`)))
    wait(3s)
    expect daemon.stderr().contains("rules.json")
    expect client.ask(get()).ends_with(`{"olek":"A"}}`)
  })
}

test "a connection outlasts any bad rules file, even in the middle of a line" {
  with_daemon(daemon => {
    Registry.store("k", `{"status":"active"}`)
    var client = connect()
    client.send_raw(get()[..10])
    swapped = swapped_rules()
    bad: Text? = each(
      none,
      "",
      swapped.trim().trim_suffix("}"),
      swapped.replace(`"version": 3`, `"version": 4`),
      swapped.replace(`"field": "name"`, `"field": "nimi"`),
      swapped.replace(`"EE"`, `{"x":1,"x":2}`),
    )
    reload(daemon, bad)
    wait(3s)
    expect client.ask(get()[10..]).ends_with(`{"olek":"A"}}`)

    // The file is still watched, and the rules that count are those at the end of the line.
    client.send_raw(get()[..10])
    edit_rules(swapped)
    expect client.ask(get()[10..]).ends_with(`{"olek":"L"}}`)
  })
}

test "a rules file of 8 MiB is loaded, and one with a byte more leaves the good rules in force" {
  with_daemon(daemon => {
    Registry.store("k", `{"status":"active"}`)
    var client = connect()
    reload(daemon, padded(swapped_rules(), (8 << 20) + 1))
    expect daemon.stderr().contains("more than 8 MiB")
    expect client.ask(get()).ends_with(`{"olek":"A"}}`)
    reload(daemon, padded(swapped_rules(), 8 << 20))
    expect client.ask(get()).ends_with(`{"olek":"L"}}`)
  })
}

test "a request and its reply use the same rules, wherever a reload falls" {
  with_daemon(daemon => {
    Registry.store("k", `{}`)
    Registry.set_delay(1s)
    var client = connect()
    client.send([update(`{"olek":"A"}`)])
    wait(each(500ms, 1500ms))  // These are during the daemon's read, and during its write.
    reload(daemon, swapped_rules())
    expect client.receive().ends_with(`{"olek":"A"}}`)
    expect Registry.stored("k") == `{"status":"active"}`
    expect client.ask(get()).ends_with(`{"olek":"L"}}`)
  })
}

test "an update keeps its rules through its retries, even if a reload drops its version" {
  with_daemon(daemon => {
    Registry.store("k", `{}`)
    Registry.set_delay(1s)
    var client = connect()
    client.send([update(`{"olek":"A"}`)])
    wait(500ms)
    Registry.store("k", `{"email":"new@example.ee"}`)
    reload(daemon, newest_only_rules)
    expect client.receive() == `{"ok":true,"version":1,"revision":3,"record":{"olek":"A"}}`
    expect Registry.received() == "get update get update"
    expect Registry.stored("k") == `{"email":"new@example.ee","status":"active"}`
    expect client.ask(get()).contains("unknown_version")
    expect read_report().contains("olek      1         1        0")
  })
}

test "a write keeps the rejections that it began with, across a reload" {
  with_daemon(daemon => {
    Registry.spoil_next_write(`{"ok":false,"error":"invalid"}`)
    Registry.set_delay(1s)
    var client = connect()
    client.send([create("\{}")])
    wait(500ms)
    reload(daemon, rules_with_rejections(`["invalid"]`))
    expect client.receive() == `{"ok":false,"error":"outcome_unknown","service_error":"invalid"}`
  })
}

test "rules reload while a request waits, and it keeps those that it began with" {
  with_service_stopped("--retry-for 3", daemon => {
    var client = connect()
    client.send([create(`{"olek":"A"}`)])
    wait(500ms)
    reload(daemon, newest_only_rules)
    expect ask(get()).contains("unknown_version")
    with_service(() => {
      expect has_record(client.receive(), `{"olek":"A"}`)
      expect Registry.stored("k") == `{"country":"EE","status":"active"}`
    })
  })
}

test "a write that's waiting for its turn keeps the rules that it began with" {
  with_daemon(daemon => {
    Registry.stall_next_write("k", 3s)
    var first = connect(), second = connect()
    first.send([delete()])
    wait(500ms)
    second.send([create(named("Jaan Kask"))])
    wait(500ms)
    reload(daemon, swapped_rules())
    expect first.receive() == not_found
    expect has_record(second.receive(), named("Jaan Kask", "A"))
    expect Registry.stored("k")
      == `{"country":"EE","first_name":"Jaan","last_name":"Kask","status":"active"}`
    expect has_record(second.ask(get()), named("Jaan Kask", "L"))
  })
}

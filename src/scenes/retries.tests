// Waiting for a service that's away, with --retry-for.
import sim
import tasks
import server/scenarios { wait }
import ../fake_registry { FakeRegistry, Registry }
import ../main {
  has_been, read_report, saved_requests, with_daemon, with_service, with_service_stopped,
}
import ../report_model
import ./client { ask, connect, create, delete, get, update }
import ./replies {
  busy, conflict, exists, found, has_record, not_found, outcome_unknown, unavailable,
}
import ./samples { each_write, mari, named }

with scenarios, Registry = FakeRegistry.new()

test "a get waits for a service that's stopped, whether or not its socket file is left" {
  with_service_stopped("--retry-for 3", _ => {
    Registry.store("k", mari())
    if each(false, true) { with_service(() => wait(1s)) }
    with_service(1s, () => {
      var client = connect()
      began = Clock.monotonic()
      reply = client.ask(get())
      expect has_record(reply, `{"nimi":"Mari Tamm","olek":"A"}`)
      expect has_been(1s, since: began, slack: 300ms)
    })
  })
}

test "a batch that waits for the service stays in order, and is counted once" {
  with_service_stopped("--retry-for 3", _ => {
    (first, second) = (`{"nimi":"Jaan Kask","olek":"A"}`, `{"nimi":"Jaan Kask","olek":"L"}`)
    with_service(1s, () => {
      var client = connect()
      client.send([create(first), update(second), get()])
      for fields in [first, second, second] { expect has_record(client.receive(), fields) }
    })

    expect Registry.received() == "create get update get"
    report = read_report()
    expect report.contains("Version 1 (old): 3 requests, 0 refused")
    expect report_model.facts_in(report).has("1: nimi 2 3 0 2027-03-01T09")
  })
}

test "clients that wait for the service together all succeed, and the new field survives" {
  with_service_stopped("--retry-for 3", _ => {
    Registry.store("k", `{"email":"old@example.ee"}`)
    Registry.spoil_next_write("")
    requests = [
      update(`{"olek":"A"}`),
      update(`{"email":"new@example.ee"}`, version: 3),
      update(`{"olek":"L"}`),
    ]
    sim.set_max_delay(20ms)  // Otherwise the service may start after the 3 s are up.
    with_service(1s, () => {
      replies = simulate(only: [], () => tasks.map(requests, request => ask(request)))
      expect replies.all(reply => reply.starts_with(`{"ok":true`))
    })

    expect Registry.stored("k") is some(row) and row.starts_with(`{"email":"new@example.ee"`)
    wait(6s)
    expect saved_requests() == 2
  })
}

test "a get is sent again after each hang-up and a pause, and gets one reply" {
  with_daemon("--retry-for 3", _ => {
    Registry.store("k", mari())
    for _ in 0..2 { Registry.reply_next_with("") }
    var client = connect()
    began = Clock.monotonic()
    reply = client.ask(get())
    expect has_record(reply, `{"nimi":"Mari Tamm","olek":"A"}`)
    expect has_been(200ms, since: began, slack: 400ms)
    _ = Net.shutdown(client.socket)
    expect client.receive() == "closed" and Registry.received() == "get get get"
  })
}

test "an update's write is sent again after a hang-up, and keeps the hidden fields" {
  with_daemon("--retry-for 3", _ => {
    Registry.store("k", mari())
    Registry.reply_next_with(found(mari()))
    Registry.reply_next_with("")
    sent = `{"nimi":"Mari Kask","olek":"L"}`
    expect has_record(ask(update(sent)), sent)
    expect Registry.stored("k") == mari("Kask", "closed")
    expect Registry.received() == "get update update"
  })
}

test "nothing is sent again after an error, a reply that can't be used, or silence" {
  with_daemon("--retry-for 10", _ => {
    Registry.store("k", mari())
    expect ask(create("\{}")) == exists
    Registry.reply_next_with(busy)
    expect ask(get()) == busy
    Registry.reply_next_with("nonsense")
    expect ask(get()) == unavailable
    Registry.set_delay(6s)
    expect ask(get()) == unavailable and ask(delete()) == outcome_unknown
    expect Registry.received() == "create get get get delete"
  })
}

test "an error that repeats a name is a reply that can't be used, and nothing is sent again" {
  with_daemon("--retry-for 3", _ => {
    Registry.store("1", mari())
    for _ in 0..2 {
      Registry.reply_next_with(`{"ok":false,"error":"exists","error":"busy"}`)
    }

    expect ask(create(named("Jaan Kask"), key: "2")) == outcome_unknown
    expect ask(get("1")) == unavailable
    expect Registry.received() == "create get"
  })
}

test "with no time to retry for, a request fails at once, and is sent once" {
  with_service_stopped(each("", "--retry-for 0"), _ => {
    var client = connect()
    began = Clock.monotonic()
    reply = client.ask(get())
    expect reply == unavailable and has_been(0s, since: began, slack: 100ms)
    with_service(() => {
      Registry.reply_next_with("")
      expect client.ask(create("\{}")) == outcome_unknown and Registry.received() == "create"
    })
  })
}

test "each request has its own time to wait, and others are answered meanwhile" {
  with_service_stopped("--retry-for 3", _ => {
    _ = tasks.all(
      () => {
        var client = connect()
        for request in [get(), create("\{}")] {
          began = Clock.monotonic()
          reply = client.ask(request)
          expect reply == unavailable and has_been(3s, since: began, slack: 300ms)
        }
      },
      () => {
        _ = tasks.sleep(1s)
        var other = connect()
        began = Clock.monotonic()
        reply = other.ask("nonsense")
        expect reply.starts_with(`{"ok":false,"error":"bad_request"`)
        expect has_been(0s, since: began, slack: 100ms)
      },
    )
  })
}

test "the time to wait begins at a request's first failure, and its read and write share it" {
  with_daemon("--retry-for 3", _ => {
    Registry.store("k", `{}`)
    Registry.set_delay(2s)
    for _ in 0..3 { Registry.reply_next_with("") }
    Registry.reply_next_with(found(`{}`))
    for _ in 0..100 { Registry.reply_next_with("") }
    var client = connect()
    began = Clock.monotonic()
    reply = client.ask(update(`{"olek":"A"}`))
    expect reply == outcome_unknown and has_been(3s, since: began, slack: 300ms)
  })
}

test "a slow read doesn't use up the time that its write may wait" {
  with_daemon("--retry-for 1", _ => {
    Registry.store("k", `{}`)
    Registry.set_delay(4s)
    Registry.reply_next_with(found(`{}`))
    Registry.reply_next_with("")
    expect has_record(ask(update(`{"olek":"A"}`)), `{"olek":"A"}`)
  })
}

test "a write that only had to wait for the service has its rejection passed on" {
  with_service_stopped("--retry-for 3", _ => with_service(1s, () => {
    expect ask(delete()) == not_found and Registry.received() == "delete"
  }))
}

test "a hang-up on an update's read leaves no doubt that its write failed" {
  with_daemon("--retry-for 3", _ => {
    Registry.reply_next_with("")
    expect ask(update(`{"olek":"A"}`)) == not_found and Registry.received() == "get get"
  })
}

test "a write that's made and hung up on isn't reported as failed for finding its own work" {
  with_daemon("--retry-for 3", _ => {
    (request, ops, written) = each_write(update_revision: 1)
    Registry.spoil_next_write("")
    expect ask(request) == outcome_unknown
    expect Registry.stored("k") == written
    expect Registry.received() == "{ops} {ops.trim_prefix("get ")}"
  })
}

test "a write that's hung up on isn't reported as failed when the service stays away" {
  with_service_stopped("--retry-for 3", _ => {
    (request, _, written) = each_write()
    Registry.spoil_next_write("")
    var client = connect()
    with_service(() => {
      client.send([request])
      wait(50ms)
    })

    expect client.receive() == outcome_unknown and Registry.stored("k") == written

    // The doubt is that request's alone.
    expect client.ask(request) == unavailable
  })
}

// Sends an update whose write is made and hung up on, runs `meanwhile`, and returns the reply.
fn update_across_hang_up(meanwhile: fn()) -> Text {
  Registry.store("k", mari())
  Registry.spoil_next_write("")
  var client = connect()
  client.send([update(`{"nimi":"Mari Kask","olek":"L"}`)])
  wait(50ms)
  expect Registry.stored("k") == mari("Kask", "closed")
  meanwhile()
  client.receive()
}

test "an update that conflicts with its own write starts again, and keeps a newer hidden field" {
  with_daemon("--retry-for 3", _ => {
    newer = mari("Kask", "closed", email: "new@example.ee")
    reply = update_across_hang_up(() => Registry.store("k", newer))
    expect has_record(reply, `{"nimi":"Mari Kask","olek":"L"}`) and Registry.stored("k") == newer
    expect Registry.received() == "get update update get update"
  })
}

test "an update that's refused after a hang-up names the field, and isn't reported as failed" {
  with_daemon("--retry-for 3", _ => {
    reply = update_across_hang_up(() => Registry.store("k", mari("Kask", "suspended")))
    expect reply.starts_with(`{"ok":false,"error":"outcome_unknown","field":"olek",`)
    expect Registry.stored("k") == mari("Kask", "suspended")
    expect read_report().contains("Version 1 (old): 1 request, 0 refused")
  })
}

test "an update's doubt outlasts its next read, and its last conflict" {
  with_daemon("--retry-for 3", _ => {
    replies: List<Text> = each(
      [conflict, not_found],
      [conflict, busy],
      [conflict, "nonsense"],
      [conflict] + List.filled_by(38, i => if i % 2 == 0 { found(`{}`) } else { conflict }),
    )
    reply = update_across_hang_up(() => {
      for line in replies { Registry.reply_next_with(line) }
    })

    expect reply == outcome_unknown
  })
}

test "an error that isn't a rejection is still named after a hang-up" {
  with_daemon("--retry-for 3", _ => {
    expect update_across_hang_up(() => Registry.reply_next_with(`{"ok":false,"error":"timeout"}`))
      == `{"ok":false,"error":"outcome_unknown","service_error":"timeout"}`
  })
}

// What an update keeps of the stored record, and how it races with other writers.
import tasks
import server/scenarios { wait }
import ../fake_registry { FakeRegistry, Registry }
import ../main { saved_requests, with_daemon }
import ./client { ask, connect, update }
import ./replies { conflict, found, not_found, refuses }
import ./samples { each_write }

with scenarios, Registry = FakeRegistry.new()

test "an update keeps the fields that its client can't see, declared or not" {
  with_daemon(_ => {
    Registry.store("k", `{"country":"FI","email":"m@example.ee","score":1.10,"status":"active"}`)
    expect ask(update(`{"nimi":"Mari Tamm"}`))
      == `{"ok":true,"version":1,"revision":2,"record":{"nimi":"Mari Tamm"}}`
    expect Registry.stored("k")
      == `{"country":"FI","email":"m@example.ee","first_name":"Mari","last_name":"Tamm","score":1.10}`
  })
}

test "an update keeps the parts of a name that it doesn't change, and adds no defaults" {
  with_daemon(_ => {
    Registry.store("k", `{"first_name":"Mari Liis","last_name":"Tamm"}`)
    expect refuses(ask(update(`{"nimi":"Mari Liis Kask","olek":"L"}`)), "nimi")
    expect Registry.stored("k") == `{"first_name":"Mari Liis","last_name":"Tamm"}`
    _ = ask(update(`{"nimi":"Mari Liis Tamm","olek":"L"}`))
    expect Registry.stored("k") == `{"first_name":"Mari Liis","last_name":"Tamm","status":"closed"}`
  })
}

test "an update can't overwrite a value that its client couldn't read" {
  with_daemon(_ => {
    Registry.store("k", `{"status":"suspended"}`)
    expect refuses(ask(update(each(`{"olek":"A"}`, `{}`))), "olek")
    expect Registry.stored("k") == `{"status":"suspended"}`
  })
}

test "an update needs its record to exist, at the revision that it names" {
  with_daemon(_ => {
    at_first = update(`{"olek":"A"}`, revision: 1)
    expect ask(at_first) == not_found
    Registry.store("k", `{}`)
    expect ask(at_first).starts_with(`{"ok":true`)
    expect ask(update(`{"olek":"L"}`, revision: 1)) == conflict
    expect Registry.stored("k") == `{"status":"active"}`
  })
}

test "a newer field that changes between the daemon's read and its write is kept" {
  with_daemon(_ => {
    Registry.store("k", `{"email":"old@example.ee"}`)
    Registry.set_delay(1s)
    var client = connect()
    client.send([update(`{"olek":"A"}`)])
    wait(500ms)
    Registry.store("k", `{"email":"new@example.ee"}`)
    expect client.receive().starts_with(`{"ok":true`)
    expect Registry.stored("k") == `{"email":"new@example.ee","status":"active"}`
  })
}

test "old and new clients that update at once all succeed, and the new field survives" {
  with_daemon(_ => {
    Registry.store("k", `{"email":"old@example.ee"}`)
    requests = [
      update(`{"olek":"A"}`),
      update(`{"email":"new@example.ee"}`, version: 3),
      update(`{"olek":"L"}`),
    ]
    replies = simulate(only: [], () => tasks.map(requests, request => ask(request)))
    expect replies.all(reply => reply.starts_with(`{"ok":true`))
    expect Registry.stored("k") is some(row) and row.starts_with(`{"email":"new@example.ee"`)
    wait(6s)
    expect saved_requests() == 2
  })
}

test "an update that keeps losing the race gives up, and changes nothing" {
  with_daemon(_ => {
    Registry.store("k", `{}`)
    Registry.set_delay(100ms)
    (reply, _) = tasks.race(
      () => ask(update(`{"olek":"A"}`)),
      () => {
        while tasks.sleep(30ms) is :woke { Registry.store("k", `{}`) }
      },
    )

    expect reply == conflict
    expect Registry.stored("k") == `{}`
  })
}

test "an update is tried 20 times, and no more" {
  with_daemon(_ => {
    Registry.store("k", `{}`)
    conflicts = each(19, 20)
    for _ in 0..conflicts {
      Registry.reply_next_with(found(`{}`))
      Registry.reply_next_with(conflict)
    }

    made = `{"ok":true,"version":1,"revision":2,"record":{"olek":"A"}}`
    expect ask(update(`{"olek":"A"}`)) == if conflicts < 20 { made } else { conflict }
    expect Registry.received() == "get update ".repeat(20).trim()
  })
}

test "a conflict isn't retried unless it's over a revision that the daemon chose" {
  with_daemon(_ => {
    (request, ops, _) = each_write(update_revision: 1)
    if ops == "get update" { Registry.reply_next_with(found(`{}`)) }
    Registry.reply_next_with(conflict)
    expect ask(request) == conflict
    expect Registry.received() == ops
  })
}

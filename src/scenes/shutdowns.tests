// What becomes of requests when the daemon is told to stop.
import server/scenarios { wait }
import ../fake_registry { FakeRegistry, Registry }
import ../main { read_report, saved_requests, with_daemon, with_service, with_service_stopped }
import ./client { connect, create, delete, get, update }
import ./replies { has_record, no_turn, not_found, outcome_unknown, unavailable }
import ./samples { mari, named }

with scenarios, Registry = FakeRegistry.new()

test "a shutdown finishes the requests that have begun, and doesn't wait for idle clients" {
  with_daemon(daemon => {
    Registry.store("k", `{}`)
    var idle = connect(), working = connect()
    _ = idle.ask(get())
    Registry.set_delay(1s)
    working.send([update(`{"olek":"A"}`)])
    wait(500ms)
    daemon.signal(:term)
    expect working.receive().starts_with(`{"ok":true`)
    expect daemon.wait_for_exit(3s) == 0
    expect idle.receive() == "closed"
  })
}

test "SIGINT also lets an update finish and be counted" {
  with_daemon(daemon => {
    Registry.store("k", mari())
    Registry.set_delay(1s)
    var client = connect()
    client.send([update(named("Mari Kask", "L"))])
    wait(500ms)
    daemon.signal(:int)
    expect has_record(client.receive(), named("Mari Kask", "L"))
    expect daemon.wait_for_exit(3s) == 0
    expect read_report().contains("Version 1 (old): 1 request, 0 refused")
  })
}

test "a shutdown waits for a slow update, and never says that a write it cuts off has failed" {
  with_daemon(daemon => {
    Registry.store("k", `{}`)
    is_in_time = each(true, false)
    Registry.set_delay(if is_in_time { 3400ms } else { 4500ms })
    var client = connect()
    client.send([update(`{"olek":"A"}`)])
    wait(100ms)
    Registry.store("k", `{}`)  // With the conflict, there are four exchanges.
    daemon.signal(:term)
    reply = client.receive()
    expect Registry.stored("k") == `{"status":"active"}`
    expect if is_in_time { reply.starts_with(`{"ok":true`) } else { reply == outcome_unknown }
    expect daemon.wait_for_exit(2s) == 0
    expect saved_requests() == 1
  })
}

test "a shutdown lets a request go on waiting, but ends a batch of them on time" {
  with_service_stopped("--retry-for 10", daemon => {
    var client = connect()
    client.send([get(), get(), get()])
    wait(500ms)
    daemon.signal(:term)
    began = Clock.monotonic()
    if each(true, false) {
      with_service(8s, () => {
        for _ in 0..3 { expect client.receive() == not_found }
      })
    } else {
      for _ in 0..2 { expect client.receive() == unavailable }
    }

    expect daemon.wait_for_exit(15s) == 0 and Clock.monotonic() - began <= 15s
  })
}

test "a shutdown lets a write wait for its turn, but doesn't wait for one that's been given up on" {
  with_daemon(daemon => {
    is_answered = each(true, false)
    Registry.stall_next_write("k", if is_answered { 7s } else { forever })
    var client = connect()
    client.send([delete(), create(named("Jaan Kask"))])
    wait(1s)
    daemon.signal(:term)
    expect client.receive() == outcome_unknown
    reply = client.receive()
    expect if is_answered { has_record(reply, named("Jaan Kask")) } else { reply == no_turn }
    expect daemon.wait_for_exit(3s) == 0 and saved_requests() == 2
  })
}

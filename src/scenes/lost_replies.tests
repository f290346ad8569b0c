// What a client is told when the service gives no reply that can be used.
import server/scenarios { wait }
import ../fake_registry { FakeRegistry, Registry }
import ../main { with_daemon, with_service_stopped }
import ./client { ask, connect, create, get, update }
import ./replies { found, not_found, outcome_unknown, unavailable }
import ./samples { each_write }

with scenarios, Registry = FakeRegistry.new()

test "a write that can't reach the service is reported as not made" {
  with_service_stopped(_ => { expect ask(create("\{}")) == unavailable })
}

test "the service has 5 seconds and 4 MiB for a reply" {
  with_daemon(_ => {
    (delay, size, is_in_limits) = each(
      (4900ms, 100, true),
      (5100ms, 100, false),
      (0s, 4 << 20, true),
      (0s, (4 << 20) + 1, false),
    )
    Registry.set_delay(delay)
    Registry.reply_next_with(not_found + " ".repeat(size - not_found.size))
    expect ask(get()) == if is_in_limits { not_found } else { unavailable }
  })
}

test "a late reply from the service isn't taken for the next one" {
  with_daemon(_ => {
    var client = connect()
    Registry.set_delay(6s)
    expect client.ask(get()) == unavailable
    Registry.set_delay(0s)
    Registry.store("k", "\{}")
    expect client.ask(get()) == `{"ok":true,"version":1,"revision":1,"record":{}}`
  })
}

test "a reply that's damaged, or in another version, isn't passed on" {
  with_daemon(_ => {
    Registry.reply_next_with(
      each(
        "oops",
        `{"ok":true,"version":3,"record":{}}`,
        `{"ok":true,"version":9,"revision":1,"record":{}}`,
      )
    )
    expect ask(get()) == unavailable
  })
}

test "a write that gets no reply isn't reported as failed" {
  with_daemon(_ => {
    Registry.set_delay(6s)
    expect ask(create("\{}")).starts_with(`{"ok":false,"error":"outcome_unknown"`)
    expect Registry.stored("k") is not none
  })
}

test "without --retry-for, a write isn't sent again after the service hangs up on it" {
  with_daemon(_ => {
    Registry.store("k", `{}`)
    Registry.reply_next_with(found(`{}`))
    Registry.reply_next_with("")
    expect ask(update(`{"olek":"A"}`)).starts_with(`{"ok":false,"error":"outcome_unknown"`)
    expect Registry.stored("k") == `{}`
  })
}

test "without --retry-for, a write with no usable reply isn't reported as failed, or sent again" {
  with_daemon(_ => {
    (request, ops, written) = each_write()
    Registry.spoil_next_write(
      each(
        "",
        "oops",
        `{"ok":true,"version":3,"revision":2,"rec`,
        `{"ok":true,"version":4,"revision":2,"record":{}}`,
        `{"ok":true,"version":1}`,
        `{"ok":true}`,
        `{"ok":true,"version":3,"revision":2,"record":[]}`,
        `{"ok":false}`,
        `{"error":"conflict"}`,
      )
    )
    expect ask(request) == outcome_unknown
    expect Registry.stored("k") == written and Registry.received() == ops
  })
}

test "a write is ok even if the service's reply leaves out the record" {
  with_daemon(_ => {
    (request, _, written) = each_write()
    Registry.spoil_next_write(`{"ok":true,"version":3}`)
    expect ask(request) == `{"ok":true,"version":1}`
    expect Registry.stored("k") == written
  })
}

test "whatever fails, a write is made if it's reported as ok, and isn't if it's reported as failed" {
  with_daemon(each("", "--retry-for 3"), _ => {
    (request, _, written) = each_write()
    earlier = Registry.stored("k")
    var client = connect()
    reply = simulate(() => client.ask(request))
    wait(1m)
    if reply.starts_with(`{"ok":true`) {
      expect Registry.stored("k") == written
    } else if reply == outcome_unknown or reply == "closed" {
      expect Registry.stored("k") == written or Registry.stored("k") == earlier
    } else {
      expect reply == unavailable and Registry.stored("k") == earlier
    }
  })
}

import sim
import server/scenarios

with scenarios, turn.Queues = turn.Tickets.new(), unanswered.Unanswered = unanswered.Backlog.new()

fn no_program() -> u8 { 0 }

// Returns how an exchange fails, if it does, with a service that treats its connection as `talk`
// does.
fn failure_with(key_size: Int, talk: concurrent fn(net.Conn)) -> Failure? {
  listener = net.listen_at("new.sock")
  request = Request { version: 3, key: "k".repeat(key_size), action: :delete(none) }
  (failure, _) = tasks.all(
    () => {
      _ = ask("new.sock", request, turn.Queues.issue()) catch e { return some(e) }
      none
    },
    () => {
      if Net.accept(listener) is :ok(client) { talk(client) }
    },
  )

  failure
}

const busy = `{"ok":false,"error":"busy"}`

test "a hang-up is told apart from silence, and from a reply that's cut short or damaged" {
  scenarios.run(no_program, autostart: false, () => {
    (reply, delay, expected): (Text, Duration, Failure?) = each(
      ("", 0s, :hung_up),
      ("", 4900ms, :hung_up),
      ("", 5100ms, :unusable),
      ("\{", 0s, :unusable),
      (busy, 0s, :unusable),
      ("\n", 0s, :unusable),
      ("{busy}\n", 0s, none),
    )
    failure = failure_with(1, client => {
      _ = client.next() catch _ { none }
      _ = tasks.sleep(delay)
      _ = Net.write(client, reply)
    })

    expect failure == expected
  })
}

test "a service that leaves the request unread has hung up, unless it began a reply" {
  scenarios.run(no_program, autostart: false, () => {
    reply = each("", "\{")
    failure = failure_with(each(1, 4 << 20), client => {
      _ = tasks.sleep(10ms)
      _ = Net.write(client, reply)
    })

    expect failure == if reply.is_empty() { Failure.hung_up } else { Failure.unusable }
  })
}

type Afterward = closes | falls_silent | reads_on

// Reads up to this much of a request, and then replies in two pieces.
fn reply_early(client: net.Conn, read_size: Int, reply: Str, afterward: Afterward) {
  var came = List<u8>()
  while came.size < read_size and not came.ends_with("\n") {
    if Net.read(client, edit came, read_size - came.size) is not :ok(_) { return }
  }

  _ = Net.write(client, reply[..5])
  _ = tasks.sleep(10ms)
  _ = Net.write(client, "{reply[5..]}\n")
  match afterward {
    :closes => {}
    :falls_silent => _ = tasks.sleep(10s)
    :reads_on => while (client.next() catch _ { none }) is not none {}
  }
}

test "an error that arrives whole counts, however much the service read and whatever it does next" {
  scenarios.run(no_program, autostart: false, () => {
    (read_size, afterward) = (each(0, 1, 64 << 10, 2 << 20), each(Afterward.all))
    failure = failure_with(each(1, 100_000, 1 << 20), client => {
      reply_early(client, read_size, busy, afterward)
    })

    expect failure is none
  })
}

test "an ok only counts if the whole request went out" {
  scenarios.run(no_program, autostart: false, () => {
    afterward = each(Afterward.all)
    failure = failure_with(1 << 20, client => {
      reply_early(client, 1, `{"ok":true,"version":3}`, afterward)
    })

    expect failure == if afterward is :reads_on { none } else { some(Failure.unusable) }
  })
}

test "a service that's too slow to read a long request hasn't hung up" {
  scenarios.run(no_program, autostart: false, () => {
    expect simulate(only: [], () => failure_with(1 << 20, _ => _ = tasks.sleep(1m))) == :unusable
  })
}

// Returns how long the key's turn is kept once `call` begins, if the service does as `talk` does.
fn turn_kept_by(call: fn(), talk: concurrent fn(net.Conn)) -> Duration {
  listener = net.listen_at("new.sock")
  began = Clock.monotonic()
  tasks.cancel_when(
    () => {
      call()
      expect turn.Place(:write("k"), turn.Queues.issue()).wait(1m)
      Clock.monotonic() - began
    },
    () => _ = tasks.all(unanswered.watch, () => {
      if Net.accept(listener) is :ok(client) { talk(client) }
    }),
  )
}

fn delete_k() {
  request = Request { version: 3, key: "k", action: :delete(none) }
  _ = ask("new.sock", request, turn.Queues.issue()) catch _ { return }
}

test "a write keeps its turn until a whole line comes, the service hangs up or 30 seconds pass" {
  scenarios.run(no_program, autostart: false, () => {
    (at_once, after_8s, closes_after, expected): (Text, Text, Duration, Duration) = each(
      ("oops\n", "", 1m, 0s),
      ("", "{busy}\n", 1m, 8s),
      ("", "oops\n", 1m, 8s),
      ("\{", "}\n", 1m, 8s),
      ("", "", 4s, 12s),
      ("\{", "\"ok\"", 4s, 12s),
      ("\{", "\"ok\"", 1m, 30s),
      ("", "", 1m, 30s),
    )
    kept = turn_kept_by(delete_k, client => {
      _ = Net.write(client, at_once)
      _ = tasks.sleep(8s)
      _ = Net.write(client, after_8s)
      _ = tasks.sleep(closes_after)
    })

    expect expected <= kept < expected + 100ms
  })
}

test "a write keeps its turn even if its task panics, before or after it has been given up on" {
  scenarios.run(no_program, autostart: false, () => {
    sim.allow_panics(1)
    delay = each(1s, 6s)
    kept = turn_kept_by(
      () => {
        tasks.isolated(() => _ = tasks.all(delete_k, () => {
          _ = tasks.sleep(delay)
          panic("it stands for running out of memory")
        })) catch tasks.StopReport(_) {}
      },
      client => {
        _ = tasks.sleep(8s)
        _ = Net.write(client, "{busy}\n")
      },
    )

    expect 8s <= kept < 8100ms
  })
}

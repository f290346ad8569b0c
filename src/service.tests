import server/scenarios

with scenarios

fn no_program() -> u8 { 0 }

// Returns how an exchange fails, if it does, with a service that treats its connection as `talk`
// does.
fn failure_with(key_size: Int, talk: concurrent fn(net.Conn)) -> Failure? {
  listener = net.listen_at("new.sock")
  request = Request { version: 3, key: "k".repeat(key_size), action: :delete(none) }
  (failure, _) = tasks.all(
    () => {
      _ = ask("new.sock", request) catch e { return some(e) }
      none
    },
    () => {
      if Net.accept(listener) is :ok(client) { talk(client) }
    },
  )

  failure
}

const busy = `{"ok":false,"error":"busy"}`

test "a hang-up is told apart from silence, and from a reply that's cut short or damaged" {
  scenarios.run(no_program, autostart: false, () => {
    (reply, delay, expected): (Text, Duration, Failure?) = each(
      ("", 0s, :hung_up),
      ("", 4900ms, :hung_up),
      ("", 5100ms, :unusable),
      ("\{", 0s, :unusable),
      (busy, 0s, :unusable),
      ("\n", 0s, :unusable),
      ("{busy}\n", 0s, none),
    )
    failure = failure_with(1, client => {
      _ = client.next() catch _ { none }
      _ = tasks.sleep(delay)
      _ = Net.write(client, reply)
    })

    expect failure == expected
  })
}

test "a service that leaves the request unread has hung up, unless it began a reply" {
  scenarios.run(no_program, autostart: false, () => {
    reply = each("", "\{")
    failure = failure_with(each(1, 4 << 20), client => {
      _ = tasks.sleep(10ms)
      _ = Net.write(client, reply)
    })

    expect failure == if reply.is_empty() { Failure.hung_up } else { Failure.unusable }
  })
}

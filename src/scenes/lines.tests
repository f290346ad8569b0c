// How a client's lines are read and answered.
import tasks
import server/scenarios { wait }
import ../fake_registry { FakeRegistry, Registry }
import ../main { read_report, with_daemon }
import ./client { ask, connect, create, get }
import ./replies { not_found }
import ./samples { mari }

with scenarios, Registry = FakeRegistry.new()

test "requests are relayed, and answered in order" {
  with_daemon(_ => {
    Registry.store("k", `{"first_name":"Mari","last_name":"Tamm"}`)
    var client = connect()
    client.send([get(), get("other")])
    expect client.receive() == `{"ok":true,"version":1,"revision":1,"record":{"nimi":"Mari Tamm"}}`
    expect client.receive() == not_found
  })
}

test "a reply isn't held back while the next request waits for the service" {
  with_daemon(_ => {
    Registry.set_delay(2s)
    var client = connect()
    client.send([get(), get()])
    expect tasks.limit_waits(3s, () => client.receive()) == not_found
  })
}

test "a client may send a whole batch before it reads any reply" {
  with_daemon(_ => {
    name = "Mari " + "x".repeat(20_000)
    fields = "\{\"nimi\":\"{name}\"}"
    var client = connect()
    client.send(List.filled_by(50, i => create(fields, key: "{i}")))
    for revision in 1..=50 {
      expect client.receive()
        == "\{\"ok\":true,\"version\":1,\"revision\":{revision},\"record\":{fields}}"
    }
  })
}

test "a bad line gets an error, and the connection goes on" {
  with_daemon(_ => {
    var client = connect()
    line = each("", "hello", `{"op":"get"}`, `{"op":"get","key":"k","as_of":3}`, `{"op":"purge"}`)
    expect client.ask(line).starts_with(`{"ok":false,"error":"bad_request"`)
    expect client.ask(get()) == not_found
  })
}

test "a null revision is a bad request, but a null version is version 1" {
  with_daemon(_ => {
    Registry.store("k", mari())
    for request in [
      `{"op":"update","key":"k","revision":null,"record":{"nimi":"Mari Kask","olek":"A"}}`,
      `{"op":"delete","key":"k","revision":null}`,
    ] {
      reply = ask(request)
      expect reply.starts_with(`{"ok":false,"error":"bad_request"`) and reply.contains("revision")
    }

    expect Registry.received() == ""
    expect read_report().ends_with("Bad lines and unknown versions: 2\n")
    expect ask(`{"version":null,"op":"get","key":"k"}`)
      == `{"ok":true,"version":1,"revision":1,"record":{"nimi":"Mari Tamm","olek":"A"}}`
  })
}

test "a line that's too long or unfinished is refused" {
  with_daemon(_ => {
    var client = connect()
    expect client.ask(" ".repeat(1 << 20) + get()).contains("the line is over 1 MiB")
    client.send_raw(get())
    _ = Net.shutdown(client.socket)
    expect client.receive().contains("the line has no newline")
  })
}

test "a client may be idle for days, but silent for only a minute within a line" {
  with_daemon(_ => {
    var client = connect()
    if each(false, true) { _ = client.ask(get()) }
    wait(72h)
    client.send_raw(get())
    wait(59s)
    expect client.ask("") == not_found
    client.send_raw(get())
    expect tasks.limit_waits(62s, () => client.socket.next_line(edit client.lines)) == false
  })
}

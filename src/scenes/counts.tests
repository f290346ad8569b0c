// What's counted, how it's saved, and what the report says.
import tasks
import server/scenarios { wait }
import ../fake_registry { FakeRegistry, Registry }
import ../main { edit_rules, read_report, saved_requests, start_daemon, with_daemon }
import ../report_model { Declared, Ledger }
import ../tally
import ./client { ask, connect, create, delete, get, request_line, update }
import ./replies { conflict, not_found }
import ./samples { demo_rules, newest_only_rules, padded }

with scenarios, Registry = FakeRegistry.new()

test "the report shows what's in use, and what isn't" {
  with_daemon(_ => {
    _ = ask(create(`{"nimi":"Mari Tamm"}`))
    _ = ask(update(`{"nimi":"Mari"}`))
    wait(1m)
    _ = ask(get(version: 2))
    _ = ask("hello")
    expect read_report() == """
      Counted since 2027-03-01T09:00:00Z

      Version 1 (old): 2 requests, 1 refused, last at 2027-03-01T09:00:00Z
        uid 0: 2 requests
        field  sent  returned  refused  last used
        nimi      2         1        1  2027-03-01T09:00:00Z
        olek      0         0        0  never

      Version 2 (old): 1 request, 0 refused, last at 2027-03-01T09:01:00Z
        uid 0: 1 request
        field    sent  returned  refused  last used
        name        0         1        0  2027-03-01T09:01:00Z
        status      0         0        0  never
        email       0         0        0  never
        country     0         1        0  2027-03-01T09:01:00Z

      Version 3 (current): not used

      Bad lines and unknown versions: 1

      """
  })
}

test "the report shows that a version that's no longer served is still being called" {
  with_daemon(_ => {
    _ = ask(get())
    edit_rules(newest_only_rules)
    expect ask(get()).contains("unknown_version")
    expect read_report().contains("Version 1 (not served): 2 requests, 1 refused")
  })
}

type Number = Int where 1 <= it <= 4
type Op = get | create(Fields) | update(Fields) | delete | misspelled

table Fields | written: Str {
  no_fields  | `{}`
  oldest     | `{"nimi":"Mari Tamm","olek":"A"}`
  one_name   | `{"nimi":"Mari","olek":"L"}`
  middle     | `{"name":"Mari Tamm","email":null}`
  old_status | `{"status":"A"}`
  new_status | `{"status":"suspended","first_name":"Mari"}`
  invented   | `{"olek":"A","status":"A","zzz":1}`
}

fn Op.line(self, version: Int) -> Text {
  match self {
    :get => get(version: version)
    :create(fields) => create(fields.written, version: version)
    :update(fields) => update(fields.written, version: version)
    :delete => delete(version: version)
    :misspelled => request_line("gte", "k", version)
  }
}

// What happens just before a request.
type Event = nothing | new_record | service_hangs_up | conflict | swap_rules | restart | crash
type Rounds = List<(Event, Number, Op)> where it.size <= 12

// Returns a rules file and its versions' fields. The second drops two versions and three fields.
fn rules_with_fields(is_demo: Bool) -> (Text, Declared) {
  if not is_demo {
    file = `{"version":3,"fields":["status","email"],"upgrades":[]}`
    return (file, Map.of_pairs([(3, ["status", "email"])]))
  }

  declared: Declared = Map.of_pairs([
    (1, ["nimi", "olek"]),
    (2, ["name", "status", "email", "country"]),
    (3, ["first_name", "last_name", "status", "email", "country"]),
  ])
  (demo_rules.utf8_lossy(), declared)
}

test "the report agrees with what the clients sent and got" (rounds: Rounds) {
  options = each("", "--retry-for 3")
  with_daemon(options, first => {
    var daemon = first, ledger = Ledger.new(), is_demo = true
    for (event, version, op) in rounds {
      scenarios.move_clock(1h)
      match event {
        :nothing => {}
        :new_record => Registry.store("k", `{"country":"FI","status":"active"}`)
        :service_hangs_up => Registry.reply_next_with("")
        :conflict => Registry.spoil_next_write(conflict)
        :swap_rules => {
          is_demo = not is_demo
          edit_rules(rules_with_fields(is_demo).0)
        }
        :restart | :crash => {
          if event is :crash { wait(5100ms) }
          daemon.signal(if event is :crash { :kill } else { :term })
          _ = daemon.wait_for_exit(3s)
          daemon = start_daemon(options)
        }
      }

      ledger.note(rules_with_fields(is_demo).1, op.line(version), ask(op.line(version)))
    }

    expect report_model.facts_in(read_report()) == ledger.facts(rules_with_fields(is_demo).1)
  })
}

test "a request is counted though its client hangs up, or the daemon stops before it's answered" {
  with_daemon(daemon => {
    Registry.store("k", `{}`)
    Registry.set_delay(1s)
    connect().send([update(`{"olek":"A"}`)])
    wait(500ms)
    if each(false, true) { daemon.signal(:term) }
    wait(2s)
    expect read_report().contains("Version 1 (old): 1 request, 0 refused")
    expect Registry.stored("k") == `{"status":"active"}`
  })
}

test "each kind of bad line is counted, even if it's all that has changed since the last save" {
  with_daemon(_ => {
    wait(6s)
    var client = connect()
    client.send_raw(each("hello\n", " ".repeat(1 << 20) + get() + "\n", get()))
    _ = Net.shutdown(client.socket)
    expect client.receive().contains("bad_request")
    report = read_report()
    expect report.contains("Version 1 (old): not used")
    expect report.ends_with("Bad lines and unknown versions: 1\n")
  })
}

test "a script that forgets its newline, and waits for a reply, shows in the report" {
  with_daemon(_ => {
    client = connect()
    client.send_raw(get())
    wait(2m)
    expect read_report().ends_with("Bad lines and unknown versions: 1\n")
  })
}

test "a line that's both too long and unfinished is refused and counted" {
  with_daemon(_ => {
    var client = connect()
    client.send_raw(" ".repeat(2 << 20))
    _ = Net.shutdown(client.socket)
    expect client.receive().contains("the line is over 1 MiB")
    expect read_report().ends_with("Bad lines and unknown versions: 1\n")
  })
}

type LineKind = request | garbage | too_long
type LineKinds = List<LineKind> where it.size <= 2

fn LineKind.written(self) -> Text {
  match self {
    :request => get()
    :garbage => "hello"
    :too_long => " ".repeat(1 << 20) + get()
  }
}

test "every line that a client begins is counted once, however its connection ends" (
  finished: LineKinds,
) {
  set_time_limit(120s)
  with_daemon(daemon => {
    var client = connect()
    for kind in finished {
      reply = client.ask(kind.written())
      expect if kind is :request { reply == not_found } else { reply.contains("bad_request") }
    }

    unfinished: LineKind? = each(none, :request, :too_long)
    if unfinished is some(kind) { client.send_raw(kind.written()) }
    wait(1s)
    match each("stops sending", "hangs up", "the daemon stops", "falls silent") {
      "stops sending" => _ = Net.shutdown(client.socket)
      "hangs up" => _ = take client
      "the daemon stops" => daemon.signal(:term)
      else => {}
    }

    wait(2m)
    requests = finished.count(kind => kind is :request)
    begun = finished.size + if unfinished is none { 0 } else { 1 }
    expect saved_requests() == requests and tally.load("state").unrecognized == begun - requests
  })
}

test "the rest of a batch that a stop drops isn't counted as a bad line" {
  with_daemon(daemon => {
    Registry.set_delay(2s)
    client = connect()
    client.send(List.filled(20, get()))
    wait(500ms)
    daemon.signal(:term)
    expect daemon.wait_for_exit(15s) == 0
    expect not read_report().contains("Bad lines")
  })
}

// The daemon may have read all of a batch when it's cut off, or have stopped partway through a
// line.
test "however a batch is cut off, just the requests that were begun are counted" {
  set_time_limit(120s)
  with_daemon(daemon => {
    Registry.set_delay(2s)
    client = connect()
    batch = "{padded(get(), each(30, 3000, 40_000, 150_000))}\n".repeat(12) + each("", get())
    tasks.cancel_when(
      () => {
        wait(each(500ms, 3s))
        if each(true, false) { daemon.signal(:term) } else { Net.close(client.socket) }
        wait(30s)
      },
      () => {
        _ = Net.write(client.socket, batch)
        _ = tasks.sleep(forever)
      },
    )

    begun = Registry.received().count("get")
    expect 0 < begun < 12 and saved_requests() == begun and tally.load("state").unrecognized == 0
  })
}

test "the counts outlast a shutdown, and a kill once they've been saved" {
  with_daemon(first => {
    _ = ask(get())
    first.signal(:term)
    expect first.wait_for_exit(3s) == 0

    second = start_daemon()
    _ = ask(get())
    wait(6s)
    second.signal(:kill)

    _ = start_daemon()
    _ = ask(get())
    wait(6s)
    expect saved_requests() == 3
  })
}

test "a full disk doesn't stop the relaying, and the counts are saved later" {
  with_daemon(daemon => {
    scenarios.set_disk_fault(:full)
    expect ask(get()) == not_found
    wait(6s)
    expect daemon.stderr().contains("can't save the counts")
    expect ask(get()) == not_found
    scenarios.set_disk_fault(:ok)
    wait(6s)
    expect saved_requests() == 2
  })
}

test "whatever happens to the daemon as it saves, the earlier counts are still there" {
  with_daemon(first => {
    _ = ask(get())
    wait(6s)
    _ = ask(get())
    simulate(() => {
      first.signal(:term)
      _ = first.wait_for_exit(20s)
    })

    expect saved_requests() is 1 | 2
  })
}

// These run the real main on a simulated machine, beside a fake of the upgraded service.
import json
import server/scenarios {
  CommandResult, HostProcess, becomes_true, run_command, start_command, wait, write_file,
}
import ./fake_registry { FakeRegistry, Registry }
import ./scenes/client { ask, connect, create, get, update }
import ./scenes/replies { conflict, found, not_found, refuses }
import ./scenes/samples {
  demo_rules, each_write, finer_statuses, fourth_rules, mari, padded, rules_with_rejections,
}

with scenarios, Registry = FakeRegistry.new()

const serve_command = "serve --listen old.sock --service new.sock --rules rules.json --state state"

pub fn start_daemon(options: Str = "") -> HostProcess {
  daemon = start_command("{serve_command} {options}".trim())
  expect becomes_true(5s, () => daemon.stdout() == "listening on old.sock\n")
  daemon
}

// The daemon has the demo's rules, and the service is running.
pub fn with_daemon(options: Str = "", scene: fn(HostProcess)) {
  scenarios.run(
    main,
    autostart: false,
    files: [("rules.json", demo_rules)],
    beside: fake_registry.serve,
    () => scene(start_daemon(options)),
  )
}

// The same, but the service only runs inside `with_service`.
pub fn with_service_stopped(options: Str = "", scene: fn(HostProcess)) {
  scenarios.run(main, autostart: false, files: [("rules.json", demo_rules)], () => {
    scene(start_daemon(options))
  })
}

// Starts the service after a delay, and stops it when `work` ends. That leaves its socket file.
pub fn with_service(delay: Duration = 0s, work: fn()) {
  tasks.cancel_when(work, () => {
    if delay == 0s or tasks.sleep(delay) is :woke { fake_registry.serve() }
  })
}

// Replaces the rules file, or removes it if that's none, and sends SIGHUP.
pub fn reload(daemon: HostProcess, file: Str?) {
  if file is some(text) { write_file("rules.json", text) } else { io.remove("rules.json") }
  daemon.signal(:hup)
  wait(100ms)
}

// Replaces the rules file with no signal, and gives the daemon time to notice.
pub fn edit_rules(file: Str) {
  write_file("rules.json", file)
  wait(3s)
}

fn check_file(file: Str) -> CommandResult {
  write_file("other.json", file)
  run_command("check --rules other.json")
}

// Waits for the counts to be saved first.
pub fn read_report() -> Text {
  wait(6s)
  run_command("report --rules rules.json --state state").stdout
}

// Returns how many requests in version 1 the saved counts have.
pub fn saved_requests() -> Int { tally.load("state").versions.get(1)?.requests else 0 }

// Whether this much time has passed, and less than `slack` more.
pub fn has_been(time: Duration, since: MonotonicTime, slack: Duration = 200ms) -> Bool {
  time <= Clock.monotonic() - since < time + slack
}

test "requests are relayed, and answered in order" {
  with_daemon(_ => {
    Registry.store("k", `{"first_name":"Mari","last_name":"Tamm"}`)
    var client = connect()
    client.send([get(), get("other")])
    expect client.receive() == `{"ok":true,"version":1,"revision":1,"record":{"nimi":"Mari Tamm"}}`
    expect client.receive() == not_found
  })
}

test "a bad line gets an error, and the connection goes on" {
  with_daemon(_ => {
    var client = connect()
    line = each("", "hello", `{"op":"get"}`, `{"op":"get","key":"k","as_of":3}`, `{"op":"purge"}`)
    expect client.ask(line).starts_with(`{"ok":false,"error":"bad_request"`)
    expect client.ask(get()) == not_found
  })
}

test "a line that's too long or unfinished is refused" {
  with_daemon(_ => {
    var client = connect()
    expect client.ask(" ".repeat(1 << 20) + get()).contains("the line is over 1 MiB")
    client.send_raw(get())
    _ = Net.shutdown(client.socket)
    expect client.receive().contains("the line has no newline")
  })
}

test "check lists the fields, or says what's wrong" {
  with_daemon(_ => {
    expect run_command("check --rules rules.json").stdout
      .starts_with("version 1: nimi, olek\nversion 2: ")
    expect check_file(`{"version":1,"fields":["a","a"],"upgrades":[]}`) == CommandResult {
      exit_code: 1,
      stderr: "interpreter: \"other.json\": there's already a field \"a\"\n",
    }
  })
}

test "an update keeps the fields that its client can't see, declared or not" {
  with_daemon(_ => {
    Registry.store("k", `{"country":"FI","email":"m@example.ee","score":1.10,"status":"active"}`)
    expect ask(update(`{"nimi":"Mari Tamm"}`))
      == `{"ok":true,"version":1,"revision":2,"record":{"nimi":"Mari Tamm"}}`
    expect Registry.stored("k")
      == `{"country":"FI","email":"m@example.ee","first_name":"Mari","last_name":"Tamm","score":1.10}`
  })
}

test "an update keeps the parts of a name that it doesn't change, and adds no defaults" {
  with_daemon(_ => {
    Registry.store("k", `{"first_name":"Mari Liis","last_name":"Tamm"}`)
    expect refuses(ask(update(`{"nimi":"Mari Liis Kask","olek":"L"}`)), "nimi")
    expect Registry.stored("k") == `{"first_name":"Mari Liis","last_name":"Tamm"}`
    _ = ask(update(`{"nimi":"Mari Liis Tamm","olek":"L"}`))
    expect Registry.stored("k") == `{"first_name":"Mari Liis","last_name":"Tamm","status":"closed"}`
  })
}

test "an update can't overwrite a value that its client couldn't read" {
  with_daemon(_ => {
    Registry.store("k", `{"status":"suspended"}`)
    expect refuses(ask(update(each(`{"olek":"A"}`, `{}`))), "olek")
    expect Registry.stored("k") == `{"status":"suspended"}`
  })
}

test "an update needs its record to exist, at the revision that it names" {
  with_daemon(_ => {
    at_first = update(`{"olek":"A"}`, revision: 1)
    expect ask(at_first) == not_found
    Registry.store("k", `{}`)
    expect ask(at_first).starts_with(`{"ok":true`)
    expect ask(update(`{"olek":"L"}`, revision: 1)) == conflict
    expect Registry.stored("k") == `{"status":"active"}`
  })
}

test "a newer field that changes between the daemon's read and its write is kept" {
  with_daemon(_ => {
    Registry.store("k", `{"email":"old@example.ee"}`)
    Registry.set_delay(1s)
    var client = connect()
    client.send([update(`{"olek":"A"}`)])
    wait(500ms)
    Registry.store("k", `{"email":"new@example.ee"}`)
    expect client.receive().starts_with(`{"ok":true`)
    expect Registry.stored("k") == `{"email":"new@example.ee","status":"active"}`
  })
}

test "an update that keeps losing the race gives up, and changes nothing" {
  with_daemon(_ => {
    Registry.store("k", `{}`)
    Registry.set_delay(100ms)
    (reply, _) = tasks.race(
      () => ask(update(`{"olek":"A"}`)),
      () => {
        while tasks.sleep(30ms) is :woke { Registry.store("k", `{}`) }
      },
    )

    expect reply == conflict
    expect Registry.stored("k") == `{}`
  })
}

test "old and new clients that update at once all succeed, and the new field survives" {
  with_daemon(_ => {
    Registry.store("k", `{"email":"old@example.ee"}`)
    requests = [
      update(`{"olek":"A"}`),
      update(`{"email":"new@example.ee"}`, version: 3),
      update(`{"olek":"L"}`),
    ]
    replies = simulate(only: [], () => tasks.map(requests, request => ask(request)))
    expect replies.all(reply => reply.starts_with(`{"ok":true`))
    expect Registry.stored("k") is some(row) and row.starts_with(`{"email":"new@example.ee"`)
    wait(6s)
    expect saved_requests() == 2
  })
}

test "a second daemon can't take the first one's socket or its counts" {
  with_daemon(_ => {
    places = each("--listen other.sock --state state", "--listen old.sock --state other")
    expect run_command("serve --service new.sock --rules rules.json {places}").exit_code == 1
    expect ask(get()) == not_found
  })
}

test "damaged counts stop the start, and aren't overwritten" {
  files: [(Str, [u8])] = [("rules.json", demo_rules), ("state/usage.json", "\{")]
  scenarios.run(main, autostart: false, files: files, () => {
    result = run_command(serve_command)
    expect result.exit_code == 1 and result.stderr.contains("usage.json")
    expect scenarios.read_file("state/usage.json") == "\{"
  })
}

test "a conflict isn't retried unless it's over a revision that the daemon chose" {
  with_daemon(_ => {
    (request, ops, _) = each_write(update_revision: 1)
    if ops == "get update" { Registry.reply_next_with(found(`{}`)) }
    Registry.reply_next_with(conflict)
    expect ask(request) == conflict
    expect Registry.received() == ops
  })
}

test "an update is tried 20 times, and no more" {
  with_daemon(_ => {
    Registry.store("k", `{}`)
    conflicts = each(19, 20)
    for _ in 0..conflicts {
      Registry.reply_next_with(found(`{}`))
      Registry.reply_next_with(conflict)
    }

    made = `{"ok":true,"version":1,"revision":2,"record":{"olek":"A"}}`
    expect ask(update(`{"olek":"A"}`)) == if conflicts < 20 { made } else { conflict }
    expect Registry.received() == "get update ".repeat(20).trim()
  })
}

test "a client may be idle for days, but silent for only a minute within a line" {
  with_daemon(_ => {
    var client = connect()
    if each(false, true) { _ = client.ask(get()) }
    wait(72h)
    client.send_raw(get())
    wait(59s)
    expect client.ask("") == not_found
    client.send_raw(get())
    expect tasks.limit_waits(62s, () => client.socket.next_line(edit client.lines)) == false
  })
}

test "a reply isn't held back while the next request waits for the service" {
  with_daemon(_ => {
    Registry.set_delay(2s)
    var client = connect()
    client.send([get(), get()])
    expect tasks.limit_waits(3s, () => client.receive()) == not_found
  })
}

test "a client may send a whole batch before it reads any reply" {
  with_daemon(_ => {
    name = "Mari " + "x".repeat(20_000)
    fields = "\{\"nimi\":\"{name}\"}"
    var client = connect()
    client.send(List.filled_by(50, i => create(fields, key: "{i}")))
    for revision in 1..=50 {
      expect client.receive()
        == "\{\"ok\":true,\"version\":1,\"revision\":{revision},\"record\":{fields}}"
    }
  })
}

test "check takes a list of strings as rejections, and nothing else" {
  with_daemon(_ => {
    (written, exit_code) = each(("[]", 0), (`"invalid"`, 1), ("[7]", 1))
    expect check_file(rules_with_rejections(written)).exit_code == exit_code
  })
}

test "a null revision is a bad request, but a null version is version 1" {
  with_daemon(_ => {
    Registry.store("k", mari())
    for request in [
      `{"op":"update","key":"k","revision":null,"record":{"nimi":"Mari Kask","olek":"A"}}`,
      `{"op":"delete","key":"k","revision":null}`,
    ] {
      reply = ask(request)
      expect reply.starts_with(`{"ok":false,"error":"bad_request"`) and reply.contains("revision")
    }

    expect Registry.received() == ""
    expect read_report().ends_with("Bad lines and unknown versions: 2\n")
    expect ask(`{"version":null,"op":"get","key":"k"}`)
      == `{"ok":true,"version":1,"revision":1,"record":{"nimi":"Mari Tamm","olek":"A"}}`
  })
}

fn with_separator(file: Str, size: Int) -> Text {
  file.replace(`"separator":" "`, `"separator":` + json.quote("-".repeat(size)))
}

test "check passes finer codes, a surplus and a retired field" {
  with_daemon(_ => {
    good = fourth_rules()
    checked = check_file(
      each(good, good.replace(`"value":"EE"`, `"value":"LV"`), with_separator(good, 100))
    )
    expect checked.exit_code == 0
    expect checked.stdout.ends_with("version 4: first_name, last_name, status, email\n")
  })
}

test "check says what's wrong with finer codes, a surplus, a retired field or a length" {
  with_daemon(_ => {
    good = fourth_rules()
    (file, why) = each(
      (good.replace(finer_statuses, `[["gone","emigrated"]]`), "isn't in the remap's values"),
      (good.replace(finer_statuses, `[["closed","active"]]`), "repeats the new value"),
      (good.replace(`"surplus":"first_name"`, `"surplus":"name"`), "isn't one of its parts"),
      (good.replace(`"field":"country"`, `"field":"nimi"`), `there's no field "nimi"`),
      (with_separator(good, 101), "more than 100 bytes"),
      (padded(good, (8 << 20) + 1), "more than 8 MiB"),
    )
    checked = check_file(file)
    expect checked.exit_code == 1 and checked.stderr.contains(why)
  })
}

test "--retry-for takes a whole number from 0 to 10" {
  with_service_stopped("--retry-for 10", _ => {
    result = run_command("{serve_command} --retry-for {each("11", "-1", "1.5", "3s")}")
    expect result.exit_code == 2 and result.stderr.contains("--retry-for")
  })
}

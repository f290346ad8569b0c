// A scene runs the real main on a simulated machine, beside a fake of the upgraded service. This
// file has the helpers that run it, and the tests of the command line. The others are in scenes/.
import io
import json
import tasks
import server/scenarios {
  CommandResult, HostProcess, becomes_true, run_command, start_command, wait, write_file,
}
import ./fake_registry { FakeRegistry, Registry }
import ./scenes/client { ask, get }
import ./scenes/replies { not_found }
import ./scenes/samples { demo_rules, finer_statuses, fourth_rules, padded, rules_with_rejections }

with scenarios, Registry = FakeRegistry.new()

const serve_command = "serve --listen old.sock --service new.sock --rules rules.json --state state"

pub fn start_daemon(options: Str = "") -> HostProcess {
  daemon = start_command("{serve_command} {options}".trim())
  expect becomes_true(5s, () => daemon.stdout() == "listening on old.sock\n")
  daemon
}

// The daemon has the demo's rules, and the service is running.
pub fn with_daemon(options: Str = "", scene: fn(HostProcess)) {
  scenarios.run(
    main,
    autostart: false,
    files: [("rules.json", demo_rules)],
    beside: fake_registry.serve,
    () => scene(start_daemon(options)),
  )
}

// The same, but the service only runs inside `with_service`.
pub fn with_service_stopped(options: Str = "", scene: fn(HostProcess)) {
  scenarios.run(main, autostart: false, files: [("rules.json", demo_rules)], () => {
    scene(start_daemon(options))
  })
}

// Starts the service after a delay, and stops it when `work` ends. That leaves its socket file.
pub fn with_service(delay: Duration = 0s, work: fn()) {
  tasks.cancel_when(work, () => {
    if delay == 0s or tasks.sleep(delay) is :woke { fake_registry.serve() }
  })
}

// Replaces the rules file, or removes it if that's none, and sends SIGHUP.
pub fn reload(daemon: HostProcess, file: Str?) {
  if file is some(text) { write_file("rules.json", text) } else { io.remove("rules.json") }
  daemon.signal(:hup)
  wait(100ms)
}

// Replaces the rules file with no signal, and gives the daemon time to notice.
pub fn edit_rules(file: Str) {
  write_file("rules.json", file)
  wait(3s)
}

// Waits for the counts to be saved first.
pub fn read_report() -> Text {
  wait(6s)
  run_command("report --rules rules.json --state state").stdout
}

// Returns how many requests in version 1 the saved counts have.
pub fn saved_requests() -> Int { tally.load("state").versions.get(1)?.requests else 0 }

// Whether this much time has passed, and less than `slack` more.
pub fn has_been(time: Duration, since: MonotonicTime, slack: Duration = 200ms) -> Bool {
  time <= Clock.monotonic() - since < time + slack
}

fn check_file(file: Str) -> CommandResult {
  write_file("other.json", file)
  run_command("check --rules other.json")
}

test "check lists the fields, or says what's wrong" {
  with_daemon(_ => {
    expect run_command("check --rules rules.json").stdout
      .starts_with("version 1: nimi, olek\nversion 2: ")
    expect check_file(`{"version":1,"fields":["a","a"],"upgrades":[]}`) == CommandResult {
      exit_code: 1,
      stderr: "interpreter: \"other.json\": there's already a field \"a\"\n",
    }
  })
}

test "check takes a list of strings as rejections, and nothing else" {
  with_daemon(_ => {
    (written, exit_code) = each(("[]", 0), (`"invalid"`, 1), ("[7]", 1))
    expect check_file(rules_with_rejections(written)).exit_code == exit_code
  })
}

fn with_separator(file: Str, size: Int) -> Text {
  file.replace(`"separator":" "`, `"separator":` + json.quote("-".repeat(size)))
}

test "check passes finer codes, a surplus and a retired field" {
  with_daemon(_ => {
    good = fourth_rules()
    checked = check_file(
      each(good, good.replace(`"value":"EE"`, `"value":"LV"`), with_separator(good, 100))
    )
    expect checked.exit_code == 0
    expect checked.stdout.ends_with("version 4: first_name, last_name, status, email\n")
  })
}

test "check says what's wrong with finer codes, a surplus, a retired field or a length" {
  with_daemon(_ => {
    good = fourth_rules()
    (file, why) = each(
      (good.replace(finer_statuses, `[["gone","emigrated"]]`), "isn't in the remap's values"),
      (good.replace(finer_statuses, `[["closed","active"]]`), "repeats the new value"),
      (good.replace(`"surplus":"first_name"`, `"surplus":"name"`), "isn't one of its parts"),
      (good.replace(`"field":"country"`, `"field":"nimi"`), `there's no field "nimi"`),
      (with_separator(good, 101), "more than 100 bytes"),
      (padded(good, (8 << 20) + 1), "more than 8 MiB"),
    )
    checked = check_file(file)
    expect checked.exit_code == 1 and checked.stderr.contains(why)
  })
}

test "check refuses a default that needs a surplus and would have an empty part" {
  with_daemon(_ => {
    (name, is_good) = each(("Mari Liis Tamm", true), ("Mari ", true), ("Mari Tamm ", false))
    checked = check_file("""
      \{"version":1,"fields":[],"upgrades":[\{"version":2,"steps":[
        \{"step":"default","field":"name","value":"{name}"},
        \{"step":"split","field":"name","into":["first","last"],"separator":" ","surplus":"first"}]}]}
      """)
    if is_good {
      expect checked.exit_code == 0
    } else {
      expect checked.exit_code == 1 and checked.stderr.contains("version 2, step 1")
    }
  })
}

test "report names the counts that it can't find, and leaves their folder empty" {
  with_daemon(_ => {
    io.make_folders("empty")
    result = run_command("report --rules rules.json --state empty")
    expect result.exit_code == 1 and result.stdout == "" and result.stderr.contains("usage.json")
    expect io.list_names("empty").is_empty()
  })
}

test "a second daemon can't take the first one's socket or its counts" {
  with_daemon(_ => {
    places = each("--listen other.sock --state state", "--listen old.sock --state other")
    expect run_command("serve --service new.sock --rules rules.json {places}").exit_code == 1
    expect ask(get()) == not_found
  })
}

test "damaged counts stop the start, and aren't overwritten" {
  files: [(Str, [u8])] = [("rules.json", demo_rules), ("state/usage.json", "\{")]
  scenarios.run(main, autostart: false, files: files, () => {
    result = run_command(serve_command)
    expect result.exit_code == 1 and result.stderr.contains("usage.json")
    expect scenarios.read_file("state/usage.json") == "\{"
  })
}

test "--retry-for takes a whole number from 0 to 10" {
  with_service_stopped("--retry-for 10", _ => {
    result = run_command("{serve_command} --retry-for {each("11", "-1", "1.5", "3s")}")
    expect result.exit_code == 2 and result.stderr.contains("--retry-for")
  })
}

// A stand-in for the upgraded service. It shares no code with the daemon.
import json
import net
import sim
import streams
import tasks

pub data Row { revision: Int, record: Text }

pub shared type FakeRegistry {
  rows: Map<Text, Row> = Map(),
  revisions: Int = 0,
  version: Int = 3,
  delay: Duration = 0s,
  canned: List<Text> = [],
  spoiled: Text? = none,
  ops: List<Text> = [],
  long_line_reply: Text? = none,
  stalls: Map<Text, Deque<Duration>> = Map(),
}

pub shared port Registry = FakeRegistry {
  store,
  stored,
  respond,
  set_version,
  set_delay,
  get_delay,
  reply_next_with,
  spoil_next_write,
  received,
  reply_to_long_lines_with,
  get_long_line_reply,
  stall_next_write,
  take_stall,
}

pub fn FakeRegistry.new() -> FakeRegistry { FakeRegistry {} }

// Writes a record, as an up-to-date client would.
pub fn FakeRegistry.store(edit self, key: Str, record: Str) {
  @revisions += 1
  @rows[key] = Row { revision: @revisions, record: sorted(record) }
}

// Returns a record with its fields in order of name, so that tests can compare it as text.
fn sorted(record: Str) -> Text {
  var text = ""
  (json.parse(record) catch e { panic("a bad record: {e}") }).root().write_sorted_json(edit text)
  text
}

pub fn FakeRegistry.stored(self, key: Str) -> Text? { @rows.get(key)?.record }

pub fn FakeRegistry.set_version(edit self, version: Int) { @version = version }

// Sets how long each reply takes to leave, after its request has been carried out.
pub fn FakeRegistry.set_delay(edit self, delay: Duration) { @delay = delay }

pub fn FakeRegistry.get_delay(self) -> Duration { @delay }

// Answers the next request with this line, in place of carrying it out. An empty one hangs up.
pub fn FakeRegistry.reply_next_with(edit self, line: Str) { @canned.push(line) }

// Carries out the next write, but answers it with this line. An empty one hangs up.
pub fn FakeRegistry.spoil_next_write(edit self, line: Str) { @spoiled = line }

// From now on, it reads only 64 KiB of a line. If there's more, it answers with this and hangs up.
pub fn FakeRegistry.reply_to_long_lines_with(edit self, line: Str) { @long_line_reply = line }

pub fn FakeRegistry.get_long_line_reply(self) -> Text? { @long_line_reply }

// Waits this long before it carries out the next write to the key, even if its caller hangs up.
pub fn FakeRegistry.stall_next_write(edit self, key: Str, stall: Duration) {
  @stalls.get_or_insert(key, Deque()).push_back(stall)
}

pub fn FakeRegistry.take_stall(edit self, line: [u8]) -> Duration? {
  request = json.parse(line) catch e { panic("the daemon sent a bad request: {e}") }
  if request.at("op").as_text() == "get" { return none }
  edit waiting = @stalls.get(try request.at("key").as_text()) else return none
  waiting.pop_front()
}

// Lists the op of each request so far, as in "get update".
pub fn FakeRegistry.received(self) -> Text { @ops.join(" ") }

pub fn FakeRegistry.respond(edit self, line: [u8]) -> Text {
  {
    request = json.parse(line)
    op = request.at("op").text()
    @ops.push(op)
    if not @canned.is_empty() { return @canned.remove(0) }
    reply = @carry_out(request)
    if op == "get" { reply } else { @spoiled.take() else reply }
  } catch e {
    panic("the daemon sent a bad request: {e}")
  }
}

fn FakeRegistry.carry_out(edit self, request: json.Doc) -> Text fails json.Error {
  if request.at("version").int() != @version { return `{"ok":false,"error":"wrong_version"}` }
  key = request.at("key").text()
  op = request.at("op").text()
  if op == "create" and @rows.has(key) { return `{"ok":false,"error":"exists"}` }
  if op != "create" and not @rows.has(key) { return `{"ok":false,"error":"not_found"}` }
  if request.at("revision").opt_int() is some(revision) and revision != @rows[key].revision {
    return `{"ok":false,"error":"conflict"}`
  }

  if op == "delete" {
    @rows.swap_remove(key)
    return "\{\"ok\":true,\"version\":{@version}}"
  }

  if op != "get" { @store(key, request.at("record").json()) }
  row = @rows[key]
  "\{\"ok\":true,\"version\":{@version},\"revision\":{row.revision},\"record\":{row.record}}"
}

pub fn serve() {
  listener = net.listen_at("new.sock") catch e { panic("the fake can't listen: {e}") }
  tasks.workers(max_tasks: 50, () => listener.next_client(), client => talk(client) catch _ {})
}

fn talk(client: net.Conn) {
  long_line_reply = Registry.get_long_line_reply()
  var lines =
    streams.LineReader.new_fail_fast(if long_line_reply is none { 8 << 20 } else { 64 << 10 })
  loop {
    has_line = client.next_line(edit lines) catch e {
      if e.cause is :long_line(..) and long_line_reply is some(reply) { client.add("{reply}\n") }
      return
    }

    if not has_line { return }
    if sim.should_fail("the service drops a request") { return }
    if sim.should_fail("the service carries out a request late") { _ = tasks.sleep(10s) }
    if Registry.take_stall(lines.line()) is some(stall) and tasks.sleep(stall) is not :woke {
      return
    }

    reply = Registry.respond(lines.line())
    if reply.is_empty() or sim.should_fail("the service drops its reply") { return }
    if sim.should_fail("the service cuts its reply short") { return client.add(reply) }
    _ = tasks.sleep(Registry.get_delay())
    client.add("{reply}\n")
  }
}

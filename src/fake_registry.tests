// A stand-in for the upgraded service. It shares no code with the daemon.
import json
import net
import streams
import tasks

pub data Row { revision: Int, record: Text }

pub shared type FakeRegistry {
  rows: Map<Text, Row> = Map(),
  revisions: Int = 0,
  version: Int = 2,
  delay: Duration = 0s,
  canned: List<Text> = [],
}

pub shared port Registry = FakeRegistry { store, respond, set_delay, get_delay, reply_next_with }

pub fn FakeRegistry.new() -> FakeRegistry { FakeRegistry {} }

// Writes a record, as an up-to-date client would.
pub fn FakeRegistry.store(edit self, key: Str, record: Str) {
  @revisions += 1
  @rows[key] = Row { revision: @revisions, record }
}

// Sets how long each reply takes to leave, after its request has been carried out.
pub fn FakeRegistry.set_delay(edit self, delay: Duration) { @delay = delay }

pub fn FakeRegistry.get_delay(self) -> Duration { @delay }

// Answers the next request with this line, in place of carrying it out.
pub fn FakeRegistry.reply_next_with(edit self, line: Str) { @canned.push(line) }

pub fn FakeRegistry.respond(edit self, line: [u8]) -> Text {
  if not @canned.is_empty() { return @canned.remove(0) }
  @carry_out(json.parse(line)) catch e { panic("the daemon sent a bad request: {e}") }
}

fn FakeRegistry.carry_out(edit self, request: json.Doc) -> Text fails json.Error {
  if request.at("version").int() != @version { return `{"ok":false,"error":"wrong_version"}` }
  row = @rows.get(request.at("key").text()) else return `{"ok":false,"error":"not_found"}`
  "\{\"ok\":true,\"version\":{@version},\"revision\":{row.revision},\"record\":{row.record}}"
}

pub fn serve() {
  listener = net.listen_at("new.sock") catch e { panic("the fake can't listen: {e}") }
  tasks.workers(max_tasks: 50, () => listener.next_client(), client => talk(client) catch _ {})
}

fn talk(client: net.Conn) {
  var lines = streams.LineReader.new(8 << 20)
  while client.next_line(edit lines) {
    reply = Registry.respond(lines.line())
    _ = tasks.sleep(Registry.get_delay())
    client.add("{reply}\n")
  }
}

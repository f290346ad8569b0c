// A client of the old socket, and the requests that it sends.
import json
import net
import streams

// Unless it's told otherwise, a request is about the key "k", and leaves out its version.
pub fn request_line(
  op: Str,
  key: Str,
  version: Int?,
  revision: Int? = none,
  fields: Str? = none,
) -> Text {
  var line = json.object().text("op", op).text("key", key)
  if version is some(number) { line = line.put("version", number) }
  if revision is some(number) { line = line.put("revision", number) }
  if fields is some(record) { line = line.raw("record", record) }
  line.finish()
}

pub fn get(key: Str = "k", version: Int? = none) -> Text { request_line("get", key, version) }

pub fn create(fields: Str, key: Str = "k", version: Int? = none) -> Text {
  request_line("create", key, version, fields: fields)
}

pub fn update(fields: Str, key: Str = "k", version: Int? = none, revision: Int? = none) -> Text {
  request_line("update", key, version, revision, fields)
}

pub fn delete(key: Str = "k", version: Int? = none, revision: Int? = none) -> Text {
  request_line("delete", key, version, revision)
}

pub type Client { pub socket: net.Conn, pub lines: streams.LineReader }

pub fn connect() -> Client {
  socket = net.connect_at("old.sock") catch e { panic("can't connect: {e}") }
  Client { socket, lines: streams.LineReader.new(8 << 20) }
}

// Sends just this text, with no newline after it.
pub fn Client.send_raw(self, text: Str) {
  @socket.add(text) catch e { panic("can't send: {e}") }
}

// Sends these lines all at once, and doesn't wait for a reply.
pub fn Client.send(self, requests: [Text]) { @send_raw(requests.join("\n") + "\n") }

pub fn Client.receive(edit self) -> Text {
  has_line = @socket.next_line(edit @lines) catch _ { false }
  if has_line { @lines.line().utf8_lossy() } else { "closed" }
}

pub fn Client.ask(edit self, request: Str) -> Text {
  @send([request])
  @receive()
}

// Asks on a connection of its own.
pub fn ask(request: Str) -> Text {
  var client = connect()
  client.ask(request)
}

// One client's connection: each line is a request, and gets one line in reply.
import net
import sockets
import tasks
import server/listener
import ./live { Live }
import ./problem { Problem }
import ./protocol { Answer }
import ./relay
import ./tally { Tally }
import ./usage { Visit }
import ./service

const max_request_bytes = 1 << 20
const max_batch_bytes = 16 << 20

// A script may keep its connection for as long as it likes between requests.
pub const options: listener.Options = listener.Options {
  idle_timeout: forever,
  read_timeout: 60s,
  shutdown_timeout: 15s,

  // The rules decide how long a translation takes, and a stop would drop the connection.
  limits: tasks.Limits { cpu: :per_slice(forever) },

  // With the queue, one huge record made a burst of new clients wait for seconds at an idle core.
  queues_new_callers: false,
}

pub fn serve(edit connection: listener.Connection, service_socket: Path, retry_for: Duration) {
  // A line is answered once at most, and is counted under the user that the kernel named.
  claim before answer(line, _, _, user) {
    last listener.Connection.read_line returned latest
      and latest == line
      and (after answer returned _ { listener.Connection.read_line called })
      and last user_of returned caller
      and caller == user
  }

  user = user_of(connection.socket)
  loop {
    connection.mark_idle()
    line = connection.read_line(max_request_bytes) catch e {
      if e is :too_long {
        // This comes first, since the line may never end.
        send(edit connection, reject_line(:bad_request("the line is over 1 MiB")))
        connection.skip_line()
        continue
      }

      if has_unfinished_line(connection) {
        reply = reject_line(:bad_request("the line has no newline"))
        if e is :closed { return send(edit connection, reply) }
      }

      fail e
    }

    send(edit connection, answer(line, service_socket, retry_for, user))
  }
}

// Call this once a read has failed. What's left may instead be the rest of a batch that a stop has
// cut off, of which the daemon may have read just part of a line.
fn has_unfinished_line(connection: listener.Connection) -> Bool {
  if connection.buffered_size() == 0 or connection.buffered().has('\n') { return false }
  var unread = List<u8>()
  _ = Net.read_some(connection.socket, edit unread, 1)
  unread.is_empty()
}

fn user_of(socket: net.Conn) -> Int? {
  claim last Sockets.peer_credentials returned found
    and result == if found is :known(peer) { some(peer.user) } else { none }

  if Sockets.peer_credentials(socket) is :known(peer) { peer.user } else { none }
}

fn answer(line: [u8], service_socket: Path, retry_for: Duration, user: Int?) -> Text {
  claim never uses network except [service.ask]

  // The line's request is carried out once, by the rules that were in force when it was read.
  claim Live.current.calls.size <= 1
  claim relay.carry_out.calls.size <= 1
  claim before relay.carry_out(_, limit, book, request) {
    limit == retry_for
      and last protocol.parse_request(line) returned parsed
      and identical(parsed, request)
      and last Live.current returned current
      and identical(current.value, book)
  }

  claim relay.carry_out called or protocol.parse_request(line) failed _

  // The client is told what came of it.
  claim every relay.carry_out returned outcome { result == Answer.done(outcome).json() }
  claim every relay.carry_out failed why { result == why.json() }
  claim every protocol.parse_request failed why { result == why.json() }

  // The line is counted once: as a bad line, or with the request, rules and answer that it had.
  claim Tally.add.calls.size == relay.carry_out.calls.size
  claim Tally.add_bad_line.calls.size == 1 - relay.carry_out.calls.size
  claim before Tally.add(visit, _) {
    (any relay.carry_out(_, _, book, request) returned outcome {
      visit.is_of(book, request, :done(outcome), user)
    })
      or any relay.carry_out(_, _, book, request) failed why {
        visit.is_of(book, request, :failed(why), user)
      }
  }

  request = protocol.parse_request(line) catch e { return reject_line(e) }
  book = Live.current()
  answered = Answer.done(relay.carry_out(service_socket, retry_for, book.value, request)) catch e {
    :failed(e)
  }

  Tally.add(Visit.of(book.value, request, answered, user), Clock.now())
  answered.json()
}

fn reject_line(why: Problem) -> Text {
  Tally.add_bad_line()
  why.json()
}

// A script may send a whole batch before it reads. Each side would wait for the other if the daemon
// didn't go on reading meanwhile.
fn send(edit connection: listener.Connection, reply: Str) {
  connection.send_while_reading("{reply}\n", max_batch_bytes)
}

pub fn send_goodbye(socket: net.Conn, reason: listener.EndReason) {
  // Any other end may come after a write, when `unavailable` would be false.
  claim if reason is not :full { Net.write never called }

  why = match reason {
    :full => "there are too many clients"
    :draining | :idle | :too_long | :stopped(_) | :closed | :aborted => return
  }

  _ = Net.write(socket, "{Problem.unavailable(why).json()}\n")
}

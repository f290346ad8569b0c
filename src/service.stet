// The link to the upgraded service.
import error
import net
import sockets
import streams
import tasks
import unix
import ./protocol { Reply, Request }
import ./turn { Ticket }
import ./unanswered

const max_reply_bytes = 4 << 20
const exchange_time_limit = 5s  // Connecting gets this long, and then the service gets it afresh.

pub type Failure =
  | not_sent  // The service didn't get the request. After the others, it may have carried it out.
  | hung_up   // It closed the connection before any of a reply came.
  | unusable  // It took too long, or its reply was cut short or can't be used.

// The service closed the connection before any of a reply came.
type HangUp {}

HangUp is Shown {
  fn text(self) -> LogLine { "it closed the connection" }
}

// Each exchange has a connection of its own. So a late reply can't be taken for the next one, and
// the service can restart without the clients noticing.
pub fn ask(socket: Path, request: Request, ticket: Ticket) -> Reply fails Failure {
  // The request goes out once at most, as it was given, and `not_sent` means that none of it did.
  claim never uses network.io except [
    net.Conn.add,
    net.Conn.next,
    net.Conn.next_line,
    Net.close,
    Net.keep_open,
    Net.shutdown,
    Sockets.peer_credentials,
  ]
  claim net.Conn.add.calls.size <= 1
  claim before net.Conn.add(_, line) { line == "{request.json()}\n" }
  claim if fails :not_sent { net.Conn.add never called }

  // The reply is the service's own, and it's returned if and only if it fits the request. An `ok`
  // also needs the whole request to have gone out, but an error doesn't.
  claim if succeeds {
    last protocol.parse_reply returned reply and identical(reply, result) and fits(result, request)
  }

  claim if succeeds and result is :done(_) { net.Conn.add returned _ }

  claim if fails {
    every protocol.parse_reply returned reply { reply is :done(_) }
  }

  claim if fails and net.Conn.add never failed {
    every protocol.parse_reply returned reply { not fits(reply, request) }
  }

  // It only tries to connect once no earlier request is waiting to.
  claim before net.connect_at(_) {
    last turn.Place.wait(place, _) returned true
      and place.goal is :connect
      and place.ticket == ticket
  }

  // It leaves its caller's turn at the key alone.
  claim if succeeds { has_kept_key() }
  claim if fails { has_kept_key() }

  // A call is under way before anything is sent, and silence doesn't end it.
  claim before net.Conn.add(_, _) {
    last unanswered.Call.new(_, asked) returned _
      and identical(asked, request)
      and unanswered.Call.end never called
  }

  claim before unanswered.Call.end(_) {
    (every net.Conn.next failed why { why.cause is not :timed_out | :stopped })
      and every net.Conn.next_line failed why { why.cause is not :timed_out | :stopped }
  }

  // It only gives up for a reason, so a service that works is asked and heard.
  claim if fails :not_sent {
    turn.Place.wait returned false or net.connect_at failed _ or reached_itself()
  }

  claim if fails :hung_up { has_hung_up() }
  claim if fails :unusable {
    net.Conn.next failed _
      or net.Conn.next_line failed _
      or net.Conn.next_line returned false
      or protocol.parse_reply called
  }

  (connection, began) = tasks.limit_waits(exchange_time_limit, () => connect(socket, ticket))

  // The wait behind other requests isn't the service's time. If it were, a long queue would have
  // each write sent just too late to be answered.
  time_left = began + exchange_time_limit - Clock.monotonic()
  call = unanswered.Call(connection, request)
  reply = tasks.limit_waits(time_left, () => exchange(call.connection, request)) catch e {
    Log.line("no usable reply from the service: {e}")
    match e {
      // The service may still be at work on the request, so the next write to the key has to wait.
      error.Error { cause: :timed_out | :stopped, .. } => call.leave_unanswered()

      // It has hung up or replied, however badly, so it's done.
      else => call.end()
    }

    fail if e is HangUp(_) { Failure.hung_up } else { Failure.unusable }
  }

  call.end()
  reply
}

// Returns the connection, and when this request's turn to connect came. The system keeps no order
// among those who find the service's listen queue full, so they'd keep each other out.
fn connect(socket: Path, ticket: Ticket) -> (net.Conn, MonotonicTime) fails Failure {
  place = turn.Place(:connect, ticket)
  if not place.wait(forever) {
    Log.line("can't reach the service: earlier requests are still waiting for it")
    fail Failure.not_sent
  }

  began = Clock.monotonic()
  connection = net.connect_at(socket) catch e {
    Log.line("can't reach the service: {e}")
    fail Failure.not_sent
  }

  // The daemon would relay the request to itself again and again, until it ran out of sockets.
  if Sockets.peer_credentials(connection) is :known(peer) and peer.process == Process.pid() {
    Log.line("the service's socket is this daemon's own")
    fail Failure.not_sent
  }

  (connection, began)
}

spec fn has_kept_key() -> Bool {
  every turn.Queues.leave(goal, _) returned _ { goal is :connect }
}

spec fn has_hung_up() -> Bool {
  net.Conn.next never returned some(_)
    and net.Conn.next_line never called
    and (net.Conn.next returned none or any net.Conn.next failed why { why.cause is :gone })
}

spec fn reached_itself() -> Bool {
  last Sockets.peer_credentials returned :known(peer)
    and last Process.pid returned own
    and peer.process == own
}

pub spec fn fits(reply: Reply, request: Request) -> Bool {
  :done(outcome) = reply else return true
  outcome.version == request.version
    and (request.action is not :get
      or (outcome.record is not none and outcome.revision is not none))
}

// The service may reject a long request after reading just the start, so its reply is read while
// the request goes out.
fn exchange(connection: net.Conn, request: Request) -> Reply {
  (reply, is_sent) = tasks.all(
    () => {
      heard = receive(connection, request)
      if heard is :error(_) { tasks.cancel_siblings() }
      heard
    },
    () => {
      connection.add("{request.json()}\n") catch e {
        // Otherwise a service that's only slow would wait for the rest, and keep the key's turn.
        if e.cause is not :gone { Net.shutdown(connection) }
        return false
      }

      true
    },
  )

  if reply is :done(_) and not is_sent {
    fail error.other("it accepted a request without reading all of it")
  }

  reply
}

fn receive(connection: net.Conn, request: Request) -> Reply {
  var came = first_bytes(connection)
  var lines = streams.LineReader.new_fail_fast(max_reply_bytes + 1)  // It counts the newline.
  is_whole = lines.next_from_buffer(edit came, ended: false) catch _ {
    panic("one read is far shorter than the longest reply")
  }

  if not is_whole and not connection.next_line(edit lines) {
    fail error.other("it closed the connection")
  }

  reply = protocol.parse_reply(lines.line())
  :done(outcome) = reply else return reply
  if outcome.version != request.version {
    fail error.other("it answered in version {outcome.version}, and not {request.version}")
  }

  if request.action is :get and (outcome.record is none or outcome.revision is none) {
    fail error.other("it left out the record or its revision")
  }

  reply
}

// A service that ends with a request unread resets the connection, which is a hang-up too.
fn first_bytes(connection: net.Conn) -> List<u8> {
  came = connection.next() catch error.Error { cause: :gone, .. } { none }
  came else fail HangUp {}
}

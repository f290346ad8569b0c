// Nobody can know when a silent service is done with a write. So one that's been given up on keeps
// its key's turn until the service answers it or hangs up, or its time runs out.
import net
import tasks
import ./protocol { Request }
import ./turn

const late_reply_time_limit = 30s  // It runs from when the write was sent.

const added = tasks.Notify.new()

pub shared port Unanswered = Backlog { add, next }

pub data Write { connection: net.ConnId, stand_in: turn.Place, sent_at: MonotonicTime }

pub type Backlog { writes: Deque<Write> = Deque() }

pub fn Backlog.new() -> Backlog { Backlog {} }

pub fn Backlog.add(edit self, take write: Write) {
  @writes.push_back(write)
  added.wake_all()
}

pub fn Backlog.next(edit self) -> Write? { @writes.pop_front() }

// A connection on which a request is about to go out. Unless `end` is called, a write counts as
// unanswered, even if its client's task is stopped by a panic or for want of memory.
pub unique type Call {
  pub readonly connection: net.ConnId,
  written_key: Text?,
  sent_at: MonotonicTime,
} cleanup give_up(connection, written_key, sent_at)

pub fn Call.new(take connection: net.Conn, request: Request) -> Call {
  written_key: Text? = if request.action is :get { none } else { request.key }
  Net.keep_open(connection)
  Call { connection: connection.into_id(), written_key, sent_at: Clock.monotonic() }
}

// Call this once the service has answered or hung up.
pub fn Call.end(take self) {
  Net.close(@connection)
  @cancel_cleanup()
}

// Call this if the service is silent. Dropping the call runs its cleanup.
pub fn Call.leave_unanswered(take self) { _ = take self }

// This runs inside `service.ask`, while the write's own place still has the turn. After a panic
// it does too, since the newest cleanup runs first.
fn give_up(connection: net.ConnId, written_key: Text?, sent_at: MonotonicTime) {
  key = written_key else return Net.close(connection)
  Unanswered.add(Write { connection, stand_in: turn.Place.stand_in(key), sent_at })
}

// Ends each unanswered write's turn when it's due. This runs until it's canceled.
pub fn watch() {
  tasks.workers(
    max_tasks: tasks.unlimited,
    () => added.wait_for_item(() => Unanswered.next()),
    write => {
      _stand_in = take write.stand_in  // The turn ends when this is dropped.
      connection = write.connection.into_owner()
      tasks.limit_waits(
        write.sent_at + late_reply_time_limit - Clock.monotonic(),
        () => skip_reply(connection),
      )
    },
  )
}

fn skip_reply(connection: net.Conn) {
  while (connection.next() catch _ { none }) is some(came) and not came.has('\n') {}
}

// Writes to one key take turns, in the order in which the daemon started on them.
import tasks

// Each request has one, and an earlier request's is lower.
pub type Ticket = Size

const came_up = tasks.Notify.new()

pub shared port Queues = Tickets { issue, join, leave, is_first }

// Each key's queue has the ticket whose turn it is, and those that are waiting.
pub type Tickets { last_issued: Ticket = 0, queues: Map<Text, Set<Ticket>> = Map() }

pub fn Tickets.new() -> Tickets { Tickets {} }

spec fn Tickets.has(self, key: Text, ticket: Ticket) -> Bool {
  @queues.get(key) is some(queue) and queue.has(ticket)
}

pub fn Tickets.issue(edit self) -> Ticket {
  claim result > old @last_issued and @last_issued == result

  @last_issued += 1
  @last_issued
}

pub fn Tickets.join(edit self, key: Str, ticket: Ticket) {
  claim every at: Text, other: Ticket {
    @has(at, other) == ((old self).has(at, other) or (at == key and other == ticket))
  }

  @queues.get_or_insert(key, Set()).add(ticket)
}

pub fn Tickets.leave(edit self, key: Str, ticket: Ticket) {
  claim every at: Text, other: Ticket {
    @has(at, other) == ((old self).has(at, other) and not (at == key and other == ticket))
  }

  edit queue = @queues.get(key) else return
  queue.swap_remove(ticket)
  if queue.keys().min() is some(next) {
    came_up.derive(next).wake_all()
  } else {
    @queues.swap_remove(key)
  }
}

pub fn Tickets.is_first(self, key: Str, ticket: Ticket) -> Bool {
  claim result == every other: Ticket {
    if @has(key, other) { ticket <= other }
  }

  @queues[key].all(other => ticket <= other)
}

// A place in a queue, which is given up when this is dropped.
pub unique type Place { pub readonly key: Text, ticket: Ticket } cleanup Queues.leave(key, ticket)

pub fn Place.new(key: Str, ticket: Ticket) -> Place {
  Queues.join(key, ticket)
  Place { key, ticket }
}

// Returns false if some earlier ticket is still in the queue when the time is up.
pub fn Place.wait(self, limit: Duration) -> Bool {
  came_up.derive(@ticket).wait_until(limit, () => Queues.is_first(@key, @ticket))
}

// Requests take turns at writing to a key, and at connecting to the service, in the order in which
// the daemon started on them. The turn belongs to the lowest ticket in a queue.
//
// A turn at a key goes like this:
// 1. A write takes a Place in the key's queue, and waits until it's first (relay.stet).
// 2. It makes all of its tries, and drops that Place when it has the answer for its client.
// 3. If the service was silent on a try, a stand-in has joined the queue by then, and has the turn
//    until the service is done with that write (unanswered.stet).
import tasks

// Each request has one, and an earlier request's is lower.
pub type Ticket = Size

const stand_in_ticket: Ticket = 0  // Requests' tickets begin at 1.

pub type Goal = write(key: Text) | connect

const came_up = tasks.Notify.new()

pub shared port Queues = Tickets { issue, join, leave, is_first }

// Each queue has the ticket whose turn it is, and those that are waiting.
pub type Tickets { last_issued: Ticket = 0, queues: Map<Goal, Set<Ticket>> = Map() }

pub fn Tickets.new() -> Tickets { Tickets {} }

spec fn Tickets.has(self, goal: Goal, ticket: Ticket) -> Bool {
  @queues.get(goal) is some(queue) and queue.has(ticket)
}

pub fn Tickets.issue(edit self) -> Ticket {
  claim result > old @last_issued and @last_issued == result

  @last_issued += 1
  @last_issued
}

pub fn Tickets.join(edit self, goal: Goal, ticket: Ticket) {
  claim every at: Goal, other: Ticket {
    @has(at, other) == ((old self).has(at, other) or (at == goal and other == ticket))
  }

  @queues.get_or_insert(goal, Set()).add(ticket)
}

pub fn Tickets.leave(edit self, goal: Goal, ticket: Ticket) {
  claim every at: Goal, other: Ticket {
    @has(at, other) == ((old self).has(at, other) and not (at == goal and other == ticket))
  }

  edit queue = @queues.get(goal) else return
  queue.swap_remove(ticket)
  if queue.keys().min() is some(next) {
    came_up.derive(next).wake_all()
  } else {
    @queues.swap_remove(goal)
  }
}

pub fn Tickets.is_first(self, goal: Goal, ticket: Ticket) -> Bool {
  claim result == every other: Ticket {
    if @has(goal, other) { ticket <= other }
  }

  @queues[goal].all(other => ticket <= other)
}

// A place in a queue, which is given up when this is dropped.
pub unique type Place { pub readonly goal: Goal, pub readonly ticket: Ticket }
  cleanup Queues.leave(goal, ticket)

pub fn Place.new(goal: Goal, ticket: Ticket) -> Place {
  Queues.join(goal, ticket)
  Place { goal, ticket }
}

// Returns a place that goes on holding a key's turn after the write that has it has left. Call this
// while that write is still in the queue, so that the turn is never free in between. The stand-in's
// ticket is lower than any request's, so nobody who's waiting gets ahead of it.
//
// All stand-ins can share that ticket because a key never has two. A write isn't tried again after
// silence, and no other write begins until the stand-in has left.
pub fn Place.stand_in(key: Str) -> Place {
  goal = Goal.write(key)
  Queues.join(goal, stand_in_ticket)
  Place { goal, ticket: stand_in_ticket }
}

// Returns false if some earlier ticket is still in the queue when the time is up.
pub fn Place.wait(self, limit: Duration) -> Bool {
  came_up.derive(@ticket).wait_until(limit, () => Queues.is_first(@goal, @ticket))
}

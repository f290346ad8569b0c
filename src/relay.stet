// Carries out one client's request by asking the service in the newest version. Each step fails
// with a Problem, and `Target.allow_for_doubt` has the last word on what the client is told.
import backoff
import ./live { Live }
import ./patience { Patience }
import ./problem { Problem, ServiceError }
import ./protocol { Action, Outcome, Reply, Request }
import ./record { Record }
import ./rules { Rules }
import ./service
import ./turn { Queues, Ticket }
import ./version { FieldName, Version }

const max_update_attempts = 20
const turn_time_limit = 5s  // A write may wait for its time to retry for as well.

// The record that a request is about, where to ask about it and by which rules, and what has come
// of asking so far.
data Target {
  socket: Path,
  book: read Rules,
  spoken: read Version,  // The client's version, in `book`.
  key: Text,
  ticket: Ticket,
  patience: Patience,
  last_asked_to_write: Bool = false,
  has_unanswered_write: Bool = false,  // One may have reached the service, and got no usable reply.
}

pub fn carry_out(socket: Path, retry_for: Duration, book: Rules, request: Request) -> Outcome
    fails Problem {
  // The request and its reply are both translated by `book`, whatever is reloaded meanwhile.
  claim never uses Live
  claim before service.ask(_, asked) {
    book.versions.get(request.version) is some(spoken)
      and asked.version == book.newest
      and asked.key == request.key
      and (asked.action is :get or is_translation(asked.action, request.action, spoken))
  }

  // `ok` means that the service carried out this very request, and it has the service's reply.
  claim if succeeds {
    book.versions.get(request.version) is some(spoken)
      and last service.ask(_, asked) returned :done(outcome)
      and is_translation(asked.action, request.action, spoken)
      and is_reply_to(request, result, outcome, spoken)
  }

  // Each error has its cause, so a request that has none is passed on and gets `ok`.
  claim if fails why {
    match book.versions.get(request.version) {
      none => why == :unknown_version(request.version)
      some(spoken) => has_cause(why, request.action, spoken, book)
    }
  }

  // An update names a revision that was read, and has what that revision had for the hidden fields,
  // and for those that were sent back as they read. It's only sent if every stored and new value of
  // the client's fields has a translation.
  claim before Target.send(_, asked) {
    if asked.action is :update(written, revision) {
      revision is not none
        and last Target.send returned :done(current)
        and current.revision == revision
        and current.record is some(stored)
        and book.versions[request.version].keeps_hidden(stored, written)
        and request.action is :update(sent, _)
        and book.versions[request.version].can_write(:update, stored, sent)
        and book.versions[request.version].keeps_resent(stored, sent, written)
        and book.versions[request.version].stores(:update, stored, sent, written)
    }
  }

  // All of a write's tries, and an update's reads, come within one turn at its key. A get takes
  // none.
  claim before service.ask(_, _) {
    request.action is :get
      or ((any turn.Place.wait(place, _) returned true { place.goal == :write(request.key) })
        and every Queues.leave(goal, _) returned _ { goal is :connect })
  }

  claim before turn.Place.new(goal, _) { goal is :connect or request.action is not :get }

  // The request keeps the ticket that it began with, so later ones never get ahead of it in a
  // queue.
  claim Queues.issue.calls.size <= 1
  claim before turn.Place.new(_, ticket) { last Queues.issue returned issued and issued == ticket }

  // With no time to retry for, nothing is sent after a failure.
  claim before service.ask(_, _) { retry_for > 0s or service.ask never failed }

  // Only an update asks again after a reply: after its read, and after a conflict over a revision
  // that the client didn't choose. Nothing follows silence, or a reply that can't be used.
  claim before service.ask(_, _) {
    service.ask never failed :unusable and every service.ask(_, asked) returned reply {
      request.action is :update(_, expected) and match reply {
        :done(_) => asked.action is :get
        :error(given) => given.word == "conflict" and expected is none
      }
    }
  }

  // A write that the service accepted gets `ok`. Otherwise, if it didn't answer any one try of a
  // write, that's `outcome_unknown`.
  claim if fails {
    every service.ask(_, asked) returned reply { asked.action is :get or reply is :error(_) }
  }

  claim if fails why and why is not :outcome_unknown(_) {
    every service.ask(_, asked) failed failure { asked.action is :get or failure is :not_sent }
  }

  // Whatever the service says, a write is only reported as failed if it's known not to be made.
  claim if fails why and why is not :outcome_unknown(_) {
    every service.ask(_, asked) returned reply {
      asked.action is :get or (reply is :error(given) and changed_nothing(given.word, book))
    }
  }

  spoken = book.versions.get(request.version) else fail Problem.unknown_version(request.version)
  var target = Target {
    socket,
    book,
    spoken,
    key: request.key,
    ticket: Queues.issue(),
    patience: Patience(retry_for),
  }

  outcome = target.perform(request.action) catch why { fail target.allow_for_doubt(why) }
  bare = Outcome { version: request.version, revision: outcome.revision }
  stored = outcome.record else return bare
  (Outcome { ..bare, record: spoken.view(stored) }) catch refusal {
    if request.action is :get { fail Problem.refused(refusal) }

    // A refusal would tell the client that its write wasn't made.
    Outcome { ..bare, unreadable_field: refusal.field }
  }
}

spec fn changed_nothing(word: Str, book: Rules) -> Bool {
  word is "not_found" | "exists" | "conflict" | "wrong_version" or book.rejections.has(word)
}

spec fn is_translation(asked: Action, wanted: Action, spoken: Version) -> Bool {
  match wanted {
    :get => asked is :get
    :create(sent) => asked is :create(written)
      and spoken.can_write(:create, Record(), sent)
      and spoken.means(written, sent)
      and spoken.stores(:create, Record(), sent, written)
      and spoken.has_defaults(written)
    :update(sent, expected) => asked is :update(written, revision)
      and spoken.means(written, sent)
      and (expected is none or revision == expected)
    :delete(expected) => asked is :delete(revision) and revision == expected
  }
}

// Whether `told` is what the service's outcome means to the client.
spec fn is_reply_to(request: Request, told: Outcome, outcome: Outcome, spoken: Version) -> Bool {
  told.version == request.version
    and told.revision == outcome.revision
    and match (outcome.record, told.record, told.unreadable_field) {
      (some(stored), some(seen), none) => spoken.means(stored, seen)
      (some(stored), none, some(field)) =>
        request.action is not :get and spoken.cannot_read(stored, field)
      (none, none, none) => request.action is not :get
      else => false
    }
}

spec fn has_cause(why: Problem, wanted: Action, spoken: Version, book: Rules) -> Bool {
  match why {
    :bad_request(_) | :unknown_version(_) => false
    :refused(refusal) => is_at_fault(refusal.field, wanted, spoken)
    :unavailable(_) => Target.send failed _ or missed_its_turn()
    :outcome_unknown(:unanswered) => left_write_unanswered()
      and (Target.send failed _ or last service.ask returned :error(_) or is_stale(wanted))
    :outcome_unknown(:then_refused(refusal)) =>
      left_write_unanswered() and is_at_fault(refusal.field, wanted, spoken)
    :outcome_unknown(:service_error(told)) => is_passed_on(told, spoken)
      and not changed_nothing(told.word, book)
      and last service.ask(_, asked) returned _
      and asked.action is not :get
    :service_error(told) => is_passed_on(told, spoken)
    :stale_revision => is_stale(wanted)
  }
}

spec fn missed_its_turn() -> Bool {
  any turn.Place.wait(place, _) returned false { place.goal is :write(_) }
}

spec fn left_write_unanswered() -> Bool {
  any service.ask(_, asked) failed failure { asked.action is not :get and failure is not :not_sent }
}

spec fn is_at_fault(field: Str, wanted: Action, spoken: Version) -> Bool {
  match wanted {
    :get => last service.ask returned :done(current)
      and current.record is some(stored)
      and spoken.cannot_read(stored, field)
    :create(sent) => spoken.cannot_write(:create, Record(), sent, field)
    :update(sent, _) => last service.ask returned :done(current)
      and current.record is some(stored)
      and spoken.cannot_write(:update, stored, sent, field)
    :delete(_) => false
  }
}

// Whether `told` is the service's latest error, with its field as the client knows it.
spec fn is_passed_on(told: ServiceError, spoken: Version) -> Bool {
  last service.ask returned :error(given)
    and told.word == given.word
    and told.message == given.message
    and match (given.field, told.field) {
      (some(name), some(field)) =>
        spoken.routes.get(FieldName.of(field)) is some(path) and path.covers(name)
      (some(name), none) => told.newer_field == name and not spoken.can_see(name)
      (none, field) => field is none
    }
}

// Whether an update names another revision than the one that was just read.
spec fn is_stale(wanted: Action) -> Bool {
  wanted is :update(_, some(expected))
    and last service.ask returned :done(current)
    and current.revision != expected
}

fn Target.perform(edit self, action: Action) -> Outcome fails Problem {
  // It only says how the last try ended, and leaves it to `allow_for_doubt` to weigh the others.
  claim if fails why {
    why is not :outcome_unknown(_) and has_cause(why, action, @spoken, @book)
  }

  match action {
    :get => @ask(:get)
    :create(sent) => {
      // A refusal needn't wait for a turn.
      created = @spoken.create(sent) catch refusal { fail Problem.refused(refusal) }
      _turn = @wait_for_turn()
      @ask(:create(created))
    }
    :update(sent, revision) => {
      _turn = @wait_for_turn()
      @update(sent, revision)
    }
    :delete(revision) => {
      _turn = @wait_for_turn()
      @ask(:delete(revision))
    }
  }
}

// A client is never told that a write failed unless it's known that nothing changed, and that's
// decided here alone. `why` is how the last try ended, which says nothing of earlier ones. A write
// that got no reply may even be the cause of a later try's `exists`, `not_found` or `conflict`.
fn Target.allow_for_doubt(self, why: Problem) -> Problem {
  match why {
    :service_error(given) if @last_asked_to_write and not @book.is_rejection(given.word) =>
      :outcome_unknown(:service_error(given))
    :refused(refusal) if @has_unanswered_write => :outcome_unknown(:then_refused(refusal))
    _ if @has_unanswered_write => :outcome_unknown(:unanswered)
    else => why
  }
}

// No other write to the key begins until the result is dropped, or until later if the service is
// silent. turn.stet has the whole life of a turn.
fn Target.wait_for_turn(self) -> turn.Place fails Problem {
  claim if fails { missed_its_turn() }
  claim if succeeds {
    any turn.Place.wait(place, _) returned true { place.goal == :write(@key) }
  }

  place = turn.Place(:write(@key), @ticket)
  if not place.wait(turn_time_limit + @patience.limit) {
    fail Problem.unavailable(
      "an earlier write to this key hasn't finished, and nothing was changed"
    )
  }

  place
}

// Starts again whenever another writer gets in between the read and the write. That may be this
// update itself, if the service made a write and hung up on it.
fn Target.update(edit self, sent: Record, expected: Int?) -> Outcome fails Problem {
  var retries = backoff.Backoff.new(max_update_attempts, first_delay: 2ms, max_delay: 200ms)
  loop {
    invariant every service.ask(_, asked) returned reply {
      asked.action is :get or (reply is :error(given) and given.word == "conflict")
    }

    invariant @has_unanswered_write == (old @has_unanswered_write or left_write_unanswered())
    invariant if old @patience.is_zero() { service.ask never failed and @patience.is_zero() }

    return @update_once(sent, expected) catch why {
      is_conflict = why is :service_error(given) and given.word == "conflict"
      if is_conflict and expected is none and retries.wait() { continue }
      fail why
    }
  }
}

fn Target.update_once(edit self, sent: Record, expected: Int?) -> Outcome fails Problem {
  current = @ask(:get)
  stored = current.record else panic("service.ask checks that a get has its record")
  revision = current.revision else panic("service.ask checks that a get has its revision")
  if expected is some(wanted) and wanted != revision { fail Problem.stale_revision }
  updated = @spoken.update(stored, sent) catch refusal { fail Problem.refused(refusal) }
  @ask(:update(updated, revision))
}

fn Target.ask(edit self, action: Action) -> Outcome fails Problem {
  @last_asked_to_write = action is not :get
  match @send(Request { version: @book.newest, key: @key, action }) {
    :done(outcome) => outcome
    :error(given) => fail Problem.service_error(in_old_terms(given, @spoken))
  }
}

// Sends the same thing again while the service is away, for as long as the request may wait.
fn Target.send(edit self, request: Request) -> Reply fails Problem {
  // Every try is of the same request, and the first reply ends them.
  claim before service.ask(_, asked) { identical(asked, request) and service.ask never returned _ }
  claim if succeeds {
    last service.ask(_, latest) returned reply
      and identical(latest, request)
      and identical(reply, result)
      and service.fits(result, request)
      and service.ask never failed :unusable
      and every service.ask(_, asked) returned given {
        identical(asked, request) and identical(given, result)
      }
  }

  claim @has_unanswered_write == (old @has_unanswered_write or left_write_unanswered())
  claim if succeeds and old @patience.is_zero() { service.ask never failed and @patience.is_zero() }

  // It only gives up on a service that's away when the request's patience has ended.
  claim if fails {
    service.ask never returned _
      and (service.ask failed :unusable or (service.ask failed _ and Patience.wait returned false))
  }

  loop {
    invariant @has_unanswered_write == (old @has_unanswered_write or left_write_unanswered())
    invariant if old @patience.is_zero() { service.ask never failed and @patience.is_zero() }

    return service.ask(@socket, request, @ticket) catch e {
      if e is not :not_sent and request.action is not :get { @has_unanswered_write = true }
      if e is :not_sent | :hung_up and @patience.wait() { continue }
      fail Problem.unavailable("the service didn't answer, and nothing was changed")
    }
  }
}

fn in_old_terms(given: ServiceError, spoken: Version) -> ServiceError {
  stored_name = given.field else return given
  field = spoken.field_for(stored_name)
  ServiceError { ..given, field, newer_field: if field is none { stored_name } else { none } }
}

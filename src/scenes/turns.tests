// Writes to one key take turns.
import json
import sim
import tasks
import server/scenarios { wait }
import ../fake_registry { FakeRegistry, Registry }
import ../main { has_been, read_report, with_daemon, with_service, with_service_stopped }
import ./client { ask, connect, create, delete, get, update }
import ./replies { has_record, no_turn, not_found, outcome_unknown, refuses, unavailable }
import ./samples { mari, named }

with scenarios, Registry = FakeRegistry.new()

test "a write that the service stalls on can't undo the next one, on any connection" {
  with_daemon(_ => {
    Registry.stall_next_write("k", 6s)
    is_batch = each(true, false)
    next = create(named("Jaan Kask"))
    began = Clock.monotonic()
    var client = connect()
    if is_batch { client.send([delete(), next]) } else { client.send([delete()]) }
    expect client.receive() == outcome_unknown and has_been(5s, since: began)
    if not is_batch {
      client = connect()
      client.send([next])
    }

    expect has_record(client.receive(), named("Jaan Kask"))
    expect has_been(6s, since: began)
    wait(2s)
    expect has_record(ask(get()), named("Jaan Kask"))
  })
}

test "a write that's never answered holds up just its own key's writes, for 30 seconds" {
  with_daemon(_ => {
    Registry.store("1", mari())
    Registry.stall_next_write("k", forever)
    began = Clock.monotonic()
    var client = connect(), other = connect()
    client.send([delete(), create(named("Jaan Kask"))])
    expect client.receive() == outcome_unknown and has_been(5s, since: began)
    expect other.ask(get()) == not_found
    expect has_record(other.ask(update(named("Mari Kask"), key: "1")), named("Mari Kask"))
    expect refuses(other.ask(create(named("Jaan"))), "nimi") and has_been(5s, since: began)
    expect client.receive() == no_turn and has_been(10s, since: began)

    delay = each(17s, 22s)
    wait(delay)
    expect Registry.received() == "get get update"
    expect has_record(client.ask(create(named("Jaan Kask"))), named("Jaan Kask"))
    expect has_been(max(10s + delay, 30s), since: began)
  })
}

test "keys that differ only in their case don't wait for each other" {
  with_daemon(_ => {
    Registry.stall_next_write("a", 3s)
    client = connect()
    client.send([delete("a")])
    wait(500ms)
    began = Clock.monotonic()
    expect has_record(ask(create(named("Jaan Kask"), key: "A")), named("Jaan Kask"))
    expect has_been(0s, since: began)
  })
}

test "a write is made and counted though its client hangs up while it waits for its turn" {
  with_daemon(daemon => {
    Registry.stall_next_write("k", 3s)
    var first = connect()
    first.send([delete()])
    wait(500ms)
    second = connect()
    second.send([create(named("Jaan Kask"))])
    wait(500ms)
    _ = take second
    expect first.receive() == not_found
    wait(500ms)
    expect has_record(ask(get()), named("Jaan Kask"))
    daemon.signal(:term)
    expect daemon.wait_for_exit(3s) == 0
    expect read_report().contains("Version 1 (old): 3 requests, 0 refused")
  })
}

test "a write keeps its turn through the pause after a hang-up" {
  with_daemon("--retry-for 3", _ => {
    Registry.store("k", mari())
    Registry.spoil_next_write("")
    client = connect()
    client.send([delete()])
    wait(50ms)
    expect has_record(ask(create(named("Jaan Kask"))), named("Jaan Kask"))
    expect Registry.received() == "delete delete create"
  })
}

test "an update whose read goes unanswered leaves its key free" {
  with_daemon(_ => {
    Registry.set_delay(1m)
    expect ask(update(named("Mari Kask"))) == unavailable
    Registry.set_delay(0s)
    var client = connect()
    began = Clock.monotonic()
    reply = client.ask(delete())
    expect reply == not_found and has_been(0s, since: began, slack: 100ms)
  })
}

test "an update whose client has gone can't undo a newer one when the service is back" {
  with_service_stopped("--retry-for 3", _ => {
    Registry.store("k", mari())
    client = connect()
    client.send([update(named("Mari Kask", "L"))])
    wait(1100ms)
    _ = take client
    with_service(() => {
      expect has_record(ask(update(named("Mari Saar"))), named("Mari Saar"))
      wait(1s)
      expect Registry.stored("k") == mari("Saar")
    })
  })
}

test "updates that wait for the service are made in the order that they came" {
  with_service_stopped("--retry-for 3", _ => with_service(1s, () => {
    Registry.store("k", mari())
    replies = tasks.map_index(10, i => {
      _ = tasks.sleep(70ms * i)
      ask(update(named("Mari N{i}")))
    })

    for i, reply in replies {
      expect reply
        == "\{\"ok\":true,\"version\":1,\"revision\":{i + 2},\"record\":{named("Mari N{i}")}}"
    }

    expect Registry.stored("k") == mari("N9")
  }))
}

type WriteOp = create | update | delete
type Gap = Int where 0 <= it <= 12

// A write comes `gap` seconds after the last. The service stalls on it, or else never answers.
data Write { op: WriteOp, is_other_key: Bool, gap: Gap, stall: Stall? }

type Stall = Int where 0 <= it <= 29
type Writes = List<Write> where it.size <= 6

fn Write.key(self) -> Text {
  if @is_other_key { "other" } else { "k" }
}

// Each has a name of its own, which shows which was made last.
fn Write.line(self, index: Int) -> Text {
  fields = "\{\"last_name\":\"{index}\"}"
  match @op {
    :create => create(fields, key: @key(), version: 3)
    :update => update(fields, key: @key(), version: 3)
    :delete => delete(@key())
  }
}

// With these 70 ms, and stalls that are 10 ms short, nothing happens just as a time limit ends.
fn start_of(writes: [Write], index: Int) -> Duration {
  1s * writes[..index + 1].sum(write => write.gap) + 70ms * index
}

// Carries out one key's writes one at a time, as the rule says, and sets the service's stalls for
// those that it's to get. Returns each write's word, and what's stored in the end.
fn plan_writes(writes: [Write], key: Str, longest_wait: Duration) -> (Map<Int, Text>, Text?) {
  var words = Map<Int, Text>(), stored: Text? = none, free_at = 0s
  for index, write in writes {
    if write.key() != key { continue }
    start = start_of(writes, index)
    if free_at - start > longest_wait {
      words[index] = "unavailable"
      continue
    }

    rejection: Text? = match (write.op, stored) {
      (:create, some(_)) => "exists"
      (:update | :delete, none) => "not_found"
      else => none
    }

    words[index] = rejection else "ok"
    if write.op is :update and stored is none { continue }  // Its read has failed.
    Registry.stall_next_write(
      key,
      if write.stall is some(stall) { 1s * stall - 10ms } else { forever },
    )
    free_at = max(free_at, start) + 1s * (write.stall else 30)
    if (write.stall else 30) > 5 { words[index] = "outcome_unknown" }
    if rejection is none and write.stall is not none {
      stored = if write.op is :delete { none } else { "\{\"last_name\":\"{index}\"}" }
    }
  }

  (words, stored)
}

test "a key's writes are made one at a time in the order that they came, however slow each is" (
  writes: Writes,
) {
  retry_for = each(0, 3)
  with_daemon("--retry-for {retry_for}", _ => {
    sim.set_max_delay(0ms)
    keys: List<Text> = ["k", "other"]
    plans = keys.map(key => plan_writes(writes, key, 1s * (5 + retry_for)))
    replies = tasks.map_index(writes.size, index => {
      _ = tasks.sleep(start_of(writes, index))
      ask(writes[index].line(index))
    })

    wait(30s)
    for at, (words, stored) in plans {
      for index, word in words {
        expect (json.parse(replies[index]).at("error").opt_text() else "ok") == word
      }

      expect Registry.stored(keys[at]) == stored
    }
  })
}

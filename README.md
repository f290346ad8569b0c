# Old Client Interpreter

A Linux daemon that lets old local clients keep using an upgraded registry service. It listens on
the old Unix socket, translates each request by the steps in a rules file, and translates the reply
back. If a value has no faithful translation, it refuses the request and names the field.

## Try it
demo/ has rules for three versions, a stand-in for the service, and a small client.

    stet build
    mkdir -p run && cd run
    ../demo/registry.py new.sock &
    ../tmp/main serve --listen old.sock --service new.sock --rules ../demo/rules.json --state state &
    sleep 1

A new client makes a record, and an old one closes it. The e-mail address, which version 1 can't
see, is still there afterward.

    ../demo/ask.py new.sock '{"version":3,"op":"create","key":"1","record":{"first_name":"Mari","last_name":"Tamm","status":"active","email":"mari@example.ee"}}'
    ../demo/ask.py old.sock '{"version":1,"op":"update","key":"1","record":{"nimi":"Mari Tamm","olek":"L"}}'
    ../demo/ask.py new.sock '{"version":3,"op":"get","key":"1"}'

This name could be split in two ways, so it's refused, with `"field":"nimi"`.

    ../demo/ask.py old.sock '{"version":1,"op":"create","key":"2","record":{"nimi":"Jaan Peeter Kask"}}'

Stop both, see what was used, and check a rules file.

    kill $(jobs -p); wait
    ../tmp/main report --rules ../demo/rules.json --state state
    ../tmp/main check --rules ../demo/rules.json

## Running it
- **Reloading.** The rules are read again at SIGHUP, and within a few seconds of a change to the
  file. Connections stay open. A bad file is logged, and the last good rules stay in force. That
  includes one that doesn't fit in the memory that the container or `STET_MEMORY` allows.
- **The report** lists each version's requests, refusals and callers' user ids, and how often each
  field was sent, returned and refused. The daemon saves these counts in `--state` every 5 seconds
  and as it stops, so `report` works whether or not it's running.
- **Access.** `--allow user`, `group` (the default) or `everyone` sets who may open the old socket.
  They all reach the service as the daemon's user.
- **Stopping.** SIGTERM or SIGINT gives the requests that have fully arrived up to 15 seconds to finish.

### Writes to one key take turns
They go in the order in which the daemon starts on them, whatever their connection. A turn lasts until
the daemon has stopped trying that write and the service has answered it or hung up, even if its client
has gone or been told `outcome_unknown`. A `get`, or a write to another key, doesn't wait for it.

A write that has waited for its turn for 5 seconds plus `--retry-for` gets `unavailable`, and is never sent.

**An unanswered write loses its turn 30 seconds after it was sent, or when the daemon stops.** If the
service makes it after that, or after hanging up on it, it can still undo a later write.

### A busy service
If the service's listen queue is full, requests wait for room in the order that they came, for up to
5 seconds. Clients that go straight to the service aren't in that order, and can keep the daemon out.

### Riding out a restart of the service
With `--retry-for SECONDS`, a whole number from 0 to 10, a request waits for a service that's away. If
the daemon can't connect, or the service closes the connection without replying, it pauses for 200 ms
and sends the same thing again. It goes on until the service answers, or until that many seconds have
passed since the request's first such failure. The default is 0, with which nothing is sent again,
except an update after a `conflict`.

- Each request has its own time, so while the service stays away, every line of a batch takes that
  long to fail. Meanwhile other clients are answered, and rules reload.
- Nothing is sent again after an error from the service (besides an update's `conflict`), a reply
  that's cut short or can't be used, or 5 seconds of silence.
- The client gets one reply, which is the last try's. **But once the service has hung up on a write,
  any reply but `ok` is `outcome_unknown`.** That write may have been made, and a create would then
  be told `exists` of its own record. An update with no `revision` starts again, and normally gets `ok`.

**Warning: a write that the service makes and then hangs up on can be made twice.** If someone else
changes that key between the tries, a create can bring back a record that they deleted, and a delete
with no `revision` can remove one that they created. An update with no `revision` can overwrite their
change to a field that it can see, but never to a hidden one.

## Rules
A rules file, such as [demo/rules.json](demo/rules.json), lists the oldest version's fields, and then
the steps of each upgrade in order. The last version is the one that the service speaks.

| `"step"` | Its other members | What it does |
|-|-|-|
| `rename` | `field`, `to` | Gives a field another name. |
| `split` | `field`, `into`, `separator`, optionally `surplus` | Cuts a string into two fields or more, and joins them in replies. A new value needs one separator between each two parts, and no others unless there's a `surplus`. |
| `remap` | `field`, `values`, optionally `finer` | Swaps values by `[old, new]` pairs, which have to be one to one. Any other value is refused in either direction, except that a finer code can be read. |
| `default` | `field`, `value` | Adds a field, which gets this value when an earlier version creates a record. |
| `add` | `field` | Adds a field that has no default. |
| `retire` | `field`, optionally `value` | Drops a field, which earlier versions then always read as this value. |

Beside `fields`, the file may have `rejections`, such as `["invalid"]`. It lists the service's errors
that mean that a write changed nothing, besides `not_found`, `exists`, `conflict` and `wrong_version`.

A file is bad if it's over 8 MiB, or has more than 500 upgrades, more than 2,000 steps in all, more
than 1,000 fields at the start or after any step, or a separator of over 100 bytes.

### Finer codes
    {"step": "remap", "field": "status", "values": [["A", "active"], ["L", "closed"]],
     "finer": [["L", "emigrated"], ["L", "deceased"]]}

Earlier versions read `emigrated` and `deceased` as `L`. If an update sends `L` back, the stored code
stays. Any other write goes by `values` alone, so its `L` is stored as `closed`. Each old value in
`finer` has to be an old one in `values`, and no new value may appear twice in the two lists together.

### Surplus separators
    {"step": "split", "field": "name", "into": ["first_name", "last_name"], "separator": " ",
     "surplus": "first_name"}

`surplus` names the part that may hold separators, so "Mari Liis Tamm" is stored as "Mari Liis" and
"Tamm". The parts before it are cut off from the left, each at the earliest separator, and then those
after it from the right, each at the latest. A value with too few separators is refused. So is a
new one that needs the surplus and would have an empty part, such as "Mari Tamm ". "Mari " doesn't
need it, and is stored as "Mari" and "".

Some people don't fit the pattern, such as "Jaan" and "van Dijk". If cutting the stored record's joined
value wouldn't give back its parts, an update is treated as if there were no `surplus`. So it keeps
"Jaan van Dijk" as it's stored, takes "Jaan Kask", and refuses "Juhan van Dijk".

**Warning: a create can't know this, and would store "Jaan van" and "Dijk".** Neither can an update of
a record whose parts do fit. Enter such a name with a client that has the separate fields.

### Retired fields
    {"step": "retire", "field": "country", "value": "EE"}

Later versions have no `country`, and the service is sent nothing for it. Earlier versions that have it
always read `"EE"`, and a create or an update of theirs is refused if it says anything else or leaves
the field out. `value` may be any JSON, including null. With no `value`, the field reads as missing,
and has to be left out.

A version from before the field was added isn't affected, and a default that reaches the step is
dropped. A later step may use the name again, for an unrelated field. If the service still has the old
field in a record, it's hidden, and updates leave it there.

## The protocol
Both sockets carry one JSON object on each line. A request has `version`, `op` and `key`.

| `"op"` | Its other members |
|-|-|
| `get` | |
| `create` | `record` |
| `update` | `record`, which replaces all that the client's version can see, and optionally `revision` |
| `delete` | optionally `revision` |

A `revision` makes the write conditional. It can be left out, but can't be null.

A reply is `{"ok":true,"version":1,"revision":2,"record":{…}}`, with no revision or record after a
delete, or `{"ok":false,"error":"…"}`, which may have a `field` and a `message`.

| `"error"` | What it means |
|-|-|
| `refused` | `field` has no faithful translation. Nothing was changed. |
| `bad_request`, `unknown_version` | The request wasn't passed on. |
| `unavailable` | The service didn't answer, the write's turn didn't come, or the daemon is full. Nothing was changed. |
| `outcome_unknown` | A write may have been made, and won't be tried any more. The service didn't answer one of its tries, or gave the error in `service_error`, which isn't a known rejection. A `field` with no `service_error` is one for which an update's next try was refused. |
| any other | It's the service's own: a rejection of a write, or any error in answer to a `get` or to the read before an update. Nothing was changed. |

For an update, the daemon reads the stored record, merges the client's fields into it, and writes it
at the revision that it read. **So the service has to answer `conflict` to a write that names any
revision but the current one, never use a key's revision twice, even after a restart, and reject a
`create` of a key that exists.**

## Known limits
- **A version doesn't limit access.** Whoever may open the old socket can send the newest `version`, and
  so read and change every field. Keep `--allow` narrow.
- **A delete takes the whole record,** even one that its client can't read. So an old script that updates
  by a delete and a create erases the newer fields.
- **The rest of a batch is dropped** if its client hangs up, or leaves a full socket unread for 60 seconds.
  A script that reads steadily but slowly, such as one reply a second, can meet that limit too.
- **One caller can shut the others out** by leaving connections open. A limit of 1,024 open files has room
  for about 450 clients.
- **Each unanswered write holds an open file for up to 30 seconds,** on top of those that clients hold.
- **Large batches and replies need memory.** Three batches of 8 MB at once finished with 64 MB but not with
  32 MB, and 200 replies of 4 MiB at once took 1 GB. Running out closes a connection with no reply.
- **A record of over 4 MiB can't be read or updated,** even if most of it is in a hidden field. The client
  is only told that the service didn't answer.
- **The daemon connects anew for each read and write,** so a service that's slow to set up a connection
  slows every request.
- **A waiting request keeps its rules.** If the service comes back in a newer version, that request gets
  `wrong_version`, even if the new rules are already loaded.
- **A service's error loses its other members,** such as `retry_after`, and one about the `key` arrives
  with `"newer_field":"key"`.
- **The report can be out of date with no warning** while the counts can't be saved. Only the daemon's
  log says so.
- **A rules file that's overwritten in place** isn't reloaded until SIGHUP if it keeps its size and
  modification time. Rename the new file over the old one instead.
- **The process that becomes the daemon mustn't open the service's socket.** If a launcher listens on it
  and then runs the daemon by `exec`, the service is taken for the daemon, and requests get `unavailable`.

## What's proved, and what's tested
The proofs hold for any loaded rules and any replies from the service:
- **Hidden fields.** An update is written at the revision that the daemon has just read, and keeps
  that revision's value for every field that the client can't see. A new record has just the loaded
  defaults in those fields.
- **Meaning.** A record that's created or updated translates back to exactly what the client
  sent, so a retired field is only accepted with the value that it reads as. What a client changes is
  stored by a remap's `values`, never as a finer code, and each cut is at the earliest or the latest
  separator, as the loaded rules say. With no `surplus`, a new value that's cut at its one separator
  couldn't have been cut in another way. A cut only uses a `surplus` if no part would be empty.
- **Values that are sent back.** If an update sends a field, or one part of a split, just as it
  reads now, what's stored for it stays, even a finer code. Sending back a whole record as it reads
  now is never refused by the translation. "Now" is when the daemon reads the record for that update.
  So if someone has changed how a field reads since the client's own `get`, an update with no
  `revision` puts the earlier value back.
- **Refusals.** The translation refuses a record if and only if a field is undeclared or has no
  translation, and it names such a field. Such a record is never sent as a write.
- **Replies.** `ok` means that the service accepted the translation of this very request. It has the
  revision and record that the service replied with, or names the field that can't be read. A request
  only fails for one of these reasons: its line didn't parse, its version is unknown, a field is at
  fault, its `revision` is stale, its turn didn't come, the service couldn't be reached or gave no
  usable reply, or the service replied with an error.
- **Reloads.** A request takes the rules once, and it and its reply are translated by that set.
  Only rules that loaded from the file without a mistake are put in force.
- **Writes.** If the service's `ok` to a write arrives in time and can be used, the client gets
  `ok`. Without that, even a write that was made gets `outcome_unknown`. Any other error means that
  each try of the write was either rejected or never sent. A rejection, or an error in the read before
  an update, only becomes `outcome_unknown` if an earlier try of the write went unanswered. An error
  that has been read and parsed counts, even if the request didn't all go out.
- **Turns.** A write's tries, and an update's reads, only begin once its wait for its key's
  turn has succeeded, and before it gives that turn up. A `get` joins no key's queue. A request only
  connects once its wait to connect has succeeded, and has one number in all its queues. The first
  in a queue is the one with the lowest number. The rest is only tested.
- **Retries.** Once the service has replied, the only thing that's tried again is an update
  with no `revision`, after `conflict`. With no reply, a request is only sent again if none of it was
  sent or the service hung up, and never when the time to retry for is 0. However many tries it takes,
  it's counted once. But a write can still be made twice, as the warning above says.
- **Counts.** A request that's answered adds one to its version, its user, and each declared
  field that it sent, got back or was refused for, and to the refusals if the daemon answered
  `refused` or `unknown_version`. No other count changes. A line that doesn't parse, or whose version
  is neither served nor counted yet, adds one to the bad lines instead.

The proofs stop here:
- They begin at the parsed request and reply, and end at the call that writes each as JSON.
- They don't say that every line gets an answer. A daemon that's full turns clients away, and the rest
  of a batch is dropped if its client hangs up or doesn't read for 60 seconds. A panic, or running out
  of memory, closes that connection with no reply, and may leave the request uncounted.
- They take the service at its word: that it rejects a stale revision and a `create` of a key that
  exists, never uses a key's revision twice, and stores what it's sent, and that a rejection means that
  it changed nothing.
- They're about one request at a time, so they don't say in what order writes take effect.

These are checked as the program runs: that a rules file is within the limits and its steps fit its
fields, and that the service's reply is in the version that was asked for, with a record and a
revision after a `get`.

These are only tested:
- That the loaded rules are the ones that the file declares, and so which fields a version can see,
  and what its defaults, pairs, finer codes, separators, surpluses, retired values and rejections are.
  Every version of a generated file is compared with a model that follows the steps one at a time.
- That the cuts of a split into three parts or more add up to the rule above, including when stored
  parts don't fit its `surplus`. The proofs take one cut at a time. Splits into two to four parts are
  tried on every short string of two letters, with the surplus in each part and in none.
- That a wait for a turn ends when it should, and how long an unanswered write keeps its turn.
  Generated writes, stalls and silences are compared with a model that makes one write at a time.
- That requests reach a busy service in order, which takes real sockets.
- That an error is read whatever the service does with the rest of the request.
- Reading and writing JSON, including an error's word, `field` and `message`, and refusing a null
  `revision`.
- That a conflict is retried at all, and 20 times at most, and the limits on time and size.
- That a batch is passed on in order, with no line skipped, and that each line gets one reply.
- Reading `--retry-for`, that every hang-up is recognized as one, how long a request pauses and goes on
  trying, and that other clients are answered meanwhile.
- That a file within the limits loads and serves requests, that its lists of codes and its long
  texts aren't copied for each version, and that a file that's too large for the process's memory
  limit fails only its reload.
- That a reload happens, and that connections stay open through it.
- The report's text and times, saving the counts, and counting a line that's too long or unfinished,
  but not the dropped rest of a batch. The report is compared with what clients sent and got in
  generated runs with reloads and restarts.
- Shutting down, and the socket's permissions.

test/ runs the built program with the largest lines and batch, 500 clients at once, and updates that
race with each other and with reloads, and then checks the report's counts. It also runs rules files
at the limits and far past them, the largest batch across a restart of the service, 500 writes to one
key at once, and twenty scripts with a busy service.

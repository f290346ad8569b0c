# Old Client Interpreter

This is a Linux daemon that lets old scripts keep using a registry service after it has been upgraded.
It listens on the Unix socket that the scripts already use, translates each request for the new service,
and translates the reply back. You describe each upgrade in a rules file, as steps that rename, split,
remap, add or retire fields.

If a value has no faithful translation, the daemon refuses the request and names the field. An old
script's update never erases a newer field that it can't see. A report shows which versions and fields
are still in use, so that you know when one can be dropped.

## Try it
You need Stet and Python 3. The folder demo/ has a stand-in for the service, a small client, and rules for
three versions. In version 1, a person has a `nimi` (name) and an `olek` (status). The service speaks
version 3, which has a first and a last name, and an e-mail address.

From the top of the project, build the daemon, and start the service and the daemon.

```sh
stet build
mkdir -p run && cd run
../demo/registry.py new.sock &
../tmp/main serve --listen old.sock --service new.sock --rules ../demo/rules.json --state state &
sleep 1
```

A new client creates a record, straight at the service. An old client then closes it through the daemon,
and the new client reads it again.

```sh
../demo/ask.py new.sock '{"version":3,"op":"create","key":"1","record":{"first_name":"Mari","last_name":"Tamm","status":"active","email":"mari@example.ee"}}'
../demo/ask.py old.sock '{"version":1,"op":"update","key":"1","record":{"nimi":"Mari Tamm","olek":"L"}}'
../demo/ask.py new.sock '{"version":3,"op":"get","key":"1"}'
```

The last reply shows that the status has changed, and that the address is still there.

```
{"ok":true,"version":3,"revision":1,"record":{"first_name":"Mari","last_name":"Tamm","status":"active","email":"mari@example.ee"}}
{"ok":true,"version":1,"revision":2,"record":{"nimi":"Mari Tamm","olek":"L"}}
{"ok":true,"version":3,"revision":2,"record":{"first_name":"Mari","last_name":"Tamm","status":"closed","email":"mari@example.ee"}}
```

This name could be split in two ways, so the daemon refuses it.

```sh
../demo/ask.py old.sock '{"version":1,"op":"create","key":"2","record":{"nimi":"Jaan Peeter Kask"}}'
```

```
{"ok":false,"error":"refused","field":"nimi","message":"the value doesn't split into the new fields in exactly one way"}
```

Stop both programs, and see what was used. Your times and user id will differ.

```sh
kill $(jobs -p); wait
../tmp/main report --rules ../demo/rules.json --state state
```

```
Counted since 2027-01-07T17:00:00Z

Version 1 (old): 2 requests, 1 refused, last at 2027-01-07T17:00:01Z
  uid 1000: 2 requests
  field  sent  returned  refused  last used
  nimi      2         1        1  2027-01-07T17:00:01Z
  olek      1         1        0  2027-01-07T17:00:01Z

Version 2 (old): not used

Version 3 (current): not used
```

Before you put a rules file in force, `check` says what's wrong with it, or lists each version's fields.

```sh
../tmp/main check --rules ../demo/rules.json
```

```
version 1: nimi, olek
version 2: name, status, email, country
version 3: first_name, last_name, status, email, country
```

## Running it
- **Reloading.** The rules are read again at SIGHUP, and within a few seconds of a change to the
  file. Connections stay open. A bad file is logged, and the last good rules stay in force. That
  includes one that doesn't fit in the memory that the container or `STET_MEMORY` allows.
- **The report** lists each version's requests, refusals and callers' user ids, and how often each
  field was sent, returned and refused. The daemon saves these counts in `--state` every 5 seconds
  and as it stops, so `report` works whether or not it's running.
- **Access.** `--allow user`, `group` (the default) or `everyone` sets who may open the old socket.
  They all reach the service as the daemon's user.
- **Stopping.** SIGTERM or SIGINT gives the requests that have fully arrived up to 15 seconds to finish.

### Writes to one key take turns
Writes to one key go in the order in which the daemon starts on them, whatever their connection. A turn lasts until
the daemon has stopped trying that write and the service has answered it or hung up, even if its client
has gone or been told `outcome_unknown`. A `get`, or a write to another key, doesn't wait for it.

A write that has waited for its turn for 5 seconds plus `--retry-for` gets `unavailable`, and is never sent.

**An unanswered write loses its turn 30 seconds after it was sent, or when the daemon stops.** If the
service makes it after that, or after hanging up on it, it can still undo a later write.

### A busy service
If the service's listen queue is full, requests wait for room in the order that they came, for up to
5 seconds. Clients that go straight to the service aren't in that order, and can keep the daemon out.

### Riding out a restart of the service
With `--retry-for SECONDS`, a whole number from 0 to 10, a request waits for a service that's away. If
the daemon can't connect, or the service closes the connection without replying, it pauses for 200 ms
and sends the same thing again. It goes on until the service answers, or until that many seconds have
passed since the request's first such failure. The default is 0, with which nothing is sent again,
except an update after a `conflict`.

- Each request has its own time, so while the service stays away, every line of a batch takes that
  long to fail. Meanwhile other clients are answered, and rules reload.
- Nothing is sent again after an error from the service (besides an update's `conflict`), a reply
  that's cut short or can't be used, or 5 seconds of silence.
- The client gets one reply, which is the last try's. **But once the service has hung up on a write,
  any reply but `ok` is `outcome_unknown`.** That write may have been made, and a create would then
  be told `exists` of its own record. An update with no `revision` starts again, and normally gets `ok`.

**Warning: a write that the service makes and then hangs up on can be made twice.** If someone else
changes that key between the tries, a create can bring back a record that they deleted, and a delete
with no `revision` can remove one that they created. An update with no `revision` can overwrite their
change to a field that it can see, but never to a hidden one.

## Rules
A rules file, such as [demo/rules.json](demo/rules.json), lists the oldest version's fields, and then
the steps of each upgrade in order. The last version is the one that the service speaks.

| `"step"` | Its other members | What it does |
|-|-|-|
| `rename` | `field`, `to` | Gives a field another name. |
| `split` | `field`, `into`, `separator`, optionally `surplus` | Cuts a string into two fields or more, and joins them in replies. A new value needs one separator between each two parts, and no others unless there's a `surplus`. |
| `remap` | `field`, `values`, optionally `finer` | Swaps values by `[old, new]` pairs, which have to be one to one. Any other value is refused in either direction, except that a finer code can be read. |
| `default` | `field`, `value` | Adds a field, which gets this value when an earlier version creates a record. |
| `add` | `field` | Adds a field that has no default. |
| `retire` | `field`, optionally `value` | Drops a field, which earlier versions then always read as this value. |

Beside `fields`, the file may have `rejections`, such as `["invalid"]`. It lists the service's errors
that mean that a write changed nothing, besides `not_found`, `exists`, `conflict` and `wrong_version`.

A file is bad if it's over 8 MiB, or has more than 500 upgrades, more than 2,000 steps in all, more
than 1,000 fields at the start or after any step, or a separator of over 100 bytes.

### Finer codes
    {"step": "remap", "field": "status", "values": [["A", "active"], ["L", "closed"]],
     "finer": [["L", "emigrated"], ["L", "deceased"]]}

Earlier versions read `emigrated` and `deceased` as `L`. If an update sends `L` back, the stored code
stays. Any other write goes by `values` alone, so its `L` is stored as `closed`. Each old value in
`finer` has to be an old one in `values`, and no new value may appear twice in the two lists together.

### Surplus separators
    {"step": "split", "field": "name", "into": ["first_name", "last_name"], "separator": " ",
     "surplus": "first_name"}

`surplus` names the part that may hold separators, so "Mari Liis Tamm" is stored as "Mari Liis" and
"Tamm". The parts before it are cut off from the left, each at the earliest separator, and then those
after it from the right, each at the latest. A value with too few separators is refused. So is a
new one that needs the surplus and would have an empty part, such as "Mari Tamm ". "Mari " doesn't
need it, and is stored as "Mari" and "".

Some people don't fit the pattern, such as "Jaan" and "van Dijk". If cutting the stored record's joined
value wouldn't give back its parts, an update is treated as if there were no `surplus`. So it keeps
"Jaan van Dijk" as it's stored, takes "Jaan Kask", and refuses "Juhan van Dijk".

**Warning: a create can't know this, and would store "Jaan van" and "Dijk".** Neither can an update of
a record whose parts do fit. Enter such a name with a client that has the separate fields.

### Retired fields
    {"step": "retire", "field": "country", "value": "EE"}

Later versions have no `country`, and the service is sent nothing for it. Earlier versions that have it
always read `"EE"`, and a create or an update of theirs is refused if it says anything else or leaves
the field out. `value` may be any JSON, including null. With no `value`, the field reads as missing,
and has to be left out.

A version from before the field was added isn't affected, and a default that reaches the step is
dropped. A later step may use the name again, for an unrelated field. If the service still has the old
field in a record, it's hidden, and updates leave it there.

## The protocol
Both sockets carry one JSON object on each line, and there's one kind of record. A request has `version`,
`op` and `key`.

| `"op"` | Its other members |
|-|-|
| `get` | |
| `create` | `record` |
| `update` | `record`, which replaces all that the client's version can see, and optionally `revision` |
| `delete` | optionally `revision` |

A `revision` makes the write conditional. It can be left out, but can't be null.

**Warning: an update with no `revision` puts back every value that it sends,** even if someone has changed
how that field reads since the client's own `get`. Have scripts send `revision` where they can.

A reply is `{"ok":true,"version":1,"revision":2,"record":{…}}`, with no revision or record after a
delete, or `{"ok":false,"error":"…"}`, which may have a `field` and a `message`.

| `"error"` | What it means |
|-|-|
| `refused` | `field` has no faithful translation. Nothing was changed. |
| `bad_request`, `unknown_version` | The request wasn't passed on. |
| `unavailable` | The service didn't answer, the write's turn didn't come, or the daemon is full. Nothing was changed. |
| `outcome_unknown` | A write may have been made, and won't be tried any more. The service didn't answer one of its tries, or gave the error in `service_error`, which isn't a known rejection. A `field` with no `service_error` is one for which an update's next try was refused. |
| any other | It's the service's own: a rejection of a write, or any error in answer to a `get` or to the read before an update. Nothing was changed. |

## What the service has to do
For an update, the daemon reads the stored record, merges the client's fields into it, and writes it
at the revision that it read. The daemon can't check the following, and hidden fields can be lost
without it, so **check the real service before you go live.**

- It answers `conflict` to a write that names any revision but the current one.
- It never uses a key's revision twice, even after a delete or a restart.
- It rejects a `create` of a key that exists.
- It stores what it's sent, and changes nothing when it answers with a rejection.

## Known limits
- **A version doesn't limit access.** Whoever may open the old socket can send the newest `version`, and
  so read and change every field. Keep `--allow` narrow.
- **A delete takes the whole record,** even one that its client can't read. So an old script that updates
  by a delete and a create erases the newer fields.
- **The rest of a batch is dropped** if its client hangs up, or leaves a full socket unread for 60 seconds.
  A script that reads steadily but slowly, such as one reply a second, can meet that limit too.
- **One caller can shut the others out** by leaving connections open. A limit of 1,024 open files has room
  for about 450 clients.
- **Each unanswered write holds an open file for up to 30 seconds,** on top of those that clients hold.
- **Large batches and replies need memory.** Three batches of 8 MB at once finished with 64 MB but not with
  32 MB, and 200 replies of 4 MiB at once took 1 GB. Running out closes a connection with no reply.
- **A record of over 4 MiB can't be read or updated,** even if most of it is in a hidden field. The client
  is only told that the service didn't answer.
- **The daemon connects anew for each read and write,** so a service that's slow to set up a connection
  slows every request.
- **A waiting request keeps its rules.** If the service comes back in a newer version, that request gets
  `wrong_version`, even if the new rules are already loaded.
- **A service's error loses its other members,** such as `retry_after`, and one about the `key` arrives
  with `"newer_field":"key"`.
- **The report can be out of date with no warning** while the counts can't be saved. Only the daemon's
  log says so.
- **A rules file that's overwritten in place** isn't reloaded until SIGHUP if it keeps its size and
  modification time. Rename the new file over the old one instead.
- **The process that becomes the daemon mustn't open the service's socket.** If a launcher listens on it
  and then runs the daemon by `exec`, the service is taken for the daemon, and requests get `unavailable`.

## What's proved, and what's tested
`stet prove` proves the following, for any loaded rules and any replies from the service.

- An update is written at the revision that was just read. It keeps that revision's hidden fields, and
  what's stored for each value that's sent back as it reads.
- What's written translates back to exactly what the client sent. With no `surplus`, a value is only cut
  in two if there's just one way to do it.
- The translation refuses a record if and only if a field is undeclared or has no translation. It names
  such a field, and that record isn't written.
- A request and its reply use the same rules, and only rules that loaded without a mistake are put in force.
- `ok` means that the service accepted this very request. Any error but `outcome_unknown` means that every
  try of a write was rejected or never sent.
- A request is only sent again if it didn't go out or the service hung up, and never without
  `--retry-for`. The one exception is an update with no `revision`, after a `conflict`.
- A write is only sent after its wait for its key's turn has succeeded, and before it gives that turn up.
- A request in a known version that's answered is counted once, under its version, its user and the
  declared fields that it used.

The proofs begin after a line has been parsed, and end before one is written. They're about one request
at a time, and they trust the service to do what's listed above. They don't say that every line gets an
answer: a panic closes that connection with no reply, and may leave its request uncounted.

The daemon checks as it runs that a rules file is within the limits and that its steps fit its fields. It
also checks that an `ok` from the service is in the right version, with a record and a revision after a `get`.

The rest is only tested, by `stet test --scripts`.

- The loaded rules are the ones that the file declares, which decides what each version can see. This is
  compared with a model that follows the steps one at a time, and so are splits into three parts or more.
- Writes to one key take effect in order, an unanswered one keeps its turn, and requests reach a busy
  service in order.
- JSON is read and written correctly, and a batch gets one reply for each line, in order.
- Hang-ups are recognized, conflicts are tried again, and the limits on time and size hold.
- Reloads happen and keep connections open, and a file at or past the limits doesn't stop the daemon.
- The counts are saved, and the report shows them correctly.
- A shutdown finishes its requests, and the socket has the permissions that `--allow` asks for.

Most of these tests run on a simulated machine. The scripts in test/ run the built program on real
sockets, with the largest lines, batches and rules files, and with 500 clients at once.

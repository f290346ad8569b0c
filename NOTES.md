# Notes

## Rules that must always hold
1. My update only changes what I changed. It never touches a field that my version can't see, or what's
   stored for a value, or a part of one, that I send back as it reads. That holds even if someone else
   changes that field, or sets a finer code, at the same moment.
2. What I write means the same to the new service: it reads back to me exactly as I wrote it, and
   nothing that I send for a retired field is silently thrown away. If a value has no faithful
   translation, I'm told which field, and nothing is written.
3. My request and its reply are translated by the same rules, even across a reload.
4. No rules file, and no reload, stops the daemon or drops my connection. A bad file never replaces a
   good one, and every sound one within the limits loads and serves requests.
5. I'm never told that a write failed unless it's known that nothing changed, whatever error the
   service gives. If it rejects every try of my write, I'm told its word.
6. However often my request is tried, I get one reply, my batch stays in order, and the report counts
   the request once, under the version and the fields that it really used.
7. Once my write gets `ok`, no earlier write to that key through the daemon undoes it, within
   README.md's limit.
8. While the service is busy, later requests through the daemon never keep mine from reaching it.

## Other rules

### Requests and replies
- A request whose `version` is missing or null is in version 1. An unknown `op` or member, or a null
  `revision`, is a `bad_request`.
- Keys, and the words of rejections, only match exactly, in their case too.
- A record can't have a field whose name has half a surrogate pair. Values may.
- A request may have 1 MiB, and a reply from the service 4 MiB, besides the newline.
- A client may be idle indefinitely, but silent for only 60 seconds within a line.
- A client may send 16 MiB of requests before it reads a reply.
- If a write is made but the record in its reply has no translation, the reply is `ok`, with
  `unreadable_field` in place of `record`.

### Translation
- A field that the client's version doesn't declare is refused. A stored field that the rules don't
  declare is left out of replies and kept by updates, even in the newest version.
- An update is refused if the stored record can't be read in the client's version, since it would
  overwrite a value that the client never saw.
- An update erases a visible field that it leaves out, and adds no defaults. A value that it sends back
  as it reads is accepted, even if it wouldn't split.
- An update with no `revision` is tried up to 20 times while others are writing, and then gets
  `conflict`. Among the fields that both can see, the last writer wins.
- A missing field stays missing through every step but a `retire` that has a `value`. A split turns
  null into null parts, and a remap takes null only if it's listed. Parts are joined only if all are
  strings, all null or all missing. That goes for a retired part too, so if it reads as a string, a
  record that lacks the other parts can't be read.
- Separators that overlap each count, so with `--`, the value `a----b` has three. With a `surplus`,
  what's left of an overlap goes to that part's side, so `a---b` may be cut into `a-` and `b`.
- Whether stored parts fit a split's `surplus` goes by how they read just after that step, and they may
  fit though one is empty. But a changed value that needs the `surplus` is refused for an empty part,
  even if that part is already stored as empty, or is retired as `""`.
- A remap or a `retire` compares strings by their characters, and other values by their JSON, so 1
  isn't 1.0, and the order of an object's members matters.
- A translation has no time limit, and nobody else is answered while it or a reload runs. With rules
  at the limits, either can take several seconds.

### Rules files
- A default goes through the later steps as a create does, and makes the file bad if one refuses it,
  even on its way to a `retire`.
- A null `finer` or `surplus` makes the file bad.
- A file loads even if a retired `value` is a finer code, or one that an earlier remap doesn't list.
  Earlier versions then can't create records, and in the second case can't read them either.

### The service's errors
- The `field` in a service's error gets the client's name for it, or becomes `newer_field` if the
  client can't see it. Its `message` is passed on as it is. Either is dropped if it isn't a string.
  That goes for an error that becomes `outcome_unknown` too.
- An error that arrives whole, with its newline, counts even if the service didn't read the whole
  request. An `ok` only counts if all of the request went out. A line that isn't JSON in UTF-8, or
  that repeats a name in an object, is a reply that can't be used.

### Waiting
- The service gets 5 seconds for each exchange. Time behind earlier requests counts toward the 5
  seconds that a try waits for a connection, but isn't taken from the service's.
- An update's write, or a later try, keeps its request's place in the order of connecting. But a
  request that has begun to connect is left to finish.
- `--retry-for` covers every failure to connect, including a connection that takes 5 seconds and a
  socket that's the daemon's own. A hang-up counts only if not one byte of a reply came before it.
- An update's reads, writes and tries after a `conflict` all share its `--retry-for` time. The last
  try may begin one pause after that time is up, and still gets its 5 seconds.
- An update's turn covers its reads too. A create that the rules refuse is told so without waiting for
  a turn. Waiting for one doesn't use up the time to wait for the service.
- Any whole line from the service ends a turn, even one that can't be used, and so does a reply that
  passes 4 MiB. A late one isn't passed on. If only part of a write had gone out when its time was up,
  the service sees the end of its input there.
- A request that's waiting for its turn or for the service goes on waiting if its client hangs up, or
  within the time that a shutdown allows.

### Counts
- Only declared fields are counted by name. A version that's dropped from the rules goes on being
  counted if it had been used, and any other unknown version counts with the bad lines.
- The daemon's `refused` and `unknown_version` count as refusals. An `outcome_unknown` doesn't, even if
  it names a `field`.
- A line that's never finished counts as a bad line, whatever ended its connection. But the
  dropped rest of a batch isn't counted at all, even if it ends in such a line.
- A crash loses up to 5 seconds of counts. A failed save is logged and tried again, but damaged counts
  stop the daemon from starting. To count afresh, stop it and remove usage.json from its state folder.
- Only one daemon at a time can use a state folder.

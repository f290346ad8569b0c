# Notes

## Open questions about the spec
1. **What should a client be told when a write is sent again, and then fails?** `--retry-for` is to
   give the last try's reply, but rule 6 comes first. A write that the service hung up on may have been
   made, and is then itself the cause of the next try's `exists`, `not_found` or `conflict`. So from
   then on, any reply but `ok` is `outcome_unknown`.
2. **Should a create, or a delete with no `revision`, be sent again after a hang-up?** They are, as
   asked. But if the first was made, and someone else deletes or creates that key during the pause, the
   second undoes their change. Ruling that out needs a service that can recognize a repeated request.
3. **Does rule 14 cover clients that go straight to the service?** It's taken to be about requests
   through the daemon. The daemon can only poll a full listen queue, so clients that wait in the kernel
   get in first, and enough of them can keep it out.

## Rules that must always hold
1. My update never erases or changes a field that my version can't see, even if someone else
   changes that field at the same moment.
2. What I write means the same to the new service: it reads back to me exactly as I wrote it.
   Nothing that I send for a retired field is silently thrown away.
3. If a value has no faithful translation, I'm told which field, and nothing is written.
4. My request and its reply are translated by the same rules, even across a reload.
5. A reload never drops my connection, and a bad rules file never replaces a good one.
6. Whatever error the service gives, I'm never told that a write failed unless it's known that
   nothing changed.
7. The report counts each request under the version and the fields that it really used.
8. No rules file stops the daemon or drops my connection, whatever its steps. Every sound one within
   the limits loads and serves requests.
9. If I send a value back as it reads, what's stored for it doesn't change, even a finer code that
   someone else sets at the same moment.
10. However often my request is tried, I get one reply, my batch stays in order, and the report counts
    the request once.
11. Without `--retry-for`, nothing is sent again, except an update after a `conflict`.
12. If the service rejects every try of my write, I'm told its word.
13. Once my write gets `ok`, no earlier write to that key through the daemon undoes it, within
    README.md's limit.
14. While the service is busy, later requests never keep mine from reaching it.

## Other rules
- Both sockets carry one JSON object on each line, with `get`, `create`, `update` and `delete` on one
  kind of record.
- The service makes writes conditional. It gives each record a revision that's never used again for
  that key, even after a restart, rejects a write that names another, and rejects a `create` of a key
  that exists.
- A delete takes the whole record in any version, with the fields that its client can't see.
- The service sees only the daemon's user, so everyone who may open the old socket has that user's
  rights.
- A request with no `version` is in version 1. An unknown `op` or member is a `bad_request`.
  A `version` that's null counts as left out, but a null `revision` is a `bad_request`.
- A field that the client's version doesn't declare is refused. A stored field that the rules don't
  declare is left out of replies and kept by updates, even in the newest version.
- A retired field that the service still has in a record is treated as such a stored field.
- A file loads even if a retired `value` is a finer code, or one that an earlier remap doesn't list.
  Earlier versions then can't create records, and in the second case can't read them either.
- An update is refused if the stored record can't be read in the client's version, since it would
  overwrite a value that the client never saw.
- An update erases a visible field that it leaves out, and adds no defaults.
- A joined value that's sent back unchanged keeps its stored parts, even if it wouldn't split.
- A part that an update doesn't change keeps its finer code, even if the other parts change.
- Separators that overlap each count, so with `--`, the value `a----b` has three. With a `surplus`,
  what's left of an overlap goes to that part's side, so `a---b` may be cut into `a-` and `b`.
- Whether stored parts fit a split's `surplus` goes by how they read just after that step. They may
  fit though one is empty.
- A changed value that needs a `surplus` is refused for an empty part even if that part is already
  stored as empty, or is retired as `""`.
- A missing field stays missing through every step but a `retire` that has a `value`. A split turns
  null into null parts, and a remap takes null only if it's listed. Parts are joined only if all are
  strings, all null or all missing. That goes for a retired part too, so if it reads as a string, a
  record that lacks the other parts can't be read.
- A remap or a `retire` compares strings by their characters, and other values by their JSON, so 1
  isn't 1.0, and the order of an object's members matters.
- A default goes through the later steps as a create does, and makes the file bad if one refuses it,
  even on its way to a `retire`.
- A null `finer` or `surplus` makes the file bad.
- An update with no `revision` is tried up to 20 times while others are writing, and then gets
  `conflict`. Among the fields that both can see, the last writer wins.
- `--retry-for` covers every failure to connect, including a connection that takes 5 seconds and a
  socket that's the daemon's own. A hang-up counts only if not one byte of a reply came before it.
- An update's reads, writes and tries after a `conflict` all share its `--retry-for` time. The last
  try may begin one pause after that time is up, and still gets its 5 seconds.
- Requests connect to the service in the order in which the daemon started on them. That goes for an
  update's write and for a later try too, but one that has begun to connect is left to finish.
- A try waits up to 5 seconds for a connection, including its time behind earlier requests. That time
  isn't taken from the 5 seconds that the service gets.
- An update's turn covers its reads too. A create that the rules refuse is told so without waiting for
  a turn. Waiting for one doesn't use up the time to wait for the service.
- Two keys are the same only if they match exactly, in their case too.
- Any whole line from the service ends a turn, even one that can't be used, and so does a reply that
  passes 4 MiB. A late one isn't passed on. Until then, an unanswered write keeps its connection open.
  If only part of it had gone out when its time was up, the service sees the end of its input there.
- A request that's waiting for its turn or for the service keeps the rules that it began with, and
  goes on waiting if its client hangs up, or within the time that a shutdown allows.
- If an update is refused after a write of its own that got no reply, its `outcome_unknown` names the
  `field`. The report doesn't count that as a refusal.
- If a write is made but the record in its reply has no translation, the reply is `ok`, with
  `unreadable_field` in place of `record`.
- The `field` in a service's error gets the client's name for it, or becomes `newer_field` if the
  client can't see it. Its `message` is passed on as it is. Either is dropped if it isn't a string,
  and so is any other member. That goes for an error that becomes `outcome_unknown` too.
- An error that arrives whole, with its newline, counts even if the service didn't read the whole
  request. An `ok` only counts if all of the request went out. A line that isn't JSON in UTF-8, or
  that repeats a name in an object, is no reply.
- A rejection's word has to match exactly, in its case too.
- A request may have 1 MiB, and a reply from the service 4 MiB, besides the newline. The service gets
  5 seconds for each exchange. A client may be idle indefinitely, but silent for only 60 seconds
  within a line.
- A translation has no time limit, and nobody else is answered while it or a reload runs. With rules
  at the limits, either can take several seconds.
- A client may send 16 MiB of requests before it reads a reply. They're carried out in order. If it
  closes the connection, or leaves a full socket unread for 60 seconds, the rest are dropped.
- A record can't have a field whose name has half a surrogate pair. Values may.
- Only declared fields are counted by name. A version that's dropped from the rules goes on being
  counted if it had been used, and any other unknown version counts with the bad lines.
- A line that's never finished counts as a bad line, whatever ended its connection. But the
  dropped rest of a batch isn't counted at all, even if it ends in such a line.
- A crash loses up to 5 seconds of counts. A failed save is logged and tried again, but damaged counts
  stop the daemon from starting. To count afresh, stop it and remove usage.json from its state folder.
- Only one daemon at a time can use a state folder.

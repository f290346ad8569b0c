# Reviews

## Independent review, 2027-01-07
I read the code and its claims, and ran the built program against the demo's service and scripted ones.

These showed no bug: rules and sockets behind swapped links, a service that restarts, odd field names
and values, damaged replies, a daemon that's out of file descriptors, 400 updates of one key at once,
200 replies of 4 MiB at once (1 GB of memory, and 80 timed out), and SIGTERM, SIGINT and SIGHUP while
busy. The `over-limits` warning at src/live.stet is a wrong guess: no reload was denied.

### Bugs, all fixed
1. **A batch was only partly carried out.** A script sent 3,000 creates and then read the replies. The
   service itself makes them all. Through the daemon, it hung for a minute and was cut off after 279.
2. **Rules took memory again for each version.** A 1.2 MB file with 200 versions and a remap of 50,000
   codes took 2.3 GB, and 2.7 s in which a reload answers nobody. It now takes 25 MB and 0.06 s.
3. **Some unfinished lines weren't counted.** A script that left out its newline and waited was
   dropped, and the report showed no caller. So was one whose unfinished line was over 1 MiB.

The claims also permitted a daemon that answered `unavailable` without ever asking the service. That's
now ruled out.

### Left as it is
Each of these was tried, and the owner has chosen to keep it for now.

| What happens | The alternative |
|-|-|
| If the service uses a revision again, as after a delete and a create, an update can put back an old e-mail address that its client can't see. If its `create` overwrites, that erases the address. | None in the daemon. Check the real service before going live. |
| An old client can delete a record that it's refused a `get` of. One that "updates" by a delete and a create erases the newer fields. | Refuse an old client's delete if the record has hidden or unreadable values. |
| Whoever may open the old socket can send the newest `version`, and so read and change every field as the daemon's user (from reading the code and its tests). | Keep `--allow` narrow, or set versions and ops for each user. |
| A client that sent 1,000 creates and didn't read for 70 s was cut off after 279. One that closed without reading got 1 of 10, as it does from the demo's service. | Wait for a reader indefinitely, or finish a batch that nobody is listening to. |
| A remap to `{"a":1,"b":2}` or `1.0` can't be read back if the service returns `{"b":2,"a":1}` or `1`. The field is named. | Compare JSON by value. |
| One part of a split that's missing, such as a person with no `last_name`, makes the whole record unreadable to old clients. And `"Mari "` is stored with an empty `last_name`. | Let a split say which parts may be missing or empty. |
| The report doesn't name a version that was never served, or an undeclared field that clients send. | Name the first few of each. |
| A service's error loses other members, such as `retry_after`, and one about `key` has `"newer_field":"key"`. | Pass them on, once the real protocol is known. |
| Nobody is answered during a reload. 24 MB of codes take 0.7 s. | Load on another thread. |

demo/registry.py stores a value with half a surrogate pair, and then can't send that record. It's only
a stand-in, so I left it.

## Second review, 2027-01-07
This one came after finer codes, surpluses, retired fields and `--retry-for`. I read the code and its
claims, and ran the built program against scripted services.

These showed no bug: 265,000 requests under 1,768 random rules files, compared with a model written
from README.md; 40 batches at once through restarts and random hang-ups, with a hidden field changing
and the counts checked; odd lines, rules and option values; reloads at the limits (under 2 s); a batch
of 2 million lines; the service's, the rules' and the state's folders replaced while in use; counts
cut short; two daemons relaying to each other; and SIGTERM while a batch waits for the service.

### Bug, since fixed
1. **A slow write is overtaken by the rest of its batch, and can erase a write that got `ok`.**
   - **Input.** Use the demo's rules, with or without `--retry-for`. The service has a thread for each
     connection, carries out each connection's lines in order, and stalls for 6 s before a delete. Key
     `2` doesn't exist. A script clears it and makes it, by sending these two lines at once:

         {"op":"delete","key":"2"}
         {"op":"create","key":"2","record":{"nimi":"Jaan Kask","olek":"A"}}

   - **The right answer.** If the create gets `ok`, the record stays, as it does when the same batch
     goes straight to that service. NOTES.md says that a batch is carried out in order (also rule 10).
   - **What happened.** After 5 s, the delete got `outcome_unknown`, and the create got `ok`. A second
     later the delete was carried out, and a `get` then got `not_found`. With a slow create followed by
     a delete, the delete got `not_found` ("nothing was changed"), and the record appeared afterward.

### For the owner to decide
README.md or NOTES.md allows each of these. I tried them, and they could hurt a user.

| What happens | The alternative |
|-|-|
| With `--retry-for`, a request goes on waiting after its client has hung up. A script gave up on an update, reconnected once the service was back, and got `ok` for a newer one. The abandoned update then overwrote it, in 4 tries of 4. Ten updates that were each sent on a connection of their own, without waiting for replies, ended with the third one stored. | Stop waiting when the client has gone, or keep waiting writes to one key in order. Since fixed: writes to one key take turns. |
| With `--retry-for`, a write that's made and hung up on is made again. A create brought back a record that someone had just deleted, a delete removed one that they had just created, and an update undid their change of status. All three got `ok`. | Don't send a write again after a hang-up. See question 2 in NOTES.md. |
| A create, or an update with a `revision`, that's made and hung up on gets `outcome_unknown`, even though the service answers the next try. An old script still sees an error for a write that was made. | None is safe unless the service recognizes a repeat. See question 1 in NOTES.md. |
| If the restart is an upgrade, a waiting request gets `wrong_version`, even though the new rules were loaded before the service came back. | Start it again under the new rules, if nothing of it has been sent. |
| A script read `"olek":"A"`, someone then set `deceased`, and the script changed the surname and sent `A` back with no `revision`. The person became `active` again. Rule 9 goes by what's stored when the update runs, not by what the script read. | Have scripts send `revision`. |
| A script that reads its replies steadily can still hit the 60 s limit for not reading. One sent 1,000 creates, and took one reply a second through an 8 KB buffer, as Python's `makefile` has. It got 381 replies and then the end of the file, and 382 records were made. | As for the client that didn't read, above. |
| With `STET_MEMORY=32M`, two of three batches of 8 MB that were sent at once were cut off after about 280 of 8,000 creates. All three finished at 64M. | Say how much memory the daemon needs. |

## Third review, 2027-01-07
The code is the same as at the second review, so that one's bug was still open. I looked where it
didn't: at services that are built differently from the demo's, at how the daemon is started, and at
long runs.

These showed no bug: negative revisions and ones past 2^53; requests that resemble HTTP; Latin-1, line
separators, and damage over 100 levels deep; odd paths, and a file or a live service at `--listen`; a
rules file that's bad or gone for 70 s, or becomes a pipe or a device; 600 reloads and 200,000
connections, with no leak; 9,000 creates whose clients closed at once; a 6 s freeze of the daemon while
replies arrived; SIGTERM during a batch of 8 MB; a new daemon starting while the old one stops; and a
flood of bad lines beside a quiet client.

### Bugs, of which the first two have since been fixed
1. **When the service is busy, some requests never get a turn, and fail while later ones succeed.**
   - **Input.** Use the demo's rules. The service is Python's `socketserver.UnixStreamServer` with its
     default listen queue of 5, and takes 20 ms for each request. Twenty scripts each make 50 creates
     of different keys, one at a time, with a connection for each.
   - **The right answer.** All 1,000 get `ok`, as they do when the scripts go straight to that service,
     where none takes over 0.7 s. The service never stops, and at most 19 requests, or 0.4 s of work,
     are ahead of any one. Old scripts don't try again, so each failure is a write that's never made.
   - **What happened.** Nine got `unavailable` after 5 s, though the service answered about 250 others
     in that time. With a service that has an event loop, three runs had 8, 15 and 17 failures, and
     with `--retry-for 3`, two runs had 2 and 3. A few of those were `outcome_unknown`. Ten scripts are
     enough if a request takes 50 ms. With a queue of 128, twenty scripts had no failures, but 200 had
     141 in 2,400 requests of 10 ms, none of which took over 2.9 s without the daemon.
2. **A rejection of a long write is reported as `outcome_unknown`, and its word is lost.**
   - **Input.** Add `"rejections":["too_large"]` to the demo's rules. The service reads at most 64 KiB
     of a line. If there's more, it replies `{"ok":false,"error":"too_large"}` and closes the
     connection. Create a record whose `nimi` has 300 KB. Or send a short update, in version 1, of a
     record that has a hidden field of 500 KB.
   - **The right answer.** `too_large`, which is what a create of 200 KB gets. README.md says, under
     "Writes (6)", that a rejection only becomes `outcome_unknown` if an earlier try went unanswered.
   - **What happened.** Both got `outcome_unknown`, "the change may or may not have been made", with no
     `service_error`. The update did so in 20 tries of 20, with or without `--retry-for`.
3. **A service is taken for the daemon itself if one launcher starts both.** This setup is rare.
   - **Input.** A launcher binds the service's socket and listens on it, forks the service with that
     socket, and then becomes `serve` by `exec`. A client sends a `get`.
   - **The right answer.** The service's reply, which a client that goes straight to it gets.
   - **What happened.** It got `unavailable`, and the log said "the service's socket is this daemon's
     own".

### For the owner to decide
I tried each of these. An owner could accept them, but they could hurt a user.

| What happens | The alternative |
|-|-|
| While the counts can't be saved, `report` shows the old ones with no warning. It said "Version 1 (old): not used" 12 s after 100 requests in that version. Only the daemon's log would tell. | Save regularly even when nothing has changed, and print when that last worked. |
| With a `surplus` of `first_name`, a trailing space moves the surname. An update to `"Mari Tamm "` got `ok`, and stored `"Mari Tamm"` with an empty `last_name`. Without a `surplus`, it's refused. | Since fixed: a value that needs the `surplus` can't have an empty part. |
| A hidden field of 5 MiB, such as a scan, shuts old clients out of its record. Each `get` and update is told that "the service didn't answer". | Say that the record is too large, or make the limit an option. |
| The daemon connects anew for each read and write. With a service that takes 20 ms to set up a connection, 1,000 updates took 42 s, against 0.06 s on one connection of the script's own. README.md doesn't mention this. | Keep a connection to the service for each client. |
| With a limit of 1,024 open files, one caller that left 448 used connections open shut everyone else out until it closed them. | Limit each user's connections, or close idle ones when the daemon is full. |
| A rules file that's overwritten in place, and keeps its size and modification time, isn't reloaded until SIGHUP. | Have README.md say to rename the new file over the old. |

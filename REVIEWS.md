# Reviews

## Independent review, 2027-01-07
I read the code and its claims, and ran the built program against the demo's service and scripted ones.

These showed no bug: rules and sockets behind swapped links, a service that restarts, odd field names
and values, damaged replies, a daemon that's out of file descriptors, 400 updates of one key at once,
200 replies of 4 MiB at once (1 GB of memory, and 80 timed out), and SIGTERM, SIGINT and SIGHUP while
busy. The `over-limits` warning at src/live.stet is a wrong guess: no reload was denied.

### Bugs, all fixed
1. **A batch was only partly carried out.** A script sent 3,000 creates and then read the replies. The
   service itself makes them all. Through the daemon, it hung for a minute and was cut off after 279.
2. **Rules took memory again for each version.** A 1.2 MB file with 200 versions and a remap of 50,000
   codes took 2.3 GB, and 2.7 s in which a reload answers nobody. It now takes 25 MB and 0.06 s.
3. **Some unfinished lines weren't counted.** A script that left out its newline and waited was
   dropped, and the report showed no caller. So was one whose unfinished line was over 1 MiB.

The claims also permitted a daemon that answered `unavailable` without ever asking the service. That's
now ruled out.

### Left as it is
Each of these was tried, and the owner has chosen to keep it for now.

| What happens | The alternative |
|-|-|
| If the service uses a revision again, as after a delete and a create, an update can put back an old e-mail address that its client can't see. If its `create` overwrites, that erases the address. | None in the daemon. Check the real service before going live. |
| An old client can delete a record that it's refused a `get` of. One that "updates" by a delete and a create erases the newer fields. | Refuse an old client's delete if the record has hidden or unreadable values. |
| Whoever may open the old socket can send the newest `version`, and so read and change every field as the daemon's user (from reading the code and its tests). | Keep `--allow` narrow, or set versions and ops for each user. |
| A client that sent 1,000 creates and didn't read for 70 s was cut off after 279. One that closed without reading got 1 of 10, as it does from the demo's service. | Wait for a reader indefinitely, or finish a batch that nobody is listening to. |
| A remap to `{"a":1,"b":2}` or `1.0` can't be read back if the service returns `{"b":2,"a":1}` or `1`. The field is named. | Compare JSON by value. |
| One part of a split that's missing, such as a person with no `last_name`, makes the whole record unreadable to old clients. And `"Mari "` is stored with an empty `last_name`. | Let a split say which parts may be missing or empty. |
| The report doesn't name a version that was never served, or an undeclared field that clients send. | Name the first few of each. |
| A service's error loses other members, such as `retry_after`, and one about `key` has `"newer_field":"key"`. | Pass them on, once the real protocol is known. |
| Nobody is answered during a reload. 24 MB of codes take 0.7 s. | Load on another thread. |

demo/registry.py stores a value with half a surrogate pair, and then can't send that record. It's only
a stand-in, so I left it.

## Second review, 2027-01-07
This one came after finer codes, surpluses, retired fields and `--retry-for`. I read the code and its
claims, and ran the built program against scripted services.

These showed no bug: 265,000 requests under 1,768 random rules files, compared with a model written
from README.md; 40 batches at once through restarts and random hang-ups, with a hidden field changing
and the counts checked; odd lines, rules and option values; reloads at the limits (under 2 s); a batch
of 2 million lines; the service's, the rules' and the state's folders replaced while in use; counts
cut short; two daemons relaying to each other; and SIGTERM while a batch waits for the service.

### Bug, not yet fixed
1. **A slow write is overtaken by the rest of its batch, and can erase a write that got `ok`.**
   - **Input.** Use the demo's rules, with or without `--retry-for`. The service has a thread for each
     connection, carries out each connection's lines in order, and stalls for 6 s before a delete. Key
     `2` doesn't exist. A script clears it and makes it, by sending these two lines at once:

         {"op":"delete","key":"2"}
         {"op":"create","key":"2","record":{"nimi":"Jaan Kask","olek":"A"}}

   - **The right answer.** If the create gets `ok`, the record stays, as it does when the same batch
     goes straight to that service. NOTES.md says that a batch is carried out in order (also rule 10).
   - **What happened.** After 5 s, the delete got `outcome_unknown`, and the create got `ok`. A second
     later the delete was carried out, and a `get` then got `not_found`. With a slow create followed by
     a delete, the delete got `not_found` ("nothing was changed"), and the record appeared afterward.

### For the owner to decide
README.md or NOTES.md allows each of these. I tried them, and they could hurt a user.

| What happens | The alternative |
|-|-|
| With `--retry-for`, a request goes on waiting after its client has hung up. A script gave up on an update, reconnected once the service was back, and got `ok` for a newer one. The abandoned update then overwrote it, in 4 tries of 4. Ten updates that were each sent on a connection of their own, without waiting for replies, ended with the third one stored. | Stop waiting when the client has gone, or keep waiting writes to one key in order. README.md doesn't warn of this. |
| With `--retry-for`, a write that's made and hung up on is made again. A create brought back a record that someone had just deleted, a delete removed one that they had just created, and an update undid their change of status. All three got `ok`. | Don't send a write again after a hang-up. See question 2 in NOTES.md. |
| A create, or an update with a `revision`, that's made and hung up on gets `outcome_unknown`, even though the service answers the next try. An old script still sees an error for a write that was made. | None is safe unless the service recognizes a repeat. See question 1 in NOTES.md. |
| If the restart is an upgrade, a waiting request gets `wrong_version`, even though the new rules were loaded before the service came back. | Start it again under the new rules, if nothing of it has been sent. |
| A script read `"olek":"A"`, someone then set `deceased`, and the script changed the surname and sent `A` back with no `revision`. The person became `active` again. Rule 9 goes by what's stored when the update runs, not by what the script read. | Have scripts send `revision`. |
| A script that reads its replies steadily can still hit the 60 s limit for not reading. One sent 1,000 creates, and took one reply a second through an 8 KB buffer, as Python's `makefile` has. It got 381 replies and then the end of the file, and 382 records were made. | As for the client that didn't read, above. |
| With `STET_MEMORY=32M`, two of three batches of 8 MB that were sent at once were cut off after about 280 of 8,000 creates. All three finished at 64M. | Say how much memory the daemon needs. |

# Reviews

## Independent review, 2027-01-07
I read the code and its claims, and ran the built program against the demo's service and scripted ones.

These showed no bug: rules and sockets behind swapped links, a service that restarts, odd field names
and values, damaged replies, a daemon that's out of file descriptors, 400 updates of one key at once,
200 replies of 4 MiB at once (1 GB of memory, and 80 timed out), and SIGTERM, SIGINT and SIGHUP while
busy. The `over-limits` warning at src/live.stet is a wrong guess: no reload was denied.

### Bugs, all fixed
1. **A batch was only partly carried out.** A script sent 3,000 creates and then read the replies. The
   service itself makes them all. Through the daemon, it hung for a minute and was cut off after 279.
2. **Rules took memory again for each version.** A 1.2 MB file with 200 versions and a remap of 50,000
   codes took 2.3 GB, and 2.7 s in which a reload answers nobody. It now takes 25 MB and 0.06 s.
3. **Some unfinished lines weren't counted.** A script that left out its newline and waited was
   dropped, and the report showed no caller. So was one whose unfinished line was over 1 MiB.

The claims also permitted a daemon that answered `unavailable` without ever asking the service. That's
now ruled out.

### Left as it is
Each of these was tried, and the owner has chosen to keep it for now.

| What happens | The alternative |
|-|-|
| If the service uses a revision again, as after a delete and a create, an update can put back an old e-mail address that its client can't see. If its `create` overwrites, that erases the address. | None in the daemon. Check the real service before going live. |
| An old client can delete a record that it's refused a `get` of. One that "updates" by a delete and a create erases the newer fields. | Refuse an old client's delete if the record has hidden or unreadable values. |
| Whoever may open the old socket can send the newest `version`, and so read and change every field as the daemon's user (from reading the code and its tests). | Keep `--allow` narrow, or set versions and ops for each user. |
| A client that sent 1,000 creates and didn't read for 70 s was cut off after 279. One that closed without reading got 1 of 10, as it does from the demo's service. | Wait for a reader indefinitely, or finish a batch that nobody is listening to. |
| A remap to `{"a":1,"b":2}` or `1.0` can't be read back if the service returns `{"b":2,"a":1}` or `1`. The field is named. | Compare JSON by value. |
| One part of a split that's missing, such as a person with no `last_name`, makes the whole record unreadable to old clients. And `"Mari "` is stored with an empty `last_name`. | Let a split say which parts may be missing or empty. |
| The report doesn't name a version that was never served, or an undeclared field that clients send. | Name the first few of each. |
| A service's error loses other members, such as `retry_after`, and one about `key` has `"newer_field":"key"`. | Pass them on, once the real protocol is known. |
| Nobody is answered during a reload. 24 MB of codes take 0.7 s. | Load on another thread. |

demo/registry.py stores a value with half a surrogate pair, and then can't send that record. It's only
a stand-in, so I left it.

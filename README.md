# Old Client Interpreter

A Linux daemon that lets old local clients keep using an upgraded registry service. It listens on
the old Unix socket, translates each request by the steps in a rules file, and translates the reply
back. If a value has no faithful translation, it refuses the request and names the field.

## Try it
demo/ has rules for three versions, a stand-in for the service, and a small client.

    stet build
    mkdir -p run && cd run
    ../demo/registry.py new.sock &
    ../tmp/main serve --listen old.sock --service new.sock --rules ../demo/rules.json --state state &
    sleep 1

A new client makes a record, and an old one closes it. The e-mail address, which version 1 can't
see, is still there afterward.

    ../demo/ask.py new.sock '{"version":3,"op":"create","key":"1","record":{"first_name":"Mari","last_name":"Tamm","status":"active","email":"mari@example.ee"}}'
    ../demo/ask.py old.sock '{"version":1,"op":"update","key":"1","record":{"nimi":"Mari Tamm","olek":"L"}}'
    ../demo/ask.py new.sock '{"version":3,"op":"get","key":"1"}'

This name could be split in two ways, so it's refused, with `"field":"nimi"`.

    ../demo/ask.py old.sock '{"version":1,"op":"create","key":"2","record":{"nimi":"Jaan Peeter Kask"}}'

Stop both, see what was used, and check a rules file.

    kill $(jobs -p); wait
    ../tmp/main report --rules ../demo/rules.json --state state
    ../tmp/main check --rules ../demo/rules.json

## Running it
- **Reloading.** The rules are read again at SIGHUP, and within a few seconds of a change to the
  file. Connections stay open. A bad file is logged, and the last good rules stay in force.
- **The report** lists each version's requests, refusals and callers' user ids, and how often each
  field was sent, returned and refused. The daemon saves these counts in `--state` every 5 seconds
  and as it stops, so `report` works whether or not it's running.
- **Access.** `--allow user`, `group` (the default) or `everyone` sets who may open the old socket.
  They all reach the service as the daemon's user.
- **Stopping.** SIGTERM or SIGINT gives the requests that have begun up to 15 seconds to finish.

## Rules
A rules file, such as [demo/rules.json](demo/rules.json), lists the oldest version's fields, and then
the steps of each upgrade in order. The last version is the one that the service speaks.

| `"step"` | Its other members | What it does |
|-|-|-|
| `rename` | `field`, `to` | Gives a field another name. |
| `split` | `field`, `into`, `separator` | Cuts a string into two fields or more, and joins them in replies. A new value needs exactly one separator between each two parts, and no others. |
| `remap` | `field`, `values` | Swaps values by `[old, new]` pairs, which have to be one to one. Any other value is refused, in either direction. |
| `default` | `field`, `value` | Adds a field, which gets this value when an earlier version creates a record. |
| `add` | `field` | Adds a field that has no default. |

## The protocol
Both sockets carry one JSON object on each line. A request has `version`, `op` and `key`.

| `"op"` | Its other members |
|-|-|
| `get` | |
| `create` | `record` |
| `update` | `record`, which replaces all that the client's version can see, and optionally `revision` |
| `delete` | optionally `revision` |

A reply is `{"ok":true,"version":1,"revision":2,"record":{…}}`, with no revision or record after a
delete, or `{"ok":false,"error":"…"}`, which may have a `field` and a `message`.

| `"error"` | What it means |
|-|-|
| `refused` | `field` has no faithful translation. Nothing was changed. |
| `bad_request`, `unknown_version` | The request wasn't passed on. |
| `unavailable` | The service didn't answer, or the daemon is full. Nothing was changed. |
| `outcome_unknown` | The service didn't answer a write, so it may have been made. |
| any other | It's the service's own, such as `not_found`, `exists` or `conflict`. |

For an update, the daemon reads the stored record, merges the client's fields into it, and writes it
at the revision that it read. **So the service has to answer `conflict` to a write that names any
revision but the current one, and never use a key's revision twice.**

## What's proved, and what's tested
These are proved for any loaded rules, from the parsed request to the parsed messages that are sent:
- An update names the revision that was just read, and has that revision's value for every stored
  field that the client's version doesn't lead to.
- A record that's created or updated translates back to exactly what the client sent. Sending back a
  record as it was read is never refused by the translation, and changes no field.
- A stored record is refused on reading only if a field has no translation, and that field is named.
- A request takes the rules once, and it and its reply are translated by that set.
- After any error but `outcome_unknown`, each write was either not sent or rejected by the service.

These are only tested:
- That the loaded rules are the ones that the file declares, and so which fields a version can see.
  Generated chains of steps are compared with a model that follows them one at a time.
- Which new values are refused, which field is then named, and that defaults are filled in.
- Reading and writing JSON, and telling a write that wasn't sent from one that wasn't answered.
- Reloading, the report, saving its counts, shutting down, and the socket's permissions.

test/ runs the built program with the largest lines, 500 clients at once, and updates that race with
each other and with reloads.

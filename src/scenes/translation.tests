// How records are translated for each version, and which are refused.
import tasks
import server/scenarios { HostProcess, wait }
import ../fake_registry { FakeRegistry, Registry }
import ../main { read_report, reload, with_daemon }
import ../report_model
import ./client { ask, connect, create, delete, get, update }
import ./replies { conflict, exists, found, has_record, refuses }
import ./samples { fourth_rules, mari, named, rules_with_surplus }

with scenarios, Registry = FakeRegistry.new()

test "each version sees its own fields" {
  with_daemon(_ => {
    Registry.store("k", `{"email":"mari@example.ee","first_name":"Mari","last_name":"Tamm"}`)
    expect ask(get()).ends_with(`"record":{"nimi":"Mari Tamm"}}`)
    expect ask(get(version: 2))
      .ends_with(`"record":{"name":"Mari Tamm","email":"mari@example.ee"}}`)
    expect ask(get(version: 9))
      == `{"ok":false,"error":"unknown_version","message":"version 9 isn't served"}`
  })
}

test "a new record gets defaults only for the fields that its client can't see" {
  with_daemon(_ => {
    expect ask(create(`{"nimi":"Mari Tamm"}`))
      == `{"ok":true,"version":1,"revision":1,"record":{"nimi":"Mari Tamm"}}`
    expect Registry.stored("k") == `{"country":"EE","first_name":"Mari","last_name":"Tamm"}`
    expect ask(create("\{}")) == exists

    expect ask(delete(revision: 7)) == conflict
    expect ask(delete()) == `{"ok":true,"version":1}`
    _ = ask(create("\{}", version: 2))
    expect Registry.stored("k") == "\{}"
  })
}

test "a field that isn't in the client's version is refused by name" {
  with_daemon(_ => {
    expect ask(create(`{"nimi":"Mari Tamm","country":"FI"}`))
      == `{"ok":false,"error":"refused","field":"country","message":"this version has no such field"}`
    expect Registry.stored("k") is none
  })
}

test "a refusal names the field that's at fault and says why, and nothing is written" {
  with_daemon(_ => {
    is_update = each(false, true)
    if is_update {
      Registry.store("k", `{"first_name":"Jaan","last_name":"Kask"}`)
    }

    (sent, field, why) = each(
      (`{"nimi":"Mari","olek":"A"}`, "nimi", "doesn't split"),
      (`{"nimi":"Mari Tamm","olek":"active"}`, "olek", "the service has no equivalent"),
      (`{"nimi":"Mari Tamm","status":"active","olek":"A"}`, "status", "no such field"),
    )
    reply = ask(if is_update { update(sent) } else { create(sent) })
    expect refuses(reply, field) and reply.contains(why)
    expect Registry.received() == if is_update { "get" } else { "" }
  })
}

test "values are remapped both ways, and one with no partner is refused" {
  with_daemon(_ => {
    expect refuses(ask(create(`{"olek":"X"}`)), "olek")
    expect Registry.stored("k") is none
    expect ask(create(`{"olek":"A"}`)).ends_with(`"record":{"olek":"A"}}`)
    expect Registry.stored("k") == `{"country":"EE","status":"active"}`

    Registry.store("k", `{"status":"suspended"}`)
    expect refuses(ask(get()), "olek") and ask(get()).contains("no equivalent of the stored value")
    expect refuses(ask(get(version: 2)), "status")
    expect ask(get(version: 3)).ends_with(`"record":{"status":"suspended"}}`)
  })
}

test "a write that was made isn't refused for what the service then stored" {
  with_daemon(_ => {
    Registry.reply_next_with(found(`{"status":"pending"}`))
    expect ask(create(`{"olek":"A"}`))
      == `{"ok":true,"version":1,"revision":1,"unreadable_field":"olek"}`
  })
}

test "a name that could be split in two ways is refused, though it can be read" {
  with_daemon(_ => {
    expect refuses(ask(create(`{"nimi":"Mari Liis Tamm"}`)), "nimi")
    expect Registry.stored("k") is none
    Registry.store("k", `{"first_name":"Mari Liis","last_name":"Tamm"}`)
    expect ask(get()).ends_with(`"record":{"nimi":"Mari Liis Tamm"}}`)
  })
}

fn with_fourth_version(scene: fn(HostProcess)) {
  with_daemon(daemon => {
    reload(daemon, fourth_rules())
    Registry.set_version(4)
    Registry.store("k", mari(status: "emigrated"))
    scene(daemon)
  })
}

test "earlier versions read a finer code as theirs, and a retired field as its value" {
  with_fourth_version(_ => {
    expect has_record(ask(get()), `{"nimi":"Mari Tamm","olek":"L"}`)
    expect has_record(
      ask(get(version: 3)),
      `{"first_name":"Mari","last_name":"Tamm","status":"closed","email":"m@example.ee","country":"EE"}`,
    )
    expect has_record(
      ask(get(version: 4)),
      `{"first_name":"Mari","last_name":"Tamm","status":"emigrated","email":"m@example.ee"}`,
    )

    Registry.store("k", mari(status: "missing"))
    expect refuses(ask(get()), "olek")
  })
}

test "an update keeps a finer code until it changes the status, and can't set one" {
  with_fourth_version(_ => {
    for (olek, status) in [("L", "emigrated"), ("A", "active"), ("L", "closed")] {
      sent = "\{\"nimi\":\"Mari Kask\",\"olek\":\"{olek}\"}"
      expect has_record(ask(update(sent)), sent)
      expect Registry.stored("k") == mari("Kask", status)
    }

    expect refuses(ask(update(`{"status":"emigrated","country":"EE"}`, version: 3)), "status")
  })
}

test "a finer code that's set between the daemon's read and its write is kept" {
  with_fourth_version(_ => {
    Registry.store("k", mari(status: "closed"))
    Registry.set_delay(1s)
    var client = connect()
    client.send([update(`{"nimi":"Mari Kuusk","olek":"L"}`)])
    wait(500ms)
    Registry.store("k", mari(status: "deceased"))
    expect has_record(client.receive(), `{"nimi":"Mari Kuusk","olek":"L"}`)
    expect Registry.stored("k") == mari("Kuusk", "deceased")
  })
}

test "a finer code survives old clients that update at the same time as it's set" {
  with_fourth_version(_ => {
    Registry.store("k", mari(status: "closed"))
    requests = [
      update(`{"nimi":"Mari Kuusk","olek":"L"}`),
      update(mari("Kuusk", "deceased"), version: 4),
      update(
        `{"name":"Mari Kuusk","status":"L","email":"m@example.ee","country":"EE"}`,
        version: 2,
      ),
    ]
    replies = simulate(only: [], () => tasks.map(requests, request => ask(request)))
    expect replies.all(reply => reply.starts_with(`{"ok":true`))
    expect Registry.stored("k") == mari("Kuusk", "deceased")
  })
}

test "a person with two first names can be registered, and can change their surname" {
  with_fourth_version(_ => {
    _ = ask(delete())
    expect refuses(ask(create(`{"nimi":"Mari"}`)), "nimi")
    _ = ask(create(`{"nimi":"Mari Liis Tamm","olek":"A"}`))
    expect Registry.stored("k") == `{"first_name":"Mari Liis","last_name":"Tamm","status":"active"}`
    _ = ask(update(`{"nimi":"Mari Liis Kask","olek":"A"}`))
    expect Registry.stored("k") == `{"first_name":"Mari Liis","last_name":"Kask","status":"active"}`
  })
}

test "a name that doesn't fit the surplus is updated as if there were none" {
  with_fourth_version(_ => {
    Registry.store("k", `{"first_name":"Jaan","last_name":"van Dijk"}`)
    _ = ask(update(`{"nimi":"Jaan van Dijk","olek":"L"}`))
    expect Registry.stored("k") == `{"first_name":"Jaan","last_name":"van Dijk","status":"closed"}`
    expect refuses(ask(update(`{"nimi":"Juhan van Dijk","olek":"L"}`)), "nimi")
    expect Registry.received() == "get update get"
    _ = ask(update(`{"nimi":"Jaan Kask","olek":"L"}`))
    expect Registry.stored("k") == `{"first_name":"Jaan","last_name":"Kask","status":"closed"}`
  })
}

test "a stray space doesn't move a name into the surplus" {
  with_daemon(daemon => {
    Registry.store("k", mari())
    reload(daemon, rules_with_surplus("first_name"))
    expect refuses(ask(update(named("Mari Tamm "))), "nimi")
    expect refuses(ask(create(named("Mari Liis Tamm "), key: "2")), "nimi")
    reload(daemon, rules_with_surplus("last_name"))
    expect refuses(ask(create(named(" Mari Tamm"), key: "2")), "nimi")
    expect Registry.received() == "get"
  })
}

test "a part may be empty if the value needs no surplus, or is sent back unchanged" {
  with_daemon(daemon => {
    reload(daemon, rules_with_surplus("first_name"))
    _ = ask(create(`{"nimi":"Mari "}`))
    expect Registry.stored("k") == `{"country":"EE","first_name":"Mari","last_name":""}`

    Registry.store("k", `{"first_name":"Mari Tamm","last_name":""}`)
    expect has_record(ask(get()), `{"nimi":"Mari Tamm "}`)
    expect has_record(ask(update(named("Mari Tamm ", "L"))), named("Mari Tamm ", "L"))
    expect Registry.stored("k") == `{"first_name":"Mari Tamm","last_name":"","status":"closed"}`

    // Those parts still fit the surplus.
    _ = ask(update(`{"nimi":"Mari Liis Tamm"}`))
    expect Registry.stored("k") == `{"first_name":"Mari Liis","last_name":"Tamm"}`
  })
}

test "a retired field has to be sent as it reads, isn't stored, and is counted like any other" {
  with_fourth_version(_ => {
    sent = `{"name":"Jaan Kask","status":"A","country":"EE"}`
    expect has_record(ask(create(sent, key: "2", version: 2)), sent)
    expect Registry.stored("2") == `{"first_name":"Jaan","last_name":"Kask","status":"active"}`
    for other in [
      `{"name":"Jaan Kask","status":"A","country":"LV"}`,
      `{"name":"Jaan Kask","status":"A"}`,
    ] {
      expect refuses(ask(create(other, key: "2", version: 2)), "country")
    }

    expect Registry.received() == "create"
    expect report_model.facts_in(read_report()).has("2: country 2 1 2 2027-03-01T09")
  })
}

const place_rules = """
  \{"version":1,"fields":["place","fax"],"upgrades":[\{"version":2,"steps":[
    \{"step":"split","field":"place","into":["street","town","land"],"separator":",","surplus":"town"},
    \{"step":"retire","field":"land","value":"EE"},
    \{"step":"retire","field":"fax"},
    \{"step":"add","field":"fax"}]}]}
  """

test "a part can be retired, and a retired name can go to an unrelated field" {
  with_daemon(daemon => {
    reload(daemon, place_rules)
    Registry.set_version(2)
    expect refuses(ask(create(`{"place":"Pikk 1,Riga,LV"}`)), "place")
    expect refuses(ask(create(`{"place":"Pikk 1,Tartu,EE","fax":"5"}`)), "fax")
    _ = ask(create(`{"place":"Pikk 1,Kesklinn,Tartu,EE"}`))
    expect Registry.stored("k") == `{"street":"Pikk 1","town":"Kesklinn,Tartu"}`

    Registry.store("k", `{"street":"Pikk 1","town":"Kesklinn,Tartu","fax":"7"}`)
    expect has_record(ask(get()), `{"place":"Pikk 1,Kesklinn,Tartu,EE"}`)
    _ = ask(update(`{"place":"Lai 2,Tartu,EE"}`))
    expect Registry.stored("k") == `{"fax":"7","street":"Lai 2","town":"Tartu"}`
  })
}

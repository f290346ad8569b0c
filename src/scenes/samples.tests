// The rules files, records and writes that the scenes share.
import json
import ../fake_registry { Registry }
import ./client { create, delete, update }

pub const demo_rules: [u8] = embed "../../demo/rules.json"

// The demo's rules, but with the two status codes the other way round.
pub fn swapped_rules() -> Text {
  demo_rules.utf8_lossy()
    .replace(`["A", "active"], ["L", "closed"]`, `["L", "active"], ["A", "closed"]`)
}

pub fn rules_with_rejections(written: Str) -> Text {
  demo_rules.utf8_lossy().replace_first(`"fields"`, `"rejections":` + written + `,"fields"`)
}

pub fn rules_with_surplus(part: Str) -> Text {
  demo_rules.utf8_lossy()
    .replace(`"separator": " "`, `"separator":" ","surplus":` + json.quote(part))
}

// Versions 1 and 2 are no longer served.
pub const newest_only_rules = `{"version":3,"fields":["status"],"upgrades":[]}`

pub const finer_statuses = `[["closed","emigrated"],["closed","deceased"]]`

// The demo's rules with a surplus, and a version 4 that has finer statuses and no country.
pub fn fourth_rules() -> Text {
  remap = `{"step":"remap","field":"status","values":[["active","active"],["closed","closed"]],`
    + `"finer":`
    + finer_statuses
    + "}"
  retire = `{"step":"retire","field":"country","value":"EE"}`
  with_surplus = rules_with_surplus("first_name")
  (third, _) = with_surplus.cut_last(']')
  third + `,{"version":4,"steps":[` + "{remap},{retire}]}]}"
}

pub fn padded(text: Str, size: Int) -> Text { text + " ".repeat(size - text.size) }

// A record as the service stores it, with an address that version 1 can't see.
pub fn mari(last_name: Str = "Tamm", status: Str = "active", email: Str = "m@example.ee") -> Text {
  json.object()
    .text("email", email)
    .text("first_name", "Mari")
    .text("last_name", last_name)
    .text("status", status)
    .finish()
}

// A record as version 1 has it.
pub fn named(name: Str, olek: Str = "A") -> Text {
  json.object().text("nimi", name).text("olek", olek).finish()
}

// Prepares the service for one kind of write. Returns its request, the ops that the service gets
// for it, and what's stored once it's made.
pub fn each_write(update_revision: Int? = none) -> (Text, Text, Text?) {
  op = each("create", "update", "delete")
  if op == "create" {
    return (create(`{"olek":"A"}`), op, `{"country":"EE","status":"active"}`)
  }

  Registry.store("k", `{}`)
  if op == "update" {
    return (update(`{"olek":"A"}`, revision: update_revision), "get update", `{"status":"active"}`)
  }

  (delete(), op, none)
}

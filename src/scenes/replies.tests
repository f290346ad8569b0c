// Replies that the scenes expect of the daemon, or have the service give.

pub const not_found = `{"ok":false,"error":"not_found"}`
pub const exists = `{"ok":false,"error":"exists"}`
pub const conflict = `{"ok":false,"error":"conflict"}`
pub const busy = `{"ok":false,"error":"busy"}`  // The demo's rules don't list this as a rejection.

pub const unavailable = `{"ok":false,"error":"unavailable","message":"the service didn't answer, and nothing was changed"}`

pub const no_turn = `{"ok":false,"error":"unavailable","message":"an earlier write to this key hasn't finished, and nothing was changed"}`

pub const outcome_unknown =
  `{"ok":false,"error":"outcome_unknown","message":"the change may or may not have been made"}`

// The service's reply to a get of a record that's at its first revision.
pub fn found(fields: Str) -> Text {
  `{"ok":true,"version":3,"revision":1,"record":` + fields + "}"
}

pub fn has_record(reply: Str, fields: Str) -> Bool {
  reply.starts_with(`{"ok":true`) and reply.ends_with("\"record\":{fields}}")
}

pub fn refuses(reply: Str, field: Str) -> Bool {
  reply.starts_with("\{\"ok\":false,\"error\":\"refused\",\"field\":\"{field}\",")
}

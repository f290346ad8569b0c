// Translates whole records between one version and the service's.
import ./record { Record }
import ./route { Reason, Route }

pub data Version {
  routes: Map<Text, Route>,
  defaults: Record = Map(),  // What a new record gets for the fields that this version can't see.
}

// `field` is the name that the client knows.
pub data Refusal { field: Text, reason: Reason }

// Returns a stored record as this version has it.
pub fn Version.view(self, stored: Record) -> Record fails Refusal {
  var seen = Record()
  for field, path in @routes {
    found = path.read(stored) catch reason { fail Refusal { field, reason } }
    if found is some(value) { seen[field] = value }
  }

  seen
}

// Returns what the service should store for a new record.
pub fn Version.create(self, sent: Record) -> Record fails Refusal { @update(@defaults, sent) }

// Returns what the service should store when a client replaces its view of `stored` with `sent`.
pub fn Version.update(self, stored: Record, sent: Record) -> Record fails Refusal {
  for field, _ in sent {
    if not @routes.has(field) { fail Refusal { field, reason: :unknown_field } }
  }

  var updated = stored
  for field, path in @routes {
    path.write(sent.get(field), edit updated) catch reason { fail Refusal { field, reason } }
  }

  updated
}

// Returns the field of this version that a stored one belongs to, or none if it can't be seen.
pub fn Version.field_for(self, stored_name: Str) -> Text? {
  for field, path in @routes {
    if path.reaches(stored_name) { return field }
  }

  none
}

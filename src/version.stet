// Translates whole records between one version and the service's.
import ./record { Record }
import ./route { Route }

pub data Version { routes: Map<Text, Route> }

// Returns a stored record as this version has it.
pub fn Version.view(self, stored: Record) -> Record {
  var seen = Record()
  for field, path in @routes {
    if path.read(stored) is some(value) { seen[field] = value }
  }

  seen
}

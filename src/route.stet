// A route leads from one field of an old version to the place where the service stores it. It's
// what remains of the declared steps, once those about other fields are left out.
import ./record { Record, Value }

pub type Route = stored(name: Text)

// Returns the field's value as the old version has it, or none if the record lacks the field.
pub fn Route.read(self, stored: Record) -> Value? {
  match self {
    :stored(name) => stored.get(name)
  }
}

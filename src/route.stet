// A route leads from one field of an old version to the place where the service stores it. It's
// what remains of the declared steps, once those about other fields are left out.
import ./record { Record, Value }

pub type Route = stored(name: Text)

// Why a field has no faithful translation.
pub table Reason | message: Str {
  unknown_field  | "this version has no such field"
}

pub fn Route.reaches(self, stored_name: Str) -> Bool {
  match self {
    :stored(name) => name == stored_name
  }
}

// Returns the field's value as the old version has it, or none if the record lacks the field.
pub fn Route.read(self, stored: Record) -> Value? {
  match self {
    :stored(name) => stored.get(name)
  }
}

// Gives the field this value, or removes it if that's none.
pub fn Route.write(self, value: Value?, edit stored: Record) {
  match self {
    :stored(name) => if value is some(given) {
      stored[name] = given
    } else {
      stored.swap_remove(name)
    }
  }
}

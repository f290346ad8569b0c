// A route leads from one field of an old version to the place where the service stores it. It's
// what remains of the declared steps, once those about other fields are left out.
import ./pairing { Pairing }
import ./record { Record, Value }

pub type Route = stored(name: Text) | remapped(values: Pairing, inner: Route)

// Why a field has no faithful translation.
pub table Reason | message: Str {
  unknown_field  | "this version has no such field"
  no_new_value   | "the service has no equivalent of this value"
  no_old_value   | "this version has no equivalent of the stored value"
}

pub fn Route.reaches(self, stored_name: Str) -> Bool {
  match self {
    :stored(name) => name == stored_name
    :remapped(_, inner) => inner.reaches(stored_name)
  }
}

// Returns the field's value as the old version has it, or none if the record lacks the field.
pub fn Route.read(self, stored: Record) -> Value? fails Reason {
  match self {
    :stored(name) => stored.get(name)
    :remapped(values, inner) => {
      newer = try inner.read(stored)
      values.to_old.get(newer) else fail Reason.no_old_value
    }
  }
}

// Gives the field this value, or removes it if that's none.
pub fn Route.write(self, value: Value?, edit stored: Record) fails Reason {
  match self {
    :stored(name) => if value is some(given) {
      stored[name] = given
    } else {
      stored.swap_remove(name)
    }
    :remapped(values, inner) => {
      older = value else return inner.write(none, edit stored)
      newer = values.to_new.get(older) else fail Reason.no_new_value
      inner.write(newer, edit stored)
    }
  }
}

// A route leads from one field of an old version to the place where the service stores it. It's
// what remains of the declared steps, once those about other fields are left out.
//
// This file walks a route, and meaning.stet has the spec functions that its claims use. Where the
// code has to work one of those out, `check_x` is proved to agree with the spec function `x`.
part meaning, surplus

import ./cut { Cut }
import ./pairing { Pairing }
import ./record { Record, Value }

// Every earlier version has a copy of a route, so whatever can be long is frozen, and shared.
pub type Route =
  | stored(name: Frozen<Text>)
  | remapped(values: Frozen<Pairing>, inner: Route)
  | split(cut: Cut, first: Route, rest: Route)
  | retired(fixed: Frozen<Value?>)  // Nothing is stored, and it always reads as this.

// Why a value is written. Only an update has stored values to go by.
pub type Purpose = update | create | default

// Why a field has no faithful translation.
pub table Reason | message: Str {
  unknown_field  | "this version has no such field"
  no_new_value   | "the service has no equivalent of this value"
  no_old_value   | "this version has no equivalent of the stored value"
  cannot_split   | "the value doesn't split into the new fields in exactly one way"
  cannot_join    | "the stored parts can't be joined into one value"
  not_kept       | "the service no longer keeps this, so the change would be lost"
}

pub fn Route.check_covers(self, stored_name: Str) -> Bool {
  claim result == @covers(stored_name)

  match self {
    :stored(name) => name.value == stored_name
    :remapped(_, inner) => inner.check_covers(stored_name)
    :split(_, first, rest) => first.check_covers(stored_name) or rest.check_covers(stored_name)
    :retired(_) => false
  }
}

// Returns the field's value as the old version has it, or none if the record lacks the field.
pub fn Route.read(self, stored: Record) -> Value? fails Reason {
  claim if succeeds { @means(stored, result) }
  claim every value: Value? {
    if @means(stored, value) { succeeds and result == value }
  }

  @read_after("", stored)
}

// The same, but a string is added to the end of `start`. So all the parts of a split go into one
// text, and aren't copied again at each level.
fn Route.read_after(self, take start: Text, stored: Record) -> Value? fails Reason {
  claim if succeeds { @is_readable(stored) }
  claim every value: Value? {
    if @means(stored, value) { succeeds and is_added_to(start, value, result) }
  }

  match self {
    :stored(name) => add_to(start, try stored.get(name))
    :remapped(values, inner) => {
      newer = try inner.read(stored)
      older = values.to_old.get(newer) else fail Reason.no_old_value
      prove @means(stored, older)
      add_to(start, older)
    }
    :split(cut, first, rest) => match take first.read_after(start, stored) {
      some(:text(before)) => {
        var so_far = before
        so_far += cut.separator.value
        joined = rest.read_after(so_far, stored)
        if joined is not some(:text(_)) { fail Reason.cannot_join }

        // The parts' own values join to the field's, so it has one.
        prove every head: Text, tail: Text {
          if first.means(stored, Value.text(head)) and rest.means(stored, Value.text(tail)) {
            @means(stored, Value.text(head + cut.separator.value + tail))
          }
        }

        joined
      }
      head => {
        if rest.read(stored) != head or head is some(:other(_)) { fail Reason.cannot_join }
        head
      }
    }
    :retired(fixed) => add_to(start, try fixed.value)
  }
}

spec fn is_added_to(start: Str, value: Value?, whole: Value?) -> Bool {
  some(:text(text)) = value else return whole == value
  whole is some(:text(joined)) and joined == start + text
}

fn add_to(take start: Text, value: Value) -> Value {
  :text(text) = value else return value
  start += text
  :text(start)
}

// Gives the field this value, or removes it if that's none. An update fails on a stored value that
// it can't read, since the client can't have seen what it would be overwriting.
pub fn Route.write(self, purpose: Purpose, take value: Value?, edit stored: Record) fails Reason {
  claim every name: Text { @covers(name) or stored.get(name) == (old stored).get(name) }
  claim if succeeds and @is_sound() and purpose is not :default { @means(stored, value) }
  claim if succeeds and @is_sound() { @stores(purpose, old stored, value, stored) }
  claim if purpose is :update and @means(old stored, value) {
    succeeds and identical(stored, old stored)
  }

  claim if @is_sound() {
    succeeds
      == ((purpose is not :update or @is_readable(old stored))
        and @translates(purpose, old stored, value))
  }

  // A finer code stays as it is. So do parts such as "Mari Liis" and "Tamm", though their join
  // wouldn't split.
  if purpose is :update and @read(stored) == value { return }

  match self {
    :stored(name) => if value is some(given) {
      stored[name] = given
    } else {
      stored.swap_remove(name)
    }
    :remapped(values, inner) => {
      older = value else return inner.write(purpose, none, edit stored)
      newer = values.to_new.get(older) else fail Reason.no_new_value
      inner.write(purpose, newer, edit stored)
    }
    :split(cut, first, rest) => {
      allows_surplus = @check_allows_surplus(purpose, stored, value)
      (head, tail) = cut.split(value, allows_surplus) else fail Reason.cannot_split
      spec start = stored
      first.write(purpose, head, edit stored)
      spec halfway = stored
      proof if @is_sound() { keeps_meaning(rest, start, halfway) }
      rest.write(purpose, tail, edit stored)
      proof if @is_sound() {
        parts_are_written_apart(first, rest, purpose, start, halfway, stored)
      }
    }

    // No client sent a default, so dropping it loses nothing.
    :retired(fixed) => if purpose is not :default and value != fixed.value { fail Reason.not_kept }
  }
}

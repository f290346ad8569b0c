// A route leads from one field of an old version to the place where the service stores it. It's
// what remains of the declared steps, once those about other fields are left out.
//
// Where the code has to work out what a spec function defines, `check_x` is proved to agree with
// the spec function `x`. The two are kept apart, so that one slip can't change both.
part surplus

import ./cut { Cut }
import ./pairing { Pairing }
import ./record { Record, Value }

// Every earlier version has a copy of a route, so whatever can be long is frozen, and shared.
pub type Route =
  | stored(name: Frozen<Text>)
  | remapped(values: Frozen<Pairing>, inner: Route)
  | split(cut: Cut, first: Route, rest: Route)
  | retired(fixed: Frozen<Value?>)  // Nothing is stored, and it always reads as this.

// Why a value is written. Only an update has stored values to go by.
pub type Purpose = update | create | default

// Why a field has no faithful translation.
pub table Reason | message: Str {
  unknown_field  | "this version has no such field"
  no_new_value   | "the service has no equivalent of this value"
  no_old_value   | "this version has no equivalent of the stored value"
  cannot_split   | "the value doesn't split into the new fields in exactly one way"
  cannot_join    | "the stored parts can't be joined into one value"
  not_kept       | "the service no longer keeps this, so the change would be lost"
}

// Whether a stored field is part of the old one.
pub spec fn Route.covers(self, stored_name: Str) -> Bool {
  match self {
    :stored(name) => name.value == stored_name
    :remapped(_, inner) => inner.covers(stored_name)
    :split(_, first, rest) => first.covers(stored_name) or rest.covers(stored_name)
    :retired(_) => false
  }
}

pub spec fn Route.is_apart_from(self, other: Route) -> Bool {
  every name: Text { not (@covers(name) and other.covers(name)) }
}

// No two parts of a split are stored in the same place.
pub spec fn Route.is_sound(self) -> Bool {
  match self {
    :stored(_) | :retired(_) => true
    :remapped(_, inner) => inner.is_sound()
    :split(_, first, rest) => first.is_sound() and rest.is_sound() and first.is_apart_from(rest)
  }
}

// What it is for a stored record to mean that the old field has this value.
pub spec fn Route.means(self, stored: Record, value: Value?) -> Bool {
  match self {
    :stored(name) => stored.get(name) == value
    :remapped(values, inner) => match value {
      none => inner.means(stored, none)
      some(older) => any newer: Value {
        values.to_old.get(newer) == older and inner.means(stored, newer)
      }
    }
    :split(cut, first, rest) => any head: Value?, tail: Value? {
      first.means(stored, head) and rest.means(stored, tail) and cut.joins(head, tail, value)
    }
    :retired(fixed) => value == fixed.value
  }
}

// Whether the stored record means anything for the old field, if only that it's missing.
pub spec fn Route.is_readable(self, stored: Record) -> Bool {
  any value: Value? { @means(stored, value) }
}

// Whether a value has a faithful translation: either an update finds it stored already, or each
// step takes it.
pub spec fn Route.translates(self, purpose: Purpose, stored: Record, value: Value?) -> Bool {
  (purpose is :update and @means(stored, value)) or match self {
    :stored(_) => true
    :remapped(values, inner) => match value {
      none => inner.translates(purpose, stored, none)
      some(older) =>
        values.to_new.get(older) is some(newer) and inner.translates(purpose, stored, newer)
    }
    :split(cut, first, rest) => any head: Value?, tail: Value? {
      cut.divides(value, head, tail, @allows_surplus(purpose, stored, value))
        and first.translates(purpose, stored, head)
        and rest.translates(purpose, stored, tail)
    }
    :retired(fixed) => purpose is :default or value == fixed.value
  }
}

// Whether writing this value makes `after` of `before`. Several stored values may mean the same, so
// this says which: an update leaves whatever reads as the value already, down to a single part, and
// all else goes by the remaps' own pairs and the cuts.
pub spec fn Route.stores(
  self,
  purpose: Purpose,
  before: Record,
  value: Value?,
  after: Record,
) -> Bool {
  if purpose is :update and @means(before, value) { return @is_same_in(before, after) }

  match self {
    :stored(name) => after.get(name) == value
    :remapped(values, inner) => match value {
      none => inner.stores(purpose, before, none, after)
      some(older) =>
        values.to_new.get(older) is some(newer) and inner.stores(purpose, before, newer, after)
    }
    :split(cut, first, rest) => any head: Value?, tail: Value? {
      cut.divides(value, head, tail, @allows_surplus(purpose, before, value))
        and first.stores(purpose, before, head, after)
        and rest.stores(purpose, before, tail, after)
    }
    :retired(_) => true
  }
}

pub spec fn Route.is_same_in(self, before: Record, after: Record) -> Bool {
  every name: Text {
    if @covers(name) { after.get(name) == before.get(name) }
  }
}

// A field's meaning depends only on the stored fields that its route covers.
pub proof fn keeps_meaning(path: Route, before: Record, after: Record) {
  require path.is_same_in(before, after)

  claim every value: Value? { path.means(after, value) == path.means(before, value) }
  claim path.fits_surplus(after) == path.fits_surplus(before)
  claim every purpose: Purpose, value: Value? {
    path.translates(purpose, after, value) == path.translates(purpose, before, value)
  }

  match path {
    :stored(_) | :retired(_) => {}
    :remapped(_, inner) => keeps_meaning(inner, before, after)
    :split(_, first, rest) => {
      keeps_meaning(first, before, after)
      keeps_meaning(rest, before, after)
    }
  }
}

// Neither do other fields matter to what a write stores, whether they change before it or after.
pub proof fn keeps_what_is_stored(
  path: Route,
  purpose: Purpose,
  befores: (Record, Record),
  afters: (Record, Record),
) {
  require path.is_same_in(befores.0, befores.1) and path.is_same_in(afters.0, afters.1)

  claim every value: Value? {
    path.stores(purpose, befores.0, value, afters.0)
      == path.stores(purpose, befores.1, value, afters.1)
  }

  keeps_meaning(path, befores.0, befores.1)
  match path {
    :stored(_) | :retired(_) => {}
    :remapped(_, inner) => keeps_what_is_stored(inner, purpose, befores, afters)
    :split(_, first, rest) => {
      keeps_what_is_stored(first, purpose, befores, afters)
      keeps_what_is_stored(rest, purpose, befores, afters)
    }
  }
}

pub fn Route.check_covers(self, stored_name: Str) -> Bool {
  claim result == @covers(stored_name)

  match self {
    :stored(name) => name.value == stored_name
    :remapped(_, inner) => inner.check_covers(stored_name)
    :split(_, first, rest) => first.check_covers(stored_name) or rest.check_covers(stored_name)
    :retired(_) => false
  }
}

// Returns the field's value as the old version has it, or none if the record lacks the field.
pub fn Route.read(self, stored: Record) -> Value? fails Reason {
  claim if succeeds { @means(stored, result) }
  claim every value: Value? {
    if @means(stored, value) { succeeds and result == value }
  }

  @read_after("", stored)
}

// The same, but a string is added to the end of `start`. So all the parts of a split go into one
// text, and aren't copied again at each level.
fn Route.read_after(self, take start: Text, stored: Record) -> Value? fails Reason {
  claim if succeeds { @is_readable(stored) }
  claim every value: Value? {
    if @means(stored, value) { succeeds and is_added_to(start, value, result) }
  }

  match self {
    :stored(name) => add_to(start, try stored.get(name))
    :remapped(values, inner) => {
      newer = try inner.read(stored)
      older = values.to_old.get(newer) else fail Reason.no_old_value
      prove @means(stored, older)
      add_to(start, older)
    }
    :split(cut, first, rest) => match take first.read_after(start, stored) {
      some(:text(before)) => {
        var so_far = before
        so_far += cut.separator.value
        joined = rest.read_after(so_far, stored)
        if joined is not some(:text(_)) { fail Reason.cannot_join }

        // The parts' own values join to the field's, so it has one.
        prove every head: Text, tail: Text {
          if first.means(stored, Value.text(head)) and rest.means(stored, Value.text(tail)) {
            @means(stored, Value.text(head + cut.separator.value + tail))
          }
        }

        joined
      }
      head => {
        if rest.read(stored) != head or head is some(:other(_)) { fail Reason.cannot_join }
        head
      }
    }
    :retired(fixed) => add_to(start, try fixed.value)
  }
}

spec fn is_added_to(start: Str, value: Value?, whole: Value?) -> Bool {
  some(:text(text)) = value else return whole == value
  whole is some(:text(joined)) and joined == start + text
}

fn add_to(take start: Text, value: Value) -> Value {
  :text(text) = value else return value
  start += text
  :text(start)
}

// Gives the field this value, or removes it if that's none. An update fails on a stored value that
// it can't read, since the client can't have seen what it would be overwriting.
pub fn Route.write(self, purpose: Purpose, take value: Value?, edit stored: Record) fails Reason {
  claim every name: Text { @covers(name) or stored.get(name) == (old stored).get(name) }
  claim if succeeds and @is_sound() and purpose is not :default { @means(stored, value) }
  claim if succeeds and @is_sound() { @stores(purpose, old stored, value, stored) }
  claim if purpose is :update and @means(old stored, value) {
    succeeds and identical(stored, old stored)
  }

  claim if @is_sound() {
    succeeds
      == ((purpose is not :update or @is_readable(old stored))
        and @translates(purpose, old stored, value))
  }

  // A finer code stays as it is. So do parts such as "Mari Liis" and "Tamm", though their join
  // wouldn't split.
  if purpose is :update and @read(stored) == value { return }

  match self {
    :stored(name) => if value is some(given) {
      stored[name] = given
    } else {
      stored.swap_remove(name)
    }
    :remapped(values, inner) => {
      older = value else return inner.write(purpose, none, edit stored)
      newer = values.to_new.get(older) else fail Reason.no_new_value
      inner.write(purpose, newer, edit stored)
    }
    :split(cut, first, rest) => {
      allows_surplus = @check_allows_surplus(purpose, stored, value)
      (head, tail) = cut.split(value, allows_surplus) else fail Reason.cannot_split
      spec start = stored
      spec first_value = head
      spec rest_value = tail
      first.write(purpose, head, edit stored)
      spec halfway = stored
      proof if @is_sound() { keeps_meaning(rest, start, halfway) }
      rest.write(purpose, tail, edit stored)
      prove if @is_sound() and purpose is not :default { first.means(stored, first_value) } by {
        keeps_meaning(first, halfway, stored)
      }

      prove if @is_sound() { first.stores(purpose, start, first_value, stored) } by {
        keeps_what_is_stored(first, purpose, (start, start), (halfway, stored))
      }

      prove if @is_sound() { rest.stores(purpose, start, rest_value, stored) } by {
        keeps_what_is_stored(rest, purpose, (start, halfway), (stored, stored))
      }
    }

    // No client sent a default, so dropping it loses nothing.
    :retired(fixed) => if purpose is not :default and value != fixed.value { fail Reason.not_kept }
  }
}

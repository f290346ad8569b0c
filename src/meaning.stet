// What a route means, and what writing by it should store. Nothing here runs: these are the terms
// and lemmas for the claims on reading and writing.
part of route

// Whether a stored field is part of the old one.
pub spec fn Route.covers(self, stored_name: Str) -> Bool {
  match self {
    :stored(name) => name.value == stored_name
    :remapped(_, inner) => inner.covers(stored_name)
    :split(_, first, rest) => first.covers(stored_name) or rest.covers(stored_name)
    :retired(_) => false
  }
}

pub spec fn Route.is_apart_from(self, other: Route) -> Bool {
  every name: Text { not (@covers(name) and other.covers(name)) }
}

// No two parts of a split are stored in the same place.
pub spec fn Route.is_sound(self) -> Bool {
  match self {
    :stored(_) | :retired(_) => true
    :remapped(_, inner) => inner.is_sound()
    :split(_, first, rest) => first.is_sound() and rest.is_sound() and first.is_apart_from(rest)
  }
}

// What it is for a stored record to mean that the old field has this value.
pub spec fn Route.means(self, stored: Record, value: Value?) -> Bool {
  match self {
    :stored(name) => stored.get(name) == value
    :remapped(values, inner) => match value {
      none => inner.means(stored, none)
      some(older) => any newer: Value {
        values.to_old.get(newer) == older and inner.means(stored, newer)
      }
    }
    :split(cut, first, rest) => any head: Value?, tail: Value? {
      first.means(stored, head) and rest.means(stored, tail) and cut.joins(head, tail, value)
    }
    :retired(fixed) => value == fixed.value
  }
}

// Whether the stored record means anything for the old field, if only that it's missing.
pub spec fn Route.is_readable(self, stored: Record) -> Bool {
  any value: Value? { @means(stored, value) }
}

// Whether a value has a faithful translation: either an update finds it stored already, or each
// step takes it.
pub spec fn Route.translates(self, purpose: Purpose, stored: Record, value: Value?) -> Bool {
  (purpose is :update and @means(stored, value)) or match self {
    :stored(_) => true
    :remapped(values, inner) => match value {
      none => inner.translates(purpose, stored, none)
      some(older) =>
        values.to_new.get(older) is some(newer) and inner.translates(purpose, stored, newer)
    }
    :split(cut, first, rest) => any head: Value?, tail: Value? {
      cut.divides(value, head, tail, @allows_surplus(purpose, stored, value))
        and first.translates(purpose, stored, head)
        and rest.translates(purpose, stored, tail)
    }
    :retired(fixed) => purpose is :default or value == fixed.value
  }
}

// Whether writing this value makes `after` of `before`. Several stored values may mean the same, so
// this says which: an update leaves whatever reads as the value already, down to a single part, and
// all else goes by the remaps' own pairs and the cuts.
pub spec fn Route.stores(
  self,
  purpose: Purpose,
  before: Record,
  value: Value?,
  after: Record,
) -> Bool {
  if purpose is :update and @means(before, value) { return @is_same_in(before, after) }

  match self {
    :stored(name) => after.get(name) == value
    :remapped(values, inner) => match value {
      none => inner.stores(purpose, before, none, after)
      some(older) =>
        values.to_new.get(older) is some(newer) and inner.stores(purpose, before, newer, after)
    }
    :split(cut, first, rest) => any head: Value?, tail: Value? {
      cut.divides(value, head, tail, @allows_surplus(purpose, before, value))
        and first.stores(purpose, before, head, after)
        and rest.stores(purpose, before, tail, after)
    }
    :retired(_) => true
  }
}

pub spec fn Route.is_same_in(self, before: Record, after: Record) -> Bool {
  every name: Text {
    if @covers(name) { after.get(name) == before.get(name) }
  }
}

// A field's meaning depends only on the stored fields that its route covers.
pub proof fn keeps_meaning(path: Route, before: Record, after: Record) {
  require path.is_same_in(before, after)

  claim every value: Value? { path.means(after, value) == path.means(before, value) }
  claim path.fits_surplus(after) == path.fits_surplus(before)
  claim every purpose: Purpose, value: Value? {
    path.translates(purpose, after, value) == path.translates(purpose, before, value)
  }

  match path {
    :stored(_) | :retired(_) => {}
    :remapped(_, inner) => keeps_meaning(inner, before, after)
    :split(_, first, rest) => {
      keeps_meaning(first, before, after)
      keeps_meaning(rest, before, after)
    }
  }
}

// Neither do other fields matter to what a write stores, whether they change before it or after.
pub proof fn keeps_what_is_stored(
  path: Route,
  purpose: Purpose,
  befores: (Record, Record),
  afters: (Record, Record),
) {
  require path.is_same_in(befores.0, befores.1) and path.is_same_in(afters.0, afters.1)

  claim every value: Value? {
    path.stores(purpose, befores.0, value, afters.0)
      == path.stores(purpose, befores.1, value, afters.1)
  }

  keeps_meaning(path, befores.0, befores.1)
  match path {
    :stored(_) | :retired(_) => {}
    :remapped(_, inner) => keeps_what_is_stored(inner, purpose, befores, afters)
    :split(_, first, rest) => {
      keeps_what_is_stored(first, purpose, befores, afters)
      keeps_what_is_stored(rest, purpose, befores, afters)
    }
  }
}

// A write of a split's first part leads from `start` to `halfway`, and one of the rest from there
// to `end`. Neither disturbs what the other stores.
proof fn parts_are_written_apart(
  first: Route,
  rest: Route,
  purpose: Purpose,
  start: Record,
  halfway: Record,
  end: Record,
) {
  require rest.is_same_in(start, halfway) and first.is_same_in(halfway, end)

  claim every head: Value? { first.means(end, head) == first.means(halfway, head) }
  claim every head: Value? {
    first.stores(purpose, start, head, end) == first.stores(purpose, start, head, halfway)
  }

  claim every tail: Value? {
    rest.stores(purpose, start, tail, end) == rest.stores(purpose, halfway, tail, end)
  }

  keeps_meaning(first, halfway, end)
  keeps_what_is_stored(first, purpose, (start, start), (halfway, end))
  keeps_what_is_stored(rest, purpose, (start, halfway), (end, end))
}

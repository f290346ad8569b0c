// Translates whole records between one version and the service's.
import ./cut { Cut, Side }
import ./pairing { Pairing }
import ./record { Record, Value }
import ./route { Purpose, Reason, Route }

// Names and defaults may be of any length, so hundreds of versions share one copy of each.
pub type FieldName = Frozen<Text>

pub type Version {
  pub readonly routes: Map<FieldName, Route>,
  defaults: Map<FieldName, Frozen<Value>> = Map(),  // A new record's values for what can't be seen.
}
  // Each stored field belongs to one part of one field at most.
  claim every _, path in @routes { path.is_sound() }
  claim every field, path in @routes {
    every other_field, other in @routes { field == other_field or path.is_apart_from(other) }
  }
  // A default never stands in for a field that the client can see.
  claim every _, path in @routes {
    every name, _ in @defaults { not path.covers(name) }
  }

// `field` is the name that the client knows.
pub data Refusal { field: Text, reason: Reason }

pub fn Version.has(self, field: Str) -> Bool { @routes.has(FieldName.of(field)) }

pub fn Version.fields(self) -> List<Text> { @routes.map((field, _) => field.value) }

pub spec fn Version.can_see(self, stored_name: Str) -> Bool {
  any _, path in @routes { path.covers(stored_name) }
}

pub spec fn Version.keeps_hidden(self, before: Record, after: Record) -> Bool {
  every name: Text { @can_see(name) or after.get(name) == before.get(name) }
}

pub spec fn Version.has_defaults(self, created: Record) -> Bool {
  every name: Text {
    @can_see(name) or created.get(name) == @defaults.get(FieldName.of(name))?.value
  }
}

// Whether `seen` is all that a stored record means in this version.
pub spec fn Version.means(self, stored: Record, seen: Record) -> Bool {
  (every field, _ in seen { @routes.has(FieldName.of(field)) })
    and every field, path in @routes { path.means(stored, seen.get(field)) }
}

// Whether each field is stored just as its steps say.
pub spec fn Version.stores(
  self,
  purpose: Purpose,
  before: Record,
  sent: Record,
  after: Record,
) -> Bool {
  every field, path in @routes { path.stores(purpose, before, sent.get(field), after) }
}

// Whether nothing has changed for any field that was sent back as it read.
pub spec fn Version.keeps_resent(self, before: Record, sent: Record, after: Record) -> Bool {
  every field, path in @routes {
    if path.means(before, sent.get(field)) { path.is_same_in(before, after) }
  }
}

// Whether this field is a reason to refuse `sent`: the version has no such field, or its new value
// has no translation, or the one that an update would replace has none.
pub spec fn Version.cannot_write(
  self,
  purpose: Purpose,
  stored: Record,
  sent: Record,
  field: Str,
) -> Bool {
  path = @routes.get(FieldName.of(field)) else return sent.has(field)
  (purpose is :update and not path.is_readable(stored))
    or not path.translates(purpose, stored, sent.get(field))
}

pub spec fn Version.can_write(self, purpose: Purpose, stored: Record, sent: Record) -> Bool {
  every field: Text { not @cannot_write(purpose, stored, sent, field) }
}

pub spec fn Version.cannot_read(self, stored: Record, field: Str) -> Bool {
  @routes.get(FieldName.of(field)) is some(path) and not path.is_readable(stored)
}

// Returns a stored record as this version has it.
pub fn Version.view(self, stored: Record) -> Record fails Refusal {
  claim if succeeds { @means(stored, result) }
  claim every expected: Record {
    if @means(stored, expected) { succeeds and result == expected }
  }

  // The field that's named is one that really has no translation.
  claim if fails refusal { @cannot_read(stored, refusal.field) }

  var seen = Record()
  for field, path in @routes {
    found = path.read(stored) catch reason { fail Refusal { field, reason } }
    if found is some(value) { seen[field] = value }
  }

  seen
}

// Returns what the service should store for a new record.
pub fn Version.create(self, sent: Record) -> Record fails Refusal {
  claim if succeeds { @has_defaults(result) and @means(result, sent) }
  claim if succeeds { @stores(:create, Record(), sent, result) }
  claim if fails refusal { @cannot_write(:create, Record(), sent, refusal.field) }
  claim if succeeds { @can_write(:create, Record(), sent) }

  var blank = Record()
  for name, value in @defaults {
    invariant every done: Text {
      blank.get(done)
        == if _rest.has(FieldName.of(done)) {
          none
        } else {
          @defaults.get(FieldName.of(done))?.value
        }
    }

    blank[name] = value
  }

  prove every field, path in @routes {
    path.translates(:create, blank, sent.get(field))
      == path.translates(:create, Record(), sent.get(field))
  } by {
    route.keeps_meaning(path, Record(), blank)
  }

  created = @write(:create, blank, sent)
  prove every field, path in @routes {
    path.stores(:create, Record(), sent.get(field), created)
  } by {
    route.keeps_what_is_stored(path, :create, (Record(), blank), (created, created))
  }

  created
}

// Returns what the service should store when a client replaces its view of `stored` with `sent`.
pub fn Version.update(self, stored: Record, sent: Record) -> Record fails Refusal {
  claim if succeeds { @keeps_resent(stored, sent, result) }

  @write(:update, stored, sent)
}

fn Version.write(self, purpose: Purpose, stored: Record, sent: Record) -> Record fails Refusal {
  require purpose is not :default

  claim if succeeds { @keeps_hidden(stored, result) }
  claim if succeeds { @means(result, sent) }
  claim if succeeds { @stores(purpose, stored, sent, result) }
  claim if purpose is :update and @means(stored, sent) { succeeds and result == stored }

  // It's refused if and only if some field has no translation, and such a field is named.
  claim if fails refusal { @cannot_write(purpose, stored, sent, refusal.field) }
  claim if succeeds { @can_write(purpose, stored, sent) }

  for field, _ in sent {
    if not @has(field) { fail Refusal { field, reason: :unknown_field } }
  }

  var updated = stored
  for field, path in @routes {
    // A field that has been written keeps its meaning, since no later route touches its parts.
    invariant every done, written in @routes {
      _rest.has(done) or written.means(updated, sent.get(done))
    }

    invariant every done, written in @routes {
      _rest.has(done) or written.stores(purpose, stored, sent.get(done), updated)
    }

    invariant if purpose is :update and @means(stored, sent) { identical(updated, stored) }

    // One that's still to come is as it was.
    invariant every to_come, waiting in @routes {
      if _rest.has(to_come) {
        every name: Text {
          if waiting.covers(name) { updated.get(name) == stored.get(name) }
        }
      } else {
        not @cannot_write(purpose, stored, sent, to_come)
      }
    }

    spec before = updated
    proof route.keeps_meaning(path, stored, before)
    path.write(purpose, sent.get(field), edit updated) catch reason {
      fail Refusal { field, reason }
    }

    prove every other_field, other in @routes {
      if other_field != field {
        other.means(updated, sent.get(other_field)) == other.means(before, sent.get(other_field))
      }
    } by {
      if other_field != field { route.keeps_meaning(other, before, updated) }
    }

    prove path.stores(purpose, stored, sent.get(field), updated) by {
      route.keeps_what_is_stored(path, purpose, (stored, before), (updated, updated))
    }

    prove every other_field, other in @routes {
      if other_field != field {
        other.stores(purpose, stored, sent.get(other_field), updated)
          == other.stores(purpose, stored, sent.get(other_field), before)
      }
    } by {
      if other_field != field {
        route.keeps_what_is_stored(other, purpose, (stored, stored), (before, updated))
      }
    }
  }

  updated
}

pub proof fn writes_read_back(spoken: Version, stored: Record, sent: Record) {
  claim if spoken.create(sent) returns created { spoken.view(created) == sent }
  claim if spoken.update(stored, sent) returns updated { spoken.view(updated) == sent }
}

pub proof fn sending_a_record_back_changes_nothing(spoken: Version, stored: Record) {
  claim if spoken.view(stored) returns seen { spoken.update(stored, seen) == stored }
}

// If a write is accepted, a retired field had just the value that it will read as.
pub proof fn nothing_is_thrown_away(
  spoken: Version,
  stored: Record,
  sent: Record,
  field: FieldName,
) {
  claim if spoken.routes.get(field) is some(:retired(fixed)) {
    (if spoken.create(sent) returns _ { sent.get(field) == fixed.value })
      and if spoken.update(stored, sent) returns _ { sent.get(field) == fixed.value }
  }
}

// Returns the field of this version that a stored one belongs to, or none if it can't be seen.
pub fn Version.field_for(self, stored_name: Str) -> Text? {
  claim match result {
    some(field) => @routes.get(FieldName.of(field)) is some(path) and path.covers(stored_name)
    none => not @can_see(stored_name)
  }

  for field, path in @routes {
    if path.check_covers(stored_name) { return field }
  }

  none
}

// The service's own version, whose fields lead to themselves. An earlier version is made from this
// by undoing the steps in between, and each step's fields have to exist.
pub fn Version.newest(fields: [FieldName]) -> Version {
  Version { routes: Map.of(fields, name => (name, Route.stored(name))) }
}

pub fn Version.undo_rename(edit self, field: Str, to: Str) {
  path = @take_route(to)
  @routes[FieldName.of(field)] = path
}

pub fn Version.undo_add(edit self, field: Str, default: Value?) fails Reason {
  path = @take_route(field)
  var written = Record()
  path.write(:default, default, edit written)
  for name, value in written { @defaults[FieldName.of(name)] = Frozen.of(value) }
}

pub fn Version.undo_remap(edit self, field: Str, take values: Pairing) {
  inner = @take_route(field)
  @routes[FieldName.of(field)] = :remapped(Frozen.of(values), inner)
}

pub fn Version.undo_split(
  edit self,
  field: Str,
  into: [Text],
  separator: Str,
  surplus: Str? = none,
) {
  require into.size >= 2

  // The route is built from the inside out, starting at the part that's left after all the cuts.
  last = into.size - 1
  innermost = into.find_where(part => part == surplus) else last
  shared_separator: Frozen<Text> = Frozen.of(separator)
  var path = @take_route(into[innermost])
  for at in innermost + 1..into.size {
    invariant path.is_sound() and every _, other in @routes { path.is_apart_from(other) }
    invariant every name, _ in @defaults { not path.covers(name) }

    cut = Cut(shared_separator, separator_count: at - innermost, surplus: :first)
    path = :split(cut, path, @take_route(into[at]))
  }

  side: Side? = if surplus is none { none } else { :rest }
  for at in reverse 0..innermost {
    invariant path.is_sound() and every _, other in @routes { path.is_apart_from(other) }
    invariant every name, _ in @defaults { not path.covers(name) }

    cut = Cut(shared_separator, separator_count: last - at, surplus: side)
    path = :split(cut, @take_route(into[at]), path)
  }

  @routes[FieldName.of(field)] = path
}

pub fn Version.undo_retire(edit self, field: Str, take value: Value?) {
  @routes[FieldName.of(field)] = :retired(Frozen.of(value))
}

// Puts the fields in the order that replies and reports list them in.
pub fn Version.arrange(edit self, fields: [FieldName]) {
  var arranged = Map<FieldName, Route>()
  for field in fields {
    invariant every name, path in arranged { @routes.has(name) and identical(path, @routes[name]) }

    arranged[field] = @routes[field]
  }

  @routes = arranged
}

fn Version.take_route(edit self, field: Str) -> Route {
  @routes.swap_remove(FieldName.of(field)) else panic("the steps were checked against the fields")
}

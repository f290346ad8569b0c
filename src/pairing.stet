// The old and new values of a remapped field.
import ./record { Value }

pub type Pairing {
  pub readonly to_new: Map<Value, Value> = Map(),
  pub readonly to_old: Map<Value, Value> = Map(),
}
  // What's written reads back, and what's read can be written, though perhaps as a coarser code.
  claim every older, newer in @to_new { @to_old.get(newer) == older }
  claim every _, older in @to_old { @to_new.has(older) }

pub fn Pairing.new() -> Pairing { Pairing {} }

// Returns false if either value already has a partner. Two values with one translation couldn't be
// told apart afterward.
pub fn Pairing.add(edit self, older: Value, newer: Value) -> Bool {
  claim result == not ((old @to_new).has(older) or (old @to_old).has(newer))
  claim every value: Value {
    @to_new.get(value)
      == if result and value == older { some(newer) } else { (old @to_new).get(value) }
  }

  claim every value: Value {
    @to_old.get(value)
      == if result and value == newer { some(older) } else { (old @to_old).get(value) }
  }

  if @to_new.has(older) or @to_old.has(newer) { return false }
  @to_new[older] = newer
  @to_old[newer] = older
  true
}

// Adds one more new value that reads as `older`, but is never written for it. Returns false if the
// old value has no partner yet, or the new one has.
pub fn Pairing.add_finer(edit self, older: Value, newer: Value) -> Bool {
  claim result == ((old @to_new).has(older) and not (old @to_old).has(newer))
  claim identical(@to_new, old @to_new)
  claim every value: Value {
    @to_old.get(value)
      == if result and value == newer { some(older) } else { (old @to_old).get(value) }
  }

  if not @to_new.has(older) or @to_old.has(newer) { return false }
  @to_old[newer] = older
  true
}

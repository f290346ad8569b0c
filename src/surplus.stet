// When a value may be cut with its split's surplus, and so hold more separators than the split has.
part of route

// The split needs a surplus, which for an update the stored parts have to fit. No part may be left
// empty, or the space at the end of "Mari Tamm " would move the surname to the first name.
spec fn Route.allows_surplus(self, purpose: Purpose, stored: Record, value: Value?) -> Bool {
  :split(cut, _, _) = self else return false
  (if purpose is :update { @fits_surplus(stored) } else { cut.surplus is not none })
    and not (value is some(:text(text)) and @has_empty_part(text))
}

fn Route.check_allows_surplus(self, purpose: Purpose, stored: Record, value: Value?) -> Bool
    fails Reason {
  claim if purpose is not :update or @is_readable(stored) {
    succeeds and result == @allows_surplus(purpose, stored, value)
  }

  :split(cut, _, _) = self else return false
  has_surplus = if purpose is :update {
    @check_fits_surplus(stored)
  } else {
    cut.surplus is not none
  }

  has_surplus and not (value is some(:text(text)) and @check_has_empty_part(text))
}

// Whether this is a split with a surplus, and cutting the join of its stored parts gives them back.
spec fn Route.fits_surplus(self, stored: Record) -> Bool {
  :split(cut, first, rest) = self else return false
  cut.surplus is not none
    and (every head: Text, tail: Text {
      if first.means(stored, Value.text(head)) and rest.means(stored, Value.text(tail)) {
        cut.falls_at(head + cut.separator.value + tail, head.size)
      }
    })
    and (cut.is_last
      or if cut.surplus is some(:first) {
        first.fits_surplus(stored)
      } else {
        rest.fits_surplus(stored)
      })
}

// A value is only cut with a surplus if the stored parts follow that pattern, as "Jaan" and
// "van Dijk" don't. The inner cuts of a split may decide otherwise than the outermost, but if that
// allowed no surplus, there's none left for them.
fn Route.check_fits_surplus(self, stored: Record) -> Bool fails Reason {
  claim if @is_readable(stored) { succeeds and result == @fits_surplus(stored) }

  :split(cut, first, rest) = self else return false

  // A field that can be read has two parts that join.
  prove if @is_readable(stored) {
    (any head: Text, tail: Text {
      first.means(stored, Value.text(head)) and rest.means(stored, Value.text(tail))
    })
      or (first.means(stored, none) and rest.means(stored, none))
      or (first.means(stored, Value.null) and rest.means(stored, Value.null))
  }

  match cut.surplus {
    none => false
    some(:first) =>
      cut.comes_off_whole(rest.read(stored)) and (cut.is_last or first.check_fits_surplus(stored))
    some(:rest) =>
      cut.comes_off_whole(first.read(stored)) and (cut.is_last or rest.check_fits_surplus(stored))
  }
}

// Whether this is a split, and one of its cuts would leave nothing on one side.
spec fn Route.has_empty_part(self, text: Str) -> Bool {
  :split(cut, first, rest) = self else return false
  any head: Text, tail: Text {
    cut.divides(Value.text(text), Value.text(head), Value.text(tail), true)
      and (head.is_empty()
        or tail.is_empty()
        or (not cut.is_last
          and if cut.surplus is some(:first) {
            first.has_empty_part(head)
          } else {
            rest.has_empty_part(tail)
          }))
  }
}

// Follows all of a split's cuts, since an inner one can't tell that the whole value has a surplus.
fn Route.check_has_empty_part(self, text: Str) -> Bool {
  claim result == @has_empty_part(text)

  :split(cut, first, rest) = self else return false
  (head, tail) = cut.halves(text) else return false
  prove cut.divides(Value.text(text), Value.text(head), Value.text(tail), true)
  if head.is_empty() or tail.is_empty() { return true }
  if cut.is_last { return false }
  if cut.surplus is some(:first) {
    first.check_has_empty_part(head)
  } else {
    rest.check_has_empty_part(tail)
  }
}

// Cuts a string in two at a separator. A declared split into three parts or more is a chain of
// cuts. Each takes one part off, and leaves what remains to the next.
import ./record { Value }

pub type Side = first | rest

// It falls at the last separator if the surplus is in `first`, and otherwise at the first. So what
// remains is on the surplus's side, or in `rest` if there's none.
pub type Cut {
  pub readonly separator: Frozen<Text>,
  pub readonly surplus: Side?,

  // How many separators the string has, besides any surplus.
  separator_count: Int,

  // Whether this cut ends its declared split. Both sides are then whole parts, so any further cut
  // of one belongs to a later step, which has its own separator and surplus.
  pub readonly is_last: Bool,
}

pub fn Cut.new(take separator: Frozen<Text>, separator_count: Int, surplus: Side?) -> Cut {
  Cut { separator, surplus, separator_count, is_last: separator_count == 1 }
}

// Whether the two parts join to the whole.
pub spec fn Cut.joins(self, head: Value?, tail: Value?, whole: Value?) -> Bool {
  match whole {
    none => head is none and tail is none
    some(:null) => head is some(:null) and tail is some(:null)
    some(:text(text)) => head is some(:text(before))
      and tail is some(:text(after))
      and text == before + @separator.value + after
    some(:other(_)) => false
  }
}

// Whether a new value can be stored as these two parts. Unless a surplus is allowed, a string needs
// just as many separators as the cut expects.
pub spec fn Cut.divides(
  self,
  whole: Value?,
  head: Value?,
  tail: Value?,
  allows_surplus: Bool,
) -> Bool {
  @joins(head, tail, whole)
    and if whole is some(:text(text)) and head is some(:text(before)) {
      (allows_surplus or @separators_in(text, text.size) == @separator_count)
        and @falls_at(text, before.size)
    }
}

// Whether no separator comes between this place and the end that the cut works from.
pub spec fn Cut.falls_at(self, text: [u8], place: Int) -> Bool {
  if @surplus is some(:first) {
    every at in place + 1..text.size + 1 { not appears_at(text, @separator, at) }
  } else {
    every at in 0..place { not appears_at(text, @separator, at) }
  }
}

// Counts the separators that begin before `end`.
spec fn Cut.separators_in(self, text: [u8], end: Int) -> Int {
  range_list(0, end).count(at => appears_at(text, @separator, at))
}

// The daemon never guesses: if it cuts a new value in two with no surplus to go by, no other two
// parts join to that value.
pub proof fn a_cut_is_never_a_guess(
  cut: Cut,
  text: Text,
  parts: (Text, Text),
  other: (Text, Text),
) {
  require cut.separator_count == 1 and not cut.separator.is_empty()
  require cut.divides(Value.text(text), Value.text(parts.0), Value.text(parts.1), false)
  require text == other.0 + cut.separator.value + other.1

  claim other == parts

  // The other cut is at a separator too. If it were at another one, there would be two.
  prove appears_at(text, cut.separator, other.0.size)

  spec earlier = min(parts.0.size, other.0.size)
  spec later = max(parts.0.size, other.0.size)
  prove cut.separators_in(text, earlier + 1) >= 1
  prove if later > earlier { cut.separators_in(text, later + 1) >= 2 }
  prove earlier == later  // There's only one separator, so both cuts are at it.
}

// Returns none if the value can't be cut. If it's missing or null, so is each part. It's taken, so
// that a write doesn't hold a copy for each split that it's inside.
pub fn Cut.split(self, take whole: Value?, allows_surplus: Bool) -> (Value?, Value?)? {
  claim if result is some((head, tail)) { @divides(whole, head, tail, allows_surplus) }
  claim every head: Value?, tail: Value? {
    if @divides(whole, head, tail, allows_surplus) { result == some((head, tail)) }
  }

  match whole {
    none => (none, none)
    some(:null) => (Value.null, Value.null)
    some(:text(text)) if allows_surplus or @is_unambiguous(text) => {
      (head, tail) = try @halves(text)
      (Value.text(head), Value.text(tail))
    }
    some(_) => none
  }
}

// Returns what comes before and after the separator that the cut falls at, if there's any.
pub fn Cut.halves(self, text: Str) -> (Str, Str)? {
  claim if result is some((head, tail)) {
    text == head + @separator.value + tail and @falls_at(text, head.size)
  }

  claim every before: Text, after: Text {
    if text == before + @separator.value + after and @falls_at(text, before.size) {
      result is some((head, tail)) and head == before and tail == after
    }
  }

  // Any two parts that join to the text are at a place where `cut_text` can cut.
  prove every before: Text, after: Text {
    if text == before + @separator.value + after {
      appears_at(text, @separator, before.size)
        and text.is_boundary(before.size)
        and text.is_boundary(before.size + @separator.size)
    }
  }

  (head, rest) = if @surplus is some(:first) {
    text.cut_last_text(@separator)
  } else {
    text.cut_text(@separator)
  }

  (head, try rest)
}

// Separators that overlap count too, since "a - - b" could be cut at either " - ".
fn Cut.is_unambiguous(self, text: [u8]) -> Bool {
  claim result == (@separators_in(text, text.size) == @separator_count)

  var found = 0, from = 0
  while found <= @separator_count and from < text.size {
    invariant 0 <= from <= text.size and found == @separators_in(text, from)

    from += (text[from..].find_bytes(@separator) else break) + 1
    found += 1
  }

  found == @separator_count
}

// Whether the cut would take off just this part. The separator is added since the part may hold
// one that overlaps it.
pub fn Cut.comes_off_whole(self, part: Value?) -> Bool {
  claim match part {
    some(:text(text)) => if @surplus is some(:first) {
      every head: Text {
        result == @falls_at(head + @separator.value + text, head.size)
      }
    } else {
      every tail: Text {
        result == @falls_at(text + @separator.value + tail, text.size)
      }
    }
    else => result
  }

  some(:text(text)) = part else return true
  if @surplus is some(:first) {
    ending = @separator.value + text
    prove every head: Text {
      @falls_at(head + @separator.value + text, head.size) == @falls_at(ending, 0)
    } by {
      ignores_the_head(self, head, text)
    }

    ending.bytes.find_last_bytes(@separator) == 0
  } else {
    beginning = text + @separator.value
    prove appears_at(beginning, @separator, text.size)
    prove every tail: Text {
      @falls_at(text + @separator.value + tail, text.size) == @falls_at(beginning, text.size)
    }

    beginning.bytes.find_bytes(@separator) == text.size
  }
}

// Where a cut falls doesn't depend on what lies beyond its separator.
proof fn ignores_the_head(cut: Cut, head: [u8], tail: [u8]) {
  require cut.surplus is some(:first)

  spec whole = head + cut.separator.value + tail
  spec ending = cut.separator.value + tail
  claim cut.falls_at(whole, head.size) == cut.falls_at(ending, 0)

  prove every at in 1..ending.size + 1 {
    appears_at(ending, cut.separator, at) == appears_at(whole, cut.separator, head.size + at)
  }
}

// Compares every version's routes with a model that follows generated steps literally, one at a
// time. The model keeps each value as its JSON, and shares no code with the daemon.
import json
import ./rules

type Model = Map<Text, Text>

// Each number picks one of the fields that there are by then.
type Pick =
  | rename(u8)
  | split(u8, in_three: Bool, Separator, surplus: u8?)
  | remap(u8, Codes)
  | add
  | default(Sample)
  | retire(u8, Sample?)

type Picks = List<Pick> where it.size <= 6

// The picks are dealt out to upgrades of these sizes, and a last upgrade has the rest.
data Plan { oldest: Small, picks: Picks, sizes: Sizes }

type Small = Int where 0 <= it <= 3
type Sizes = List<Small> where it.size <= 6

type Step =
  | rename(Text, Text)
  | split(Text, List<Text>, separator: Text, surplus: Int?)
  | remap(Text, Codes)
  | add(Text, default: Text?)
  | retire(Text, value: Text?)

table Separator | text: Str {
  space         | " "
  dash          | "-"
  two_dashes    | "--"
  spaced_dash   | " - "
  dot           | "·"
}

table Sample   | written: Str {
  one_word     | `"p"`
  other_word   | `"q"`
  two_words    | `"p q"`
  three_words  | `"q p q"`
  dashed       | `"p-q"`
  three_dashes | `"p---q"`
  spaced       | `"p - q"`
  overlapping  | `"p - - q"`
  dotted       | `"õ·p q"`
  empty        | `""`
  number       | `1`
  null         | `null`
}

type Codes = cycle | with_null | to_joined | coarse | coarse_joined

fn Codes.pairs(self) -> List<(Text, Text)> {
  match self {
    :cycle => [(`"p"`, `"q"`), (`"q"`, `"p q"`), (`"p q"`, `1`), (`1`, `"p"`)]
    :with_null => [(`null`, `"p"`), (`"p"`, `null`), (`"p-q"`, `"q"`), (`""`, `""`)]
    :to_joined => [(`"p"`, `"p p"`), (`"q"`, `"p-p"`), (`1`, `"p·p·p"`), (`"p q"`, `"p"`)]
    :coarse => [(`"p"`, `"p"`), (`"p q"`, `1`)]
    :coarse_joined => [(`"q"`, `"p q"`), (`null`, `"p-q"`)]
  }
}

fn Codes.finer(self) -> List<(Text, Text)> {
  match self {
    :cycle | :with_null | :to_joined => []
    :coarse => [(`"p"`, `"q"`), (`"p"`, `null`), (`"p q"`, `"p q"`)]
    :coarse_joined => [(`"q"`, `"p p"`), (`"q"`, `"q"`), (`null`, `"p"`)]
  }
}

// Most of a record's fields have one value, or few records would get through all the steps.
data Fill { usual: Sample?, exceptions: Exceptions }

type Exceptions = List<(u8, Sample?)> where it.size <= 14

const lost = "lost"  // This stands for a value with no translation.

// One version, with the steps that lead from it to the service's.
data Era { number: Int, fields: List<Text>, steps: List<Step>, hidden: Set<Text> }

data History { file: Text, eras: List<Era>, fields: List<Text> }

// New fields take the first names that are free, so that names are often used again.
fn free_names(fields: [Text], count: Int) -> List<Text> {
  names = List.filled_by(20, i => "f{i}").filter(name => not fields.has(name))
  copy names[..count]
}

fn Pick.step(self, fields: [Text]) -> Step {
  fresh = free_names(fields, 3)
  if fields.is_empty() { return :add(fresh[0], none) }
  match self {
    :rename(n) => :rename(fields[Int(n) % fields.size], fresh[0])
    :split(n, in_three, separator, surplus) => {
      // The first part may keep the name of the whole.
      field = fields[Int(n) % fields.size]
      parts = free_names(fields.filter(name => name != field), if in_three { 3 } else { 2 })
      :split(field, parts, separator.text, surplus.map(at => Int(at) % parts.size))
    }
    :remap(n, codes) => :remap(fields[Int(n) % fields.size], codes)
    :add => :add(fresh[0], none)
    :default(sample) => :add(fresh[0], sample.written)
    :retire(n, sample) => :retire(fields[Int(n) % fields.size], sample?.written)
  }
}

// Returns what the step leaves of these fields, without any that it adds.
fn Step.successors(self, fields: [Text]) -> List<Text> {
  fields.flat_map(name => match self {
    :rename(field, to) if field == name => [to]
    :split(field, parts, _, _) if field == name => parts
    :retire(field, _) if field == name => []
    else => [name]
  })
}

fn history_of(plan: Plan) -> History {
  var fields: List<Text> = ["f0", "f1"], number = plan.oldest + 1, taken = 0
  var eras: List<Era> = [Era { number, fields, steps: [], hidden: Set() }], upgrades = List<Text>()
  head = json.object().put("version", number).texts("fields", fields)
  for size in plan.sizes.map(size => Int(size)) + [plan.picks.size] {
    var declared = List<Text>()
    for pick in plan.picks[taken..].first_items(size) {
      step = pick.step(fields)
      added: List<Text> = if step is :add(field, _) { [field] } else { [] }
      fields = step.successors(fields) + added
      for edit era in eras {
        era.steps.push(step)
        era.hidden = Set.of(step.successors(era.hidden.keys()) + added)
      }

      declared.push(step.json())
    }

    taken += declared.size
    number += 1
    eras.push(Era { number, fields, steps: [], hidden: Set() })
    upgrades.push(json.object().put("version", number).raw_list("steps", declared).finish())
  }

  History { file: head.raw_list("upgrades", upgrades).finish(), eras, fields }
}

fn Step.json(self) -> Text {
  step = json.object()
  (match self {
    :rename(field, to) => step.text("step", "rename").text("field", field).text("to", to)
    :split(field, parts, separator, surplus) => {
      plain = step
        .text("step", "split")
        .text("field", field)
        .texts("into", parts)
        .text("separator", separator)
      if surplus is some(at) { plain.text("surplus", parts[at]) } else { plain }
    }
    :remap(field, codes) => step
      .text("step", "remap")
      .text("field", field)
      .raw_list("values", codes.pairs().map(((a, b)) => "[{a},{b}]"))
      .raw_list("finer", codes.finer().map(((a, b)) => "[{a},{b}]"))
    :add(field, none) => step.text("step", "add").text("field", field)
    :add(field, some(value)) =>
      step.text("step", "default").text("field", field).raw("value", value)
    :retire(field, none) => step.text("step", "retire").text("field", field)
    :retire(field, some(value)) =>
      step.text("step", "retire").text("field", field).raw("value", value)
  }).finish()
}

// Returns none if the rules are rejected.
fn History.load(self) -> rules.Rules? {
  rules.parse(@file) catch _ { none }
}

fn inside_quotes(value: Str) -> Str? { (try value.strip_prefix(`"`)).strip_suffix(`"`) }

// Returns the parts on each side of the surplus, and the surplus, unless the separators run out.
fn parts_around(text: Str, separator: Str, count: Int, surplus: Int) -> List<Text>? {
  var before = List<Text>(), after = List<Text>(), from = 0, to = text.size
  places = List.filled_by(text.size, at => at)
  for _ in 0..surplus {
    place = try places[from..].first_where(at => text.bytes[at..].starts_with(separator))
    before.push(text[from..place])
    from = place + separator.size
  }

  for _ in surplus + 1..count {
    place = try places[from..to].last_where(at => text.bytes[at..to].starts_with(separator))
    after.insert(0, text[place + separator.size..to])
    to = place
  }

  before.push(text[from..to])
  before + after
}

// Returns a value's parts, which are all lost unless it has the separators that they need, and no
// others but a surplus.
fn parts_of(value: Str, separator: Str, count: Int, surplus: Int? = none) -> List<Text> {
  if value == "null" { return List.filled(count, "null") }
  text = inside_quotes(value) else ""
  if surplus is some(at) {
    found = parts_around(text, separator, count, at) else return List.filled(count, lost)
    return found.map(word => "\"{word}\"")
  }

  var places = 0
  for at in 0..text.size {
    if text.bytes[at..].starts_with(separator) { places += 1 }
  }

  words = text.split_text(separator).map(word => "\"{word}\"")
  if words.size == count and places == count - 1 { words } else { List.filled(count, lost) }
}

// The same for a new value, which can only have an empty part if it does without the surplus.
fn new_parts_of(value: Str, separator: Str, count: Int, surplus: Int?) -> List<Text> {
  parts = parts_of(value, separator, count, surplus)
  if parts.has(`""`) { parts_of(value, separator, count) } else { parts }
}

// Whether cutting the join of a split's stored parts gives them back.
fn Step.fits(self, before: Model, after: Model) -> Bool {
  :split(field, parts, separator, surplus) = self else panic("only a split has parts")
  joined = before.get(field) else return true
  parts_of(joined, separator, parts.size, surplus) == parts.filter_map(part => after.get(part))
}

// `fields` are those that the sender speaks for, whether it sent them or left them out.
fn upgraded(sent: Model, fields: [Text], steps: [Step]) -> Model {
  var model = sent, spoken_for = copy fields
  for step in steps {
    match step {
      :rename(field, to) => if model.swap_remove(field) is some(value) { model[to] = value }
      :add(field, default) => if default is some(value) { model[field] = value }
      :remap(field, codes) => if model.get(field) is some(value) {
        model[field] = codes.pairs().first_where(pair => pair.0 == value)?.1 else lost
      }
      :split(field, parts, separator, surplus) => if model.swap_remove(field) is some(value) {
        words = new_parts_of(value, separator, parts.size, surplus)
        for at, word in words { model[parts[at]] = word }
      }
      :retire(field, value) => {
        given = model.swap_remove(field)
        if given == lost or (spoken_for.has(field) and given != value) { model["retired"] = lost }
      }
    }

    spoken_for = step.successors(spoken_for)
  }

  model
}

fn downgraded(stored: Model, steps: [Step]) -> Model {
  var model = stored
  for _, step in reverse steps {
    match step {
      :rename(field, to) => if model.swap_remove(to) is some(value) { model[field] = value }
      :add(field, _) => model.swap_remove(field)
      :retire(field, value) => if value is some(fixed) { model[field] = fixed }
      :remap(field, codes) => if model.get(field) is some(value) {
        readable = codes.pairs() + codes.finer()
        model[field] = readable.first_where(pair => pair.1 == value)?.0 else lost
      }
      :split(field, parts, separator, _) => {
        values = parts.filter_map(part => model.swap_remove(part))
        if values.is_empty() { continue }
        words = values.filter_map(value => inside_quotes(value))
        model[field] = if values.count(value => value == "null") == parts.size {
          "null"
        } else if words.size == parts.size {
          "\"{words.join(separator)}\""
        } else {
          lost
        }
      }
    }
  }

  model
}

// Returns what an update stores. It differs from a new record in that it has the stored hidden
// fields in place of defaults, a value that's unchanged keeps its code or its parts, and a surplus
// only counts if the stored parts fit it.
fn Era.updated(self, stored: Model, sent: Model) -> Model {
  var model = sent, spoken_for = @fields
  for at, step in @steps {
    (before, after) = (downgraded(stored, @steps[at..]), downgraded(stored, @steps[at + 1..]))
    match step {
      :add(_, _) => {}
      :remap(field, _) if model.has(field) and model.get(field) == before.get(field) =>
        model[field] = after[field]
      :split(field, parts, _, _) if model.has(field) and model.get(field) == before.get(field) => {
        model.swap_remove(field)
        for part in parts { model[part] = after.get(part) else lost }
      }
      :split(field, parts, separator, _) if not step.fits(before, after) =>
        model = upgraded(model, spoken_for, [:split(field, parts, separator, none)])
      else => model = upgraded(model, spoken_for, [step])
    }

    spoken_for = step.successors(spoken_for)
  }

  for field in @hidden {
    if stored.get(field) is some(value) { model[field] = value }
  }

  model
}

fn model_of(fields: [Text], fill: Fill) -> Model {
  var model = Model()
  for at, field in fields {
    exception = fill.exceptions.first_where(((n, _)) => Int(n) % fields.size == at)
    sample = if exception is some((_, other)) { other } else { fill.usual }
    if sample is some(given) { model[field] = given.written }
  }

  model
}

// Returns records for a client to send: one as generated, one that's likely to fit the steps, and
// each of those with one field of the other.
fn History.candidates(self, era: Era, fill: Fill) -> List<Model> {
  plain = model_of(era.fields, fill)
  fitting = downgraded(model_of(@fields, fill), era.steps).filter((_, value) => value != lost)
  [plain, fitting, with_first_of(plain, fitting), with_first_of(fitting, plain)]
}

fn with_first_of(other: Model, model: Model) -> Model {
  var mixed = model
  if other.keys().first() is some(field) { mixed[field] = other[field] }
  mixed
}

fn real(model: Model) -> Record {
  Map.of(model.keys(), field => (field, record.Value.of(json.parse(model[field]).root())))
}

fn has_loss(model: Model) -> Bool { model.values().has(lost) }

// The same version, with no say about any field but this.
fn Era.narrowed(self, field: Str) -> Era { Era { ..self, fields: [field], hidden: Set() } }

fn only(model: Model, wanted: Str) -> Model { model.filter((field, _) => field == wanted) }

test "each version has the fields that the steps give it, in order" (plan: Plan) {
  history = history_of(plan)
  loaded = history.load()
  expect (loaded is none) == has_loss(upgraded(Model(), [], history.eras[0].steps))
  book = loaded else return

  expect book.versions.keys().sorted() == history.eras.map(era => era.number)
  expect book.oldest == history.eras[0].number and book.newest == history.eras.last()?.number
  for era in history.eras { expect book.versions[era.number].fields() == era.fields }
}

test "a new record is what the steps make of it" (plan: Plan, fill: Fill) {
  history = history_of(plan)
  book = history.load() else return
  for era in history.eras {
    spoken = book.versions[era.number]
    for sent in history.candidates(era, fill) {
      expected = upgraded(sent, era.fields, era.steps)
      if has_loss(expected) {
        expect spoken.create(real(sent)) fails refusal
          and has_loss(upgraded(only(sent, refusal.field), [refusal.field], era.steps))
      } else {
        expect spoken.create(real(sent)) == real(expected)
      }
    }
  }
}

test "a reply is what the reverse steps make of it" (plan: Plan, fill: Fill) {
  history = history_of(plan)
  book = history.load() else return
  stored = model_of(history.fields, fill)
  for era in history.eras {
    spoken = book.versions[era.number]
    expected = downgraded(stored, era.steps)
    if has_loss(expected) {
      expect spoken.view(real(stored)) fails refusal and expected[refusal.field] == lost
    } else {
      expect spoken.view(real(stored)) == real(expected)
      expect spoken.update(real(stored), real(expected)) == real(stored)
    }
  }
}

test "an update reads back as it was sent, and keeps what's hidden" (
  plan: Plan,
  stored_fill: Fill,
  sent_fill: Fill,
  changes: Exceptions,
) {
  history = history_of(plan)
  book = history.load() else return
  stored = model_of(history.fields, stored_fill)
  edited = Fill { ..stored_fill, exceptions: (changes + stored_fill.exceptions).first_items(14) }
  for era in history.eras {
    spoken = book.versions[era.number]
    seen = downgraded(stored, era.steps)
    for sent in history.candidates(era, sent_fill) + history.candidates(era, edited) {
      updated = spoken.update(real(stored), real(sent)) catch Refusal(refusal) {
        expect seen.get(refusal.field) == lost
          or has_loss(era.narrowed(refusal.field).updated(stored, only(sent, refusal.field)))
        continue
      }

      expect not has_loss(seen)
      after = Map.of(updated.keys(), field => (field, updated[field].json()))
      expect after == era.updated(stored, sent)
      expect downgraded(after, era.steps) == sent
      for field in era.hidden { expect after.get(field) == stored.get(field) }
    }
  }
}

// Counts the lists of this many parts that join to the text.
fn ways_to_split(text: [u8], separator: Str, parts: Int) -> Int {
  if parts == 1 { return 1 }
  var ways = 0
  for at in 0..text.size {
    if text[at..].strip_prefix(separator) is some(rest) {
      ways += ways_to_split(rest, separator, parts - 1)
    }
  }

  ways
}

test "no short string is split if it could be split in another way" {
  separator = each("-", "--", "-õ", "-õ-")
  parts = free_names([], each(2, 3, 4))
  var spoken = Version.newest(parts.map(part => FieldName.of(part))), texts: List<Text> = [""]
  spoken.undo_split("a", parts, separator)
  for _ in 0..9 {
    texts = texts.flat_map(text => [text + "-", text + "õ"])
    for text in texts {
      sent: Record = Map.of_pairs([("a", :text(text))])
      words = parts_of("\"{text}\"", separator, parts.size)
      if words.has(lost) {
        expect spoken.create(sent) fails Refusal { field: "a", reason: :cannot_split }
      } else {
        expect ways_to_split(text, separator, parts.size) == 1
        created = spoken.create(sent)
        expect parts.map(part => created[part].json()) == words
      }
    }
  }
}

// Returns every string of dashes and õs that has this many letters at most.
fn short_strings(longest: Int) -> List<Text> {
  if longest == 0 { return [""] }
  [""] + short_strings(longest - 1).flat_map(text => [text + "-", text + "õ"])
}

// Returns version 1 of rules that only split the field a, as the model and the daemon have it.
fn each_surplus_split() -> (Era, List<Text>, Version) {
  parts = free_names([], each(2, 3, 4))
  step: Step = :split("a", parts, each("-", "--", "-õ", "-õ-"), each(0..parts.size))
  file = `{"version":1,"fields":["a"],"upgrades":[{"version":2,"steps":[` + step.json() + "]}]}"
  book = rules.parse(file) catch e { panic("{e.why}") }
  (Era { number: 1, fields: ["a"], steps: [step], hidden: Set() }, parts, book.versions[1])
}

fn with_a(text: Str) -> Model { Map.of_pairs([("a", "\"{text}\"")]) }

fn real_unless_lost(model: Model) -> Record? {
  if has_loss(model) { none } else { real(model) }
}

test "every short string is cut from the left up to its surplus, and then from the right" {
  (era, _, spoken) = each_surplus_split()
  for text in short_strings(9) {
    created: Record? = spoken.create(real(with_a(text))) catch _ { none }
    expect created == real_unless_lost(upgraded(with_a(text), era.fields, era.steps))
  }
}

test "an update only has a surplus if the stored parts fit, whichever part is odd" {
  set_time_limit(120s)
  (era, parts, spoken) = each_surplus_split()
  :split(_, _, separator, _) = era.steps[0] else panic("its step is a split")
  odd = each(parts)
  for odd_value in short_strings(3) {
    stored = Map.of(parts, part => (part, if part == odd { "\"{odd_value}\"" } else { `"x"` }))
    joined = inside_quotes(downgraded(stored, era.steps)["a"]) else panic("the parts are strings")
    exact = List.filled(parts.size, "y").join(separator)
    edits: List<Text> = [
      joined + "y",
      "y" + joined,
      joined.replace("x", ""),
      exact + separator,
      "-" + exact,
      "y{separator}{joined}",
      "{joined}{separator}y",
      "y{separator}{exact}",
    ]
    for text in [joined, exact] + edits {
      updated: Record? = spoken.update(real(stored), real(with_a(text))) catch _ { none }
      expect updated == real_unless_lost(era.updated(stored, with_a(text)))
    }
  }
}

test "a separator that's added to either end of a value never moves text to another part" {
  (era, parts, spoken) = each_surplus_split()
  :split(_, _, separator, _) = era.steps[0] else panic("its step is a split")
  text = List.filled(parts.size + each(0..3), "y").join(separator)
  stored = spoken.create(real(with_a(text)))
  sent = real(with_a(each(text + separator, separator + text)))
  written = (if each(false, true) {
    spoken.update(stored, sent)
  } else {
    spoken.create(sent)
  }) catch Refusal(refusal) {
    expect refusal.field == "a"
    return
  }

  for part in parts {
    expect written[part].json().count("y") == stored[part].json().count("y")
  }
}

// Compares the routes with a model that follows generated steps literally, one at a time. The model
// keeps each value as its JSON, and shares no code with the daemon.
import json
import ./rules

type Model = Map<Text, Text>

// Each number picks one of the fields that there are by then.
type Pick = rename(u8) | split(u8, in_three: Bool) | remap(u8) | add | default(Sample)
type Picks = List<Pick> where it.size <= 6

type Step = rename(Text, Text) | split(Text, List<Text>) | remap(Text) | add(Text, default: Text?)

table Sample  | written: Str {
  one_word    | `"p"`
  other_word  | `"q"`
  two_words   | `"p q"`
  three_words | `"q p q"`
  number      | `1`
  null        | `null`
}

const pairs: List<(Text, Text)> = [(`"p"`, `"q"`), (`"q"`, `"p q"`), (`"p q"`, `1`), (`1`, `"p"`)]
const lost = "lost"  // This stands for a value with no translation.

data History { steps: List<Step>, fields: List<Text>, hidden: Set<Text> }

// New fields take the first names that are free, so that names are often used again.
fn free_names(fields: [Text], count: Int) -> List<Text> {
  names = List.filled_by(20, i => "f{i}").filter(name => not fields.has(name))
  copy names[..count]
}

fn history_of(picks: [Pick]) -> History {
  var history = History { steps: [], fields: ["f0", "f1"], hidden: Set() }
  for pick in picks {
    fields = copy history.fields
    fresh = free_names(fields, 3)
    step: Step = match pick {
      :rename(n) => :rename(fields[Int(n) % fields.size], fresh[0])
      :split(n, in_three) =>
        :split(fields[Int(n) % fields.size], copy fresh[..if in_three { 3 } else { 2 }])
      :remap(n) => :remap(fields[Int(n) % fields.size])
      :add => :add(fresh[0], none)
      :default(sample) => :add(fresh[0], sample.written)
    }

    match step {
      :rename(field, to) => history.succeed(field, [to])
      :split(field, parts) => history.succeed(field, parts)
      :remap(_) => {}
      :add(field, _) => {
        history.fields.push(field)
        history.hidden.add(field)
      }
    }

    history.steps.push(step)
  }

  history
}

fn History.succeed(edit self, field: Str, successors: [Text]) {
  @fields.retain(name => name != field)
  @fields.extend(successors)
  if @hidden.has(field) { @hidden.extend(successors) }
  @hidden.swap_remove(field)
}

fn Step.json(self) -> Text {
  step = json.object()
  (match self {
    :rename(field, to) => step.text("step", "rename").text("field", field).text("to", to)
    :split(field, parts) =>
      step.text("step", "split").text("field", field).texts("into", parts).text("separator", " ")
    :remap(field) => step
      .text("step", "remap")
      .text("field", field)
      .raw_list("values", pairs.map(((a, b)) => "[{a},{b}]"))
    :add(field, none) => step.text("step", "add").text("field", field)
    :add(field, some(value)) =>
      step.text("step", "default").text("field", field).raw("value", value)
  }).finish()
}

// Each step is an upgrade of its own. Returns none if the rules are rejected.
fn first_version(history: History) -> Version? {
  var upgrades = List<Text>()
  for at, step in history.steps {
    upgrades.push(json.object().put("version", at + 2).raw_list("steps", [step.json()]).finish())
  }

  file =
    json.object().put("version", 1).texts("fields", ["f0", "f1"]).raw_list("upgrades", upgrades)
  book = rules.parse(file.finish()) catch _ { return none }
  book.versions[1]
}

fn inside_quotes(value: Str) -> Str? { (try value.strip_prefix(`"`)).strip_suffix(`"`) }

fn upgraded(sent: Model, steps: [Step]) -> Model {
  var model = sent
  for step in steps {
    match step {
      :rename(field, to) => if model.swap_remove(field) is some(value) { model[to] = value }
      :add(field, default) => if default is some(value) { model[field] = value }
      :remap(field) => if model.get(field) is some(value) {
        model[field] = pairs.first_where(pair => pair.0 == value)?.1 else lost
      }
      :split(field, parts) => if model.swap_remove(field) is some(value) {
        words = (inside_quotes(value) else "").split(' ').list()
        for at, part in parts {
          model[part] = if value == "null" {
            "null"
          } else if words.size == parts.size {
            "\"{words[at]}\""
          } else {
            lost
          }
        }
      }
    }
  }

  model
}

fn downgraded(stored: Model, steps: [Step]) -> Model {
  var model = stored
  for _, step in reverse steps {
    match step {
      :rename(field, to) => if model.swap_remove(to) is some(value) { model[field] = value }
      :add(field, _) => model.swap_remove(field)
      :remap(field) => if model.get(field) is some(value) {
        model[field] = pairs.first_where(pair => pair.1 == value)?.0 else lost
      }
      :split(field, parts) => {
        values = parts.filter_map(part => model.swap_remove(part))
        if values.is_empty() { continue }
        words = values.filter_map(value => inside_quotes(value))
        model[field] = if values.count(value => value == "null") == parts.size {
          "null"
        } else if words.size == parts.size {
          "\"{words.join(" ")}\""
        } else {
          lost
        }
      }
    }
  }

  model
}

fn model_of(fields: [Text], samples: [Sample?]) -> Model {
  var model = Model()
  for at, field in fields {
    if at < samples.size and samples[at] is some(sample) { model[field] = sample.written }
  }

  model
}

fn real(model: Model) -> Record {
  Map.of(model.keys(), field => (field, record.Value.of(json.parse(model[field]).root())))
}

fn has_loss(model: Model) -> Bool { model.values().has(lost) }

test "a new record is what the steps make of it" (picks: Picks, samples: [Sample?; 2]) {
  history = history_of(picks)
  first = first_version(history)
  expect (first is none) == has_loss(upgraded(Model(), history.steps))
  spoken = first else return

  sent = model_of(["f0", "f1"], samples)
  expected = upgraded(sent, history.steps)
  if has_loss(expected) {
    expect spoken.create(real(sent)) fails refusal
      and has_loss(upgraded(sent.filter((field, _) => field == refusal.field), history.steps))
  } else {
    expect spoken.create(real(sent)) == real(expected)
  }
}

test "a reply is what the reverse steps make of it" (picks: Picks, samples: [Sample?; 14]) {
  history = history_of(picks)
  spoken = first_version(history) else return
  stored = model_of(history.fields, samples)
  expected = downgraded(stored, history.steps)
  if has_loss(expected) {
    expect spoken.view(real(stored)) fails refusal and expected[refusal.field] == lost
  } else {
    expect spoken.view(real(stored)) == real(expected)
    expect spoken.update(real(stored), real(expected)) == real(stored)
  }
}

test "an update reads back as it was sent, and keeps what's hidden" (
  picks: Picks,
  stored_samples: [Sample?; 14],
  sent_samples: [Sample?; 2],
) {
  history = history_of(picks)
  spoken = first_version(history) else return
  stored = model_of(history.fields, stored_samples)
  sent = model_of(["f0", "f1"], sent_samples)
  is_readable = not has_loss(downgraded(stored, history.steps))
  updated = spoken.update(real(stored), real(sent)) catch Refusal(_) {
    expect not is_readable or has_loss(upgraded(sent, history.steps))
    return
  }

  expect is_readable
  after = Map.of(updated.keys(), field => (field, updated[field].json()))
  expect downgraded(after, history.steps) == sent
  for field in history.hidden { expect after.get(field) == stored.get(field) }
}

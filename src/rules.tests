import tasks
import ./record { Record }
import ./written_rules {
  add_step, default_step, file_dealt_out, file_with_rejections, file_with_steps, file_with_upgrades,
  finer_step, rename_step, renumber_step, retire_step, split_step, surplus_step, three_way_step,
}

fn mistake_in(file: Str) -> Text {
  _ = parse(file) catch e { return e.why }
  "none"
}

fn loads_within(memory: Int, file: Str) -> Bool {
  tasks.isolated(limits: tasks.Limits { memory }, () => parse(file).newest > 0) catch _ { false }
}

fn first_version(declared: Str) -> Version { parse(file_with_steps(declared)).versions[1] }

fn record_of(written: Str) -> Record { record.parse(json.parse(written).root()) }

fn record_with_a(text: Str) -> Record { Map.of_pairs([("a", :text(text))]) }

fn view(declared: Str, stored: Str) -> Text {
  record.to_json(first_version(declared).view(record_of(stored)))
}

fn create(declared: Str, sent: Str) -> Text {
  record.to_json(first_version(declared).create(record_of(sent)))
}

fn update(declared: Str, stored: Str, sent: Str) -> Text {
  record.to_json(first_version(declared).update(record_of(stored), record_of(sent)))
}

fn names(count: Int) -> List<Text> { List.filled_by(count, at => "f{at}") }

test "a name can be used again once it's free" {
  declared = `{"step":"rename","field":"a","to":"c"},{"step":"add","field":"a"}`
  expect view(declared, `{"a":"new","b":"B","c":"old"}`) == `{"a":"old","b":"B"}`
}

test "a stored field that the rules don't declare is hidden, even under an old name" {
  expect view(`{"step":"rename","field":"a","to":"c"}`, `{"a":1,"z":2}`) == "\{}"
}

test "a step that doesn't fit the fields is reported with its place" {
  expect mistake_in(file_with_steps(`{"step":"rename","field":"x","to":"y"}`))
    == `version 2, step 1: there's no field "x"`
  expect mistake_in(
    file_with_steps(`{"step":"add","field":"c"},{"step":"rename","field":"a","to":"c"}`)
  ) == `version 2, step 2: there's already a field "c"`
}

test "versions are consecutive, and fields are listed once" {
  expect mistake_in(`{"version":1,"fields":[],"upgrades":[{"version":3,"steps":[]}]}`)
    == "version 3 can't follow version 1"
  expect mistake_in(`{"version":1,"fields":["a","a"],"upgrades":[]}`)
    == `there's already a field "a"`
}

test "a misspelled step or setting isn't ignored" {
  step = each(`{"step":"renam","field":"a","to":"c"}`, `{"step":"add","field":"c","value":1}`)
  expect mistake_in(file_with_steps(step)).contains("upgrades[0].steps[0]")
}

test "a default follows the later steps" {
  declared =
    `{"step":"default","field":"c","value":[1.50, null]},{"step":"rename","field":"c","to":"d"}`
  expect create(declared, `{}`) == `{"d":[1.50,null]}`
}

test "a remap that would merge two values is a mistake" {
  pairs = each(`[[1,"x"],[2,"x"]]`, `[[2,"y"],[2,"x"]]`)
  expect mistake_in(file_with_steps(`{"step":"remap","field":"a","values":` + pairs + `}`))
    == `version 2, step 1: [2, "x"] repeats a value of an earlier pair`
}

test "a default that a later step can't translate is a mistake" {
  declared = `{"step":"default","field":"c","value":1},{"step":"remap","field":"c","values":[]}`
  expect mistake_in(file_with_steps(declared)).starts_with("version 2, step 1: the default doesn't")
}

test "a value with no translation doesn't matter in a field that can't be seen" {
  declared = `{"step":"add","field":"c"},{"step":"remap","field":"c","values":[[1,2]]}`
  expect view(declared, `{"a":1,"c":"strange"}`) == `{"a":1}`
}

test "values can trade places" {
  declared = `{"step":"remap","field":"a","values":[[true,false],[false,true],[0,null]]}`
  expect view(declared, `{"a":true}`) == `{"a":false}`
  expect view(declared, `{"a":null}`) == `{"a":0}`
}

test "a split is undone by a join" {
  (whole, parts) = each(
    (`{"a":"üks - kaks - kolm"}`, `{"x":"üks","y":"kaks","z":"kolm"}`),
    (`{"a":" -  - "}`, `{"x":"","y":"","z":""}`),
    (`{"a":null}`, `{"x":null,"y":null,"z":null}`),
    (`{}`, `{}`),
  )
  expect create(three_way_step, whole) == parts
  expect view(three_way_step, parts) == whole
}

test "a value with too few or too many parts, or that isn't a string, isn't split" {
  value =
    each(`""`, `"1 - 2"`, `"1 - 2 - 3 - 4"`, `"1 - - 2"`, `"1 - - 2 - 3"`, `7`, `["1","2","3"]`)
  expect create(three_way_step, "\{\"a\":{value}}") fails version.Refusal {
    field: "a",
    reason: :cannot_split,
  }
}

test "parts aren't joined unless all are strings" {
  stored = each(`{"x":"1","y":"2"}`, `{"x":null,"y":"2","z":"3"}`, `{"x":"1","y":2,"z":"3"}`)
  expect view(three_way_step, stored) fails version.Refusal { field: "a", reason: :cannot_join }
}

test "a split needs a separator and two different fields" {
  step = each(
    `{"step":"split","field":"a","into":["x"],"separator":" "}`,
    `{"step":"split","field":"a","into":["x","x"],"separator":" "}`,
    `{"step":"split","field":"a","into":["x","b"],"separator":" "}`,
    `{"step":"split","field":"a","into":["x","y"],"separator":""}`,
  )
  expect parse(file_with_steps(step)) fails Mistake { .. }
}

test "a finer code reads as its old value, and stays until that changes" {
  declared = finer_step("a", `[["L","gone"],["L",null]]`)
  stored = each(`{"a":"gone"}`, `{"a":null}`)
  expect view(declared, stored) == `{"a":"L"}`
  expect update(declared, stored, `{"a":"L"}`) == stored
  expect update(declared, stored, `{"a":"A"}`) == `{"a":"open"}`
  expect update(declared, `{"a":"open"}`, `{"a":"L"}`) == `{"a":"shut"}`
  expect create(declared, `{"a":"L"}`) == `{"a":"shut"}`
}

test "a part keeps its finer code when another part changes" {
  declared = "{three_way_step},{finer_step("y", `[["L","gone"]]`)}"
  expect update(declared, `{"x":"1","y":"gone","z":"3"}`, `{"a":"4 - L - 5"}`)
    == `{"x":"4","y":"gone","z":"5"}`
}

test "a finer pair needs an old value that's listed, and a new one that isn't" {
  (finer, why) = each(
    (`[["X","gone"]]`, `["X", "gone"] has an old value that isn't in the remap's values`),
    (`[["shut","gone"]]`, `["shut", "gone"] has an old value that isn't in the remap's values`),
    (`[["L","open"]]`, `["L", "open"] repeats the new value of another pair`),
    (`[["L","shut"]]`, `["L", "shut"] repeats the new value of another pair`),
    (`[["A",1],["L",1]]`, `["L", 1] repeats the new value of another pair`),
    (`[["L",1],["L",1]]`, `["L", 1] repeats the new value of another pair`),
  )
  expect mistake_in(file_with_steps(finer_step("a", finer)))
    == "version 2, step 1: the finer pair {why}"
}

test "finer codes that aren't a list of pairs are a mistake" {
  finer = each(`null`, `"gone"`, `["L","gone"]`, `[["L"]]`, `[["L","gone","dead"]]`)
  expect mistake_in(file_with_steps(finer_step("a", finer))).contains("finer")
}

test "the surplus part gets the separators that the others don't need" {
  (surplus, parts) = each(
    (`"x"`, `{"x":"1 - 2","y":"3","z":"4"}`),
    (`"y"`, `{"x":"1","y":"2 - 3","z":"4"}`),
    (`"z"`, `{"x":"1","y":"2","z":"3 - 4"}`),
  )
  declared = surplus_step(surplus)
  expect create(declared, `{"a":"1 - 2 - 3 - 4"}`) == parts
  expect view(declared, parts) == `{"a":"1 - 2 - 3 - 4"}`
  expect create(declared, `{"a":null}`) == `{"x":null,"y":null,"z":null}`
  expect create(declared, `{}`) == `{}`
  expect create(
    declared,
    each(`{"a":"1 - 2"}`, `{"a":"1 - - 2"}`, `{"a":7}`),
  ) fails version.Refusal { field: "a", reason: :cannot_split }
}

test "stored parts that are null or missing fit a surplus" {
  stored = each(`{}`, `{"x":null,"y":null,"z":null}`)
  expect update(surplus_step(`"y"`), stored, `{"a":"1 - 2 - 3 - 4"}`)
    == `{"x":"1","y":"2 - 3","z":"4"}`
}

test "a surplus has to name one of the parts" {
  surplus = each(`"a"`, `"b"`, `""`, `null`, `0`, `["x"]`)
  expect mistake_in(file_with_steps(surplus_step(surplus))).contains("surplus")
}

test "a retired field reads as its value, and can be sent as that and as nothing else" {
  values: List<Str?> = [none, `null`, `"1"`, `1`, `1.0`, `{"x":1,"y":2}`, `{"y":2,"x":1}`]
  (fixed, given) = (each(values), each(values))
  declared = retire_step("a", fixed)
  sent = if given is some(value) { "\{\"a\":{value},\"b\":2}" } else { `{"b":2}` }
  if given == fixed {
    expect view(declared, `{"b":2}`) == sent
    expect create(declared, sent) == `{"b":2}` and update(declared, `{"b":1}`, sent) == `{"b":2}`
  } else {
    expect create(declared, sent) fails version.Refusal { field: "a", reason: :not_kept }
    expect update(declared, `{"b":1}`, sent) fails version.Refusal { field: "a", reason: :not_kept }
  }
}

test "what the service still has of a retired field is hidden, and isn't erased" {
  declared = retire_step("a", `"EE"`)
  expect view(declared, `{"a":"LV"}`) == `{"a":"EE"}`
  expect update(declared, `{"a":"LV"}`, `{"a":"EE","b":2}`) == `{"a":"LV","b":2}`
}

test "a default is dropped where it's retired, and its other parts are stored" {
  splitting = split_step("c", ["d", "e"])
  declared = "{default_step("c", "1 2")},{splitting},{retire_step("e", each(none, `"2"`, `"3"`))}"
  expect create(declared, `{}`) == `{"d":"1"}`
}

test "a default has to get as far as the step that retires it" {
  declared = "{default_step("c", "X")},{finer_step("c", "[]")},{retire_step("c")}"
  expect mistake_in(file_with_steps(declared)).starts_with("version 2, step 1: the default doesn't")
}

test "a record can be created with a retired part, though an empty one can't be read" {
  declared = "{surplus_step(`"y"`)},{retire_step("z", `"EE"`)}"
  expect create(declared, `{"a":"1 - 2 - 3 - EE"}`) == `{"x":"1","y":"2 - 3"}`
  expect create(declared, `{}`) fails version.Refusal { field: "a", reason: :not_kept }
  expect view(declared, `{}`) fails version.Refusal { field: "a", reason: :cannot_join }
}

test "a field that's retired as a finer code can be sent back, but a create goes by the values" {
  declared = "{finer_step("a", `[["L","gone"]]`)},{retire_step("a", `"gone"`)}"
  expect view(declared, `{}`) == `{"a":"L"}` and update(declared, `{}`, `{"a":"L"}`) == `{}`
  expect create(declared, `{"a":"L"}`) fails version.Refusal { field: "a", reason: :not_kept }
}

test "a retire counts as a step, and doesn't make up for too many fields before it" {
  expect mistake_in(file_dealt_out(names(1000), [retire_step("f0"), add_step("f0")], 1)) == "none"
  expect mistake_in(file_dealt_out(names(1000), [add_step("f1000"), retire_step("f0")], 1))
    == "version 2, step 1: there are more than 1,000 fields"

  churn = List.filled_by(2001, at => if at % 2 == 0 { retire_step("f0") } else { add_step("f0") })
  expect mistake_in(file_dealt_out(["f0"], churn[..2000], 1)) == "none"
  expect mistake_in(file_dealt_out(["f0"], churn, 1)) == "there are more than 2,000 steps in all"
}

// With so few names, generated steps often name a field that's missing, or one that's taken.
type Name = a | b | c | d

type Draft =
  | rename(Name, to: Name)
  | add(Name)
  | remap(Name)
  | split(Name, Name, Name)
  | retire(Name)

type Drafts = List<Draft> where it.size <= 5

// Returns the step as it's written, the fields that it needs and the ones that it makes.
fn Draft.written(self) -> (Text, List<Name>, List<Name>) {
  match self {
    :rename(from, to) => (rename_step(from.name, to.name), [from], [to])
    :add(added) => (add_step(added.name), [], [added])
    :remap(same) => (renumber_step(same.name, 0), [same], [same])
    :split(whole, first, second) =>
      (split_step(whole.name, [first.name, second.name]), [whole], [first, second])
    :retire(gone) => (retire_step(gone.name), [gone], [])
  }
}

// A panic here would end the daemon in a reload.
test "any steps either load or are reported at the first that doesn't fit" (drafts: Drafts) {
  file = file_with_steps(drafts.map(draft => draft.written().0).join(","))
  var fields = Set.of([Name.a, :b])
  for at, draft in drafts {
    (_, needs, makes) = draft.written()
    if not (needs.all(name => fields.swap_remove(name)) and makes.all(name => fields.add(name))) {
      expect mistake_in(file).starts_with("version 2, step {at + 1}: ")
      return
    }
  }

  expect Set.of(parse(file).versions[2].fields()) == Set.of(fields.map(name => "{name.name}"))
}

test "a file that's cut off anywhere is a mistake" {
  file = file_with_steps(three_way_step)
  for size in 0..file.size { expect parse(file[..size]) fails Mistake { .. } }
}

test "version numbers start at 1 and can't overflow" {
  number = each("0", "-1", "1.5", "9223372036854775807", "9223372036854775808")
  expect parse(`{"fields":[],"upgrades":[],"version":` + number + "}") fails Mistake { .. }
}

test "a long list of codes doesn't take its memory again for each earlier version" {
  file =
    file_with_upgrades(List.filled_by(100, at => add_step("f{at}")) + [renumber_step("a", 5000)])
  expect loads_within(16 << 20, file)
}

// Each stretch of the history is twenty upgrades of one kind.
type Stretch = adds | renumbers_a | renumbers_b | renumbers_a_once
type Stretches = List<Stretch> where it.size <= 4

test "rules take memory in proportion to their file, wherever the codes are" (history: Stretches) {
  var declared = List<Text>()
  for stretch in history {
    for at in 0..20 {
      declared.push(match stretch {
        :renumbers_a => renumber_step("a", 200)
        :renumbers_b => renumber_step("b", 200)
        :renumbers_a_once if at == 0 => renumber_step("a", 4000)
        :adds | :renumbers_a_once => add_step("f{declared.size}")
      })
    }
  }

  file = file_with_upgrades(declared)
  expect loads_within((2 << 20) + 100 * file.size, file)
}

test "rejections are optional, and are loaded as they're written" (words: List<Text>) {
  expect parse(file_with_steps("")).rejections.is_empty()
  expect parse(file_with_rejections(json.encode(words))).rejections == Set.of(words)
}

test "rejections that aren't a list of strings are a mistake" {
  written = each(`"invalid"`, `[7]`, `null`, `[null]`, `["invalid",["busy"]]`, `{"invalid":true}`)
  expect mistake_in(file_with_rejections(written)).contains("rejections")
}

// The ways in which a version can come to have many fields.
type Growth = listed | added | defaulted | split_at_once | split_in_turn

// Returns the first fields and the steps that lead to the field a and this many others.
fn Growth.written(self, count: Int) -> (List<Text>, List<Text>) {
  match self {
    :listed => (["a"] + names(count), [])
    :added => (["a"], List.filled_by(count, at => add_step("f{at}")))
    :defaulted => (["a"], names(count).map(name => default_step(name, "x")))
    :split_at_once => (["a", "b"], [split_step("b", names(count))])
    :split_in_turn => (["a"], names(count).map(name => split_step("a", [name, "a"])))
  }
}

test "a file loads if it's within every limit, and otherwise one that it passed is given" {
  set_time_limit(120s)
  (upgrades, step_count, field_count) = (each(1, 500, 501), each(2000, 2001), each(1000, 1001))
  (fields, growing) = each(Growth.all).written(field_count - 1)
  declared = growing + List.filled(step_count - growing.size, renumber_step("a", 1))
  var passed = List<Text>()
  if upgrades > 500 { passed.push("more than 500 upgrades") }
  if step_count > 2000 { passed.push("more than 2,000 steps") }
  if field_count > 1000 { passed.push("more than 1,000 fields") }

  why = mistake_in(file_dealt_out(fields, declared, upgrades))
  expect if passed.is_empty() { why == "none" } else { passed.any(limit => why.contains(limit)) }
}

// Each split cuts the field a in two, and leaves it as the first part or as the second.
type Sides = List<Bool> where 1 <= it.size <= 4

test "a value takes memory in proportion to its size, however it's split" (goes_left: Sides) {
  var declared = List<Text>(), whole = "x".repeat(100_000)
  for at, name in names(200) {
    is_left = goes_left[at % goes_left.size]
    declared.insert(0, split_step("a", if is_left { ["a", name] } else { [name, "a"] }, "<{at}>"))
    whole = if is_left { "{whole}<{at}>" } else { "<{at}>{whole}" }
  }

  spoken = first_version(declared.join(","))
  (first, second) = (record_with_a(whole), record_with_a(whole.replace("x", "y")))
  seen = tasks.isolated(
    limits: tasks.Limits { memory: 2 << 20 },
    () => spoken.view(spoken.update(spoken.create(first), second)),
  )
  expect seen == second
}

test "a separator may have 100 bytes, however few characters that is" {
  longest = each("-".repeat(100), "õ".repeat(50))
  expect mistake_in(file_with_steps(split_step("a", ["c", "d"], longest))) == "none"
  expect mistake_in(file_with_steps(split_step("a", ["c", "d"], longest + "-")))
    .contains("more than 100 bytes")
}

// Each place in a rules file where a text can be as long as it likes.
type Place =
  | field
  | new_name
  | added
  | default_name
  | default_value
  | part
  | code
  | finer_code
  | retired_value

test "rules take memory in proportion to their file, whichever text is long" {
  long = "x".repeat(200_000)
  place = each(Place.all)
  step = match place {
    :field => add_step("c")
    :new_name => rename_step("a", long)
    :added => add_step(long)
    :default_name => default_step(long, "x")
    :default_value => default_step("c", long)
    :part => split_step("a", ["c", long])
    :code => renumber_step("a", 1).replace("[0,", "[\"{long}\",")
    :finer_code => finer_step("a", "[[\"L\",\"{long}\"]]")
    :retired_value => retire_step("a", json.quote(long))
  }

  // No two versions have the same fields or defaults.
  var declared = names(100).map(name => default_step(name, "x"))
  declared.insert(each(0, 100), step)
  file = file_dealt_out([if place is :field { long } else { "b" }, "a"], declared, 101)
  expect loads_within((2 << 20) + 20 * file.size, file)
}

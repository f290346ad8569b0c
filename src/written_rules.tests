// Writes the JSON of rules for rules.tests. A name that ends in `_step` gives one step, and one
// that begins with `file_` gives a whole rules file.
import json

fn step_start(kind: Str, field: Str) -> json.Writer {
  json.object().text("step", kind).text("field", field)
}

pub fn rename_step(field: Str, to: Str) -> Text {
  step_start("rename", field).text("to", to).finish()
}

pub fn add_step(field: Str) -> Text { step_start("add", field).finish() }

pub fn default_step(field: Str, value: Str) -> Text {
  step_start("default", field).text("value", value).finish()
}

// Remaps each of this many numbers to the next.
pub fn renumber_step(field: Str, codes: Int) -> Text {
  pairs = List.filled_by(codes, code => "[{code},{code + 1}]")
  step_start("remap", field).raw_list("values", pairs).finish()
}

// Remaps A and L, with this JSON as its finer codes.
pub fn finer_step(field: Str, finer: Str) -> Text {
  step_start("remap", field)
    .raw("values", `[["A","open"],["L","shut"]]`)
    .raw("finer", finer)
    .finish()
}

pub fn split_step(field: Str, into: [Text], separator: Str = " ") -> Text {
  step_start("split", field).texts("into", into).text("separator", separator).finish()
}

pub const three_way_step = `{"step":"split","field":"a","into":["x","y","z"],"separator":" - "}`

// The same split, with this JSON as its surplus.
pub fn surplus_step(surplus: Str) -> Text {
  three_way_step.trim_suffix("}") + `,"surplus":` + surplus + "}"
}

// `value` is JSON.
pub fn retire_step(field: Str, value: Str? = none) -> Text {
  step = step_start("retire", field)
  (if value is some(written) { step.raw("value", written) } else { step }).finish()
}

// Its version 1 has the fields a and b, and its version 2 has these steps.
pub fn file_with_steps(declared: Str) -> Text {
  `{"version":1,"fields":["a","b"],"upgrades":[{"version":2,"steps":[` + declared + `]}]}`
}

// The same, but with an upgrade for each step.
pub fn file_with_upgrades(declared: [Text]) -> Text {
  file_dealt_out(["a", "b"], declared, declared.size)
}

// Its steps are spread evenly over this many upgrades.
pub fn file_dealt_out(fields: [Text], declared: [Text], count: Int) -> Text {
  upgrades = List.filled_by(count, at => {
    share = declared[at * declared.size / count..(at + 1) * declared.size / count]
    json.object().put("version", at + 2).raw_list("steps", share).finish()
  })

  json.object().put("version", 1).texts("fields", fields).raw_list("upgrades", upgrades).finish()
}

pub fn file_with_rejections(written: Str) -> Text {
  `{"version":1,"fields":["a"],"upgrades":[],"rejections":` + written + "}"
}

// The steps that a rules file declares, and what each does to a version's fields.
import json { Json }
import ./version { FieldName }

const max_fields = 1000
const max_separator_bytes = 100

pub type Step =
  | rename(Rename)
  | add(Add)
  | default(Default)
  | remap(Remap)
  | split(Split)
  | retire(Retire)

pub Step is Json { tag = :member("step") }

pub data Rename { field: Text, to: Text }

// A new field, which earlier versions can't see.
pub data Add { field: Text }

// The same, with the value that it gets when an earlier version creates a record.
pub data Default { field: Text, value: json.RawJson }

// Pairs each old value of a field with its new one. `finer` has more new values that read as it.
pub data Remap { field: Text, values: Pairs, finer: Pairs = [] }

pub type Pairs = List<(json.RawJson, json.RawJson)>

// `surplus` names the part that may hold separators.
pub data Split { field: Text, into: List<Text>, separator: Text, surplus: Text? = none }
  where into.size >= 2, "needs two fields or more to split into",
    not separator.is_empty(), "needs a separator",
    separator.size <= max_separator_bytes, "has a separator of more than 100 bytes",
    surplus is not some(part) or into.has(part), "has a surplus that isn't one of its parts"

Split is Json { null_is_none = false }

// A field that later versions don't have. Earlier ones read it as `value`, or else as missing.
pub data Retire { field: Text, value: json.RawJson? = none }

pub data Mistake { why: Text }

// Changes the list of fields from before this step into the list from after it.
pub fn Step.apply_to(self, edit fields: List<FieldName>) fails Mistake {
  match self {
    :rename(rename) => replace_field(edit fields, rename.field, [rename.to])
    :add(add) => insert_field(edit fields, fields.size, add.field)
    :default(added) => insert_field(edit fields, fields.size, added.field)
    :remap(remap) => replace_field(edit fields, remap.field, [remap.field])
    :split(split) => replace_field(edit fields, split.field, split.into)
    :retire(retire) => replace_field(edit fields, retire.field, [])
  }
}

fn replace_field(edit fields: List<FieldName>, field: Str, successors: [Text]) fails Mistake {
  at = fields.find(FieldName.of(field))
    else fail Mistake { why: "there's no field {json.quote(field)}" }
  fields.remove(at)
  for offset, successor in successors { insert_field(edit fields, at + offset, successor) }
}

pub fn insert_field(edit fields: List<FieldName>, at: Int, field: Str) fails Mistake {
  name = FieldName.of(field)
  if fields.has(name) {
    fail Mistake { why: "there's already a field {json.quote(field)}" }
  }

  // The limit holds after every step, even if a later one in the same upgrade retires a field.
  if fields.size >= max_fields {
    fail Mistake { why: "there are more than {max_fields.with_commas()} fields" }
  }

  fields.insert(at, name)
}

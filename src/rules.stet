// Checks a rules file, and works out how each version that it declares is translated.
import error
import io
import json { Json }
import system
import ./pairing { Pairing }
import ./record { Value }
import ./steps { Mistake, Step }
import ./version { FieldName, Version }

const max_file_mib = 8
const max_upgrades = 500
const max_steps = 2000

type Number = Int where 1 <= it < Int.max_value()

// The oldest version that's still served, and the upgrades since then.
data RulesFile is Json {
  version: Number,
  fields: List<Text>,
  rejections: List<Text> = [],
  upgrades: List<Upgrade>,
}

data Upgrade { version: Number, steps: List<Step> }

pub type Rules {
  pub readonly oldest: Int,
  pub readonly newest: Int,  // The service speaks this version.
  pub readonly versions: Map<Int, Version>,
  pub readonly rejections: Set<Text>,  // More errors that mean that a write changed nothing.
}

pub fn Rules.declares(self, number: Int, field: Str) -> Bool {
  @versions.get(number) is some(known) and known.has(field)
}

// Whether a write that the service answers with this error is known to have changed nothing.
pub fn Rules.is_rejection(self, word: Str) -> Bool {
  word is "not_found" | "exists" | "conflict" | "wrong_version" or @rejections.has(word)
}

pub fn load(file: Path) -> Rules fails error.Error | io.Error {
  text = io.read(file, max_bytes: max_file_mib << 20) catch io.Error { reason: :too_large, .. } {
    fail error.other("{file}: the file has more than {max_file_mib} MiB")
  }

  parse(text) catch Mistake(mistake) {
    fail error.other("{file}: {system.unquoted_line(mistake.why)}")
  }
}

pub fn parse(text: [u8]) -> Rules fails Mistake {
  file = json.decode_strict<RulesFile>(text) catch e { fail Mistake { why: e.public_message() } }
  check_size(file)
  fields = list_fields(file)
  newest = file.upgrades.last()?.version else file.version

  var current = Version.newest(fields[newest])
  var versions = Map<Int, Version>()
  versions[newest] = current
  for _, upgrade in reverse file.upgrades {
    for index, step in reverse upgrade.steps {
      undo(step, edit current) catch e { fail in_step(e, upgrade, index) }
    }

    earlier = upgrade.version - 1
    current.arrange(fields[earlier])
    versions[earlier] = current
  }

  Rules { oldest: file.version, newest, versions, rejections: Set.of(file.rejections) }
}

// With the limit on fields, these bound a route's depth, and how many routes there are.
fn check_size(file: RulesFile) fails Mistake {
  if file.upgrades.size > max_upgrades {
    fail Mistake { why: "there are more than {max_upgrades.with_commas()} upgrades" }
  }

  if file.upgrades.sum(upgrade => upgrade.steps.size) > max_steps {
    fail Mistake { why: "there are more than {max_steps.with_commas()} steps in all" }
  }
}

// Follows the steps forward, checking each, and returns every version's fields in their order.
fn list_fields(file: RulesFile) -> Map<Int, List<FieldName>> fails Mistake {
  var fields = List<FieldName>()
  var number: Int = file.version
  var by_version = Map<Int, List<FieldName>>()
  for field in file.fields { steps.insert_field(edit fields, fields.size, field) }
  by_version[number] = fields
  for upgrade in file.upgrades {
    if upgrade.version != number + 1 {
      fail Mistake { why: "version {upgrade.version} can't follow version {number}" }
    }

    number = upgrade.version
    for index, step in upgrade.steps {
      step.apply_to(edit fields) catch e { fail in_step(e, upgrade, index) }
    }

    by_version[number] = fields
  }

  by_version
}

fn in_step(mistake: Mistake, upgrade: Upgrade, index: Int) -> Mistake {
  Mistake { why: "version {upgrade.version}, step {index + 1}: {mistake.why}" }
}

// Changes the version from after a step into the one from before it.
fn undo(step: Step, edit current: Version) fails Mistake {
  match step {
    :rename(rename) => current.undo_rename(rename.field, rename.to)
    :add(add) => undo_add(edit current, add.field, none)
    :default(added) => undo_add(edit current, added.field, value_of(added.value))
    :remap(remap) => current.undo_remap(remap.field, pair_up(remap))
    :split(split) => current.undo_split(split.field, split.into, split.separator, split.surplus)
    :retire(retire) => current.undo_retire(retire.field, retire.value.map(value => value_of(value)))
  }
}

fn undo_add(edit current: Version, field: Str, default: Value?) fails Mistake {
  current.undo_add(field, default) catch reason {
    fail Mistake { why: "the default doesn't get through the later steps: {reason.message}" }
  }
}

fn pair_up(remap: steps.Remap) -> Pairing fails Mistake {
  var values = Pairing.new()
  for (written_old, written_new) in remap.values {
    older = value_of(written_old)
    newer = value_of(written_new)
    if not values.add(older, newer) {
      fail Mistake { why: "[{older.json()}, {newer.json()}] repeats a value of an earlier pair" }
    }
  }

  for (written_old, written_new) in remap.finer {
    older = value_of(written_old)
    newer = value_of(written_new)
    if not values.add_finer(older, newer) {
      why = if values.to_new.has(older) {
        "repeats the new value of another pair"
      } else {
        "has an old value that isn't in the remap's values"
      }

      fail Mistake { why: "the finer pair [{older.json()}, {newer.json()}] {why}" }
    }
  }

  values
}

fn value_of(written: json.RawJson) -> Value {
  doc = json.parse(written.text()) catch e { panic("it was read as part of the file: {e}") }
  Value.of(doc.root())
}

// A registry record, and how it's read from and written as JSON.
import json

// Only strings are ever taken apart. Any other value is kept as its JSON, so that passing it on
// can't round a number or change anything inside it.
pub type Value = null | text(Text) | other(json: Text)

pub type Record = Map<Text, Value>

pub fn Value.of(node: json.Node) -> Value {
  match node.value() {
    :null => :null

    // The parser reads half a surrogate pair as U+FFFD, which would change the string.
    :text(text) if not json.has_lone_surrogate(node.json()) => :text(text)
    else => :other(node.json())
  }
}

pub fn Value.json(self) -> Text {
  match self {
    :null => "null"
    :text(text) => json.quote(text)
    :other(written) => written
  }
}

pub fn parse(object: json.Node) -> Record fails json.Error {
  var fields = Record()
  for member in object.entries() { fields[member.name] = Value.of(member.value) }

  // A name can't be kept as JSON in that way, so it would be passed on changed.
  if fields.any((name, _) => name.contains("\u{fffd}")) and to_json(fields) != object.json() {
    fail object.error("has a field whose name is damaged")
  }

  fields
}

pub fn to_json(fields: Record) -> Text {
  members = fields.map((name, value) => "{json.quote(name)}:{value.json()}")
  "\{{members.join(",")}}"
}

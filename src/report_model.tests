// Works out what the report should say from the lines that clients sent and got. It shares no code
// with the daemon.
import json
import time

// Each served version's fields.
pub type Declared = Map<Int, List<Text>>

type Entry { version: Int, what: Text, field: Text = "", hour: Text }

pub type Ledger { since: Text, entries: List<Entry> = [], bad_lines: Int = 0 }

fn this_hour() -> Text { time.format(Clock.now())[..13] }

pub fn Ledger.new() -> Ledger { Ledger { since: this_hour() } }

pub fn Ledger.note(edit self, declared: Declared, line: Str, reply: Str) fails json.Error {
  told = json.parse(reply)
  error = told.at("error").opt_text() else ""
  if error == "bad_request" {
    @bad_lines += 1
    return
  }

  asked = json.parse(line)
  version = asked.at("version").opt_int() else 1
  if not declared.has(version) and not @entries.any(entry => entry.version == version) {
    @bad_lines += 1
    return
  }

  hour = this_hour()
  @entries.push(Entry { version, what: "request", hour })
  if error is "refused" | "unknown_version" {
    @entries.push(Entry { version, what: "refusal", hour })
  }

  for field in declared.get(version) else [] {
    is_refused = error == "refused" and told.at("field").text() == field
    if has_field(asked, field) { @entries.push(Entry { version, what: "sent", field, hour }) }
    if has_field(told, field) {
      @entries.push(Entry { version, what: "returned", field, hour })
    }

    if is_refused {
      @entries.push(Entry { version, what: "refused", field, hour })
    }
  }
}

fn has_field(message: json.Doc, field: Str) -> Bool fails json.Error {
  if not message.at("record").has_value() { return false }
  message.at("record").entries().any(member => member.name == field)
}

// Returns the report's lines, in the form that `facts_in` gives them.
pub fn Ledger.facts(self, declared: Declared) -> List<Text> {
  var facts: List<Text> = ["Counted since {@since}"]
  if @bad_lines > 0 { facts.push("Bad lines and unknown versions: {@bad_lines}") }
  for version in Set.of(declared.keys() + @entries.map(entry => entry.version)) {
    standing = if version == 3 {
      "current"
    } else if declared.has(version) {
      "old"
    } else {
      "not served"
    }

    entries = @entries.filter(entry => entry.version == version)
    latest = entries.last() else {
      facts.push("Version {version} ({standing}): not used")
      continue
    }

    requests = count(entries, "request").with_noun("request", "requests")
    refusals = count(entries, "refusal")
    facts.push(
      "Version {version} ({standing}): {requests}, {refusals} refused, last at {latest.hour}"
    )
    facts.push("{version}: uid 0: {requests}")
    facts.push("{version}: field sent returned refused last used")
    for field in Set.of((declared.get(version) else []) + entries.map(entry => entry.field)) {
      if field.is_empty() { continue }
      uses = entries.filter(entry => entry.field == field)
      numbers = "{count(uses, "sent")} {count(uses, "returned")} {count(uses, "refused")}"
      facts.push("{version}: {field} {numbers} {uses.last()?.hour else "never"}")
    }
  }

  facts.sorted()
}

fn count(entries: [Entry], what: Str) -> Int { entries.count(entry => entry.what == what) }

// Returns a report's lines in sorted order, with single spaces and with times to the hour. Each
// indented line begins with the version that it was under.
pub fn facts_in(report: Str) -> List<Text> {
  var facts = List<Text>(), version = ""
  for line in report.lines().filter(line => not line.is_empty()) {
    words = line.words().map(word => if word.ends_with("Z") { word[..13] } else { word })
    if words[0] == "Version" { version = words[1] }
    facts.push(if line.starts_with(" ") { "{version}: {words.join(" ")}" } else { words.join(" ") })
  }

  facts.sorted()
}

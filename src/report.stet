// Sets the counts beside the rules, so that what's unused shows as well as what's used.
import time
import unicode
import ./rules { Rules }
import ./usage { Usage, VersionUse }

pub fn render(counted: Usage, book: Rules) -> Text {
  var numbers = Set.of(book.versions.keys())
  numbers.extend(counted.versions.keys())

  var text = "Counted since {to_the_second(counted.since)}\n"
  for number in numbers.keys().sorted() {
    text.add("\nVersion {number} ({standing(number, book)}): ")
    if counted.versions.get(number) is some(used) {
      text.add(describe(used, book.versions.get(number)?.fields() else []))
    } else {
      text.add("not used\n")
    }
  }

  if counted.unrecognized > 0 {
    text.add("\nBad lines and unknown versions: {counted.unrecognized}\n")
  }

  text
}

fn standing(number: Int, book: Rules) -> Str {
  if number == book.newest {
    "current"
  } else if book.versions.has(number) {
    "old"
  } else {
    "not served"
  }
}

fn describe(used: VersionUse, declared: [Text]) -> Text {
  var text = "{used.requests.with_noun("request", "requests")}, {used.refused} refused, "
  text.add("last at {to_the_second(used.last_used)}\n")
  for user in used.by_user.keys().sorted() {
    text.add("  uid {user}: {used.by_user[user].with_noun("request", "requests")}\n")
  }

  // A field that earlier rules declared is listed too, if it was used.
  var names = Set.of(declared)
  names.extend(used.fields.keys())
  var rows: List<List<Text>> = [["field", "sent", "returned", "refused", "last used"]]
  for name in names {
    rows.push(match used.fields.get(name) {
      some(field) => [
        name,
        "{field.sent}",
        "{field.returned}",
        "{field.refused}",
        to_the_second(field.last_used),
      ]
      none => [name, "0", "0", "0", "never"]
    })
  }

  for line in unicode.format_table(rows, [:left, :right, :right, :right]).lines() {
    text.add("  {line}\n")
  }

  text
}

fn to_the_second(moment: Moment) -> Text { time.format(moment).cut('.').0 + "Z" }

fn passed_on(text: Str) -> Text { to_json(parse(json.parse(text).root())) }

test "values are passed on with nothing lost" {
  value = each(
    `null`,
    `"Õie \"Ö\" Šmidt\n"`,
    `123456789012345678901234567890`,
    `1.10`,
    `"\ud83d"`,
    `{"b":[1e400,"\ud83d"],"a":false}`,
  )
  expect passed_on("\{\"x\":{value}}") == "\{\"x\":{value}}"
}

test "a string is the same however it's escaped" {
  expect parse(json.parse(`{"x":"\u00f5"}`).root())["x"] == :text("õ")
}

test "what can't be passed on exactly isn't read" {
  expect passed_on(each(`{"x":1,"x":2}`, `{"\ud83d":1}`, `[]`)) fails json.Error { .. }
}

test "a name that really has U+FFFD in it is passed on" {
  expect passed_on(`{"\ufffd":1}`) == "\{\"\u{fffd}\":1}"
}

test "half a surrogate pair may be in a value beside such a name, but not in another name" {
  expect passed_on(`{"\ufffd":"\ud83d","\n":"\u00f5"}`)
    == "\{\"\u{fffd}\":\"\\ud83d\",\"\\n\":\"õ\"}"
  expect passed_on(`{"\ufffd":"\ud83d","a\ud83d":1}`) fails json.Error { .. }
}

test "such a name may be beside any escape or spacing" {
  for code in List.filled_by(256, i => i) + [0x2028, 0x2029, 0xfeff] {
    escape = "\\u{code.hex(4)}"
    expect passed_on(`{ "\ufffd" : [ 1.10 ], "` + escape + `": "\/` + escape + `" }`) succeeds
  }
}

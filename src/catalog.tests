test "groups are flattened, and notes are skipped" {
  catalog = parse("\u{FEFF}" + `{"@@locale": "ar", "a": {"b": "x", "@b": {"n": 1}}, "c": "\u0644"}`)
  expect catalog == Map.of_pairs([("a.b", "x"), ("c", "ل")])
}

test "every text is a message, whatever its key begins with and however deep, apart from @@" {
  start = each("", "@", "@@", "@@@", "a@@", " @", "_", "#", "$", "//", ".", "＠")
  name = start + each("", "key")
  depth = each(0..3)
  members = `"first": "1", "` + name + `": "2", "last": "3"`
  catalog = parse(`{"in": `.repeat(depth) + "\{{members}}" + "}".repeat(depth))
  names: List<Text> = if start is "@@" | "@@@" {
    ["first", "last"]
  } else {
    ["first", name, "last"]
  }

  expect catalog.keys() == names.map(each_name => "in.".repeat(depth) + each_name)
}

test "a value that isn't text is skipped if its key begins with @" {
  (name, value) = (each("@a", "@@a"), each(`{"b": "x"}`, `["x"]`, "1", "true", "null"))
  expect parse("\{\"a\": \"x\", \"{name}\": {value}}").keys() == ["a"]
}

fn refusal(text: Str) -> Text {
  _ = parse(text) catch e { return e.reason }
  "accepted"
}

test "nothing that could hide a message is accepted" {
  expect refusal(`[]`) == "expected a JSON object"
  expect refusal(`{"a": {"b": ["x"]}}`) == `"a.b" is neither a message nor a group`
  expect refusal(`{"a.b": "x", "a": {"b": "y"}}`) == `"a.b" appears twice`
  expect refusal(`{"a": "x", "a": "y"}`) == `"a" appears twice`
  expect refusal(`{"@a": "x", "@a": "y"}`) == `"@a" appears twice`
  expect refusal(`{"a": {"b": "x"}, "a": {"c": "y"}}`) == `"a" appears twice`
  expect refusal("\{\n\"a\": x}") == "must be JSON, but has a syntax error at line 2, column 6"
}

test "groups are flattened, and notes are skipped" {
  catalog = parse("\u{FEFF}" + `{"@@locale": "ar", "a": {"b": "x", "@b": {"n": 1}}, "c": "\u0644"}`)
  expect catalog == Map.of_pairs([("a.b", "x"), ("c", "ل")])
}

fn refusal(text: Str) -> Text {
  _ = parse(text) catch e { return e.reason }
  "accepted"
}

test "nothing that could hide a message is accepted" {
  expect refusal(`[]`) == "expected a JSON object"
  expect refusal(`{"a": {"b": ["x"]}}`) == `"a.b" is neither a message nor a group`
  expect refusal(`{"a.b": "x", "a": {"b": "y"}}`) == `"a.b" appears twice`
  expect refusal(`{"a": "x", "a": "y"}`) == `"a" appears twice`
  expect refusal(`{"a": {"b": "x"}, "a": {"c": "y"}}`) == `"a" appears twice`
  expect refusal("\{\n\"a\": x}") == "must be JSON, but has a syntax error at line 2, column 6"
}

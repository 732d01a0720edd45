import ./fixtures { cases_of }

fn listed(english: Str, arabic: Str) -> List<Text> {
  cases_of(english, arabic).list().map(values => values.values().map(value => "{value}").join(" "))
}

test "either nesting gives the same cases, in the same order" {
  by_gender = `{g, select, f {{n, plural, other {}}} other {{n, plural, other {}}}}`
  by_number = `{n, plural, other {{g, select, f {} other {}}}}`
  expect listed(each(by_gender, by_number), each(by_gender, by_number, "")).join(", ")
    == "f 0, f 1, f 2, f 3, f 11, f 100, other 0, other 1, other 2, other 3, other 11, other 100"
}

test "a message with no choices has one case" { expect listed("a", "b") == [""] }

test "a name is only varied where it's reached" {
  source = `{a, select, x {{b, select, y {} other {}}} other {{c, select, z {} other {}}}}`
  expect listed(source, "") == ["x y z", "x other z", "other y z", "other y other"]
}

test "a name can't be both a word and a count" {
  expect cases_of(`{n, plural, other {}}`, `{n, select, other {}}`) fails Clash { name: "n" }
}

import ./fixtures { arabic, english }

fn given(count: Count, gender: Str = "other") -> Values {
  Map.of_pairs([("n", Value.count(count)), ("g", Value.word(gender))])
}

fn route(message: Message, values: Values) -> Text {
  message.trail(values).map(step => "{step.name}:{step.key}").join(" ")
}

test "an exact number beats a form, wherever it's written" {
  message = arabic(`{n, plural, few {} =3 {} other {}}`)
  expect route(message, given(3)) == "n:=3"
  expect route(message, given(103)) == "n:few"
  expect route(message, given(11)) == "n:other"
}

test "each language uses its own rules" {
  source = `{n, plural, two {} other {}}`
  expect route(arabic(source), given(2)) == "n:two"
  expect route(english(source), given(2)) == "n:other"
}

test "an offset moves the forms but not the exact numbers" {
  message = arabic(`{n, plural, offset:1 =1 {} one {} two {} other {}}`)
  expect [1, 2, 3].map(n => route(message, given(n))) == ["n:=1", "n:one", "n:two"]
}

test "the trail has only the choices that are reached" {
  message = english(`{g, select, female {{n, plural, one {} other {}}} other {}}`)
  expect route(message, given(1, "female")) == "g:female n:one"
  expect route(message, given(1, "male")) == "g:other"
}

test "the wording doesn't show how the choices were nested" {
  values = given(each(1, 5), each("f", "other"))
  wording =
    english(`{g, select, f {She} other {He}} has {n, plural, one {one} other {#}}.`).wording(values)
  by_gender = english(
    `{g, select, f {{n, plural, one {She has one.} other {She has #.}}} `
      + `other {{n, plural, one {He has one.} other {He has #.}}}}`
  )
  by_number = english(
    `{n, plural, one {{g, select, f {She has one.} other {He has one.}}} `
      + `other {{g, select, f {She has #.} other {He has #.}}}}`
  )

  expect by_gender.wording(values) == wording
  expect by_number.wording(values) == wording
}

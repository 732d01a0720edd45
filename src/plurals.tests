import ./fixtures { arabic_form, cldr, table_with }

test "CLDR's rules give English two forms and Arabic six" (count: u32) {
  plurals = cldr()
  expect plurals.form_of(:arabic, :cardinal, count) == arabic_form(count)
  expect plurals.form_of(:english, :cardinal, count) == if count == 1 { Form.one } else { :other }
}

test "ordinals have rules of their own" {
  plurals = cldr()
  expect [1, 2, 3, 4, 11, 12, 21, 113].map(n => plurals.form_of(:english, :ordinal, n).name)
    == ["one", "two", "few", "other", "other", "other", "one", "other"]
  expect plurals.forms(:arabic, :ordinal) == [:other]
}

test "`and` binds tighter than `or`, and examples are skipped" {
  plurals =
    table_with("ar cardinal few n = 1,5..6 or n%4=0 and i != 8 @integer 1, 4\nar cardinal other")
  expect List.filled_by(13, n => n).filter(n => plurals.form_of(:arabic, :cardinal, n) is :few)
    == [0, 1, 4, 5, 6, 12]
}

test "a negative number has the form of its size" {
  expect cldr().form_of(:arabic, :cardinal, -103) == :few
}

test "the period and the boundaries come from the rules" {
  plurals = table_with(
    "ar cardinal few n % 4 = 1\nar cardinal many n % 6 = 0 or n = 70..80\nar cardinal other"
  )
  expect plurals.period == 12
  expect plurals.boundaries() == [1, 1, 70, 80]
}

fn refusal(arabic_rows: Str) -> Text {
  _ = table_with(arabic_rows) catch e { return e.reason }
  "accepted"
}

test "a mistake in the table is named, with its line" {
  expect refusal("") == "there are no cardinal rules for ar"
  expect refusal("fr cardinal other") == "line 2: expected the language en or ar"
  expect refusal("ar few n = 3") == "line 2: expected cardinal or ordinal"
  expect refusal("ar cardinal lots") == "line 2: expected zero, one, two, few, many or other"
  expect refusal("ar cardinal few").starts_with("line 2: expected one of the operands")
  expect refusal("ar cardinal few n > 3") == "line 2: expected = or !="
  expect refusal("ar cardinal few n = 10..3") == "line 2: this range runs backward"
  expect refusal("ar cardinal few n % 0 = 3") == "line 2: a modulus has to be from 1 to 1000000"
  expect refusal("ar cardinal other n = 3") == "line 2: expected the end of the rule"
  expect refusal("ar cardinal other\nar cardinal other") == "line 3: this form already has a rule"
  expect refusal("ar cardinal few n = 1000000000000000")
    == "line 2: a number can have at most 15 digits"
  expect refusal("ar cardinal few n % 1001 = 0 or n % 1000 = 0")
    == "line 2: the rules have to repeat within 1000000 numbers"
}

test "wherever the standard table is cut, it's refused or each kind has all its forms or none" {
  whole = cldr()
  plurals = parse(fixtures.cldr_text[..each(0..=fixtures.cldr_text.size)]) catch _ { return }
  for language in Language.all {
    for kind in Kind.all {
      forms = plurals.forms(language, kind)
      expect forms.is_empty() or forms == whole.forms(language, kind)
    }
  }
}

fn verdict(rows: [(Language, Kind, Form)]) -> Text {
  lines = rows.map(((language, kind, form)) => {
    "{language.code} {kind} {form} {if form is :other { "" } else { "n = 1" }}"
  })

  _ = parse(lines.join("\n")) catch e { return e.reason }
  "accepted"
}

test "a table is refused for the first kind that has no other row, after any other mistake" (
  drawn: List<(Language, Kind, Bool)>,
) {
  rows = Set.of(drawn.map(row => (row.0, row.1, if row.2 { Form.other } else { Form.one }))).keys()
  absent =
    Language.all.filter(language => not rows.any(row => row.0 == language and row.1 is :cardinal))
  unfinished = rows.filter(row => not rows.has((row.0, row.1, Form.other)))
  expect verdict(rows)
    == if absent is [language, ..] {
      "there are no cardinal rules for {language.code}"
    } else if unfinished is [(language, kind, _), ..] {
      "{language.code} {kind} has no other row"
    } else {
      "accepted"
    }

  if rows is [first, ..] {
    expect verdict(rows + [first]) == "line {rows.size + 1}: this form already has a rule"
  }
}

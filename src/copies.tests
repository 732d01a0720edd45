import ./fixtures

fn is_reported(english: Str, arabic: Str, reads_tags: Bool = false) -> Bool {
  is_untranslated(fixtures.cases_of(english, arabic, reads_tags: reads_tags))
}

test "one changed character makes it no copy" {
  expect is_reported("Pay now", "Pay now")
  arabic = each("pay now", "Pay  now", "Pay now.", "Pay no", "Pay\u{A0}now", "\u{200F}Pay now", "")
  expect not is_reported("Pay now", arabic)
}

test "a copy's text is compared as it's shown" {
  expect is_reported(`It''s '{'x'}'`, `It's '{x}'`)
  expect not is_reported(`a {n, number}`, "a \{n, number, \u{2066}#\u{2069}}")
}

test "a copy's placeholders are compared as they are for a lost one" {
  expect is_reported(`a {n} {d, date, short}`, `a {n, number, integer} {d, date, long}`)
  expect not is_reported(`a {d, date}`, each(`a {d, time}`, `a {d}`, `a {e, date}`, "a "))
  expect not is_reported(`a {x}{y}`, `a {y}{x}`)
  expect not is_reported(`{n, plural, offset:1 other {a #}}`, `{n, plural, offset:1 other {a {n}}}`)
}

test "a copy's choice has to have the same name, kind and offset" {
  arabic = each(
    `{m, plural, one {a} other {b}}`,
    `{n, selectordinal, one {a} other {b}}`,
    `{n, plural, offset:1 one {a} other {b}}`,
  )
  expect not is_reported(`{n, plural, one {a} other {b}}`, arabic)
}

test "a copy may add only a form, which has to repeat other" {
  english = `{n, plural, =1 {a} other {b}}`
  expect is_reported(english, `{n, plural, one {b} other {b} =1 {a} few {b}}`)
  expect is_reported(`{n, selectordinal, other {b}}`, `{n, selectordinal, two {b} other {b}}`)
  expect not is_reported(english, `{n, plural, =1 {a} one {a} other {b}}`)
  expect not is_reported(english, `{n, plural, =1 {a} =0 {b} other {b}}`)
  expect not is_reported(`{n, select, other {b}}`, `{n, select, few {b} other {b}}`)
}

test "a copy may not drop or add a branch or a choice, even one that reads the same" {
  expect not is_reported(`{n, plural, one {a} other {a}}`, each(`{n, plural, other {a}}`, "a"))
  expect not is_reported(`{g, select, f {a} other {a}}`, each(`{g, select, other {a}}`, "a"))
  expect not is_reported("a", each(`{n, plural, other {a}}`, `a{g, select, other {}}`))
}

test "a change counts even in a branch that no value gets to" {
  template = each(
    `{n, plural, =1 {a} one {@} other {a}}`,
    `{n, selectordinal, many {@} other {a}}`,
    `{g, select, f {{g, select, f {a} other {@}}} other {a}}`,
  )
  expect is_reported(template, template)
  expect not is_reported(template, template.replace("@", "!"))
}

test "a copy needs an ASCII letter in its text, in any branch" {
  plain =
    each("", "12 + 3", "é ß ع", `{who}`, `{d, date, yyyy}`, `{g, select, female {!} other {}}`)
  expect not is_reported(plain, plain)
  lettered =
    each("A", "z", "Z", `'{'a'}'`, `{g, select, f {{n, plural, =9 {a} other {}}} other {}}`)
  expect is_reported(lettered, lettered)
}

test "a tag's name is only text without --tags" {
  expect is_reported(`<b>{who}</b>`, `<b>{who}</b>`)
  expect not is_reported(`<b>{who}</b>`, `<b>{who}</b>`, reads_tags: true)
  expect is_reported(`'<b>'`, `'<b>'`, reads_tags: true)
  expect not is_reported("a<br/>", "a<br />")
}

test "a copy has the same tags in the same places" {
  arabic = each("ab", "<i>a</i>b", "<b>ab</b>", "a<b>b</b>", `'<b>'a'</b>'b`)
  expect not is_reported("<b>a</b>b", arabic, reads_tags: true)
}

test "a tag may stand around a choice or inside each of its branches" {
  around = `<b>{n, plural, one {a} other {b}}</b>`
  inside = `{n, plural, one {<b>a</b>} other {<b>b</b>}}`
  expect is_reported(each(around, inside), each(around, inside), reads_tags: true)
  expect not is_reported(around, `{n, plural, one {<b>a</b>} other {<b></b>b}}`, reads_tags: true)
  expect not is_reported(around, inside)
}

test "text may not move into a choice, unless the message has both gender and number" {
  expect not is_reported(`a {n, plural, one {b} other {c}}`, `{n, plural, one {a b} other {a c}}`)
  expect not is_reported(
    `{g, select, f {{k, select, x {a} other {b}}} other {{k, select, x {c} other {d}}}}`,
    `{k, select, x {{g, select, f {a} other {c}}} other {{g, select, f {b} other {d}}}}`,
  )
}

const arrangements: [Str; 3] = [
  `{g, select, f {She has {n, plural, one {# cat} other {# cats}}.} other {He has {n, plural, one {# cat} other {# cats}}.}}`,
  `{n, plural, one {{g, select, f {She has {n} cat.} other {He has {n} cat.}}} other {{g, select, f {She has {n} cats.} other {He has {n} cats.}}}}`,
  `{g, select, f {She} other {He}} has {n, plural, one {# cat} other {# cats}}.`,
]

test "gender and number may be arranged in any way, but no character may change" {
  (english, arabic) = (each(arrangements), each(arrangements))
  expect is_reported(english, arabic)
  for at, c in arabic.bytes {
    if c is 'S' | 'H' | '.' {
      expect not is_reported(english, "{arabic[..at]}x{arabic[at + 1..]}")
    }
  }
}

test "a copy with gender and number rearranged still needs the same branches" {
  english = `{g, select, f {a} other {a}}{n, plural, one {b} other {b}}`
  expect is_reported(
    english,
    `{n, plural, few {{g, select, f {ab} other {ab}}} one {ab} other {ab}}`,
  )
  arabic = each(
    english.replace(`f {a}`, ""),
    english.replace(`one {b}`, ""),
    english.replace(`f {a}`, `f {a} m {a}`),
    english.replace(`one {b}`, `one {b} =0 {b}`),
    english + `{m, plural, other {}}`,
  )
  expect not is_reported(english, arabic)
}

test "one gender may have an exact number where the other has its form" {
  by_gender =
    `{g, select, f {{n, plural, =1 {a} other {b}}} other {{n, plural, one {c} other {d}}}}`
  by_number = `{n, plural, =1 {{g, select, f {a} other {c}}} one {{g, select, f {b} other {c}}} other {{g, select, f {b} other {d}}}}`
  expect is_reported(by_gender, by_number) and is_reported(by_number, by_gender)
  expect not is_reported(by_gender, by_number.replace(`{a} other {c}`, `{a} other {d}`))
}

test "an exact number that a plural lacks takes its English form" {
  by_gender = `{g, select, f {{n, plural, =0 {a} other {b}}} other {{n, plural, other {c}}}}`
  filled = `{g, select, f {{n, plural, =0 {a} other {b}}} other {{n, plural, =0 {c} other {c}}}}`
  with_zero = [by_gender, filled].map(source => source.replace(`other {c}`, `zero {z} other {c}`))
  expect is_reported(with_zero[0], with_zero[1])
}

import random
import ./fixtures { row_of }
import ./random_pairs
import ./skeletons { found, items, six }

test "a word that the English tells apart needs a branch" {
  english = `{g, select, female {She} male {He} other {They}}`
  expect found(english, `{g, select, femal {} male {} other {}}`)
    == ["no branch female in g[other] at g=female"]
  expect found(english, "") == [
    "no branch female in whole message at g=female",
    "no branch male in whole message at g=male",
  ]
}

test "the Arabic needn't choose where the English only does because of its nesting" {
  english = `{g, select, f {{n, plural, =0 {None} one {She} other {She}}} `
    + `other {{n, plural, =0 {None} one {He} other {He}}}}`
  gender = `{{g, select, f {} other {}}}`
  arabic =
    "\{n, plural, zero \{} one {gender} two {gender} few {gender} many {gender} other {gender}}"
  expect found(english, arabic) == []
  expect found(english, arabic.replace("two {gender}", `two {}`))
    == ["no branch f in n[two] at g=f, n=2"]
}

test "a difference is found even if it hides in the other branch's own choices" {
  expect found(
    `{g, select, f {a} other {{k, select, x {a} other {b}}}}`,
    `{k, select, x {} other {}}`,
  ) == ["no branch f in k[other] at g=f, k=other"]
}

test "a difference is found even if it's only a word's place around another choice" {
  english =
    `{g, select, f {{who}} other {}}{k, select, x {} other {: }}{g, select, f {} other {{who}}}`
  expect found(english, `{who}{k, select, x {} other {}}`)
    == ["no branch f in k[other] at g=f, k=other"]
}

test "an exact number needs a branch that covers just that number" {
  english = `{n, plural, =0 {none} =12 {a dozen} one {an item} other {items}}`
  expect found(english, six) == ["no branch =12 in n[many] at n=12"]
  expect found(english, six.replace("zero \{0}", "=12 \{}"))
    == ["no Arabic zero in n[other] at n=0"]
}

test "an exact number that reads like another form needs a branch, however it's nested" {
  english = each(
    `{g, select, f {{n, plural, =1 {one} other {some}}} `
      + `other {{n, plural, =12 {a box} one {a box} other {some}}}}`,
    `{n, plural, =1 {{g, select, f {one} other {a box}}} `
      + `=12 {{g, select, f {some} other {a box}}} other {some}}`,
  )
  expect found(english, "\{g, select, f \{{six}} other \{{six}}}")
    == ["no branch =12 in g[other] n[many] at g=other, n=12"]
}

test "a plural that's left out is reported once" {
  expect found(items, "") == ["no plural in whole message at n=0"]
  expect found(`{n, plural, =0 {none} one {sheep} other {sheep}}`, "")
    == ["no plural in whole message at n=0"]
  expect found(`{n, plural, one {sheep} other {sheep}}`, "")
    == ["no plural in whole message at n=0"]
  expect found(items, "\{g, select, f \{} other \{{six}}}") == ["no plural in g[f] at g=f, n=0"]
}

test "Arabic ordinals have one form, so they need no choice" {
  expect found(`{n, selectordinal, one {#st} two {#nd} few {#rd} other {#th}}`, `{n}`) == []
  expect found(`{n, selectordinal, one {#st} two {#nd} other {#th}}`, `{n}`)
    == ["no English few in n[other] at n=3"]
}

test "an ordinal doesn't stand in for a plural" {
  expect found(items, `{n, selectordinal, other {}}`) == ["no plural in whole message at n=0"]
}

test "a plural in one branch doesn't make an ordinal in another need a choice" {
  place = `{n, selectordinal, one {st} two {nd} few {rd} other {th}}`
  english = "\{g, select, f \{{items}} other \{{place}}}"
  arabic = "\{g, select, f \{{six}} other \{}}"
  expect found(english, arabic) == []
  expect found(english.replace("two \{nd}", "=9 \{last} two \{nd}"), arabic)
    == ["no branch =9 in g[other] at g=other, n=9"]
}

const english_row = row_of(items.replace(`{n,`, `{n@,`), " ")
const arabic_row = row_of(six.replace(`{n,`, `{n@,`), " ")

fn by_gender(row: Str) -> Text { "\{g, select, f \{She {row}} other \{He {row}}}" }

test "twenty plurals between two selects don't multiply when the Arabic lacks the select" {
  english = `{g, select, f {She} other {He}}` + english_row + `{g, select, f {her} other {them}}`
  expect found(english, arabic_row).map(line => line.cut(',').0)
    == ["no branch f in whole message at g=f"]
}

test "twenty plurals inside a select don't multiply when they match" {
  (english, arabic) = (by_gender(english_row), by_gender(arabic_row))
  expect found(english, arabic) == []
}

test "twenty plurals inside a select don't multiply when the Arabic lacks the select" {
  expect found(by_gender(english_row), arabic_row).map(line => line.cut(',').0)
    == ["no branch f in whole message at g=f"]
}

test "when_is_unmatched holds in just the cases where a distinction is unmatched" (seed: u64) {
  var rng = random.new(seed)
  cases = random_pairs.cases_of(random_pairs.any_pair(edit rng))
  (first, open, closed) = (cases.first(), Set.of(cases.samples.keys()), Set<Text>())
  for distinction in english_distinctions(cases) {
    var diagram = Diagram.new(cases, Family { values: first, open })
    condition = distinction.when_is_unmatched(cases, edit diagram)
    for values in cases.list() {
      is_unmatched = distinction.is_unmatched(cases, values)
      expect diagram.is_always(condition, is_unmatched, Family { values, open: closed })
    }
  }
}

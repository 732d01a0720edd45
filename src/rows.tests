// A summary has a row of plurals, one for each thing that it counts. Trying every combination of
// twenty counts would never end. So these tests pass only if the search rules a problem out, leaves
// the counts out of its scope, or works out its cases with a diagram.
import random { Rng }
import ./copies
import ./fixtures { found, numbered, row_of }

type Gender = absent | around_the_row | around_each_plural | inside_each_plural

data Summary {
  gender: Gender,
  has_line_breaks: Bool,
  isolates_each_count: Bool,
  isolates_each_plural: Bool,
  shows_one_unit: Bool,
  leaves_out_zeros: Bool,
}

fn isolated(text: Str, is_wanted: Bool) -> Text {
  if is_wanted { "\u{2068}{text}\u{2069}" } else { text }
}

fn by_gender(body: fn(Str) -> Text) -> Text {
  "\{g, select, f \{{body("her")}} other \{{body("his")}}}"
}

fn Summary.plural(self, forms: Str, owner: fn() -> Text) -> Text {
  unit = if @shows_one_unit { `{unit}` } else { "things" }
  ending = if @has_line_breaks and not @isolates_each_plural { "\n" } else { ", " }
  body = "{isolated("#", @isolates_each_count)} of {owner()} {unit}{ending}"
  branches = forms.words().map(form => "{form} \{{body}}").join(" ")
  zero = if @leaves_out_zeros { "" } else { body }
  isolated("\{n@, plural, =0 \{{zero}} {branches}}", @isolates_each_plural)
}

fn Summary.source(self, forms: Str) -> Text {
  match @gender {
    :absent => row_of(@plural(forms, () => "the"), "")
    :around_the_row => by_gender(owner => row_of(@plural(forms, () => owner), ""))
    :around_each_plural => row_of(by_gender(owner => @plural(forms, () => owner)), "")
    :inside_each_plural => row_of(@plural(forms, () => by_gender(owner => owner)), "")
  }
}

fn Summary.english(self) -> Text { @source("one other") }
fn Summary.arabic(self) -> Text { @source("one two few many other") }

const nestings: [Gender; 3] = [:around_the_row, :around_each_plural, :inside_each_plural]

test "a summary matches its translation, however each is nested" (summary: Summary) {
  gender = if summary.gender is :absent { Gender.absent } else { each(nestings) }
  expect found(Summary { ..summary, gender }.english(), summary.arabic()) == []
}

test "a summary that lacks gender is reported once" (summary: Summary) {
  arabic = Summary { ..summary, gender: :absent, leaves_out_zeros: false }
  english = Summary { ..arabic, gender: each(nestings) }
  expect found(english.english(), arabic.arabic()).map(line => line.cut(',').0)
    == ["no branch f in whole message at g=f"]
}

test "a copy of a summary is found however each is nested, unless its end differs" (
  summary: Summary,
) {
  (english, arabic) = (
    Summary { ..summary, gender: each(nestings) }.english(),
    Summary { ..summary, gender: :inside_each_plural }.arabic(),
  )
  expect copies.is_untranslated(fixtures.cases_of(english, arabic))
  (before, some(after)) = arabic.cut_last('i') else panic("the row has text")
  expect not copies.is_untranslated(fixtures.cases_of(english, "{before}I{after}"))
}

// This row has no text outside its choices, so it's blank in a great many cases.
fn badges(text: Str) -> Text {
  row_of("\{k@, select, yes \{{text}} no \{} unsure \{ } other \{}}", "")
}

test "a row that's mostly blank matches its translation" {
  expect found(badges("a"), each(badges("x"), by_gender(badges))) == []
}

// Five of Arabic's six forms take each `other`, so there are 5^20 ways to the words.
test "deeply nested plurals have an empty case just if the Arabic loses their words" {
  nested = row_of(`{n@, plural, one {} other {`, "") + "a" + row_of("}}", "")
  expect empty_branches(nested, nested) == []
  expect empty_branches(nested, "") == ["whole message"]
}

fn empty_branches(english: Str, arabic: Str) -> List<Text> {
  found(english, arabic).filter_map(line => {
    line.cut_text(" at ").0.strip_prefix("empty in ").map(branch => "{branch}")
  })
}

test "a summary that wasn't translated is one empty case" (summary: Summary) {
  plain = Summary { ..summary, gender: :absent, shows_one_unit: false, leaves_out_zeros: true }
  expect empty_branches(plain.english(), "") == ["whole message"]
  expect empty_branches(plain.english(), "\{g, select, f \{} other \{{plain.arabic()}}}")
    == ["g[f]"]
}

test "a mostly blank row that wasn't translated is one empty case" {
  expect empty_branches(badges("a"), "") == ["whole message"]
}

type Bold =
  | around_each_count
  | in_each_branch
  | around_each_plural
  | from_each_branch
  | around_the_row

// `zero` is what each plural says for 0, and `few` is what the third one says for that form.
fn bold_row(bold: Bold, forms: Str, zero: Str, few: Str? = none) -> Text {
  (opener, closer) = match bold {
    :in_each_branch => ("<b>", "</b>")
    :from_each_branch => ("<b>", "")
    else => ("", "")
  }

  count = if bold is :around_each_count { "<b>#</b>" } else { "#" }
  items = [none, few].map(own_few => {
    branches = forms.words().map(form => {
      if form == "few" and own_few is some(body) { return "few \{{body}}" }
      "{form} \{{opener}{count} things{closer}}"
    })

    plural = "\{n@, plural, =0 \{{opener}{zero}{closer}} {branches.join(" ")}}"
    match bold {
      :around_each_plural => "<b>{plural}</b>, "
      :from_each_branch => "{plural}</b>, "
      else => "{plural} "
    }
  })

  plurals = row_of(items[0], "", third: items[1])
  if bold is :around_the_row { "<b>{plurals}</b>" } else { plurals }
}

const arabic_forms = "one two few many other"

test "a row with tags matches its translation, wherever they stand" {
  (bold, zero) = (each(Bold.all), each("none", ""))
  arabic = bold_row(bold, arabic_forms, zero)
  english = bold_row(bold, "one other", zero)
  expect found(english, each(arabic, by_gender(_ => arabic)), reads_tags: true) == []
}

fn bold_counts() -> Text {
  row_of("\{n@, plural, one \{<b>#</b> thing} other \{<b>#</b> things}} ", "")
}

// Each plural spells out 0, 1 and 2, so the row has no tag at all for 3^20 of its cases.
test "a row matches a translation that spells out its small counts, and drops their tags" {
  branches = `zero {x} one {y} two {z} few {<b>#</b>} many {<b>#</b>} other {<b>#</b>}`
  arabic = each(
    row_of("\{n@, plural, {branches}} ", ""),
    numbered("\{n@, plural, {branches}} ").reversed().join(""),
    row_of(by_gender(_ => "\{n@, plural, {branches}} "), ""),
  )
  expect found(bold_counts(), arabic, reads_tags: true) == []
}

test "a mostly blank row with tags matches itself" {
  row = each(badges("<b>a</b>"), "<b>{badges("a")}</b>", badges("<b></b>"))
  expect found(row, row, reads_tags: true) == []
}

fn tag_faults(english: Str, arabic: Str) -> List<Text> {
  found(english, arabic, reads_tags: true).map(line => line.cut_text(" at ").0)
}

test "one branch's mistake with a tag is found in a row" {
  (few, expected) = each(
    ("<b>#", "unclosed <b>"),
    ("#</b>", "stray </b>"),
    ("<b></b>#", "empty <b>"),
    ("<i>#</i>", "unknown <i>"),
  )
  english = bold_row(:in_each_branch, "one other", "none")
  expect tag_faults(english, bold_row(:in_each_branch, arabic_forms, "none", few))
    == ["{expected} in n3[few]"]
}

test "a row that has lost all its tags is reported once" {
  english = bold_row(each(Bold.all), "one other", "<b>none</b>")
  arabic = bold_row(:around_the_row, arabic_forms, "none").replace("<b>", "").replace("</b>", "")
  expect tag_faults(english, arabic) == ["lost <b> in whole message"]
}

test "a row that lost its tags and spells out small counts is reported where it shows a count" {
  branches = `zero {x} one {y} two {z} few {#} many {#} other {#}`
  faults = tag_faults(bold_counts(), row_of("\{n@, plural, {branches}} ", ""))
  expected = "few many other".words().list().flat_map(form => numbered("lost <b> in n@[{form}]"))
  expect faults.sorted() == expected.sorted()
}

test "a tag that's lost only if the rest of its row is blank is found" {
  english = bold_row(:around_each_count, "one other", "")
  faults = tag_faults(english, bold_row(:around_each_count, arabic_forms, "", few: "#"))
  expect faults is [fault]
    and fault.starts_with("lost <b> in n1[=0] n10[=0]")
    and fault.contains("n3[few]")
}

// The English and a correct Arabic for it. `@` in a name stands for its place in the row.
data Translation { english: Text, arabic: Text }

const leaves: [Str; 6] = ["", "a", "b", `{who}`, `<b>{who}</b>`, `{who@}`]

// Returns words, or a choice by one of the names with more inside. All the items of a row share g
// and total, and each has its own n@ and s@.
fn random_item(edit rng: Rng, names: [Str], choice_chance: F64) -> Translation {
  if names.is_empty() or not rng.chance(choice_chance) {
    leaf = leaves[rng.below(leaves.size)]
    return Translation { english: leaf, arabic: leaf }
  }

  name = names[rng.below(names.size)]
  inner = if names.size > 3 { names.filter(other => other != name) } else { [] }
  var bodies = List.filled_by(3, _ => random_item(edit rng, inner, 0.5))
  if rng.chance(0.25) { bodies = List.filled(3, bodies[0]) }
  if name is "g" | "s@" {
    return Translation {
      english: "\{{name}, select, f \{{bodies[0].english}} other \{{bodies[1].english}}}",
      arabic: "\{{name}, select, other \{{bodies[1].arabic}} f \{{bodies[0].arabic}}}",
    }
  }

  (one, other, has_zero) = (bodies[0], bodies[1], rng.chance(0.5))
  zero = if has_zero { bodies[2] } else { other }
  count = if rng.chance(0.5) { "#" } else { "<b>#</b>" }
  small = if rng.chance(0.5) { count } else { "x" }
  exact = if has_zero { "=0 \{{zero.english}}" } else { "" }
  large = "few many other".words().map(form => "{form} \{{count}{other.arabic}}").join(" ")
  Translation {
    english: "\{{name}, plural, {exact} one \{{count}{one.english}} "
      + "other \{{count}{other.english}}}",
    arabic: "\{{name}, plural, zero \{{small}{zero.arabic}} one \{{small}{one.arabic}} "
      + "two \{{small}{other.arabic}} {large}}",
  }
}

fn random_row(edit rng: Rng) -> Translation {
  item = random_item(edit rng, ["n@", "s@", "g", "total"], 1.0)
  separator = if rng.chance(0.75) { ", " } else { "" }
  Translation {
    english: row_of(item.english + separator, ""),
    arabic: row_of(item.arabic + separator, ""),
  }
}

test "any correct row matches, whatever its items share" (seed: u64, reads_tags: Bool) {
  var rng = random.new(seed)
  for _ in 0..5 {
    correct = random_row(edit rng)
    expect found(correct.english, correct.arabic, reads_tags: reads_tags) == []
  }
}

// Returns words that only show if two or three selects or plurals, one inside another, all allow
// it. Its names come from a pool that other clauses share.
fn random_clause(edit rng: Rng) -> Translation {
  words = if rng.chance(0.8) { "a" } else { " " }
  var clause = Translation { english: words, arabic: words }
  for number in Set.of(List.filled_by(rng.between(2, 3), _ => rng.below(120))) {
    clause = if number % 4 > 0 {
      Translation {
        english: "\{s{number}, select, true \{{clause.english}} other \{}}",
        arabic: "\{s{number}, select, true \{{clause.arabic}} other \{}}",
      }
    } else {
      branches = arabic_forms.words().map(form => "{form} \{{clause.arabic}}").join(" ")
      Translation {
        english: "\{n{number}, plural, =0 \{} one \{{clause.english}} other \{{clause.english}}}",
        arabic: "\{n{number}, plural, zero \{} {branches}}",
      }
    }
  }

  clause
}

test "optional clauses match an Arabic that has them all, in any order and among others" (
  seed: u64,
  reads_tags: Bool,
) {
  var rng = random.new(seed)
  var clauses = List.filled_by(100, _ => random_clause(edit rng))
  english = clauses.first_items(rng.between(50, 100)).map(clause => clause.english).join("")
  rng.shuffle(edit clauses)
  expect found(english, clauses.map(clause => clause.arabic).join(""), reads_tags: reads_tags) == []
}

// The Arabic has total outside each item's own select, and the English has it in one branch of
// that.
test "a row matches one whose items nest their own choices and a shared one differently" {
  pages = `{total, plural, one {a page} other {pages}}`
  english = "\{n@, plural, one \{\{s@, select, f \{{pages}} other \{}}} other \{}}, "
  by_total = "zero {arabic_forms}".words().map(form => "{form} \{\{s@, select, f \{x} other \{}}}")
  arabic = "\{n@, plural, zero \{} one \{\{total, plural, {by_total.join(" ")}}} two \{} few \{} "
    + "many \{} other \{}}, "
  rows = [english, arabic].map(item => numbered(item, 40).join(""))
  expect found(rows[0], rows[1]) == []
}

// The Arabic lacks one branch of u, for which the English has its own words at each end of the row.
test "a branch that's missing around any correct row is reported once, if it reads differently" (
  seed: u64,
) {
  var rng = random.new(seed)
  six = "\{u, plural, {"zero {arabic_forms}".words().map(form => "{form} \{.}").join(" ")}}"
  gaps = [
    (`{u, select, true {OWN} other {REST}}`, ".", "no branch true in whole message"),
    (`{u, plural, =5 {OWN} one {REST} other {REST}}`, `SIX`, "no branch =5 in u[few]"),
    (`{u, plural, one {OWN} other {REST}}`, `{h, select, x {.} other {SIX}}`, "no plural in h[x]"),
  ]

  for (choice, in_arabic, expected) in gaps {
    correct = random_row(edit rng)
    words = List.filled_by(2, _ => ("!".repeat(rng.below(3)), "!".repeat(rng.below(3))))
    ends = words.map(((own, rest)) => choice.replace("OWN", own).replace("REST", rest))
    lines =
      found("{ends[0]}{correct.english}.{ends[1]}", correct.arabic + in_arabic.replace("SIX", six))
    is_reworded = words.any(((own, rest)) => own != rest)
    expect lines.map(line => line.cut_text(" at ").0) == if is_reworded { [expected] } else { [] }
  }
}

test "a correct row may open a mark in each branch, and close it after the choice" {
  branches = "zero {arabic_forms}".words().map(form => "{form} \{\u{2068}#}").join(" ")
  expect found(bold_counts(), row_of("\{n@, plural, {branches}}\u{2069} ", "")) == []
}

// Every plural of the row leads to a choice by g, and so takes part in naming its branch.
test "one mistake in a choice that the whole row shares is reported once" {
  (mistake, expected) = each(
    ("\u{2068}a", "unclosed Arabic FSI in g[f]"),
    (`{whom}`, `unknown {whom} in g[f]`),
    ("", "empty in g[f]"),
  )

  gender = "\{g, select, f \{{mistake}} other \{a}}"
  branches = "zero {arabic_forms}".words().map(form => "{form} \{{gender}}").join(" ")
  english = row_of("\{n@, plural, one \{a} other \{b}}", "")
  lines = found(english, row_of("\{n@, plural, {branches}} ", ""))
  expect lines.map(line => line.cut_text(" at ").0) == [expected]
}

// These add up even when they're tried one by one, so a diagram mustn't make them slower.
test "a long select with a choice in each branch may have a mistake in each" {
  messages = [`{who}`, "x"].map(words => {
    branches = List.filled_by(100, at => "v{at} \{\{r{at}, select, a \{{words}} other \{y}}}")
    "\{c, select, {branches.join(" ")} other \{z}}"
  })

  expect found(messages[0], messages[1]).map(line => "{line.cut_text(" at ").0}").sorted()
    == List.filled_by(100, at => "lost \{who} in c[v{at}] r{at}[a]").sorted()
}

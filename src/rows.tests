// A summary has a row of plurals, one for each thing that it counts. Trying every combination of
// twenty counts would never end, so these tests pass only if the search takes them one at a time.
import ./fixtures { found }

type Gender = absent | around_the_row | around_each_plural | inside_each_plural

data Summary {
  gender: Gender,
  has_line_breaks: Bool,
  isolates_each_count: Bool,
  isolates_each_plural: Bool,
  shows_one_unit: Bool,
  leaves_out_zeros: Bool,
}

fn isolated(text: Str, is_wanted: Bool) -> Text {
  if is_wanted { "\u{2068}{text}\u{2069}" } else { text }
}

fn by_gender(body: fn(Str) -> Text) -> Text {
  "\{g, select, f \{{body("her")}} other \{{body("his")}}}"
}

fn Summary.plural(self, at: Int, forms: Str, owner: fn() -> Text) -> Text {
  unit = if @shows_one_unit { `{unit}` } else { "things" }
  ending = if @has_line_breaks and not @isolates_each_plural { "\n" } else { ", " }
  body = "{isolated("#", @isolates_each_count)} of {owner()} {unit}{ending}"
  branches = forms.words().map(form => "{form} \{{body}}").join(" ")
  zero = if @leaves_out_zeros { "" } else { body }
  isolated("\{n{at}, plural, =0 \{{zero}} {branches}}", @isolates_each_plural)
}

fn Summary.source(self, forms: Str) -> Text {
  match @gender {
    :absent => row(at => @plural(at, forms, () => "the"))
    :around_the_row => by_gender(owner => row(at => @plural(at, forms, () => owner)))
    :around_each_plural => row(at => by_gender(owner => @plural(at, forms, () => owner)))
    :inside_each_plural => row(at => @plural(at, forms, () => by_gender(owner => owner)))
  }
}

fn row(item: fn(Int) -> Text) -> Text { List.filled_by(20, item).join("") }

fn Summary.english(self) -> Text { @source("one other") }
fn Summary.arabic(self) -> Text { @source("one two few many other") }

const nestings: [Gender; 3] = [:around_the_row, :around_each_plural, :inside_each_plural]

test "a summary matches its translation, however each is nested" (summary: Summary) {
  gender = if summary.gender is :absent { Gender.absent } else { each(nestings) }
  expect found(Summary { ..summary, gender }.english(), summary.arabic()) == []
}

test "a summary that lacks gender is reported once" (summary: Summary) {
  arabic = Summary { ..summary, gender: :absent, leaves_out_zeros: false }
  english = Summary { ..arabic, gender: each(nestings) }
  expect found(english.english(), arabic.arabic()).map(line => line.cut(',').0)
    == ["no branch f in whole message at g=f"]
}

// This row has no text outside its choices, so it's blank in a great many cases.
fn badges(text: Str) -> Text {
  row(at => "\{k{at}, select, yes \{{text}} no \{} unsure \{ } other \{}}")
}

test "a row that's mostly blank matches its translation" {
  expect found(badges("a"), each(badges("x"), by_gender(badges))) == []
}

fn empty_branches(english: Str, arabic: Str) -> List<Text> {
  found(english, arabic).filter_map(line => {
    line.cut_text(" at ").0.strip_prefix("empty in ").map(branch => "{branch}")
  })
}

test "a summary that wasn't translated is one empty case" (summary: Summary) {
  plain = Summary { ..summary, gender: :absent, shows_one_unit: false, leaves_out_zeros: true }
  expect empty_branches(plain.english(), "") == ["whole message"]
  expect empty_branches(plain.english(), "\{g, select, f \{} other \{{plain.arabic()}}}")
    == ["g[f]"]
}

test "so is a row that's mostly blank" {
  expect empty_branches(badges("a"), "") == ["whole message"]
}

import random { Rng }
import ./fixtures { arabic_form, cases_of, found }
import ./forms
import ./message { Value }
import ./plurals
import ./random_pairs
import ./syntax

// The model is a pair of grids, with a cell for each gender and each plural branch. It knows
// nothing of trees or samples, and just tries every number.
data Cell { is_reworded: Bool, shows_count: Bool, shows_who: Bool, leaves_mark_open: Bool }
data Grid { has_female: Bool, has_key: [Bool; 7], cells: [[Cell; 8]; 2] }

const keys: [Str; 8] = ["=0", "=7", "zero", "one", "two", "few", "many", "other"]
const genders: [Str; 2] = ["female", "other"]
const max_count = 220

fn Cell.source(self) -> Text {
  var source: Text = if @is_reworded { "b" } else { "a" }
  if @shows_count { source.add("#") }
  if @shows_who { source.add(`{who}`) }
  if @leaves_mark_open { source.add("\u{2067}") }
  source
}

fn Grid.select(self, body: fn(Int) -> Text) -> Text {
  female = if @has_female { "female \{{body(0)}}" } else { "" }
  "\{g, select, {female} other \{{body(1)}}}"
}

fn Grid.plural(self, body: fn(Int) -> Text) -> Text {
  columns = [0, 1, 2, 3, 4, 5, 6, 7].filter(column => column == 7 or @has_key[column])
  "\{n, plural, {columns.map(column => "{keys[column]} \{{body(column)}}").join(" ")}}"
}

fn Grid.source(self, is_gender_outside: Bool) -> Text {
  if is_gender_outside {
    return @select(row => @plural(column => @cells[row][column].source()))
  }

  @plural(column => @select(row => @cells[row][column].source()))
}

fn form_name(is_arabic: Bool, n: Int) -> Text {
  if is_arabic { "{arabic_form(n)}" } else if n == 1 { "one" } else { "other" }
}

fn Grid.row(self, is_female: Bool) -> Int {
  if is_female and @has_female { 0 } else { 1 }
}

fn Grid.column(self, is_arabic: Bool, n: Int) -> Int {
  if n == 0 and @has_key[0] { return 0 }
  if n == 7 and @has_key[1] { return 1 }
  form = form_name(is_arabic, n)
  [2, 3, 4, 5, 6].find_where(column => @has_key[column] and keys[column] == form).map(at => at + 2)
    else 7
}

// Returns what's wrong when the app passes these values.
fn model_problems(english: Grid, arabic: Grid, is_female: Bool, n: Int) -> List<Problem> {
  (row, column) = (english.row(is_female), english.column(false, n))
  arabic_column = arabic.column(true, n)
  (source, target) =
    (english.cells[row][column], arabic.cells[arabic.row(is_female)][arabic_column])
  is_one_number = keys[arabic_column] is "=0" | "=7" | "zero" | "one" | "two"
  lacks_form = arabic_column == 7 and arabic_form(n) != :other

  var problems = List<Problem>()
  if n == 1 and column == 7 { problems.push(missing(:english, :one)) }
  if lacks_form { problems.push(missing(:arabic, arabic_form(n))) }
  if row == 0 and not arabic.has_female and source != english.cells[1][column] {
    problems.push(:missing_distinction(:word("g", "female")))
  }

  is_special = source != english.cells[row][7]  // In English, 0 and 7 are both `other`.
  if column <= 1 and is_special and not is_one_number and not lacks_form {
    problems.push(:missing_distinction(:number("n", n)))
  }

  if source.shows_count and not target.shows_count and not is_one_number {
    problems.push(:lost(syntax.Placeholder { name: "n" }))
  }

  who = syntax.Placeholder { name: "who" }
  if source.shows_who and not target.shows_who { problems.push(:lost(who)) }
  if target.shows_who and not english.source(true).contains("who") { problems.push(:unknown(who)) }
  if source.leaves_mark_open { problems.push(:bad_mark(:english, :unclosed(:rli))) }
  if target.leaves_mark_open { problems.push(:bad_mark(:arabic, :unclosed(:rli))) }
  problems
}

fn missing(language: plurals.Language, form: plurals.Form) -> Problem {
  :missing_form(language, forms.NeededForm { name: "n", kind: :cardinal, offset: 0, form })
}

fn Finding.is_selected_by(self, english: Grid, arabic: Grid, is_female: Bool, n: Int) -> Bool {
  is_arabic = @message.language is :arabic
  grid = if is_arabic { arabic } else { english }
  selected = ["g {genders[grid.row(is_female)]}", "n {keys[grid.column(is_arabic, n)]}"]
  @branch.all(step => selected.has("{step.name} {step.key}"))
}

test "the findings are true, and cover all that the model finds" (
  english: Grid,
  arabic: Grid,
  nestings: (Bool, Bool),
) {
  all_found = findings(cases_of(english.source(nestings.0), arabic.source(nestings.1)))
  for finding in all_found {
    is_female = finding.sample.get("g") == Value.word("female")
    some(:count(n)) = finding.sample.get("n") else panic("every sample has a count")
    expect model_problems(english, arabic, is_female, n).has(finding.problem)
    expect finding.is_selected_by(english, arabic, is_female, n)
  }

  for is_female in [true, false] {
    for n in 0..max_count {
      for expected in model_problems(english, arabic, is_female, n) {
        expect all_found.any(finding => {
          finding.problem == expected and finding.is_selected_by(english, arabic, is_female, n)
        })
      }
    }
  }
}

test "turning either message inside out changes no finding" (english: Grid, arabic: Grid) {
  expected = found(english.source(true), arabic.source(true))
  expect found(english.source(true), arabic.source(false)) == expected
  expect found(english.source(false), arabic.source(true)) == expected
  expect found(english.source(false), arabic.source(false)) == expected
}

// Messages of any shape are written from a list of these, which is easier to generate than a tree.
table Token        | source: Str         | is_choice: Bool {
  text             | "a"                 | false
  who              | `{who}`             | false
  count            | `{n}`               | false
  open_isolate     | "\u{2067}"          | false
  close_isolate    | "\u{2069}"          | false
  line_break       | "\n"                | false
  by_gender        | `{g, select, f {`   | true
  by_kind          | `{k, select, x {`   | true
  by_count         | `{n, plural, one {` | true
  by_exact_count   | `{n, plural, =3 {`  | true
  end_branch       | ""                  | false
  end_branch_again | ""                  | false
}

fn source_of(tokens: [Token]) -> Text {
  var source = "", closers = List<Str>()
  for token in tokens {
    source.add(token.source)
    if token.is_choice { closers.extend(["}}", `} other {`]) }
    if token is :end_branch | :end_branch_again { source.add(closers.pop() else "") }
  }

  source + closers.reversed().join("")
}

test "skipping names and numbers hides no problem" (english: [Token; 12], arabic: [Token; 12]) {
  cases = cases_of(source_of(english), source_of(arabic))
  all_found = findings(cases)
  for finding in all_found { expect finding.problem.occurs(cases, finding.sample) }

  for (g, k) in [("f", "x"), ("f", "other"), ("other", "x"), ("other", "other")] {
    for n in [0, 1, 2, 3, 4, 10, 11, 99, 100, 102, 103, 111] {
      var values: Values =
        Map.of_pairs([("g", Value.word(g)), ("k", Value.word(k)), ("n", Value.count(n))])
      values.retain((name, _) => cases.samples.has(name))
      for suspect in problem.suspects(cases).filter(each => each.occurs(cases, values)) {
        expect all_found.any(finding => {
          trail = finding.message.trail(values)
          finding.problem == suspect and finding.branch.all(step => trail.has(step))
        })
      }
    }
  }
}

test "a branch with no plural isn't taken for its neighbor's plural branch" {
  arabic = `{g, select, f {{n, plural, =3 {} other {}}} other {}}.`
  expect found(`{n}`, arabic, fixtures.table_with("ar cardinal other"))
    == [`lost {n} in g[f] n[other] at g=f, n=0`, `lost {n} in g[other] at g=other, n=0`]
}

test "the findings' order doesn't follow the message's" {
  expect found(`{b}{a}`, "") == found(`{a}{b}`, "")
}

// Most of the model's messages are too small for a diagram, so this ties that search to it.
test "a diagram gives the same findings as trying each case, in the same order" (seed: u64) {
  var rng = random.new(seed)
  for _ in 0..5 {
    cases = random_pairs.cases_of(random_pairs.any_pair(edit rng))
    for suspect in problem.suspects(cases) {
      scope = scope_of(suspect, cases)
      by_diagram = findings_by_diagram(suspect, cases, scope)
      expect by_diagram.map(finding => (finding.branch, finding.sample))
        == findings_by_trial(suspect, cases, scope).map(finding => (finding.branch, finding.sample))
    }
  }
}

// Returns a row of selects with mostly blank branches. Each has a branch for up to `most` words.
fn random_selects(edit rng: Rng, names: [Str], most: Int, depth: Int) -> Text {
  if depth == 0 { return ["", " ", "a"][rng.below(3)] }
  var source = ""
  for _ in 0..rng.between(1, 2) {
    words = Set.of(List.filled_by(rng.between(0, most), _ => "v{rng.below(6)}")).keys() + ["other"]
    branches = words.map(word => {
      "{word} \{{random_selects(edit rng, names, most, if rng.chance(0.2) { depth - 1 } else { 0 })}}"
    })

    source.add("\{{names[rng.below(names.size)]}, select, {branches.join(" ")}}")
  }

  source
}

test "leaving out values that are alike changes no empty case, nor its sample" (seed: u64) {
  var rng = random.new(seed)
  for _ in 0..10 {
    english = random_selects(edit rng, ["c", "d", "e"], 6, 2)
    cases = cases_of(english, random_selects(edit rng, ["b", "d", "e"], 2, 2))
    scope = scope_of(:empty_case, cases)
    results = [scope, Scope { varied: scope.varied }].map(tried => {
      findings_by_trial(:empty_case, cases, tried).map(finding => (finding.branch, finding.sample))
    })

    expect results[0] == results[1]
  }
}

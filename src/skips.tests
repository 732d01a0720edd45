// The search only varies the names that it takes to decide a question, and so would miss a problem
// if it left one out. These tests try every case, and expect any two that agree on those names to
// have the same answer. A wrong skip needs just the right shape, so they try every small message
// too.
import random { Rng }
import ./blanks
import ./cases { Cases }
import ./conditions { Diagram }
import ./direction
import ./fixtures { every_case, ranges_of }
import ./marks_model { Symbol }
import ./message { Message, Value, Values }
import ./problem
import ./random_pairs
import ./reach { Family }
import ./rewording
import ./syntax

// `answers` has one for each of the cases.
fn are_enough<T: Equal>(deciders: Set<Text>, cases: [Values], answers: [T]) -> Bool {
  var first_like = Map<List<Value?>, Int>()
  for at, values in cases {
    first = first_like.get_or_insert(deciders.keys().map(name => values.get(name)), at)
    if answers[first] != answers[at] { return false }
  }

  true
}

fn words(all: Str) -> List<Value> { all.words().map(word => Value.word(word)) }

// Returns every message of `size` pieces, each of which is a leaf or a select with two branches.
// Each select's name is left as `?`.
fn every_shape(leaves: [Str], size: Int) -> List<Text> {
  if size == 0 { return [""] }
  var shapes = every_shape(leaves, size - 1).flat_map(rest => leaves.map(leaf => leaf + rest))
  for inside in 0..size {
    rests = every_shape(leaves, size - 1 - inside)
    for in_first in 0..=inside {
      seconds = every_shape(leaves, inside - in_first)
      for first in every_shape(leaves, in_first) {
        for second in seconds {
          shapes.append(rests.map(rest => "\{?, select, x \{{first}} other \{{second}}}{rest}"))
        }
      }
    }
  }

  shapes
}

fn random_shape(edit rng: Rng, leaves: [Str], depth: Int) -> Text {
  var shape = ""
  for _ in 0..rng.below(4) {
    if depth > 0 and rng.chance(0.5) {
      first = random_shape(edit rng, leaves, depth - 1)
      second = random_shape(edit rng, leaves, depth - 1)
      shape.add("\{?, select, x \{{first}} other \{{second}}}")
    } else {
      shape.add(leaves[rng.below(leaves.size)])
    }
  }

  shape
}

// Gives each select a name of its own, until there are five. Returns the message and all its cases.
fn named(shape: Str, like: Message) -> (Message, List<Values>) {
  var source = "", names = Set<Text>()
  for at, piece in shape.split('?').list() {
    if at > 0 {
      name = "k{at % 5}"
      names.add(name)
      source.add(name)
    }

    source.add(piece)
  }

  cases = every_case(names.keys().map(name => (name, words("x other"))))
  (Message { ..like, parts: syntax.parse(source).parts }, cases)
}

fn decides_marks(shape: Str, like: Message) -> Bool {
  (message, cases) = named(shape, like)
  possible = direction.possible_faults(message).keys()
  faults = cases.map(values => possible.map(fault => direction.has_fault(message, values, fault)))
  are_enough(direction.deciders(message), cases, faults)
}

test "no name that decides a mark's fault is skipped, in any message of up to five pieces" {
  set_time_limit(120s)
  like = fixtures.arabic("")
  (opener, closer, line_break, between) = each(
    (Symbol.rli, Symbol.pdi, "\n", ""),
    (Symbol.lri, Symbol.pdi, "\r", "a"),
    (Symbol.fsi, Symbol.pdi, "\u{2029}", " "),
    (Symbol.rle, Symbol.pdf, "\u{85}", ""),
    (Symbol.lre, Symbol.pdf, "\u{1C}", "a"),
    (Symbol.rlo, Symbol.pdf, "\u{1D}", Symbol.rlm.text),
    (Symbol.lro, Symbol.pdf, "\u{1E}", `{who}`),
  )

  for shape in every_shape([opener.text, closer.text, line_break], each(0..=5)) {
    expect decides_marks(shape.replace(`{?`, between + `{?`), like)
  }
}

test "no name that decides a mark's fault is skipped, in a large mix of embeddings and isolates" (
  seed: u64,
) {
  var rng = random.new(seed)
  like = fixtures.arabic("")
  leaves = [Symbol.rli, :pdi, :rle, :pdf, :line_feed, :a].map(symbol => symbol.text)
  for _ in 0..20 {
    shape = random_shape(edit rng, leaves, 3)
    expect decides_marks(shape, like)
  }
}

// Each of these differs from another in just one way: its name, its kind, its offset, its keys, or
// their order. `@` stands for a branch's contents.
const choices: [Str; 10] = [
  `{k, select, x {@} other {@}}`,
  `{j, select, x {@} other {@}}`,
  `{k, select, y {@} other {@}}`,
  `{k, select, x {@} y {@} other {@}}`,
  `{k, select, y {@} x {@} other {@}}`,
  `{n, plural, one {@} other {@}}`,
  `{n, selectordinal, one {@} other {@}}`,
  `{n, plural, offset:1 one {@} other {@}}`,
  `{n, plural, =2 {@} other {@}}`,
  `{m, plural, one {@} other {@}}`,
]

fn cases_of_choices() -> List<Values> {
  counts = [1, 2, 21].map(count => Value.count(count))
  every_case([("j", words("x other")), ("k", words("x y other")), ("m", counts), ("n", counts)])
}

// A message as the search has it once a gender is given, and its wording in each case.
data Reading { source: Text, parts: List<syntax.Part>, wordings: List<List<syntax.Part>> }

fn Reading.new(source: Str, like: Message, cases: [Values]) -> Reading {
  message = Message { ..like, parts: syntax.parse(source).parts }
  parts = rewording.given(message, "g", :word("f"))
  Reading { source, parts, wordings: cases.map(values => message.wording(values)) }
}

fn decides_sameness(a: Reading, b: Reading, cases: [Values]) -> Bool {
  are_same = List.filled_by(cases.size, at => a.wordings[at] == b.wordings[at])
  are_enough(rewording.deciders(a.parts, b.parts), cases, are_same)
}

fn every_filling(template: Str, fillers: [Str]) -> List<Text> {
  (before, some(after)) = template.cut('@') else return [template]
  every_filling(after, fillers).flat_map(rest => fillers.map(filler => "{before}{filler}{rest}"))
}

test "no name that decides whether two wordings differ is skipped, for any text or one choice" {
  set_time_limit(120s)
  (like, cases) = (fixtures.english(""), cases_of_choices())
  templates = choices[..].map(choice => "{choice}@") + ["@@@"]
  readings = templates
    .flat_map(template => every_filling(template, ["", "a", "b"]))
    .map(source => Reading.new(source, like, cases))
  a = readings[each(0..readings.size)]
  for b in readings { expect decides_sameness(a, b, cases) }
}

// Returns two messages that are alike in most places, as two genders' wordings are.
fn random_likes(edit rng: Rng, depth: Int) -> (Text, Text) {
  leaves = ["", "a", "b", "ab", `{who}`]
  var a = "", b = ""
  for _ in 0..rng.between(1, 2) {
    if depth == 0 or rng.chance(0.35) {
      leaf = leaves[rng.below(leaves.size)]
      a.add(leaf)
      b.add(if rng.chance(0.5) { leaf } else { leaves[rng.below(leaves.size)] })
      continue
    }

    insides = List.filled_by(3, _ => random_likes(edit rng, depth - 1))
    choice = choices[rng.below(choices.size)]
    a.add(filled(choice, insides.map(inside => inside.0)))
    b.add(match rng.below(6) {
      0 => insides[0].1
      1 => filled(choices[rng.below(choices.size)], insides.map(inside => inside.1))
      else => filled(choice, insides.map(inside => inside.1))
    })
  }

  (a, b)
}

fn filled(template: Str, fillers: [Text]) -> Text {
  (before, some(after)) = template.cut('@') else return template
  before + fillers[0] + filled(after, fillers[1..])
}

test "no name that decides whether two wordings differ is skipped, for nested choices or a row" (
  seed: u64,
) {
  var rng = random.new(seed)
  (like, cases) = (fixtures.english(""), cases_of_choices())
  for _ in 0..20 {
    sources = random_likes(edit rng, 2)
    (a, b) = (Reading.new(sources.0, like, cases), Reading.new(sources.1, like, cases))
    expect decides_sameness(a, b, cases) and decides_sameness(b, a, cases)
  }
}

test "two wordings are worked out to differ in just the cases where they do" (seed: u64) {
  var rng = random.new(seed)
  for _ in 0..5 {
    sources = random_likes(edit rng, 2)
    pair = fixtures.cases_of(sources.0 + sources.1, "")
    cases = every_case(ranges_of(pair, pair.samples.keys()))
    (like, open, closed) = (pair.message(:english), Set.of(pair.samples.keys()), Set<Text>())
    (a, b) = (Reading.new(sources.0, like, cases), Reading.new(sources.1, like, cases))
    var diagram = Diagram.new(pair, Family { values: cases[0], open })
    differ = rewording.when_differs(like, a.parts, b.parts, edit diagram)
    for at, values in cases {
      expect diagram.is_always(differ, a.wordings[at] != b.wordings[at], Family {
        values,
        open: closed,
      })
    }
  }
}

// The English chooses by c between two wordings that are mostly alike, and the Arabic may not.
test "no name that decides whether a case is missing is skipped" (seed: u64) {
  var rng = random.new(seed)
  (a, b) = random_likes(edit rng, 1)
  plural = `{c, plural, zero {} one {} two {} few {} many {} other {}}`
  (english, arabic) = each(
    (`{c, select, f {@} other {@}}`, ""),
    (`{c, plural, =5 {@} other {@}}`, plural),
    (`{c, plural, one {@} other {@}}`, "\{h, select, x \{} other \{{plural}}}"),
  )

  pair = fixtures.cases_of(filled(english, [a, b]), arabic)
  cases = every_case(ranges_of(pair, pair.samples.keys()))
  for suspect in problem.suspects(pair) {
    if suspect is :missing_distinction(distinction) and distinction.subject() == "c" {
      answers = cases.map(values => suspect.occurs(pair, values))
      expect are_enough(suspect.scope(pair).varied, cases, answers)
    }
  }
}

// The Arabic may spell out n for 2, but only for some values of h.
test "no name that decides a tag's fault is skipped, nor any case that has it" (seed: u64) {
  var rng = random.new(seed)
  leaves = ["<b>", "</b>", "<b></b>", `<b>{n}</b>`, `<b>{n}</b>`, "<i>", "</i>", "a", `{n}`]
  names = ["j", "k"]
  var sources = List.filled_by(3, _ => random_shape(edit rng, leaves, 2))
  for edit source in sources {
    while source.cut('?') is (before, some(after)) { source = before + names[rng.below(2)] + after }
  }

  spelled = filled(`{h, select, x {{n, plural, =2 {@} other {}}} other {}}@`, sources[1..])
  pair = fixtures.cases_of(sources[0], each(spelled, sources[1]), reads_tags: true)
  cases = every_case(ranges_of(pair, pair.samples.keys()))
  for suspect in problem.suspects(pair).filter(each => each is :tag_fault(_)) {
    answers = cases.map(values => suspect.occurs(pair, values))
    varied = suspect.scope(pair).varied
    var diagram = Diagram.in_reading_order(pair, Family { values: cases[0], open: varied })
    occurs = suspect.when_occurs(pair, edit diagram)
    expect are_enough(diagram.deciders(occurs), cases, answers)

    open = Set.of(pair.samples.keys().filter(_ => rng.chance(0.5)))
    for at, values in cases {
      if not answers[at] { continue }
      var narrower = Diagram.new(pair, Family { values, open })
      expect suspect.when_occurs(pair, edit narrower) is not :no
    }
  }
}

// The Arabic is a message of its own or the English, with most of its words dropped.
fn mostly_blank_pair(edit rng: Rng) -> Frozen<Cases> {
  var pair = random_pairs.random_pair(edit rng)
  if rng.chance(0.5) {
    pair.english.nodes = random_pairs.mostly_blank(edit rng, pair.english.nodes)
  }

  source = if rng.chance(0.5) { pair.english.nodes } else { pair.arabic.nodes }
  pair.arabic.nodes = random_pairs.mostly_blank(edit rng, source)
  random_pairs.cases_of(pair)
}

test "a pair that's taken to be filled has no empty case" (seed: u64) {
  var rng = random.new(seed)
  for _ in 0..10 {
    pair = mostly_blank_pair(edit rng)
    (first, names) = (pair.first(), Set.of(pair.samples.keys()))
    if blanks.is_surely_filled(pair, Family { values: first, open: names }) {
      cases = every_case(ranges_of(pair, names.keys()))
      expect not cases.any(values => blanks.is_empty_case(pair, values))
    }
  }
}

// The search only varies the names that it takes to decide a question, and so would miss a problem
// if it left one out. These tests try every case, and expect any two that agree on those names to
// have the same answer. A wrong skip needs just the right shape, so they try every small message
// too.
import random { Rng }
import ./direction
import ./fixtures
import ./marks_model { Symbol }
import ./message { Message, Value, Values }
import ./syntax

// Returns each way to give the names one of their values.
fn every_case(ranges: [(Text, List<Value>)]) -> List<Values> {
  var cases: List<Values> = [Map()]
  for (name, range) in ranges {
    cases = cases.flat_map(values => range.map(value => {
      var more = copy values
      more[name] = value
      more
    }))
  }

  cases
}

// `answers` has one for each of the cases.
fn are_enough<T: Equal>(deciders: Set<Text>, cases: [Values], answers: [T]) -> Bool {
  var first_like = Map<List<Value?>, Int>()
  for at, values in cases {
    first = first_like.get_or_insert(deciders.keys().map(name => values.get(name)), at)
    if answers[first] != answers[at] { return false }
  }

  true
}

fn words(all: Str) -> List<Value> { all.words().map(word => Value.word(word)) }

// Returns every message of `size` pieces, each of which is a leaf or a select with two branches.
// Each select's name is left as `?`.
fn every_shape(leaves: [Str], size: Int) -> List<Text> {
  if size == 0 { return [""] }
  var shapes = every_shape(leaves, size - 1).flat_map(rest => leaves.map(leaf => leaf + rest))
  for inside in 0..size {
    rests = every_shape(leaves, size - 1 - inside)
    for in_first in 0..=inside {
      seconds = every_shape(leaves, inside - in_first)
      for first in every_shape(leaves, in_first) {
        for second in seconds {
          shapes.append(rests.map(rest => "\{?, select, x \{{first}} other \{{second}}}{rest}"))
        }
      }
    }
  }

  shapes
}

fn random_shape(edit rng: Rng, leaves: [Str], depth: Int) -> Text {
  var shape = ""
  for _ in 0..rng.below(4) {
    if depth > 0 and rng.chance(0.5) {
      first = random_shape(edit rng, leaves, depth - 1)
      second = random_shape(edit rng, leaves, depth - 1)
      shape.add("\{?, select, x \{{first}} other \{{second}}}")
    } else {
      shape.add(leaves[rng.below(leaves.size)])
    }
  }

  shape
}

// Gives each select a name of its own, until there are five. Returns the message and all its cases.
fn named(shape: Str, like: Message) -> (Message, List<Values>) {
  var source = "", names = Set<Text>()
  for at, piece in shape.split('?').list() {
    if at > 0 {
      name = "k{at % 5}"
      names.add(name)
      source.add(name)
    }

    source.add(piece)
  }

  cases = every_case(names.keys().map(name => (name, words("x other"))))
  (Message { ..like, parts: syntax.parse(source).parts }, cases)
}

fn decides_marks(shape: Str, like: Message) -> Bool {
  (message, cases) = named(shape, like)
  possible = direction.possible_faults(message).keys()
  faults = cases.map(values => possible.map(fault => direction.has_fault(message, values, fault)))
  are_enough(direction.deciders(message), cases, faults)
}

test "no name that decides a mark's fault is skipped, in any message of up to five pieces" {
  set_time_limit(120s)
  like = fixtures.arabic("")
  (opener, closer, line_break, between) = each(
    (Symbol.rli, Symbol.pdi, "\n", ""),
    (Symbol.lri, Symbol.pdi, "\r", "a"),
    (Symbol.fsi, Symbol.pdi, "\u{2029}", " "),
    (Symbol.rle, Symbol.pdf, "\u{85}", ""),
    (Symbol.lre, Symbol.pdf, "\u{1C}", "a"),
    (Symbol.rlo, Symbol.pdf, "\u{1D}", Symbol.rlm.text),
    (Symbol.lro, Symbol.pdf, "\u{1E}", `{who}`),
  )

  for shape in every_shape([opener.text, closer.text, line_break], each(0..=5)) {
    expect decides_marks(shape.replace(`{?`, between + `{?`), like)
  }
}

test "nor in a larger one, which mixes embeddings and isolates" (seed: u64) {
  var rng = random.new(seed)
  like = fixtures.arabic("")
  leaves = [Symbol.rli, :pdi, :rle, :pdf, :line_feed, :a].map(symbol => symbol.text)
  for _ in 0..20 {
    shape = random_shape(edit rng, leaves, 3)
    expect decides_marks(shape, like)
  }
}

// These tests hold a diagram's conditions against the wording of every case.
import random
import ./fixtures { every_case, numbered, ranges_of }
import ./message { Values }
import ./problem
import ./random_pairs
import ./syntax { Placeholder }

const who = Part.placeholder(Placeholder { name: "who" })

fn Diagram.holds(self, condition: Condition, values: Values) -> Bool {
  :depends(at) = condition else return condition is :yes
  name = @levels.keys()[@nodes[at].level]
  taken = @cases.samples_of(name).typical.find(values[name]) else panic("a value is typical")
  @holds(@nodes[at].next[taken], values)
}

test "a condition holds in just the right cases, and names just what makes a difference" (
  seed: u64,
) {
  var rng = random.new(seed)
  pair = random_pairs.random_pair(edit rng)
  cases = fixtures.cases_of(
    random_pairs.source(pair.english.nodes),
    random_pairs.source(pair.arabic.nodes),
  )
  (english, arabic) = (cases.message(:english), cases.message(:arabic))
  start = rng.choice(cases.list()) else panic("there's always a case")
  open = Set.of(cases.samples.keys().filter(_ => rng.chance(0.8)))
  family = Family { values: start, open }

  var diagram = Diagram.new(cases, family)
  a = diagram.has(english, who)
  b = diagram.ends_in(
    arabic,
    false,
    (edit is_odd, part) => is_odd = is_odd != (part is :placeholder(_)),
    is_odd => is_odd,
  )
  conditions = [a, b, diagram.both(a, b), diagram.either(a, b), diagram.unless(a, b)]

  var deciders = List.filled(conditions.size, Set<Text>())
  for values in every_case(ranges_of(cases, open.keys()), start) {
    in_a = english.wording(values).has(who)
    in_b = arabic.wording(values).count(part => part is :placeholder(_)) % 2 == 1
    answers = [in_a, in_b, in_a and in_b, in_a or in_b, in_a and not in_b]
    for at, condition in conditions {
      expect diagram.holds(condition, values) == answers[at]
      deciders[at].add_all(open.filter(name => {
        diagram.holds(condition, with_value(values, name, start[name])) != answers[at]
      }))
    }
  }

  expect conditions.map(condition => diagram.deciders(condition)) == deciders
}

test "a branch is found to cover one number in just the cases where it does" (seed: u64) {
  var rng = random.new(seed)
  pair = random_pairs.random_pair(edit rng)
  cases = fixtures.cases_of(
    random_pairs.source(pair.english.nodes),
    random_pairs.source(pair.arabic.nodes),
  )
  start = rng.choice(cases.list()) else panic("there's always a case")
  open = Set.of(cases.samples.keys().filter(_ => rng.chance(0.8)))
  family = Family { values: start, open }

  var diagram = Diagram.new(cases, family)
  for name in ["g", "n", "m", "who"] {
    condition = diagram.when_covers_one_number(cases.message(:arabic), name)
    for values in every_case(ranges_of(cases, open.keys()), start) {
      expect diagram.holds(condition, values) == cases.covers_one_number(:arabic, values, name)
    }
  }
}

test "each step has the right condition, first case and answer in a narrower family" (seed: u64) {
  var rng = random.new(seed)
  pair = random_pairs.random_pair(edit rng)
  cases = fixtures.cases_of(
    random_pairs.source(pair.english.nodes),
    random_pairs.source(pair.arabic.nodes),
  )
  (arabic, listed, names) = (cases.message(:arabic), cases.list(), cases.samples.keys())
  (first, all_open) = (cases.first(), Set.of(names))
  var diagram = Diagram.new(cases, Family { values: first, open: all_open })
  steps = diagram.steps(arabic, arabic.parts)
  expect listed.all(values => arabic.trail(values).all(step => steps.has(step)))

  start = rng.choice(listed) else panic("there's always a case")
  open = Set.of(names.filter(_ => rng.chance(0.5)))
  narrower = Family { values: start, open }
  for step, condition in steps {
    expect listed.all(values => diagram.holds(condition, values) == arabic.trail(values).has(step))
    expect diagram.takes(arabic, arabic.parts, each => each == step) == condition
    expect diagram.first_case(condition)
      == listed.first_where(values => arabic.trail(values).has(step))
    answers =
      every_case(ranges_of(cases, open.keys()), start).map(values => arabic.trail(values).has(step))
    for answer in [false, true] {
      expect diagram.is_always(condition, answer, narrower) == not answers.has(not answer)
    }
  }
}

test "a row gives the same condition in either order, with no need to try its cases" {
  row = numbered(`{k@, select, x {{who}} y {} other {}}`, 60)
  cases = fixtures.cases_of(row.join(""), row.reversed().join(""))
  (start, open) = (cases.first(), Set.of(cases.samples.keys()))
  var diagram = Diagram.new(cases, Family { values: start, open })
  in_english = diagram.has(cases.message(:english), who)
  expect diagram.has(cases.message(:arabic), who) == in_english
  expect diagram.deciders(in_english) == open
}

test "each problem's condition holds in just the cases where it occurs" (seed: u64) {
  var rng = random.new(seed)
  cases = random_pairs.cases_of(random_pairs.any_pair(edit rng))
  start = rng.choice(cases.list()) else panic("there's always a case")
  open = Set.of(cases.samples.keys().filter(_ => rng.chance(0.8)))
  family = Family { values: start, open }
  for suspect in problem.suspects(cases) {
    var diagram = Diagram.new(cases, family)
    condition = suspect.when_occurs(cases, edit diagram)
    for values in every_case(ranges_of(cases, open.keys()), start) {
      expect diagram.holds(condition, values) == suspect.occurs(cases, values)
    }
  }
}

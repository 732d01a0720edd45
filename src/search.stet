// Finds the branches that have each problem. Each one that `problem.suspects` lists is searched for
// in three steps:
//
// 1. Stop if it's surely absent, as most are.
// 2. Take the names in its scope, and those of the choices around them. No others are varied.
// 3. Find its cases by trial or by diagram, as `is_worth_a_diagram` says, and widen each of them
//    to a branch.
//
// The two ways give the same findings, and are written apart so that the tests can compare them. A
// diagram keeps a row of choices from multiplying. Trial is quicker for an ordinary message, and
// for a long select.
//
// No shortcut changes a finding. Each stays because some messages are slower without it:
// - `Problem.is_ruled_out` settles most correct messages in one pass. In a trial it also skips
//   whole families of cases, so that two long selects don't multiply.
// - `is_always_matched` spares a correct message the comparing of its English wordings, which can
//   take many times as long as all the rest.
// - `blanks.is_surely_filled` spares a correct message of optional clauses a diagram, which can
//   double with each clause if the same names come up again later.
// - `Problem.scope` leaves so few names that most problems need no diagram. For an empty case it
//   also leaves out values that are alike, so that two long selects are quick to try.
// - `Cases.all` only varies a name where a choice by it is reached, so separate branches add up.
import ./blanks
import ./cases { Cases, Scope }
import ./conditions { Condition, Diagram }
import ./distinctions { Distinction }
import ./finding { Finding }
import ./message { Message, Step, Values }
import ./order
import ./problem { Problem }
import ./reach { Family }
import ./syntax { Part }

// Returns whether the parts have a choice by one of the names.
fn add_enclosing_names(parts: [Part], edit names: Set<Text>) -> Bool {
  var is_found = false
  for part in parts {
    :choice(choice) = part else continue
    inside = choice.bodies().map(body => add_enclosing_names(body, edit names))
    if inside.has(true) { names.add(choice.name) }
    if names.has(choice.name) { is_found = true }
  }

  is_found
}

// Adds the choices that those by these names lie inside, since they're part of naming a branch. A
// name that's added may be chosen by elsewhere too, inside yet others.
fn with_enclosing_names(take names: Set<Text>, message: Message) -> Set<Text> {
  var known = 0
  while names.size > known {
    known = names.size
    _ = add_enclosing_names(message.parts, edit names)
  }

  names
}

fn steps_by(names: Set<Text>, message: Message, values: Values) -> Set<Step> {
  Set.of(message.trail(values).filter(step => names.has(step.name)))
}

// Returns the names that are left if the sample's branch can be widened to just the `wanted` ones.
// A choice that only some branches of the others lead to can't be named without them, so it goes
// too. `unsteady` varies the others, and returns the wanted names whose steps then change, or some
// of them. It's none if the problem goes away.
fn widen_to(take wanted: Set<Text>, unsteady: fn(Set<Text>) -> List<Text>?) -> Set<Text>? {
  loop {
    names = try unsteady(wanted)
    if names.is_empty() { return wanted }
    for name in names { _ = wanted.swap_remove(name) }
  }
}

// Widens a faulty case a name at a time, so that a form that's missing for every gender is reported
// once. The names are tried in their own order, and so the nesting has no effect on the result.
fn widest_finding(
  sample: Values,
  problem: Problem,
  cases: Frozen<Cases>,
  varied: Set<Text>,
  unsteady: fn(Set<Text>) -> List<Text>?,
) -> Finding {
  proved require problem.occurs(cases, sample)

  var relevant = copy varied
  for name in varied.keys().sorted() {
    if not relevant.has(name) { continue }
    others = relevant.difference(Set.of([name]))
    if widen_to(others, unsteady) is some(left) { relevant = left }
  }

  Finding.new(problem, cases, sample, relevant)
}

fn unsteady_by_trial(
  wanted: Set<Text>,
  sample: Values,
  problem: Problem,
  cases: Cases,
  scope: Scope,
) -> List<Text>? {
  message = cases.message(problem.language())
  branch = steps_by(wanted, message, sample)
  var changed = Set<Step>()
  widened = Scope { ..scope, varied: scope.varied.difference(wanted) }
  is_faulty_throughout = cases.all(
    sample,
    widened,
    _ => false,
    values => {
      if not problem.occurs(cases, values) { return false }
      steps = steps_by(wanted, message, values)
      changed = steps.difference(branch).union(branch.difference(steps))
      changed.is_empty()
    },
  )

  if not is_faulty_throughout and changed.is_empty() { return none }
  changed.map(step => step.name)
}

fn findings_by_trial(problem: Problem, cases: Frozen<Cases>, scope: Scope) -> List<Finding> {
  message = cases.message(problem.language())
  var found = List<Finding>()
  samples = cases.select(
    scope,
    family => problem.is_ruled_out(cases, family),
    values => problem.occurs(cases, values),
  )
  for sample in samples {
    trail = message.trail(sample)
    if found.any(finding => finding.branch.all(step => trail.has(step))) { continue }
    found.push(widest_finding(sample, problem, cases, scope.varied, wanted => {
      unsteady_by_trial(wanted, sample, problem, cases, scope)
    }))
  }

  found
}

// Returns what trying each faulty case in turn would. A row has far too many of those, so this
// takes each finding's cases away at once.
fn findings_by_diagram(problem: Problem, cases: Frozen<Cases>, scope: Scope) -> List<Finding> {
  (message, first) = (cases.message(problem.language()), cases.first())
  var diagram = Diagram.in_reading_order(cases, Family { values: first, open: scope.varied })
  occurs = problem.when_occurs(cases, edit diagram)
  varied = with_enclosing_names(diagram.deciders(occurs), message)
  var found = List<Finding>(), untold = occurs, steps = Map<Step, Condition>()
  while diagram.first_case(untold) is some(sample) {
    if not problem.occurs(cases, sample) { panic("a problem occurs wherever its condition holds") }
    finding = widest_finding(sample, problem, cases, varied, wanted => {
      open = varied.difference(wanted)
      family = Family { values: sample, open }
      if not diagram.is_always(occurs, true, family) { return none }
      var narrower = Diagram.new(cases, family)
      narrower.steps(message, message.parts).filter_map((step, is_taken) => {
        if wanted.has(step.name) and is_taken is :depends(_) { step.name } else { none }
      })
    })

    var is_told = Condition.yes
    for step in finding.branch {
      is_taken = steps.get_or_insert_by(step, () => {
        diagram.takes(message, message.parts, each => each == step)
      })

      is_told = diagram.both(is_told, is_taken)
    }

    untold = diagram.unless(untold, is_told)
    found.push(finding)
  }

  found
}

// Whether it's quicker to work out a condition than to try each combination of the scope's values.
// A diagram's work for a choice can grow with the square of its values, and starts out dearer. The
// factors come from timing both ways.
fn is_worth_a_diagram(problem: Problem, cases: Cases, scope: Scope) -> Bool {
  sizes = scope.varied.map(name => scope.values_of(name, cases).size)
  squares = sizes.sum(size => size.pow(2))
  break_even = match problem {
    // A trial can skip nothing, since the scope has every name and no family is ruled out. So it
    // only pays for about as many cases as one plural has.
    :tag_fault(_) => 7
    // A blank Arabic is at fault in nearly every combination, and a trial has to keep them all.
    // But a diagram looks at each value, even those that the scope leaves out.
    :empty_case =>
      max(squares / 32, scope.varied.map(name => cases.samples_of(name).typical.size).sum())
    else => 4 * squares
  }

  var combinations = 1
  for size in sizes {
    combinations *= size
    if combinations > break_even { return true }
  }

  false
}

// Whether the Arabic makes the distinction in every case where the English does.
fn is_always_matched(distinction: Distinction, cases: Cases, first: Values) -> Bool {
  scope = Scope { varied: distinction.match_deciders(cases) }
  if is_worth_a_diagram(:missing_distinction(distinction), cases, scope) {
    var diagram = Diagram.in_reading_order(cases, Family { values: first, open: scope.varied })
    return distinction.when_is_unmatched(cases, edit diagram) is :no
  }

  cases.all(
    first,
    scope,
    family => distinction.is_surely_matched(cases, family),
    values => not distinction.is_unmatched(cases, values),
  )
}

fn is_surely_absent(problem: Problem, cases: Cases, every_case: Family) -> Bool {
  if problem.is_ruled_out(cases, every_case) { return true }
  match problem {
    :missing_distinction(distinction) => is_always_matched(distinction, cases, every_case.values)
    :empty_case => blanks.is_surely_filled(cases, every_case)
    else => false
  }
}

fn scope_of(problem: Problem, cases: Cases) -> Scope {
  var scope = problem.scope(cases)
  scope.varied = with_enclosing_names(take scope.varied, cases.message(problem.language()))
  scope
}

fn findings_of(problem: Problem, cases: Frozen<Cases>, every_case: Family) -> List<Finding> {
  if is_surely_absent(problem, cases, every_case) { return [] }

  scope = scope_of(problem, cases)
  if is_worth_a_diagram(problem, cases, scope) {
    findings_by_diagram(problem, cases, scope)
  } else {
    findings_by_trial(problem, cases, scope)
  }
}

pub fn findings(cases: Frozen<Cases>) -> List<Finding> {
  (first, names) = (cases.first(), Set.of(cases.samples.keys()))
  every_case = Family { values: first, open: names }
  var by_problem = problem.suspects(cases).map(suspect => findings_of(suspect, cases, every_case))
  by_problem.retain(found => not found.is_empty())
  by_problem.sort_by(found => order.ranks(found[0].problem))

  var all = List<Finding>()
  for found in take by_problem { all.append(found) }
  all
}

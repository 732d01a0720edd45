// Finds the branches that have each problem.
import ./cases { Cases, Scope }
import ./conditions { Condition, Diagram }
import ./finding { Finding }
import ./message { Message, Step, Values }
import ./order
import ./problem { Problem }
import ./reach { Family }
import ./syntax

// Adds the choices that the varied ones lie inside, since those are part of naming a branch.
fn with_enclosing_names(take scope: Scope, message: Message) -> Scope {
  var waiting = scope.varied.keys()
  while waiting.pop() is some(name) {
    for enclosing in syntax.names_leading_to(message.parts, name) {
      if not scope.varied.has(enclosing) { waiting.push(enclosing) }
      scope.varied.add(enclosing)
    }
  }

  scope
}

fn steps_by(names: Set<Text>, message: Message, values: Values) -> Set<Step> {
  Set.of(message.trail(values).filter(step => names.has(step.name)))
}

// Returns the names that are left if the sample's branch can be widened to just the `wanted` ones.
// A choice that only some branches of the others lead to can't be named without them, so it goes
// too. `unsteady` varies the others, and returns the wanted names whose steps then change, or some
// of them. It's none if the problem goes away.
fn widen_to(take wanted: Set<Text>, unsteady: fn(Set<Text>) -> List<Text>?) -> Set<Text>? {
  loop {
    names = try unsteady(wanted)
    if names.is_empty() { return wanted }
    for name in names { _ = wanted.swap_remove(name) }
  }
}

// Widens a faulty case a name at a time, so that a form that's missing for every gender is reported
// once. The names are tried in their own order, and so the nesting has no effect on the result.
fn widest_finding(
  sample: Values,
  problem: Problem,
  cases: Frozen<Cases>,
  scope: Scope,
  unsteady: fn(Set<Text>) -> List<Text>?,
) -> Finding {
  proved require problem.occurs(cases, sample)

  var relevant = copy scope.varied
  for name in scope.varied.keys().sorted() {
    if not relevant.has(name) { continue }
    others = relevant.difference(Set.of([name]))
    if widen_to(others, unsteady) is some(left) { relevant = left }
  }

  Finding.new(problem, cases, sample, relevant)
}

fn unsteady_by_trial(
  wanted: Set<Text>,
  sample: Values,
  problem: Problem,
  cases: Cases,
  scope: Scope,
) -> List<Text>? {
  message = cases.message(problem.language())
  branch = steps_by(wanted, message, sample)
  var changed = Set<Step>()
  widened = Scope { ..scope, varied: scope.varied.difference(wanted) }
  is_faulty_throughout = cases.all(
    sample,
    widened,
    _ => false,
    values => {
      if not problem.occurs(cases, values) { return false }
      steps = steps_by(wanted, message, values)
      changed = steps.difference(branch).union(branch.difference(steps))
      changed.is_empty()
    },
  )

  if not is_faulty_throughout and changed.is_empty() { return none }
  changed.map(step => step.name)
}

fn findings_by_trial(problem: Problem, cases: Frozen<Cases>, scope: Scope) -> List<Finding> {
  message = cases.message(problem.language())
  var found = List<Finding>()
  samples = cases.select(
    scope,
    family => problem.is_ruled_out(cases, family),
    values => problem.occurs(cases, values),
  )
  for sample in samples {
    trail = message.trail(sample)
    if found.any(finding => finding.branch.all(step => trail.has(step))) { continue }
    found.push(widest_finding(sample, problem, cases, scope, wanted => {
      unsteady_by_trial(wanted, sample, problem, cases, scope)
    }))
  }

  found
}

// Returns what trying each faulty case in turn would. A row has far too many of those, so this
// takes each finding's cases away at once.
fn findings_by_diagram(problem: Problem, cases: Frozen<Cases>, scope: Scope) -> List<Finding> {
  (message, first) = (cases.message(problem.language()), cases.first())
  var diagram = Diagram.in_reading_order(cases, Family { values: first, open: scope.varied })
  occurs = problem.condition(cases, edit diagram)
  var found = List<Finding>(), untold = occurs, steps = Map<Step, Condition>()
  while diagram.first_case(untold) is some(sample) {
    if not problem.occurs(cases, sample) { panic("a problem occurs wherever its condition holds") }
    finding = widest_finding(sample, problem, cases, scope, wanted => {
      open = scope.varied.difference(wanted)
      family = Family { values: sample, open }
      if not diagram.is_always(occurs, true, family) { return none }
      var narrower = Diagram.new(cases, family)
      narrower.steps(message, message.parts).filter_map((step, is_taken) => {
        if wanted.has(step.name) and is_taken is :depends(_) { step.name } else { none }
      })
    })

    var is_told = Condition.yes
    for step in finding.branch {
      is_taken = steps.get_or_insert_by(step, () => {
        diagram.takes(message, message.parts, each => each == step)
      })

      is_told = diagram.both(is_told, is_taken)
    }

    untold = diagram.unless(untold, is_told)
    found.push(finding)
  }

  found
}

fn findings_of(problem: Problem, cases: Frozen<Cases>) -> List<Finding> {
  // Naming a branch takes more names than finding out whether there's one to name.
  deciding = problem.scope(cases)
  is_absent = conditions.never_occurs(
    cases,
    deciding,
    family => problem.is_ruled_out(cases, family),
    values => problem.occurs(cases, values),
    (edit diagram) => problem.condition(cases, edit diagram),
  )
  if is_absent { return [] }

  // It takes a diagram to rule out a tag's fault, so trying its cases would save nothing. And a
  // blank Arabic is at fault in nearly every case, so none could be skipped.
  scope = with_enclosing_names(deciding, cases.message(problem.language()))
  is_slow_to_try = problem is :tag_fault(_) or (problem is :empty_case and scope.varied.size > 1)
  if is_slow_to_try or conditions.are_worth_a_diagram(cases, scope.varied) {
    return findings_by_diagram(problem, cases, scope)
  }

  findings_by_trial(problem, cases, scope)
}

pub fn findings(cases: Frozen<Cases>) -> List<Finding> {
  var by_problem = problem.suspects(cases).map(suspect => findings_of(suspect, cases))
  by_problem.retain(found => not found.is_empty())
  by_problem.sort_by(found => order.ranks(found[0].problem))

  var all = List<Finding>()
  for found in take by_problem { all.append(found) }
  all
}

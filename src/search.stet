// Finds the branches that have each problem.
import ./cases { Cases, Scope }
import ./conditions { Condition, Diagram }
import ./finding { Finding }
import ./message { Message, Step, Values }
import ./problem { Problem }
import ./reach { Family }
import ./syntax
import ./tags

// Adds the choices that the varied ones lie inside, since those are part of naming a branch.
fn with_enclosing_names(take scope: Scope, message: Message) -> Scope {
  var waiting = scope.varied.keys()
  while waiting.pop() is some(name) {
    for enclosing in syntax.names_leading_to(message.parts, name) {
      if not scope.varied.has(enclosing) { waiting.push(enclosing) }
      scope.varied.add(enclosing)
    }
  }

  scope
}

fn steps_by(names: Set<Text>, message: Message, values: Values) -> Set<Step> {
  Set.of(message.trail(values).filter(step => names.has(step.name)))
}

// Returns the names that are left if the sample's branch can be widened to just the `wanted` ones.
// A choice that only some branches of the others lead to can't be named without them, so it goes
// too. `is_settled` may vouch that a whole family has the problem, and takes just those steps by
// those names.
fn widen_to(
  take wanted: Set<Text>,
  sample: Values,
  problem: Problem,
  cases: Cases,
  scope: Scope,
  is_settled: fn(Family, Set<Text>, Set<Step>) -> Bool,
) -> Set<Text>? {
  message = cases.message(problem.language())
  var widened = copy scope
  loop {
    branch = steps_by(wanted, message, sample)
    var changed = Set<Step>()
    widened.varied = scope.varied.difference(wanted)
    is_faulty_throughout = cases.all(
      sample,
      widened,
      family => is_settled(family, wanted, branch),
      values => {
        if not problem.occurs(cases, values) { return false }
        steps = steps_by(wanted, message, values)
        changed = steps.difference(branch).union(branch.difference(steps))
        changed.is_empty()
      },
    )

    if is_faulty_throughout { return wanted }
    if changed.is_empty() { return none }
    for step in changed { _ = wanted.swap_remove(step.name) }
  }
}

// Widens a faulty case a name at a time, so that a form that's missing for every gender is reported
// once. The names are tried in their own order, and so the nesting has no effect on the result.
fn widest_finding(
  sample: Values,
  problem: Problem,
  cases: Frozen<Cases>,
  scope: Scope,
  is_settled: fn(Family, Set<Text>, Set<Step>) -> Bool,
) -> Finding {
  proved require problem.occurs(cases, sample)

  var relevant = copy scope.varied
  for name in scope.varied.keys().sorted() {
    if not relevant.has(name) { continue }
    others = relevant.difference(Set.of([name]))
    if widen_to(others, sample, problem, cases, scope, is_settled) is some(left) { relevant = left }
  }

  Finding.new(problem, cases, sample, relevant)
}

// Returns what trying each faulty case in turn would. In a row that has lost its tags, those are
// nearly all the cases, but not the excused ones. So this takes each finding's cases away at once.
fn tag_findings(fault: tags.Fault, cases: Frozen<Cases>, scope: Scope) -> List<Finding> {
  (problem, message) = (Problem.tag_fault(fault), cases.message(fault.language))
  (values, open) = (cases.first(), Set.of(cases.samples.keys()))
  var diagram = Diagram.new(cases, Family { values, open })
  occurs = fault.condition(cases, edit diagram)
  steps = diagram.steps(message, message.parts)
  var found = List<Finding>(), untold = occurs
  while diagram.first_case(untold) is some(sample) {
    if not problem.occurs(cases, sample) { panic("a fault occurs wherever its condition holds") }
    finding = widest_finding(sample, problem, cases, scope, (family, names, branch) => {
      diagram.is_always(occurs, true, family) and steps.all((step, is_taken) => {
        not names.has(step.name) or diagram.is_always(is_taken, branch.has(step), family)
      })
    })

    var is_told = Condition.yes
    for step in finding.branch { is_told = diagram.both(is_told, steps[step]) }
    untold = diagram.unless(untold, is_told)
    found.push(finding)
  }

  found
}

fn findings_of(problem: Problem, cases: Frozen<Cases>) -> List<Finding> {
  // Naming a branch takes more names than finding out whether there's one to name.
  deciding = problem.scope(cases)
  is_absent = cases.all(
    cases.first(),
    deciding,
    family => problem.is_ruled_out(cases, family),
    values => not problem.occurs(cases, values),
  )
  if is_absent { return [] }

  message = cases.message(problem.language())
  scope = with_enclosing_names(deciding, message)
  if problem is :tag_fault(fault) { return tag_findings(fault, cases, scope) }

  var found = List<Finding>()
  samples = cases.select(
    scope,
    family => problem.is_ruled_out(cases, family),
    values => problem.occurs(cases, values),
  )
  for sample in samples {
    trail = message.trail(sample)
    if found.any(finding => finding.branch.all(step => trail.has(step))) { continue }
    found.push(widest_finding(sample, problem, cases, scope, (_, _, _) => false))
  }

  found
}

pub fn findings(cases: Frozen<Cases>) -> List<Finding> {
  problem.suspects(cases).flat_map(suspect => findings_of(suspect, cases))
}

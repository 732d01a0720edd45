// Finds the branches that have each problem.
import ./cases { Cases, Scope }
import ./finding { Finding }
import ./message { Message, Step, Values }
import ./problem { Problem }
import ./syntax

// Adds the choices that the varied ones lie inside, since those are part of naming a branch.
fn with_enclosing_names(take scope: Scope, message: Message) -> Scope {
  var waiting = scope.varied.keys()
  while waiting.pop() is some(name) {
    for enclosing in syntax.names_leading_to(message.parts, name) {
      if not scope.varied.has(enclosing) { waiting.push(enclosing) }
      scope.varied.add(enclosing)
    }
  }

  scope
}

fn steps_by(names: Set<Text>, message: Message, values: Values) -> Set<Step> {
  Set.of(message.trail(values).filter(step => names.has(step.name)))
}

// Widens a faulty case a name at a time, so that a form that's missing for every gender is reported
// once. The names are tried in their own order, and so the nesting has no effect on the result.
fn widest_finding(sample: Values, problem: Problem, cases: Frozen<Cases>, scope: Scope) -> Finding {
  proved require problem.occurs(cases, sample)

  message = cases.message(problem.language())
  var relevant = copy scope.varied
  for name in scope.varied.keys().sorted() {
    _ = relevant.swap_remove(name)
    branch = steps_by(relevant, message, sample)
    widened = Scope { ..scope, varied: scope.varied.difference(relevant) }
    is_faulty_throughout = cases.all(sample, widened, values => {
      problem.occurs(cases, values) and steps_by(relevant, message, values) == branch
    })

    if not is_faulty_throughout { relevant.add(name) }
  }

  Finding.new(problem, cases, sample, relevant)
}

fn findings_of(problem: Problem, cases: Frozen<Cases>) -> List<Finding> {
  message = cases.message(problem.language())
  scope = with_enclosing_names(problem.scope(cases), message)
  var found = List<Finding>()
  for sample in cases.select(scope, values => problem.occurs(cases, values)) {
    trail = message.trail(sample)
    if found.any(finding => finding.branch.all(step => trail.has(step))) { continue }
    found.push(widest_finding(sample, problem, cases, scope))
  }

  found
}

pub fn findings(cases: Frozen<Cases>) -> List<Finding> {
  problem.suspects(cases).flat_map(suspect => findings_of(suspect, cases))
}

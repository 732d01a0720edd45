// Finds the branches that have each problem.
import ./cases { Cases, Scope }
import ./finding { Finding }
import ./message { Step, Values }
import ./problem { Problem }

// A faulty case, which stays faulty whatever the values of the `irrelevant` names.
data Region { sample: Values, irrelevant: Set<Text> }

fn Region.contains(self, values: Values) -> Bool {
  values.all((name, value) => @irrelevant.has(name) or @sample.get(name) == value)
}

// Widens a faulty case a name at a time, so that a form that's missing for every gender is reported
// once. The names are tried in their own order, and so the nesting has no effect on the result.
fn region_around(sample: Values, problem: Problem, cases: Cases, scope: Scope) -> Region {
  var widened = Scope { ..scope, varied: Set() }
  for name, _ in sample {
    if not scope.varied.has(name) { continue }
    widened.varied.add(name)
    if not cases.all(sample, widened, values => problem.occurs(cases, values)) {
      _ = widened.varied.swap_remove(name)
    }
  }

  irrelevant = sample.keys().filter(name => widened.varied.has(name) or not scope.varied.has(name))
  Region { sample, irrelevant: Set.of(irrelevant) }
}

fn findings_of(problem: Problem, cases: Cases) -> List<Finding> {
  scope = problem.scope(cases)
  var regions = List<Region>()
  for sample in cases.select(scope, values => problem.occurs(cases, values)) {
    if regions.any(region => region.contains(sample)) { continue }
    regions.push(region_around(sample, problem, cases, scope))
  }

  // Several regions may lie in one branch, and one sample of it is enough.
  var found = List<Finding>(), branches = Set<List<Step>>()
  message = cases.message(problem.language())
  for region in regions {
    finding = Finding.new(problem, message, region.sample, region.irrelevant)
    if branches.has(finding.branch) { continue }
    branches.add(finding.branch)
    found.push(finding)
  }

  found
}

pub fn findings(cases: Cases) -> List<Finding> {
  problem.suspects(cases).flat_map(suspect => findings_of(suspect, cases))
}

// Works out which cases have some kind of wording, without trying them one by one. The answers are
// kept as a reduced, ordered decision diagram, in which a row of choices adds up and doesn't
// multiply, and a name only appears if it makes a difference.
import ./cases { Cases, with_value }
import ./message { Message, Step, Value, Values }
import ./reach { Family }
import ./syntax { Choice, Part }

// Two conditions from one diagram are equal just if they hold in the same cases.
pub type Condition = no | yes | depends(node: Size)

// `next` has what's left to ask for each typical value of the name at this level. Those conditions
// aren't all equal, and only depend on later levels.
data Node { level: Size, next: List<Condition> }

// Its conditions are about the cases of `family`. Names get their levels as they're met, so that a
// choice is asked about before those inside it.
pub type Diagram {
  cases: read Cases,
  family: Family,
  levels: Map<Text, Size> = Map(),
  nodes: List<Node> = [],
  positions: Map<Node, Size> = Map(),
  chosen: Map<(Condition, Condition, Condition), Condition> = Map(),
}

pub fn Diagram.new(cases: Cases, family: Family) -> Diagram { Diagram { cases, family } }

// Gives out the levels at once, for a condition that reads only some branches or both messages. The
// names of one item in a row have to stay together, or else the items multiply.
pub fn Diagram.in_reading_order(cases: Cases, family: Family) -> Diagram {
  var names = List<Text>()
  for message in reverse cases.messages {
    var next = 0
    for choice in syntax.all_choices(message.parts) {
      if not family.open.has(choice.name) { continue }
      if names.find(choice.name) is some(at) {
        next = max(next, at + 1)
      } else {
        names.insert(next, choice.name)
        next += 1
      }
    }
  }

  var diagram = Diagram { cases, family }
  for level, name in names { diagram.levels[name] = level }
  diagram
}

fn Diagram.condition_of(edit self, node: Node) -> Condition {
  if node.next.all(each => each == node.next[0]) { return node.next[0] }
  at = @positions.get_or_insert(node, @nodes.size)
  if at == @nodes.size { @nodes.push(node) }
  :depends(at)
}

// Returns what's left of the condition once the name at `level` has its typical value number `at`.
fn Diagram.given(self, condition: Condition, level: Size, at: Int) -> Condition {
  :depends(node) = condition else return condition
  if @nodes[node].level == level { @nodes[node].next[at] } else { condition }
}

// Returns the condition that's `then` where `asked` holds, and `otherwise` everywhere else.
fn Diagram.choose(edit self, asked: Condition, then: Condition, otherwise: Condition) -> Condition {
  if asked is :yes or then == otherwise { return then }
  if asked is :no { return otherwise }
  if then is :yes and otherwise is :no { return asked }
  if @chosen.get((asked, then, otherwise)) is some(known) { return known }

  nodes = [asked, then, otherwise].filter_map(each => if each is :depends(at) { at } else { none })
  first = nodes.min_by(at => @nodes[at].level) else panic("`asked` depends on a name")
  level = @nodes[first].level
  next = List.filled_by(@nodes[first].next.size, at => {
    @choose(@given(asked, level, at), @given(then, level, at), @given(otherwise, level, at))
  })

  condition = @condition_of(Node { level, next })
  @chosen[(asked, then, otherwise)] = condition
  condition
}

pub fn Diagram.both(edit self, a: Condition, b: Condition) -> Condition { @choose(a, b, :no) }
pub fn Diagram.either(edit self, a: Condition, b: Condition) -> Condition { @choose(a, :yes, b) }
pub fn Diagram.unless(edit self, a: Condition, b: Condition) -> Condition { @choose(b, :no, a) }

// Returns when the name has such a value.
pub fn Diagram.has_value(edit self, name: Str, is_wanted: fn(Value) -> Bool) -> Condition {
  if not @family.open.has(name) {
    return if is_wanted(@family.values[name]) { :yes } else { :no }
  }

  level = @levels.get_or_insert(name, @levels.size)
  next = @cases.samples_of(name).typical
    .map(each => if is_wanted(each) { Condition.yes } else { Condition.no })
  @condition_of(Node { level, next })
}

// Returns the key and the contents of each branch that the family can take, and when it does.
pub fn Diagram.branches(
  edit self,
  message: Message,
  choice: Choice,
) -> List<(syntax.Key, [Part], Condition)> {
  if not @family.open.has(choice.name) {
    (key, body) = message.pick(@family.values, choice)
    return [(key, body, :yes)]
  }

  level = @levels.get_or_insert(choice.name, @levels.size)
  picks = @cases.samples_of(choice.name).typical
    .map(value => message.pick(with_value(Map(), choice.name, value), choice))
  var keys = Set<syntax.Key>(), branches = List<(syntax.Key, [Part], Condition)>()
  for (key, body) in picks {
    if keys.has(key) { continue }
    keys.add(key)
    next = picks.map(pick => if pick.0 == key { Condition.yes } else { Condition.no })
    branches.push((key, body, @condition_of(Node { level, next })))
  }

  branches
}

// Returns when the branch that's taken meets its own condition. Branches with the same condition
// are handled together, which for a long select is far quicker than a loop over `branches`.
fn Diagram.in_taken_branch(
  edit self,
  message: Message,
  choice: Choice,
  inside: fn(edit Diagram, syntax.Key, [Part]) -> Condition,
) -> Condition {
  if not @family.open.has(choice.name) {
    (key, body) = message.pick(@family.values, choice)
    return inside(edit self, key, body)
  }

  level = @levels.get_or_insert(choice.name, @levels.size)
  var values: Values = Map(), by_key = Map<syntax.Key, Condition>(), by_value = List<Condition>()
  for value in @cases.samples_of(choice.name).typical {
    values[choice.name] = value
    (key, body) = message.pick(values, choice)
    by_value.push(by_key.get_or_insert_by(key, () => inside(edit self, key, body)))
  }

  var is_met = Condition.no
  for condition in Set.of(by_value) {
    if condition is :no { continue }
    next = by_value.map(each => if each == condition { Condition.yes } else { Condition.no })
    is_taken = @condition_of(Node { level, next })
    is_met = @either(is_met, @both(is_taken, condition))
  }

  is_met
}

// Returns each state that reading the parts can lead to, and when it does.
fn Diagram.follow<S: Key + Copy + Owned>(
  edit self,
  message: Message,
  parts: [Part],
  take states: List<(S, Condition)>,
  advance: fn(edit S, Part),
) -> List<(S, Condition)> {
  for part in parts {
    :choice(choice) = part else {
      for edit state in states { advance(edit state.0, part) }
      continue
    }

    var merged = Map<S, Condition>()
    for (_, body, is_taken) in @branches(message, choice) {
      for (state, condition) in @follow(message, body, copy states, advance) {
        leads_here = @both(is_taken, condition)
        if leads_here is not :no {
          merged[state] = @either(merged.get(state) else :no, leads_here)
        }
      }
    }

    states = merged.map((state, condition) => (state, condition))
  }

  states
}

// Returns when the state is wanted, once it has been advanced over each part of the wording. The
// work grows with the number of different states, so one should hold no more than it needs.
pub fn Diagram.ends_in<S: Key + Copy + Owned>(
  edit self,
  message: Message,
  start: S,
  advance: fn(edit S, Part),
  is_wanted: fn(S) -> Bool,
) -> Condition {
  var wanted = Condition.no
  for (state, condition) in @follow(message, message.parts, [(start, :yes)], advance) {
    if is_wanted(state) { wanted = @either(wanted, condition) }
  }

  wanted
}

// Returns when the wording of the parts has such a piece.
pub fn Diagram.has_any(
  edit self,
  message: Message,
  parts: [Part],
  is_wanted: fn(Part) -> Bool,
) -> Condition {
  var is_seen = Condition.no
  for part in parts {
    if is_wanted(part) { is_seen = :yes }
    :choice(choice) = part else continue
    is_inside = @in_taken_branch(message, choice, (edit diagram, _, body) => {
      diagram.has_any(message, body, is_wanted)
    })

    is_seen = @either(is_seen, is_inside)
  }

  is_seen
}

// Returns when the wording has this tag or placeholder.
pub fn Diagram.has(edit self, message: Message, wanted: Part) -> Condition {
  @has_any(message, message.parts, part => part == wanted)
}

// Returns when the parts take such a branch.
pub fn Diagram.takes(
  edit self,
  message: Message,
  parts: [Part],
  is_wanted: fn(Step) -> Bool,
) -> Condition {
  var wanted = Condition.no
  for part in parts {
    :choice(choice) = part else continue
    is_taken = @in_taken_branch(message, choice, (edit diagram, key, body) => {
      step = Step { name: choice.name, chooser: choice.chooser, key }
      if is_wanted(step) { :yes } else { diagram.takes(message, body, is_wanted) }
    })

    wanted = @either(wanted, is_taken)
  }

  wanted
}

// Returns when the parts would still take the same branches with the `changed` values. Only the
// choices by a `leading` name can have one of those at stake.
fn Diagram.keeps_branches(
  edit self,
  message: Message,
  parts: [Part],
  changed: Values,
  leading: Set<Text>,
) -> Condition {
  var are_all_kept = Condition.yes
  for part in parts {
    :choice(choice) = part else continue
    if not leading.has(choice.name) { continue }
    var is_kept = Condition.no
    for (key, body, is_taken) in @branches(message, choice) {
      if changed.has(choice.name) and message.pick(changed, choice).0 != key { continue }
      is_kept_inside = @keeps_branches(message, body, changed, leading)
      is_kept = @either(is_kept, @both(is_taken, is_kept_inside))
    }

    are_all_kept = @both(are_all_kept, is_kept)
  }

  are_all_kept
}

// Returns when `name` is a count, and no other number would take the same branches of the message.
// This has to change together with `Cases.covers_one_number`.
pub fn Diagram.when_covers_one_number(edit self, message: Message, name: Str) -> Condition {
  some(:count(_)) = @family.values.get(name) else return :no
  (samples, leading) = (@cases.samples_of(name), syntax.names_leading_to(message.parts, name))
  var is_only = Condition.yes
  for number in samples.typical + samples.spares {
    is_alike = @keeps_branches(message, message.parts, with_value(Map(), name, number), leading)
    is_itself = @has_value(name, value => value == number)
    is_only = @unless(is_only, @unless(is_alike, is_itself))
  }

  is_only
}

// Returns each branch that the parts can take, and when they do.
pub fn Diagram.steps(edit self, message: Message, parts: [Part]) -> Map<Step, Condition> {
  var steps = Map<Step, Condition>()
  for part in parts {
    :choice(choice) = part else continue
    for (key, body, is_taken) in @branches(message, choice) {
      var onward = @steps(message, body)
      onward[Step { name: choice.name, chooser: choice.chooser, key }] = :yes
      for step, condition in onward {
        steps[step] = @either(steps.get(step) else :no, @both(is_taken, condition))
      }
    }
  }

  steps
}

// Whether the condition has this answer in all the cases of `narrower`, a part of the family.
pub fn Diagram.is_always(self, condition: Condition, answer: Bool, narrower: Family) -> Bool {
  var visited = Set<Size>(), waiting: List<Condition> = [condition]
  while waiting.pop() is some(next) {
    :depends(at) = next else {
      if (next is :yes) != answer { return false }
      continue
    }

    if visited.has(at) { continue }
    visited.add(at)
    name = @levels.key_at(@nodes[at].level)
    if narrower.open.has(name) {
      waiting.extend(@nodes[at].next)
    } else {
      waiting.push(@nodes[at].next[@cases.position_of(name, narrower.values[name])])
    }
  }

  true
}

// Returns the first case in which the condition holds, in the order that `Cases.select` has.
pub fn Diagram.first_case(self, condition: Condition) -> Values? {
  if condition is :no { return none }
  var values = copy @family.values, open = copy @family.open
  for name, samples in @cases.samples {
    if not open.has(name) { continue }
    _ = open.swap_remove(name)
    for value in samples.typical {
      values[name] = value
      if not @is_always(condition, false, Family { values, open }) { break }
    }
  }

  values
}

// Returns the names whose values can affect whether the condition holds.
pub fn Diagram.deciders(self, condition: Condition) -> Set<Text> {
  level_names = @levels.keys()
  var names = Set<Text>(), visited = Set<Size>(), waiting: List<Condition> = [condition]
  while waiting.pop() is some(next) {
    :depends(at) = next else continue
    if visited.has(at) { continue }
    visited.add(at)
    names.add(level_names[@nodes[at].level])
    waiting.extend(@nodes[at].next)
  }

  names
}

// Finds when two values of a name give the same wording, and which other names decide that.
import ./conditions { Condition, Diagram }
import ./message { Message, Value, Values }
import ./syntax { Branch, Choice, Key, Part }

// Makes the choices that have a value, and leaves the rest. Each character gets a part of its own.
fn settled(message: Message, values: Values, parts: [Part]) -> List<Part> {
  parts.flat_map(part => match part {
    :text(text) => text.char_list().map(c => Part.text("{c}"))
    :placeholder(_) | :tag(_) => [part]
    :choice(choice) if values.has(choice.name) =>
      settled(message, values, message.pick(values, choice).1)
    :choice(choice) => {
      branches = choice.branches.map(branch => {
        Branch { key: branch.key, parts: settled(message, values, branch.parts) }
      })

      other = settled(message, values, choice.other)
      [Part.choice(Choice { name: choice.name, chooser: choice.chooser, branches, other })]
    }
  })
}

// Returns the message's parts as they are once `name` has this value.
pub fn given(message: Message, name: Str, value: Value) -> List<Part> {
  settled(message, Map.of_pairs([("{name}", value)]), message.parts)
}

// Whether any values take the same branch of both.
fn are_parallel(a: Choice, b: Choice) -> Bool {
  a.name == b.name
    and a.chooser == b.chooser
    and a.branches.map(branch => branch.key) == b.branches.map(branch => branch.key)
}

fn common_start(a: [Part], b: [Part]) -> Size {
  var size = 0
  while size < min(a.size, b.size) and a[size] == b[size] { size += 1 }
  size
}

fn common_end(a: [Part], b: [Part]) -> Size {
  var size = 0
  while size < min(a.size, b.size) and a[a.size - 1 - size] == b[b.size - 1 - size] { size += 1 }
  size
}

// Returns what's left of each without the start and the end that they have in common.
fn differing(a: [Part], b: [Part]) -> ([Part], [Part]) {
  start = common_start(a, b)
  end = common_end(a[start..], b[start..])
  (a[start..a.size - end], b[start..b.size - end])
}

// If this is true, then whatever the values, neither wording is the start of the other.
fn surely_diverge(a: [Part], b: [Part]) -> Bool {
  at = common_start(a, b)
  if at == a.size or at == b.size { return false }
  :choice(left) = a[at] else return b[at] is not :choice(_)
  :choice(right) = b[at] else return false
  if not are_parallel(left, right) { return false }

  others = right.bodies()
  for index, body in left.bodies() {
    if not surely_diverge(body, others[index]) { return false }
  }

  true
}

// Returns the names whose values can affect whether two results of `given` read the same.
pub fn deciders(a: [Part], b: [Part]) -> Set<Text> {
  if surely_diverge(a, b) { return Set() }
  (left, right) = differing(a, b)
  if left is [:choice(one)] and right is [:choice(other)] and are_parallel(one, other) {
    var names = Set.of([one.name])
    others = other.bodies()
    for index, body in one.bodies() { names.add_all(deciders(body, others[index])) }
    return names
  }

  Set.of((syntax.all_choices(left) + syntax.all_choices(right)).map(choice => choice.name))
}

// If the parts begin with a choice like this one, returns them with that branch in its place.
fn entered(parts: [Part], like: Choice, key: Key) -> List<Part> {
  [:choice(choice), ..] = parts else return parts
  if not are_parallel(choice, like) { return parts }
  branch =
    choice.branches.first_where(each => each.key == key) else return choice.other + parts[1..]
  branch.parts + parts[1..]
}

// The branches of a choice mostly leave the same rests to compare. Those that are `known` aren't
// compared again, so a row of choices doesn't multiply.
fn when_reads_same(
  message: Message,
  a: [Part],
  b: [Part],
  edit known: Map<(List<Part>, List<Part>), Condition>,
  edit diagram: Diagram,
) -> Condition {
  if surely_diverge(a, b) { return :no }
  (left, right) = differing(a, b)
  if left.is_empty() and right.is_empty() { return :yes }
  some(:choice(choice)) =
    (if left is [:choice(_), ..] { left } else { right }).first() else return :no
  rests = (copy left, copy right)
  if known.get(rests) is some(condition) { return condition }

  var is_same = Condition.no
  for (key, _, is_taken) in diagram.branches(message, choice) {
    onward = when_reads_same(
      message,
      entered(left, choice, key),
      entered(right, choice, key),
      edit known,
      edit diagram,
    )
    is_same = diagram.either(is_same, diagram.both(is_taken, onward))
  }

  known[rests] = is_same
  is_same
}

// Returns when two results of `given` for this message read differently.
pub fn when_differs(message: Message, a: [Part], b: [Part], edit diagram: Diagram) -> Condition {
  var known = Map<(List<Part>, List<Part>), Condition>()
  is_same = when_reads_same(message, a, b, edit known, edit diagram)
  diagram.unless(:yes, is_same)
}

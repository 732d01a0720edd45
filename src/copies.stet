// The rule about an Arabic message that's just the English again.
import ./cases { Cases }
import ./message { Message, Step }
import ./syntax { Branch, Choice, Key, Part }

pub fn is_untranslated(cases: Cases) -> Bool {
  (english, arabic) = (cases.message(:english), cases.message(:arabic))
  have_same_choices(english.parts, arabic.parts)
    and read_alike(english, arabic.parts)
    and has_letter(english.parts)
}

fn has_letter(parts: [Part]) -> Bool {
  syntax.all_parts(parts).any(part => part is :text(text) and text.bytes.any(c => c.is_letter()))
}

// Returns the contents of the branch with this key. `other` stands in for a form that has none.
fn body_for(choice: Choice, key: Key) -> [Part]? {
  from choice

  if choice.branches.find_where(branch => branch.key == key) is some(at) {
    return choice.branches[at].parts[..]
  }

  if key is :form(_) { choice.other[..] } else { none }
}

// Whether the Arabic has the same parts, apart from the order of branches and forms that are added.
fn is_repeated(english: [Part], arabic: [Part]) -> Bool {
  if english.size != arabic.size { return false }
  for at, part in english {
    if not is_part_repeated(part, arabic[at]) { return false }
  }

  true
}

fn is_part_repeated(english: Part, arabic: Part) -> Bool {
  :choice(original) = english else return english == arabic
  :choice(repeat) = arabic else return false
  original.name == repeat.name
    and original.chooser == repeat.chooser
    and is_repeated(original.other, repeat.other)
    and original.branches.all(branch => repeat.branches.any(each => each.key == branch.key))
    and repeat.branches.all(branch => {
      body_for(original, branch.key) is some(body) and is_repeated(body, branch.parts)
    })
}

fn with_bodies(choice: Choice, changed: fn([Part]) -> List<Part>) -> Part {
  branches = choice.branches.map(branch => Branch { key: branch.key, parts: changed(branch.parts) })
  :choice(Choice {
    name: choice.name,
    chooser: choice.chooser,
    branches,
    other: changed(choice.other),
  })
}

fn without_tags(parts: [Part]) -> List<Part> {
  parts.filter_map(part => match part {
    :text(_) | :placeholder(_) => part
    :tag(_) => none
    :choice(choice) => with_bodies(choice, without_tags)
  })
}

fn all_steps(parts: [Part]) -> Set<Step> {
  Set.of(syntax.all_choices(parts).flat_map(choice => {
    keys = choice.branches.map(branch => branch.key) + [Key.other]
    keys.map(key => Step { name: choice.name, chooser: choice.chooser, key })
  }))
}

// A tag may stand around a choice or inside it. And nesting gender and number the other way moves
// and repeats both choices and text, so a message that has both only keeps its set of branches.
fn have_same_choices(english: [Part], arabic: [Part]) -> Bool {
  original = all_steps(english)
  selects = original.count(step => step.chooser is :select)
  if selects == 0 or selects == original.size {
    return is_repeated(without_tags(english), without_tags(arabic))
  }

  repeat = all_steps(arabic)
  repeat.has_all(original) and repeat.difference(original).all(step => step.key is :form(_))
}

// What's left to compare of the two messages.
data Rest { english: List<Part>, arabic: List<Part> }

fn after_common_start(english: [Part], arabic: [Part]) -> Rest {
  var at = 0
  while at < min(english.size, arabic.size) and is_part_repeated(english[at], arabic[at]) {
    at += 1
  }

  (left, right) = (english[at..], arabic[at..])
  if left is [:text(one), ..] and right is [:text(other), ..] {
    if one.strip_prefix(other) is some(more) {
      return Rest { english: [Part.text(more)] + left[1..], arabic: right[1..] }
    }

    if other.strip_prefix(one) is some(more) {
      return Rest { english: left[1..], arabic: [Part.text(more)] + right[1..] }
    }
  }

  Rest { english: left, arabic: right }
}

fn Rest.next_choice(self) -> read Choice? {
  if @english is [:choice(choice), ..] { return choice }
  if @arabic is [:choice(choice), ..] { choice } else { none }
}

// Returns each way to make the choices that are like this one, as keys with the best one first.
// These go by the branches and not by values, since each language has forms that no number takes.
fn Rest.ways(self, like: Choice, english: Message) -> List<List<Key>> {
  steps = all_steps(@english).union(all_steps(@arabic)).keys()
  steps.filter(step => step.name == like.name and step.chooser == like.chooser).map(step => {
    if step.key is :exactly(count) and like.chooser is :plural(kind, offset) {
      return [step.key, :form(english.plurals.form_of(:english, kind, count, offset))]
    }

    [step.key]
  })
}

// Makes the choices that are like this one. Any more inside the branch that's taken are left for
// later, so that all of their branches get compared too.
fn decided(parts: [Part], like: Choice, way: [Key]) -> List<Part> {
  var left = List<Part>()
  for part in parts {
    pieces = match part {
      :choice(choice) if choice.name == like.name and choice.chooser == like.chooser => {
        taken = way.filter_map(key => choice.branches.find_where(branch => branch.key == key))
        if taken is [at, ..] { choice.branches[at].parts } else { choice.other }
      }
      :choice(choice) => [with_bodies(choice, body => decided(body, like, way))]
      else => [part]
    }

    for piece in pieces {
      if piece is :text(text) { syntax.add_text(edit left, text) } else { left.push(piece) }
    }
  }

  left
}

// Whether the two have the same wording for each combination of branches. Those of one choice
// mostly leave the same rest to compare, so a row of choices doesn't multiply.
fn read_alike(english: Message, arabic: [Part]) -> Bool {
  var waiting: List<Rest> = [after_common_start(english.parts, arabic)], seen = Set<Rest>()
  while waiting.pop() is some(rest) {
    if seen.has(rest) or (rest.english.is_empty() and rest.arabic.is_empty()) { continue }
    choice = rest.next_choice() else return false
    for way in rest.ways(choice, english) {
      waiting.push(
        after_common_start(decided(rest.english, choice, way), decided(rest.arabic, choice, way))
      )
    }

    seen.add(rest)
  }

  true
}

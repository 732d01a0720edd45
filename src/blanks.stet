// The rule about cases in which the Arabic shows nothing.
import ./cases { Cases, Scope, with_value }
import ./conditions { Condition, Diagram }
import ./direction
import ./message { Message, Value, Values }
import ./reach { Family }
import ./syntax { Choice, Key, Part }

// Str.is_blank would also take a zero-width space or a joiner for blank.
fn is_blank_text(text: Str) -> Bool {
  text.chars.all(c => c.is_space() or direction.mark_of(c) is not none)
}

// Whether the part is enough by itself to keep a wording from being blank.
pub fn is_visible(part: Part) -> Bool {
  match part {
    :text(text) => not is_blank_text(text)
    :placeholder(_) => true
    :tag(tag) => tag.role is :stand_alone
    :choice(_) => false
  }
}

fn shows_something(message: Message, values: Values) -> Bool {
  message.pieces(values, message.parts).any(part => is_visible(part))
}

pub fn is_empty_case(cases: Cases, values: Values) -> Bool {
  not shows_something(cases.message(:arabic), values)
    and shows_something(cases.message(:english), values)
}

pub fn when_is_empty_case(cases: Cases, edit diagram: Diagram) -> Condition {
  (english, arabic) = (cases.message(:english), cases.message(:arabic))
  is_filled = diagram.has_any(arabic, arabic.parts, is_visible)
  is_wanted = diagram.has_any(english, english.parts, is_visible)
  diagram.unless(is_wanted, is_filled)
}

// All that a branch of the English has to do with an empty case.
type Look = blank | visible | depends(Key)

fn look_of(english: Message, values: Values, choice: Choice) -> Look {
  (key, body) = english.pick(values, choice)
  if body.any(part => is_visible(part)) { return :visible }
  if syntax.all_parts(body).any(part => is_visible(part)) { :depends(key) } else { :blank }
}

fn choices_named(name: Str, message: Message) -> List<read Choice> {
  syntax.all_choices(message.parts).filter(choice => choice.name == name)
}

// Values are alike if the English looks the same for them, and the Arabic takes the same branches.
// Returns just the first of each such group, or none if the Arabic leaves too few alike to pay.
fn distinct_values(cases: Cases, name: Str) -> List<Value>? {
  (english, arabic) = (cases.message(:english), cases.message(:arabic))
  (typical, in_arabic) = (cases.samples_of(name).typical, choices_named(name, arabic))
  if in_arabic.any(choice => choice.branches.size >= typical.size / 2) { return none }

  in_english = choices_named(name, english)
  groups = typical.group_by(value => {
    values = with_value(Map(), name, value)
    looks = in_english.map(choice => look_of(english, values, choice))
    (looks, in_arabic.map(choice => arabic.pick(values, choice).0))
  })

  groups.map((_, alike) => alike[0])
}

// Varies the names whose values can affect whether either message is blank.
pub fn scope(cases: Cases) -> Scope {
  var varied = Set<Text>(), narrowed = Map<Text, List<Value>>()
  for message in cases.messages { varied.add_all(reach.deciders(message, is_visible)) }
  for name in varied {
    if distinct_values(cases, name) is some(values) { narrowed[name] = values }
  }

  Scope { varied, narrowed }
}

// A branch is visited once for each value that takes it, so nested plurals multiply. This allows
// for about four of them, and leaves any more to the search.
const max_visits = 1000

// Whether the Arabic is sure to show something wherever these parts of the English do. They're
// visited up to `visits` times in all.
fn is_filled_for(parts: [Part], cases: Cases, family: Family, visits: Int) -> Bool {
  (english, arabic) = (cases.message(:english), cases.message(:arabic))
  parts.all(part => {
    :choice(choice) = part else return not is_visible(part)
    if not family.open.has(choice.name) {
      return is_filled_for(english.pick(family.values, choice).1, cases, family, visits)
    }

    if visits > max_visits { return false }
    typical = cases.samples_of(choice.name).typical

    // A word or an exact number has a branch to itself, and the rest may all take the same one.
    sharers = typical.size - choice.branches.count(branch => branch.key is :word(_) | :exactly(_))
    var values = copy family.values, open = copy family.open
    _ = open.swap_remove(choice.name)
    typical.all(value => {
      values[choice.name] = value
      narrower = Family { values, open }
      narrower.surely_reaches(arabic, is_visible)
        or is_filled_for(english.pick(values, choice).1, cases, narrower, visits * sharers)
    })
  })
}

// If this is true, then none of the family's cases is an empty one. It takes the English's choices
// one at a time, so that a row of them adds up, in whatever order the Arabic has them.
pub fn is_surely_filled(cases: Cases, family: Family) -> Bool {
  is_filled_for(cases.message(:english).parts, cases, family, 1)
}

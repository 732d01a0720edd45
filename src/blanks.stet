// The rule about cases in which the Arabic shows nothing.
import ./cases { Cases, Scope }
import ./direction
import ./message { Message, Values }
import ./reach { Family }
import ./syntax { Part }

// Str.is_blank would also take a zero-width space or a joiner for blank.
fn is_blank_text(text: Str) -> Bool {
  text.chars.all(c => c.is_space() or direction.mark_of(c) is not none)
}

// Whether the part is enough by itself to keep a wording from being blank.
fn is_visible(part: Part) -> Bool {
  match part {
    :text(text) => not is_blank_text(text)
    :placeholder(_) => true
    :choice(_) => false
  }
}

fn shows_something(message: Message, values: Values) -> Bool {
  message.pieces(values, message.parts).any(part => is_visible(part))
}

pub fn is_empty_case(cases: Cases, values: Values) -> Bool {
  not shows_something(cases.message(:arabic), values)
    and shows_something(cases.message(:english), values)
}

// Returns the names whose values can affect whether either message is blank.
pub fn scope(cases: Cases) -> Scope {
  var varied = Set<Text>()
  for message in cases.messages { varied.add_all(reach.deciders(message, is_visible)) }
  Scope { varied }
}

// If this is true, then none of the family's cases is an empty one.
pub fn is_surely_filled(cases: Cases, family: Family) -> Bool {
  family.surely_reaches(cases.message(:arabic), is_visible)
}

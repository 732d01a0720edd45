// The rule about cases in which the Arabic shows nothing.
import ./cases { Cases }
import ./conditions { Condition, Diagram }
import ./direction
import ./message { Message, Values }
import ./reach
import ./syntax { Part }

// Str.is_blank would also take a zero-width space or a joiner for blank.
fn is_blank_text(text: Str) -> Bool {
  text.chars.all(c => c.is_space() or direction.mark_of(c) is not none)
}

// Whether the part is enough by itself to keep a wording from being blank.
pub fn is_visible(part: Part) -> Bool {
  match part {
    :text(text) => not is_blank_text(text)
    :placeholder(_) => true
    :tag(tag) => tag.role is :stand_alone
    :choice(_) => false
  }
}

fn shows_something(message: Message, values: Values) -> Bool {
  message.pieces(values, message.parts).any(part => is_visible(part))
}

pub fn is_empty_case(cases: Cases, values: Values) -> Bool {
  not shows_something(cases.message(:arabic), values)
    and shows_something(cases.message(:english), values)
}

pub fn when_is_empty_case(cases: Cases, edit diagram: Diagram) -> Condition {
  (english, arabic) = (cases.message(:english), cases.message(:arabic))
  is_filled = diagram.has_any(arabic, arabic.parts, is_visible)
  is_wanted = diagram.has_any(english, english.parts, is_visible)
  diagram.unless(is_wanted, is_filled)
}

// Returns the names whose values can affect whether either message is blank.
pub fn deciders(cases: Cases) -> Set<Text> {
  var names = Set<Text>()
  for message in cases.messages { names.add_all(reach.deciders(message, is_visible)) }
  names
}

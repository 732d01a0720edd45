// The rules about placeholders.
import ./cases { Cases }
import ./conditions { Condition, Diagram }
import ./message { Message, Values }
import ./plurals { Number }
import ./reach
import ./syntax { Placeholder }

pub fn used_in(message: Message) -> Set<Placeholder> {
  Set.of(syntax.all_parts(message.parts).filter_map(part => {
    if part is :placeholder(placeholder) { placeholder } else { none }
  }))
}

// Returns the Arabic's placeholders whose names the English never uses, so the app won't pass them.
pub fn unknown(cases: Cases) -> List<Placeholder> {
  english = cases.message(:english)
  var known = Set.of(used_in(english).map(placeholder => placeholder.name))
  for choice in syntax.all_choices(english.parts) { known.add(choice.name) }
  used_in(cases.message(:arabic)).keys().filter(placeholder => not known.has(placeholder.name))
}

pub fn is_shown(message: Message, values: Values, placeholder: Placeholder) -> Bool {
  claim result == message.shows(values, placeholder)

  message.pieces(values, message.parts).has(:placeholder(placeholder))
}

pub fn when_is_shown(
  message: Message,
  placeholder: Placeholder,
  edit diagram: Diagram,
) -> Condition {
  diagram.has(message, :placeholder(placeholder))
}

// Whether the English shows the placeholder for these values, and the Arabic doesn't.
pub spec fn is_left_out(cases: Cases, values: Values, placeholder: Placeholder) -> Bool {
  cases.message(:english).shows(values, placeholder)
    and not cases.message(:arabic).shows(values, placeholder)
}

fn has_other_offset(shown: Placeholder, count: Placeholder) -> Bool {
  shown.name == count.name and shown.shown_as is :value and shown.offset != count.offset
}

// Returns what the Arabic has that could be a wrong number in this count's place.
fn rivals(cases: Cases, count: Placeholder) -> List<Placeholder> {
  if not cases.samples.has(count.name) { return [] }  // Only a plural has an offset.
  used_in(cases.message(:arabic)).keys().filter(shown => has_other_offset(shown, count))
}

// A branch that covers exactly one number may leave that number out, unless it shows the name with
// an offset that the English doesn't. Nothing else is excused.
pub spec fn is_excused(cases: Cases, values: Values, placeholder: Placeholder) -> Bool {
  (english, arabic) = (cases.message(:english), cases.message(:arabic))
  placeholder.shown_as is :value
    and cases.is_only_number(arabic, values, placeholder.name)
    and every part in arabic.says(values, arabic.parts) {
      if part is :placeholder(shown)
          and shown.name == placeholder.name
          and shown.shown_as is :value {
        shown.offset == placeholder.offset or english.shows(values, shown)
      }
    }
}

pub fn when_is_excused(cases: Cases, placeholder: Placeholder, edit diagram: Diagram) -> Condition {
  if placeholder.shown_as is not :value { return :no }
  (english, arabic) = (cases.message(:english), cases.message(:arabic))
  var may_go = diagram.when_covers_one_number(arabic, placeholder.name)
  for rival in rivals(cases, placeholder) {
    in_arabic = when_is_shown(arabic, rival, edit diagram)
    in_english = when_is_shown(english, rival, edit diagram)
    may_go = diagram.unless(may_go, diagram.unless(in_arabic, in_english))
  }

  may_go
}

pub fn is_lost(cases: Cases, values: Values, placeholder: Placeholder) -> Bool {
  claim result
    == (is_left_out(cases, values, placeholder) and not is_excused(cases, values, placeholder))

  // Whoever goes without a count never reads a number for it that the English reader doesn't.
  claim if is_left_out(cases, values, placeholder) and not result {
    every offset: Number {
      number = Placeholder { name: placeholder.name, offset }
      if cases.message(:arabic).shows(values, number) {
        cases.message(:english).shows(values, number)
      }
    }
  }

  // However few numbers a branch covers, its reader never loses a name, a date or a time.
  claim if is_left_out(cases, values, placeholder) and not result {
    placeholder.shown_as is :value and values.get(placeholder.name) is some(:count(_))
  }

  (english, arabic) = (cases.message(:english), cases.message(:arabic))
  if is_shown(arabic, values, placeholder) { return false }
  if not is_shown(english, values, placeholder) { return false }

  placeholder.shown_as is not :value
    or not cases.covers_one_number(:arabic, values, placeholder.name)
    or arabic.pieces(values, arabic.parts).any(part => {
      part is :placeholder(shown)
        and has_other_offset(shown, placeholder)
        and not is_shown(english, values, shown)
    })
}

pub fn when_is_lost(cases: Cases, placeholder: Placeholder, edit diagram: Diagram) -> Condition {
  is_kept = when_is_shown(cases.message(:arabic), placeholder, edit diagram)
  is_wanted = when_is_shown(cases.message(:english), placeholder, edit diagram)
  is_missed = diagram.unless(is_wanted, is_kept)
  if is_missed is :no { return :no }
  may_go = when_is_excused(cases, placeholder, edit diagram)
  diagram.unless(is_missed, may_go)
}

pub fn is_rightly_left_out(cases: Cases, values: Values, placeholder: Placeholder) -> Bool {
  is_shown(cases.message(:english), values, placeholder)
    and not is_shown(cases.message(:arabic), values, placeholder)
    and not is_lost(cases, values, placeholder)
}

// Returns the names whose values can affect whether the message shows the placeholder.
pub fn deciders(message: Message, placeholder: Placeholder) -> Set<Text> {
  reach.deciders(message, part => part == :placeholder(placeholder))
}

// Returns the names whose values can affect whether the placeholder is lost.
pub fn loss_deciders(cases: Cases, placeholder: Placeholder) -> Set<Text> {
  var names = syntax.names_leading_to(cases.message(:arabic).parts, placeholder.name)
  for shown in [placeholder] + rivals(cases, placeholder) {
    for message in cases.messages { names.add_all(deciders(message, shown)) }
  }

  names
}

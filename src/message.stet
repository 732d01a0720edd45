// What a message does when it's given values: which branches it takes, and what it then says.
import ./plurals { Count, Language, Table }
import ./syntax { Choice, Chooser, Key, Part, Placeholder }

pub type Value = count(Count) | word(Text)

// The value of each name that a message chooses by.
pub type Values = Map<Text, Value>

// One branch of a choice by `name`.
pub data Step { name: Text, chooser: Chooser, key: Key }

// Unless the message `reads_tags`, they're just part of its text.
pub data Message {
  parts: List<Part>,
  language: Language,
  plurals: Frozen<Table>,
  reads_tags: Bool = false,
}

Value is Shown {
  fn text(self) -> Text {
    match self {
      :count(count) => "{count}"
      :word(word) => word
    }
  }
}

pub spec fn offers(choice: Choice, key: Key) -> Bool {
  any branch in choice.branches { branch.key == key }
}

// ICU's rule: an exact number beats a plural form, and `other` is for when nothing else fits.
pub spec fn Message.selected_key(self, choice: Choice, value: Value?) -> Key {
  match (choice.chooser, value) {
    (:select, some(:word(word))) => if offers(choice, :word(word)) { :word(word) } else { :other }
    (:plural(kind, offset), some(:count(count))) => {
      form = @plurals.form_for(@language, kind, (count - offset).abs())
      if offers(choice, :exactly(count)) { return :exactly(count) }
      if offers(choice, :form(form)) { :form(form) } else { :other }
    }
    else => :other
  }
}

// Where the key is among the choice's branches, which is none for `other`.
pub spec fn position(choice: Choice, key: Key) -> Int? {
  if key is :other { none } else { choice.branches.find_where(branch => branch.key == key) }
}

// All the branches that the values select and no others, each before those inside it.
pub spec fn Message.route(self, values: Values, parts: [Part]) -> [Step] {
  parts.flat_map(part => if part is :choice(choice) { @route_from(values, choice) } else { [] })
}

pub spec fn Message.route_from(self, values: Values, choice: Choice) -> [Step] {
  key = @selected_key(choice, values.get(choice.name))
  inside = if position(choice, key) is some(at) {
    @route(values, choice.branches[at].parts)
  } else {
    @route(values, choice.other)
  }

  [Step { name: choice.name, chooser: choice.chooser, key }] + inside
}

// Returns the keys that would suit the choice's value, with the best one first.
fn Message.suitable_keys(self, values: Values, choice: Choice) -> List<Key> {
  match (choice.chooser, values.get(choice.name)) {
    (:select, some(:word(word))) => [:word(word)]
    (:plural(kind, offset), some(:count(count))) => [
      :exactly(count),
      :form(@plurals.form_of(@language, kind, count, offset)),
    ]
    else => []
  }
}

// Returns the key and the contents of the branch that the values select.
pub fn Message.pick(self, values: Values, choice: Choice) -> (Key, [Part]) {
  from choice
  claim result.0 == @selected_key(choice, values.get(choice.name))
  claim result.1
    == if position(choice, result.0) is some(at) { choice.branches[at].parts } else { choice.other }

  for key in @suitable_keys(values, choice) {
    if choice.branches.find_where(branch => branch.key == key) is some(at) {
      return (key, choice.branches[at].parts)
    }
  }

  (:other, choice.other)
}

pub fn Message.trail_through(self, values: Values, parts: [Part]) -> List<Step> {
  claim result == @route(values, parts)

  var steps = List<Step>()
  for part in parts {
    :choice(choice) = part else continue
    (key, inside) = @pick(values, choice)
    steps.push(Step { name: choice.name, chooser: choice.chooser, key })
    steps.append(@trail_through(values, inside))
  }

  steps
}

// Returns the branches that the values select, each before those inside it.
pub fn Message.trail(self, values: Values) -> List<Step> {
  claim result == @route(values, @parts)

  @trail_through(values, @parts)
}

// The text, placeholders and tags that the values select, in order.
pub spec fn Message.says(self, values: Values, parts: [Part]) -> [read Part] {
  parts.flat_map(part => if part is :choice(choice) { @says_from(values, choice) } else { [part] })
}

pub spec fn Message.says_from(self, values: Values, choice: Choice) -> [read Part] {
  if position(choice, @selected_key(choice, values.get(choice.name))) is some(at) {
    @says(values, choice.branches[at].parts)
  } else {
    @says(values, choice.other)
  }
}

pub spec fn Message.shows(self, values: Values, placeholder: Placeholder) -> Bool {
  @says(values, @parts).has(:placeholder(placeholder))
}

pub fn Message.pieces(self, values: Values, parts: [Part]) -> List<read Part> {
  claim result == @says(values, parts)

  var pieces = List<read Part>()
  for part in parts {
    if part is :choice(choice) {
      pieces.append(@pieces(values, @pick(values, choice).1))
    } else {
      pieces.push(part)
    }
  }

  pieces
}

fn joined(pieces: [read Part]) -> List<Part> {
  var wording = List<Part>()
  for piece in pieces {
    if piece is :text(text) { syntax.add_text(edit wording, text) } else { wording.push(piece) }
  }

  wording
}

// Returns the text, placeholders and tags that are left once every choice is made. Nothing in it
// depends on how the choices were nested.
pub fn Message.wording(self, values: Values) -> List<Part> { joined(@pieces(values, @parts)) }

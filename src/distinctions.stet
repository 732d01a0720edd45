// The rule that the Arabic has a branch for whatever the English words differently.
import ./cases { Cases, Scope, with_value }
import ./conditions { Condition, Diagram }
import ./forms
import ./message { Message, Step, Value, Values }
import ./plurals { Count, Kind }
import ./reach { Family }
import ./rewording
import ./syntax { Key, Part }

// Something that the English tells apart, and so the Arabic has to as well.
pub type Distinction =
  | word(name: Text, word: Text)
  | number(name: Text, number: Count)
  | plural(name: Text, kind: Kind)

pub fn Distinction.subject(self) -> Str {
  match self {
    :word(name, _) | :number(name, _) | :plural(name, _) => name
  }
}

// Returns the one value for which the distinction can be unmatched. A plural has none.
fn Distinction.value(self) -> Value? {
  match self {
    :word(_, word) => :word(word)
    :number(_, number) => :count(number)
    :plural(_, _) => none
  }
}

fn needs_forms(message: Message, kind: Kind) -> Bool {
  message.plurals.forms(message.language, kind).any(form => form is not :other)
}

pub fn english_distinctions(cases: Cases) -> List<Distinction> {
  english = cases.message(:english)
  var made = Set<Distinction>()
  for choice in syntax.all_choices(english.parts) {
    if choice.chooser is :plural(kind, _) and needs_forms(cases.message(:arabic), kind) {
      made.add(:plural(choice.name, kind))
    }

    for branch in choice.branches {
      if branch.key is :word(word) { made.add(:word(choice.name, word)) }
      if branch.key is :exactly(number) { made.add(:number(choice.name, number)) }
    }
  }

  made.keys()
}

fn reaches_plural(message: Message, values: Values, name: Str, kind: Kind) -> Bool {
  message.trail(values).any(step => step.name == name and step.chooser.is_plural(kind))
}

// Returns when the message takes a branch that makes the distinction.
fn Distinction.when_is_made_in(self, message: Message, edit diagram: Diagram) -> Condition {
  diagram.takes(message, message.parts, step => {
    step.name == @subject() and match self {
      :word(_, word) => step.key is :word(own) and own == word
      :number(_, number) => step.key == :exactly(number)
      :plural(_, kind) => step.chooser.is_plural(kind)
    }
  })
}

// Whether the English makes the distinction in this case, and the Arabic has no branch for it.
pub fn Distinction.is_unmatched(self, cases: Cases, values: Values) -> Bool {
  (english, arabic) = (cases.message(:english), cases.message(:arabic))
  match self {
    :word(name, word) => {
      step = Step { name, chooser: :select, key: :word(word) }
      english.trail(values).has(step) and not arabic.trail(values).has(step)
    }
    :number(name, number) => english.trail(values)
        .any(step => step.name == name and step.key == :exactly(number))
      and not cases.covers_one_number(:arabic, values, name)
      and not has_wider_gap(cases, values, name)
    :plural(name, kind) =>
      reaches_plural(english, values, name, kind) and not reaches_plural(arabic, values, name, kind)
  }
}

pub fn Distinction.when_is_unmatched(self, cases: Cases, edit diagram: Diagram) -> Condition {
  (english, arabic) = (cases.message(:english), cases.message(:arabic))
  is_matched = if self is :number(name, _) {
    is_singled_out = diagram.when_covers_one_number(arabic, name)
    is_in_gap = when_has_wider_gap(cases, name, edit diagram)
    diagram.either(is_singled_out, is_in_gap)
  } else {
    @when_is_made_in(arabic, edit diagram)
  }

  is_made = @when_is_made_in(english, edit diagram)
  diagram.unless(is_made, is_matched)
}

// If the Arabic lacks the number's form or the whole plural, that's the one thing to report.
fn has_wider_gap(cases: Cases, values: Values, name: Str) -> Bool {
  arabic = cases.message(:arabic)
  forms.needed_forms(arabic)
      .any(each => each.name == name and forms.lacks_form(arabic, values, each))
    or Kind.all.any(kind => {
      needs_forms(arabic, kind) and Distinction.plural(name, kind).is_unmatched(cases, values)
    })
}

fn when_has_wider_gap(cases: Cases, name: Str, edit diagram: Diagram) -> Condition {
  arabic = cases.message(:arabic)
  var gaps = List<Condition>()
  for needed in forms.needed_forms(arabic) {
    if needed.name == name {
      gaps.push(forms.when_lacks_form(arabic, needed, edit diagram))
    }
  }

  for kind in Kind.all {
    if needs_forms(arabic, kind) {
      gaps.push(Distinction.plural(name, kind).when_is_unmatched(cases, edit diagram))
    }
  }

  var has_gap = Condition.no
  for gap in gaps { has_gap = diagram.either(has_gap, gap) }
  has_gap
}

fn drop_branches(edit parts: List<Part>, name: Str, key: Key) {
  for edit part in parts {
    if edit part is :choice(choice) {
      if choice.name == name { choice.branches.retain(branch => branch.key != key) }
      for edit branch in choice.branches { drop_branches(edit branch.parts, name, key) }
      drop_branches(edit choice.other, name, key)
    }
  }
}

// Returns the message as it would be if the number were left to its plural form.
fn without_exact(message: Message, name: Str, number: Count) -> Message {
  var plain = copy message
  drop_branches(edit plain.parts, name, :exactly(number))
  plain
}

// Returns the English as it reads with the distinction, and each way that it could read without.
fn Distinction.readings(self, cases: Cases) -> (List<Part>, List<List<Part>>) {
  (english, name) = (cases.message(:english), @subject())
  typical = cases.samples_of(name).typical
  own = rewording.given(english, name, @value() else typical[0])
  alternatives: List<List<Part>> = match self {
    :word(_, _) => [rewording.given(english, name, :word("other"))]
    :number(_, number) => [
      rewording.given(without_exact(english, name, number), name, :count(number)),
    ]
    :plural(_, _) => typical.map(value => rewording.given(english, name, value))
  }

  (own, alternatives)
}

// English has "1 sheep" and "3 sheep", but an Arabic message with no plural at all is wrong.
fn Distinction.always_matters(self, cases: Cases) -> Bool {
  self is :plural(name, kind)
    and not syntax.all_choices(cases.message(:arabic).parts)
      .any(choice => choice.name == name and choice.chooser.is_plural(kind))
}

// An outer choice forces a branch on every case inside it, even on those that read the same for all
// of its values. So this goes by the English wording, which the nesting has no effect on.
fn Distinction.matters(self, cases: Cases, values: Values) -> Bool {
  english = cases.message(:english)
  wording = english.wording(values)
  name = @subject()
  match self {
    :word(_, _) => english.wording(with_value(values, name, :word("other"))) != wording
    :number(_, number) => without_exact(english, name, number).wording(values) != wording
    :plural(_, _) => cases.samples_of(name).typical
        .any(value => english.wording(with_value(values, name, value)) != wording)
      or @always_matters(cases)
  }
}

fn Distinction.when_matters(self, cases: Cases, edit diagram: Diagram) -> Condition {
  if @always_matters(cases) { return :yes }
  (own, alternatives) = @readings(cases)
  var matters = Condition.no
  for other in alternatives {
    differs = rewording.when_differs(cases.message(:english), own, other, edit diagram)
    matters = diagram.either(matters, differs)
  }

  matters
}

pub fn Distinction.is_missing(self, cases: Cases, values: Values) -> Bool {
  @is_unmatched(cases, values) and @matters(cases, values)
}

pub fn Distinction.when_is_missing(self, cases: Cases, edit diagram: Diagram) -> Condition {
  is_unmatched = @when_is_unmatched(cases, edit diagram)
  matters = @when_matters(cases, edit diagram)
  diagram.both(is_unmatched, matters)
}

// Whether the part is a choice that has a branch for the distinction.
fn Distinction.is_made_by(self, part: Part) -> Bool {
  part is :choice(choice) and choice.name == @subject() and match self {
    :word(_, word) => choice.branches.any(branch => branch.key is :word(own) and own == word)
    :number(_, number) => choice.branches.any(branch => branch.key == :exactly(number))
    :plural(_, kind) => choice.chooser.is_plural(kind)
  }
}

// If this is true, then the distinction is unmatched in none of the family's cases.
pub fn Distinction.is_surely_matched(self, cases: Cases, family: Family) -> Bool {
  name = @subject()
  (not family.open.has(name) and @value() is some(value) and family.values[name] != value)
    or family.surely_reaches(cases.message(:arabic), part => @is_made_by(part))
}

// Returns the names whose values can affect whether the distinction is unmatched.
pub fn Distinction.match_deciders(self, cases: Cases) -> Set<Text> {
  var names = Set.of(["{@subject()}"])
  for message in cases.messages {
    names.add_all(
      if self is :number(name, _) {
        // Any plural by the name can single the number out, or have a wider gap.
        syntax.names_leading_to(message.parts, name)
      } else {
        reach.deciders(message, part => @is_made_by(part))
      }
    )
  }

  names
}

// Adds the names whose values can affect whether the distinction matters.
pub fn Distinction.scope(self, cases: Cases) -> Scope {
  (own, alternatives) = @readings(cases)
  var varied = @match_deciders(cases)
  for other in alternatives { varied.add_all(rewording.deciders(own, other)) }
  Scope { varied, compared: @subject() }
}

// The rules about missing cases.
import ./cases { Cases, Scope, with_value }
import ./conditions { Condition, Diagram }
import ./message { Message, Step, Value, Values, position }
import ./plurals { Count, Form, Kind, Number }
import ./reach { Family }
import ./rewording
import ./syntax { Choice, Chooser, Key, Part }

// A form that the table gives the message's own language, and that a plural by `name` has to cover.
pub data NeededForm { name: Text, kind: Kind, offset: Number, form: Form }

// Returns the forms that some plural of the message has no branch for. No other can be missing.
pub fn needed_forms(message: Message) -> Set<NeededForm> {
  var needed = Set<NeededForm>()
  for choice in syntax.all_choices(message.parts) {
    :plural(kind, offset) = choice.chooser else continue
    for form in message.plurals.forms(message.language, kind) {
      if form is not :other and not choice.branches.any(branch => branch.key == :form(form)) {
        needed.add(NeededForm { name: choice.name, kind, offset, form })
      }
    }
  }

  needed
}

fn is_plural(chooser: Chooser, kind: Kind) -> Bool {
  chooser is :plural(own_kind, _) and own_kind == kind
}

fn reaches_plural(message: Message, values: Values, name: Str, kind: Kind) -> Bool {
  message.trail(values).any(step => step.name == name and is_plural(step.chooser, kind))
}

// Whether a step inside `other` can do the job of the form's own branch.
fn takes_over(step: Step, needed: NeededForm) -> Bool {
  step.name == needed.name and (step.key is :exactly(_) or is_plural(step.chooser, needed.kind))
}

pub spec fn ends_in_other(
  message: Message,
  values: Values,
  parts: [Part],
  needed: NeededForm,
) -> Bool {
  any part in parts {
    part is :choice(choice) and choice_ends_in_other(message, values, choice, needed)
  }
}

pub spec fn choice_ends_in_other(
  message: Message,
  values: Values,
  choice: Choice,
  needed: NeededForm,
) -> Bool {
  key = message.selected_key(choice, values.get(choice.name))
  is_same_plural =
    choice.name == needed.name and choice.chooser == :plural(needed.kind, needed.offset)
  if (choice.name == needed.name and key is :exactly(_)) or (is_same_plural and key is :form(_)) {
    return false
  }

  if position(choice, key) is some(at) {
    return ends_in_other(message, values, choice.branches[at].parts, needed)
  }

  ends_in_other(message, values, choice.other, needed)
    or (is_same_plural
      and every step in message.route(values, choice.other) { not takes_over(step, needed) })
}

// An `other` that goes on to a step which takes over isn't a fallback, and nor is one that's inside
// a branch which already named the number or its form.
fn falls_back(message: Message, values: Values, parts: [Part], needed: NeededForm) -> Bool {
  claim result == ends_in_other(message, values, parts, needed)

  for part in parts {
    :choice(choice) = part else continue
    (key, inside) = message.pick(values, choice)
    if choice.name == needed.name {
      is_same_plural = choice.chooser == :plural(needed.kind, needed.offset)
      if key is :exactly(_) or (is_same_plural and key is :form(_)) { continue }
      onward = message.trail_through(values, inside)
      if is_same_plural and not onward.any(step => takes_over(step, needed)) { return true }
    }

    if falls_back(message, values, inside, needed) { return true }
  }

  false
}

pub fn lacks_form(message: Message, values: Values, needed: NeededForm) -> Bool {
  some(:count(count)) = values.get(needed.name) else return false
  message.plurals.form_of(message.language, needed.kind, count, needed.offset) == needed.form
    and falls_back(message, values, message.parts, needed)
}

// Returns when the parts fall back.
fn fallback(
  message: Message,
  parts: [Part],
  needed: NeededForm,
  edit diagram: Diagram,
) -> Condition {
  var falls = Condition.no
  for part in parts {
    :choice(choice) = part else continue
    is_by_name = choice.name == needed.name
    is_same_plural = is_by_name and choice.chooser == :plural(needed.kind, needed.offset)
    for (key, inside, is_taken) in diagram.branches(message, choice) {
      if (is_by_name and key is :exactly(_)) or (is_same_plural and key is :form(_)) { continue }
      falls_inside = fallback(message, inside, needed, edit diagram)
      falls = diagram.either(falls, diagram.both(is_taken, falls_inside))
      if is_same_plural {
        goes_on = diagram.takes(message, inside, step => takes_over(step, needed))
        falls = diagram.either(falls, diagram.unless(is_taken, goes_on))
      }
    }
  }

  falls
}

// Returns when the message lacks the form.
pub fn lack_of_form(message: Message, needed: NeededForm, edit diagram: Diagram) -> Condition {
  falls = fallback(message, message.parts, needed, edit diagram)
  has_form = diagram.has_value(needed.name, value => {
    value is :count(count)
      and message.plurals.form_of(message.language, needed.kind, count, needed.offset)
        == needed.form
  })

  diagram.both(has_form, falls)
}

// Something that the English tells apart, and so the Arabic has to as well.
pub type Distinction =
  | word(name: Text, word: Text)
  | number(name: Text, number: Count)
  | plural(name: Text, kind: Kind)

pub fn Distinction.subject(self) -> Str {
  match self {
    :word(name, _) | :number(name, _) | :plural(name, _) => name
  }
}

pub fn english_distinctions(cases: Cases) -> List<Distinction> {
  english = cases.message(:english)
  var made = Set<Distinction>()
  for choice in syntax.all_choices(english.parts) {
    if choice.chooser is :plural(kind, _) and needs_forms(cases.message(:arabic), kind) {
      made.add(:plural(choice.name, kind))
    }

    for branch in choice.branches {
      if branch.key is :word(word) { made.add(:word(choice.name, word)) }
      if branch.key is :exactly(number) { made.add(:number(choice.name, number)) }
    }
  }

  made.keys()
}

fn needs_forms(message: Message, kind: Kind) -> Bool {
  message.plurals.forms(message.language, kind).any(form => form is not :other)
}

// Whether the part is a choice that has a branch for the distinction.
fn Distinction.is_made_by(self, part: Part) -> Bool {
  part is :choice(choice) and choice.name == @subject() and match self {
    :word(_, word) => choice.branches.any(branch => branch.key is :word(own) and own == word)
    :number(_, number) => choice.branches.any(branch => branch.key == :exactly(number))
    :plural(_, kind) => is_plural(choice.chooser, kind)
  }
}

// Returns the one value for which the distinction can be unmatched. A plural has none.
fn Distinction.value(self) -> Value? {
  match self {
    :word(_, word) => :word(word)
    :number(_, number) => :count(number)
    :plural(_, _) => none
  }
}

// If this is true, then the distinction is unmatched in none of the family's cases.
pub fn Distinction.is_surely_matched(self, cases: Cases, family: Family) -> Bool {
  name = @subject()
  (not family.open.has(name) and @value() is some(value) and family.values[name] != value)
    or family.surely_reaches(cases.message(:arabic), part => @is_made_by(part))
}

// Returns the names whose values can affect whether the distinction is unmatched.
pub fn Distinction.match_deciders(self, cases: Cases) -> Set<Text> {
  var names = Set.of(["{@subject()}"])
  for message in cases.messages {
    names.add_all(
      if self is :number(name, _) {
        // Any plural by the name can single the number out, or have a wider gap.
        syntax.names_leading_to(message.parts, name)
      } else {
        reach.deciders(message, part => @is_made_by(part))
      }
    )
  }

  names
}

// Returns the English as it reads with the distinction, and each way that it could read without.
fn Distinction.readings(self, cases: Cases) -> (List<Part>, List<List<Part>>) {
  (english, name) = (cases.message(:english), @subject())
  typical = cases.samples_of(name).typical
  own = rewording.given(english, name, @value() else typical[0])
  alternatives: List<List<Part>> = match self {
    :word(_, _) => [rewording.given(english, name, :word("other"))]
    :number(_, number) => [
      rewording.given(without_exact(english, name, number), name, :count(number)),
    ]
    :plural(_, _) => typical.map(value => rewording.given(english, name, value))
  }

  (own, alternatives)
}

// Adds the names whose values can affect whether the distinction matters.
pub fn Distinction.scope(self, cases: Cases) -> Scope {
  (own, alternatives) = @readings(cases)
  var varied = @match_deciders(cases)
  for other in alternatives { varied.add_all(rewording.deciders(own, other)) }
  Scope { varied, compared: @subject() }
}

fn drop_branches(edit parts: List<Part>, name: Str, key: Key) {
  for edit part in parts {
    if edit part is :choice(choice) {
      if choice.name == name { choice.branches.retain(branch => branch.key != key) }
      for edit branch in choice.branches { drop_branches(edit branch.parts, name, key) }
      drop_branches(edit choice.other, name, key)
    }
  }
}

// Returns the message as it would be if the number were left to its plural form.
fn without_exact(message: Message, name: Str, number: Count) -> Message {
  var plain = copy message
  drop_branches(edit plain.parts, name, :exactly(number))
  plain
}

// Whether the English makes the distinction in this case, and the Arabic has no branch for it.
pub fn Distinction.is_unmatched(self, cases: Cases, values: Values) -> Bool {
  (english, arabic) = (cases.message(:english), cases.message(:arabic))
  match self {
    :word(name, word) => {
      step = Step { name, chooser: :select, key: :word(word) }
      english.trail(values).has(step) and not arabic.trail(values).has(step)
    }
    :number(name, number) => english.trail(values)
        .any(step => step.name == name and step.key == :exactly(number))
      and not cases.covers_one_number(:arabic, values, name)
      and not has_wider_gap(cases, values, name)
    :plural(name, kind) =>
      reaches_plural(english, values, name, kind) and not reaches_plural(arabic, values, name, kind)
  }
}

// If the Arabic lacks the number's form or the whole plural, that's the one thing to report.
fn has_wider_gap(cases: Cases, values: Values, name: Str) -> Bool {
  arabic = cases.message(:arabic)
  needed_forms(arabic).any(each => each.name == name and lacks_form(arabic, values, each))
    or Kind.all.any(kind => {
      needs_forms(arabic, kind) and Distinction.plural(name, kind).is_unmatched(cases, values)
    })
}

// Returns when the message takes a branch that makes the distinction.
fn Distinction.made_in(self, message: Message, edit diagram: Diagram) -> Condition {
  diagram.takes(message, message.parts, step => {
    step.name == @subject() and match self {
      :word(_, word) => step.key is :word(own) and own == word
      :number(_, number) => step.key == :exactly(number)
      :plural(_, kind) => is_plural(step.chooser, kind)
    }
  })
}

// Returns when the distinction is unmatched.
pub fn Distinction.mismatch(self, cases: Cases, edit diagram: Diagram) -> Condition {
  (english, arabic) = (cases.message(:english), cases.message(:arabic))
  is_matched = if self is :number(name, _) {
    is_singled_out = diagram.covers_one_number(arabic, name)
    is_in_gap = wider_gap(cases, name, edit diagram)
    diagram.either(is_singled_out, is_in_gap)
  } else {
    @made_in(arabic, edit diagram)
  }

  is_made = @made_in(english, edit diagram)
  diagram.unless(is_made, is_matched)
}

// Returns when the Arabic has a wider gap.
fn wider_gap(cases: Cases, name: Str, edit diagram: Diagram) -> Condition {
  arabic = cases.message(:arabic)
  var gaps = List<Condition>()
  for needed in needed_forms(arabic) {
    if needed.name == name { gaps.push(lack_of_form(arabic, needed, edit diagram)) }
  }

  for kind in Kind.all {
    if needs_forms(arabic, kind) {
      gaps.push(Distinction.plural(name, kind).mismatch(cases, edit diagram))
    }
  }

  var has_gap = Condition.no
  for gap in gaps { has_gap = diagram.either(has_gap, gap) }
  has_gap
}

// An outer choice forces a branch on every case inside it, even on those that read the same for all
// of its values. So this goes by the English wording, which the nesting has no effect on.
fn Distinction.matters(self, cases: Cases, values: Values) -> Bool {
  english = cases.message(:english)
  wording = english.wording(values)
  name = @subject()
  match self {
    :word(_, _) => english.wording(with_value(values, name, :word("other"))) != wording
    :number(_, number) => without_exact(english, name, number).wording(values) != wording
    :plural(_, _) => cases.samples_of(name).typical
        .any(value => english.wording(with_value(values, name, value)) != wording)
      or @always_matters(cases)
  }
}

// English has "1 sheep" and "3 sheep", but an Arabic message with no plural at all is wrong.
fn Distinction.always_matters(self, cases: Cases) -> Bool {
  self is :plural(name, kind)
    and not syntax.all_choices(cases.message(:arabic).parts)
      .any(choice => choice.name == name and is_plural(choice.chooser, kind))
}

pub fn Distinction.is_missing(self, cases: Cases, values: Values) -> Bool {
  @is_unmatched(cases, values) and @matters(cases, values)
}

// Returns when the distinction is missing.
pub fn Distinction.absence(self, cases: Cases, edit diagram: Diagram) -> Condition {
  is_unmatched = @mismatch(cases, edit diagram)
  if @always_matters(cases) { return is_unmatched }
  (own, alternatives) = @readings(cases)
  var matters = Condition.no
  for other in alternatives {
    differs = rewording.difference(cases.message(:english), own, other, edit diagram)
    matters = diagram.either(matters, differs)
  }

  diagram.both(is_unmatched, matters)
}

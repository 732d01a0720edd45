// The rule that a plural has a branch for each form of its own language.
import ./conditions { Condition, Diagram }
import ./message { Message, Step, Values, position }
import ./plurals { Form, Kind, Number }
import ./syntax { Choice, Part }

// A form that the table gives the message's own language, and that a plural by `name` has to cover.
pub data NeededForm { name: Text, kind: Kind, offset: Number, form: Form }

// Returns the forms that some plural of the message has no branch for. No other can be missing.
pub fn needed_forms(message: Message) -> Set<NeededForm> {
  var needed = Set<NeededForm>()
  for choice in syntax.all_choices(message.parts) {
    :plural(kind, offset) = choice.chooser else continue
    for form in message.plurals.forms(message.language, kind) {
      if form is not :other and not choice.branches.any(branch => branch.key == :form(form)) {
        needed.add(NeededForm { name: choice.name, kind, offset, form })
      }
    }
  }

  needed
}

// Whether a step inside `other` can do the job of the form's own branch.
fn takes_over(step: Step, needed: NeededForm) -> Bool {
  step.name == needed.name and (step.key is :exactly(_) or step.chooser.is_plural(needed.kind))
}

pub spec fn ends_in_other(
  message: Message,
  values: Values,
  parts: [Part],
  needed: NeededForm,
) -> Bool {
  any part in parts {
    part is :choice(choice) and choice_ends_in_other(message, values, choice, needed)
  }
}

pub spec fn choice_ends_in_other(
  message: Message,
  values: Values,
  choice: Choice,
  needed: NeededForm,
) -> Bool {
  key = message.selected_key(choice, values.get(choice.name))
  is_same_plural =
    choice.name == needed.name and choice.chooser == :plural(needed.kind, needed.offset)
  if (choice.name == needed.name and key is :exactly(_)) or (is_same_plural and key is :form(_)) {
    return false
  }

  if position(choice, key) is some(at) {
    return ends_in_other(message, values, choice.branches[at].parts, needed)
  }

  ends_in_other(message, values, choice.other, needed)
    or (is_same_plural
      and every step in message.route(values, choice.other) { not takes_over(step, needed) })
}

// An `other` that goes on to a step which takes over isn't a fallback, and nor is one that's inside
// a branch which already named the number or its form.
fn falls_back(message: Message, values: Values, parts: [Part], needed: NeededForm) -> Bool {
  claim result == ends_in_other(message, values, parts, needed)

  for part in parts {
    :choice(choice) = part else continue
    (key, inside) = message.pick(values, choice)
    if choice.name == needed.name {
      is_same_plural = choice.chooser == :plural(needed.kind, needed.offset)
      if key is :exactly(_) or (is_same_plural and key is :form(_)) { continue }
      onward = message.trail_through(values, inside)
      if is_same_plural and not onward.any(step => takes_over(step, needed)) { return true }
    }

    if falls_back(message, values, inside, needed) { return true }
  }

  false
}

fn when_falls_back(
  message: Message,
  parts: [Part],
  needed: NeededForm,
  edit diagram: Diagram,
) -> Condition {
  var falls = Condition.no
  for part in parts {
    :choice(choice) = part else continue
    is_by_name = choice.name == needed.name
    is_same_plural = is_by_name and choice.chooser == :plural(needed.kind, needed.offset)
    for (key, inside, is_taken) in diagram.branches(message, choice) {
      if (is_by_name and key is :exactly(_)) or (is_same_plural and key is :form(_)) { continue }
      falls_inside = when_falls_back(message, inside, needed, edit diagram)
      falls = diagram.either(falls, diagram.both(is_taken, falls_inside))
      if is_same_plural {
        goes_on = diagram.takes(message, inside, step => takes_over(step, needed))
        falls = diagram.either(falls, diagram.unless(is_taken, goes_on))
      }
    }
  }

  falls
}

pub fn lacks_form(message: Message, values: Values, needed: NeededForm) -> Bool {
  some(:count(count)) = values.get(needed.name) else return false
  message.plurals.form_of(message.language, needed.kind, count, needed.offset) == needed.form
    and falls_back(message, values, message.parts, needed)
}

pub fn when_lacks_form(message: Message, needed: NeededForm, edit diagram: Diagram) -> Condition {
  falls = when_falls_back(message, message.parts, needed, edit diagram)
  has_form = diagram.has_value(needed.name, value => {
    value is :count(count)
      and message.plurals.form_of(message.language, needed.kind, count, needed.offset)
        == needed.form
  })

  diagram.both(has_form, falls)
}

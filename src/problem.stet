// What can be wrong in a case, and which names have to be varied to find out.
//
// Each rule is written in two forms, here and in the rules' own files. A function such as `is_lost`
// tests one case. Right below it, one with `when_` before the same name, such as `when_is_lost`,
// returns the condition under which that test passes. Change the two together, but don't merge
// them, since the tests hold each against the other.
import ./blanks
import ./cases { Cases, Scope }
import ./conditions { Condition, Diagram }
import ./direction
import ./distinctions { Distinction }
import ./forms { NeededForm }
import ./message { Values }
import ./placeholders
import ./plurals { Language }
import ./reach { Family }
import ./syntax { Placeholder }
import ./tags

pub type Problem =
  | missing_form(Language, NeededForm)
  | missing_distinction(Distinction)
  | lost(Placeholder)
  | unknown(Placeholder)
  | bad_mark(Language, direction.Fault)
  | tag_fault(tags.Fault)
  | empty_case

// Returns the problems that are worth searching for.
pub fn suspects(cases: Cases) -> List<Problem> {
  var found = List<Problem>()
  for message in cases.messages {
    for each in forms.needed_forms(message) { found.push(:missing_form(message.language, each)) }
  }

  if cases.is_pair() {
    for each in distinctions.english_distinctions(cases) { found.push(:missing_distinction(each)) }
    for each in placeholders.used_in(cases.message(:english)) { found.push(:lost(each)) }
    for each in placeholders.unknown(cases) { found.push(:unknown(each)) }
    found.push(:empty_case)
  }

  for message in cases.messages {
    for each in direction.possible_faults(message) { found.push(:bad_mark(message.language, each)) }
  }

  for each in tags.suspects(cases) { found.push(:tag_fault(each)) }

  found
}

// Returns the language of the message that's at fault.
pub fn Problem.language(self) -> Language {
  match self {
    :missing_form(language, _) | :bad_mark(language, _) => language
    :tag_fault(fault) => fault.language
    :missing_distinction(_) | :lost(_) | :unknown(_) | :empty_case => :arabic
  }
}

pub fn Problem.occurs(self, cases: Cases, values: Values) -> Bool {
  message = cases.message(@language())
  match self {
    :missing_form(_, needed) => forms.lacks_form(message, values, needed)
    :missing_distinction(distinction) => distinction.is_missing(cases, values)
    :lost(placeholder) => placeholders.is_lost(cases, values, placeholder)
    :unknown(placeholder) => placeholders.is_shown(message, values, placeholder)
    :bad_mark(_, fault) => direction.has_fault(message, values, fault)
    :tag_fault(fault) => fault.occurs(cases, values)
    :empty_case => blanks.is_empty_case(cases, values)
  }
}

pub fn Problem.when_occurs(self, cases: Cases, edit diagram: Diagram) -> Condition {
  message = cases.message(@language())
  match self {
    :missing_form(_, needed) => forms.when_lacks_form(message, needed, edit diagram)
    :missing_distinction(distinction) => distinction.when_is_missing(cases, edit diagram)
    :lost(placeholder) => placeholders.when_is_lost(cases, placeholder, edit diagram)
    :unknown(placeholder) => placeholders.when_is_shown(message, placeholder, edit diagram)
    :bad_mark(_, fault) => direction.when_has_fault(message, fault, edit diagram)
    :tag_fault(fault) => fault.when_occurs(cases, edit diagram)
    :empty_case => blanks.when_is_empty_case(cases, edit diagram)
  }
}

// Varies each name that may affect whether the problem occurs. A tag can be opened, filled and
// closed by different choices, so it takes a diagram to tell which of those don't matter.
pub fn Problem.scope(self, cases: Cases) -> Scope {
  message = cases.message(@language())
  match self {
    :missing_form(_, needed) => Scope {
      varied: syntax.names_leading_to(message.parts, needed.name),
    }
    :missing_distinction(distinction) => distinction.scope(cases)
    :lost(placeholder) => Scope { varied: placeholders.loss_deciders(cases, placeholder) }
    :unknown(placeholder) => Scope { varied: placeholders.deciders(message, placeholder) }
    :bad_mark(_, _) => Scope { varied: direction.deciders(message) }
    :tag_fault(_) => Scope { varied: Set.of(cases.samples.keys()) }
    :empty_case => blanks.scope(cases)
  }
}

// If this is true, then the problem occurs in none of the family's cases.
pub fn Problem.is_ruled_out(self, cases: Cases, family: Family) -> Bool {
  match self {
    :missing_distinction(distinction) => distinction.is_surely_matched(cases, family)
    :lost(placeholder) =>
      family.surely_reaches(cases.message(:arabic), part => part == :placeholder(placeholder))
    :empty_case => family.surely_reaches(cases.message(:arabic), blanks.is_visible)
    :missing_form(_, _) | :unknown(_) | :bad_mark(_, _) | :tag_fault(_) => false
  }
}

// What can be wrong in a case, and which names have to be varied to find out.
import ./cases { Cases, Scope }
import ./message { Values }
import ./placeholders
import ./plurals { Language }
import ./syntax { Placeholder }

pub type Problem = lost(Placeholder) | unknown(Placeholder)

// Returns the problems that are worth searching for.
pub fn suspects(cases: Cases) -> List<Problem> {
  var found = List<Problem>()
  if cases.is_pair() {
    for each in placeholders.used_in(cases.message(:english)) { found.push(:lost(each)) }
    for each in placeholders.unknown(cases) { found.push(:unknown(each)) }
  }

  found
}

// Returns the language of the message that's at fault.
pub fn Problem.language(self) -> Language {
  match self {
    :lost(_) | :unknown(_) => :arabic
  }
}

pub fn Problem.occurs(self, cases: Cases, values: Values) -> Bool {
  message = cases.message(@language())
  match self {
    :lost(placeholder) => placeholders.is_lost(cases, values, placeholder)
    :unknown(placeholder) => placeholders.is_shown(message, values, placeholder)
  }
}

// Leaving out the names that can't matter keeps choices that stand side by side from multiplying.
pub fn Problem.scope(self, cases: Cases) -> Scope {
  message = cases.message(@language())
  match self {
    :lost(placeholder) => {
      var varied = placeholders.deciders(message, placeholder)
      varied.add_all(placeholders.deciders(cases.message(:english), placeholder))
      varied.add_all(syntax.names_leading_to(message.parts, placeholder.name))
      Scope { varied }
    }
    :unknown(placeholder) => Scope { varied: placeholders.deciders(message, placeholder) }
  }
}

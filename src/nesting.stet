// Proofs that nesting gender inside number, or number inside gender, makes no difference, and nor
// does moving tags into a choice.
part proofs/nesting

import ./cases { Cases, choices_by }
import ./forms { NeededForm }
import ./message { Message, Step, Values, offers, position }
import ./placeholders
import ./plurals { Count, Language }
import ./problem { Problem }
import ./samples { is_possible }
import ./syntax { Choice, Part, Placeholder, choices_from, choices_in }

// Whether two choices differ only in what their branches hold.
pub spec fn have_same_keys(a: Choice, b: Choice) -> Bool {
  a.name == b.name
    and a.chooser == b.chooser
    and a.branches.size == b.branches.size
    and every at, branch in a.branches { branch.key == b.branches[at].key }
}

// What a branch holds. The position after the last is `other`.
pub spec fn body(choice: Choice, at: Int) -> [Part] {
  if 0 <= at < choice.branches.size { choice.branches[at].parts } else { choice.other }
}

// Whether each choice is the other turned inside out: one is a select and the other a plural, each
// branch of either holds just a choice like the other, and each pair of branches has the same
// parts.
pub spec fn is_inside_out(a: Choice, b: Choice) -> Bool {
  a.name != b.name
    and (a.chooser is :select) != (b.chooser is :select)
    and every row in 0..=a.branches.size {
      every column in 0..=b.branches.size { share_cell(a, b, row, column) }
    }
}

pub spec fn share_cell(a: Choice, b: Choice, row: Int, column: Int) -> Bool {
  body(a, row) is [:choice(like_b)]
    and have_same_keys(like_b, b)
    and body(b, column) is [:choice(like_a)]
    and have_same_keys(like_a, a)
    and body(like_b, column) == body(like_a, row)
}

// Whether the parts are the same, apart from choices at any depth that were turned inside out.
pub spec fn is_renested(a: [Part], b: [Part]) -> Bool {
  a.size == b.size and every at, part in a {
    part == b[at]
      or (part is :choice(from) and b[at] is :choice(to) and is_renested_choice(from, to))
  }
}

pub spec fn is_renested_choice(a: Choice, b: Choice) -> Bool {
  is_inside_out(a, b)
    or (have_same_keys(a, b)
      and is_renested(a.other, b.other)
      and every at, branch in a.branches { is_renested(branch.parts, b.branches[at].parts) })
}

// For any values, both nestings take the same branches and say the same thing.
pub proof fn cases_are_the_same(message: Message, values: Values, a: [Part], b: [Part]) {
  require is_renested(a, b)
  claim message.says(values, a) == message.says(values, b)
  claim every step: Step {
    message.route(values, a).has(step) == message.route(values, b).has(step)
  }

  prove every at, part in a {
    if part is :choice(from) and b[at] is :choice(to) { choose_alike(message, values, from, to) }
  } by {
    if part is :choice(from) and b[at] is :choice(to) and from != to {
      if is_inside_out(from, to) {
        inside_out_chooses_alike(message, values, from, to)
      } else {
        same_keys_same_turn(message, values, from, to)
        cases_are_the_same(message, values, from.other, to.other)
        if position(from, message.selected_key(from, values.get(from.name))) is some(taken) {
          cases_are_the_same(message, values, from.branches[taken].parts, to.branches[taken].parts)
        }
      }
    }
  }

  prove every step: Step {
    message.route(values, a).has(step) == message.route(values, b).has(step)
  } by {
    // A step is in a route just if it comes from one of its choices.
    route_is_made_of_choices(message, values, a, step)
    route_is_made_of_choices(message, values, b, step)
  }
}

// Whether `tagged` is `bare` with the same tags before and after what each branch holds.
pub spec fn has_tags_inside(tagged: Choice, before: [Part], bare: Choice, after: [Part]) -> Bool {
  (every part in before + after { part is :tag(_) })
    and have_same_keys(bare, tagged)
    and every at in 0..=bare.branches.size { body(tagged, at) == before + body(bare, at) + after }
}

// For any values, tags around a choice and the same tags inside each of its branches give the same
// branches and the same wording.
pub proof fn tags_can_move_inside(
  message: Message,
  values: Values,
  before: [Part],
  bare: Choice,
  after: [Part],
  tagged: Choice,
) {
  require has_tags_inside(tagged, before, bare, after)
  claim message.says_from(values, tagged)
    == message.says(values, before) + message.says_from(values, bare) + message.says(values, after)
  claim message.route_from(values, tagged) == message.route_from(values, bare)

  same_keys_same_turn(message, values, bare, tagged)
  taken = turn(message, values, bare)
  prove body(tagged, taken) == before + body(bare, taken) + after
  prove message.route(values, before) == [] and message.route(values, after) == []
  prove message.route(values, body(tagged, taken)) == message.route(values, body(bare, taken))
}

// Whether two pairs of messages differ only in how one or both of them are nested.
pub spec fn are_renested(a: Cases, b: Cases) -> Bool {
  a.messages.size == b.messages.size and every at, message in a.messages {
    other = b.messages[at]
    message.language == other.language
      and identical(message.plurals, other.plurals)
      and is_renested(message.parts, other.parts)
  }
}

// A problem occurs for the same values under both nestings. This leaves out the two kinds of
// missing case that compare the wording for every count, which are only tested.
pub proof fn problems_are_the_same(problem: Problem, values: Values, a: Cases, b: Cases) {
  require are_renested(a, b)
  require problem is not :missing_distinction(:number(_, _) | :plural(_, _))
  claim if problem.occurs(a, values) returns in_a {
    if problem.occurs(b, values) returns in_b { in_a == in_b }
  }

  prove every at, message in a.messages {
    other = b.messages[at]
    (every each: Values {
      message.says(each, message.parts) == other.says(each, other.parts)
    })
      and (every step: Step {
        message.route(values, message.parts).has(step) == other.route(values, other.parts).has(step)
      })
      and (every needed: NeededForm {
        forms.ends_in_other(message, values, message.parts, needed)
          == forms.ends_in_other(other, values, other.parts, needed)
      })
      and every name: Text {
        a.is_only_number(message, values, name) == b.is_only_number(other, values, name)
      }
  } by {
    messages_read_alike(message, b.messages[at], values)
    prove every each: Values {
      message.says(each, message.parts) == b.messages[at].says(each, b.messages[at].parts)
    } by {
      messages_read_alike(message, b.messages[at], each)
    }

    prove every name: Text {
      a.is_only_number(message, values, name) == b.is_only_number(b.messages[at], values, name)
    } by {
      excuses_are_the_same(a, b, message, b.messages[at], values, name)
    }
  }

  prove every placeholder: Placeholder {
    if placeholders.is_lost(a, values, placeholder) returns in_a {
      if placeholders.is_lost(b, values, placeholder) returns in_b { in_a == in_b }
    }
  }
}

// Why each thing that a problem depends on is the same under both nestings.
part of nesting

// The position of the branch that the values select.
spec fn turn(message: Message, values: Values, choice: Choice) -> Int {
  claim 0 <= result <= choice.branches.size

  position(choice, message.selected_key(choice, values.get(choice.name))) else choice.branches.size
}

spec fn choose_alike(message: Message, values: Values, a: Choice, b: Choice) -> Bool {
  message.says_from(values, a) == message.says_from(values, b) and every step: Step {
    message.route_from(values, a).has(step) == message.route_from(values, b).has(step)
  }
}

proof fn same_keys_same_turn(message: Message, values: Values, a: Choice, b: Choice) {
  require have_same_keys(a, b)
  claim message.selected_key(a, values.get(a.name)) == message.selected_key(b, values.get(b.name))
  claim turn(message, values, a) == turn(message, values, b)
}

proof fn inside_out_chooses_alike(message: Message, values: Values, a: Choice, b: Choice) {
  require is_inside_out(a, b)
  claim choose_alike(message, values, a, b)

  (row, column) = (turn(message, values, a), turn(message, values, b))
  prove share_cell(a, b, row, column)
  if body(a, row) is [:choice(like_b)] and body(b, column) is [:choice(like_a)] {
    same_keys_same_turn(message, values, like_a, a)
    same_keys_same_turn(message, values, like_b, b)
    prove message.says_from(values, a) == message.says_from(values, like_b)
    prove message.says_from(values, b) == message.says_from(values, like_a)
    prove message.route(values, body(a, row)) == message.route_from(values, like_b)
    prove message.route(values, body(b, column)) == message.route_from(values, like_a)
  }
}

proof fn route_is_made_of_choices(message: Message, values: Values, parts: [Part], step: Step) {
  claim message.route(values, parts).has(step) == any part in parts {
    part is :choice(choice) and message.route_from(values, choice).has(step)
  }
}

// Only a message's language and table decide which branch is taken.
spec fn have_same_rules(a: Message, b: Message) -> Bool {
  a.language == b.language and identical(a.plurals, b.plurals)
}

proof fn same_rules_same_case(a: Message, b: Message, values: Values, parts: [Part]) {
  require have_same_rules(a, b)
  claim a.route(values, parts) == b.route(values, parts)
    and a.says(values, parts) == b.says(values, parts)
  claim every needed: NeededForm {
    forms.ends_in_other(a, values, parts, needed) == forms.ends_in_other(b, values, parts, needed)
  }

  prove every part in parts {
    if part is :choice(choice) {
      a.route_from(values, choice) == b.route_from(values, choice)
        and a.says_from(values, choice) == b.says_from(values, choice)
        and every needed: NeededForm {
          forms.choice_ends_in_other(a, values, choice, needed)
            == forms.choice_ends_in_other(b, values, choice, needed)
        }
    }
  } by {
    if part is :choice(choice) {
      if position(choice, a.selected_key(choice, values.get(choice.name))) is some(at) {
        same_rules_same_case(a, b, values, choice.branches[at].parts)
      } else {
        same_rules_same_case(a, b, values, choice.other)
      }
    }
  }
}

proof fn fallbacks_are_the_same(
  message: Message,
  values: Values,
  a: [Part],
  b: [Part],
  needed: NeededForm,
) {
  require is_renested(a, b)
  claim forms.ends_in_other(message, values, a, needed)
    == forms.ends_in_other(message, values, b, needed)

  prove every at, part in a {
    if part is :choice(from) and b[at] is :choice(to) {
      forms.choice_ends_in_other(message, values, from, needed)
        == forms.choice_ends_in_other(message, values, to, needed)
    }
  } by {
    if part is :choice(from) and b[at] is :choice(to) and from != to {
      if is_inside_out(from, to) {
        inside_out_falls_back_alike(message, values, from, to, needed)
      } else {
        same_keys_same_turn(message, values, from, to)
        cases_are_the_same(message, values, from.other, to.other)
        fallbacks_are_the_same(message, values, from.other, to.other, needed)
        if position(from, message.selected_key(from, values.get(from.name))) is some(taken) {
          fallbacks_are_the_same(
            message,
            values,
            from.branches[taken].parts,
            to.branches[taken].parts,
            needed,
          )
        }
      }
    }
  }
}

proof fn inside_out_falls_back_alike(
  message: Message,
  values: Values,
  a: Choice,
  b: Choice,
  needed: NeededForm,
) {
  require is_inside_out(a, b)
  claim forms.choice_ends_in_other(message, values, a, needed)
    == forms.choice_ends_in_other(message, values, b, needed)

  (row, column) = (turn(message, values, a), turn(message, values, b))
  prove share_cell(a, b, row, column)
  if body(a, row) is [:choice(like_b)] and body(b, column) is [:choice(like_a)] {
    same_keys_same_turn(message, values, like_a, a)
    same_keys_same_turn(message, values, like_b, b)
    prove forms.ends_in_other(message, values, body(a, row), needed)
      == forms.choice_ends_in_other(message, values, like_b, needed)
    prove forms.ends_in_other(message, values, body(b, column), needed)
      == forms.choice_ends_in_other(message, values, like_a, needed)
    prove message.route(values, body(a, row)) == message.route_from(values, like_b)
    prove message.route(values, body(b, column)) == message.route_from(values, like_a)
  }
}

// Whether two sets of values take the same branch of every choice that they reach.
spec fn stay_together(message: Message, v: Values, w: Values, parts: [Part]) -> Bool {
  every part in parts {
    if part is :choice(choice) { stay_together_from(message, v, w, choice) }
  }
}

spec fn stay_together_from(message: Message, v: Values, w: Values, choice: Choice) -> Bool {
  key = message.selected_key(choice, v.get(choice.name))
  if key != message.selected_key(choice, w.get(choice.name)) { return false }
  if position(choice, key) is some(at) {
    stay_together(message, v, w, choice.branches[at].parts)
  } else {
    stay_together(message, v, w, choice.other)
  }
}

proof fn together_means_one_route(message: Message, v: Values, w: Values, parts: [Part]) {
  require stay_together(message, v, w, parts)
  claim message.route(v, parts) == message.route(w, parts)

  prove every part in parts {
    if part is :choice(choice) {
      message.route_from(v, choice) == message.route_from(w, choice)
    }
  } by {
    if part is :choice(choice) {
      if position(choice, message.selected_key(choice, v.get(choice.name))) is some(at) {
        together_means_one_route(message, v, w, choice.branches[at].parts)
      } else {
        together_means_one_route(message, v, w, choice.other)
      }
    }
  }
}

// The induction needs this for any steps that come after.
proof fn one_route_means_together(
  message: Message,
  v: Values,
  w: Values,
  parts: [Part],
  after_v: [Step],
  after_w: [Step],
) {
  require message.route(v, parts) + after_v == message.route(w, parts) + after_w
  claim stay_together(message, v, w, parts) and after_v == after_w

  if parts.size > 0 {
    rest = parts[1..]
    rest_v = message.route(v, rest) + after_v
    rest_w = message.route(w, rest) + after_w
    if parts[0] is :choice(choice) {
      key = message.selected_key(choice, v.get(choice.name))
      prove message.route_from(v, choice) + rest_v == message.route_from(w, choice) + rest_w
      prove (message.route_from(v, choice) + rest_v)[0].key == key
      prove key == message.selected_key(choice, w.get(choice.name))
      if position(choice, key) is some(at) {
        one_route_means_together(message, v, w, choice.branches[at].parts, rest_v, rest_w)
      } else {
        one_route_means_together(message, v, w, choice.other, rest_v, rest_w)
      }
    }

    one_route_means_together(message, v, w, parts[1..], after_v, after_w)
  }
}

proof fn together_under_both_nestings(
  message: Message,
  v: Values,
  w: Values,
  a: [Part],
  b: [Part],
) {
  require is_renested(a, b)
  claim stay_together(message, v, w, a) == stay_together(message, v, w, b)

  prove every at, part in a {
    if part is :choice(from) and b[at] is :choice(to) {
      stay_together_from(message, v, w, from) == stay_together_from(message, v, w, to)
    }
  } by {
    if part is :choice(from) and b[at] is :choice(to) and from != to {
      if is_inside_out(from, to) {
        inside_out_stays_together(message, v, w, from, to)
      } else {
        same_keys_same_turn(message, v, from, to)
        together_under_both_nestings(message, v, w, from.other, to.other)
        if position(from, message.selected_key(from, v.get(from.name))) is some(taken) {
          together_under_both_nestings(
            message,
            v,
            w,
            from.branches[taken].parts,
            to.branches[taken].parts,
          )
        }
      }
    }
  }
}

proof fn inside_out_stays_together(message: Message, v: Values, w: Values, a: Choice, b: Choice) {
  require is_inside_out(a, b)
  claim stay_together_from(message, v, w, a) == stay_together_from(message, v, w, b)

  (row, column) = (turn(message, v, a), turn(message, v, b))
  prove share_cell(a, b, row, column)
  if body(a, row) is [:choice(like_b)] and body(b, column) is [:choice(like_a)] {
    same_keys_same_turn(message, v, like_a, a)
    same_keys_same_turn(message, v, like_b, b)
    same_keys_same_turn(message, w, like_a, a)
    same_keys_same_turn(message, w, like_b, b)
    prove stay_together(message, v, w, body(a, row)) == stay_together_from(message, v, w, like_b)
    prove stay_together(message, v, w, body(b, column)) == stay_together_from(message, v, w, like_a)
  }
}

// Whether some choice, at any depth, has the same name and keys as `model`.
spec fn has_like(parts: [Part], model: Choice) -> Bool {
  any part in parts { part is :choice(choice) and has_like_from(choice, model) }
}

spec fn has_like_from(choice: Choice, model: Choice) -> Bool {
  have_same_keys(choice, model)
    or has_like(choice.other, model)
    or any branch in choice.branches { has_like(branch.parts, model) }
}

proof fn likes_are_listed(parts: [Part], model: Choice) {
  claim has_like(parts, model) == any choice in choices_in(parts) { have_same_keys(choice, model) }

  prove every part in parts {
    if part is :choice(choice) {
      has_like_from(choice, model)
        == any each in choices_from(choice) { have_same_keys(each, model) }
    }
  } by {
    if part is :choice(choice) {
      likes_are_listed(choice.other, model)
      prove every branch in choice.branches {
        has_like(branch.parts, model)
          == any each in choices_in(branch.parts) { have_same_keys(each, model) }
      } by {
        likes_are_listed(branch.parts, model)
      }
    }
  }
}

proof fn likes_are_the_same(a: [Part], b: [Part], model: Choice) {
  require is_renested(a, b)
  claim has_like(a, model) == has_like(b, model)

  prove every at, part in a {
    if part is :choice(from) and b[at] is :choice(to) {
      has_like_from(from, model) == has_like_from(to, model)
    }
  } by {
    if part is :choice(from) and b[at] is :choice(to) and from != to {
      if is_inside_out(from, to) {
        inside_out_keeps_likes(from, to, model)
        inside_out_keeps_likes(to, from, model)  // Being inside out is mutual.
      } else {
        likes_are_the_same(from.other, to.other, model)
        prove every each, branch in from.branches {
          has_like(branch.parts, model) == has_like(to.branches[each].parts, model)
        } by {
          likes_are_the_same(branch.parts, to.branches[each].parts, model)
        }
      }
    }
  }
}

proof fn cell_keeps_likes(a: Choice, b: Choice, row: Int, column: Int, model: Choice) {
  require 0 <= row <= a.branches.size, 0 <= column <= b.branches.size, share_cell(a, b, row, column)
  claim if have_same_keys(a, model) { has_like_from(b, model) }
  claim if body(a, row) is [:choice(like_b)]
      and (have_same_keys(like_b, model) or has_like(body(like_b, column), model)) {
    has_like_from(b, model)
  }
}

proof fn inside_out_keeps_likes(a: Choice, b: Choice, model: Choice) {
  require is_inside_out(a, b)
  claim if has_like_from(a, model) { has_like_from(b, model) }

  prove every row in 0..=a.branches.size {
    if has_like(body(a, row), model) { has_like_from(b, model) }
  } by {
    if body(a, row) is [:choice(like_b)] {
      prove every column in 0..=b.branches.size {
        if has_like(body(like_b, column), model) { has_like_from(b, model) }
      } by {
        cell_keeps_likes(a, b, row, column, model)
      }
    }
  }
}

spec fn has_likes_of(these: [read Choice], those: [read Choice]) -> Bool {
  every model in those {
    any choice in these { have_same_keys(choice, model) }
  }
}

proof fn likes_in_cases(cases: Cases, name: Str, model: Choice) {
  require model.name == name
  claim (any choice in choices_by(cases.messages, name) { have_same_keys(choice, model) })
    == any message in cases.messages { has_like(message.parts, model) }

  prove every message in cases.messages {
    has_like(message.parts, model)
      == any choice in choices_in(message.parts) { have_same_keys(choice, model) }
  } by {
    likes_are_listed(message.parts, model)
  }
}

proof fn choices_are_alike(a: Cases, b: Cases, name: Str) {
  require are_renested(a, b)
  claim has_likes_of(choices_by(a.messages, name), choices_by(b.messages, name))
  claim has_likes_of(choices_by(b.messages, name), choices_by(a.messages, name))

  prove every model in choices_by(a.messages, name) + choices_by(b.messages, name) {
    (any choice in choices_by(a.messages, name) { have_same_keys(choice, model) })
      and any choice in choices_by(b.messages, name) { have_same_keys(choice, model) }
  } by {
    likes_in_cases(a, name, model)
    likes_in_cases(b, name, model)
    prove every at, message in a.messages {
      has_like(message.parts, model) == has_like(b.messages[at].parts, model)
    } by {
      likes_are_the_same(message.parts, b.messages[at].parts, model)
    }
  }
}

proof fn likes_keep_counts(these: [read Choice], those: [read Choice]) {
  require has_likes_of(these, those)
  claim every count: Count {
    if is_possible(those, count) { is_possible(these, count) }
  }

  claim if any choice in those { choice.chooser is not :select } {
    any choice in these { choice.chooser is not :select }
  }
}

proof fn routes_part_alike(a: Message, b: Message, v: Values, w: Values) {
  require have_same_rules(a, b), is_renested(a.parts, b.parts)
  claim (a.route(v, a.parts) == a.route(w, a.parts)) == (b.route(v, b.parts) == b.route(w, b.parts))

  together_under_both_nestings(a, v, w, a.parts, b.parts)
  if a.route(v, a.parts) == a.route(w, a.parts) {
    one_route_means_together(a, v, w, a.parts, [], [])
    together_means_one_route(a, v, w, b.parts)
  }

  if a.route(v, b.parts) == a.route(w, b.parts) {
    one_route_means_together(a, v, w, b.parts, [], [])
    together_means_one_route(a, v, w, a.parts)  // This is the same argument in reverse.
  }
}

proof fn excuses_are_the_same(
  a: Cases,
  b: Cases,
  from: Message,
  to: Message,
  values: Values,
  name: Str,
) {
  require are_renested(a, b), have_same_rules(from, to), is_renested(from.parts, to.parts)
  claim a.is_only_number(from, values, name) == b.is_only_number(to, values, name)

  choices_are_alike(a, b, name)

  // Each has a choice like any of the other's, so the same counts are possible in both.
  likes_keep_counts(choices_by(a.messages, name), choices_by(b.messages, name))
  likes_keep_counts(choices_by(b.messages, name), choices_by(a.messages, name))
  prove every others: Values {
    (from.route(others, from.parts) == from.route(values, from.parts))
      == (to.route(others, to.parts) == to.route(values, to.parts))
  } by {
    routes_part_alike(from, to, others, values)
  }
}

proof fn messages_read_alike(a: Message, b: Message, values: Values) {
  require have_same_rules(a, b), is_renested(a.parts, b.parts)
  claim a.says(values, a.parts) == b.says(values, b.parts)
  claim every step: Step {
    a.route(values, a.parts).has(step) == b.route(values, b.parts).has(step)
  }

  claim every needed: NeededForm {
    forms.ends_in_other(a, values, a.parts, needed)
      == forms.ends_in_other(b, values, b.parts, needed)
  }

  cases_are_the_same(a, values, a.parts, b.parts)
  same_rules_same_case(a, b, values, b.parts)
  prove every needed: NeededForm {
    forms.ends_in_other(a, values, a.parts, needed)
      == forms.ends_in_other(a, values, b.parts, needed)
  } by {
    fallbacks_are_the_same(a, values, a.parts, b.parts, needed)
  }
}

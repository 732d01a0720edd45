part of nesting

// The position of the branch that the values select.
spec fn turn(message: Message, values: Values, choice: Choice) -> Int {
  claim 0 <= result <= choice.branches.size

  position(choice, message.selected_key(choice, values.get(choice.name))) else choice.branches.size
}

spec fn choose_alike(message: Message, values: Values, a: Choice, b: Choice) -> Bool {
  message.says_from(values, a) == message.says_from(values, b) and every step: Step {
    message.route_from(values, a).has(step) == message.route_from(values, b).has(step)
  }
}

proof fn same_keys_same_turn(message: Message, values: Values, a: Choice, b: Choice) {
  require have_same_keys(a, b)
  claim message.selected_key(a, values.get(a.name)) == message.selected_key(b, values.get(b.name))
  claim turn(message, values, a) == turn(message, values, b)
}

proof fn inside_out_chooses_alike(message: Message, values: Values, a: Choice, b: Choice) {
  require is_inside_out(a, b)
  claim choose_alike(message, values, a, b)

  (row, column) = (turn(message, values, a), turn(message, values, b))
  prove share_cell(a, b, row, column)
  if body(a, row) is [:choice(like_b)] and body(b, column) is [:choice(like_a)] {
    same_keys_same_turn(message, values, like_a, a)
    same_keys_same_turn(message, values, like_b, b)
    prove message.says_from(values, a) == message.says_from(values, like_b)
    prove message.says_from(values, b) == message.says_from(values, like_a)
    prove message.route(values, body(a, row)) == message.route_from(values, like_b)
    prove message.route(values, body(b, column)) == message.route_from(values, like_a)
  }
}

proof fn route_is_made_of_choices(message: Message, values: Values, parts: [Part], step: Step) {
  claim message.route(values, parts).has(step) == any part in parts {
    part is :choice(choice) and message.route_from(values, choice).has(step)
  }
}

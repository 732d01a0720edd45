// Why trying just the samples shows that a branch covers one number.
part of cases

// Whether setting `name` to `count` changes which branches are taken.
spec fn leads_elsewhere(message: Message, values: Values, name: Str, count: Count) -> Bool {
  any others: Values {
    agree_except(values, others, name)
      and others.get(name) == Value.count(count)
      and message.route(others, message.parts) != message.route(values, message.parts)
  }
}

spec fn select_alike(message: Message, a: Values, b: Values, choices: [read Choice]) -> Bool {
  every choice in choices {
    message.selected_key(choice, a.get(choice.name))
      == message.selected_key(choice, b.get(choice.name))
  }
}

proof fn same_keys_same_route(message: Message, a: Values, b: Values, parts: [Part]) {
  require select_alike(message, a, b, syntax.choices_in(parts))
  claim message.route(a, parts) == message.route(b, parts)

  prove every part in parts {
    if part is :choice(choice) {
      message.route_from(a, choice) == message.route_from(b, choice)
    }
  } by {
    if part is :choice(choice) {
      prove select_alike(message, a, b, syntax.choices_from(choice))
      same_keys_same_route(message, a, b, choice.other)
      prove every branch in choice.branches {
        message.route(a, branch.parts) == message.route(b, branch.parts)
      } by {
        same_keys_same_route(message, a, b, branch.parts)
      }
    }
  }
}

proof fn alike_counts_same_route(
  cases: Cases,
  message: Frozen<Message>,
  name: Str,
  a: Values,
  b: Values,
  first: Count,
  second: Count,
) {
  require any each in cases.messages { identical(each, message) }
  require agree_except(a, b, name),
    a.get(name) == Value.count(first),
    b.get(name) == Value.count(second)
  require are_alike(choices_by(cases.messages, name), message.plurals, first, second)
  claim message.route(a, message.parts) == message.route(b, message.parts)

  prove every choice in syntax.choices_in(message.parts) {
    choice.name != name or choices_by(cases.messages, name).has(choice)
  }

  same_keys_same_route(message, a, b, message.parts)
}

proof fn alike_counts_lead_elsewhere(
  cases: Cases,
  message: Frozen<Message>,
  name: Str,
  values: Values,
  others: Values,
  other: Count,
  sample: Count,
) {
  require any each in cases.messages { identical(each, message) }
  require agree_except(values, others, name), others.get(name) == Value.count(other)
  require are_alike(choices_by(cases.messages, name), message.plurals, other, sample)
  require leads_elsewhere(message, values, name, sample)
  claim message.route(others, message.parts) != message.route(values, message.parts)

  prove every tried: Values {
    if agree_except(values, tried, name) and tried.get(name) == Value.count(sample) {
      message.route(others, message.parts) == message.route(tried, message.parts)
    }
  } by {
    alike_counts_same_route(cases, message, name, others, tried, other, sample)
  }
}

// Any other number is like a sample that isn't `count`, and that sample leads elsewhere.
proof fn samples_settle_it(
  cases: Cases,
  message: Frozen<Message>,
  values: Values,
  name: Str,
  count: Count,
  samples: Samples,
) {
  require any each in cases.messages { identical(each, message) }
  require values.get(name) == Value.count(count)
  require samples.stand_for(choices_by(cases.messages, name), message.plurals)
  require every value in samples.typical + samples.spares {
    value is :count(other) and (other == count or leads_elsewhere(message, values, name, other))
  }

  claim cases.is_only_number(message, values, name)

  choices = choices_by(cases.messages, name)
  prove every others: Values {
    if agree_except(values, others, name) and others.get(name) is some(:count(other)) {
      other == count
        or not is_possible(choices, other)
        or message.route(others, message.parts) != message.route(values, message.parts)
    }
  } by {
    if others.get(name) is some(:count(other)) and other != count and is_possible(choices, other) {
      prove every sample: Count {
        if sample != count
            and samples.has(sample)
            and are_alike(choices, message.plurals, other, sample) {
          message.route(others, message.parts) != message.route(values, message.parts)
        }
      } by {
        alike_counts_lead_elsewhere(cases, message, name, values, others, other, sample)
      }
    }
  }
}

// Expands the choices of a message, or of a pair, into cases. A case gives a value to every name
// that either message chooses by, so it means the same to both however they're nested.
import ./message { Message, Value, Values }
import ./plurals { Language }
import ./samples { Sampler, Samples }
import ./syntax { Choice, Part }

// `samples` is in the order of its names.
pub type Cases {
  pub readonly messages: List<Frozen<Message>>,
  pub readonly samples: Map<Text, Samples>,
}

// The name is given to both a select and a plural, so no value would suit it.
pub data Clash { name: Text }

pub fn Cases.new(messages: [Frozen<Message>], edit sampler: Sampler) -> Cases {
  claim if succeeds { identical(result.messages, messages) }

  var by_name = Map<Text, List<read Choice>>()
  for message in messages {
    for choice in syntax.all_choices(message.parts) {
      by_name.get_or_insert(choice.name, []).push(choice)
    }
  }

  var all_samples = Map<Text, Samples>()
  for name in by_name.keys().sorted() {
    choices = by_name.get(name) else panic("the name is one of the keys")
    selects = choices.count(choice => choice.chooser is :select)
    if 0 < selects < choices.size { fail Clash { name } }
    all_samples[name] = sampler.samples_for(choices)
  }

  Cases { messages, samples: all_samples }
}

pub fn Cases.is_pair(self) -> Bool { @messages.size == 2 }

pub fn Cases.message(self, language: Language) -> read Frozen<Message> {
  @messages.first_where(message => message.language == language)
    else panic("a problem is only looked for in the messages that are there")
}

pub fn Cases.samples_of(self, name: Str) -> read Samples {
  @samples.get(name) else panic("every name that's chosen by has samples")
}

pub fn Cases.first(self) -> Values {
  var values = Map<Text, Value>()
  for name, each_name in @samples { values[name] = each_name.typical[0] }
  values
}

// Returns whether `name` is a count, and no other number would lead to the same branches.
pub fn Cases.covers_one_number(self, message: Message, values: Values, name: Str) -> Bool {
  some(:count(count)) = values.get(name) else return false
  trail = message.trail(values)
  numbers = @samples_of(name)
  (numbers.typical + numbers.spares).all(other => {
    other == :count(count) or message.trail(with_value(values, name, other)) != trail
  })
}

pub fn with_value(values: Values, name: Str, value: Value) -> Values {
  var changed = copy values
  changed[name] = value
  changed
}

// Which names to try every value of. The others keep the values that they start with.
pub data Scope {
  varied: Set<Text>,
  // The test of a case will try other values of this name, so all of its branches count as reached.
  compared: Text? = none,
}

// Returns the name of the first choice that the values reach and that's still to be varied.
fn Scope.next_name(self, message: Message, values: Values, parts: [Part]) -> Text? {
  for part in parts {
    :choice(choice) = part else continue
    if @varied.has(choice.name) { return choice.name }
    bodies: List<[Part]> = if @compared == choice.name {
      choice.bodies()
    } else {
      [message.pick(values, choice).1]
    }

    for body in bodies {
      if @next_name(message, values, body) is some(name) { return name }
    }
  }

  none
}

// Returns whether every case in the scope passes, and stops at the first that doesn't. A name is
// only varied where some choice by it is reached, so separate branches add up and don't multiply.
pub fn Cases.all(self, start: Values, scope: Scope, passes: fn(Values) -> Bool) -> Bool {
  // This is a loop and not a recursion, so that a proof can follow `passes`.
  var values = copy start, rest = copy scope
  var untried = List<(Text, [Value])>()  // The values left for each name that's being varied.
  loop {
    if @next_name(values, rest) is some(name) {
      _ = rest.varied.swap_remove(name)
      untried.push((name, @samples_of(name).typical))
    } else if not passes(values) {
      return false
    }

    while untried.last() is some((name, [])) {
      values[name] = start[name]
      rest.varied.add(name)
      _ = untried.pop()
    }

    edit last = untried.last() else return true
    values[last.0] = last.1[0]
    last.1 = last.1[1..]
  }
}

fn Cases.next_name(self, values: Values, scope: Scope) -> Text? {
  for message in @messages {
    if scope.next_name(message, values, message.parts) is some(name) { return name }
  }

  none
}

fn Cases.rank(self, values: Values) -> List<Int> {
  values.map((name, value) => {
    Int(@samples_of(name).typical.find(value) else panic("a case is made of typical values"))
  })
}

// Returns the wanted cases, in an order that doesn't depend on how the messages are nested.
pub fn Cases.select(self, scope: Scope, is_wanted: fn(Values) -> Bool) -> List<Values> {
  claim every values in result { is_wanted(values) }

  var wanted = List<(List<Int>, Values)>()
  _ = @all(@first(), scope, values => {
    invariant every ranked in wanted { is_wanted(ranked.1) }

    if is_wanted(values) { wanted.push((@rank(values), values)) }
    true
  })

  wanted.sort_by(ranked => ranked.0[..])
  wanted.map(ranked => ranked.1)
}

pub fn Cases.list(self) -> List<Values> {
  @select(Scope { varied: Set.of(@samples.keys()) }, _ => true)
}

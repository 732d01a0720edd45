// Expands the choices of a message, or of a pair, into cases. A case gives a value to every name
// that either message chooses by, so it means the same to both however they're nested.
part proofs/cases

import ./message { Message, Value, Values }
import ./plurals { Count, Language }
import ./reach { Family }
import ./samples { Sampler, Samples, are_alike, is_possible }
import ./syntax { Choice, Part }

// `samples` is in the order of its names.
pub type Cases {
  pub readonly messages: List<Frozen<Message>>,
  pub readonly samples: Map<Text, Samples>,
}
  claim every name, samples in @samples {
    every message in @messages {
      samples.stand_for(choices_by(@messages, name), message.plurals)
    }
  }

pub spec fn choices_by(messages: [Frozen<Message>], name: Str) -> [read Choice] {
  messages
    .flat_map(message => syntax.choices_in(message.parts))
    .filter(choice => choice.name == name)
}

// The name is given to both a select and a plural, so no value would suit it.
pub data Clash { name: Text }

pub fn Cases.new(messages: [Frozen<Message>], edit sampler: Sampler) -> Cases {
  proved require every message in messages { identical(message.plurals, sampler.plurals) }
  claim identical(sampler.plurals, old sampler.plurals)
  claim if succeeds { identical(result.messages, messages) }

  all_choices = messages.flat_map(message => syntax.all_choices(message.parts))
  by_name = all_choices.group_by(choice => "{choice.name}")
  var all_samples = Map<Text, Samples>()
  for name in by_name.keys().sorted() {
    invariant identical(sampler.plurals, old sampler.plurals)
    invariant every done, samples in all_samples {
      samples.stand_for(choices_by(messages, done), sampler.plurals)
    }

    choices = by_name.get(name) else panic("the name is one of the keys")
    prove choices == choices_by(messages, name)
    selects = choices.count(choice => choice.chooser is :select)
    if 0 < selects < choices.size { fail Clash { name } }
    all_samples[name] = sampler.samples_for(choices)
  }

  Cases { messages, samples: all_samples }
}

pub fn Cases.is_pair(self) -> Bool { @messages.size == 2 }

pub fn Cases.message(self, language: Language) -> read Frozen<Message> {
  claim result.language == language and any each in @messages { identical(each, result) }

  @messages.first_where(message => message.language == language)
    else panic("a problem is only looked for in the messages that are there")
}

pub fn Cases.samples_of(self, name: Str) -> read Samples {
  @samples.get(name) else panic("every name that's chosen by has samples")
}

pub fn Cases.first(self) -> Values {
  var values = Map<Text, Value>()
  for name, each_name in @samples { values[name] = each_name.typical[0] }
  values
}

// Whether the two sets of values are the same for every name but this one.
pub spec fn agree_except(a: Values, b: Values, name: Str) -> Bool {
  every other: Text { other == name or a.get(other) == b.get(other) }
}

// Whether `name` is a count, and no other number that it could be leads to the same branches.
pub spec fn Cases.is_only_number(self, message: Message, values: Values, name: Str) -> Bool {
  choices = choices_by(@messages, name)
  values.get(name) is some(:count(count))
    and (any choice in choices { choice.chooser is not :select })
    and every others: Values {
      if agree_except(values, others, name) and others.get(name) is some(:count(other)) {
        other == count
          or not is_possible(choices, other)
          or message.route(others, message.parts) != message.route(values, message.parts)
      }
    }
}

// This has to change together with `Diagram.when_covers_one_number`.
pub fn Cases.covers_one_number(self, language: Language, values: Values, name: Str) -> Bool {
  claim result == @is_only_number(@message(language), values, name)

  message = @message(language)
  some(:count(count)) = values.get(name) else return false
  trail = message.trail(values)
  samples = @samples_of(name)
  numbers = samples.typical + samples.spares
  for number in numbers {
    :count(other) = number else return false
    if other == count { continue }
    others = with_value(values, name, number)
    if message.trail(others) == trail { return false }
  }

  proof samples_settle_it(self, message, values, name, count, samples)
  true
}

pub fn with_value(values: Values, name: Str, value: Value) -> Values {
  claim result.get(name) == value and agree_except(values, result, name)

  var changed = copy values
  changed[name] = value
  changed
}

// Which names to try every value of. The others keep the values that they start with.
pub data Scope {
  varied: Set<Text>,
  // The test of a case will try other values of this name, so all of its branches count as reached.
  compared: Text? = none,
  // For some names, a few of the typical values that stand for them all in this test.
  narrowed: Map<Text, List<Value>> = Map(),
}

pub fn Scope.values_of(self, name: Str, cases: Cases) -> [Value] {
  from self, cases

  @narrowed.get(name) else cases.samples_of(name).typical
}

// Returns the name of the first choice that the values reach and that's still to be varied.
fn Scope.next_name(self, message: Message, values: Values, parts: [Part]) -> Text? {
  for part in parts {
    :choice(choice) = part else continue
    if @varied.has(choice.name) { return choice.name }
    bodies: List<[Part]> = if @compared == choice.name {
      choice.bodies()
    } else {
      [message.pick(values, choice).1]
    }

    for body in bodies {
      if @next_name(message, values, body) is some(name) { return name }
    }
  }

  none
}

// Returns whether every case in the scope passes, and stops at the first that doesn't. A name is
// only varied where some choice by it is reached, so separate branches add up and don't multiply.
// A family of cases that `surely_pass` is skipped.
pub fn Cases.all(
  self,
  start: Values,
  scope: Scope,
  surely_pass: fn(Family) -> Bool,
  passes: fn(Values) -> Bool,
) -> Bool {
  // This is a loop and not a recursion, so that a proof can follow `passes`.
  var values = copy start, rest = copy scope
  var untried = List<(Text, [Value])>()  // The values left for each name that's being varied.
  loop {
    if not surely_pass(Family { values, open: rest.varied }) {
      if @next_name(values, rest) is some(name) {
        _ = rest.varied.swap_remove(name)
        untried.push((name, scope.values_of(name, self)))
      } else if not passes(values) {
        return false
      }
    }

    while untried.last() is some((name, [])) {
      values[name] = start[name]
      rest.varied.add(name)
      _ = untried.pop()
    }

    edit last = untried.last() else return true
    values[last.0] = last.1[0]
    last.1 = last.1[1..]
  }
}

fn Cases.next_name(self, values: Values, scope: Scope) -> Text? {
  for message in @messages {
    if scope.next_name(message, values, message.parts) is some(name) { return name }
  }

  none
}

// Returns where the value is among the name's typical ones.
pub fn Cases.position_of(self, name: Str, value: Value) -> Int {
  @samples_of(name).typical.find(value) else panic("a case is made of typical values")
}

fn Cases.rank(self, values: Values) -> List<Int> {
  values.map((name, value) => @position_of(name, value))
}

// Returns the wanted cases, in an order that doesn't depend on how the messages are nested.
pub fn Cases.select(
  self,
  scope: Scope,
  has_none: fn(Family) -> Bool,
  is_wanted: fn(Values) -> Bool,
) -> List<Values> {
  claim every values in result { is_wanted(values) }

  var wanted = List<(List<Int>, Values)>()
  _ = @all(@first(), scope, has_none, values => {
    invariant every ranked in wanted { is_wanted(ranked.1) }

    if is_wanted(values) { wanted.push((@rank(values), values)) }
    true
  })

  wanted.sort_by(ranked => ranked.0[..])
  wanted.map(ranked => ranked.1)
}

pub fn Cases.list(self) -> List<Values> {
  @select(Scope { varied: Set.of(@samples.keys()) }, _ => false, _ => true)
}

// Chooses a few values of a name that stand for all of its values.
part proofs/samples

import ./message { Value, offers }
import ./plurals { Count, Form, Language, Number, Table, forms_repeat }
import ./syntax { Choice, Chooser }

// The values fall into classes that no choice and no plural rule can tell apart. `typical` has the
// first of each class. `spares` has the second of each class that holds more than one number.
pub data Samples { typical: List<Value>, spares: List<Value> = [] }

// A count below every offset would make `#` negative, so it only arrives if a branch names it.
pub spec fn is_possible(choices: [read Choice], count: Count) -> Bool {
  any choice in choices {
    offers(choice, :exactly(count)) or (choice.chooser is :plural(_, offset) and offset <= count)
  }
}

// Whether none of the choices can tell the two counts apart, in either language.
pub spec fn are_alike(choices: [read Choice], plurals: Table, a: Count, b: Count) -> Bool {
  a == b or every choice in choices {
    not offers(choice, :exactly(a))
      and not offers(choice, :exactly(b))
      and have_same_forms(choice.chooser, plurals, a, b)
  }
}

pub spec fn have_same_forms(chooser: Chooser, plurals: Table, a: Int, b: Int) -> Bool {
  if chooser is :plural(kind, offset) {
    every language: Language {
      plurals.form_for(language, kind, (a - offset).abs())
        == plurals.form_for(language, kind, (b - offset).abs())
    }
  }
}

pub spec fn Samples.has(self, count: Count) -> Bool {
  @typical.has(:count(count)) or @spares.has(:count(count))
}

// Every sample is a possible count, and every possible count is like a typical one. A count that
// isn't a sample is like two of them, so that it can't be mistaken for the only one of its class.
pub spec fn Samples.stand_for_counts(self, choices: [read Choice], plurals: Table) -> Bool {
  (every value in @typical + @spares { value is :count(count) and is_possible(choices, count) })
    and every count: Count {
      if is_possible(choices, count) {
        (any like: Count {
          @typical.has(:count(like)) and are_alike(choices, plurals, count, like)
        })
          and (@has(count) or any a: Count {
            any b: Count {
              a != b
                and @has(a)
                and @has(b)
                and are_alike(choices, plurals, count, a)
                and are_alike(choices, plurals, count, b)
            }
          })
      }
    }
}

// Every word that has a branch is a sample, and "other" stands for the rest.
pub spec fn Samples.stand_for_words(self, choices: [read Choice]) -> Bool {
  @typical.has(:word("other")) and every choice in choices {
    every branch in choice.branches {
      if branch.key is :word(word) { @typical.has(:word(word)) }
    }
  }
}

pub spec fn Samples.stand_for(self, choices: [read Choice], plurals: Table) -> Bool {
  if every choice in choices { choice.chooser is :select } {
    @stand_for_words(choices)
  } else {
    @stand_for_counts(choices, plurals)
  }
}

// All that decides the samples of a count. Most of a catalog's counts have the same shape.
data Shape { choosers: List<Chooser>, exact_numbers: List<Count> }

pub type Sampler { pub readonly plurals: Frozen<Table>, known: Map<Shape, Samples> = Map() }
  claim every shape, samples in @known { shape.is_sampled_by(samples, @plurals) }

pub fn Sampler.new(plurals: Frozen<Table>) -> Sampler { Sampler { plurals } }

// The choices are all by one name, and are either all selects or all plurals.
pub fn Sampler.samples_for(edit self, choices: [read Choice]) -> Samples {
  claim identical(@plurals, old @plurals)
  claim result.stand_for(choices, @plurals)

  if choices.all(choice => choice.chooser is :select) { return words_of(choices) }
  shape = Shape.of(choices)
  samples = @samples_of(shape)
  proof shape_stands_for_choices(shape, choices, @plurals, samples)
  samples
}

fn Sampler.samples_of(edit self, shape: Shape) -> Samples {
  claim identical(@plurals, old @plurals) and shape.is_sampled_by(result, @plurals)

  if @known.get(shape) is some(samples) { return samples }
  samples = shape.samples(@plurals)
  @known[shape] = samples
  samples
}

fn branch_words(choice: Choice) -> List<Text> {
  claim every branch in choice.branches {
    if branch.key is :word(word) { result.has(word) }
  }

  choice.branches.filter_map(branch => if branch.key is :word(word) { word } else { none })
}

fn words_of(choices: [read Choice]) -> Samples {
  claim result.stand_for_words(choices)

  listed = choices.flat_map(choice => branch_words(choice))
  words = Set.of(listed).keys().sorted() + ["other"]
  typical = words.map(word => Value.word(word))
  prove every word in listed { words.has(word) }
  prove every word in listed { typical.has(:word(word)) }
  prove every choice in choices {
    every word in branch_words(choice) { listed.has(word) }
  }

  Samples { typical }
}

fn Shape.of(choices: [read Choice]) -> Shape {
  claim result.describes(choices)

  var shape = Shape { choosers: [], exact_numbers: [] }
  for choice in choices { shape.add(choice) }

  shape
}

fn Shape.add(edit self, choice: Choice) {
  claim every chooser: Chooser {
    @choosers.has(chooser) == ((old @choosers).has(chooser) or chooser == choice.chooser)
  }

  claim every count: Count {
    @exact_numbers.has(count)
      == ((old @exact_numbers).has(count) or offers(choice, :exactly(count)))
  }

  @choosers.push_unique(choice.chooser)
  for branch in choice.branches {
    if branch.key is :exactly(number) { @exact_numbers.push_unique(number) }
  }
}

fn Shape.offsets(self) -> List<Number> {
  claim every offset: Number { result.has(offset) == @has_offset(offset) }

  @choosers.filter_map(chooser => if chooser is :plural(_, offset) { offset } else { none })
}

// Returns the counts at which a new class could begin.
fn Shape.landmarks(self, plurals: Table) -> List<Int> {
  claim every count: Count {
    if @has_landmark(plurals, count) { result.has(count) }
  }

  distances: List<Number> = plurals.boundaries() + [0]
  offsets = @offsets()
  @exact_numbers.map(number => Int(number))
    + offsets.flat_map(offset => distances.map(distance => Int(offset) - distance))
    + offsets.flat_map(offset => distances.map(distance => Int(offset) + distance))
}

// Returns the counts from `lowest` up that are at most `reach` past a landmark, in rising order.
fn counts_after(landmarks: [Int], reach: Size, lowest: Number) -> List<Count> {
  proved require landmarks.is_sorted()
  claim every count in result { count >= lowest }
  claim every landmark in landmarks {
    every count: Count {
      if max(landmark, lowest) <= count <= landmark + reach { result.has(count) }
    }
  }

  var counts = List<Count>(), next: Int = lowest
  for at, landmark in landmarks {
    invariant next == lowest or (at > 0 and next == landmarks[at - 1] + reach + 1)

    end = landmark + reach + 1
    for count in max(next, landmark)..end { counts.push(count) }

    next = max(next, end)
  }

  counts
}

// Returns numbers in rising order, among which are the first two of every class. Between two
// landmarks the classes repeat with the table's period, so two periods after each one are enough.
fn Shape.candidates(self, plurals: Table) -> List<Count> {
  claim every count in result { @allows(count) }
  claim every count: Count {
    if @allows(count) and not result.has(count) { @is_far(plurals, count) }
  }

  lowest = @offsets().min() else panic("a count has at least one plural choice")

  // A count below the offset would make `#` negative, so it's only tried if a branch names it.
  @exact_numbers.filter(number => number < lowest).sorted()
    + counts_after(@landmarks(plurals).sorted(), 2 * plurals.period, lowest)
}

// Both languages' forms count, since one message may lack a choice that the other has.
fn Shape.forms_of(self, count: Count, plurals: Table) -> List<(Form, Form)> {
  claim result == @class_of(count, plurals)

  @choosers.map(chooser => match chooser {
    :plural(kind, offset) => (
      plurals.form_of(:english, kind, count, offset),
      plurals.form_of(:arabic, kind, count, offset),
    )
    :select => (Form.other, Form.other)
  })
}

// The first two counts that have the same forms.
data Class { first: Count, second: Count? = none }

fn Shape.first_two_of_each_class(self, counts: [Count], plurals: Table) -> Samples {
  claim every value in result.typical + result.spares {
    value is :count(count) and counts.has(count)
  }

  claim every count in counts { @is_stood_for(result, plurals, count) }

  exact = Set.of(@exact_numbers)
  var samples = Samples { typical: [] }, classes = Map<List<(Form, Form)>, Class>()
  for at, count in counts {
    invariant every done in counts[..at] { @is_stood_for(samples, plurals, done) }
    invariant every forms, class in classes {
      samples.typical.has(:count(class.first))
        and not @exact_numbers.has(class.first)
        and @class_of(class.first, plurals) == forms
        and if class.second is some(second) {
          second != class.first
            and samples.has(second)
            and not @exact_numbers.has(second)
            and @class_of(second, plurals) == forms
        }
    }

    if exact.has(count) {
      samples.typical.push(:count(count))
      continue
    }

    forms = @forms_of(count, plurals)
    match classes.get(forms) {
      none => {
        classes[forms] = Class { first: count }
        samples.typical.push(:count(count))
      }
      some(class) => if class.second is none and count != class.first {
        classes[forms] = Class { first: class.first, second: count }
        samples.spares.push(:count(count))
      }
    }
  }

  samples
}

fn Shape.samples(self, plurals: Table) -> Samples {
  claim @is_sampled_by(result, plurals)

  counts = @candidates(plurals)
  samples = @first_two_of_each_class(counts, plurals)
  prove every count: Count {
    if @allows(count) { @is_stood_for(samples, plurals, count) }
  } by {
    far_counts_are_stood_for(self, plurals, samples, count)
  }

  samples
}

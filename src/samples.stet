// Chooses a few values of a name that stand for all of its values.
import ./message { Value }
import ./plurals { Count, Form, Language, Number, Table }
import ./syntax { Choice, Chooser }

// The values fall into classes that no choice and no plural rule can tell apart. `typical` has the
// first of each class. `spares` has the second of each class that holds more than one number.
pub data Samples { typical: List<Value>, spares: List<Value> = [] }

// All that decides the samples of a count. Most of a catalog's counts have the same shape.
data Shape { choosers: List<Chooser>, exact_numbers: List<Count> }

pub type Sampler { plurals: Frozen<Table>, known: Map<Shape, Samples> = Map() }

pub fn Sampler.new(plurals: Frozen<Table>) -> Sampler { Sampler { plurals } }

// The choices are all by one name, and are either all selects or all plurals.
pub fn Sampler.samples_for(edit self, choices: [read Choice]) -> Samples {
  var shape = Shape { choosers: [], exact_numbers: [] }, words = Set<Text>()
  for choice in choices {
    shape.choosers.push_unique(choice.chooser)
    for branch in choice.branches {
      if branch.key is :exactly(number) { shape.exact_numbers.push_unique(number) }
      if branch.key is :word(word) { words.add(word) }
    }
  }

  if shape.choosers == [:select] {
    return Samples { typical: (words.keys().sorted() + ["other"]).map(word => Value.word(word)) }
  }

  @known.get_or_insert_by(shape, () => shape.samples(@plurals))
}

fn Shape.offsets(self) -> List<Number> {
  @choosers.filter_map(chooser => if chooser is :plural(_, offset) { offset } else { none })
}

// Returns numbers in rising order, among which are the first two of every class. Between two
// landmarks the classes repeat with the table's period, so two periods after each one are enough.
fn Shape.candidates(self, plurals: Table) -> List<Count> {
  offsets = @offsets()
  lowest = offsets.min() else panic("a count has at least one plural choice")
  var landmarks: List<Int> = @exact_numbers.map(number => Int(number))
  for offset in offsets {
    landmarks.push(offset)
    for boundary in plurals.boundaries() {
      landmarks.extend([offset - boundary, offset + boundary])
    }
  }

  // A count below the offset would make `#` negative, so it's only tried if a branch names it.
  var counts = @exact_numbers.filter(number => number < lowest).sorted()
  var next: Int = lowest
  for landmark in landmarks.sorted() {
    end = landmark + 2 * plurals.period + 1
    for count in max(next, landmark)..end { counts.push(count) }
    next = max(next, end)
  }

  counts
}

// Both languages' forms count, since one message may lack a choice that the other has.
fn Shape.forms_of(self, count: Count, plurals: Table) -> List<Form> {
  var forms = List<Form>()
  for chooser in @choosers {
    :plural(kind, offset) = chooser else continue
    for language in Language.all { forms.push(plurals.form_of(language, kind, count, offset)) }
  }

  forms
}

fn Shape.samples(self, plurals: Table) -> Samples {
  exact = Set.of(@exact_numbers)
  var samples = Samples { typical: [] }, class_sizes = Map<List<Form>, Int>()
  for count in @candidates(plurals) {
    if exact.has(count) {
      samples.typical.push(:count(count))
      continue
    }

    edit size = class_sizes.get_or_insert(@forms_of(count, plurals), 0)
    size += 1
    if size == 1 { samples.typical.push(:count(count)) }
    if size == 2 { samples.spares.push(:count(count)) }
  }

  samples
}

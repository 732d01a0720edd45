// What several modules' tests share.
import ./cases { Cases, with_value }
import ./message { Message, Value, Values }
import ./plurals
import ./report { describe_branch, describe_placeholder, describe_values }
import ./samples { Sampler }
import ./search
import ./syntax

pub const cldr_text: Str = embed "../example/plurals.txt"

pub fn cldr() -> plurals.Table { plurals.parse(cldr_text) }

// Returns a table with English's usual rule, and these rows for Arabic.
pub fn table_with(arabic_rows: Str) -> plurals.Table {
  plurals.parse("en cardinal one n = 1\n{arabic_rows}\nen cardinal other")
}

// Arabic's forms as a grammar gives them, with no table.
pub fn arabic_form(count: Int) -> plurals.Form {
  if count == 0 { return :zero }
  if count == 1 { return :one }
  if count == 2 { return :two }
  match count % 100 {
    3..=10 => :few
    11..=99 => :many
    else => :other
  }
}

pub fn english(source: Str) -> Message {
  Message { parts: syntax.parse(source).parts, language: :english, plurals: Frozen.of(cldr()) }
}

pub fn arabic(source: Str) -> Message { Message { ..english(source), language: :arabic } }

pub fn cases_of(
  english_source: Str,
  arabic_source: Str,
  rules: plurals.Table = cldr(),
  reads_tags: Bool = false,
) -> Frozen<Cases> {
  shared_rules = Frozen.of(rules)
  var sampler = Sampler.new(shared_rules)
  sources = [(plurals.Language.english, english_source), (plurals.Language.arabic, arabic_source)]
  messages = sources.map(((language, source)) => {
    parts = syntax.parse(source, reads_tags).parts
    Frozen.of(Message { parts, language, plurals: shared_rules, reads_tags })
  })

  Frozen.of(Cases.new(messages, edit sampler))
}

// Returns each way to give the names one of their values. Any others keep those in `start`.
pub fn every_case(ranges: [(Text, List<Value>)], start: Values = Map()) -> List<Values> {
  var all: List<Values> = [start]
  for (name, range) in ranges {
    all = all.flat_map(values => range.map(value => with_value(values, name, value)))
  }

  all
}

// Returns the names with their typical values, for `every_case`.
pub fn ranges_of(cases: Cases, names: [Text]) -> List<(Text, List<Value>)> {
  names.map(name => (name, cases.samples_of(name).typical))
}

// Repeats the item, with its place for each `@` in it. The first place is 1.
pub fn numbered(item: Str, size: Size = 20) -> List<Text> {
  List.filled_by(size, at => item.replace("@", "{at + 1}"))
}

// Returns a row of twenty numbered items, in which the third may be another one.
pub fn row_of(item: Str, separator: Str = ", ", third: Str? = none) -> Text {
  var items = numbered(item)
  if third is some(other) { items[2] = numbered(other)[2] }
  items.join(separator)
}

// Returns a short line for each finding.
pub fn found(
  english_source: Str,
  arabic_source: Str,
  rules: plurals.Table = cldr(),
  reads_tags: Bool = false,
) -> List<Text> {
  search.findings(cases_of(english_source, arabic_source, rules, reads_tags)).map(finding => {
    what = match finding.problem {
      :missing_form(language, needed) => "no {language.title} {needed.form}"
      :missing_distinction(:word(_, word)) => "no branch {word}"
      :missing_distinction(:number(_, number)) => "no branch ={number}"
      :missing_distinction(:plural(_, _)) => "no plural"
      :lost(placeholder) => "lost {describe_placeholder(placeholder)}"
      :unknown(placeholder) => "unknown {describe_placeholder(placeholder)}"
      :bad_mark(language, :unclosed(mark)) => "unclosed {language.title} {mark.abbreviation()}"
      :bad_mark(language, :stray(mark)) => "stray {language.title} {mark.abbreviation()}"
      :tag_fault(fault) => "{fault.mistake} {fault.tag}"
      :empty_case => "empty"
    }

    "{what} in {describe_branch(finding.branch)} at {describe_values(finding.sample)}"
  })
}

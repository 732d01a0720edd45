// What several modules' tests share.
import ./cases { Cases }
import ./message { Message }
import ./plurals
import ./report { describe_branch, describe_placeholder, describe_values }
import ./samples { Sampler }
import ./search
import ./syntax

pub const cldr_text: Str = embed "../example/plurals.txt"

pub fn cldr() -> plurals.Table { plurals.parse(cldr_text) }

// Returns a table with English's usual rule, and these rows for Arabic.
pub fn table_with(arabic_rows: Str) -> plurals.Table {
  plurals.parse("en cardinal one n = 1\n{arabic_rows}\nen cardinal other")
}

// Arabic's forms as a grammar gives them, with no table.
pub fn arabic_form(count: Int) -> plurals.Form {
  if count == 0 { return :zero }
  if count == 1 { return :one }
  if count == 2 { return :two }
  match count % 100 {
    3..=10 => :few
    11..=99 => :many
    else => :other
  }
}

pub fn english(source: Str) -> Message {
  Message { parts: syntax.parse(source).parts, language: :english, plurals: Frozen.of(cldr()) }
}

pub fn arabic(source: Str) -> Message { Message { ..english(source), language: :arabic } }

pub fn cases_of(
  english_source: Str,
  arabic_source: Str,
  rules: plurals.Table = cldr(),
  reads_tags: Bool = false,
) -> Frozen<Cases> {
  shared_rules = Frozen.of(rules)
  var sampler = Sampler.new(shared_rules)
  sources = [(plurals.Language.english, english_source), (plurals.Language.arabic, arabic_source)]
  messages = sources.map(((language, source)) => {
    parts = syntax.parse(source, reads_tags).parts
    Frozen.of(Message { parts, language, plurals: shared_rules, reads_tags })
  })

  Frozen.of(Cases.new(messages, edit sampler))
}

// Returns a short line for each finding.
pub fn found(
  english_source: Str,
  arabic_source: Str,
  rules: plurals.Table = cldr(),
  reads_tags: Bool = false,
) -> List<Text> {
  search.findings(cases_of(english_source, arabic_source, rules, reads_tags)).map(finding => {
    what = match finding.problem {
      :missing_form(language, needed) => "no {language.title} {needed.form}"
      :missing_distinction(:word(_, word)) => "no branch {word}"
      :missing_distinction(:number(_, number)) => "no branch ={number}"
      :missing_distinction(:plural(_, _)) => "no plural"
      :lost(placeholder) => "lost {describe_placeholder(placeholder)}"
      :unknown(placeholder) => "unknown {describe_placeholder(placeholder)}"
      :bad_mark(language, :unclosed(mark)) => "unclosed {language.title} {mark.abbreviation()}"
      :bad_mark(language, :stray(mark)) => "stray {language.title} {mark.abbreviation()}"
      :tag_fault(fault) => "{fault.mistake} {fault.tag}"
      :empty_case => "empty"
    }

    "{what} in {describe_branch(finding.branch)} at {describe_values(finding.sample)}"
  })
}

// The order of one message's problems in the report. Neither the nesting nor a name in this
// program's source has any effect on it.
import ./direction
import ./distinctions { Distinction }
import ./plurals { Form, Kind, Language }
import ./problem { Problem }
import ./syntax { Placeholder, ShownAs }
import ./tags

// The kinds of problem, from first to last.
type Group =
  | missing_form
  | missing_distinction
  | lost_placeholder
  | unknown_placeholder
  | unclosed_mark
  | stray_mark
  | lost_tag
  | unknown_tag
  | unclosed_tag
  | stray_tag
  | empty_tag
  | empty_case

const forms: [Form; 6] = [:zero, :one, :two, :few, :many, :other]
const kinds: [Kind; 2] = [:cardinal, :ordinal]
const formats: [ShownAs; 3] = [:date, :time, :value]
const arabic_first: [Language; 2] = [:arabic, :english]
const english_first: [Language; 2] = [:english, :arabic]

// Where a problem stands in one respect, which goes by either a list or a spelling.
pub data Rank { position: Int = 0, spelling: Text = "" }

Rank is Ordered

fn by_list<T: Equal>(item: T, in_order: [T]) -> Rank {
  Rank { position: in_order.find(item) else panic("the list has every case") }
}

fn by_group(group: Group) -> Rank { by_list(group, Group.all) }
fn by_spelling(spelling: Str) -> Rank { Rank { spelling } }

// Numbers go by their spelling too, so =12 comes before =6.
fn by_digits(number: Int) -> Rank { by_spelling("{number}") }

// A name's exact numbers come first, then its whole plurals, and then its words.
fn distinction_ranks(distinction: Distinction) -> List<Rank> {
  match distinction {
    :number(name, number) => [by_spelling(name), Rank { position: 0 }, by_digits(number)]
    :plural(name, kind) => [by_spelling(name), Rank { position: 1 }, by_list(kind, kinds)]
    :word(name, word) => [by_spelling(name), Rank { position: 2 }, by_spelling(word)]
  }
}

fn placeholder_ranks(group: Group, placeholder: Placeholder) -> List<Rank> {
  [
    by_group(group),
    by_spelling(placeholder.name),
    by_digits(placeholder.offset),
    by_list(placeholder.shown_as, formats),
  ]
}

fn mark_ranks(group: Group, language: Language, mark: direction.Mark) -> List<Rank> {
  [by_group(group), by_list(language, arabic_first), by_spelling(mark.abbreviation())]
}

fn tag_ranks(fault: tags.Fault) -> List<Rank> {
  group: Group = match fault.mistake {
    :lost => :lost_tag
    :unknown => :unknown_tag
    :unclosed => :unclosed_tag
    :stray => :stray_tag
    :empty => :empty_tag
  }

  [by_group(group), by_spelling("{fault.tag}"), by_list(fault.language, english_first)]
}

// Of two problems, the first rank in which they differ says which comes first.
pub fn ranks(problem: Problem) -> List<Rank> {
  match problem {
    :missing_form(language, needed) => [
      by_group(:missing_form),
      by_spelling(needed.name),
      by_list(needed.form, forms),
      by_list(language, arabic_first),
      by_list(needed.kind, kinds),
      by_digits(needed.offset),
    ]
    :missing_distinction(distinction) =>
      [by_group(:missing_distinction)] + distinction_ranks(distinction)
    :lost(placeholder) => placeholder_ranks(:lost_placeholder, placeholder)
    :unknown(placeholder) => placeholder_ranks(:unknown_placeholder, placeholder)
    :bad_mark(language, :unclosed(mark)) => mark_ranks(:unclosed_mark, language, mark)
    :bad_mark(language, :stray(mark)) => mark_ranks(:stray_mark, language, mark)
    :tag_fault(fault) => tag_ranks(fault)
    :empty_case => [by_group(:empty_case)]
  }
}

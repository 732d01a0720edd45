import ./forms { NeededForm }
import ./plurals { Number }
import ./syntax { Role, Tag }

fn no_form(name: Str, form: Form, language: Language, kind: Kind, offset: Number) -> Problem {
  :missing_form(language, NeededForm { name, kind, offset, form })
}

fn bad_tag(mistake: tags.Mistake, name: Str, role: Role, language: Language = :arabic) -> Problem {
  :tag_fault(tags.Fault { mistake, tag: Tag { name, role }, language })
}

fn problems_in_order() -> List<Problem> {
  [
    no_form("m", :many, :english, :ordinal, 2),
    no_form("n", :zero, :english, :ordinal, 2),
    no_form("n", :one, :arabic, :ordinal, 2),
    no_form("n", :one, :english, :cardinal, 2),
    no_form("n", :one, :english, :ordinal, 1),
    no_form("n", :one, :english, :ordinal, 10),
    no_form("n", :one, :english, :ordinal, 2),
    no_form("n", :two, :arabic, :cardinal, 0),
    no_form("n", :few, :arabic, :cardinal, 0),
    no_form("n", :many, :arabic, :cardinal, 0),
    :missing_distinction(:word("g", "Male")),
    :missing_distinction(:word("g", "female")),
    :missing_distinction(:word("g", "female-plural")),
    :missing_distinction(:number("n", -1)),
    :missing_distinction(:number("n", 1)),
    :missing_distinction(:number("n", 12)),
    :missing_distinction(:number("n", 6)),
    :missing_distinction(:plural("n", :cardinal)),
    :missing_distinction(:plural("n", :ordinal)),
    :lost(Placeholder { name: "at", shown_as: :date }),
    :lost(Placeholder { name: "at", shown_as: :time }),
    :lost(Placeholder { name: "at" }),
    :lost(Placeholder { name: "at", offset: 10 }),
    :lost(Placeholder { name: "at", offset: 2 }),
    :lost(Placeholder { name: "who", shown_as: :date }),
    :unknown(Placeholder { name: "a", shown_as: :time }),
    :unknown(Placeholder { name: "a" }),
    :bad_mark(:arabic, :unclosed(:fsi)),
    :bad_mark(:arabic, :unclosed(:lre)),
    :bad_mark(:english, :unclosed(:fsi)),
    :bad_mark(:arabic, :stray(:pdf)),
    :bad_mark(:arabic, :stray(:pdi)),
    :bad_mark(:english, :stray(:pdf)),
    bad_tag(:lost, "b", :stand_alone),
    bad_tag(:lost, "b1", :opening),
    bad_tag(:lost, "b", :opening),
    bad_tag(:unknown, "a", :opening),
    bad_tag(:unclosed, "a", :opening, :english),
    bad_tag(:unclosed, "a", :opening, :arabic),
    bad_tag(:unclosed, "b", :opening, :english),
    bad_tag(:stray, "a", :closing),
    bad_tag(:empty, "a", :opening),
    :empty_case,
  ]
}

test "problems go by their kind, and then by each thing that they hold" {
  problems = problems_in_order()
  for at in 1..problems.size { expect ranks(problems[at - 1]) < ranks(problems[at]) }
}

// A generated tag may have any name, even an empty one, but the parser only makes those it can
// read.
fn is_possible(problem: Problem) -> Bool {
  :tag_fault(fault) = problem else return true
  parsed = syntax.parse("{fault.tag}", reads_tags: true) catch syntax.Malformed(_) { return false }
  parsed.parts is [:tag(tag)] and tag == fault.tag
}

expect is_possible(bad_tag(:lost, "b", :closing)) and not is_possible(bad_tag(:lost, "", :closing))

// A tie would leave the two in the order of the message, and so depend on its nesting.
test "no two problems tie" (a: Problem, b: Problem) {
  if is_possible(a) and is_possible(b) { expect (ranks(a) == ranks(b)) == (a == b) }
}

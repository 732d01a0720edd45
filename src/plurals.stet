// The supplied table of plural rules, which gives each whole number its form in each language.
import scan

pub table Language | code: Str | title: Str {
  english          | "en"      | "English"
  arabic           | "ar"      | "Arabic"
}

pub type Kind = cardinal | ordinal
pub type Form = zero | one | two | few | many | other

// Formatters keep numbers as floats, which are exact up to 15 digits.
pub type Number = Int where 0 <= it <= 999_999_999_999_999

// What a plural is given. It has room for a Number plus or minus an offset and a few periods.
pub type Count = Int where -3_000_000_000_000_000 <= it <= 3_000_000_000_000_000

// One whole period is searched for samples. This is the longest that any language has in CLDR.
const max_period = 1_000_000

type Period = Int where 1 <= it <= max_period
type Range { low: Number, high: Number } where low <= high

// Of CLDR's operands, n and i are the count, and those about its fraction or exponent are 0.
type Operand = count | always_zero

// One test, such as `n % 100 = 3..10`.
type Relation { operand: Operand, modulus: Period?, is_negated: Bool, ranges: List<Range> }

// A rule applies when all the relations in any one of its alternatives hold.
type Rule { language: Language, kind: Kind, form: Form, alternatives: List<List<Relation>> }

// Away from the `boundaries`, every rule repeats itself after `period` numbers.
pub type Table { rules: List<Rule>, pub readonly period: Period }

pub data BadTable { reason: Text }

BadTable is Shown {
  fn text(self) -> Text { @reason }
}

fn Relation.holds(self, count: Size) -> Bool {
  whole = if @operand is :count { count } else { 0 }
  value = if @modulus is some(modulus) { whole % modulus } else { whole }
  @ranges.any(range => range.low <= value <= range.high) != @is_negated
}

fn Rule.applies_to(self, count: Size) -> Bool {
  @alternatives.any(relations => relations.all(relation => relation.holds(count)))
}

// As in ICU, the offset is subtracted first, and the sign is ignored.
pub fn Table.form_of(
  self,
  language: Language,
  kind: Kind,
  count: Count,
  offset: Number = 0,
) -> Form {
  size = (count - offset).abs()
  for rule in @rules {
    if rule.language == language and rule.kind == kind and rule.applies_to(size) {
      return rule.form
    }
  }

  :other
}

// Returns the forms that the table lists, which is none if it doesn't cover this kind of plural.
pub fn Table.forms(self, language: Language, kind: Kind) -> List<Form> {
  @rules.filter(rule => rule.language == language and rule.kind == kind).map(rule => rule.form)
}

// Returns both ends of every range that's compared with the count itself, and not with a remainder.
pub fn Table.boundaries(self) -> List<Number> {
  var ends = List<Number>()
  for rule in @rules {
    for relation in rule.relations().filter(each => each.modulus is none) {
      for range in relation.ranges { ends.extend([range.low, range.high]) }
    }
  }

  ends
}

fn Rule.relations(self) -> List<Relation> { @alternatives.flat_map(relations => relations) }

const digits = ascii_set("0123456789")
const letters = ascii_set_where(c => c is 'a'..='z' | 'A'..='Z' | '-' | '_')

fn parse_number(edit input: scan.Scanner) -> Number {
  number = input.eat_word(digits).to_int() else fail input.error("expected a number")
  Number.of(number) else fail input.error("a number can have at most 15 digits")
}

fn parse_range(edit input: scan.Scanner) -> Range {
  low = parse_number(edit input)
  high = if input.eat_token("..") { parse_number(edit input) } else { low }
  if low > high { fail input.error("this range runs backward") }
  Range { low, high }
}

fn parse_relation(edit input: scan.Scanner) -> Relation {
  operand: Operand = match input.eat_word(letters) {
    "n" | "i" => :count
    "v" | "w" | "f" | "t" | "c" | "e" => :always_zero
    else => fail input.error("expected one of the operands n, i, v, w, f, t, c and e")
  }

  var modulus: Period? = none
  if input.eat_token("%") {
    divisor = Period.of(parse_number(edit input))
      else fail input.error("a modulus has to be from 1 to {max_period}")
    modulus = divisor
  }

  is_negated = input.eat_token("!=")
  if not is_negated and not input.eat_token("=") { fail input.error("expected = or !=") }

  var ranges: List<Range> = [parse_range(edit input)]
  while input.eat_token(",") { ranges.push(parse_range(edit input)) }
  Relation { operand, modulus, is_negated, ranges }
}

fn parse_condition(edit input: scan.Scanner) -> List<List<Relation>> {
  var alternatives = List<List<Relation>>()
  loop {
    var relations: List<Relation> = [parse_relation(edit input)]
    while input.eat_keyword("and", letters) { relations.push(parse_relation(edit input)) }
    alternatives.push(relations)
    if not input.eat_keyword("or", letters) { return alternatives }
  }
}

fn parse_rule(row: Str) -> Rule {
  var input = scan.new(row)
  code = input.eat_word(letters)
  language = Language.all.first_where(each => each.code == code)
    else fail input.error("expected the language en or ar")
  kind =
    Kind.from_name(input.eat_word(letters)) else fail input.error("expected cardinal or ordinal")
  form = Form.from_name(input.eat_word(letters))
    else fail input.error("expected zero, one, two, few, many or other")
  alternatives = if form is :other { List<List<Relation>>() } else { parse_condition(edit input) }
  if input.skip_to_token() is not none { fail input.error("expected the end of the rule") }
  Rule { language, kind, form, alternatives }
}

fn Table.add(edit self, take rule: Rule) {
  if @forms(rule.language, rule.kind).has(rule.form) {
    fail BadTable { reason: "this form already has a rule" }
  }

  for modulus in rule.relations().filter_map(relation => relation.modulus) {
    @period = Period.of(@period / @period.gcd(modulus) * modulus)
      else fail BadTable { reason: "the rules have to repeat within {max_period} numbers" }
  }

  @rules.push(rule)
}

pub fn parse(text: Str) -> Table {
  var plurals = Table { rules: [], period: 1 }
  for index, line in text.trim_prefix("\u{FEFF}").lines() {
    row = line.cut('#').0.cut('@').0  // CLDR ends a rule with examples, as in `@integer 3~10`.
    if row.is_blank() { continue }
    plurals.add(parse_rule(row)) catch e {
      reason = match e {
        scan.ParseError(error) => error.message
        BadTable(error) => error.reason
      }

      fail BadTable { reason: "line {index + 1}: {reason}" }
    }
  }

  for language in Language.all {
    if plurals.forms(language, :cardinal).is_empty() {
      fail BadTable { reason: "there are no cardinal rules for {language.code}" }
    }
  }

  plurals
}

// The supplied table of plural rules, which gives each whole number its form in each language.
part proofs/plurals

import scan

pub table Language | code: Str | title: Str {
  english          | "en"      | "English"
  arabic           | "ar"      | "Arabic"
}

pub type Kind = cardinal | ordinal
pub type Form = zero | one | two | few | many | other

// Formatters keep numbers as floats, which are exact up to 15 digits.
pub type Number = Int where 0 <= it <= 999_999_999_999_999

// What a plural is given. It has room for a Number plus or minus an offset and a few periods.
pub type Count = Int where -3_000_000_000_000_000 <= it <= 3_000_000_000_000_000

// One whole period is searched for samples. This is the longest that any language has in CLDR.
const max_period = 1_000_000

type Period = Int where 1 <= it <= max_period
type Range { low: Number, high: Number } where low <= high

// Of CLDR's operands, n and i are the count, and those about its fraction or exponent are 0.
type Operand = count | always_zero

// One test, such as `n % 100 = 3..10`.
type Relation { operand: Operand, modulus: Period?, is_negated: Bool, ranges: List<Range> }

// A rule applies when all the relations in any one of its alternatives hold.
type Rule { language: Language, kind: Kind, form: Form, alternatives: List<List<Relation>> }

// Away from the `boundaries`, every rule repeats itself after `period` numbers.
pub type Table { rules: List<Rule>, pub readonly period: Period }
  claim every rule in @rules { rule.repeats_after(@period) }

pub data BadTable { reason: Text }

BadTable is Shown {
  fn text(self) -> Text { @reason }
}

spec fn Rule.repeats_after(self, period: Period) -> Bool {
  every relations in @alternatives {
    every relation in relations {
      if relation.modulus is some(modulus) { period % modulus == 0 }
    }
  }
}

// Whether some rule compares the count itself with a range that begins or ends at `number`.
pub spec fn Table.has_boundary(self, number: Int) -> Bool {
  any rule in @rules {
    any relations in rule.alternatives {
      any relation in relations {
        relation.modulus is none
          and any range in relation.ranges { number == range.low or number == range.high }
      }
    }
  }
}

// CLDR's meaning of a relation, for a whole number that isn't negative.
spec fn Relation.fits(self, size: Int) -> Bool {
  whole = if @operand is :count { size } else { 0 }
  value = if @modulus is some(modulus) { whole % modulus } else { whole }
  is_listed = any range in @ranges { range.low <= value <= range.high }
  if @is_negated { not is_listed } else { is_listed }
}

spec fn Rule.fits(self, size: Int) -> Bool {
  any relations in @alternatives {
    every relation in relations { relation.fits(size) }
  }
}

// The form in the first row that fits.
pub spec fn Table.form_for(self, language: Language, kind: Kind, size: Int) -> Form {
  at = @rules.find_where(
    rule => rule.language == language and rule.kind == kind and rule.fits(size)
  )
  if at is some(first) { @rules[first].form } else { :other }
}

fn Relation.holds(self, count: Size) -> Bool {
  claim result == @fits(count)

  whole = if @operand is :count { count } else { 0 }
  value = if @modulus is some(modulus) { whole % modulus } else { whole }
  @ranges.any(range => range.low <= value <= range.high) != @is_negated
}

fn Rule.applies_to(self, count: Size) -> Bool {
  claim result == @fits(count)

  @alternatives.any(relations => relations.all(relation => relation.holds(count)))
}

// As in ICU, the offset is subtracted first, and the sign is ignored.
pub fn Table.form_of(
  self,
  language: Language,
  kind: Kind,
  count: Count,
  offset: Number = 0,
) -> Form {
  claim result == @form_for(language, kind, (count - offset).abs())

  size = (count - offset).abs()
  for rule in @rules {
    if rule.language == language and rule.kind == kind and rule.applies_to(size) {
      return rule.form
    }
  }

  :other
}

// Returns the forms that the table lists, which is none if it doesn't cover this kind of plural.
pub fn Table.forms(self, language: Language, kind: Kind) -> List<Form> {
  @rules.filter(rule => rule.language == language and rule.kind == kind).map(rule => rule.form)
}

// Returns both ends of every range that's compared with the count itself, and not with a remainder.
pub fn Table.boundaries(self) -> List<Number> {
  claim every number: Number {
    if @has_boundary(number) { result.has(number) }
  }

  @rules.flat_map(rule => rule.boundaries())
}

fn Rule.boundaries(self) -> List<Number> {
  claim every relations in @alternatives {
    every relation in relations {
      if relation.modulus is none {
        every range in relation.ranges { result.has(range.low) and result.has(range.high) }
      }
    }
  }

  ranges = @relations().filter(each => each.modulus is none).flat_map(each => each.ranges)
  ranges.flat_map(range => [range.low, range.high])
}

fn Rule.relations(self) -> List<Relation> {
  claim every relations in @alternatives {
    every relation in relations { result.has(relation) }
  }

  @alternatives.flat_map(relations => relations)
}

const digits = ascii_set("0123456789")
const letters = ascii_set_where(c => c is 'a'..='z' | 'A'..='Z' | '-' | '_')

fn parse_number(edit input: scan.Scanner) -> Number {
  number = input.eat_word(digits).to_int() else fail input.error("expected a number")
  Number.of(number) else fail input.error("a number can have at most 15 digits")
}

fn parse_range(edit input: scan.Scanner) -> Range {
  low = parse_number(edit input)
  high = if input.eat_token("..") { parse_number(edit input) } else { low }
  if low > high { fail input.error("this range runs backward") }
  Range { low, high }
}

fn parse_relation(edit input: scan.Scanner) -> Relation {
  operand: Operand = match input.eat_word(letters) {
    "n" | "i" => :count
    "v" | "w" | "f" | "t" | "c" | "e" => :always_zero
    else => fail input.error("expected one of the operands n, i, v, w, f, t, c and e")
  }

  var modulus: Period? = none
  if input.eat_token("%") {
    divisor = Period.of(parse_number(edit input))
      else fail input.error("a modulus has to be from 1 to {max_period}")
    modulus = divisor
  }

  is_negated = input.eat_token("!=")
  if not is_negated and not input.eat_token("=") { fail input.error("expected = or !=") }

  var ranges: List<Range> = [parse_range(edit input)]
  while input.eat_token(",") { ranges.push(parse_range(edit input)) }
  Relation { operand, modulus, is_negated, ranges }
}

fn parse_condition(edit input: scan.Scanner) -> List<List<Relation>> {
  var alternatives = List<List<Relation>>()
  loop {
    var relations: List<Relation> = [parse_relation(edit input)]
    while input.eat_keyword("and", letters) { relations.push(parse_relation(edit input)) }
    alternatives.push(relations)
    if not input.eat_keyword("or", letters) { return alternatives }
  }
}

fn parse_rule(row: Str) -> Rule {
  var input = scan.new(row)
  code = input.eat_word(letters)
  language = Language.all.first_where(each => each.code == code)
    else fail input.error("expected the language en or ar")
  kind =
    Kind.from_name(input.eat_word(letters)) else fail input.error("expected cardinal or ordinal")
  form = Form.from_name(input.eat_word(letters))
    else fail input.error("expected zero, one, two, few, many or other")
  alternatives = if form is :other { List<List<Relation>>() } else { parse_condition(edit input) }
  if input.skip_to_token() is not none { fail input.error("expected the end of the rule") }
  Rule { language, kind, form, alternatives }
}

fn common_period(a: Period, b: Period) -> Period? {
  claim if result is some(period) { period % a == 0 and period % b == 0 }

  Period.of(a / a.gcd(b) * b)
}

fn Table.add(edit self, take rule: Rule) {
  if @forms(rule.language, rule.kind).has(rule.form) {
    fail BadTable { reason: "this form already has a rule" }
  }

  moduli = rule.relations().filter_map(relation => relation.modulus)
  var period = @period
  for at, modulus in moduli {
    longer = common_period(period, modulus)
      else fail BadTable { reason: "the rules have to repeat within {max_period} numbers" }
    prove every done in moduli[..at] { longer % done == 0 }

    period = longer
  }

  prove every earlier in @rules { earlier.repeats_after(period) }

  @period = period
  @rules.push(rule)
}

pub fn parse(text: Str) -> Table {
  // Each kind that has rows has its `other` row, which a table that's cut short would have lost.
  // Nothing else can make a Table.
  claim if succeeds {
    every rule in result.rules {
      any last in result.rules {
        last.language == rule.language and last.kind == rule.kind and last.form is :other
      }
    }
  }

  var plurals = Table { rules: [], period: 1 }
  for index, line in text.trim_prefix("\u{FEFF}").lines() {
    row = line.cut('#').0.cut('@').0  // CLDR ends a rule with examples, as in `@integer 3~10`.
    if row.is_blank() { continue }
    plurals.add(parse_rule(row)) catch e {
      reason = match e {
        scan.ParseError(error) => error.message
        BadTable(error) => error.reason
      }

      fail BadTable { reason: "line {index + 1}: {reason}" }
    }
  }

  for language in Language.all {
    if plurals.forms(language, :cardinal).is_empty() {
      fail BadTable { reason: "there are no cardinal rules for {language.code}" }
    }
  }

  for rule in plurals.rules {
    if not plurals.forms(rule.language, rule.kind).has(:other) {
      fail BadTable { reason: "{rule.language.code} {rule.kind} has no other row" }
    }
  }

  plurals
}

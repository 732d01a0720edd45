// Why a table's forms repeat with its period.
part of plurals

proof fn divides_multiple(a: Int, b: Int, c: Int) {
  require a > 0, b > 0, c > 0, b % a == 0, c % b == 0
  claim c % a == 0

  division_is_unique(c, a, (c / b) * (b / a), 0)
}

proof fn common_multiple(a: Int, b: Int, divisor: Int) {
  require a > 0, b > 0, divisor > 0, a % divisor == 0, b % divisor == 0
  claim (a / divisor * b) % a == 0 and (a / divisor * b) % b == 0

  division_is_unique(a / divisor * b, a, b / divisor, 0)
  division_is_unique(a / divisor * b, b, a / divisor, 0)
}

proof fn repeats_after_multiple(rule: Rule, period: Period, longer: Period) {
  require rule.repeats_after(period), longer % period == 0
  claim rule.repeats_after(longer)

  prove every modulus: Period {
    if period % modulus == 0 { longer % modulus == 0 }
  } by {
    divides_multiple(modulus, period, longer)
  }
}

proof fn remainder_repeats(size: Int, period: Int, modulus: Int) {
  require size >= 0, period > 0, modulus > 0, period % modulus == 0
  claim (size + period) % modulus == size % modulus

  division_is_unique(size + period, modulus, size / modulus + period / modulus, size % modulus)
}

// Two numbers that are a period apart have the same form, unless a boundary lies between them.
pub proof fn forms_repeat(plurals: Table, language: Language, kind: Kind, size: Int) {
  require size >= 0
  require every boundary: Number {
    if plurals.has_boundary(boundary) { boundary < size or size + plurals.period < boundary }
  }

  claim plurals.form_for(language, kind, size + plurals.period)
    == plurals.form_for(language, kind, size)

  prove every rule in plurals.rules { rule.fits(size + plurals.period) == rule.fits(size) } by {
    prove every relations in rule.alternatives {
      every relation in relations { relation.fits(size + plurals.period) == relation.fits(size) }
    } by {
      if relation.modulus is some(modulus) {
        remainder_repeats(size, plurals.period, modulus)
      } else {
        prove every range in relation.ranges {
          plurals.has_boundary(range.low) and plurals.has_boundary(range.high)
        }
      }
    }
  }
}

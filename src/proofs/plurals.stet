// Why a table's forms repeat with its period.
part of plurals

proof fn remainder_repeats(size: Int, period: Int, modulus: Int) {
  require size >= 0, period > 0, modulus > 0, period % modulus == 0
  claim (size + period) % modulus == size % modulus
}

// Two numbers that are a period apart have the same form, unless a boundary lies between them.
pub proof fn forms_repeat(plurals: Table, language: Language, kind: Kind, size: Int) {
  require size >= 0
  require every boundary: Number {
    if plurals.has_boundary(boundary) { boundary < size or size + plurals.period < boundary }
  }

  claim plurals.form_for(language, kind, size + plurals.period)
    == plurals.form_for(language, kind, size)

  prove every rule in plurals.rules { rule.fits(size + plurals.period) == rule.fits(size) } by {
    prove every relations in rule.alternatives {
      every relation in relations { relation.fits(size + plurals.period) == relation.fits(size) }
    } by {
      if relation.modulus is some(modulus) {
        remainder_repeats(size, plurals.period, modulus)
      } else {
        prove every range in relation.ranges {
          plurals.has_boundary(range.low) and plurals.has_boundary(range.high)
        }
      }
    }
  }
}

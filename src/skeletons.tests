// For tests that are about which branches a message has, and so leave the Arabic ones empty.
import ./fixtures { cldr }
import ./plurals { Table }

// A plural with both English forms, and one with all six Arabic ones.
pub const items = `{n, plural, one {an item} other {items}}`
pub const six = `{n, plural, zero {0} one {1} two {2} few {3} many {11} other {100}}`

// Ends the Arabic with a full stop, so that its empty branches aren't empty cases.
pub fn found(english: Str, arabic: Str, rules: Table = cldr()) -> List<Text> {
  fixtures.found(english, "{arabic}.", rules)
}

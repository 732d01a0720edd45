// Decides which English message goes with which Arabic one.
import ./catalog { Catalog }

// A side is none if the other side's message has no partner.
pub data Pairing { english: Text?, arabic: Text? }

// Returns the English keys in their file's order, and then the Arabic keys that are left.
pub fn pair_keys(english: Catalog, arabic: Catalog) -> List<Pairing> {
  var pairings = List<Pairing>()
  for key, _ in english {
    pairings.push(Pairing { english: key, arabic: if arabic.has(key) { key } else { none } })
  }

  for key, _ in arabic {
    if not english.has(key) { pairings.push(Pairing { english: none, arabic: key }) }
  }

  pairings
}

// Decides which English message goes with which Arabic one.
import ./catalog { Catalog }
import ./renames { Orphan }

// A side is none if the other side's message has no partner. Keys that differ are a suggestion.
pub data Pairing { english: Text?, arabic: Text? }

fn orphans(catalog: Catalog, other: Catalog, reads_tags: Bool) -> List<Orphan> {
  catalog.filter_map((key, source) => if other.has(key) {
    none
  } else {
    Orphan.new(key, source, reads_tags)
  })
}

// Returns the English keys in their file's order, and then the Arabic keys that are left.
pub fn pair_keys(english: Catalog, arabic: Catalog, reads_tags: Bool = false) -> List<Pairing> {
  // No message is left out, and a key that both catalogs have is paired with itself.
  claim every key, _ in english { result.any(keys => keys.english == key) }
  claim every key, _ in arabic { result.any(keys => keys.arabic == key) }
  claim every keys in result {
    if keys.english is some(key) and arabic.has(key) { keys.arabic == key }
  }

  suggested =
    renames.suggest(orphans(english, arabic, reads_tags), orphans(arabic, english, reads_tags))
  var pairings = List<Pairing>()
  for key, _ in english {
    partner: Text? = if arabic.has(key) { key } else { suggested.get(key) }
    pairings.push(Pairing { english: key, arabic: partner })
  }

  paired = Set.of(pairings.filter_map(keys => keys.arabic))
  for key, _ in arabic {
    invariant every taken in paired { pairings.any(keys => keys.arabic == taken) }
    invariant every done, _ in arabic {
      _rest.has(done) or pairings.any(keys => keys.arabic == done)
    }

    if not paired.has(key) { pairings.push(Pairing { english: none, arabic: key }) }
  }

  pairings
}

// Checks two whole catalogs against each other.
import ./catalog { Catalog }
import ./message { Message }
import ./pairing { Pairing }
import ./plurals { Language, Table }
import ./syntax

// Why a message, or a pair of them, couldn't be checked.
pub type Obstacle = malformed(Language, reason: Text)

pub data Entry { keys: Pairing, obstacles: List<Obstacle> = [] }

fn Entry.load(
  edit self,
  language: Language,
  key: Str?,
  catalog: Catalog,
  plurals: Frozen<Table>,
) -> Message? {
  source = catalog.get(try key) else panic("a pairing only has keys from its catalogs")
  parts = syntax.parse(source) catch e {
    @obstacles.push(:malformed(language, e.reason))
    return none
  }

  Message { parts, language, plurals }
}

pub fn audit(english: Catalog, arabic: Catalog, plurals: Frozen<Table>) -> List<Entry> {
  pairing.pair_keys(english, arabic).map(keys => {
    var entry = Entry { keys }
    _ = entry.load(:english, keys.english, english, plurals)
    _ = entry.load(:arabic, keys.arabic, arabic, plurals)
    entry
  })
}

// Checks two whole catalogs against each other.
import ./cases { Cases }
import ./catalog { Catalog }
import ./finding { Finding }
import ./message { Message }
import ./pairing { Pairing }
import ./plurals { Kind, Language, Table }
import ./samples { Sampler }
import ./search
import ./syntax

// Why a message, or a pair of them, couldn't be checked.
pub type Obstacle = malformed(Language, reason: Text) | no_rules(Language, Kind) | clash(name: Text)

// `cases` has the messages that could be read.
pub data Entry {
  keys: Pairing,
  obstacles: List<Obstacle> = [],
  cases: Frozen<Cases>? = none,
  findings: List<Finding> = [],
}

fn missing_rules(parts: [syntax.Part], plurals: Table) -> Obstacle? {
  for choice in syntax.all_choices(parts) {
    :plural(kind, _) = choice.chooser else continue
    for language in Language.all {
      if plurals.forms(language, kind).is_empty() { return :no_rules(language, kind) }
    }
  }

  none
}

fn load(language: Language, key: Str, catalog: Catalog, plurals: Frozen<Table>) -> Frozen<Message> {
  source = catalog.get(key) else panic("a pairing only has keys from its catalogs")
  parts = syntax.parse(source) catch e { fail Obstacle.malformed(language, e.reason) }
  if missing_rules(parts, plurals) is some(obstacle) { fail obstacle }
  Frozen.of(Message { parts, language, plurals })
}

pub fn audit(
  pairings: [Pairing],
  english: Catalog,
  arabic: Catalog,
  plurals: Frozen<Table>,
) -> List<Entry> {
  var sampler = Sampler.new(plurals)
  pairings.map(keys => {
    var entry = Entry { keys }, messages = List<Frozen<Message>>()
    if keys.english is some(key) {
      messages.push(load(:english, key, english, plurals)) catch e { entry.obstacles.push(e) }
    }

    if keys.arabic is some(key) {
      messages.push(load(:arabic, key, arabic, plurals)) catch e { entry.obstacles.push_unique(e) }
    }

    cases = Frozen.of(Cases.new(messages, edit sampler)) catch e {
      entry.obstacles.push(:clash(e.name))
      return entry
    }

    entry.findings = search.findings(cases)
    entry.cases = cases
    entry
  })
}

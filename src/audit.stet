// Checks two whole catalogs against each other.
import ./cases { Cases }
import ./catalog { Catalog }
import ./copies
import ./finding { Finding }
import ./message { Message }
import ./pairing { Pairing }
import ./plurals { Kind, Language, Table }
import ./samples { Sampler }
import ./search
import ./syntax

// The checks that are only made if they're asked for.
pub data Checks { reads_tags: Bool = false, finds_copies: Bool = false }

// Why a message, or a pair of them, couldn't be checked.
pub type Obstacle = malformed(Language, reason: Text) | no_rules(Language, Kind) | clash(name: Text)

// `plain_hashes` names the messages with a # that ICU prints as it is. That depends on the nesting
// and not on any values, so it isn't a finding. Nor is `is_copy`, which is only set if copies were
// looked for. `cases` has the messages that could be read.
pub data Entry {
  keys: Pairing,
  obstacles: List<Obstacle> = [],
  plain_hashes: List<Language> = [],
  is_copy: Bool = false,
  cases: Frozen<Cases>? = none,
  findings: List<Finding> = [],
}

// Whether both catalogs have the key, and nothing was in the way or was found.
pub spec fn Entry.is_match(self) -> Bool {
  @keys.english is some(key)
    and @keys.arabic == key
    and @obstacles.is_empty()
    and @plain_hashes.is_empty()
    and not @is_copy
    and @findings.is_empty()
}

// Whether it's a pair that was checked, and whose Arabic is untranslated.
pub spec fn Entry.has_copy(self) -> Bool {
  @keys.english is not none
    and @keys.arabic is not none
    and @obstacles.is_empty()
    and @cases is some(cases)
    and copies.is_untranslated(cases)
}

fn missing_rules(parts: [syntax.Part], plurals: Table) -> Obstacle? {
  for choice in syntax.all_choices(parts) {
    :plural(kind, _) = choice.chooser else continue
    for language in Language.all {
      if plurals.forms(language, kind).is_empty() { return :no_rules(language, kind) }
    }
  }

  none
}

// Whether the message is the one that the catalog has under this key.
pub spec fn is_read_from(message: Message, catalog: Catalog, key: Str, reads_tags: Bool) -> Bool {
  catalog.get(key) is some(source)
    and syntax.parse(source, reads_tags) returns parsed
    and message.parts == parsed.parts
    and message.reads_tags == reads_tags
}

pub spec fn has_plain_hash(catalog: Catalog, key: Str, reads_tags: Bool) -> Bool {
  catalog.get(key) is some(source)
    and syntax.parse(source, reads_tags) returns parsed
    and parsed.has_plain_hash
}

// Whether the entry's own messages were searched, both together if there are two, or it says why
// they weren't. Either way, it names just the ones that have a plain #.
pub spec fn Entry.is_accounted_for(
  self,
  english: Catalog,
  arabic: Catalog,
  reads_tags: Bool,
) -> Bool {
  sides = [(Language.english, @keys.english, english), (Language.arabic, @keys.arabic, arabic)]
  names_plain_hashes = every (language, side_key, catalog) in sides {
    @plain_hashes.has(language)
      == (side_key is some(key) and has_plain_hash(catalog, key, reads_tags))
  }

  if not names_plain_hashes { return false }
  if not @obstacles.is_empty() { return true }
  cases = @cases else return false
  cases.messages.size == sides.count(side => side.1 is not none)
    and identical(@findings, search.findings(cases))
    and every (language, side_key, catalog) in sides {
      if side_key is some(key) {
        any message in cases.messages {
          message.language == language and is_read_from(message, catalog, key, reads_tags)
        }
      }
    }
}

fn load(
  language: Language,
  key: Str,
  catalog: Catalog,
  reads_tags: Bool,
  plurals: Frozen<Table>,
  edit plain_hashes: List<Language>,
) -> Frozen<Message> {
  claim if succeeds {
    result.language == language and is_read_from(result, catalog, key, reads_tags)
  }

  claim if succeeds { identical(result.plurals, plurals) }
  claim plain_hashes
    == old plain_hashes + if has_plain_hash(catalog, key, reads_tags) { [language] } else { [] }

  source = catalog.get(key) else panic("a pairing only has keys from its catalogs")
  parsed = syntax.parse(source, reads_tags) catch e { fail Obstacle.malformed(language, e.reason) }
  if parsed.has_plain_hash { plain_hashes.push(language) }
  if missing_rules(parsed.parts, plurals) is some(obstacle) { fail obstacle }
  Frozen.of(Message { parts: parsed.parts, language, plurals, reads_tags })
}

fn audit_one(
  keys: Pairing,
  english: Catalog,
  arabic: Catalog,
  checks: Checks,
  edit sampler: Sampler,
) -> Entry {
  claim result.keys == keys and result.is_accounted_for(english, arabic, checks.reads_tags)
  claim result.is_copy == (checks.finds_copies and result.has_copy())

  var entry = Entry { keys }, messages = List<Frozen<Message>>()
  for language in [Language.english, :arabic] {
    key = (if language is :english { keys.english } else { keys.arabic }) else continue
    catalog = if language is :english { english } else { arabic }
    messages.push(
      load(language, key, catalog, checks.reads_tags, sampler.plurals, edit entry.plain_hashes)
    ) catch e {
      // Both messages may need the same rules that the table lacks, which is just one problem.
      entry.obstacles.push_unique(e)
    }
  }

  cases = Frozen.of(Cases.new(messages, edit sampler)) catch e {
    entry.obstacles.push(:clash(e.name))
    return entry
  }

  entry.is_copy = checks.finds_copies and cases.is_pair() and copies.is_untranslated(cases)
  entry.findings = search.findings(cases)
  entry.cases = cases
  entry
}

pub fn audit(
  pairings: [Pairing],
  english: Catalog,
  arabic: Catalog,
  checks: Checks,
  plurals: Frozen<Table>,
) -> List<Entry> {
  // No pairing is passed over in silence.
  claim result.map(entry => entry.keys) == pairings
  claim every entry in result { entry.is_accounted_for(english, arabic, checks.reads_tags) }
  claim every entry in result { entry.is_copy == (checks.finds_copies and entry.has_copy()) }

  var sampler = Sampler.new(plurals), entries = List<Entry>()
  for keys in pairings {
    entries.push(audit_one(keys, english, arabic, checks, edit sampler))
  }

  entries
}

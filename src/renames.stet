// Guesses which keys were renamed, from how they're spelled and which names their messages use.
import unicode
import ./syntax

// Two keys get up to 100 points for their spelling. Three shared names are enough without it.
const points_per_shared_name = 20
const points_per_missing_name = -15
const min_points = 50

// A message that has no partner under its own key.
pub type Orphan { key: Text, spelling: List<Char>, letter_pairs: Set<Text>, names: Set<Text> }

// Case and separators are ignored, so `inboxTitle` is spelled like `inbox.title`.
fn spelling_of(key: Str) -> List<Char> {
  unicode.lower(key).char_list().filter(c => unicode.is_letter(c) or unicode.is_digit(c))
}

fn letter_pairs(spelling: List<Char>) -> Set<Text> {
  padded = ['^'] + spelling + ['$']
  Set.of(List.filled_by(padded.size - 1, at => "{padded[at]}{padded[at + 1]}"))
}

pub fn Orphan.new(key: Str, source: Str, reads_tags: Bool) -> Orphan {
  // A malformed message is reported later, and its key can still find it a partner.
  parts = syntax.parse(source, reads_tags).parts catch syntax.Malformed(_) { List<syntax.Part>() }
  var names = Set<Text>()
  for part in syntax.all_parts(parts) {
    if part is :placeholder(placeholder) { names.add(placeholder.name) }
    if part is :choice(choice) { names.add(choice.name) }
  }

  spelling = spelling_of(key)
  Orphan { key, spelling, letter_pairs: letter_pairs(spelling), names }
}

// For each feature, the positions of the orphans that have it.
type Index { size: Size, holders: Map<Text, List<Size>> = Map() }

fn Index.new(orphans: [Orphan], features: fn(Orphan) -> List<Text>) -> Index {
  var index = Index { size: orphans.size }
  for at, orphan in orphans {
    for feature in features(orphan) { index.holders.get_or_insert(feature, []).push(at) }
  }

  index
}

// Returns how many of the features each orphan has.
fn Index.count_shared(self, features: Set<Text>) -> List<Int> {
  var counts = List.filled(@size, 0)
  for feature in features {
    for at in @holders.get(feature) else continue { counts[at] += 1 }
  }

  counts
}

// The best partner so far. `at` is none if there isn't one, or if two are equally good.
data Favorite { points: Int = min_points - 1, at: Size? = none }

fn Favorite.consider(edit self, at: Size, points: Int) {
  if points > @points { self = Favorite { points, at } } else if points == @points { @at = none }
}

// Returns the pairs of keys in which each is the other's one best partner.
fn mutual_favorites(english: [Orphan], arabic: [Orphan]) -> List<(Text, Text)> {
  by_spelling = Index.new(arabic, orphan => orphan.letter_pairs.keys())
  by_name = Index.new(arabic, orphan => orphan.names.keys())
  var of_english = List.filled(english.size, Favorite {})
  var of_arabic = List.filled(arabic.size, Favorite {})
  for from, orphan in english {
    shared_pairs = by_spelling.count_shared(orphan.letter_pairs)
    shared_names = by_name.count_shared(orphan.names)
    for to, other in arabic {
      // Names that only the Arabic has cost nothing, since it often adds a choice by gender.
      points = 200 * shared_pairs[to] / (orphan.letter_pairs.size + other.letter_pairs.size)
        + points_per_shared_name * shared_names[to]
        + points_per_missing_name * (orphan.names.size - shared_names[to])
      of_english[from].consider(to, points)
      of_arabic[to].consider(from, points)
    }
  }

  var pairs = List<(Text, Text)>()
  for from, favorite in of_english {
    if favorite.at is some(to) and of_arabic[to].at == from {
      pairs.push((english[from].key, arabic[to].key))
    }
  }

  pairs
}

// Returns the pairs of keys that are spelled the same, and like no other key.
fn twins(english: [Orphan], arabic: [Orphan]) -> List<(Text, Text)> {
  by_spelling = arabic.group_by(orphan => copy orphan.spelling)
  english.group_by(orphan => copy orphan.spelling).filter_map((spelling, group) => {
    if group is [from] and by_spelling.get(spelling) is some([to]) {
      (from.key, to.key)
    } else {
      none
    }
  })
}

// Returns the suggested Arabic key for each English key that has one.
pub fn suggest(take english: List<Orphan>, take arabic: List<Orphan>) -> Map<Text, Text> {
  var partners = Map<Text, Text>(), pairs = twins(english, arabic)
  loop {
    for (from, to) in pairs { partners[from] = to }
    taken = Set.of(pairs.map(pair => pair.1))
    english.retain(orphan => not partners.has(orphan.key))
    arabic.retain(orphan => not taken.has(orphan.key))

    // An orphan whose favorite went to another may find its second best in the next round.
    pairs = mutual_favorites(english, arabic)
    if pairs.is_empty() { return partners }
  }
}

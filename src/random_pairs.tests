// Makes up tables and messages for the model, and runs the real check on their text.
import random { Rng }
import ./audit { Checks }
import ./cases { Cases }
import ./fixtures
import ./marks_model { Symbol }
import ./model { Arm, Fork, Node, Pair, Row, Slot, Side }
import ./pairing
import ./plurals
import ./report

const forms: [Str; 3] = ["one", "two", "few"]

// An exact number is at most 6, and so is the end of a range plus an offset.
pub fn random_rows(edit rng: Rng) -> List<Row> {
  var rows = List<Row>()
  for language in ["English", "Arabic"] {
    for kind in ["cardinal", "ordinal"] {
      for form in rng.sample(forms, rng.below(4)) {
        modulus: Int? = if rng.chance(0.4) { rng.between(2, 3) } else { none }
        low = rng.below(modulus else 4)
        high = low + if rng.chance(0.25) { 1 } else { 0 }
        rows.push(Row { language, kind, form, modulus, low, high })
      }
    }
  }

  rows
}

fn one_of<T: Copy>(edit rng: Rng, items: [T]) -> T { items[rng.below(items.size)] }

// g and k are words, and n and m are counts. The arms are left empty.
pub fn random_fork(edit rng: Rng, name: Str) -> Fork {
  var fork = Fork { name, kind: "select", arms: [] }, labels: List<Text> = ["f", "m"]
  if name is "n" | "m" {
    fork.kind = if rng.chance(0.25) { "ordinal" } else { "cardinal" }
    fork.offset = one_of(edit rng, [0, 0, 0, 1, 2])
    labels = ["={rng.below(3)}", "={rng.between(3, 6)}", "one", "two", "few"]
  }

  for label in rng.sample(labels, rng.below(labels.size + 1)) + ["other"] {
    fork.arms.push(Arm { label, nodes: [] })
  }

  fork
}

// `count` is what `#` stands for here.
pub fn random_nodes(edit rng: Rng, names: [Str], depth: Int, count: Slot?) -> List<Node> {
  var nodes = List<Node>()
  for _ in 0..rng.below(4) {
    if depth > 0 and rng.chance(0.45) {
      var fork = random_fork(edit rng, one_of(edit rng, names))
      inner = if fork.kind == "select" { count } else { fork.count() }
      for edit arm in fork.arms { arm.nodes = random_nodes(edit rng, names, depth - 1, inner) }
      nodes.push(:fork(fork))
      continue
    }

    nodes.push(match rng.below(10) {
      0..=3 => :symbol(one_of(edit rng, [Symbol.a, :a, :b]))
      4 | 5 =>
        :symbol(one_of(edit rng, [Symbol.rli, :pdi, :rli, :pdi, :rle, :pdf, :rlm, :line_feed]))
      6 | 7 => :show(count else Slot { name: "who" })
      else => :show(Slot { name: one_of(edit rng, names), is_date: rng.chance(0.2) })
    })
  }

  nodes
}

pub fn random_pair(edit rng: Rng) -> Pair {
  name_sets: [List<Str>; 5] = [["n"], ["g", "n"], ["g", "k"], ["g", "k", "n"], ["g", "n", "m"]]
  names = one_of(edit rng, name_sets)
  Pair {
    rows: random_rows(edit rng),
    english: Side { language: "English", nodes: random_nodes(edit rng, names, 3, none) },
    arabic: Side { language: "Arabic", nodes: random_nodes(edit rng, names, 3, none) },
  }
}

// Returns what's left of the nodes once every choice by g is made for this word.
fn for_gender(nodes: [Node], word: Str) -> List<Node> {
  nodes.flat_map(node => {
    :fork(fork) = node else return [node]
    if fork.name != "g" {
      return fork.filled(at => for_gender(fork.arms[at].nodes, word))
    }

    at = fork.arms.find_where(arm => arm.label == word) else fork.arms.size - 1
    for_gender(fork.arms[at].nodes, word)
  })
}

// Unlike a swap, this gives a gender to cases that didn't choose by one.
pub fn with_gender_outermost(nodes: [Node]) -> List<Node> {
  arms = model.words[..].map(word => Arm { label: word, nodes: for_gender(nodes, word) })
  [:fork(Fork { name: "g", kind: "select", arms })]
}

// Drops most of the letters and placeholders, so that both messages are often blank.
pub fn mostly_blank(edit rng: Rng, nodes: [Node]) -> List<Node> {
  var kept = List<Node>()
  for node in nodes {
    if node is :fork(fork) {
      insides = fork.arms.map(arm => mostly_blank(edit rng, arm.nodes))
      kept.append(fork.filled(at => insides[at]))
    } else if not node.is_seen() or rng.chance(0.3) {
      kept.push(node)
    }
  }

  kept
}

const tag_names: [Str; 3] = ["b", "b", "i"]

// Puts tags around some runs of nodes at every depth, and adds a few single ones.
pub fn tagged(edit rng: Rng, nodes: [Node]) -> List<Node> {
  var marked = List<Node>()
  for node in nodes {
    if node is :fork(fork) {
      insides = fork.arms.map(arm => tagged(edit rng, arm.nodes))
      marked.append(fork.filled(at => insides[at]))
    } else {
      marked.push(node)
    }
  }

  while rng.chance(0.35) {
    (name, start) = (one_of(edit rng, tag_names), rng.between(0, marked.size))
    marked.insert(rng.between(start, marked.size), :tag("</{name}>"))
    marked.insert(start, :tag("<{name}>"))
  }

  while rng.chance(0.15) {
    single = one_of(edit rng, ["<b>", "</b>", "<i>", "</i>", "<b/>"])
    marked.insert(rng.between(0, marked.size), :tag(single))
  }

  marked
}

pub fn with_tags(edit rng: Rng, take pair: Pair) -> Pair {
  pair.english.nodes = tagged(edit rng, pair.english.nodes)
  pair.arabic.nodes = tagged(edit rng, pair.arabic.nodes)
  Pair { ..pair, reads_tags: true }
}

// Puts most placeholders in a tag of their own, and empties some of those tags.
pub fn with_wrapped_counts(edit rng: Rng, nodes: [Node]) -> List<Node> {
  var marked = List<Node>()
  for node in nodes {
    if node is :fork(fork) {
      insides = fork.arms.map(arm => with_wrapped_counts(edit rng, arm.nodes))
      marked.append(fork.filled(at => insides[at]))
    } else if node is :show(_) and rng.chance(0.7) {
      name = one_of(edit rng, tag_names)
      marked.push(:tag("<{name}>"))
      if rng.chance(0.8) { marked.push(node) }
      marked.push(:tag("</{name}>"))
    } else {
      marked.push(node)
    }
  }

  marked
}

// Returns a plural whose arms mostly have its count in a tag, unless they spell it out.
fn bold_plural(edit rng: Rng, name: Str, spelling_chance: F64) -> List<Node> {
  var fork = Fork { ..random_fork(edit rng, name), offset: 0 }
  (opener, count, closer) = (Node.tag("<b>"), Slot { name }, Node.tag("</b>"))
  for edit arm in fork.arms {
    arm.nodes = if rng.chance(0.15) {
      random_nodes(edit rng, ["g", "n", "m"], 1, count)
    } else if not rng.chance(spelling_chance) {
      [opener, :show(count), closer]
    } else if rng.chance(0.2) {
      [opener, closer]
    } else {
      [:symbol(:a)]
    }
  }

  [:fork(fork)]
}

pub fn with_two_wrapped_counts(edit rng: Rng) -> Pair {
  english = bold_plural(edit rng, "n", 0.1) + bold_plural(edit rng, "m", 0.1)
  arabic = bold_plural(edit rng, "m", 0.7) + bold_plural(edit rng, "n", 0.7)
  Pair {
    rows: random_rows(edit rng),
    english: Side { language: "English", nodes: english },
    arabic: Side { language: "Arabic", nodes: arabic },
    reads_tags: true,
  }
}

// Returns a few ways to show n, of which some depend on a gender. `count` is what `#` stands for.
fn ways_to_show(edit rng: Rng, count: Slot, depth: Int) -> List<Node> {
  if depth > 0 and rng.chance(0.3) {
    gender = random_fork(edit rng, "g")
    insides = gender.arms.map(_ => ways_to_show(edit rng, count, depth - 1))
    return gender.filled(at => insides[at])
  }

  slots = [count, Slot { name: "n" }, Slot { name: "n", is_date: true }, Slot { name: "m" }]
  [Node.symbol(:a)] + rng.sample(slots, rng.below(3)).map(slot => Node.show(slot))
}

fn offset_plural(edit rng: Rng) -> List<Node> {
  fork = Fork { ..random_fork(edit rng, "n"), offset: rng.below(3) }
  insides = fork.arms.map(_ => ways_to_show(edit rng, fork.count(), 1))
  with_wrapped_counts(edit rng, fork.filled(at => insides[at]))
}

pub fn with_mixed_offsets(edit rng: Rng) -> Pair {
  Pair {
    rows: random_rows(edit rng),
    english: Side { language: "English", nodes: offset_plural(edit rng) },
    arabic: Side { language: "Arabic", nodes: offset_plural(edit rng) },
    reads_tags: true,
  }
}

// Returns a pair of any of the kinds above.
pub fn any_pair(edit rng: Rng) -> Pair {
  var pair = random_pair(edit rng)
  match rng.below(6) {
    0 => return with_tags(edit rng, pair)
    1 => return with_mixed_offsets(edit rng)
    2 => pair.english.nodes = with_gender_outermost(pair.english.nodes)
    3 => {
      pair.english.nodes = mostly_blank(edit rng, pair.english.nodes)
      pair.arabic.nodes = mostly_blank(edit rng, pair.arabic.nodes)
    }
    else => {}
  }

  pair
}

pub fn source(nodes: [Node]) -> Text {
  nodes
    .map(node => match node {
      :symbol(symbol) => "{symbol.text}"
      :tag(tag) => tag
      :show(shown) if shown.offset > 0 => "#"
      :show(shown) => if shown.is_date { "\{{shown.name}, date}" } else { "\{{shown.name}}" }
      :fork(fork) => {
        format = match fork.kind {
          "select" => "select,"
          "cardinal" => "plural, offset:{fork.offset}"
          else => "selectordinal, offset:{fork.offset}"
        }

        arms = fork.arms.map(arm => "{arm.label} \{{source(arm.nodes)}}")
        "\{{fork.name}, {format} {arms.join(" ")}}"
      }
    })
    .join("")
}

fn table_source(rows: [Row]) -> Text {
  var text = "en cardinal other\nen ordinal other\nar cardinal other\nar ordinal other\n"
  for row in rows {
    operand = if row.modulus is some(modulus) { "n % {modulus}" } else { "n" }
    code = row.language[..2].lower_ascii()
    text.add("{code} {row.kind} {row.form} {operand} = {row.low}..{row.high}\n")
  }

  text
}

pub fn cases_of(pair: Pair) -> Frozen<Cases> {
  (english, arabic) = (source(pair.english.nodes), source(pair.arabic.nodes))
  fixtures.cases_of(english, arabic, plurals.parse(table_source(pair.rows)), pair.reads_tags)
}

// Returns the lines that report the pair's problems, before they're escaped. A plain # or a
// copy has one line, and any other problem has five.
pub fn reported(pair: Pair, finds_copies: Bool = false) -> List<Text> {
  (english, arabic) = (source(pair.english.nodes), source(pair.arabic.nodes))
  reported_for(english, arabic, pair.rows, Checks { reads_tags: pair.reads_tags, finds_copies })
}

pub fn reported_for(
  english_source: Text,
  arabic_source: Text,
  rows: [Row] = [],
  checks: Checks = Checks {},
) -> List<Text> {
  english: Map<Text, Text> = Map.of_pairs([("key", english_source)])
  arabic: Map<Text, Text> = Map.of_pairs([("key", arabic_source)])
  rules = Frozen.of(plurals.parse(table_source(rows)))
  pairings = pairing.pair_keys(english, arabic)
  entries = audit.audit(pairings, english, arabic, checks, rules)
  report.of(entries, lists_cases: false).lines.filter(line => line.starts_with(" "))
}

// Says which input a test failed on.
pub fn describe(pair: Pair) -> Text {
  "{source(pair.english.nodes)} | {source(pair.arabic.nodes)} | {table_source(pair.rows)}"
}

// These tests nest generated messages in two ways, and compare what's reported.
import random { Rng }
import ./model { Arm, Fork, Node, Pair, Row, Side, Slot }
import ./random_pairs { random_fork, random_nodes, reported, with_gender_outermost }

const names: [Str; 3] = ["g", "k", "n"]

const untranslated = "  untranslated: the Arabic is a copy of the English"

fn filler(edit rng: Rng, count: Slot?, has_tags: Bool) -> List<Node> {
  nodes = random_nodes(edit rng, names, 1, count)
  if has_tags { random_pairs.tagged(edit rng, nodes) } else { nodes }
}

// Returns one message twice: with gender outside number, and with number outside gender. The two
// choices lie `depth` others deep, and have more of them inside and on either side.
fn both_nestings(edit rng: Rng, depth: Int, has_tags: Bool) -> (List<Node>, List<Node>) {
  before = filler(edit rng, none, has_tags)
  after = filler(edit rng, none, has_tags)
  if depth > 0 {
    around = random_fork(edit rng, names[rng.below(names.size)])
    insides = around.arms.map(_ => both_nestings(edit rng, depth - 1, has_tags))
    return (
      before + around.filled(at => insides[at].0) + after,
      before + around.filled(at => insides[at].1) + after,
    )
  }

  gender = random_fork(edit rng, "g")
  number = random_fork(edit rng, "n")
  cells = gender.arms.map(_ => number.arms.map(_ => filler(edit rng, number.count(), has_tags)))
  (
    before + gender.filled(row => number.filled(column => cells[row][column])) + after,
    before + number.filled(column => gender.filled(row => cells[row][column])) + after,
  )
}

fn expect_same_under_both_nestings(seed: u64, reads_tags: Bool) {
  var rng = random.new(seed)
  rows = random_pairs.random_rows(edit rng)
  english = both_nestings(edit rng, rng.below(2), reads_tags)
  arabic = both_nestings(edit rng, rng.below(2), reads_tags)
  reports = [
    (english.0, arabic.0),
    (english.0, arabic.1),
    (english.1, arabic.0),
    (english.1, arabic.1),
  ].map(nodes => reported(Pair {
    rows,
    english: Side { language: "English", nodes: nodes.0 },
    arabic: Side { language: "Arabic", nodes: nodes.1 },
    reads_tags,
  }))

  for other in reports[1..] {
    expect apart_from_hashes(other) == apart_from_hashes(reports[0])
  }
}

test "turning gender and number inside out, at any depth, changes no line of the report" (
  seed: u64,
) {
  expect_same_under_both_nestings(seed, reads_tags: false)
}

test "with tags, turning gender and number inside out changes no line of the report" (seed: u64) {
  expect_same_under_both_nestings(seed, reads_tags: true)
}

test "a copy is reported the same under both nestings" (seed: u64, reads_tags: Bool) {
  var rng = random.new(seed)
  rows = random_pairs.random_rows(edit rng)
  nestings = both_nestings(edit rng, rng.below(2), reads_tags)
  (one, other) = (nestings.0 + [:symbol(:a)], nestings.1 + [:symbol(:a)])
  reports = [(one, one), (one, other), (other, one), (other, other)].map(nodes => {
    english = Side { language: "English", nodes: nodes.0 }
    arabic = Side { language: "Arabic", nodes: nodes.1 }
    apart_from_hashes(reported(Pair { rows, english, arabic, reads_tags }, finds_copies: true))
  })

  expect reports.all(lines => lines.first() == untranslated and lines == reports[0])
}

// Moves the tags that stand beside a choice into each of its branches, as deep as they'll go.
fn with_tags_inside(nodes: [Node]) -> List<Node> {
  at = nodes.find_where(node => node is :fork(_)) else return nodes
  :fork(fork) = nodes[at] else panic("it was found as a fork")
  var start = at, end = at + 1
  while start > 0 and nodes[start - 1] is :tag(_) { start -= 1 }
  while end < nodes.size and nodes[end] is :tag(_) { end += 1 }
  moved = fork.filled(
    arm => with_tags_inside(nodes[start..at] + fork.arms[arm].nodes + nodes[at + 1..end])
  )
  nodes[..start] + moved + with_tags_inside(nodes[end..])
}

test "moving tags from around a choice into its branches changes no line of the report" (
  seed: u64,
) {
  var rng = random.new(seed)
  plain = random_pairs.random_pair(edit rng)
  pair = random_pairs.with_tags(edit rng, plain)
  expected = reported(pair)
  english = Side { ..pair.english, nodes: with_tags_inside(pair.english.nodes) }
  arabic = Side { ..pair.arabic, nodes: with_tags_inside(pair.arabic.nodes) }
  expect reported(Pair { ..pair, english }) == expected
  expect reported(Pair { ..pair, arabic }) == expected
}

test "moving tags into a choice's branches changes no line of a copy's report" (seed: u64) {
  var rng = random.new(seed)
  plain = random_pairs.random_pair(edit rng)
  var pair = random_pairs.with_tags(edit rng, plain)
  pair.english.nodes.push(:symbol(:a))
  pair.arabic.nodes = pair.english.nodes
  expected = reported(pair, finds_copies: true)
  expect expected.has(untranslated)
  english = Side { ..pair.english, nodes: with_tags_inside(pair.english.nodes) }
  arabic = Side { ..pair.arabic, nodes: with_tags_inside(pair.arabic.nodes) }
  expect reported(Pair { ..pair, english }, finds_copies: true) == expected
  expect reported(Pair { ..pair, arabic }, finds_copies: true) == expected
}

// A count with an offset can only be written as #, which ICU doesn't fill in under both nestings.
// Any other count is written by name, and report.tests expects no such line for it.
fn apart_from_hashes(lines: [Text]) -> List<Text> {
  lines.filter(line => not line.starts_with("  plain #"))
}

test "a message doesn't differ from itself with gender moved to the outside" (seed: u64) {
  var rng = random.new(seed)
  rows = random_pairs.random_rows(edit rng).filter(row => row.language == "English")
  nodes = random_nodes(edit rng, names, 3, none)
  moved = with_gender_outermost(nodes)
  for (english, arabic) in [(nodes, moved), (moved, nodes)] {
    lines = reported(Pair {
      rows: rows + rows.map(row => Row { ..row, language: "Arabic" }),
      english: Side { language: "English", nodes: english },
      arabic: Side { language: "Arabic", nodes: arabic },
    })

    // Each message may still lack a form or leave a mark open, which isn't a difference.
    expect lines.filter(line => line.contains("the English does") or line.contains("placeholder"))
      == []
  }
}

// Gives each plural by n a branch for the number, with a copy of what that number read before.
fn with_exact_branch(pair: Pair, nodes: [Node], number: Int) -> List<Node> {
  nodes.flat_map(node => {
    :fork(fork) = node else return [node]
    var arms =
      fork.arms.map(arm => Arm { ..arm, nodes: with_exact_branch(pair, arm.nodes, number) })
    if fork.name == "n" {
      taken = arms[pair.arm_for("English", fork, "{number}")]
      if taken.label != "={number}" { arms.insert(0, Arm { ..taken, label: "={number}" }) }
    }

    [Node.fork(Fork { ..fork, arms })]
  })
}

// Moving number to the outside does this, when another gender has a branch for that number.
test "an exact branch that changes no English wording asks nothing more of the Arabic" (seed: u64) {
  var rng = random.new(seed)
  pair = random_pairs.random_pair(edit rng)
  var changed = copy pair
  for number in 2..=6 {
    changed.english.nodes = with_exact_branch(pair, pair.english.nodes, number)
    expect demands(changed) == demands(pair)
  }
}

fn demands(pair: Pair) -> Set<Text> {
  Set.of(reported(pair).filter(line => line.ends_with("the English does")))
}

fn own_tag_faults(lines: [Text]) -> Set<Text> {
  Set.of(
    lines.filter(line => line.starts_with("  unclosed tag") or line.starts_with("  stray tag"))
  )
}

test "a message has the same unclosed and stray tags without its partner" (seed: u64) {
  var rng = random.new(seed)
  nodes = random_nodes(edit rng, names, 3, none)
  source = random_pairs.source(random_pairs.tagged(edit rng, nodes))
  rows = random_pairs.random_rows(edit rng)
  (english, arabic) = each((source, "@"), ("@", source))
  reports = ["", "\{"].map(partner => {
    random_pairs.reported_for(
      english.replace("@", partner),
      arabic.replace("@", partner),
      rows,
      Checks { reads_tags: true },
    )
  })

  expect own_tag_faults(reports[1]) == own_tag_faults(reports[0])
}

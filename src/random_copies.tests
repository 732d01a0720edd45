// These tests make up an Arabic message by editing the English, and look for the line about a copy.
import random { Rng }
import ./copies_model
import ./model { Arm, Fork, Node, Pair, Side }
import ./random_pairs { describe, reported }

const untranslated = "  untranslated: the Arabic is a copy of the English"

fn exact_copy(edit rng: Rng, depth: Int, reads_tags: Bool) -> Pair {
  name_sets: [List<Str>; 4] = [["n"], ["g", "k"], ["g", "n"], ["g", "n"]]
  var nodes = random_pairs.random_nodes(edit rng, name_sets[rng.below(4)], depth, none)
  if reads_tags { nodes = random_pairs.tagged(edit rng, nodes) }
  Pair {
    rows: random_pairs.random_rows(edit rng),
    english: Side { language: "English", nodes },
    arabic: Side { language: "Arabic", nodes },
    reads_tags,
  }
}

fn Fork.with_repeat(self, label: Str) -> Fork {
  if @arms.any(arm => arm.label == label) { return self }
  Fork { ..self, arms: [Arm { label, nodes: @arms[@arms.size - 1].nodes }] + @arms }
}

// Does what a translation tool would: adds forms that repeat `other`, and reorders the branches.
fn filled_in(edit rng: Rng, nodes: [Node]) -> List<Node> {
  var changed = copy nodes
  for edit node in changed {
    if edit node is :fork(fork) {
      for form in ["zero", "one", "two", "many"] {
        if fork.kind != "select" and rng.chance(0.3) { fork = fork.with_repeat(form) }
      }

      other_at = fork.arms.size - 1
      rng.shuffle(edit fork.arms[..other_at])
      for edit arm in fork.arms { arm.nodes = filled_in(edit rng, arm.nodes) }
    }
  }

  changed
}

// Makes one edit, to the whole message or to a branch at any depth.
fn edit_somewhere(edit rng: Rng, edit nodes: List<Node>, change: fn(edit Rng, edit List<Node>)) {
  if not nodes.is_empty() and rng.chance(0.8) {
    at = rng.below(nodes.size)
    if edit nodes[at] is :fork(fork) {
      arm = rng.below(fork.arms.size)
      return edit_somewhere(edit rng, edit fork.arms[arm].nodes, change)
    }
  }

  change(edit rng, edit nodes)
}

fn add_letter(edit rng: Rng, edit nodes: List<Node>) {
  nodes.insert(rng.between(0, nodes.size), :symbol(:b))
}

// A count with an offset is written as `#`, so it can't move into another plural.
fn can_move(nodes: [Node]) -> Bool {
  not model.all_nodes(nodes).any(node => node is :show(shown) and shown.offset > 0)
}

// Moves what's beside a choice into it, gives it a branch that repeats `other`, or takes one away.
fn rearrange(edit rng: Rng, edit nodes: List<Node>) {
  at = nodes.find_where(node => node is :fork(_)) else return
  :fork(fork) = copy nodes[at] else panic("it was found as a fork")
  (before, after) = (copy nodes[..at], copy nodes[at + 1..])
  nodes = match rng.below(6) {
    0 => before + [:fork(fork.with_repeat(if fork.kind == "select" { "m" } else { "=1" }))] + after
    1 if fork.arms.size > 1 => before + [:fork(Fork { ..fork, arms: fork.arms[1..] })] + after
    2 | 3 if can_move(before) => fork.filled(arm => before + fork.arms[arm].nodes) + after
    _ if can_move(after) => before + fork.filled(arm => fork.arms[arm].nodes + after)
    else => return
  }
}

test "a filled-in copy is reported if it has a letter, and never once a letter is added" (
  seed: u64,
  reads_tags: Bool,
) {
  var rng = random.new(seed)
  var pair = exact_copy(edit rng, 3, reads_tags)
  pair.arabic.nodes = filled_in(edit rng, pair.arabic.nodes)
  expect reported(pair, finds_copies: true).has(untranslated)
    == copies_model.has_letter(pair.english.nodes)

  edit_somewhere(edit rng, edit pair.arabic.nodes, add_letter)
  expect not reported(pair, finds_copies: true).has(untranslated)
}

test "--copies adds its line just where the model does, and changes no other" (
  seed: u64,
  reads_tags: Bool,
) {
  var rng = random.new(seed)
  for _ in 0..10 {
    var pair = exact_copy(edit rng, 2, reads_tags)
    if rng.chance(0.3) {
      pair.english.nodes = random_pairs.with_gender_outermost(pair.english.nodes)
    }

    if rng.chance(0.2) {
      pair.arabic.nodes = random_pairs.with_gender_outermost(pair.arabic.nodes)
    }

    if rng.chance(0.5) { pair.arabic.nodes = filled_in(edit rng, pair.arabic.nodes) }
    while rng.chance(0.6) { edit_somewhere(edit rng, edit pair.arabic.nodes, rearrange) }
    if rng.chance(0.2) { edit_somewhere(edit rng, edit pair.arabic.nodes, add_letter) }

    var expected = reported(pair)
    if copies_model.is_untranslated(pair) {
      expected.insert(pair.plain_hashes().size, untranslated)
    }

    expect (describe(pair), reported(pair, finds_copies: true)) == (describe(pair), expected)
  }
}

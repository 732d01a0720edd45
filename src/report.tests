// These tests read the report as a person would, and hold it against the model.
import random
import ./model { Case, Given, Pair, Side }
import ./random_pairs

data Block { problem: Text, side: Text, branch: List<Text>, sample: Given, renderings: List<Text> }

fn read_block(lines: [Text]) -> Block {
  details = lines[1..].map(line => line[13..])
  (side, some(branch)) = details[0].cut(' ') else panic("a branch follows its language")
  var sample = Map<Text, Text>()
  for setting in details[1].split_text(", ") {
    if setting.cut('=') is (name, some(value)) { sample[name] = value }
  }

  Block {
    problem: lines[0].trim(),
    side,
    branch: if branch == "whole message" { [] } else { branch.words().map(step => "{step}") },
    sample,
    renderings: details[2..].map(quoted => "{quoted[1..quoted.size - 1]}"),
  }
}

fn Block.is_selected_by(self, pair: Pair, given: Given) -> Bool {
  side = if @side == "English" { pair.english } else { pair.arabic }
  taken = pair.run(side, given).turns.map(turn => "{turn.name}[{turn.label}]")
  @branch.all(step => taken.has(step))
}

// Returns how the report differs from what the model expects.
fn mistake(pair: Pair) -> Text? {
  ranges = pair.ranges()
  (lines, plain_hashes) = (random_pairs.reported(pair), pair.plain_hashes())
  if lines.first_items(plain_hashes.size) != plain_hashes { return "missed: {plain_hashes}" }
  blocks = lines[plain_hashes.size..].chunks(5).map(read_block)
  for block in blocks {
    case = Case { pair, ranges, given: block.sample }
    blamed = if block.problem.contains(": the English ")
        and not block.problem.starts_with("unknown") {
      "English"
    } else {
      "Arabic"
    }

    if not ranges.all((name, values) => values.has(block.sample[name])) {
      return "no such value: {block}"
    }

    if not case.problems().has(block.problem) { return "untrue: {block}" }
    if block.side != blamed { return "wrong message: {block}" }
    if not block.is_selected_by(pair, block.sample) { return "wrong branch: {block}" }
    if block.renderings != [case.rendering(pair.english), case.rendering(pair.arabic)] {
      return "wrong rendering: {block}"
    }
  }

  all_cases = model.every_case(ranges)
  var occurrences = Map<Text, Int>()
  for given in all_cases {
    for problem in Set.of(Case { pair, ranges, given }.problems()) {
      if not blocks.any(block => block.problem == problem and block.is_selected_by(pair, given)) {
        return "missed at {given}: {problem}"
      }

      occurrences.increment(problem)
    }
  }

  // One line can stand for the missing forms of several plurals, so those aren't counted.
  for block in blocks.filter(block => not block.problem.ends_with("] branch")) {
    if occurrences[block.problem] == all_cases.size and not block.branch.is_empty() {
      return "it's in the whole message: {block}"
    }
  }

  none
}

test "for messages of any shape under any table, the report is true and misses nothing" (
  seed: u64,
) {
  var rng = random.new(seed)
  pair = random_pairs.random_pair(edit rng)
  expect mistake(pair).map(why => "{why} in {random_pairs.describe(pair)}") == none
}

// The branches of such a message have much in common, which is where the search skips the most.
test "the report matches the model with the English's gender moved to the outside" (seed: u64) {
  var rng = random.new(seed)
  var pair = random_pairs.random_pair(edit rng)
  pair.english.nodes = random_pairs.with_gender_outermost(pair.english.nodes)
  expect mistake(pair).map(why => "{why} in {random_pairs.describe(pair)}") == none
}

test "the report matches the model if both messages are blank in many of their cases" (seed: u64) {
  var rng = random.new(seed)
  var pair = random_pairs.random_pair(edit rng)
  pair.english.nodes = random_pairs.mostly_blank(edit rng, pair.english.nodes)
  pair.arabic.nodes = random_pairs.mostly_blank(edit rng, pair.arabic.nodes)
  expect mistake(pair).map(why => "{why} in {random_pairs.describe(pair)}") == none
}

test "the report matches the model with tags anywhere in both messages" (seed: u64) {
  var rng = random.new(seed)
  plain = random_pairs.random_pair(edit rng)
  pair = random_pairs.with_tags(edit rng, plain)
  expect mistake(pair).map(why => "{why} in {random_pairs.describe(pair)}") == none
}

test "the report matches the model if many tags are blank" (seed: u64) {
  var rng = random.new(seed)
  var plain = random_pairs.random_pair(edit rng)
  plain.english.nodes = random_pairs.mostly_blank(edit rng, plain.english.nodes)
  plain.arabic.nodes = random_pairs.mostly_blank(edit rng, plain.arabic.nodes)
  pair = random_pairs.with_tags(edit rng, plain)
  expect mistake(pair).map(why => "{why} in {random_pairs.describe(pair)}") == none
}

test "the report matches the model if most counts have a tag of their own" (seed: u64) {
  var rng = random.new(seed)
  var pair = Pair { ..random_pairs.random_pair(edit rng), reads_tags: true }
  pair.english.nodes = random_pairs.with_wrapped_counts(edit rng, pair.english.nodes)
  pair.arabic.nodes = random_pairs.with_wrapped_counts(edit rng, pair.arabic.nodes)
  expect mistake(pair).map(why => "{why} in {random_pairs.describe(pair)}") == none
}

// Two counts are seldom both wrapped and both spelled out by chance.
test "the report matches the model if two counts share a tag, and are often spelled out" (
  seed: u64,
) {
  var rng = random.new(seed)
  pair = random_pairs.with_two_wrapped_counts(edit rng)
  expect mistake(pair).map(why => "{why} in {random_pairs.describe(pair)}") == none
}

test "the report matches the model if one count is shown with several offsets" (seed: u64) {
  var rng = random.new(seed)
  pair = random_pairs.with_mixed_offsets(edit rng)
  expect mistake(pair).map(why => "{why} in {random_pairs.describe(pair)}") == none
}

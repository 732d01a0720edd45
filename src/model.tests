// A slow model of the whole check, written from README.md and NOTES.md. It has its own trees and
// plural rules, tries every value of every name, and uses none of the program's code.
import ./marks_model { Symbol }
import ./tags_model

// A row of the table, which fits `n % modulus = low..high`, or `n = low..high` with no modulus.
pub data Row { language: Text, kind: Text, form: Text, modulus: Int?, low: Int, high: Int }

pub type Node = symbol(Symbol) | show(Slot) | tag(printed: Text) | fork(Fork)
pub data Slot { name: Text, offset: Int = 0, is_date: Bool = false }

// `kind` is select, cardinal or ordinal. The last arm is `other`.
pub data Fork { name: Text, kind: Text, offset: Int = 0, arms: List<Arm> }
pub data Arm { label: Text, nodes: List<Node> }

pub fn Fork.count(self) -> Slot { Slot { name: @name, offset: @offset } }

pub fn Fork.filled(self, fill: fn(Int) -> List<Node>) -> List<Node> {
  arms = List.filled_by(@arms.size, at => Arm { label: @arms[at].label, nodes: fill(at) })
  [:fork(Fork { ..self, arms })]
}

pub data Side { language: Text, nodes: List<Node> }
pub data Pair { rows: List<Row>, english: Side, arabic: Side, reads_tags: Bool = false }

// Each name's word, or its number as text.
pub type Given = Map<Text, Text>

// An arm that was taken, and how many arms it lies inside.
pub data Turn { name: Text, kind: Text, offset: Int, label: Text, depth: Int }
pub data Run { turns: List<Turn> = [], said: List<Node> = [] }

// Generated rules repeat within 6 numbers, and nothing else singles out a number above 6.
pub const max_count = 18
pub const words: [Str; 3] = ["f", "m", "other"]

fn number(given: Given, name: Str) -> Int? { given.get(name)?.to_int() }

pub fn changed(given: Given, name: Str, value: Str) -> Given {
  var other = copy given
  other[name] = value
  other
}

fn Pair.form(self, language: Str, kind: Str, count: Int) -> Text {
  row = @rows.first_where(row => {
    value = if row.modulus is some(modulus) { count.abs() % modulus } else { count.abs() }
    row.language == language and row.kind == kind and row.low <= value <= row.high
  })

  if row is some(found) { found.form } else { "other" }
}

pub fn Pair.arm_for(self, language: Str, fork: Fork, value: Str) -> Int {
  wanted: List<Text> = if value.to_int() is some(count) {
    ["={count}", @form(language, fork.kind, count - fork.offset), "other"]
  } else {
    [value, "other"]
  }

  wanted.filter_map(label => fork.arms.find_where(arm => arm.label == label))[0]
}

fn Pair.follow(self, language: Str, nodes: [Node], given: Given, depth: Int, edit run: Run) {
  for node in nodes {
    :fork(fork) = node else {
      run.said.push(node)
      continue
    }

    at = @arm_for(language, fork, given[fork.name])
    label = fork.arms[at].label
    run.turns.push(Turn { name: fork.name, kind: fork.kind, offset: fork.offset, label, depth })
    @follow(language, fork.arms[at].nodes, given, depth + 1, edit run)
  }
}

pub fn Pair.run(self, side: Side, given: Given) -> Run {
  var run = Run {}
  @follow(side.language, side.nodes, given, 0, edit run)
  run
}

pub fn all_nodes(nodes: [Node]) -> List<Node> {
  nodes.flat_map(node => {
    :fork(fork) = node else return [node]
    [node] + fork.arms.flat_map(arm => all_nodes(arm.nodes))
  })
}

fn without_arm(nodes: [Node], name: Str, label: Str) -> List<Node> {
  nodes.flat_map(node => {
    :fork(fork) = node else return [node]
    arms = fork.arms.filter(arm => fork.name != name or arm.label != label)
    Fork { ..fork, arms }.filled(at => without_arm(arms[at].nodes, name, label))
  })
}

pub fn forks(nodes: [Node]) -> List<Fork> {
  all_nodes(nodes).filter_map(node => if node is :fork(fork) { fork } else { none })
}

// Only a count with an offset is written as `#`. ICU fills that in just where its fork is a plural.
fn has_plain_hash(nodes: [Node]) -> Bool {
  forks(nodes).any(fork => {
    fork.kind == "select"
      and fork.arms.any(arm => arm.nodes.any(node => node is :show(shown) and shown.offset > 0))
  })
}

// Returns the lines that should come first, and that have no branch or sample.
pub fn Pair.plain_hashes(self) -> List<Text> {
  [@english, @arabic].filter(side => has_plain_hash(side.nodes)).map(side => {
    "  plain #: the {side.language} has a # directly in a select, where ICU prints it as it is"
  })
}

// Returns every value of each name that either message chooses by.
pub fn Pair.ranges(self) -> Map<Text, List<Text>> {
  var ranges = Map<Text, List<Text>>()
  for name, group in forks(@english.nodes + @arabic.nodes).group_by(fork => "{fork.name}") {
    counts = List.filled_by(max_count + 1, count => count).filter(count => {
      group.any(fork => count >= fork.offset or fork.arms.any(arm => arm.label == "={count}"))
    })

    ranges[name] = if group[0].kind == "select" {
      words[..].map(word => "{word}")
    } else {
      counts.map(n => "{n}")
    }
  }

  ranges
}

pub fn every_case(ranges: Map<Text, List<Text>>) -> List<Given> {
  var cases: List<Given> = [Map()]
  for name, values in ranges {
    cases = cases.flat_map(given => values.map(value => changed(given, name, value)))
  }

  cases
}

fn Turn.is_exact(self) -> Bool { @label.starts_with("=") }

// Returns the name and form of each plural that ends up in `other` for a form of its language.
fn Pair.lacked_forms(self, side: Side, given: Given) -> List<(Text, Text)> {
  turns = @run(side, given).turns
  var lacked = List<(Text, Text)>(), around = List<Turn>()
  for at, turn in turns {
    around.truncate(turn.depth)
    is_named_outside = around.any(outer => {
      is_same_plural = outer.kind == turn.kind and outer.offset == turn.offset
      outer.name == turn.name and (outer.is_exact() or (is_same_plural and outer.label != "other"))
    })

    around.push(turn)
    count = number(given, turn.name) else continue
    form = @form(side.language, turn.kind, count - turn.offset)
    inside = turns[at + 1..].split_where(later => later.depth <= turn.depth)[0]
    if turn.label != "other" or form == "other" or is_named_outside { continue }
    own = inside.filter(inner => inner.name == turn.name)
    if not own.any(inner => inner.is_exact() or inner.kind == turn.kind) {
      lacked.push((turn.name, form))
    }
  }

  lacked
}

fn Slot.text(self) -> Text {
  if @is_date { return "\{{@name}, date}" }
  if @offset == 0 { "\{{@name}}" } else { "\{{@name} - {@offset}}" }
}

// A pair, and one value for each of its names.
pub data Case { pair: read Pair, ranges: read Map<Text, List<Text>>, given: Given }

fn Case.run(self, side: Side) -> Run { @pair.run(side, @given) }

fn Case.other_runs(self, side: Side, name: Str) -> List<Run> {
  @ranges[name].map(value => @pair.run(side, changed(@given, name, value)))
}

fn Case.is_one_number(self, name: Str) -> Bool {
  turns = @run(@pair.arabic).turns
  number(@given, name) is not none
    and @other_runs(@pair.arabic, name).count(run => run.turns == turns) == 1
}

// Whether the Arabic may do without this placeholder of the English.
fn Case.may_spell_out(self, slot: Slot) -> Bool {
  english = @run(@pair.english).said
  has_wrong_number = @run(@pair.arabic).said.any(node => {
    node is :show(other)
      and other.name == slot.name
      and other.offset != slot.offset
      and not other.is_date
      and not english.has(node)
  })

  not slot.is_date and @is_one_number(slot.name) and not has_wrong_number
}

// Whether the turn is by a plural that the Arabic has forms for, and doesn't reach.
fn Case.skips_plural(self, turn: Turn) -> Bool {
  @pair.rows.any(row => row.language == "Arabic" and row.kind == turn.kind)
    and not @run(@pair.arabic).turns.any(own => own.name == turn.name and own.kind == turn.kind)
}

// Returns what the Arabic lacks of a turn that the English takes.
fn Case.missing_cases(self, turn: Turn) -> List<Text> {
  (english, arabic, name) = (@run(@pair.english), @run(@pair.arabic), turn.name)
  no_branch = "the Arabic has no {name}[{turn.label}] branch, and the English does"
  if turn.kind == "select" {
    is_reworded = @pair.run(@pair.english, changed(@given, name, "other")).said != english.said
    has_branch = arabic.turns.any(own => own.name == name and own.label == turn.label)
    return if turn.label != "other" and is_reworded and not has_branch { [no_branch] } else { [] }
  }

  if @skips_plural(turn) {
    has_plural = forks(@pair.arabic.nodes).any(fork => fork.name == name and fork.kind == turn.kind)
    is_reworded = @other_runs(@pair.english, name).any(run => run.said != english.said)
    how = if turn.kind == "ordinal" {
      " as an ordinal"
    } else if forks(@pair.arabic.nodes).any(fork => fork.name == name and fork.kind == "ordinal") {
      " as a cardinal"
    } else {
      ""
    }

    no_plural = "the Arabic doesn't choose by {name}{how}, and the English does"
    return if is_reworded or not has_plural { [no_plural] } else { [] }
  }

  if not turn.is_exact() or @is_one_number(name) { return [] }
  has_wider_gap = @pair.lacked_forms(@pair.arabic, @given).any(lacked => lacked.0 == name)
    or english.turns.any(each => each.name == name and @skips_plural(each))
  plain = Side { ..@pair.english, nodes: without_arm(@pair.english.nodes, name, turn.label) }
  is_special = @run(plain).said != english.said
  if is_special and not has_wider_gap { [no_branch] } else { [] }
}

// Every symbol but the two letters is white space or a direction mark.
pub fn Node.is_seen(self) -> Bool {
  self is :show(_) | :symbol(:a | :b) or (self is :tag(tag) and tag.ends_with("/>"))
}

// Returns the line that should be reported for each of the case's problems.
pub fn Case.problems(self) -> List<Text> {
  var lines = List<Text>()
  for side in [@pair.english, @pair.arabic] {
    for (name, form) in @pair.lacked_forms(side, @given) {
      lines.push("missing case: the {side.language} has no {name}[{form}] branch")
    }

    lines.append(tags_model.own_problems(side.language, @run(side).said))
    symbols = @run(side).said.filter_map(node => if node is :symbol(each) { each } else { none })
    for mark in marks_model.unmatched(symbols) {
      name = mark.name.upper_ascii()
      lines.push(
        if mark is :pdf | :pdi {
          "stray direction mark: the {side.language} has a {name} that closes nothing"
        } else {
          "unclosed direction mark: the {side.language} leaves {name} open"
        }
      )
    }
  }

  (english, arabic) = (@run(@pair.english), @run(@pair.arabic))
  for turn in english.turns {
    for missing in @missing_cases(turn) { lines.push("missing case: {missing}") }
  }

  for node in english.said {
    :show(shown) = node else continue
    if not arabic.said.has(node) and not @may_spell_out(shown) {
      lines.push("lost placeholder: the Arabic leaves out {shown.text()}")
    }
  }

  for node in arabic.said {
    :show(shown) = node else continue
    is_known = all_nodes(@pair.english.nodes).any(each => match each {
      :show(known) => known.name == shown.name
      :fork(fork) => fork.name == shown.name
      :symbol(_) | :tag(_) => false
    })

    if not is_known {
      lines.push("unknown placeholder: the English never uses {shown.text()}")
    }
  }

  spelled_out = english.said.filter(node => {
    node is :show(shown) and not arabic.said.has(node) and @may_spell_out(shown)
  })

  known = all_nodes(@pair.english.nodes)
  lines.append(tags_model.problems(english.said, arabic.said, known, spelled_out))

  if english.said.any(node => node.is_seen()) and not arabic.said.any(node => node.is_seen()) {
    lines.push("empty case: the Arabic shows nothing, and the English does")
  }

  lines
}

// Returns what the app would show.
pub fn Case.rendering(self, side: Side) -> Text {
  @run(side).said
    .map(node => match node {
      :symbol(symbol) => "{symbol.text}"
      :tag(tag) => tag
      :show(shown) if shown.is_date or not @given.has(shown.name) => shown.text()
      :show(shown) => if number(@given, shown.name) is some(n) {
        "{n - shown.offset}"
      } else {
        @given[shown.name]
      }
      :fork(_) => panic("a run has no forks")
    })
    .join("")
}

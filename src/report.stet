// Puts the results into words.
import ./audit { Entry, Obstacle }
import ./cases { Cases }
import ./escape { quoted }
import ./finding { Finding }
import ./message { Message, Step, Value, Values }
import ./pairing { Pairing }
import ./plurals { Language }
import ./syntax { Placeholder }
import ./tags

// `problems` counts what the lines report.
pub data Report { lines: List<Text> = [], problems: Int = 0 }

const copy_summary = "untranslated: the Arabic is a copy of the English"

fn problem_line(summary: Str) -> Text { "  {summary}" }

// Whether the lines name the entry's key, and each thing that's wrong with it.
spec fn tells_of(lines: [Text], entry: Entry) -> Bool {
  (entry.keys.english else entry.keys.arabic) is some(key)
    and lines.has(quoted(key))
    and (if describe_keys(entry.keys) is some(summary) { lines.has(problem_line(summary)) })
    and (every obstacle in entry.obstacles { lines.has(problem_line(describe_obstacle(obstacle))) })
    and (every language in entry.plain_hashes { lines.has(problem_line(describe_hash(language))) })
    and (if entry.is_copy { lines.has(problem_line(copy_summary)) })
    and every finding in entry.findings { lines.has(problem_line(describe_problem(finding))) }
}

fn Report.add_problem(edit self, summary: Str) {
  @lines.push(problem_line(summary))
  @problems += 1
}

fn describe_keys(keys: Pairing) -> Text? {
  claim (result is none) == (keys.english is some(key) and keys.arabic == key)

  english = keys.english else return "no partner: this key isn't in the English catalog"
  arabic = keys.arabic else return "no partner: this key isn't in the Arabic catalog"
  if english == arabic { return none }
  "renamed key? its Arabic partner may be {quoted(arabic)}, so it's compared with that"
}

fn describe_obstacle(obstacle: Obstacle) -> Text {
  match obstacle {
    :malformed(language, reason) => "not checked: the {language.title} is malformed: {reason}"
    :no_rules(language, kind) => "not checked: the table has no {kind} rules for {language.code}"
    :clash(name) => "not checked: {name} is used both in a select and in a plural"
  }
}

fn describe_hash(language: Language) -> Text {
  "plain #: the {language.title} has a # directly in a select, where ICU prints it as it is"
}

pub fn describe_placeholder(placeholder: Placeholder) -> Text {
  offset = if placeholder.offset == 0 { "" } else { " - {placeholder.offset}" }
  format = if placeholder.shown_as is :value { "" } else { ", {placeholder.shown_as}" }
  "\{{placeholder.name}{offset}{format}}"
}

fn describe_tag_fault(fault: tags.Fault) -> Text {
  (title, tag) = (fault.language.title, fault.tag)
  match fault.mistake {
    :lost => "lost tag: the {title} leaves out {tag}"
    :unknown => "unknown tag: the English never uses {tag}"
    :unclosed => "unclosed tag: the {title} leaves {tag} open"
    :stray => "stray tag: the {title} has a {tag} that closes nothing"
    :empty => "empty tag: the {title} shows nothing in {tag}, and the English does"
  }
}

fn describe_problem(finding: Finding) -> Text {
  match finding.problem {
    :missing_form(language, needed) =>
      "missing case: the {language.title} has no {needed.name}[{needed.form}] branch"
    :missing_distinction(:word(name, word)) =>
      "missing case: the Arabic has no {name}[{word}] branch, and the English does"
    :missing_distinction(:number(name, number)) =>
      "missing case: the Arabic has no {name}[={number}] branch, and the English does"
    :missing_distinction(:plural(name, kind)) => {
      has_ordinal = syntax.all_choices(finding.message.parts).any(choice => {
        choice.name == name and choice.chooser is :plural(:ordinal, _)
      })

      how = if kind is :ordinal {
        " as an ordinal"
      } else if has_ordinal {
        " as a cardinal"
      } else {
        ""
      }

      "missing case: the Arabic doesn't choose by {name}{how}, and the English does"
    }
    :lost(placeholder) =>
      "lost placeholder: the Arabic leaves out {describe_placeholder(placeholder)}"
    :unknown(placeholder) =>
      "unknown placeholder: the English never uses {describe_placeholder(placeholder)}"
    :bad_mark(language, :unclosed(mark)) =>
      "unclosed direction mark: the {language.title} leaves {mark.abbreviation()} open"
    :bad_mark(language, :stray(mark)) =>
      "stray direction mark: the {language.title} has a {mark.abbreviation()} that closes nothing"
    :tag_fault(fault) => describe_tag_fault(fault)
    :empty_case => "empty case: the Arabic shows nothing, and the English does"
  }
}

// A placeholder that no choice depends on has no sample, so it stays in its braces.
fn fill(placeholder: Placeholder, values: Values) -> Text {
  match values.get(placeholder.name) {
    some(:count(count)) if placeholder.shown_as is :value => "{count - placeholder.offset}"
    some(:word(word)) if placeholder.shown_as is :value => word
    else => describe_placeholder(placeholder)
  }
}

fn render(message: Message, values: Values) -> Text {
  pieces = message.wording(values).map(part => match part {
    :text(text) if message.reads_tags => escape.literal(text).replace("<", `\u003c`)
    :text(text) => escape.literal(text)
    :placeholder(placeholder) => fill(placeholder, values)
    :tag(tag) => "{tag}"
    :choice(_) => panic("a wording has no choices")
  })

  "\"{pieces.join("")}\""
}

pub fn describe_values(values: Values) -> Text {
  if values.is_empty() { return "any values" }
  values.map((name, value) => "{name}={value}").join(", ")
}

// Lists the branches by name, and not from the outside in, so that the nesting doesn't show.
pub fn describe_branch(steps: [Step]) -> Text {
  if steps.is_empty() { return "whole message" }
  var labels = List<Text>()
  for step in steps.sorted_by(each => each.name[..]) {
    labels.push_unique("{step.name}[{step.key}]")
  }

  labels.join(" ")
}

fn Report.add_detail(edit self, label: Str, detail: Str) {
  @lines.push("    {"{label}:".pad_end(9)}{detail}")
}

fn Report.add_finding(edit self, finding: Finding) {
  claim @problems == old @problems + 1
  claim (old @lines).is_prefix_of(@lines) and @lines.has(problem_line(describe_problem(finding)))

  @add_problem(describe_problem(finding))
  @add_detail("branch", "{finding.message.language.title} {describe_branch(finding.branch)}")
  @add_detail("sample", describe_values(finding.sample))
  for message in finding.cases.messages {
    @add_detail(message.language.title, render(message, finding.sample))
  }
}

fn Report.add_findings(edit self, findings: [Finding]) {
  claim @problems == old @problems + findings.size and (old @lines).is_prefix_of(@lines)
  claim every finding in findings { @lines.has(problem_line(describe_problem(finding))) }

  for finding in findings { @add_finding(finding) }
}

fn Report.add_obstacles(edit self, obstacles: [Obstacle]) {
  claim @problems == old @problems + obstacles.size and (old @lines).is_prefix_of(@lines)
  claim every obstacle in obstacles { @lines.has(problem_line(describe_obstacle(obstacle))) }

  for obstacle in obstacles { @add_problem(describe_obstacle(obstacle)) }
}

fn Report.add_plain_hashes(edit self, languages: [Language]) {
  claim @problems == old @problems + languages.size and (old @lines).is_prefix_of(@lines)
  claim every language in languages { @lines.has(problem_line(describe_hash(language))) }

  for language in languages { @add_problem(describe_hash(language)) }
}

fn Report.add_cases(edit self, cases: Cases) {
  claim @problems == old @problems and (old @lines).is_prefix_of(@lines)

  for values in cases.list() {
    @lines.push("  case: {describe_values(values)}")
    for message in cases.messages {
      branch = describe_branch(message.trail(values))
      @add_detail(message.language.title, "{branch} {render(message, values)}")
    }
  }
}

fn Report.add_entry(edit self, entry: Entry, lists_cases: Bool) {
  claim (old @lines).is_prefix_of(@lines)
  claim if entry.is_match() { @problems == old @problems } else { @problems > old @problems }
  claim entry.is_match() or tells_of(@lines, entry)

  key_problem = describe_keys(entry.keys)
  is_clean = key_problem is none
    and entry.obstacles.is_empty()
    and entry.plain_hashes.is_empty()
    and not entry.is_copy
    and entry.findings.is_empty()
  if is_clean and not lists_cases { return }

  key = entry.keys.english else entry.keys.arabic else panic("a pairing has at least one key")
  @lines.push(quoted(key))
  if lists_cases and entry.cases is some(cases) { @add_cases(cases) }
  if key_problem is some(summary) { @add_problem(summary) }
  @add_obstacles(entry.obstacles)
  @add_plain_hashes(entry.plain_hashes)
  if entry.is_copy { @add_problem(copy_summary) }
  @add_findings(entry.findings)

  @lines.push("")
}

pub fn of(entries: [Entry], lists_cases: Bool) -> Report {
  // Nothing that was found goes untold or uncounted.
  claim every entry in entries { entry.is_match() or tells_of(result.lines, entry) }
  claim (result.problems == 0) == every entry in entries { entry.is_match() }

  var report = Report {}
  for at, entry in entries {
    invariant every done in entries[..at] { done.is_match() or tells_of(report.lines, done) }

    report.add_entry(entry, lists_cases)
  }

  pairs = entries.count(entry => entry.keys.english is not none and entry.keys.arabic is not none)
  report.lines.push(
    "{pairs.with_noun("pair", "pairs")} of messages, {report.problems.with_noun("problem", "problems")}"
  )

  report
}

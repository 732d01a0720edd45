// Puts the results into words.
import ./audit { Entry, Obstacle }
import ./escape { quoted }
import ./pairing { Pairing }

// `problems` counts what the lines report.
pub data Report { lines: List<Text> = [], problems: Int = 0 }

fn Report.add_problem(edit self, summary: Str) {
  @lines.push("  {summary}")
  @problems += 1
}

fn describe_keys(keys: Pairing) -> Text? {
  if keys.arabic is none { return "no partner: this key isn't in the Arabic catalog" }
  if keys.english is none { return "no partner: this key isn't in the English catalog" }
  none
}

fn describe_obstacle(obstacle: Obstacle) -> Text {
  match obstacle {
    :malformed(language, reason) => "not checked: the {language.title} is malformed: {reason}"
  }
}

fn Report.add_entry(edit self, entry: Entry) {
  key_problem = describe_keys(entry.keys)
  if key_problem is none and entry.obstacles.is_empty() { return }

  key = entry.keys.english else entry.keys.arabic else panic("a pairing has at least one key")
  @lines.push(quoted(key))
  if key_problem is some(summary) { @add_problem(summary) }
  for obstacle in entry.obstacles { @add_problem(describe_obstacle(obstacle)) }
  @lines.push("")
}

pub fn of(entries: [Entry]) -> Report {
  var report = Report {}
  for entry in entries { report.add_entry(entry) }

  pairs = entries.count(entry => entry.keys.english is not none and entry.keys.arabic is not none)
  report.lines.push(
    "{pairs.with_noun("pair", "pairs")} of messages, {report.problems.with_noun("problem", "problems")}"
  )

  report
}

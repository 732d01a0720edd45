import cli
import io
import ./audit { Checks, Entry }
import ./catalog { Catalog }
import ./escape
import ./pairing
import ./plurals
import ./report

// Pairs English and Arabic messages branch by branch, and reports missing cases, lost placeholders
// and unclosed direction marks. Exits with 0 if they match, 1 if they don't, and 2 for bad input.
data Options {
  english: cli.File,  // the English catalog: ICU messages in JSON
  arabic: cli.File,   // the Arabic catalog
  plurals: cli.File,  // the table of plural rules
  cases: Text?,       // check just this message, and list all of its cases
  tags: Bool,         // check tags too, such as <b> and <br/>
  copies: Bool,       // report Arabic messages that are just a copy of the English
}

Options is cli.Cli {
  english as "ENGLISH", arabic as "ARABIC", plurals as "PLURALS", cases as "--cases KEY"
}

data BadInput { message: Text }

fn load<T: Owned, E: Shown>(file: cli.File, parse: fn(Str) -> T fails E) -> T {
  text = io.read_text(file.path()) catch e { fail BadInput { message: e.unquoted() } }
  parse(text) catch e { fail BadInput { message: "{file.text()}: {e}" } }
}

// With `only`, just that key's message is compared.
fn compare(
  english: Catalog,
  arabic: Catalog,
  checks: Checks,
  rules: Frozen<plurals.Table>,
  only: Text?,
) -> List<Entry> {
  // No message is passed over in silence.
  claim every entry in result { entry.is_accounted_for(english, arabic, checks.reads_tags) }
  claim every entry in result { entry.is_copy == (checks.finds_copies and entry.has_copy()) }
  claim every key, _ in english {
    if only is none or only == key {
      any entry in result { entry.keys.english == key }
    }
  }

  claim every key, _ in arabic {
    if only is none or only == key {
      any entry in result { entry.keys.arabic == key }
    }
  }

  var pairings = pairing.pair_keys(english, arabic, checks.reads_tags)
  if only is some(key) {
    pairings.retain(keys => keys.english == key or keys.arabic == key)
  }

  audit.audit(pairings, english, arabic, checks, rules)
}

fn check(options: Options) -> List<Entry> {
  claim if succeeds { last compare returned entries and identical(entries, result) }

  english = load(options.english, catalog.parse)
  arabic = load(options.arabic, catalog.parse)
  rules = Frozen.of(load(options.plurals, plurals.parse))

  checks = Checks { reads_tags: options.tags, finds_copies: options.copies }
  entries = compare(english, arabic, checks, rules, options.cases)
  if options.cases is some(key) and entries.is_empty() {
    fail BadInput { message: "neither catalog has {escape.quoted(key)}" }
  }

  entries
}

fn print_lines(lines: [Text]) {
  claim Console.print.calls.map(call => call.args.t) == lines.map(line => escape.printable(line))

  for line in lines { Console.print(escape.printable(line)) }
}

// Nothing that a file or an argument holds reaches the terminal unescaped, on either stream.
claim before Console.print(printed) { escape.is_printable(printed) }
claim before io.print_error(printed) { escape.is_printable(printed) }

// cli.read only prints the text of --help, which is fixed.
claim never uses Stdout except [Console.print, cli.read]
claim never uses Log except [io.print_error]

fn refuse(reason: Str) -> u8 {
  io.print_error(escape.printable("catalog-match: {reason}"))
  2
}

fn main() -> u8 {
  // Unless the input is refused, the whole report is printed, and 0 means that everything matched.
  claim result == 2
    or (last compare returned entries
      and result == if every entry in entries { entry.is_match() } { 0 } else { 1 })
  claim result == 2
    or (last report.of returned outcome
      and last print_lines(printed) returned _
      and printed == outcome.lines)
  claim before report.of(reported, _) {
    last compare returned entries and identical(entries, reported)
  }

  options = cli.read<Options>("catalog-match") catch e { return refuse("{e} (see --help)") }
  entries = check(options) catch e { return refuse(e.message) }
  outcome = report.of(entries, lists_cases: options.cases is not none)
  print_lines(outcome.lines)
  if outcome.problems == 0 { 0 } else { 1 }
}

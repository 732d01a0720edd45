import cli
import io
import ./audit
import ./catalog
import ./escape
import ./pairing
import ./plurals
import ./report

// Pairs English and Arabic messages branch by branch, and reports missing cases, lost placeholders
// and unclosed direction marks. Exits with 0 if they match, 1 if they don't, and 2 for bad input.
data Options {
  english: cli.File,  // the English catalog: ICU messages in JSON
  arabic: cli.File,   // the Arabic catalog
  plurals: cli.File,  // the table of plural rules
  cases: Text?,       // check just this message, and list all of its cases
}

Options is cli.Cli {
  english as "ENGLISH", arabic as "ARABIC", plurals as "PLURALS", cases as "--cases KEY"
}

data BadInput { message: Text }

fn load<T: Owned, E: Shown>(file: cli.File, parse: fn(Str) -> T fails E) -> T {
  text = io.read_text(file.path()) catch e { fail BadInput { message: e.unquoted() } }
  parse(text) catch e { fail BadInput { message: "{file.text()}: {e}" } }
}

fn check(options: Options) -> report.Report {
  english = load(options.english, catalog.parse)
  arabic = load(options.arabic, catalog.parse)
  rules = Frozen.of(load(options.plurals, plurals.parse))

  var pairings = pairing.pair_keys(english, arabic)
  if options.cases is some(key) {
    pairings.retain(keys => keys.english == key or keys.arabic == key)
    if pairings.is_empty() {
      fail BadInput { message: "neither catalog has {escape.quoted(key)}" }
    }
  }

  entries = audit.audit(pairings, english, arabic, rules)
  report.of(entries, lists_cases: options.cases is not none)
}

// Nothing that a file or an argument holds reaches the terminal unescaped, on either stream.
claim before Console.print(printed) { escape.is_printable(printed) }
claim before io.print_error(printed) { escape.is_printable(printed) }

// cli.read only prints the text of --help, which is fixed.
claim never uses Stdout except [Console.print, cli.read]
claim never uses Log except [io.print_error]

fn refuse(reason: Str) -> u8 {
  io.print_error(escape.printable("catalog-match: {reason}"))
  2
}

fn main() -> u8 {
  options = cli.read<Options>("catalog-match") catch e { return refuse("{e} (see --help)") }
  outcome = check(options) catch e { return refuse(e.message) }
  for line in outcome.lines { Console.print(escape.printable(line)) }
  if outcome.problems == 0 { 0 } else { 1 }
}

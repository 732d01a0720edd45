// These tests run the real main on a simulated machine. This file has the shared helpers, and the
// tests of the report's layout and of --cases. Each other subject has a main_*.tests of its own.
import server/scenarios { CommandResult, run_command }
import ./fixtures { cldr_text }

pub fn run(
  english: Str,
  arabic: Str,
  rules: Str = cldr_text,
  arguments: Str = "en ar rules",
) -> CommandResult {
  var outcome = CommandResult {}
  files = [("en", english), ("ar", arabic), ("rules", rules)]
  scenarios.run(
    main,
    autostart: false,
    files: files.map(x => (x.0, x.1.bytes)),
    () => outcome = run_command(arguments),
  )
  outcome
}

pub fn reported(text: Str) -> CommandResult { CommandResult { exit_code: 1, stdout: "{text}\n" } }

pub fn refused(reason: Str) -> CommandResult {
  CommandResult { exit_code: 2, stderr: "catalog-match: {reason}\n" }
}

pub const with_tags = "en ar rules --tags"

pub const with_copies = "en ar rules --copies"

pub fn catalog_of(messages: [(Str, Str)]) -> Text {
  "\{{messages.map(((key, source)) => "\"{key}\": \"{source}\"").join(", ")}}"
}

pub const english_photos =
  `{gender, select, female {{count, plural, one {She has # photo} other {She has # photos}}} `
    + `other {{count, plural, one {He has # photo} other {He has # photos}}}}`

// Returns a message with gender inside number, in which `count` shows the count.
pub fn arabic_photos(count: Str) -> Text {
  forms: List<(Str, Text)> = [
    ("zero", "لا صور"),
    ("one", "صورة"),
    ("two", "صورتين"),
    ("few", "{count} صور"),
    ("many", "{count} صورة"),
    ("other", "{count} صورة"),
  ]

  branches = forms.map(((form, photos)) => {
    "{form} \{\{gender, select, female \{لديها {photos}} other \{لديه {photos}}}}"
  })

  "\{count, plural, {branches.join(" ")}}"
}

const example_english: Str = embed "../example/en.json"
const example_arabic: Str = embed "../example/ar.json"
const example_report: Str = embed "../example/report.txt"

test "catalogs that match get just the summary, and end with 0" with scenarios {
  expect run(`{}`, `{}`) == CommandResult { stdout: "0 pairs of messages, 0 problems\n" }
  expect run(`{"a": {"b": "Hello"}}`, `{"a.b": "أهلا"}`)
    == CommandResult { stdout: "1 pair of messages, 0 problems\n" }
}

test "a finding has its branch, a sample and both renderings" with scenarios {
  english = `{"a": "{n, plural, one {# day} other {# days}}"}`
  arabic =
    `{"a": "{n, plural, zero {لا أيام} one {يوم} two {يومان} few {أيام} many {#} other {#}}"}`
  expect run(english, arabic) == reported("""
    "a"
      lost placeholder: the Arabic leaves out \{n}
        branch:  Arabic n[few]
        sample:  n=3
        English: "3 days"
        Arabic:  "\\u0623\\u064a\\u0627\\u0645"

    1 pair of messages, 1 problem
    """)
}

test "the example's four mistakes are found, and its different nesting isn't one" with scenarios {
  expect run(example_english, example_arabic)
    == CommandResult { exit_code: 1, stdout: example_report }
}

test "--help is in ASCII" with scenarios {
  help = run(`{}`, `{}`, arguments: "--help")
  expect help.exit_code == 0 and help.stdout.starts_with("usage: catalog-match")
  expect help.stdout.bytes.all(byte => byte is ' '..='~' | '\n')
}

test "--cases lists one message's cases" with scenarios {
  english = `{"a": "{who} {n, plural, offset:1 one {+1} other {+#}}", "b": ""}`
  arabic = `{"a": "{who} '{}' {n, plural, offset:1 other {و#}}"}`
  rules = "en cardinal one n = 1\nen cardinal other\nar cardinal other"
  expect run(english, arabic, rules, "en ar rules --cases a").stdout == """
    "a"
      case: n=1
        English: n[other] "\{who} +0"
        Arabic:  n[other] "\{who} \\u007b\\u007d \\u06480"
      case: n=2
        English: n[one] "\{who} +1"
        Arabic:  n[other] "\{who} \\u007b\\u007d \\u06481"

    1 pair of messages, 0 problems\n
    """
  expect run(english, arabic, rules, "en ar rules --cases c") == refused(`neither catalog has "c"`)
}

test "--cases finds a key that only the Arabic has" with scenarios {
  outcome = run(`{}`, `{"a": ""}`, arguments: "en ar rules --cases a")
  expect outcome.exit_code == 1 and outcome.stdout.contains("isn't in the English catalog")
}

test "--cases lists each form of a count with an offset, and checks no other key" with scenarios {
  english = catalog_of([
    ("likes", `{n, plural, offset:1 =1 {You} one {You and # other} other {You and # others}}`),
    ("other", `Hi {who}`),
  ])

  arabic = catalog_of([
    (
      "likes",
      `{n, plural, offset:1 =1 {أنت} one {أنت وآخر} two {أنت وآخران} few {أنت و# آخرين} many {أنت و# آخر} other {أنت و# آخر}}`,
    ),
    ("other", `أهلا`),
  ])

  listing = """
    "likes"
      case: n=1
        English: n[=1] "You"
        Arabic:  n[=1] "\\u0623\\u0646\\u062a"
      case: n=2
        English: n[one] "You and 1 other"
        Arabic:  n[one] "\\u0623\\u0646\\u062a \\u0648\\u0622\\u062e\\u0631"
      case: n=3
        English: n[other] "You and 2 others"
        Arabic:  n[two] "\\u0623\\u0646\\u062a \\u0648\\u0622\\u062e\\u0631\\u0627\\u0646"
      case: n=4
        English: n[other] "You and 3 others"
        Arabic:  n[few] "\\u0623\\u0646\\u062a \\u06483 \\u0622\\u062e\\u0631\\u064a\\u0646"
      case: n=12
        English: n[other] "You and 11 others"
        Arabic:  n[many] "\\u0623\\u0646\\u062a \\u064811 \\u0622\\u062e\\u0631"
      case: n=101
        English: n[other] "You and 100 others"
        Arabic:  n[other] "\\u0623\\u0646\\u062a \\u0648100 \\u0622\\u062e\\u0631"

    1 pair of messages, 0 problems
    """
  expect run(english, arabic, arguments: "en ar rules --cases likes")
    == CommandResult { stdout: "{listing}\n" }
}

test "a key and a rendering escape controls, quotes, braces and marks" with scenarios {
  english = `{"say\u001b": "Say \"'{'hi'}'\" \\ 😀 {who}", "day": "On {d, date, short}"}`
  arabic = `{"say\u001b": "قل\u200f\n", "day": "في {d, date, \u2066dd/MM}"}`
  expect run(english, arabic) == reported("""
    "say\\u001b"
      lost placeholder: the Arabic leaves out \{who}
        branch:  Arabic whole message
        sample:  any values
        English: "Say \\"\\u007bhi\\u007d\\" \\\\ \\U0001f600 \{who}"
        Arabic:  "\\u0642\\u0644\\N\{RLM}\\n"

    "day"
      unclosed direction mark: the Arabic leaves LRI open
        branch:  Arabic whole message
        sample:  any values
        English: "On \{d, date}"
        Arabic:  "\\u0641\\u064a \\N\{LRI}\{d, date}"

    2 pairs of messages, 2 problems
    """)
}

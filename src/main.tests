// These tests run the real main on a simulated machine. This file has the shared helpers, and the
// tests of the report's layout and of --cases. Each other subject has a main_*.tests of its own.
import server/scenarios { CommandResult, run_command }
import ./fixtures { cldr_text }

pub fn run(
  english: Str,
  arabic: Str,
  rules: Str = cldr_text,
  arguments: Str = "en ar rules",
) -> CommandResult {
  var outcome = CommandResult {}
  files = [("en", english), ("ar", arabic), ("rules", rules)]
  scenarios.run(
    main,
    autostart: false,
    files: files.map(x => (x.0, x.1.bytes)),
    () => outcome = run_command(arguments),
  )
  outcome
}

pub fn reported(text: Str) -> CommandResult { CommandResult { exit_code: 1, stdout: "{text}\n" } }

pub fn refused(reason: Str) -> CommandResult {
  CommandResult { exit_code: 2, stderr: "catalog-match: {reason}\n" }
}

pub const with_tags = "en ar rules --tags"

pub const with_copies = "en ar rules --copies"

pub fn catalog_of(messages: [(Str, Str)]) -> Text {
  "\{{messages.map(((key, source)) => "\"{key}\": \"{source}\"").join(", ")}}"
}

pub const english_photos =
  `{gender, select, female {{count, plural, one {She has # photo} other {She has # photos}}} `
    + `other {{count, plural, one {He has # photo} other {He has # photos}}}}`

// Returns a message with gender inside number, in which `count` shows the count.
pub fn arabic_photos(count: Str) -> Text {
  forms: List<(Str, Text)> = [
    ("zero", "لا صور"),
    ("one", "صورة"),
    ("two", "صورتين"),
    ("few", "{count} صور"),
    ("many", "{count} صورة"),
    ("other", "{count} صورة"),
  ]

  branches = forms.map(((form, photos)) => {
    "{form} \{\{gender, select, female \{لديها {photos}} other \{لديه {photos}}}}"
  })

  "\{count, plural, {branches.join(" ")}}"
}

const example_english: Str = embed "../example/en.json"
const example_arabic: Str = embed "../example/ar.json"
const example_report: Str = embed "../example/report.txt"

test "catalogs that match" with scenarios {
  expect run(`{}`, `{}`) == CommandResult { stdout: "0 pairs of messages, 0 problems\n" }
  expect run(`{"a": {"b": "Hello"}}`, `{"a.b": "أهلا"}`)
    == CommandResult { stdout: "1 pair of messages, 0 problems\n" }
}

test "a finding has its branch, a sample and both renderings" with scenarios {
  english = `{"a": "{n, plural, one {# day} other {# days}}"}`
  arabic =
    `{"a": "{n, plural, zero {لا أيام} one {يوم} two {يومان} few {أيام} many {#} other {#}}"}`
  expect run(english, arabic) == reported("""
    "a"
      lost placeholder: the Arabic leaves out \{n}
        branch:  Arabic n[few]
        sample:  n=3
        English: "3 days"
        Arabic:  "\\u0623\\u064a\\u0627\\u0645"

    1 pair of messages, 1 problem
    """)
}

test "the example's four mistakes are found, and its different nesting isn't one" with scenarios {
  expect run(example_english, example_arabic)
    == CommandResult { exit_code: 1, stdout: example_report }
}

test "--help is in ASCII" with scenarios {
  help = run(`{}`, `{}`, arguments: "--help")
  expect help.exit_code == 0 and help.stdout.starts_with("usage: catalog-match")
  expect help.stdout.bytes.all(byte => byte is ' '..='~' | '\n')
}

test "--cases lists one message's cases" with scenarios {
  english = `{"a": "{who} {n, plural, offset:1 one {+1} other {+#}}", "b": ""}`
  arabic = `{"a": "{who} '{}' {n, plural, offset:1 other {و#}}"}`
  rules = "en cardinal one n = 1\nen cardinal other\nar cardinal other"
  expect run(english, arabic, rules, "en ar rules --cases a").stdout == """
    "a"
      case: n=1
        English: n[other] "\{who} +0"
        Arabic:  n[other] "\{who} \\u007b\\u007d \\u06480"
      case: n=2
        English: n[one] "\{who} +1"
        Arabic:  n[other] "\{who} \\u007b\\u007d \\u06481"

    1 pair of messages, 0 problems\n
    """
  expect run(english, arabic, rules, "en ar rules --cases c") == refused(`neither catalog has "c"`)
}

test "--cases finds a key that only the Arabic has" with scenarios {
  outcome = run(`{}`, `{"a": ""}`, arguments: "en ar rules --cases a")
  expect outcome.exit_code == 1 and outcome.stdout.contains("isn't in the English catalog")
}

// Runs the command on input that it has to refuse, or can only check in part.
import server/scenarios
import ./fixtures { cldr_text }
import ./main { catalog_of, refused, reported, run }

const english_files = `{"files": "{n, plural, one {# file} other {# files}}"}`

const cut_table = "en cardinal one i = 1 and v = 0\nen cardinal other\n"
  + "ar cardinal zero n = 0\nar cardinal one n = 1\nar cardinal two n = 2\n"

test "input that can't be used ends with 2" with scenarios {
  expect run(`{}`, `{}`, arguments: "en gone rules") == refused("gone: no such file or folder")
  expect run(`{}`, `{"لا": 1}`) == refused(`ar: "\u0644\u0627" is neither a message nor a group`)
  expect run(`{}`, `{}`, rules: "") == refused("rules: there are no cardinal rules for en")
  expect run(`{}`, `{}`, arguments: "en ar").exit_code == 2
}

test "an error is in ASCII, whatever caused it" with scenarios {
  expect run(`{}`, `{}`, arguments: "--لا en ar rules")
    == refused(`unknown option "--\u0644\u0627" (see --help)`)
  expect run(`{}`, `{}`, arguments: "en لا rules")
    == refused(`\u0644\u0627: no such file or folder`)
  expect run(`{}`, `{}`, arguments: "en ar rules --cases \u{2067}")
    == refused(`neither catalog has "\N{RLI}"`)
}

test "a table that's cut short is refused" with scenarios {
  arabic = `{"files": "{n, plural, zero {لا ملفات} one {ملف} two {ملفان} other {# ملف}}"}`
  expect run(english_files, arabic, cut_table) == refused("rules: ar cardinal has no other row")
}

test "the other row may stand anywhere, and a kind with no rows needs none" with scenarios {
  arabic =
    `{"files": "{n, plural, zero {لا ملفات} one {ملف} two {ملفان} many {# ملفا} other {# ملف}}"}`
  rules = "ar cardinal other\n{cut_table}"
    + "ar cardinal few n % 100 = 3..10\nar cardinal many n % 100 = 11..99\n"
  expect run(english_files, arabic, rules) == reported("""
    "files"
      missing case: the Arabic has no n[few] branch
        branch:  Arabic n[other]
        sample:  n=3
        English: "3 files"
        Arabic:  "3 \\u0645\\u0644\\u0641"

    1 pair of messages, 1 problem
    """)
}

test "a message that can't be expanded is reported" with scenarios {
  english = `{"a": "{n, plural, other {}}", "b": "{n, selectordinal, other {}}"}`
  arabic = `{"a": "{n, select, other {}}", "b": "{n, selectordinal, other {}}"}`
  expect run(english, arabic, rules: "en cardinal other\nar cardinal other") == reported("""
    "a"
      not checked: n is used both in a select and in a plural

    "b"
      not checked: the table has no ordinal rules for en

    2 pairs of messages, 2 problems
    """)
}

test "a message isn't checked if the table lacks its rules for just the Arabic" with scenarios {
  catalog = `{"a": "{n, selectordinal, other {}}"}`
  rules = "en cardinal other\nen ordinal other\nar cardinal other"
  expect run(catalog, catalog, rules) == reported("""
    "a"
      not checked: the table has no ordinal rules for ar

    1 pair of messages, 1 problem
    """)
}

test "rules that both messages lack are named once, and two malformed messages twice"
    with scenarios {
  english = catalog_of([
    ("place", `{n, selectordinal, other {#th}}`),
    ("both", `{n, plural, one {x}}`),
    ("clash", `{n, plural, one {a} other {b}}`),
  ])

  arabic = catalog_of([
    ("place", `{n, selectordinal, other {#}}`),
    ("both", `{n, money}`),
    ("clash", `{n, select, other {ب}}`),
  ])

  cardinals = cldr_text.cut_text("en          ordinal").0
  expect run(english, arabic, cardinals) == reported("""
    "place"
      not checked: the table has no ordinal rules for en

    "both"
      not checked: the English is malformed: n has no branch for other, at character 21
      not checked: the Arabic is malformed: money isn't a known format, at character 5

    "clash"
      not checked: n is used both in a select and in a plural

    3 pairs of messages, 4 problems
    """)
}

test "a key that's both in a group and written out is refused" with scenarios {
  english = `{"inbox": {"title": "Inbox"}, "inbox.title": "Mail"}`
  arabic = `{"inbox.title": "الوارد"}`
  expect run(english, arabic) == refused(`en: "inbox.title" appears twice`)
}

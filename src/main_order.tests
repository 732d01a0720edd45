// Runs the command on messages that have several problems of one kind.
import server/scenarios
import ./main { catalog_of, reported, run }

test "placeholders go by name and format, and marks by language and name" with scenarios {
  english = catalog_of([
    ("due", `Due {at, time} on {at, date}, for {who} ({at})`),
    ("hi", `\u2067Hi\u202c`),
  ])

  arabic = catalog_of([("due", `موعد {name} {by}`), ("hi", `\u2069\u202b\u202a\u2068أهلا`)])

  expect run(english, arabic) == reported("""
    "due"
      lost placeholder: the Arabic leaves out \{at, date}
        branch:  Arabic whole message
        sample:  any values
        English: "Due \{at, time} on \{at, date}, for \{who} (\{at})"
        Arabic:  "\\u0645\\u0648\\u0639\\u062f \{name} \{by}"
      lost placeholder: the Arabic leaves out \{at, time}
        branch:  Arabic whole message
        sample:  any values
        English: "Due \{at, time} on \{at, date}, for \{who} (\{at})"
        Arabic:  "\\u0645\\u0648\\u0639\\u062f \{name} \{by}"
      lost placeholder: the Arabic leaves out \{at}
        branch:  Arabic whole message
        sample:  any values
        English: "Due \{at, time} on \{at, date}, for \{who} (\{at})"
        Arabic:  "\\u0645\\u0648\\u0639\\u062f \{name} \{by}"
      lost placeholder: the Arabic leaves out \{who}
        branch:  Arabic whole message
        sample:  any values
        English: "Due \{at, time} on \{at, date}, for \{who} (\{at})"
        Arabic:  "\\u0645\\u0648\\u0639\\u062f \{name} \{by}"
      unknown placeholder: the English never uses \{by}
        branch:  Arabic whole message
        sample:  any values
        English: "Due \{at, time} on \{at, date}, for \{who} (\{at})"
        Arabic:  "\\u0645\\u0648\\u0639\\u062f \{name} \{by}"
      unknown placeholder: the English never uses \{name}
        branch:  Arabic whole message
        sample:  any values
        English: "Due \{at, time} on \{at, date}, for \{who} (\{at})"
        Arabic:  "\\u0645\\u0648\\u0639\\u062f \{name} \{by}"

    "hi"
      unclosed direction mark: the Arabic leaves FSI open
        branch:  Arabic whole message
        sample:  any values
        English: "\\N\{RLI}Hi\\N\{PDF}"
        Arabic:  "\\N\{PDI}\\N\{RLE}\\N\{LRE}\\N\{FSI}\\u0623\\u0647\\u0644\\u0627"
      unclosed direction mark: the Arabic leaves LRE open
        branch:  Arabic whole message
        sample:  any values
        English: "\\N\{RLI}Hi\\N\{PDF}"
        Arabic:  "\\N\{PDI}\\N\{RLE}\\N\{LRE}\\N\{FSI}\\u0623\\u0647\\u0644\\u0627"
      unclosed direction mark: the Arabic leaves RLE open
        branch:  Arabic whole message
        sample:  any values
        English: "\\N\{RLI}Hi\\N\{PDF}"
        Arabic:  "\\N\{PDI}\\N\{RLE}\\N\{LRE}\\N\{FSI}\\u0623\\u0647\\u0644\\u0627"
      unclosed direction mark: the English leaves RLI open
        branch:  English whole message
        sample:  any values
        English: "\\N\{RLI}Hi\\N\{PDF}"
        Arabic:  "\\N\{PDI}\\N\{RLE}\\N\{LRE}\\N\{FSI}\\u0623\\u0647\\u0644\\u0627"
      stray direction mark: the Arabic has a PDI that closes nothing
        branch:  Arabic whole message
        sample:  any values
        English: "\\N\{RLI}Hi\\N\{PDF}"
        Arabic:  "\\N\{PDI}\\N\{RLE}\\N\{LRE}\\N\{FSI}\\u0623\\u0647\\u0644\\u0627"
      stray direction mark: the English has a PDF that closes nothing
        branch:  English whole message
        sample:  any values
        English: "\\N\{RLI}Hi\\N\{PDF}"
        Arabic:  "\\N\{PDI}\\N\{RLE}\\N\{LRE}\\N\{FSI}\\u0623\\u0647\\u0644\\u0627"

    2 pairs of messages, 12 problems
    """)
}

test "each way to lack a count's case has its own line, and =12 comes before =6" with scenarios {
  english = catalog_of([
    ("eggs", `{n, plural, =6 {Half a dozen} =12 {A dozen} one {# file} other {# files}}`),
    ("sheep", `{n, plural, one {# sheep} other {# sheep}}`),
    ("days", `{n, plural, one {# day} other {# days}}`),
    ("files", `{n, plural, other {# files}}`),
    ("place", `{n, selectordinal, one {#st} two {#nd} few {#rd} other {#th}}`),
  ])

  arabic = catalog_of([
    (
      "eggs",
      `{n, plural, zero {لا ملفات} one {ملف} two {ملفان} few {# ملفات} many {# ملفا} other {# ملف}}`,
    ),
    ("sheep", `{n} خروف`),
    ("days", `{n, selectordinal, other {# يوم}}`),
    (
      "files",
      `{n, plural, zero {لا ملفات} one {ملف} two {ملفان} few {# ملفات} many {# ملفا} other {# ملف}}`,
    ),
    ("place", `المركز {n}`),
  ])

  expect run(english, arabic) == reported("""
    "eggs"
      missing case: the Arabic has no n[=12] branch, and the English does
        branch:  Arabic n[many]
        sample:  n=12
        English: "A dozen"
        Arabic:  "12 \\u0645\\u0644\\u0641\\u0627"
      missing case: the Arabic has no n[=6] branch, and the English does
        branch:  Arabic n[few]
        sample:  n=6
        English: "Half a dozen"
        Arabic:  "6 \\u0645\\u0644\\u0641\\u0627\\u062a"

    "sheep"
      missing case: the Arabic doesn't choose by n, and the English does
        branch:  Arabic whole message
        sample:  n=0
        English: "0 sheep"
        Arabic:  "0 \\u062e\\u0631\\u0648\\u0641"

    "days"
      missing case: the Arabic doesn't choose by n as a cardinal, and the English does
        branch:  Arabic whole message
        sample:  n=0
        English: "0 days"
        Arabic:  "0 \\u064a\\u0648\\u0645"

    "files"
      missing case: the English has no n[one] branch
        branch:  English n[other]
        sample:  n=1
        English: "1 files"
        Arabic:  "\\u0645\\u0644\\u0641"

    5 pairs of messages, 5 problems
    """)
}

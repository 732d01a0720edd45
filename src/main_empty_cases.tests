// Runs the command on messages whose Arabic shows nothing.
import server/scenarios { CommandResult }
import ./fixtures { numbered }
import ./main { arabic_photos, catalog_of, english_photos, reported, run, with_copies }

// A status line has these two halves, which both choose by a1, a2 and so on.
fn nested_half(word: Str, size: Size) -> Text {
  numbered(`{a@, select, true {{b@, select, true {WORD } other {}}} other {}}`, size)
    .join("")
    .replace("WORD", word)
}

fn flat_half(word: Str, size: Size) -> Text {
  numbered(`{a@, select, true {WORD } other {}}`, size).join("").replace("WORD", word)
}

fn english_status(size: Size) -> Text { nested_half("new", size) + flat_half("on", size) }

fn arabic_status(size: Size) -> Text { flat_half("مفعل", size) + nested_half("جديد", size) }

test "an Arabic message that shows nothing is reported, if the English shows something"
    with scenarios {
  english = `{"pay": "Pay now", "hello": "Hi {who}", "spacer": " ", "write": "Write", `
    + `"who": "Hi {who}"}`
  arabic = `{"pay": "", "hello": " \u200f", "spacer": "", `
    + `"write": "اكتب{gender, select, female {ي} other {}}", "who": "{who}"}`
  expect run(english, arabic) == reported("""
    "pay"
      empty case: the Arabic shows nothing, and the English does
        branch:  Arabic whole message
        sample:  any values
        English: "Pay now"
        Arabic:  ""

    "hello"
      lost placeholder: the Arabic leaves out \{who}
        branch:  Arabic whole message
        sample:  any values
        English: "Hi \{who}"
        Arabic:  " \\N\{RLM}"
      empty case: the Arabic shows nothing, and the English does
        branch:  Arabic whole message
        sample:  any values
        English: "Hi \{who}"
        Arabic:  " \\N\{RLM}"

    5 pairs of messages, 3 problems
    """)
}

test "an unfilled branch is reported, unless the English is blank there too" with scenarios {
  english = catalog_of([
    ("photos", `{count, plural, one {# photo} other {# photos}}`),
    ("shared", english_photos),
    ("badge", `{count, plural, =0 {} one {# photo} other {# photos}}`),
  ])

  rest = `few {# صور} many {# صورة} other {# صورة}}`
  photos = `{count, plural, zero {لا صور} one {صورة} two {} ` + rest
  shared_photos = arabic_photos(`{count}`).replace("لديها صورتين", "")
  badge = `{count, plural, zero {} one {صورة} two {صورتين} ` + rest
  arabic = catalog_of([("photos", photos), ("shared", shared_photos), ("badge", badge)])
  expect run(english, arabic) == reported("""
    "photos"
      empty case: the Arabic shows nothing, and the English does
        branch:  Arabic count[two]
        sample:  count=2
        English: "2 photos"
        Arabic:  ""

    "shared"
      empty case: the Arabic shows nothing, and the English does
        branch:  Arabic count[two] gender[female]
        sample:  count=2, gender=female
        English: "She has 2 photos"
        Arabic:  ""

    3 pairs of messages, 2 problems
    """)
}

test "a status line matches an Arabic that has its halves the other way round" with scenarios {
  english = each(english_status(24), nested_half("new", 24))
  expect run(catalog_of([("status", english)]), catalog_of([("status", arabic_status(24))]))
    == CommandResult { stdout: "1 pair of messages, 0 problems\n" }
}

test "a correct status line doesn't hold up another message's report" with scenarios {
  english = catalog_of([("status", english_status(24)), ("hello", `Hi {who}`)])
  arabic = catalog_of([("status", arabic_status(24)), ("hello", "أهلا")])
  expect run(english, arabic, arguments: "{with_copies} --tags") == reported("""
    "hello"
      lost placeholder: the Arabic leaves out \{who}
        branch:  Arabic whole message
        sample:  any values
        English: "Hi \{who}"
        Arabic:  "\\u0623\\u0647\\u0644\\u0627"

    2 pairs of messages, 1 problem
    """)
}

test "an unfilled branch of a status line is reported where nothing else shows" with scenarios {
  arabic = arabic_status(2).replace(`{a2, select, true {مفعل }`, `{a2, select, true {}`)
  expect run(catalog_of([("status", english_status(2))]), catalog_of([("status", arabic)]))
    == reported("""
      "status"
        empty case: the Arabic shows nothing, and the English does
          branch:  Arabic a1[other] a2[true] b2[other]
          sample:  a1=other, a2=true, b1=true, b2=other
          English: "on "
          Arabic:  ""

      1 pair of messages, 1 problem
      """)
}

test "each blank branch of a select is reported, if the English chooses by another name"
    with scenarios {
  english = catalog_of([("place", `{c, select, v1 {a} v2 {} v3 {} v4 {} other {}}`)])
  arabic = catalog_of([("place", `{d, select, v1 {ب} v2 {} v3 {ب} v4 {} other {}}`)])
  expect run(english, arabic) == reported("""
    "place"
      missing case: the Arabic has no c[v1] branch, and the English does
        branch:  Arabic whole message
        sample:  c=v1, d=v1
        English: "a"
        Arabic:  "\\u0628"
      empty case: the Arabic shows nothing, and the English does
        branch:  Arabic d[v2]
        sample:  c=v1, d=v2
        English: "a"
        Arabic:  ""
      empty case: the Arabic shows nothing, and the English does
        branch:  Arabic d[v4]
        sample:  c=v1, d=v4
        English: "a"
        Arabic:  ""
      empty case: the Arabic shows nothing, and the English does
        branch:  Arabic d[other]
        sample:  c=v1, d=other
        English: "a"
        Arabic:  ""

    1 pair of messages, 4 problems
    """)
}

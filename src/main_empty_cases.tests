// Runs the command on messages whose Arabic shows nothing.
import server/scenarios
import ./main { arabic_photos, catalog_of, english_photos, reported, run }

test "an Arabic message that shows nothing is reported, if the English shows something"
    with scenarios {
  english = `{"pay": "Pay now", "hello": "Hi {who}", "spacer": " ", "write": "Write", `
    + `"who": "Hi {who}"}`
  arabic = `{"pay": "", "hello": " \u200f", "spacer": "", `
    + `"write": "اكتب{gender, select, female {ي} other {}}", "who": "{who}"}`
  expect run(english, arabic) == reported("""
    "pay"
      empty case: the Arabic shows nothing, and the English does
        branch:  Arabic whole message
        sample:  any values
        English: "Pay now"
        Arabic:  ""

    "hello"
      lost placeholder: the Arabic leaves out \{who}
        branch:  Arabic whole message
        sample:  any values
        English: "Hi \{who}"
        Arabic:  " \\N\{RLM}"
      empty case: the Arabic shows nothing, and the English does
        branch:  Arabic whole message
        sample:  any values
        English: "Hi \{who}"
        Arabic:  " \\N\{RLM}"

    5 pairs of messages, 3 problems
    """)
}

test "an unfilled branch is reported, unless the English is blank there too" with scenarios {
  english = catalog_of([
    ("photos", `{count, plural, one {# photo} other {# photos}}`),
    ("shared", english_photos),
    ("badge", `{count, plural, =0 {} one {# photo} other {# photos}}`),
  ])

  rest = `few {# صور} many {# صورة} other {# صورة}}`
  photos = `{count, plural, zero {لا صور} one {صورة} two {} ` + rest
  shared_photos = arabic_photos(`{count}`).replace("لديها صورتين", "")
  badge = `{count, plural, zero {} one {صورة} two {صورتين} ` + rest
  arabic = catalog_of([("photos", photos), ("shared", shared_photos), ("badge", badge)])
  expect run(english, arabic) == reported("""
    "photos"
      empty case: the Arabic shows nothing, and the English does
        branch:  Arabic count[two]
        sample:  count=2
        English: "2 photos"
        Arabic:  ""

    "shared"
      empty case: the Arabic shows nothing, and the English does
        branch:  Arabic count[two] gender[female]
        sample:  count=2, gender=female
        English: "She has 2 photos"
        Arabic:  ""

    3 pairs of messages, 2 problems
    """)
}

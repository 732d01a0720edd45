// Runs the command on counts that are shown with an offset.
import server/scenarios
import ./main { catalog_of, reported, run, with_tags }

const you_and_others =
  `{n, plural, offset:1 =0 {Nobody} =1 {You} one {You and # other} other {You and # others}}`

// `count` is how the forms for many numbers show theirs.
fn arabic_others(one: Str, two: Str = "أنت وآخران", count: Str = "#", total: Str = "") -> Text {
  "\{n, plural, offset:1 =0 \{لا أحد} =1 \{أنت} one \{{one}{total}} two \{{two}{total}} "
    + "few \{أنت و{count} آخرين{total}} many \{أنت و{count} آخر{total}} "
    + "other \{أنت و{count} آخر{total}}}"
}

test "a branch for one number may not show the count with the wrong offset" with scenarios {
  with_total = you_and_others.replace("other}", `other ({n})}`).replace("others}", `others ({n})}`)
  english = catalog_of([
    ("wrong", you_and_others),
    ("spelled", you_and_others),
    ("total", with_total),
    ("both", you_and_others),
    ("spelled and total", you_and_others),
    ("date", you_and_others),
    ("reverse", `{n, plural, one {# file} other {# files}}`),
  ])

  files = `{n, plural, offset:1 =0 {لا ملفات} =1 {# ملف} one {ملفان} two {{n} ملفات} `
    + `few {{n} ملفات} many {{n} ملفا} other {{n} ملف}}`
  arabic = catalog_of([
    ("wrong", arabic_others(`أنت و{n} آخر`, two: `أنت و{n, number} آخران`)),
    ("spelled", arabic_others("أنت وآخر")),
    ("total", arabic_others("أنت وآخر", total: ` ({n})`)),
    ("both", arabic_others(`أنت و# آخر ({n})`)),
    ("spelled and total", arabic_others(`أنت وآخر ({n})`)),
    ("date", arabic_others(`أنت وآخر {n, date}`)),
    ("reverse", files),
  ])

  expect run(english, arabic) == reported("""
    "wrong"
      lost placeholder: the Arabic leaves out \{n - 1}
        branch:  Arabic n[one]
        sample:  n=2
        English: "You and 1 other"
        Arabic:  "\\u0623\\u0646\\u062a \\u06482 \\u0622\\u062e\\u0631"
      lost placeholder: the Arabic leaves out \{n - 1}
        branch:  Arabic n[two]
        sample:  n=3
        English: "You and 2 others"
        Arabic:  "\\u0623\\u0646\\u062a \\u06483 \\u0622\\u062e\\u0631\\u0627\\u0646"

    "spelled and total"
      lost placeholder: the Arabic leaves out \{n - 1}
        branch:  Arabic n[one]
        sample:  n=2
        English: "You and 1 other"
        Arabic:  "\\u0623\\u0646\\u062a \\u0648\\u0622\\u062e\\u0631 (2)"

    "reverse"
      lost placeholder: the Arabic leaves out \{n}
        branch:  Arabic n[=1]
        sample:  n=1
        English: "1 file"
        Arabic:  "0 \\u0645\\u0644\\u0641"

    7 pairs of messages, 4 problems
    """)
}

test "a count with the wrong offset doesn't excuse its tag, however gender and number are nested"
    with scenarios {
  keys = ["spelled", "wrong", "gender outside", "gender inside"]
  bold = you_and_others.replace("#", "<b>#</b>")
  english = catalog_of(keys[..].map(key => (key, bold[..])))

  others = arabic_others("@", count: "<b>#</b>")
  (hers, spelled) = (`أنت و{n} أخرى`, others.replace("@", "أنت وآخر"))
  gender_inside = `{n, plural, offset:1 =0 {{g, select, female {لا أحد} other {لا أحد}}} `
    + `=1 {{g, select, female {أنت} other {أنت}}} `
    + `one {{g, select, female {أنت و{n} أخرى} other {أنت وآخر}}} `
    + `two {{g, select, female {أنت وآخران} other {أنت وآخران}}} `
    + `few {أنت و<b>#</b> آخرين} many {أنت و<b>#</b> آخر} other {أنت و<b>#</b> آخر}}`
  arabic = catalog_of([
    ("spelled", spelled),
    ("wrong", others.replace("@", `أنت و{n} آخر`)),
    ("gender outside", "\{g, select, female \{{others.replace("@", hers)}} other \{{spelled}}}"),
    ("gender inside", gender_inside),
  ])

  expect run(english, arabic, arguments: with_tags) == reported("""
    "wrong"
      lost placeholder: the Arabic leaves out \{n - 1}
        branch:  Arabic n[one]
        sample:  n=2
        English: "You and <b>1</b> other"
        Arabic:  "\\u0623\\u0646\\u062a \\u06482 \\u0622\\u062e\\u0631"
      lost tag: the Arabic leaves out <b>
        branch:  Arabic n[one]
        sample:  n=2
        English: "You and <b>1</b> other"
        Arabic:  "\\u0623\\u0646\\u062a \\u06482 \\u0622\\u062e\\u0631"

    "gender outside"
      lost placeholder: the Arabic leaves out \{n - 1}
        branch:  Arabic g[female] n[one]
        sample:  g=female, n=2
        English: "You and <b>1</b> other"
        Arabic:  "\\u0623\\u0646\\u062a \\u06482 \\u0623\\u062e\\u0631\\u0649"
      lost tag: the Arabic leaves out <b>
        branch:  Arabic g[female] n[one]
        sample:  g=female, n=2
        English: "You and <b>1</b> other"
        Arabic:  "\\u0623\\u0646\\u062a \\u06482 \\u0623\\u062e\\u0631\\u0649"

    "gender inside"
      lost placeholder: the Arabic leaves out \{n - 1}
        branch:  Arabic g[female] n[one]
        sample:  g=female, n=2
        English: "You and <b>1</b> other"
        Arabic:  "\\u0623\\u0646\\u062a \\u06482 \\u0623\\u062e\\u0631\\u0649"
      lost tag: the Arabic leaves out <b>
        branch:  Arabic g[female] n[one]
        sample:  g=female, n=2
        English: "You and <b>1</b> other"
        Arabic:  "\\u0623\\u0646\\u062a \\u06482 \\u0623\\u062e\\u0631\\u0649"

    4 pairs of messages, 6 problems
    """)
}

// Runs the command with --copies.
import server/scenarios { CommandResult }
import ./main { catalog_of, reported, run, with_copies, with_tags }

test "with --copies, and only then, an untranslated message is reported" with scenarios {
  english = catalog_of([
    ("pay", "Pay now"),
    ("hello", `Hi {who}`),
    ("save", "Save"),
    ("format", "PDF"),
    ("progress", `{done} / {total}`),
    ("language", "العربية"),
    ("space", "Sign in"),
    ("name", `Hi {who}`),
    ("blank", ""),
  ])

  arabic = catalog_of([
    ("pay", "Pay now"),
    ("hello", `Hi {who}`),
    ("save", "حفظ"),
    ("format", "PDF"),
    ("progress", `{done} / {total}`),
    ("language", "العربية"),
    ("space", "Sign in "),
    ("name", `Hi { who }`),
    ("blank", ""),
  ])

  expect run(english, arabic, arguments: with_copies) == reported("""
    "pay"
      untranslated: the Arabic is a copy of the English

    "hello"
      untranslated: the Arabic is a copy of the English

    "format"
      untranslated: the Arabic is a copy of the English

    "name"
      untranslated: the Arabic is a copy of the English

    9 pairs of messages, 4 problems
    """)
  expect run(english, arabic) == CommandResult { stdout: "9 pairs of messages, 0 problems\n" }
}

test "a copy may reorder its branches, and add forms that repeat other" with scenarios {
  english = catalog_of([
    ("filled", `{count, plural, one {# photo} other {# photos}}`),
    ("rewritten", `{count, plural, one {# photo} other {# photos}}`),
    ("begun", `{count, plural, one {# photo} other {# photos}}`),
    ("place", `{place, selectordinal, one {#st} two {#nd} few {#rd} other {#th}}`),
    ("role", `{role, select, admin {Chief} guest {Visitor} other {Member}}`),
    ("swapped", `{role, select, admin {Chief} guest {Visitor} other {Member}}`),
  ])

  arabic = catalog_of([
    (
      "filled",
      `{count, plural, zero {# photos} one {# photo} two {# photos} few {# photos} many {# photos} other {# photos}}`,
    ),
    (
      "rewritten",
      `{count,plural,other{{count} photos}many{# photos}few{# photos}two{# photos}one{{count, number} photo}zero{# photos}}`,
    ),
    (
      "begun",
      `{count, plural, zero {# photos} one {# photo} two {صورتان} few {# photos} many {# photos} other {# photos}}`,
    ),
    ("place", `{place, selectordinal, one {#st} two {#nd} few {#rd} other {#th}}`),
    ("role", `{role, select, guest {Visitor} admin {Chief} other {Member}}`),
    ("swapped", `{role, select, guest {Chief} admin {Visitor} other {Member}}`),
  ])

  expect run(english, arabic, arguments: with_copies) == reported("""
    "filled"
      untranslated: the Arabic is a copy of the English

    "rewritten"
      untranslated: the Arabic is a copy of the English

    "place"
      untranslated: the Arabic is a copy of the English

    "role"
      untranslated: the Arabic is a copy of the English

    6 pairs of messages, 4 problems
    """)
}

test "a copy keeps its other problems, and may be a suggested rename" with scenarios {
  english = catalog_of([
    ("photos", `{count, plural, one {# photo} other {# photos}}`),
    ("cart.checkout", "Pay now"),
    ("broken", `Hi {who`),
    ("alone", "Only here"),
  ])

  arabic = catalog_of([
    (
      "photos",
      `{count, plural, zero {# photos} one {# photo} two {# photos} many {# photos} other {# photos}}`,
    ),
    ("broken", `Hi {who`),
    ("cart.checkoutButton", "Pay now"),
  ])

  expect run(english, arabic, arguments: with_copies) == reported("""
    "photos"
      untranslated: the Arabic is a copy of the English
      missing case: the Arabic has no count[few] branch
        branch:  Arabic count[other]
        sample:  count=3
        English: "3 photos"
        Arabic:  "3 photos"

    "cart.checkout"
      renamed key? its Arabic partner may be "cart.checkoutButton", so it's compared with that
      untranslated: the Arabic is a copy of the English

    "broken"
      not checked: the English is malformed: expected } or a comma, at character 8
      not checked: the Arabic is malformed: expected } or a comma, at character 8

    "alone"
      no partner: this key isn't in the Arabic catalog

    3 pairs of messages, 7 problems
    """)
}

test "a copy comes after a rename and a plain #, and isn't reported if it's not checked"
    with scenarios {
  hash = `{n, plural, other {{g, select, other {# a}}}}`
  clash = `a{n, plural, other {}}{n, select, other {}}`
  unchecked = [("clash", clash), ("place", `{n, selectordinal, other {a}}`)]
  english = catalog_of([("my_key", hash)][..] + unchecked)
  arabic = catalog_of([("myKey", hash)][..] + unchecked)
  expect run(english, arabic, "en cardinal other\nar cardinal other", with_copies) == reported("""
    "my_key"
      renamed key? its Arabic partner may be "myKey", so it's compared with that
      plain #: the English has a # directly in a select, where ICU prints it as it is
      plain #: the Arabic has a # directly in a select, where ICU prints it as it is
      untranslated: the Arabic is a copy of the English

    "clash"
      not checked: n is used both in a select and in a plural

    "place"
      not checked: the table has no ordinal rules for en

    3 pairs of messages, 6 problems
    """)
}

test "--copies works with --tags" with scenarios {
  english = catalog_of([
    ("terms", "Accept the <link>Terms</link>"),
    ("who", `<b>{who}</b><br/>{when, date, short}`),
    ("lines", "One<br/>Two"),
    ("bold", "<b>Pay</b>"),
  ])

  arabic = catalog_of([
    ("terms", "Accept the <link>Terms</link>"),
    ("who", `<b>{who}</b><br/>{when, date, short}`),
    ("lines", "One<br />Two"),
    ("bold", "Pay"),
  ])

  expect run(english, arabic, arguments: "{with_tags} --copies") == reported("""
    "terms"
      untranslated: the Arabic is a copy of the English

    "lines"
      untranslated: the Arabic is a copy of the English

    "bold"
      lost tag: the Arabic leaves out <b>
        branch:  Arabic whole message
        sample:  any values
        English: "<b>Pay</b>"
        Arabic:  "Pay"

    4 pairs of messages, 3 problems
    """)
}

test "--copies works with --cases" with scenarios {
  english = catalog_of([("pay", "Pay now"), ("hello", `Hi {who}`)])

  arabic = catalog_of([("pay", "Pay now"), ("hello", `Hi {who}`)])

  expect run(english, arabic, arguments: "{with_copies} --cases hello") == reported("""
    "hello"
      case: any values
        English: whole message "Hi \{who}"
        Arabic:  whole message "Hi \{who}"
      untranslated: the Arabic is a copy of the English

    1 pair of messages, 1 problem
    """)
}

// Runs the command on messages with a # that ICU prints as it is.
import server/scenarios { CommandResult }
import ./main { arabic_photos, catalog_of, english_photos, reported, run }

test "a # that ICU would print as it is gets reported, and no other" with scenarios {
  english = catalog_of([
    ("hash", english_photos),
    ("named", english_photos),
    ("text", `{gender, select, other {Order #}}`),
    ("quoted", `{count, plural, one {# photo} other {# photos}}`),
  ])

  quoted = `{count, plural, zero {{gender, select, other {لا '#'}}} one {صورة} two {صورتين} `
    + `few {# صور} many {# صورة} other {# صورة}}`
  (hash, named) = (arabic_photos("#"), arabic_photos(`{count}`))
  arabic = catalog_of([
    ("hash", hash),
    ("named", named),
    ("text", `{gender, select, other {طلب #}}`),
    ("quoted", quoted),
  ])

  expect run(english, arabic) == reported("""
    "hash"
      plain #: the Arabic has a # directly in a select, where ICU prints it as it is

    4 pairs of messages, 1 problem
    """)
}

test "with the count written by name, both nestings give the same report" with scenarios {
  by_number = `{count, plural, one {{gender, select, female {She has {count} photo} `
    + `other {He has {count} photo}}} other {{gender, select, female {She has {count} photos} `
    + `other {He has {count} photos}}}}`
  english = each(by_number, english_photos.replace("#", `{count}`))
  arabic = arabic_photos(`{count}`)
  expect run(catalog_of([("a", english)]), catalog_of([("a", arabic)]))
    == CommandResult { stdout: "1 pair of messages, 0 problems\n" }
}

test "a plain # is reported in either language, and is still taken as the count" with scenarios {
  english = `{count, plural, one {{gender, select, female {She has # photo} `
    + `other {He has # photo}}} other {{gender, select, female {She has # photos} `
    + `other {He has # photos}}}}`
  few = `few {{gender, select, female {لديها # صور} other {لديه # صور}}} `
  arabic = arabic_photos("#").replace(few, "")
  expect run(catalog_of([("both", english), ("alone", english)]), catalog_of([("both", arabic)]))
    == reported("""
      "both"
        plain #: the English has a # directly in a select, where ICU prints it as it is
        plain #: the Arabic has a # directly in a select, where ICU prints it as it is
        missing case: the Arabic has no count[few] branch
          branch:  Arabic count[other]
          sample:  count=3, gender=female
          English: "She has 3 photos"
          Arabic:  "\\u0644\\u062f\\u064a\\u0647\\u0627 3 \\u0635\\u0648\\u0631\\u0629"

      "alone"
        no partner: this key isn't in the Arabic catalog
        plain #: the English has a # directly in a select, where ICU prints it as it is

      1 pair of messages, 5 problems
      """)
}

test "a plain # is reported in a message that isn't checked, unless it's malformed" with scenarios {
  plain = `{n, plural, other {{g, select, other {#}}}}`
  ordinal = plain.replace("plural", "selectordinal")
  broken = plain + `{`
  english = catalog_of([("broken", broken), ("clash", plain), ("no_rules", ordinal)])
  arabic =
    catalog_of([("broken", plain), ("clash", `{n, select, other {x}}`), ("noRules", ordinal)])
  expect run(english, arabic, rules: "en cardinal other\nar cardinal other") == reported("""
    "broken"
      not checked: the English is malformed: expected a name, at character 45
      plain #: the Arabic has a # directly in a select, where ICU prints it as it is

    "clash"
      not checked: n is used both in a select and in a plural
      plain #: the English has a # directly in a select, where ICU prints it as it is

    "no_rules"
      renamed key? its Arabic partner may be "noRules", so it's compared with that
      not checked: the table has no ordinal rules for en
      plain #: the English has a # directly in a select, where ICU prints it as it is
      plain #: the Arabic has a # directly in a select, where ICU prints it as it is

    3 pairs of messages, 8 problems
    """)
}

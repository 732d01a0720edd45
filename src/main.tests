// These tests run the real main on a simulated machine.
import server/scenarios { CommandResult, run_command }
import ./fixtures { cldr_text }

fn run(
  english: Str,
  arabic: Str,
  rules: Str = cldr_text,
  arguments: Str = "en ar rules",
) -> CommandResult {
  var outcome = CommandResult {}
  files = [("en", english), ("ar", arabic), ("rules", rules)]
  scenarios.run(
    main,
    autostart: false,
    files: files.map(x => (x.0, x.1.bytes)),
    () => outcome = run_command(arguments),
  )
  outcome
}

fn reported(text: Str) -> CommandResult { CommandResult { exit_code: 1, stdout: "{text}\n" } }

fn refused(reason: Str) -> CommandResult {
  CommandResult { exit_code: 2, stderr: "catalog-match: {reason}\n" }
}

test "catalogs that match" with scenarios {
  expect run(`{}`, `{}`) == CommandResult { stdout: "0 pairs of messages, 0 problems\n" }
  expect run(`{"a": {"b": "Hello"}}`, `{"a.b": "أهلا"}`)
    == CommandResult { stdout: "1 pair of messages, 0 problems\n" }
}

test "lone keys and malformed messages are reported, in ASCII" with scenarios {
  expect run(`{"bye": "Bye", "hi": "Hi"}`, `{"hi": "{اسم", "لا\u001b": ""}`) == reported("""
    "bye"
      no partner: this key isn't in the Arabic catalog

    "hi"
      not checked: the Arabic is malformed: expected } or a comma, at character 5

    "\\u0644\\u0627\\u001b"
      no partner: this key isn't in the English catalog

    1 pair of messages, 3 problems
    """)
}

test "a message is still checked if its partner is missing or malformed" with scenarios {
  expect run(`{"a": "{"}`, `{"a": "\u2067", "zzz": "\u202c"}`) == reported("""
    "a"
      not checked: the English is malformed: expected a name, at character 2
      unclosed direction mark: the Arabic leaves RLI open
        branch:  Arabic whole message
        sample:  any values
        Arabic:  "\\N\{RLI}"

    "zzz"
      no partner: this key isn't in the English catalog
      stray direction mark: the Arabic has a PDF that closes nothing
        branch:  Arabic whole message
        sample:  any values
        Arabic:  "\\N\{PDF}"

    1 pair of messages, 4 problems
    """)
}

test "input that can't be used ends with 2" with scenarios {
  expect run(`{}`, `{}`, arguments: "en gone rules") == refused("gone: no such file or folder")
  expect run(`{}`, `{"لا": 1}`) == refused(`ar: "\u0644\u0627" is neither a message nor a group`)
  expect run(`{}`, `{}`, rules: "") == refused("rules: there are no cardinal rules for en")
  expect run(`{}`, `{}`, arguments: "en ar").exit_code == 2
}

test "an error is in ASCII too, whatever caused it" with scenarios {
  expect run(`{}`, `{}`, arguments: "--لا en ar rules")
    == refused(`unknown option "--\u0644\u0627" (see --help)`)
  expect run(`{}`, `{}`, arguments: "en لا rules")
    == refused(`\u0644\u0627: no such file or folder`)
  expect run(`{}`, `{}`, arguments: "en ar rules --cases \u{2067}")
    == refused(`neither catalog has "\N{RLI}"`)
}

test "--help is in ASCII" with scenarios {
  help = run(`{}`, `{}`, arguments: "--help")
  expect help.exit_code == 0 and help.stdout.starts_with("usage: catalog-match")
  expect help.stdout.bytes.all(byte => byte is ' '..='~' | '\n')
}

test "a message that can't be expanded is reported" with scenarios {
  english = `{"a": "{n, plural, other {}}", "b": "{n, selectordinal, other {}}"}`
  arabic = `{"a": "{n, select, other {}}", "b": "{n, selectordinal, other {}}"}`
  expect run(english, arabic, rules: "en cardinal other\nar cardinal other") == reported("""
    "a"
      not checked: n is used both in a select and in a plural

    "b"
      not checked: the table has no ordinal rules for en

    2 pairs of messages, 2 problems
    """)
}

test "rules that only the Arabic lacks are missed too" with scenarios {
  catalog = `{"a": "{n, selectordinal, other {}}"}`
  rules = "en cardinal other\nen ordinal other\nar cardinal other"
  expect run(catalog, catalog, rules) == reported("""
    "a"
      not checked: the table has no ordinal rules for ar

    1 pair of messages, 1 problem
    """)
}

test "--cases finds a key that only the Arabic has" with scenarios {
  outcome = run(`{}`, `{"a": ""}`, arguments: "en ar rules --cases a")
  expect outcome.exit_code == 1 and outcome.stdout.contains("isn't in the English catalog")
}

test "--cases lists one message's cases" with scenarios {
  english = `{"a": "{who} {n, plural, offset:1 one {+1} other {+#}}", "b": ""}`
  arabic = `{"a": "{who} '{}' {n, plural, offset:1 other {و#}}"}`
  rules = "en cardinal one n = 1\nen cardinal other\nar cardinal other"
  expect run(english, arabic, rules, "en ar rules --cases a").stdout == """
    "a"
      case: n=1
        English: n[other] "\{who} +0"
        Arabic:  n[other] "\{who} \\u007b\\u007d \\u06480"
      case: n=2
        English: n[one] "\{who} +1"
        Arabic:  n[other] "\{who} \\u007b\\u007d \\u06481"

    1 pair of messages, 0 problems\n
    """
  expect run(english, arabic, rules, "en ar rules --cases c") == refused(`neither catalog has "c"`)
}

test "a finding has its branch, a sample and both renderings" with scenarios {
  english = `{"a": "{n, plural, one {# day} other {# days}}"}`
  arabic =
    `{"a": "{n, plural, zero {لا أيام} one {يوم} two {يومان} few {أيام} many {#} other {#}}"}`
  expect run(english, arabic) == reported("""
    "a"
      lost placeholder: the Arabic leaves out \{n}
        branch:  Arabic n[few]
        sample:  n=3
        English: "3 days"
        Arabic:  "\\u0623\\u064a\\u0627\\u0645"

    1 pair of messages, 1 problem
    """)
}

test "a suggested partner is compared too" with scenarios {
  expect run(`{"home.hello": "Hi {who}"}`, `{"homeHello": "Hi"}`) == reported("""
    "home.hello"
      renamed key? its Arabic partner may be "homeHello", so it's compared with that
      lost placeholder: the Arabic leaves out \{who}
        branch:  Arabic whole message
        sample:  any values
        English: "Hi \{who}"
        Arabic:  "Hi"

    1 pair of messages, 2 problems
    """)
}

const example_english: Str = embed "../example/en.json"
const example_arabic: Str = embed "../example/ar.json"
const example_report: Str = embed "../example/report.txt"

test "the example's four mistakes are found, and its different nesting isn't one" with scenarios {
  expect run(example_english, example_arabic)
    == CommandResult { exit_code: 1, stdout: example_report }
}

// Returns a message with gender inside number, in which `count` shows the count.
fn arabic_photos(count: Str) -> Text {
  forms: List<(Str, Text)> = [
    ("zero", "لا صور"),
    ("one", "صورة"),
    ("two", "صورتين"),
    ("few", "{count} صور"),
    ("many", "{count} صورة"),
    ("other", "{count} صورة"),
  ]

  branches = forms.map(((form, photos)) => {
    "{form} \{\{gender, select, female \{لديها {photos}} other \{لديه {photos}}}}"
  })

  "\{count, plural, {branches.join(" ")}}"
}

const english_photos =
  `{gender, select, female {{count, plural, one {She has # photo} other {She has # photos}}} `
    + `other {{count, plural, one {He has # photo} other {He has # photos}}}}`

fn catalog_of(messages: [(Str, Str)]) -> Text {
  "\{{messages.map(((key, source)) => "\"{key}\": \"{source}\"").join(", ")}}"
}

test "a # that ICU would print as it is gets reported, and no other" with scenarios {
  english = catalog_of([
    ("hash", english_photos),
    ("named", english_photos),
    ("text", `{gender, select, other {Order #}}`),
    ("quoted", `{count, plural, one {# photo} other {# photos}}`),
  ])

  quoted = `{count, plural, zero {{gender, select, other {لا '#'}}} one {صورة} two {صورتين} `
    + `few {# صور} many {# صورة} other {# صورة}}`
  (hash, named) = (arabic_photos("#"), arabic_photos(`{count}`))
  arabic = catalog_of([
    ("hash", hash),
    ("named", named),
    ("text", `{gender, select, other {طلب #}}`),
    ("quoted", quoted),
  ])

  expect run(english, arabic) == reported("""
    "hash"
      plain #: the Arabic has a # directly in a select, where ICU prints it as it is

    4 pairs of messages, 1 problem
    """)
}

test "with the count written by name, both nestings give the same report" with scenarios {
  by_number = `{count, plural, one {{gender, select, female {She has {count} photo} `
    + `other {He has {count} photo}}} other {{gender, select, female {She has {count} photos} `
    + `other {He has {count} photos}}}}`
  english = each(by_number, english_photos.replace("#", `{count}`))
  arabic = arabic_photos(`{count}`)
  expect run(catalog_of([("a", english)]), catalog_of([("a", arabic)]))
    == CommandResult { stdout: "1 pair of messages, 0 problems\n" }
}

test "a plain # is reported in either language, and is still taken as the count" with scenarios {
  english = `{count, plural, one {{gender, select, female {She has # photo} `
    + `other {He has # photo}}} other {{gender, select, female {She has # photos} `
    + `other {He has # photos}}}}`
  few = `few {{gender, select, female {لديها # صور} other {لديه # صور}}} `
  arabic = arabic_photos("#").replace(few, "")
  expect run(catalog_of([("both", english), ("alone", english)]), catalog_of([("both", arabic)]))
    == reported("""
      "both"
        plain #: the English has a # directly in a select, where ICU prints it as it is
        plain #: the Arabic has a # directly in a select, where ICU prints it as it is
        missing case: the Arabic has no count[few] branch
          branch:  Arabic count[other]
          sample:  count=3, gender=female
          English: "She has 3 photos"
          Arabic:  "\\u0644\\u062f\\u064a\\u0647\\u0627 3 \\u0635\\u0648\\u0631\\u0629"

      "alone"
        no partner: this key isn't in the Arabic catalog
        plain #: the English has a # directly in a select, where ICU prints it as it is

      1 pair of messages, 5 problems
      """)
}

test "a plain # is reported in a message that isn't checked, unless it's malformed" with scenarios {
  plain = `{n, plural, other {{g, select, other {#}}}}`
  ordinal = plain.replace("plural", "selectordinal")
  broken = plain + `{`
  english = catalog_of([("broken", broken), ("clash", plain), ("no_rules", ordinal)])
  arabic =
    catalog_of([("broken", plain), ("clash", `{n, select, other {x}}`), ("noRules", ordinal)])
  expect run(english, arabic, rules: "en cardinal other\nar cardinal other") == reported("""
    "broken"
      not checked: the English is malformed: expected a name, at character 45
      plain #: the Arabic has a # directly in a select, where ICU prints it as it is

    "clash"
      not checked: n is used both in a select and in a plural
      plain #: the English has a # directly in a select, where ICU prints it as it is

    "no_rules"
      renamed key? its Arabic partner may be "noRules", so it's compared with that
      not checked: the table has no ordinal rules for en
      plain #: the English has a # directly in a select, where ICU prints it as it is
      plain #: the Arabic has a # directly in a select, where ICU prints it as it is

    3 pairs of messages, 8 problems
    """)
}

test "an Arabic message that shows nothing is reported, if the English shows something"
    with scenarios {
  english = `{"pay": "Pay now", "hello": "Hi {who}", "spacer": " ", "write": "Write", `
    + `"who": "Hi {who}"}`
  arabic = `{"pay": "", "hello": " \u200f", "spacer": "", `
    + `"write": "اكتب{gender, select, female {ي} other {}}", "who": "{who}"}`
  expect run(english, arabic) == reported("""
    "pay"
      empty case: the Arabic shows nothing, and the English does
        branch:  Arabic whole message
        sample:  any values
        English: "Pay now"
        Arabic:  ""

    "hello"
      lost placeholder: the Arabic leaves out \{who}
        branch:  Arabic whole message
        sample:  any values
        English: "Hi \{who}"
        Arabic:  " \\N\{RLM}"
      empty case: the Arabic shows nothing, and the English does
        branch:  Arabic whole message
        sample:  any values
        English: "Hi \{who}"
        Arabic:  " \\N\{RLM}"

    5 pairs of messages, 3 problems
    """)
}

test "an unfilled branch is reported, unless the English is blank there too" with scenarios {
  english = catalog_of([
    ("photos", `{count, plural, one {# photo} other {# photos}}`),
    ("shared", english_photos),
    ("badge", `{count, plural, =0 {} one {# photo} other {# photos}}`),
  ])

  rest = `few {# صور} many {# صورة} other {# صورة}}`
  photos = `{count, plural, zero {لا صور} one {صورة} two {} ` + rest
  shared_photos = arabic_photos(`{count}`).replace("لديها صورتين", "")
  badge = `{count, plural, zero {} one {صورة} two {صورتين} ` + rest
  arabic = catalog_of([("photos", photos), ("shared", shared_photos), ("badge", badge)])
  expect run(english, arabic) == reported("""
    "photos"
      empty case: the Arabic shows nothing, and the English does
        branch:  Arabic count[two]
        sample:  count=2
        English: "2 photos"
        Arabic:  ""

    "shared"
      empty case: the Arabic shows nothing, and the English does
        branch:  Arabic count[two] gender[female]
        sample:  count=2, gender=female
        English: "She has 2 photos"
        Arabic:  ""

    3 pairs of messages, 2 problems
    """)
}

test "a message whose key begins with @ is checked, and ARB's notes aren't" with scenarios {
  english = `{"@@locale": "en", "@mention": "Hi {who}", "chat": {"@all": "Everyone"}, `
    + `"title": "Chat", "@title": {"description": "A heading {"}}`
  arabic = `{"@@locale": "ar", "@mention": "أهلا", "chat": {"@all": "الجميع"}, "title": "محادثة"}`
  expect run(english, arabic) == reported("""
    "@mention"
      lost placeholder: the Arabic leaves out \{who}
        branch:  Arabic whole message
        sample:  any values
        English: "Hi \{who}"
        Arabic:  "\\u0623\\u0647\\u0644\\u0627"

    3 pairs of messages, 1 problem
    """)
  expect run(english, arabic, arguments: "en ar rules --cases @mention").exit_code == 1
}

test "a mark that's open at a line break is found, however the choices lie around it"
    with scenarios {
  arabic = catalog_of([
    (
      "nested",
      `\u2067{gender, select, female {أ} other {{role, select, admin {ب} other {ج\n}}}}\u2069`,
    ),
    (
      "row",
      `{gender, select, female {\u2067أ} other {\u2067ب}} {role, select, admin {ج} other {د\n}}\u2069`,
    ),
  ])

  expect run(`{"nested": "Hi", "row": "Hi"}`, arabic) == reported("""
    "nested"
      unclosed direction mark: the Arabic leaves RLI open
        branch:  Arabic gender[other] role[other]
        sample:  gender=other, role=other
        English: "Hi"
        Arabic:  "\\N\{RLI}\\u062c\\n\\N\{PDI}"
      stray direction mark: the Arabic has a PDI that closes nothing
        branch:  Arabic gender[other] role[other]
        sample:  gender=other, role=other
        English: "Hi"
        Arabic:  "\\N\{RLI}\\u062c\\n\\N\{PDI}"

    "row"
      unclosed direction mark: the Arabic leaves RLI open
        branch:  Arabic role[other]
        sample:  gender=female, role=other
        English: "Hi"
        Arabic:  "\\N\{RLI}\\u0623 \\u062f\\n\\N\{PDI}"
      stray direction mark: the Arabic has a PDI that closes nothing
        branch:  Arabic role[other]
        sample:  gender=female, role=other
        English: "Hi"
        Arabic:  "\\N\{RLI}\\u0623 \\u062f\\n\\N\{PDI}"

    2 pairs of messages, 4 problems
    """)
}

test "a missing gender is found where one gender has a choice and the other has text"
    with scenarios {
  english = `{gender, select, female {{role, select, admin {Chief} other {Madam}}} other {Chief}}`
  arabic = `{role, select, admin {رئيس} other {سيد}}`
  expect run(catalog_of([("title", english)]), catalog_of([("title", arabic)])) == reported("""
    "title"
      missing case: the Arabic has no gender[female] branch, and the English does
        branch:  Arabic role[other]
        sample:  gender=female, role=other
        English: "Madam"
        Arabic:  "\\u0633\\u064a\\u062f"

    1 pair of messages, 1 problem
    """)
}

test "a missing gender is found where the genders' own choices only look alike" with scenarios {
  names = `{gender, select, female {{plan, select, top {Chief} other {Chief}}} `
    + `other {{role, select, top {Chief} other {Member}}}}`
  keys = `{gender, select, female {{role, select, admin {Chief} other {Member}}} `
    + `other {{role, select, owner {Member} other {Chief}}}}`
  arabic = catalog_of([
    ("names", `{role, select, top {رئيس} other {عضو}}`),
    ("keys", `{role, select, admin {رئيس} owner {مالك} other {عضو}}`),
  ])

  expect run(catalog_of([("names", names), ("keys", keys)]), arabic) == reported("""
    "names"
      missing case: the Arabic has no gender[female] branch, and the English does
        branch:  Arabic role[other]
        sample:  gender=female, plan=top, role=other
        English: "Chief"
        Arabic:  "\\u0639\\u0636\\u0648"

    "keys"
      missing case: the Arabic has no gender[female] branch, and the English does
        branch:  Arabic role[other]
        sample:  gender=female, role=other
        English: "Member"
        Arabic:  "\\u0639\\u0636\\u0648"

    2 pairs of messages, 2 problems
    """)
}

const with_tags = "en ar rules --tags"

test "with --tags, a rendering tells a tag from a < that's text" with scenarios {
  (english, arabic) = (`{"<a>": "<b >{n}</b> <3 '<i>'"}`, `{"<a>": "<b>x</b>"}`)
  expect run(english, arabic, arguments: with_tags) == reported("""
    "<a>"
      lost placeholder: the Arabic leaves out \{n}
        branch:  Arabic whole message
        sample:  any values
        English: "<b>\{n}</b> \\u003c3 \\u003ci>"
        Arabic:  "<b>x</b>"

    1 pair of messages, 1 problem
    """)
  expect run(english, arabic).stdout.contains(`English: "<b >{n}</b> <3 '<i>'"`)
}

test "without --tags, they're just text" with scenarios {
  english = catalog_of([
    ("terms", "Accept the <terms>Terms</terms> and <privacy>Policy</privacy>"),
    ("lines", "One<br/>Two"),
    ("help", `See <a href=\"/help\">help</a>`),
    ("quote", `'<{who}>'`),
  ])

  arabic = catalog_of([
    ("terms", "اقبل <terms>الشروط</terms> والسياسة"),
    ("lines", "أ<br>ب"),
    ("help", "<b></b>"),
    ("quote", `'<{who}>'`),
  ])

  expect run(english, arabic) == CommandResult { stdout: "4 pairs of messages, 0 problems\n" }
}

test "with --tags, a < may be a tag, text or a mistake" with scenarios {
  english = catalog_of([
    ("less", "1 < 2 <3"),
    ("spaces", "One<br />Two <b >x</b >"),
    ("quoted", "Type '<b>' for <b>bold</b>"),
    ("translated", "<link>Go</link>"),
    ("attribute", `See <a href=\"/help\">help</a>`),
  ])

  arabic = catalog_of([
    ("less", "1 < 2"),
    ("spaces", "أ<br/>ب <b>ج</b>"),
    ("quoted", "اكتب '<b>'"),
    ("translated", "<رابط>هيا</رابط>"),
    ("attribute", "راجع <a>هذا</a"),
  ])

  expect run(english, arabic, arguments: with_tags) == reported("""
    "quoted"
      lost tag: the Arabic leaves out <b>
        branch:  Arabic whole message
        sample:  any values
        English: "Type \\u003cb> for <b>bold</b>"
        Arabic:  "\\u0627\\u0643\\u062a\\u0628 \\u003cb>"

    "translated"
      lost tag: the Arabic leaves out <link>
        branch:  Arabic whole message
        sample:  any values
        English: "<link>Go</link>"
        Arabic:  "\\u003c\\u0631\\u0627\\u0628\\u0637>\\u0647\\u064a\\u0627\\u003c/\\u0631\\u0627\\u0628\\u0637>"

    "attribute"
      not checked: the English is malformed: bad tag, at character 5
      not checked: the Arabic is malformed: bad tag, at character 12

    5 pairs of messages, 4 problems
    """)
}

test "--tags works with --cases" with scenarios {
  english = catalog_of([("write", "<b>Write</b> <3")])

  arabic = catalog_of([("write", `{gender, select, female {<b>اكتبي</b> <3} other {اكتب <3}}`)])

  expect run(english, arabic, arguments: "{with_tags} --cases write") == reported("""
    "write"
      case: gender=female
        English: whole message "<b>Write</b> \\u003c3"
        Arabic:  gender[female] "<b>\\u0627\\u0643\\u062a\\u0628\\u064a</b> \\u003c3"
      case: gender=other
        English: whole message "<b>Write</b> \\u003c3"
        Arabic:  gender[other] "\\u0627\\u0643\\u062a\\u0628 \\u003c3"
      lost tag: the Arabic leaves out <b>
        branch:  Arabic gender[other]
        sample:  gender=other
        English: "<b>Write</b> \\u003c3"
        Arabic:  "\\u0627\\u0643\\u062a\\u0628 \\u003c3"

    1 pair of messages, 1 problem
    """)
}

test "lost and unknown tags are reported" with scenarios {
  english = catalog_of([
    ("terms", "Accept the <terms>Terms</terms> and <privacy>Policy</privacy>"),
    ("order", "<b>New</b> <i>offer</i> <b>now</b>"),
    ("hello", `Hi <b>{who}</b>`),
    ("lines", "One<br/>Two"),
  ])

  arabic = catalog_of([
    ("terms", "اقبل <terms>الشروط</terms> والسياسة"),
    ("order", "<i>عرض</i> <b>جديد</b>"),
    ("hello", "أهلا <B>بك</B>"),
    ("lines", "أ<br>ب"),
  ])

  expect run(english, arabic, arguments: with_tags) == reported("""
    "terms"
      lost tag: the Arabic leaves out <privacy>
        branch:  Arabic whole message
        sample:  any values
        English: "Accept the <terms>Terms</terms> and <privacy>Policy</privacy>"
        Arabic:  "\\u0627\\u0642\\u0628\\u0644 <terms>\\u0627\\u0644\\u0634\\u0631\\u0648\\u0637</terms> \\u0648\\u0627\\u0644\\u0633\\u064a\\u0627\\u0633\\u0629"

    "hello"
      lost placeholder: the Arabic leaves out \{who}
        branch:  Arabic whole message
        sample:  any values
        English: "Hi <b>\{who}</b>"
        Arabic:  "\\u0623\\u0647\\u0644\\u0627 <B>\\u0628\\u0643</B>"
      lost tag: the Arabic leaves out <b>
        branch:  Arabic whole message
        sample:  any values
        English: "Hi <b>\{who}</b>"
        Arabic:  "\\u0623\\u0647\\u0644\\u0627 <B>\\u0628\\u0643</B>"
      unknown tag: the English never uses <B>
        branch:  Arabic whole message
        sample:  any values
        English: "Hi <b>\{who}</b>"
        Arabic:  "\\u0623\\u0647\\u0644\\u0627 <B>\\u0628\\u0643</B>"

    "lines"
      lost tag: the Arabic leaves out <br/>
        branch:  Arabic whole message
        sample:  any values
        English: "One<br/>Two"
        Arabic:  "\\u0623<br>\\u0628"
      unknown tag: the English never uses <br>
        branch:  Arabic whole message
        sample:  any values
        English: "One<br/>Two"
        Arabic:  "\\u0623<br>\\u0628"
      unclosed tag: the Arabic leaves <br> open
        branch:  Arabic whole message
        sample:  any values
        English: "One<br/>Two"
        Arabic:  "\\u0623<br>\\u0628"

    4 pairs of messages, 7 problems
    """)
}

test "unclosed and stray tags are reported in each message" with scenarios {
  english = catalog_of([
    ("crossed", "<b><i>New</i></b>"),
    ("both", "<b>New"),
    ("across", `<b>Write\nnow</b>`),
    ("half", "<b>Write</b>"),
    ("alone", "Done</b>"),
  ])

  arabic = catalog_of([
    ("crossed", "<b><i>جديد</b></i>"),
    ("both", `\u2067<b>جديد`),
    ("across", `{gender, select, female {<b>اكتبي} other {<b>اكتب}}\nالآن</b>`),
    ("half", `{gender, select, female {<b>اكتبي} other {اكتب}}</b>`),
  ])

  expect run(english, arabic, arguments: with_tags) == reported("""
    "crossed"
      unclosed tag: the Arabic leaves <i> open
        branch:  Arabic whole message
        sample:  any values
        English: "<b><i>New</i></b>"
        Arabic:  "<b><i>\\u062c\\u062f\\u064a\\u062f</b></i>"
      stray tag: the Arabic has a </i> that closes nothing
        branch:  Arabic whole message
        sample:  any values
        English: "<b><i>New</i></b>"
        Arabic:  "<b><i>\\u062c\\u062f\\u064a\\u062f</b></i>"

    "both"
      unclosed direction mark: the Arabic leaves RLI open
        branch:  Arabic whole message
        sample:  any values
        English: "<b>New"
        Arabic:  "\\N\{RLI}<b>\\u062c\\u062f\\u064a\\u062f"
      unclosed tag: the English leaves <b> open
        branch:  English whole message
        sample:  any values
        English: "<b>New"
        Arabic:  "\\N\{RLI}<b>\\u062c\\u062f\\u064a\\u062f"
      unclosed tag: the Arabic leaves <b> open
        branch:  Arabic whole message
        sample:  any values
        English: "<b>New"
        Arabic:  "\\N\{RLI}<b>\\u062c\\u062f\\u064a\\u062f"

    "half"
      lost tag: the Arabic leaves out <b>
        branch:  Arabic gender[other]
        sample:  gender=other
        English: "<b>Write</b>"
        Arabic:  "\\u0627\\u0643\\u062a\\u0628</b>"
      stray tag: the Arabic has a </b> that closes nothing
        branch:  Arabic gender[other]
        sample:  gender=other
        English: "<b>Write</b>"
        Arabic:  "\\u0627\\u0643\\u062a\\u0628</b>"

    "alone"
      no partner: this key isn't in the Arabic catalog
      stray tag: the English has a </b> that closes nothing
        branch:  English whole message
        sample:  any values
        English: "Done</b>"

    4 pairs of messages, 9 problems
    """)
}

test "empty tags are reported, before an empty case" with scenarios {
  english = catalog_of([
    ("help", "See <link>help</link>"),
    ("write", "<link>Write</link> now"),
    ("pay", "<b>Pay</b>"),
    ("slot", "<icon></icon> Save"),
    ("logo", "<link><logo/> Home</link>"),
  ])

  arabic = catalog_of([
    ("help", `راجع <link> \u200f</link>المساعدة`),
    ("write", `<link>{gender, select, female {} other {اكتب}}</link> الآن`),
    ("pay", "<b></b>"),
    ("slot", "<icon></icon> حفظ"),
    ("logo", "<link><logo/></link>"),
  ])

  expect run(english, arabic, arguments: with_tags) == reported("""
    "help"
      empty tag: the Arabic shows nothing in <link>, and the English does
        branch:  Arabic whole message
        sample:  any values
        English: "See <link>help</link>"
        Arabic:  "\\u0631\\u0627\\u062c\\u0639 <link> \\N\{RLM}</link>\\u0627\\u0644\\u0645\\u0633\\u0627\\u0639\\u062f\\u0629"

    "write"
      empty tag: the Arabic shows nothing in <link>, and the English does
        branch:  Arabic gender[female]
        sample:  gender=female
        English: "<link>Write</link> now"
        Arabic:  "<link></link> \\u0627\\u0644\\u0622\\u0646"

    "pay"
      empty tag: the Arabic shows nothing in <b>, and the English does
        branch:  Arabic whole message
        sample:  any values
        English: "<b>Pay</b>"
        Arabic:  "<b></b>"
      empty case: the Arabic shows nothing, and the English does
        branch:  Arabic whole message
        sample:  any values
        English: "<b>Pay</b>"
        Arabic:  "<b></b>"

    5 pairs of messages, 4 problems
    """)
}

test "a tag that wraps just a count is excused with it" with scenarios {
  english = catalog_of([
    ("spelled", `{count, plural, one {<b>#</b> photo} other {<b>#</b> photos}}`),
    ("shown", `{count, plural, one {<b>#</b> photo} other {<b>#</b> photos}}`),
    ("few", `{count, plural, one {<b>#</b> photo} other {<b>#</b> photos}}`),
    ("more", `{count, plural, one {<b># photo</b>} other {<b># photos</b>}}`),
  ])

  arabic = catalog_of([
    (
      "spelled",
      `{count, plural, zero {لا صور} one {<b></b>صورة} two {صورتان} few {<b>#</b> صور} many {<b>#</b> صورة} other {<b>#</b> صورة}}`,
    ),
    (
      "shown",
      `{count, plural, zero {لا صور} one {# صورة} two {صورتان} few {<b>#</b> صور} many {<b>#</b> صورة} other {<b>#</b> صورة}}`,
    ),
    (
      "few",
      `{count, plural, zero {لا صور} one {صورة} two {صورتان} few {صور} many {<b>#</b> صورة} other {<b>#</b> صورة}}`,
    ),
    (
      "more",
      `{count, plural, zero {<b>لا صور</b>} one {<b>صورة</b>} two {صورتان} few {<b># صور</b>} many {<b># صورة</b>} other {<b># صورة</b>}}`,
    ),
  ])

  expect run(english, arabic, arguments: with_tags) == reported("""
    "shown"
      lost tag: the Arabic leaves out <b>
        branch:  Arabic count[one]
        sample:  count=1
        English: "<b>1</b> photo"
        Arabic:  "1 \\u0635\\u0648\\u0631\\u0629"

    "few"
      lost placeholder: the Arabic leaves out \{count}
        branch:  Arabic count[few]
        sample:  count=3
        English: "<b>3</b> photos"
        Arabic:  "\\u0635\\u0648\\u0631"
      lost tag: the Arabic leaves out <b>
        branch:  Arabic count[few]
        sample:  count=3
        English: "<b>3</b> photos"
        Arabic:  "\\u0635\\u0648\\u0631"

    "more"
      lost tag: the Arabic leaves out <b>
        branch:  Arabic count[two]
        sample:  count=2
        English: "<b>2 photos</b>"
        Arabic:  "\\u0635\\u0648\\u0631\\u062a\\u0627\\u0646"

    4 pairs of messages, 4 problems
    """)
}

// The Arabic has a link in each case, apart from the feminine dual if it `drops_one`.
fn linked_photos(is_gender_outside: Bool, drops_one: Bool) -> Text {
  forms = [
    ("zero", "لا صور"),
    ("one", "صورة"),
    ("two", "صورتان"),
    ("few", `{count} صور`),
    ("many", `{count} صورة`),
    ("other", `{count} صورة`),
  ]

  cells = forms.map(((form, photos)) => {
    hers: Text = if drops_one and form == "two" { photos } else { "<link>{photos}</link>" }
    ("لديها {hers}", "لديه <link>{photos}</link>")
  })

  if is_gender_outside {
    hers = List.filled_by(forms.size, at => "{forms[at].0} \{{cells[at].0}}").join(" ")
    his = List.filled_by(forms.size, at => "{forms[at].0} \{{cells[at].1}}").join(" ")
    return "\{gender, select, female \{\{count, plural, {hers}}} other \{\{count, plural, {his}}}}"
  }

  branches = List.filled_by(forms.size, at => {
    "{forms[at].0} \{\{gender, select, female \{{cells[at].0}} other \{{cells[at].1}}}}"
  })

  "\{count, plural, {branches.join(" ")}}"
}

fn twenty_plurals(branches: Str) -> Text {
  List.filled_by(20, at => "\{n{at}, plural, {branches}}").join(" ")
}

test "a tag may stand around a choice or inside it, under either nesting or in a row"
    with scenarios {
  link = `<link>{count, plural, one {# photo} other {# photos}}</link>`
  photos = "\{gender, select, female \{She has {link}} other \{He has {link}}}"
  english = catalog_of([
    ("good", photos),
    ("count.first", photos),
    ("gender.first", photos),
    ("row", twenty_plurals(`one {<b># file</b>} other {<b># files</b>}`)),
  ])

  files = `zero {<b>لا ملفات</b>} one {<b>ملف</b>} two {<b>ملفان</b>} few {<b># ملفات</b>} `
    + `many {<b># ملفا</b>} other {<b># ملف</b>}`
  arabic = catalog_of([
    ("good", linked_photos(is_gender_outside: false, drops_one: false)),
    ("count.first", linked_photos(is_gender_outside: false, drops_one: true)),
    ("gender.first", linked_photos(is_gender_outside: true, drops_one: true)),
    ("row", twenty_plurals(files)),
  ])

  expect run(english, arabic, arguments: with_tags) == reported("""
    "count.first"
      lost tag: the Arabic leaves out <link>
        branch:  Arabic count[two] gender[female]
        sample:  count=2, gender=female
        English: "She has <link>2 photos</link>"
        Arabic:  "\\u0644\\u062f\\u064a\\u0647\\u0627 \\u0635\\u0648\\u0631\\u062a\\u0627\\u0646"

    "gender.first"
      lost tag: the Arabic leaves out <link>
        branch:  Arabic count[two] gender[female]
        sample:  count=2, gender=female
        English: "She has <link>2 photos</link>"
        Arabic:  "\\u0644\\u062f\\u064a\\u0647\\u0627 \\u0635\\u0648\\u0631\\u062a\\u0627\\u0646"

    4 pairs of messages, 2 problems
    """)
}

test "tags are checked in a message whose partner is missing or malformed" with scenarios {
  (english, arabic) = (`{"a": "<b c>", "b": "<b>"}`, `{"a": "</b>", "b": "<b/ >", "zzz": "<b>"}`)
  outcome = run(english, arabic, arguments: with_tags)
  expect outcome.exit_code == 1
  expect outcome.stdout.lines().filter(line => not line.starts_with("    ") and line != "") == [
    `"a"`,
    "  not checked: the English is malformed: bad tag, at character 1",
    "  stray tag: the Arabic has a </b> that closes nothing",
    `"b"`,
    "  not checked: the Arabic is malformed: bad tag, at character 1",
    "  unclosed tag: the English leaves <b> open",
    `"zzz"`,
    "  no partner: this key isn't in the English catalog",
    "  unclosed tag: the Arabic leaves <b> open",
    "2 pairs of messages, 6 problems",
  ]
}

test "the tags of one name are excused if each wraps a count that's spelled out" with scenarios {
  english = catalog_of([
    (
      "spelled",
      `{files, plural, one {<b>#</b> file} other {<b>#</b> files}} in {folders, plural, one {<b>#</b> folder} other {<b>#</b> folders}}`,
    ),
    (
      "shown",
      `{files, plural, one {<b>#</b> file} other {<b>#</b> files}} in {folders, plural, one {<b>#</b> folder} other {<b>#</b> folders}}`,
    ),
    ("name", `<b>{who}</b> has {files, plural, one {<b>#</b> file} other {<b>#</b> files}}`),
  ])

  arabic = catalog_of([
    (
      "spelled",
      `{files, plural, zero {لا ملفات} one {ملف} two {ملفان} few {<b>#</b> ملفات} many {<b>#</b> ملفا} other {<b>#</b> ملف}} في {folders, plural, zero {لا مجلدات} one {مجلد} two {مجلدين} few {<b>#</b> مجلدات} many {<b>#</b> مجلدا} other {<b>#</b> مجلد}}`,
    ),
    (
      "shown",
      `{files, plural, zero {<b>لا</b> ملفات} one {<b>ملف</b>} two {ملفان} few {<b>#</b> ملفات} many {<b>#</b> ملفا} other {<b>#</b> ملف}} في {folders, plural, zero {لا مجلدات} one {# مجلد} two {مجلدين} few {<b>#</b> مجلدات} many {<b>#</b> مجلدا} other {<b>#</b> مجلد}}`,
    ),
    (
      "name",
      `لدى {who} {files, plural, zero {<b>لا</b> ملفات} one {<b>ملف</b>} two {ملفان} few {<b>#</b> ملفات} many {<b>#</b> ملفا} other {<b>#</b> ملف}}`,
    ),
  ])

  expect run(english, arabic, arguments: with_tags) == reported("""
    "shown"
      lost tag: the Arabic leaves out <b>
        branch:  Arabic files[two] folders[one]
        sample:  files=2, folders=1
        English: "<b>2</b> files in <b>1</b> folder"
        Arabic:  "\\u0645\\u0644\\u0641\\u0627\\u0646 \\u0641\\u064a 1 \\u0645\\u062c\\u0644\\u062f"

    "name"
      lost tag: the Arabic leaves out <b>
        branch:  Arabic files[two]
        sample:  files=2
        English: "<b>\{who}</b> has <b>2</b> files"
        Arabic:  "\\u0644\\u062f\\u0649 \{who} \\u0645\\u0644\\u0641\\u0627\\u0646"

    3 pairs of messages, 2 problems
    """)
}

const with_copies = "en ar rules --copies"

test "with --copies, and only then, an untranslated message is reported" with scenarios {
  english = catalog_of([
    ("pay", "Pay now"),
    ("hello", `Hi {who}`),
    ("save", "Save"),
    ("format", "PDF"),
    ("progress", `{done} / {total}`),
    ("language", "العربية"),
    ("space", "Sign in"),
    ("name", `Hi {who}`),
    ("blank", ""),
  ])

  arabic = catalog_of([
    ("pay", "Pay now"),
    ("hello", `Hi {who}`),
    ("save", "حفظ"),
    ("format", "PDF"),
    ("progress", `{done} / {total}`),
    ("language", "العربية"),
    ("space", "Sign in "),
    ("name", `Hi { who }`),
    ("blank", ""),
  ])

  expect run(english, arabic, arguments: with_copies) == reported("""
    "pay"
      untranslated: the Arabic is a copy of the English

    "hello"
      untranslated: the Arabic is a copy of the English

    "format"
      untranslated: the Arabic is a copy of the English

    "name"
      untranslated: the Arabic is a copy of the English

    9 pairs of messages, 4 problems
    """)
  expect run(english, arabic) == CommandResult { stdout: "9 pairs of messages, 0 problems\n" }
}

test "a copy may reorder its branches, and add forms that repeat other" with scenarios {
  english = catalog_of([
    ("filled", `{count, plural, one {# photo} other {# photos}}`),
    ("rewritten", `{count, plural, one {# photo} other {# photos}}`),
    ("begun", `{count, plural, one {# photo} other {# photos}}`),
    ("place", `{place, selectordinal, one {#st} two {#nd} few {#rd} other {#th}}`),
    ("role", `{role, select, admin {Chief} guest {Visitor} other {Member}}`),
    ("swapped", `{role, select, admin {Chief} guest {Visitor} other {Member}}`),
  ])

  arabic = catalog_of([
    (
      "filled",
      `{count, plural, zero {# photos} one {# photo} two {# photos} few {# photos} many {# photos} other {# photos}}`,
    ),
    (
      "rewritten",
      `{count,plural,other{{count} photos}many{# photos}few{# photos}two{# photos}one{{count, number} photo}zero{# photos}}`,
    ),
    (
      "begun",
      `{count, plural, zero {# photos} one {# photo} two {صورتان} few {# photos} many {# photos} other {# photos}}`,
    ),
    ("place", `{place, selectordinal, one {#st} two {#nd} few {#rd} other {#th}}`),
    ("role", `{role, select, guest {Visitor} admin {Chief} other {Member}}`),
    ("swapped", `{role, select, guest {Chief} admin {Visitor} other {Member}}`),
  ])

  expect run(english, arabic, arguments: with_copies) == reported("""
    "filled"
      untranslated: the Arabic is a copy of the English

    "rewritten"
      untranslated: the Arabic is a copy of the English

    "place"
      untranslated: the Arabic is a copy of the English

    "role"
      untranslated: the Arabic is a copy of the English

    6 pairs of messages, 4 problems
    """)
}

test "a copy keeps its other problems, and may be a suggested rename" with scenarios {
  english = catalog_of([
    ("photos", `{count, plural, one {# photo} other {# photos}}`),
    ("cart.checkout", "Pay now"),
    ("broken", `Hi {who`),
    ("alone", "Only here"),
  ])

  arabic = catalog_of([
    (
      "photos",
      `{count, plural, zero {# photos} one {# photo} two {# photos} many {# photos} other {# photos}}`,
    ),
    ("broken", `Hi {who`),
    ("cart.checkoutButton", "Pay now"),
  ])

  expect run(english, arabic, arguments: with_copies) == reported("""
    "photos"
      untranslated: the Arabic is a copy of the English
      missing case: the Arabic has no count[few] branch
        branch:  Arabic count[other]
        sample:  count=3
        English: "3 photos"
        Arabic:  "3 photos"

    "cart.checkout"
      renamed key? its Arabic partner may be "cart.checkoutButton", so it's compared with that
      untranslated: the Arabic is a copy of the English

    "broken"
      not checked: the English is malformed: expected } or a comma, at character 8
      not checked: the Arabic is malformed: expected } or a comma, at character 8

    "alone"
      no partner: this key isn't in the Arabic catalog

    3 pairs of messages, 7 problems
    """)
}

test "--copies works with --tags" with scenarios {
  english = catalog_of([
    ("terms", "Accept the <link>Terms</link>"),
    ("who", `<b>{who}</b><br/>{when, date, short}`),
    ("lines", "One<br/>Two"),
    ("bold", "<b>Pay</b>"),
  ])

  arabic = catalog_of([
    ("terms", "Accept the <link>Terms</link>"),
    ("who", `<b>{who}</b><br/>{when, date, short}`),
    ("lines", "One<br />Two"),
    ("bold", "Pay"),
  ])

  expect run(english, arabic, arguments: "{with_tags} --copies") == reported("""
    "terms"
      untranslated: the Arabic is a copy of the English

    "lines"
      untranslated: the Arabic is a copy of the English

    "bold"
      lost tag: the Arabic leaves out <b>
        branch:  Arabic whole message
        sample:  any values
        English: "<b>Pay</b>"
        Arabic:  "Pay"

    4 pairs of messages, 3 problems
    """)
}

test "--copies works with --cases" with scenarios {
  english = catalog_of([("pay", "Pay now"), ("hello", `Hi {who}`)])

  arabic = catalog_of([("pay", "Pay now"), ("hello", `Hi {who}`)])

  expect run(english, arabic, arguments: "{with_copies} --cases hello") == reported("""
    "hello"
      case: any values
        English: whole message "Hi \{who}"
        Arabic:  whole message "Hi \{who}"
      untranslated: the Arabic is a copy of the English

    1 pair of messages, 1 problem
    """)
}

test "a copy comes after a rename and a plain #, and isn't reported if it's not checked"
    with scenarios {
  hash = `{n, plural, other {{g, select, other {# a}}}}`
  clash = `a{n, plural, other {}}{n, select, other {}}`
  unchecked = [("clash", clash), ("place", `{n, selectordinal, other {a}}`)]
  english = catalog_of([("my_key", hash)][..] + unchecked)
  arabic = catalog_of([("myKey", hash)][..] + unchecked)
  expect run(english, arabic, "en cardinal other\nar cardinal other", with_copies) == reported("""
    "my_key"
      renamed key? its Arabic partner may be "myKey", so it's compared with that
      plain #: the English has a # directly in a select, where ICU prints it as it is
      plain #: the Arabic has a # directly in a select, where ICU prints it as it is
      untranslated: the Arabic is a copy of the English

    "clash"
      not checked: n is used both in a select and in a plural

    "place"
      not checked: the table has no ordinal rules for en

    3 pairs of messages, 6 problems
    """)
}

const you_and_others =
  `{n, plural, offset:1 =0 {Nobody} =1 {You} one {You and # other} other {You and # others}}`

// `count` is how the forms for many numbers show theirs.
fn arabic_others(one: Str, two: Str = "أنت وآخران", count: Str = "#", total: Str = "") -> Text {
  "\{n, plural, offset:1 =0 \{لا أحد} =1 \{أنت} one \{{one}{total}} two \{{two}{total}} "
    + "few \{أنت و{count} آخرين{total}} many \{أنت و{count} آخر{total}} "
    + "other \{أنت و{count} آخر{total}}}"
}

test "a branch for one number may not show the count with the wrong offset" with scenarios {
  with_total = you_and_others.replace("other}", `other ({n})}`).replace("others}", `others ({n})}`)
  english = catalog_of([
    ("wrong", you_and_others),
    ("spelled", you_and_others),
    ("total", with_total),
    ("both", you_and_others),
    ("spelled and total", you_and_others),
    ("date", you_and_others),
    ("reverse", `{n, plural, one {# file} other {# files}}`),
  ])

  files = `{n, plural, offset:1 =0 {لا ملفات} =1 {# ملف} one {ملفان} two {{n} ملفات} `
    + `few {{n} ملفات} many {{n} ملفا} other {{n} ملف}}`
  arabic = catalog_of([
    ("wrong", arabic_others(`أنت و{n} آخر`, two: `أنت و{n, number} آخران`)),
    ("spelled", arabic_others("أنت وآخر")),
    ("total", arabic_others("أنت وآخر", total: ` ({n})`)),
    ("both", arabic_others(`أنت و# آخر ({n})`)),
    ("spelled and total", arabic_others(`أنت وآخر ({n})`)),
    ("date", arabic_others(`أنت وآخر {n, date}`)),
    ("reverse", files),
  ])

  expect run(english, arabic) == reported("""
    "wrong"
      lost placeholder: the Arabic leaves out \{n - 1}
        branch:  Arabic n[one]
        sample:  n=2
        English: "You and 1 other"
        Arabic:  "\\u0623\\u0646\\u062a \\u06482 \\u0622\\u062e\\u0631"
      lost placeholder: the Arabic leaves out \{n - 1}
        branch:  Arabic n[two]
        sample:  n=3
        English: "You and 2 others"
        Arabic:  "\\u0623\\u0646\\u062a \\u06483 \\u0622\\u062e\\u0631\\u0627\\u0646"

    "spelled and total"
      lost placeholder: the Arabic leaves out \{n - 1}
        branch:  Arabic n[one]
        sample:  n=2
        English: "You and 1 other"
        Arabic:  "\\u0623\\u0646\\u062a \\u0648\\u0622\\u062e\\u0631 (2)"

    "reverse"
      lost placeholder: the Arabic leaves out \{n}
        branch:  Arabic n[=1]
        sample:  n=1
        English: "1 file"
        Arabic:  "0 \\u0645\\u0644\\u0641"

    7 pairs of messages, 4 problems
    """)
}

test "nor is its tag excused then, however gender and number are nested" with scenarios {
  keys = ["spelled", "wrong", "gender outside", "gender inside"]
  bold = you_and_others.replace("#", "<b>#</b>")
  english = catalog_of(keys[..].map(key => (key, bold[..])))

  others = arabic_others("@", count: "<b>#</b>")
  (hers, spelled) = (`أنت و{n} أخرى`, others.replace("@", "أنت وآخر"))
  gender_inside = `{n, plural, offset:1 =0 {{g, select, female {لا أحد} other {لا أحد}}} `
    + `=1 {{g, select, female {أنت} other {أنت}}} `
    + `one {{g, select, female {أنت و{n} أخرى} other {أنت وآخر}}} `
    + `two {{g, select, female {أنت وآخران} other {أنت وآخران}}} `
    + `few {أنت و<b>#</b> آخرين} many {أنت و<b>#</b> آخر} other {أنت و<b>#</b> آخر}}`
  arabic = catalog_of([
    ("spelled", spelled),
    ("wrong", others.replace("@", `أنت و{n} آخر`)),
    ("gender outside", "\{g, select, female \{{others.replace("@", hers)}} other \{{spelled}}}"),
    ("gender inside", gender_inside),
  ])

  expect run(english, arabic, arguments: with_tags) == reported("""
    "wrong"
      lost placeholder: the Arabic leaves out \{n - 1}
        branch:  Arabic n[one]
        sample:  n=2
        English: "You and <b>1</b> other"
        Arabic:  "\\u0623\\u0646\\u062a \\u06482 \\u0622\\u062e\\u0631"
      lost tag: the Arabic leaves out <b>
        branch:  Arabic n[one]
        sample:  n=2
        English: "You and <b>1</b> other"
        Arabic:  "\\u0623\\u0646\\u062a \\u06482 \\u0622\\u062e\\u0631"

    "gender outside"
      lost placeholder: the Arabic leaves out \{n - 1}
        branch:  Arabic g[female] n[one]
        sample:  g=female, n=2
        English: "You and <b>1</b> other"
        Arabic:  "\\u0623\\u0646\\u062a \\u06482 \\u0623\\u062e\\u0631\\u0649"
      lost tag: the Arabic leaves out <b>
        branch:  Arabic g[female] n[one]
        sample:  g=female, n=2
        English: "You and <b>1</b> other"
        Arabic:  "\\u0623\\u0646\\u062a \\u06482 \\u0623\\u062e\\u0631\\u0649"

    "gender inside"
      lost placeholder: the Arabic leaves out \{n - 1}
        branch:  Arabic g[female] n[one]
        sample:  g=female, n=2
        English: "You and <b>1</b> other"
        Arabic:  "\\u0623\\u0646\\u062a \\u06482 \\u0623\\u062e\\u0631\\u0649"
      lost tag: the Arabic leaves out <b>
        branch:  Arabic g[female] n[one]
        sample:  g=female, n=2
        English: "You and <b>1</b> other"
        Arabic:  "\\u0623\\u0646\\u062a \\u06482 \\u0623\\u062e\\u0631\\u0649"

    4 pairs of messages, 6 problems
    """)
}

const english_files = `{"files": "{n, plural, one {# file} other {# files}}"}`

const cut_table = "en cardinal one i = 1 and v = 0\nen cardinal other\n"
  + "ar cardinal zero n = 0\nar cardinal one n = 1\nar cardinal two n = 2\n"

test "a table that's cut short is refused" with scenarios {
  arabic = `{"files": "{n, plural, zero {لا ملفات} one {ملف} two {ملفان} other {# ملف}}"}`
  expect run(english_files, arabic, cut_table) == refused("rules: ar cardinal has no other row")
}

test "the other row may stand anywhere, and a kind with no rows needs none" with scenarios {
  arabic =
    `{"files": "{n, plural, zero {لا ملفات} one {ملف} two {ملفان} many {# ملفا} other {# ملف}}"}`
  rules = "ar cardinal other\n{cut_table}"
    + "ar cardinal few n % 100 = 3..10\nar cardinal many n % 100 = 11..99\n"
  expect run(english_files, arabic, rules) == reported("""
    "files"
      missing case: the Arabic has no n[few] branch
        branch:  Arabic n[other]
        sample:  n=3
        English: "3 files"
        Arabic:  "3 \\u0645\\u0644\\u0641"

    1 pair of messages, 1 problem
    """)
}

// Returns the choice twenty times, with n1 to n20 for `nK`. The third may be another one.
fn row_of(choice: Str, third: Str? = none) -> Text {
  choices = List.filled_by(20, at => if at == 2 { third else choice } else { choice })
  List.filled_by(20, at => choices[at].replace("nK", "n{at + 1}")).join(", ")
}

// Runs with and without --tags and --copies.
fn run_rows(english: [(Str, Str)], arabic: [(Str, Str)]) -> CommandResult {
  arguments = each("en ar rules", with_tags, with_copies, "{with_tags} --copies")
  run(catalog_of(english), catalog_of(arabic), arguments: arguments)
}

const files_in_english = `{nK, plural, one {# file} other {# files}}`

const files_in_arabic =
  `{nK, plural, zero {لا ملفات} one {ملف} two {ملفان} few {# ملفات} many {# ملفا} other {# ملف}}`

const pages_in_english = `{total, plural, one {# page} other {# pages}}`

const pages_in_arabic = `{total, plural, zero {لا صفحات} one {صفحة} two {صفحتين} few {# صفحات} `
  + `many {# صفحة} other {# صفحة}}`

// Adds the words to the end of each of the plural's branches.
fn with_ending(plural: Str, words: Str) -> Text {
  plural.trim_suffix("}").replace("}", "{words}}") + "}"
}

fn english_pages() -> Text { with_ending(files_in_english, " on {pages_in_english}") }
fn arabic_pages() -> Text { with_ending(files_in_arabic, " في {pages_in_arabic}") }

fn clause(words: Str) -> Text { "\{nK, select, true \{{words}} other \{}}" }

test "a correct row may hold a plural by one count in every branch" with scenarios {
  expect run_rows(
    [("pages", row_of(english_pages())), ("clauses", row_of(clause(pages_in_english)))],
    [("pages", row_of(arabic_pages())), ("clauses", row_of(clause(pages_in_arabic)))],
  ) == CommandResult { stdout: "2 pairs of messages, 0 problems\n" }
}

fn english_one(words: Str) -> Text { files_in_english.replace(`one {# file}`, "one \{{words}}") }
fn arabic_one(words: Str) -> Text { files_in_arabic.replace(`one {ملف}`, "one \{{words}}") }

test "or a name or a gender in just one branch" with scenarios {
  expect run_rows(
    [
      ("who", row_of(english_one(`a file from {who}`))),
      ("gender", row_of(english_one(`{g, select, female {her file} other {his file}}`))),
      ("who at zero", row_of(files_in_english.replace("one ", `=0 {none from {who}} one `))),
    ],
    [
      ("who", row_of(arabic_one(`ملف من {who}`))),
      ("gender", row_of(arabic_one(`{g, select, female {ملفها} other {ملفه}}`))),
      ("who at zero", row_of(files_in_arabic.replace("لا ملفات", `لا ملفات من {who}`))),
    ],
  ) == CommandResult { stdout: "3 pairs of messages, 0 problems\n" }
}

const zero_counts = "n1=0, n10=0, n11=0, n12=0, n13=0, n14=0, n15=0, n16=0, n17=0, n18=0, n19=0, "
  + "n2=0, n20=0, n3=0, n4=0, n5=0, n6=0, n7=0, n8=0, n9=0"

const no_files = `\u0644\u0627 \u0645\u0644\u0641\u0627\u062a`

test "one count that's lost from such a row is found" with scenarios {
  (who, pages) = (arabic_one(`ملف من {who}`), arabic_pages())
  sample = zero_counts.replace("n3=0", "n3=3")
  files = `\u0645\u0644\u0641\u0627\u062a`
  on_no_pages = ` \u0641\u064a \u0644\u0627 \u0635\u0641\u062d\u0627\u062a`
  expect run_rows(
    [("who", row_of(english_one(`a file from {who}`))), ("pages", row_of(english_pages()))],
    [
      ("who", row_of(who, third: who.replace("# ملفات", "ملفات"))),
      ("pages", row_of(pages, third: pages.replace("# ملفات", "ملفات"))),
    ],
  )
    == reported("""
      "who"
        lost placeholder: the Arabic leaves out \{n3}
          branch:  Arabic n3[few]
          sample:  {sample}
          English: "{row_of("0 files", third: "3 files")}"
          Arabic:  "{row_of(no_files, third: files)}"

      "pages"
        lost placeholder: the Arabic leaves out \{n3}
          branch:  Arabic n3[few]
          sample:  {sample}, total=0
          English: "{row_of("0 files on 0 pages", third: "3 files on 0 pages")}"
          Arabic:  "{row_of(no_files + on_no_pages, third: files + on_no_pages)}"

      2 pairs of messages, 2 problems
      """)
}

test "a select that's missing from both ends of a correct row is one problem" with scenarios {
  english = `{urgent, select, true {Urgent: } other {}}`
    + row_of(files_in_english)
    + `{urgent, select, true {!} other {.}}`
  expect run_rows([("urgent", english)], [("urgent", row_of(files_in_arabic) + ".")])
    == reported("""
      "urgent"
        missing case: the Arabic has no urgent[true] branch, and the English does
          branch:  Arabic whole message
          sample:  {zero_counts}, urgent=true
          English: "Urgent: {row_of("0 files")}!"
          Arabic:  "{row_of(no_files)}."

      1 pair of messages, 1 problem
      """)
}

// Runs the command on messages with tags.
import server/scenarios { CommandResult }
import ./fixtures { row_of }
import ./main { catalog_of, reported, run, with_tags }

// The Arabic has a link in each case, apart from the feminine dual if it `drops_one`.
fn linked_photos(is_gender_outside: Bool, drops_one: Bool) -> Text {
  forms = [
    ("zero", "لا صور"),
    ("one", "صورة"),
    ("two", "صورتان"),
    ("few", `{count} صور`),
    ("many", `{count} صورة`),
    ("other", `{count} صورة`),
  ]

  cells = forms.map(((form, photos)) => {
    hers: Text = if drops_one and form == "two" { photos } else { "<link>{photos}</link>" }
    ("لديها {hers}", "لديه <link>{photos}</link>")
  })

  if is_gender_outside {
    hers = List.filled_by(forms.size, at => "{forms[at].0} \{{cells[at].0}}").join(" ")
    his = List.filled_by(forms.size, at => "{forms[at].0} \{{cells[at].1}}").join(" ")
    return "\{gender, select, female \{\{count, plural, {hers}}} other \{\{count, plural, {his}}}}"
  }

  branches = List.filled_by(forms.size, at => {
    "{forms[at].0} \{\{gender, select, female \{{cells[at].0}} other \{{cells[at].1}}}}"
  })

  "\{count, plural, {branches.join(" ")}}"
}

test "without --tags, tags are just text" with scenarios {
  english = catalog_of([
    ("terms", "Accept the <terms>Terms</terms> and <privacy>Policy</privacy>"),
    ("lines", "One<br/>Two"),
    ("help", `See <a href=\"/help\">help</a>`),
    ("quote", `'<{who}>'`),
  ])

  arabic = catalog_of([
    ("terms", "اقبل <terms>الشروط</terms> والسياسة"),
    ("lines", "أ<br>ب"),
    ("help", "<b></b>"),
    ("quote", `'<{who}>'`),
  ])

  expect run(english, arabic) == CommandResult { stdout: "4 pairs of messages, 0 problems\n" }
}

test "with --tags, a < may be a tag, text or a mistake" with scenarios {
  english = catalog_of([
    ("less", "1 < 2 <3"),
    ("spaces", "One<br />Two <b >x</b >"),
    ("quoted", "Type '<b>' for <b>bold</b>"),
    ("translated", "<link>Go</link>"),
    ("attribute", `See <a href=\"/help\">help</a>`),
  ])

  arabic = catalog_of([
    ("less", "1 < 2"),
    ("spaces", "أ<br/>ب <b>ج</b>"),
    ("quoted", "اكتب '<b>'"),
    ("translated", "<رابط>هيا</رابط>"),
    ("attribute", "راجع <a>هذا</a"),
  ])

  expect run(english, arabic, arguments: with_tags) == reported("""
    "quoted"
      lost tag: the Arabic leaves out <b>
        branch:  Arabic whole message
        sample:  any values
        English: "Type \\u003cb> for <b>bold</b>"
        Arabic:  "\\u0627\\u0643\\u062a\\u0628 \\u003cb>"

    "translated"
      lost tag: the Arabic leaves out <link>
        branch:  Arabic whole message
        sample:  any values
        English: "<link>Go</link>"
        Arabic:  "\\u003c\\u0631\\u0627\\u0628\\u0637>\\u0647\\u064a\\u0627\\u003c/\\u0631\\u0627\\u0628\\u0637>"

    "attribute"
      not checked: the English is malformed: bad tag, at character 5
      not checked: the Arabic is malformed: bad tag, at character 12

    5 pairs of messages, 4 problems
    """)
}

test "with --tags, a rendering tells a tag from a < that's text" with scenarios {
  (english, arabic) = (`{"<a>": "<b >{n}</b> <3 '<i>'"}`, `{"<a>": "<b>x</b>"}`)
  expect run(english, arabic, arguments: with_tags) == reported("""
    "<a>"
      lost placeholder: the Arabic leaves out \{n}
        branch:  Arabic whole message
        sample:  any values
        English: "<b>\{n}</b> \\u003c3 \\u003ci>"
        Arabic:  "<b>x</b>"

    1 pair of messages, 1 problem
    """)
  expect run(english, arabic).stdout.contains(`English: "<b >{n}</b> <3 '<i>'"`)
}

test "--tags works with --cases" with scenarios {
  english = catalog_of([("write", "<b>Write</b> <3")])

  arabic = catalog_of([("write", `{gender, select, female {<b>اكتبي</b> <3} other {اكتب <3}}`)])

  expect run(english, arabic, arguments: "{with_tags} --cases write") == reported("""
    "write"
      case: gender=female
        English: whole message "<b>Write</b> \\u003c3"
        Arabic:  gender[female] "<b>\\u0627\\u0643\\u062a\\u0628\\u064a</b> \\u003c3"
      case: gender=other
        English: whole message "<b>Write</b> \\u003c3"
        Arabic:  gender[other] "\\u0627\\u0643\\u062a\\u0628 \\u003c3"
      lost tag: the Arabic leaves out <b>
        branch:  Arabic gender[other]
        sample:  gender=other
        English: "<b>Write</b> \\u003c3"
        Arabic:  "\\u0627\\u0643\\u062a\\u0628 \\u003c3"

    1 pair of messages, 1 problem
    """)
}

test "lost and unknown tags are reported" with scenarios {
  english = catalog_of([
    ("terms", "Accept the <terms>Terms</terms> and <privacy>Policy</privacy>"),
    ("order", "<b>New</b> <i>offer</i> <b>now</b>"),
    ("hello", `Hi <b>{who}</b>`),
    ("lines", "One<br/>Two"),
  ])

  arabic = catalog_of([
    ("terms", "اقبل <terms>الشروط</terms> والسياسة"),
    ("order", "<i>عرض</i> <b>جديد</b>"),
    ("hello", "أهلا <B>بك</B>"),
    ("lines", "أ<br>ب"),
  ])

  expect run(english, arabic, arguments: with_tags) == reported("""
    "terms"
      lost tag: the Arabic leaves out <privacy>
        branch:  Arabic whole message
        sample:  any values
        English: "Accept the <terms>Terms</terms> and <privacy>Policy</privacy>"
        Arabic:  "\\u0627\\u0642\\u0628\\u0644 <terms>\\u0627\\u0644\\u0634\\u0631\\u0648\\u0637</terms> \\u0648\\u0627\\u0644\\u0633\\u064a\\u0627\\u0633\\u0629"

    "hello"
      lost placeholder: the Arabic leaves out \{who}
        branch:  Arabic whole message
        sample:  any values
        English: "Hi <b>\{who}</b>"
        Arabic:  "\\u0623\\u0647\\u0644\\u0627 <B>\\u0628\\u0643</B>"
      lost tag: the Arabic leaves out <b>
        branch:  Arabic whole message
        sample:  any values
        English: "Hi <b>\{who}</b>"
        Arabic:  "\\u0623\\u0647\\u0644\\u0627 <B>\\u0628\\u0643</B>"
      unknown tag: the English never uses <B>
        branch:  Arabic whole message
        sample:  any values
        English: "Hi <b>\{who}</b>"
        Arabic:  "\\u0623\\u0647\\u0644\\u0627 <B>\\u0628\\u0643</B>"

    "lines"
      lost tag: the Arabic leaves out <br/>
        branch:  Arabic whole message
        sample:  any values
        English: "One<br/>Two"
        Arabic:  "\\u0623<br>\\u0628"
      unknown tag: the English never uses <br>
        branch:  Arabic whole message
        sample:  any values
        English: "One<br/>Two"
        Arabic:  "\\u0623<br>\\u0628"
      unclosed tag: the Arabic leaves <br> open
        branch:  Arabic whole message
        sample:  any values
        English: "One<br/>Two"
        Arabic:  "\\u0623<br>\\u0628"

    4 pairs of messages, 7 problems
    """)
}

test "unclosed and stray tags are reported in each message" with scenarios {
  english = catalog_of([
    ("crossed", "<b><i>New</i></b>"),
    ("both", "<b>New"),
    ("across", `<b>Write\nnow</b>`),
    ("half", "<b>Write</b>"),
    ("alone", "Done</b>"),
  ])

  arabic = catalog_of([
    ("crossed", "<b><i>جديد</b></i>"),
    ("both", `\u2067<b>جديد`),
    ("across", `{gender, select, female {<b>اكتبي} other {<b>اكتب}}\nالآن</b>`),
    ("half", `{gender, select, female {<b>اكتبي} other {اكتب}}</b>`),
  ])

  expect run(english, arabic, arguments: with_tags) == reported("""
    "crossed"
      unclosed tag: the Arabic leaves <i> open
        branch:  Arabic whole message
        sample:  any values
        English: "<b><i>New</i></b>"
        Arabic:  "<b><i>\\u062c\\u062f\\u064a\\u062f</b></i>"
      stray tag: the Arabic has a </i> that closes nothing
        branch:  Arabic whole message
        sample:  any values
        English: "<b><i>New</i></b>"
        Arabic:  "<b><i>\\u062c\\u062f\\u064a\\u062f</b></i>"

    "both"
      unclosed direction mark: the Arabic leaves RLI open
        branch:  Arabic whole message
        sample:  any values
        English: "<b>New"
        Arabic:  "\\N\{RLI}<b>\\u062c\\u062f\\u064a\\u062f"
      unclosed tag: the English leaves <b> open
        branch:  English whole message
        sample:  any values
        English: "<b>New"
        Arabic:  "\\N\{RLI}<b>\\u062c\\u062f\\u064a\\u062f"
      unclosed tag: the Arabic leaves <b> open
        branch:  Arabic whole message
        sample:  any values
        English: "<b>New"
        Arabic:  "\\N\{RLI}<b>\\u062c\\u062f\\u064a\\u062f"

    "half"
      lost tag: the Arabic leaves out <b>
        branch:  Arabic gender[other]
        sample:  gender=other
        English: "<b>Write</b>"
        Arabic:  "\\u0627\\u0643\\u062a\\u0628</b>"
      stray tag: the Arabic has a </b> that closes nothing
        branch:  Arabic gender[other]
        sample:  gender=other
        English: "<b>Write</b>"
        Arabic:  "\\u0627\\u0643\\u062a\\u0628</b>"

    "alone"
      no partner: this key isn't in the Arabic catalog
      stray tag: the English has a </b> that closes nothing
        branch:  English whole message
        sample:  any values
        English: "Done</b>"

    4 pairs of messages, 9 problems
    """)
}

test "tags are checked in a message whose partner is missing or malformed" with scenarios {
  (english, arabic) = (`{"a": "<b c>", "b": "<b>"}`, `{"a": "</b>", "b": "<b/ >", "zzz": "<b>"}`)
  outcome = run(english, arabic, arguments: with_tags)
  expect outcome.exit_code == 1
  expect outcome.stdout.lines().filter(line => not line.starts_with("    ") and line != "") == [
    `"a"`,
    "  not checked: the English is malformed: bad tag, at character 1",
    "  stray tag: the Arabic has a </b> that closes nothing",
    `"b"`,
    "  not checked: the Arabic is malformed: bad tag, at character 1",
    "  unclosed tag: the English leaves <b> open",
    `"zzz"`,
    "  no partner: this key isn't in the English catalog",
    "  unclosed tag: the Arabic leaves <b> open",
    "2 pairs of messages, 6 problems",
  ]
}

test "empty tags are reported, before an empty case" with scenarios {
  english = catalog_of([
    ("help", "See <link>help</link>"),
    ("write", "<link>Write</link> now"),
    ("pay", "<b>Pay</b>"),
    ("slot", "<icon></icon> Save"),
    ("logo", "<link><logo/> Home</link>"),
  ])

  arabic = catalog_of([
    ("help", `راجع <link> \u200f</link>المساعدة`),
    ("write", `<link>{gender, select, female {} other {اكتب}}</link> الآن`),
    ("pay", "<b></b>"),
    ("slot", "<icon></icon> حفظ"),
    ("logo", "<link><logo/></link>"),
  ])

  expect run(english, arabic, arguments: with_tags) == reported("""
    "help"
      empty tag: the Arabic shows nothing in <link>, and the English does
        branch:  Arabic whole message
        sample:  any values
        English: "See <link>help</link>"
        Arabic:  "\\u0631\\u0627\\u062c\\u0639 <link> \\N\{RLM}</link>\\u0627\\u0644\\u0645\\u0633\\u0627\\u0639\\u062f\\u0629"

    "write"
      empty tag: the Arabic shows nothing in <link>, and the English does
        branch:  Arabic gender[female]
        sample:  gender=female
        English: "<link>Write</link> now"
        Arabic:  "<link></link> \\u0627\\u0644\\u0622\\u0646"

    "pay"
      empty tag: the Arabic shows nothing in <b>, and the English does
        branch:  Arabic whole message
        sample:  any values
        English: "<b>Pay</b>"
        Arabic:  "<b></b>"
      empty case: the Arabic shows nothing, and the English does
        branch:  Arabic whole message
        sample:  any values
        English: "<b>Pay</b>"
        Arabic:  "<b></b>"

    5 pairs of messages, 4 problems
    """)
}

test "a tag that wraps just a count is excused with it" with scenarios {
  english = catalog_of([
    ("spelled", `{count, plural, one {<b>#</b> photo} other {<b>#</b> photos}}`),
    ("shown", `{count, plural, one {<b>#</b> photo} other {<b>#</b> photos}}`),
    ("few", `{count, plural, one {<b>#</b> photo} other {<b>#</b> photos}}`),
    ("more", `{count, plural, one {<b># photo</b>} other {<b># photos</b>}}`),
  ])

  arabic = catalog_of([
    (
      "spelled",
      `{count, plural, zero {لا صور} one {<b></b>صورة} two {صورتان} few {<b>#</b> صور} many {<b>#</b> صورة} other {<b>#</b> صورة}}`,
    ),
    (
      "shown",
      `{count, plural, zero {لا صور} one {# صورة} two {صورتان} few {<b>#</b> صور} many {<b>#</b> صورة} other {<b>#</b> صورة}}`,
    ),
    (
      "few",
      `{count, plural, zero {لا صور} one {صورة} two {صورتان} few {صور} many {<b>#</b> صورة} other {<b>#</b> صورة}}`,
    ),
    (
      "more",
      `{count, plural, zero {<b>لا صور</b>} one {<b>صورة</b>} two {صورتان} few {<b># صور</b>} many {<b># صورة</b>} other {<b># صورة</b>}}`,
    ),
  ])

  expect run(english, arabic, arguments: with_tags) == reported("""
    "shown"
      lost tag: the Arabic leaves out <b>
        branch:  Arabic count[one]
        sample:  count=1
        English: "<b>1</b> photo"
        Arabic:  "1 \\u0635\\u0648\\u0631\\u0629"

    "few"
      lost placeholder: the Arabic leaves out \{count}
        branch:  Arabic count[few]
        sample:  count=3
        English: "<b>3</b> photos"
        Arabic:  "\\u0635\\u0648\\u0631"
      lost tag: the Arabic leaves out <b>
        branch:  Arabic count[few]
        sample:  count=3
        English: "<b>3</b> photos"
        Arabic:  "\\u0635\\u0648\\u0631"

    "more"
      lost tag: the Arabic leaves out <b>
        branch:  Arabic count[two]
        sample:  count=2
        English: "<b>2 photos</b>"
        Arabic:  "\\u0635\\u0648\\u0631\\u062a\\u0627\\u0646"

    4 pairs of messages, 4 problems
    """)
}

test "the tags of one name are excused if each wraps a count that's spelled out" with scenarios {
  english = catalog_of([
    (
      "spelled",
      `{files, plural, one {<b>#</b> file} other {<b>#</b> files}} in {folders, plural, one {<b>#</b> folder} other {<b>#</b> folders}}`,
    ),
    (
      "shown",
      `{files, plural, one {<b>#</b> file} other {<b>#</b> files}} in {folders, plural, one {<b>#</b> folder} other {<b>#</b> folders}}`,
    ),
    ("name", `<b>{who}</b> has {files, plural, one {<b>#</b> file} other {<b>#</b> files}}`),
  ])

  arabic = catalog_of([
    (
      "spelled",
      `{files, plural, zero {لا ملفات} one {ملف} two {ملفان} few {<b>#</b> ملفات} many {<b>#</b> ملفا} other {<b>#</b> ملف}} في {folders, plural, zero {لا مجلدات} one {مجلد} two {مجلدين} few {<b>#</b> مجلدات} many {<b>#</b> مجلدا} other {<b>#</b> مجلد}}`,
    ),
    (
      "shown",
      `{files, plural, zero {<b>لا</b> ملفات} one {<b>ملف</b>} two {ملفان} few {<b>#</b> ملفات} many {<b>#</b> ملفا} other {<b>#</b> ملف}} في {folders, plural, zero {لا مجلدات} one {# مجلد} two {مجلدين} few {<b>#</b> مجلدات} many {<b>#</b> مجلدا} other {<b>#</b> مجلد}}`,
    ),
    (
      "name",
      `لدى {who} {files, plural, zero {<b>لا</b> ملفات} one {<b>ملف</b>} two {ملفان} few {<b>#</b> ملفات} many {<b>#</b> ملفا} other {<b>#</b> ملف}}`,
    ),
  ])

  expect run(english, arabic, arguments: with_tags) == reported("""
    "shown"
      lost tag: the Arabic leaves out <b>
        branch:  Arabic files[two] folders[one]
        sample:  files=2, folders=1
        English: "<b>2</b> files in <b>1</b> folder"
        Arabic:  "\\u0645\\u0644\\u0641\\u0627\\u0646 \\u0641\\u064a 1 \\u0645\\u062c\\u0644\\u062f"

    "name"
      lost tag: the Arabic leaves out <b>
        branch:  Arabic files[two]
        sample:  files=2
        English: "<b>\{who}</b> has <b>2</b> files"
        Arabic:  "\\u0644\\u062f\\u0649 \{who} \\u0645\\u0644\\u0641\\u0627\\u0646"

    3 pairs of messages, 2 problems
    """)
}

test "a tag may stand around a choice or inside it, under either nesting or in a row"
    with scenarios {
  link = `<link>{count, plural, one {# photo} other {# photos}}</link>`
  photos = "\{gender, select, female \{She has {link}} other \{He has {link}}}"
  english = catalog_of([
    ("good", photos),
    ("count.first", photos),
    ("gender.first", photos),
    ("row", row_of(`{n@, plural, one {<b># file</b>} other {<b># files</b>}}`, " ")),
  ])

  files = `zero {<b>لا ملفات</b>} one {<b>ملف</b>} two {<b>ملفان</b>} few {<b># ملفات</b>} `
    + `many {<b># ملفا</b>} other {<b># ملف</b>}`
  arabic = catalog_of([
    ("good", linked_photos(is_gender_outside: false, drops_one: false)),
    ("count.first", linked_photos(is_gender_outside: false, drops_one: true)),
    ("gender.first", linked_photos(is_gender_outside: true, drops_one: true)),
    ("row", row_of("\{n@, plural, {files}}", " ")),
  ])

  expect run(english, arabic, arguments: with_tags) == reported("""
    "count.first"
      lost tag: the Arabic leaves out <link>
        branch:  Arabic count[two] gender[female]
        sample:  count=2, gender=female
        English: "She has <link>2 photos</link>"
        Arabic:  "\\u0644\\u062f\\u064a\\u0647\\u0627 \\u0635\\u0648\\u0631\\u062a\\u0627\\u0646"

    "gender.first"
      lost tag: the Arabic leaves out <link>
        branch:  Arabic count[two] gender[female]
        sample:  count=2, gender=female
        English: "She has <link>2 photos</link>"
        Arabic:  "\\u0644\\u062f\\u064a\\u0647\\u0627 \\u0635\\u0648\\u0631\\u062a\\u0627\\u0646"

    4 pairs of messages, 2 problems
    """)
}

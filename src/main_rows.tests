// Runs the command on rows of twenty choices, which have too many cases to try.
import server/scenarios { CommandResult }
import ./fixtures { row_of }
import ./main { catalog_of, reported, run, with_copies, with_tags }

// Runs with and without --tags and --copies.
fn run_rows(english: [(Str, Str)], arabic: [(Str, Str)]) -> CommandResult {
  arguments = each("en ar rules", with_tags, with_copies, "{with_tags} --copies")
  run(catalog_of(english), catalog_of(arabic), arguments: arguments)
}

const files_in_english = `{n@, plural, one {# file} other {# files}}`

const files_in_arabic =
  `{n@, plural, zero {لا ملفات} one {ملف} two {ملفان} few {# ملفات} many {# ملفا} other {# ملف}}`

const pages_in_english = `{total, plural, one {# page} other {# pages}}`

const pages_in_arabic = `{total, plural, zero {لا صفحات} one {صفحة} two {صفحتين} few {# صفحات} `
  + `many {# صفحة} other {# صفحة}}`

// Adds the words to the end of each of the plural's branches.
fn with_ending(plural: Str, words: Str) -> Text {
  plural.trim_suffix("}").replace("}", "{words}}") + "}"
}

fn english_pages() -> Text { with_ending(files_in_english, " on {pages_in_english}") }

fn arabic_pages() -> Text { with_ending(files_in_arabic, " في {pages_in_arabic}") }

fn english_one(words: Str) -> Text { files_in_english.replace(`one {# file}`, "one \{{words}}") }

fn arabic_one(words: Str) -> Text { files_in_arabic.replace(`one {ملف}`, "one \{{words}}") }

fn clause(words: Str) -> Text { "\{n@, select, true \{{words}} other \{}}" }

const zero_counts = "n1=0, n10=0, n11=0, n12=0, n13=0, n14=0, n15=0, n16=0, n17=0, n18=0, n19=0, "
  + "n2=0, n20=0, n3=0, n4=0, n5=0, n6=0, n7=0, n8=0, n9=0"

const no_files = `\u0644\u0627 \u0645\u0644\u0641\u0627\u062a`

test "a correct row may hold a plural by one count in every branch" with scenarios {
  expect run_rows(
    [("pages", row_of(english_pages())), ("clauses", row_of(clause(pages_in_english)))],
    [("pages", row_of(arabic_pages())), ("clauses", row_of(clause(pages_in_arabic)))],
  ) == CommandResult { stdout: "2 pairs of messages, 0 problems\n" }
}

test "a correct row may have a name or a gender in just one branch of each plural" with scenarios {
  expect run_rows(
    [
      ("who", row_of(english_one(`a file from {who}`))),
      ("gender", row_of(english_one(`{g, select, female {her file} other {his file}}`))),
      ("who at zero", row_of(files_in_english.replace("one ", `=0 {none from {who}} one `))),
    ],
    [
      ("who", row_of(arabic_one(`ملف من {who}`))),
      ("gender", row_of(arabic_one(`{g, select, female {ملفها} other {ملفه}}`))),
      ("who at zero", row_of(files_in_arabic.replace("لا ملفات", `لا ملفات من {who}`))),
    ],
  ) == CommandResult { stdout: "3 pairs of messages, 0 problems\n" }
}

test "one count that's lost is found in a row whose plurals share a name or a count"
    with scenarios {
  (who, pages) = (arabic_one(`ملف من {who}`), arabic_pages())
  sample = zero_counts.replace("n3=0", "n3=3")
  files = `\u0645\u0644\u0641\u0627\u062a`
  on_no_pages = ` \u0641\u064a \u0644\u0627 \u0635\u0641\u062d\u0627\u062a`
  expect run_rows(
    [("who", row_of(english_one(`a file from {who}`))), ("pages", row_of(english_pages()))],
    [
      ("who", row_of(who, third: who.replace("# ملفات", "ملفات"))),
      ("pages", row_of(pages, third: pages.replace("# ملفات", "ملفات"))),
    ],
  )
    == reported("""
      "who"
        lost placeholder: the Arabic leaves out \{n3}
          branch:  Arabic n3[few]
          sample:  {sample}
          English: "{row_of("0 files", third: "3 files")}"
          Arabic:  "{row_of(no_files, third: files)}"

      "pages"
        lost placeholder: the Arabic leaves out \{n3}
          branch:  Arabic n3[few]
          sample:  {sample}, total=0
          English: "{row_of("0 files on 0 pages", third: "3 files on 0 pages")}"
          Arabic:  "{row_of(no_files + on_no_pages, third: files + on_no_pages)}"

      2 pairs of messages, 2 problems
      """)
}

test "a select that's missing from both ends of a correct row is one problem" with scenarios {
  english = `{urgent, select, true {Urgent: } other {}}`
    + row_of(files_in_english)
    + `{urgent, select, true {!} other {.}}`
  expect run_rows([("urgent", english)], [("urgent", row_of(files_in_arabic) + ".")])
    == reported("""
      "urgent"
        missing case: the Arabic has no urgent[true] branch, and the English does
          branch:  Arabic whole message
          sample:  {zero_counts}, urgent=true
          English: "Urgent: {row_of("0 files")}!"
          Arabic:  "{row_of(no_files)}."

      1 pair of messages, 1 problem
      """)
}

// Returns a select by each of the names a to l.
fn twelve_selects(yes: Str, other: Str, separator: Str) -> Text {
  "abcdefghijkl".char_list()
    .map(name => "\{{name}, select, yes \{{yes}} other \{{other}}}")
    .join(separator)
}

test "an empty case or an open mark for one gender is one problem, around a row or inside it"
    with scenarios {
  english = catalog_of([
    ("badges", "Badges: " + twelve_selects("x", "", "")),
    ("items", twelve_selects("x", "x", " ")),
  ])

  (hers, his) = (twelve_selects(" ", "", ""), "شارات: " + twelve_selects("س", "", ""))
  item = `{sex, select, female {\u2068س} other {س}}`
  arabic = catalog_of([
    ("badges", "\{sex, select, female \{{hers}} other \{{his}}}"),
    ("items", twelve_selects(item, item, " ")),
  ])

  expect run(english, arabic) == reported("""
    "badges"
      empty case: the Arabic shows nothing, and the English does
        branch:  Arabic sex[female]
        sample:  a=yes, b=yes, c=yes, d=yes, e=yes, f=yes, g=yes, h=yes, i=yes, j=yes, k=yes, l=yes, sex=female
        English: "Badges: xxxxxxxxxxxx"
        Arabic:  "            "

    "items"
      unclosed direction mark: the Arabic leaves FSI open
        branch:  Arabic sex[female]
        sample:  a=yes, b=yes, c=yes, d=yes, e=yes, f=yes, g=yes, h=yes, i=yes, j=yes, k=yes, l=yes, sex=female
        English: "x x x x x x x x x x x x"
        Arabic:  "\\N\{FSI}\\u0633 \\N\{FSI}\\u0633 \\N\{FSI}\\u0633 \\N\{FSI}\\u0633 \\N\{FSI}\\u0633 \\N\{FSI}\\u0633 \\N\{FSI}\\u0633 \\N\{FSI}\\u0633 \\N\{FSI}\\u0633 \\N\{FSI}\\u0633 \\N\{FSI}\\u0633 \\N\{FSI}\\u0633"

    2 pairs of messages, 2 problems
    """)
}

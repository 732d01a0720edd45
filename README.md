# Arabic Message Catalog Match

Pairs English and Arabic interface messages branch by branch, however each nests its choices. It
reports missing and empty cases, lost placeholders and unclosed direction marks, and suggests partners
for renamed keys. With `--tags`, it checks tags too, and with `--copies`, it finds untranslated messages.

    stet build
    tmp/main example/en.json example/ar.json example/plurals.txt

That finds [four mistakes](example/report.txt), such as this one:

    "inbox.unread"
      missing case: the Arabic has no count[few] branch
        branch:  Arabic count[other]
        sample:  count=3
        English: "3 messages"
        Arabic:  "3 \u0631\u0633\u0627\u0644\u0629"

The report is plain ASCII. Each rendering is a Python string literal, with direction marks named, as
in `\N{RLI}`. The exit code is 0 if the catalogs match, 1 if anything is reported, and 2 if a file
can't be used. If the report can't be written, it's never 0.

To see all the cases of one message, with the branch that each language takes:

    tmp/main example/en.json example/ar.json example/plurals.txt --cases inbox.shared

To check tags as well, as in `Accept the <link>Terms</link>`, with or without `--cases`:

    tmp/main example/en.json example/ar.json example/plurals.txt --tags

To also report each Arabic message that's just a copy of the English, with or without those options:

    tmp/main example/en.json example/ar.json example/plurals.txt --copies

## Input
**A catalog** is a JSON object of messages in ICU MessageFormat, with `select`, `plural` and
`selectordinal`. Nested objects give keys such as `inbox.unread`. A key that begins with `@` and
holds text is a message like any other, unless it begins with `@@`. The other keys that begin with `@`
are skipped, with all that they hold, so ARB files work.

**Tags** are just text without `--tags`. With it, `<b>` opens, `</b>` closes, and `<br/>` stands alone.
Attributes aren't read, so a message with `<a href="x">` is malformed, and isn't checked. An apostrophe
quotes a `<` as it does a brace, as in `'<b>'`. A rendering shows a `<` that's text as `\u003c`.

**The table of plural rules** has a row for each form: `en` or `ar`, `cardinal` or `ordinal`, the
form, and its condition in CLDR's syntax. [example/plurals.txt](example/plurals.txt) has the standard
rules.

    ar  cardinal  few  n % 100 = 3..10

Each language and kind that has any row needs its `other` row, anywhere in the table. Otherwise the
table is refused, since it may have been cut short. **A row that's lost from the middle goes
unnoticed,** and then no message is asked for that form.

## What it reports
| Report | When |
|-|-|
| missing case | A plural falls back to `other` for a form that its language has. Or the English words something differently for a `select` value, an exact number or a count, and the Arabic has no branch for that. |
| lost placeholder | The English shows it and the Arabic doesn't, for the same values. A branch that covers exactly one number, such as `two` or `=5`, may leave that number out, unless it shows a wrong one. |
| unknown placeholder | The Arabic shows a name that the English never uses. |
| unclosed or stray direction mark | An embedding, override or isolate is left open, or a PDF or PDI closes nothing. |
| lost tag | The English has an opening or stand-alone tag and the Arabic doesn't, for the same values. |
| unknown tag | The Arabic has an opening or stand-alone tag that's nowhere in the English message. |
| unclosed or stray tag | In either language, a tag is left open, or a closing tag closes nothing. |
| empty tag | The Arabic has a closed tag that's blank inside. The English has that tag for the same values, and no blank one. |
| empty case | For some values the whole Arabic wording is blank, and the English isn't. An empty branch beside other text is fine. |
| plain # | The nearest choice around a `#` is a `select` inside a `plural` or `selectordinal`. ICU prints that `#` as it is, with no number. |
| untranslated | With `--copies`, the Arabic is a copy of the English, and its text has an ASCII letter. |
| renamed key? | Two keys with no partner have similar spellings or placeholders. |
| no partner | A key is in only one catalog. |
| not checked | A message is malformed, or needs rules that the table lacks, or uses one name for both a word and a count. |

A number is wrong if the Arabic shows the count's name with another offset, and the English, for the
same values, doesn't show it with that one. With `offset:1`, `{n}` in place of `#` is reported as a lost
`{n - 1}`. **That line appears even if the Arabic also spells out the right number.** A date or a time
isn't a wrong number.

Where the Arabic rightly leaves out a count, it may also lose or empty a tag that wraps just that
count, as in `<b>#</b> photos`. The `<b>`s of that English wording may wrap different counts, but each
has to wrap just one that the Arabic rightly leaves out.

A copy has exactly the English's text, placeholders and choices. The syntax's spacing and the order of
branches don't matter, nor do added plural forms that repeat `other`. As for every other problem, nor
does the nesting of gender and number, or whether a tag stands around a choice or inside it.
Placeholders aren't text, so `{done} / {total}` passes, and with `--tags`, neither are tags.
**"PDF" is reported even if it's meant,** and so is a brand's name.

To cure a plain `#`, write the count by its name, as `{count}`, like the example's `inbox.shared`. If
the plural has an offset, which `{count}` doesn't subtract, put the `select` outside the plural instead.

**A misspelled `select` value can pass,** since the Arabic may have values of its own. `femal` goes
unreported if the English words nothing differently for `female`, or if another Arabic `select` in that
case has `female`.

[NOTES.md](NOTES.md) has the finer points.

## Speed
20,000 pairs with gender and number take about half a second, or a second and a half with tags in each.

A row of twenty choices, joined by commas, takes under a second and little memory, with or without
`--tags` and `--copies`, if it's correct and one of these:
- plain plurals
- plurals or optional clauses that each hold a plural by one shared count
- plurals with a name or a gender in just one branch

So does such a row with a `select` missing from both of its ends.

There's no limit on work, and nothing is printed until every message is done. These are known to be slow:
- **A problem that depends on the whole row** is reported for each combination of branches that has it.
  That's so if a tag or a name is only lost when no other plural shows it, or if the Arabic is only blank
  when every plural is. A name that's lost from one of eight plurals can make 78,125 problems, and twenty
  plurals make too many to finish.
- **A mistake in each branch of two long selects.** With 250 values in each, an open FSI or a lost `<b>`
  takes half a minute.
- **Choosing by many names, and then by them all again,** even if correct. If each is inside a choice of
  its own the second time, and a placeholder depends on both, sixteen take three seconds and 1 GB. With
  `--copies`, a rearranged copy of sixteen takes four seconds.
- **Choices that each may or may not open a tag or a direction mark,** if all of those can be open at
  once. Fourteen tags take five seconds, even if correct.
- **A missing case around a row of nested choices with no text between them,** if their branches repeat
  that case's own words. Twenty can take many seconds.
- **Deep nesting.** 300 levels take half a second, and 990 take seven seconds. Mistakes at many levels
  take longer.
- **`--cases` on a row,** since it lists every combination. Eight plurals print 930 MB, and take half a
  minute and 2.2 GB.
- **Renaming every key.** 20,000 take up to half a minute.

## What's proved, and what's tested
The numbers are those of the rules in [NOTES.md](NOTES.md). The proofs begin once the options and the
files have been read and handed to the checker, and are about runs that finish. None of them rules out
a crash or a long wait.

Rules 1, 2, 3 and 7 are proved of the program's test for one problem in one case, which is one set of
values. Which problems it looks for, and in which cases, is only tested (rule 4). That includes which
placeholders and tags count as unknown.

1. **A sample selects the branch that's criticized.** Proved: the branch is in the message that the
   problem blames, and the sample selects it, by ICU's rule and the table's first row that fits. The
   program's test finds the problem at that sample. For a tag, or a problem that many choices bear on,
   that's checked on every sample, with a panic if it fails. A choice that the sample reaches is only
   left out of `branch:` if the problem stays for each sample value of that name. Only tested: that the
   test is right about missing cases, empty cases and direction marks, and that the printed lines say
   what was found. ([finding.stet](src/finding.stet))
2. **Nesting is no difference.** Proved: take a `select` in which each branch holds just a plural,
   all with the same branches, and turn it into a plural of selects, or back, at any depth of either
   message. Then any values take the same branches and give the same wording. The test for each problem
   gives the same answer too, though for a missing exact number or a missing plural that's only tested.
   Also only tested: that the report is the same line for line, that a message of any shape matches
   itself with gender moved to the outside, and that one gender may have an exact number which another
   lacks. Two things do depend on the nesting. One is a plain `#`. The other is an Arabic form with no
   gender, such as `zero`, where the English has one. That's a missing case, but with gender outside,
   the same words under each gender pass. ([nesting.stet](src/nesting.stet))
3. **Only a branch for one number may leave it out.** Proved, for any values and any table: a
   placeholder that the English shows and the Arabic doesn't is lost, unless it's a count, no other
   number would take the same Arabic branches, and the Arabic shows that name with no offset that the
   English doesn't. A word, a date or a time is never excused. The few numbers that are tried are
   proved to stand for all that a message can be given, apart from those below the offset, as NOTES.md
   says. ([placeholders.stet](src/placeholders.stet))
4. **Nothing is missed.** Proved: only that the sample numbers stand for the rest, and that every word
   with a branch is a sample. The search skips names and cases that can't matter, and that's only
   tested. The report is compared with a [model](src/model.tests) that shares no code with the program
   and tries every value. Its messages have any shape, with offsets, ordinals and up to three names,
   under generated tables. A second model tries the standard table up to 219, and a third pairs
   direction marks by Unicode's definitions. The names that are varied for a mark, or to compare two
   wordings, are also [tested](src/skips.tests) against trying every case, on all small messages of a
   few kinds and on generated larger ones. Where many choices bear on a problem, its cases are
   [worked out](src/conditions.stet) and not tried. That's [tested](src/search.tests) to give the same
   findings as trying them.
5. **The output is plain ASCII.** Proved: each line of the report and each error line is printable
   ASCII, and the program prints nothing else but `--help`. Only tested: that `--help` is ASCII, and
   that the escapes say exactly what the text was. ([main.stet](src/main.stet))
6. **No message is passed over.** Proved: each key of either catalog, or the one after `--cases`, is
   searched together with its partner, if it has one, or else has a reason why not. A key that both
   catalogs have is its own partner. The printed report has the key and a line for each reason and
   finding, and for each message in which the parser saw a plain `#`. Unless the input is refused, the
   exit code is 0 just when each of those keys is in both catalogs, has no such `#`, wasn't marked as a
   copy, and was searched with nothing found. Only tested: that a reason is true, which `#` is a plain
   one, that each line stands under its own key, when input is refused, and which keys are skipped as
   ARB's notes before any of this. ([audit.stet](src/audit.stet))
7. **No problem with a tag is missed.** Proved: a tag is only lost if the English has it and the Arabic
   doesn't. Such a tag can only be excused if it's an opening tag, and that Arabic wording rightly
   leaves out some count. Only tested: that it's excused just when it wraps such counts and nothing
   else, and which tags are unclosed, stray or empty. That's done against the model, which has its
   [own way](src/tags_model.tests) to pair tags. ([tags.stet](src/tags.stet))
8. **Where a tag stands is no difference.** Proved: tags around a choice, and the same tags inside each
   of its branches, give that choice the same branches and the same wording for any values. Rule 2
   covers gender and number. Only tested: that the report is the same line for line.
   ([nesting.stet](src/nesting.stet))
9. **Copies are reported.** Proved: when copies are looked for, a pair is marked as one just if it was
   checked and the program's test for a copy accepts it. Otherwise no pair is marked. A marked pair gets
   the line, makes the exit code 1, and is still searched for its other problems. Only tested: that the
   test for a copy is right, also under rules 2 and 8, where the line stands, that no other pair gets
   it, and that `--copies` changes no other line. That's done on edited copies of generated messages,
   against a [model](src/copies_model.tests) that tries every combination of branches.
   ([copies.stet](src/copies.stet))
10. **A table has its `other` rows.** Proved: in any table that's accepted, each language and kind that
    has a row has an `other` row. Only tested: that a whole table is accepted, and what the error says.
    ([plurals.stet](src/plurals.stet))

Also only tested: that each option takes effect, parsing the catalogs, the messages, their tags and the
table, the suggestions for renamed keys, the cases that `--cases` lists, large catalogs, and the
speed of rows.

# Arabic Message Catalog Match

This command checks an app's Arabic interface messages against the English ones that they translate.
English has two plural forms and Arabic has six, often with a choice of gender as well, so a branch is
easy to forget. The command compares the two messages for each count and gender, however each nests its
choices. It reports missing and empty cases, lost placeholders and unclosed direction marks, and it
suggests partners for renamed keys.

## Running it
Here is one message from [example/en.json](example/en.json), and its translation from
[example/ar.json](example/ar.json):

    "unread": "{count, plural, one {# message} other {# messages}}"
    "unread": "{count, plural, zero {لا رسائل} one {رسالة} two {رسالتان} many {# رسالة} other {# رسالة}}"

The Arabic has no `few` branch, which counts such as 3 to 10 need. To find that, build the command, and
give it the English catalog, the Arabic catalog and a table of plural rules:

    stet build
    tmp/main example/en.json example/ar.json example/plurals.txt

It prints [four problems](example/report.txt), and this is the one for that message:

    "inbox.unread"
      missing case: the Arabic has no count[few] branch
        branch:  Arabic count[other]
        sample:  count=3
        English: "3 messages"
        Arabic:  "3 \u0631\u0633\u0627\u0644\u0629"

The `branch` is the part of the message that's at fault, and the `sample` has values that lead there. The
last two lines show what each language says for those values. They're Python string literals, with
direction marks named, as in `\N{RLI}`, so that any terminal shows them in the right order.

The exit code is 0 if the catalogs match, 1 if anything is reported, and 2 if a file can't be used. If
the report can't be written, it's never 0.

You can add any of these options to that command:
- `--cases inbox.shared` checks just that message. It also lists all of its cases, with the branch that
  each language takes. **A second `--cases` replaces the first,** with no warning.
- `--tags` checks tags too, as in `Accept the <link>Terms</link>`.
- `--copies` also reports each Arabic message that's just a copy of the English.

## Input
**A catalog** is a JSON object of messages in ICU MessageFormat, with `select`, `plural` and
`selectordinal`. Nested objects give keys such as `inbox.unread`. A key that begins with `@` and
holds text is a message like any other, unless it begins with `@@`. The other keys that begin with `@`
are skipped, with all that they hold, so ARB files work.

**Tags** are just text without `--tags`. With it, `<b>` opens, `</b>` closes, and `<br/>` stands alone.
Attributes aren't read, so a message with `<a href="x">` is malformed, and isn't checked. An apostrophe
quotes a `<` as it does a brace, as in `'<b>'`. The report shows a `<` that's text as `\u003c`.

**The table of plural rules** has a row for each form. A row gives `en` or `ar`, `cardinal` or `ordinal`,
the form, and its condition in CLDR's syntax. [example/plurals.txt](example/plurals.txt) has the standard
rules, such as this one:

    ar  cardinal  few  n % 100 = 3..10

Each language and kind that has any row needs its `other` row, anywhere in the table. Otherwise the
table is refused, since it may have been cut short.

## What it reports
| Report | When |
|-|-|
| missing case | A plural falls back to `other` for a form that its language has. Or the English words something differently for a `select` value, an exact number or a count, and the Arabic has no branch for that. |
| lost placeholder | The English shows it and the Arabic doesn't, for the same values. A branch that covers exactly one number, such as `two` or `=5`, may leave that number out, unless it shows a wrong one. |
| unknown placeholder | The Arabic shows a name that the English never uses. |
| unclosed or stray direction mark | An embedding, override or isolate is left open, or a PDF or PDI closes nothing. |
| lost tag | The English has an opening or stand-alone tag and the Arabic doesn't, for the same values. |
| unknown tag | The Arabic has an opening or stand-alone tag that's nowhere in the English message. |
| unclosed or stray tag | In either language, a tag is left open, or a closing tag closes nothing. |
| empty tag | The Arabic has a closed tag that's blank inside. The English has that tag for the same values, and no blank one. |
| empty case | For some values the whole Arabic wording is blank, and the English isn't. An empty branch beside other text is fine. |
| plain # | The nearest choice around a `#` is a `select` inside a `plural` or `selectordinal`. ICU prints that `#` as it is, with no number. |
| untranslated | With `--copies`, the Arabic is a copy of the English, and its text has an ASCII letter. |
| renamed key? | Two keys with no partner have similar spellings or placeholders. |
| no partner | A key is in only one catalog. |
| not checked | A message is malformed, or needs rules that the table lacks, or uses one name for both a word and a count. |

A number is wrong if the Arabic shows the count's name with another offset, and the English, for the
same values, doesn't show it with that one. With `offset:1`, `{n}` in place of `#` is reported as a lost
`{n - 1}`. **That line appears even if the Arabic also spells out the right number.** A date or a time
isn't a wrong number.

Where the Arabic rightly leaves out a count, it may also lose or empty a tag that wraps just that
count, as in `<b>#</b> photos`. The `<b>`s of that English wording may wrap different counts, but each
has to wrap just one that the Arabic rightly leaves out.

A copy has exactly the English's text, placeholders and choices. The syntax's spacing and the order of
branches don't matter, nor do added plural forms that repeat `other`. Nor does the nesting of gender and
number, or whether a tag stands around a choice or inside it. Placeholders aren't text, so
`{done} / {total}` passes, and with `--tags`, neither are tags. **"PDF" is reported even if it's meant,**
and so is a brand's name.

**Two things do depend on how gender and number are nested.** One is a plain `#`. To cure that, write the
count by its name, as `{count}`, like the example's `inbox.shared`. If the plural has an offset, which
`{count}` doesn't subtract, put the `select` outside the plural instead. The other is an Arabic form with
no gender, such as `zero`, where the English has one. That's a missing case, but with gender outside, the
same words under each gender pass.

[NOTES.md](NOTES.md) has the finer points, and the order of the report.

## Mistakes that can pass
- **A row that's lost from the middle of the table** goes unnoticed, and then no message is asked for
  that form.
- **A group under an `@` key** is skipped in silence, so nothing in `"@chat": {"hi": "Hi"}` is checked.
- **A misspelled `select` value** can pass, since the Arabic may have values of its own. `femal` goes
  unreported if the English words nothing differently for `female`, or if another Arabic `select` in that
  case has `female`.
- **A misspelled name of a choice,** such as `gendr`, passes too if the English reads the same for each
  value, since the Arabic may choose by names of its own.
- **One gender can lose its whole plural,** if the English reads the same for every count, as
  `# selected` does, and another gender has the plural.
- **A number's format isn't compared.** `{p, number, ::currency/EGP}` passes against
  `{p, number, percent}`, and `{name}` passes against `{name, number}`.
- **An Arabic that's only a zero-width space** isn't an empty case.
- **One of two tags with the same name** can be lost, as in `<link>Terms</link> and <link>Privacy</link>`.
  So can `<0>Terms</0>`, which is text, since a tag's name begins with a letter.
- **An Arabic that's all English** passes `--copies` if it drops one of the English's branches, as an
  ordinal that's cut down to `other` does. It also passes if it moves `You have` into a plural, unless the
  message has a `select` too.

## Speed
20,000 pairs with gender and number take about half a second, or a second and a half with tags in each.

A row of twenty choices, joined by commas, takes under a second and little memory, with or without
`--tags` and `--copies`, if it's correct and is made of one of these:
- plain plurals, even with each count or each branch's text in a tag
- plurals or optional clauses that each hold a plural by one shared count
- plurals with a name or a gender in just one branch

So does such a row with a `select` missing from both of its ends.

There's no limit on work, so no message is given up on, and nothing is printed until every message is
done. These are known to be slow, and one of them holds up the whole report:
- **A problem that depends on the whole row** is reported for each combination of branches that has it.
  That's so if a tag or a name is only lost when no other plural shows it, or if the Arabic is only blank
  when every plural is. A name that's lost from one of eight plurals can make 78,125 problems, and twenty
  plurals make too many to finish.
- **A mistake in each branch of long selects** is slow. With two selects of 250 values, an open FSI takes
  half a minute, and a lost `<b>` takes five seconds. An open `<b>` in one select of 2,000 takes ten.
- **A long select that the Arabic lacks** takes half a minute for 2,000 values, if each has text.
- **Empty cases in two long selects** are slow if both languages have both selects. With 2,000 values,
  they take six seconds.
- **Choosing by many names, and then by them all again,** is slow even if it's correct. If each is inside
  a choice of its own the second time, and a placeholder depends on both, sixteen take three seconds and
  1 GB. With `--copies`, a rearranged copy of sixteen takes four seconds.
- **An empty case in such a message** is slow even with no placeholder. Twenty names take two seconds and
  650 MB, and each one more doubles both.
- **Choices that each may or may not open a tag or a direction mark** are slow if all of those can be open
  at once. Fourteen tags take five seconds, even if they're correct.
- **A missing case around a row of nested choices with no text between them** is slow if their branches
  repeat that case's own words. Twenty can take many seconds.
- **Deep nesting** takes half a second for 300 levels, and seven seconds for 990. Mistakes at many levels
  take longer.
- **`--cases` on a row** lists every combination. Eight plurals print 930 MB, and take half a minute and
  2.2 GB.
- **Renaming every key** takes up to half a minute for 20,000.

## What's proved, and what's tested
`stet prove` proves some things for every input, and `stet test --scripts` tries the rest on examples and
on generated messages. The proofs begin once the options and the files have been read, and are about runs
that finish. None of them rules out a crash or a long wait.

The program works in two layers. It *judges* whether one set of values, such as `count=3`, has a certain
problem. And it *searches* for the problems and the values that are worth judging. Much of the judging is
proved, but **that the search misses nothing is only tested.**

### Proved
- **A sample selects the branch that's criticized.** The branch is in the message that's blamed, and the
  sample leads there by ICU's rule and the first row of the table that fits. The program judges that the
  problem is there for that sample. Where the search worked the sample out without trying it, that's
  checked on every call, and the program crashes if it fails. A choice that the sample reaches is only left
  out of `branch:` if the problem stays for each sample value of that choice.
  ([finding.stet](src/finding.stet))
- **Nesting doesn't change what a message says.** Take a `select` in which each branch holds just a plural,
  all with the same branches, and turn it into a plural of selects, or back, at any depth. Then any values
  take the same branches and give the same words. They're judged to have the same problems too, though for
  a missing exact number or a missing plural that's only tested. Likewise, tags around a choice give the
  same branches and words as those tags inside each of its branches. ([nesting.stet](src/nesting.stet))
- **Only a branch for one number may leave that number out.** A placeholder that the English shows and the
  Arabic doesn't is judged lost, with one exception. That's a count for which no other number would take
  the same Arabic branches, if the Arabic shows it with no offset that the English doesn't. A word, a date
  or a time is never excused. ([placeholders.stet](src/placeholders.stet))
- **A tag is only judged lost if the English has it and the Arabic doesn't.** Such a tag can only be
  excused if it's an opening tag, and the Arabic rightly leaves out some count there.
  ([tags.stet](src/tags.stet))
- **A few sample values stand for all the rest.** Each count that a message can be given takes the same
  branches as one of the samples, and every `select` value that has a branch is a sample. That leaves out
  a count that's below all of its plurals' offsets, unless a branch names it.
  ([samples.stet](src/samples.stet))
- **No message is passed over.** Each key of either catalog, or the one after `--cases`, is searched
  together with its partner, if it has one, or else has a reason why not. A key that both catalogs have is
  its own partner. The report has the key, and a line for each reason, each problem that was found and each
  message in which a plain `#` was seen. ([audit.stet](src/audit.stet))
- **The exit code tells whether anything was found.** Unless the input is refused, it's 0 just when each
  of those keys is in both catalogs and was searched, with no problem found, no plain `#` seen and no copy
  reported. ([main.stet](src/main.stet))
- **A copy that's recognized is reported.** When copies are looked for, a pair is marked as one just if it
  was checked and the program judges it a copy. Otherwise no pair is marked. A marked pair gets its line,
  and is still searched for its other problems. ([audit.stet](src/audit.stet))
- **The output is plain ASCII.** Each line of the report and each error is printable ASCII, and the
  program prints nothing else but `--help`. ([main.stet](src/main.stet))
- **A table that's accepted has its `other` rows,** one for each language and kind that has any row.
  ([plurals.stet](src/plurals.stet))

### Only tested
- **The report is true and misses nothing.** It's compared with a slow [model](src/model.tests) that
  shares no code with the program and tries every value. The messages for that are generated, with offsets,
  ordinals, tags and up to three names, under generated tables. A second model tries the standard table up
  to 219, and a third pairs direction marks by Unicode's definitions. Nothing proves that missing cases,
  empty cases, direction marks, unknown placeholders, or unknown, unclosed, stray or empty tags are judged
  rightly. Nor is it proved that a tag is excused just when it wraps counts that are rightly left out.
- **The search's shortcuts hide nothing.** What it [skips](src/skips.tests) is compared with trying every
  case, on all small messages of a few kinds and on generated larger ones. Its
  [two ways](src/search.stet) of finding a problem's values are compared with each other.
- **The report is the same line for line** under either nesting, and wherever a tag stands. A message of
  any shape matches itself with gender moved to the outside, and one gender may have an exact number which
  another lacks.
- **Copies are judged rightly,** also when they're nested differently. Edited copies of generated messages
  are compared with a [model](src/copies_model.tests) that tries every combination of branches. No other
  pair gets that line, and `--copies` changes no other line.
- **The input is read rightly.** That covers the options, the catalogs, the messages, their tags and the
  table. It includes which keys are skipped, which `#` is a plain one, when input is refused, and that a
  reason for not checking is true.
- **The lines say what was found,** in the right order and under the right key. Their escapes say exactly
  what the text was, and `--help` is ASCII.
- The suggestions for renamed keys, the cases that `--cases` lists, large catalogs and the speed of rows
  are only tested too.

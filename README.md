# Arabic Message Catalog Match

Pairs English and Arabic interface messages branch by branch, however each nests its choices. It
reports missing cases, lost placeholders and unclosed direction marks, and suggests partners for
renamed keys.

    stet build
    tmp/main example/en.json example/ar.json example/plurals.txt

That finds [four mistakes](example/report.txt), such as this one:

    "inbox.unread"
      missing case: the Arabic has no count[few] branch
        branch:  Arabic count[other]
        sample:  count=3
        English: "3 messages"
        Arabic:  "3 \u0631\u0633\u0627\u0644\u0629"

The report is plain ASCII. Each rendering is a Python string literal, with direction marks named, as
in `\N{RLI}`. The exit code is 0 if the catalogs match, 1 if anything is reported, and 2 if a file
can't be used.

To see all the cases of one message, with the branch that each language takes:

    tmp/main example/en.json example/ar.json example/plurals.txt --cases inbox.shared

## Input
**A catalog** is a JSON object of messages in ICU MessageFormat, with `select`, `plural` and
`selectordinal`. Nested objects give keys such as `inbox.unread`. Keys that begin with `@` are
skipped, so ARB files work.

**The table of plural rules** has a row for each form: `en` or `ar`, `cardinal` or `ordinal`, the
form, and its condition in CLDR's syntax. [example/plurals.txt](example/plurals.txt) has the standard
rules.

    ar  cardinal  few  n % 100 = 3..10

## What it reports
| Report | When |
|-|-|
| missing case | A plural falls back to `other` for a form that its language has. Or the English words something differently for a `select` value, an exact number or a count, and the Arabic has no branch for that. |
| lost placeholder | The English shows it and the Arabic doesn't, for the same values. A branch that covers exactly one number, such as `two` or `=5`, may leave that number out. |
| unknown placeholder | The Arabic shows a name that the English never uses. |
| unclosed or stray direction mark | An embedding, override or isolate is left open, or a PDF or PDI closes nothing. |
| renamed key? | Two keys with no partner have similar spellings or placeholders. |
| no partner | A key is in only one catalog. |
| not checked | A message is malformed, or needs rules that the table lacks, or uses one name for both a word and a count. |

[NOTES.md](NOTES.md) has the finer points.

20,000 pairs with gender and number take about two seconds. Choices that stand side by side only
multiply the work when they all bear on one problem. The worst such case that we know of is a missing
`select` branch around a row of plurals: six take a second, and eight take half a minute and 3 GB.

## What's proved, and what's tested
Proved:
- Every branch that a finding names is selected by its sample, by ICU's rule for choosing a branch,
  and so is each branch around it. Parsing, working out a number's form from the table, and putting
  the finding into words are only tested.
- Every line of the report is printable ASCII. That the escapes say exactly what the text was is
  only tested.
- Pairing leaves out no key of either catalog, and a key that both have is paired with itself.

Only tested:
- That each finding is true, that none is missed, and that just the branches for one number are
  excused. Generated messages are compared with a model that tries every count up to 219.
- That turning either message inside out changes no finding.
- That the sample numbers stand for all numbers, under generated plural rules.
- The suggestions for renamed keys, the error messages, and large catalogs.

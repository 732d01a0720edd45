# Reviews

## 2027-01-09, at 599d815
I found one bug, a hang on correct input, and no wrong answer or panic. Every run used the built
program and the rules in example/plurals.txt.

### What I tried
- 6,000 generated pairs with gender, two counts, tags and direction marks, against a checker of my
  own. Every sample selected its branch, and each line about a placeholder, a tag, a mark or an empty
  case was true, with none missed. Moving tags into choices changed no line. A filled-in, reordered
  copy of each English message was reported just if it had a letter.
- By hand: missing cases, offsets, ordinals, quoting, marks in patterns, text that resembles a tag or
  a placeholder, and one catalog given twice.
- Files that are empty, cut short, not UTF-8, linked or piped, a BOM, CRLF, and a full output device.
- Size: 22 kinds of row of twenty plurals, selects of 250 values, 6,000 tags in a message, 999 levels,
  and 20,000 keys that were all renamed by wrapping the catalog in a group (7 s).

### Bug: a correct row of plurals can take minutes, or never finish
**Input.** No options, and one message in each catalog. It's this plural ten times, joined by `, `,
with `n1` to `n10` for `nK`. The English:

    {nK, plural, one {a file from {who}} other {# files}}

The Arabic:

    {nK, plural, zero {لا ملفات} one {ملف من {who}} two {ملفان} few {# ملفات} many {# ملفا} other {# ملف}}

**The right answer** is `1 pair of messages, 0 problems`, at once. The translation is correct, and
README.md says that "a correct row of twenty plurals takes no time". The slow rows of plurals that
it lists all have a mistake. With a fixed name in place of `{who}`, twenty take 0.01 s.

**What it did.** It gives that answer, but each further plural takes about five times as long, and
nothing is printed for any message until it's done.

| Plurals | With `{who}` | With a gender instead |
|-|-|-|
| 8 | 2 s | 2 s |
| 9 | 16 s | 11 s |
| 10 | 70 s | 63 s |
| 11 | stopped after 300 s | 289 s |
| 20 | stopped after 180 s | stopped after 180 s |

For the last column, `one` holds `{g, select, female {her file} other {his file}}` in the English, and
`{g, select, female {ملفها} other {ملفه}}` in the Arabic. Twenty also stall (stopped after 10 s) if the
name or the gender is only in the English's `=0` and the Arabic's `zero`.

### For the owner to decide
README.md or NOTES.md allows each of these, but each could hurt a user. I saw them all.

1. **Should a neutral Arabic branch be reported under just one nesting?** The English has "She has
   # photos" and "He has # photos". An Arabic with number outside, `zero {لا صور}` and a gender in its
   other five forms, gets `missing case: the Arabic has no g[female] branch`. With gender outside, and
   that same `zero` under both, it reads the same for all values and gets 0 problems. SPEC.md says that
   nesting never counts as a difference. I didn't call it a bug, since the first does lack a branch.
2. **Two all-English messages get 0 problems with `--copies`.** One is NOTES.md's open question, with
   `You have` moved into the plural. The other is an ordinal that's cut down to Arabic's one form:
   `{n, selectordinal, other {#th}} place`, where the English has `one`, `two` and `few` too.
3. **One of two links can be lost unseen.** With `--tags`, `<link>Terms</link> and <link>Privacy</link>`
   passes against an Arabic with one `<link>`. So does `<0>Terms</0>` against an Arabic with no tag,
   since a tag's name begins with a letter.
4. **A price can turn into a percentage.** `{p, number, ::currency/EGP}` passes against
   `{p, number, percent}`, since styles aren't compared.
5. **A group under an `@` key is skipped in silence.** `"@chat": {"hi": "Hi {name}"}`, against an Arabic
   that has lost `{name}`, gives `0 pairs of messages, 0 problems`.
6. **A misspelled gender can pass.** `femal` does, if the English reads the same for `female`. So does
   an Arabic that's only a zero-width space, for the English `Hi`.
7. **Just two choices can make a mistake slow, if they're long.** Take "From {country} to {country}"
   as two selects of 250 values. An FSI that's left open in each country's Arabic name takes 65 s, and
   a `<b>` that's lost from each takes 39 s. One such select takes 0.4 s for both mistakes. README.md's
   other slow mistakes are as it says: 30 s for a placeholder that eight plurals lose, and 2,187 lines
   for a tag in seven.

## 2027-01-09, at 16463e6
I found two more bugs, both of time or memory, and no wrong answer or panic. The code is as it was for
the review above, so that bug is still open too. The rules were example/plurals.txt unless I say so.

### What I tried
- 8,000 generated pairs with offsets, ordinals, exact numbers, missing forms and two genders, against a
  checker of my own that tries counts up to 399. All 66,359 lines about a missing case or a lost
  placeholder were true, with a sample that selects the branch, and none was missed. `--cases` listed
  every combination of branches, with the right renderings.
- 5,000 more with tags as well. The order of branches changed no line, nor did the nesting of a full
  grid of gender and number. Each filled-in copy was reported, and none with one changed character.
- Renames: 5,000 small catalogs, in which the order of keys changed no suggestion. Then 20,000 keys
  that were renumbered, padded, prefixed, hashed, unrelated or whole sentences, which took 5 to 26 s.
- By hand: tables that are cut short, doubled or oddly spaced, keys for `--cases` that are empty or look
  like options, control characters in arguments, and unusual blanks.
- Time: over 40 kinds of row, correct or with mistakes, and selects of up to 2,000 values.

### Bug 1: a correct row takes minutes if its choices each hold a plural by one shared count
**Input.** No options, and one message in each catalog. It's this plural eight times, joined by `, `,
with `n1` to `n8` for `nK`. The English, and then the Arabic:

    {nK, plural, one {# file on PAGES} other {# files on PAGES}}
    {nK, plural, zero {لا ملفات في PAGES} one {ملف في PAGES} two {ملفان في PAGES} few {# ملفات في PAGES} many {# ملفا في PAGES} other {# ملف في PAGES}}

In those, each `PAGES` stands for:

    {total, plural, one {# page} other {# pages}}
    {total, plural, zero {لا صفحات} one {صفحة} two {صفحتين} few {# صفحات} many {# صفحة} other {# صفحة}}

**The right answer** is `1 pair of messages, 0 problems`, at once. README.md says that "a correct row of
twenty plurals takes no time". Twenty take 0.01 s with `PAGES` after each plural and not inside it, or
with a bare `{total}` for it. Unlike in the bug above, the shared part is in every branch.

**What it did.** It gave that answer in 6 s for six plurals, 42 s for seven and 265 s for eight. I
stopped nine and ten after 200 s. A correct row of optional clauses, `{sK, select, true {…} other {}}`,
stalls too if each holds the same plural: 19 s for 16, 83 s for 18, and I stopped 20 after 200 s.

### Bug 2: one missing `select` around a correct row can use up the machine's memory
**Input.** No options, and one message in each catalog. The English, and then the Arabic:

    {urgent, select, true {Urgent: } other {}}ROW{urgent, select, true {!} other {.}}
    ROW.

`ROW` is this plural ten times, joined by `, `, with `n1` to `n10` for `nK`:

    {nK, plural, one {# file} other {# files}}
    {nK, plural, zero {لا ملفات} one {ملف} two {ملفان} few {# ملفات} many {# ملفا} other {# ملف}}

**The right answer** is one problem, at once: `missing case: the Arabic has no urgent[true] branch, and
the English does`. README.md says that choices side by side "only multiply the work when they all bear
on one problem". Here the row is correct, and none of its plurals bears on the mistake. With either
`select` alone in the English, twenty plurals get their one problem in 0.01 s.

**What it did.** On a machine with 24 GB, and beside other runs, ten plurals ended after 85 s with
nothing printed, and so did twenty after 62 s. I take it that they were killed for their memory. Alone:

| Plurals | Time | Memory |
|-|-|-|
| 6 | 1 s | 59 MB |
| 7 | 6 s | 381 MB |
| 8 | 42 s | 3.4 GB |
| 9, 10 or 20 | stopped after about 30 s | over 4 GB by then |

### For the owner to decide
The documents allow each of these, or say nothing of it, but each could hurt a user. I saw them all.

1. **The Arabic can show a wrong number and pass.** With `offset:1`, the English `one {You and # other}`
   passes against `one {أنت و{n} آخر}`. For n=2, they say "1 other" and "2 other". `{n}` in `two` passes
   too. A branch for one number may leave its count out, and nothing asks what it shows in its place.
2. **A misspelled name of a choice can pass.** `{gender, select, female {Welcome} other {Welcome}}`
   passes against an Arabic that chooses by `gendr`, which the app never supplies.
3. **One gender can lose its whole plural.** `{n, plural, one {# selected} other {# selected}}` passes
   against an Arabic with six forms for `female`, and one wording with a bare `{n}` for everyone else.
4. **A table that's cut short at a line's end hides missing forms.** Cut example/plurals.txt after
   Arabic's `two`, and a message with no `few` or `many` gets 0 problems. The `other` row may be left
   out, so nothing shows that the table ended early.
5. **`--cases a --cases b` checks just `b`,** with no warning, and exits with 0 though `a` has a mistake.
6. **A name can be formatted as a number.** `Hi {name}` passes against `{name, number}`, since those are
   one placeholder.
7. **Three slow things aren't in README.md's list.** In a row of eight plurals, closing each count's FSI
   with a PDF takes 91 s, and an unknown `{count}` for each `#` takes 38 s. `--cases` on a correct row of
   eight prints 930 MB, and takes 29 s and 2.2 GB.

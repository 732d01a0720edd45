# Reviews

## 2027-01-09, at 599d815
I found one bug, a hang on correct input, and no wrong answer or panic. Every run used the built
program and the rules in example/plurals.txt.

### What I tried
- 6,000 generated pairs with gender, two counts, tags and direction marks, against a checker of my
  own. Every sample selected its branch, and each line about a placeholder, a tag, a mark or an empty
  case was true, with none missed. Moving tags into choices changed no line. A filled-in, reordered
  copy of each English message was reported just if it had a letter.
- By hand: missing cases, offsets, ordinals, quoting, marks in patterns, text that resembles a tag or
  a placeholder, and one catalog given twice.
- Files that are empty, cut short, not UTF-8, linked or piped, a BOM, CRLF, and a full output device.
- Size: 22 kinds of row of twenty plurals, selects of 250 values, 6,000 tags in a message, 999 levels,
  and 20,000 keys that were all renamed by wrapping the catalog in a group (7 s).

### Bug: a correct row of plurals can take minutes, or never finish
**Input.** No options, and one message in each catalog. It's this plural ten times, joined by `, `,
with `n1` to `n10` for `nK`. The English:

    {nK, plural, one {a file from {who}} other {# files}}

The Arabic:

    {nK, plural, zero {لا ملفات} one {ملف من {who}} two {ملفان} few {# ملفات} many {# ملفا} other {# ملف}}

**The right answer** is `1 pair of messages, 0 problems`, at once. The translation is correct, and
README.md says that "a correct row of twenty plurals takes no time". The slow rows of plurals that
it lists all have a mistake. With a fixed name in place of `{who}`, twenty take 0.01 s.

**What it did.** It gives that answer, but each further plural takes about five times as long, and
nothing is printed for any message until it's done.

| Plurals | With `{who}` | With a gender instead |
|-|-|-|
| 8 | 2 s | 2 s |
| 9 | 16 s | 11 s |
| 10 | 70 s | 63 s |
| 11 | stopped after 300 s | 289 s |
| 20 | stopped after 180 s | stopped after 180 s |

For the last column, `one` holds `{g, select, female {her file} other {his file}}` in the English, and
`{g, select, female {ملفها} other {ملفه}}` in the Arabic. Twenty also stall (stopped after 10 s) if the
name or the gender is only in the English's `=0` and the Arabic's `zero`.

### For the owner to decide
README.md or NOTES.md allows each of these, but each could hurt a user. I saw them all.

1. **Should a neutral Arabic branch be reported under just one nesting?** The English has "She has
   # photos" and "He has # photos". An Arabic with number outside, `zero {لا صور}` and a gender in its
   other five forms, gets `missing case: the Arabic has no g[female] branch`. With gender outside, and
   that same `zero` under both, it reads the same for all values and gets 0 problems. SPEC.md says that
   nesting never counts as a difference. I didn't call it a bug, since the first does lack a branch.
2. **Two all-English messages get 0 problems with `--copies`.** One is NOTES.md's open question, with
   `You have` moved into the plural. The other is an ordinal that's cut down to Arabic's one form:
   `{n, selectordinal, other {#th}} place`, where the English has `one`, `two` and `few` too.
3. **One of two links can be lost unseen.** With `--tags`, `<link>Terms</link> and <link>Privacy</link>`
   passes against an Arabic with one `<link>`. So does `<0>Terms</0>` against an Arabic with no tag,
   since a tag's name begins with a letter.
4. **A price can turn into a percentage.** `{p, number, ::currency/EGP}` passes against
   `{p, number, percent}`, since styles aren't compared.
5. **A group under an `@` key is skipped in silence.** `"@chat": {"hi": "Hi {name}"}`, against an Arabic
   that has lost `{name}`, gives `0 pairs of messages, 0 problems`.
6. **A misspelled gender can pass.** `femal` does, if the English reads the same for `female`. So does
   an Arabic that's only a zero-width space, for the English `Hi`.
7. **Just two choices can make a mistake slow, if they're long.** Take "From {country} to {country}"
   as two selects of 250 values. An FSI that's left open in each country's Arabic name takes 65 s, and
   a `<b>` that's lost from each takes 39 s. One such select takes 0.4 s for both mistakes. README.md's
   other slow mistakes are as it says: 30 s for a placeholder that eight plurals lose, and 2,187 lines
   for a tag in seven.

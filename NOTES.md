# Notes

## Rules that must always hold
1. Every sample that I'm shown really selects the branch that's being criticized.
2. Nesting gender inside number, or number inside gender, never counts as a difference. With the count
   written as `{count}`, both nestings give the same report. So does a tag around a choice, and that tag
   inside each of its branches.
3. A branch that covers exactly one number may leave that number out. But if it shows the count with
   the wrong offset in its place, I'm told, however gender and number are nested. A branch that covers
   two or more may not, and no other placeholder is excused.
4. If some values lead to a missing case, a lost placeholder or an unclosed direction mark, or leave
   the Arabic blank where the English shows something, I'm told. With `--tags`, the same goes for a lost,
   unknown, unclosed, stray or empty tag.
5. Whatever the catalogs hold, the report is plain ASCII that can't disturb my terminal. So is an
   error.
6. No message is passed over in silence: it's compared with its partner, or I'm told why not. That
   holds whatever its key begins with, apart from `@@`. The texts in a group under an `@` key aren't
   messages.
7. With `--copies`, I'm told of each checked pair whose Arabic is a copy with a letter in its text, and
   no other pair gets that line. The option hides no other problem.
8. I never get a report from a table in which a kind has rows and no `other`.

## Other rules

### Input
- A catalog is refused if it repeats a key, or has a value that's neither text nor an object. The keys
  that are skipped don't count.
- If two rows of the table fit a number, the first wins. If several kinds lack their `other` row, the
  error names the one whose first row comes first. Any other error about the table comes before that.
- Numbers in messages and rules are whole, with at most 15 digits. The table's moduli have to repeat
  within 1,000,000, which is CLDR's longest period. Choices nest up to 999 deep, and groups up to 100.
- Counts are whole numbers from 0 up. One below a plural's offset is only tried if an exact branch names
  it, or if another plural by that count has a lower offset.

### Partners
- Two keys that differ only in case and separators are suggested as a rename, unless a third is
  spelled that way too. Any other two have to be each other's one best match among those left. The two
  are then compared, and the suggestion counts as a problem.
- Each message is checked for its own plural forms, direction marks, and unclosed or stray tags, even if
  it's the English one or has no partner.

### Missing cases
- A form needs its own branch even if it would read the same as `other`. Exact branches can stand in
  for it if they cover all of its numbers.
- An `other` branch isn't a missing form if it goes on to a branch for that very number or to the same
  kind of plural by that count, or if it lies inside a branch that already named the number or its
  form.
- An exact number in the English needs an Arabic branch for just that number, unless the English
  would read the same without that branch. If the Arabic lacks that number's form or the whole
  plural, only that is reported.
- The Arabic may skip a choice, or a gender's branch, in a case where the English reads the same without
  it. But if the English has a plural, the Arabic has to have one somewhere, unless the table gives it
  just one form. A `selectordinal` doesn't stand in for a `plural`, nor a `plural` for a `selectordinal`.

### Placeholders, blanks and direction marks
- `#`, `{n}` and `{n, number}` are the same placeholder. A date, a time or another offset makes a different
  one, and styles such as `short` aren't compared. An offset is only reported if it loses a placeholder or
  a case.
- A plain `#` is one problem for each well-formed message that has any, even one that's otherwise not
  checked. It's still compared and rendered as the count. A quoted `'#'`, one in a number's pattern, or
  one outside every plural isn't reported.
- A wording is blank if it has no placeholder or stand-alone tag, and no character but Unicode's white
  space and direction marks, LRM, RLM and ALM included. A branch for just one number isn't excused from
  being an empty case.
- Direction marks follow Unicode's algorithm: a PDI also closes the embeddings inside its isolate,
  and a mark has to be closed before the next line break. LRM, RLM and ALM need no closing. Marks in
  a date's or a number's pattern count too, and a rendering shows them beside the placeholder.

### Tags, with `--tags`
- A tag's name is an ASCII letter and then any ASCII letters, digits, `-`, `_` or `.`. Case matters,
  and `<br/>` differs from `<br>`. Spaces before `>` or `/>` are dropped, but not tabs, line breaks or
  direction marks.
- A `<` or `</` that's followed by an ASCII letter and isn't such a tag makes the message malformed.
  Any other `<` is text. A number's or a date's pattern has no tags. Renames go by this reading of a
  message too.
- Tags are judged on the whole wording, so one may open in a branch and close outside it, or after a
  line break. For a lost tag, their order and how often each appears don't matter.
- `</b>` closes the nearest open `<b>`. Tags opened since then and still open are unclosed, and nothing
  later closes them. With no `<b>` open, `</b>` is stray and changes nothing.
- All tags count when deciding whether the English words two cases differently.
- A tag only wraps just a count if it's closed, and holds that count once and nothing else that isn't
  blank. A different offset makes a different count. No other tag is excused.

### Copies, with `--copies`
- Text is compared as it's shown, so `It''s` matches `It's`. Direction marks are text, even in a
  pattern. A letter counts in any branch. So does a changed character, even if no value gets there.
- A choice has the same name, kind and offset in a copy, and every branch that the English has. Only a
  form such as `few` may be added, in a `plural` or a `selectordinal`. An added exact number or `select`
  value makes it no copy, even if that repeats `other`.
- A message with both a `select` and a plural may have its choices, and the text around them, arranged
  in any way. Then the branches are counted over the whole message, and each combination of them has
  to read the same. An exact number that a plural lacks takes its English form there. In any other
  message, only tags may move.
- With `--tags`, a copy has the same tags at the same places in each wording.
- A suggested rename can be a copy, but no pair that's `not checked`.

### The report
- A message's problems come in this order. The first four are one line each, with no branch or sample.
  Spellings go by code point, and numbers by their spelling, so `=12` comes before `=6`.
  1. A suggested rename, or no partner.
  2. `not checked`.
  3. A plain `#`, the English first.
  4. A copy.
  5. Missing forms: by name, from `zero` to `many`, the Arabic first, cardinals first, and by offset.
  6. Other missing cases: by name, with exact numbers before a whole plural, and then by number, with
     cardinals first, or by value.
  7. Lost and then unknown placeholders: by name, by offset, and as a date, a time and then a value.
  8. Unclosed and then stray direction marks: the Arabic first, and by the mark's abbreviation.
  9. Lost, unknown, unclosed, stray and then empty tags: by the tag as printed, and the English first.
  10. An empty case.
- A problem that's in all the branches of a choice is reported once, and `branch:` leaves that choice
  out. With none left, it says "whole message".
- In a rendering, a placeholder that no choice depends on stays in its braces, and literal braces
  are escaped.

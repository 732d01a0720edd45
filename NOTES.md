# Notes

## Open questions about the spec
- **Which formats?** The spec names none. Catalogs are JSON with ICU MessageFormat messages, and the
  table is plain text with CLDR's conditions.
- **Can a count be a fraction?** Taken as no. Counts are whole numbers from 0 up.
- **Is `#` the count in a `select` that's inside a `plural`?** Taken as yes, since otherwise the
  order of nesting would make a difference. Some formatters, ICU's own among them, print a plain `#`
  there. An app that uses one of those should write `{count}` in such a branch.

## Rules that must always hold
1. Every sample that I'm shown really selects the branch that's being criticized.
2. Nesting gender inside number, or number inside gender, never counts as a difference.
3. A branch that covers exactly one number may leave that number out. A branch that covers two or
   more may not, and no other placeholder is excused.
4. If some values lead to a missing case, a lost placeholder or an unclosed direction mark, I'm told.
5. Whatever the catalogs hold, the report is plain ASCII that can't disturb my terminal.
6. No message is passed over in silence: it's compared with its partner, or I'm told why not.

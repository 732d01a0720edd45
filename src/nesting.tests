// The proofs are about pairs that meet `is_renested`, so these show that real messages do.
const by_gender =
  `{g, select, f {{n, plural, one {a} other {b#}}} other {{n, plural, one {c} other {d}}}}`

const by_number =
  `{n, plural, one {{g, select, f {a} other {c}}} other {{g, select, f {b#} other {d}}}}`

test "a message is a renesting of itself turned inside out, either way and at any depth" {
  around = each(`@`, `Hi {k, select, x {@!} other {@}}`)
  a = syntax.parse(around.replace("@", by_gender)).parts
  b = syntax.parse(around.replace("@", by_number)).parts
  claim is_renested(a, b) and is_renested(b, a)
}

test "a message with other words or branches isn't a renesting" {
  changed = each(by_number.replace(`{c}`, `{x}`), by_number.replace("one", "two"))
  claim not is_renested(syntax.parse(by_gender).parts, syntax.parse(changed).parts)
}

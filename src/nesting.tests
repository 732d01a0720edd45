// The proofs are about pairs that meet `is_renested`, so these show that real messages do.
const by_gender =
  `{g, select, f {{n, plural, one {a} other {b#}}} other {{n, plural, one {c} other {d}}}}`

const by_number =
  `{n, plural, one {{g, select, f {a} other {c}}} other {{g, select, f {b#} other {d}}}}`

test "a message is a renesting of itself turned inside out, either way and at any depth" {
  around = each(`@`, `Hi {k, select, x {@!} other {@}}`)
  a = syntax.parse(around.replace("@", by_gender)).parts
  b = syntax.parse(around.replace("@", by_number)).parts
  claim is_renested(a, b) and is_renested(b, a)
}

test "a message with other words or branches isn't a renesting" {
  changed = each(by_number.replace(`{c}`, `{x}`), by_number.replace("one", "two"))
  claim not is_renested(syntax.parse(by_gender).parts, syntax.parse(changed).parts)
}

test "a choice with a tag in each branch is the bare one with that tag moved inside" {
  around = syntax.parse(`<b>{n, plural, one {a} other {#}}</b>`, reads_tags: true).parts
  inside = syntax.parse(`{n, plural, one {<b>a</b>} other {<b>#</b>}}`, reads_tags: true).parts
  claim around[1] is :choice(bare)
    and inside is [:choice(tagged)]
    and has_tags_inside(tagged, around[..1], bare, around[2..])
}

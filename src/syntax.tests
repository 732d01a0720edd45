fn shown(name: Str) -> Part { :placeholder(Placeholder { name }) }
fn parts_of(source: Str) -> List<Part> { parse(source).parts }

test "a message is parsed into its text and placeholders" {
  expect parts_of("") == []
  expect parts_of(`Hi { name }, # {n, number, ::currency/EGP}}`)
    == [:text("Hi "), shown("name"), :text(", # "), shown("n"), :text("}")]
  expect parts_of(`{when, date, '}'d}{when, time}`) == [
    :placeholder(Placeholder { name: "when", shown_as: :date }),
    :placeholder(Placeholder { name: "when", shown_as: :time }),
  ]
}

test "a pattern's marks stand around its placeholder, and a style's own line breaks are dropped" {
  expect parts_of("\{n, number, \u{2066}0\u{200E}%\u{2069}}")
    == [:text("\u{2066}"), shown("n"), :text("\u{2069}")]
  expect parts_of("\{n, number,\n  integer\n}\{n, number, ::percent\n  .00}")
    == [shown("n"), shown("n")]
}

test "direction marks beside a name are skipped" {
  expect parts_of("\{\u{200F}name\u{200E}}") == [shown("name")]
}

test "an apostrophe only quotes syntax" {
  expect parts_of(`it's ''{n}'' '#'`) == [:text("it's '"), shown("n"), :text("' '#'")]
  expect parts_of(`'{n}''s' {n}`) == [:text(`{n}'s `), shown("n")]
  expect parts_of(`l'{n} est`) == [:text(`l{n} est`)]
}

test "a plural has an offset, exact numbers and forms" {
  count = Part.placeholder(Placeholder { name: "n", offset: 1 })
  branches: List<Branch> = [
    Branch { key: :exactly(-1), parts: [] },
    Branch { key: :form(:one), parts: [:text("#"), count] },
  ]

  expect parts_of(`{n, plural, offset:1 other {x} =-1 {} one{'#'#}}`) == [
    :choice(Choice { name: "n", chooser: :plural(:cardinal, 1), branches, other: [:text("x")] }),
  ]
}

test "# is the nearest plural's count, even inside a select" {
  expect parts_of(`{n, plural, other {{g, select, other {# {k, selectordinal, other {#}}}}}}`)
    == parts_of(`{n, plural, other {{g, select, other {{n} {k, selectordinal, other {{k}}}}}}}`)
}

fn refusal(source: Str) -> Text {
  _ = parse(source) catch e { return e.reason }
  "accepted"
}

test "a mistake is named, with its place" {
  expect refusal(`مرحبا {name`) == "expected } or a comma, at character 12"
  expect refusal(`{}`) == "expected a name, at character 2"
  expect refusal(`{n, plurl, other {}}`) == "plurl isn't a known format, at character 5"
  expect refusal(`{n, plural, fwe {} other {}}`) == "fwe isn't a plural form, at character 13"
  expect refusal(`{n, plural, one {}}`) == "n has no branch for other, at character 20"
  expect refusal(`{g, select, a {} a {}}`) == "g has two branches for a, at character 18"
  expect refusal(`{g, select, other {x}`) == "expected a branch or }, at character 22"
  expect refusal(`{g, select, other {x`) == "expected }, at character 21"
  expect refusal(`{n, plural, =1.5 {} other {}}`).starts_with("expected a whole number")
  expect refusal(`{g, select, other {`.repeat(2000)) == "its choices are nested too deeply"
}

test "a damaged message is parsed or refused" (position: u8, new_char: Char?) {
  whole = `a '{'' {n, plural, offset:1 =0 {#} other {{g, select, x {{d, date, y}} other {}}}}`
  at = Int(position) % whole.size
  damaged = if new_char is some(c) { "{whole[..at]}{c}{whole[at + 1..]}" } else { "{whole[..at]}" }
  reason = refusal(damaged)
  expect reason == "accepted" or reason.contains(", at character ")
}

test "a style ends at its own brace, so it hides nothing that follows" {
  style = each(`{x}`, `'}'`, `'{'`)
  expect parse("\{a, number, {style}}\{b}") == parse(`{a}{b}`)
  expect parse(`{a, number, {x}`) fails Malformed { .. }
}

fn tag(name: Str, role: Role) -> Part { :tag(Tag { name, role }) }
fn with_tags(source: Str) -> List<Part> { parse(source, reads_tags: true).parts }

test "a tag opens, closes or stands alone, and its last spaces are dropped" {
  expect with_tags("<b>x</B  ><a-1_Z. /><br >") == [
    tag("b", :opening),
    :text("x"),
    tag("B", :closing),
    tag("a-1_Z.", :stand_alone),
    tag("br", :opening),
  ]
}

test "a < is text unless a letter follows it, or its slash" {
  source = each("<", "</", "1 < 2 <3", "<>", "</>", "< b>", "</ b>", "<//b>", "<_b>", "<رابط>")
  expect with_tags(source) == [:text(source)]
  expect with_tags(`<<b><{n}>`)
    == [:text("<"), tag("b", :opening), :text("<"), shown("n"), :text(">")]
}

test "what begins like a tag and isn't one is malformed, at its <" {
  bad = each(
    `<a href="x">`,
    "<b",
    "</b",
    "</b/>",
    "<br/ >",
    "<b\t>",
    "<bé>",
    `<b{n}>`,
    "<a:b>",
    "<b<i>",
  )
  expect with_tags("لا <i>{bad}") fails Malformed { reason: "bad tag, at character 7" }
}

test "an apostrophe quotes a < as it does a brace" {
  expect with_tags(`'<a href>' <b>`) == [:text("<a href> "), tag("b", :opening)]
  expect with_tags(`l'<3 {n}`) == [:text(`l<3 {n}`)]
  expect with_tags(`''<b>'>`) == [:text("'"), tag("b", :opening), :text("'>")]
}

test "a pattern has no tags" {
  expect with_tags(`{n, number, <b>0</b><a b>}`) == [shown("n")]
}

test "unless tags are read, they're text and can't be quoted" {
  expect parts_of(`<b><a b>'<{n}>'`) == [:text("<b><a b>'<"), shown("n"), :text(">'")]
}

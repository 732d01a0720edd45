import ./fixtures

fn found(english: Str, arabic: Str) -> List<Text> {
  fixtures.found(english, arabic, reads_tags: true)
}

// Returns the findings for messages that have no choices.
fn faults(english: Str, arabic: Str) -> List<Text> {
  found(english, arabic).map(line => line.trim_suffix(" in whole message at any values"))
}

test "the order of tags doesn't matter, nor how often each appears" {
  expect faults("<b>a</b><br/><i>b</i><b>c</b>", "<i>x</i><br/><br/><b>y</b>") == []
}

test "a tag is lost or unknown by its exact name and kind" {
  expect faults("<b>a</b><br/>", "<B>x</B><br></br>")
    == ["lost <b>", "lost <br/>", "unknown <B>", "unknown <br>"]
}

test "a tag that the English has in another case isn't unknown" {
  english = `{g, select, f {<b>a</b>} other {b}}`
  expect found(english, `{g, select, f {x} other {<b>y</b>}}`) == ["lost <b> in g[f] at g=f"]
}

test "tags still count when the English words two cases differently" {
  expect found(`{g, select, f {<b>a</b>} other {a}}`, "<b>x</b>")
    == ["no branch f in whole message at g=f"]
  expect found(`{g, select, f {<b >a</b>} other {<b>a</b >}}`, "<b>x</b>") == []
}

test "a closing tag takes the nearest of its name, and leaves those inside it unclosed" {
  english = "<b><i>a</i></b>"
  expect faults(english, "<b><i><b>x</b></i></b>") == []
  expect faults(english, "<b><b><i>x</i></b>") == ["unclosed <b>"]
  expect faults(english, "<b><i>x</b></i>") == ["unclosed <i>", "stray </i>"]
  expect faults(english, "<i><b><i>x</b></i>") == ["unclosed <i>"]
}

test "a stray tag closes nothing else" {
  expect faults("<b>a</b>", "<b>x</i></b>") == ["stray </i>"]
  expect faults("<b/>", "<b/></b>") == ["stray </b>"]
}

test "an English closing tag doesn't make its opening one known" {
  expect faults("a</b>", "<b>x</b>") == ["unknown <b>", "stray </b>"]
}

test "each kind of fault goes by the tag as it's printed" {
  expect faults("<b><ba/><b1/><b/><b-/><C/></b>", "x")
    == ["lost <C/>", "lost <b-/>", "lost <b/>", "lost <b1/>", "lost <b>", "lost <ba/>"]
  expect faults("</a><b><b1>", "</a1><b><b1>") == [
    "unclosed <b1>", "unclosed <b1>", "unclosed <b>", "unclosed <b>", "stray </a1>", "stray </a>",
  ]
}

test "two choices by one name may open and close a tag between them" {
  message = `{g, select, f {<b>} other {}}a{g, select, f {</b>} other {}}`
  expect found(message, message) == []
}

test "a tag is empty if it holds only white space, marks and other tags that show nothing" {
  expect faults("<b>a<i>b</i></b>", "x<b> <i>\u{200F}</i></b>") == ["empty <b>", "empty <i>"]
  expect faults("<b>a</b>", "<b>x<b></b></b>") == ["empty <b>"]
  expect faults("<b>a<i>b</i></b>", "<b><i>x</i></b>") == []
  expect faults(`<b>a</b>{who}`, `<b>{who}</b>`) == []
}

test "only a closed tag is empty, in either language" {
  expect faults("<b>a</b>", "x<b>") == ["unclosed <b>"]
  expect faults("a<b>", "x<b></b>") == ["unclosed <b>", "empty <b>"]
}

test "a tag may be empty where the English has an empty one, or none" {
  expect faults("<b>a</b><b></b>", "x<b></b>") == []
  expect found(`{g, select, f {<b>a</b>} other {a}}`, `{g, select, f {<b>x</b>} other {x<b></b>}}`)
    == []
}

// Returns the findings about `<b>` if the Arabic has these words for just the number 2.
fn dual_faults(english: Str, dual: Str) -> List<Text> {
  arabic = "\{n, plural, =2 \{{dual}} other \{{english}}}"
  fixtures.found(english, arabic, fixtures.table_with("ar cardinal other"), reads_tags: true)
    .filter_map(line => line.strip_suffix(" in n[=2] at n=2").map(what => "{what}"))
}

test "a tag that wraps just a count may go with that count" {
  english = each(
    `<b>{n}</b> a`,
    "<b> \u{2068}\{n}\u{2069}</b>",
    `<b>{n}</b> a <b>{n}</b> {n}`,
    `<b><i>{n}</i></b>`,
    `<b><b>{n}</b></b>`,
  )
  expect dual_faults(english, each("x", "x<b></b>")) == []
}

test "a tag isn't excused if it, or another of its name, holds more than a count" {
  english = each(
    `<b>{n} a</b>`,
    `<b>{n}{n}</b>`,
    `<b>{n}<br/></b>`,
    `<b>{n}</b><b>a</b>`,
    `<b>{n}</b><b>`,
    `<b>{n}`,
  )
  expect dual_faults(english, "x").has("lost <b>")
  expect dual_faults(english, "x<b></b>").has("empty <b>")
  expect dual_faults(`<b></b>{n}`, "x") == ["lost <b>"]
  expect dual_faults(`<b>{n}</b><b/>`, "x") == ["lost <b/>"]
}

test "a tag isn't excused if the Arabic shows its count, or it wraps a word or a date" {
  expect dual_faults(`<b>{n}</b>`, "#") == ["lost <b>"]
  expect dual_faults(`<b>{n}</b>`, "<b></b>#") == ["empty <b>"]
  expect dual_faults(`<b>{who}</b>`, "x") == [`lost {who}`, "lost <b>"]
  expect dual_faults(`<b>{n, date}</b>`, "x") == [`lost {n, date}`, "lost <b>"]
}

test "an excused tag doesn't excuse an empty case" {
  expect dual_faults(`<b>{n}</b>`, "<b></b>") == ["empty"]
}

// Returns the findings if the Arabic has these words for just m = 2, and for just n = 2.
fn two_count_faults(english: Str, for_m: Str, for_n: Str) -> List<Text> {
  arabic =
    "\{m, plural, =2 \{{for_m}} other \{<b>#</b>}} \{n, plural, =2 \{{for_n}} other \{<b>#</b>}}"
  fixtures.found(english, arabic, fixtures.table_with("ar cardinal other"), reads_tags: true)
}

test "the tags of one name may wrap different counts" {
  expect two_count_faults(`<b>{m}</b> <b>{n}</b>`, "x", "y") == []
  expect two_count_faults(`<b>{m}</b> <b>{n}</b> <b>{m}</b>`, "x", "y") == []
}

test "tags that wrap different counts are only excused where every count is rightly left out" {
  english = `<b>{m}</b> <b>{n}</b>`
  expect two_count_faults(english, "x", "#") == ["lost <b> in m[=2] n[=2] at m=2, n=2"]
  expect two_count_faults(english, "#", "y") == ["lost <b> in m[=2] n[=2] at m=2, n=2"]
  expect two_count_faults(english, "x<b></b>", "y") == ["empty <b> in m[=2] n[other] at m=2, n=0"]
}

test "one tag may not hold both counts, and a count outside the tags needn't be left out" {
  expect two_count_faults(`<b>{m} {n}</b>`, "x", "y") == ["lost <b> in m[=2] n[=2] at m=2, n=2"]
  expect two_count_faults(`<b>{m}</b> {n}`, "x", "#") == []
}

import ./fixtures

fn found(english: Str, arabic: Str) -> List<Text> {
  fixtures.found(english, arabic, reads_tags: true)
}

// Returns the findings for messages that have no choices.
fn faults(english: Str, arabic: Str) -> List<Text> {
  found(english, arabic).map(line => line.trim_suffix(" in whole message at any values"))
}

test "the order of tags doesn't matter, nor how often each appears" {
  expect faults("<b>a</b><br/><i>b</i><b>c</b>", "<i>x</i><br/><br/><b>y</b>") == []
}

test "a tag is lost or unknown by its exact name and kind" {
  expect faults("<b>a</b><br/>", "<B>x</B><br></br>")
    == ["lost <b>", "lost <br/>", "unknown <B>", "unknown <br>"]
}

test "a tag that the English has in another case isn't unknown" {
  english = `{g, select, f {<b>a</b>} other {b}}`
  expect found(english, `{g, select, f {x} other {<b>y</b>}}`) == ["lost <b> in g[f] at g=f"]
}

test "tags still count when the English words two cases differently" {
  expect found(`{g, select, f {<b>a</b>} other {a}}`, "<b>x</b>")
    == ["no branch f in whole message at g=f"]
  expect found(`{g, select, f {<b >a</b>} other {<b>a</b >}}`, "<b>x</b>") == []
}

test "a closing tag takes the nearest of its name, and leaves those inside it unclosed" {
  english = "<b><i>a</i></b>"
  expect faults(english, "<b><i><b>x</b></i></b>") == []
  expect faults(english, "<b><b><i>x</i></b>") == ["unclosed <b>"]
  expect faults(english, "<b><i>x</b></i>") == ["unclosed <i>", "stray </i>"]
  expect faults(english, "<i><b><i>x</b></i>") == ["unclosed <i>"]
}

test "a stray tag closes nothing else" {
  expect faults("<b>a</b>", "<b>x</i></b>") == ["stray </i>"]
  expect faults("<b/>", "<b/></b>") == ["stray </b>"]
}

test "an English closing tag doesn't make its opening one known" {
  expect faults("a</b>", "<b>x</b>") == ["unknown <b>", "stray </b>"]
}

test "each kind of fault goes by the tag as it's printed" {
  expect faults("<b><ba/><b1/><b/><b-/><C/></b>", "x")
    == ["lost <C/>", "lost <b-/>", "lost <b/>", "lost <b1/>", "lost <b>", "lost <ba/>"]
  expect faults("</a><b><b1>", "</a1><b><b1>") == [
    "unclosed <b1>", "unclosed <b1>", "unclosed <b>", "unclosed <b>", "stray </a1>", "stray </a>",
  ]
}

test "two choices by one name may open and close a tag between them" {
  message = `{g, select, f {<b>} other {}}a{g, select, f {</b>} other {}}`
  expect found(message, message) == []
}

test "a tag is empty if it holds only white space, marks and other tags that show nothing" {
  expect faults("<b>a<i>b</i></b>", "x<b> <i>\u{200F}</i></b>") == ["empty <b>", "empty <i>"]
  expect faults("<b>a</b>", "<b>x<b></b></b>") == ["empty <b>"]
  expect faults("<b>a<i>b</i></b>", "<b><i>x</i></b>") == []
  expect faults(`<b>a</b>{who}`, `<b>{who}</b>`) == []
}

test "only a closed tag is empty, in either language" {
  expect faults("<b>a</b>", "x<b>") == ["unclosed <b>"]
  expect faults("a<b>", "x<b></b>") == ["unclosed <b>", "empty <b>"]
}

test "a tag may be empty where the English has an empty one, or none" {
  expect faults("<b>a</b><b></b>", "x<b></b>") == []
  expect found(`{g, select, f {<b>a</b>} other {a}}`, `{g, select, f {<b>x</b>} other {x<b></b>}}`)
    == []
}

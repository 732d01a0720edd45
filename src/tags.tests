import ./fixtures

fn found(english: Str, arabic: Str) -> List<Text> {
  fixtures.found(english, arabic, reads_tags: true)
}

// Returns the findings for messages that have no choices.
fn faults(english: Str, arabic: Str) -> List<Text> {
  found(english, arabic).map(line => line.trim_suffix(" in whole message at any values"))
}

test "the order of tags doesn't matter, nor how often each appears" {
  expect faults("<b>a</b><br/><i>b</i><b>c</b>", "<i>x</i><br/><br/><b>y</b>") == []
}

test "a tag is lost or unknown by its exact name and kind" {
  expect faults("<b>a</b><br/>", "<B>x</B><br></br>")
    == ["lost <b>", "lost <br/>", "unknown <B>", "unknown <br>"]
}

test "a tag that the English has in another case isn't unknown" {
  english = `{g, select, f {<b>a</b>} other {b}}`
  expect found(english, `{g, select, f {x} other {<b>y</b>}}`) == ["lost <b> in g[f] at g=f"]
}

test "tags still count when the English words two cases differently" {
  expect found(`{g, select, f {<b>a</b>} other {a}}`, "<b>x</b>")
    == ["no branch f in whole message at g=f"]
  expect found(`{g, select, f {<b >a</b>} other {<b>a</b >}}`, "<b>x</b>") == []
}

import ./audit { Checks }
import ./fixtures { found }
import ./marks_model { Symbol }
import ./random_pairs { reported_for }

// The characters that have White_Space in Unicode's PropList.txt.
const white_space = "\t\n\u{B}\u{C}\r \u{85}\u{A0}\u{1680}\u{2000}\u{2001}\u{2002}\u{2003}\u{2004}"
  + "\u{2005}\u{2006}\u{2007}\u{2008}\u{2009}\u{200A}\u{2028}\u{2029}\u{202F}\u{205F}\u{3000}"

fn is_reported(english: Str, arabic: Str, reads_tags: Bool = false) -> Bool {
  reported_for(english, arabic, checks: Checks { reads_tags })
    .any(line => line.starts_with("  empty case"))
}

test "white space and direction marks are blank, in either language" {
  marks = Symbol.all.filter(symbol => symbol is not :a | :b).map(symbol => symbol.text).join("")
  c = each((white_space + marks).char_list())
  expect is_reported("a", "{c}") and not is_reported("{c}", "")
}

test "only white space and direction marks are blank, and no other invisible character" {
  c = each("a.\u{0}\u{1C}\u{1F}\u{AD}\u{180E}\u{200B}\u{200D}\u{2060}\u{206A}\u{FEFF}".char_list())
  expect not is_reported("a", " {c} ") and is_reported(" {c} ", "")
}

test "the sample is the first case in which the English shows something" {
  english = `{j, select, x {} y {} other {a}}{k, select, x {} y {b} other {}}`
  expect found(english, "").last() == "empty in whole message at j=x, k=y"
}

test "opening and closing tags are blank, and one that stands alone isn't" {
  expect is_reported("Pay", "<b> </b>", reads_tags: true) and not is_reported("Pay", "<b> </b>")
  expect not is_reported("<b></b>", "", reads_tags: true)
  expect is_reported("<br/>", "", reads_tags: true)
    and not is_reported("Pay", "<br/>", reads_tags: true)
}

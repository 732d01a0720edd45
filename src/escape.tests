expect printable("plain <b>text</b>") == "plain <b>text</b>"
expect printable("\u{2067}لا\u{2069}\u{200F}") == `\N{RLI}\u0644\u0627\N{PDI}\N{RLM}`
expect printable("\u{1B}[2J\u{7F}\r\n\t😀") == `\u001b[2J\u007f\u000d\n\t\U0001f600`
expect quoted(`"\u0644" {n}`) == `"\"\\u0644\" \u007bn\u007d"`

// Undoes the escapes, with no help from the code that made them.
fn unescape(escaped: Str) -> Text {
  marks = [
    ("LRM", 0x200E),
    ("RLM", 0x200F),
    ("ALM", 0x61C),
    ("LRE", 0x202A),
    ("RLE", 0x202B),
    ("PDF", 0x202C),
    ("LRO", 0x202D),
    ("RLO", 0x202E),
    ("LRI", 0x2066),
    ("RLI", 0x2067),
    ("FSI", 0x2068),
    ("PDI", 0x2069),
  ]

  var text = "", rest = escaped
  while rest.cut('\\') is (before, some(after)) {
    (code, size) = match after[0] {
      'n' => (10, 1)
      't' => (9, 1)
      'u' => (after[1..5].parse_digits(16) else panic("not hex"), 5)
      'U' => (after[1..9].parse_digits(16) else panic("not hex"), 9)
      'N' => ((marks.first_where(mark => mark.0 == after[2..5]) else panic("no such mark")).1, 6)
      else => (Int(after[0]), 1)
    }

    text.add("{before}{Char.of(u32(code)) else panic("not a character")}")
    rest = after[size..]
  }

  text + rest
}

test "the escaped text says exactly what the text was" (text: Text, mark: direction.Mark) {
  marked = "{text}{mark.char}\\{text}"
  expect unescape(printable(literal(marked))) == marked
}

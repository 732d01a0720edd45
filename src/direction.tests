import ./fixtures { found, numbered }
import ./marks_model { Symbol }

// Replaces names such as <RLI> with their marks.
fn marked(source: Str) -> Text {
  var text: Text = source
  for mark in Mark.all {
    text = text.replace("<{mark.abbreviation()}>", "{mark.char}")
  }

  text
}

test "each opener needs its own kind of closer" {
  embedding = each(Mark.lre, Mark.rle, Mark.lro, Mark.rlo)
  isolate = each(Mark.lri, Mark.rli, Mark.fsi)
  expect faults(marked("{embedding.char}a{isolate.char}b<PDI><PDF>")) == []
  expect faults(marked("{embedding.char}a<PDI>")) == [:stray(:pdi), :unclosed(embedding)]
  expect faults(marked("{isolate.char}a<PDF>")) == [:stray(:pdf), :unclosed(isolate)]
}

expect faults(marked("<RLM>a<LRM><ALM>")) == []
expect faults(marked("<PDI>a<RLI>")) == [:stray(:pdi), :unclosed(:rli)]
expect faults(marked("<RLI><LRE>a<PDI>")) == []
expect faults(marked("<RLE><LRI>a<PDF><PDI>")) == [:stray(:pdf), :unclosed(:rle)]
expect faults(marked("<RLI>a\nb<PDI>")) == [:unclosed(:rli), :stray(:pdi)]

fn text_of(symbols: [Symbol]) -> Text { symbols.map(symbol => symbol.text).join("") }

fn expect_model_faults(symbols: [Symbol]) {
  expected = marks_model.unmatched(symbols).map(symbol => {
    if symbol is :pdf | :pdi { "stray {symbol}" } else { "unclosed {symbol}" }
  })

  actual = faults(text_of(symbols)).map(fault => match fault {
    :unclosed(mark) => "unclosed {mark}"
    :stray(mark) => "stray {mark}"
  })

  expect actual.sorted() == expected.sorted()
}

test "any text has the faults that the model finds" (symbols: List<Symbol>) {
  expect_model_faults(symbols)
}

test "every run of six marks has the faults that the model finds" {
  kinds = [Symbol.rle, :pdf, :rli, :pdi, :line_feed]
  for code in 0..kinds.size.pow(6) {
    expect_model_faults(List.filled_by(6, at => kinds[code / kinds.size.pow(at) % kinds.size]))
  }
}

test "a paragraph ends at Unicode's separators, and at no other space" {
  separator = each("\n", "\r", "\u{1C}", "\u{1D}", "\u{1E}", "\u{85}", "\u{2029}")
  expect faults(marked("<RLI>{separator}<PDI>")) == [:unclosed(:rli), :stray(:pdi)]
  expect faults(marked("<RLI> \t\u{B}\u{C}\u{1F}\u{2028}<PDI>")) == []
}

test "a mark may open outside a choice and close inside it" {
  expect found("", marked(`<RLI>{g, select, f {a<PDI>} other {b<PDI>}}`)) == []
  expect found("", marked(`<RLI>{g, select, f {a<PDI>} other {b}}`))
    == ["unclosed Arabic RLI in g[other] at g=other"]
  expect found("", marked(`<RLI>{g, select, f {a} other {}}{k, select, x {} other {<PDI>}}`))
    == ["unclosed Arabic RLI in k[x] at g=f, k=x"]
}

test "a line break in one branch leaves a mark unclosed" {
  expect found("", marked("<RLE>\{g, select, f \{} other \{\n}}<PDF>"))
    == ["unclosed Arabic RLE in g[other] at g=other", "stray Arabic PDF in g[other] at g=other"]
}

test "each kind of mark is reported when it stands alone, if it opens or closes anything" {
  symbol = each(Symbol.all)
  what = if symbol is :pdf | :pdi { "stray" } else { "unclosed" }
  expect found("", symbol.text) == marks_model.unmatched([symbol]).map(mark => {
    "{what} Arabic {mark.name.upper_ascii()} in whole message at any values"
  })
}

test "a mark in a date's pattern is printed too" {
  expect found(`{d, date}`, marked(`{d, date, <RLI>d MMM}`))
    == ["unclosed Arabic RLI in whole message at any values"]
  expect found(`{d, date}`, marked(`<RLI>{d, date, d<RLM>/M<PDI>}`)) == []
}

test "marks have the same faults in a pattern as they would beside it" (
  before: List<Symbol>,
  inside: List<Symbol>,
  after: List<Symbol>,
) {
  format = each("number", "date", "time")
  (left, middle, right) = (text_of(before), text_of(inside), text_of(after))
  expect found("", "{left}\{d, {format}, 0{middle}0}{right}")
    == found("", "{left}\{d, {format}}{middle}{right}")
}

test "a mark that the English leaves open is reported" {
  expect found(marked("<LRO>a"), "b") == ["unclosed English LRO in whole message at any values"]
}

test "forty choices that close their own marks don't multiply" {
  source = numbered(`{g@, select, f {<FSI>a<PDI>} other {}}`, 40).join(" ")
  expect found("", marked(source)) == []
}

test "many stray marks over many open ones take no time" {
  expect faults(marked("<RLE>").repeat(100_000) + marked("<PDI>").repeat(100_000)).size == 200_000
}

import ./fixtures { found }

// Replaces names such as <RLI> with their marks.
fn marked(source: Str) -> Text {
  var text: Text = source
  for mark in Mark.all {
    text = text.replace("<{mark.abbreviation()}>", "{mark.char}")
  }

  text
}

test "each opener needs its own kind of closer" {
  embedding = each(Mark.lre, Mark.rle, Mark.lro, Mark.rlo)
  isolate = each(Mark.lri, Mark.rli, Mark.fsi)
  expect faults(marked("{embedding.char}a{isolate.char}b<PDI><PDF>")) == []
  expect faults(marked("{embedding.char}a<PDI>")) == [:stray(:pdi), :unclosed(embedding)]
  expect faults(marked("{isolate.char}a<PDF>")) == [:stray(:pdf), :unclosed(isolate)]
}

expect faults(marked("<RLM>a<LRM><ALM>")) == []
expect faults(marked("<PDI>a<RLI>")) == [:stray(:pdi), :unclosed(:rli)]
expect faults(marked("<RLI><LRE>a<PDI>")) == []
expect faults(marked("<RLE><LRI>a<PDF><PDI>")) == [:stray(:pdf), :unclosed(:rle)]
expect faults(marked("<RLI>a\nb<PDI>")) == [:unclosed(:rli), :stray(:pdi)]

test "a mark may open outside a choice and close inside it" {
  expect found("", marked(`<RLI>{g, select, f {a<PDI>} other {b<PDI>}}`)) == []
  expect found("", marked(`<RLI>{g, select, f {a<PDI>} other {b}}`))
    == ["unclosed Arabic RLI in g[other] at g=other"]
  expect found("", marked(`<RLI>{g, select, f {a} other {}}{k, select, x {} other {<PDI>}}`))
    == ["unclosed Arabic RLI in k[x] at g=f, k=x"]
}

test "a line break in one branch leaves a mark unclosed" {
  expect found("", marked("<RLE>\{g, select, f \{} other \{\n}}<PDF>"))
    == ["unclosed Arabic RLE in g[other] at g=other", "stray Arabic PDF in g[other] at g=other"]
}

test "the English is checked too" {
  expect found(marked("<LRO>a"), "") == ["unclosed English LRO in whole message at any values"]
}

test "forty choices that close their own marks don't multiply" {
  source = List.filled_by(40, i => "\{g{i}, select, f \{<FSI>a<PDI>} other \{}}").join(" ")
  expect found("", marked(source)) == []
}

test "many stray marks over many open ones take no time" {
  expect faults(marked("<RLE>").repeat(100_000) + marked("<PDI>").repeat(100_000)).size == 200_000
}

// A model of the direction marks for tests. It pairs them up by the definitions in UAX #9 (BD9 and
// BD11), looking ahead from each opener, and so shares neither code nor method with direction.stet.

pub table Symbol | text: Str {
  lre            | "\u{202A}"
  rle            | "\u{202B}"
  lro            | "\u{202D}"
  rlo            | "\u{202E}"
  pdf            | "\u{202C}"
  lri            | "\u{2066}"
  rli            | "\u{2067}"
  fsi            | "\u{2068}"
  pdi            | "\u{2069}"
  lrm            | "\u{200E}"
  rlm            | "\u{200F}"
  alm            | "\u{061C}"
  a              | "a"
  b              | "b"
  line_feed      | "\n"
}

fn Symbol.opens_embedding(self) -> Bool { self is :lre | :rle | :lro | :rlo }
fn Symbol.opens_isolate(self) -> Bool { self is :lri | :rli | :fsi }

fn matching_pdi(paragraph: [Symbol], opener: Int) -> Int? {
  var depth = 0
  for at in opener..paragraph.size {
    if paragraph[at].opens_isolate() { depth += 1 }
    if paragraph[at] is :pdi { depth -= 1 }
    if depth == 0 { return at }
  }

  none
}

// Returns the embedding's PDF, or else the PDI of the isolate that it's in.
fn end_of_embedding(paragraph: [Symbol], opener: Int) -> Int? {
  var depth = 0, at = opener
  while at < paragraph.size {
    symbol = paragraph[at]
    if symbol.opens_isolate() { at = try matching_pdi(paragraph, at) }
    if symbol.opens_embedding() { depth += 1 }
    if symbol is :pdf { depth -= 1 }
    if depth == 0 or (symbol is :pdi and closes_isolate(paragraph, at)) { return at }
    at += 1
  }

  none
}

fn closer_of(paragraph: [Symbol], at: Int) -> Int? {
  if paragraph[at].opens_isolate() { return matching_pdi(paragraph, at) }
  if paragraph[at].opens_embedding() { end_of_embedding(paragraph, at) } else { none }
}

fn closes_isolate(paragraph: [Symbol], at: Int) -> Bool {
  any opener in 0..at {
    paragraph[opener].opens_isolate() and matching_pdi(paragraph, opener) == at
  }
}

// Returns the openers that nothing closes, and the closers that close nothing.
pub fn unmatched(symbols: [Symbol]) -> List<Symbol> {
  var found = List<Symbol>()
  for paragraph in symbols.split_where(symbol => symbol is :line_feed) {
    closers = List.filled_by(paragraph.size, at => closer_of(paragraph, at))
    for at, symbol in paragraph {
      is_opener = symbol.opens_embedding() or symbol.opens_isolate()
      if is_opener and closers[at] is none { found.push(symbol) }
      if symbol is :pdf | :pdi and not closers.has(at) { found.push(symbol) }
    }
  }

  found
}

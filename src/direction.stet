// Unicode's invisible marks for the direction of text (UAX #9).

pub table Mark | char: Char {
  lrm          | '\u{200E}'
  rlm          | '\u{200F}'
  alm          | '\u{061C}'
  lre          | '\u{202A}'
  rle          | '\u{202B}'
  pdf          | '\u{202C}'
  lro          | '\u{202D}'
  rlo          | '\u{202E}'
  lri          | '\u{2066}'
  rli          | '\u{2067}'
  fsi          | '\u{2068}'
  pdi          | '\u{2069}'
}

pub fn mark_of(c: Char) -> Mark? { Mark.all.first_where(mark => mark.char == c) }

pub fn Mark.abbreviation(self) -> Text { @name.upper_ascii() }

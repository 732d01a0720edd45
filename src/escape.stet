// Turns any text into ASCII that every terminal shows the same way. The escapes are Python's.
import ./direction

pub spec fn is_printable(text: Str) -> Bool {
  every byte in text.bytes { ' ' <= byte <= '~' }
}

fn escape_char(c: Char) -> Text {
  claim is_printable(result)

  if ' ' <= c <= '~' { return "{c}" }
  if c == '\n' { return `\n` }
  if c == '\t' { return `\t` }
  if direction.mark_of(c) is some(mark) { return "\\N\{{mark.abbreviation()}}" }
  code_of(c)
}

fn code_of(c: Char) -> Text {
  claim is_printable(result)

  code = Int(c)
  if code <= 0xFFFF { "\\u{code.hex(4)}" } else { "\\U{code.hex(8)}" }
}

// Escapes whatever a terminal might reorder, join, hide or obey. Each line of output passes through
// here last, so the code that builds a line can't forget to.
pub fn printable(line: Str) -> Text {
  claim is_printable(result)

  var escaped = ""
  for c in line.chars { escaped.add(escape_char(c)) }
  escaped
}

// Escapes what could be mistaken for an escape, for a closing quote or for a placeholder.
pub fn literal(text: Str) -> Text {
  var escaped = ""
  for c in text.chars {
    match c {
      '\\' | '"' => escaped.add("\\{c}")
      '{' | '}' => escaped.add(code_of(c))
      else => escaped.push_char(c)
    }
  }

  escaped
}

pub fn quoted(text: Str) -> Text { "\"{literal(text)}\"" }

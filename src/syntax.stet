// A message in ICU MessageFormat, as a tree, and its parser.
import scan
import ./direction
import ./plurals { Count, Form, Kind, Number }

pub type Part = text(Text) | placeholder(Placeholder) | tag(Tag) | choice(Choice)

// `{n}`, `{n, number}` and a plural's `#` are the same placeholder, unless the plural has an
// offset.
pub data Placeholder { name: Text, offset: Number = 0, shown_as: ShownAs = :value }
pub type ShownAs = value | date | time

// `<b>`, `</b>` or `<br/>`. Each is a part by itself, since a pair may lie in different branches.
pub data Tag { name: Text, role: Role }
pub type Role = opening | closing | stand_alone

// Every choice has an `other` branch, which isn't among its `branches`.
pub data Choice { name: Text, chooser: Chooser, branches: List<Branch>, other: List<Part> }
pub type Chooser = select | plural(kind: Kind, offset: Number)
pub data Branch { key: Key, parts: List<Part> }
pub type Key = exactly(Count) | form(Form) | word(Text) | other

// A plain # is one whose nearest choice is a select inside a plural. ICU prints it as it is, but
// `parts` has it as the count that it was meant to be.
pub data Parsed { parts: List<Part>, has_plain_hash: Bool }

pub data Malformed { reason: Text }

Key is Shown {
  fn text(self) -> Text {
    match self {
      :exactly(number) => "={number}"
      :form(form) => "{form.name}"
      :word(word) => word
      :other => "other"
    }
  }
}

Tag is Shown {
  fn text(self) -> Text {
    match @role {
      :opening => "<{@name}>"
      :closing => "</{@name}>"
      :stand_alone => "<{@name}/>"
    }
  }
}

// A message that's being read, and what's been noticed in it so far.
type Parser { input: scan.Scanner, reads_tags: Bool, has_plain_hash: Bool = false }

// Where some parts stand. `nearest` is the choice that they're a branch of, and `count` is what a
// `#` stands for there. The whole message has neither.
data Place { nearest: Chooser? = none, count: Placeholder? = none }

const digits = ascii_set("0123456789")
const in_tag_name = ascii_set_where(c => c is 'a'..='z' | 'A'..='Z' | '0'..='9' | '-' | '_' | '.')

// ICU skips the left-to-right and right-to-left marks too, which editors slip in beside a brace.
fn is_space(c: Char) -> Bool {
  c is ' ' | '\t'..='\r' | '\u{85}' | '\u{200E}' | '\u{200F}' | '\u{2028}' | '\u{2029}'
}

fn is_in_name(c: Char) -> Bool {
  c is 'a'..='z' | 'A'..='Z' | '0'..='9' | '_' | '-' | '.' or (Int(c) > 127 and not is_space(c))
}

fn skip_space(edit input: scan.Scanner) { _ = input.eat_chars_while(is_space) }

fn eat_symbol(edit input: scan.Scanner, symbol: Str) -> Bool {
  skip_space(edit input)
  input.eat(symbol)
}

fn expect_symbol(edit input: scan.Scanner, symbol: Str) {
  if not eat_symbol(edit input, symbol) { fail input.error("expected {symbol}") }
}

fn parse_name(edit input: scan.Scanner, what: Str) -> Text {
  skip_space(edit input)
  name = input.eat_chars_while(is_in_name)
  if name.is_empty() { fail input.error("expected {what}") }
  name
}

fn parse_number(edit input: scan.Scanner) -> Number {
  skip_space(edit input)
  if input.eat_while(digits).to_int() is some(number) and Number.of(number) is some(valid) {
    if not input.rest.starts_with(".") { return valid }
  }

  fail input.error("expected a whole number of at most 15 digits")
}

fn parse_key(edit input: scan.Scanner, chooser: Chooser) -> Key {
  if chooser is :plural(_, _) and input.eat("=") {
    is_negative = input.eat("-")
    number = parse_number(edit input)
    return :exactly(if is_negative { -number } else { number })
  }

  start = input.offset()
  word = parse_name(edit input, "a branch or }")
  if word == "other" { return :other }
  if chooser is :select { return :word(word) }
  :form(Form.from_name(word) else fail input.error_at(start, "{word} isn't a plural form"))
}

// `outer` is where the choice itself stands.
fn Parser.choice(edit self, name: Str, chooser: Chooser, outer: Place) -> Choice {
  count = if chooser is :plural(_, offset) { Placeholder { name, offset } } else { outer.count }
  inner = Place { nearest: chooser, count }
  var branches = List<Branch>(), keys = Set<Key>(), other = List<Part>()
  while not eat_symbol(edit @input, "}") {
    start = @input.offset()
    key = parse_key(edit @input, chooser)
    if keys.has(key) {
      fail @input.error_at(start, "{name} has two branches for {key}")
    }

    keys.add(key)

    expect_symbol(edit @input, "\{")
    parts = @parts(inner)
    expect_symbol(edit @input, "}")
    if key is :other { other = parts } else { branches.push(Branch { key, parts }) }
  }

  if not keys.has(:other) { fail @input.error("{name} has no branch for other") }
  Choice { name, chooser, branches, other }
}

// Reads the rest of a placeholder, such as `, ::currency/EGP}`, and returns its style.
fn parse_style(edit input: scan.Scanner) -> Text {
  if not eat_symbol(edit input, ",") {
    expect_symbol(edit input, "}")
    return ""
  }

  var style = "", depth = 1, is_quoted = false
  loop {
    c = input.next() else fail input.error("expected }")
    match c {
      '\'' => is_quoted = not is_quoted
      '{' if not is_quoted => depth += 1
      '}' if not is_quoted => depth -= 1
      else => {}
    }

    if depth == 0 { return style.trim() }
    style.push_char(c)
  }
}

// A formatter prints a pattern's direction marks and line breaks, so they're kept as text around
// the placeholder. A skeleton, which begins with `::`, prints none.
fn add_styled(edit parts: List<Part>, placeholder: Placeholder, style: Str) {
  pattern = if style.starts_with("::") { List<Char>() } else { style.char_list() }
  start = pattern.find_where(c => not direction.opens_or_closes(c)) else pattern.size
  for c in pattern[..start] { add_text(edit parts, "{c}") }
  parts.push(:placeholder(placeholder))
  for c in pattern[start..].filter(direction.opens_or_closes) { add_text(edit parts, "{c}") }
}

// Parses what follows an opening brace.
fn Parser.add_argument(edit self, edit parts: List<Part>, place: Place) {
  name = parse_name(edit @input, "a name")
  if eat_symbol(edit @input, "}") { return parts.push(:placeholder(Placeholder { name })) }
  if not @input.eat(",") { fail @input.error("expected } or a comma") }

  skip_space(edit @input)
  start = @input.offset()
  format = parse_name(edit @input, "a format")
  if format is "select" | "plural" | "selectordinal" {
    expect_symbol(edit @input, ",")
    var chooser = Chooser.select
    if format != "select" {
      offset = if eat_symbol(edit @input, "offset:") { parse_number(edit @input) } else { 0 }
      chooser = :plural(if format == "plural" { :cardinal } else { :ordinal }, offset)
    }

    return parts.push(:choice(@choice(name, chooser, place)))
  }

  shown_as: ShownAs = match format {
    "number" | "spellout" | "ordinal" | "duration" => :value
    "date" => :date
    "time" => :time
    else => fail @input.error_at(start, "{format} isn't a known format")
  }

  add_styled(edit parts, Placeholder { name, shown_as }, parse_style(edit @input))
}

// Parses what follows a `<`. Returns none, and reads nothing, if that `<` is just text.
fn parse_tag(edit input: scan.Scanner) -> Tag? {
  start = input.offset() - 1
  first = try input.rest.trim_prefix("/").get(0)
  if not first.is_letter() { return none }

  var role: Role = if input.eat("/") { :closing } else { :opening }
  name = input.eat_while(in_tag_name)
  input.skip_while(" ")
  if role is :opening and input.eat("/") { role = :stand_alone }
  if not input.eat(">") { fail input.error_at(start, "bad tag") }
  Tag { name, role }
}

// Returns the text that an apostrophe stands for or quotes. It only quotes if syntax comes next.
fn Parser.quoted(edit self, place: Place) -> Text {
  if @input.eat("'") { return "'" }
  is_quote = @input.peek() is some(c)
    and (c is '{' | '}' or (c == '#' and place.count is not none) or (c == '<' and @reads_tags))
  if not is_quote { return "'" }

  var text: Text = @input.eat_until('\'')
  while @input.eat("''") { text.add("'{@input.eat_until('\'')}") }
  _ = @input.eat("'")  // A quote may also run to the end of the message.
  text
}

// Adds text so that no two text parts are side by side, and equal wordings have equal parts.
pub fn add_text(edit parts: List<Part>, text: Str) {
  if text.is_empty() { return }
  if edit parts.last() is some(:text(last)) { last.add(text) } else { parts.push(:text(text)) }
}

const syntax = ascii_set("\{}#'")
const syntax_with_tags = ascii_set("\{}#'<")

fn Parser.parts(edit self, place: Place) -> List<Part> {
  max_depth 1000

  var parts = List<Part>()
  loop {
    stops = if @reads_tags { syntax_with_tags } else { syntax }
    add_text(edit parts, @input.eat_until_one_of(stops))
    if place.nearest is not none and @input.rest.starts_with("}") { return parts }
    match @input.next() else return parts {
      '{' => @add_argument(edit parts, place)
      '\'' => add_text(edit parts, @quoted(place))
      '<' if @reads_tags => match parse_tag(edit @input) {
        some(tag) => parts.push(:tag(tag))
        none => add_text(edit parts, "<")
      }
      '#' if place.count is some(placeholder) => {
        parts.push(:placeholder(placeholder))
        if place.nearest is some(:select) { @has_plain_hash = true }
      }
      literal => add_text(edit parts, "{literal}")
    }
  }
}

pub fn parse(source: Str, reads_tags: Bool = false) -> Parsed {
  var parser = Parser { input: scan.new(source), reads_tags }
  parts = parser.parts(Place {}) catch e {
    reason = match e {
      scan.ParseError(error) =>
        "{error.message}, at character {source.first_bytes(error.offset).char_count() + 1}"
      TooDeep(_) => "its choices are nested too deeply"
    }

    fail Malformed { reason }
  }

  Parsed { parts, has_plain_hash: parser.has_plain_hash }
}

pub fn Chooser.is_plural(self, kind: Kind) -> Bool {
  self is :plural(own_kind, _) and own_kind == kind
}

// Returns the contents of every branch, with `other` last.
pub fn Choice.bodies(self) -> List<[Part]> {
  @branches.map(branch => branch.parts[..]) + [@other[..]]
}

// Returns every part at every depth, each before those inside it.
pub fn all_parts(parts: [Part]) -> List<read Part> {
  var found = List<read Part>()
  for part in parts {
    found.push(part)
    :choice(choice) = part else continue
    for body in choice.bodies() { found.append(all_parts(body)) }
  }

  found
}

// Every choice at every depth, each before those inside it.
pub spec fn choices_in(parts: [Part]) -> [read Choice] {
  parts.flat_map(part => if part is :choice(choice) { choices_from(choice) } else { [] })
}

pub spec fn choices_from(choice: Choice) -> [read Choice] {
  [choice] + choice.branches.flat_map(branch => choices_in(branch.parts)) + choices_in(choice.other)
}

pub fn all_choices(parts: [Part]) -> List<read Choice> {
  claim result == choices_in(parts)

  var found = List<read Choice>()
  for part in parts {
    :choice(choice) = part else continue
    found.push(choice)
    for branch in choice.branches { found.append(all_choices(branch.parts)) }
    found.append(all_choices(choice.other))
  }

  found
}

fn add_names_leading_to(parts: [Part], name: Str, edit names: Set<Text>) -> Bool {
  var is_found = false
  for part in parts {
    :choice(choice) = part else continue
    inside = choice.bodies().map(body => add_names_leading_to(body, name, edit names))
    if choice.name == name or inside.has(true) {
      names.add(choice.name)
      is_found = true
    }
  }

  is_found
}

// Returns the names of the choices by `name`, and of the choices that those lie inside.
pub fn names_leading_to(parts: [Part], name: Str) -> Set<Text> {
  var names = Set<Text>()
  _ = add_names_leading_to(parts, name, edit names)
  names
}

// Unicode's invisible marks for the direction of text (UAX #9), and the rule for closing them.
import ./conditions { Condition, Diagram }
import ./message { Message, Values }
import ./syntax { Part }

pub table Mark | char: Char {
  lrm          | '\u{200E}'
  rlm          | '\u{200F}'
  alm          | '\u{061C}'
  lre          | '\u{202A}'
  rle          | '\u{202B}'
  pdf          | '\u{202C}'
  lro          | '\u{202D}'
  rlo          | '\u{202E}'
  lri          | '\u{2066}'
  rli          | '\u{2067}'
  fsi          | '\u{2068}'
  pdi          | '\u{2069}'
}

pub fn mark_of(c: Char) -> Mark? { Mark.all.first_where(mark => mark.char == c) }

pub fn Mark.abbreviation(self) -> Text { @name.upper_ascii() }

fn marks_in(text: Str) -> List<Mark> { text.char_list().filter_map(mark_of) }

fn Mark.is_embedding(self) -> Bool { self is :lre | :rle | :lro | :rlo }
fn Mark.is_isolate(self) -> Bool { self is :lri | :rli | :fsi }

fn ends_paragraph(c: Char) -> Bool {
  c is '\n' | '\r' | '\u{1C}'..='\u{1E}' | '\u{85}' | '\u{2029}'
}

// A stray mark is a PDF or a PDI with nothing to close, so it could close one outside the message.
pub type Fault = unclosed(Mark) | stray(Mark)

// Returns the fault that this mark could have. LRM, RLM and ALM open and close nothing.
fn Mark.possible_fault(self) -> Fault? {
  if @is_embedding() or @is_isolate() { return :unclosed(self) }
  if self is :pdf | :pdi { :stray(self) } else { none }
}

// Whether the character opens a mark, or can end one.
pub fn opens_or_closes(c: Char) -> Bool {
  ends_paragraph(c) or (mark_of(c) is some(mark) and mark.possible_fault() is not none)
}

// The marks that are open at some point of a text, and where the isolates are among them.
data Open { marks: List<Mark> = [], isolates: List<Size> = [] }

fn Open.unclosed(self) -> List<Fault> { @marks.map(mark => Fault.unclosed(mark)) }

// Returns the faults that the text brings to light, by rules X1 to X8 of UAX #9. A PDI also closes
// the embeddings inside its isolate, a PDF can't reach out of an isolate, and no mark can be closed
// in a later paragraph.
fn Open.follow(edit self, text: Str) -> List<Fault> {
  var found = List<Fault>()
  for c in text.chars {
    if ends_paragraph(c) {
      found.append(@unclosed())
      self = Open {}
    }

    mark = mark_of(c) else continue
    if mark.is_isolate() { @isolates.push(@marks.size) }
    match mark {
      :lre | :rle | :lro | :rlo | :lri | :rli | :fsi => @marks.push(mark)
      :pdf if @marks.last() is some(last) and last.is_embedding() => _ = @marks.pop()
      :pdf => found.push(:stray(mark))
      :pdi => if @isolates.pop() is some(at) {
        @marks.truncate(at)
      } else {
        found.push(:stray(mark))
      }
      :lrm | :rlm | :alm => {}
    }
  }

  found
}

fn faults(text: Str) -> List<Fault> {
  var open = Open {}
  found = open.follow(text)
  found + open.unclosed()
}

fn own_text(parts: [Part]) -> Text {
  var all = ""
  for part in parts {
    if part is :text(text) { all.add(text) }
  }

  all
}

pub fn possible_faults(message: Message) -> Set<Fault> {
  var possible = Set<Fault>()
  for part in syntax.all_parts(message.parts) {
    if part is :text(text) {
      possible.extend(marks_in(text).filter_map(mark => mark.possible_fault()))
    }
  }

  possible
}

// Once the fault is found nothing else matters, so no mark is kept open.
data Progress { is_found: Bool = false, open: Open = Open {} }

pub fn has_fault(message: Message, values: Values, fault: Fault) -> Bool {
  faults(own_text(message.wording(values))).has(fault)
}

pub fn when_has_fault(message: Message, fault: Fault, edit diagram: Diagram) -> Condition {
  diagram.ends_in(
    message,
    Progress {},
    (edit progress, part) => {
      if not progress.is_found and part is :text(text) and progress.open.follow(text).has(fault) {
        progress = Progress { is_found: true }
      }
    },
    progress => progress.is_found or progress.open.unclosed().has(fault),
  )
}

fn leaves_mark_open(text: Str) -> Bool { faults(text).any(fault => fault is :unclosed(_)) }

// Returns whether the parts always close just what they open, and so leave other marks as they
// were. A line break only spoils that if the parts are `enclosed`, in a mark that may be open.
fn add_deciders(parts: [Part], enclosed: Bool, edit names: Set<Text>) -> Bool {
  text = own_text(parts)
  var is_neutral =
    faults(text).is_empty() and not (enclosed and text.char_list().any(ends_paragraph))

  // The paragraph so far, and whether it may have open marks other than those in that text.
  var paragraph = "", has_more = enclosed
  for part in parts {
    if part is :text(run) {
      for c in run.chars {
        if ends_paragraph(c) { (paragraph, has_more) = ("", false) } else { paragraph.push_char(c) }
      }
    }

    :choice(choice) = part else continue
    is_inside_mark = has_more or leaves_mark_open(paragraph)
    if choice.bodies().map(body => add_deciders(body, is_inside_mark, edit names)).has(false) {
      names.add(choice.name)
      (is_neutral, has_more) = (false, true)
    }
  }

  is_neutral
}

// Returns the names whose values can affect which faults the message has.
pub fn deciders(message: Message) -> Set<Text> {
  var names = Set<Text>()
  _ = add_deciders(message.parts, enclosed: false, edit names)
  names
}

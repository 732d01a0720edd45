// Pairs up a wording's opening and closing tags, to look for one of a certain shape.
import ./blanks
import ./conditions { Condition, Diagram }
import ./message { Message, Values }
import ./syntax { Part, Placeholder }

pub type Shape =
  | unclosed
  | stray
  | blank                     // It's closed, and shows nothing.
  | not_just_a_placeholder    // It's unclosed, or doesn't show one placeholder and nothing else.
  | just(count: Placeholder)  // It's closed, and shows this once and nothing else.

// A tag with this name and shape.
pub data Sought { name: Str, shape: Shape }

// What a tag shows. It's left as `nothing` unless the search depends on it, so that wordings which
// only differ in other ways make the same progress.
type Contents = nothing | the_placeholder | more

data Open { name: Text, contents: Contents = :nothing }

// What matters of the wording so far. Once the tag is found nothing else does, so `open` is empty.
data Progress { is_found: Bool = false, open: List<Open> = [] }

fn Sought.is_among_unclosed(self, unclosed: [Open]) -> Bool {
  @shape is :unclosed | :not_just_a_placeholder and unclosed.any(tag => tag.name == @name)
}

fn Sought.is_closed_as(self, closed: Open) -> Bool {
  closed.name == @name and match @shape {
    :unclosed | :stray => false
    :blank => closed.contents is :nothing
    :not_just_a_placeholder => closed.contents is not :the_placeholder
    :just(_) => closed.contents is :the_placeholder
  }
}

// Closes the nearest open tag of this name, and gives up on those opened since. Returns whether
// that shows the tag that's sought.
fn Sought.close(self, edit open: List<Open>, name: Str) -> Bool {
  at = open.find_last_where(tag => tag.name == name) else return @shape is :stray and name == @name
  is_found = @is_closed_as(open[at]) or @is_among_unclosed(open[at + 1..])
  open.truncate(at)
  is_found
}

fn Sought.fill(self, edit open: List<Open>, part: Part) {
  if @shape is :unclosed | :stray or open.is_empty() or not blanks.is_visible(part) { return }
  fits = match @shape {
    :not_just_a_placeholder => part is :placeholder(_)
    :just(count) => part == :placeholder(count)
    :unclosed | :stray | :blank => false
  }

  for edit tag in open {
    if tag.name != @name { continue }
    tag.contents = if fits and tag.contents is :nothing { :the_placeholder } else { :more }
  }
}

fn Sought.advance(self, edit progress: Progress, part: Part) {
  if progress.is_found { return }
  match part {
    :tag(tag) if tag.role is :opening => progress.open.push(Open { name: tag.name })
    :tag(tag) if tag.role is :closing => {
      if @close(edit progress.open, tag.name) { progress = Progress { is_found: true } }
    }
    else => @fill(edit progress.open, part)
  }
}

fn Sought.is_found_at_end(self, progress: Progress) -> Bool {
  progress.is_found or @is_among_unclosed(progress.open)
}

fn Sought.is_among(self, pieces: [read Part]) -> Bool {
  var progress = Progress {}
  for piece in pieces { @advance(edit progress, piece) }
  @is_found_at_end(progress)
}

pub fn Sought.is_in(self, message: Message, values: Values) -> Bool {
  @is_among(message.pieces(values, message.parts))
}

pub fn Sought.when_is_in(self, message: Message, edit diagram: Diagram) -> Condition {
  diagram.ends_in(
    message,
    Progress {},
    (edit progress, part) => @advance(edit progress, part),
    progress => @is_found_at_end(progress),
  )
}

// Returns the placeholders that the tags of this name wrap. It's empty unless each of those tags
// wraps one, with nothing else.
pub fn wrapped_by(name: Str, pieces: [read Part]) -> List<Placeholder> {
  claim every count in result { pieces.has(:placeholder(count)) }

  if Sought { name, shape: :not_just_a_placeholder }.is_among(pieces) { return [] }
  pieces.filter_map(piece => {
    :placeholder(count) = piece else return none
    if Sought { name, shape: :just(count) }.is_among(pieces) { count } else { none }
  })
}

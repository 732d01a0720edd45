// Pairs up a wording's opening and closing tags, to look for one of a certain shape.
import ./conditions { Condition, Diagram }
import ./message { Message, Values }
import ./syntax { Part }

pub type Shape = unclosed | stray

// A tag with this name and shape.
pub data Sought { name: Str, shape: Shape }

// What matters of the wording so far. Once the tag is found nothing else does, so `open` is empty.
data Progress { is_found: Bool = false, open: List<Text> = [] }

fn Sought.is_among_unclosed(self, unclosed: [Text]) -> Bool {
  @shape is :unclosed and unclosed.has(@name)
}

// Closes the nearest open tag of this name, and gives up on those opened since. Returns whether
// that shows the tag that's sought.
fn Sought.close(self, edit open: List<Text>, name: Str) -> Bool {
  at = open.find_last_where(each => each == name) else return @shape is :stray and name == @name
  is_found = @is_among_unclosed(open[at + 1..])
  open.truncate(at)
  is_found
}

fn Sought.advance(self, edit progress: Progress, part: Part) {
  if progress.is_found { return }
  :tag(tag) = part else return
  match tag.role {
    :opening => progress.open.push(tag.name)
    :closing => if @close(edit progress.open, tag.name) { progress = Progress { is_found: true } }
    :stand_alone => {}
  }
}

fn Sought.is_found_at_end(self, progress: Progress) -> Bool {
  progress.is_found or @is_among_unclosed(progress.open)
}

fn Sought.is_among(self, pieces: [read Part]) -> Bool {
  var progress = Progress {}
  for piece in pieces { @advance(edit progress, piece) }
  @is_found_at_end(progress)
}

pub fn Sought.is_in(self, message: Message, values: Values) -> Bool {
  @is_among(message.pieces(values, message.parts))
}

// Returns when the message's wording has such a tag.
pub fn Sought.condition(self, message: Message, edit diagram: Diagram) -> Condition {
  diagram.ends_in(
    message,
    Progress {},
    (edit progress, part) => @advance(edit progress, part),
    progress => @is_found_at_end(progress),
  )
}

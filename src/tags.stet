// The rules about tags.
import ./cases { Cases }
import ./conditions { Condition, Diagram }
import ./message { Message, Values }
import ./placeholders
import ./plurals { Language }
import ./spans { Shape, Sought }
import ./syntax { Tag }

pub type Mistake = lost | unknown | unclosed | stray | empty

// `language` is that of the message at fault.
pub data Fault { mistake: Mistake, tag: Tag, language: Language = :arabic }

fn used_in(message: Message) -> Set<Tag> {
  if not message.reads_tags { return Set() }
  Set.of(syntax.all_parts(message.parts).filter_map(part => {
    if part is :tag(tag) { tag } else { none }
  }))
}

// Returns the faults that are worth searching for.
pub fn suspects(cases: Cases) -> List<Fault> {
  var found = List<Fault>()
  for message in cases.messages {
    for tag in used_in(message) {
      mistake: Mistake = match tag.role {
        :opening => :unclosed
        :closing => :stray
        :stand_alone => continue
      }

      found.push(Fault { mistake, tag, language: message.language })
    }
  }

  if not cases.is_pair() { return found }
  in_english = used_in(cases.message(:english))
  for tag in in_english {
    if tag.role is not :closing { found.push(Fault { mistake: :lost, tag }) }
    if tag.role is :opening { found.push(Fault { mistake: :empty, tag }) }
  }

  for tag in used_in(cases.message(:arabic)).difference(in_english) {
    if tag.role is not :closing { found.push(Fault { mistake: :unknown, tag }) }
  }

  found
}

fn has(message: Message, values: Values, tag: Tag) -> Bool {
  claim result == message.says(values, message.parts).has(:tag(tag))

  message.pieces(values, message.parts).has(:tag(tag))
}

fn Fault.sought(self, shape: Shape) -> Sought { Sought { name: @tag.name, shape } }

// Whether the fault would occur if no tag were excused.
fn Fault.appears(self, cases: Cases, values: Values) -> Bool {
  message = cases.message(@language)
  match @mistake {
    :lost => has(cases.message(:english), values, @tag) and not has(message, values, @tag)
    :unknown => has(message, values, @tag)
    :unclosed => @sought(:unclosed).is_in(message, values)
    :stray => @sought(:stray).is_in(message, values)
    :empty => {
      (english, blank) = (cases.message(:english), @sought(:blank))
      blank.is_in(message, values)
        and has(english, values, @tag)
        and not blank.is_in(english, values)
    }
  }
}

fn Fault.when_appears(self, cases: Cases, edit diagram: Diagram) -> Condition {
  message = cases.message(@language)
  match @mistake {
    :lost => {
      is_kept = diagram.has(message, :tag(@tag))
      is_wanted = diagram.has(cases.message(:english), :tag(@tag))
      diagram.unless(is_wanted, is_kept)
    }
    :unknown => diagram.has(message, :tag(@tag))
    :unclosed => @sought(:unclosed).when_is_in(message, edit diagram)
    :stray => @sought(:stray).when_is_in(message, edit diagram)
    :empty => {
      (english, blank) = (cases.message(:english), @sought(:blank))
      is_emptied = blank.when_is_in(message, edit diagram)
      if is_emptied is :no { return :no }
      is_wanted = diagram.has(english, :tag(@tag))
      is_meant = blank.when_is_in(english, edit diagram)
      diagram.unless(diagram.both(is_emptied, is_wanted), is_meant)
    }
  }
}

fn Fault.can_be_excused(self) -> Bool { @mistake is :lost | :empty and @tag.role is :opening }

// Whether each such tag in the English wraps just a count that the Arabic rightly leaves out.
fn Fault.is_excused(self, cases: Cases, values: Values) -> Bool {
  if not @can_be_excused() { return false }
  english = cases.message(:english)
  counts = spans.wrapped_by(@tag.name, english.pieces(values, english.parts))
  not counts.is_empty()
    and counts.all(count => placeholders.is_rightly_left_out(cases, values, count))
}

// This only looks at the cases in which the fault `appears`, since most often there are none.
fn Fault.when_is_excused(
  self,
  cases: Cases,
  appears: Condition,
  edit diagram: Diagram,
) -> Condition {
  if appears is :no or not @can_be_excused() { return :no }
  (english, arabic) = (cases.message(:english), cases.message(:arabic))
  wraps_more = @sought(:not_just_a_placeholder).when_is_in(english, edit diagram)
  var is_excused = diagram.unless(appears, wraps_more)
  for count in placeholders.used_in(english) {
    if is_excused is :no { break }
    is_wrapped = @sought(:just(count)).when_is_in(english, edit diagram)
    if is_wrapped is :no { continue }
    may_go = placeholders.when_is_excused(cases, count, edit diagram)
    is_shown = placeholders.when_is_shown(arabic, count, edit diagram)
    is_spelled_out = diagram.unless(may_go, is_shown)
    is_excused = diagram.unless(is_excused, diagram.unless(is_wrapped, is_spelled_out))
  }

  is_excused
}

// Whether the English shows a count for these values, and the Arabic rightly leaves it out.
pub spec fn spells_out_a_count(cases: Cases, values: Values) -> Bool {
  english = cases.message(:english)
  any part in english.says(values, english.parts) {
    part is :placeholder(count)
      and placeholders.is_left_out(cases, values, count)
      and placeholders.is_excused(cases, values, count)
  }
}

pub fn Fault.occurs(self, cases: Cases, values: Values) -> Bool {
  // A tag is only lost if it's left out. And unless a count is spelled out, the reader never goes
  // without a link or an icon that the English has.
  claim if @mistake is :lost and @language is :arabic {
    (english, arabic) = (cases.message(:english), cases.message(:arabic))
    is_left_out = english.says(values, english.parts).has(:tag(@tag))
      and not arabic.says(values, arabic.parts).has(:tag(@tag))
    result == is_left_out
      or (is_left_out and @tag.role is :opening and spells_out_a_count(cases, values))
  }

  @appears(cases, values) and not @is_excused(cases, values)
}

// The excuse is part of this, since in a row of plurals it can cover far too many cases to try.
pub fn Fault.when_occurs(self, cases: Cases, edit diagram: Diagram) -> Condition {
  appears = @when_appears(cases, edit diagram)
  is_excused = @when_is_excused(cases, appears, edit diagram)
  diagram.unless(appears, is_excused)
}

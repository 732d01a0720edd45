// Whether a message gets to some part, such as a placeholder, without trying every case.
import ./message { Message, Values }
import ./syntax { Part }

// `names` can affect whether a wanted part is reached.
data Chance { is_possible: Bool = false, is_certain: Bool = false, names: Set<Text> = Set() }

fn chance(parts: [Part], is_wanted: fn(Part) -> Bool) -> Chance {
  certain = Chance { is_possible: true, is_certain: true }
  var overall = Chance {}
  for part in parts {
    if is_wanted(part) { return certain }
    :choice(choice) = part else continue
    by_branch = choice.bodies().map(body => chance(body, is_wanted))
    if by_branch.all(each => each.is_certain) { return certain }
    if by_branch.any(each => each.is_possible) {
      overall.is_possible = true
      overall.names.add(choice.name)
      for each in by_branch { overall.names.add_all(each.names) }
    }
  }

  overall
}

// Returns the names whose values can affect whether the message reaches a wanted part.
pub fn deciders(message: Message, is_wanted: fn(Part) -> Bool) -> Set<Text> {
  chance(message.parts, is_wanted).names
}

// The cases that have these values, apart from the `open` names, which may have any.
pub data Family { values: read Values, open: read Set<Text> }

fn Family.reaches_in(self, message: Message, parts: [Part], is_wanted: fn(Part) -> Bool) -> Bool {
  parts.any(part => {
    if is_wanted(part) { return true }
    :choice(choice) = part else return false
    if @open.has(choice.name) {
      // `other` goes first, since it's the branch that an optional clause leaves empty.
      return @reaches_in(message, choice.other, is_wanted)
        and choice.branches.all(branch => @reaches_in(message, branch.parts, is_wanted))
    }

    @reaches_in(message, message.pick(@values, choice).1, is_wanted)
  })
}

// If this is true, then each of the cases reaches a wanted part.
pub fn Family.surely_reaches(self, message: Message, is_wanted: fn(Part) -> Bool) -> Bool {
  @reaches_in(message, message.parts, is_wanted)
}

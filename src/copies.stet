// The rule about an Arabic message that's just the English again.
import ./cases { Cases }
import ./syntax { Choice, Key, Part }

pub fn is_untranslated(cases: Cases) -> Bool {
  (english, arabic) = (cases.message(:english), cases.message(:arabic))
  is_repeated(english.parts, arabic.parts) and has_letter(english.parts)
}

fn has_letter(parts: [Part]) -> Bool {
  syntax.all_parts(parts).any(part => part is :text(text) and text.bytes.any(c => c.is_letter()))
}

// Returns the contents of the branch with this key. `other` stands in for a form that has none.
fn body_for(choice: Choice, key: Key) -> [Part]? {
  from choice

  if choice.branches.find_where(branch => branch.key == key) is some(at) {
    return choice.branches[at].parts[..]
  }

  if key is :form(_) { choice.other[..] } else { none }
}

// Whether the Arabic has the same parts, apart from the order of branches and forms that are added.
fn is_repeated(english: [Part], arabic: [Part]) -> Bool {
  if english.size != arabic.size { return false }
  for at, part in english {
    if not is_part_repeated(part, arabic[at]) { return false }
  }

  true
}

fn is_part_repeated(english: Part, arabic: Part) -> Bool {
  :choice(original) = english else return english == arabic
  :choice(repeat) = arabic else return false
  original.name == repeat.name
    and original.chooser == repeat.chooser
    and is_repeated(original.other, repeat.other)
    and original.branches.all(branch => repeat.branches.any(each => each.key == branch.key))
    and repeat.branches.all(branch => {
      body_for(original, branch.key) is some(body) and is_repeated(body, branch.parts)
    })
}

// A model of the rules about tags, for one case. It has each tag as it's printed, and shares no
// code with the program.
import ./model { Node }

fn tags_in(nodes: [Node]) -> List<Text> {
  nodes.filter_map(node => if node is :tag(tag) { tag } else { none })
}

fn is_closer(tag: Str) -> Bool { tag.starts_with("</") }

// `english` and `arabic` are the wordings, and `known` is all that the English message has.
pub fn problems(english: [Node], arabic: [Node], known: [Node]) -> List<Text> {
  var lines = List<Text>()
  for tag in tags_in(english).filter(tag => not is_closer(tag)) {
    if not arabic.has(:tag(tag)) { lines.push("lost tag: the Arabic leaves out {tag}") }
  }

  for tag in tags_in(arabic).filter(tag => not is_closer(tag)) {
    if not known.has(:tag(tag)) { lines.push("unknown tag: the English never uses {tag}") }
  }

  lines
}

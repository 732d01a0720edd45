// A model of the rules about tags, for one case. It has each tag as it's printed, and shares no
// code with the program.
import ./model { Node }

fn tags_in(nodes: [Node]) -> List<Text> {
  nodes.filter_map(node => if node is :tag(tag) { tag } else { none })
}

fn is_closer(tag: Str) -> Bool { tag.starts_with("</") }

fn is_opener(tag: Str) -> Bool { not is_closer(tag) and not tag.ends_with("/>") }

// Returns where each closed tag opens and closes. An opener is used up once it's inside a pair.
fn pairs(wording: [Node]) -> List<(Int, Int)> {
  var found = List<(Int, Int)>()
  for end, node in wording {
    :tag(tag) = node else continue
    name = tag.strip_prefix("</") else continue
    for start in reverse 0..end {
      if wording[start] == :tag("<{name}") and not found.any(pair => pair.0 <= start <= pair.1) {
        found.push((start, end))
        break
      }
    }
  }

  found
}

pub fn own_problems(language: Str, wording: [Node]) -> List<Text> {
  paired = pairs(wording).flat_map(pair => [pair.0, pair.1])
  var lines = List<Text>()
  for at, node in wording {
    :tag(tag) = node else continue
    if paired.has(at) { continue }
    if is_opener(tag) { lines.push("unclosed tag: the {language} leaves {tag} open") }
    if is_closer(tag) {
      lines.push("stray tag: the {language} has a {tag} that closes nothing")
    }
  }

  lines
}

// Returns what's seen inside each closed tag of this kind.
fn insides(wording: [Node], opener: Str) -> List<List<Node>> {
  pairs(wording)
    .filter(pair => wording[pair.0] == :tag(opener))
    .map(pair => wording[pair.0..pair.1].filter(node => node.is_seen()))
}

// Whether each such tag holds just one of these counts.
fn wraps_just(wording: [Node], opener: Str, counts: [Node]) -> Bool {
  insides(wording, opener).count(inside => inside is [only] and counts.has(only))
    == wording.count(node => node == :tag(opener))
}

// `english` and `arabic` are the wordings, and `known` is all that the English message has. The
// Arabic rightly leaves out the counts that are `spelled_out`.
pub fn problems(english: [Node], arabic: [Node], known: [Node], spelled_out: [Node]) -> List<Text> {
  var lines = List<Text>()
  for tag in tags_in(english).filter(tag => not is_closer(tag)) {
    if is_opener(tag) and wraps_just(english, tag, spelled_out) { continue }
    if not arabic.has(:tag(tag)) { lines.push("lost tag: the Arabic leaves out {tag}") }
    if insides(arabic, tag).has([]) and not insides(english, tag).has([]) {
      lines.push("empty tag: the Arabic shows nothing in {tag}, and the English does")
    }
  }

  for tag in tags_in(arabic).filter(tag => not is_closer(tag)) {
    if not known.has(:tag(tag)) { lines.push("unknown tag: the English never uses {tag}") }
  }

  lines
}

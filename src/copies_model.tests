// A slow model of the rule about copies, written from NOTES.md. It shares no code with the program,
// and tries every combination of branches.
import ./model { Fork, Node, Pair }

fn Fork.heading(self) -> Text { "{@name} {@kind} {@offset}" }

fn is_form(fork: Fork, label: Str) -> Bool {
  fork.kind != "select" and label != "other" and not label.starts_with("=")
}

// Names each branch of the message, and says whether it's a form.
fn branches(nodes: [Node]) -> Set<(Text, Bool)> {
  Set.of(model.forks(nodes).flat_map(fork => {
    fork.arms.map(arm => ("{fork.heading()} {arm.label}", is_form(fork, arm.label)))
  }))
}

// Whether the Arabic has each thing in the same place, apart from tags.
fn has_same_layout(english: [Node], arabic: [Node]) -> Bool {
  (ours, theirs) =
    (english.filter(node => node is not :tag(_)), arabic.filter(node => node is not :tag(_)))
  if ours.size != theirs.size { return false }
  for at, node in ours {
    if node == theirs[at] { continue }
    (:fork(original), :fork(repeat)) = (node, theirs[at]) else return false
    var left = Map.of(repeat.arms, arm => (arm.label, arm.nodes))
    for arm in original.arms {
      nodes = left.swap_remove(arm.label) else return false
      if not has_same_layout(arm.nodes, nodes) { return false }
    }

    other = original.arms[original.arms.size - 1].nodes
    are_fillers =
      left.all((label, nodes) => is_form(repeat, label) and has_same_layout(other, nodes))
    if original.heading() != repeat.heading() or not are_fillers { return false }
  }

  true
}

// A label has yet to be picked for the forks with this heading, that lie inside `depth` like them.
data Undecided { heading: Text, depth: Int }

fn said(pair: Pair, nodes: [Node], around: [Text], picked: Map<Undecided, Text>) -> List<Node> {
  var wording = List<Node>()
  for node in nodes {
    :fork(fork) = node else {
      wording.push(node)
      continue
    }

    heading = fork.heading()
    place = Undecided { heading, depth: around.count(each => each == heading) }
    label = picked.get(place) else fail place
    arm = fork.arms[pair.arm_for("English", fork, label.trim_prefix("="))]
    wording.append(said(pair, arm.nodes, around + [heading], picked))
  }

  wording
}

fn always_agree(pair: Pair, picked: Map<Undecided, Text>) -> Bool {
  (said(pair, pair.english.nodes, [], picked)
      == said(pair, pair.arabic.nodes, [], picked)) catch place {
    labels = model.forks(pair.english.nodes + pair.arabic.nodes)
      .filter(fork => fork.heading() == place.heading)
      .flat_map(fork => fork.arms.map(arm => arm.label))
    Set.of(labels).all(label => {
      var more = copy picked
      more[place] = label
      always_agree(pair, more)
    })
  }
}

pub fn has_letter(nodes: [Node]) -> Bool {
  model.all_nodes(nodes).any(node => node is :symbol(:a | :b))
}

pub fn is_untranslated(pair: Pair) -> Bool {
  (english, arabic) = (pair.english.nodes, pair.arabic.nodes)
  kinds = model.forks(english).map(fork => fork.kind)
  has_same_choices = if kinds.has("select") and kinds.any(kind => kind != "select") {
    (ours, theirs) = (branches(english), branches(arabic))
    ours.all(branch => theirs.has(branch)) and theirs.all(branch => ours.has(branch) or branch.1)
  } else {
    has_same_layout(english, arabic)
  }

  has_letter(english) and has_same_choices and always_agree(pair, Map())
}

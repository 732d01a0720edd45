// A catalog is a JSON object of messages, which may be grouped in objects of their own.
import json
import ./escape

// The source of each message by its key, in the file's order.
pub type Catalog = Map<Text, Text>

pub data BadCatalog { reason: Text }

BadCatalog is Shown {
  fn text(self) -> Text { @reason }
}

fn repeated(key: Str) -> BadCatalog { BadCatalog { reason: "{escape.quoted(key)} appears twice" } }

// ARB has notes on the whole file under `@@`, and an object of notes on a message under `@`.
fn is_note(member: json.Member) -> Bool {
  member.name.starts_with("@@")
    or (member.name.starts_with("@") and member.value.value() is not :text(_))
}

fn add_group(edit catalog: Catalog, prefix: Str, members: json.Members) {
  var names = Set<Text>()
  for member in members {
    if is_note(member) { continue }
    key = prefix + member.name
    if names.has(member.name) { fail repeated(key) }
    names.add(member.name)

    match member.value.value() {
      :text(_) if catalog.has(key) => fail repeated(key)
      :text(source) => catalog[key] = source
      :object(inner) => add_group(edit catalog, "{key}.", inner)
      else => fail BadCatalog { reason: "{escape.quoted(key)} is neither a message nor a group" }
    }
  }
}

pub fn parse(text: Str) -> Catalog {
  // Duplicates are left to add_group, which can name them.
  document = json.parse_with(text, json.Options { allow_duplicates: true }) catch e {
    fail BadCatalog { reason: "{e}" }
  }

  members = document.root().as_object() else fail BadCatalog { reason: "expected a JSON object" }
  var catalog = Map<Text, Text>()
  add_group(edit catalog, "", members)
  catalog
}

fn paired(english: Str, arabic: Str, reads_tags: Bool = false) -> Text {
  pair_keys(catalog.parse(english), catalog.parse(arabic), reads_tags)
    .map(keys => "{keys.english else "-"}>{keys.arabic else "-"}")
    .join(" ")
}

test "a key that's spelled much the same is suggested" {
  expect paired(`{"inbox.title": "", "logout": ""}`, `{"help": "", "inboxTitle": ""}`)
    == "inbox.title>inboxTitle logout>- ->help"
}

test "a key that has its own partner is never suggested" {
  expect paired(`{"title": "", "titles": ""}`, `{"title": ""}`) == "title>title titles>-"
}

test "the names in the messages can settle it" {
  expect paired(`{"cart.sum": "{price}"}`, `{"cart.sum1": "{n}", "cart.sum2": "{price}"}`)
    == "cart.sum>cart.sum2 ->cart.sum1"
  expect paired(`{"x": "{a}{b}{c}"}`, `{"y": "{c}{b}{a}"}`) == "x>y"
  expect paired(`{"x": "{a}"}`, `{"y": "{a}"}`) == "x>- ->y"
}

test "a name counts if it's only chosen by, and a malformed message can still find a partner" {
  expect paired(`{"x": "{a}{b}{c}"}`, `{"y": "{a}{b}{c, select, other {}}"}`) == "x>y"
  expect paired(`{"page.title": "{"}`, `{"pageTitle": "{"}`) == "page.title>pageTitle"
}

test "a name that's quoted after a < doesn't count, if tags are read" {
  (english, arabic) = (`{"x": "'<{a}{b}{c}>'"}`, `{"y": "{a}{b}{c}"}`)
  expect paired(english, arabic) == "x>y"
  expect paired(english, arabic, reads_tags: true) == "x>- ->y"
}

test "a key that only changed its case or separators finds its partner" {
  expect paired(`{"step11": "", "step111": ""}`, `{"step_111": "", "step_11": ""}`)
    == "step11>step_11 step111>step_111"
  expect paired(`{"inbox.title": "{a}{b}{c}{d}"}`, `{"inboxTitle": ""}`) == "inbox.title>inboxTitle"
}

test "a tie suggests nothing" {
  expect paired(`{"page.a": ""}`, `{"page.b": "", "page.c": ""}`) == "page.a>- ->page.b ->page.c"
}

test "a key whose favorite is taken gets its second best" {
  expect paired(`{"user.name": "", "user.names": ""}`, `{"userName": "", "user.nameList": ""}`)
    == "user.name>userName user.names>user.nameList"
}

table Name | text: Str {
  empty    | ""
  title    | "title"
  titles   | "titles"
  upper    | "Title"
  nested   | "page.title"
}

test "each key is in exactly one pairing" (english: List<Name>, arabic: List<Name>) {
  left: Catalog = Map.of(english, name => ("{name.text}", ""))
  right: Catalog = Map.of(arabic, name => ("{name.text}", ""))
  pairings = pair_keys(left, right)
  expect pairings.filter_map(keys => keys.english) == left.keys()
  expect pairings.filter_map(keys => keys.arabic).sorted() == right.keys().sorted()
}

// With few digits and names, keys and messages are often much alike.
type Digit = Int where 1 <= it <= 2
type Field = a | b | c | d
data Restyled { digits: List<Digit>, english: List<Field>, arabic: List<Field> }

fn showing(fields: [Field]) -> Text { fields.map(field => "\{{field}}").join("") }

test "restyling every key pairs each with its own, whatever the messages hold" (
  messages: List<Restyled>,
) {
  var english = Map<Text, Text>(), arabic = Map<Text, Text>()
  for each in messages {
    number = each.digits.map(digit => "{digit}").join("")
    english["page.step{number}"] = showing(each.english)
    arabic["PAGE_STEP_{number}"] = showing(each.arabic)
  }

  pairings = pair_keys(english, arabic)
  expect pairings.size == english.size
  expect pairings.filter_map(keys => keys.arabic) == arabic.keys()
}

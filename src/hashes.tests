// ICU fills in a # only if the nearest choice around it is a plural. These tests write messages a
// token at a time, and keep the open choices on a stack to tell what ICU would do with each #.
import ./random_pairs { reported_for }

table Token  | source: Str               | opens: Str {
  hash       | "#"                       | ""
  quoted     | " '#' "                   | ""
  in_pattern | `{n, number, #,##0}`      | ""
  named      | `{n}`                     | ""
  select     | `{g, select, f {`         | "select"
  plural     | `{n, plural, =1 {`        | "plural"
  ordinal    | `{m, selectordinal, =1 {` | "plural"
  end_branch | ""                        | ""
}

// Returns the message, and whether it has a # below a plural that ICU would leave as it is.
fn written(tokens: [Token]) -> (Text, Bool) {
  var source = "", is_left = false
  var open = List<(Str, Str)>()  // The kind of each open choice, and what ends its branch.
  for token in tokens {
    source.add(token.source)
    if token.opens != "" {
      open.extend([(token.opens, "}}"), (token.opens, `} other {`)])
    }

    if token is :end_branch and open.pop() is some((_, ending)) { source.add(ending) }
    if token is :hash and open.last() is some(("select", _)) {
      is_left = is_left or open.any(choice => choice.0 == "plural")
    }
  }

  (source + open.reversed().map(choice => choice.1).join(""), is_left)
}

fn expect_plain_hashes(english_tokens: [Token], arabic_tokens: [Token]) {
  (english, arabic) = (written(english_tokens), written(arabic_tokens))
  expected = [("English", english.1), ("Arabic", arabic.1)].filter(side => side.1).map(side => {
    "  plain #: the {side.0} has a # directly in a select, where ICU prints it as it is"
  })

  expect reported_for(english.0, arabic.0).filter(line => line.starts_with("  plain #")) == expected
}

test "a message is reported once if ICU would leave any of its counts as a #" (
  english: [Token; 12],
  arabic: [Token; 12],
) {
  expect_plain_hashes(english, arabic)
}

test "each way to write a #, after any three tokens, is reported just if ICU would leave it" {
  tokens = [each(Token.all), each(Token.all), each(Token.all)]
  for last in [Token.hash, :quoted, :in_pattern] { expect_plain_hashes([], tokens[..] + [last]) }
}

// Runs the command on keys that have no partner, were renamed or begin with @.
import server/scenarios
import ./main { reported, run }

test "lone keys and malformed messages are reported, in ASCII" with scenarios {
  expect run(`{"bye": "Bye", "hi": "Hi"}`, `{"hi": "{اسم", "لا\u001b": ""}`) == reported("""
    "bye"
      no partner: this key isn't in the Arabic catalog

    "hi"
      not checked: the Arabic is malformed: expected } or a comma, at character 5

    "\\u0644\\u0627\\u001b"
      no partner: this key isn't in the English catalog

    1 pair of messages, 3 problems
    """)
}

test "a message is still checked if its partner is missing or malformed" with scenarios {
  expect run(`{"a": "{"}`, `{"a": "\u2067", "zzz": "\u202c"}`) == reported("""
    "a"
      not checked: the English is malformed: expected a name, at character 2
      unclosed direction mark: the Arabic leaves RLI open
        branch:  Arabic whole message
        sample:  any values
        Arabic:  "\\N\{RLI}"

    "zzz"
      no partner: this key isn't in the English catalog
      stray direction mark: the Arabic has a PDF that closes nothing
        branch:  Arabic whole message
        sample:  any values
        Arabic:  "\\N\{PDF}"

    1 pair of messages, 4 problems
    """)
}

test "a message is compared with its suggested partner" with scenarios {
  expect run(`{"home.hello": "Hi {who}"}`, `{"homeHello": "Hi"}`) == reported("""
    "home.hello"
      renamed key? its Arabic partner may be "homeHello", so it's compared with that
      lost placeholder: the Arabic leaves out \{who}
        branch:  Arabic whole message
        sample:  any values
        English: "Hi \{who}"
        Arabic:  "Hi"

    1 pair of messages, 2 problems
    """)
}

test "a message whose key begins with @ is checked, and ARB's notes aren't" with scenarios {
  english = `{"@@locale": "en", "@mention": "Hi {who}", "chat": {"@all": "Everyone"}, `
    + `"title": "Chat", "@title": {"description": "A heading {"}}`
  arabic = `{"@@locale": "ar", "@mention": "أهلا", "chat": {"@all": "الجميع"}, "title": "محادثة"}`
  expect run(english, arabic) == reported("""
    "@mention"
      lost placeholder: the Arabic leaves out \{who}
        branch:  Arabic whole message
        sample:  any values
        English: "Hi \{who}"
        Arabic:  "\\u0623\\u0647\\u0644\\u0627"

    3 pairs of messages, 1 problem
    """)
  expect run(english, arabic, arguments: "en ar rules --cases @mention").exit_code == 1
}

test "a rename is suggested by spelling or by placeholders, but not in a tie" with scenarios {
  english = `{"home": {"sign_in": "Sign in"}, "x1": "{city}, {street} {house}", "tab.a": "Tab"}`
  arabic = `{"homeSignIn": "دخول", "address": "{house} {street}، {city}", "tab.b": "تبويب", "tab.c": "تبويب"}`
  expect run(english, arabic) == reported("""
    "home.sign_in"
      renamed key? its Arabic partner may be "homeSignIn", so it's compared with that

    "x1"
      renamed key? its Arabic partner may be "address", so it's compared with that

    "tab.a"
      no partner: this key isn't in the Arabic catalog

    "tab.b"
      no partner: this key isn't in the English catalog

    "tab.c"
      no partner: this key isn't in the English catalog

    2 pairs of messages, 5 problems
    """)
}

// Runs the command on messages that lack a case.
import server/scenarios
import ./main { catalog_of, reported, run }

test "a missing gender is found where one gender has a choice and the other has text"
    with scenarios {
  english = `{gender, select, female {{role, select, admin {Chief} other {Madam}}} other {Chief}}`
  arabic = `{role, select, admin {رئيس} other {سيد}}`
  expect run(catalog_of([("title", english)]), catalog_of([("title", arabic)])) == reported("""
    "title"
      missing case: the Arabic has no gender[female] branch, and the English does
        branch:  Arabic role[other]
        sample:  gender=female, role=other
        English: "Madam"
        Arabic:  "\\u0633\\u064a\\u062f"

    1 pair of messages, 1 problem
    """)
}

test "a missing gender is found where the genders' own choices only look alike" with scenarios {
  names = `{gender, select, female {{plan, select, top {Chief} other {Chief}}} `
    + `other {{role, select, top {Chief} other {Member}}}}`
  keys = `{gender, select, female {{role, select, admin {Chief} other {Member}}} `
    + `other {{role, select, owner {Member} other {Chief}}}}`
  arabic = catalog_of([
    ("names", `{role, select, top {رئيس} other {عضو}}`),
    ("keys", `{role, select, admin {رئيس} owner {مالك} other {عضو}}`),
  ])

  expect run(catalog_of([("names", names), ("keys", keys)]), arabic) == reported("""
    "names"
      missing case: the Arabic has no gender[female] branch, and the English does
        branch:  Arabic role[other]
        sample:  gender=female, plan=top, role=other
        English: "Chief"
        Arabic:  "\\u0639\\u0636\\u0648"

    "keys"
      missing case: the Arabic has no gender[female] branch, and the English does
        branch:  Arabic role[other]
        sample:  gender=female, role=other
        English: "Member"
        Arabic:  "\\u0639\\u0636\\u0648"

    2 pairs of messages, 2 problems
    """)
}

// Runs the command on messages with direction marks.
import server/scenarios
import ./main { catalog_of, reported, run }

test "a mark that's open at a line break is found, however the choices lie around it"
    with scenarios {
  arabic = catalog_of([
    (
      "nested",
      `\u2067{gender, select, female {أ} other {{role, select, admin {ب} other {ج\n}}}}\u2069`,
    ),
    (
      "row",
      `{gender, select, female {\u2067أ} other {\u2067ب}} {role, select, admin {ج} other {د\n}}\u2069`,
    ),
  ])

  expect run(`{"nested": "Hi", "row": "Hi"}`, arabic) == reported("""
    "nested"
      unclosed direction mark: the Arabic leaves RLI open
        branch:  Arabic gender[other] role[other]
        sample:  gender=other, role=other
        English: "Hi"
        Arabic:  "\\N\{RLI}\\u062c\\n\\N\{PDI}"
      stray direction mark: the Arabic has a PDI that closes nothing
        branch:  Arabic gender[other] role[other]
        sample:  gender=other, role=other
        English: "Hi"
        Arabic:  "\\N\{RLI}\\u062c\\n\\N\{PDI}"

    "row"
      unclosed direction mark: the Arabic leaves RLI open
        branch:  Arabic role[other]
        sample:  gender=female, role=other
        English: "Hi"
        Arabic:  "\\N\{RLI}\\u0623 \\u062f\\n\\N\{PDI}"
      stray direction mark: the Arabic has a PDI that closes nothing
        branch:  Arabic role[other]
        sample:  gender=female, role=other
        English: "Hi"
        Arabic:  "\\N\{RLI}\\u0623 \\u062f\\n\\N\{PDI}"

    2 pairs of messages, 4 problems
    """)
}

// A problem, the branch that has it, and values that show it. Only this module can make one.
import ./cases { Cases, with_value }
import ./message { Message, Step, Values }
import ./problem { Problem }

// `branch` is a part of `message`, named by the steps that lead to it. With none, it's all of it.
pub type Finding {
  pub readonly problem: Problem,
  pub readonly cases: Frozen<Cases>,
  pub readonly message: Frozen<Message>,
  pub readonly branch: List<Step>,
  pub readonly sample: Values,
}
  // The problem occurs at the sample, and the branch is in the message that the problem blames.
  claim @problem.occurs(@cases, @sample)
  claim @message.language == @problem.language()
    and any each in @cases.messages { identical(each, @message) }

  // The sample really selects the branch that's being criticized.
  claim every step in @branch { @message.route(@sample, @message.parts).has(step) }

  // The branch names each choice that the sample reaches, unless the problem is in all its
  // branches.
  claim every step in @message.route(@sample, @message.parts) {
    @branch.has(step) or is_in_every_branch(@problem, @cases, @sample, step.name)
  }

fn is_in_every_branch(problem: Problem, cases: Cases, sample: Values, name: Str) -> Bool {
  claim result == every value in cases.samples_of(name).typical {
    problem.occurs(cases, with_value(sample, name, value))
  }

  cases.samples_of(name).typical
    .all(value => problem.occurs(cases, with_value(sample, name, value)))
}

// The search says which names are `relevant`. It isn't proved, so a choice by any other name is
// only left out once each of its branches has been seen to have the problem.
pub fn Finding.new(
  problem: Problem,
  cases: Frozen<Cases>,
  sample: Values,
  relevant: Set<Text>,
) -> Finding {
  proved require problem.occurs(cases, sample)

  message = cases.message(problem.language())
  branch = message.trail(sample).filter(step => {
    relevant.has(step.name) or not is_in_every_branch(problem, cases, sample, step.name)
  })

  Finding { problem, cases, message, branch, sample }
}

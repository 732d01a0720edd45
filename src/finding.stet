// A problem, the branch that has it, and values that show it. Only this module can make one.
import ./message { Message, Step, Values }
import ./problem { Problem }

// `branch` is a part of `message`, named by the steps that lead to it. With none, it's all of it.
pub type Finding {
  pub readonly problem: Problem,
  pub readonly message: Frozen<Message>,
  pub readonly branch: List<Step>,
  pub readonly sample: Values,
}
  // The sample really selects the branch that's being criticized.
  claim every step in @branch { @message.route(@sample, @message.parts).has(step) }

// The branch names only the choices by `relevant` names, since the problem is in all the others.
pub fn Finding.new(
  problem: Problem,
  message: Frozen<Message>,
  sample: Values,
  relevant: Set<Text>,
) -> Finding {
  branch = message.trail(sample).filter(step => relevant.has(step.name))
  Finding { problem, message, branch, sample }
}

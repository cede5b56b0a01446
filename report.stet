// Turns a choice for each joint into what the caller gets: turning marks, predictions and a
// verdict.

import ./bow { Bow }
import ./estimate { Estimate }
import ./joint { Joint, make, turns_from_bottom }
import ./lean { Lean, from_bottom }

// `passes` isn't first, so that a C struct that was only zeroed doesn't say it.
pub type Verdict =
  // No way of turning these rings that keeps their welds passes, as they were measured. Breaking
  // tacks wouldn't help.
  | cannot_pass
  // The joints pass and the lean doesn't, but a turning that passes wasn't ruled out. It may be
  // one that breaks a tack.
  | no_pass_found
  // Every step, every gap and the lean are within tolerance, including their uncertainty.
  | passes

// Something that may be out of tolerance. The number is that of the joint.
pub type Failure = step(Int) | gap(Int) | lean

pub data Plan {
  verdict: Verdict,
  // How many steps to turn each ring counterclockwise. That's the mark on the shop's circle that
  // the ring's mark 0 goes to.
  turns: List<Int>,
  joints: List<Joint>,
  lean: Estimate,
  // The mark on the shop's circle that the stack leans toward.
  lean_mark: Int,
  // From the bottom joint up, and then the lean.
  failures: List<Failure>,
  // Joints inside a measured part don't count toward it, and it's none if no joint does.
  bow: Bow?,
}

// The plan that makes these joints without turning the ring `held`.
pub fn of_joints(
  joints: [Joint],
  lean: Lean,
  marks: Int,
  held: Int,
  is_lean_hopeless: Bool,
) -> Plan {
  proved require 0 <= held <= joints.size and marks > 0
  proved require every joint in joints { 0 <= joint.offset < marks }
  claim result.joints == joints and result.lean.tolerance == lean.tolerance
  claim make(result.turns, joints, marks) and result.turns[held] == 0
  claim lean.gives(from_bottom(result.turns, marks), result.lean)
  claim result.lean.uncertainty
    == lean.uncertainty + lean.bow_allowance(from_bottom(result.turns, marks))
  claim result.bow == lean.bow(from_bottom(result.turns, marks))
  claim (result.bow is none) == (lean.wedges.size <= 1)
  claim 0 <= result.lean_mark < marks
  claim are_failures_of(result.failures, joints, result.lean)
  claim (result.verdict is :passes)
    == (not is_over(result.lean)
      and every joint in joints { not is_over(joint.step) and not is_over(joint.gap) })

  claim (result.verdict is :cannot_pass)
    == ((any joint in joints { joint.overs() > 0 }) or (is_over(result.lean) and is_lean_hopeless))

  relative = turns_from_bottom(joints, marks)
  turns = relative.map(turn => steps_between(relative[held], turn, marks))
  prove from_bottom(turns, marks) == relative
  top = lean.top(relative)
  estimate = lean.estimate(top.length(), lean.bow_allowance(relative))

  verdict: Verdict = if joints.any(joint => joint.failure_count() > 0) {
    :cannot_pass
  } else if estimate.passes() {
    :passes
  } else if is_lean_hopeless {
    :cannot_pass
  } else {
    :no_pass_found
  }

  Plan {
    verdict,
    turns,
    joints,
    lean: estimate,
    lean_mark: (top.mark(marks) + turns[0]) % marks,
    failures: failures_of(joints, estimate),
    bow: lean.bow(relative),
  }
}

// How many steps counterclockwise it is from one mark to another.
fn steps_between(from: Int, to: Int, marks: Int) -> Int {
  if to >= from { to - from } else { to - from + marks }
}

spec fn is_over(estimate: Estimate) -> Bool {
  estimate.predicted + estimate.uncertainty > estimate.tolerance
}

spec fn is_real(failure: Failure, joints: [Joint], lean: Estimate) -> Bool {
  match failure {
    :step(at) => 0 <= at < joints.size and is_over(joints[at].step)
    :gap(at) => 0 <= at < joints.size and is_over(joints[at].gap)
    :lean => is_over(lean)
  }
}

// The list has everything that's over its tolerance, and nothing else.
pub spec fn are_failures_of(failures: [Failure], joints: [Joint], lean: Estimate) -> Bool {
  every failure: Failure { failures.has(failure) == is_real(failure, joints, lean) }
}

fn failures_of(joints: [Joint], lean: Estimate) -> List<Failure> {
  claim are_failures_of(result, joints, lean)

  var failures = List<Failure>()
  for at, joint in joints {
    if not joint.step.passes() { failures.push(:step(at)) }
    if not joint.gap.passes() { failures.push(:gap(at)) }
  }

  if not lean.passes() { failures.push(:lean) }
  failures
}

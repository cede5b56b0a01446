// Predicts the step and the gap where one ring sits on another.

import ./estimate { Estimate }
import ./shape { Cosine, Edge, cosine_scale }
import ./tower { JointTolerance }

// Every mark here is one of the lower ring's. The step and the gap are predicted at the marks, and
// their uncertainties cover an oval or a saddle that peaks between two.
pub data Joint {
  // The mark to line up with the upper ring's mark 0.
  offset: Int,
  // The most that either edge stands out sideways from the other.
  step: Estimate,
  // Where the step is largest.
  step_mark: Int,
  // The widest opening between the edges, when they just touch.
  gap: Estimate,
  // Where the gap is widest.
  gap_mark: Int,
  // Where the edges touch.
  contact_mark: Int,
}

// How many of its two tolerances it may be over.
pub spec fn Joint.overs(self) -> Int {
  step_is_over = @step.predicted + @step.uncertainty > @step.tolerance
  gap_is_over = @gap.predicted + @gap.uncertainty > @gap.tolerance
  if step_is_over and gap_is_over { 2 } else if step_is_over or gap_is_over { 1 } else { 0 }
}

// How far over them it may be, in all.
pub spec fn Joint.overshoot(self) -> Int {
  max(@step.predicted + @step.uncertainty - @step.tolerance, 0)
    + max(@gap.predicted + @gap.uncertainty - @gap.tolerance, 0)
}

pub fn Joint.failure_count(self) -> Int {
  claim result == @overs()

  Int(not @step.passes()) + Int(not @gap.passes())
}

pub fn Joint.excess(self) -> Int {
  claim result == @overshoot()

  @step.excess() + @gap.excess()
}

pub fn Joint.cost(self) -> F64 { @step.cost() + @gap.cost() }

// The upper ring's turn, given the lower ring's.
pub fn Joint.turn_above(self, turn_below: Int, marks: Int) -> Int {
  turn = turn_below + @offset
  if turn < marks { turn } else { turn - marks }
}

// These turns are marks of the circle, and make these joints.
pub spec fn make(turns: [Int], joints: [Joint], marks: Int) -> Bool {
  turns.size == joints.size + 1
    and (every turn in turns { 0 <= turn < marks })
    and every at, joint in joints {
      turns[at + 1] == turns[at] + joint.offset or turns[at + 1] == turns[at] + joint.offset - marks
    }
}

// The turn of each ring that these joints give, if the bottom ring doesn't turn.
pub fn turns_from_bottom(joints: [Joint], marks: Int) -> List<Int> {
  claim if marks > 0 and every joint in joints { 0 <= joint.offset < marks } {
    make(result, joints, marks) and result[0] == 0
  }

  var turns = List.filled(joints.size + 1, 0)
  for at, joint in joints { turns[at + 1] = joint.turn_above(turns[at], marks) }
  turns
}

// How much larger the upper edge's value is than the lower edge's, at one of the lower ring's
// marks.
pub spec fn difference(lower: [Int], upper: [Int], offset: Int, mark: Int) -> Int {
  facing = if mark >= offset { mark - offset } else { mark - offset + upper.size }
  (upper.get(facing) else 0) - (lower.get(mark) else 0)
}

// The joint's numbers are those of these edges, at its offset.
pub spec fn Joint.describes(self, lower: Edge, upper: Edge, tolerance: JointTolerance) -> Bool {
  marks = lower.radii.size
  0 <= @offset < marks
    and 0 <= @step_mark < marks
    and 0 <= @gap_mark < marks
    and 0 <= @contact_mark < marks
    and @step.predicted == difference(lower.radii, upper.radii, @offset, @step_mark).abs()
    and (every mark in 0..marks {
      difference(lower.radii, upper.radii, @offset, mark).abs() <= @step.predicted
    })
    and @gap.predicted
      == difference(lower.waves, upper.waves, @offset, @gap_mark)
        - difference(lower.waves, upper.waves, @offset, @contact_mark)
    and (every mark in 0..marks {
      difference(lower.waves, upper.waves, @offset, @contact_mark)
        <= difference(lower.waves, upper.waves, @offset, mark)
        <= difference(lower.waves, upper.waves, @offset, @gap_mark)
    })
    and is_widened(@step, lower.radius_error + upper.radius_error, lower.cosine)
    and is_widened(@gap, 2 * (lower.wave_error + upper.wave_error), lower.cosine)
    and @step.tolerance == tolerance.step
    and @gap.tolerance == tolerance.gap
}

// With its uncertainty, it's the prediction plus `error`, divided by the cosine and rounded up.
spec fn is_widened(estimate: Estimate, error: Int, cosine: Int) -> Bool {
  most = estimate.predicted + estimate.uncertainty
  (most - 1) * cosine < (estimate.predicted + error) * cosine_scale <= most * cosine
}

// The size is at most the cosine's share of the tolerance, which leaves room for a peak between
// two marks.
spec fn leaves_room(size: Int, tolerance: Int, cosine: Int) -> Bool {
  size * cosine_scale <= tolerance * cosine
}

// At this offset, the step leaves that room at every mark, with both edges' errors added.
pub spec fn step_fits(lower: Edge, upper: Edge, offset: Int, tolerance: JointTolerance) -> Bool {
  every mark in 0..lower.radii.size {
    step = difference(lower.radii, upper.radii, offset, mark).abs()
    leaves_room(step + lower.radius_error + upper.radius_error, tolerance.step, lower.cosine)
  }
}

// So does the gap at every mark, at whichever mark the edges touch.
pub spec fn gap_fits(lower: Edge, upper: Edge, offset: Int, tolerance: JointTolerance) -> Bool {
  every here in 0..lower.radii.size {
    every there in 0..lower.radii.size {
      gap = difference(lower.waves, upper.waves, offset, here)
        - difference(lower.waves, upper.waves, offset, there)
      leaves_room(gap + 2 * (lower.wave_error + upper.wave_error), tolerance.gap, lower.cosine)
    }
  }
}

// How many of its two tolerances a joint of these edges would fail.
pub spec fn misfits(lower: Edge, upper: Edge, offset: Int, tolerance: JointTolerance) -> Int {
  opaque
  (if step_fits(lower, upper, offset, tolerance) { 0 } else { 1 })
    + (if gap_fits(lower, upper, offset, tolerance) { 0 } else { 1 })
}

// The joint that results from turning the upper ring `offset` steps further than the lower one.
pub fn meet(lower: Edge, upper: Edge, offset: Int, tolerance: JointTolerance) -> Joint {
  proved require lower.has_marks(lower.radii.size) and upper.has_marks(lower.radii.size)
  proved require 0 <= offset < lower.radii.size
  claim result.offset == offset and result.describes(lower, upper, tolerance)
  claim result.overs() == misfits(lower, upper, offset, tolerance)

  sideways = spread(lower.radii, upper.radii, offset)
  upward = spread(lower.waves, upper.waves, offset)
  Joint {
    offset,
    step: widen(
      predicted: max(sideways.most, -sideways.least),
      error: lower.radius_error + upper.radius_error,
      cosine: lower.cosine,
      tolerance: tolerance.step,
    ),
    step_mark: if sideways.most >= -sideways.least { sideways.most_at } else { sideways.least_at },
    gap: widen(
      predicted: upward.most - upward.least,
      // Both edges may be wrong where they touch, and again where they're furthest apart.
      error: 2 * (lower.wave_error + upper.wave_error),
      cosine: lower.cosine,
      tolerance: tolerance.gap,
    ),
    gap_mark: upward.most_at,
    contact_mark: upward.least_at,
  }
}

// An estimate for the whole way round, of a size that may be wrong by `error` at the marks.
fn widen(predicted: Int, error: Int, cosine: Cosine, tolerance: Int) -> Estimate {
  claim result.predicted == predicted and result.tolerance == tolerance
  claim is_widened(result, error, cosine)
  claim (predicted + result.uncertainty <= tolerance)
    == leaves_room(predicted + error, tolerance, cosine)

  most =
    (predicted + error).mul_div(cosine_scale, cosine, :ceiling) else panic("a length fits an Int")
  Estimate { predicted, uncertainty: most - predicted, tolerance }
}

// The extremes of a difference between two edges, and the first marks that have them.
data Spread { least: Int, least_at: Int, most: Int, most_at: Int }

fn spread(lower: [Int], upper: [Int], offset: Int) -> Spread {
  require lower.size == upper.size, 0 <= offset < lower.size
  claim result.covers(lower, upper, offset)

  start = upper[if offset == 0 { 0 } else { upper.size - offset }] - lower[0]
  var found = Spread { least: start, least_at: 0, most: start, most_at: 0 }
  for mark, below in lower {
    here = upper[if mark >= offset { mark - offset } else { mark - offset + upper.size }] - below
    if here < found.least { (found.least, found.least_at) = (here, mark) }
    if here > found.most { (found.most, found.most_at) = (here, mark) }
  }

  found
}

spec fn Spread.covers(self, lower: [Int], upper: [Int], offset: Int) -> Bool {
  0 <= @least_at < lower.size
    and 0 <= @most_at < lower.size
    and @least == difference(lower, upper, offset, @least_at)
    and @most == difference(lower, upper, offset, @most_at)
    and every mark in 0..lower.size { @least <= difference(lower, upper, offset, mark) <= @most }
}

// `real` is one of the things that the measured values could really be.
spec fn could_be(measured: [Int], error: Int, real: [Int]) -> Bool {
  real.size == measured.size
    and every mark in 0..real.size { (real[mark] - measured[mark]).abs() <= error }
}

// The harm that mustn't happen: a joint passes on paper, and is out of tolerance in steel.
pub proof fn a_passing_joint_really_fits(
  joint: Joint,
  tolerance: JointTolerance,
  lower: Edge,
  upper: Edge,
  real_lower: Edge,
  real_upper: Edge,
  here: Int,
  there: Int,
) {
  require lower.has_marks(lower.radii.size), upper.has_marks(lower.radii.size)
  require joint.describes(lower, upper, tolerance)
  require could_be(lower.radii, lower.radius_error, real_lower.radii)
  require could_be(upper.radii, upper.radius_error, real_upper.radii)
  require could_be(lower.waves, lower.wave_error, real_lower.waves)
  require could_be(upper.waves, upper.wave_error, real_upper.waves)
  require 0 <= here < lower.radii.size, 0 <= there < lower.radii.size

  spec step = difference(real_lower.radii, real_upper.radii, joint.offset, here).abs()
  spec gap = difference(real_lower.waves, real_upper.waves, joint.offset, here)
    - difference(real_lower.waves, real_upper.waves, joint.offset, there)
  claim if joint.step.passes() {
    step <= tolerance.step and leaves_room(step, tolerance.step, lower.cosine)
  }

  claim if joint.gap.passes() {
    gap <= tolerance.gap and leaves_room(gap, tolerance.gap, lower.cosine)
  }
}

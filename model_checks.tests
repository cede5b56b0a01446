// Compares a plan with the solid model, with its rings as measured and as they might really be.

import math { tau }
import random { Rng }
import ./estimate { Estimate }
import ./model { Built, are_seams_apart, build }
import ./random_towers { toward_zero }
import ./report { Plan }
import ./ringfit { plan }
import ./tower { Part, Ring, Tower }

// What the library's small-angle geometry may differ by on these small stacks, in micrometers.
pub const agreement = 40.0

// The plan's bow is the model's largest, and the joint that it names is that far out.
pub fn expect_true_bow(made: Plan, built: Built, margin: F64) {
  largest = built.centers.keys().filter_map(joint => built.bow_at(joint)).max()
  expect (made.bow is none) == (largest is none)
  if made.bow is some(bow) and largest is some(real) {
    expect (F64(bow.distance) - real).abs() <= margin
    expect built.bow_at(bow.joint) is some(there) and (F64(bow.distance) - there).abs() <= margin
  }
}

// `margin` is how far the predicted lean and bow may be from the model's.
pub fn expect_true_predictions(tower: Tower, search_width: Int, margin: F64) {
  made = plan(tower, search_width)
  built = build(tower.rings, made.turns, tower.parts)

  expect are_seams_apart(tower, made.turns)
  for at, joint in made.joints {
    expect (F64(joint.step.predicted) - built.steps[at]).abs() < 10.0
    expect (F64(joint.gap.predicted) - built.gaps[at]).abs() < 10.0
  }

  expect_true_bow(made, built, margin)
  expect (F64(made.lean.predicted) - built.lean()).abs() < margin
  if built.lean() > 50.0 * margin {
    toward = built.top.y.atan2(built.top.x) / tau
    miss = toward - F64(made.lean_mark) / F64(tower.marks)
    expect (miss - miss.round()).abs() * F64(tower.marks) < 0.6
  }
}

pub fn covers(estimate: Estimate, real: F64) -> Bool {
  (real - F64(estimate.predicted)).abs() <= F64(estimate.uncertainty)
}

// Tightens the drawing until this plan has nothing to spare.
pub fn tighten(edit tower: Tower, made: Plan) {
  tower.drawing.lean = i32(made.lean.predicted + made.lean.uncertainty)
  for at, joint in made.joints {
    tower.drawing.joints[at].step = i32(joint.step.predicted + joint.step.uncertainty)
    tower.drawing.joints[at].gap = i32(joint.gap.predicted + joint.gap.uncertainty)
  }
}

// The ring as it might really be, with every reading as wrong as it can be. The errors are all one
// way on one half of a rim, and that half faces `toward`, which is what most harms the lean.
pub fn as_it_might_be(ring: Ring, toward: Int, is_noisy: Bool, edit rng: Rng) -> Ring {
  var real = ring
  (error, marks) = (ring.uncertainty, ring.top.size)
  for mark in 0..marks {
    is_facing = (tau * F64(mark - toward) / F64(marks)).cos() > 0.0
    sign: i32 = if (if is_noisy { rng.below(2) == 0 } else { is_facing }) { 1 } else { -1 }
    real.bottom[mark].height += sign * error.height
    real.bottom[mark].radius -= sign * error.radius
    real.top[mark].height -= sign * error.height
    real.top[mark].radius += sign * error.radius
  }

  real
}

// The same for a part, whose shift is also as wrong as it can be, toward the planned lean.
fn part_as_it_might_be(part: Part, made: Plan, is_noisy: Bool, edit rng: Rng) -> Part {
  rims = Ring { bottom: part.bottom, top: part.top, seams: [], uncertainty: part.uncertainty }
  toward = made.lean_mark - made.turns[part.first]
  angle = tau * F64(toward) / F64(part.top.size)

  var real = part
  real.bottom = as_it_might_be(rims, toward, is_noisy, edit rng).bottom
  real.top = as_it_might_be(rims, made.lean_mark - made.turns[part.last], is_noisy, edit rng).top
  real.shift.x += toward_zero(F64(part.shift.uncertainty) * angle.cos())
  real.shift.y += toward_zero(F64(part.shift.uncertainty) * angle.sin())
  real
}

// Builds the plan from mismeasured rings. `noisy_percent` of them have their errors at random.
pub fn build_at_worst(tower: Tower, made: Plan, noisy_percent: Int, edit rng: Rng) -> Built {
  var real = List<Ring>()
  for at, ring in tower.rings {
    is_noisy = rng.below(100) < noisy_percent
    real.push(as_it_might_be(ring, made.lean_mark - made.turns[at], is_noisy, edit rng))
  }

  var parts = List<Part>()
  for part in tower.parts {
    is_noisy = rng.below(100) < noisy_percent
    parts.push(part_as_it_might_be(part, made, is_noisy, edit rng))
  }

  build(real, made.turns, parts)
}

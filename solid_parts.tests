// Checks the plans for towers with measured parts against the solid model.

import math { tau }
import random
import ./model { build }
import ./model_checks { agreement, build_at_worst, covers, expect_true_predictions, tighten }
import ./random_towers {
  Outline, any_marks, any_tower, cut_to_bend, flaw, mangle, partly_welded, shift_anywhere,
  toward_zero, weld_parts, whole_tower,
}
import ./ringfit { plan }
import ./samples
import ./tower { AxisShift, Part, Reading, Ring, Uncertainty }

test "the predictions are those of solid parts and rings, stacked as planned" (seed: u32) {
  var rng = random.new(seed)
  tower = any_tower(edit rng, each(Outline.all), 2 + rng.below(5), any_marks(edit rng))
  expect_true_predictions(partly_welded(tower, 4, 1, edit rng), 20, agreement)
}

test "a tower with parts that only just passes still fits when every figure was wrong" (seed: u32) {
  var rng = random.new(seed)
  rings = any_tower(edit rng, :tapered, 2 + rng.below(each(5, 39)), any_marks(edit rng))
  var tower = partly_welded(rings, 2 + rng.below(12), each(1, 200), edit rng)
  made = plan(tower, 2)
  tighten(edit tower, made)
  expect build_at_worst(tower, made, 25 * rng.below(2), edit rng).fits(tower, 0.0)
}

test "wrong figures can use most of the uncertainty of a tower with parts" (seed: u32) {
  var rng = random.new(seed)
  tower = partly_welded(whole_tower(edit rng, is_pinned: false), 12, 200, edit rng)
  made = plan(tower, 1)
  exact = build(tower.rings, made.turns, tower.parts)
  move = build_at_worst(tower, made, 0, edit rng).top - exact.top
  expect 0.8 * F64(made.lean.uncertainty) < move.x.hypot(move.y) <= F64(made.lean.uncertainty)
}

// Exact readings leave little uncertainty for a missing allowance to hide in, so many are exact.
test "parts that are nearly bad enough to refuse are still within their uncertainty" (seed: u32) {
  var rng = random.new(seed)
  var tower =
    samples.tower_of(samples.cones(edit rng, 2 + rng.below(each(4, 40)), 8 + rng.below(9)))
  weld_parts(edit tower, 2 + rng.below(20), edit rng)
  is_smooth = each(false, true)
  for edit part in tower.parts {
    percent = part.top[0].radius / 100 - 10
    longest_shift = (part.top[0].height - part.bottom[0].height) / 100 - 1
    shift_anywhere(edit part, flaw(edit rng, longest_shift), edit rng)
    part.shift.uncertainty = i32(flaw(edit rng, longest_shift))
    if is_smooth {
      samples.warp(edit part.bottom, 1, flaw(edit rng, percent), rng.below(360))
      samples.warp(edit part.top, 1, flaw(edit rng, percent), rng.below(360))
      continue
    }

    part.uncertainty = Uncertainty {
      radius: i32(flaw(edit rng, percent)),
      height: i32(flaw(edit rng, percent)),
    }

    mangle(edit part.bottom, edit rng)
    mangle(edit part.top, edit rng)
  }

  made = plan(tower, 1)
  expect covers(made.lean, build(tower.rings, made.turns, tower.parts).lean())
  tighten(edit tower, made)
  expect build_at_worst(tower, made, 50, edit rng).fits(tower, 0.0)
}

// What the shop would read from round rings that are welded at these turns, and stood level.
fn measure(rings: [Ring], first: Int, last: Int, turns: [Int]) -> Part {
  marks = rings[0].top.size
  own_turns = turns[first..=last].map(turn => (turn - turns[first]).floor_mod(marks))
  built = build(rings[first..=last], own_turns)
  radius = rings[last].top[0].radius
  top = List.filled_by(marks, mark => {
    angle = tau * F64(mark + own_turns[last - first]) / F64(marks)
    slope = -(built.up.x * angle.cos() + built.up.y * angle.sin()) / built.up.z
    Reading { radius, height: toward_zero(built.top.z + slope * F64(radius)) }
  })

  Part {
    first,
    last,
    bottom: List.filled(marks, Reading { radius: rings[first].bottom[0].radius, height: 0 }),
    top,
    uncertainty: Uncertainty { radius: 0, height: 1 },
    shift: AxisShift { x: toward_zero(built.top.x), y: toward_zero(built.top.y), uncertainty: 2 },
  }
}

// Here the model never stacks a part, so it can't share a mistake about how one turns.
test "parts that are measured from solid rings lean as those rings do" (seed: u32) {
  var rng = random.new(seed)
  rings = samples.cones(edit rng, 4 + rng.below(20), any_marks(edit rng))
  var tower = cut_to_bend(rings, rng.below(1000), rings.map(_ => rng.below(360)))
  weld_parts(edit tower, 5, edit rng)
  turns = plan(tower, 1).turns
  tower.parts = tower.parts.map(part => measure(tower.rings, part.first, part.last, turns))

  made = plan(tower, 1)
  expect covers(made.lean, build(tower.rings, made.turns).lean())
  expect made.lean.uncertainty < 1500
}

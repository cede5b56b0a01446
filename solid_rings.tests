// Checks the plans for towers of rings against the solid model.

import random { Rng }
import ./brute_force { all_turnings }
import ./estimate { Estimate }
import ./model { are_seams_apart, build, share_at_marks }
import ./model_checks {
  agreement, as_it_might_be, build_at_worst, covers, expect_true_bow, expect_true_predictions,
  tighten,
}
import ./random_towers {
  Outline, any_marks, any_tower, bent_tower, cut_to_bend, flaw, mangle, pin, roughen, whole_tower,
}
import ./ringfit { plan }
import ./samples
import ./tower { Reading, Ring, Tower, Uncertainty }

test "the predictions are those of solid rings, stacked as planned" (seed: u32) {
  var rng = random.new(seed)
  tower = any_tower(edit rng, each(Outline.all), 1 + rng.below(6), any_marks(edit rng))
  expect_true_predictions(tower, 20, agreement)
}

test "a whole tower's predictions are true, even if nothing cancels its lean" (seed: u32) {
  var rng = random.new(seed)
  expect_true_predictions(whole_tower(edit rng, is_pinned: each(false, true)), 2, 500.0)
}

test "a whole tower with two seams exactly the separation apart" {
  var rng = random.new(4_188_016_416)
  var tower = whole_tower(edit rng, is_pinned: false)
  expect_true_predictions(tower, 2, 500.0)

  turns = plan(tower, 2).turns
  tower.drawing.seam_separation += 1
  expect not are_seams_apart(tower, turns)
}

test "a stack that only just passes still fits when its measurements were wrong" (seed: u32) {
  var rng = random.new(seed)
  var tower = any_tower(edit rng, each(Outline.all), 1 + rng.below(6), any_marks(edit rng))
  roughen(edit tower, roughness: each(1, 200), oval: each(0, 40_000), rng: edit rng)
  made = plan(tower, 20)
  tighten(edit tower, made)
  expect build_at_worst(tower, made, 25, edit rng).fits(tower, 0.0)
}

test "a whole tower that only just passes still fits when its measurements were wrong" (seed: u32) {
  var rng = random.new(seed)
  var tower = whole_tower(edit rng, is_pinned: each(false, true))
  roughen(edit tower, roughness: each(1, 200), oval: 40_000 * rng.below(2), rng: edit rng)
  made = plan(tower, 2)
  tighten(edit tower, made)
  expect build_at_worst(tower, made, 25 * rng.below(2), edit rng).fits(tower, 0.0)
}

// An uncertainty that was too large would pass the tests above, and fail good towers.
test "wrong measurements can use most of a whole tower's uncertainty" (seed: u32) {
  var rng = random.new(seed)
  var tower = whole_tower(edit rng, is_pinned: true)
  roughen(edit tower, roughness: 200, oval: 0, rng: edit rng)
  made = plan(tower, 1)
  move = build_at_worst(tower, made, 0, edit rng).top - build(tower.rings, made.turns).top
  expect 0.8 * F64(made.lean.uncertainty) < move.x.hypot(move.y) <= F64(made.lean.uncertainty)
}

test "if any turning of a small stack clearly fits, the plan passes" (seed: u32) {
  var rng = random.new(seed)
  tower = any_tower(edit rng, each(Outline.all), 1 + rng.below(4), 8 + rng.below(2))
  made = plan(tower)
  expect made.verdict != :no_pass_found
  if made.verdict == :passes {
    expect build(tower.rings, made.turns).fits(tower, -agreement)
    return
  }

  // Even exact readings leave a little uncertainty, which a pass has to have room for.
  expect made.lean.uncertainty < 150
  margin = agreement + F64(made.lean.uncertainty)
  expect not all_turnings(tower.rings.size, tower.marks)
    .any(turns => are_seams_apart(tower, turns) and build(tower.rings, turns).fits(tower, margin))
}

test "a stack that bows out and back isn't passed on the strength of small-angle geometry" {
  // It tips one way, and then curves back more steeply until its top is nearly over its base.
  angles = List.filled_by(60, at => if at < 18 { 0 } else { 180 })
  var tower =
    cut_to_bend(List.filled(60, samples.perfect_ring(24)), each(5000, 10_000, 15_000), angles)
  pin(edit tower)
  made = plan(tower)
  tighten(edit tower, made)
  expect plan(tower).verdict == :passes and build(tower.rings, made.turns).fits(tower, 0.0)

  // It now fails only by its bow allowance, which is no reason to condemn the rings.
  tower.drawing.lean -= 1
  expect plan(tower).verdict == :no_pass_found and plan(tower).failures == [:lean]
}

test "however wedges bend a tower, its lean is within the uncertainty of the prediction" (
  seed: u32,
) {
  var rng = random.new(seed)
  tower = bent_tower(edit rng, each(2000, 9000))
  made = plan(tower, 1)
  miss = build(tower.rings, made.turns).lean() - F64(made.lean.predicted)
  expect miss.abs() <= F64(made.lean.uncertainty)
}

test "however wedges bend a tower, its bow is that of solid rings" (seed: u32) {
  var rng = random.new(seed)
  var tower = bent_tower(edit rng, each(2000, 9000))
  if rng.below(2) == 0 { tower.drawing.seam_separation = 0 }
  tower.door = rng.below(tower.rings.size)
  made = plan(tower, 1)
  bow = made.bow else panic("it has joints")
  expect_true_bow(made, build(tower.rings, made.turns), 5.0 + F64(bow.distance) / 1000.0)
}

test "wedges that are turned to cancel aren't given the bow allowance of ones that don't" {
  var tower = cut_to_bend(List.filled(40, samples.perfect_ring(24)), 2000, [0; 40])
  tower.drawing.lean = 2000
  made = plan(tower, 20)
  expect made.verdict == :passes and build(tower.rings, made.turns).fits(tower, 0.0)

  // If they all bend it one way, the shares' sum is out by 2.5 mm.
  pin(edit tower)
  expect plan(tower).lean.uncertainty > 2500
}

test "rings that are nearly bad enough to refuse are still within their uncertainty" (seed: u32) {
  var rng = random.new(seed)
  var tower = samples.tower_of(samples.cones(edit rng, 1 + rng.below(4), 8 + rng.below(9)))
  for edit ring in tower.rings {
    percent = ring.top[0].radius / 100
    ring.uncertainty = Uncertainty {
      radius: i32(flaw(edit rng, percent - 10)),
      height: i32(flaw(edit rng, percent - 10)),
    }

    mangle(edit ring.bottom, edit rng)
    mangle(edit ring.top, edit rng)
  }

  made = plan(tower, 1)
  tighten(edit tower, made)
  expect build_at_worst(tower, made, 50, edit rng).fits(tower, 0.0)
}

test "a doubtful radius on a sloping rim makes the gap doubtful too" {
  // The heights are exact, and lie in a plane only if the rim is round. It may be 10 mm oval.
  var tower = samples.perfect_tower(2, 8)
  samples.warp(edit tower.rings[0].top, 1, 10_000, 0)
  tower.rings[0].uncertainty.radius = 10_000
  made = plan(tower)
  tighten(edit tower, made)

  var real = copy tower.rings
  samples.bulge(edit real[0].top, 2, 10_000, 0)
  built = build(real, made.turns)
  expect built.gaps[0] > 20.0 and built.fits(tower, 0.0)
}

test "a well-made tower is planned to pass, and fits even if it was mismeasured" (seed: u32) {
  var rng = random.new(seed)
  var tower = samples.tapered_tower(edit rng, 30 + rng.below(11), 36)
  for edit ring in tower.rings { ring.uncertainty = Uncertainty { radius: 100, height: 20 } }
  for edit joint in tower.drawing.joints { (joint.step, joint.gap) = (5000, 2500) }
  tower.door = 1
  tower.drawing.lean = 100_000

  made = plan(tower, 3)
  expect made.verdict == :passes and are_seams_apart(tower, made.turns)
  expect build_at_worst(tower, made, 0, edit rng).fits(tower, 0.0)
}

test "waves that nest on a sloping rim don't make a gap wider than its uncertainty allows" {
  // The rings are round and exactly measured. The lower rim's waves are a little the shallower.
  var tower = samples.perfect_tower(2, 8)
  samples.warp(edit tower.rings[0].top, 1, 19_000, 0)
  samples.warp(edit tower.rings[0].top, 2, 70_000, 0)
  samples.warp(edit tower.rings[1].bottom, 2, 70_500, 0)
  made = plan(tower)
  tighten(edit tower, made)
  expect plan(tower).verdict == :passes and build(tower.rings, made.turns).fits(tower, 0.0)
}

// With many flaws at once, the allowance for one can hide that there's none for another. So this
// tries every set of flaws on one rim, and holds the predictions to their uncertainty both ways.
test "each set of flaws on an otherwise perfect stack is within its own uncertainty" (seed: u32) {
  var rng = random.new(seed)
  marks = 8 + rng.below(9)
  percent = samples.radius / 100 - 10
  for flaws in 0..16 {
    var tower = samples.perfect_tower(2, marks)
    edit rim = if rng.below(2) == 0 { tower.rings[0].top } else { tower.rings[1].bottom }
    (lobes, size) = (2 + rng.below(marks - 3), rng.below(4 * percent))
    if (flaws & 1) != 0 {
      samples.bulge(edit rim, 1, rng.below(percent), rng.below(360))
    }

    if (flaws & 2) != 0 {
      samples.warp(edit rim, 1, rng.below(percent), rng.below(360))
    }

    if (flaws & 4) != 0 { samples.bulge(edit rim, lobes, size, rng.below(360)) }
    if (flaws & 8) != 0 { samples.warp(edit rim, lobes, size, rng.below(360)) }

    made = plan(tower, 1)
    built = build(tower.rings, made.turns)
    expect covers(narrowed(made.joints[0].step, tower), built.steps[0])
    expect covers(narrowed(made.joints[0].gap, tower), built.gaps[0])
    expect covers(made.lean, built.lean())
  }
}

// Leaves just the uncertainty at the marks, so that what's added for between them hides nothing.
fn narrowed(estimate: Estimate, tower: Tower) -> Estimate {
  most = F64(estimate.predicted + estimate.uncertainty) * share_at_marks(tower)
  Estimate {
    ..estimate,
    uncertainty: (most.to_int() else panic("it's a length")) - estimate.predicted,
  }
}

// How many points of a real rim stand for each step of the marking circle.
const fineness = 16

// Makes a rim round or oval, and flat or saddle-shaped. It may also be too large, off center or
// out of square. `most` limits its lobes.
fn shape_smoothly(edit rim: [Reading], most: Int, edit rng: Rng) {
  samples.bulge(edit rim, 0, flaw(edit rng, 2000), 0)
  samples.bulge(edit rim, 1, flaw(edit rng, most / 5), rng.below(360))
  samples.warp(edit rim, 1, flaw(edit rng, most / 5), rng.below(360))
  samples.bulge(edit rim, 2, flaw(edit rng, most), rng.below(360))
  samples.warp(edit rim, 2, flaw(edit rng, most), rng.below(360))
}

fn at_marks(rim: [Reading]) -> List<Reading> {
  List.filled_by(rim.size / fineness, mark => rim[mark * fineness])
}

// A joint passes only if its predictions and their uncertainties fit, so it then fits everywhere.
test "oval and saddle-shaped rims are within their uncertainty the whole way round" (seed: u32) {
  var rng = random.new(seed)
  marks = any_marks(edit rng)
  most = each(300, 5000, 40_000)
  var real = samples.cones(edit rng, 2 + rng.below(2), marks * fineness)
  var measured = List<Ring>()
  for edit ring in real {
    shape_smoothly(edit ring.bottom, most, edit rng)
    shape_smoothly(edit ring.top, most, edit rng)

    error = Uncertainty { radius: i32(flaw(edit rng, 200)), height: i32(flaw(edit rng, 200)) }
    exact = Ring {
      ..ring,
      bottom: at_marks(ring.bottom),
      top: at_marks(ring.top),
      uncertainty: error,
    }

    var readings = as_it_might_be(exact, 0, is_noisy: true, rng: edit rng)

    // The real rims are only smooth to the nearest micrometer.
    readings.uncertainty = Uncertainty { radius: error.radius + 1, height: error.height + 1 }
    measured.push(readings)
  }

  made = plan(samples.tower_of(measured), 3)
  built = build(real, made.turns.map(turn => turn * fineness))
  for at, joint in made.joints {
    expect covers(joint.step, built.steps[at])
    expect covers(joint.gap, built.gaps[at])
  }
}

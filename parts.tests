// Plans for towers with parts that were measured after they were welded.

import random
import ./ringfit { plan }
import ./samples { bulge, perfect_part, plain_tower, warp, welded_tower }
import ./tower { AxisShift, Fault, Part, Tower, Uncertainty }

// The refusal's part and fault, or none if there's a plan.
fn refusal(tower: Tower) -> (Int, Fault)? {
  _ = plan(tower) catch problem {
    :bad_part(bad) = problem else panic("only a part is at fault")
    return (bad.number, bad.fault)
  }

  none
}

// Four rings, of which the lowest three are welded together.
fn with_parts(runs: [(Int, Int)]) -> Tower {
  parts = runs.map(((first, last)) => Part { ..perfect_part(0, 1), first, last })
  Tower { ..welded_tower([0, 0, none]), parts }
}

test "a part has to be two or more of the tower's rings, all welded together" {
  (first, last) = each((0, 1), (1, 2), (0, 2))
  expect refusal(Tower { ..with_parts([]), parts: [perfect_part(first, last)] }) is none
  expect refusal(with_parts([(1, 3)])) == (0, :not_welded)
  expect refusal(Tower { ..with_parts([(0, 1)]), welds: [] }) == (0, :not_welded)
  expect refusal(with_parts([each((1, 1), (2, 1))])) == (0, :too_few_rings)
  expect refusal(with_parts([each((-1, 1), (2, 4), (Int.min_value(), Int.max_value()))]))
    == (0, :missing_ring)
}

test "of two parts that share a ring, the later in the list is refused" {
  expect refusal(with_parts([(1, 2), (0, 1)])) == (1, :shared_ring)
  expect refusal(with_parts([(0, 1), each((1, 2), (0, 1), (0, 2))])) == (1, :shared_ring)

  var tower = Tower { ..with_parts([(2, 3), (0, 1)]), welds: [0, 0, 0] }
  expect refusal(tower) is none
  tower.parts = [perfect_part(0, 3), perfect_part(1, 2)]
  expect refusal(tower) == (1, :shared_ring)
}

// What's wrong with the second of two good parts once it has been changed. It's rings 0 and 1.
fn fault_after(change: fn(edit Part)) -> Fault? {
  var tower = welded_tower([3, none, 0])
  tower.parts = [perfect_part(2, 3), perfect_part(0, 1)]
  change(edit tower.parts[1])
  (number, fault) = try refusal(tower)
  expect number == 1
  fault
}

test "a part's numbers have to be in their ranges" {
  expect fault_after((edit part) => part.top.truncate(11)) == :wrong_reading_count
  expect fault_after((edit part) => part.bottom.clear()) == :wrong_reading_count
  expect fault_after((edit part) => { part.bottom[11].radius = 0 }) == :bad_radius
  expect fault_after((edit part) => { part.top[0].radius = -1 }) == :bad_radius
  expect fault_after((edit part) => { part.uncertainty.radius = -1 }) == :bad_uncertainty
  expect fault_after((edit part) => { part.uncertainty.height = -1 }) == :bad_uncertainty
  expect fault_after((edit part) => { part.shift.uncertainty = -1 }) == :bad_shift_uncertainty
}

test "a part's readings are refused where a ring's would be" {
  expect fault_after((edit part) => bulge(edit part.top, 1, 20_001, 0)) == :off_center
  expect fault_after((edit part) => warp(edit part.bottom, 1, 20_001, 0)) == :out_of_square
  expect fault_after((edit part) => bulge(edit part.top, 2, 100_001, 0)) == :misshapen
  expect fault_after((edit part) => { part.uncertainty.height = 20_001 }) == :bad_uncertainty
  expect fault_after((edit part) => { part.top = part.bottom }) == :upside_down
}

test "a shift and its uncertainty may each be 1% of the part's own height, and no more" {
  shift = AxisShift { x: -36_000, y: 48_000, uncertainty: 60_000 }
  expect fault_after((edit part) => { part.shift = shift }) is none
  expect fault_after((edit part) => { part.shift = AxisShift { ..shift, y: 48_001 } }) == :bad_shift
  expect fault_after((edit part) => { part.shift.x = i32.min_value() }) == :bad_shift
  expect fault_after((edit part) => { part.shift.uncertainty = 60_001 }) == :bad_shift_uncertainty
  expect fault_after((edit part) => {
    part.shift = shift
    for edit reading in part.bottom { reading.height = 1 }
  }) == :bad_shift
}

// Rings 0 and 1 of three are a part, whose lowest rim is at height 0.
fn with_top_at(height: i32) -> Tower {
  var tower = Tower { ..welded_tower([0, none]), parts: [perfect_part(0, 1)] }
  for edit reading in tower.parts[0].top { reading.height = height }
  tower
}

test "a part's height may differ from its rings' by 1% of theirs, and no more" {
  expect plan(with_top_at(each(5_940_000, 6_060_000))).verdict == :passes
  expect refusal(with_top_at(each(5_939_000, 6_061_000, 3_000_000))) == (0, :wrong_height)
}

test "heights are compared by their rims' exact means" {
  (limit, outward) = each((i32(5_940_000), i32(-1)), (i32(6_060_000), i32(1)))
  var tower = with_top_at(limit)
  tower.parts[0].top[0].height += 100 * outward
  tower.parts[0].top[5].height -= 100 * outward
  expect refusal(tower) is none
  tower.parts[0].top[7].height += outward
  expect refusal(tower) == (0, :wrong_height)
}

test "a part is compared with its own rings, whatever level each was read from" {
  var tower = welded_tower([none, 0, 0, none])
  for at, height in [9_000_000, 1_000_000, 2_000_000, 4_000_000, 8_000_000] {
    tower.rings[at] = samples.cone(12, samples.radius, samples.radius, height, -700_000 * at)
  }

  (height, is_right) =
    each((6_929_999, false), (6_930_000, true), (7_070_000, true), (7_070_001, false))
  rims = samples.cone(12, samples.radius, samples.radius, height, level: 500_000)
  tower.parts = [Part { ..perfect_part(1, 3), bottom: rims.bottom, top: rims.top }]
  expect refusal(tower) == if is_right { none } else { (0, :wrong_height) }
}

test "a wrong height is named only if nothing else is wrong with the measurements" {
  expect fault_after((edit part) => warp(edit part.top, 0, -3_000_000, 0)) == :wrong_height

  var tower = with_top_at(3_000_000)
  tower.parts[0].shift.x = 30_001
  expect refusal(tower) == (0, :bad_shift)

  tower = Tower { ..welded_tower([0, none, 0]), parts: with_top_at(3_000_000).parts }
  tower.parts.push(perfect_part(2, 3))
  expect refusal(tower) == (0, :wrong_height)
  bulge(edit tower.parts[1].top, 1, 20_001, 0)
  expect refusal(tower) == (1, :off_center)
  expect plan(with_top_at(i32.max_value())) fails :too_tall
}

test "a message names the part" {
  expect Fault.not_welded.in_part(2).message() == "part 2: a joint inside it isn't welded"
}

// Rings 0 and 1 are a part. The slope of ring 2's bottom moves the top by 3 mm.
fn shifted_base(x: i32, y: i32) -> Tower {
  var tower = welded_tower([2, none])
  warp(edit tower.rings[2].bottom, 1, 2000, 0)
  tower.parts = [Part { ..perfect_part(0, 1), shift: AxisShift { x, y, uncertainty: 0 } }]
  tower
}

test "the ring above a part is turned against the part's shift" {
  slight = plan(shifted_base(0, 3000))
  expect slight.turns == [0, 2, 9] and slight.lean.predicted <= 5 and slight.verdict == :passes

  far = plan(shifted_base(50_000, 0))
  expect far.turns == [0, 2, 6] and (far.lean.predicted - 47_000).abs() <= 5 and far.lean_mark == 0
  expect far.verdict == :cannot_pass
  expect refusal(shifted_base(61_000, 0)) == (0, :bad_shift)
}

test "a part's highest rim is read at its last ring's marks, and meets the ring above" {
  var tower = shifted_base(0, 0)
  bulge(edit tower.parts[0].top, 2, 2000, 0)
  warp(edit tower.parts[0].top, 1, 2000, 0)
  made = plan(tower)
  expect made.turns == [0, 2, 2] and made.lean.predicted <= 5 and made.verdict == :passes
  expect made.joints.map(joint => joint.step.predicted) == [0, 2000]
}

test "a part's shift turns with its first ring" {
  var tower = welded_tower([none, 5])
  warp(edit tower.rings[0].top, 1, 1000, 60)
  tower.parts = [perfect_part(1, 2)]
  tower.parts[0].shift.x = 3000
  made = plan(tower)
  expect made.turns == [0, 2, 7] and made.lean.predicted <= 5 and made.verdict == :passes

  tower.door = 2
  expect plan(tower).turns == [5, 7, 0]
}

test "a tall tower that's too uncertain ring by ring passes once its sections are measured" {
  uncertainty = Uncertainty { radius: 100, height: 100 }
  var tower = plain_tower(36)
  for edit ring in tower.rings { ring.uncertainty = uncertainty }
  tower.drawing.lean = 100_000
  by_rings = plan(tower)
  expect (by_rings.lean.uncertainty - 285_000).abs() < 1000 and by_rings.verdict == :cannot_pass

  shift = AxisShift { x: 0, y: 0, uncertainty: 500 }
  tower.welds = List.filled(35, none)
  for first in each([0, 9, 18, 27], [18, 27, 0, 9]) {
    for at in first..first + 8 { tower.welds[at] = 0 }
    tower.parts.push(Part { ..perfect_part(first, first + 8), uncertainty, shift })
  }

  made = plan(tower)
  expect made.lean.predicted == 0 and 31_000 <= made.lean.uncertainty <= 36_000
  expect made.verdict == :passes
}

test "a part's end joints use its rims, welded or not, and its inner joints use its rings'" {
  end: Int? = each(none, 4)
  var tower = welded_tower([end, 1, end])
  for at in 1..=2 {
    bulge(edit tower.rings[at].bottom, 0, 100 * at, 0)
    bulge(edit tower.rings[at].top, 0, 500 * at, 0)
  }

  by_rings = plan(tower).joints
  var part = Part { ..perfect_part(1, 2), uncertainty: Uncertainty { radius: 100, height: 200 } }
  bulge(edit part.bottom, 2, 700, 0)
  warp(edit part.top, 2, 400, 0)
  tower.parts = [part]
  joints = plan(tower).joints
  expect joints[1] == by_rings[1]
  expect joints.map(joint => (joint.step.predicted, joint.gap.predicted))
    == [(700, 0), (300, 0), (0, 800)]
  expect [0, 2].all(at => joints[at].step.uncertainty > 241 and joints[at].gap.uncertainty > 965)
}

test "for the lean, a part is one tall ring, whatever its rings' own readings say" (seed: u32) {
  var rng = random.new(seed)
  var short = samples.tapered_tower(edit rng, 3, 12)
  short.welds = [rng.below(12), rng.below(12)]
  short.drawing.seam_separation = 0
  for edit ring in short.rings {
    ring.uncertainty = Uncertainty { radius: i32(rng.below(200)), height: i32(rng.below(200)) }
  }

  // The middle ring becomes a part of three rings that are only like it in their total height.
  var tower = samples.rolled_tower(edit rng, 5, 12)
  (tower.rings[0], tower.rings[4]) = (short.rings[0], short.rings[2])
  inner = rng.below(12)
  tower.welds = [short.welds[0], inner, (12 - inner) % 12, short.welds[1]]
  tower.drawing.seam_separation = 0
  tall = short.rings[1]
  third = (tall.top[0].height - tall.bottom[0].height) / 3
  for at in 1..=3 {
    warp(edit tower.rings[at].top, 0, third - samples.ring_height, 0)
  }

  tower.parts = [
    Part {
      ..perfect_part(1, 3),
      bottom: tall.bottom,
      top: tall.top,
      uncertainty: tall.uncertainty,
    },
  ]

  expect plan(tower).lean == plan(short).lean and plan(tower).lean_mark == plan(short).lean_mark
}

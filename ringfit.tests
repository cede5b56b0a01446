import random { Rng }
import ./brute_force { all_turnings }
import ./estimate { Estimate }
import ./samples { bulge, perfect_ring, perfect_tower, tower_of, warp }
import ./tower { Drawing, JointTolerance, Ring, Uncertainty }

// Its long axis is at `peak` degrees, and it has a seam at 0.
fn oval(peak: Int) -> Ring {
  var ring = Ring { ..perfect_ring(12), seams: [0] }
  bulge(edit ring.bottom, 2, 3000, peak)
  bulge(edit ring.top, 2, 3000, peak)
  ring
}

test "ovals are lined up, the way round that keeps their seams apart" {
  made = plan(tower_of([oval(0), oval(0), oval(0)]))
  expect made.verdict == :passes and made.failures.is_empty()
  expect made.turns == [0, 6, 0]
}

test "the door's ring stays put, and the others turn around it" {
  var tower = tower_of([oval(0), oval(30), oval(60)])
  tower.drawing.seam_separation = 60_000
  expect plan(tower).turns == [0, 5, 10]
  tower.door = 1
  expect plan(tower).turns == [7, 0, 5]
  tower.door = 2
  expect plan(tower).turns == [2, 7, 0]
}

test "a single ring has no joints, but can still lean" {
  var ring = perfect_ring(12)
  warp(edit ring.bottom, 1, 8000, 90)
  made = plan(tower_of([ring]))
  expect made.turns == [0] and made.joints.is_empty()
  expect made.lean.predicted == 12_000 and made.lean_mark == 3 and made.failures == [:lean]
  expect made.verdict == :cannot_pass
}

test "each failure is named, from the bottom up" {
  var tower = perfect_tower(4, 12)
  warp(edit tower.rings[0].top, 3, 1500, 0)
  bulge(edit tower.rings[3].bottom, 2, 2500, 0)
  made = plan(tower)
  expect made.verdict == :cannot_pass and made.failures == [:gap(0), :step(2)]
  expect made.joints[2].step == Estimate { predicted: 2500, uncertainty: 390, tolerance: 2000 }
}

test "perfect rings fail if they were measured too roughly to tell" {
  var tower = perfect_tower(2, 12)
  tower.rings[0].uncertainty = Uncertainty { radius: 900, height: 0 }
  expect plan(tower).failures == [:step(0)]
  tower.rings[0].uncertainty = Uncertainty { radius: 0, height: 1700 }
  expect plan(tower).failures == [:gap(0), :lean]
}

test "a refusal names the ring or the joint" {
  var tower = tower_of([perfect_ring(12), oval(0), oval(5)])
  tower.rings[2].seams = [1]
  tower.drawing.seam_separation = 180_000
  expect plan(tower) fails :seams_clash(1)
  warp(edit tower.rings[2].top, 1, 30_000, 0)
  expect plan(tower) fails :out_of_square(2)
}

test "a search needs some width" {
  expect plan(perfect_tower(2, 12), each(0, -1)) fails :bad_search_width
}

test "two rings that are out of square are turned against each other" {
  var tower = perfect_tower(3, 12)
  warp(edit tower.rings[0].top, 1, 4000, 0)
  warp(edit tower.rings[1].top, 1, 8000, 60)
  made = plan(tower)
  expect made.verdict == :passes and made.turns[1] == 4 and made.lean.predicted <= 2
}

test "no joint is given up to mend the lean" {
  // The two wedges only cancel where the ovals cross.
  var tower = tower_of([oval(0), oval(0), oval(0)])
  warp(edit tower.rings[0].top, 1, 4000, 0)
  warp(edit tower.rings[1].top, 1, 8000, 90)
  made = plan(tower)
  expect made.verdict == :cannot_pass and made.failures == [:lean]
}

test "a search that's too narrow to find a pass doesn't say that there's none" {
  var rng = random.new(1), missed = 0
  for _ in 0..10 {
    var tower = samples.rolled_tower(edit rng, 10, 24)
    tower.drawing.lean = 500
    narrow = plan(tower, 1).verdict
    if plan(tower, 500).verdict == :passes {
      expect narrow != :cannot_pass
      missed += Int(narrow == :no_pass_found)
    }
  }

  expect missed > 0
}

test "a joint's step and gap are traded by the share of each tolerance that they use" {
  // The ovals line up at offsets 0 and 6, and the saddles at 2 and 8. Each is out by 1 mm one step
  // from there, and by 1.7 mm two steps away.
  var tower = perfect_tower(2, 12)
  bulge(edit tower.rings[0].top, 2, 1000, 0)
  bulge(edit tower.rings[1].bottom, 2, 1000, 0)
  warp(edit tower.rings[0].top, 2, 500, 60)
  warp(edit tower.rings[1].bottom, 2, 500, 0)

  (step, gap, best) = each((2000, 2000, 1), (2000, 8000, 0), (8000, 2000, 2))
  tower.drawing.joints[0] = JointTolerance { step: i32(step), gap: i32(gap) }
  expect plan(tower).turns[1] % 6 == best
}

test "rings that pass a drawing also pass one that allows more lean" {
  var rng = random.new(21)
  var tower = samples.rolled_tower(edit rng, 30, 12)
  for edit ring in tower.rings { ring.uncertainty = Uncertainty { radius: 100, height: 20 } }
  for edit joint in tower.drawing.joints { (joint.step, joint.gap) = (5774, 2887) }

  tower.drawing.lean = each(50_500, 51_000, 52_000)
  expect plan(tower).verdict == :passes
}

// Steep wedges that are much alike, so that many turnings lean about the same, and differ in their
// bow allowance. The joints fit however they're turned.
fn wedged_tower(edit rng: Rng, ring_count: Size, marks: Size) -> Tower {
  var tower = perfect_tower(ring_count, marks)
  for edit ring in tower.rings {
    warp(edit ring.bottom, 1, 9000 * rng.below(3), 0)
    warp(edit ring.top, 1, 9000 * (rng.below(5) - 2), 0)
    bulge(edit ring.bottom, 2, rng.below(20), rng.below(360))
    bulge(edit ring.top, 2, rng.below(20), rng.below(360))
  }

  tower
}

// What `plan` reports when the seams allow only these turns.
fn plan_when_pinned(tower: Tower, turns: [Int]) -> Plan {
  var pinned = tower
  pinned.drawing.seam_separation = 180_000
  for at, turn in turns {
    pinned.rings[at].seams = [i32((at * 180_000 - turn * 360_000 / tower.marks).floor_mod(360_000))]
  }

  made = plan(pinned)
  expect made.turns == turns
  made
}

// This shares nothing with the search's way of rating a stack, so it sees whatever the verdict
// counts and the search doesn't.
test "no turning of a small stack is reported as less far over its lean than the plan" (seed: u32) {
  var rng = random.new(seed)
  var tower = wedged_tower(edit rng, 1 + rng.below(5), 8 + rng.below(2))
  tower.drawing.seam_separation = 0
  all = all_turnings(tower.rings.size, tower.marks)

  // The search is most easily misled where a turning only just passes, or only just fails.
  leans = all.map(turns => sum(plan_when_pinned(tower, turns).lean)).sorted()
  for tolerance in [1, leans[0] - 1, leans[0], leans[rng.below(leans.size)] - 1] {
    if tolerance == 0 { continue }  // A drawing can't ask for that.
    tower.drawing.lean = i32(tolerance)
    made = plan(tower)
    expect made.lean.excess() == max(leans[0] - tolerance, 0)
    expect (made.verdict == :passes) == (leans[0] <= tolerance)
  }
}

test "a ring whose rims were each measured from their own level isn't passed as a short ring" {
  // Each ring is cut 2 mm out of square, and the seams let none of them turn.
  var tower = perfect_tower(4, 12)
  tower.drawing.seam_separation = 180_000
  for at in 0..4 {
    warp(edit tower.rings[at].top, 1, 2000, 0)
    tower.rings[at].seams = [i32(at % 2 * 180_000)]
  }

  expect plan(tower).failures == [:lean]

  // A gauge that's zeroed on the top rim reads a little high on average.
  for edit ring in tower.rings {
    for edit reading in ring.top { reading.height -= samples.ring_height - 40 }
  }

  expect plan(tower) fails :upside_down(0)
}

// Two flawless rings, on a drawing that allows a step of 3 mm.
fn pair(marks: Size) -> Tower {
  var tower = Tower { ..perfect_tower(2, marks), door: 0 }
  tower.drawing.joints[0].step = 3000
  tower
}

fn sum(estimate: Estimate) -> Int { estimate.predicted + estimate.uncertainty }

test "an oval that peaks between two marks has its whole step counted" {
  var tower = pair(12)
  bulge(edit tower.rings[0].top, 2, 3400, 15)
  made = plan(tower)
  expect made.verdict == :cannot_pass and made.failures == [:step(0)]
  expect made.joints[0].step.predicted == 2944 and sum(made.joints[0].step) == 3402

  tower.drawing.joints[0].step = 3450
  expect plan(tower).verdict == :passes
}

test "a saddle that peaks between two marks has its whole gap counted" {
  var tower = pair(12)
  warp(edit tower.rings[0].top, 2, 1100, 15)
  made = plan(tower)
  expect made.verdict == :cannot_pass and made.failures == [:gap(0)]
  expect made.joints[0].gap.predicted == 1906 and sum(made.joints[0].gap) == 2206

  tower.drawing.joints[0].gap = 2250
  expect plan(tower).verdict == :passes
}

test "a circle of fewer than 8 marks is refused, since it can miss most of an oval" {
  var tower = pair(4)
  bulge(edit tower.rings[0].top, 2, 20_000, 45)
  expect plan(tower) fails :too_few_marks
  expect plan(pair(7)) fails :too_few_marks
  expect plan(pair(8)).verdict == :passes
  expect Problem.too_few_marks.message() == "the marking circle needs at least 8 steps"
}

test "a fine circle adds little for what's between its marks" {
  var tower = pair(72)
  bulge(edit tower.rings[0].top, 2, 2950, 0)
  made = plan(tower)
  expect made.verdict == :passes
  expect made.joints[0].step.predicted == 2950 and sum(made.joints[0].step) == 2964
}

// The ovals meet with a step of 1.1 mm at turns 0 and 6, and of 7.1 mm at 3 and 9. Both rims are
// out of square, and the upper one is high at `high_side` degrees.
fn mismatched_ovals(high_side: Int) -> Tower {
  var tower = pair(12)
  (tower.drawing.joints[0].step, tower.drawing.lean) = (1000, 1000)
  bulge(edit tower.rings[0].top, 2, 4100, 0)
  warp(edit tower.rings[0].top, 1, 2000, 0)
  bulge(edit tower.rings[1].bottom, 2, 3000, 0)
  warp(edit tower.rings[1].bottom, 1, 2000, high_side)
  tower
}

test "a joint that must fail is kept near its tolerance, even if the lean then fails" {
  made = plan(mismatched_ovals(90))
  expect made.turns[1] is 0 | 6 and made.joints[0].step.predicted == 1100
  expect (made.lean.predicted - 4243).abs() <= 2
  expect made.verdict == :cannot_pass and made.failures == [:step(0), :lean]
}

test "the lean decides among the offsets at which a joint is equally far over" {
  made = plan(mismatched_ovals(180))
  expect made.turns == [0, 6] and made.lean.predicted == 0 and made.failures == [:step(0)]
}

test "a joint that can pass may use all of its tolerance to help the lean" {
  var tower = mismatched_ovals(90)
  tower.drawing.joints[0].step = each(9000, 8213)
  made = plan(tower)
  expect made.verdict == :passes and made.turns == [0, 9] and made.lean.predicted == 0
  expect made.joints[0].step.predicted == 7100 and sum(made.joints[0].step) == 8213
}

// What matters in a plan for two rings, with the most important first.
fn shortfall(made: Plan) -> (Int, Int, Int) {
  overs = [made.joints[0].step, made.joints[0].gap].map(size => max(sum(size) - size.tolerance, 0))
  (overs.count(over => over > 0), overs.sum(), max(sum(made.lean) - made.lean.tolerance, 0))
}

test "a joint fails least, and by least, and only then helps the lean" (seed: u32) {
  var rng = random.new(seed)
  var tower = samples.rolled_tower(edit rng, 2, each(8, 9, 12, 20))

  // Rims with no noise tie at offsets that are half a turn apart.
  if rng.below(2) == 0 {
    tower.rings = tower.rings.map(ring => Ring { ..perfect_ring(tower.marks), seams: ring.seams })
  }

  for edit ring in tower.rings {
    bulge(edit ring.bottom, 2, rng.below(3000), rng.below(360))
    bulge(edit ring.top, 2, rng.below(3000), rng.below(360))
    warp(edit ring.bottom, 2, rng.below(1500), rng.below(360))
    warp(edit ring.top, 2, rng.below(1500), rng.below(360))
    warp(edit ring.bottom, 1, rng.below(2000), rng.below(360))
  }

  tower.drawing = Drawing {
    joints: [JointTolerance { step: i32(1 + rng.below(3000)), gap: i32(1 + rng.below(3000)) }],
    lean: i32(1 + rng.below(8000)),
    seam_separation: i32(rng.below(120_000)),
  }

  (lower, upper) = (tower.rings[0].seams, tower.rings[1].seams)
  allowed = List
    .filled_by(tower.marks, turn => turn)
    .filter(turn => seams.allow(lower, upper, turn, tower.marks, tower.drawing.seam_separation))
  expect shortfall(plan(tower))
    == allowed.map(turn => shortfall(plan_when_pinned(tower, [0, turn]))).min()
}

// Plans for towers with joints that are only tacked.

import random { Rng }
import ./report { Plan }
import ./ringfit { plan }
import ./samples { bulge, oval_pair, perfect_part, plain_tower, two_slopes, warp }
import ./tower { BadPart, Problem, Uncertainty }

// A plain tower with an entry in `tacks` for each joint.
fn tacked_tower(tacks: [Int?]) -> Tower { Tower { ..plain_tower(tacks.size + 1), tacks } }

test "a tack that isn't at a mark is refused" {
  expect plan(tacked_tower([none, each(12, -1)])) fails :bad_tack(1)
  expect Problem.bad_tack(1).message() == "joint 1: its tacked offset isn't a mark of the circle"
}

test "a joint that's both tacked and welded is refused, even at the same offset" {
  var tower = tacked_tower([none, each(0, 5)])
  tower.welds = [none, 0]
  expect plan(tower) fails :tacked_and_welded(1)
  expect Problem.tacked_and_welded(1).message() == "joint 1: it's given as both tacked and welded"

  tower.welds = [0, none]
  expect plan(tower).verdict == :passes
}

test "a tacked joint doesn't count as welded inside a part" {
  tower = Tower { ..tacked_tower([0, none]), parts: [perfect_part(0, 1)] }
  expect plan(tower) fails :bad_part(BadPart { number: 0, fault: :not_welded })
}

test "a tack that fits is kept, though another offset would fit better" {
  expect plan(Tower { ..oval_pair(1000), tacks: [none] }).joints[0].step.predicted == 0
  made = plan(Tower { ..oval_pair(1000), tacks: [3] })
  expect made.turns == [0, 3] and made.joints[0].step.predicted == 2000 and made.verdict == :passes
}

test "a tack whose step fails is broken" {
  made = plan(Tower { ..oval_pair(2000), tacks: [3] })
  expect made.joints[0].offset is 0 | 6 and made.joints[0].step.predicted == 0
  expect made.verdict == :passes
}

test "a tack whose gap fails is broken" {
  var tower = tacked_tower([3])
  warp(edit tower.rings[0].top, 2, 1000, 0)
  warp(edit tower.rings[1].bottom, 2, 1000, 0)
  made = plan(tower)
  expect made.joints[0].offset is 0 | 6 and made.joints[0].gap.predicted == 0
  expect made.verdict == :passes

  tower.tacks = [6]
  expect plan(tower).joints[0].offset == 6
}

test "a tack has to fit with its uncertainty, and may use all of its tolerance" {
  var tower = Tower { ..oval_pair(1000), tacks: [3] }
  tower.rings[0].uncertainty = Uncertainty { radius: 100, height: 0 }
  step = plan(tower).joints[0].step
  tower.drawing.joints[0].step = i32(step.predicted + step.uncertainty)
  expect plan(tower).joints[0].offset == 3
  tower.drawing.joints[0].step -= 1
  expect plan(tower).joints[0].offset is 0 | 6
}

test "a tacked joint that fails everywhere is planned as though it weren't tacked" {
  var tower = Tower { ..oval_pair(1000), tacks: [each(3, 0, 6)] }
  bulge(edit tower.rings[1].bottom, 0, 4000, 0)
  made = plan(tower)
  expect made.joints[0].offset is 0 | 6 and made.joints[0].step.predicted == 4000
  expect made.verdict == :cannot_pass and made.failures == [:step(0)]
  expect made == plan(Tower { ..tower, tacks: [] })
}

test "a tack that leaves two seams too close is broken, though its step and gap pass" {
  var tower = tacked_tower([1])
  for edit ring in tower.rings { ring.seams = [0] }
  tower.drawing.seam_separation = 30_000
  expect plan(tower).turns == [0, 1]

  tower.drawing.seam_separation += 1
  expect 2 <= plan(tower).turns[1] <= 10 and plan(tower).verdict == :passes

  tower.rings[1].seams = List.filled_by(6, plate => i32(60_000 * plate))
  expect plan(tower) fails :seams_clash(0)
}

test "the other joints are chosen around a tack, and the door's ring stays put" {
  (door, turns) = each((0, [0, 2, 8]), (2, [4, 6, 0]))
  made = plan(Tower { ..two_slopes(), tacks: [2, none], door })
  expect made.turns == turns and made.lean.predicted <= 5 and made.verdict == :passes
}

test "a tack above a weld is kept, though the stack would lean less without it" {
  var tower = Tower { ..two_slopes(), tacks: [none, 0], welds: [2, none] }
  tower.drawing.lean = 10_000
  made = plan(tower)
  expect made.turns == [0, 2, 2] and (made.lean.predicted - 6000).abs() <= 5 and made.lean_mark == 2
  expect made.verdict == :passes
}

test "a tack that fails the lean is kept, but the rings aren't condemned for it" {
  var tower = Tower { ..two_slopes(), tacks: [none, 0], welds: [2, none] }
  made = plan(tower)
  expect made.turns == [0, 2, 2] and made.failures == [:lean] and made.verdict == :no_pass_found
  expect plan(Tower { ..tower, tacks: [] }).verdict == :passes

  // Now one slope moves the top by 3 mm and the other by 6, so no turning cancels them.
  warp(edit tower.rings[2].bottom, 1, 2000, 0)
  expect plan(tower).turns == [0, 2, 2] and plan(tower).verdict == :cannot_pass
}

// Each joint is free, welded or tacked. Some tacks fit, and others fail a step, a gap or the seams.
fn any_tacked_tower(edit rng: Rng) -> Tower {
  var tower = samples.rolled_tower(edit rng, 2 + rng.below(4), 8 + rng.below(5))
  tower.door = rng.below(tower.rings.size)
  tower.drawing.lean = i32(1 + rng.below(8000))
  for edit joint in tower.drawing.joints {
    (joint.step, joint.gap) = (i32(1000 + rng.below(9000)), i32(800 + rng.below(2000)))
  }

  for joint in plan(tower, 1).joints {
    kind = rng.below(5)
    tower.welds.push(if kind == 0 { joint.offset } else { none })
    tower.tacks.push(if kind >= 2 { rng.below(tower.marks) } else { none })
  }

  tower
}

// Whether the joint would be accepted and pass, if it were welded where it's tacked.
fn would_pass_as_weld(tower: Tower, at: Int) -> Bool {
  var welded = Tower { ..tower, tacks: [] }
  welded.welds[at] = tower.tacks[at]
  made = plan(welded, 1) catch :welded_seams_clash(_) { return false }
  not made.failures.has(:step(at)) and not made.failures.has(:gap(at))
}

test "tacks that fit are planned around as welds are, and the others are ignored" (seed: u32) {
  var rng = random.new(seed)
  tower = any_tacked_tower(edit rng)
  untacked = Tower { ..tower, tacks: [] }
  var welded = copy untacked
  for at, tack in tower.tacks {
    if tack is not none and would_pass_as_weld(tower, at) { welded.welds[at] = tack }
  }

  // But only real welds may count toward `cannot_pass`.
  width = each(1, 2000)
  expected = plan(welded, width)
  is_undecided = expected.verdict == :cannot_pass and plan(untacked, width).verdict != :cannot_pass
  expect plan(tower, width)
    == if is_undecided { Plan { ..expected, verdict: :no_pass_found } } else { expected }
}

test "after a weld that's a mark off, a new plan for 35 rings moves no tacked joint" {
  var rng = random.new(each(0..3))
  var tower = samples.tapered_tower(edit rng, 35, 36)
  for edit joint in tower.drawing.joints { (joint.step, joint.gap) = (5000, 2500) }
  offsets = plan(tower, 20).joints.map(joint => joint.offset)

  tower.drawing.seam_separation -= 10_000  // This leaves room for the weld's slip.
  tower.welds = List.filled(34, none)
  tower.welds[0] = (offsets[0] + 1) % 36
  expect plan(tower, 20).joints[1..].map(joint => joint.offset) != offsets[1..]

  tower.tacks = offsets.map(offset => some(offset))
  tower.tacks[0] = none
  expect plan(tower, 20).joints[1..].map(joint => joint.offset) == offsets[1..]
}

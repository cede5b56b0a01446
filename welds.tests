// Plans for towers that are partly welded.

import random
import ./brute_force { combinations }
import ./ringfit { plan }
import ./samples { oval_pair, two_slopes, warp, welded_tower }
import ./survey
import ./tower { Problem, Tower }

test "a welded joint is judged where it is, though another offset would pass" {
  crossed = plan(Tower { ..oval_pair(2000), welds: [3] })
  expect crossed.turns == [0, 3] and crossed.joints[0].step.predicted == 4000
  expect crossed.verdict == :cannot_pass and crossed.failures == [:step(0)]

  lined_up = plan(Tower { ..oval_pair(2000), welds: [6] })
  expect lined_up.turns == [0, 6] and lined_up.joints[0].step.predicted == 0
  expect lined_up.verdict == :passes
}

test "a weld that isn't at a mark is refused" {
  expect plan(Tower { ..oval_pair(2000), welds: [each(12, -1)] }) fails :bad_weld(0)
  expect Problem.bad_weld(0).message() == "joint 0: its welded offset isn't a mark of the circle"
}

test "the other joints are chosen around a weld, and the door's ring stays put" {
  (door, turns) = each((0, [0, 2, 8]), (1, [10, 0, 6]), (2, [4, 6, 0]))
  made = plan(Tower { ..two_slopes(), welds: [2, none], door })
  expect made.turns == turns and made.lean.predicted <= 5 and made.verdict == :passes
}

test "with every joint welded, the plan checks the shop's own turns" {
  made = plan(Tower { ..two_slopes(), welds: [2, 0] })
  expect made.turns == [0, 2, 2] and (made.lean.predicted - 6000).abs() <= 5 and made.lean_mark == 2
  expect made.verdict == :cannot_pass and made.failures == [:lean]
}

test "rings can't pass if the only turnings that would do so break a weld" {
  expect plan(Tower { ..two_slopes(), welds: [none, 0] }).verdict == :cannot_pass
  expect plan(Tower { ..two_slopes(), welds: [none, none] }).verdict == :passes
}

fn seamed(welds: [Int?]) -> Tower {
  var tower = welded_tower(welds)
  for edit ring in tower.rings { ring.seams = [0] }
  tower.drawing.seam_separation = 45_000
  tower
}

test "a weld that leaves two seams too close is refused, since it must be cut" {
  expect plan(seamed([1])) fails :welded_seams_clash(0)
  expect plan(seamed([none, 11])) fails :welded_seams_clash(1)
  expect plan(seamed([2])).verdict == :passes
  expect Problem.welded_seams_clash(0).message()
    == "joint 0: it's welded with two seams too close, so the weld must be cut"
}

test "seams that no turn would part are only blamed on a weld at their own joint" {
  var tower = seamed([6, none])
  tower.rings[2].seams = List.filled_by(6, plate => i32(60_000 * plate))
  expect plan(tower) fails :seams_clash(1)
  tower.welds = [none, 1]
  expect plan(tower) fails :welded_seams_clash(1)
}

test "welding some joints as they were planned leaves a plan that's as good" (seed: u32) {
  var rng = random.new(seed)
  var tower = samples.rolled_tower(edit rng, 1 + rng.below(4), 8 + rng.below(5))
  tower.door = rng.below(tower.rings.size)
  tower.drawing.lean = i32(1 + rng.below(8000))
  before = plan(tower)

  for joint in before.joints {
    tower.welds.push(if rng.below(2) == 0 { joint.offset } else { none })
  }

  after = plan(tower)
  expect after.verdict == before.verdict and after.failures == before.failures
  expect after.lean.excess() == before.lean.excess()

  tower.welds = before.joints.map(joint => some(joint.offset))
  expect plan(tower, 1) == before
}

// Every way to weld the joints that aren't welded yet.
fn ways_to_finish(tower: Tower) -> List<List<Int?>> {
  anywhere = List.filled_by(tower.marks, mark => some(mark))
  combinations(tower.welds.map(weld => if weld is none { anywhere } else { [weld] }))
}

test "a small stack passes just when some way to finish welding it does" (seed: u32) {
  var rng = random.new(seed)
  var tower = samples.rolled_tower(edit rng, 2 + rng.below(3), 8 + rng.below(3))
  tower.door = rng.below(tower.rings.size)
  (tower.drawing.lean, tower.drawing.seam_separation) = (i32(1 + rng.below(8000)), 0)
  for edit joint in tower.drawing.joints {
    joint.step = i32(3000 + rng.below(6000))
    tower.welds.push(if rng.below(2) == 0 { rng.below(tower.marks) } else { none })
  }

  made = plan(tower)
  ways = ways_to_finish(tower)
  expect ways.has(made.joints.map(joint => some(joint.offset)))

  verdicts = ways.map(welds => plan(Tower { ..tower, welds }).verdict)
  expect (made.verdict == :passes) == verdicts.has(:passes)
  expect (made.verdict == :cannot_pass) == verdicts.all(verdict => verdict == :cannot_pass)
}

// The sheet relies on this when it blames that allowance.
test "with every joint welded, `no_pass_found` means that just the bow allowance is over" (
  seed: u32,
) {
  var rng = random.new(seed), welds = List<Int?>()
  for _ in 0..rng.below(12) { welds.push(rng.below(12)) }
  var tower = welded_tower(welds)
  for edit ring in tower.rings { warp(edit ring.top, 1, rng.below(18_000), rng.below(360)) }

  width = each(1, 2000)
  lean = plan(tower).lean
  without_allowance = lean.predicted + survey.of_tower(tower).lean.uncertainty
  with_allowance = lean.predicted + lean.uncertainty
  for tolerance in [
    1,
    without_allowance - 1,
    without_allowance,
    with_allowance - 1,
    with_allowance,
  ] {
    if tolerance == 0 { continue }  // A drawing can't ask for that.
    tower.drawing.lean = i32(tolerance)
    expect (plan(tower, width).verdict == :no_pass_found)
      == (without_allowance <= tolerance < with_allowance)
  }
}

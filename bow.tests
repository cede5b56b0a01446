// The bow that a plan gives. solid_rings.tests also compares it with the solid model.

import ./report { Plan }
import ./ringfit { plan }
import ./samples { cone, perfect_part, plain_tower, radius, warp, welded_tower }
import ./tower { Tower }

fn is_near(length: Int, expected: Int) -> Bool { (length - expected).abs() <= 5 + expected / 1000 }

fn has_bow(made: Plan, distance: Int, joints: [Int]) -> Bool {
  made.bow is some(bow) and is_near(bow.distance, distance) and joints.has(bow.joint)
}

// Three welded rings. Ring 0's top tips the stack, and ring 1's top tips it back by `rise`.
fn kinked(rise: Int) -> Tower {
  var tower = welded_tower([0, 0])
  warp(edit tower.rings[0].top, 1, 2000, 0)
  warp(edit tower.rings[1].top, 1, rise, 180)
  tower
}

test "a stack that doesn't lean can still bow, and passes" {
  made = plan(kinked(4000))
  expect is_near(made.lean.predicted, 0) and has_bow(made, 3000, [1]) and made.verdict == :passes
}

test "the bow is measured from the line to the top, and not from the upright" {
  made = plan(kinked(0))
  expect is_near(made.lean.predicted, 6000) and has_bow(made, 2000, [0])
  expect made.failures == [:lean]
}

test "a joint inside a measured part is skipped" {
  var part = perfect_part(1, 2)
  warp(edit part.top, 1, 4000, 180)
  part.shift.x = 6000
  made = plan(Tower { ..kinked(4000), parts: [part] })
  expect is_near(made.lean.predicted, 0) and has_bow(made, 0, [0]) and made.verdict == :passes
}

test "with no joint to count, there's no bow" {
  expect plan(plain_tower(1)).bow is none
  expect plan(Tower { ..kinked(4000), parts: [perfect_part(0, 2)] }).bow is none
}

// 35 rings whose tops are all 2 mm high.
fn sloping_tops() -> Tower {
  var tower = plain_tower(35)
  for edit ring in tower.rings { warp(edit ring.top, 1, 2000, 0) }
  tower.drawing.lean = 10_000
  tower
}

test "wedges that all face one way bow far, and ones that alternate hardly do" {
  expect has_bow(plan(Tower { ..sloping_tops(), welds: List.filled(34, 0) }), 459_048, [16, 17])

  welds = List.filled_by(34, at => some(if at % 2 == 0 { 6 } else { 0 }))
  made = plan(Tower { ..sloping_tops(), welds })
  expect is_near(made.lean.predicted, 3000) and made.verdict == :passes
  expect made.bow is some(bow) and is_near(bow.distance, 2829)
}

test "the bow is that of the stack as planned, whichever ring has the door" {
  free = sloping_tops()
  made = plan(free)
  expect made.verdict == :passes and made.bow is not none

  welded = Tower { ..free, welds: made.joints.map(joint => some(joint.offset)) }
  door = each(0, 17, 34)
  expect plan(Tower { ..free, door }).bow == made.bow
  expect plan(Tower { ..welded, door }).bow == made.bow
}

test "a stack that curls right over bows by no more than the width of its curl" {
  // Each ring bends it by 0.019 radians, so 331 of them make a hoop that's 10.53 m across.
  var ring = cone(12, radius, radius, 100_000)
  warp(edit ring.bottom, 1, 19_000, 0)
  warp(edit ring.top, 1, -19_000, 0)
  count = each(165, 166, 250, 331, 500)
  tower = Tower { ..welded_tower(List.filled(count - 1, 0)), rings: List.filled(count, ring) }
  expect plan(tower).bow is some(bow) and 1_000_000 < bow.distance < 10_530_000
}

test "a stack that's tacked together has its bow too" {
  made = plan(Tower { ..kinked(4000), welds: [], tacks: [0, 5] })
  expect made.turns == [0, 0, 5] and made.verdict == :passes
  expect is_near(made.lean.predicted, 0) and has_bow(made, 3000, [1])
}

test "a part's shift bows the stack at the joint on top of it" {
  var tower = Tower { ..welded_tower([2, none]), parts: [perfect_part(0, 1)] }
  tower.parts[0].shift.y = 3000
  warp(edit tower.rings[2].bottom, 1, 2000, 0)
  made = plan(tower)
  expect made.turns == [0, 2, 9] and has_bow(made, 3000, [1])
}

test "a part's figures replace its rings' lean and bow, however much they disagree" {
  var tower = welded_tower([0])
  for edit ring in tower.rings { warp(edit ring.bottom, 1, 2000, 0) }
  by_rings = plan(tower)
  expect is_near(by_rings.lean.predicted, 9000) and has_bow(by_rings, 1500, [0])
  expect by_rings.verdict == :cannot_pass

  by_part = plan(Tower { ..tower, parts: [perfect_part(0, 1)] })
  expect is_near(by_part.lean.predicted, 0) and by_part.bow is none and by_part.verdict == :passes
}

// Plans for towers with joints that are only tacked.

import ./ringfit { plan }
import ./samples { perfect_part, welded_tower }
import ./tower { BadPart, Problem, Tower }

// Flawless rings that aren't welded. There's an entry in `tacks` for each joint.
fn tacked_tower(tacks: [Int?]) -> Tower {
  Tower { ..welded_tower(List.filled(tacks.size, none)), welds: [], tacks }
}

test "a tack that isn't at a mark is refused" {
  expect plan(tacked_tower([none, each(12, -1)])) fails :bad_tack(1)
  expect Problem.bad_tack(1).message() == "joint 1: its tacked offset isn't a mark of the circle"
}

test "a joint that's both tacked and welded is refused, even at the same offset" {
  var tower = tacked_tower([none, each(0, 5)])
  tower.welds = [none, 0]
  expect plan(tower) fails :tacked_and_welded(1)
  expect Problem.tacked_and_welded(1).message() == "joint 1: it's given as both tacked and welded"

  tower.welds = [0, none]
  expect plan(tower).verdict == :passes
}

test "a tacked joint doesn't count as welded inside a part" {
  tower = Tower { ..tacked_tower([0, none]), parts: [perfect_part(0, 1)] }
  expect plan(tower) fails :bad_part(BadPart { number: 0, fault: :not_welded })
}

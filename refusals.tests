// Which refusal is given, and in what words, when several things are wrong with a tower.

import ./ringfit { plan }
import ./samples { perfect_part, plain_tower, radius, warp, welded_tower }
import ./tower { Tower }

fn refusal(tower: Tower) -> Text? {
  _ = plan(tower) catch problem { return problem.message() }
  none
}

test "a ring's radius, seam and uncertainty are refused in that order, before any ring's slope" {
  var tower = plain_tower(3)
  warp(edit tower.rings[0].bottom, 1, 30_000, 0)
  tower.rings[1].top[4].radius = 0
  tower.rings[1].seams = [360_000]
  tower.rings[1].uncertainty.height = -1
  expect refusal(tower) == "ring 1: every radius has to be above zero"

  tower.rings[1].top[4].radius = radius
  expect refusal(tower) == "ring 1: a seam has to be at 0 or more, and under 360 degrees"
  tower.rings[1].seams = []
  expect refusal(tower) == "ring 1: an uncertainty has to be from 0 to 1% of the radius"
  tower.rings[1].uncertainty.height = 0
  expect refusal(tower) == "ring 0: a rim slopes by more than 1 in 100"
}

test "a part's radius is refused before a ring's slope, and its own slope after" {
  var tower = Tower { ..welded_tower([0, none]), parts: [perfect_part(0, 1)] }
  warp(edit tower.rings[2].bottom, 1, 30_000, 0)
  tower.parts[0].top[4].radius = 0
  expect refusal(tower) == "part 0: every radius has to be above zero"

  tower.parts[0].top[4].radius = radius
  warp(edit tower.parts[0].bottom, 1, 30_000, 0)
  expect refusal(tower) == "ring 2: a rim slopes by more than 1 in 100"
  warp(edit tower.rings[2].bottom, 1, -30_000, 0)
  expect refusal(tower) == "part 0: a rim slopes by more than 1 in 100"
}

test "a part's welds come before its readings, and those before its uncertainties" {
  var tower = Tower { ..plain_tower(2), parts: [perfect_part(0, 1)] }
  tower.parts[0].top.truncate(11)
  tower.parts[0].bottom[4].radius = 0
  tower.parts[0].uncertainty.radius = -1
  tower.parts[0].shift.uncertainty = -1
  expect refusal(tower) == "part 0: a joint inside it isn't welded"

  tower.welds = [0]
  expect refusal(tower) == "part 0: each rim needs one reading for each mark"
  tower.parts[0].top = perfect_part(0, 1).top
  expect refusal(tower) == "part 0: every radius has to be above zero"
  tower.parts[0].bottom[4].radius = radius
  expect refusal(tower) == "part 0: an uncertainty has to be from 0 to 1% of the radius"
  tower.parts[0].uncertainty.radius = 0
  expect refusal(tower) == "part 0: its shift's uncertainty has to be from 0 to 1% of its height"
}

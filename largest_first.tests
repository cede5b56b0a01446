import random
import ./brute_force { all_picks, turns_of }
import ./choices { for_tower }
import ./samples
import ./survey

test "it makes each stack once, and drops the one that leans most if it lacks room" (seed: u32) {
  var rng = random.new(seed)
  (count, marks) = (1 + rng.below(5), 8 + rng.below(3))
  var tower = samples.rolled_tower(edit rng, count, marks)

  // The joints range from one choice to nearly all.
  for edit joint in tower.drawing.joints { joint.step = i32(1 + rng.below(9000)) }
  rings = survey.of_tower(tower)
  choices = for_tower(tower, rings.shapes)

  all = all_picks(choices)
  expect stacks(choices, rings.lean, marks, all.size).sorted() == all
  few = stacks(choices, rings.lean, marks, 3)
  expect few.size == min(3, all.size) and few.all(picks => all.has(picks))

  // Shares are rounded, so turning a whole stack can change its lean by a little for each ring.
  if all.size == 1 { return }
  most = stacks(choices, rings.lean, marks, all.size - 1)
  leans = all.map(picks => rings.lean.top(turns_of(picks, choices, marks)).length())
  dropped = all.find_where(picks => not most.has(picks)) else panic("one was dropped")
  expect leans.all(other => other <= leans[dropped] + 3 * count)
}

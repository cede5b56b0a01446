import random
import ./choices { for_tower }
import ./samples
import ./survey

fn lean_of(picks: [Int], choices: [List<Joint>], stack_lean: Lean, marks: Int) -> Int {
  var turns: List<Int> = [0]
  for at, pick in picks { turns.push((turns[at] + choices[at][pick].offset) % marks) }
  stack_lean.top(turns).length()
}

test "it makes each stack once, and drops the one that leans most if it lacks room" (seed: u32) {
  var rng = random.new(seed)
  (count, marks) = (1 + rng.below(5), 8 + rng.below(3))
  var tower = samples.rolled_tower(edit rng, count, marks)

  // The joints range from one choice to nearly all.
  for edit joint in tower.drawing.joints { joint.step = i32(1 + rng.below(9000)) }
  rings = survey.of_tower(tower)
  choices = for_tower(tower, rings.shapes)

  var all: List<List<Int>> = [[]]
  for joints in choices {
    all = all.flat_map(picks => List.filled_by(joints.size, pick => picks + [pick]))
  }

  expect stacks(choices, rings.lean, marks, all.size).sorted() == all
  few = stacks(choices, rings.lean, marks, 3)
  expect few.size == min(3, all.size) and few.all(picks => all.has(picks))

  // Shares are rounded, so turning a whole stack can change its lean by a little for each ring.
  if all.size == 1 { return }
  most = stacks(choices, rings.lean, marks, all.size - 1)
  leans = all.map(picks => lean_of(picks, choices, rings.lean, marks))
  dropped = all.find_where(picks => not most.has(picks)) else panic("one was dropped")
  expect leans.all(other => other <= leans[dropped] + 3 * count)
}

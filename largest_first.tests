import random
import ./brute_force { all_picks, turns_of }
import ./choices { for_tower }
import ./samples
import ./survey

// How far each run of rings that turn as one moves the top, from the bottom up.
fn run_lengths(choices: [List<Joint>], stack_lean: Lean, marks: Int) -> List<Int> {
  var sums = List<Shift>()
  for ring, turn in turns_of(List.filled(choices.size, 0), choices, marks) {
    if ring == 0 or choices[ring - 1].size > 1 { sums.push(Shift {}) }
    sums[sums.size - 1] = sums[sums.size - 1].plus(stack_lean.shares[ring][turn])
  }

  sums.map(sum => sum.length())
}

// The run between these two joints has only one turn, once those on each side of it are placed.
fn leaves_one_turn(below: [Joint], above: [Joint], marks: Int) -> Bool {
  sums = below.flat_map(lower => above.map(upper => (lower.offset + upper.offset) % marks))
  Set.of(sums).size == sums.size
}

// If the smallest runs each have only one turn, the beam is full before they're placed, and it has
// to drop a stack without them. This is how far they can move the top, which is most often 0.
fn unseen_length(choices: [List<Joint>], stack_lean: Lean, marks: Int) -> Int {
  lengths = run_lengths(choices, stack_lean, marks)
  between = choices.filter(joints => joints.size > 1)
  var total = 0
  for run in List.filled_by(lengths.size, run => run).sorted_by(run => lengths[run]) {
    if run == 0 or run == between.size { break }
    if not leaves_one_turn(between[run - 1], between[run], marks) { break }
    total += lengths[run]
  }

  total
}

fn expect_each_stack_and_the_worst_dropped(seed: u32) {
  var rng = random.new(seed)
  (count, marks) = (1 + rng.below(5), 8 + rng.below(3))
  var tower = samples.rolled_tower(edit rng, count, marks)

  // The joints range from one choice to nearly all.
  for edit joint in tower.drawing.joints { joint.step = i32(1 + rng.below(9000)) }
  rings = survey.of_tower(tower)
  choices = for_tower(tower, rings.shapes)

  all = all_picks(choices)
  expect stacks(choices, rings.lean, marks, all.size).sorted() == all
  few = stacks(choices, rings.lean, marks, 3)
  expect few.size == min(3, all.size) and few.all(picks => all.has(picks))

  // Shares are rounded, so turning a whole stack can change its lean by a little for each ring.
  if all.size == 1 { return }
  most = stacks(choices, rings.lean, marks, all.size - 1)
  leans = all.map(picks => rings.lean.top(turns_of(picks, choices, marks)).length())
  dropped = all.find_where(picks => not most.has(picks)) else panic("one was dropped")
  unseen = unseen_length(choices, rings.lean, marks)
  expect leans.all(other => other <= leans[dropped] + 3 * count + 2 * unseen)
}

test "it makes each stack once, and drops the one that leans most if it lacks room" (seed: u32) {
  expect_each_stack_and_the_worst_dropped(seed)
}

test "a beam that's full before the smallest ring is placed drops a stack that leans nearly most" {
  expect_each_stack_and_the_worst_dropped(2_501_032_291)
}

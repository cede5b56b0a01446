import random { Rng }
import ./body
import ./brute_force { all_picks, turns_of }
import ./choices
import ./lean
import ./samples
import ./shape

// What a search is given.
data Job { choices: List<List<Joint>>, stack_lean: Lean, marks: Int }

fn job(edit rng: Rng, ring_count: Size, marks: Size, step_tolerance: i32) -> Job {
  var tower = samples.rolled_tower(edit rng, ring_count, marks)
  for edit tolerance in tower.drawing.joints { tolerance.step = step_tolerance }
  circle = shape.directions(marks)
  shapes = tower.rings.map(ring => shape.fit(ring, :ring(0), circle))
  stack_lean = lean.of_stack(shapes, body.of_tower(tower), circle, 1 + rng.below(8000))
  Job { choices: choices.for_tower(tower, shapes), stack_lean, marks }
}

fn Job.solve(self, width: Int) -> Found { find(@choices, @stack_lean, @marks, width) }

fn Job.search(self, width: Int) -> Search {
  Search { choices: @choices, lean: @stack_lean, marks: @marks, width }
}

fn Job.turns(self, picks: [Int]) -> List<Int> { turns_of(picks, @choices, @marks) }

fn Job.top(self, picks: [Int]) -> Shift { @stack_lean.top(@turns(picks)) }

// The lean's excess, and the whole cost.
fn Job.rate(self, picks: [Int]) -> (Int, F64) {
  distance = @top(picks).length()
  var cost = @stack_lean.estimate(distance, 0).cost()
  for at, pick in picks { cost += @choices[at][pick].cost() }
  (@stack_lean.estimate(distance, @stack_lean.bow_allowance(@turns(picks))).excess(), cost)
}

fn Job.best_by_trying_all(self) -> (Int, F64) {
  all_picks(@choices).map(picks => @rate(picks)).min() else panic("every joint has a choice")
}

// No stack would pass, even with no bow allowance.
fn Job.is_hopeless(self) -> Bool {
  not all_picks(@choices).any(picks => @stack_lean.estimate(@top(picks).length(), 0).passes())
}

test "a search with room for everything finds the best stack" (seed: u32) {
  var rng = random.new(seed)
  small = job(edit rng, 1 + rng.below(5), 8 + rng.below(6), 4000)
  found = small.solve(30_000)
  (excess, cost) = small.rate(found.picks)
  (least_excess, least_cost) = small.best_by_trying_all()
  expect excess == least_excess and cost <= least_cost * (1.0 + 1e-12)
  expect found.passes == (excess == 0) and found.is_hopeless == small.is_hopeless()
}

test "a narrow search only gives up hope when there's none" (seed: u32) {
  var rng = random.new(seed)
  small = job(edit rng, 5, 8 + rng.below(5), 4000)
  is_hopeless = small.is_hopeless()
  for width in [1, 2, 5] {
    found = small.solve(width)
    expect not found.is_hopeless or is_hopeless
    expect small.rate(found.picks) <= small.rate([0; 4])
  }
}

test "near copies don't crowd out the stacks that pass" {
  // Each joint only fits in two narrow windows, half a turn apart.
  var rng = random.new(each(0..20))
  var tight = job(edit rng, 10, 180, 1300)

  // The bottom ring is given just the share that cancels the others in one stack.
  tight.stack_lean.shares[0][0] = Shift {}
  top = tight.top(tight.choices.map(joints => rng.below(joints.size)))
  tight.stack_lean.shares[0][0] = Shift { x: -top.x, y: -top.y }
  tight.stack_lean.tolerance = 1000
  expect tight.rate(tight.solve(200).picks).0 == 0
}

test "a stack that the quick search doesn't pass gets the full one" {
  var rng = random.new(each(0..3))
  var tight = job(edit rng, 5, 1200, 9000)
  expect tight.search(4).beam_width(:quick, 1) == 2

  // No lean is within this, so the plan is whatever the full search makes.
  tight.stack_lean.tolerance = 1
  expect tight.solve(4) == tight.search(4).attempt(:full)
}

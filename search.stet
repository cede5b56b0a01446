// Picks one choice for each joint, so that the rings' shares of the lean cancel.
//
// That's a kind of subset sum, so no quick method is exact. This file decides which searches run,
// and when. From the top down:
// - `find` makes a quick attempt if there are very many choices, and a full one unless that passes.
// - `attempt` improves the stack of cheapest joints. If that settles nothing, it starts afresh.
// - `improve` runs sweeps (sweep.stet), from coarse to fine.

part sweep, search_proofs

import ./choices { picked }
import ./joint { Joint, turns_from_bottom }
import ./largest_first
import ./lean { Lean, Shift, is_within }

// How many times finer each early sweep is than the one before.
const refinement = 3

// Each sweep of all the choices starts from a better stack, but few gain anything after these.
const max_fine_sweeps = 4

// A quick sweep narrows its beam by the number of times that it has this many choices in all.
const quick_choices = 2000

pub data Found {
  // For each joint, a position in its choices.
  picks: List<Int>,
  // These picks bring the lean within tolerance.
  passes: Bool,
  // No picks at all do that, even with no bow allowance.
  is_hopeless: Bool,
}

type Search { choices: [List<Joint>], lean: read Lean, marks: Int, width: Int }

// A full beam is as wide as the caller allows. A quick one is narrower if it has many choices.
type Pace = quick | full

// `width` is the most partial stacks to keep at each joint. Each joint's cheapest choice has to be
// its first.
pub fn find(choices: [List<Joint>], lean: Lean, marks: Int, width: Int) -> Found {
  require lean.shares.size == choices.size + 1, width > 0
  claim not (result.is_hopeless and can_pass(choices, lean, marks))

  search = Search { choices, lean, marks, width }

  // Loose joints on a fine circle have so many choices that a full attempt can take a minute, just
  // to shave micrometers from a lean that already passes.
  if search.is_quick_narrower() {
    quick = search.attempt(:quick)
    if quick.passes { return quick }
  }

  search.attempt(:full)
}

fn Search.attempt(self, pace: Pace) -> Found {
  claim not (result.is_hopeless and can_pass(@choices, @lean, @marks))

  var best = @cheapest_joints()
  var is_hopeless = @improve(pace, edit best)

  // The sweeps may be stuck on a stack that no small change improves.
  if not best.passes() and not is_hopeless {
    fresh = @fresh_start(pace)
    if fresh.score.beats(best.score) {
      best = fresh

      // These sweeps are quick even in a full attempt. The fresh start has settled the large
      // shares, and a second round at the full width would about double the longest searches.
      is_hopeless = @improve(:quick, edit best)
    }
  }

  passes = best.passes()
  Found { picks: best.picks, passes, is_hopeless }
}

// Replaces `best` with any better stack that its sweeps find. Returns true if they show that no
// stack passes.
fn Search.improve(self, pace: Pace, edit best: Stack) -> Bool {
  claim not (result and can_pass(@choices, @lean, @marks))

  // On a fine marking circle, near copies of one stack would crowd all the others out of the beam.
  // So the first sweeps only try choices that are far apart, and later ones fill in between.
  var spacing = @marks / refinement, is_hopeless = false
  while spacing > 1 {
    _ = @sweep(spacing, @beam_width(pace, spacing), edit best)
    spacing /= refinement
  }

  for _ in 0..max_fine_sweeps {
    before = best.score
    bound = @sweep(1, @beam_width(pace, 1), edit best)
    if not best.passes() and bound.excess > 0 { is_hopeless = true }
    if not best.score.beats(before) or not bound.beats(best.score) { break }
  }

  is_hopeless
}

// How many partial stacks to keep when the choices that are tried are `spacing` marks apart.
fn Search.beam_width(self, pace: Pace, spacing: Int) -> Int {
  if pace is :full { return @width }
  tried = @choices.sum(joints => min(joints.size, @marks / spacing))
  @width.ceil_div(max(tried / quick_choices, 1))
}

// If it isn't, a quick attempt would be just the same as a full one.
fn Search.is_quick_narrower(self) -> Bool { @beam_width(:quick, 1) < @beam_width(:full, 1) }

fn Search.cheapest_joints(self) -> Stack {
  picks = List.filled(@choices.size, 0)
  @stack(picks, @rests(picks)[0].cost)
}

// The best of the stacks that come from turning the largest shares first.
fn Search.fresh_start(self, pace: Pace) -> Stack {
  stacks = largest_first.stacks(@choices, @lean, @marks, @beam_width(pace, 1)).map(picks => {
    @stack(picks, picked(@choices, picks).map(joint => joint.cost()).sum())
  })

  stacks.min_by(stack => (stack.score.excess, stack.score.cost)) else panic("a beam isn't empty")
}

data Stack { picks: List<Int>, bow_allowance: Int, score: Score }

fn Stack.passes(self) -> Bool { @score.excess <= 0 }

// Lower is better. No saving in cost makes up for a lean that's further over its tolerance.
data Score { excess: Int, cost: F64 }

fn Score.beats(self, other: Score) -> Bool {
  @excess < other.excess or (@excess == other.excess and @cost < other.cost)
}

// The bow allowance is left out of the cost. A bound can't count it, and so would never rule out a
// stack that only ties with the best.
fn Search.score(self, distance: Int, joints_cost: F64, bow_allowance: Int = 0) -> Score {
  claim (result.excess <= 0) == (distance + bow_allowance <= @lean.tolerance - @lean.uncertainty)

  Score {
    excess: @lean.estimate(distance, bow_allowance).excess(),
    cost: joints_cost + @lean.estimate(distance, 0).cost(),
  }
}

// The stack that these picks make, with the lean that a plan of it would report.
fn Search.stack(self, take picks: List<Int>, joints_cost: F64) -> Stack {
  turns = turns_from_bottom(picked(@choices, picks), @marks)
  bow_allowance = @lean.bow_allowance(turns)
  Stack {
    picks,
    bow_allowance,
    score: @score(@lean.top(turns).length(), joints_cost, bow_allowance),
  }
}

// With ring `at` at this turn, and the shares up to its own adding up to (x, y), some choices for
// the joints above it bring the lean within tolerance.
pub spec fn can_finish(
  choices: [List<Joint>],
  lean: Lean,
  marks: Int,
  at: Int,
  turn: Int,
  x: Int,
  y: Int,
) -> Bool {
  decreases choices.size - at

  if not 0 <= at < choices.size { return lean.allows(x, y) }
  any joint in choices[at] {
    next = next_turn(turn, joint.offset, marks)
    share = lean.share(at + 1, next)
    can_finish(choices, lean, marks, at + 1, next, x + share.x, y + share.y)
  }
}

pub spec fn next_turn(turn: Int, offset: Int, marks: Int) -> Int {
  if turn + offset < marks { turn + offset } else { turn + offset - marks }
}

// Some choice for each joint brings the lean within tolerance.
pub spec fn can_pass(choices: [List<Joint>], lean: Lean, marks: Int) -> Bool {
  can_finish(choices, lean, marks, 0, 0, lean.share(0, 0).x, lean.share(0, 0).y)
}

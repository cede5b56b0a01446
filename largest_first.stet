// Looks for stacks that lean little, by turning the rings in order of their shares of the lean,
// largest first.
//
// A sweep of the main search gets stuck where a few large shares only cancel if they all turn at
// once, since the good rings between them fill its beam with near copies of the best stack so far.
// This beam search settles the large shares first, wherever they are in the tower, and leaves the
// small ones to trim what remains. It ignores the joints' costs and the bow allowance.

import ./joint { Joint }
import ./lean { Lean, Shift }

// Rings that turn as one, because each joint between them has only one choice.
data Run {
  first: Int,
  // The sum of their shares, for each turn of the first.
  shares: List<Shift>,
}

data Partial {
  // The turn of each run. Those that aren't placed yet have 0.
  turns: List<Int>,
  // The sum of the shares of those that are.
  shift: Shift,
}

// A turn for the run that's being placed, in one of the partial stacks.
data Candidate {
  parent: Int,
  turn: Int,
  // The least that the sum could be once the next run is placed too.
  miss: F64,
}

// Up to `width` stacks, each of which has a position in its choices for each joint.
pub fn stacks(choices: [List<Joint>], lean: Lean, marks: Int, width: Int) -> List<List<Int>> {
  runs = runs_of(choices, lean, marks)
  order = List.filled_by(runs.size, at => at).sorted_by(at => -runs[at].length())

  // Turning the whole stack changes nothing, so the largest needn't turn.
  start = Partial { turns: List.filled(runs.size, 0), shift: runs[order[0]].shares[0] }
  var partials: List<Partial> = [start]
  for count in 1..order.size {
    at = order[count]
    next_length = if order.get(count + 1) is some(next) { runs[next].length() } else { 0.0 }

    // A run's turn only has to suit the nearest that's placed on each side of it.
    below = order[..count].filter(placed => placed < at).max()
    above = order[..count].filter(placed => placed > at).min()
    limits = [below, above].filter_map(placed => limit(choices, runs, try placed, at, marks))

    var beam = Heap<Candidate>()
    for parent, partial in partials {
      for turn, share in runs[at].shares {
        miss = (rough_length(partial.shift.plus(share)) - next_length).abs()
        is_full = beam.size == width
        if is_full and beam.peek() is some(worst) and worst.miss <= miss { continue }
        if not limits.all(limit => limit.allows(partial, turn)) { continue }
        if is_full { beam.pop(is_worse) }
        beam.push(Candidate { parent, turn, miss }, is_worse)
      }
    }

    partials = beam.unordered().map(kept => partials[kept.parent].placing(runs, at, kept.turn))
  }

  partials.map(whole => picks_for(whole.turns, choices, marks))
}

fn is_worse(a: Candidate, b: Candidate) -> Bool { a.miss > b.miss }

// It's quicker than `Shift.length`, and only guides the search.
fn rough_length(shift: Shift) -> F64 { (F64(shift.x).powi(2) + F64(shift.y).powi(2)).sqrt() }

fn Run.length(self) -> F64 { rough_length(@shares[0]) }

fn runs_of(choices: [List<Joint>], lean: Lean, marks: Int) -> List<Run> {
  var runs: List<Run> = [Run { first: 0, shares: lean.shares[0] }], twist = 0
  for at, joints in choices {
    shares = lean.shares[at + 1]
    if joints is [only] {
      twist = only.turn_above(twist, marks)
      edit sums = runs[runs.size - 1].shares
      for turn in 0..marks { sums[turn] = sums[turn].plus(shares[(turn + twist) % marks]) }
    } else {
      runs.push(Run { first: at + 1, shares })
      twist = 0
    }
  }

  runs
}

fn Partial.placing(self, runs: [Run], at: Int, turn: Int) -> Partial {
  var turns = copy @turns
  turns[at] = turn
  Partial { turns, shift: @shift.plus(runs[at].shares[turn]) }
}

// How a run that's placed limits the turn of another, through the joints between them.
data Limit {
  placed: Int,
  is_below: Bool,
  // For each number of steps, whether the upper run can be turned that much further than the lower.
  is_reachable: List<Bool>,
}

// It's none if the joints are loose enough to allow every turn.
fn limit(choices: [List<Joint>], runs: [Run], placed: Int, other: Int, marks: Int) -> Limit? {
  var is_reachable = List.filled_by(marks, steps => steps == 0)
  for joints in choices[runs[min(placed, other)].first..runs[max(placed, other)].first] {
    // Two sets of marks that are this large overlap however they're turned.
    if is_reachable.count(is_so => is_so) + joints.size > marks { return none }

    var next = List.filled(marks, false)
    for steps, is_so in is_reachable {
      if not is_so { continue }
      for joint in joints { next[joint.turn_above(steps, marks)] = true }
    }

    is_reachable = next
  }

  Limit { placed, is_below: placed < other, is_reachable }
}

fn Limit.allows(self, partial: Partial, turn: Int) -> Bool {
  further = turn - partial.turns[@placed]
  steps = if @is_below { further } else { -further }
  @is_reachable[steps.floor_mod(@is_reachable.size)]
}

// The picks that give each run its turn.
fn picks_for(turns: [Int], choices: [List<Joint>], marks: Int) -> List<Int> {
  var picks = List<Int>(), run = 0, turn = turns[0]
  for joints in choices {
    var pick = 0
    if joints.size > 1 {
      run += 1
      pick = joints.find_where(joint => joint.turn_above(turn, marks) == turns[run])
        else panic("a run is only placed where the joints allow")
    }

    picks.push(pick)
    turn = joints[pick].turn_above(turn, marks)
  }

  picks
}

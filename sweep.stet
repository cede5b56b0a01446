// One sweep of the search, which is a beam search.
//
// A sweep goes up the tower, where the shares get smaller, trying every choice at each joint on top
// of the most promising partial stacks. It rates a partial stack by finishing it with the joints of
// the best stack so far, and so each one that it keeps is also a candidate for the answer.
//
// A stack's bow allowance is slow to work out. So a partial stack is rated as if it had the best
// stack's, and only gets its own when it may replace that stack.

part of search

// The lowest rings of a stack.
data Partial {
  // The turn of the highest of them.
  turn: Int,
  // The sum of their shares of the lean.
  shift: Shift,
  // The sum of their joints' costs.
  cost: F64,
}

// How a partial stack was made: from which one in the beam below, and by which choice.
data Link { parent: Int, pick: Int }

data Candidate {
  partial: Partial,
  link: Link,
  // What it scores when it's finished like the best stack, if it has the same bow allowance.
  score: Score,
  // No way of finishing it beats this.
  bound: Score,
}

// What's known of the rings above some ring.
data Rest {
  // Their shares of the lean with the best stack's joints, for each turn of that ring.
  shifts: List<Shift>,
  // The cost of those joints.
  cost: F64,
  // The furthest that they could move the top, with any joints.
  reach: Int,
  // The least that any joints could cost.
  least_cost: F64,
}

// Goes up the tower once, and replaces `best` with any better stack that it finds. It tries
// choices that are `spacing` marks apart, and returns a score that can't be beaten by any stack of
// those which it didn't rule out, even with no bow allowance.
fn Search.sweep(self, spacing: Int, width: Int, edit best: Stack) -> Score {
  claim if (old best).passes() { best.passes() }

  // A stack that passes is never lost without a trace.
  claim if spacing == 1 and can_pass(@choices, @lean, @marks) {
    best.passes() or result.excess <= 0
  }

  guide = best.picks
  rests = @rests(guide)
  var partials: List<Partial> = [Partial { turn: 0, shift: @lean.shares[0][0], cost: 0.0 }]
  var links = List<List<Link>>()
  var beam = Beam { width }

  for at in 0..@choices.size {
    // If a stack passes, then one has been found, or the beam holds its lower part or admits that
    // it may have dropped it.
    invariant if spacing == 1 and can_pass(@choices, @lean, @marks) {
      best.passes()
        or beam.dropped.excess <= 0
        or any partial in partials { @has_hope(at, partial) }
    }

    @fill_beam(edit beam, partials, at, spacing, rests, best)
    kept = beam.kept.unordered()
    @try_finishing(kept, links, guide[at + 1..], rests[at + 1].cost, edit best)

    partials = kept.map(candidate => candidate.partial)
    links.push(kept.map(candidate => candidate.link))
    beam.kept.clear()
  }

  @best_without_allowance(partials, beam.dropped)
}

// For each ring, what's above it if these picks are made.
fn Search.rests(self, picks: [Int]) -> List<Rest> {
  require picks.size == @choices.size
  claim @are_rests(result)

  nothing = Rest { shifts: List.filled(@marks, Shift {}), cost: 0.0, reach: 0, least_cost: 0.0 }
  var rests = List.filled(picks.size + 1, nothing)
  for at, pick in reverse picks {
    joint = @choices[at][pick]
    shares = @lean.shares[at + 1]
    above = rests[at + 1]
    longest = shares.map(share => share.length()).max() else panic("a circle has marks")
    rests[at] = Rest {
      shifts: List.filled_by(@marks, turn => {
        next = joint.turn_above(turn, @marks)
        shares[next].plus(above.shifts[next])
      }),
      cost: above.cost + joint.cost(),
      reach: above.reach + longest,
      least_cost: above.least_cost + @choices[at][0].cost(),
    }
  }

  rests
}

// Tries the choices for joint `at` on top of each partial stack, and offers the beam those that
// might go on to beat `best`. It's inline because as a call it takes 8% more instructions.
inline fn Search.fill_beam(
  self,
  edit beam: Beam,
  partials: [Partial],
  at: Int,
  spacing: Int,
  rests: [Rest],
  best: Stack,
) {
  proved require @are_rests(rests) and 0 <= at < @choices.size
  claim beam.dropped.excess <= old beam.dropped.excess
  claim if spacing == 1 and any partial in partials { @has_hope(at, partial) } {
    best.passes() or @holds_hope(at + 1, beam)
  }

  joints = @choices[at]
  costs = joints.map(joint => joint.cost())
  picks = @spaced_out(joints, spacing)
  shares = @lean.shares[at + 1]
  rest = rests[at + 1]
  for parent, below in partials {
    invariant if spacing == 1 and any done in 0..parent { @has_hope(at, partials[done]) } {
      best.passes() or @holds_hope(at + 1, beam)
    }

    spec had_hope = best.passes() or @holds_hope(at + 1, beam)
    proof finish_is_near(self, rests, at, below.turn, below.shift.x, below.shift.y)
    for tried, pick in picks {
      invariant if had_hope
          or any done in 0..tried { @leads_on(at, below, joints[picks[done]].offset) } {
        best.passes() or @holds_hope(at + 1, beam)
      }

      cost = below.cost + costs[pick]

      // The choices after this one cost even more.
      if not @score(0, cost + rest.least_cost).beats(best.score) { break }

      turn = joints[pick].turn_above(below.turn, @marks)
      shift = below.shift.plus(shares[turn])
      bound = @score(max(shift.length() - rest.reach, 0), cost + rest.least_cost)
      spec is_hopeful = @leads_on(at, below, joints[pick].offset)
      proof finish_is_near(self, rests, at + 1, turn, shift.x, shift.y)
      prove if is_hopeful { bound.excess <= 0 }
      if not bound.beats(best.score) { continue }

      link = Link { parent, pick }
      score = @score(shift.plus(rest.shifts[turn]).length(), cost + rest.cost, best.bow_allowance)
      beam.offer(Candidate { partial: Partial { turn, shift, cost }, link, score, bound })
    }
  }
}

// Finishes the promising candidates with these picks for the joints above them, and replaces `best`
// with any that's better.
fn Search.try_finishing(
  self,
  candidates: [Candidate],
  links: [List<Link>],
  picks_above: [Int],
  cost_above: F64,
  edit best: Stack,
) {
  claim if (old best).passes() { best.passes() }

  for candidate in candidates {
    // A whole stack won't be seen again, so it's tried if it could win by a smaller allowance.
    hoped_for = if picks_above.is_empty() { candidate.bound } else { candidate.score }
    if not hoped_for.beats(best.score) { continue }

    picks = picks_up_to(candidate.link, links) + picks_above
    stack = @stack(picks, candidate.partial.cost + cost_above)
    if stack.score.beats(best.score) { best = stack }
  }
}

// The best of `others` and of what these whole stacks would score with no bow allowance.
fn Search.best_without_allowance(self, wholes: [Partial], others: Score) -> Score {
  claim result.excess <= others.excess
  claim every whole in wholes {
    if @lean.allows(whole.shift.x, whole.shift.y) { result.excess <= 0 }
  }

  var best = others
  for whole in wholes {
    score = @score(whole.shift.length(), whole.cost)
    if score.beats(best) { best = score }
  }

  best
}

// The positions of the cheapest choices whose offsets are at least `spacing` apart, in order.
fn Search.spaced_out(self, joints: [Joint], spacing: Int) -> List<Int> {
  claim every pick in result { 0 <= pick < joints.size }
  claim if spacing == 1 {
    every joint in joints {
      any pick in result { joints[pick].offset == joint.offset }
    }
  }

  var picks = List<Int>(), is_covered = List.filled(@marks, false)
  for pick, joint in joints {
    invariant if spacing == 1 {
      every offset, covered in is_covered {
        if covered {
          any picked in picks { joints[picked].offset == offset }
        }
      }
    }

    if is_covered[joint.offset] { continue }
    picks.push(pick)
    for near in 1 - spacing..spacing { is_covered[(joint.offset + near).floor_mod(@marks)] = true }
  }

  picks
}

// Follows a link down to the bottom joint.
fn picks_up_to(last: Link, links: [List<Link>]) -> List<Int> {
  var picks: List<Int> = [last.pick], parent = last.parent
  for level in reverse links {
    picks.push(level[parent].pick)
    parent = level[parent].parent
  }

  picks.reversed()
}

// The candidates with the best scores.
type Beam {
  width: Int,
  kept: Heap<Candidate> = Heap(),
  // The best bound of any that there was no room for.
  dropped: Score = Score { excess: Int.max_value(), cost: 0.0 },
}

fn Beam.offer(edit self, candidate: Candidate) {
  // Whatever isn't kept leaves its bound in `dropped`.
  claim @dropped.excess <= old @dropped.excess
  claim @accounts_for(candidate) and every kept in (old self).kept.items() { @accounts_for(kept) }

  if @kept.size < @width { return @kept.push(candidate, is_worse) }

  is_kept = @kept.peek() is some(worst) and is_worse(worst, candidate)
  loser = if is_kept { @kept.replace_first(candidate, is_worse) } else { candidate }
  if loser.bound.beats(@dropped) { @dropped = loser.bound }
}

fn is_worse(a: Candidate, b: Candidate) -> Bool { b.score.beats(a.score) }

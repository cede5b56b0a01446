// Why the search never gives up hope on a stack that could pass.
//
// A sweep only discards a partial stack that's too far out for the rings above it to bring back,
// or one that it has no room for, and it remembers that it did the second.

part of search

spec fn Search.has_hope(self, at: Int, partial: Partial) -> Bool {
  can_finish(@choices, @lean, @marks, at, partial.turn, partial.shift.x, partial.shift.y)
}

// There's still hope once joint `at` is made at this offset.
spec fn Search.leads_on(self, at: Int, below: Partial, offset: Int) -> Bool {
  next = next_turn(below.turn, offset, @marks)
  share = @lean.share(at + 1, next)
  can_finish(
    @choices,
    @lean,
    @marks,
    at + 1,
    next,
    below.shift.x + share.x,
    below.shift.y + share.y,
  )
}

// The beam has a stack up to ring `at` that can go on to pass, or admits that it may have lost one.
spec fn Search.holds_hope(self, at: Int, beam: Beam) -> Bool {
  beam.dropped.excess <= 0
    or any kept in beam.kept.items() { kept.bound.excess <= 0 and @has_hope(at, kept.partial) }
}

spec fn Beam.accounts_for(self, candidate: Candidate) -> Bool {
  @dropped.excess <= candidate.bound.excess
    or any kept in @kept.items() { identical(kept, candidate) }
}

// No turn of this ring moves the top further than `distance`.
spec fn Search.reaches(self, ring: Int, distance: Int) -> Bool {
  distance >= 0
    and 0 <= ring < @lean.shares.size
    and every share in @lean.shares[ring] { is_within(share.x, share.y, distance) }
}

spec fn Rest.is_nothing(self) -> Bool {
  @reach == 0 and every shift in @shifts { shift.x == 0 and shift.y == 0 }
}

spec fn Search.are_rests(self, rests: [Rest]) -> Bool {
  rests.size == @choices.size + 1
    and rests[@choices.size].is_nothing()
    and every at in 0..@choices.size { @reaches(at + 1, rests[at].reach - rests[at + 1].reach) }
}

// A stack that can go on to pass is within the reach of the rings above it.
proof fn finish_is_near(search: Search, rests: [Rest], at: Int, turn: Int, x: Int, y: Int) {
  require search.are_rests(rests), 0 <= at <= search.choices.size
  decreases search.choices.size - at

  spec room = search.lean.tolerance - search.lean.uncertainty
  claim if can_finish(search.choices, search.lean, search.marks, at, turn, x, y) {
    room >= 0 and is_within(x, y, room + rests[at].reach)
  }

  if at == search.choices.size { return }
  prove every joint in search.choices[at] {
    next = next_turn(turn, joint.offset, search.marks)
    share = search.lean.share(at + 1, next)
    if can_finish(
      search.choices,
      search.lean,
      search.marks,
      at + 1,
      next,
      x + share.x,
      y + share.y,
    ) {
      room >= 0 and is_within(x, y, room + rests[at].reach)
    }
  } by {
    next = next_turn(turn, joint.offset, search.marks)
    share = search.lean.share(at + 1, next)
    finish_is_near(search, rests, at + 1, next, x + share.x, y + share.y)
    triangle(
      x,
      y,
      share.x,
      share.y,
      room + rests[at + 1].reach,
      rests[at].reach - rests[at + 1].reach,
    )
  }
}

// If a move of at most `step` ends within `distance`, it began within their sum.
proof fn triangle(x: Int, y: Int, dx: Int, dy: Int, distance: Int, step: Int) {
  claim if is_within(x + dx, y + dy, distance) and is_within(dx, dy, step) {
    is_within(x, y, distance + step)
  }

  if is_within(x + dx, y + dy, distance) and is_within(dx, dy, step) {
    cauchy_schwarz(x + dx, y + dy, -dx, -dy, distance, step)
  }
}

proof fn cauchy_schwarz(a: Int, b: Int, c: Int, d: Int, r: Int, s: Int) {
  require is_within(a, b, r), is_within(c, d, s)
  claim a * c + b * d <= r * s

  dot = a * c + b * d
  cross = a * d - b * c

  // Lagrange's identity, which shows that the square of `dot` is at most that of r times s.
  prove dot * dot + cross * cross == (a * a + b * b) * (c * c + d * d)
  mul_monotonic(a * a + b * b, r * r, c * c + d * d)
  mul_monotonic(c * c + d * d, s * s, r * r)
  root_is_monotonic(dot, r * s)
}

proof fn root_is_monotonic(a: Int, b: Int) {
  require b >= 0, a * a <= b * b
  claim a <= b
}

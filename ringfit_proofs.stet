// Why a turning that would pass is among those that the search is given.

part of ringfit

// If the rings can pass, then every joint that may be picked passes, and so can the search.
proof fn a_pass_is_offered(tower: Tower, rings: Survey, choices: [List<Joint>], turns: [Int]) {
  require are_choices(choices, tower, rings.shapes), rings.would_pass(tower, turns)
  claim every joints in choices {
    every joint in joints { joint.overs() == 0 }
  }

  claim search.can_pass(choices, rings.lean, tower.marks)

  prove every at, joints in choices {
    every joint in joints { joint.overs() == 0 }
  } by {
    an_offset_is_offered(tower, rings, choices, turns, at)
  }

  the_rest_is_offered(tower, rings, choices, turns, 0)
}

proof fn an_offset_is_offered(
  tower: Tower,
  rings: Survey,
  choices: [List<Joint>],
  turns: [Int],
  at: Int,
) {
  require are_choices(choices, tower, rings.shapes), rings.would_pass(tower, turns)
  require 0 <= at < choices.size

  spec offset = (turns[at + 1] - turns[at]).floor_mod(tower.marks)
  claim every joint in choices[at] { joint.overs() == 0 }
  claim any joint in choices[at] { joint.offset == offset }

  seams.only_the_offset_matters(
    tower.rings[at].seams,
    turns[at],
    tower.rings[at + 1].seams,
    turns[at + 1],
    tower.marks,
    tower.drawing.seam_separation,
  )
}

// The search can finish the part of the turning that's below joint `at`.
proof fn the_rest_is_offered(
  tower: Tower,
  rings: Survey,
  choices: [List<Joint>],
  turns: [Int],
  at: Int,
) {
  require are_choices(choices, tower, rings.shapes), rings.would_pass(tower, turns)
  require 0 <= at <= choices.size
  decreases choices.size - at

  spec relative = lean.from_bottom(turns, tower.marks)
  spec below = rings.lean.sum(relative, at + 1)
  claim search.can_finish(choices, rings.lean, tower.marks, at, relative[at], below.x, below.y)

  if at == choices.size { return }
  an_offset_is_offered(tower, rings, choices, turns, at)
  the_rest_is_offered(tower, rings, choices, turns, at + 1)
}

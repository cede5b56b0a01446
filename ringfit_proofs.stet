// Why a turning that would pass is among those that the search is given.

part of ringfit

// If the rings can pass, then every joint that may be picked passes, and so can the search.
proof fn a_pass_is_offered(tower: Tower, rings: Survey, options: [List<Joint>], turns: [Int]) {
  require are_options(options, tower, rings.shapes), rings.would_pass(tower, turns)
  claim every joints in options {
    every joint in joints { joint.overs() == 0 }
  }

  claim search.can_pass(options, rings.lean, tower.marks)

  prove every at, joints in options {
    every joint in joints { joint.overs() == 0 }
  } by {
    an_offset_is_offered(tower, rings, options, turns, at)
  }

  the_rest_is_offered(tower, rings, options, turns, 0)
}

proof fn an_offset_is_offered(
  tower: Tower,
  rings: Survey,
  options: [List<Joint>],
  turns: [Int],
  at: Int,
) {
  require are_options(options, tower, rings.shapes), rings.would_pass(tower, turns)
  require 0 <= at < options.size

  spec offset = (turns[at + 1] - turns[at]).floor_mod(tower.marks)
  claim every joint in options[at] { joint.overs() == 0 }
  claim any joint in options[at] { joint.offset == offset }

  seams.only_the_offset_matters(
    tower.rings[at].seams,
    turns[at],
    tower.rings[at + 1].seams,
    turns[at + 1],
    tower.marks,
    tower.drawing.seam_separation,
  )
}

// The search can finish the part of the turning that's below joint `at`.
proof fn the_rest_is_offered(
  tower: Tower,
  rings: Survey,
  options: [List<Joint>],
  turns: [Int],
  at: Int,
) {
  require are_options(options, tower, rings.shapes), rings.would_pass(tower, turns)
  require 0 <= at <= options.size
  decreases options.size - at

  spec relative = lean.from_bottom(turns, tower.marks)
  spec below = rings.lean.sum(relative, at + 1)
  claim search.can_finish(options, rings.lean, tower.marks, at, relative[at], below.x, below.y)

  if at == options.size { return }
  an_offset_is_offered(tower, rings, options, turns, at)
  the_rest_is_offered(tower, rings, options, turns, at + 1)
}

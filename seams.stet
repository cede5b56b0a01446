// Keeps the weld seams of neighboring rings apart.
//
// A step of the marking circle needn't be a whole number of thousandths of a degree, so angles are
// multiplied by the number of marks here. That way nothing is rounded.

import ./tower { full_circle }

// The rule: with each ring turned by its number of steps, every seam of one is at least
// `separation` from every seam of the other, whichever way around it's measured.
pub spec fn are_apart(
  lower: [i32],
  lower_turn: Int,
  upper: [i32],
  upper_turn: Int,
  marks: Int,
  separation: Int,
) -> Bool {
  every below in lower {
    every above in upper {
      is_apart(
        (above * marks + upper_turn * 360_000) - (below * marks + lower_turn * 360_000),
        360_000 * marks,
        separation * marks,
      )
    }
  }
}

spec fn is_apart(angle: Int, circle: Int, separation: Int) -> Bool {
  circle > 0 and separation <= angle.floor_mod(circle) <= circle - separation
}

// Whether the upper ring may be turned `offset` steps further than the lower one.
pub fn allow(lower: [i32], upper: [i32], offset: Int, marks: Int, separation: Int) -> Bool {
  require marks > 0
  claim result == are_apart(lower, 0, upper, offset, marks, separation)

  circle = full_circle * marks
  lower.all(below => upper.all(above => {
    angle = ((Int(above) - below) * marks + offset * full_circle).floor_mod(circle)
    min(angle, circle - angle) >= separation * marks
  }))
}

// Only the difference between two rings' turns matters.
pub proof fn only_the_offset_matters(
  lower: [i32],
  lower_turn: Int,
  upper: [i32],
  upper_turn: Int,
  marks: Int,
  separation: Int,
) {
  require 0 <= lower_turn < marks, 0 <= upper_turn < marks
  claim are_apart(lower, lower_turn, upper, upper_turn, marks, separation)
    == are_apart(lower, 0, upper, (upper_turn - lower_turn).floor_mod(marks), marks, separation)

  spec offset = (upper_turn - lower_turn).floor_mod(marks)
  spec circle = 360_000 * marks

  // The two angles between a pair of seams are the same, or differ by a whole circle.
  prove every below in lower {
    every above in upper {
      ((above * marks + upper_turn * 360_000) - (below * marks + lower_turn * 360_000)).floor_mod(
        circle
      ) == ((above * marks + offset * 360_000) - below * marks).floor_mod(circle)
    }
  }
}

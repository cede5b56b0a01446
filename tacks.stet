// Chooses the joints around the tacks that fit.
//
// Unlike a weld, a tack can be broken. So it limits the plan, but never shows that the rings can't
// pass.

import ./choices { picked }
import ./joint { Joint }
import ./lean { Lean }
import ./search
import ./tower { Tower }

pub data Chosen {
  joints: List<Joint>,
  // It was shown that no choices bring the lean within tolerance, even with every tack broken.
  is_lean_hopeless: Bool,
}

// `choices` are the ways to make each joint as though none were tacked. They all keep their seams
// apart, so a tack that doesn't isn't among them.
pub fn choose_around(tower: Tower, choices: [List<Joint>], lean: Lean, width: Int) -> Chosen {
  claim result.joints.size == choices.size
  claim every at, chosen in result.joints {
    choices[at].has(chosen) and every joint in choices[at] {
      if joint.overs() == 0 and tower.tack(at) == joint.offset { chosen.offset == joint.offset }
    }
  }

  claim not (result.is_lean_hopeless and search.can_pass(choices, lean, tower.marks))

  kept = List.filled_by(choices.size, at => fitting(choices[at], tower.tack(at)))
  if kept.all(joint => joint is none) { return choose(choices, lean, tower.marks, width) }

  narrowed =
    List.filled_by(choices.size, at => if kept[at] is some(joint) { [joint] } else { choices[at] })
  var chosen = choose(narrowed, lean, tower.marks, width)

  // A joint that fails settles the verdict, and so saves the second search.
  chosen.is_lean_hopeless = chosen.is_lean_hopeless
    and chosen.joints.all(joint => joint.failure_count() == 0)
    and search.find(choices, lean, tower.marks, width).is_hopeless
  chosen
}

// The joint as it's tacked, if that's one of its choices and passes.
fn fitting(choices: [Joint], tack: Int?) -> Joint? {
  offset = try tack
  choices.first_where(joint => joint.offset == offset and joint.failure_count() == 0)
}

fn choose(choices: [List<Joint>], lean: Lean, marks: Int, width: Int) -> Chosen {
  found = search.find(choices, lean, marks, width)
  Chosen { joints: picked(choices, found.picks), is_lean_hopeless: found.is_hopeless }
}

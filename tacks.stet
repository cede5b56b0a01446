// Chooses the joints around the tacks that fit.
//
// Unlike a weld, a tack can be broken. So it limits the plan, but never shows that the rings can't
// pass.

import ./joint { Joint }
import ./lean { Lean }
import ./search
import ./tower { Tower }

pub data Chosen {
  joints: List<Joint>,
  // It was shown that no options bring the lean within tolerance, even with every tack broken.
  is_lean_hopeless: Bool,
}

// `options` are the ways to make each joint as though none were tacked. They all keep their seams
// apart, so a tack that doesn't isn't among them.
pub fn choose_around(tower: Tower, options: [List<Joint>], lean: Lean, width: Int) -> Chosen {
  claim result.joints.size == options.size
  claim every at, chosen in result.joints {
    options[at].has(chosen) and every joint in options[at] {
      if joint.overs() == 0 and tower.tack(at) == joint.offset { chosen.offset == joint.offset }
    }
  }

  claim not (result.is_lean_hopeless and search.can_pass(options, lean, tower.marks))

  kept = List.filled_by(options.size, at => fitting(options[at], tower.tack(at)))
  if kept.all(joint => joint is none) { return choose(options, lean, tower.marks, width) }

  narrowed =
    List.filled_by(options.size, at => if kept[at] is some(joint) { [joint] } else { options[at] })
  var chosen = choose(narrowed, lean, tower.marks, width)

  // A joint that fails settles the verdict, and so saves the second search.
  chosen.is_lean_hopeless = chosen.is_lean_hopeless
    and chosen.joints.all(joint => joint.failure_count() == 0)
    and search.find(options, lean, tower.marks, width).is_hopeless
  chosen
}

// The joint as it's tacked, if that's one of its options and passes.
fn fitting(options: [Joint], tack: Int?) -> Joint? {
  offset = try tack
  options.first_where(joint => joint.offset == offset and joint.failure_count() == 0)
}

fn choose(options: [List<Joint>], lean: Lean, marks: Int, width: Int) -> Chosen {
  found = search.find(options, lean, marks, width)
  joints = List.filled_by(options.size, at => options[at][found.picks[at]])
  Chosen { joints, is_lean_hopeless: found.is_hopeless }
}

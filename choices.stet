// Lists each joint's choices, which are the ways in which it may be made.
//
// A joint only depends on the difference between its two rings' turns, so each can be chosen
// without harming another. That's why no joint is any further over its tolerances to help the lean.

import ./joint { Joint, meet, misfits }
import ./seams
import ./shape { Shape }
import ./tower { Problem, Tower }

// There's a shape for each of the tower's rings.
pub spec fn are_shapes_of(shapes: [Shape], tower: Tower) -> Bool {
  shapes.size == tower.rings.size
    and tower.drawing.joints.size == tower.rings.size - 1
    and tower.marks > 0
    and every shape in shapes {
      shape.bottom.edge.has_marks(tower.marks) and shape.top.edge.has_marks(tower.marks)
    }
}

// Joint `at` isn't welded, or is welded at this offset.
pub spec fn keeps_weld(tower: Tower, at: Int, offset: Int) -> Bool {
  if 0 <= at < tower.welds.size and tower.welds[at] is some(welded) { offset == welded }
}

// At this offset, joint `at` keeps any weld that it has, and its seams are far enough apart.
pub spec fn is_allowed(tower: Tower, at: Int, offset: Int) -> Bool {
  0 <= at < tower.rings.size - 1
    and keeps_weld(tower, at, offset)
    and seams.are_apart(
      tower.rings[at].seams,
      0,
      tower.rings[at + 1].seams,
      offset,
      tower.marks,
      tower.drawing.seam_separation,
    )
}

// No offset is allowed.
pub spec fn seams_clash(tower: Tower, at: Int) -> Bool {
  every offset in 0..tower.marks { not is_allowed(tower, at, offset) }
}

// It's a true prediction for joint `at`, at an offset that's allowed.
pub spec fn is_sound(joint: Joint, tower: Tower, shapes: [Shape], at: Int) -> Bool {
  0 <= at < min(shapes.size - 1, tower.drawing.joints.size)
    and is_allowed(tower, at, joint.offset)
    and joint.describes(shapes[at].top.edge, shapes[at + 1].bottom.edge, tower.drawing.joints[at])
}

// How many tolerances joint `at` would fail at this offset.
pub spec fn failures_at(tower: Tower, shapes: [Shape], at: Int, offset: Int) -> Int {
  if not 0 <= at < min(shapes.size - 1, tower.drawing.joints.size) { return 0 }
  misfits(shapes[at].top.edge, shapes[at + 1].bottom.edge, offset, tower.drawing.joints[at])
}

// No offset that's allowed would fail fewer tolerances than this joint does.
pub spec fn fails_least(joint: Joint, tower: Tower, shapes: [Shape], at: Int) -> Bool {
  joint.overs() == failures_at(tower, shapes, at, joint.offset) and every offset in 0..tower.marks {
    if is_allowed(tower, at, offset) { joint.overs() <= failures_at(tower, shapes, at, offset) }
  }
}

// No way to make the joint that's allowed, and fails as few tolerances, is less far over them.
pub spec fn is_least_over(joint: Joint, tower: Tower, shapes: [Shape], at: Int) -> Bool {
  every other: Joint {
    if is_sound(other, tower, shapes, at) and other.overs() <= joint.overs() {
      joint.overshoot() <= other.overshoot()
    }
  }
}

// These joints have every offset that's allowed and fails nothing.
pub spec fn has_every_pass(joints: [Joint], tower: Tower, shapes: [Shape], at: Int) -> Bool {
  every offset in 0..tower.marks {
    if is_allowed(tower, at, offset) and failures_at(tower, shapes, at, offset) == 0 {
      any joint in joints { joint.offset == offset }
    }
  }
}

// It's one of the tower's joints, and there's no way to make it.
pub spec fn is_stuck(tower: Tower, at: Int) -> Bool {
  0 <= at < tower.rings.size - 1 and seams_clash(tower, at)
}

// Each joint has all of its choices that pass, and none that fails needlessly or by more than it
// must.
pub spec fn are_choices(choices: [List<Joint>], tower: Tower, shapes: [Shape]) -> Bool {
  choices.size == tower.rings.size - 1 and every at, joints in choices {
    has_every_pass(joints, tower, shapes, at) and every joint in joints {
      is_sound(joint, tower, shapes, at)
        and fails_least(joint, tower, shapes, at)
        and is_least_over(joint, tower, shapes, at)
    }
  }
}

// The choices for each joint, from the bottom up.
pub fn for_tower(tower: Tower, shapes: [Shape]) -> List<List<Joint>> fails Problem {
  proved require are_shapes_of(shapes, tower)
  claim if succeeds { are_choices(result, tower, shapes) }
  claim if fails {
    (fails :seams_clash(at) and is_stuck(tower, at) and tower.weld(at) is none)
      or (fails :welded_seams_clash(at) and is_stuck(tower, at) and tower.weld(at) is not none)
  }

  var choices = List<List<Joint>>()
  for at in 0..shapes.size - 1 { choices.push(for_joint(tower, shapes, at)) }
  choices
}

// `picks` has a position in its choices for each joint.
pub fn picked(choices: [List<Joint>], picks: [Int]) -> List<Joint> {
  List.filled_by(choices.size, at => choices[at][picks[at]])
}

// The ways to make joint `at` that are allowed, and fail as few tolerances as any that are.
// Of those, it's just the ones with the least excess. They're in order of cost, cheapest first.
pub fn for_joint(tower: Tower, shapes: [Shape], at: Int) -> List<Joint> fails Problem {
  proved require are_shapes_of(shapes, tower) and 0 <= at < shapes.size - 1
  claim fails == seams_clash(tower, at)
  claim if fails and tower.weld(at) is none { fails :seams_clash(named) and named == at }
  claim if fails and tower.weld(at) is not none { fails :welded_seams_clash(named) and named == at }
  claim if succeeds {
    every joint in result { is_sound(joint, tower, shapes, at) }
  }

  claim if succeeds {
    every joint in result { fails_least(joint, tower, shapes, at) }
  }

  claim if succeeds {
    every joint in result { is_least_over(joint, tower, shapes, at) }
  }

  claim if succeeds { has_every_pass(result, tower, shapes, at) }

  weld = tower.weld(at)
  var joints = List<Joint>()
  for offset in 0..Int(tower.marks) {
    invariant every joint in joints { is_sound(joint, tower, shapes, at) }
    invariant every joint in joints {
      joint.overs() == failures_at(tower, shapes, at, joint.offset)
    }

    invariant every tried in 0..offset {
      if is_allowed(tower, at, tried) {
        any joint in joints { joint.offset == tried }
      }
    }

    if weld is some(welded) and offset != welded { continue }
    if seams.allow(
      tower.rings[at].seams,
      tower.rings[at + 1].seams,
      offset,
      tower.marks,
      tower.drawing.seam_separation,
    ) {
      joints.push(predict(tower, shapes, at, offset))
    }
  }

  if joints.is_empty() and weld is not none { fail :welded_seams_clash(at) }
  if joints.is_empty() { fail :seams_clash(at) }
  spec all = joints
  keep_least_failing(edit joints)
  prove every joint in joints { is_least_over(joint, tower, shapes, at) } by {
    beats_every_offset(joint, all, tower, shapes, at)
  }

  joints.sort_by(joint => joint.cost())
  joints
}

// Keeps those that fail the fewest tolerances, and of them, those with the least excess.
fn keep_least_failing(edit joints: List<Joint>) {
  claim every kept in joints { (old joints).has(kept) and is_best_of(kept, old joints) }
  claim every joint in old joints {
    if joint.overs() == 0 { joints.has(joint) }
  }

  fewest = joints.map(joint => joint.failure_count()).min() else return
  joints.retain(joint => joint.failure_count() == fewest)
  least = joints.map(joint => joint.excess()).min() else return
  joints.retain(joint => joint.excess() == least)
}

spec fn is_best_of(joint: Joint, joints: [Joint]) -> Bool {
  every other in joints {
    joint.overs() < other.overs()
      or (joint.overs() == other.overs() and joint.overshoot() <= other.overshoot())
  }
}

// It's enough to compare a joint with one prediction for each offset.
proof fn beats_every_offset(best: Joint, joints: [Joint], tower: Tower, shapes: [Shape], at: Int) {
  require are_shapes_of(shapes, tower), is_best_of(best, joints)
  require every joint in joints { is_sound(joint, tower, shapes, at) }
  require every offset in 0..tower.marks {
    if is_allowed(tower, at, offset) {
      any joint in joints { joint.offset == offset }
    }
  }

  claim is_least_over(best, tower, shapes, at)
}

fn predict(tower: Tower, shapes: [Shape], at: Int, offset: Int) -> Joint {
  proved require are_shapes_of(shapes, tower) and 0 <= at < shapes.size - 1
  proved require 0 <= offset < tower.marks

  meet(shapes[at].top.edge, shapes[at + 1].bottom.edge, offset, tower.drawing.joints[at])
}

// Chooses how to turn the measured rings of a wind tower, so that their errors cancel and their
// weld seams stay apart.

part ringfit_proofs

import ./choices { are_choices }
import ./joint { Joint }
import ./lean
import ./report { Plan }
import ./seams
import ./search
import ./shape { Shape }
import ./survey { Survey }
import ./tacks { Chosen }
import ./tower { Problem, Tower }

// A good `search_width` to begin with.
export const default_search_width = 2000

// Chooses a turn for each ring that keeps any welds and the tacks that fit, and predicts the stack
// that results. A stack that's out of tolerance still gets a plan, so look at its verdict.
//
// `search_width` is the most partial stacks to keep at each joint. Time and memory grow with it,
// and a wider search may settle a verdict of `no_pass_found`, if some joint is still free to turn.
export fn plan(tower: Tower, search_width: Int = default_search_width) -> Plan fails Problem {
  // Every ring turns by whole steps, and the joints are the ones that those turns make.
  claim if succeeds {
    result.turns.size == tower.rings.size
      and result.joints.size == tower.rings.size - 1
      and (every turn in result.turns { 0 <= turn < tower.marks })
      and every at, joint in result.joints {
        joint.offset == (result.turns[at + 1] - result.turns[at]).floor_mod(tower.marks)
      }
  }

  // Readings that no real ring could give, because its rims would meet or cross, get no plan.
  claim if succeeds {
    every ring in tower.rings { ring.is_upright() }
  }

  // Nor does a circle that's too coarse to show an oval.
  claim if succeeds { tower.marks >= 8 }

  // The ring with the door never turns. With no door, the bottom ring doesn't.
  claim if succeeds and tower.door is some(door) { result.turns[door] == 0 }
  claim if succeeds and tower.door is none { result.turns[0] == 0 }

  // Rings that are welded together turn as one, whatever the verdict.
  claim if succeeds {
    every at, weld in tower.welds {
      if weld is some(offset) {
        result.joints[at].offset == offset
          and result.turns[at + 1] == (result.turns[at] + offset).floor_mod(tower.marks)
      }
    }
  }

  // A tack is kept if its seams are apart and its step and gap pass, whatever the verdict.
  claim if succeeds {
    survey.of_tower(tower) returns rings and every at, tack in tower.tacks {
      if tack is some(offset)
          and choices.is_allowed(tower, at, offset)
          and choices.failures_at(tower, rings.shapes, at, offset) == 0 {
        result.joints[at].offset == offset
      }
    }
  }

  // Neighboring seams stay apart, whatever the verdict.
  claim if succeeds {
    every at in 0..tower.rings.size - 1 {
      seams.are_apart(
        tower.rings[at].seams,
        result.turns[at],
        tower.rings[at + 1].seams,
        result.turns[at + 1],
        tower.marks,
        tower.drawing.seam_separation,
      )
    }
  }

  // It passes exactly when everything is within the drawing's tolerance, with its uncertainty.
  claim if succeeds {
    (result.verdict is :passes)
      == (result.lean.predicted + result.lean.uncertainty <= tower.drawing.lean
        and every at, joint in result.joints {
          joint.step.predicted + joint.step.uncertainty <= tower.drawing.joints[at].step
            and joint.gap.predicted + joint.gap.uncertainty <= tower.drawing.joints[at].gap
        })
  }

  // The failures are just what's out of the drawing's tolerance.
  claim if succeeds {
    report.are_failures_of(result.failures, result.joints, result.lean)
      and result.lean.tolerance == tower.drawing.lean
      and every at, joint in result.joints {
        joint.step.tolerance == tower.drawing.joints[at].step
          and joint.gap.tolerance == tower.drawing.joints[at].gap
      }
  }

  // Each joint's numbers are those of the two rims that meet there, and no offset that keeps its
  // seams apart, and any weld that it has, would fail fewer tolerances.
  claim if succeeds {
    survey.of_tower(tower) returns rings and every at, joint in result.joints {
      choices.is_sound(joint, tower, rings.shapes, at)
        and choices.fails_least(joint, tower, rings.shapes, at)
    }
  }

  // A joint that must fail is never made to look like more rework than it needs.
  claim if succeeds {
    survey.of_tower(tower) returns rings
      and every at, joint in result.joints { choices.is_least_over(joint, tower, rings.shapes, at) }
  }

  // The lean is that of these rings, turned as the plan says.
  claim if succeeds {
    survey.of_tower(tower) returns rings
      and rings.lean.gives(lean.from_bottom(result.turns, tower.marks), result.lean)
      and result.lean.uncertainty
        == rings.lean.uncertainty
          + rings.lean.bow_allowance(lean.from_bottom(result.turns, tower.marks))
      and 0 <= result.lean_mark < tower.marks
  }

  // So is the bow. The turns are counted from the bottom ring's, so the door makes no difference.
  claim if succeeds {
    survey.of_tower(tower) returns rings
      and result.bow == rings.lean.bow(lean.from_bottom(result.turns, tower.marks))
  }

  // There's a bow exactly when some joint isn't inside a measured part, and it's at such a joint.
  claim if succeeds {
    (result.bow is none) == every at in 0..result.joints.size { tower.is_inside_part(at) }
  }

  claim if succeeds and result.bow is some(bow) {
    0 <= bow.joint < result.joints.size and not tower.is_inside_part(bow.joint)
  }

  // The harm that mustn't happen: rings are sent back for rework, though some turning would pass.
  // That includes a turning that breaks tacks.
  claim if succeeds and result.verdict is :cannot_pass {
    survey.of_tower(tower) returns rings
      and every turns: List<Int> { not rings.would_pass(tower, turns) }
  }

  // The same test is met by every plan that passes, so it isn't one that nothing could meet.
  claim if succeeds and result.verdict is :passes {
    survey.of_tower(tower) returns rings and rings.would_pass(tower, result.turns)
  }

  // Only the lean is ever left undecided.
  claim if succeeds and result.verdict is :no_pass_found {
    every failure: report.Failure { result.failures.has(failure) == (failure is :lean) }
  }

  // Once the measurements are accepted, only seams that can't be kept apart stop a plan, and the
  // refusal names such a joint, and says whether it's welded.
  claim if search_width >= 1 and survey.of_tower(tower) succeeds {
    succeeds
      or (fails :seams_clash(at) and choices.is_stuck(tower, at) and tower.weld(at) is none)
      or (fails :welded_seams_clash(at)
        and choices.is_stuck(tower, at)
        and tower.weld(at) is not none)
  }

  if search_width < 1 { fail :bad_search_width }
  measured = survey.of_tower(tower)
  spec surveyed = measured

  // It's taken apart so that the shapes, which are large, are freed before the search.
  Survey { shapes, lean: stack_lean } = take measured
  all_choices = choices.for_tower(tower, shapes)
  Chosen { joints, is_lean_hopeless } =
    tacks.choose_around(tower, all_choices, stack_lean, search_width)

  // With no door, the bottom ring stays as it is.
  made = report.of_joints(joints, stack_lean, tower.marks, tower.door else 0, is_lean_hopeless)
  prove every at in 0..joints.size {
    seams.are_apart(
      tower.rings[at].seams,
      made.turns[at],
      tower.rings[at + 1].seams,
      made.turns[at + 1],
      tower.marks,
      tower.drawing.seam_separation,
    )
  } by {
    // This spares the prover a long search.
    prove choices.is_allowed(tower, at, joints[at].offset)
    seams.only_the_offset_matters(
      tower.rings[at].seams,
      made.turns[at],
      tower.rings[at + 1].seams,
      made.turns[at + 1],
      tower.marks,
      tower.drawing.seam_separation,
    )
  }

  prove every turns: List<Int> {
    if surveyed.would_pass(tower, turns) { made.verdict is not :cannot_pass }
  } by {
    a_pass_is_offered(tower, surveyed, all_choices, turns)
  }

  prove if made.verdict is :passes { surveyed.would_pass(tower, made.turns) } by {
    prove every at, joint in joints { choices.failures_at(tower, shapes, at, joint.offset) == 0 }
  }

  made
}

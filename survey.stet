// Checks a tower's measurements, and works out all that's known of its rings before they're turned.
//
// The floating-point geometry is behind this module, and is only tested. The claims here say that
// each result comes from the right ring, and `plan`'s claims go on from there.

import ./body
import ./choices
import ./lean { Lean, from_bottom }
import ./seams
import ./shape { Shape, Vector }
import ./tower { Problem, Tower }

pub data Survey { shapes: List<Shape>, lean: Lean }

// With the rings turned like this, the welds are kept, the seams are apart, and every step, every
// gap and the lean are within tolerance. It leaves out the uncertainty that a bow adds, so it errs
// toward passing.
pub spec fn Survey.would_pass(self, tower: Tower, turns: [Int]) -> Bool {
  tower.marks > 0
    and turns.size == tower.rings.size
    and (every turn in turns { 0 <= turn < tower.marks })
    and (every at in 0..turns.size - 1 {
      offset = (turns[at + 1] - turns[at]).floor_mod(tower.marks)
      choices.failures_at(tower, @shapes, at, offset) == 0
        and choices.keeps_weld(tower, at, offset)
        and seams.are_apart(
          tower.rings[at].seams,
          turns[at],
          tower.rings[at + 1].seams,
          turns[at + 1],
          tower.marks,
          tower.drawing.seam_separation,
        )
    })
    and @lean.fits(from_bottom(turns, tower.marks))
}

pub fn of_tower(tower: Tower) -> Survey fails Problem {
  claim if succeeds {
    tower.is_valid() and choices.are_shapes_of(result.shapes, tower)
  }

  // Each shape is that of the ring in the same place, and the lean is that of those shapes.
  claim if succeeds and shape.directions(tower.marks) returns circle {
    are_fitted(result.shapes, tower, circle)
      and identical(
        result.lean,
        lean.of_stack(result.shapes, body.of_tower(tower), circle, tower.drawing.lean),
      )
  }

  claim if succeeds { result.lean.tolerance == tower.drawing.lean }
  claim if succeeds {
    every ring in tower.rings { ring.is_upright() }
  }

  tower.validate()
  circle = shape.directions(tower.marks)
  shapes = fit_rings(tower, circle)
  stack_lean = lean.of_stack(shapes, body.of_tower(tower), circle, tower.drawing.lean)
  Survey { shapes, lean: stack_lean }
}

spec fn are_fitted(shapes: [Shape], tower: Tower, circle: [Vector]) -> Bool {
  shapes.size == tower.rings.size and every at, ring in tower.rings {
    shape.fit(ring, at, circle) returns fitted and identical(shapes[at], fitted)
  }
}

fn fit_rings(tower: Tower, circle: [Vector]) -> List<Shape> fails Problem {
  proved require tower.is_valid() and circle.size == tower.marks
  claim if succeeds { choices.are_shapes_of(result, tower) }
  claim if succeeds { are_fitted(result, tower, circle) }
  claim if succeeds {
    every ring in tower.rings { ring.is_upright() }
  }

  var shapes = List<Shape>()
  for number, ring in tower.rings { shapes.push(shape.fit(ring, number, circle)) }
  shapes
}

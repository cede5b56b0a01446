// Checks a tower's measurements, and works out all that's known of its rings before they're turned.
//
// The floating-point geometry is behind this module, and is only tested. The claims here say that
// each result comes from the right ring, and `plan`'s claims go on from there.

import ./body
import ./choices
import ./lean { Lean, from_bottom }
import ./seams
import ./shape { Shape, Vector }
import ./tower { Problem, Tower }

// There's a shape for each ring. Where a part ends at one of a ring's rims, that rim is the part's.
pub data Survey { shapes: List<Shape>, lean: Lean }

// With the rings turned like this, the welds are kept, the seams are apart, and every step, every
// gap and the lean are within tolerance. It leaves out the bow allowance, so it errs toward
// passing.
pub spec fn Survey.would_pass(self, tower: Tower, turns: [Int]) -> Bool {
  tower.marks > 0
    and turns.size == tower.rings.size
    and (every turn in turns { 0 <= turn < tower.marks })
    and (every at in 0..turns.size - 1 {
      offset = (turns[at + 1] - turns[at]).floor_mod(tower.marks)
      choices.failures_at(tower, @shapes, at, offset) == 0
        and choices.keeps_weld(tower, at, offset)
        and seams.are_apart(
          tower.rings[at].seams,
          turns[at],
          tower.rings[at + 1].seams,
          turns[at + 1],
          tower.marks,
          tower.drawing.seam_separation,
        )
    })
    and @lean.fits(from_bottom(turns, tower.marks))
}

pub fn of_tower(tower: Tower) -> Survey fails Problem {
  claim if succeeds {
    tower.is_valid() and choices.are_shapes_of(result.shapes, tower)
  }

  // Each rim is that of the ring or the part in the same place, and the lean is that of those rims.
  claim if succeeds and shape.directions(tower.marks) returns circle {
    are_fitted(result.shapes, tower, circle)
      and identical(
        result.lean,
        lean.of_stack(result.shapes, body.of_tower(tower), circle, tower.drawing.lean),
      )
  }

  // The joints between two of its bodies are just those that aren't inside a part.
  claim if succeeds {
    wedges = result.lean.wedges
    (every at in 0..wedges.size - 1 {
      0 <= wedges[at].last < tower.rings.size - 1 and not tower.is_inside_part(wedges[at].last)
    })
      and if wedges.size <= 1 {
        every at in 0..tower.rings.size - 1 { tower.is_inside_part(at) }
      }
  }

  claim if succeeds { result.lean.tolerance == tower.drawing.lean }
  claim if succeeds {
    every ring in tower.rings { ring.is_upright() }
  }

  claim if succeeds {
    every part in tower.parts {
      part.as_ring().is_upright() and part.is_as_tall_as(tower.rings)
    }
  }

  tower.validate()
  circle = shape.directions(tower.marks)
  var shapes = fit_rings(tower, circle)
  use_parts(edit shapes, tower, circle)
  stack_lean = lean.of_stack(shapes, body.of_tower(tower), circle, tower.drawing.lean)

  // This comes last, since another fault in the readings says more about what to measure again.
  tower.check_part_heights()
  Survey { shapes, lean: stack_lean }
}

spec fn are_fitted(shapes: [Shape], tower: Tower, circle: [Vector]) -> Bool {
  shapes.size == tower.rings.size
    and (every at, ring in tower.rings {
      shape.fit(ring, :ring(at), circle) returns fitted
        and (identical(shapes[at].bottom, fitted.bottom)
          or any part in tower.parts { part.first == at })
        and (identical(shapes[at].top, fitted.top) or any part in tower.parts { part.last == at })
    })
    and every number in 0..tower.parts.size { has_rims_of_part(shapes, tower, number, circle) }
}

spec fn has_rims_of_part(shapes: [Shape], tower: Tower, number: Int, circle: [Vector]) -> Bool {
  part = tower.parts.get(number) else return false
  0 <= part.first < part.last < shapes.size
    and shape.fit_part(part, number, circle) returns fitted
    and identical(shapes[part.first].bottom, fitted.bottom)
    and identical(shapes[part.last].top, fitted.top)
}

spec fn are_rings_own(shapes: [Shape], tower: Tower, circle: [Vector]) -> Bool {
  shapes.size == tower.rings.size and every at, ring in tower.rings {
    shape.fit(ring, :ring(at), circle) returns fitted and identical(shapes[at], fitted)
  }
}

fn fit_rings(tower: Tower, circle: [Vector]) -> List<Shape> fails Problem {
  proved require tower.is_valid() and circle.size == tower.marks
  claim if succeeds { choices.are_shapes_of(result, tower) }
  claim if succeeds { are_rings_own(result, tower, circle) }
  claim if succeeds {
    every ring in tower.rings { ring.is_upright() }
  }

  var shapes = List<Shape>()
  for number, ring in tower.rings { shapes.push(shape.fit(ring, :ring(number), circle)) }
  shapes
}

// Replaces the rings' own rims at the two ends of each part.
fn use_parts(edit shapes: List<Shape>, tower: Tower, circle: [Vector]) fails Problem {
  proved require tower.is_valid() and circle.size == tower.marks
  proved require choices.are_shapes_of(shapes, tower) and are_rings_own(shapes, tower, circle)
  claim if succeeds {
    choices.are_shapes_of(shapes, tower) and are_fitted(shapes, tower, circle)
  }

  claim if succeeds {
    every part in tower.parts { part.as_ring().is_upright() }
  }

  for number, part in tower.parts {
    Shape { bottom, top } = take shape.fit_part(part, number, circle)
    shapes[part.first].bottom = bottom
    shapes[part.last].top = top
  }
}

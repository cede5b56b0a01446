// Groups a tower's rings into the rigid bodies that its lean is worked out from.

import ./shape { Vector }
import ./tower { Part, Tower }

// A run of rings that leans as one tall ring, from the first one's bottom rim to the last one's top
// rim. It turns with its first ring.
pub data Body {
  first: Int,
  last: Int,
  // How many steps further the last ring is turned than the first.
  twist: Int = 0,
  // From the bottom rim's axis to the top rim's, by the first ring's marks.
  shift: Vector = Vector { x: 0.0, y: 0.0 },
  // The most by which that may be wrong, in any direction.
  shift_error: F64 = 0.0,
}

pub fn alone(ring: Int) -> Body { Body { first: ring, last: ring } }

// Each measured part, and each other ring alone, from the bottom up.
pub fn of_tower(tower: Tower) -> List<Body> {
  proved require tower.is_valid()

  // No ring is left out of the lean, and none is counted twice or apart from its part.
  claim fill(result, tower.rings.size)
  claim every part in tower.parts {
    any body in result { body.spans(part) }
  }

  claim every body in result {
    body.first == body.last or any part in tower.parts { body.spans(part) }
  }

  claim end_outside_parts(result, tower, tower.rings.size)

  var bodies = List<Body>(), ring = 0
  while ring < tower.rings.size {
    invariant every part in tower.parts {
      ring <= part.first or (part.last < ring and any body in bodies { body.spans(part) })
    }

    starting = tower.parts.first_where(part => part.first == ring)
    body = if starting is some(part) { of_part(part, tower) } else { alone(ring) }
    bodies.push(body)
    ring = body.last + 1
  }

  bodies
}

// They hold the lowest `count` rings, once each and in order.
spec fn fill(bodies: [Body], count: Int) -> Bool {
  count == (if bodies.size == 0 { 0 } else { bodies[bodies.size - 1].last + 1 })
    and every at, body in bodies {
      body.first <= body.last and body.first == if at == 0 { 0 } else { bodies[at - 1].last + 1 }
    }
}

// Each of the lowest `count` rings ends a body, unless the joint on top of it is inside a part. The
// bounds on `last` show that only the highest body ends at the top.
spec fn end_outside_parts(bodies: [Body], tower: Tower, count: Int) -> Bool {
  (every at, body in bodies {
    at <= body.last <= count - bodies.size + at and not tower.is_inside_part(body.last)
  })
    and every ring in 0..count {
      tower.is_inside_part(ring) or any body in bodies { body.last == ring }
    }
}

spec fn Body.spans(self, part: Part) -> Bool { @first == part.first and @last == part.last }

fn of_part(part: Part, tower: Tower) -> Body {
  steps = tower.welds[part.first..part.last].sum(weld => weld else panic("a part is welded"))
  Body {
    first: part.first,
    last: part.last,
    twist: steps % tower.marks,
    shift: shape.shift_of(part),
    shift_error: F64(part.shift.uncertainty),
  }
}

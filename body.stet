// Groups a tower's rings into the rigid bodies that its lean is worked out from.

import ./shape { Vector }
import ./tower { Tower }

// A run of rings that leans as one tall ring, from the first one's bottom rim to the last one's top
// rim. It turns with its first ring.
pub data Body {
  first: Int,
  last: Int,
  // How many steps further the last ring is turned than the first.
  twist: Int = 0,
  // From the bottom rim's axis to the top rim's, by the first ring's marks.
  shift: Vector = Vector { x: 0.0, y: 0.0 },
  // The most by which that may be wrong, in any direction.
  shift_error: F64 = 0.0,
}

pub fn alone(ring: Int) -> Body { Body { first: ring, last: ring } }

// From the bottom up.
pub fn of_tower(tower: Tower) -> List<Body> { List.filled_by(tower.rings.size, alone) }

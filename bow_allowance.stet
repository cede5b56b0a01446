// Works out the bow allowance, which is part of the lean's uncertainty and so is judged. It isn't
// the bow itself, which is in bow.stet.
//
// The lean is the sum of the rings' shares, which treats each ring as if it stood upright. Where
// the stack has tipped, a ring's slopes act in a tipped plane, so the sum goes wrong by about the
// cube of the tilt, times the height. That's next to nothing in a straight stack, and may be
// centimeters in one that bows out and back. So it's bounded for the planned turns, since a bound
// for any turns would fail good rings.

import ./shape { Vector }
import ./wedge { Slope, Wedge }

// How the stack is tipped at some rim.
data Tilt {
  // The sum of the slopes so far, which is what the lean's shares suppose.
  sum: Vector = Vector { x: 0.0, y: 0.0 },
  // The most by which wrong readings could change that sum.
  doubt: F64 = 0.0,
  // The most by which the real tilt differs from the sum of the real slopes.
  drift: F64 = 0.0,
  // The most by which a unit of length in the rim's plane is shortened or twisted, seen from above.
  skew: F64 = 0.0,
}

// Tipping a plane skews it in proportion to how far it's tipped already, and the slope that's
// added is distorted by that skew.
fn Tilt.add(edit self, slope: Slope, direction: Vector) {
  angle = slope.measured.length() + slope.error
  @skew += angle * (@sum.length() + @doubt + @drift + angle)
  @drift += angle * @skew
  @doubt += slope.error

  turned = slope.measured.turned(direction)
  @sum = Vector { x: @sum.x + turned.x, y: @sum.y + turned.y }
}

// The most by which the top of the stack is away from the sum of the shares, in micrometers.
pub fn of_stack(wedges: [Wedge], circle: [Vector], turns: [Int]) -> F64 {
  var tilt = Tilt {}, total = 0.0
  for wedge in wedges {
    direction = circle[turns[wedge.ring]]
    tilt.add(wedge.bottom, direction)
    total += wedge.max_height * tilt.drift
    tilt.add(wedge.top, direction)

    // A center's offset is skewed, and so is the height that it gains on a sloping rim.
    total += 2.0 * wedge.off_center * tilt.skew

    // No real tilt or skew can be out by more than this, which keeps the bounds finite.
    tilt.drift = min(tilt.drift, 1.0 + tilt.sum.length() + tilt.doubt)
    tilt.skew = min(tilt.skew, 2.0)
  }

  total
}

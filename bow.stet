// Bounds the error in adding up the rings' shares of the lean.
//
// That sum treats each ring as if it stood upright. Where the stack has tipped, a ring's slopes
// act in a tipped plane, so the sum goes wrong by about the cube of the tilt, times the height.
// That's next to nothing in a straight stack, and may be centimeters in one that bows out and
// back. So it's worked out for the planned turns, since a bound for any turns would fail good
// rings.

import ./body { Body }
import ./shape { Rim, Shape, Vector, harmonic_gain }

// A rim's rise over its radius, and the most by which that may be wrong.
data Slope { measured: Vector, error: F64 }

// What one body does to the stack's tilt.
pub type Wedge {
  // The ring that it turns with, by whose marks both slopes are given.
  ring: Int,
  bottom: Slope,
  top: Slope,
  // The most that its height may be.
  height: F64,
  // The most that its shift and its two centers' distances from their axes may add up to.
  off_center: F64,
}

pub fn wedge(body: Body, shapes: [Shape], circle: [Vector]) -> Wedge {
  bottom = shapes[body.first].bottom
  top = shapes[body.last].top
  top_slope = slope(top, -1.0)
  Wedge {
    ring: body.first,
    bottom: slope(bottom, 1.0),
    top: Slope { ..top_slope, measured: top_slope.measured.turned(circle[body.twist]) },
    height: top.level - bottom.level + bottom.height_error + top.height_error,
    off_center: off_center(bottom) + off_center(top) + body.shift.length() + body.shift_error,
  }
}

// `sign` is 1 if the rim tips the stack toward its high side, and -1 if away from it.
fn slope(rim: Rim, sign: F64) -> Slope {
  rise = rim.rise.length()
  steepest = (rise + harmonic_gain * rim.height_error) / (rim.radius - rim.radius_error)
  Slope {
    measured: Vector { x: sign * rim.rise.x / rim.radius, y: sign * rim.rise.y / rim.radius },
    error: steepest - rise / rim.radius,
  }
}

fn off_center(rim: Rim) -> F64 { rim.center.length() + harmonic_gain * rim.radius_error }

// How the stack is tipped at some rim.
data Tilt {
  // The sum of the slopes so far, which is what the lean's shares suppose.
  sum: Vector = Vector { x: 0.0, y: 0.0 },
  // The most by which wrong readings could change that sum.
  doubt: F64 = 0.0,
  // The most by which the real tilt differs from the sum of the real slopes.
  drift: F64 = 0.0,
  // The most by which a unit of length in the rim's plane is shortened or twisted, seen from above.
  skew: F64 = 0.0,
}

// Tipping a plane skews it in proportion to how far it's tipped already, and the slope that's
// added is distorted by that skew.
fn Tilt.add(edit self, slope: Slope, direction: Vector) {
  angle = slope.measured.length() + slope.error
  @skew += angle * (@sum.length() + @doubt + @drift + angle)
  @drift += angle * @skew
  @doubt += slope.error

  turned = slope.measured.turned(direction)
  @sum = Vector { x: @sum.x + turned.x, y: @sum.y + turned.y }
}

// The most by which the top of the stack is away from the sum of the shares, in micrometers.
pub fn error(wedges: [Wedge], circle: [Vector], turns: [Int]) -> F64 {
  var tilt = Tilt {}, total = 0.0
  for body in wedges {
    direction = circle[turns[body.ring]]
    tilt.add(body.bottom, direction)
    total += body.height * tilt.drift
    tilt.add(body.top, direction)

    // A center's offset is skewed, and so is the height that it gains on a sloping rim.
    total += 2.0 * body.off_center * tilt.skew

    // No real tilt or skew can be out by more than this, which keeps the bounds finite.
    tilt.drift = min(tilt.drift, 1.0 + tilt.sum.length() + tilt.doubt)
    tilt.skew = min(tilt.skew, 2.0)
  }

  total
}

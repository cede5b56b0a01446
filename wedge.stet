// Sees each body as a wedge, which tips the stack at both of its rims. The bow and the bow
// allowance are both worked out from these.

import ./body { Body }
import ./shape { Rim, Shape, Vector, harmonic_gain }

// A rim's rise over its radius, and the most by which that may be wrong.
pub data Slope { measured: Vector, error: F64 }

// What one body does to the stack's tilt, and to where its center is.
pub data Wedge {
  // The ring that it turns with, by whose marks both slopes and `across` are given.
  ring: Int,
  // Its highest ring, and so the joint that's on top of it.
  last: Int,
  bottom: Slope,
  top: Slope,
  // From its bottom rim's center to its top rim's, sideways and up, as it stood to be measured.
  across: Vector,
  height: F64,
  // The most that its height may be.
  max_height: F64,
  // The most that its shift and its two centers' distances from their axes may add up to.
  off_center: F64,
}

pub fn of_body(body: Body, shapes: [Shape], circle: [Vector]) -> Wedge {
  bottom = shapes[body.first].bottom
  top = shapes[body.last].top
  top_slope = slope(top, -1.0)
  top_center = top.center.turned(circle[body.twist])
  Wedge {
    ring: body.first,
    last: body.last,
    bottom: slope(bottom, 1.0),
    top: Slope { ..top_slope, measured: top_slope.measured.turned(circle[body.twist]) },
    across: Vector {
      x: body.shift.x + top_center.x - bottom.center.x,
      y: body.shift.y + top_center.y - bottom.center.y,
    },
    height: top.level - bottom.level,
    max_height: top.level - bottom.level + bottom.height_error + top.height_error,
    off_center: off_center(bottom) + off_center(top) + body.shift.length() + body.shift_error,
  }
}

// `sign` is 1 if the rim tips the stack toward its high side, and -1 if away from it.
fn slope(rim: Rim, sign: F64) -> Slope {
  rise = rim.rise.length()
  steepest = (rise + harmonic_gain * rim.height_error) / (rim.radius - rim.radius_error)
  Slope {
    measured: Vector { x: sign * rim.rise.x / rim.radius, y: sign * rim.rise.y / rim.radius },
    error: steepest - rise / rim.radius,
  }
}

fn off_center(rim: Rim) -> F64 { rim.center.length() + harmonic_gain * rim.radius_error }

// Works out how far a stack bows, and bounds the error that this makes in adding up the rings'
// shares of the lean.
//
// That sum treats each ring as if it stood upright. Where the stack has tipped, a ring's slopes
// act in a tipped plane, so the sum goes wrong by about the cube of the tilt, times the height.
// That's next to nothing in a straight stack, and may be centimeters in one that bows out and
// back. So it's worked out for the planned turns, since a bound for any turns would fail good
// rings.

import ./body { Body }
import ./shape { Rim, Shape, Vector, harmonic_gain, nearest }

// A rim's rise over its radius, and the most by which that may be wrong.
data Slope { measured: Vector, error: F64 }

// What one body does to the stack's tilt, and to where its center is.
pub type Wedge {
  // The ring that it turns with, by whose marks both slopes and the span are given.
  ring: Int,
  // Its highest ring, and so the joint that's on top of it.
  pub readonly last: Int,
  bottom: Slope,
  top: Slope,
  // From its bottom rim's center to its top rim's, as it stood to be measured.
  span: Point,
  // The most that its height may be.
  height: F64,
  // The most that its shift and its two centers' distances from their axes may add up to.
  off_center: F64,
}

pub fn wedge(body: Body, shapes: [Shape], circle: [Vector]) -> Wedge {
  bottom = shapes[body.first].bottom
  top = shapes[body.last].top
  top_slope = slope(top, -1.0)
  top_center = top.center.turned(circle[body.twist])
  Wedge {
    ring: body.first,
    last: body.last,
    bottom: slope(bottom, 1.0),
    top: Slope { ..top_slope, measured: top_slope.measured.turned(circle[body.twist]) },
    span: Point {
      x: body.shift.x + top_center.x - bottom.center.x,
      y: body.shift.y + top_center.y - bottom.center.y,
      z: top.level - bottom.level,
    },
    height: top.level - bottom.level + bottom.height_error + top.height_error,
    off_center: off_center(bottom) + off_center(top) + body.shift.length() + body.shift_error,
  }
}

// `sign` is 1 if the rim tips the stack toward its high side, and -1 if away from it.
fn slope(rim: Rim, sign: F64) -> Slope {
  rise = rim.rise.length()
  steepest = (rise + harmonic_gain * rim.height_error) / (rim.radius - rim.radius_error)
  Slope {
    measured: Vector { x: sign * rim.rise.x / rim.radius, y: sign * rim.rise.y / rim.radius },
    error: steepest - rise / rim.radius,
  }
}

fn off_center(rim: Rim) -> F64 { rim.center.length() + harmonic_gain * rim.radius_error }

// How the stack is tipped at some rim.
data Tilt {
  // The sum of the slopes so far, which is what the lean's shares suppose.
  sum: Vector = Vector { x: 0.0, y: 0.0 },
  // The most by which wrong readings could change that sum.
  doubt: F64 = 0.0,
  // The most by which the real tilt differs from the sum of the real slopes.
  drift: F64 = 0.0,
  // The most by which a unit of length in the rim's plane is shortened or twisted, seen from above.
  skew: F64 = 0.0,
}

// Tipping a plane skews it in proportion to how far it's tipped already, and the slope that's
// added is distorted by that skew.
fn Tilt.add(edit self, slope: Slope, direction: Vector) {
  angle = slope.measured.length() + slope.error
  @skew += angle * (@sum.length() + @doubt + @drift + angle)
  @drift += angle * @skew
  @doubt += slope.error

  turned = slope.measured.turned(direction)
  @sum = Vector { x: @sum.x + turned.x, y: @sum.y + turned.y }
}

// The most by which the top of the stack is away from the sum of the shares, in micrometers.
pub fn error(wedges: [Wedge], circle: [Vector], turns: [Int]) -> F64 {
  var tilt = Tilt {}, total = 0.0
  for body in wedges {
    direction = circle[turns[body.ring]]
    tilt.add(body.bottom, direction)
    total += body.height * tilt.drift
    tilt.add(body.top, direction)

    // A center's offset is skewed, and so is the height that it gains on a sloping rim.
    total += 2.0 * body.off_center * tilt.skew

    // No real tilt or skew can be out by more than this, which keeps the bounds finite.
    tilt.drift = min(tilt.drift, 1.0 + tilt.sum.length() + tilt.doubt)
    tilt.skew = min(tilt.skew, 2.0)
  }

  total
}

// The furthest that any joint's center lies sideways from the straight line between the lowest
// rim's center and the highest's. It has no uncertainty, and isn't judged.
pub data Bow {
  // In micrometers.
  distance: Int,
  // The joint that's that far out.
  joint: Int,
}

// The bow with each ring turned as given. Only the joints between two bodies count.
pub fn of_stack(wedges: [Wedge], circle: [Vector], turns: [Int]) -> Bow? {
  claim (result is none) == (wedges.size <= 1)
  claim if result is some(bow) {
    any at in 0..wedges.size - 1 { bow.joint == wedges[at].last }
  }

  centers = top_centers(wedges, circle, turns)
  top = try centers.last()
  bows = List.filled_by(wedges.size - 1, at => {
    Bow { distance: nearest(off_line(centers[at], top)), joint: wedges[at].last }
  })

  bows.max_by(bow => bow.distance)
}

// How far a point is to one side of the line from the origin to `end`, measured level.
fn off_line(point: Point, end: Point) -> F64 {
  // A stack that curls right over has joints above or below the whole line.
  along = if point.z <= 0.0 { 0.0 } else if point.z >= end.z { 1.0 } else { point.z / end.z }
  (point.x - along * end.x).hypot(point.y - along * end.y)
}

// Where each body's top rim is centered, if the lowest rim stands level at the origin. Since the
// bow has no uncertainty to cover small-angle geometry, the bodies are stacked in three dimensions.
fn top_centers(wedges: [Wedge], circle: [Vector], turns: [Int]) -> List<Point> {
  claim result.size == wedges.size

  var centers = List<Point>(), center = Point { x: 0.0, y: 0.0, z: 0.0 }, axes = Axes {}
  for body in wedges {
    direction = circle[turns[body.ring]]
    axes.tip(body.bottom.measured.turned(direction))
    across = Vector { x: body.span.x, y: body.span.y }.turned(direction)
    center = center + axes.place(Point { x: across.x, y: across.y, z: body.span.z })
    centers.push(center)
    axes.tip(body.top.measured.turned(direction))
  }

  centers
}

// z points up.
data Point { x: F64, y: F64, z: F64 }

Point is vector

// The directions in which a tipped body's own x, y and z point.
data Axes {
  x: Point = Point { x: 1.0, y: 0.0, z: 0.0 },
  y: Point = Point { x: 0.0, y: 1.0, z: 0.0 },
  z: Point = Point { x: 0.0, y: 0.0, z: 1.0 },
}

fn Axes.place(self, own: Point) -> Point { @x * own.x + @y * own.y + @z * own.z }

// Tips them toward `slope`, about the line that's square to it, so that they don't twist.
fn Axes.tip(edit self, slope: Vector) {
  up = Point { x: slope.x, y: slope.y, z: 1.0 } * (1.0 / slope.length().hypot(1.0))
  halfway = (@place(up) + @z) * (1.0 / (1.0 + up.z))
  self = Axes { x: @x - halfway * up.x, y: @y - halfway * up.y, z: @place(up) }
}

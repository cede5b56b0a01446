// Works out the bow, which a plan reports and never judges. What a bowed stack adds to the lean's
// uncertainty is another figure, which is in bow_allowance.stet.

import ./shape { Vector, nearest }
import ./wedge { Wedge }

// The furthest that any joint's center lies sideways from the straight line between the lowest
// rim's center and the highest's. It has no uncertainty, and isn't judged.
pub data Bow {
  // In micrometers.
  distance: Int,
  // The joint that's that far out.
  joint: Int,
}

// The bow with each ring turned as given. Only the joints between two bodies count.
pub fn of_stack(wedges: [Wedge], circle: [Vector], turns: [Int]) -> Bow? {
  claim (result is none) == (wedges.size <= 1)
  claim if result is some(bow) {
    any at in 0..wedges.size - 1 { bow.joint == wedges[at].last }
  }

  centers = top_centers(wedges, circle, turns)
  top = try centers.last()
  bows = List.filled_by(wedges.size - 1, at => {
    Bow { distance: nearest(off_line(centers[at], top)), joint: wedges[at].last }
  })

  bows.max_by(bow => bow.distance)
}

// How far a point is to one side of the line from the origin to `end`, measured level.
fn off_line(point: Point, end: Point) -> F64 {
  // A stack that curls right over has joints above or below the whole line.
  along = if point.z <= 0.0 { 0.0 } else if point.z >= end.z { 1.0 } else { point.z / end.z }
  (point.x - along * end.x).hypot(point.y - along * end.y)
}

// Where each body's top rim is centered, if the lowest rim stands level at the origin. Since the
// bow has no uncertainty to cover small-angle geometry, the bodies are stacked in three dimensions.
fn top_centers(wedges: [Wedge], circle: [Vector], turns: [Int]) -> List<Point> {
  claim result.size == wedges.size

  var centers = List<Point>(), center = Point { x: 0.0, y: 0.0, z: 0.0 }, axes = Axes {}
  for wedge in wedges {
    direction = circle[turns[wedge.ring]]
    axes.tip(wedge.bottom.measured.turned(direction))
    across = wedge.across.turned(direction)
    center = center + axes.place(Point { x: across.x, y: across.y, z: wedge.height })
    centers.push(center)
    axes.tip(wedge.top.measured.turned(direction))
  }

  centers
}

// z points up.
data Point { x: F64, y: F64, z: F64 }

Point is vector

// The directions in which a tipped body's own x, y and z point.
data Axes {
  x: Point = Point { x: 1.0, y: 0.0, z: 0.0 },
  y: Point = Point { x: 0.0, y: 1.0, z: 0.0 },
  z: Point = Point { x: 0.0, y: 0.0, z: 1.0 },
}

fn Axes.place(self, own: Point) -> Point { @x * own.x + @y * own.y + @z * own.z }

// Tips them toward `slope`, about the line that's square to it, so that they don't twist.
fn Axes.tip(edit self, slope: Vector) {
  up = Point { x: slope.x, y: slope.y, z: 1.0 } * (1.0 / slope.length().hypot(1.0))
  halfway = (@place(up) + @z) * (1.0 / (1.0 + up.z))
  self = Axes { x: @x - halfway * up.x, y: @y - halfway * up.y, z: @place(up) }
}

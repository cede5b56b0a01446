// A plain model, which stacks the rings as solid bodies in three dimensions. Start at `build`. It
// makes no small-angle approximation, and takes nothing from the library but its input's types.
//
// solid_rings.tests and solid_parts.tests check plans against it.

import math { tau }
import ./tower { Part, Reading, Ring, Tower }

pub data Point { x: F64, y: F64, z: F64 }

pub Point is vector

fn dot(a: Point, b: Point) -> F64 { a.x * b.x + a.y * b.y + a.z * b.z }

fn cross(a: Point, b: Point) -> Point {
  Point { x: a.y * b.z - a.z * b.y, y: a.z * b.x - a.x * b.z, z: a.x * b.y - a.y * b.x }
}

fn unit(a: Point) -> Point { a * (1.0 / dot(a, a).sqrt()) }

data Frame { origin: Point, east: Point, north: Point, up: Point }

fn frame(origin: Point, up: Point) -> Frame {
  north = unit(cross(up, Point { x: 1.0, y: 0.0, z: 0.0 }))
  Frame { origin, east: cross(north, up), north, up }
}

fn Frame.local(self, point: Point) -> Point {
  away = point - @origin
  Point { x: dot(away, @east), y: dot(away, @north), z: dot(away, @up) }
}

fn Frame.world(self, point: Point) -> Point {
  @origin + @east * point.x + @north * point.y + @up * point.z
}

// The least-squares a, b and c for `value = a x + b y + c`, by Cramer's rule.
fn regress(points: [Point], value: fn(Point) -> F64) -> Point {
  zero = Point { x: 0.0, y: 0.0, z: 0.0 }
  var xs = zero, ys = zero, ones = zero, values = zero
  for point in points {
    row = Point { ..point, z: 1.0 }
    (xs, ys, ones) = (xs + row * point.x, ys + row * point.y, ones + row)
    values = values + row * value(point)
  }

  Point {
    x: dot(values, cross(ys, ones)),
    y: dot(xs, cross(values, ones)),
    z: dot(xs, cross(ys, values)),
  } * (1.0 / dot(xs, cross(ys, ones)))
}

// At the center of the rim's best circle, and square to its best plane.
fn seat(points: [Point]) -> Frame {
  var mean = Point { x: 0.0, y: 0.0, z: 0.0 }
  for point in points { mean = mean + point * (1.0 / F64(points.size)) }
  slope = regress(points.map(point => point - mean), point => point.z)
  plane = frame(mean, unit(Point { x: -slope.x, y: -slope.y, z: 1.0 }))

  // Each pass moves the center within that plane, to even out the points' distances from it.
  rim = points.map(point => plane.local(point))
  var center = Point { x: 0.0, y: 0.0, z: 0.0 }
  for _ in 0..3 {
    spokes = rim.map(point => Point { ..point - center, z: 0.0 })
    move = regress(
      spokes.map(spoke => Point { ..unit(spoke), z: spoke.x.hypot(spoke.y) }),
      point => point.z,
    )
    center = center + Point { ..move, z: 0.0 }
  }

  Frame { ..plane, origin: plane.world(center) }
}

// A rim's points once its ring is turned, in the order of the shop's marks.
fn turned(rim: [Reading], turn: Int) -> List<Point> {
  List.filled_by(rim.size, mark => {
    reading = rim[(mark - turn).floor_mod(rim.size)]
    (radius, angle) = (F64(reading.radius), tau * F64(mark) / F64(rim.size))
    Point { x: radius * angle.cos(), y: radius * angle.sin(), z: F64(reading.height) }
  })
}

// A part's highest rim once its rings are turned, seen from the axis of its lowest.
fn highest_rim(part: Part, turns: [Int]) -> List<Point> {
  angle = tau * F64(turns[part.first]) / F64(part.top.size)
  mark_0 = Point { x: angle.cos(), y: angle.sin(), z: 0.0 }
  quarter_turn = cross(Point { x: 0.0, y: 0.0, z: 1.0 }, mark_0)
  shift = mark_0 * F64(part.shift.x) + quarter_turn * F64(part.shift.y)
  turned(part.top, turns[part.last]).map(point => point + shift)
}

// A rim's seat, as its ring or its part stood to be measured, and its points as seen from there.
// It's fitted before it's stacked, so that the stack's tilt can't affect the fit.
data Rim { seat: Frame, points: List<Point> }

fn rim_of(points: [Point]) -> Rim {
  own = seat(points)
  Rim { seat: own, points: points.map(point => own.local(point)) }
}

data Rims { bottom: Rim, top: Rim }

// Each ring's two rims once it's turned. Those at the two ends of a part are the part's.
fn rims_of(rings: [Ring], turns: [Int], parts: [Part]) -> List<Rims> {
  var rims = List.filled_by(rings.size, at => Rims {
    bottom: rim_of(turned(rings[at].bottom, turns[at])),
    top: rim_of(turned(rings[at].top, turns[at])),
  })

  for part in parts {
    rims[part.first].bottom = rim_of(turned(part.bottom, turns[part.first]))
    rims[part.last].top = rim_of(highest_rim(part, turns))
  }

  rims
}

// The step and the gap between two rims whose seats are put together.
fn meet(lower: Rim, upper: Rim) -> (F64, F64) {
  var step = 0.0, widest = -F64.infinity(), closest = F64.infinity()
  for mark, below in lower.points {
    above = upper.points[mark]
    step = max(step, (above.x.hypot(above.y) - below.x.hypot(below.y)).abs())
    (widest, closest) = (max(widest, above.z - below.z), min(closest, above.z - below.z))
  }

  (step, widest - closest)
}

// Where a solid's top seat comes to when its bottom seat is put on `base`. The whole frame is
// carried up, so that no ring slips round on the one below.
fn stand(base: Frame, bottom: Frame, top: Frame) -> Frame {
  origin = base.world(bottom.local(top.origin))
  [east, north, up] = [top.east, top.north, top.up].map(axis => {
    unit(base.world(bottom.local(top.origin + axis * 1e6)) - origin)
  }) else panic("there are three axes")

  Frame { origin, east, north, up }
}

// `top` is the highest rim's center, and `up` is square to its plane. `centers` has each joint that
// isn't inside a part.
pub data Built {
  steps: List<F64>,
  gaps: List<F64>,
  centers: Map<Int, Point>,
  top: Point,
  up: Point,
}

pub fn Built.lean(self) -> F64 { @top.x.hypot(@top.y) }

// How far a joint's center is to one side of the line from the base to the top.
pub fn Built.bow_at(self, joint: Int) -> F64? {
  center = try @centers.get(joint)
  away = center - @top * (center.z / @top.z)
  away.x.hypot(away.y)
}

// Stacks the rings at these turns, with the lowest rim level at the origin.
pub fn build(rings: [Ring], turns: [Int], parts: [Part] = []) -> Built {
  rims = rims_of(rings, turns, parts)
  joints = List.filled_by(rings.size - 1, at => meet(rims[at].top, rims[at + 1].bottom))

  // Each solid is a whole part or a lone ring, and runs from ring `first` to ring `last`.
  var base = frame(Point { x: 0.0, y: 0.0, z: 0.0 }, Point { x: 0.0, y: 0.0, z: 1.0 })
  var centers = Map<Int, Point>(), first = 0
  while first < rings.size {
    last = parts.first_where(part => part.first == first)?.last else first
    base = stand(base, rims[first].bottom.seat, rims[last].top.seat)
    if last < joints.size { centers[last] = base.origin }
    first = last + 1
  }

  Built {
    steps: joints.map(((step, _)) => step),
    gaps: joints.map(((_, gap)) => gap),
    centers,
    top: base.origin,
    up: base.up,
  }
}

// The share of a tolerance that a step or a gap may use at the marks. The rest is for between them.
pub fn share_at_marks(tower: Tower) -> F64 { (tau / F64(tower.marks)).cos() }

// Whether it's within what the drawing allows by at least `margin`.
pub fn Built.fits(self, tower: Tower, margin: F64) -> Bool {
  share = share_at_marks(tower)
  for at, tolerance in tower.drawing.joints {
    if @steps[at] + margin > share * F64(tolerance.step) { return false }
    if @gaps[at] + margin > share * F64(tolerance.gap) { return false }
  }

  @lean() + margin <= F64(tower.drawing.lean)
}

// Seams may be exactly the separation apart, so this counts in units that need no rounding.
pub fn are_seams_apart(tower: Tower, turns: [Int]) -> Bool {
  marks = Int(tower.marks)
  circle = 360_000 * marks
  for at in 1..turns.size {
    for below in tower.rings[at - 1].seams {
      for above in tower.rings[at].seams {
        lower = (below * marks + 360_000 * turns[at - 1]) % circle
        upper = (above * marks + 360_000 * turns[at]) % circle
        apart = min((upper - lower).abs(), circle - (upper - lower).abs())
        if apart < tower.drawing.seam_separation * marks { return false }
      }
    }
  }

  true
}

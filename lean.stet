// Predicts how far the top of a stack is to one side of its base.
//
// A rim that's out of square tips everything above it, so it moves the top by its slope times the
// height that's left. The angles are small, so each ring's share of the lean can be worked out
// alone, and the shares added up. Turning a ring just turns its share. Where several rings lean as
// one body, the first of them has its whole share.
//
// Turning the whole stack doesn't change how much it leans, so turns here are counted from the
// bottom ring's.

import math { tau }
import ./body { Body }
import ./bow { Bow }
import ./bow_allowance
import ./estimate { Estimate }
import ./shape { Rim, Shape, Vector, harmonic_gain, nearest, round_up }
import ./tower { Problem }
import ./wedge { Wedge }

// A sideways move, in whole micrometers so that sums are the same in any order.
pub data Shift { x: Int = 0, y: Int = 0 }

pub fn Shift.plus(self, other: Shift) -> Shift { Shift { x: @x + other.x, y: @y + other.y } }

// Its length, rounded up.
pub fn Shift.length(self) -> Int {
  claim is_length_of(result, @x, @y)

  square = i128(@x) * @x + i128(@y) * @y
  guess = (F64(@x) * F64(@x) + F64(@y) * F64(@y)).sqrt()
  var length = guess.to_int(low: 0) else panic("a shift's length fits an Int")
  while i128(length) * length < square { length += 1 }
  while length > 0 and i128(length - 1) * (length - 1) >= square { length -= 1 }
  length
}

pub spec fn is_length_of(length: Int, x: Int, y: Int) -> Bool {
  length >= 0
    and length * length >= x * x + y * y
    and (length == 0 or (length - 1) * (length - 1) < x * x + y * y)
}

// The point is no further than `distance` from the origin.
pub spec fn is_within(x: Int, y: Int, distance: Int) -> Bool {
  distance >= 0 and x * x + y * y <= distance * distance
}

// The mark that it points closest to.
pub fn Shift.mark(self, marks: Int) -> Int {
  nearest(F64(@y).atan2(F64(@x)) / tau * F64(marks)).floor_mod(marks)
}

pub data Lean {
  // How far each ring moves the top of the stack, for each turn of that ring.
  shares: List<List<Shift>>,
  // The part of the uncertainty that's the same however the rings are turned.
  uncertainty: Int,
  tolerance: Int,
  // For the bow and the bow allowance, which depend on how the rings are turned.
  wedges: List<Wedge>,
  circle: List<Vector>,
}

// A height in the stack, and the most by which it may be wrong.
data Height { size: F64, error: F64 }

// The bodies run from the bottom up, and each ring is in one of them.
pub fn of_stack(shapes: [Shape], bodies: [Body], circle: [Vector], tolerance: Int) -> Lean
    fails Problem {
  claim if succeeds { result.tolerance == tolerance }
  claim if succeeds {
    result.shares.size == shapes.size and every ring in result.shares { ring.size == circle.size }
  }

  claim if succeeds {
    result.wedges.size == bodies.size
      and every at, body in bodies { result.wedges[at].last == body.last }
  }

  var shares = List.filled(shapes.size, List.filled(circle.size, Shift {})), uncertainty = 0
  var above_top = Height { size: 0.0, error: 0.0 }
  for body in reverse bodies {
    bottom = shapes[body.first].bottom
    top = shapes[body.last].top
    above_bottom = Height {
      size: above_top.size + (top.level - bottom.level),
      error: above_top.error + bottom.height_error + top.height_error,
    }

    if above_bottom.size + above_bottom.error > F64(i32.max_value()) { fail :too_tall }

    // A body tips toward the side where its bottom rim is high, and tips the rings above it away
    // from the side where its top rim is.
    toward = rim_share(bottom, above_bottom)
    away = rim_share(top, above_top).turned(circle[body.twist])
    share = Vector { x: toward.x - away.x + body.shift.x, y: toward.y - away.y + body.shift.y }
    shares[body.first] = circle.map(direction => turned(share, direction))

    // The 1 covers rounding the share to whole micrometers.
    uncertainty += 1
      + round_up(rim_error(bottom, above_bottom) + rim_error(top, above_top) + body.shift_error)
    above_top = above_bottom
  }

  wedges = bodies.map(body => wedge.of_body(body, shapes, circle))
  Lean { shares, uncertainty, tolerance, wedges, circle }
}

// How far the top of the stack would move if this rim were set level, and centered on the axis.
fn rim_share(rim: Rim, above: Height) -> Vector {
  lever = above.size / rim.radius
  Vector { x: rim.rise.x * lever - rim.center.x, y: rim.rise.y * lever - rim.center.y }
}

// The most by which `rim_share` may be wrong. The rise, the height, the radius and the center can
// each be.
fn rim_error(rim: Rim, above: Height) -> F64 {
  rise = rim.rise.length()
  largest_rise = rise + harmonic_gain * rim.height_error
  largest_lever = (above.size + above.error) / (rim.radius - rim.radius_error)
  center_error = harmonic_gain * rim.radius_error
  largest_rise * largest_lever - rise * above.size / rim.radius + center_error
}

fn turned(share: Vector, direction: Vector) -> Shift {
  exact = share.turned(direction)
  Shift { x: nearest(exact.x), y: nearest(exact.y) }
}

// A shift whose parts may be any size.
pub spec data Point { x: Int, y: Int }

pub spec fn Lean.share(self, ring: Int, turn: Int) -> Shift {
  if 0 <= ring < @shares.size and 0 <= turn < @shares[ring].size {
    @shares[ring][turn]
  } else {
    Shift {}
  }
}

// The sum of the lowest `count` rings' shares, with each ring turned as given.
pub spec fn Lean.sum(self, turns: [Int], count: Int) -> Point {
  if not 0 < count <= turns.size { return Point { x: 0, y: 0 } }
  below = @sum(turns, count - 1)
  share = @share(count - 1, turns[count - 1])
  Point { x: below.x + share.x, y: below.y + share.y }
}

// The same turns, counted from the bottom ring's.
pub spec fn from_bottom(turns: [Int], marks: Int) -> [Int] {
  turns.map(turn => if turn >= turns[0] { turn - turns[0] } else { turn - turns[0] + marks })
}

// A top that's here is within tolerance, with the uncertainty that every turning has.
pub spec fn Lean.allows(self, x: Int, y: Int) -> Bool { is_within(x, y, @tolerance - @uncertainty) }

pub spec fn Lean.fits(self, turns: [Int]) -> Bool {
  top = @sum(turns, turns.size)
  @allows(top.x, top.y)
}

// The estimate is this stack's lean, with each ring turned as given.
pub spec fn Lean.gives(self, turns: [Int], estimate: Estimate) -> Bool {
  top = @sum(turns, turns.size)
  turns.size == @shares.size
    and is_length_of(estimate.predicted, top.x, top.y)
    and estimate.uncertainty >= @uncertainty
    and estimate.tolerance == @tolerance
}

// Where the top of the stack is, with each ring turned as given.
pub fn Lean.top(self, turns: [Int]) -> Shift {
  require turns.size == @shares.size
  claim result.x == @sum(turns, turns.size).x and result.y == @sum(turns, turns.size).y

  var top = Shift {}
  for ring, turn in turns { top = top.plus(@shares[ring][turn]) }
  top
}

// How far the stack bows, with each ring turned as given. It's reported, and never judged.
pub fn Lean.bow(self, turns: [Int]) -> Bow? { bow.of_stack(@wedges, @circle, turns) }

// What's added to the uncertainty because the stack may bow, with each ring turned as given.
pub fn Lean.bow_allowance(self, turns: [Int]) -> Int {
  claim result >= 0

  // Rounding a share uses under 0.71 of the micrometer that each body is allowed for it.
  spare = 0.29 * F64(@wedges.size)
  max(round_up(bow_allowance.of_stack(@wedges, @circle, turns) - spare), 0)
}

// The lean of a stack whose top is `distance` to one side.
pub fn Lean.estimate(self, distance: Int, bow_allowance: Int) -> Estimate {
  Estimate { predicted: distance, uncertainty: @uncertainty + bow_allowance, tolerance: @tolerance }
}

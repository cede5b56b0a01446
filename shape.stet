// Works out a ring's shape from its readings.
//
// Each rim gets a best-fit center and plane. Those decide how the ring leans in a stack, and what's
// left over decides how well the rim meets its neighbor. Since the readings are evenly spaced, a
// least-squares fit is just their mean and their first harmonic.

import math { tau }
import ./tower { Problem, Reading, Ring, Uncertainty }

// The geometry here is that of small errors, so it could pass a grossly wrong ring that it had
// misjudged. A ring is refused if its errors are a larger part of its radius than this.
const slight = 0.01

// If no reading is wrong by more than 1, a first harmonic is wrong by at most the square root of 2.
// That follows from the Cauchy-Schwarz inequality, and a circle of four marks reaches it.
pub const harmonic_gain = 1.41422

// What rounding to a whole micrometer can lose, with a little over for the floats before it.
const rounding_error = 0.501

// A level direction and a length. x points to mark 0, and y to a quarter turn counterclockwise.
pub data Vector { x: F64, y: F64 }

pub fn Vector.length(self) -> F64 { @x.hypot(@y) }

// What a rim offers to a joint, at each mark.
pub data Edge {
  // From the rim's own center.
  radii: List<Int>,
  // Above the rim's own plane.
  waves: List<Int>,
  // The most by which a radius may be wrong.
  radius_error: Int,
  // The most by which a wave may be wrong, apart from a shift of them all, which opens no gap.
  wave_error: Int,
}

pub spec fn Edge.has_marks(self, marks: Int) -> Bool {
  @radii.size == marks and @waves.size == marks
}

pub data Rim {
  // The mean radius.
  radius: F64,
  // The mean height.
  level: F64,
  center: Vector,
  // Points to where the rim's plane is highest, and is as long as it is above `level` there.
  rise: Vector,
  edge: Edge,
}

pub data Shape { bottom: Rim, top: Rim, uncertainty: Uncertainty }

pub fn Shape.height(self) -> F64 { @top.level - @bottom.level }

// The direction of each mark.
pub fn directions(marks: Size) -> List<Vector> {
  claim result.size == marks

  List.filled_by(marks, mark => {
    angle = tau * F64(mark) / F64(marks)
    Vector { x: angle.cos(), y: angle.sin() }
  })
}

// `number` is the ring's place in the stack, for a refusal to name.
pub fn fit(ring: Ring, number: Int, circle: [Vector]) -> Shape fails Problem {
  require ring.bottom.size == circle.size, ring.top.size == circle.size
  claim if succeeds {
    result.bottom.edge.has_marks(circle.size) and result.top.edge.has_marks(circle.size)
  }

  shape = Shape {
    bottom: fit_rim(ring.bottom, ring.uncertainty, number, circle),
    top: fit_rim(ring.top, ring.uncertainty, number, circle),
    uncertainty: ring.uncertainty,
  }

  if shape.height() <= 0.0 { fail :upside_down(number) }
  shape
}

fn fit_rim(readings: [Reading], uncertainty: Uncertainty, number: Int, circle: [Vector]) -> Rim
    fails Problem {
  require readings.size == circle.size
  claim if succeeds { result.edge.has_marks(circle.size) }

  radii = readings.map(reading => F64(reading.radius))
  heights = readings.map(reading => F64(reading.height))
  (radius, center) = mean_and_harmonic(radii, circle)
  (level, rise) = mean_and_harmonic(heights, circle)

  limit = slight * radius
  if center.length() > limit { fail :off_center(number) }
  if rise.length() > limit { fail :out_of_square(number) }
  if F64(max(uncertainty.radius, uncertainty.height)) > limit { fail :bad_uncertainty(number) }

  // A round rim looks this much oval from an axis that's to one side of its own, or tilted.
  distortion = (center.length().powi(2) + rise.length().powi(2)) / (2.0 * radius)
  edge = Edge {
    radii: without(radii, 0.0, center, circle),
    waves: without(heights, level, rise, circle),
    radius_error: round_up(error_after_fit(uncertainty.radius) + distortion),
    wave_error: round_up(error_after_fit(uncertainty.height)),
  }

  Rim { radius, level, center, rise, edge }
}

fn mean_and_harmonic(values: [F64], circle: [Vector]) -> (F64, Vector) {
  require values.size == circle.size

  count = F64(values.size)
  var total = 0.0
  for value in values { total += value }
  mean = total / count

  var x = 0.0, y = 0.0
  for mark, value in values {
    x += (value - mean) * circle[mark].x
    y += (value - mean) * circle[mark].y
  }

  (mean, Vector { x: 2.0 * x / count, y: 2.0 * y / count })
}

// What's left of the values when a constant and a first harmonic are taken away.
fn without(values: [F64], constant: F64, harmonic: Vector, circle: [Vector]) -> List<Int> {
  require values.size == circle.size
  claim result.size == values.size

  List.filled_by(values.size, mark => {
    nearest(values[mark] - constant - harmonic.x * circle[mark].x - harmonic.y * circle[mark].y)
  })
}

// A reading has its own error, and also that of the harmonic which was taken from it.
fn error_after_fit(uncertainty: i32) -> F64 {
  (1.0 + harmonic_gain) * F64(uncertainty) + rounding_error
}

pub fn nearest(length: F64) -> Int { length.round().to_int() else panic("a length fits an Int") }

pub fn round_up(length: F64) -> Int { nearest(length.ceil()) }

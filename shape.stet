// Works out a ring's shape from its readings.
//
// Each rim gets a best-fit center and plane. Those decide how the ring leans in a stack, and what's
// left over decides how well the rim meets its neighbor. Since the readings are evenly spaced, a
// least-squares fit is just their mean and their first harmonic.

import math { tau }
import ./tower { Fault, Part, Piece, Problem, Reading, Ring, Uncertainty }

// The geometry here is that of small errors, so it could pass a grossly wrong ring that it had
// misjudged. As a part of a rim's radius, `slight` limits its center, its rise and its uncertainty,
// and `gross` limits how far any one reading is from the mean.
const slight = 0.01
const gross = 0.05

// If no reading is wrong by more than 1, a first harmonic is wrong by at most the square root of 2.
// That follows from the Cauchy-Schwarz inequality, and a circle of 8 marks comes within 8% of it.
pub const harmonic_gain = 1.41422

// What rounding to a whole micrometer can lose, with a little over for the floats before it.
const rounding_error = 0.501

// A level direction and a length. x points to mark 0, and y to a quarter turn counterclockwise.
pub data Vector { x: F64, y: F64 }

pub fn Vector.length(self) -> F64 { @x.hypot(@y) }

// `direction` is where mark 0 is turned to, and is one unit long.
pub fn Vector.turned(self, direction: Vector) -> Vector {
  Vector { x: @x * direction.x - @y * direction.y, y: @x * direction.y + @y * direction.x }
}

// A cosine is counted in these parts of 1, which hold all of a float's digits. As a whole number,
// it can be divided by exactly.
pub const cosine_scale = 1 << 53
pub type Cosine = Int where 0 < it <= cosine_scale

// What a rim offers to a joint, at each mark.
pub data Edge {
  // From the rim's own center.
  radii: List<Int>,
  // Above the rim's own plane.
  waves: List<Int>,
  // The most by which a radius may be wrong.
  radius_error: Int,
  // The most by which a wave may be wrong, apart from a shift of them all, which opens no gap.
  wave_error: Int,
  // The cosine of the angle from one mark to the next. A wave with two lobes peaks within half of
  // that angle of some mark, so at least this share of its peak shows there.
  cosine: Cosine,
}

pub spec fn Edge.has_marks(self, marks: Int) -> Bool {
  @radii.size == marks and @waves.size == marks
}

pub data Rim {
  // The mean radius.
  radius: F64,
  // The mean height.
  level: F64,
  center: Vector,
  // Points to where the rim's plane is highest, and is as long as it is above `level` there.
  rise: Vector,
  // The most by which one radius or one height may mislead the fit.
  radius_error: F64,
  height_error: F64,
  edge: Edge,
}

pub data Shape { bottom: Rim, top: Rim }

pub fn Shape.height(self) -> F64 { @top.level - @bottom.level }

// The direction of each mark.
pub fn directions(marks: Size) -> List<Vector> {
  claim result.size == marks

  List.filled_by(marks, mark => {
    angle = tau * F64(mark) / F64(marks)
    Vector { x: angle.cos(), y: angle.sin() }
  })
}

pub fn cosine_between_marks(circle: [Vector]) -> Cosine { nearest(circle[1].x * F64(cosine_scale)) }

// `piece` is the ring or the part that has these readings, for a refusal to name.
pub fn fit(ring: Ring, piece: Piece, circle: [Vector]) -> Shape fails Problem {
  require ring.bottom.size == circle.size, ring.top.size == circle.size
  claim if succeeds { ring.is_upright() }
  claim if succeeds {
    result.bottom.edge.has_marks(circle.size) and result.top.edge.has_marks(circle.size)
  }

  claim if succeeds {
    identical(result.bottom, fit_rim(ring.bottom, ring.uncertainty, piece, circle))
      and identical(result.top, fit_rim(ring.top, ring.uncertainty, piece, circle))
  }

  shape = Shape {
    bottom: fit_rim(ring.bottom, ring.uncertainty, piece, circle),
    top: fit_rim(ring.top, ring.uncertainty, piece, circle),
  }

  for mark, top in ring.top {
    if top.height <= ring.bottom[mark].height { fail piece.refusal(:upside_down) }
  }

  shape
}

// A part's two rims, each by its own axis and its own ring's marks. `number` is the part's place in
// the list.
pub fn fit_part(part: Part, number: Int, circle: [Vector]) -> Shape fails Problem {
  require part.bottom.size == circle.size, part.top.size == circle.size
  claim if succeeds {
    part.as_ring().is_upright()
      and result.bottom.edge.has_marks(circle.size)
      and result.top.edge.has_marks(circle.size)
  }

  claim if succeeds {
    identical(result, fit(part.as_ring(), :part(number), circle))
  }

  shape = fit(part.as_ring(), :part(number), circle)
  limit = shape.height() / 100.0
  if shift_of(part).length() > limit { fail Fault.bad_shift.in_part(number) }
  if F64(part.shift.uncertainty) > limit { fail Fault.bad_shift_uncertainty.in_part(number) }
  shape
}

pub fn shift_of(part: Part) -> Vector { Vector { x: F64(part.shift.x), y: F64(part.shift.y) } }

fn fit_rim(readings: [Reading], uncertainty: Uncertainty, piece: Piece, circle: [Vector]) -> Rim
    fails Problem {
  require readings.size == circle.size
  claim if succeeds { result.edge.has_marks(circle.size) }

  radii = readings.map(reading => F64(reading.radius))
  heights = readings.map(reading => F64(reading.height))
  (radius, center) = mean_and_harmonic(radii, circle)
  (level, rise) = mean_and_harmonic(heights, circle)

  limit = slight * radius
  if center.length() > limit { fail piece.refusal(:off_center) }
  if rise.length() > limit { fail piece.refusal(:out_of_square) }
  if F64(max(uncertainty.radius, uncertainty.height)) > limit {
    fail piece.refusal(:bad_uncertainty)
  }

  out_of_round = furthest(radii, radius)
  out_of_level = furthest(heights, level)
  if max(out_of_round, out_of_level) > gross * radius { fail piece.refusal(:misshapen) }

  // The fit treats radii and heights as unrelated, which is only nearly true. A round rim looks a
  // little oval from off its center or from a slant, and a flat rim that's oval and slopes looks a
  // little wavy. Those effects are counted as uncertainty, at their size on the worst rim that the
  // readings could have come from.
  worst_center = center.length() + harmonic_gain * F64(uncertainty.radius)
  worst_round = out_of_round + F64(uncertainty.radius)
  worst_level = out_of_level + F64(uncertainty.height)
  radius_error =
    F64(uncertainty.radius) + (worst_center * worst_round + worst_level.powi(2)) / radius

  // Heights are measured upright, so the waves on a sloping rim also look a little too deep.
  worst_slope = (rise.length() + harmonic_gain * F64(uncertainty.height)) / radius
  height_error =
    F64(uncertainty.height) + worst_level * (worst_round / radius + worst_slope.powi(2) / 2.0)

  edge = Edge {
    radii: without(radii, 0.0, center, circle),
    waves: without(heights, level, rise, circle),
    radius_error: error_after_fit(radius_error),
    wave_error: error_after_fit(height_error),
    cosine: cosine_between_marks(circle),
  }

  Rim { radius, level, center, rise, radius_error, height_error, edge }
}

fn mean_and_harmonic(values: [F64], circle: [Vector]) -> (F64, Vector) {
  require values.size == circle.size

  count = F64(values.size)
  var total = 0.0
  for value in values { total += value }
  mean = total / count

  var x = 0.0, y = 0.0
  for mark, value in values {
    x += (value - mean) * circle[mark].x
    y += (value - mean) * circle[mark].y
  }

  (mean, Vector { x: 2.0 * x / count, y: 2.0 * y / count })
}

// How far the values stray from their mean.
fn furthest(values: [F64], mean: F64) -> F64 {
  var distance = 0.0
  for value in values { distance = max(distance, (value - mean).abs()) }
  distance
}

// What's left of the values when a constant and a first harmonic are taken away.
fn without(values: [F64], constant: F64, harmonic: Vector, circle: [Vector]) -> List<Int> {
  require values.size == circle.size
  claim result.size == values.size

  List.filled_by(values.size, mark => {
    nearest(values[mark] - constant - harmonic.x * circle[mark].x - harmonic.y * circle[mark].y)
  })
}

// A reading has its own error, and also that of the harmonic which was taken from it.
fn error_after_fit(error: F64) -> Int { round_up((1.0 + harmonic_gain) * error + rounding_error) }

pub fn nearest(length: F64) -> Int { length.round().to_int() else panic("a length fits an Int") }

pub fn round_up(length: F64) -> Int { nearest(length.ceil()) }

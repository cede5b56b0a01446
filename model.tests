// Checks plans against a plain model, which stacks the rings as solid bodies in three dimensions.
// It makes no small-angle approximation, and calls nothing of the library's.

import math { tau }
import random { Rng }
import ./estimate { Estimate }
import ./report { Plan }
import ./ringfit { plan }
import ./samples
import ./tower { AxisShift, Part, Reading, Ring, Tower, Uncertainty }

data Point { x: F64, y: F64, z: F64 }

Point is vector

fn dot(a: Point, b: Point) -> F64 { a.x * b.x + a.y * b.y + a.z * b.z }

fn cross(a: Point, b: Point) -> Point {
  Point { x: a.y * b.z - a.z * b.y, y: a.z * b.x - a.x * b.z, z: a.x * b.y - a.y * b.x }
}

fn unit(a: Point) -> Point { a * (1.0 / dot(a, a).sqrt()) }

data Frame { origin: Point, east: Point, north: Point, up: Point }

fn frame(origin: Point, up: Point) -> Frame {
  north = unit(cross(up, Point { x: 1.0, y: 0.0, z: 0.0 }))
  Frame { origin, east: cross(north, up), north, up }
}

fn Frame.local(self, point: Point) -> Point {
  away = point - @origin
  Point { x: dot(away, @east), y: dot(away, @north), z: dot(away, @up) }
}

fn Frame.world(self, point: Point) -> Point {
  @origin + @east * point.x + @north * point.y + @up * point.z
}

// The least-squares a, b and c for `value = a x + b y + c`, by Cramer's rule.
fn regress(points: [Point], value: fn(Point) -> F64) -> Point {
  zero = Point { x: 0.0, y: 0.0, z: 0.0 }
  var xs = zero, ys = zero, ones = zero, values = zero
  for point in points {
    row = Point { ..point, z: 1.0 }
    (xs, ys, ones) = (xs + row * point.x, ys + row * point.y, ones + row)
    values = values + row * value(point)
  }

  Point {
    x: dot(values, cross(ys, ones)),
    y: dot(xs, cross(values, ones)),
    z: dot(xs, cross(ys, values)),
  } * (1.0 / dot(xs, cross(ys, ones)))
}

// At the center of the rim's best circle, and square to its best plane.
fn seat(points: [Point]) -> Frame {
  var mean = Point { x: 0.0, y: 0.0, z: 0.0 }
  for point in points { mean = mean + point * (1.0 / F64(points.size)) }
  slope = regress(points.map(point => point - mean), point => point.z)
  plane = frame(mean, unit(Point { x: -slope.x, y: -slope.y, z: 1.0 }))

  // Each pass moves the center within that plane, to even out the points' distances from it.
  rim = points.map(point => plane.local(point))
  var center = Point { x: 0.0, y: 0.0, z: 0.0 }
  for _ in 0..3 {
    spokes = rim.map(point => Point { ..point - center, z: 0.0 })
    move = regress(
      spokes.map(spoke => Point { ..unit(spoke), z: spoke.x.hypot(spoke.y) }),
      point => point.z,
    )
    center = center + Point { ..move, z: 0.0 }
  }

  Frame { ..plane, origin: plane.world(center) }
}

// A rim's points once its ring is turned, in the order of the shop's marks.
fn turned(rim: [Reading], turn: Int) -> List<Point> {
  List.filled_by(rim.size, mark => {
    reading = rim[(mark - turn).floor_mod(rim.size)]
    (radius, angle) = (F64(reading.radius), tau * F64(mark) / F64(rim.size))
    Point { x: radius * angle.cos(), y: radius * angle.sin(), z: F64(reading.height) }
  })
}

// A part's highest rim once its rings are turned, seen from the axis of its lowest.
fn highest_rim(part: Part, turns: [Int]) -> List<Point> {
  angle = tau * F64(turns[part.first]) / F64(part.top.size)
  mark_0 = Point { x: angle.cos(), y: angle.sin(), z: 0.0 }
  quarter_turn = cross(Point { x: 0.0, y: 0.0, z: 1.0 }, mark_0)
  shift = mark_0 * F64(part.shift.x) + quarter_turn * F64(part.shift.y)
  turned(part.top, turns[part.last]).map(point => point + shift)
}

// `top` is the highest rim's center, and `up` is square to its plane. `centers` has each joint that
// isn't inside a part.
data Built { steps: List<F64>, gaps: List<F64>, centers: Map<Int, Point>, top: Point, up: Point }

fn Built.lean(self) -> F64 { @top.x.hypot(@top.y) }

// How far a joint's center is to one side of the line from the base to the top.
fn Built.bow_at(self, joint: Int) -> F64? {
  center = try @centers.get(joint)
  away = center - @top * (center.z / @top.z)
  away.x.hypot(away.y)
}

// A rim's seat, as its ring or its part stood to be measured, and its points as seen from there.
// It's fitted before it's stacked, so that the stack's tilt can't affect the fit.
data Rim { seat: Frame, points: List<Point> }

fn rim_of(points: [Point]) -> Rim {
  own = seat(points)
  Rim { seat: own, points: points.map(point => own.local(point)) }
}

data Rims { bottom: Rim, top: Rim }

// Each ring's two rims once it's turned. Those at the two ends of a part are the part's.
fn rims_of(rings: [Ring], turns: [Int], parts: [Part]) -> List<Rims> {
  var rims = List.filled_by(rings.size, at => Rims {
    bottom: rim_of(turned(rings[at].bottom, turns[at])),
    top: rim_of(turned(rings[at].top, turns[at])),
  })

  for part in parts {
    rims[part.first].bottom = rim_of(turned(part.bottom, turns[part.first]))
    rims[part.last].top = rim_of(highest_rim(part, turns))
  }

  rims
}

// The step and the gap between two rims whose seats are put together.
fn meet(lower: Rim, upper: Rim) -> (F64, F64) {
  var step = 0.0, widest = -F64.infinity(), closest = F64.infinity()
  for mark, below in lower.points {
    above = upper.points[mark]
    step = max(step, (above.x.hypot(above.y) - below.x.hypot(below.y)).abs())
    (widest, closest) = (max(widest, above.z - below.z), min(closest, above.z - below.z))
  }

  (step, widest - closest)
}

// Where a solid's top seat comes to when its bottom seat is put on `base`. The whole frame is
// carried up, so that no ring slips round on the one below.
fn stand(base: Frame, bottom: Frame, top: Frame) -> Frame {
  origin = base.world(bottom.local(top.origin))
  [east, north, up] = [top.east, top.north, top.up].map(axis => {
    unit(base.world(bottom.local(top.origin + axis * 1e6)) - origin)
  }) else panic("there are three axes")

  Frame { origin, east, north, up }
}

// Stacks the rings at these turns, with the lowest rim level at the origin.
fn build(rings: [Ring], turns: [Int], parts: [Part] = []) -> Built {
  rims = rims_of(rings, turns, parts)
  joints = List.filled_by(rings.size - 1, at => meet(rims[at].top, rims[at + 1].bottom))

  // Each solid is a whole part or a lone ring, and runs from ring `first` to ring `last`.
  var base = frame(Point { x: 0.0, y: 0.0, z: 0.0 }, Point { x: 0.0, y: 0.0, z: 1.0 })
  var centers = Map<Int, Point>(), first = 0
  while first < rings.size {
    last = parts.first_where(part => part.first == first)?.last else first
    base = stand(base, rims[first].bottom.seat, rims[last].top.seat)
    if last < joints.size { centers[last] = base.origin }
    first = last + 1
  }

  Built {
    steps: joints.map(((step, _)) => step),
    gaps: joints.map(((_, gap)) => gap),
    centers,
    top: base.origin,
    up: base.up,
  }
}

// The share of a tolerance that a step or a gap may use at the marks. The rest is for between them.
fn share_at_marks(tower: Tower) -> F64 { (tau / F64(tower.marks)).cos() }

// Whether it's within what the drawing allows by at least `margin`.
fn Built.fits(self, tower: Tower, margin: F64) -> Bool {
  share = share_at_marks(tower)
  for at, tolerance in tower.drawing.joints {
    if @steps[at] + margin > share * F64(tolerance.step) { return false }
    if @gaps[at] + margin > share * F64(tolerance.gap) { return false }
  }

  @lean() + margin <= F64(tower.drawing.lean)
}

// Seams may be exactly the separation apart, so this counts in units that need no rounding.
fn are_seams_apart(tower: Tower, turns: [Int]) -> Bool {
  marks = Int(tower.marks)
  circle = 360_000 * marks
  for at in 1..turns.size {
    for below in tower.rings[at - 1].seams {
      for above in tower.rings[at].seams {
        lower = (below * marks + 360_000 * turns[at - 1]) % circle
        upper = (above * marks + 360_000 * turns[at]) % circle
        apart = min((upper - lower).abs(), circle - (upper - lower).abs())
        if apart < tower.drawing.seam_separation * marks { return false }
      }
    }
  }

  true
}

// What the library's small-angle geometry may differ by on these small stacks, in micrometers.
const agreement = 40.0

type Outline = straight | tapered

// From 8 to 44, and most often 8.
fn any_marks(edit rng: Rng) -> Size { max(8, 5 + rng.below(40)) }

fn any_tower(edit rng: Rng, outline: Outline, ring_count: Size, marks: Size) -> Tower {
  var tower = match outline {
    :straight => samples.rolled_tower(edit rng, ring_count, marks)
    :tapered => samples.tapered_tower(edit rng, ring_count, marks)
  }

  tower.door = rng.below(tower.rings.size)
  tower.drawing.seam_separation = i32(rng.below(120_000))
  tower.drawing.lean = i32(1 + rng.below(8000))
  for edit joint in tower.drawing.joints { joint.step = i32(1000 + rng.below(4000)) }
  tower
}

// Moves the seams so that no ring may turn, and so nothing cancels the lean.
fn pin(edit tower: Tower) {
  tower.drawing.seam_separation = 180_000
  for at in 0..tower.rings.size { tower.rings[at].seams = [i32(at % 2 * 180_000)] }
}

fn whole_tower(edit rng: Rng, is_pinned: Bool) -> Tower {
  var tower = any_tower(edit rng, :tapered, 30 + rng.below(11), any_marks(edit rng))
  if is_pinned { pin(edit tower) }
  tower
}

// The plan's bow is the model's largest, and the joint that it names is that far out.
fn expect_true_bow(made: Plan, built: Built, margin: F64) {
  largest = built.centers.keys().filter_map(joint => built.bow_at(joint)).max()
  expect (made.bow is none) == (largest is none)
  if made.bow is some(bow) and largest is some(real) {
    expect (F64(bow.distance) - real).abs() <= margin
    expect built.bow_at(bow.joint) is some(there) and (F64(bow.distance) - there).abs() <= margin
  }
}

// `margin` is how far the predicted lean and bow may be from the model's.
fn expect_true_predictions(tower: Tower, search_width: Int, margin: F64) {
  made = plan(tower, search_width)
  built = build(tower.rings, made.turns, tower.parts)

  expect are_seams_apart(tower, made.turns)
  for at, joint in made.joints {
    expect (F64(joint.step.predicted) - built.steps[at]).abs() < 10.0
    expect (F64(joint.gap.predicted) - built.gaps[at]).abs() < 10.0
  }

  expect_true_bow(made, built, margin)
  expect (F64(made.lean.predicted) - built.lean()).abs() < margin
  if built.lean() > 50.0 * margin {
    toward = built.top.y.atan2(built.top.x) / tau
    miss = toward - F64(made.lean_mark) / F64(tower.marks)
    expect (miss - miss.round()).abs() * F64(tower.marks) < 0.6
  }
}

test "the predictions are those of solid rings, stacked as planned" (seed: u32) {
  var rng = random.new(seed)
  tower = any_tower(edit rng, each(Outline.all), 1 + rng.below(6), any_marks(edit rng))
  expect_true_predictions(tower, 20, agreement)
}

test "a whole tower's predictions are true, even if nothing cancels its lean" (seed: u32) {
  var rng = random.new(seed)
  expect_true_predictions(whole_tower(edit rng, is_pinned: each(false, true)), 2, 500.0)
}

test "a whole tower with two seams exactly the separation apart" {
  var rng = random.new(4_188_016_416)
  var tower = whole_tower(edit rng, is_pinned: false)
  expect_true_predictions(tower, 2, 500.0)

  turns = plan(tower, 2).turns
  tower.drawing.seam_separation += 1
  expect not are_seams_apart(tower, turns)
}

// The ring as it might really be, with every reading as wrong as it can be. The errors are all one
// way on one half of a rim, and that half faces `toward`, which is what most harms the lean.
fn as_it_might_be(ring: Ring, toward: Int, is_noisy: Bool, edit rng: Rng) -> Ring {
  var real = ring
  (error, marks) = (ring.uncertainty, ring.top.size)
  for mark in 0..marks {
    is_facing = (tau * F64(mark - toward) / F64(marks)).cos() > 0.0
    sign: i32 = if (if is_noisy { rng.below(2) == 0 } else { is_facing }) { 1 } else { -1 }
    real.bottom[mark].height += sign * error.height
    real.bottom[mark].radius -= sign * error.radius
    real.top[mark].height -= sign * error.height
    real.top[mark].radius += sign * error.radius
  }

  real
}

// The same for a part, whose shift is also as wrong as it can be, toward the planned lean.
fn part_as_it_might_be(part: Part, made: Plan, is_noisy: Bool, edit rng: Rng) -> Part {
  rims = Ring { bottom: part.bottom, top: part.top, seams: [], uncertainty: part.uncertainty }
  toward = made.lean_mark - made.turns[part.first]
  angle = tau * F64(toward) / F64(part.top.size)

  var real = part
  real.bottom = as_it_might_be(rims, toward, is_noisy, edit rng).bottom
  real.top = as_it_might_be(rims, made.lean_mark - made.turns[part.last], is_noisy, edit rng).top
  real.shift.x += toward_zero(F64(part.shift.uncertainty) * angle.cos())
  real.shift.y += toward_zero(F64(part.shift.uncertainty) * angle.sin())
  real
}

fn toward_zero(length: F64) -> i32 { i32(length.trunc().to_int() else panic("it's a length")) }

// Tightens the drawing until this plan has nothing to spare.
fn tighten(edit tower: Tower, made: Plan) {
  tower.drawing.lean = i32(made.lean.predicted + made.lean.uncertainty)
  for at, joint in made.joints {
    tower.drawing.joints[at].step = i32(joint.step.predicted + joint.step.uncertainty)
    tower.drawing.joints[at].gap = i32(joint.gap.predicted + joint.gap.uncertainty)
  }
}

// Builds the plan from mismeasured rings. `noisy_percent` of them have their errors at random.
fn build_at_worst(tower: Tower, made: Plan, noisy_percent: Int, edit rng: Rng) -> Built {
  var real = List<Ring>()
  for at, ring in tower.rings {
    is_noisy = rng.below(100) < noisy_percent
    real.push(as_it_might_be(ring, made.lean_mark - made.turns[at], is_noisy, edit rng))
  }

  var parts = List<Part>()
  for part in tower.parts {
    is_noisy = rng.below(100) < noisy_percent
    parts.push(part_as_it_might_be(part, made, is_noisy, edit rng))
  }

  build(real, made.turns, parts)
}

fn roughen(edit tower: Tower, roughness: Int, oval: Int, edit rng: Rng) {
  for edit ring in tower.rings {
    samples.bulge(edit ring.bottom, 2, oval, rng.below(360))
    samples.bulge(edit ring.top, 2, oval, rng.below(360))
    ring.uncertainty = Uncertainty {
      radius: i32(rng.below(roughness)),
      height: i32(rng.below(roughness)),
    }
  }
}

test "a stack that only just passes still fits when its measurements were wrong" (seed: u32) {
  var rng = random.new(seed)
  var tower = any_tower(edit rng, each(Outline.all), 1 + rng.below(6), any_marks(edit rng))
  roughen(edit tower, roughness: each(1, 200), oval: each(0, 40_000), rng: edit rng)
  made = plan(tower, 20)
  tighten(edit tower, made)
  expect build_at_worst(tower, made, 25, edit rng).fits(tower, 0.0)
}

test "a whole tower that only just passes still fits when its measurements were wrong" (seed: u32) {
  var rng = random.new(seed)
  var tower = whole_tower(edit rng, is_pinned: each(false, true))
  roughen(edit tower, roughness: each(1, 200), oval: 40_000 * rng.below(2), rng: edit rng)
  made = plan(tower, 2)
  tighten(edit tower, made)
  expect build_at_worst(tower, made, 25 * rng.below(2), edit rng).fits(tower, 0.0)
}

// An uncertainty that was too large would pass the tests above, and fail good towers.
test "wrong measurements can use most of a whole tower's uncertainty" (seed: u32) {
  var rng = random.new(seed)
  var tower = whole_tower(edit rng, is_pinned: true)
  roughen(edit tower, roughness: 200, oval: 0, rng: edit rng)
  made = plan(tower, 1)
  move = build_at_worst(tower, made, 0, edit rng).top - build(tower.rings, made.turns).top
  expect 0.8 * F64(made.lean.uncertainty) < move.x.hypot(move.y) <= F64(made.lean.uncertainty)
}

test "if any turning of a small stack clearly fits, the plan passes" (seed: u32) {
  var rng = random.new(seed)
  tower = any_tower(edit rng, each(Outline.all), 1 + rng.below(4), 8 + rng.below(2))
  made = plan(tower)
  expect made.verdict != :no_pass_found
  if made.verdict == :passes {
    expect build(tower.rings, made.turns).fits(tower, -agreement)
    return
  }

  var all: List<List<Int>> = [[0]]
  for _ in 1..tower.rings.size {
    all = all.flat_map(turns => List.filled_by(tower.marks, turn => turns + [turn]))
  }

  // Even exact readings leave a little uncertainty, which a pass has to have room for.
  expect made.lean.uncertainty < 150
  margin = agreement + F64(made.lean.uncertainty)
  expect not all.any(
    turns => are_seams_apart(tower, turns) and build(tower.rings, turns).fits(tower, margin)
  )
}

// Round rings that are cut as wedges, each of which bends the stack toward its entry in `angles`.
fn wedges(rings: [Ring], rise: Int, angles: [Int]) -> Tower {
  var tower = samples.tower_of(rings)
  for at, angle in angles {
    samples.warp(edit tower.rings[at].bottom, 1, rise, angle)
    samples.warp(edit tower.rings[at].top, 1, -rise, angle)
  }

  tower
}

test "a stack that bows out and back isn't passed on the strength of small-angle geometry" {
  // It tips one way, and then curves back more steeply until its top is nearly over its base.
  angles = List.filled_by(60, at => if at < 18 { 0 } else { 180 })
  var tower = wedges(List.filled(60, samples.perfect_ring(24)), each(5000, 10_000, 15_000), angles)
  pin(edit tower)
  made = plan(tower)
  tighten(edit tower, made)
  expect plan(tower).verdict == :passes and build(tower.rings, made.turns).fits(tower, 0.0)

  // It now fails only by its bow allowance, which is no reason to condemn the rings.
  tower.drawing.lean -= 1
  expect plan(tower).verdict == :no_pass_found and plan(tower).failures == [:lean]
}

// It bends in long arcs or in a spiral, with a few sudden changes of direction.
fn bent_tower(edit rng: Rng, steepest: Int) -> Tower {
  rings = samples.cones(edit rng, 30 + rng.below(31), 8 + rng.below(17))
  var angles: List<Int> = [rng.below(360)]
  spiral = rng.below(2) * rng.below(30)
  for at in 1..rings.size {
    angles.push(if rng.below(15) == 0 { rng.below(360) } else { angles[at - 1] + spiral })
  }

  var tower = wedges(rings, rng.below(steepest), angles)
  pin(edit tower)
  tower
}

test "however wedges bend a tower, its lean is within the uncertainty of the prediction" (
  seed: u32,
) {
  var rng = random.new(seed)
  tower = bent_tower(edit rng, each(2000, 9000))
  made = plan(tower, 1)
  miss = build(tower.rings, made.turns).lean() - F64(made.lean.predicted)
  expect miss.abs() <= F64(made.lean.uncertainty)
}

test "however wedges bend a tower, its bow is that of solid rings" (seed: u32) {
  var rng = random.new(seed)
  var tower = bent_tower(edit rng, each(2000, 9000))
  if rng.below(2) == 0 { tower.drawing.seam_separation = 0 }
  tower.door = rng.below(tower.rings.size)
  made = plan(tower, 1)
  bow = made.bow else panic("it has joints")
  expect_true_bow(made, build(tower.rings, made.turns), 5.0 + F64(bow.distance) / 1000.0)
}

test "wedges that are turned to cancel aren't given the bow allowance of ones that don't" {
  var tower = wedges(List.filled(40, samples.perfect_ring(24)), 2000, [0; 40])
  tower.drawing.lean = 2000
  made = plan(tower, 20)
  expect made.verdict == :passes and build(tower.rings, made.turns).fits(tower, 0.0)

  // If they all bend it one way, the shares' sum is out by 2.5 mm.
  pin(edit tower)
  expect plan(tower).lean.uncertainty > 2500
}

// Either nothing, or up to `most`.
fn flaw(edit rng: Rng, most: Int) -> Int { rng.below(2) * rng.below(most + 1) }

// Gives a rim some of the largest flaws that aren't refused.
fn mangle(edit rim: [Reading], edit rng: Rng) {
  percent = rim[0].radius / 100 - 10
  samples.bulge(edit rim, 1, flaw(edit rng, percent), rng.below(360))
  samples.warp(edit rim, 1, flaw(edit rng, percent), rng.below(360))

  // These have too many lobes to move the center or the plane.
  samples.bulge(edit rim, 2 + rng.below(rim.size - 3), flaw(edit rng, 4 * percent), rng.below(360))
  samples.warp(edit rim, 2 + rng.below(rim.size - 3), flaw(edit rng, 4 * percent), rng.below(360))
}

test "rings that are nearly bad enough to refuse are still within their uncertainty" (seed: u32) {
  var rng = random.new(seed)
  var tower = samples.tower_of(samples.cones(edit rng, 1 + rng.below(4), 8 + rng.below(9)))
  for edit ring in tower.rings {
    percent = ring.top[0].radius / 100
    ring.uncertainty = Uncertainty {
      radius: i32(flaw(edit rng, percent - 10)),
      height: i32(flaw(edit rng, percent - 10)),
    }

    mangle(edit ring.bottom, edit rng)
    mangle(edit ring.top, edit rng)
  }

  made = plan(tower, 1)
  tighten(edit tower, made)
  expect build_at_worst(tower, made, 50, edit rng).fits(tower, 0.0)
}

test "a doubtful radius on a sloping rim makes the gap doubtful too" {
  // The heights are exact, and lie in a plane only if the rim is round. It may be 10 mm oval.
  var tower = samples.perfect_tower(2, 8)
  samples.warp(edit tower.rings[0].top, 1, 10_000, 0)
  tower.rings[0].uncertainty.radius = 10_000
  made = plan(tower)
  tighten(edit tower, made)

  var real = copy tower.rings
  samples.bulge(edit real[0].top, 2, 10_000, 0)
  built = build(real, made.turns)
  expect built.gaps[0] > 20.0 and built.fits(tower, 0.0)
}

test "a well-made tower is planned to pass, and fits even if it was mismeasured" (seed: u32) {
  var rng = random.new(seed)
  var tower = samples.tapered_tower(edit rng, 30 + rng.below(11), 36)
  for edit ring in tower.rings { ring.uncertainty = Uncertainty { radius: 100, height: 20 } }
  for edit joint in tower.drawing.joints { (joint.step, joint.gap) = (5000, 2500) }
  tower.door = 1
  tower.drawing.lean = 100_000

  made = plan(tower, 3)
  expect made.verdict == :passes and are_seams_apart(tower, made.turns)
  expect build_at_worst(tower, made, 0, edit rng).fits(tower, 0.0)
}

test "waves that nest on a sloping rim don't make a gap wider than its uncertainty allows" {
  // The rings are round and exactly measured. The lower rim's waves are a little the shallower.
  var tower = samples.perfect_tower(2, 8)
  samples.warp(edit tower.rings[0].top, 1, 19_000, 0)
  samples.warp(edit tower.rings[0].top, 2, 70_000, 0)
  samples.warp(edit tower.rings[1].bottom, 2, 70_500, 0)
  made = plan(tower)
  tighten(edit tower, made)
  expect plan(tower).verdict == :passes and build(tower.rings, made.turns).fits(tower, 0.0)
}

// With many flaws at once, the allowance for one can hide that there's none for another. So this
// tries every set of flaws on one rim, and holds the predictions to their uncertainty both ways.
test "each set of flaws on an otherwise perfect stack is within its own uncertainty" (seed: u32) {
  var rng = random.new(seed)
  marks = 8 + rng.below(9)
  percent = samples.radius / 100 - 10
  for flaws in 0..16 {
    var tower = samples.perfect_tower(2, marks)
    edit rim = if rng.below(2) == 0 { tower.rings[0].top } else { tower.rings[1].bottom }
    (lobes, size) = (2 + rng.below(marks - 3), rng.below(4 * percent))
    if (flaws & 1) != 0 {
      samples.bulge(edit rim, 1, rng.below(percent), rng.below(360))
    }

    if (flaws & 2) != 0 {
      samples.warp(edit rim, 1, rng.below(percent), rng.below(360))
    }

    if (flaws & 4) != 0 { samples.bulge(edit rim, lobes, size, rng.below(360)) }
    if (flaws & 8) != 0 { samples.warp(edit rim, lobes, size, rng.below(360)) }

    made = plan(tower, 1)
    built = build(tower.rings, made.turns)
    expect covers(narrowed(made.joints[0].step, tower), built.steps[0])
    expect covers(narrowed(made.joints[0].gap, tower), built.gaps[0])
    expect covers(made.lean, built.lean())
  }
}

// Leaves just the uncertainty at the marks, so that what's added for between them hides nothing.
fn narrowed(estimate: Estimate, tower: Tower) -> Estimate {
  most = F64(estimate.predicted + estimate.uncertainty) * share_at_marks(tower)
  Estimate {
    ..estimate,
    uncertainty: (most.to_int() else panic("it's a length")) - estimate.predicted,
  }
}

fn covers(estimate: Estimate, real: F64) -> Bool {
  (real - F64(estimate.predicted)).abs() <= F64(estimate.uncertainty)
}

// How many points of a real rim stand for each step of the marking circle.
const fineness = 16

// Makes a rim round or oval, and flat or saddle-shaped. It may also be too large, off center or
// out of square. `most` limits its lobes.
fn shape_smoothly(edit rim: [Reading], most: Int, edit rng: Rng) {
  samples.bulge(edit rim, 0, flaw(edit rng, 2000), 0)
  samples.bulge(edit rim, 1, flaw(edit rng, most / 5), rng.below(360))
  samples.warp(edit rim, 1, flaw(edit rng, most / 5), rng.below(360))
  samples.bulge(edit rim, 2, flaw(edit rng, most), rng.below(360))
  samples.warp(edit rim, 2, flaw(edit rng, most), rng.below(360))
}

fn at_marks(rim: [Reading]) -> List<Reading> {
  List.filled_by(rim.size / fineness, mark => rim[mark * fineness])
}

// A joint passes only if its predictions and their uncertainties fit, so it then fits everywhere.
test "oval and saddle-shaped rims are within their uncertainty the whole way round" (seed: u32) {
  var rng = random.new(seed)
  marks = any_marks(edit rng)
  most = each(300, 5000, 40_000)
  var real = samples.cones(edit rng, 2 + rng.below(2), marks * fineness)
  var measured = List<Ring>()
  for edit ring in real {
    shape_smoothly(edit ring.bottom, most, edit rng)
    shape_smoothly(edit ring.top, most, edit rng)

    error = Uncertainty { radius: i32(flaw(edit rng, 200)), height: i32(flaw(edit rng, 200)) }
    exact = Ring {
      ..ring,
      bottom: at_marks(ring.bottom),
      top: at_marks(ring.top),
      uncertainty: error,
    }

    var readings = as_it_might_be(exact, 0, is_noisy: true, rng: edit rng)

    // The real rims are only smooth to the nearest micrometer.
    readings.uncertainty = Uncertainty { radius: error.radius + 1, height: error.height + 1 }
    measured.push(readings)
  }

  made = plan(samples.tower_of(measured), 3)
  built = build(real, made.turns.map(turn => turn * fineness))
  for at, joint in made.joints {
    expect covers(joint.step, built.steps[at])
    expect covers(joint.gap, built.gaps[at])
  }
}

// Welds runs of up to `longest` rings at any offsets, and lists them as parts in any order. A
// part's rims are those of its end rings, and it has no shift yet.
fn weld_parts(edit tower: Tower, longest: Int, edit rng: Rng) {
  tower.drawing.seam_separation = 0
  for _ in 1..tower.rings.size { tower.welds.push(rng.below(tower.marks)) }

  var first = 0
  while first < tower.rings.size - 1 {
    last = min(first + rng.below(longest), tower.rings.size - 1)
    if last > first { tower.parts.push(part_of(tower.rings, first, last)) }
    if last < tower.welds.size and rng.below(2) == 0 { tower.welds[last] = none }
    first = last + 1
  }

  rng.shuffle(edit tower.parts)
}

fn part_of(rings: [Ring], first: Int, last: Int) -> Part {
  var top = copy rings[last].top
  for at in first..last {
    for edit reading in top {
      reading.height += rings[at].top[0].height - rings[at + 1].bottom[0].height
    }
  }

  shift = AxisShift { x: 0, y: 0, uncertainty: 0 }
  Part {
    first,
    last,
    bottom: rings[first].bottom,
    top,
    uncertainty: rings[first].uncertainty,
    shift,
  }
}

fn shift_anywhere(edit part: Part, length: Int, edit rng: Rng) {
  angle = tau * rng.float()
  part.shift.x = toward_zero(F64(length) * angle.cos())
  part.shift.y = toward_zero(F64(length) * angle.sin())
}

// Its parts have bent and warped in the welding, so their figures don't agree with their rings'.
fn partly_welded(take tower: Tower, longest: Int, roughness: Int, edit rng: Rng) -> Tower {
  var welded = tower
  roughen(edit welded, roughness, oval: 0, rng: edit rng)
  weld_parts(edit welded, longest, edit rng)
  for edit part in welded.parts {
    for lobes in 1..=2 {
      samples.bulge(edit part.bottom, lobes, rng.below(1000), rng.below(360))
      samples.bulge(edit part.top, lobes, rng.below(1000), rng.below(360))
      samples.warp(edit part.bottom, lobes, rng.below(1000), rng.below(360))
      samples.warp(edit part.top, lobes, rng.below(1000), rng.below(360))
    }

    shift_anywhere(edit part, rng.below(10_000 * (part.last - part.first + 1)), edit rng)
    part.shift.uncertainty = i32(rng.below(5 * roughness))
    part.uncertainty = Uncertainty {
      radius: i32(rng.below(roughness)),
      height: i32(rng.below(roughness)),
    }
  }

  welded
}

test "the predictions are those of solid parts and rings, stacked as planned" (seed: u32) {
  var rng = random.new(seed)
  tower = any_tower(edit rng, each(Outline.all), 2 + rng.below(5), any_marks(edit rng))
  expect_true_predictions(partly_welded(tower, 4, 1, edit rng), 20, agreement)
}

test "a tower with parts that only just passes still fits when every figure was wrong" (seed: u32) {
  var rng = random.new(seed)
  rings = any_tower(edit rng, :tapered, 2 + rng.below(each(5, 39)), any_marks(edit rng))
  var tower = partly_welded(rings, 2 + rng.below(12), each(1, 200), edit rng)
  made = plan(tower, 2)
  tighten(edit tower, made)
  expect build_at_worst(tower, made, 25 * rng.below(2), edit rng).fits(tower, 0.0)
}

test "wrong figures can use most of the uncertainty of a tower with parts" (seed: u32) {
  var rng = random.new(seed)
  tower = partly_welded(whole_tower(edit rng, is_pinned: false), 12, 200, edit rng)
  made = plan(tower, 1)
  exact = build(tower.rings, made.turns, tower.parts)
  move = build_at_worst(tower, made, 0, edit rng).top - exact.top
  expect 0.8 * F64(made.lean.uncertainty) < move.x.hypot(move.y) <= F64(made.lean.uncertainty)
}

// Exact readings leave little uncertainty for a missing allowance to hide in, so many are exact.
test "parts that are nearly bad enough to refuse are still within their uncertainty" (seed: u32) {
  var rng = random.new(seed)
  var tower =
    samples.tower_of(samples.cones(edit rng, 2 + rng.below(each(4, 40)), 8 + rng.below(9)))
  weld_parts(edit tower, 2 + rng.below(20), edit rng)
  is_smooth = each(false, true)
  for edit part in tower.parts {
    percent = part.top[0].radius / 100 - 10
    longest_shift = (part.top[0].height - part.bottom[0].height) / 100 - 1
    shift_anywhere(edit part, flaw(edit rng, longest_shift), edit rng)
    part.shift.uncertainty = i32(flaw(edit rng, longest_shift))
    if is_smooth {
      samples.warp(edit part.bottom, 1, flaw(edit rng, percent), rng.below(360))
      samples.warp(edit part.top, 1, flaw(edit rng, percent), rng.below(360))
      continue
    }

    part.uncertainty = Uncertainty {
      radius: i32(flaw(edit rng, percent)),
      height: i32(flaw(edit rng, percent)),
    }

    mangle(edit part.bottom, edit rng)
    mangle(edit part.top, edit rng)
  }

  made = plan(tower, 1)
  expect covers(made.lean, build(tower.rings, made.turns, tower.parts).lean())
  tighten(edit tower, made)
  expect build_at_worst(tower, made, 50, edit rng).fits(tower, 0.0)
}

// What the shop would read from round rings that are welded at these turns, and stood level.
fn measure(rings: [Ring], first: Int, last: Int, turns: [Int]) -> Part {
  marks = rings[0].top.size
  own_turns = turns[first..=last].map(turn => (turn - turns[first]).floor_mod(marks))
  built = build(rings[first..=last], own_turns)
  radius = rings[last].top[0].radius
  top = List.filled_by(marks, mark => {
    angle = tau * F64(mark + own_turns[last - first]) / F64(marks)
    slope = -(built.up.x * angle.cos() + built.up.y * angle.sin()) / built.up.z
    Reading { radius, height: toward_zero(built.top.z + slope * F64(radius)) }
  })

  Part {
    first,
    last,
    bottom: List.filled(marks, Reading { radius: rings[first].bottom[0].radius, height: 0 }),
    top,
    uncertainty: Uncertainty { radius: 0, height: 1 },
    shift: AxisShift { x: toward_zero(built.top.x), y: toward_zero(built.top.y), uncertainty: 2 },
  }
}

// Here the model never stacks a part, so it can't share a mistake about how one turns.
test "parts that are measured from solid rings lean as those rings do" (seed: u32) {
  var rng = random.new(seed)
  rings = samples.cones(edit rng, 4 + rng.below(20), any_marks(edit rng))
  var tower = wedges(rings, rng.below(1000), rings.map(_ => rng.below(360)))
  weld_parts(edit tower, 5, edit rng)
  turns = plan(tower, 1).turns
  tower.parts = tower.parts.map(part => measure(tower.rings, part.first, part.last, turns))

  made = plan(tower, 1)
  expect covers(made.lean, build(tower.rings, made.turns).lean())
  expect made.lean.uncertainty < 1500
}

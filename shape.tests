import ./samples { bulge, perfect_ring, warp }

fn shape_of(ring: Ring) -> Shape { fit(ring, :ring(5), directions(ring.bottom.size)) }

fn is_near(vector: Vector, x: F64, y: F64) -> Bool { (vector.x - x).hypot(vector.y - y) < 1.0 }

test "a perfect ring is only uncertain by the rounding" {
  shape = shape_of(perfect_ring(each(8, 9, 11, 360)))
  expect shape.height() == 3_000_000.0
  expect shape.top.edge.radii.all(radius => radius == samples.radius)
  expect shape.top.edge.waves.all(wave => wave == 0)
  expect shape.top.edge.radius_error == 1 and shape.top.edge.wave_error == 1
}

test "a rim's center and slope are found, and its oval and saddle are left" {
  var ring = perfect_ring(8)
  bulge(edit ring.top, 1, 3000, 90)
  bulge(edit ring.top, 2, 500, 0)
  warp(edit ring.top, 1, 1000, 180)
  warp(edit ring.top, 2, 200, 45)

  top = shape_of(ring).top
  expect is_near(top.center, 0.0, 3000.0) and is_near(top.rise, -1000.0, 0.0)
  expect top.edge.radii.map(radius => radius - samples.radius) == [500, 0, -500, 0, 500, 0, -500, 0]
  expect top.edge.waves == [0, 200, 0, -200, 0, 200, 0, -200]
}

test "no pattern of errors moves an edge further than its stated error" {
  marks = each(8, 9, 10, 11)
  var ring = perfect_ring(marks)
  ring.uncertainty = Uncertainty { radius: 100, height: 300 }

  // The fit is linear, so its worst case has every reading at one end of its range.
  for signs in 0..(1 << marks) {
    for mark in 0..marks {
      sign: i32 = if ((signs >> mark) & 1) == 1 { 1 } else { -1 }
      ring.bottom[mark] = Reading { radius: samples.radius + 100 * sign, height: 300 * sign }
    }

    edge = shape_of(ring).bottom.edge
    expect edge.radii.all(radius => (radius - samples.radius).abs() <= edge.radius_error)
    expect edge.waves.all(a => edge.waves.all(b => a - b <= 2 * edge.wave_error))
  }
}

test "a true circle that's measured from well off its center is round to within the stated error" {
  var ring = perfect_ring(24)
  for mark, toward in directions(24) {
    ring.top[mark].radius = i32(nearest((2e6 * toward.x + 19_000.0).hypot(2e6 * toward.y)))
  }

  edge = shape_of(ring).top.edge
  expect edge.radii.any(radius => radius > samples.radius + 80)
  expect edge.radii.all(radius => (radius - samples.radius).abs() <= edge.radius_error)
}

test "a ring that's more than slightly wrong is refused" {
  var shifted = perfect_ring(8), sloped = perfect_ring(8), vague = perfect_ring(8)
  bulge(edit shifted.bottom, 1, 19_999, 0)
  warp(edit sloped.top, 1, 19_999, 90)
  vague.uncertainty.height = 20_000
  for ring in [shifted, sloped, vague] { expect shape_of(ring) succeeds }

  bulge(edit shifted.bottom, 1, 2, 0)
  warp(edit sloped.top, 1, 2, 90)
  vague.uncertainty.height += 1
  expect shape_of(shifted) fails :off_center(5)
  expect shape_of(sloped) fails :out_of_square(5)
  expect shape_of(vague) fails :bad_uncertainty(5)
}

test "a ring with its rims swapped, or no heights filled in, is refused" {
  ring = perfect_ring(8)
  expect shape_of(Ring { ..ring, bottom: ring.top, top: ring.bottom }) fails :upside_down(5)
  expect shape_of(Ring { ..ring, top: ring.bottom }) fails :upside_down(5)
}

test "a ring is refused if its rims touch at even one mark" {
  mark = each(0..8)
  var ring = samples.cone(8, samples.radius, samples.radius, 1000)
  ring.bottom[mark].height = 999
  expect shape_of(ring) succeeds
  ring.bottom[mark].height = 1000
  expect shape_of(ring) fails :upside_down(5)
}

test "one wild reading is refused, though it hardly moves the fit" {
  var ring = perfect_ring(360)
  ring.top[7] = each(
    Reading { radius: 200_000, height: 3_000_000 },
    Reading { radius: 2_000_000, height: 2_800_000 },
  )
  expect shape_of(ring) fails :misshapen(5)
}

test "the limits are parts of each rim's own radius, in either direction" {
  var ring = samples.cone(8, 2_000_000, 1_000_000, 3_000_000)
  ring.uncertainty.radius = 10_000
  expect shape_of(ring) succeeds
  ring.uncertainty.radius = 10_001
  expect shape_of(ring) fails :bad_uncertainty(5)

  // Two opposite readings move the mean by a quarter as much, and the center not at all.
  sign: i32 = each(-1, 1)
  ring.uncertainty.radius = 0
  for mark in [0, 4] { ring.top[mark].height += sign * 66_666 }
  expect shape_of(ring) succeeds
  for mark in [0, 4] { ring.top[mark].height += sign }
  expect shape_of(ring) fails :misshapen(5)
}

// The model shows that these are enough. This shows that none has grown, or is only covered by
// another's slack.
test "a rough rim's errors are as worked out by hand" {
  var ring = perfect_ring(8)
  bulge(edit ring.top, 1, 10_000, 0)
  warp(edit ring.top, 1, 16_000, 0)
  ring.uncertainty = Uncertainty { radius: 10_000, height: 4000 }

  // At worst it's 24,142 off center, and 20,000 out of round and of level. Over its radius, those
  // add 441.4 to a radius's error, and 200 to a height's. A rise of 21,657 adds 1.2 more to that.
  // An edge has 2.41422 times those errors, and 0.501.
  top = shape_of(ring).top
  expect nearest(top.radius_error) == 10_441 and nearest(top.height_error) == 4201
  expect top.edge.radius_error == 25_209 and top.edge.wave_error == 10_144
}

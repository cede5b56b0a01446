import ./body { alone }
import ./samples { bulge, cone, perfect_ring, warp }
import ./shape
import ./tower { Ring, Uncertainty }

fn lean_of(rings: [Ring]) -> Lean { lean_as(List.filled_by(rings.size, alone), rings) }

fn lean_as(bodies: [Body], rings: [Ring]) -> Lean {
  circle = shape.directions(rings[0].top.size)
  of_stack(rings.map(ring => shape.fit(ring, :ring(0), circle)), bodies, circle, 10_000)
}

// Its top is 1 mm high at mark 0, which is a slope of 1 in 2,000.
fn wedge_ring() -> Ring {
  var ring = perfect_ring(8)
  warp(edit ring.top, 1, 1000, 0)
  ring
}

test "a sloping top rim tips the rings above it away from its high side" {
  lean = lean_of([wedge_ring(), perfect_ring(8), perfect_ring(8)])
  expect lean.top([0, 0, 0]) == Shift { x: -3000 }
  expect lean.top([2, 0, 0]) == Shift { y: -3000 }
  expect lean_of([perfect_ring(8), wedge_ring()]).top([0, 0]) == Shift {}
}

test "a sloping bottom rim tips its own ring too" {
  var ring = perfect_ring(8)
  warp(edit ring.bottom, 1, 1000, 90)
  expect lean_of([ring, perfect_ring(8)]).top([0, 0]) == Shift { y: 3000 }
}

test "two wedges add up or partly cancel, as they're turned" {
  lean = lean_of([wedge_ring(), wedge_ring(), perfect_ring(8)])
  expect lean.top([0, 0, 0]) == Shift { x: -4500 } and lean.top([0, 4, 0]) == Shift { x: -1500 }
}

// Their rims' radii are 2.5, 2, 1.25 and 1 m, and they're 2, 4 and 1 m tall.
fn tapering() -> List<Ring> {
  [
    cone(8, 2_500_000, 2_000_000, 2_000_000, level: 700_000),
    cone(8, 2_000_000, 1_250_000, 4_000_000, level: -300_000),
    cone(8, 1_250_000, 1_000_000, 1_000_000),
  ]
}

test "in a tapering stack, a rim moves the top by its own slope times the height above it" {
  // A rise of 1 mm moves the top by as many millimeters as that height is radii.
  (at, by_bottom, by_top) = each((0, 2800, -2500), (1, 2500, -800), (2, 800, 0))
  var sloped_bottom = tapering(), sloped_top = tapering()
  warp(edit sloped_bottom[at].bottom, 1, 1000, 0)
  warp(edit sloped_top[at].top, 1, 1000, 0)
  expect lean_of(sloped_bottom).top([0, 0, 0]) == Shift { x: by_bottom }
  expect lean_of(sloped_top).top([0, 0, 0]) == Shift { x: by_top }
}

test "a top rim that's off center carries the rings above it sideways" {
  var ring = perfect_ring(8)
  bulge(edit ring.top, 1, 700, 180)
  expect lean_of([ring, perfect_ring(8)]).top([0, 0]) == Shift { x: -700 }
}

test "a straight ring has no lean, even if it was measured from a tilted, shifted axis" {
  var ring = perfect_ring(8)
  bulge(edit ring.bottom, 1, 500, 0)
  bulge(edit ring.top, 1, 500 + 3000, 0)
  warp(edit ring.bottom, 1, -2000, 0)
  warp(edit ring.top, 1, -2000, 0)
  expect lean_of([ring, perfect_ring(8)]).top([0, 0]) == Shift {}
}

test "the worst errors that the readings could have use nearly all of the lean's uncertainty" {
  var rings = each(List.filled(3, perfect_ring(8)), tapering())
  errors = each([(100, 50), (100, 50), (100, 50)], [(100, 20), (30, 70), (200, 40)])
  for at, (radius, height) in errors {
    rings[at].uncertainty = Uncertainty { radius: i32(radius), height: i32(height) }
  }

  uncertainty = lean_of(rings).uncertainty

  // Every error pushes the top toward 67.5 degrees.
  for edit ring in rings {
    for mark in 0..8 {
      sign: i32 = if mark < 4 { 1 } else { -1 }
      ring.bottom[mark].height += ring.uncertainty.height * sign
      ring.top[mark].height -= ring.uncertainty.height * sign
      ring.bottom[mark].radius -= ring.uncertainty.radius * sign
      ring.top[mark].radius += ring.uncertainty.radius * sign
    }
  }

  // On 8 marks, errors move a harmonic by only the cosine of 22.5 degrees times `harmonic_gain`.
  worst = nearest(F64(lean_of(rings).top([0, 0, 0]).length()) / F64(22.5).to_radians().cos())
  expect uncertainty - 10 <= worst <= uncertainty
}

test "a rough ring's uncertainty is as worked out by hand" {
  var ring = perfect_ring(8)
  ring.uncertainty = Uncertainty { radius: 20_000, height: 10_000 }

  // Each rim's radii may be out by 20,333 and its heights by 10,100.25. So each center may be out
  // by 28,755, and a rise of 14,284 may act on a lever of 3,020,200 over 1,979,667, which is
  // 21,792.
  expect lean_of([ring]).uncertainty == 79_304
}

test "a stack that's too tall to add up is refused" {
  expect lean_of(List.filled(715, perfect_ring(8))) succeeds
  expect lean_of(List.filled(716, perfect_ring(8))) fails :too_tall

  var vague = perfect_ring(8)
  vague.uncertainty.height = 2000
  expect lean_of(List.filled(715, vague)) fails :too_tall
}

test "a shift's length is rounded up, and its mark is the nearest" {
  expect Shift { x: -3, y: 4 }.length() == 5 and Shift { x: 1, y: 1 }.length() == 2
  expect Shift { x: 1 << 60, y: 1 }.length() == (1 << 60) + 1
  expect Shift { x: 10, y: -1 }.mark(8) == 0 and Shift { x: 10, y: -9 }.mark(8) == 7
}

test "a stack that curls right round still gets an uncertainty" {
  var ring = cone(8, 2_000_000, 2_000_000, 100_000)
  warp(edit ring.bottom, 1, 19_000, 0)
  warp(edit ring.top, 1, -19_000, 0)
  expect lean_of(List.filled(20_000, ring)).bow_allowance(List.filled(20_000, 0)) > 2_000_000_000
}

test "a body's shift and its twisted top rim turn with its first ring" {
  // The wedge inside the body doesn't count, and the body is only as tall as its end rims say.
  rings = [wedge_ring(), wedge_ring(), perfect_ring(8)]
  body = Body { first: 0, last: 1, twist: 2, shift: Vector { x: 400.0, y: 0.0 } }
  lean = lean_as([body, alone(2)], rings)
  expect lean.top([0, 2, 0]) == Shift { x: 400, y: -1500 }
  expect lean.top([2, 4, 0]) == Shift { x: 1500, y: 400 }
}

test "a body is as uncertain as one ring, plus its shift's error" {
  ring = Ring { ..perfect_ring(8), uncertainty: Uncertainty { radius: 100, height: 50 } }
  body = Body { first: 0, last: 2, shift_error: 500.0 }
  expect lean_as([body], [ring, ring, ring]).uncertainty == lean_of([ring]).uncertainty + 500
}

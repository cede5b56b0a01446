import ./body { Body, alone }
import ./samples { bulge, perfect_ring, warp }
import ./shape
import ./tower { Ring }

fn allowance_of(rings: [Ring], turns: [Int]) -> F64 {
  allowance_as(List.filled_by(rings.size, alone), rings, turns)
}

fn allowance_as(bodies: [Body], rings: [Ring], turns: [Int]) -> F64 {
  circle = shape.directions(12)
  shapes = rings.map(ring => shape.fit(ring, :ring(0), circle))
  of_stack(bodies.map(body => wedge.of_body(body, shapes, circle)), circle, turns)
}

// It bends the stack toward `angle`, by `rise` millionths of a radian.
fn bent(rise: Int, angle: Int) -> Ring {
  var ring = perfect_ring(12)
  warp(edit ring.bottom, 1, rise, angle)
  warp(edit ring.top, 1, -rise, angle)
  ring
}

test "turning a ring is the same as measuring it already turned" {
  turns = List.filled_by(40, at => at * at % 12)
  turned = allowance_of(turns.map(turn => bent(4000, 60 - 30 * turn)), turns)
  expect (turned / allowance_of(List.filled(40, bent(4000, 60)), [0; 40]) - 1.0).abs() < 0.001
}

test "rings that could be wedges, for all that was measured, get the allowance of wedges" {
  var vague = perfect_ring(12)
  vague.uncertainty.height = 4000
  wedges = allowance_of(List.filled(40, bent(4000, 0)), [0; 40])
  expect allowance_of(List.filled(40, vague), [0; 40]) >= wedges
}

test "a top that's off center counts for less on a stack that has tipped" {
  var rings = List.filled(40, bent(4000, 0))
  centered = allowance_of(rings, [0; 40])
  bulge(edit rings[39].top, 1, 15_000, 0)
  expect allowance_of(rings, [0; 40]) - centered >= 15_000.0 * (1.0 - F64(0.16).cos())
}

test "a twisted body has one ring's allowance, whichever marks its top rim was read at" {
  bodies = List.filled_by(20, at => Body { first: 2 * at, last: 2 * at + 1, twist: 5 })
  rings = List.filled_by(40, at => bent(4000, if at % 2 == 0 { 60 } else { 60 - 150 }))
  twisted = allowance_as(bodies, rings, List.filled_by(40, at => at % 2 * 5))
  expect (twisted / allowance_of(List.filled(20, bent(4000, 60)), [0; 20]) - 1.0).abs() < 0.001
}

test "a shift counts for less on a stack that has tipped, and so may its error" {
  rings = List.filled(40, bent(4000, 0))
  var bodies = List.filled_by(40, alone)
  bodies[39] = each(
    Body { ..alone(39), shift: Vector { x: 25_000.0, y: 0.0 } },
    Body { ..alone(39), shift_error: 25_000.0 },
  )
  added = allowance_as(bodies, rings, [0; 40]) - allowance_of(rings, [0; 40])
  expect added >= 25_000.0 * (1.0 - F64(0.16).cos())
}

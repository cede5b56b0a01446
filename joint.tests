import ./shape

const tolerance = JointTolerance { step: 100, gap: 200 }

fn edge(radii: [Int], waves: [Int]) -> Edge {
  cosine = shape.cosine_between_marks(shape.directions(radii.size))
  Edge { radii, waves, radius_error: 5, wave_error: 10, cosine }
}

test "two ovals match when their long axes line up" {
  oval = edge([1040, 1000, 960, 1000, 1040, 1000, 960, 1000], [0; 8])
  steps = List.filled_by(8, offset => meet(oval, oval, offset, tolerance).step.predicted)
  expect steps == [0, 40, 80, 40, 0, 40, 80, 40]
}

test "the upper ring's mark 0 goes to the offset, and marks are counted on the lower ring" {
  lower = edge([1000, 1030, 1000, 1000, 1000, 1000, 1000, 1000], [0, 70, 0, 0, 0, 0, 0, 0])
  upper = edge([1030, 1000, 1000, 1000, 1000, 1000, 1000, 950], [0, 0, 20, 0, 0, 0, 0, 0])
  expect meet(lower, upper, 1, tolerance) == Joint {
    offset: 1,
    step: Estimate { predicted: 50, uncertainty: 35, tolerance: 100 },
    step_mark: 0,
    gap: Estimate { predicted: 90, uncertainty: 94, tolerance: 200 },
    gap_mark: 3,
    contact_mark: 1,
  }
}

test "a ring that's too large has a step however it's turned" {
  joint = meet(edge([1000; 8], [0; 8]), edge([1300; 8], [0; 8]), each(0..8), tolerance)
  expect joint.step.predicted == 300 and joint.failure_count() == 1
}

test "uncertainty counts against the tolerance, which may be used to the last micrometer" {
  flat = edge([1000; 8], [0; 8])

  // With their errors they're 70 and 141, and over the cosine of 45 degrees, 98.99 and 199.4.
  upper = edge([1060; 8], [101, 0, 0, 0, 0, 0, 0, 0])
  expect meet(flat, upper, 0, JointTolerance { step: 99, gap: 200 }).failure_count() == 0
  expect meet(flat, upper, 0, JointTolerance { step: 98, gap: 199 }).failure_count() == 2
}

test "the coarser the circle, the more is added for what's between its marks" {
  (marks, most) =
    each((8, 1_414_214), (12, 1_154_701), (24, 1_035_277), (72, 1_003_820), (3600, 1_000_002))
  flat = edge(List.filled(marks, 1000), List.filled(marks, 0))
  step = meet(flat, edge(List.filled(marks, 1_000_990), flat.waves), 0, tolerance).step
  expect step.predicted == 999_990 and step.predicted + step.uncertainty == most
}

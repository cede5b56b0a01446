const tolerance = JointTolerance { step: 100, gap: 200 }

fn edge(radii: [Int], waves: [Int]) -> Edge {
  Edge { radii, waves, radius_error: 5, wave_error: 10 }
}

test "two ovals match when their long axes line up" {
  oval = edge([1040, 1000, 960, 1000, 1040, 1000, 960, 1000], [0; 8])
  steps = List.filled_by(8, offset => meet(oval, oval, offset, tolerance).step.predicted)
  expect steps == [0, 40, 80, 40, 0, 40, 80, 40]
}

test "the upper ring's mark 0 goes to the offset, and marks are counted on the lower ring" {
  lower = edge([1000, 1030, 1000, 1000, 1000, 1000, 1000, 1000], [0, 70, 0, 0, 0, 0, 0, 0])
  upper = edge([1030, 1000, 1000, 1000, 1000, 1000, 1000, 950], [0, 0, 20, 0, 0, 0, 0, 0])
  expect meet(lower, upper, 1, tolerance) == Joint {
    offset: 1,
    step: Estimate { predicted: 50, uncertainty: 10, tolerance: 100 },
    step_mark: 0,
    gap: Estimate { predicted: 90, uncertainty: 40, tolerance: 200 },
    gap_mark: 3,
    contact_mark: 1,
  }
}

test "a ring that's too large has a step however it's turned" {
  joint = meet(edge([1000; 8], [0; 8]), edge([1300; 8], [0; 8]), each(0..8), tolerance)
  expect joint.step.predicted == 300 and joint.failure_count() == 1
}

test "uncertainty counts against the tolerance, which may be used to the last micrometer" {
  flat = edge([1000; 8], [0; 8])
  expect meet(flat, edge([1090; 8], [160, 0, 0, 0, 0, 0, 0, 0]), 0, tolerance).failure_count() == 0
  expect meet(flat, edge([1091; 8], [161, 0, 0, 0, 0, 0, 0, 0]), 0, tolerance).failure_count() == 2
}

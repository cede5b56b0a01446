// The offsets at which two rings' seams are far enough apart.
fn allowed(lower: [i32], upper: [i32], marks: Size, separation: Int) -> List<Int> {
  List
    .filled_by(marks, offset => offset)
    .filter(offset => allow(lower, upper, offset, marks, separation))
}

test "seams may be exactly the separation apart, on either side" {
  expect allowed([0], [0], 8, 90_000) == [2, 3, 4, 5, 6]
  expect allowed([0], [0], 8, 90_001) == [3, 4, 5]
  expect allowed([0], [0], 8, 180_000) == [4]
}

test "the upper seam moves counterclockwise, and past zero" {
  expect allowed([90_000], [0], 8, 1) == [0, 1, 3, 4, 5, 6, 7]
  expect allowed([359_000], [1_000], 8, 2_001) == [1, 2, 3, 4, 5, 6, 7]
}

test "every seam counts when a ring is made of several plates" {
  expect allowed([0, 180_000], [0, 180_000], 8, 90_000) == [2, 6]
  expect allowed([0, 120_000, 240_000], [0, 180_000], 360, 30_001).is_empty()
}

test "a step that isn't a whole angle is never rounded in the seams' favor" {
  // An eleventh of a circle is 32.727272… degrees.
  expect allow([0], [0], 1, 11, 32_727) and not allow([0], [0], 1, 11, 32_728)
}

test "a flange with no seam can go any way" {
  expect allowed([], [0], 8, 180_000) == [0, 1, 2, 3, 4, 5, 6, 7]
}

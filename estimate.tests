test "the cost is the square of the share of the tolerance, including the uncertainty" {
  expect Estimate { predicted: 300, uncertainty: 200, tolerance: 1000 }.cost() == 0.25
  expect Estimate { predicted: 300, uncertainty: 200, tolerance: 250 }.cost() == 4.0
}

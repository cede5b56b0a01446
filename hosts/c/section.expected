Ring 0: turn to mark 0
Ring 1: turn to mark 7
Ring 2: turn to mark 9
Ring 3: turn to mark 0
Joint 0: set ring 1's mark 0 on ring 0's mark 7
  step 0.514 +/- 0.488 of 3.000 mm, at mark 8
  gap  0.881 +/- 0.302 of 2.000 mm, at mark 10
Joint 1: set ring 2's mark 0 on ring 1's mark 2
  step 1.936 +/- 0.490 of 2.500 mm, at mark 0
  gap  0.151 +/- 0.304 of 2.000 mm, at mark 8
Joint 2: set ring 3's mark 0 on ring 2's mark 3
  step 0.344 +/- 0.488 of 2.500 mm, at mark 10
  gap  1.197 +/- 0.302 of 2.000 mm, at mark 3
Lean 2.744 +/- 2.113 of 6.000 mm, toward mark 11
PASS

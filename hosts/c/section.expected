Ring 0: turn to the shop's mark 0
Ring 1: turn to the shop's mark 0
Ring 2: turn to the shop's mark 6
Ring 3: turn to the shop's mark 9
Joint 0: set ring 1's mark 0 on ring 0's mark 0
  step 1.499 +/- 0.796 of 3.000 mm, at ring 0's mark 1
  gap  0.763 +/- 0.467 of 2.000 mm, at ring 0's mark 9
Joint 1: set ring 2's mark 0 on ring 1's mark 6
  step 1.530 +/- 0.803 of 2.500 mm, at ring 1's mark 6
  gap  0.504 +/- 0.429 of 2.000 mm, at ring 1's mark 3
Joint 2: set ring 3's mark 0 on ring 2's mark 3
  step 0.344 +/- 0.617 of 2.500 mm, at ring 2's mark 10
  gap  1.197 +/- 0.534 of 2.000 mm, at ring 2's mark 3
Lean 5.191 +/- 2.113 of 7.400 mm, toward the shop's mark 2
Bow 2.608 mm, at joint 1 (the bow isn't judged)
PASS

Ring 0: turn to the shop's mark 0
Ring 1: turn to the shop's mark 1
Ring 2: turn to the shop's mark 7
Ring 3: turn to the shop's mark 10
Joint 0: set ring 1's mark 0 on ring 0's mark 1
  step 0.500 +/- 0.641 of 3.000 mm, at ring 0's mark 2
  gap  0.842 +/- 0.479 of 2.000 mm, at ring 0's mark 4
Joint 1: already welded, with ring 2's mark 0 on ring 1's mark 6
  step 1.530 +/- 0.803 of 2.500 mm, at ring 1's mark 6
  gap  0.504 +/- 0.429 of 2.000 mm, at ring 1's mark 3
Joint 2: set ring 3's mark 0 on ring 2's mark 3
  step 0.374 +/- 0.622 of 2.500 mm, at ring 2's mark 10
  gap  1.202 +/- 0.535 of 2.000 mm, at ring 2's mark 3
Lean 0.948 +/- 1.781 of 7.400 mm, toward the shop's mark 3
Bow 1.299 mm, at joint 0 (the bow isn't judged)
PASS

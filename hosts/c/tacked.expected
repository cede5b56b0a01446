Ring 0: turn to the shop's mark 0
Ring 1: turn to the shop's mark 3
Ring 2: turn to the shop's mark 3
Joint 0: leave it as tacked, with ring 1's mark 0 on ring 0's mark 3
  step 2.000 +/- 0.312 of 3.000 mm, at ring 0's mark 3
  gap  0.000 +/- 0.005 of 2.000 mm, at ring 0's mark 0
Joint 1: break the tacks, and set ring 2's mark 0 on ring 1's mark 0
  step 0.000 +/- 0.003 of 3.000 mm, at ring 1's mark 0
  gap  0.000 +/- 0.005 of 2.000 mm, at ring 1's mark 0
Lean 0.000 +/- 0.006 of 1.000 mm, toward the shop's mark 0
Bow 0.000 mm, at joint 0 (the bow isn't judged)
PASS

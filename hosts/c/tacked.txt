# Three rings that are tacked together. Both joints have their ovals crossed, which is within
# tolerance at joint 0, and not at joint 1.
marks 12
rings 3
door 0
lean 1000
seam_separation 45000

# The step and the gap that each joint may have, from the bottom up. One that's only tacked has its
# offset, which is the lower ring's mark at which the upper ring's mark 0 sits.
joint 3000 2000 tacked 3
joint 3000 2000 tacked 3

# Ring 0
uncertainty 0 0
seams 0
bottom
  radii   2000000 2000000 2000000 2000000 2000000 2000000 2000000 2000000 2000000 2000000 2000000 2000000
  heights       0       0       0       0       0       0       0       0       0       0       0       0
top
  radii   2001000 2000500 1999500 1999000 1999500 2000500 2001000 2000500 1999500 1999000 1999500 2000500
  heights 3000000 3000000 3000000 3000000 3000000 3000000 3000000 3000000 3000000 3000000 3000000 3000000

# Ring 1
uncertainty 0 0
seams 0
bottom
  radii   2001000 2000500 1999500 1999000 1999500 2000500 2001000 2000500 1999500 1999000 1999500 2000500
  heights       0       0       0       0       0       0       0       0       0       0       0       0
top
  radii   2002000 2001000 1999000 1998000 1999000 2001000 2002000 2001000 1999000 1998000 1999000 2001000
  heights 3000000 3000000 3000000 3000000 3000000 3000000 3000000 3000000 3000000 3000000 3000000 3000000

# Ring 2
uncertainty 0 0
seams 0
bottom
  radii   2002000 2001000 1999000 1998000 1999000 2001000 2002000 2001000 1999000 1998000 1999000 2001000
  heights       0       0       0       0       0       0       0       0       0       0       0       0
top
  radii   2000000 2000000 2000000 2000000 2000000 2000000 2000000 2000000 2000000 2000000 2000000 2000000
  heights 3000000 3000000 3000000 3000000 3000000 3000000 3000000 3000000 3000000 3000000 3000000 3000000

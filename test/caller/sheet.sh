# Checks the sheet's words, on towers that are made to bring them out.
. test/caller/helpers.sh

only_the_allowance='FAIL: the lean fails only by the allowance for its bow'
try_without_tacks='FAIL: a plan without the tacks might find a turning that passes'
try_wider='FAIL: a wider search might find a turning that passes'
try_either='FAIL: a wider search, or a plan without the tacks, might find a turning that passes'

# bulging DOOR MARK LOWER UPPER has a bulge on the middle ring of three, and its joints held as given.
bulging() {
  drawing rings=3 lean=5000 door="$1"
  joint "$3"; joint "$4"
  ring; ring bulge_mark="$2"; ring
}

# expect_bulge MARK TURN expects a step at that mark of the middle ring, which has that turn, and a
# lean toward the shop's mark that it's been turned to.
expect_bulge() (
  mark=$1 turn=$2
  got=$(sheet 1) || exit 1
  for pattern in "Ring 1: turn to the shop's mark $turn" "  step 4.167 .*, at ring 1's mark $mark" \
    "Lean .*, toward the shop's mark $(((turn + mark) % 12))"; do
    lines "$got" | grep -qx "$pattern" || fail "$pattern" "$got"
  done
)

# steep LOWER UPPER fails only by its bow allowance if both joints are at offset 0.
steep() {
  drawing rings=3 lean=81705
  joint "$1"; joint "$2"
  ring top_rise=18000; ring top_rise=18000; ring top_rise=18000
}

# It's the same, but its seams only allow offset 0.
steep_and_pinned() {
  drawing rings=3 lean=81705 separation=180000
  joint "$1"; joint "$2"
  ring top_rise=18000 seam=0; ring top_rise=18000 seam=180000; ring top_rise=18000 seam=0
}

# ---- The bow ----

# The sheet gives the bow, even one of 0, unless there's no joint to count.
{ drawing rings=3; joint welded 0; joint welded 0; ring top_rise=2000; ring top_rise=-4000; ring; } |
  expect_lines 0 "Bow 3.000 mm, at joint 1 (the bow isn't judged)"
{ drawing rings=2; joint; ring; ring; } | expect_lines 0 "Bow 0.000 mm, at joint 0 (the bow isn't judged)"
{ drawing rings=1; ring; } | expect_sheet 0 "$(lines \
  "Ring 0: turn to the shop's mark 0" \
  "Lean 0.000 +/- 0.001 of 1.000 mm, toward the shop's mark 0" \
  PASS)"

# ---- Whose mark it is ----

# One bulge makes a step at a mark of its own ring, and a lean toward a mark of the shop's.
step="  step 4.167 +/- 0.653 of 3.000 mm, at ring 1's mark 2"
lean="Lean 0.833 +/- 0.006 of 5.000 mm, toward the shop's mark"
bulging 0 2 'welded 4' '' | expect_lines 1 "Ring 1: turn to the shop's mark 4" "$step" "$lean 6"
bulging 1 2 'welded 4' '' | expect_lines 1 "$step" "$lean 2"

# Wherever the bulge is and however its ring is turned, both of those marks lead to it.
for mark in 0 5 11; do
  for weld in 0 3 7; do
    bulging 0 $mark "welded $weld" 'welded 2' | expect_bulge $mark $weld
    bulging 1 $mark "welded $weld" 'welded 2' | expect_bulge $mark 0
    bulging 2 $mark "welded $weld" 'welded 2' | expect_bulge $mark 10
  done
done

# ---- Failures ----

# They're listed from the bottom up, and then the verdict ends the sheet.
{ drawing rings=2; joint; ring bottom_rise=2000; ring bottom_radius=2004000 bottom_saddle=1500; } |
  expect_sheet 1 "$(lines \
    "Ring 0: turn to the shop's mark 0" \
    "Ring 1: turn to the shop's mark 0" \
    "Joint 0: set ring 1's mark 0 on ring 0's mark 0" \
    "  step 4.000 +/- 0.625 of 3.000 mm, at ring 0's mark 0" \
    "  gap  3.000 +/- 0.469 of 2.000 mm, at ring 0's mark 0" \
    "Lean 6.000 +/- 0.007 of 1.000 mm, toward the shop's mark 0" \
    "Bow 0.000 mm, at joint 0 (the bow isn't judged)" \
    "Failed: the step at joint 0" \
    "Failed: the gap at joint 0" \
    "Failed: the lean" \
    "FAIL: no turning of these rings passes")"

# ---- The advice ----

# With nothing left to turn, a wider search is no use. One ring has no joint to turn either.
steep 'welded 0' 'welded 0' |
  expect_lines 1 "Lean 80.999 +/- 0.714 of 81.705 mm, toward the shop's mark 6" \
    "Bow 27.000 mm, at joint 0 (the bow isn't judged)" "$only_the_allowance"
steep 'welded 0' 'tacked 0' | expect_lines 1 "$try_without_tacks"
{ drawing rings=1 lean=27235; ring bottom_rise=18000; } | expect_lines 1 "$only_the_allowance"

# The advice follows from the sheet's own lines for the joints, in every mix of them. The stack is the
# same each time, and a tack at 3 is broken.
for lower in '' 'welded 0' 'tacked 0' 'tacked 3'; do
  for upper in '' 'welded 0' 'tacked 0' 'tacked 3'; do
    got=$(steep_and_pinned "$lower" "$upper" | sheet 1)
    case $got in
      *' set ring'*'leave it'* | *'leave it'*' set ring'*) advice=$try_either ;;
      *' set ring'*) advice=$try_wider ;;
      *'leave it'*) advice=$try_without_tacks ;;
      *) advice=$only_the_allowance ;;
    esac
    steep_and_pinned "$lower" "$upper" | expect_lines 1 'Failed: the lean' "$advice"
  done
done

#!/bin/sh
# Builds the library for C, and tests it from there. It runs in the package's folder.
set -eu

stet build --lib c ringfit.stet -o dist/c

compile() {
  cc -O2 -Wall -Wextra -Werror -iquote dist/c "$1" \
    dist/c/ringfit_rt.c dist/c/ringfit_try.c dist/c/libringfit.a -pthread -lm -o "dist/$(basename "$1" .c)"
}

compile hosts/c/test_ringfit.c
dist/test_ringfit

# The README's example passes, and prints what it says that it does.
sed -n '/^```c$/,/^```$/p' README.md | sed '/^```/d' > dist/example.c
compile dist/example.c
dist/example > dist/sheet.txt
grep -qF "It prints \"$(cat dist/sheet.txt)\"." README.md

compile hosts/c/plan_tower.c
dist/plan_tower < hosts/c/section.txt > dist/sheet.txt
diff hosts/c/section.expected dist/sheet.txt

# Every numbered mark on the sheet says whose it is. A step's or a gap's is its joint's lower ring's,
# a joint is set by two rings' marks, and any other is the shop's.
expect_owned_marks() {
  awk '
    { rest = $0 }
    /^Joint / { joint = $2 + 0; gsub(/ring [0-9]+.s mark/, "", rest) }
    /^  / { gsub("ring " joint ".s mark", "", rest) }
    !/^(Joint |  )/ { gsub(/the shop.s mark/, "", rest) }
    rest ~ /mark [0-9]/ { print "This line has a mark with no owner, or the wrong one: " $0; exit 1 }
  ' dist/sheet.txt
}

# Makes an edit to the sample, and expects an exit code and a line of output.
sample=hosts/c/section.txt
check() {
  code=0
  sed "$1" "$sample" | dist/plan_tower > dist/sheet.txt 2>&1 || code=$?
  if [ "$code" != "$2" ] || ! grep -qxF "$3" dist/sheet.txt; then
    echo "After $1, expected exit code $2 and \"$3\", but got $code and:"
    cat dist/sheet.txt
    exit 1
  fi
  expect_owned_marks
}

check 's/^door 0/door 2/' 0 "Ring 2: turn to the shop's mark 0"
check 's/^door 0/door none/' 0 "Ring 0: turn to the shop's mark 0"
check 's/^lean 7400/lean 3000/' 1 'Failed: the lean'
check 's/^joint 3000 2000/joint 400 2000/' 1 'Failed: the step at joint 0'
check 's/^joint 3000 2000/joint 3000 200/' 1 'Failed: the gap at joint 0'
check 's/^door 0/door 4/' 2 "No plan: the door is in a ring that isn't there."
check 's/^seam_separation 45000/seam_separation 100000/' 2 \
  'No plan: joint 0: no turn keeps the seams far enough apart.'
check 's/^lean 7400/lean 6.0/' 2 'Expected a whole number, but found "6.0".'
check 's/^rings 4/rings 5/' 2 'Expected joint, but found "uncertainty".'
check '$d' 2 'Expected heights, but found "".'

# To lean by under 6 mm, it needs joint 1 at offset 2, where the step may be 2.802 mm.
tight='s/^lean 7400/lean 6000/'
check "$tight" 1 'FAIL: no turning of these rings passes'
sed 's/of 7.400 mm/of 6.000 mm/; s/^PASS$/Failed: the lean\nFAIL: no turning of these rings passes/' \
  hosts/c/section.expected | diff - dist/sheet.txt
check "$tight; s/^joint 2500/joint 2801/" 1 'Failed: the lean'
check "$tight; s/^joint 2500/joint 2802/" 0 "  step 1.936 +/- 0.866 of 2.802 mm, at ring 1's mark 0"

# A joint that's welded as it was planned changes just its own line of the sheet.
weld='s/^joint 3000 2000/& welded'
check "$weld 0/" 0 "Joint 0: already welded, with ring 1's mark 0 on ring 0's mark 0"
sed 's/^Joint 0: set/Joint 0: already welded, with/' hosts/c/section.expected | diff - dist/sheet.txt
check 's/^joint 2500 2000/& welded 6/' 1 "Joint 2: already welded, with ring 3's mark 0 on ring 2's mark 6"
check "$weld 5/" 1 'FAIL: no turning that keeps the welds passes'
check "$weld 12/" 2 "No plan: joint 0: its welded offset isn't a mark of the circle."
check "$weld 3/" 2 "No plan: joint 0: it's welded with two seams too close, so the weld must be cut."
check "$weld/" 2 'Expected a whole number, but found "joint".'

# So does one that's tacked as it was planned.
tack='s/^joint 3000 2000/& tacked'
check "$tack 0/" 0 "Joint 0: leave it as tacked, with ring 1's mark 0 on ring 0's mark 0"
sed 's/^Joint 0: set/Joint 0: leave it as tacked, with/' hosts/c/section.expected | diff - dist/sheet.txt
check "$tack 12/" 2 "No plan: joint 0: its tacked offset isn't a mark of the circle."
check "$tack -1/" 2 "No plan: joint 0: its tacked offset isn't a mark of the circle."
check "$tack 0 welded 0/" 2 "No plan: joint 0: it's given as both tacked and welded."
check "$weld 0 tacked 0/" 2 "No plan: joint 0: it's given as both tacked and welded."
check "$tack/" 2 'Expected a whole number, but found "joint".'

# A tack that fits at offset 1 fails the lean. That only condemns the rings if every offset would.
check "$tack 1/" 1 'FAIL: a wider search, or a plan without the tacks, might find a turning that passes'
check "$tack 1/; $tight" 1 'FAIL: no turning of these rings passes'

# A tack that fails is left if no other offset is better.
check 's/^joint 3000 2000/joint 400 2000 tacked 7/' 1 \
  "Joint 0: leave it as tacked, with ring 1's mark 0 on ring 0's mark 7"

# The sheet says to leave a joint exactly when it's planned at its tack. That's tried at every mark,
# where any step passes and only the seams break a tack, where some pass, and where none does.
for step in 9000 3000 400; do
  for tacked in $(seq 0 11); do
    sed "s/^joint 3000 2000/joint $step 2000 tacked $tacked/" "$sample" | dist/plan_tower > dist/sheet.txt || [ $? = 1 ]
    planned=$(sed -n "s/^Ring 1: turn to the shop's mark //p" dist/sheet.txt)
    if [ "$planned" = "$tacked" ]; then action='leave it as tacked, with'; else action='break the tacks, and set'; fi
    if ! grep -qxF "Joint 0: $action ring 1's mark 0 on ring 0's mark $planned" dist/sheet.txt; then
      echo "With a step of $step and a tack at $tacked, expected \"$action\", but got:"
      cat dist/sheet.txt
      exit 1
    fi
  done
done

sample=hosts/c/tacked.txt
dist/plan_tower < "$sample" > dist/sheet.txt
diff hosts/c/tacked.expected dist/sheet.txt
check '0,/tacked 3/s//welded 3/; s/tacked 3/tacked 1/' 0 \
  "Joint 1: leave it as tacked, with ring 2's mark 0 on ring 1's mark 1"
grep -qxF "Joint 0: already welded, with ring 1's mark 0 on ring 0's mark 3" dist/sheet.txt

sample=hosts/c/welded.txt
dist/plan_tower < "$sample" > dist/sheet.txt
diff hosts/c/welded.expected dist/sheet.txt
check 's/^shift_uncertainty 200/shift_uncertainty 7400/' 1 'Failed: the lean'
check 's/^shift 1900/shift 58000/' 2 'No plan: part 0: its shift is more than 1% of its height.'
check '$s/ 580/ 290/g' 2 \
  "No plan: part 0: its height differs from the sum of its rings' by more than 1%."
check 's/ welded 6//' 2 "No plan: part 0: a joint inside it isn't welded."
check 's/ welded 6/ tacked 6/' 2 "No plan: part 0: a joint inside it isn't welded."
check 's/^last 2/last 4/' 2 "No plan: part 0: it has a ring that isn't there."
check 's/^parts 1/parts 2/; /^first/,$H; $G' 2 'No plan: part 1: it shares a ring with an earlier part.'
check 's/^parts 1/parts 2/' 2 'Expected first, but found "".'
check '/^parts 1/d' 2 'Expected the end, but found "first".'

# These print the pieces of a tower of round rings on 12 marks. `drawing` takes the lean that's
# allowed, and then how each joint is held. `ring` takes how high its top rim is at mark 0, and
# perhaps a mark at which that rim bulges by 5 mm.
drawing() {
  echo "marks 12 rings $# door 0 lean $1 seam_separation 45000"
  shift
  for held; do echo "joint 3000 2000 $held"; done
}
ring() {
  awk -v high="$1" -v bulge="${2:--1}" 'BEGIN {
    printf "uncertainty 0 0 seams 0"
    for (top = 0; top <= 1; top++) {
      printf "\n%s radii", top ? "top" : "bottom"
      for (mark = 0; mark < 12; mark++) printf " %d", 2000000 + 5000 * (top && mark == bulge)
      printf " heights"
      for (mark = 0; mark < 12; mark++) printf " %.0f", top * (3000000 + high * cos(mark * atan2(0, -1) / 6))
    }
    print ""
  }'
}

# The sheet gives the bow, even one of 0, unless there's no joint to count.
sample=dist/tower.txt
{ drawing 1000 'welded 0' 'welded 0'; ring 2000; ring -4000; ring 0; } > "$sample"
check '' 0 "Bow 3.000 mm, at joint 1 (the bow isn't judged)"
{ drawing 1000 ''; ring 0; ring 0; } > "$sample"
check '' 0 "Bow 0.000 mm, at joint 0 (the bow isn't judged)"
{ drawing 1000; ring 0; } > "$sample"
check '' 0 PASS
if grep -i bow dist/sheet.txt; then exit 1; fi

# One bulge makes a step at a mark of its own ring, and a lean toward a mark of the shop's.
{ drawing 5000 'welded 4' ''; ring 0; ring 0 2; ring 0; } > "$sample"
check '' 1 "Ring 1: turn to the shop's mark 4"
for door_and_lean in '0 6' '1 2'; do
  set -- $door_and_lean
  check "s/door 0/door $1/" 1 "  step 4.167 +/- 0.653 of 3.000 mm, at ring 1's mark 2"
  check "s/door 0/door $1/" 1 "Lean 0.833 +/- 0.006 of 5.000 mm, toward the shop's mark $2"
done

# Wherever the bulge is and however its ring is turned, both of those marks lead to it.
for bulge in 0 5 11; do
  for weld in 0 3 7; do
    { drawing 5000 "welded $weld" 'welded 2'; ring 0; ring 0 "$bulge"; ring 0; } > "$sample"
    for door_and_turn in "0 $weld" '1 0' '2 10'; do
      set -- $door_and_turn
      check "s/door 0/door $1/" 1 "Ring 1: turn to the shop's mark $2"
      grep -q "^  step 4.167 .*, at ring 1's mark $bulge\$" dist/sheet.txt
      grep -q "^Lean .*, toward the shop's mark $((($2 + bulge) % 12))\$" dist/sheet.txt
    done
  done
done

# These rings fail only by the allowance for their bow. With nothing left to turn, a wider search is
# no use.
only_the_bow='FAIL: the lean fails only by the allowance for its bow'
only_the_tacks='FAIL: a plan without the tacks might find a turning that passes'
{ drawing 81705 'welded 0' 'welded 0'; ring 18000; ring 18000; ring 18000; } > "$sample"
check '' 1 "Lean 80.999 +/- 0.714 of 81.705 mm, toward the shop's mark 6"
check '' 1 "$only_the_bow"
check '3s/welded/tacked/' 1 "$only_the_tacks"

# The advice follows from the sheet's own lines for the joints, in every mix of them. The seams only
# allow offset 0, so the stack is the same each time, and a tack at 3 is broken.
for lower in '' 'welded 0' 'tacked 0' 'tacked 3'; do
  for upper in '' 'welded 0' 'tacked 0' 'tacked 3'; do
    { drawing 81705 "$lower" "$upper"; ring 18000; ring 18000; ring 18000; } |
      sed 's/separation 45000/separation 180000/; 7s/seams 0/seams 1 180000/; s/seams 0/seams 1 0/' > "$sample"
    check '' 1 'Failed: the lean'
    case "$(grep -c ' set ring' dist/sheet.txt || true) to set, $(grep -c 'leave it' dist/sheet.txt || true) left" in
      '0 to set, 0 left') advice=$only_the_bow ;;
      '0 to set,'*) advice=$only_the_tacks ;;
      *', 0 left') advice='FAIL: a wider search might find a turning that passes' ;;
      *) advice='FAIL: a wider search, or a plan without the tacks, might find a turning that passes' ;;
    esac
    check '' 1 "$advice"
  done
done

# One ring has no joint to turn either.
{ drawing 27235; ring 0; } |
  sed '/^bottom/s/heights.*/heights 18000 15588 9000 0 -9000 -15588 -18000 -15588 -9000 0 9000 15588/' > "$sample"
check '' 1 "$only_the_bow"

# A sheet that can't be written is no plan, however the output is buffered.
for buffering in 0 L 65536; do
  code=0
  stdbuf "-o$buffering" dist/plan_tower < hosts/c/section.txt >&- 2> dist/errors.txt || code=$?
  if [ "$code" != 2 ] || ! grep -qxF "The sheet couldn't be written." dist/errors.txt; then
    echo "With no output and buffering $buffering, expected exit code 2 and why, but got $code and:"
    cat dist/errors.txt
    exit 1
  fi
done

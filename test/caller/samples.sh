# Plans the three samples in hosts/c, as they are and with edits.
. test/caller/helpers.sh

for name in section tacked welded; do
  sample $name | expect_sheet 0 "$(sample_sheet $name)"
done

# ---- The drawing and the door ----

sample section 's/^door 0/door 2/' | expect_lines 0 "Ring 2: turn to the shop's mark 0"
sample section 's/^door 0/door none/' | expect_lines 0 "Ring 0: turn to the shop's mark 0"
sample section 's/^lean 7400/lean 3000/' | expect_lines 1 'Failed: the lean'
sample section 's/^joint 3000 2000/joint 400 2000/' | expect_lines 1 'Failed: the step at joint 0'
sample section 's/^joint 3000 2000/joint 3000 200/' | expect_lines 1 'Failed: the gap at joint 0'
sample section 's/^door 0/door 4/' | expect_refusal "No plan: the door is in a ring that isn't there."
sample section 's/^seam_separation 45000/seam_separation 100000/' |
  expect_refusal 'No plan: joint 0: no turn keeps the seams far enough apart.'
sample section 's/^lean 7400/lean 6.0/' | expect_refusal 'Expected a whole number, but found "6.0".'
sample section 's/^rings 4/rings 5/' | expect_refusal 'Expected joint, but found "uncertainty".'
sample section '/^# Ring 3/,$ { /heights 290/d; }' | expect_refusal 'Expected heights, but found "".'

# To lean by under 6 mm, it needs joint 1 at offset 2, where the step may be 2.802 mm.
tight='s/^lean 7400/lean 6000/'
failed='s/of 7.400 mm/of 6.000 mm/; s/^PASS$/Failed: the lean\nFAIL: no turning of these rings passes/'
sample section "$tight" | expect_sheet 1 "$(sample_sheet section "$failed")"
sample section "$tight; s/^joint 2500/joint 2801/" | expect_lines 1 'Failed: the lean'
sample section "$tight; s/^joint 2500/joint 2802/" |
  expect_lines 0 "  step 1.936 +/- 0.866 of 2.802 mm, at ring 1's mark 0"

# ---- Welds ----

# A joint that's welded as it was planned changes just its own line of the sheet.
weld='s/^joint 3000 2000/& welded'
sample section "$weld 0/" |
  expect_sheet 0 "$(sample_sheet section 's/^Joint 0: set/Joint 0: already welded, with/')"

sample section 's/^joint 2500 2000/& welded 6/' |
  expect_lines 1 "Joint 2: already welded, with ring 3's mark 0 on ring 2's mark 6"
sample section "$weld 5/" | expect_lines 1 'FAIL: no turning that keeps the welds passes'
sample section "$weld 12/" | expect_refusal "No plan: joint 0: its welded offset isn't a mark of the circle."
sample section "$weld 3/" |
  expect_refusal "No plan: joint 0: it's welded with two seams too close, so the weld must be cut."
sample section "$weld/" | expect_refusal 'Expected a whole number, but found "joint".'

# ---- Tacks ----

# A joint that's tacked as it was planned changes just its own line too.
tack='s/^joint 3000 2000/& tacked'
sample section "$tack 0/" |
  expect_sheet 0 "$(sample_sheet section 's/^Joint 0: set/Joint 0: leave it as tacked, with/')"

sample section "$tack 12/" | expect_refusal "No plan: joint 0: its tacked offset isn't a mark of the circle."
sample section "$tack -1/" | expect_refusal "No plan: joint 0: its tacked offset isn't a mark of the circle."
sample section "$tack 0 welded 0/" | expect_refusal "No plan: joint 0: it's given as both tacked and welded."
sample section "$weld 0 tacked 0/" | expect_refusal "No plan: joint 0: it's given as both tacked and welded."
sample section "$tack/" | expect_refusal 'Expected a whole number, but found "joint".'

# A tack that fits at offset 1 fails the lean. That only condemns the rings if every offset would.
sample section "$tack 1/" |
  expect_lines 1 'FAIL: a wider search, or a plan without the tacks, might find a turning that passes'
sample section "$tack 1/; $tight" | expect_lines 1 'FAIL: no turning of these rings passes'

# A tack that fails may be left, if no other offset is better.
sample section 's/^joint 3000 2000/joint 400 2000 tacked 7/' |
  expect_lines 1 "Joint 0: leave it as tacked, with ring 1's mark 0 on ring 0's mark 7"

# The first of the two tacks becomes a weld, and the second moves.
sample tacked '0,/tacked 3/s//welded 3/; s/tacked 3/tacked 1/' | expect_lines 0 \
  "Joint 0: already welded, with ring 1's mark 0 on ring 0's mark 3" \
  "Joint 1: leave it as tacked, with ring 2's mark 0 on ring 1's mark 1"

# The sheet says to leave a joint exactly when it's planned at its tack. That's tried at every mark,
# where any step passes and only the seams break a tack, where some pass, and where none does.
for step in 9000 3000 400; do
  for tacked in $(seq 0 11); do
    got=$(sample section "s/^joint 3000 2000/joint $step 2000 tacked $tacked/" | run)
    lines "$got" | grep -qx 'exit [01]' || fail 'a plan' "$got"
    planned=$(lines "$got" | sed -n "s/^Ring 1: turn to the shop's mark //p")
    if [ "$planned" = "$tacked" ]; then action='leave it as tacked, with'; else action='break the tacks, and set'; fi
    lines "$got" | grep -qxF "Joint 0: $action ring 1's mark 0 on ring 0's mark $planned" ||
      fail "\"$action\", for a step of $step and a tack at $tacked" "$got"
  done
done

# ---- Parts ----

sample welded 's/^shift_uncertainty 200/shift_uncertainty 7400/' | expect_lines 1 'Failed: the lean'
sample welded 's/^shift 1900/shift 58000/' |
  expect_refusal 'No plan: part 0: its shift is more than 1% of its height.'
sample welded '/heights 580/s/ 580/ 290/g' |
  expect_refusal "No plan: part 0: its height differs from the sum of its rings' by more than 1%."
sample welded 's/ welded 6//' | expect_refusal "No plan: part 0: a joint inside it isn't welded."
sample welded 's/ welded 6/ tacked 6/' | expect_refusal "No plan: part 0: a joint inside it isn't welded."
sample welded 's/^last 2/last 4/' | expect_refusal "No plan: part 0: it has a ring that isn't there."
{ sample welded 's/^parts 1/parts 2/'; sample welded '/^# Part 0/,$ !d'; } |
  expect_refusal 'No plan: part 1: it shares a ring with an earlier part.'
sample welded 's/^parts 1/parts 2/' | expect_refusal 'Expected first, but found "".'
sample welded '/^parts 1/d' | expect_refusal 'Expected the end, but found "first".'

# Tower Ring Fit Planner
A wind tower is welded from steel rings, and each ring is slightly oval and cut slightly out of square. This library chooses how to turn the measured rings so that those errors cancel and their weld seams stay apart. It can also plan the rest of a tower that's partly welded or tacked.

A C program gives it the readings around each rim, the seams' positions and the drawing's tolerances. It returns a turning mark for each ring, predicts how the stack will fit, and says whether that passes. It keeps no state and touches no files. Read [its limits](#limits) before you rely on a pass.

## Plan a tower
The library comes with a small caller, which reads measurements from a file and prints a sheet for the shop. You need `stet` and a C compiler. Run these commands in this folder to build both, and to plan a sample of four rings:
```sh
stet build --lib c ringfit.stet -o dist/c
cc -O2 -iquote dist/c hosts/c/plan_tower.c dist/c/*.c dist/c/libringfit.a -pthread -o dist/plan_tower
dist/plan_tower < hosts/c/section.txt
```
The last one prints this sheet:
```text
Ring 0: turn to the shop's mark 0
Ring 1: turn to the shop's mark 0
Ring 2: turn to the shop's mark 6
Ring 3: turn to the shop's mark 9
Joint 0: set ring 1's mark 0 on ring 0's mark 0
  step 1.499 +/- 0.796 of 3.000 mm, at ring 0's mark 1
  gap  0.763 +/- 0.467 of 2.000 mm, at ring 0's mark 9
Joint 1: set ring 2's mark 0 on ring 1's mark 6
  step 1.530 +/- 0.803 of 2.500 mm, at ring 1's mark 6
  gap  0.504 +/- 0.429 of 2.000 mm, at ring 1's mark 3
Joint 2: set ring 3's mark 0 on ring 2's mark 3
  step 0.344 +/- 0.617 of 2.500 mm, at ring 2's mark 10
  gap  1.197 +/- 0.534 of 2.000 mm, at ring 2's mark 3
Lean 5.191 +/- 2.113 of 7.400 mm, toward the shop's mark 2
Bow 2.608 mm, at joint 1 (the bow isn't judged)
PASS
```
- A **turn** is the mark on the shop's circle that a ring's own mark 0 goes to. The ring with the door never turns.
- A joint's **offset** is the lower ring's mark at which the upper ring's mark 0 sits.
- A **step** is the most that one edge stands out sideways from the other.
- A **gap** is the widest opening when the two edges just touch. It doesn't include a root gap that the welder sets.
- The **lean** is the sideways distance from the lowest rim's center to the highest's, with the lowest rim standing level.

"1.499 +/- 0.796 of 3.000 mm" gives a prediction, its uncertainty and the drawing's tolerance. A size passes if the first two add up to no more than the third, and the stack passes if every step, every gap and the lean do.

To plan your own tower, copy [section.txt](hosts/c/section.txt) and put in your measurements. [welded.txt](hosts/c/welded.txt) shows how to give a welded joint and a measured part, and [tacked.txt](hosts/c/tacked.txt) shows tacks. The caller exits with 0 if the stack passes, 1 if it doesn't, and 2 if there's no plan. You may give it a search width as its one argument, which is otherwise 2000.

## Call it from C
Save this program as dist/example.c:
```c
#include <stdio.h>
#include "ringfit.h"

int main(void) {
  // A radius and a height at each of eight marks. The top rim is 2 mm oval, and so is the next one.
  int32_t oval[] = {2000, 0, -2000, 0, 2000, 0, -2000, 0};
  ringfit_Reading base[8], lower[8], upper[8], top[8];
  for (int mark = 0; mark < 8; mark++) {
    base[mark] = (ringfit_Reading){.radius = 2000000, .height = 0};
    lower[mark] = (ringfit_Reading){.radius = 2000000 + oval[mark], .height = 3000000};
    upper[mark] = (ringfit_Reading){.radius = 2000000 - oval[mark], .height = 0};
    top[mark] = (ringfit_Reading){.radius = 2000000, .height = 3000000};
  }
  int32_t seam_at_90[] = {90000}, seam_at_0[] = {0};
  ringfit_Uncertainty uncertainty = {.radius = 100, .height = 30};
  ringfit_Ring rings[] = {
    {.bottom = {base, 8}, .top = {lower, 8}, .seams = {seam_at_90, 1}, .uncertainty = uncertainty},
    {.bottom = {upper, 8}, .top = {top, 8}, .seams = {seam_at_0, 1}, .uncertainty = uncertainty},
  };
  ringfit_JointTolerance joints[] = {{.step = 2000, .gap = 2000}};
  ringfit_Tower tower = {
    .marks = 8,
    .rings = {rings, 2},
    .door = {.is_some = true, .value = 0},
    .drawing = {.joints = {joints, 1}, .lean = 6000, .seam_separation = 45000},
  };

  ringfit_PlanOrProblem answer = ringfit_plan(&tower, ringfit_default_search_width);
  if (answer.kind == ringfit_PlanOrProblem_failed) {
    ringfit_Text why = ringfit_Problem_message(&answer.failed);
    printf("No plan: %.*s\n", (int)why.size, why.data);
    ringfit_drop_Text(&why);
    return 2;
  }

  // A stack that fails has a plan too, so always look at the verdict.
  bool passes = answer.ok.verdict == ringfit_Verdict_passes;
  printf("%s, with ring 1 at mark %d\n", passes ? "Passes" : "Fails", (int)answer.ok.turns.data[1]);
  ringfit_drop_Plan(&answer.ok);
  return passes ? 0 : 1;
}
```
Once the library is built, these commands compile it and run it:
```sh
cc -O2 -iquote dist/c dist/example.c dist/c/*.c dist/c/libringfit.a -pthread -o dist/example
dist/example
```
It prints this line:
```text
Passes, with ring 1 at mark 6
```
The generated dist/c/ringfit.h describes every field. Leave `capacity` 0 in your own lists, and zero any field that you don't set. `ringfit_plan` aborts if memory runs out, and `ringfit_try_plan`, which the small caller uses, returns instead. For a build to ship, write `stet release` in place of `stet build`.

## Measure the rings
Lengths are micrometers, and angles are thousandths of a degree. Marks, angles and turns run counterclockwise as seen from above. Rings count from 0 at the bottom, and joint n is on top of ring n.

Each rim needs a reading of its radius and its height at every mark. Measure both rims of a ring from one upright axis near its center, with heights upward from one level, and every radius to the same surface of the plate. A ring's `uncertainty` is the most by which any one of its readings may be wrong.

There are two circles of marks. Each ring has its own marks, which its readings and seams are given by, and which turn with it. The shop's circle has as many, and stays put. So a ring's mark 2 is at the shop's mark 6 after a turn of 4. A turn and the lean's direction are the shop's marks. A joint's offset, step and gap are at marks of its lower ring, so find them on that ring. The sheet always says whose mark it means.

## Read the plan
### The verdict
A stack that fails still gets a plan, with a list of its failures, so always look at the verdict.
- `passes` means that every step, every gap and the lean are within tolerance.
- `cannot_pass` means that no turning which keeps the welds would pass, even with every tack broken.
- `no_pass_found` means that the joints pass, but the search neither brought the lean within tolerance nor showed that it can't be. A larger `search_width` may settle it. No width helps if the lean at best fails only by its bow allowance, if it could only pass by breaking a tack that fits, or if every joint is welded or left as tacked.

### The bow and the bow allowance
These are two different figures, and only the second can fail a tower.

**The bow** is the furthest that any joint's center lies sideways from the straight line between the lowest rim's center and the highest's. `plan.bow` has that distance and its joint, and the sheet prints both. It has no uncertainty and no tolerance, and it isn't judged. Joints inside a measured part are skipped, and with no joint to count there's no bow.

**The bow allowance** is part of the lean's uncertainty, and the sheet calls it "the allowance for its bow". The lean is predicted by adding up what each ring would do to it if that ring stood upright. That sum is slightly wrong where the stack has tipped on its way up, and the allowance is the most by which it can be. It's next to nothing for a straight stack, and about a millimeter for 40 rings whose rims each rise by 2 mm.

So one sheet can speak of both, as this one for three steeply cut, welded rings does:

    Lean 80.999 +/- 0.714 of 81.705 mm, toward the shop's mark 6
    Bow 27.000 mm, at joint 0 (the bow isn't judged)
    Failed: the lean
    FAIL: the lean fails only by the allowance for its bow

The 27 mm is the bow, and plays no part in the verdict. The allowance is inside the 0.714 mm. The lean would pass without it, so the real tower may be within tolerance, but the plan can't promise that.

## A tower that's partly welded
**Welded joints.** Leave `tower.welds` empty, or give it one entry for each joint. A welded joint's entry has its offset. The plan keeps those offsets, chooses the others, and judges every joint alike. Rings that are welded together turn as one, and the door's ring still has a turn of 0. With every joint welded, the plan just checks your own turns.

**Measured parts.** A part is a run of two or more rings whose joints are all welded. For the lean it counts as one tall, rigid ring, so only its two end rims and its shift add uncertainty. The joints at its ends use its rims, and those inside it still use the rings' own readings. List parts in `tower.parts`, in any order, with no ring in two of them.

To measure a part:
1. Note its `first` and `last` ring.
2. Set up an upright axis near the center of its lowest rim, and another near the center of its highest. The two axes have to be parallel.
3. Read the lowest rim at the first ring's marks, and the highest at the last ring's, with each rim's radii from its own axis. Take the heights of both from one level, so that they differ by the part's whole height. Give their `uncertainty` as for a ring.
4. Measure the `shift` from the lower axis to the upper: `x` toward the first ring's mark 0, and `y` toward a quarter turn counterclockwise from that. Its `uncertainty` is the furthest that it may be wrong in any direction.

## Tacked joints
Leave `tower.tacks` empty, or give it one entry for each joint. A tacked joint's entry has its offset, as for a weld. In the small caller's file, that's `joint 3000 2000 tacked 3`. A joint can't be both tacked and welded, and a tack doesn't count as a weld inside a part.
- **A tack that fits is kept,** though another offset would fit better, and the other joints are chosen around it. It fits if the step and the gap both pass there, with their uncertainties, and its seams are far enough apart.
- **Any other tacked joint is planned as though it weren't tacked.** The plan may move it, or may happen to leave it where it is.
- **Leave a tacked joint if its planned `offset` is the tacked one.** Otherwise break the tacks, and set the ring at the planned offset. [The sheet](hosts/c/tacked.expected) says which.
- **A tack that fits is kept even if the lean then fails.** The verdict is `cannot_pass` only if breaking tacks wouldn't help either. If it's `no_pass_found`, plan again with some or all of the tacks left out, to see whether breaking them would pass.

## Limits
### What's refused
The geometry is that of small errors, so measurements that are far out get no plan.
- The marking circle needs at least 8 marks, and the stack may be at most 2,147 m tall.
- A rim may be off center by up to 1% of its radius, may slope by up to 1 in 100, and may be uncertain by up to 1% of its radius. No reading may be over 5% of the radius from its rim's mean, and a top rim has to be above its bottom rim at every mark. That goes for rings and parts alike.
- A part's height has to be within 1% of the sum of its rings' heights. Its shift and the shift's uncertainty may each be up to 1% of its height.

### What a pass can miss
- **A slip that isn't refused can turn a fail into a pass.** A ring that isn't in a part has nothing to compare its height with, so reading its top from the wrong level can hide most of the lean. The lowest rim meets no other, so giving its diameter for its radius goes unnoticed, and halves the lean that its slope causes. A part's height that's wrong by under 1% is accepted, and the difference isn't counted as uncertainty.
- **A part overrules its rings without a word,** however much they disagree, and even if it's less certain. The sheet doesn't list the parts, so it doesn't show that one was left out of the file, either.
- **Rims of three or more lobes can hide between the marks,** and so can a dent or a peak at a seam. A pass covers the whole way round only for rims that are round, oval or saddle-shaped, which is at most two lobes in radius or in height. On 12 marks, three lobes can make a step of 3.66 mm show as 2.59.
- **A ring that's set off its mark isn't counted** in the uncertainty.
- **The rings are taken to be rigid,** and to be fitted centered, with their rims' best-fit planes parallel. The predictions don't hold for a ring that's just set down on its high spots, and they don't count sag, jacking or weld shrinkage. A measured part's figures show what welding did to it, and it's taken to be rigid from then on.
- **Sag while a part is measured is taken for its shape,** as when it lies on rollers. Support it so that it doesn't bend, or count the most that sag could do in the uncertainties that you give.
- **The plan doesn't try to keep the bow small,** so a tower that passes may be far out partway up. Look at the bow before you weld.

### What can cost needless work
- **A tack that fails may be broken though no other offset is better.** Its joint is planned as though it weren't tacked, so a tie needn't go to the tack.
- **A joint that narrowly fails on a coarse circle may pass on a finer one.** Each step's and gap's uncertainty has room for a peak between two marks. That raises the sum that's judged by about 41% on 8 marks, 15% on 12, 3.5% on 24 and 0.4% on 72.
- **The search isn't exact.** On a large stack it may miss the best turning, or miss a hard pass and say `no_pass_found`.

### Time and memory
A tower of 60 rings with 3,600 marks takes 1 to 3 seconds and about 30 MB if it passes easily. Where joints have that many offsets to choose from, a narrower search goes first, and its plan is used if the lean passes, though it may not be the very least lean. Otherwise the full search follows. If the joints are loose and the lean doesn't pass, that often takes about 50 seconds and has taken 80, or about 5 seconds with 360 marks. A smaller `search_width` is quicker. Keeping a tack adds 10 to 15 MB, and if the lean then can't pass, a second search without the tacks can bring the whole to about 2 minutes.

## What's proved
The compiler proves the rules in this section for every input. A plan starts with the *survey*, which refuses bad measurements, fits an edge to each rim, and works out how much each ring or part adds to the lean, and how uncertain those numbers are. **The survey's geometry and the size of the bow allowance are only tested, and the rules below take those numbers as given.** So it's proved that a stack which passes is within tolerance by those numbers, and only tested that it fits in steel. The proofs cover the library's answer, and not the sheet that the small caller prints. They don't rule out a crash or running out of memory.

**There's a plan only if all of these hold:**
- The circle has at least 8 marks.
- Each ring's and each part's top reading is above its bottom reading at every mark.
- Each part is two or more of the tower's rings, welded throughout, and shares no ring with another part. Its height is within 1% of the sum of its rings' heights.
- Every weld and tack is at a mark of the circle, and no joint has both.

Once the survey accepts a tower, and `search_width` is at least 1, only seams can stop a plan. The refusal names a joint whose seams no turn keeps apart (`seams_clash`), or one that's welded with its seams too close (`welded_seams_clash`).

**The turns keep these rules, whatever the verdict:**
- Every ring turns by a whole number of steps. The ring with the door doesn't turn, and with no door, the bottom ring doesn't.
- Every seam is at least the required angle from every seam of the neighboring rings.
- Every welded joint keeps its offset.
- A tack is kept if its step and gap pass there and its seams are apart.
- No joint that's still to be welded fails needlessly. Of the offsets that keep its seams apart, it gets one that fails the fewest tolerances. Of those, it gets one that's least far over, adding the step and the gap.

**The predictions follow from the survey and the turns:**
- Each rim's edge is fitted from its own ring's readings, or from the part's where a part ends there.
- Each step and gap is the largest at any mark between the two edges that meet there, turned as the plan says.
- The size that's judged is that prediction plus the survey's error for the two edges, raised to leave room for a peak between marks, and rounded up. So at the marks, a joint that passes has that room to spare, even with its edges as wrong as the survey says they may be.
- The lean is the sum of what the survey says each ring or part adds, turned as the plan says. Its uncertainty is the survey's, plus the bow allowance for those turns.
- For the lean, no ring is left out or listed twice: each stands alone, or in its part if it has one. How much each then adds is only tested.
- There's a bow exactly when some joint isn't inside a measured part, and it names such a joint. It's worked out from the plan's own turns, counted from the bottom ring's. Its size, and that its joint is the furthest out, are only tested.

**The verdict keeps these rules, for any size of tower and any `search_width`:**
- It's `passes` exactly when every step, every gap and the lean are within the drawing's tolerance, with their uncertainties added. The failures name just the ones that aren't.
- It's `cannot_pass` only if no turning that keeps the welds, and keeps the seams apart, would pass. That's so even with every tack broken and no bow allowance.
- It's `no_pass_found` only if the lean is the one failure. A turning that passes may still exist.

## What's only tested
**The geometry is compared with a model that stacks solid rings in three dimensions.** Nothing has been compared with a real tower.
- The model checks that the survey and the bow allowance are true of solid rings, and so that a stack which passes on paper fits in steel, even with every reading as wrong as it may be. It stacks straight and tapered towers, whole ones of 30 to 40 rings, bowed ones of up to 60, and short ones whose rings are nearly bad enough to refuse.
- It checks that a tower with measured parts which passes really leans within tolerance. It stacks the parts as solid bodies, with every reading and shift as wrong as it may be, including parts that are nearly bad enough to refuse. It also measures parts from solid rings, and compares the plan with those rings.
- It checks that the room for a peak between marks covers an oval or a saddle wherever it peaks, by stacking such rims at 16 points for each mark.
- It checks which mark the stack leans toward, how large the bow is, and which joint has it, with and without parts, and with the door in any ring.

**The search is compared with trying every turning of small stacks.**
- When it has room to try everything, it has to find a pass if there is one, prefer plans as NOTES.md says, and say `cannot_pass` for a hopeless lean.
- It has to pass larger towers that were built around a turning that passes, with a few rings out of square among perfect or nearly perfect ones.
- A plan with tacks has to match the plan that has welds in place of the tacks that fit, and no other tacks.
- The largest tower has to pass within 5 seconds if it has lean to spare. The other times above were measured by hand.

**Refusals are tested by example.**
- Tests check that good measurements are accepted, that the limits on rims, shifts and the stack's height are where this page puts them, and that a refusal names the right ring, part, weld or tack.
- Thousands of towers with wild numbers have to get a plan or a refusal, and never a crash. Indexes and sums are checked at run time.

**The small caller is written in C, so nothing about its sheet is proved.**
- A sample's joint is tacked at every mark in turn, under three tolerances, and the sheet has to say to leave it exactly when it's planned at its tack.
- The advice for `no_pass_found` is checked in every mix of free, welded and tacked joints on three rings. With every joint welded, that verdict has to mean that only the bow allowance is over.
- Every mark on the sheet has to say whose it is, and to lead to the right place.

## Change it
Start at `plan` in ringfit.stet, which states the main rules as claims. It calls survey.stet to check and fit the measurements, choices.stet to list each joint's possible offsets, tacks.stet and search.stet to pick among them, and report.stet to make the plan. The solid model is in model.tests.

Run `stet prove --thorough` and then `stet test --thorough --scripts` to check a change. That also runs this page's two examples as they're shown. [NOTES.md](NOTES.md) has the rules that must always hold, and the finer ones that this page leaves out.

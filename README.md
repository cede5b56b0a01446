# Tower Ring Fit Planner
A library for C that chooses how to turn the measured steel rings of a wind tower, so that their small errors cancel and their weld seams stay apart. It returns a turning mark for each ring, the predicted step and gap at each joint, the lean, the bow, and any failures. It can also plan the rest of a tower that's partly welded or tacked. It keeps no state and touches no files.

## Try it
    stet build --lib c ringfit.stet -o dist/c
    cc -O2 -iquote dist/c hosts/c/plan_tower.c dist/c/*.c dist/c/libringfit.a -pthread -o dist/plan_tower
    dist/plan_tower < hosts/c/section.txt

That small caller reads four rings' measurements, and prints [a sheet for the shop](hosts/c/section.expected). [welded.txt](hosts/c/welded.txt) shows how to give it a welded joint and a measured part, and [tacked.txt](hosts/c/tacked.txt) shows tacks. For a build to ship, write `release` in place of `build`.

## Call it
```c
#include <stdio.h>
#include "ringfit.h"

int main(void) {
  // A radius and a height at each of eight marks. The top rim is 2 mm oval, and so is the next one.
  int32_t oval[] = {2000, 0, -2000, 0, 2000, 0, -2000, 0};
  ringfit_Reading base[8], lower[8], upper[8], top[8];
  for (int mark = 0; mark < 8; mark++) {
    base[mark] = (ringfit_Reading){.radius = 2000000, .height = 0};
    lower[mark] = (ringfit_Reading){.radius = 2000000 + oval[mark], .height = 3000000};
    upper[mark] = (ringfit_Reading){.radius = 2000000 - oval[mark], .height = 0};
    top[mark] = (ringfit_Reading){.radius = 2000000, .height = 3000000};
  }
  int32_t seam_at_90[] = {90000}, seam_at_0[] = {0};
  ringfit_Uncertainty uncertainty = {.radius = 100, .height = 30};
  ringfit_Ring rings[] = {
    {.bottom = {base, 8}, .top = {lower, 8}, .seams = {seam_at_90, 1}, .uncertainty = uncertainty},
    {.bottom = {upper, 8}, .top = {top, 8}, .seams = {seam_at_0, 1}, .uncertainty = uncertainty},
  };
  ringfit_JointTolerance joints[] = {{.step = 2000, .gap = 2000}};
  ringfit_Tower tower = {
    .marks = 8,
    .rings = {rings, 2},
    .door = {.is_some = true, .value = 0},
    .drawing = {.joints = {joints, 1}, .lean = 6000, .seam_separation = 45000},
  };

  ringfit_PlanOrProblem answer = ringfit_plan(&tower, ringfit_default_search_width);
  if (answer.kind == ringfit_PlanOrProblem_failed) {
    ringfit_Text why = ringfit_Problem_message(&answer.failed);
    printf("No plan: %.*s\n", (int)why.size, why.data);
    ringfit_drop_Text(&why);
    return 2;
  }

  // A stack that fails has a plan too, so always look at the verdict.
  bool passes = answer.ok.verdict == ringfit_Verdict_passes;
  printf("%s, with ring 1 at mark %d\n", passes ? "Passes" : "Fails", (int)answer.ok.turns.data[1]);
  ringfit_drop_Plan(&answer.ok);
  return passes ? 0 : 1;  // It prints "Passes, with ring 1 at mark 6".
}
```
The generated ringfit.h describes every field.
- **Units.** Lengths are micrometers, and angles are thousandths of a degree. Marks, angles and turns run counterclockwise as seen from above. Rings count from 0 at the bottom, and joint n is on top of ring n.
- **Two circles of marks.** Each ring has its own marks, which its readings and seams are given by, and which turn with it. The shop's circle has as many, and stays put. A ring's turn is the shop's mark that its own mark 0 goes to, so its mark 2 is at the shop's mark 6 after a turn of 4. A turn and the lean's direction are the shop's marks. A joint's offset, step and gap are at marks of its lower ring, so find them on that ring. The sheet says which it means, as in "ring 1's mark 2" or "the shop's mark 6".
- **Readings.** Each rim has one for every mark of the marking circle, which needs at least 8. Measure both rims of a ring from one upright axis near its center, with heights upward from one level, and every radius to the same surface of the plate. The predictions hold only for rigid rings that are fitted centered, with their rims' best-fit planes parallel, and not for one that's just set down on its high spots.
- **Between the marks.** A pass covers the whole way round for rims that are round, oval or saddle-shaped (two lobes, in radius or in height). Anything finer, such as a dent or a peak at a seam, is only sure to be seen at the marks. The allowance for a peak between marks is part of each step's and gap's uncertainty. It raises the sum that's judged by about 41% on 8 marks, 15% on 12, 3.5% on 24 and 0.4% on 72. So a joint that narrowly fails on a coarse circle may pass on a finer one.
- **The bow** is the furthest that any joint's center lies sideways from the straight line between the lowest rim's center and the highest's. `plan.bow` has that distance and its joint, and the sheet prints both. **It isn't judged, and the plan doesn't try to keep it small,** so a tower that passes may be far out partway up. Look at it before you weld. It has no uncertainty. Joints inside a measured part are skipped, and with no joint to count there's no bow.
- **The verdict** is `passes`, `cannot_pass`, or `no_pass_found`. The last means that the joints pass, but the search neither brought the lean within tolerance nor showed that it can't be. Try a larger `search_width`, though a lean that at best fails only by the allowance for its bow (see NOTES.md) gets this verdict at any width. So does one that could only pass by breaking a tack that fits. No width helps when every joint is welded or left as tacked, and the sheet then blames that allowance, or suggests a plan without the tacks.
- **Memory.** Leave `capacity` 0 in your own lists, and zero any field that you don't set. `ringfit_plan` aborts if memory runs out, and `ringfit_try_plan`, which the small caller uses, returns instead.

A tower of 60 rings with 3,600 marks takes 1 to 3 seconds and about 30 MB if it passes easily. Where joints have that many offsets to choose from, a narrower search goes first, and its plan is used if the lean passes, though it may not be the very least lean. Otherwise the full search follows. If the joints are loose and the lean doesn't pass, that often takes about 50 seconds and has taken 80, or about 5 with 360 marks. A smaller `search_width` is quicker. Keeping a tack adds 10 to 15 MB, and if the lean then can't pass, a second search without the tacks can bring the whole to about 2 minutes.

## A tower that's partly welded
**Welded joints.** Leave `tower.welds` empty, or give it one entry for each joint. A welded joint's entry has its offset, which is the lower ring's mark at which the upper ring's mark 0 sits. The plan keeps those offsets, chooses the others, and judges every joint alike. Rings that are welded together turn as one, and the door's ring still has a turn of 0. `cannot_pass` then means that no turning which keeps the welds would pass. With every joint welded, the plan just checks your own turns.

**Measured parts.** A part is a run of two or more rings whose joints are all welded. For the lean it counts as one tall, rigid ring, so only its two end rims and its shift add uncertainty. The joints at its ends use its rims, and those inside it still use the rings' own readings. Its figures replace its rings' even if they're less certain. List parts in `tower.parts`, in any order, with no ring in two of them.

To measure a part:
1. Note its `first` and `last` ring.
2. Set up an upright axis near the center of its lowest rim, and another near the center of its highest. They have to be parallel, and each within 1% of the radius from its rim's center.
3. Read the lowest rim at the first ring's marks, and the highest at the last ring's, with each rim's radii from its own axis. Take the heights of both from one level, so that they differ by the part's whole height. The part is refused if that's further than 1% from the sum of its rings' heights. Give their `uncertainty` as for a ring.
4. Measure the `shift` from the lower axis to the upper: `x` toward the first ring's mark 0, and `y` toward a quarter turn counterclockwise from that. Its `uncertainty` is the furthest that it may be wrong in any direction. Neither that nor the shift's length may be over 1% of the part's height.

**Sag while a part is measured isn't allowed for.** If it bends under its own weight, as one that lies on rollers does, the plan takes that for its shape. Support it so that it doesn't, or count the most that sag could do in the uncertainties that you give.

## Tacked joints
Leave `tower.tacks` empty, or give it one entry for each joint. A tacked joint's entry has its offset, as for a weld. In the small caller's file, that's `joint 3000 2000 tacked 3`. A joint can't be both tacked and welded, and a tack doesn't count as a weld inside a part.
- **A tack that fits is kept,** though another offset would fit better, and the other joints are chosen around it. It fits if the step and the gap both pass there, with their uncertainties, and its seams are far enough apart.
- **Any other tacked joint is planned as though it weren't tacked.** That may still leave it where it is, if it fails and no other offset is better.
- **Leave a tacked joint if its planned `offset` is the tacked one.** Otherwise break the tacks, and set the ring at the planned offset. [The sheet](hosts/c/tacked.expected) says which.
- **A tack that fits is kept even if the lean then fails.** The verdict is `cannot_pass` only if breaking tacks wouldn't help either. If it's `no_pass_found`, plan again with some or all of the tacks left out, to see whether breaking them would pass.

## What's proved
A plan starts with the *survey* (survey.stet). It refuses bad measurements, fits an edge to each rim, and works out how much each ring or part adds to the lean, and how uncertain those numbers are. **The survey's geometry is only tested, and the rules below take its numbers as given.** So it's proved that a stack which passes is within tolerance by those numbers, and only tested that it fits in steel. The proofs cover the library's answer, and not the sheet that the small caller prints. They don't rule out a crash or running out of memory.

**What's accepted.** There's a plan only if:
- The circle has at least 8 marks.
- Each ring's and each part's top reading is above its bottom reading at every mark.
- Each part is two or more of the tower's rings, welded throughout, and shares no ring with another part. Its height is within 1% of the sum of its rings' heights.
- Every weld and tack is at a mark of the circle, and no joint has both.

Once the survey accepts a tower, and `search_width` is at least 1, only seams can stop a plan. The refusal names a joint whose seams no turn keeps apart (`seams_clash`), or one that's welded with its seams too close (`welded_seams_clash`).

**The turns,** whatever the verdict:
- Every ring turns by a whole number of steps. The ring with the door doesn't turn, and with no door, the bottom ring doesn't.
- Every seam is at least the required angle from every seam of the neighboring rings.
- Every welded joint keeps its offset.
- A tack is kept if its step and gap pass there and its seams are apart.
- No joint that's still to be welded fails needlessly. Of the offsets that keep its seams apart, it gets one that fails the fewest tolerances. Of those, it gets one that's least far over, adding the step and the gap.

**The predictions:**
- Each rim's edge is fitted from its own ring's readings, or from the part's where a part ends there.
- Each step and gap is the largest at any mark between the two edges that meet there, turned as the plan says.
- The size that's judged is that prediction plus the survey's error for the two edges, raised by the allowance for a peak between marks, and rounded up. So at the marks, a joint that passes has that allowance to spare, even with its edges as wrong as the survey says they may be.
- The lean is the sum of what the survey says each ring or part adds, turned as the plan says. Its uncertainty is the survey's, plus the allowance for the stack's bow.
- For the lean, no ring is left out or listed twice: each stands alone, or in its part if it has one. How much each then adds is only tested.
- There's a bow exactly when some joint isn't inside a measured part, and it names such a joint. It's worked out from the plan's own turns, counted from the bottom ring's. Its size, and that its joint is the furthest out, are only tested.

**The verdict,** for any size of tower and any `search_width`:
- It's `passes` exactly when every step, every gap and the lean are within the drawing's tolerance, with their uncertainties added. The failures name just the ones that aren't.
- It's `cannot_pass` only if no turning that keeps the welds, and keeps the seams apart, would pass. That's so even with every tack broken and no allowance for a bow.
- It's `no_pass_found` only if the lean is the one failure. A turning that passes may still exist.

## What's only tested
- That the survey and the allowance for a bow are true of solid rings, and so that a stack which passes on paper fits in steel. They're compared with a model that stacks solid rings in three dimensions, also with the readings as wrong as they may be. It meets straight and tapered stacks, towers of 30 to 40 rings, bowed ones of up to 60, and short stacks of rings that are nearly bad enough to refuse. Nothing has been compared with a real tower.
- That a tower with measured parts which passes really leans within tolerance. The same model stacks parts as solid bodies, with every reading and shift as wrong as it may be, including parts that are nearly bad enough to refuse. It also measures parts from solid rings, and compares the plan with those rings.
- The limits on a part's rims and its shift, and which part, weld or tack the survey names when it refuses one.
- That the other joints are chosen around a kept tack just as around a weld, and that any other tack changes nothing. Such plans are compared with plans that have welds in place of the tacks that fit.
- That the sheet says to leave a tacked joint exactly when it's planned at its tack, since the sheet is written in C. A sample's joint is tacked at every mark in turn, under three tolerances.
- The sheet's advice for `no_pass_found`, in every mix of free, welded and tacked joints on three rings, and that with every joint welded that verdict means that only the allowance for the bow is over.
- That every mark on the sheet says whose it is, and leads to the right place.
- That the allowance for a peak between marks covers an oval or a saddle wherever it peaks. The same model stacks such rims at 16 points for each mark.
- Which mark the stack leans toward.
- The bow's size, and which joint has it. They're compared with the solid model, with and without parts, and with the door in any ring.
- That the search finds a passing stack when there is one, prefers plans as NOTES.md says, and says `cannot_pass` for a hopeless lean when it has room to try everything. It's compared with trying every turning of small stacks, with their bows counted. It's also given towers that were built around a turning that passes, with a few rings out of square among perfect or nearly perfect ones, and has to pass them. On a large stack it may still miss the best, or miss a hard pass and say `no_pass_found`.
- That the largest tower passes within 5 seconds if it has lean to spare. The other times above were measured by hand.
- That the survey accepts good measurements, that none cause a crash, and the C caller. Indexes and sums are checked at run time.

[NOTES.md](NOTES.md) has what was assumed about the rings, and how a plan is chosen.

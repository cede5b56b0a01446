# Tower Ring Fit Planner
A library for C that chooses how to turn the measured steel rings of a wind tower, so that their small errors cancel and their weld seams stay apart. It returns a turning mark for each ring, the predicted step and gap at each joint, the lean, and any failures. It keeps no state and touches no files.

## Try it
    stet build --lib c ringfit.stet -o dist/c
    cc -O2 -iquote dist/c hosts/c/plan_tower.c dist/c/*.c dist/c/libringfit.a -pthread -o dist/plan_tower
    dist/plan_tower < hosts/c/section.txt

That small caller reads four rings' measurements, and prints [a sheet for the shop](hosts/c/section.expected). For a build to ship, write `release` in place of `build`.

## Call it
```c
#include <stdio.h>
#include "ringfit.h"

int main(void) {
  // A radius and a height at each of four marks. The top rim is 2 mm oval, and so is the next one.
  ringfit_Reading base[] = {{2000000, 0}, {2000000, 0}, {2000000, 0}, {2000000, 0}};
  ringfit_Reading lower[] = {{2002000, 3000000}, {1998000, 3000000}, {2002000, 3000000}, {1998000, 3000000}};
  ringfit_Reading upper[] = {{1998000, 0}, {2002000, 0}, {1998000, 0}, {2002000, 0}};
  ringfit_Reading top[] = {{2000000, 3000000}, {2000000, 3000000}, {2000000, 3000000}, {2000000, 3000000}};
  int32_t seam_at_90[] = {90000}, seam_at_0[] = {0};
  ringfit_Uncertainty uncertainty = {.radius = 100, .height = 30};
  ringfit_Ring rings[] = {
    {.bottom = {base, 4}, .top = {lower, 4}, .seams = {seam_at_90, 1}, .uncertainty = uncertainty},
    {.bottom = {upper, 4}, .top = {top, 4}, .seams = {seam_at_0, 1}, .uncertainty = uncertainty},
  };
  ringfit_JointTolerance joints[] = {{.step = 2000, .gap = 2000}};
  ringfit_Tower tower = {
    .marks = 4,
    .rings = {rings, 2},
    .door = {.is_some = true, .value = 0},
    .drawing = {.joints = {joints, 1}, .lean = 6000, .seam_separation = 45000},
  };

  ringfit_PlanOrProblem answer = ringfit_plan(&tower, ringfit_default_search_width);
  if (answer.kind == ringfit_PlanOrProblem_failed) {
    ringfit_Text why = ringfit_Problem_message(&answer.failed);
    printf("No plan: %.*s\n", (int)why.size, why.data);
    ringfit_drop_Text(&why);
    return 2;
  }

  // A stack that fails has a plan too, so always look at the verdict.
  bool passes = answer.ok.verdict == ringfit_Verdict_passes;
  printf("%s, with ring 1 at mark %d\n", passes ? "Passes" : "Fails", (int)answer.ok.turns.data[1]);
  ringfit_drop_Plan(&answer.ok);
  return passes ? 0 : 1;  // It prints "Passes, with ring 1 at mark 3".
}
```
The generated ringfit.h describes every field.
- **Units.** Lengths are micrometers, and angles are thousandths of a degree. Marks, angles and turns run counterclockwise as seen from above. Rings count from 0 at the bottom, and joint n is on top of ring n.
- **Readings.** Each rim has one for every mark of the marking circle. Measure both rims of a ring from one upright axis near its center, with heights upward from one level, and every radius to the same surface of the plate.
- **The verdict** is `passes`, `cannot_pass`, or `no_pass_found`. The last means that the joints pass, but the search neither brought the lean within tolerance nor showed that it can't be. Try a larger `search_width`.
- **Memory.** Leave `capacity` 0 in your own lists. `ringfit_plan` aborts if memory runs out, and `ringfit_try_plan`, which the small caller uses, returns instead.

A tower of 60 rings with 3,600 marks takes about a second and 30 MB. A tight lean on loose joints takes longer.

## What's proved
Whenever a plan is returned:
- Every ring turns by a whole number of steps, and the ring with the door doesn't turn.
- Every seam is at least the required angle from every seam of the neighboring rings, whatever the verdict.
- The verdict is `passes` exactly when every reported step and gap, and the reported lean, is within the drawing's tolerance with its reported uncertainty added. The failures name just the ones that aren't.

For one joint, given its two rims' fitted edges:
- The step and the gap are the largest at any mark. If they pass, then so would any real edges within the fit's stated error.
- The offsets that the search may pick from fail as few tolerances as any that keeps the seams apart. The joint is refused only if no offset keeps them apart.

## What's only tested
- Fitting the rims, the lean, and the size of each uncertainty, which all use floating point. They're compared with a model that stacks solid rings in three dimensions, also with the readings as wrong as they may be.
- That the search finds a good stack, and says `cannot_pass` only when that's so. It's compared with trying every turning of small stacks. On a large one it may miss the best.
- That good measurements get a plan, that none cause a crash, and the C caller. Indexes and sums are checked at run time.

[NOTES.md](NOTES.md) has what was assumed about the rings, and how a plan is chosen.

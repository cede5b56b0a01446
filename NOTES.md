# Notes

## Open questions about the spec
None.

## Rules that must always hold
1. Every ring turns by a whole number of steps of the marking circle.
2. Seams of neighboring rings are never closer than the drawing allows, even in a stack that fails.
3. The ring with the door never turns.
4. A stack passes only if every step, every gap and the lean are within tolerance, even with the measurements as wrong as their uncertainty allows.
5. Everything that's out of tolerance is listed as a failure, and nothing else is.
6. We're never told that rings can't pass when some way of turning them that keeps the welded offsets would.
7. A joint of round, oval or saddle-shaped rims passes only if its step and gap are within tolerance the whole way round, between the marks too.
8. No joint that's still to be welded is planned further over its tolerances than another offset would be that keeps its seams apart and fails as few of them.
9. No plan changes a welded joint's offset.
10. A tower with measured parts passes only if its real lean is within tolerance, with every reading and shift as wrong as its uncertainty allows.
11. The sheet says to leave a tacked joint exactly when the planned offset is the tacked one.
12. The bow that's given is that of the stack as planned, whichever ring has the door.
13. The sheet never suggests a wider search when every joint is welded or left as tacked.

## Other rules
- Among plans that keep the welds and the tacks that fit, the order of preference is: the fewest failures at joints; then the least excess at each joint; then the least lean over its tolerance; then the least sum of squares of the share of each tolerance that's used. So a joint that can pass may use all of its tolerance to help the lean, and one that can't is kept as near as it can be, even if the lean then fails.
- A tower that can pass, with a few rings out of square among perfect or nearly perfect ones, should pass at the default search width. The search may still miss a hard pass.
- A large tower that passes easily should pass within 5 seconds at the default width, though not necessarily with the very least lean. So a narrower search goes first, and its plan is used if its lean passes.
- A joint's excess is how far its step is over tolerance plus how far its gap is, in micrometers, with their uncertainties. One that's within tolerance counts as 0.
- Every mark on the sheet says whose it is: the lower ring's for a step or a gap, and the shop's for a turn or the lean.
- A step or a gap is predicted as the largest at any mark, and reported at that mark. The prediction plus its uncertainty is the most that it could be at any mark, divided by the cosine of the angle from one mark to the next, and rounded up to a micrometer. The verdict, the failures and the choice of turns all go by that sum.
- The gap is the widest opening when the two edges just touch. It doesn't include a root gap that the welder sets.
- Uncertainties are hard limits on each reading's error, and add up in the worst way.
- The lean is the sideways distance from the lowest rim's center to the highest's. The lowest rim is taken to stand level.
- The bow is the furthest that any joint's center lies sideways from the straight line between the lowest rim's center and the highest's. It's measured level, so a joint that's below or above both ends of that line, in a stack that curls right over, is measured from the nearer end. If joints tie, any of them may be named.
- Joints inside a measured part don't count toward the bow. With no joint to count, there's no bow, and the sheet has no line for it. The bow has no uncertainty, and changes no turn, failure or verdict. The sheet says that it isn't judged.
- Rings are rigid, and are fitted centered, with their rims' best-fit planes parallel. Sag, jacking, weld shrinkage and any error in lining up the marks aren't counted in the uncertainty. A measured part's figures show what welding did to it, and it's taken to be rigid from then on.
- A size that's exactly at its tolerance passes, and seams may be exactly the separation apart.
- One ring at most has the door. With none, the bottom ring stays unturned.
- If no turn keeps a joint's seams apart, there's no plan, and the refusal names the joint.
- A welded joint is predicted, judged and listed among the failures like any other, though another offset would have been better.
- A weld is refused, naming its joint, if its offset isn't a mark of the circle or leaves two seams too close. The second says that the weld must be cut, whether or not another offset would do.
- A tack fits if its step and its gap both pass at its offset, with their uncertainties, and its seams are far enough apart there (rule 2). The plan keeps a tack that fits, even if the lean then fails, and chooses the other joints around it as around a weld. Any other tacked joint is planned as though it weren't tacked, which may still leave it where it is.
- With tacks, `cannot_pass` means that breaking them wouldn't help either (rule 6).
- For `no_pass_found`, the sheet suggests a wider search if some joint is neither welded nor left as tacked, and a plan without the tacks if some tack is left. If every joint is welded, or there's only one ring, it says instead that the lean fails only by the allowance for its bow.
- A tack is refused, naming its joint, if its offset isn't a mark of the circle, or if the joint is also given as welded, even at the same offset. A tacked joint doesn't count as welded inside a part.
- For the lean, a measured part is one tall, rigid ring. Its figures replace those of its rings, in the prediction and the uncertainty, even where they disagree or are less certain. The joints at its ends use its rims, welded or not, and those inside it use the rings' own readings.
- A part is refused, and named by its place in the list from 0, if it has fewer than two rings, a ring that isn't there, a joint inside that isn't welded, or a ring of an earlier part. So is one whose readings or their uncertainty would be refused in a ring, whose shift's uncertainty is negative, or whose shift or its uncertainty is over 1% of its height.
- A part's height is the mean height of its highest rim less that of its lowest. Its rings still need all of their own readings, and can be refused for them, even at the two rims that the part replaces.
- A part is refused if its height differs from the sum of its rings' heights by more than 1% of that sum. A ring's height is its own top rim's mean height less its own bottom rim's. Any other fault in the measurements, even in a later part, is reported first, and seams that are too close only afterward.
- A ring is refused if it's too far out for small-angle geometry: a rim that's off center by over 1% of its radius, slopes by over 1 in 100, is uncertain by over 1% of its radius, or has a reading over 5% of its radius from the mean. So is a ring whose top isn't above its bottom at every mark, and a stack over 2,147 m, the most that a length can hold.
- Even exact readings get a little uncertainty, for rounding and for what that geometry leaves out.
- The lean's uncertainty includes an allowance for the planned stack's bow, which grows with how far it tips on its way up. That's about a millimeter on a tower of 40 rings whose rims each rise by 2 mm. It counts toward how far a plan's lean is over its tolerance, but not in the sum of squares. A lean that fails by it alone is `no_pass_found`, never `cannot_pass`, even with every joint welded.
- A tolerance of zero is refused, since it's most likely a field that wasn't filled in. An uncertainty or a seam separation of zero is accepted.
- The same input and search width always give the same plan.

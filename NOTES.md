# Notes

## Open questions about the spec
None.

## Rules that must always hold
1. Every ring turns by a whole number of steps of the marking circle.
2. Seams of neighboring rings are never closer than the drawing allows, even in a stack that fails.
3. The ring with the door never turns.
4. A stack passes only if every real step, every real gap and the real lean are within tolerance, even with every reading and every part's shift as wrong as its uncertainty allows. For round, oval or saddle-shaped rims, that holds the whole way round, between the marks too.
5. Everything that's out of tolerance is listed as a failure, and nothing else is.
6. We're never told that rings can't pass when some way of turning them that keeps the welded offsets would, even one that breaks tacks.
7. No joint that's still to be welded is planned further over its tolerances than another offset would be that keeps its seams apart and fails as few of them.
8. No plan changes a welded joint's offset.
9. The sheet says to leave a tacked joint exactly when the planned offset is the tacked one.
10. The bow that's given is that of the stack as planned, whichever ring has the door.
11. The sheet never suggests a wider search when every joint is welded or left as tacked.

## Other rules
### Choosing a plan
- Among plans that keep the welds and the tacks that fit, the order of preference is: the fewest failures at joints; then the least excess at each joint; then the least lean over its tolerance; then the least sum of squares of the share of each tolerance that's used. So a joint that can pass may use all of its tolerance to help the lean, and one that can't is kept as near as it can be, even if the lean then fails.
- A joint's excess is how far its step is over tolerance plus how far its gap is, in micrometers, with their uncertainties. One that's within tolerance counts as 0.
- The bow allowance counts toward how far a plan's lean is over its tolerance, but not in the sum of squares.
- A tower that can pass, with a few rings out of square among perfect or nearly perfect ones, should pass at the default search width.
- Seams may be exactly the separation apart.
- The same input and search width always give the same plan.

### Figures
- A step or a gap is reported at the mark where it's largest. The prediction plus its uncertainty is the most that it could be at any mark, divided by the cosine of the angle from one mark to the next, and rounded up to a micrometer. The choice of turns goes by that sum, as the verdict does.
- The bow is measured level, so a joint that's below or above both ends of its line, in a stack that curls right over, is measured from the nearer end. If joints tie, any of them may be named. With no bow, the sheet has no line for it.
- Uncertainties add up in the worst way. Even exact readings get a little uncertainty, for rounding and for what small-angle geometry leaves out.

### Refusals
- A tolerance of zero is refused, since it's most likely a field that wasn't filled in. An uncertainty or a seam separation of zero is accepted.
- A part is refused for anything that a ring's readings or their uncertainty would be, and if its shift's uncertainty is negative. It's named by its place in the list, from 0, and of two that share a ring, the later is named.
- A part's rings still need all of their own readings, and can be refused for them, even at the two rims that the part replaces.
- A ring's or a part's height is the mean height of its own top rim less that of its own bottom rim. A part whose height doesn't match its rings' is reported after any other fault in the measurements, even in a later part, and before seams that are too close.
- The refusal of a weld or a tack names its joint. A joint that's given as both is refused even at the same offset. A weld that leaves two seams too close is refused with the words that it must be cut, whether or not another offset would do.

### The sheet
- For `no_pass_found`, the sheet suggests a wider search if some joint is neither welded nor left as tacked, and a plan without the tacks if some tack is left. If every joint is welded, or there's only one ring, it says instead that the lean fails only by the allowance for its bow.

# Notes

## Open questions about the spec
- **How do uncertainties add up?** Each is taken as a hard limit on one reading's error, and they add up in the worst way. That never passes a bad stack, but it's stricter than a root sum of squares, most of all for the lean of a tall stack.
- **What is "overall lean"?** It's taken as the sideways distance from the center of the lowest rim to the center of the highest. A bow partway up isn't judged.
- **Are rims measured at every mark?** It's assumed that they are. Nothing is interpolated, and nothing is known about a rim between two marks.
- **How do rings seat?** They're taken as rigid, centered on each other, with the rims' best-fit planes parallel. Sag, jacking and weld shrinkage aren't modeled.

## Rules that must always hold
1. Every ring turns by a whole number of steps of the marking circle.
2. Seams of neighboring rings are never closer than the drawing allows, even in a stack that fails.
3. The ring with the door never turns.
4. A stack passes only if every step, every gap and the lean are within tolerance, even with the measurements as wrong as their uncertainty allows.
5. Everything that's out of tolerance is listed as a failure, and nothing else is.
6. We're never told that rings can't pass when some way of turning them would.

## Other rules

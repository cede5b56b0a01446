# Reviews

## 2027-01-07, of commit 8fdb979
One bug was found, and it's about time. No wrong step, gap, lean or verdict was found, and no crash.

Lengths are micrometers unless they say otherwise. Except as said, the circle has 12 marks, rings are 2,000,000 in radius and 3,000,000 tall, rims are round and level, the door is in ring 0, there are no seams, uncertainties are 0, and the drawing allows a step of 3,000, a gap of 2,000, a lean of 1,000 and seams 45 degrees apart. "A high" adds A cos θ to a rim's heights, rounded.

### What was tried
All of it went through the small caller.
- 2,500 stacks of up to 4 rings, with welds, tacks, parts, seams and the door in any ring, against a separate model that stacks them in three dimensions and tries every turning. The sheet's words for each tack were checked too.
- 200 towers of 6 to 35 rings, planned again with some joints welded or tacked as first planned.
- 12,000 extreme or damaged files, and the three samples cut short at every byte, doubled, and with CR LF.
- A part's height at its limit and just over it, on 3,600 marks and from levels 2 km up and down.
- 60 rings on 3,600 marks: passing, hopeless, tacked, and all alike.
- The gaps that README.md and NOTES.md name, but for sag and weld shrinkage, which no input shows.

### Bugs
**1. The largest tower can take most of a minute though it passes easily.**
- **Input:** 60 rings on 3,600 marks, each with one seam at 0. Every top rim is 20 high, and ring 0's bottom is 1,000 high. The drawing allows a lean of 200,000. The search width is the default.
- **Right answer:** a pass within seconds. README.md says that a tower of this size "takes a few seconds … if it passes easily", and gives 50 seconds only for a lean that can't pass. This one uses under a quarter of its lean, and next to none of any step or gap.
- **What it did:** it passed, leaning 44.774 mm, after 45 s (41 s in a release, and 4 s on 360 marks). A width of 20 passes it in 1.1 s, leaning 45.433 mm. Two towers of random, nearly square rings on a base that's 1,500 high took 48 s and 59 s to pass, with other jobs running. Ones with no such base passed in 2 to 3 s.

### For the owner to decide
None of these breaks a written rule, but each could hurt a user. The first five can put PASS on a tower that's out of tolerance.
1. **A lone ring's height is checked against nothing.** One ring whose bottom is 2,000 high leans 3.0 mm and fails. With its top rim read from the wrong level, as 300,000, it leans 0.3 mm and passes. That's the slip for which a part is now refused. Should the drawing give each ring's height?
2. **A part's height may be 1% wrong, and that isn't counted as uncertainty.** Take ten rings welded at 0 as a part, with both rims 10,000 high and a shift of −148,500 in x. At its true height of 30,000,000 it leans 1.5 mm and fails. At 29,700,000 it's accepted, leans 0.002 ± 0.175 mm, and passes. Should a difference from its rings' heights widen the uncertainty?
3. **A part overrules its rings without a word.** Two rings welded at 0, each with its bottom 2,000 high, lean 9 mm. Given also as a part with level rims and no shift, they lean 0 ± 0.001 mm and pass, though the part and ring 0 disagree by 2 mm about the same rim. Should so large a disagreement be refused, or shown?
4. **Rims of three or more lobes can hide between the marks.** With 3,663 cos(3θ − 45°) added to the radii of ring 0's top, the real step is 3.66 mm. The sheet says 2.590 ± 0.403 of 3.000 mm, and PASS. On 8 marks, 5,000 sin 4θ shows as a step of 0. Should the least circle be finer?
5. **The sheet doesn't say which parts it used.** hosts/c/welded.txt with its shift's x at 19,000 fails, leaning 17.3 mm. If the file is cut off just before `parts 1`, it passes, and nothing shows that a part is missing. Should the sheet list the parts?
6. **With the upper joints welded, the search can miss a pass by a long way.** Take 35 rings, where ring i's top is 2,000 high toward mark i² mod 12, joints 8 to 33 are welded at 0, and 10,000 of lean is allowed. The default width gives 11.481 mm and `no_pass_found`. Offsets 11, 0, 2, 10, 10, 3, 8, 8 lean 0.674 mm, and a width of 20,000 finds them in 0.2 s. In the 200 towers, a plan that passed was lost on planning again in 2 of 1,200 tries when the drawing had 0.5 mm to spare, and in none with 2 mm. Should a quick search that fails widen itself?
7. **A tack that fits is kept though the lean then fails,** which is NOTES.md's open question. hosts/c/section.txt passes, and with joint 0 tacked at 1 it fails by 0.013 mm. The sheet suggests a plan without the tacks, but doesn't say which to break.
8. **The sheet can say to break tacks for no gain.** Take two rings, with ring 1's bottom 4,000 larger in radius, tacked at 3. The step is 4 mm at every offset, and the sheet says to break the tacks and set it at 0. The ticket asks for that, but it's the wasted shift that it set out to avoid. Should a tie go to the tack?
9. **The sheet can suggest a wider search when every joint is welded.** Take 40 rings, each with its bottom 2,000 high, with joints 9 and 29 welded at 6 and the rest at 0, and 300 of lean allowed. The lean fails only by the allowance for its bow, and the sheet says "a wider search might find a turning that passes", though there's nothing left to turn. Should it say why instead?

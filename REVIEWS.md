# Reviews

## 2027-01-07, of commit 8fdb979
One bug was found, and it's about time. No wrong step, gap, lean or verdict was found, and no crash.

Lengths are micrometers unless they say otherwise. Except as said, the circle has 12 marks, rings are 2,000,000 in radius and 3,000,000 tall, rims are round and level, the door is in ring 0, there are no seams, uncertainties are 0, and the drawing allows a step of 3,000, a gap of 2,000, a lean of 1,000 and seams 45 degrees apart. "A high" adds A cos θ to a rim's heights, rounded.

### What was tried
All of it went through the small caller.
- 2,500 stacks of up to 4 rings, with welds, tacks, parts, seams and the door in any ring, against a separate model that stacks them in three dimensions and tries every turning. The sheet's words for each tack were checked too.
- 200 towers of 6 to 35 rings, planned again with some joints welded or tacked as first planned.
- 12,000 extreme or damaged files, and the three samples cut short at every byte, doubled, and with CR LF.
- A part's height at its limit and just over it, on 3,600 marks and from levels 2 km up and down.
- 60 rings on 3,600 marks: passing, hopeless, tacked, and all alike.
- The gaps that README.md and NOTES.md name, but for sag and weld shrinkage, which no input shows.

### Bugs
**1. The largest tower can take most of a minute though it passes easily.**
- **Input:** 60 rings on 3,600 marks, each with one seam at 0. Every top rim is 20 high, and ring 0's bottom is 1,000 high. The drawing allows a lean of 200,000. The search width is the default.
- **Right answer:** a pass within seconds. README.md says that a tower of this size "takes a few seconds … if it passes easily", and gives 50 seconds only for a lean that can't pass. This one uses under a quarter of its lean, and next to none of any step or gap.
- **What it did:** it passed, leaning 44.774 mm, after 45 s (41 s in a release, and 4 s on 360 marks). A width of 20 passes it in 1.1 s, leaning 45.433 mm. Two towers of random, nearly square rings on a base that's 1,500 high took 48 s and 59 s to pass, with other jobs running. Ones with no such base passed in 2 to 3 s.

### For the owner to decide
None of these breaks a written rule, but each could hurt a user. The first five can put PASS on a tower that's out of tolerance.
1. **A lone ring's height is checked against nothing.** One ring whose bottom is 2,000 high leans 3.0 mm and fails. With its top rim read from the wrong level, as 300,000, it leans 0.3 mm and passes. That's the slip for which a part is now refused. Should the drawing give each ring's height?
2. **A part's height may be 1% wrong, and that isn't counted as uncertainty.** Take ten rings welded at 0 as a part, with both rims 10,000 high and a shift of −148,500 in x. At its true height of 30,000,000 it leans 1.5 mm and fails. At 29,700,000 it's accepted, leans 0.002 ± 0.175 mm, and passes. Should a difference from its rings' heights widen the uncertainty?
3. **A part overrules its rings without a word.** Two rings welded at 0, each with its bottom 2,000 high, lean 9 mm. Given also as a part with level rims and no shift, they lean 0 ± 0.001 mm and pass, though the part and ring 0 disagree by 2 mm about the same rim. Should so large a disagreement be refused, or shown?
4. **Rims of three or more lobes can hide between the marks.** With 3,663 cos(3θ − 45°) added to the radii of ring 0's top, the real step is 3.66 mm. The sheet says 2.590 ± 0.403 of 3.000 mm, and PASS. On 8 marks, 5,000 sin 4θ shows as a step of 0. Should the least circle be finer?
5. **The sheet doesn't say which parts it used.** hosts/c/welded.txt with its shift's x at 19,000 fails, leaning 17.3 mm. If the file is cut off just before `parts 1`, it passes, and nothing shows that a part is missing. Should the sheet list the parts?
6. **With the upper joints welded, the search can miss a pass by a long way.** Take 35 rings, where ring i's top is 2,000 high toward mark i² mod 12, joints 8 to 33 are welded at 0, and 10,000 of lean is allowed. The default width gives 11.481 mm and `no_pass_found`. Offsets 11, 0, 2, 10, 10, 3, 8, 8 lean 0.674 mm, and a width of 20,000 finds them in 0.2 s. In the 200 towers, a plan that passed was lost on planning again in 2 of 1,200 tries when the drawing had 0.5 mm to spare, and in none with 2 mm. Should a quick search that fails widen itself?
7. **A tack that fits is kept though the lean then fails,** which is NOTES.md's open question. hosts/c/section.txt passes, and with joint 0 tacked at 1 it fails by 0.013 mm. The sheet suggests a plan without the tacks, but doesn't say which to break.
8. **The sheet can say to break tacks for no gain.** Take two rings, with ring 1's bottom 4,000 larger in radius, tacked at 3. The step is 4 mm at every offset, and the sheet says to break the tacks and set it at 0. The ticket asks for that, but it's the wasted shift that it set out to avoid. Should a tie go to the tack?
9. **The sheet can suggest a wider search when every joint is welded.** Take 40 rings, each with its bottom 2,000 high, with joints 9 and 29 welded at 6 and the rest at 0, and 300 of lean allowed. The lean fails only by the allowance for its bow, and the sheet says "a wider search might find a turning that passes", though there's nothing left to turn. Should it say why instead?

## 2027-01-07, of commit 54e09c3
A second review, which looked where the first didn't. It found no new bug, and five more gaps. Units and defaults are as above.

### What was tried
- 400 tapering towers of 5 to 45 rings, on odd and even circles of 8 to 37 marks, each planned again with one thing changed: the door, the levels, a mirror image, a looser drawing, less uncertainty, a wider search, every joint welded as planned, or a build in place of a release. None lost a pass, and the door and the build changed no offset.
- 1,500 towers of up to 60 solid rings in a separate three-dimensional model, read from off center, and then with every reading wrong in the worst way for the lean. The error never used more than 93% of the lean's uncertainty.
- 1,500 towers built from a known straight answer, most with many perfect rings, and so many ties. None was told `cannot_pass`, but 386 got `no_pass_found` with 0.1 or 1 mm to spare. See gap 1.
- The library straight from C, under AddressSanitizer: input that's read-only or shared between rings, junk in absent values, four threads on small stacks, each rounding mode, floating-point traps, 4,000 memory limits, and each kind of refusal's message. All was well.
- The times of about 150 towers of 60 rings, with tacks, welds, a failing joint or a hopeless lean.

### Bugs
None that's new. The slow search of bug 1 above can also run past README.md's times for a lean that can't pass. Sixty random, nearly round rings on 3,600 marks, whose lean's uncertainty alone is 150 mm of the 100 allowed, took 79 s in a release, and 126 s with one tack. README.md gives about 50 s, or double with a tack. A width of 1 gives the same verdict and, within 0.004 mm, the same lean in 2.6 s.

### For the owner to decide
1. **Among very good rings, the search can miss a simple pass, and widening it doesn't help.** Take 20 rings, with the bottoms of rings 3, 10 and 12 high by 2,000, 1,000 and 3,000. Half a turn at joint 9, with 0 elsewhere, leans 0.000 mm and passes. The plan leans 20.049 mm of the 1 allowed, and the sheet suggests a wider search. Every width that was tried gives that lean, from 1 up to 10,000,000, which took 135 s and 2 GB. With every top rim also up to 20 high at random, four such towers of four were missed at a width of 200,000, and with up to 200 high, all four passed at the default. So it takes machined rings, or nominal figures for ones that aren't measured yet. It isn't listed as a bug only because README.md says that the search may miss. Widening, as gap 6 above asks, wouldn't cure it. Should it have to find this?
2. **A plan may bow far more than it need, and nothing shows it.** NOTES.md says that a bow isn't judged, but the search also makes one. Take 35 rings, each with its top 2,000 high, and 10,000 of lean allowed. The sheet says 0.001 ± 0.206 mm and PASS, and the top of ring 18 is 132 mm to one side. Offsets 6, 0, 6, 0 and so on also pass, and are nowhere over 3 mm out. In 100 random towers of 35 rings, with rims up to 1,000 high, the plans bowed by 8 to 47 mm. Should the bow be reported, limited, or kept small when there's a choice?
3. **The lowest rim's radius is checked against nothing,** since it meets no other rim. One ring whose bottom is 1,000 high leans 1.5 mm and fails. With that rim's diameter given for its radius, it leans 0.75 mm and passes, as a cone that's 8 m across below and 4 m above. Should so steep a taper be refused?
4. **"Mark" on the sheet means two circles.** A step or a gap is at the lower ring's own mark, and a turn or the lean is at the shop's. Take three rings, with joint 0 welded at 4, 5,000 of lean allowed, and 5,000 added to one radius of ring 1's top, at its mark 2. For that one bulge, the sheet says that the step is "at mark 2" and the lean is "toward mark 6". ringfit.h says which is which, but the sheet and README.md don't, so a fitter could grind a third of a turn from the place. Should the sheet say whose mark it is?
5. **A ring that's set a little off its mark can use up a tight lean.** NOTES.md says that this isn't counted. Take 35 rings on 3,600 marks, all welded at 0, with ring 0's top and ring 1's bottom each 2,000 high. They lean 0.000 ± 0.043 mm. With joint 0 one mark off, which is 3.5 mm along the rim, they lean 0.178 mm, and with three marks, 0.535 mm. That's small beside the uncertainty of real readings. Should the shop be able to give a limit for it?

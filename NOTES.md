# Notes

## Open questions about the spec
- **Should a figure be turned, if it would then fit the paper?** With an edge of 110 mm, a rhombus is too wide for a page, but would fit along it. For now no figure is turned, so it gets a wider page to itself.

## Rules that must always hold
1. Every vertex has one whole-number height. An edge that I marked as rising climbs exactly one tier, and one that I marked as level stays level.
2. An edge that I didn't mark is level or climbs one tier, and never drops toward the center.
3. Symmetrical cells get matching niches, in the same tier.
4. If my markings contradict each other, I'm told which edges are involved, and those edges really can't all hold. Markings that can hold along with rule 2 are never refused.
5. A height is called free exactly when my markings would allow another.
6. My cells never overlap, and the parts that are counted cover each cell exactly once.
7. A wedge that's refused leaves my earlier drawings alone.
8. Every part is marked on exactly one plate, its own tier's. Its footprint is wood on that plate and all above it, and hole on all below.
9. What's drawn on a plate or a template is true to size within 0.01 mm, and a plate has the printed cut length and loose pieces.
10. A plan never exceeds my span.
11. A size never changes a height or a part.
12. A run with a size never leaves an earlier plate or template beside anything that it saved, even if it fails. It removes nothing else. My wedge's own file is never replaced or removed.
13. In any vault that's built, each point that I gave a height has exactly that height.
14. A cell that's a copy of one on an earlier line changes no height, range, part or plate.
15. No point is below 0 unless my markings force it, and then it's no lower than they force.
16. `height` lines that all agree with the vault I'd get without them change no height, part or plate. They only narrow the ranges.
17. Every footprint and the curve appear once in the templates, whole. A page is only larger than 190 by 260 mm if its one figure needs that.

## Other rules
- A `height` line is a marking, so rules 4, 5 and 15 cover it, and it's repeated with the wedge. It may name a point that's only a corner of a cell's copy.
- A height has to be in the range that its point has with no `height` lines. Contradictory edges are reported first, since they leave no ranges, then the first height that's out of range or not on a corner, and only then two heights that can't both hold, which are refused as a contradiction.
- A height may be written `04` or `-0`, but not `+4` or `4.0`.
- A marking may rise away from the center. Rule 15 comes before a low stack, so a point is kept at 0 even if that lifts others into another tier.
- A gap with cells all around it is an opening, even if some of those cells only touch at a corner.
- Only the `symmetry` and `mirror` lines count. A plan that's its own mirror image but has no `mirror` line can get different niches on its two sides.
- If several corners are equally far from the center, heights are measured from the one that the cells mention first, and from its copies.
- Tier n lies between the heights n - 1 and n, and a flat panel counts in the tier below it. So a point that hangs below the outermost corner has a negative height, and there can be a tier 0 or -1.
- Each range is for one point by itself. Two free points can't always take any values from their ranges together.
- The same file always gives the same vault, but the free heights may change if its cells are put in another order, as they are when a cell's copy is written above it.
- Rule 16 compares with the file that has no `height` lines at all. So once one line has moved a point, fixing another where it then lies can still change the parts.
- Only one contradiction is reported at a time. It names an unmarked edge only if the markings alone could all hold.
- A cell or a marking that's given twice, or that's a copy of another, counts once. Two names for one place are refused.
- A refusal names a cell by its line, and by its corners in counterclockwise order, however they were written. A cell that repeats an earlier one is named as a copy of that.
- A point needn't be a corner. One that isn't has no height, and isn't drawn.
- A vault that doesn't go all the way around is turned in the view, so that its inside faces the eye. It goes all the way around if there's a cell in every direction from the center, besides those that touch the center. Then the view has north at the top, as the plan always does.
- A size's numbers are plain digits, so `+30`, `30.`, `30.00` and `3e1` are refused.
- A run without a size leaves old plates and templates alone, and says nothing.
- Only a name that the command could have made counts as a plate's or a template's, however large its number. So `plate02.svg`, `plate-0.svg`, `Plate2.svg`, `templates1.svg` and `templates02.svg` are left alone, and so is a folder of any name.
- Each figure goes on the first page of templates that has room for it. A lone page says "page 1 of 1".
- If an old plate or template is a link, the link is removed and what it leads to isn't. But if the run makes a file of that name, and the link leads to the wedge or out of the folder, it stops before it changes anything.
- No cut crosses another, or passes through a point twice. Two holes that touch at a corner get a path each.
- A mark's lettering shrinks to fit on its wood, however small that makes it.
- An earlier plan and view are replaced one at a time, after any old plates and templates have been removed, so a run that fails may leave them. If the wedge's own file is any of those, it's refused.
- If an old plate or template can't be removed, it exits with 2, and those that were already removed stay gone.

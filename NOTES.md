# Notes

## Rules that must always hold
My markings are my `rise`, `level` and `height` lines, and their copies by the symmetry.

1. Every vertex has one whole-number height, and every marking holds. A rising edge climbs exactly one tier, a level one stays level, and a point that I gave a height has exactly that height.
2. An edge that I didn't mark is level or climbs one tier, and never drops toward the center.
3. If my markings contradict each other, I'm told which edges are involved, and those really can't all hold. Markings that can hold along with rule 2 are never refused.
4. A height is called free exactly when my markings would allow another.
5. No point is below 0 unless my markings force it, and then it's no lower than they force. That holds even if keeping it at 0 lifts others into another tier.
6. Symmetrical cells get matching niches, in the same tier.
7. My cells never overlap, and the parts that are counted cover each cell exactly once.
8. A cell or a marking that's given twice, or that's a copy of another, counts once. So a cell that's a copy of one on an earlier line changes no height, range, part or plate.
9. `height` lines that all agree with the vault I'd get with no `height` lines at all change no height, part or plate. They only narrow the ranges.
10. A size never changes a height or a part.
11. A plan never exceeds my span.
12. Every part is marked on exactly one plate, its own tier's. Its footprint is wood on that plate and all above it, and hole on all below.
13. What's drawn on a plate or a template is true to size within 0.01 mm, and a plate has the printed cut length and loose pieces.
14. Every footprint and the curve appear once in the templates, whole. A page is only larger than 190 by 260 mm if its one figure needs that.
15. A run with a size never leaves an earlier plate or template beside anything that it saved, even if it fails. Nothing else is ever removed.
16. A wedge that's refused changes no file, and my wedge's own file is never replaced or removed.

## Other rules
### Reading a wedge
- Numbers are plain digits. A height may be written `04` or `-0`, but not `+4` or `4.0`, and a size refuses `+30`, `30.`, `30.00` and `3e1`.
- Two names for one place are refused.
- A point needn't be a corner. One that isn't has no height, and isn't drawn. A `height` line may name a point that's only a corner of a cell's copy.
- A marking may rise away from the center.
- Only the `symmetry` and `mirror` lines count. A plan that's its own mirror image but has no `mirror` line can get different niches on its two sides.

### Refusals
- Only one fault is reported at a time. Contradictory edges come first, since they leave no ranges, then the first height that's out of range or not on a corner, and only then two heights that can't both hold.
- A contradiction names an unmarked edge only if the markings alone could all hold.
- A refusal names a cell by its line, and by its corners in counterclockwise order, however they were written. A cell that repeats an earlier one is named as a copy of that.

### Heights and tiers
- Tier n lies between the heights n - 1 and n, and a flat panel counts in the tier below it. So a point that hangs below the outermost corner has a negative height, and there can be a tier 0 or -1.
- The same file always gives the same vault, but the free heights may change if its cells are put in another order, as they are when a cell's copy is written above it.
- Once one `height` line has moved a point, fixing another where it then lies can still change the parts.

### Drawings, plates and templates
- A vault that doesn't go all the way around is turned in the view, so that its inside faces the eye. It goes all the way around if there's a cell in every direction from the center, besides those that touch the center. Then the view has north at the top, as the plan always does.
- A gap is an opening even if some of the cells around it only touch at a corner.
- No cut crosses another, or passes through a point twice. Two holes that touch at a corner get a path each.
- A mark's lettering shrinks to fit on its wood, however small that makes it.
- Each figure goes on the first page of templates that has room for it, and none is turned to fit the paper. A lone page says "page 1 of 1".

### The folder
- Only a name that the command could have made counts as a plate's or a template's, however large its number. So `plate02.svg`, `plate-0.svg`, `Plate2.svg`, `templates1.svg` and `templates02.svg` don't, and nor does a folder of any name.
- If an old plate or template is a link, the link is removed and what it leads to isn't. But if the run makes a file of that name, and the link leads to the wedge or out of the folder, it stops before it changes anything.
- A run that fails undoes nothing. Old plates and templates that were already removed stay gone. An earlier plan and view are replaced one at a time after that, so either may remain.

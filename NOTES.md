# Notes

## Open questions about the spec
- **May a marked edge rise away from the center?** The spec says that tiers climb toward the center, but real vaults have side domes and hanging points. For now a marking may rise either way, and only an unmarked edge is kept from dropping toward the center.
- **What are heights measured from?** The spec doesn't say. For now the corner farthest from the center is at 0, and a height is "chosen freely" if the markings allow more than one value for it, measured from there.
- **Is a gap in the plan a mistake?** For now it's an opening, such as a skylight, and the report counts the openings so that a forgotten cell is noticed.
- **Should cells match under a symmetry that the wedge doesn't give?** For now only the `symmetry` and `mirror` lines count. A plan that's its own mirror image but has no `mirror` line can get different free heights, and so different niches, on its two sides. The command could find such symmetries itself, or warn of them.
- **May a free height be below the outermost corner, when the markings don't force that?** For now it may. With examples/dome.wedge's markings replaced by `rise B2 J2`, B2 is put at -1 although 0 is allowed, which makes a tier 0. The other way is to lift the points above it.

## Rules that must always hold
1. Every vertex has one whole-number height. An edge that I marked as rising climbs exactly one tier, and one that I marked as level stays level.
2. An edge that I didn't mark is level or climbs one tier, and never drops toward the center.
3. Symmetrical cells get matching niches, in the same tier.
4. If my markings contradict each other, I'm told which edges are involved, and those edges really can't all hold. Markings that can hold along with rule 2 are never refused.
5. A height is called free exactly when my markings would allow another.
6. My cells never overlap, and the parts that are counted cover each cell exactly once.
7. A wedge that's refused leaves my earlier drawings alone.

## Other rules
- If several corners are equally far from the center, heights are measured from the one that the cells mention first, and from its copies.
- Tier n lies between the heights n - 1 and n, and a flat panel counts in the tier below it. So a point that hangs below the outermost corner has a negative height, and there can be a tier 0 or -1.
- Each range is for one point by itself. Two free points can't always take any values from their ranges together.
- The same file always gives the same vault, but the free heights may change if its cells are put in another order.
- Only one contradiction is reported at a time. It names an unmarked edge only if the markings alone could all hold.
- A cell or a marking that's given twice, or that's a copy of another, counts once. Two names for one place are refused.
- A refusal names a cell by its line, and by its corners in counterclockwise order, however they were written.
- A point needn't be a corner. One that isn't has no height, and isn't drawn.
- A vault that doesn't go all the way around is turned in the view, so that its inside faces the eye. It goes all the way around if there's a cell in every direction from the center, besides those that touch the center. Then the view has north at the top, as the plan always does.
- Earlier drawings in the folder are replaced, one at a time. If the wedge's own file is one of them, it's refused.

# Notes

## Open questions about the spec
- **May a marked edge rise away from the center?** The spec says that tiers climb toward the center, but real vaults have side domes and hanging points. For now a marking may rise either way, and only an unmarked edge is kept from dropping toward the center.
- **What are heights measured from?** The spec doesn't say. For now the corner farthest from the center is at 0, and a height is "chosen freely" if the markings allow more than one value for it, measured from there.
- **Is a gap in the plan a mistake?** For now it's an opening, such as a skylight, and the report counts the openings so that a forgotten cell is noticed.

## Rules that must always hold
1. Every vertex has one whole-number height. An edge that I marked as rising climbs exactly one tier, and one that I marked as level stays level.
2. An edge that I didn't mark is level or climbs one tier, and never drops toward the center.
3. Symmetrical cells get matching niches, in the same tier.
4. If my markings contradict each other, I'm told which edges are involved, and those edges really can't all hold. Markings that can hold are never refused.
5. A height is called free exactly when my markings would allow another.
6. My cells never overlap, and the parts that are counted cover each cell exactly once.
7. A wedge that's refused leaves my earlier drawings alone.

fn picked(heights: [Height; 4], angle: Angle) -> Text {
  parts = Frame { heights, angle }.parts()
  parts.map(part => "{part.kind.code()} in tier {part.tier} at {part.corner}").join(", ")
}

expect picked([4, 4, 5, 4], 2) == "N90 in tier 5 at 2"
expect picked([0, 1, 0, 0], 1) == "N135 in tier 1 at 1"
expect picked([2, 3, 3, 3], 1) == "B45 in tier 3 at 0"
expect picked([0, 1, 2, 1], 3) == "HB135 in tier 1 at 0, HN135 in tier 2 at 2"
expect picked([1, 0, 1, 0], 1) == "HB135 in tier 1 at 1, HB135 in tier 1 at 3"
expect picked([0, 0, 1, 1], 1) == "C45 in tier 1 at 0"
expect picked([0, 1, 1, 0], 1) == "C135 in tier 1 at 3"
expect picked([2, 2, 2, 2], 3) == "P45 in tier 2 at 1"
expect picked([0, 0, 0, 0], 2) == "P90 in tier 0 at 0"
